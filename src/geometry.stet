// Exact geometry for the cuts, in the units of the length module. x runs across the cloth from its
// left edge, and y runs down its length from the top.

pub type Coordinate = Int where -1_000_000_000 <= it <= 1_000_000_000

pub data Point { x: Coordinate, y: Coordinate }

pub const origin = Point { x: 0, y: 0 }

pub fn Point.moved(self, offset: Point) -> Point { Point { x: @x + offset.x, y: @y + offset.y } }

pub fn Point.opposite(self) -> Point { Point { x: -@x, y: -@y } }

pub data Bounds { left: Int, top: Int, right: Int, bottom: Int }

// Returns twice the area between the three points. It's positive if they run clockwise.
pub fn turn(from: Point, to: Point, point: Point) -> Int {
  (to.x - from.x) * (point.y - from.y) - (to.y - from.y) * (point.x - from.x)
}

// The tip is the corner that's sewn to the middle of a block. The corners run clockwise, so a
// mirror image isn't a Triangle.
pub data Triangle { tip: Point, second: Point, third: Point } where turn(tip, second, third) > 0

pub fn Triangle.corners(self) -> [Point; 3] { [@tip, @second, @third] }

pub fn Triangle.moved(self, offset: Point) -> Triangle {
  Triangle { tip: @tip.moved(offset), second: @second.moved(offset), third: @third.moved(offset) }
}

// Returns the same piece of cloth, with the next corner clockwise as its tip.
pub fn Triangle.with_next_tip(self) -> Triangle {
  Triangle { tip: @second, second: @third, third: @tip }
}

// The two are one piece of cloth, though their tips may be different corners of it.
pub spec fn have_same_outline(a: Triangle, b: Triangle) -> Bool {
  a == b
    or (a.tip == b.second and a.second == b.third and a.third == b.tip)
    or (a.tip == b.third and a.second == b.tip and a.third == b.second)
}

pub fn Triangle.bounds(self) -> Bounds {
  Bounds {
    left: min(@tip.x, min(@second.x, @third.x)),
    top: min(@tip.y, min(@second.y, @third.y)),
    right: max(@tip.x, max(@second.x, @third.x)),
    bottom: max(@tip.y, max(@second.y, @third.y)),
  }
}

// Two triangles don't overlap if an edge of one has all of the other outside it.
pub fn are_apart(a: Triangle, b: Triangle) -> Bool { a.shuts_out(b) or b.shuts_out(a) }

fn Triangle.shuts_out(self, other: Triangle) -> Bool {
  other.is_outside(@tip, @second)
    or other.is_outside(@second, @third)
    or other.is_outside(@third, @tip)
}

fn Triangle.is_outside(self, from: Point, to: Point) -> Bool {
  turn(from, to, @tip) <= 0 and turn(from, to, @second) <= 0 and turn(from, to, @third) <= 0
}

// A triangle and a rectangle don't overlap if an edge of one has all of the other outside it.
pub fn Triangle.misses(self, area: Bounds) -> Bool {
  reach = @bounds()
  reach.bottom <= area.top
    or reach.top >= area.bottom
    or reach.right <= area.left
    or reach.left >= area.right
    or area.is_outside(@tip, @second)
    or area.is_outside(@second, @third)
    or area.is_outside(@third, @tip)
}

fn Bounds.is_outside(self, from: Point, to: Point) -> Bool {
  turn(from, to, Point { x: @left, y: @top }) <= 0
    and turn(from, to, Point { x: @right, y: @top }) <= 0
    and turn(from, to, Point { x: @right, y: @bottom }) <= 0
    and turn(from, to, Point { x: @left, y: @bottom }) <= 0
}

// A place in a triangle, given by how strongly each corner pulls on it. Unlike a Point, it can lie
// between whole units.
pub spec data Blend { tip: Int, second: Int, third: Int }

// A place on an edge doesn't count, since two cuts may share one stroke of the blade.
pub spec fn Blend.is_inside(self) -> Bool { @tip > 0 and @second > 0 and @third > 0 }

pub spec fn Blend.total(self) -> Int { @tip + @second + @third }

// Returns the place's coordinates, multiplied by the total.
pub spec fn Blend.place_in(self, triangle: Triangle) -> (Int, Int) {
  Triangle { tip, second, third } = triangle
  (
    @tip * tip.x + @second * second.x + @third * third.x,
    @tip * tip.y + @second * second.y + @third * third.y,
  )
}

// No speck of cloth is needed by two cuts that are apart. Any two blends can be scaled up to the
// same total without moving them.
pub proof fn apart_triangles_share_nothing(a: Triangle, in_a: Blend, b: Triangle, in_b: Blend) {
  require in_a.is_inside(), in_b.is_inside(), in_a.total() == in_b.total()
  claim if are_apart(a, b) { in_a.place_in(a) != in_b.place_in(b) }

  if in_a.place_in(a) == in_b.place_in(b) {
    shared_place_is_not_shut_out(a, in_a, b, in_b)
    shared_place_is_not_shut_out(b, in_b, a, in_a)
  }
}

proof fn shared_place_is_not_shut_out(a: Triangle, in_a: Blend, b: Triangle, in_b: Blend) {
  require in_a.is_inside(), in_b.is_inside(), in_a.total() == in_b.total()
  require in_a.place_in(a) == in_b.place_in(b)
  claim not a.shuts_out(b)

  blend_follows_corners(a, in_a, a.tip, a.second)
  blend_follows_corners(b, in_b, a.tip, a.second)
  blend_follows_corners(a, in_a, a.second, a.third)
  blend_follows_corners(b, in_b, a.second, a.third)
  blend_follows_corners(a, in_a, a.third, a.tip)
  blend_follows_corners(b, in_b, a.third, a.tip)
}

// Says what `turn` would of the place, multiplied by the total.
spec fn scaled_turn(from: Point, to: Point, place: (Int, Int), total: Int) -> Int {
  opaque
  (to.x - from.x) * (place.1 - total * from.y) - (to.y - from.y) * (place.0 - total * from.x)
}

proof fn blend_follows_corners(triangle: Triangle, blend: Blend, from: Point, to: Point) {
  spec tip = turn(from, to, triangle.tip)
  spec second = turn(from, to, triangle.second)
  spec third = turn(from, to, triangle.third)
  spec side = scaled_turn(from, to, blend.place_in(triangle), blend.total())

  require blend.is_inside()

  claim if triangle.is_outside(from, to) { side <= 0 }
  claim if tip >= 0 and second >= 0 and third >= 0 and tip + second + third > 0 { side > 0 }

  prove side == blend.tip * tip + blend.second * second + blend.third * third
}

// No speck of cloth that's inside a triangle is in a rectangle that it misses, or even on its edge.
pub proof fn missed_area_shares_nothing(triangle: Triangle, blend: Blend, area: Bounds) {
  spec place = blend.place_in(triangle)
  spec total = blend.total()

  require blend.is_inside(), area.is_in_range()

  claim if triangle.misses(area) { not area.covers(place, total) }

  Triangle { tip, second, third } = triangle
  blend_is_within_bounds(triangle, blend)
  if area.covers(place, total) {
    blend_follows_corners(triangle, blend, tip, second)
    blend_follows_corners(triangle, blend, second, third)
    blend_follows_corners(triangle, blend, third, tip)
    covered_place_follows_corners(area, place, total, tip, second)
    covered_place_follows_corners(area, place, total, second, third)
    covered_place_follows_corners(area, place, total, third, tip)
  }
}

pub spec fn Bounds.is_in_range(self) -> Bool {
  0 <= @left <= @right <= 1_000_000_000 and 0 <= @top <= @bottom <= 1_000_000_000
}

// The place's coordinates have been multiplied by the total.
pub spec fn Bounds.covers(self, place: (Int, Int), total: Int) -> Bool {
  total * @left <= place.0 <= total * @right and total * @top <= place.1 <= total * @bottom
}

proof fn blend_is_within_bounds(triangle: Triangle, blend: Blend) {
  spec place = blend.place_in(triangle)
  spec reach = triangle.bounds()

  require blend.is_inside()

  claim blend.total() * reach.left < place.0 < blend.total() * reach.right
  claim blend.total() * reach.top < place.1 < blend.total() * reach.bottom
}

proof fn covered_place_follows_corners(
  area: Bounds,
  place: (Int, Int),
  total: Int,
  from: Point,
  to: Point,
) {
  require total > 0, area.is_in_range(), area.covers(place, total)
  claim if area.is_outside(from, to) { scaled_turn(from, to, place, total) <= 0 }

  // This corner is the farthest inside the edge.
  x = if to.y < from.y { area.right } else { area.left }
  y = if to.x > from.x { area.bottom } else { area.top }
  prove scaled_turn(from, to, place, total) <= total * turn(from, to, Point { x, y })
}
