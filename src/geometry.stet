// Exact geometry for the cuts, in the units of the length module. x runs across the cloth from its
// left edge, and y runs down its length from the top.

pub type Coordinate = Int where -1_000_000_000 <= it <= 1_000_000_000

pub data Point { x: Coordinate, y: Coordinate }

pub const origin = Point { x: 0, y: 0 }

pub fn Point.moved(self, offset: Point) -> Point { Point { x: @x + offset.x, y: @y + offset.y } }

pub data Bounds { left: Int, top: Int, right: Int, bottom: Int }

// Returns twice the area between the three points. It's positive if they run clockwise.
pub fn turn(from: Point, to: Point, point: Point) -> Int {
  (to.x - from.x) * (point.y - from.y) - (to.y - from.y) * (point.x - from.x)
}

// The tip is the corner that's sewn to the middle of a block. The corners run clockwise, so a
// mirror image isn't a Triangle.
pub data Triangle { tip: Point, second: Point, third: Point } where turn(tip, second, third) > 0

pub fn Triangle.corners(self) -> [Point; 3] { [@tip, @second, @third] }

pub fn Triangle.moved(self, offset: Point) -> Triangle {
  Triangle { tip: @tip.moved(offset), second: @second.moved(offset), third: @third.moved(offset) }
}

pub fn Triangle.bounds(self) -> Bounds {
  Bounds {
    left: min(@tip.x, min(@second.x, @third.x)),
    top: min(@tip.y, min(@second.y, @third.y)),
    right: max(@tip.x, max(@second.x, @third.x)),
    bottom: max(@tip.y, max(@second.y, @third.y)),
  }
}

// A point on an edge doesn't count, since two cuts may share one stroke of the blade.
pub fn Triangle.surrounds(self, point: Point) -> Bool {
  turn(@tip, @second, point) > 0
    and turn(@second, @third, point) > 0
    and turn(@third, @tip, point) > 0
}

// Two triangles don't overlap if an edge of one has all of the other outside it.
pub fn are_apart(a: Triangle, b: Triangle) -> Bool { a.shuts_out(b) or b.shuts_out(a) }

fn Triangle.shuts_out(self, other: Triangle) -> Bool {
  other.is_outside(@tip, @second)
    or other.is_outside(@second, @third)
    or other.is_outside(@third, @tip)
}

fn Triangle.is_outside(self, from: Point, to: Point) -> Bool {
  turn(from, to, @tip) <= 0 and turn(from, to, @second) <= 0 and turn(from, to, @third) <= 0
}

// No speck of cloth is needed by two cuts that are apart.
pub proof fn apart_triangles_share_nothing(a: Triangle, b: Triangle, point: Point) {
  claim if are_apart(a, b) { not (a.surrounds(point) and b.surrounds(point)) }

  shut_out_points(a, b, point)
  shut_out_points(b, a, point)
}

proof fn shut_out_points(a: Triangle, b: Triangle, point: Point) {
  claim if a.shuts_out(b) and b.surrounds(point) { not a.surrounds(point) }

  inside_follows_corners(b, a.tip, a.second, point)
  inside_follows_corners(b, a.second, a.third, point)
  inside_follows_corners(b, a.third, a.tip, point)
}

proof fn inside_follows_corners(triangle: Triangle, from: Point, to: Point, point: Point) {
  claim if triangle.is_outside(from, to) and triangle.surrounds(point) {
    turn(from, to, point) <= 0
  }

  Triangle { tip, second, third } = triangle

  // A point is an average of the corners, each weighted by the area opposite it.
  prove turn(tip, second, third) * turn(from, to, point)
    == turn(second, third, point) * turn(from, to, tip)
      + turn(third, tip, point) * turn(from, to, second)
      + turn(tip, second, point) * turn(from, to, third)
  average_keeps_sign(
    turn(tip, second, third),
    turn(from, to, point),
    (turn(second, third, point), turn(from, to, tip)),
    (turn(third, tip, point), turn(from, to, second)),
    (turn(tip, second, point), turn(from, to, third)),
  )
}

// Each pair is a weight and a value.
proof fn average_keeps_sign(total: Int, average: Int, a: (Int, Int), b: (Int, Int), c: (Int, Int)) {
  require total > 0, total * average == a.0 * a.1 + b.0 * b.1 + c.0 * c.1
  claim if a.0 > 0 and b.0 > 0 and c.0 > 0 and a.1 <= 0 and b.1 <= 0 and c.1 <= 0 { average <= 0 }
}
