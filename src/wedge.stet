// The equilateral triangle that's cut six times for a block, with its seam allowance.
part proofs/clearance, proofs/level, proofs/rounding

import vectors { Vec2, vec2 }
import ./geometry { Coordinate, Point, Triangle }
import ./length { Extent, Length }

pub const shortest_side = length.inch / 4

pub type Side = Int where shortest_side <= it <= length.longest

// Degrees clockwise. At 0, a wedge's tip points to the top of the cloth.
pub type Angle = Int where 0 <= it < 360

pub type TriangleSize =
  | side(Side)      // The finished triangle's, which is what shows once it's sewn.
  | height(Extent)  // The cut triangle's, with its allowances.

pub data Template { size: TriangleSize, seam: Length }
  where if size is :height(height) { leaves_allowed_side(height, seam) }

// Whether a cut this tall finishes within a Side's limits. Squares keep the comparison exact.
pub fn leaves_allowed_side(height: Length, seam: Length) -> Bool {
  finished = height - 3 * seam
  finished > 0 and 3 * shortest_side.pow(2) <= 4 * finished * finished <= 3 * length.longest.pow(2)
}

// A template that has been turned to an angle, with the tip of its cut at the origin.
pub type Wedge {
  pub readonly template: Template,
  pub readonly angle: Angle,
  pub readonly cut: Triangle,
  pub readonly finished: Triangle,
} where cut.tip == geometry.origin
  claim leaves_allowance(@cut, @finished, @template.seam)

// Every corner of the piece that shows is at least `seam` inside all three edges of its cut.
pub spec fn leaves_allowance(cut: Triangle, piece: Triangle, seam: Int) -> Bool {
  edge_leaves_allowance(cut.tip, cut.second, piece, seam)
    and edge_leaves_allowance(cut.second, cut.third, piece, seam)
    and edge_leaves_allowance(cut.third, cut.tip, piece, seam)
}

spec fn edge_leaves_allowance(from: Point, to: Point, piece: Triangle, seam: Int) -> Bool {
  clears(from, to, piece.tip, seam)
    and clears(from, to, piece.second, seam)
    and clears(from, to, piece.third, seam)
}

// The point is on the right of someone who walks along the edge, and at least `seam` from it.
spec fn clears(from: Point, to: Point, point: Point, seam: Int) -> Bool {
  offset_clears(to.x - from.x, to.y - from.y, point.x - from.x, point.y - from.y, seam)
}

// The same, for an edge that starts at the origin. The distance is the area over the edge's length.
spec fn offset_clears(across: Int, down: Int, x: Int, y: Int, seam: Int) -> Bool {
  opaque
  area = across * y - down * x
  area >= 0 and area * area >= (across * across + down * down) * seam * seam
}

// Rounding the corners can bring two edges 1.42 units closer, so a cut has this much to spare.
const rounding_margin = 2

// The side that a quilter expects, without the rounding margin that a given height has to hold.
pub fn Template.side_in_inches(self) -> F64 {
  match @size {
    :side(side) => length.to_inches(side)
    :height(height) => length.to_inches(height - 3 * @seam) * 2.0 / F64(3).sqrt()
  }
}

fn Template.finished_height(self) -> F64 {
  match @size {
    :side(side) => F64(side) * F64(3).sqrt() / 2.0
    :height(height) => F64(height - 3 * (@seam + rounding_margin))
  }
}

pub fn Wedge.new(template: Template, angle: Angle) -> Wedge {
  claim result.template == template and result.angle == angle

  rotation = rotations[angle]
  cut = template.exact_cut().turned(rotation)
  finished = template.exact_finished().turned(rotation)
  proof rounding_keeps_allowance(template, rotation, cut, finished)
  Wedge { template, angle, cut, finished }
}

// Makes a wedge that's cut from a strip. Its width is rounded down, so that it fits between true
// 60° knife lines.
pub fn Wedge.from_strip(height: Extent, seam: Length, points_up: Bool) -> Wedge {
  require leaves_allowed_side(height, seam)
  claim result.template.size == :height(height) and result.template.seam == seam

  padded = seam + rounding_margin
  cut = strip_cut(height, points_up)
  finished = level_triangle(2 * padded, height - 3 * padded, points_up)
  proof level_cut_leaves_allowance(height, seam, points_up, cut, finished)

  template = Template { size: :height(height), seam }
  Wedge { template, angle: if points_up { 0 } else { 180 }, cut, finished }
}

pub fn strip_cut(height: Extent, points_up: Bool) -> Triangle {
  level_triangle(0, height, points_up)
}

// Makes a triangle with a level base, whose tip points at the origin from `gap` away.
fn level_triangle(gap: Length, height: Extent, points_up: Bool) -> Triangle {
  way = if points_up { 1 } else { -1 }
  half_side = slant(height)
  Triangle {
    tip: Point { x: 0, y: way * gap },
    second: Point { x: way * half_side, y: way * (gap + height) },
    third: Point { x: -way * half_side, y: way * (gap + height) },
  }
}

// Returns how far a 60° line runs across while it falls by `height`, rounded down.
pub fn slant(height: Size) -> Size {
  claim result <= height
  claim 3 * result * result <= height * height < 3 * (result + 1) * (result + 1)

  (height * height / 3).isqrt()
}

// Returns the same outline, with the next corner clockwise going to the middle of the block.
pub fn Wedge.with_next_tip(self) -> Wedge {
  claim result.template == @template

  back = @cut.second.opposite()
  Wedge {
    template: @template,
    angle: (@angle + 120) % 360,
    cut: @cut.with_next_tip().moved(back),
    finished: @finished.with_next_tip().moved(back),
  }
}

// Ties between corners go in this order.
pub type TipCorner = top | bottom | left | right

// Returns which corner the tip is, as the wedge lies on the cloth.
pub fn Wedge.tip_corner(self) -> TipCorner {
  match @angle {
    0 => :top
    1..=179 => :right
    180 => :bottom
    else => :left
  }
}

fn Template.padded_seam(self) -> F64 { F64(@seam + rounding_margin) }

// An allowance moves the base out by its width, and the 60° tip by twice that.
fn Template.exact_cut(self) -> ExactTriangle {
  equilateral(0.0, @finished_height() + 3.0 * @padded_seam())
}

fn Template.exact_finished(self) -> ExactTriangle {
  equilateral(2.0 * @padded_seam(), @finished_height())
}

type Vector = Vec2<F64>
type Direction = Vector where is_unit(it, 1e-14)

fn is_unit(vector: Vector, tolerance: F64) -> Bool {
  vector.x.abs() <= 1.001
    and vector.y.abs() <= 1.001
    and (vector.length_squared() - 1.0).abs() <= tolerance
}

// A proof can't follow a sine, so the build works these out and checks that each is a Direction.
const rotations: List<Direction> = List.filled_by(360, angle => {
  radians = F64(angle).to_radians()
  Direction(vec2(radians.cos(), radians.sin()))
})

// A triangle before it's turned and its corners are rounded.
data ExactTriangle { tip: Vector, second: Vector, third: Vector }

// Makes a triangle whose tip is `top` below the origin.
fn equilateral(top: F64, height: F64) -> ExactTriangle {
  half_side = height / F64(3).sqrt()
  ExactTriangle {
    tip: vec2(0.0, top),
    second: vec2(half_side, top + height),
    third: vec2(-half_side, top + height),
  }
}

fn ExactTriangle.turned(self, rotation: Direction) -> Triangle {
  Triangle {
    tip: nearest_point(@tip.rotate(rotation)),
    second: nearest_point(@second.rotate(rotation)),
    third: nearest_point(@third.rotate(rotation)),
  }
}

fn nearest_point(exact: Vector) -> Point {
  claim if exact.x.abs() <= 1e9 and exact.y.abs() <= 1e9 { is_nearest(result, exact) }

  Point {
    x: exact.x.round().to_int() else panic("a template's corners are finite"),
    y: exact.y.round().to_int() else panic("a template's corners are finite"),
  }
}

spec fn is_nearest(point: Point, exact: Vector) -> Bool {
  (F64(point.x) - exact.x).abs() <= 0.501 and (F64(point.y) - exact.y).abs() <= 0.501
}
