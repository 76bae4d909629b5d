// The equilateral triangle that's cut six times for a block, with its seam allowance.
import vectors { Vec2, vec2 }
import ./geometry { Point, Triangle, turn }
import ./length { Length }

pub const shortest_side = length.inch / 4

pub type Side = Int where shortest_side <= it <= length.longest

// Degrees clockwise. At 0, a wedge's tip points to the top of the cloth.
pub type Angle = Int where 0 <= it < 360

// The side is the finished triangle's, which is what shows once it's sewn.
pub data Template { side: Side, seam: Length }

// A template that has been turned to an angle, with the tip of its cut at the origin.
pub type Wedge {
  pub readonly template: Template,
  pub readonly angle: Angle,
  pub readonly cut: Triangle,
  pub readonly finished: Triangle,
} where cut.tip == geometry.origin, has_allowance(cut, finished, template.seam)
  claim leaves_allowance(@cut, @finished, @template.seam)

// Every corner of the piece that shows is at least `seam` inside all three edges of its cut.
pub spec fn leaves_allowance(cut: Triangle, piece: Triangle, seam: Int) -> Bool {
  edge_leaves_allowance(cut.tip, cut.second, piece, seam)
    and edge_leaves_allowance(cut.second, cut.third, piece, seam)
    and edge_leaves_allowance(cut.third, cut.tip, piece, seam)
}

spec fn edge_leaves_allowance(from: Point, to: Point, piece: Triangle, seam: Int) -> Bool {
  clears(from, to, piece.tip, seam)
    and clears(from, to, piece.second, seam)
    and clears(from, to, piece.third, seam)
}

// The point is on the right of someone who walks along the edge, and at least `seam` from it.
spec fn clears(from: Point, to: Point, point: Point, seam: Int) -> Bool {
  offset_clears(to.x - from.x, to.y - from.y, point.x - from.x, point.y - from.y, seam)
}

// The same, for an edge that starts at the origin. The distance is the area over the edge's length.
spec fn offset_clears(across: Int, down: Int, x: Int, y: Int, seam: Int) -> Bool {
  opaque
  area = across * y - down * x
  area >= 0 and area * area >= (across * across + down * down) * seam * seam
}

// Rounding the corners can bring two edges 1.42 units closer, so a cut has this much to spare.
const rounding_margin = 2

pub fn Template.finished_height(self) -> F64 { F64(@side) * F64(3).sqrt() / 2.0 }

pub fn Wedge.new(template: Template, angle: Angle) -> Wedge {
  claim result.template == template and result.angle == angle

  // An allowance moves the base out by its width, and the 60° tip by twice that.
  seam = F64(template.seam + rounding_margin)
  height = template.finished_height()
  Wedge {
    template,
    angle,
    cut: equilateral(0.0, height + 3.0 * seam, angle),
    finished: equilateral(2.0 * seam, height, angle),
  }
}

// Makes a triangle whose tip is `top` below the origin, and turns it about the origin.
fn equilateral(top: F64, height: F64, angle: Angle) -> Triangle {
  radians = F64(angle).to_radians()
  rotation = vec2(radians.cos(), radians.sin())
  half_side = height / F64(3).sqrt()
  Triangle {
    tip: nearest_point(vec2(0.0, top).rotate(rotation)),
    second: nearest_point(vec2(half_side, top + height).rotate(rotation)),
    third: nearest_point(vec2(-half_side, top + height).rotate(rotation)),
  }
}

fn nearest_point(exact: Vec2<F64>) -> Point {
  Point {
    x: exact.x.round().to_int() else panic("a template's corners are finite"),
    y: exact.y.round().to_int() else panic("a template's corners are finite"),
  }
}

// Whether each finished corner is at least `seam` inside each edge of the cut.
fn has_allowance(cut: Triangle, finished: Triangle, seam: Length) -> Bool {
  finished.corners().all(corner => {
    is_inside_by(cut.tip, cut.second, corner, seam)
      and is_inside_by(cut.second, cut.third, corner, seam)
      and is_inside_by(cut.third, cut.tip, corner, seam)
  })
}

// The distance from an edge is `turn` divided by the edge's length. Squares keep that exact.
fn is_inside_by(from: Point, to: Point, point: Point, seam: Length) -> Bool {
  area = i128(turn(from, to, point))
  across = i128(to.x - from.x)
  down = i128(to.y - from.y)
  area >= 0 and area * area >= (across * across + down * down) * seam * seam
}
