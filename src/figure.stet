// The figures that a print is drawn with, measured in inches. Angles are degrees clockwise.
import math { pi }
import vectors { vec2 }
import ./plane { Area, Vector }

pub type Outline = List<Vector> where it.size >= 2

pub type Figure =
  | ellipse(center: Vector, radii: Vector, angle: F64)
  | polygon(Outline)
  | line(Outline, width: F64)  // Its ends and bends are round.

fn turned(point: Vector, angle: F64) -> Vector {
  point.rotate(vec2(angle.to_radians().cos(), angle.to_radians().sin()))
}

pub fn rectangle(center: Vector, size: Vector, angle: F64) -> Figure {
  corners = [vec2(-0.5, -0.5), vec2(0.5, -0.5), vec2(0.5, 0.5), vec2(-0.5, 0.5)]
  :polygon(corners.map(corner => center + turned(corner.times(size), angle)))
}

// Before it's turned, a leaf is pointed at its left and right.
pub fn leaf(center: Vector, size: Vector, angle: F64) -> Figure {
  :polygon(List.filled_by(32, step => {
    phase = F64(step) * pi / 16.0
    center + turned(vec2(phase.cos(), phase.sin() * phase.sin().abs()).times(size) / 2.0, angle)
  }))
}

// Before it's turned, a star has a point at the top.
pub fn star(center: Vector, radius: F64, points: Size, angle: F64) -> Figure {
  :polygon(List.filled_by(2 * points, step => {
    reach = if step % 2 == 0 { radius } else { 0.45 * radius }
    center + turned(vec2(0.0, -reach), angle + 180.0 * F64(step) / F64(points))
  }))
}

// Returns a flower's petals. Before it's turned, one is at the top.
pub fn flower(center: Vector, radius: F64, petals: Size, angle: F64) -> List<Figure> {
  radii = vec2(radius * min(0.3, 1.5 / F64(petals)), radius / 2.0)
  List.filled_by(petals, petal => {
    heading = angle + 360.0 * F64(petal) / F64(petals)
    Figure.ellipse(center + turned(vec2(0.0, -radii.y), heading), radii, heading)
  })
}

// Returns the smallest area that holds the whole figure.
pub fn Figure.area(self) -> Area {
  match self {
    :ellipse(center, radii, angle) => {
      (first, second) = (turned(vec2(radii.x, 0.0), angle), turned(vec2(0.0, radii.y), angle))
      reach = vec2(first.x.hypot(second.x), first.y.hypot(second.y))
      plane.around(center, reach)
    }
    :polygon(corners) => plane.holding(corners)
    :line(points, width) => plane.holding(points).widened(vec2(width, width) / 2.0)
  }
}

pub fn Figure.covers(self, point: Vector) -> Bool {
  match self {
    :ellipse(center, radii, angle) => turned(point - center, -angle).over(radii).length() <= 1.0
    :polygon(corners) => winding_number(corners, point) != 0
    :line(points, width) => distance_to_line(points, point) <= width / 2.0
  }
}

// The figure's edge is at least this far from the point, whether that's inside it or outside.
pub fn Figure.clearance(self, point: Vector) -> F64 {
  match self {
    :ellipse(center, radii, angle) =>
      (turned(point - center, -angle).over(radii).length() - 1.0).abs() * min(radii.x, radii.y)
    :polygon(corners) => distance_to_line(corners + [corners[0]], point)
    :line(points, width) => (distance_to_line(points, point) - width / 2.0).abs()
  }
}

// Counts the times that a polygon goes around a point, which is how SVG fills one.
fn winding_number(corners: Outline, point: Vector) -> Int {
  var count = 0, from = corners[corners.size - 1]
  for to in corners {
    side = (to - from).cross(point - from)
    if from.y <= point.y < to.y and side > 0.0 { count += 1 }
    if to.y <= point.y < from.y and side < 0.0 { count -= 1 }
    from = to
  }

  count
}

// This is also true of some polygons that only touch themselves, or have two edges in line.
pub fn may_cross_itself(corners: Outline) -> Bool {
  count = corners.size
  for first in 0..count {
    for second in first + 2..min(count, first + count - 1) {
      (a, b) = (corners[first], corners[first + 1])
      (c, d) = (corners[second], corners[(second + 1) % count])
      if straddle(a, b, c, d) and straddle(c, d, a, b) { return true }
    }
  }

  false
}

// Whether the first two points are on opposite sides of the line through the others, or on it.
fn straddle(a: Vector, b: Vector, from: Vector, to: Vector) -> Bool {
  (to - from).cross(a - from) * (to - from).cross(b - from) <= 0.0
}

fn distance_to_line(points: Outline, point: Vector) -> F64 {
  var nearest = (point - points[0]).length()
  for index in 1..points.size {
    segment = points[index] - points[index - 1]
    if segment.length_squared() == 0.0 { continue }
    offset = point - points[index - 1]
    along = (offset.dot(segment) / segment.length_squared()).clamp(0.0, 1.0)
    nearest = min(nearest, (offset - segment * along).length())
  }

  nearest
}
