// Why rounding a wedge's corners can't leave its seam allowance short.
//
// Lay a ruler along one edge of the exact cut. Rounding changes a corner's readings on it by less
// than one unit, so both ends of the edge stay more than the allowance from each finished corner.
// That corner is between the two ends, so the edge is far enough from it too (clearance.stet).
part of wedge

proof fn rounding_keeps_allowance(
  template: Template,
  rotation: Direction,
  cut: Triangle,
  piece: Triangle,
) {
  require cut == template.exact_cut().turned(rotation)
  require piece == template.exact_finished().turned(rotation)
  claim leaves_allowance(cut, piece, template.seam)

  (outer, inner) = (template.exact_cut(), template.exact_finished())
  exact_cut_has_room(template.finished_height(), template.padded_seam(), template.seam)
  turning_rounds_corners(outer, rotation, cut)
  turning_rounds_corners(inner, rotation, piece)
  corner_clears(outer, inner.tip, rotation, cut, piece.tip, template.seam)
  corner_clears(outer, inner.second, rotation, cut, piece.second, template.seam)
  corner_clears(outer, inner.third, rotation, cut, piece.third, template.seam)
}

proof fn turning_rounds_corners(exact: ExactTriangle, rotation: Direction, rounded: Triangle) {
  require exact.is_in_reach(), rounded == exact.turned(rotation)
  claim exact.rounds_to(rounded, rotation)
}

// `height` is the finished triangle's, and `padded` is the seam with its margin.
proof fn exact_cut_has_room(height: F64, padded: F64, seam: Length) {
  spec outer = equilateral(0.0, height + 3.0 * padded)
  spec inner = equilateral(2.0 * padded, height)

  require 2150.0 <= height <= 7.8e7, (padded - (F64(seam) + 2.0)).abs() <= 1e-6

  claim outer.is_in_reach() and inner.is_in_reach()
  claim outer.has_room_for(inner.tip, seam)
  claim outer.has_room_for(inner.second, seam)
  claim outer.has_room_for(inner.third, seam)

  side = height * 1.1547005383792517
  prove (height - side * from_tip.y).abs() <= 1e-6
  prove (inner.second.x - side / 2.0).abs() <= 1e-5
  prove (outer.second.x - side / 2.0 - 2.0 * padded * from_tip.y).abs() <= 1e-5
}

spec fn ExactTriangle.is_in_reach(self) -> Bool {
  is_in_reach(@tip) and is_in_reach(@second) and is_in_reach(@third)
}

spec fn ExactTriangle.rounds_to(self, rounded: Triangle, rotation: Direction) -> Bool {
  turns_to(@tip, rotation, rounded.tip)
    and turns_to(@second, rotation, rounded.second)
    and turns_to(@third, rotation, rounded.third)
}

spec fn turns_to(exact: Vector, rotation: Direction, rounded: Point) -> Bool {
  is_in_reach(exact) and is_nearest(rounded, exact.rotate(rotation))
}

// The largest template's corners are just inside these bounds.
spec fn is_in_reach(exact: Vector) -> Bool { exact.x.abs() <= 2.05e8 and exact.y.abs() <= 3.5e8 }

// The way that each edge runs, before a triangle is turned.
const from_tip: Direction = vec2(0.5, 0.8660254037844386)
const along_base: Direction = vec2(-1.0, 0.0)
const to_tip: Direction = vec2(0.5, -0.8660254037844386)

spec fn ExactTriangle.has_room_for(self, point: Vector, seam: Length) -> Bool {
  edge_has_room(@tip, @second, from_tip, point, seam)
    and edge_has_room(@second, @third, along_base, point, seam)
    and edge_has_room(@third, @tip, to_tip, point, seam)
}

spec fn edge_has_room(from: Vector, to: Vector, way: Vector, point: Vector, seam: Length) -> Bool {
  has_room(readings(from, way), readings(to, way), readings(point, way), seam)
}

// The edge is level, and the point is between its ends, with two units of allowance to spare.
spec fn has_room(from: Vector, to: Vector, point: Vector, seam: Length) -> Bool {
  is_within(from, 1e9)
    and is_within(to, 1e9)
    and is_within(point, 1e9)
    and (to.y - from.y).abs() <= 0.001
    and F64(seam) + 1.999 <= point.y - from.y <= 5e8
    and from.x + 2.0 <= point.x <= to.x - 2.0
    and 3.0 * F64(seam) + 2400.0 <= to.x - from.x <= 5e8
}

spec fn is_close(a: Vector, b: Vector, limit: F64) -> Bool {
  is_within(a, 3e9) and is_within(a - b, limit)
}

data Corner { exact: Vector, rounded: Point }

proof fn corner_clears(
  exact_cut: ExactTriangle,
  exact: Vector,
  rotation: Direction,
  cut: Triangle,
  point: Point,
  seam: Length,
) {
  require exact_cut.rounds_to(cut, rotation), turns_to(exact, rotation, point)
  require exact_cut.has_room_for(exact, seam)
  claim clears(cut.tip, cut.second, point, seam)
  claim clears(cut.second, cut.third, point, seam)
  claim clears(cut.third, cut.tip, point, seam)

  inner = Corner { exact, rounded: point }
  tip = Corner { exact: exact_cut.tip, rounded: cut.tip }
  second = Corner { exact: exact_cut.second, rounded: cut.second }
  third = Corner { exact: exact_cut.third, rounded: cut.third }
  edge_clears(tip, second, from_tip, inner, rotation, seam)
  edge_clears(second, third, along_base, inner, rotation, seam)
  edge_clears(third, tip, to_tip, inner, rotation, seam)
}

proof fn edge_clears(
  from: Corner,
  to: Corner,
  way: Direction,
  point: Corner,
  rotation: Direction,
  seam: Length,
) {
  require turns_to(from.exact, rotation, from.rounded), turns_to(to.exact, rotation, to.rounded)
  require turns_to(point.exact, rotation, point.rounded)
  require edge_has_room(from.exact, to.exact, way, point.exact, seam)
  claim clears(from.rounded, to.rounded, point.rounded, seam)

  turning_keeps_length(way, rotation)
  readings_stay_close(from, way, rotation)
  readings_stay_close(to, way, rotation)
  readings_stay_close(point, way, rotation)

  ruler = way.rotate(rotation)
  (edge, offset) = (step(from.rounded, to.rounded), step(from.rounded, point.rounded))
  readings_subtract(from.rounded, to.rounded, ruler)
  readings_subtract(from.rounded, point.rounded, ruler)
  room_survives_rounding(
    readings(from.exact, way),
    readings(to.exact, way),
    readings(point.exact, way),
    readings(vector(from.rounded), ruler),
    readings(vector(to.rounded), ruler),
    readings(vector(point.rounded), ruler),
    readings(vector(edge), ruler),
    readings(vector(offset), ruler),
    seam,
  )
  clears_by_ruler(edge, offset, seam, ruler)
}

// These are all readings. `edge` and `offset` lead from `new_from` to `new_to` and `new_point`.
proof fn room_survives_rounding(
  from: Vector,
  to: Vector,
  point: Vector,
  new_from: Vector,
  new_to: Vector,
  new_point: Vector,
  edge: Vector,
  offset: Vector,
  seam: Length,
) {
  require has_room(from, to, point, seam)
  require is_close(new_from, from, 0.765),
    is_close(new_to, to, 0.765),
    is_close(new_point, point, 0.765)
  require is_close(edge, new_to - new_from, 0.001), is_close(offset, new_point - new_from, 0.001)
  claim is_far_from_both_ends(edge, offset, seam)
}

spec fn is_near_origin(point: Point) -> Bool {
  point.x.abs() <= 500_000_000 and point.y.abs() <= 500_000_000
}

spec fn step(from: Point, to: Point) -> Point {
  require is_near_origin(from), is_near_origin(to)

  Point { x: to.x - from.x, y: to.y - from.y }
}

proof fn turning_keeps_length(way: Direction, rotation: Direction) {
  spec ruler = way.rotate(rotation)
  claim is_unit(ruler, 1e-13)

  prove (ruler.length_squared() - 1.0).abs() <= 1e-13
  parts_are_short(ruler)
}

proof fn parts_are_short(ruler: Vector) {
  require is_within(ruler, 3.0), ruler.length_squared() <= 1.0001
  claim is_within(ruler, 1.001)
  claim ruler.x.abs() + ruler.y.abs() <= 1.51
}

proof fn readings_stay_close(corner: Corner, way: Direction, rotation: Direction) {
  spec ruler = way.rotate(rotation)

  require turns_to(corner.exact, rotation, corner.rounded)

  claim is_close(readings(vector(corner.rounded), ruler), readings(corner.exact, way), 0.765)
  claim is_near_origin(corner.rounded)

  turning_keeps_length(way, rotation)
  turning_keeps_readings(corner.exact, way, rotation)
  turned = corner.exact.rotate(rotation)
  rounding_keeps_readings(turned, corner.rounded, ruler)
  errors_add_up(
    readings(corner.exact, way),
    readings(turned, ruler),
    readings(vector(corner.rounded), ruler),
  )
}

proof fn errors_add_up(exact: Vector, turned: Vector, rounded: Vector) {
  require is_within(exact, 1e9), is_close(turned, exact, 0.001), is_close(rounded, turned, 0.76)
  claim is_close(rounded, exact, 0.765)
}

proof fn turning_keeps_readings(exact: Vector, way: Direction, rotation: Direction) {
  spec turned = exact.rotate(rotation)

  require is_in_reach(exact)

  claim is_close(readings(turned, way.rotate(rotation)), readings(exact, way), 0.001)
  claim is_within(turned, 4.9e8)

  parts_are_short(rotation)
  product_is_small(exact.x, 2.05e8, rotation.x)
  product_is_small(exact.x, 2.05e8, rotation.y)
  product_is_small(exact.y, 3.5e8, rotation.x)
  product_is_small(exact.y, 3.5e8, rotation.y)
}

proof fn product_is_small(value: F64, limit: F64, share: F64) {
  require value.abs() <= limit <= 1e9, share.abs() <= 1.001
  claim (value * share).abs() <= limit * share.abs() + 0.0001
}

// A coordinate moves by up to half a unit, and a ruler's two parts add up to about 1.5 at most.
proof fn rounding_keeps_readings(exact: Vector, point: Point, ruler: Vector) {
  require is_within(exact, 4.9e8)
  require is_nearest(point, exact), is_unit(ruler, 1e-13)
  claim is_close(readings(vector(point), ruler), readings(exact, ruler), 0.76)
  claim is_near_origin(point)

  parts_are_short(ruler)
  product_is_small(F64(point.x) - exact.x, 0.502, ruler.x)
  product_is_small(F64(point.x) - exact.x, 0.502, ruler.y)
  product_is_small(F64(point.y) - exact.y, 0.502, ruler.x)
  product_is_small(F64(point.y) - exact.y, 0.502, ruler.y)
}

proof fn readings_subtract(from: Point, to: Point, ruler: Vector) {
  require is_near_origin(from), is_near_origin(to), is_unit(ruler, 1e-13)

  spec difference = readings(vector(to), ruler) - readings(vector(from), ruler)
  claim is_close(readings(vector(step(from, to)), ruler), difference, 0.001)
}
