// A point is far enough from an edge if a ruler laid along the edge shows it between the two ends,
// and far enough from both. The readings are floats, and the conclusion is about whole numbers.
part of wedge

// A ruler is a direction. Returns how far a point is along it, and how far to its right.
spec fn readings(point: Vector, ruler: Vector) -> Vector {
  vec2(ruler.dot(point), ruler.cross(point))
}

spec fn vector(point: Point) -> Vector { vec2(F64(point.x), F64(point.y)) }

spec fn is_within(vector: Vector, limit: F64) -> Bool {
  vector.x.abs() <= limit and vector.y.abs() <= limit
}

// An edge starts at the origin and nearly follows the x axis. The point is between its ends, and
// has almost half a unit to spare at both.
spec fn is_far_from_both_ends(edge: Vector, point: Vector, seam: Length) -> Bool {
  2000.0 <= edge.x <= 9e8
    and 3.0 * F64(seam) <= edge.x
    and edge.y.abs() <= 2.0
    and 0.0 <= point.x <= edge.x
    and F64(seam) + 0.45 <= point.y <= 1e9
    and F64(seam) + 0.45 <= point.y - edge.y
}

proof fn clears_by_ruler(edge: Point, point: Point, seam: Length, ruler: Vector) {
  spec level_edge = readings(vector(edge), ruler)
  spec level_point = readings(vector(point), ruler)

  require is_unit(ruler, 1e-13), is_far_from_both_ends(level_edge, level_point, seam)

  claim offset_clears(edge.x, edge.y, point.x, point.y, seam)

  ruler_keeps_length_and_area(vector(edge), vector(point), ruler)
  line_is_as_far_as_its_ends(
    level_edge,
    level_point,
    seam,
    vector(edge).dot(vector(edge)),
    vector(edge).cross(vector(point)),
  )
  clears_in_whole_numbers(edge, point, seam, level_edge.x)
}

// An edge's length is about `run`, and the area that a point makes with it has some to spare.
spec fn has_area_to_spare(length_squared: F64, area: F64, seam: Length, run: F64) -> Bool {
  length_squared <= run * run + 0.03 * run and area >= (F64(seam) + 0.42) * run
}

proof fn line_is_as_far_as_its_ends(
  edge: Vector,
  point: Vector,
  seam: Length,
  length_squared: F64,
  area: F64,
) {
  require is_far_from_both_ends(edge, point, seam), length_squared.abs() <= 1e19, area.abs() <= 1e19
  require (length_squared - edge.dot(edge)).abs() <= 0.01 * edge.x
  require (area - edge.cross(point)).abs() <= 0.01 * edge.x
  claim has_area_to_spare(length_squared, area, seam, edge.x)

  if edge.y >= 0.0 {
    prove edge.y * point.x <= edge.y * edge.x + 0.001
    prove edge.x * (point.y - edge.y) >= edge.x * (F64(seam) + 0.449)
  } else {
    prove edge.y * point.x <= 0.001
    prove edge.x * point.y >= edge.x * (F64(seam) + 0.449)
  }
}

proof fn ruler_keeps_length_and_area(edge: Vector, point: Vector, ruler: Vector) {
  spec run = ruler.dot(edge)
  spec rise = ruler.cross(edge)

  require is_unit(ruler, 1e-13), 2000.0 <= run <= 9e8, rise.abs() <= 2.0
  require is_within(edge, 1e9), is_within(point, 1e9)

  claim is_within(edge, 2.0 * run)
  claim (edge.dot(edge) - (run * run + rise * rise)).abs() <= 0.01 * run
  claim (edge.cross(point) - (run * ruler.cross(point) - rise * ruler.dot(point))).abs()
    <= 0.01 * run

  prove (edge.x - (ruler.x * run - ruler.y * rise)).abs() <= 0.01
  prove (edge.y - (ruler.y * run + ruler.x * rise)).abs() <= 0.01
  ruler_keeps_area(edge, point, ruler, 2.0 * run)
}

proof fn ruler_keeps_area(edge: Vector, point: Vector, ruler: Vector, size: F64) {
  require is_unit(ruler, 1e-13), 2000.0 <= size <= 2e9, is_within(edge, size)
  require is_within(point, 1e9)

  spec measured = ruler.dot(edge) * ruler.cross(point) - ruler.cross(edge) * ruler.dot(point)
  claim (edge.cross(point) - measured).abs() <= 0.001 * size
}

proof fn clears_in_whole_numbers(edge: Point, point: Point, seam: Length, run: F64) {
  require 2000.0 <= run <= 9e8, 3.0 * F64(seam) <= run
  require F64(edge.x).abs() <= 2.0 * run, F64(edge.y).abs() <= 2.0 * run
  require has_area_to_spare(
    vector(edge).dot(vector(edge)),
    vector(edge).cross(vector(point)),
    seam,
    run,
  )
  claim offset_clears(edge.x, edge.y, point.x, point.y, seam)

  // The edge is no longer than this.
  span = whole_number_above(run)
  products_keep_order(edge.x, edge.x, edge.y, edge.y, span, span, run)
  prove F64(span) * F64(seam) <= run * F64(seam) + 1.06 * F64(seam) + 0.001
  prove F64(span) * F64(seam) <= (F64(seam) + 0.36) * run
  products_keep_order(span, seam, edge.y, point.x, edge.x, point.y, run)
  clears_by_span(edge, point, seam, span)
}

spec fn whole_number_above(value: F64) -> Coordinate {
  claim if 0.0 <= value <= 9e8 { value + 0.049 <= F64(result) <= value + 1.051 }

  (value + 0.55).round().to_int(0, 1_000_000_000) else 0
}

type Product = Int where -1_000_000_000_000_000_000 <= it <= 1_000_000_000_000_000_000

// Floats are close enough to compare products of whole numbers, if there's a little to spare.
proof fn products_keep_order(
  a: Coordinate,
  b: Coordinate,
  c: Coordinate,
  d: Coordinate,
  e: Coordinate,
  f: Coordinate,
  run: F64,
) {
  require 2000.0 <= run <= 9e8,
    F64(a).abs() <= 2.0 * run,
    F64(c).abs() <= 2.0 * run,
    F64(e).abs() <= 2.0 * run
  require F64(a) * F64(b) + F64(c) * F64(d) + 0.01 * run <= F64(e) * F64(f)
  claim a * b + c * d <= e * f

  size = 2.0 * run
  product_is_close(a, b, a * b, size)
  product_is_close(c, d, c * d, size)
  product_is_close(e, f, e * f, size)
  sum_keeps_order(
    (a * b, F64(a) * F64(b)),
    (c * d, F64(c) * F64(d)),
    (e * f, F64(e) * F64(f)),
    size,
  )
}

proof fn product_is_close(a: Coordinate, b: Coordinate, product: Product, size: F64) {
  require 2000.0 <= size <= 2e9, F64(a).abs() <= size, product == a * b
  claim (F64(product) - F64(a) * F64(b)).abs() <= 0.00001 * size
  claim F64(product).abs() <= 1.1e9 * size
}

spec fn agree(pair: (Product, F64), size: F64) -> Bool {
  (whole, float) = pair
  float.abs() <= 1e19
    and F64(whole).abs() <= 1.1e9 * size
    and (F64(whole) - float).abs() <= 0.00001 * size
}

proof fn sum_keeps_order(a: (Product, F64), b: (Product, F64), limit: (Product, F64), size: F64) {
  require 2000.0 <= size <= 2e9, agree(a, size), agree(b, size), agree(limit, size)
  require a.1 + b.1 + 0.001 * size <= limit.1
  claim a.0 + b.0 <= limit.0
}

proof fn clears_by_span(edge: Point, point: Point, seam: Length, span: Int) {
  spec area = edge.x * point.y - edge.y * point.x

  require span >= 0, edge.x * edge.x + edge.y * edge.y <= span * span, span * seam <= area

  claim offset_clears(edge.x, edge.y, point.x, point.y, seam)

  mul_monotonic(span * seam, area, area)
}
