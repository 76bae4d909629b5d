// How a print repeats: in columns, each of which starts `drop` lower than the one to its left.
import ./geometry { Point }
import ./length { Extent, Length }

pub data Repeat { width: Extent, height: Extent, drop: Length = 0 } where drop < height

spec fn Repeat.across(self, x: Int) -> Int {
  opaque
  x.floor_mod(@width)
}

spec fn Repeat.down(self, x: Int, y: Int) -> Int {
  opaque
  (y - x.floor_div(@width) * @drop).floor_mod(@height)
}

// Returns where a point of the cloth falls in the repeat.
pub fn Repeat.position(self, point: Point) -> Point {
  claim result.x == @across(point.x) and result.y == @down(point.x, point.y)
  claim 0 <= result.x < @width and 0 <= result.y < @height

  // The first repeat is at the corner of the cloth.
  claim if 0 <= point.x < @width and 0 <= point.y < @height { result == point }

  column = point.x.floor_div(@width)
  Point { x: point.x.floor_mod(@width), y: (point.y - column * @drop).floor_mod(@height) }
}

// Two points have the same position exactly when whole repeats lead from one to the other.
pub proof fn matches_are_whole_repeats_apart(repeat: Repeat, a: Point, b: Point) {
  spec columns = (b.x - a.x).floor_div(repeat.width)
  spec rows = (b.y - a.y - columns * repeat.drop).floor_div(repeat.height)
  claim (repeat.position(a) == repeat.position(b))
    == (b.x == a.x + columns * repeat.width
      and b.y == a.y + columns * repeat.drop + rows * repeat.height)

  Repeat { width, height, drop } = repeat
  (from, to) = (a.y - a.x.floor_div(width) * drop, b.y - b.x.floor_div(width) * drop)
  if repeat.position(a) == repeat.position(b) {
    adding_multiples(0, b.x.floor_div(width) - a.x.floor_div(width), width, b.x - a.x)
    adding_multiples(
      0,
      to.floor_div(height) - from.floor_div(height),
      height,
      b.y - a.y - columns * drop,
    )
  } else if b.x == a.x + columns * width and b.y == a.y + columns * drop + rows * height {
    adding_multiples(a.x, columns, width, b.x)
    adding_multiples(from, rows, height, to)
  }
}

// Two cuts that match at their tips match at every other pair of corresponding points.
pub proof fn matches_all_over(repeat: Repeat, tip_a: Point, a: Point, tip_b: Point, b: Point) {
  require a.x - tip_a.x == b.x - tip_b.x, a.y - tip_a.y == b.y - tip_b.y
  claim if repeat.position(tip_a) == repeat.position(tip_b) {
    repeat.position(a) == repeat.position(b)
  }

  moves_from_position(repeat, tip_a, a)
  moves_from_position(repeat, tip_b, b)
}

// Where a move ends in the repeat depends only on where it began in the repeat.
proof fn moves_from_position(repeat: Repeat, from: Point, to: Point) {
  spec x = repeat.across(from.x) + (to.x - from.x)
  spec y = repeat.down(from.x, from.y) + (to.y - from.y)
  claim repeat.across(to.x) == repeat.across(x) and repeat.down(to.x, to.y) == repeat.down(x, y)

  Repeat { width, height, drop } = repeat
  column = from.x.floor_div(width)
  row = (from.y - column * drop).floor_div(height)
  adding_multiples(x, column, width, to.x)
  adding_multiples(y - x.floor_div(width) * drop, row, height, to.y - to.x.floor_div(width) * drop)
}

proof fn adding_multiples(number: Int, count: Int, divisor: Int, total: Int) {
  require divisor > 0, total == number + count * divisor
  claim total.floor_div(divisor) == number.floor_div(divisor) + count
  claim total.floor_mod(divisor) == number.floor_mod(divisor)
}
