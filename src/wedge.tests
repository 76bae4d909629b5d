import ./geometry { turn }

const four_inch = Template { size: :side(40_000), seam: 2_500 }

fn side_lengths(triangle: Triangle) -> List<F64> {
  corners = triangle.corners()
  List.filled_by(3, index => {
    (from, to) = (corners[index], corners[(index + 1) % 3])
    F64(to.x - from.x).hypot(F64(to.y - from.y))
  })
}

// Whether each finished corner is at least `seam` inside each edge of the cut.
fn has_allowance(cut: Triangle, finished: Triangle, seam: Length) -> Bool {
  finished.corners().all(corner => {
    is_inside_by(cut.tip, cut.second, corner, seam)
      and is_inside_by(cut.second, cut.third, corner, seam)
      and is_inside_by(cut.third, cut.tip, corner, seam)
  })
}

// The distance from an edge is `turn` divided by the edge's length. Squares keep that exact.
fn is_inside_by(from: Point, to: Point, point: Point, seam: Length) -> Bool {
  area = i128(turn(from, to, point))
  across = i128(to.x - from.x)
  down = i128(to.y - from.y)
  area >= 0 and area * area >= (across * across + down * down) * seam * seam
}

test "a quarter-inch seam makes the cut three quarters of an inch taller" {
  wedge = Wedge(four_inch, 0)
  expect wedge.finished.bounds()
    == geometry.Bounds { left: -20_000, top: 5_004, right: 20_000, bottom: 39_645 }
  expect wedge.cut.bounds()
    == geometry.Bounds { left: -24_334, top: 0, right: 24_334, bottom: 42_147 }
}

test "a quarter turn points the tip to the right" {
  expect Wedge(four_inch, 90).cut.bounds()
    == geometry.Bounds { left: -42_147, top: -24_334, right: 0, bottom: 24_334 }
}

test "any wedge has the finished size and the allowance" (size: Side, seam: Length, angle: Angle) {
  template = Template { size: :side(size), seam }
  wedge = Wedge(template, angle)
  cut_side = F64(size) + F64(template.seam) * F64(12).sqrt()
  expect side_lengths(wedge.finished).all(side => (side - F64(size)).abs() < 1.5)
  expect side_lengths(wedge.cut).all(side => cut_side <= side <= cut_side + 9.0)
  expect has_allowance(wedge.cut, wedge.finished, template.seam)
}

test "a wedge is as tall as was asked, with its allowance inside" (
  template: Template,
  angle: Angle,
) {
  :height(height) = template.size else return
  expect Wedge(template, 0).cut.bounds().bottom == height

  wedge = Wedge(template, angle)
  (cut_side, shown) = (F64(height) / F64(0.75).sqrt(), template.side_in_inches() * 10_000.0)
  expect side_lengths(wedge.cut).all(side => (side - cut_side).abs() < 1.5)
  expect side_lengths(wedge.finished).all(side => shown - 9.0 <= side <= shown)
  expect has_allowance(wedge.cut, wedge.finished, template.seam)
}

// Sides of 1/4 and 9000 inches are 0.216506 and 7794.228634 inches tall.
test leaves_allowed_side {
  0, 2_500      => false
  9_665, 2_500  => false
  9_666, 2_500  => true
  77_942_286, 0 => true
  77_942_287, 0 => false
}

test "the smallest and largest wedges keep their allowance at every angle" {
  size = each(shortest_side, length.longest)
  template = Template { size: :side(size), seam: each(0, length.longest) }
  for angle in 0..360 {
    wedge = Wedge(template, angle)
    expect has_allowance(wedge.cut, wedge.finished, template.seam)
    expect side_lengths(wedge.finished).all(side => (side - F64(size)).abs() < 1.5)
  }
}

test "an allowance that's short on any one side is noticed" {
  wedge = Wedge(four_inch, 0)
  nudge = each(Point { x: 5, y: 0 }, Point { x: -5, y: 0 }, Point { x: 0, y: 3 })
  expect not has_allowance(wedge.cut, wedge.finished.moved(nudge), 2_500)
  expect not has_allowance(wedge.cut, wedge.finished.moved(Point { x: 0, y: 900_000 }), 2_500)
}

test "a strip's wedge is equilateral and has its allowance, whichever corner is the tip" (
  template: Template,
  points_up: Bool,
) {
  :height(height) = template.size else return
  (cut_side, shown) = (F64(height) / F64(0.75).sqrt(), template.side_in_inches() * 10_000.0)
  var wedge = Wedge.from_strip(height, template.seam, points_up)
  for _ in 0..3 {
    expect wedge.cut.bounds().bottom - wedge.cut.bounds().top == height
    expect side_lengths(wedge.cut).all(side => (side - cut_side).abs() < 2.001)
    expect side_lengths(wedge.finished).all(side => shown - 9.0 <= side <= shown)
    expect has_allowance(wedge.cut, wedge.finished, template.seam)

    // It lies as a template that's turned to its angle would.
    (corner, turned) = (wedge.cut.second, Wedge(template, wedge.angle).cut.second)
    expect (corner.x - turned.x).abs() <= 2 and corner.y == turned.y
    wedge = wedge.with_next_tip()
  }
}
