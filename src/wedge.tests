import ./geometry { turn }

const four_inch = Template { side: 40_000, seam: 2_500 }

fn side_lengths(triangle: Triangle) -> List<F64> {
  corners = triangle.corners()
  List.filled_by(3, index => {
    (from, to) = (corners[index], corners[(index + 1) % 3])
    F64(to.x - from.x).hypot(F64(to.y - from.y))
  })
}

// Whether each finished corner is at least `seam` inside each edge of the cut.
fn has_allowance(cut: Triangle, finished: Triangle, seam: Length) -> Bool {
  finished.corners().all(corner => {
    is_inside_by(cut.tip, cut.second, corner, seam)
      and is_inside_by(cut.second, cut.third, corner, seam)
      and is_inside_by(cut.third, cut.tip, corner, seam)
  })
}

// The distance from an edge is `turn` divided by the edge's length. Squares keep that exact.
fn is_inside_by(from: Point, to: Point, point: Point, seam: Length) -> Bool {
  area = i128(turn(from, to, point))
  across = i128(to.x - from.x)
  down = i128(to.y - from.y)
  area >= 0 and area * area >= (across * across + down * down) * seam * seam
}

test "a quarter-inch seam makes the cut three quarters of an inch taller" {
  wedge = Wedge(four_inch, 0)
  expect wedge.finished.bounds()
    == geometry.Bounds { left: -20_000, top: 5_004, right: 20_000, bottom: 39_645 }
  expect wedge.cut.bounds()
    == geometry.Bounds { left: -24_334, top: 0, right: 24_334, bottom: 42_147 }
}

test "a quarter turn points the tip to the right" {
  expect Wedge(four_inch, 90).cut.bounds()
    == geometry.Bounds { left: -42_147, top: -24_334, right: 0, bottom: 24_334 }
}

test "any wedge has the finished size and the allowance" (template: Template, angle: Angle) {
  wedge = Wedge(template, angle)
  cut_side = F64(template.side) + F64(template.seam) * F64(12).sqrt()
  expect side_lengths(wedge.finished).all(side => (side - F64(template.side)).abs() < 1.5)
  expect side_lengths(wedge.cut).all(side => cut_side <= side <= cut_side + 9.0)
  expect has_allowance(wedge.cut, wedge.finished, template.seam)
}

test "the smallest and largest wedges keep their allowance at every angle" {
  template = Template { side: each(shortest_side, length.longest), seam: each(0, length.longest) }
  for angle in 0..360 {
    wedge = Wedge(template, angle)
    expect has_allowance(wedge.cut, wedge.finished, template.seam)
    expect side_lengths(wedge.finished).all(side => (side - F64(template.side)).abs() < 1.5)
  }
}

test "an allowance that's short on any one side is noticed" {
  wedge = Wedge(four_inch, 0)
  nudge = each(Point { x: 5, y: 0 }, Point { x: -5, y: 0 }, Point { x: 0, y: 3 })
  expect not has_allowance(wedge.cut, wedge.finished.moved(nudge), 2_500)
  expect not has_allowance(wedge.cut, wedge.finished.moved(Point { x: 0, y: 900_000 }), 2_500)
}
