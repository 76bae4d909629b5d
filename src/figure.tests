const middle: Vector = vec2(5.0, 5.0)

test "ellipses, rectangles and leaves turn clockwise" {
  figure = each(
    Figure.ellipse(middle, vec2(2.0, 0.5), 45.0),
    rectangle(middle, vec2(4.0, 1.0), 45.0),
    leaf(middle, vec2(4.0, 1.0), 45.0),
  )

  expect figure.covers(vec2(6.3, 6.3)) and figure.area().covers(vec2(6.3, 6.3))
  expect not figure.covers(vec2(6.5, 6.5)) and not figure.covers(vec2(6.0, 4.0))
}

test "an ellipse's area just holds its outline, at any angle" (angle: u16, width: u8, height: u8) {
  radii = vec2(F64(width) + 1.0, F64(height) + 1.0) / 100.0
  outline = List.filled_by(360, step => {
    middle + turned(turned(vec2(1.0, 0.0), F64(step)).times(radii), F64(angle))
  })

  (area, traced) = (Figure.ellipse(middle, radii, F64(angle)).area(), plane.holding(outline))
  expect (area.low - traced.low).length() < 0.0002 and (area.high - traced.high).length() < 0.0002
}

test "stars and flowers point up, and have gaps between their points" {
  figures = each(flower(middle, 2.0, 5, 0.0), List.filled(1, star(middle, 2.0, 5, 0.0)))
  expect figures.any(figure => figure.covers(vec2(5.0, 3.1)))
  expect not figures.any(figure => figure.covers(vec2(5.0, 2.9)) or figure.covers(vec2(5.0, 6.9)))
}

test "a polygon is filled whichever way its corners run, apart from its notch" {
  corners: Outline = [vec2(0.0, 0.0), vec2(2.0, 2.0), vec2(4.0, 0.0), vec2(2.0, 4.0)]
  figure = Figure.polygon(each(corners, corners.reversed()))
  expect figure.covers(vec2(2.0, 3.0)) and figure.covers(vec2(1.5, 2.0))
  expect not figure.covers(vec2(2.0, 1.0))
}

test "a line has round ends, even if a point is given twice" {
  figure = Figure.line([middle, middle, vec2(8.0, 5.0)], 2.0)
  expect figure.covers(vec2(6.0, 5.9)) and figure.covers(vec2(8.9, 5.0))
  expect not figure.covers(vec2(8.9, 5.9))
  expect figure.area() == Area { low: vec2(4.0, 4.0), high: vec2(9.0, 6.0) }
}
