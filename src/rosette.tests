import ./print_file

// The triangle is six inches tall, so each ring takes one inch of the print.
fn rosette_of(shapes: Str) -> Rosette {
  finished = Triangle {
    tip: Point { x: 40_000, y: 0 },
    second: Point { x: 74_641, y: 60_000 },
    third: Point { x: 5_359, y: 60_000 },
  }

  Rosette(print_file.parse("repeat 8x2\n{shapes}"), finished)
}

fn stripe(color: Str, y: F64) -> Text { "rectangle {color} at 4,{y} size 9x1\n" }

test "plain cloth has no contrast and no variety" {
  plain = rosette_of("ground teal")
  expect plain.contrast < 0.001 and plain.variety == 0.0
}

test "black and white rings have full contrast, and pale ones little" {
  expect (rosette_of(stripe("black", 0.5)).contrast - 1.0).abs() < 0.001
  expect rosette_of(stripe("ivory", 0.5)).contrast < 0.05
}

test "a black and white pinwheel has half the contrast, since its rings are all alike" {
  expect (rosette_of("rectangle black at 2,1 size 4x3").contrast - 0.5).abs() < 0.001
}

// In Oklab, red is (0.628, 0.225, 0.126), which is 0.258 from the gray that's as light.
test "colors that are equally light still contrast by their hue" {
  expect (rosette_of("ground #888888\n" + stripe("red", 0.5)).contrast - 0.258).abs() < 0.001
}

test "more colors make more variety" {
  expect rosette_of(stripe("black", 0.5)).variety == 0.5
  expect rosette_of(stripe("black", 0.5) + "rectangle red at 2,1 size 4x3").variety == 0.625
}

test "rosettes differ by where their colors are" {
  dark_middle = rosette_of(stripe("black", 0.5))
  expect dark_middle.difference(dark_middle) == 0.0
  expect dark_middle.difference(rosette_of("")) == 0.5
  expect dark_middle.difference(rosette_of(stripe("black", 1.5))) == 1.0
}
