import random
import ./geometry { Point }
import ./length { inch }
import ./print { Shape }
import ./print_file

const white = colors.rgb(255, 255, 255)

fn Swatch.color_at(self, point: Point) -> Color {
  @palette[@ink_at(vec2(to_inches(point.x), to_inches(point.y)))]
}

data Dot { x: Int, y: Int, radius: Int, color: Color }

fn Dot.shape(self) -> Shape {
  radii = vec2(to_inches(@radius), to_inches(@radius))
  Shape { figure: :ellipse(vec2(to_inches(@x), to_inches(@y)), radii, 0.0), color: @color }
}

// Prints each dot in turn over a wide stretch of cloth, and sees what's left on top.
fn model_color(repeat: Repeat, dots: [Dot], point: Point) -> Color {
  var color = white
  for dot in dots {
    for column in -8..14 {
      for row in -22..22 {
        across = dot.x + column * repeat.width - point.x
        down = dot.y + row * repeat.height + column * repeat.drop - point.y
        if across * across + down * down <= dot.radius * dot.radius { color = dot.color }
      }
    }
  }

  color
}

test "a shape that runs off the repeat comes back on the other side, after any drop" {
  dot = Dot { x: 0, y: inch, radius: inch, color: colors.rgb(255, 0, 0) }
  repeat = Repeat { width: 6 * inch, height: 6 * inch, drop: 3 * inch }
  print = Print { repeat, ground: white, shapes: [dot.shape()] }
  swatch = Swatch(print, 10_000)
  expect swatch.color_at(Point { x: 55_000, y: 4 * inch }) == dot.color
  expect swatch.color_at(Point { x: 55_000, y: inch }) == white
}

test "colors match those of a cloth that's printed one shape at a time" (seed: u32) {
  var rng = random.new(seed)
  height = rng.between(2 * inch, 6 * inch)
  repeat = Repeat { width: rng.between(2 * inch, 6 * inch), height, drop: rng.below(height) }
  dots = List.filled_by(4, index => Dot {
    x: rng.between(-8 * inch, 8 * inch),
    y: rng.between(-8 * inch, 8 * inch),
    radius: rng.between(inch / 4, 2 * inch),
    color: colors.rgb(u8(index), 0, 0),
  })

  print = Print { repeat, ground: white, shapes: dots.map(dot => dot.shape()) }
  swatch = Swatch(print, rng.below(10_000))
  for _ in 0..20 {
    point = Point { x: rng.below(12 * inch), y: rng.below(12 * inch) }
    expect swatch.color_at(point) == model_color(repeat, dots, point)
  }
}

const lopsided: Str = embed "../test/lopsided.print"

// Prints every stamp of the first repeat in turn.
fn stamped_color(print: Print, stamps: [Stamp], point: Point) -> Color {
  position = print.repeat.position(point)
  spot = vec2(to_inches(position.x), to_inches(position.y))
  var color = print.ground
  for stamp in stamps {
    shape = print.shapes[stamp.shape]
    if shape.figure.covers(spot - stamp.offset) { color = shape.color }
  }

  color
}

test "the cells change no color of any kind of shape, however many there are" (seed: u32) {
  var rng = random.new(seed)
  print = print_file.parse(lopsided)
  swatch = Swatch(print, rng.below(each(100, 3_000, 100_000)))
  stamps = print.stamps_in_first_column(print.repeat.height)
  for _ in 0..200 {
    point = Point { x: rng.between(-9 * inch, 30 * inch), y: rng.between(-9 * inch, 30 * inch) }
    expect swatch.color_at(point) == stamped_color(print, stamps, point)
  }
}
