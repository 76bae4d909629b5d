import random
import ./length { inch }

const white = colors.rgb(255, 255, 255)

data Dot { x: Int, y: Int, radius: Int, color: Color }

fn Dot.shape(self) -> Shape {
  radii = vec2(to_inches(@radius), to_inches(@radius))
  Shape { figure: :ellipse(vec2(to_inches(@x), to_inches(@y)), radii, 0.0), color: @color }
}

// Prints each dot in turn over a wide stretch of cloth, and sees what's left on top.
fn model_color(repeat: Repeat, dots: [Dot], point: Point) -> Color {
  var color = white
  for dot in dots {
    for column in -8..14 {
      for row in -22..22 {
        across = dot.x + column * repeat.width - point.x
        down = dot.y + row * repeat.height + column * repeat.drop - point.y
        if across * across + down * down <= dot.radius * dot.radius { color = dot.color }
      }
    }
  }

  color
}

test "a shape that runs off the repeat comes back on the other side, after any drop" {
  dot = Dot { x: 0, y: inch, radius: inch, color: colors.rgb(255, 0, 0) }
  print = Print(Repeat { width: 6 * inch, height: 6 * inch, drop: 3 * inch }, white, [dot.shape()])
  expect print.color_at(Point { x: 55_000, y: 4 * inch }) == dot.color
  expect print.color_at(Point { x: 55_000, y: inch }) == white
}

test "colors match those of a cloth that's printed one shape at a time" (seed: u32) {
  var rng = random.new(seed)
  height = rng.between(2 * inch, 6 * inch)
  repeat = Repeat { width: rng.between(2 * inch, 6 * inch), height, drop: rng.below(height) }
  dots = List.filled_by(4, index => Dot {
    x: rng.between(-8 * inch, 8 * inch),
    y: rng.between(-8 * inch, 8 * inch),
    radius: rng.between(inch / 4, 2 * inch),
    color: colors.rgb(u8(index), 0, 0),
  })

  print = Print(repeat, white, dots.map(dot => dot.shape()))
  for _ in 0..20 {
    point = Point { x: rng.below(12 * inch), y: rng.below(12 * inch) }
    expect print.color_at(point) == model_color(repeat, dots, point)
  }
}
