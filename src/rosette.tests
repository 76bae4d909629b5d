import random
import ./length { Inches, inch }
import ./print_file
import ./wedge { Template, Wedge }

// The triangle is six inches tall, so each ring takes one inch of the print.
fn rosette_of(shapes: Str) -> Rosette {
  finished = Triangle {
    tip: Point { x: 40_000, y: 0 },
    second: Point { x: 74_641, y: 60_000 },
    third: Point { x: 5_359, y: 60_000 },
  }

  Rosette(swatch_for(print_file.parse("repeat 8x2\n{shapes}"), 1), finished)
}

fn stripe(color: Str, y: F64) -> Text { "rectangle {color} at 4,{y} size 9x1\n" }

test "plain cloth has no contrast and no variety" {
  plain = rosette_of("ground teal")
  expect plain.contrast < 0.001 and plain.variety == 0.0
}

test "black and white rings have full contrast, and pale ones little" {
  expect (rosette_of(stripe("black", 0.5)).contrast - 1.0).abs() < 0.001
  expect rosette_of(stripe("ivory", 0.5)).contrast < 0.05
}

test "a black and white pinwheel has half the contrast, since its rings are all alike" {
  expect (rosette_of("rectangle black at 2,1 size 4x3").contrast - 0.5).abs() < 0.001
}

// In Oklab, red is (0.628, 0.225, 0.126), which is 0.258 from the gray that's as light.
test "colors that are equally light still contrast by their hue" {
  expect (rosette_of("ground #888888\n" + stripe("red", 0.5)).contrast - 0.258).abs() < 0.001
}

test "more colors make more variety" {
  expect rosette_of(stripe("black", 0.5)).variety == 0.5
  expect rosette_of(stripe("black", 0.5) + "rectangle red at 2,1 size 4x3").variety == 0.625
}

test "rosettes differ by where their colors are" {
  dark_middle = rosette_of(stripe("black", 0.5))
  expect dark_middle.difference(dark_middle) == 0.0
  expect dark_middle.difference(rosette_of("")) == 0.5
  expect dark_middle.difference(rosette_of(stripe("black", 1.5))) == 1.0
}

// Each color runs from one edge to the next, and the last edge is the size of the repeat.
data Stripes { colors: List<Color>, edges: List<Int>, are_level: Bool }

// Repeats in eighths of an inch keep step with the usual cuts. Two colors may be a pinstripe.
fn draw_stripes(edit rng: random.Rng, count: Size) -> Stripes {
  period = rng.between(inch / 8, [inch / 8, inch / 2, 4 * inch][rng.below(3)])
    .round_up([1, inch / 8][rng.below(2)])
  var edges = List.filled_by(count + 1, index => index * period / count)
  var inks = List.filled_by(count, index => colors.rgb(u8(rng.below(256)), u8(index * 7), 90))
  if count == 2 {
    edges[1] = period / rng.between(2, [3, 100][rng.below(2)])
    inks = [colors.rgb(0, 0, 0), colors.rgb(255, 255, 255)]
  }

  Stripes { colors: inks, edges, are_level: rng.below(2) == 0 }
}

fn Stripes.print(self) -> Print {
  period = Inches { length: @edges[@colors.size] }
  var text = if @are_level { "repeat 1x{period}\n" } else { "repeat {period}x1\n" }
  for index, color in @colors {
    (a, b) = (Inches { length: @edges[index] }, Inches { length: @edges[index + 1] })
    corners = if @are_level { "0,{a} 1,{a} 1,{b} 0,{b}" } else { "{a},0 {a},1 {b},1 {b},0" }
    text.add("polygon #{(color.rgba >> 8).hex(6)} through {corners}\n")
  }

  print_file.parse(text)
}

// Returns how much of a color there is between the cloth's edge and a place.
fn Stripes.amount_before(self, color: Size, place: F64) -> F64 {
  (period, start, end) = (F64(@edges[@colors.size]), F64(@edges[color]), F64(@edges[color + 1]))
  repeats = (place / period).floor()
  repeats * (end - start) + (place - repeats * period).clamp(start, end) - start
}

// Measures each color's share of each ring exactly, along many rays from the tip to the base.
fn Stripes.whole_rings(self, piece: Triangle) -> List<List<F64>> {
  places = piece.corners().map(corner => F64(if @are_level { corner.y } else { corner.x }))
  rays = List.filled_by(301, ray => {
    places[1] + (places[2] - places[1]) * (F64(ray) + 0.499) / 301.0 - places[0]
  })

  List.filled_by(6, ring => List.filled_by(@colors.size, color => rays.sum(ray => {
    (from, step) = (places[0] + ray * F64(ring) / 6.0, ray / 6.0)
    (@amount_before(color, from + step) - @amount_before(color, from)) / step / 301.0
  })))
}

fn Stripes.blend(self, shares: [F64]) -> Vec3<F64> {
  var blend = vec3(0.0, 0.0, 0.0)
  for index, share in shares { blend += oklab(@colors[index]) * share }
  blend
}

fn Stripes.contrast_and_variety(self, rings: [List<F64>]) -> (F64, F64) {
  shares = List.filled_by(@colors.size, color => rings.sum(ring => ring[color]) / 6.0)
  var variance = 0.0, steps = 0.0
  for index, share in shares {
    variance += share * (oklab(@colors[index]) - @blend(shares)).length_squared()
  }

  for ring in 1..6 {
    steps += (@blend(rings[ring]) - @blend(rings[ring - 1])).length()
  }

  (variance.sqrt() + steps / 10.0, 1.0 - shares.sum(share => share * share))
}

fn whole_difference(a: [List<F64>], b: [List<F64>]) -> F64 {
  var total = 0.0
  for ring, shares in a {
    for color, share in shares { total += (share - b[ring][color]).abs() }
  }

  total / 12.0
}

fn draw_wedge(edit rng: random.Rng) -> Wedge {
  height = rng.between([inch, 6 * inch][rng.below(2)], 7 * inch).round_up(inch / 8)
  step = [1, 30, 90][rng.below(3)]
  template = Template { size: :height(height), seam: rng.below(2) * inch / 4 }
  Wedge(template, rng.below(360 / step) * step)
}

test "stripes score within 10 of what the whole triangle would" (seed: u32) {
  var rng = random.new(seed)
  stripes = draw_stripes(edit rng, each(2, 4, 8, 32))
  (swatch, finished) = (swatch_for(stripes.print(), 2), draw_wedge(edit rng).finished)
  pieces = List.filled_by(2, _ => finished.moved(Point { x: rng.below(inch), y: rng.below(inch) }))
  rosettes = pieces.map(piece => Rosette(swatch, piece))
  wholes = pieces.map(piece => stripes.whole_rings(piece))
  for index, rosette in rosettes {
    (contrast, variety) = stripes.contrast_and_variety(wholes[index])
    expect (rosette.contrast - contrast).abs() < 0.1 and (rosette.variety - variety).abs() < 0.1
  }

  expect (rosettes[0].difference(rosettes[1]) - whole_difference(wholes[0], wholes[1])).abs() < 0.1
}

test "on a print that's its own mirror image, the left and right corners tie" (seed: u32) {
  var rng = random.new(seed), text = "repeat 8x5\n"
  for color in ["red", "navy", "gold", "teal", "black", "pink"] {
    (x, y, turn) = (rng.below(400), rng.below(500), rng.below(180))
    text.add("ellipse {color} at {x}/100,{y}/100 size 3x1/2 turn {turn}\n")
    text.add("ellipse {color} at {800 - x}/100,{y}/100 size 3x1/2 turn -{turn}\n")
  }

  swatch = swatch_for(print_file.parse(text), 2)
  wedge = Wedge.from_strip(rng.between(inch, 7 * inch), inch / 4, rng.below(2) == 0)
  piece = wedge.finished.moved(Point { x: 4 * inch, y: rng.below(5 * inch) }).with_next_tip()
  (first, second) = (Rosette(swatch, piece), Rosette(swatch, piece.with_next_tip()))
  expect first.contrast == second.contrast and first.variety == second.variety
  expect first.difference(second) == 0.0
}
