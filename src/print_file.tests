import random

const night_garden: Str = embed "../prints/night-garden.print"
const folk_stripe: Str = embed "../prints/folk-stripe.print"

fn figures_in(line: Str) -> List<Figure> {
  parse("repeat 6x6\n{line}").shapes.map(shape => shape.figure)
}

fn complaint(text: Str) -> Text {
  _ = parse(text) catch e { return "{e.line_number}: {e.problem.message()}" }
  "none"
}

test "a print is read past comments, blank lines and a Windows editor's marks" {
  print = parse("\u{feff}// dots\r\n\r\nrepeat 12x8-1/2 drop 4.25 // half\r\nground navy\r\n")
  expect print.repeat == Repeat { width: 120_000, height: 85_000, drop: 42_500 }
  expect print.ground == colors.rgb(0, 0, 128)
  expect parse("repeat 1x1").ground == colors.rgb(255, 255, 255)
}

test "each kind of shape is read" {
  (center, size) = (vec2(1.0, -2.0), vec2(4.0, 3.0))
  expect figures_in("circle red at 1,-2 radius 1/2") == [:ellipse(center, vec2(0.5, 0.5), 0.0)]
  expect figures_in("ellipse red at 1,-2 size 4x3 turn -5") == [:ellipse(center, size / 2.0, -5.0)]
  expect figures_in("rectangle red at 1,-2 size 4x3") == [figure.rectangle(center, size, 0.0)]
  expect figures_in("leaf red at 1,-2 size 4x3 turn 9") == [figure.leaf(center, size, 9.0)]
  expect figures_in("star red at 1,-2 radius 2 points 5 turn 9")
    == [figure.star(center, 2.0, 5, 9.0)]
  expect figures_in("flower red at 1,-2 radius 2 petals 7") == figure.flower(center, 2.0, 7, 0.0)
  expect figures_in("polygon red through 1,-2 4,3 0,0")
    == [:polygon([center, size, vec2(0.0, 0.0)])]
  expect figures_in("line red width 1/4 through 1,-2 4,3") == [:line([center, size], 0.25)]
}

test "a mistake is reported with its line" {
  (line, message) = each(
    ("repeat 6x6", "the repeat has already been given"),
    ("ground blue", "the ground has already been given"),
    ("ground blue green", "expected ground COLOR"),
    ("circle", "expected circle COLOR at X,Y radius RADIUS"),
    ("polygon red through 0,0 1,1", "expected polygon COLOR through X,Y X,Y X,Y ..."),
    ("circle #f008 at 1,1 radius 1", "'#f008' isn't an opaque color, such as navy or #1b2a49"),
    ("circle red at 1,1,1 radius 1", "'1,1,1' isn't a point, such as 3,1-1/2, within 9000 inches"),
    ("circle red at 1,1 radius 0", "'0' isn't a distance from 0.0001 to 9000 inches"),
    ("circle red at 1,1 radius 61", "this shape spans more than 20 repeats"),
    ("leaf red at 1,1 size 2", "'2' isn't a size, such as 4x2.5"),
    ("leaf red at 1,1 size 2x1 turn 361", "'361' isn't an angle from -360 to 360"),
    ("star red at 1,1 radius 1 points 2", "'2' isn't a count from 3 to 100"),
  )

  expect complaint("repeat 6x6\nground red\n{line}") == "3: {message}"
}

test "a shape may be right at the limits" {
  expect figures_in("circle red at 1,1 radius 60").size == 1
  expect figures_in("flower red at 1,1 radius 1 petals 100").size == 100
  expect figures_in("flower red at 1,1 radius 1 petals 101") fails InvalidPrint { .. }
}

test "a long, thin ellipse fits in a long, thin repeat" {
  expect complaint("repeat 12x1/2\nellipse red at 6,1/4 size 11x1/4") == "none"
}

test "a shape is refused only if it spans more than 20 repeats, across or down" (seed: u32) {
  var rng = random.new(seed)

  // These are tenths of an inch, which floats can't hold exactly.
  (width, height) = (rng.between(1, 120), rng.between(1, 120))
  across = each(width, 20 * width, 20 * width + 1)
  down = each(height, 20 * height, 20 * height + 1)
  turn = 90 * rng.between(-4, 4)
  size = if turn % 180 == 0 { "{across}/10x{down}/10" } else { "{down}/10x{across}/10" }
  place = "at {rng.below(120)}/10,{rng.below(120)}/10 size {size} turn {turn}"

  is_allowed = across <= 20 * width and down <= 20 * height
  for kind in ["rectangle", "leaf", "ellipse"] {
    expect complaint("repeat {width}/10x{height}/10\n{kind} red {place}")
      == if is_allowed { "none" } else { "2: this shape spans more than 20 repeats" }
  }
}

test "a print begins with a sound repeat" {
  expect parse(each("", "ground red\nrepeat 6x6")) fails InvalidPrint {
    problem: :repeat_missing,
    ..,
  }

  expect parse("repeat 6x6 drop 6") fails InvalidPrint { problem: :invalid(:drop, "6"), .. }
  expect complaint("paisley").starts_with("1: 'paisley' isn't one of repeat, ground, circle,")
}

test "the sample prints are read" { expect complaint(each(night_garden, folk_stripe)) == "none" }

test "a damaged print is read or refused, with no crash" (place: u16, byte: u8?) {
  var damaged = copy folk_stripe.bytes
  index = Int(place) % damaged.size
  if byte is some(changed) { damaged[index] = changed } else { damaged.truncate(index) }
  expect not complaint(damaged.utf8_lossy()).is_empty()
}
