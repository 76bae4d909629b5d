// Reads the text in which a quilter describes her print. README.md gives the format.
import colors { Color }
import vectors { vec2 }
import ./figure { Figure }
import ./length { Extent, inch, to_inches }
import ./print { Print, Shape }
import ./repeat { Repeat }
import ./plane { Vector }

// A shape is drawn again for each repeat that it reaches, so a mistyped size could take hours.
const max_repeats_per_shape = 20.0

pub table Keyword | usage: Str {
  repeat          | "repeat WIDTHxHEIGHT [drop DISTANCE]"
  ground          | "ground COLOR"
  circle          | "circle COLOR at X,Y radius RADIUS"
  ellipse         | "ellipse COLOR at X,Y size WIDTHxHEIGHT [turn DEGREES]"
  rectangle       | "rectangle COLOR at X,Y size WIDTHxHEIGHT [turn DEGREES]"
  leaf            | "leaf COLOR at X,Y size WIDTHxHEIGHT [turn DEGREES]"
  star            | "star COLOR at X,Y radius RADIUS points COUNT [turn DEGREES]"
  flower          | "flower COLOR at X,Y radius RADIUS petals COUNT [turn DEGREES]"
  polygon         | "polygon COLOR through X,Y X,Y X,Y ..."
  line            | "line COLOR width WIDTH through X,Y X,Y ..."
}

pub table Value | description: Str {
  color         | "an opaque color, such as navy or #1b2a49"
  point         | "a point, such as 3,1-1/2, within 9000 inches"
  size          | "a size, such as 4x2.5"
  distance      | "a distance from 0.0001 to 9000 inches"
  drop          | "a drop from 0 to just under the repeat's height"
  count         | "a count from 3 to 100"
  angle         | "an angle from -360 to 360"
}

pub type Problem =
  | unknown_word(Text)
  | misworded(Keyword)
  | invalid(Value, Text)
  | given_twice(Keyword)
  | repeat_missing
  | shape_too_large

pub data InvalidPrint { line_number: Int, problem: Problem }

pub fn Problem.message(self) -> Text {
  match self {
    :unknown_word(word) => "'{word}' isn't one of {Keyword.all.map(each => each.name).join(", ")}"
    :misworded(keyword) => "expected {keyword.usage}"
    :invalid(value, word) => "'{word}' isn't {value.description}"
    :given_twice(keyword) => "the {keyword.name} has already been given"
    :repeat_missing => "a print begins with {Keyword.repeat.usage}"
    :shape_too_large => "this shape spans more than {max_repeats_per_shape} repeats"
  }
}

pub fn parse(text: Str) -> Print {
  var draft = Draft {}
  for index, line in text.trim_prefix("\u{feff}").lines() {
    words = line.cut_text("//").0.words().list()
    if words.is_empty() { continue }
    draft.add_line(words[0], words[1..]) catch problem {
      fail InvalidPrint { line_number: index + 1, problem }
    }
  }

  repeat = draft.repeat else fail InvalidPrint { line_number: 1, problem: :repeat_missing }
  Print { repeat, ground: draft.ground else colors.rgb(255, 255, 255), shapes: draft.shapes }
}

type Draft { repeat: Repeat? = none, ground: Color? = none, shapes: List<Shape> = [] }

fn Draft.add_line(edit self, first_word: Str, words: [Str]) {
  keyword = Keyword.from_name(first_word) else fail Problem.unknown_word(first_word)
  if keyword is :repeat {
    if @repeat is not none { fail Problem.given_twice(keyword) }
    @repeat = parse_repeat(words)
    return
  }

  repeat = @repeat else fail Problem.repeat_missing
  color = parse_color(words.first() else fail Problem.misworded(keyword))
  if keyword is :ground and words.size == 1 {
    if @ground is not none { fail Problem.given_twice(keyword) }
    @ground = color
    return
  }

  for figure in parse_figures(keyword, words[1..]) {
    if is_too_large(figure, repeat) { fail Problem.shape_too_large }
    @shapes.push(Shape { figure, color })
  }
}

fn is_too_large(figure: Figure, repeat: Repeat) -> Bool {
  area = figure.area()

  // In whole units, so that a float's error can't put a shape that's at the limit over it.
  size = (area.high - area.low) * F64(inch)
  size.x.round() > max_repeats_per_shape * F64(repeat.width)
    or size.y.round() > max_repeats_per_shape * F64(repeat.height)
}

fn parse_repeat(words: [Str]) -> Repeat {
  (size, drop_word) = match words {
    [size] => (size, "0")
    [size, "drop", drop] => (size, drop)
    else => fail Problem.misworded(:repeat)
  }

  (width, height) = parse_extents(size)
  if length.parse(drop_word, inch) is some(drop) and drop < height {
    return Repeat { width, height, drop }
  }

  fail Problem.invalid(:drop, drop_word)
}

// Reads the words after a shape's color.
fn parse_figures(keyword: Keyword, words: [Str]) -> List<Figure> {
  match (keyword, words) {
    (:circle, ["at", center, "radius", radius]) => [
      :ellipse(parse_point(center), vec2(1.0, 1.0) * parse_inches(radius), 0.0),
    ]
    (:ellipse, ["at", center, "size", size, ..]) => [
      :ellipse(parse_point(center), parse_size(size) / 2.0, parse_turn(keyword, words[4..])),
    ]
    (:rectangle, ["at", center, "size", size, ..]) => [
      figure.rectangle(parse_point(center), parse_size(size), parse_turn(keyword, words[4..])),
    ]
    (:leaf, ["at", center, "size", size, ..]) => [
      figure.leaf(parse_point(center), parse_size(size), parse_turn(keyword, words[4..])),
    ]
    (:star, ["at", center, "radius", radius, "points", count, ..]) => {
      angle = parse_turn(keyword, words[6..])
      [figure.star(parse_point(center), parse_inches(radius), parse_count(count), angle)]
    }
    (:flower, ["at", center, "radius", radius, "petals", count, ..]) => {
      angle = parse_turn(keyword, words[6..])
      figure.flower(parse_point(center), parse_inches(radius), parse_count(count), angle)
    }
    (:polygon, ["through", _, _, _, ..]) => [:polygon(words[1..].map(parse_point))]
    (:line, ["width", width, "through", _, _, ..]) => [
      :line(words[3..].map(parse_point), parse_inches(width)),
    ]
    else => fail Problem.misworded(keyword)
  }
}

fn parse_color(word: Str) -> Color {
  if colors.parse(word) is some(color) and color.alpha() == 255 { return color }
  fail Problem.invalid(:color, word)
}

fn parse_extent(word: Str) -> Extent {
  if length.parse(word, inch) is some(extent) and extent > 0 { return extent }
  fail Problem.invalid(:distance, word)
}

fn parse_inches(word: Str) -> F64 { to_inches(parse_extent(word)) }

fn parse_extents(word: Str) -> (Extent, Extent) {
  (width, some(height)) = word.cut('x') else fail Problem.invalid(:size, word)
  (parse_extent(width), parse_extent(height))
}

fn parse_size(word: Str) -> Vector {
  (width, height) = parse_extents(word)
  vec2(to_inches(width), to_inches(height))
}

fn parse_point(word: Str) -> Vector {
  numbers = word.split(',').map(part => number_within(part, to_inches(length.longest)))
  [some(x), some(y)] = numbers else fail Problem.invalid(:point, word)
  vec2(x, y)
}

fn parse_count(word: Str) -> Size {
  if word.to_int() is some(count) and 3 <= count <= 100 { return count }
  fail Problem.invalid(:count, word)
}

fn parse_turn(keyword: Keyword, words: [Str]) -> F64 {
  match words {
    [] => 0.0
    ["turn", angle] => number_within(angle, 360.0) else fail Problem.invalid(:angle, angle)
    else => fail Problem.misworded(keyword)
  }
}

fn number_within(word: Str, limit: F64) -> F64? {
  number = try length.parse_number(word)
  if number.abs() <= limit { number } else { none }
}
