// Lengths are whole numbers of ten-thousandths of an inch, so that cuts can be compared exactly.

pub const inch = 10_000
pub const yard = 36 * inch

// Far longer than a bolt, and short enough that a product of two distances fits in an Int.
pub const longest = 250 * yard

pub type Length = Int where 0 <= it <= longest
pub type Extent = Int where 1 <= it <= longest

// Reads a number as a quilter writes it: 3, 3.5, 7/2 or 3-1/2, with a minus sign if it's negative.
pub fn parse_number(text: Str) -> F64? {
  if text.strip_prefix("-") is some(rest) { return -(try parse_unsigned(rest)) }
  parse_unsigned(text)
}

fn parse_unsigned(text: Str) -> F64? {
  if text.cut('-') is (whole, some(fraction)) {
    return F64(try whole.parse_digits(10)) + try parse_fraction(fraction)
  }

  if text.bytes.all(byte => byte.is_digit() or byte == '.') { return text.to_float() }
  parse_fraction(text)
}

fn parse_fraction(text: Str) -> F64? {
  (above, below) = text.cut('/')
  denominator = try (try below).parse_digits(10)
  if denominator == 0 { return none }
  F64(try above.parse_digits(10)) / F64(denominator)
}

// Reads a number of inches or yards, and rounds it to the nearest Length.
pub fn parse(text: Str, unit: Extent) -> Length? {
  (try parse_number(text) * F64(unit)).round().to_int(0, longest)
}

pub fn to_inches(length: Int) -> F64 { F64(length) / F64(inch) }

// Writes a number with no more than this many decimal places, and no trailing zeros.
pub fn format_number(number: F64, places: Int) -> Text {
  require 1 <= places <= 9

  var text = number.to_fixed(places)
  while text.ends_with("0") { _ = text.pop() }
  if text == "-0." { "0" } else { text.trim_suffix(".") }
}

// Writes a length in inches, to the three places that an eighth needs.
pub fn format(length: Int) -> Text { format_number(to_inches(length), 3) }

// Inches and Yards are lengths that are read and shown in their own unit, as an option is.
pub data Inches { length: Length }

pub Inches is Shown {
  fn text(self) -> Text { format_number(to_inches(@length), 4) }
}

pub Inches is FromText {
  misfit = "must be from 0 to 9000 inches, such as 4, 0.25 or 3-1/2"

  fn read(text: Str) -> Inches? { Inches { length: try parse(text, inch) } }
}

pub data Yards { length: Length }

pub Yards is Shown {
  fn text(self) -> Text { format_number(F64(@length) / F64(yard), 6) }
}

pub Yards is FromText {
  misfit = "must be from 0 to 250 yards, such as 2, 0.75 or 1-1/2"

  fn read(text: Str) -> Yards? { Yards { length: try parse(text, yard) } }
}
