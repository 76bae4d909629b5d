test "decimals, fractions and mixed numbers are read" {
  expect parse(each("3.5", "7/2", "3-1/2", "03.50"), inch) == 35_000
  expect parse("1/16", inch) == 625
  expect parse(".25", inch) == 2_500
  expect parse("1/3", yard) == 12 * inch
  expect parse_number("-1-1/4") == -1.25
}

test "what isn't a length is refused" {
  expect parse(each("", ".", "-", "x", "1/0", "1/", "1-2", "1.2.3", "--1", "-1"), inch) is none
  expect parse_number(each("nan", "inf", "1e3")) is none
}

test "a length is at most 250 yards" {
  expect parse("250", yard) == longest
  expect parse("250.001", yard) is none
  expect parse("9".repeat(400), inch) is none
}

test "lengths are written without trailing zeros" {
  expect [0, -1, 1_250, 100 * inch, -25_000].map(format) == ["0", "0", "0.125", "100", "-2.5"]
}

test "four places lose nothing" (length: Length) {
  expect parse(format_number(to_inches(length), 4), inch) == length
}
