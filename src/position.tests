test "each way to write a right ascension" {
  text =
    each("05:30:00", "5 30 0.0", "5h30m", "5H 30M 00S", "5.5h", "5.5 hours", "82.5 deg", "82.5°")
  expect parse_right_ascension(text) == 5 * hour + hour / 2
}

test "each way to write a declination" {
  text =
    each("-00:30:00", "-0 30", "−00°30′00\u{2033}", "–0d30m00s", "-0°30'00\"", "-0.5", "- 0.5 deg")
  expect parse_declination(text) == -degree / 2
}

test "the ends of each range are inside it" {
  expect parse_right_ascension("0h") == 0
  expect parse_right_ascension(each("24:00:00.000000000000", "360d")) == 24 * hour
  expect parse_declination("+90:00:00") == 90 * degree
  expect parse_declination("-90") == -90 * degree
}

test "a right ascension outside 0 to 24 hours is refused" {
  text = each(
    "25:00:00",
    "24:00:00.000000000001",
    "-00:00:01",
    "-0.0000000000001h",
    "187.5h",
    "360.1 deg",
    "99999999999999999999999h",
  )
  expect parse_right_ascension(text) fails :out_of_range
}

test "a declination outside -90 to +90 degrees is refused" {
  text = each("+91", "-90:00:00.1", "90.00000000000000000001", "270 deg", "-1000")
  expect parse_declination(text) fails :out_of_range
}

test "a right ascension's unit is never guessed" {
  expect parse_right_ascension(each("12.5", "187.5")) fails :no_unit
}

test "what isn't an angle is refused" {
  text = each(
    "",
    "-",
    "+-5d",
    "nan",
    "1e1",
    "12:60:00",
    "12:00:60",
    "12:400",
    "12 2000",  // as from a label with the remark (2000)
    "12:",
    "12.5:30",
    "12.",
    "1:2:3:4",
    "12,5",
    "12:30:00 S",
    "12 30 S",
    "12d 30s",
    "12:30:00 or so",
  )
  expect parse_right_ascension(text) fails :unreadable
  expect parse_declination(text) fails :unreadable
}

expect parse_declination("5h") fails :unreadable

test "rounding carries into the minutes" {
  position = Position { right_ascension: hour - 1, declination: 1 - degree }
  expect "{position}" == "01:00:00.00 -01:00:00.0"
}

test "a printed position reads back" (position: Position) {
  printed = "{position}"
  (first, some(second)) = printed.cut(' ') else panic("a position has two words")
  expect (parse_right_ascension(first) - position.right_ascension).abs() <= arcsecond / 10
  expect (parse_declination(second) - position.declination).abs() <= arcsecond / 10
}

test "no text makes the reader panic" (text: Text) {
  _ = read_angle(text) catch _ {}
}
