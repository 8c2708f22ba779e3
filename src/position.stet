// A target's place on the sky, and how its coordinates are read and written.
//
// Angles are whole numbers of nanoarcseconds, so that a range is checked exactly.
import scan
import ./numerals

const billion = 1_000_000_000
pub const arcsecond = billion
pub const degree = 3600 * arcsecond
pub const hour = 15 * degree

pub type RightAscension = Int where 0 <= it <= 24 * hour
pub type Declination = Int where -90 * degree <= it <= 90 * degree

// Coordinates for the equinox J2000.
pub data Position { right_ascension: RightAscension, declination: Declination }

pub type AngleError = unreadable | no_unit | out_of_range

// An angle as it was written. `seconds` counts billionths of a second of its unit.
data Reading { seconds: Int, unit: Unit }

// `sexagesimal` is two or three numbers with no unit, and `bare` is one.
type Unit = hours | degrees | sexagesimal | bare

pub fn parse_right_ascension(text: Str) -> RightAscension {
  claim if succeeds { result == numerals.right_ascension(text) }
  claim if fails :out_of_range { not numerals.is_right_ascension_in_range(text) }

  to_right_ascension(read_angle(text))
}

pub fn parse_declination(text: Str) -> Declination {
  claim if succeeds { result == numerals.declination(text) }
  claim if fails :out_of_range { not numerals.is_declination_in_range(text) }

  to_declination(read_angle(text))
}

fn to_right_ascension(reading: Reading) -> RightAscension {
  claim succeeds == match reading.unit {
    :hours | :sexagesimal => 0 <= reading.seconds <= 24 * 3600 * billion
    :degrees => 0 <= reading.seconds <= 360 * 3600 * billion
    :bare => false
  }

  // What's in range is never wrapped or clamped.
  claim if succeeds {
    result == reading.seconds * if reading.unit is :degrees { 1 } else { 15 }
  }

  scale = match reading.unit {
    :hours | :sexagesimal => 15
    :degrees => 1
    :bare => fail AngleError.no_unit
  }

  angle = reading.seconds.checked_mul(scale) else fail AngleError.out_of_range
  RightAscension.of(angle) else fail AngleError.out_of_range
}

fn to_declination(reading: Reading) -> Declination {
  claim succeeds == (reading.unit is not :hours and reading.seconds.abs() <= 90 * 3600 * billion)
  claim if succeeds { result == reading.seconds }

  if reading.unit is :hours { fail AngleError.unreadable }
  Declination.of(reading.seconds) else fail AngleError.out_of_range
}

const digits = ascii_set("0123456789")
const blank = ascii_set(" \t")
const hour_marks: List<Text> = ["hours", "hrs", "hr", "h"]
const degree_marks: List<Text> = ["degrees", "deg", "d", "°", "º"]
const minute_marks: List<Text> = ["m", "'", "′", "’"]
const second_marks: List<Text> = ["\"", "''", "\u{2033}", "”"]
const minus_signs: List<Text> = ["-", "−", "–"]

// Reads forms such as 05:34:31.9, 5 34 31.9, 5h34m31.9s, -22°00'52", 5.575h and 83.63 deg.
fn read_angle(text: Str) -> Reading {
  spec plain = text.trim().lower_ascii()
  claim if succeeds { result.seconds == numerals.signed_amount(plain) }
  claim if succeeds { (result.unit is :degrees) == numerals.is_in_degrees(plain) }
  claim if fails :out_of_range { numerals.amount(plain, 3) > 360 * 3600 * billion }

  lowered = text.trim().lower_ascii()
  var scanner = scan.new(lowered)
  is_negative = eat_mark(edit scanner, minus_signs)
  if not is_negative { _ = eat_mark(edit scanner, ["+"]) }
  skip_blanks(edit scanner)

  var seconds = 0, unit = Unit.bare
  for place, weight in [3600, 60, 1] {
    invariant numerals.from_digit(scanner.rest) == numerals.nth(lowered, place)
    invariant seconds == numerals.amount(lowered, place)
    invariant (unit is :degrees) == (place > 0 and numerals.is_in_degrees(lowered))

    // Too many minutes or seconds are a slip, and don't show that the angle is out of range.
    number = read_number(edit scanner) catch error {
      fail if place == 0 { error } else { AngleError.unreadable }
    }

    if place > 0 and number.whole >= 60 { fail AngleError.unreadable }
    seconds += (number.whole * billion + (number.billionths else 0)) * weight
    prove seconds == numerals.amount(lowered, place + 1)

    if place == 0 {
      unit = read_unit(edit scanner)
    } else {
      // Only in 22d00m52s does an s mean seconds. In 22:00:52 S it means south, and isn't read.
      if place == 2 and lowered.has('m') { _ = eat_mark(edit scanner, ["s"]) }
      skip_blanks(edit scanner)
      _ = eat_mark(edit scanner, if place == 1 { minute_marks } else { second_marks })
      if unit is :bare { unit = :sexagesimal }
    }

    prove numerals.from_digit(scanner.rest) == numerals.nth(lowered, place + 1)
    if scanner.is_at_end() {
      prove seconds == numerals.amount(lowered, 3)
      return Reading { seconds: if is_negative { -seconds } else { seconds }, unit }
    }

    if number.billionths is not none { break }  // Only the last number may have a fraction.
    _ = eat_mark(edit scanner, [":"])
    skip_blanks(edit scanner)
  }

  fail AngleError.unreadable
}

fn read_unit(edit scanner: scan.Scanner) -> Unit {
  claim (result is :degrees) == numerals.marks_degrees(old scanner.rest)
  claim numerals.from_digit(scanner.rest) == numerals.from_digit(old scanner.rest)

  skip_blanks(edit scanner)
  if eat_mark(edit scanner, hour_marks) { return :hours }
  if eat_mark(edit scanner, degree_marks) { :degrees } else { :bare }
}

fn eat_mark(edit scanner: scan.Scanner, marks: [Text]) -> Bool {
  proved require every mark in marks { numerals.has_no_digit(mark) }

  claim result == any mark in marks { (old scanner.rest).starts_with(mark) }
  claim numerals.from_digit(scanner.rest) == numerals.from_digit(old scanner.rest)
  claim result or scanner.rest == old scanner.rest

  for mark in marks {
    if scanner.eat(mark) { return true }
  }

  false
}

fn skip_blanks(edit scanner: scan.Scanner) {
  claim scanner.rest == numerals.after_blanks(old scanner.rest)
  claim numerals.from_digit(scanner.rest) == numerals.from_digit(old scanner.rest)

  scanner.skip_while(blank)
}

// No coordinate has a number above 360 in it, in any unit.
type Whole = Int where 0 <= it <= 360
data Number { whole: Whole, billionths: Int? }

fn read_number(edit scanner: scan.Scanner) -> Number {
  spec text = old scanner.rest
  claim if succeeds {
    numerals.from_digit(text) == text
      and scanner.rest == numerals.after(text)
      and result.whole * billion + (result.billionths else 0) == numerals.value(text)
  }

  claim if fails :out_of_range {
    numerals.from_digit(text) == text and numerals.value(text) > 360 * billion
  }

  written = scanner.eat_while(digits)
  if written.is_empty() { fail AngleError.unreadable }
  prove written == numerals.leading_digits(text) and digits.has(text[0])
  value = written.to_int() else fail AngleError.out_of_range
  whole = Whole.of(value) else fail AngleError.out_of_range
  if not scanner.eat(".") { return Number { whole, billionths: none } }

  fraction = scanner.eat_while(digits)
  if fraction.is_empty() { fail AngleError.unreadable }
  Number { whole, billionths: to_billionths(fraction) }
}

// Takes the digits after the point.
fn to_billionths(fraction: Str) -> Int {
  proved require every byte in fraction.bytes { digits.has(byte) }

  claim result == numerals.billionths(fraction)

  kept = fraction.first_bytes(9)
  prove kept.char_count() == kept.size
  billionths = kept.pad_end(9, '0').to_int() else panic("nine digits are a number")

  // Rounding up keeps a value that's only just out of range from landing on the limit.
  has_more = fraction.bytes[kept.size..].any(digit => digit != '0')
  if has_more { billionths + 1 } else { billionths }
}

// Prints as 05:34:31.94 +22:00:52.2.
pub Position is Shown {
  fn text(self) -> Text {
    sign = if @declination < 0 { "-" } else { "+" }
    "{sexagesimal(@right_ascension / 15, 2)} {sign}{sexagesimal(@declination.abs(), 1)}"
  }
}

fn sexagesimal(billionths: Int, places: Int) -> Text {
  per_second = 10.pow(places)
  step = billion / per_second
  steps = (billionths + step / 2) / step
  seconds = steps / per_second
  parts = [seconds / 3600, seconds / 60 % 60, seconds % 60].map(part => part.zero_pad(2))
  "{parts.join(":")}.{(steps % per_second).zero_pad(places)}"
}
