// What a coordinate's text says, for claims to use. It goes by the numerals alone: the first counts
// hours or degrees, the second minutes and the third seconds, whatever marks are between them.

// These two are in nanoarcseconds, and have no limit.
pub spec fn right_ascension(text: Str) -> Int {
  plain = text.trim().lower_ascii()
  signed_amount(plain) * if is_in_degrees(plain) { 1 } else { 15 }
}

pub spec fn declination(text: Str) -> Int { signed_amount(text.trim().lower_ascii()) }

// The spec's ranges.
pub spec fn is_right_ascension_in_range(text: Str) -> Bool {
  0 <= right_ascension(text) <= 24 * 15 * 3600 * 1_000_000_000
}

pub spec fn is_declination_in_range(text: Str) -> Bool {
  declination(text).abs() <= 90 * 3600 * 1_000_000_000
}

pub spec fn signed_amount(text: [u8]) -> Int {
  is_negative = text.starts_with("-") or text.starts_with("−") or text.starts_with("–")
  if is_negative { -amount(text, 3) } else { amount(text, 3) }
}

// What the first `count` numerals come to, in billionths of a second of their unit.
pub spec fn amount(text: [u8], count: Int) -> Int {
  whole = if count > 0 { value(nth(text, 0)) } else { 0 }
  minutes = if count > 1 { value(nth(text, 1)) } else { 0 }
  seconds = if count > 2 { value(nth(text, 2)) } else { 0 }
  whole * 3600 + minutes * 60 + seconds
}

pub spec fn is_in_degrees(text: [u8]) -> Bool { marks_degrees(after(nth(text, 0))) }

pub spec fn marks_degrees(text: [u8]) -> Bool {
  opaque
  mark = after_blanks(text)
  mark.starts_with("d") or mark.starts_with("°") or mark.starts_with("º")
}

pub spec fn after_blanks(text: [u8]) -> [u8] { text[text.skip(0, blank)..] }

// The text from its nth numeral on, counting from 0. It's empty if there are fewer.
pub spec fn nth(text: [u8], n: Int) -> [u8] {
  from_digit(if n <= 0 { text } else { after(nth(text, n - 1)) })
}

pub spec fn from_digit(text: [u8]) -> [u8] {
  if text.size == 0 or digits.has(text[0]) { text } else { from_digit(text[1..]) }
}

// The numeral that the text starts with, in billionths.
pub spec fn value(text: [u8]) -> Int {
  opaque

  claim result >= 0
  claim if text.size == 0 { result == 0 }

  whole = leading_digits(text)
  rest = text[whole.size..]
  fraction = if rest.starts_with(".") { billionths(leading_digits(rest[1..])) } else { 0 }
  value_of_digits(whole, 10) * 1_000_000_000 + fraction
}

// The digits after a point. They're rounded up, so that nothing above a limit lands on it.
pub spec fn billionths(fraction: [u8]) -> Int {
  opaque

  claim result >= 0

  kept = min(fraction.size, 9)
  value_of_digits(fraction[..kept] + repeated_byte('0', 9 - kept), 10)
    + Int(any digit in fraction[kept..] { digit != '0' })
}

// What follows the numeral that the text starts with.
pub spec fn after(text: [u8]) -> [u8] {
  opaque

  claim if text.size == 0 { result.size == 0 }

  rest = text[leading_digits(text).size..]
  if rest.starts_with(".") { rest[1 + leading_digits(rest[1..]).size..] } else { rest }
}

pub spec fn leading_digits(text: [u8]) -> [u8] { text[..text.skip(0, digits)] }

pub spec fn has_no_digit(text: [u8]) -> Bool {
  every byte in text { not digits.has(byte) }
}

const digits = ascii_set("0123456789")
const blank = ascii_set(" \t")
