test "each way to write a time" {
  text = each(
    "2027-01-08T04:00:00Z",
    "2027-01-08T04:00",
    "2027-01-08 04:00 UT",
    "2027-01-08 04:00 (UTC)",
    "2027-01-08 04:00:00 utc",
    "2027-01-07T21:00-07:00",
    "8 Jan 2027 04:00",
    "Thu, 7 Jan 2027 23:00:00 EST",
  )
  expect parse(text).map(format) == "2027-01-08 04:00"
}

expect parse("2027-01-08").map(format) == "2027-01-08 00:00"
expect parse("2027-01-08 04:00:30").map(format) == "2027-01-08 04:00:30"

test "a time that would have to be guessed isn't read" {
  text = each(
    "",
    "tonight",
    "04:00",
    "01/08/2027",
    "2027-02-30 04:00",
    "2027-01-08.25",
    "2027-01-08 04:00 local",
    "2027-01-08T04:00+02:00 UTC",
    "8 Jan 2027 04:00 IST",
  )
  expect parse(text) is none
}

expect parse_length(each("1.5h", "in 90 minutes", "1.5 Hours", "0.0625 days")) == 90m
expect parse_length(each("", "6", "h", "-6h", "6 months", "1.2.3h", "6h after trigger")) is none

test "every unit of a length of time" {
  for unit in ["min", "mins", "minute", "minutes"] { expect parse_length("2 {unit}") == 2m }
  for unit in ["h", "hr", "hrs", "hour", "hours"] { expect parse_length("2 {unit}") == 2h }
  for unit in ["d", "day", "days"] { expect parse_length("2 {unit}") == 48h }
}

type MinuteSince1970 = Int where 1440 <= it <= 100 * 365 * 1440
type QuarterHours = Int where -48 <= it <= 56

test "a time is the same moment in any zone" (minutes: MinuteSince1970, east: QuarterHours) {
  at = Moment.epoch() + 1m * minutes
  local = at + 15m * east
  sign = if east < 0 { "-" } else { "+" }
  (hours, rest) = ((east.abs() / 4).zero_pad(2), (east.abs() % 4 * 15).zero_pad(2))
  expect parse(format(at)) == at
  expect parse("{zone.format("%FT%H:%M", local)}{sign}{hours}:{rest}") == at
  expect parse("{zone.format("%d %b %Y %H:%M", local)} {sign}{hours}{rest}") == at
}

test "a time of day in parentheses isn't dropped" { expect parse("8 Jan 2027 (04:00 UT)") is none }

test "a time and a zone are read as written or not at all, whichever is in parentheses" {
  date = each("8 Jan 2027", "Fri, 8 Jan 2027", "January 8th, 2027", "2027-01-08")
  (rest, meant) = each(
    ("(04:00)", "04:00"),
    ("(04:00) UT", "04:00"),
    ("(04:00 -0700)", "11:00"),
    ("04:00 (EST)", "09:00"),
    ("04:00 (-0700)", "11:00"),
    ("(EST)", "05:00"),
    ("(UTC) (noon)", "12:00"),
    ("(noon)", "12:00"),
    ("(4 am)", "04:00"),
  )
  if parse("{date} {rest}") is some(at) { expect format(at) == "2027-01-08 {meant}" }
}

expect parse("8 Jan 2027 (UTC)").map(format) == "2027-01-08 00:00"

expect parse(each("8 Jan 2027 (Fri) 04:00 UT", "8 Jan 2027 04:00 UT (21:00 MST)")).map(format)
  == "2027-01-08 04:00"

test "a fraction of a second is printed" {
  expect parse("2027-01-08 03:00:00.5").map(format) == "2027-01-08 03:00:00.500"
}

type Milliseconds = Int where 0 <= it <= 60_000

test "a printed time reads back exactly" (minutes: MinuteSince1970, more: Milliseconds) {
  at = Moment.epoch() + 1m * minutes + 1ms * more
  expect parse(format(at)) == at
}
