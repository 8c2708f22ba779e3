test "each way to write a time" {
  text = each(
    "2027-01-08T04:00:00Z",
    "2027-01-08T04:00",
    "2027-01-08 04:00 UT",
    "2027-01-08 04:00 (UTC)",
    "2027-01-08 04:00:00 utc",
    "2027-01-07T21:00-07:00",
    "8 Jan 2027 04:00",
    "Thu, 7 Jan 2027 23:00:00 EST",
  )
  expect parse(text).map(format) == "2027-01-08 04:00"
}

expect parse("2027-01-08").map(format) == "2027-01-08 00:00"
expect parse("2027-01-08 04:00:30").map(format) == "2027-01-08 04:00:30"

test "a time that would have to be guessed isn't read" {
  text = each(
    "",
    "tonight",
    "04:00",
    "01/08/2027",
    "2027-02-30 04:00",
    "2027-01-08.25",
    "2027-01-08 04:00 local",
    "2027-01-08T04:00+02:00 UTC",
    "8 Jan 2027 04:00 IST",
  )
  expect parse(text) is none
}

expect parse_length(each("1.5h", "in 90 minutes", "1.5 Hours", "0.0625 days")) == 90m
expect parse_length(each("", "6", "h", "-6h", "6 months", "1.2.3h", "6h after trigger")) is none
