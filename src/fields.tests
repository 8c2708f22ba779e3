fn summary(text: Str) -> List<Text> {
  drafts(1, none, text)
    .map(draft => draft.lines.map(line => "{line.field.name}={line.value}").join("; "))
}

test "labeled lines are found among prose" {
  text = "Dear all: look at this.\r\n Object:  SN 2027a\r\n* R.A. = 5h\r\nDEC: +22:00\r\nValid until: 6h\r\nPriority:\r\n"
  expect summary(text) == ["target=SN 2027a; right_ascension=5h; declination=+22:00; expiry=6h"]
}

expect summary("Thanks!\nName: Ann\nPosition: staff astronomer\n") == []
expect summary("Target:\u{a0}SN\u{a0}2027a") == ["target=SN 2027a"]

test "a second target begins another draft" {
  expect summary("Priority: 1\nTarget: A\nRA: 1h\nTarget: B\nRA: 2h")
    == ["priority=1; target=A; right_ascension=1h", "target=B; right_ascension=2h"]
}

test "a label's remark joins the value, unless it only says J2000" {
  expect summary("RA (J2000): 5h\nDec: +22 (ICRS)") == ["right_ascension=5h; declination=+22"]
  expect summary("RA (deg, J2000): 83.6") == ["right_ascension=83.6 deg"]
  expect summary("RA (B1950): 5h") == ["right_ascension=5h B1950"]
}

test "both coordinates on one line" {
  expect summary(each("Coordinates: 5 34 31 -22 00", "RA, Dec: 5 34 31, -22 00"))
    == ["right_ascension=5 34 31; declination=-22 00"]
  expect summary("Position (deg): 83.6 22.0") == ["right_ascension=83.6 deg; declination=22.0 deg"]
  expect summary("Coords: 5 34 22 00") == ["right_ascension=5 34 22 00; declination="]
}

expect name_key("AT 2027abc") == name_key("at2027ABC")
expect name_key("J1234+56") != name_key("J1234-56")

test "no text makes the reader panic" (label: Text, value: Text) {
  _ = drafts(1, none, "{label}:{value}\nCoords ({label}): {value}")
}
