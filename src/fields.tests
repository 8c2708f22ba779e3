import server/scenarios
import ./command { lists, with_tool }
import ./mail { read }
import ./mailboxes { at_cd, at_cd_entry, expiring, message, posted, sn_ab, sn_ab_entry }

fn summary(text: Str) -> List<Text> {
  drafts(1, none, text)
    .map(draft => draft.lines.map(line => "{line.field.name}={line.value}").join("; "))
}

test "labeled lines are found among prose" {
  text = "Dear all: look at this.\r\n Object:  SN 2027a\r\n* R.A. = 5h\r\nDEC: +22:00\r\nValid until: 6h\r\nPriority:\r\n"
  expect summary(text) == ["target=SN 2027a; right_ascension=5h; declination=+22:00; expiry=6h"]
}

expect summary("Thanks!\nName: Ann\nPosition: staff astronomer\n") == []
expect summary("Target:\u{a0}SN\u{a0}2027a") == ["target=SN 2027a"]

test "a second target begins another draft" {
  expect summary("Priority: 1\nTarget: A\nRA: 1h\nTarget: B\nRA: 2h")
    == ["priority=1; target=A; right_ascension=1h", "target=B; right_ascension=2h"]
}

test "a label's remark joins the value, unless it only says J2000" {
  expect summary("RA (J2000): 5h\nDec: +22 (ICRS)") == ["right_ascension=5h; declination=+22"]
  expect summary("RA (deg, J2000): 83.6") == ["right_ascension=83.6 deg"]
  expect summary("RA (B1950): 5h") == ["right_ascension=5h (B1950)"]
}

test "both coordinates on one line" {
  expect summary(each("Coordinates: 5 34 31 -22 00", "RA, Dec: 5 34 31, -22 00"))
    == ["right_ascension=5 34 31; declination=-22 00"]
  expect summary("Position (deg): 83.6 22.0") == ["right_ascension=83.6 deg; declination=22.0 deg"]
  expect summary("Coords: 05:30,22.5 (J2000)") == ["right_ascension=05:30; declination=22.5"]
  expect summary("Coords: 5 34 22 00") == ["right_ascension=5 34 22 00; declination="]
}

expect name_key("AT 2027abc") == name_key("at2027ABC")
expect name_key("J1234+56") != name_key("J1234-56")

test "no text makes the reader panic" (label: Text, value: Text) {
  _ = drafts(1, none, "{label}:{value}\nCoords ({label}): {value}")
}

test "every label in the README is read" {
  expect summary("{each("Target", "Target name", "Transient", "Object")}: A") == ["target=A"]
  expect summary("{each("RA", "Right ascension (J2000)")}: 5h") == ["right_ascension=5h"]
  expect summary("{each("Dec", "Decl", "Declination (J2000)")}: 5") == ["declination=5"]
}

test "every label for an expiry, and for both coordinates" {
  expect summary("{each("Expires", "Expiry", "Expiration", "Deadline", "Valid until")}: 6h")
    == ["expiry=6h"]
  expect summary("{each("Coordinates", "Coords", "Position", "RA/Dec")}: 5h +2")
    == ["right_ascension=5h; declination=+2"]
}

test "a pair is split at any sign, which stays with the declination" {
  sign = each("+", "-", "−", "–")
  expect summary("Coords: 5 34 {sign}95 00") == ["right_ascension=5 34; declination={sign}95 00"]
}

test "an expiry keeps the zone in its label" {
  expect summary("Expires (EST): 8 Jan 2027 04:00") == ["expiry=8 Jan 2027 04:00 EST"]
  expect summary("Expires (-0700): 8 Jan 2027 04:00") == ["expiry=8 Jan 2027 04:00 -0700"]
}

type Letter = Int where 0 <= it < 12

fn spelled(letters: [Letter]) -> Text { letters.map(at => "aAbB01O+-. _"[at..at + 1]).join("") }

test "names are the same just when they differ only in case and spaces" (
  start: List<Letter>,
  first: Letter,
  second: Letter,
  end: List<Letter>,
) {
  a = "Swift J1727.8{spelled(start + [first] + end)}"
  b = "swiftj1727.8{spelled(start + [second] + end)}"
  expect (name_key(a) == name_key(b))
    == (a.replace(" ", "").lower_ascii() == b.replace(" ", "").lower_ascii())
}

test "bold or underlined text says what plain text does" {
  (label, value) = each(
    ("Target", "SN 2027a"),
    ("Target", "Sgr A*"),
    ("RA (deg)", "83.6"),
    ("Dec", "-22:00"),
    ("Coords", "5h +2"),
    ("Expires", "2027-01-08 04:00"),
    ("Priority", "high"),
  )
  form = each("~L~: V", "~L:~ V", "~L: ~V", "L: ~V~", "~L: V~", "~L:~ ~V~", "~L~: ~V~")
  line = form.replace("~", each("*", "**", "_")).replace("V", value).replace("L", label)
  expect summary("{each("", "* ", "- ")}{line}") == summary("{label}: {value}")
}

test "a star that belongs to a name is kept" {
  name = each("Sgr A*", "* alf Ori", "V* RS Oph")
  expect summary("{each("Target", "* Target", "*Target*")}: {name}") == ["target={name}"]
}

fn status_of(text: Str) -> Status? { drafts(1, none, text).first()?.status }

test "a status is its value's first word, whatever its case and punctuation" {
  status = each(Status.all)
  word = each(Text(status.name), status.name.upper_ascii())
  form = each("#", "#.", "#, do not observe", "#—a flare star", "*#*", "[#]", "- “#”", "# (sorry)")
  expect status_of("{each("Status:", "* STATUS =", "*Status:*")} {form.replace("#", word)}")
    == status
}

test "a Status line with any other word is passed over" {
  value = each("not cancelled", "un-cancelled", "withdrawn2", "withdraw", "RO", "?!", "")
  expect drafts(1, none, "Status: {value}") == []
  expect status_of("Status: withdrawn\nStatus: {value}") == :withdrawn
}

test "a status belongs to a target as a priority does" {
  text = "Status: withdrawn\nTarget: A\nTarget: B\nTarget: C\nStatus: canceled"
  expect drafts(1, none, text).map(draft => draft.is_withdrawal()) == [true, false, true]
}

test "where a target has both kinds of status, the withdrawal wins" {
  text = each("Status: revised\nStatus: retracted", "Status: retracted\nStatus: revised")
  expect status_of(text) == :retracted
}

// A line that may stand above its Target line.
table Heading | text: Str {
  withdrawn   | "Status: withdrawn"
  revised     | "*Status:* revised"
  confirmed   | "Status: confirmed"
  urgent      | "Priority: urgent"
  prose       | "Note: it's fading."
}

data Paragraph { above: List<Heading>, has_position: Bool, below: List<Heading> }

fn Paragraph.text(self, name: Str) -> Text {
  above = @above.map(line => "{line.text}\n").join("")
  below = @below.map(line => "\n{line.text}").join("")
  "{above}Target: {name}{if @has_position { "\nCoords: 5h +2" } else { "" }}{below}"
}

// How a mail sets out its paragraphs, and the lines inside one.
table Setting | start: Str                 | next_line: Str                | next_paragraph: Str            | type_name: Str {
  plain       | ""                         | "\n"                          | "\n\n"                         | "plain"
  spaces      | ""                         | "\r\n"                        | "\r\n \u{a0}\r\n"              | "plain"
  quoted      | "> "                       | "\n> "                        | "\n>\n> "                      | "plain"
  quoted_each | "> "                       | "\n> "                        | "\n\n> "                       | "plain"
  forwarded   | "From: a@x\nDate: now\n\n" | "\n"                          | "\n\n"                         | "plain"
  breaks      | ""                         | "<br>\n"                      | "<br><br>\n"                   | "html"
  paragraphs  | "<p>"                      | "<br>\n"                      | "</p>\n<p>"                    | "html"
  divisions   | "<div>"                    | "</div>\n<div>"               | "</div><div><br></div><div>"   | "html"
  cited       | "<blockquote><div>"        | "</div> <div>"                | "</div><div>&nbsp;</div><div>" | "html"
  lists       | "<ul><li>"                 | "</li><li>"                   | "</li></ul><ul><li>"           | "html"
  tables      | "<table><tr><td><p>"       | "</p></td></tr>\n<tr><td><p>" | "</table><table><tr><td>"      | "html"
}

fn drafts_in(paragraphs: [Text], setting: Setting) -> List<Draft> {
  body = paragraphs.map(each => each.replace("\n", setting.next_line)).join(setting.next_paragraph)
  read(1, "Content-Type: text/{setting.type_name}; charset=utf-8\n\n{setting.start}{body}").drafts
}

test "a target's paragraph says beside others what it says alone" (drawn: List<Paragraph>) {
  paragraphs = List.filled_by(drawn.size, at => drawn[at].text("T{at}"))
  for setting in Setting.all {
    expect drafts_in(paragraphs, setting) == paragraphs.flat_map(one => drafts_in([one], setting))
  }
}

test "in any other layout, a Status line goes to the target before it" {
  rest = each(
    "\nStatus: withdrawn\nTarget: B",
    "\n\nStatus: withdrawn\n\nTarget: B",
    "\n\nStatus: withdrawn\nRA: 1h\nTarget: B",
    "\n\nExpires: 6h\nStatus: withdrawn\nTarget: B",
    "\n\nEquinox: J2000\nStatus: withdrawn\nTarget: B",
  )
  expect drafts_in("Target: A{rest}".split_text("\n\n").map(part => Text(part)), each(Setting.all))
      .map(draft => draft.is_withdrawal())
    == [true, false]
}

test "a Status and a Priority above a Target are that target's" with scenarios {
  first = expiring(sn_ab, "2027-01-08 12:00")
  second = expiring(at_cd, "2027-01-08 06:00")
  text =
    "Status: confirmed\nPriority: low\n{first}\n\nStatus: withdrawn\nPriority: urgent\n{second}"
  with_tool(() => {
    expect lists(posted(1, text)) == """
      ACCEPTED (1)
      SN 2027ab  05:34:31.94 +22:00:52.2  priority low
        best     2027-01-08 05:52, airmass 1.01, 152.6° from a 0% moon (needs 10.1°)
        usable   2027-01-08 02:00 to 2027-01-08 10:21
        expires  2027-01-08 12:00
        mail     1

      REFUSED (0)

      SET ASIDE (1)
      AT 2027cd
        reason   withdrawn by mail 1
        mail     1

      """
  })
}

test "a duplicate with its name in bold is merged, and gives its earlier expiry" with scenarios {
  bold = expiring(sn_ab, "2027-01-07 00:00").replace("Target:", "*Target:*")
  with_tool(() => {
    expect lists(message(sn_ab) + message(bold)).starts_with("ACCEPTED (0)")
  })
}

test "one mail can give its targets in several notations, up to the ranges' ends" with scenarios {
  targets: List<Text> = [
    "Transient: SN 2027ab\nCoordinates: 5h34m31.94s +22d00m52.2s\nValid until: 27 hours",
    "Object = AT 2027cd\nR.A. (deg) = 120\nDeclination (J2000) = 10\nDeadline = 2027-01-09 12:00",
    "Target: Pole\nRA: 24:00:00\nDec: -90\nExpires: 2027-01-09 12:00 UT",
    sn_ab.replace("SN 2027ab", "Past midnight").replace("05:34:31.94", "24:00:01"),
    sn_ab.replace("SN 2027ab", "Past the pole").replace("+22:00:52.2", "-90:00:01"),
    sn_ab.replace("SN 2027ab", "No unit").replace("05:34:31.94", "5.57"),
  ]
  with_tool(() => {
    expect lists(posted(1, targets.join("\n\n"))) == """
      ACCEPTED (2)
      {sn_ab_entry.replace("01-09", "01-08")}
        mail     1
      {at_cd_entry}
        mail     1

      REFUSED (4)
      Pole  24:00:00.00 -90:00:00.0
        reason   it's below the horizon for the whole window
        expires  2027-01-09 12:00
        mail     1
      Past midnight
        reason   right ascension "24:00:01" is outside 0 to 24 hours
        mail     1
      Past the pole
        reason   declination "-90:00:01" is outside -90 to +90 degrees
        mail     1
      No unit
        reason   right ascension "5.57" doesn't say whether it's in hours or degrees
        mail     1

      """
  })
}
