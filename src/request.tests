import ./position { degree, hour }

const noon = Moment.from_seconds(1_799_323_200)  // on 7 January 2027
const complete = "Target: SN 2027a\nRA: 5h\nDec: +22\nExpires: 2027-01-07 18:00\n"

fn read_text(text: Str, sent: Moment? = noon) -> Request { read(fields.drafts(3, sent, text)[0]) }

test "a complete draft is a request" {
  expect read_text(complete) == Request {
    origin: Origin { mail: 3 },
    sent: noon,
    name: "SN 2027a",
    position: Position { right_ascension: 5 * hour, declination: 22 * degree },
    expiry: noon + 6h,
    priority: none,
  }
}

test "every field but the priority is needed" {
  expect read_text(complete.replace("Target", "Note")) fails :missing(:target)
  expect read_text(complete.replace("RA", "Note")) fails :missing(:right_ascension)
  expect read_text(complete.replace("Dec", "Note")) fails :missing(:declination)
  expect read_text(complete.replace("Expires", "Note")) fails :missing(:expiry)
}

test "a field may be repeated, but not contradicted" {
  expect read_text(complete + "Dec: +22") == read_text(complete)
  expect read_text(complete + "Dec: -22") fails :conflicting(:declination)
}

test "a coordinate that's out of range is refused, whatever else is missing" {
  expect read_text("RA: 24:00:01") fails :bad_angle(:right_ascension, "24:00:01", :out_of_range)
  expect read_text("RA: 5h\nDec: -90.1") fails :bad_angle(:declination, "-90.1", :out_of_range)
}

test "a length of time counts from the mail's date" {
  relative = complete.replace("2027-01-07 18:00", "in 6 hours")
  expect read_text(relative).expiry == noon + 6h
  expect read_text(relative, sent: none) fails :undated("in 6 hours")
}

expect read_text(complete.replace("2027-01-07 18:00", "soon")) fails :bad_expiry("soon")
expect read_text(complete + "Priority: low\nPriority: High").priority == "High"
expect read_text("Priority: high") fails :missing(:target)
expect read_text(complete + "Priority: B+").priority == "B+"

test "a footnote's number in a label isn't read as minutes" {
  expect read_text(complete.replace("Dec", "Dec (1)")) fails :bad_angle(
    :declination, _, :unreadable,
  )
}

type Mark = Int where 0 <= it < 12

test "a label's remark never moves a value that already has its unit" (marks: List<Mark>) {
  pieces: List<Text> = ["1", "2", "30", "07", " ", ", ", ".", "d", "h", "m", "J2000", "note"]
  remark = marks.first_items(4).map(at => pieces[at]).join("")
  for text in [
    complete.replace("+22", "+22d"),
    complete.replace("+22", "+22:30").replace(" 18:00", ""),
  ] {
    for label in ["RA", "Dec", "Expires"] {
      remarked = read_text(text.replace(label, "{label} ({remark})")) catch _ { continue }
      expect remarked == read_text(text)
    }
  }
}

test "a decimal comma doesn't split a pair of coordinates" {
  expect read_text("Target: A\nCoords: 05:30 22,5\nExpires: 6h") fails :bad_angle(_, _, :unreadable)
}

type Degrees = Int where 0 <= it < 90
type Tenths = Int where 0 <= it <= 9

test "a pair with a decimal comma is read as it would be with a point, or is refused" (
  degrees: Degrees,
  tenths: Tenths,
) {
  for ra in ["5h", "05:30", "5h30m", "5 30", "82d", "05:30:10", "05:30:10.5", "5.5h"] {
    for form in ["D", "D.T", "+D.T", "-D:30.T", "D:30.T", "D:30"] {
      dec = form.replace("D", "{degrees}").replace("T", "{tenths}")
      for gap in [" ", ", "] {
        text = "Target: A\nCoords: {ra}{gap}{dec}\nExpires: 6h"
        with_comma = read_text(text.replace(".", ",")) catch _ { continue }
        expect with_comma == read_text(text)
      }
    }
  }
}
