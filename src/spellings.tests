// Spells coordinates in every notation, and sends them through the whole program.
import server/scenarios
import ./command { lists, with_tool }
import ./mailboxes { message }
import ./printed { number }

// Ways to write an angle. U stands for its unit's letter, W, M and S for its three parts, and X for
// all of it as a decimal.
const sexagesimal_forms: List<Text> = ["W:M:S", "W M S", "W : M : S"]
const marked_forms: List<Text> = ["WUMmSs", "WU Mm Ss", "WU M' S\"", "WUM′S\u{2033}", "XU", "X U"]
const hour_marks: List<Text> = ["h", "H", "hr", "hrs", "hours"]
const degree_marks: List<Text> = ["d", "deg", "Degrees", "°", "º"]

fn spell(form: Str, thousandths: Int, mark: Str = "") -> Text {
  size = thousandths.abs()
  tenths = size * 36
  form
    .replace("W", (size / 1000).zero_pad(2))
    .replace("M", (tenths / 600 % 60).zero_pad(2))
    .replace("S", "{(tenths / 10 % 60).zero_pad(2)}.{tenths % 10}")
    .replace("X", "{size / 1000}.{(size % 1000).zero_pad(3)}")
    .replace("U", mark)
}

fn with_marks(thousandths: Int, marks: [Text]) -> List<Text> {
  marks.flat_map(mark => marked_forms.map(form => spell(form, thousandths, mark)))
}

// The signs and the layouts take turns, and `shift` says which comes first.
fn with_signs(spellings: [Text], is_negative: Bool, shift: Int) -> List<Text> {
  signs = if is_negative { ["-", "−", "–"] } else { ["", "+", "+"] }
  List.filled_by(spellings.size, at => "{signs[(at + shift) % 3]}{spellings[at]}")
}

fn right_ascensions(thousandths: Int, shift: Int) -> List<Text> {
  spellings = sexagesimal_forms.map(form => spell(form, thousandths))
    + with_marks(thousandths, hour_marks)
    + with_marks(thousandths * 15, degree_marks)
  with_signs(spellings, thousandths < 0, shift)
}

fn declinations(thousandths: Int, shift: Int) -> List<Text> {
  spellings = (sexagesimal_forms + ["X"]).map(form => spell(form, thousandths))
    + with_marks(thousandths, degree_marks)
  with_signs(spellings, thousandths < 0, shift)
}

// Returns an entry for each pair of coordinates, in order.
fn entries_for(pairs: [(Text, Text)], shift: Int) -> List<printed.Entry> {
  var mailbox = ""
  for index, (ra, dec) in pairs {
    start = "Target: T{index}\nExpires: 2027-01-09\n"
    mailbox.add(match (index + shift) % 5 {
      0 => message("{start}RA: {ra}\nDec: {dec}")
      1 => message("{start}R.A. (J2000) = {ra}\nDeclination (J2000) = {dec}")
      2 => message("{start}Coordinates: {ra}, {dec}")
      3 => message("> {start}RA: {ra}\nDec: {dec}".replace("\n", "\n> "))
      else => message(
        "{start}RA: {ra}\nDec: {dec}".replace("\n", "<br>"),
        "Content-Type: text/html; charset=utf-8\n",
      )
    })
  }

  entries = printed.entries(lists(mailbox, "--start 2027-01-08T02:00 --end 2027-01-08T02:05"))
  expect entries.size == pairs.size
  entries.sorted_by(entry => number(entry.values("mail")[0]))
}

// These are in thousandths of an hour or a degree.
type Excess = Int where 1 <= it <= 1_000_000
type InRangeHours = Int where 0 <= it <= 24_000
type InRangeDegrees = Int where -90_000 <= it <= 90_000

type Shift = Int where 0 <= it < 15

fn expect_refused_beyond(excess: Excess, is_below: Bool, shift: Shift) {
  hours = right_ascensions(if is_below { -excess } else { 24_000 + excess }, shift)
  for index, entry in entries_for(hours.map(ra => (ra, Text("+22"))), shift) {
    expect entry.section == "REFUSED" and entry.heading == "T{index}"
    expect entry.values("reason") == ["right ascension \"{hours[index]}\" is outside 0 to 24 hours"]
  }

  degrees = declinations(if is_below { -90_000 - excess } else { 90_000 + excess }, shift)
  for index, entry in entries_for(degrees.map(dec => (Text("5h"), dec)), shift) {
    expect entry.section == "REFUSED" and entry.heading == "T{index}"
    expect entry.values("reason")
      == ["declination \"{degrees[index]}\" is outside -90 to +90 degrees"]
  }
}

test "a coordinate out of range is in the refused list, however it's written" (
  excess: Excess,
  is_below: Bool,
  shift: Shift,
) with scenarios {
  with_tool(() => expect_refused_beyond(excess, is_below, shift))
}

test "so is one that's only just out, with every sign and in every layout" with scenarios {
  with_tool(() => {
    for shift in 0..15 {
      for is_below in [false, true] { expect_refused_beyond(1, is_below, shift) }
    }
  })
}

test "a coordinate in range is printed as it was given, however it's written" (
  hours: InRangeHours,
  degrees: InRangeDegrees,
  shift: Shift,
) with scenarios {
  (ra, dec) =
    (spell("W:M:S0", hours), spell(if degrees < 0 { "-W:M:S" } else { "+W:M:S" }, degrees))
  pairs = right_ascensions(hours, shift).map(each => (each, dec))
    + declinations(degrees, shift).map(each => (ra, each))
  with_tool(() => {
    for index, entry in entries_for(pairs, shift) { expect entry.heading == "T{index}  {ra} {dec}" }
  })
}
