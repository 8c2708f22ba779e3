import server/scenarios
import ./command { lists, reasons, with_tool }
import ./mailboxes { as_sent, attaching, message, posted, sn_ab }
import ./request

// Each mail gets the number that it was posted with, so a thread can have one missing.
fn read(stored: [Text]) -> List<Mail> {
  stored.map(each => {
    id = each.cut_text("Message-ID: <").1 else panic("a posted mail has an id")
    mail.read_all(id.cut('@').0.to_int() else panic("it starts with a number"), as_sent(each))[0]
  })
}

// Each draft as its mail's number, and then its values in the order of the fields.
fn summary(mails: [Mail]) -> List<Text> {
  var kept = copy mails
  relate(edit kept)
  complete(kept).map(draft => {
    "{draft.origin.mail}: {Field.all.flat_map(field => draft.values(field)).join(" ")}"
  })
}

fn completed(stored: [Text]) -> List<Text> { summary(read(stored)) }

const alert = "Target: A\nRA: 1h\nDec: +1"

test "replies complete the alert and each other" {
  mails = [posted(1, alert), posted(2, "Expires: 6h", answers: 1), posted(3, "Dec: +2", answers: 1)]
  expected: List<Text> = ["1: A 1h +1 6h", "2: A 1h +1 6h", "3: A 1h +2 6h"]
  expect completed(mails) == expected
  expect completed(mails.reversed()) == expected
}

test "a borrowed length of time still counts from the mail that gave it" {
  mails = read([posted(1, "{alert}\nExpires: 6h"), posted(2, "Priority: high", answers: 1)])
  expect complete(mails)[1].lines_for(:expiry)[0].sent == mails[0].sent
}

test "a thread holds together through a mail that says nothing, or is missing" {
  expect completed([
    posted(1, alert),
    posted(2, "Thanks", answers: 1),
    posted(3, "RA: 2h", answers: 2),
  ]) == ["1: A 1h +1", "3: A 2h +1"]
  expect completed([posted(2, alert, answers: 1), posted(3, "RA: 2h", answers: 1)])
    == ["2: A 1h +1", "3: A 2h +1"]
}

test "mails that answer each other are one thread" {
  expect completed([posted(1, alert, answers: 2), posted(2, "RA: 2h", answers: 1)])
    == ["1: A 1h +1", "2: A 2h +1"]
}

test "nothing is borrowed from another thread or another target" {
  expect completed([posted(1, alert), posted(2, "Target: A")]) == ["1: A 1h +1", "2: A"]
  expect completed([posted(1, alert), posted(2, "Target: B", answers: 1)]) == ["1: A 1h +1", "2: B"]
}

test "in a thread with two targets, a reply has to name one" {
  both = posted(1, "{alert}\nTarget: B\nRA: 2h")
  expect completed([
    both,
    posted(2, "Dec: +2", answers: 1),
    posted(3, "Target: b\nDec: +3", answers: 1),
  ]) == ["1: A 1h +1", "1: B 2h +3", "2: +2", "3: b 2h +3"]
}

test "a bad coordinate is never replaced by a good one" {
  expect completed([
    posted(1, alert),
    posted(2, "RA: 25h", answers: 1),
    posted(3, "RA: 2h", answers: 2),
  ]) == ["1: A 1h +1", "2: A 25h +1", "3: A 2h +1"]
}

test "half a position isn't completed from a later one that differs" {
  expect completed([posted(1, "Target: A\nRA: 1h"), posted(2, "RA: 2h\nDec: +2", answers: 1)])
    == ["1: A 1h", "2: A 2h +2"]
}

const quoted_alert = "> Target: A\n> RA: 1h\n> Dec: +1"

test "a quotation doesn't bring back what was corrected" {
  mails = [
    posted(1, alert),
    posted(2, "RA: 2h", answers: 1),
    posted(3, "{quoted_alert}\nPriority: 1", answers: 1),
  ]
  expect completed(mails) == ["1: A 1h +1 1", "2: A 2h +1 1", "3: A 2h +1 1"]
}

test "a quotation stands in for a mail that's missing" {
  expect completed([posted(2, "Dec: +2\n{quoted_alert}", answers: 1)])
    == ["2: A 1h +1", "2: A 1h +2"]
}

test "a quoted length of time doesn't count from the mail that quotes it" {
  expect complete(read([posted(2, "> Expires: 6h")]))[0].lines[0].sent is none
}

test "a quotation is kept if any of it is new to its thread" {
  expect completed([posted(1, alert), posted(2, "> Target: A\n> Expires: 2027-01-08", answers: 1)])
    == ["2: A 1h +1 2027-01-08", "1: A 1h +1 2027-01-08"]
  expect completed([posted(1, alert), posted(2, quoted_alert)]) == ["2: A 1h +1", "1: A 1h +1"]
}

test "a mail with no date counts as the oldest" {
  undated = posted(2, "RA: 2h", answers: 1).replace("Date:", "Seen:")
  expect completed([posted(1, alert), undated, posted(3, "Priority: 1", answers: 1)])
    == ["2: A 2h 1", "1: A 1h +1 1", "3: A 1h +1 1"]
}

test "targets whose names differ only at the end lend each other nothing" {
  expect completed([
    posted(1, "Target: GRB 270107A\nRA: 1h"),
    posted(2, "Target: GRB 270107B\nDec: +2", answers: 1),
  ]) == ["1: GRB 270107A 1h", "2: GRB 270107B +2"]
}

type Forwards = Int where 1 <= it <= 3

test "a cover note is about the one mail that it carries, and no other" (
  alerts: List<(Bool, Forwards)>,
  is_digest: Bool,
) {
  var notes = List<Text>(), expected = List<Text>()
  for index, (has_id, forwards) in alerts.first_items(4) {
    var note = "{if has_id { "Message-ID: <{index}@a>\n" } else { "" }}\nTarget: T{index}"
    for _ in 1..forwards { note = attaching("", [note]) }
    notes.push(attaching("RA: {index}h", [note]))
    expected.extend(["T{index} {index}h", "T{index} {index}h"])
  }

  stored = if is_digest { [attaching("", notes)] } else { notes }
  mails = List
    .filled_by(stored.size, at => mail.read_all(at + 1, as_sent(stored[at])))
    .flat_map(each => each)
  expect summary(mails).map(line => Text(line.cut(' ').1 else "")) == expected
}

fn line_count(drafts: [Draft]) -> Int { drafts.sum(draft => draft.lines.size) }

test "a field's many lines aren't copied into every draft of a thread" {
  body = alert + "\nPriority: 1".repeat(300) + "\nTarget: A".repeat(300)
  expect line_count(complete(read([posted(1, body)]))) < 10 * body.lines().size
}

type Count = Int where 1 <= it <= 60
type Length = Int where 0 <= it <= 3000

test "what a draft gets from its thread is small, however much the others say" (
  lines: Count,
  length: Length,
  are_alike: Bool,
) {
  for label in ["Target", "RA", "Dec", "Coords", "Expires", "Priority"] {
    said =
      List.filled_by(lines, at => "{label}: {if are_alike { 0 } else { at }}{"0".repeat(length)}")
    mails = [
      posted(1, "Target: A"),
      posted(2, said.join("\n"), answers: 1),
      posted(3, "Priority: 1", answers: 1),
    ]
    for draft in complete(read(mails)).filter(each => each.origin.mail != 2) {
      expect draft.lines.size <= 10 and draft.lines.sum(line => line.value.size) <= 2000
    }
  }
}

table Detail   | text: Str {
  ra           | "RA: 1h"
  other_ra     | "RA: 2h"
  bad_ra       | "RA: 25h"
  dec          | "Dec: +1"
  expiry       | "Expires: 6h"
  other_expiry | "Expires: 7h"
  low          | "Priority: low"
  normal       | "Priority: normal"
  high         | "Priority: high"
}

fn outcome(draft: Draft) -> Text {
  wanted = request.read(draft) catch flaw { return "{flaw}" }
  "{wanted.position} {wanted.expiry} {wanted.priority else ""}"
}

test "a reply that adds nothing is read just as its alert is" (details: List<Detail>) {
  body = "Target: A\n{details.map(detail => detail.text).join("\n")}"
  for text in [body, "{body}\nRA: 1h\nDec: +1\nExpires: 6h"] {
    [first, reply] = complete(read([posted(1, text), posted(2, "Target: A", answers: 1)]))
      else panic("there are two")
    expect outcome(reply) == outcome(first)
  }
}

test "a coordinate that's given twice hasn't moved" {
  expect completed([posted(1, "Target: A\nRA: 1h\nRA: 1h"), posted(2, "Dec: +2", answers: 1)])[0]
    == "1: A 1h 1h +2"
}

test "a quotation of a reply gets what the reply got, and changes no other mail's terms" {
  mails = [
    posted(1, alert),
    posted(2, "Dec: +2\nExpires: 2027-01-08", answers: 1),
    posted(3, "Expires: 2027-01-09", answers: 2),
    posted(4, "> Expires: 2027-01-09\n> Priority: 1", answers: 3),
  ]
  expect completed(mails) == [
    "4: A 1h +2 2027-01-09 1",
    "1: A 1h +1 2027-01-08 1",
    "2: A 1h +2 2027-01-08 1",
    "3: A 1h +2 2027-01-09 1",
  ]
}

test "a reply that shortens the expiry can get the alert refused" with scenarios {
  mailbox = message(sn_ab, "Message-ID: <1@a>\n")
    + message("Expires: 2027-01-08 01:00", "References: <1@a>\n")
  with_tool(() => {
    expect lists(mailbox).starts_with("ACCEPTED (0)")
    expect reasons(mailbox) == ["it expires before the window opens"]
  })
}

test "a cover note can shorten the expiry of a forward that has no Message-ID" with scenarios {
  with_tool(() => {
    expect reasons(attaching("Expires: 2027-01-08 01:00", ["\n{sn_ab}"]))
      == ["it expires before the window opens"]
  })
}
