// Words the plan for the duty astronomer.
import printf
import ./cross_references { CrossReferences }
import ./fields { Field, MailNumber }
import ./mail { Mail }
import ./merge { Target, Tolerance }
import ./moon
import ./night { Night, View }
import ./plan { Accepted, Flawed, Plan }
import ./position { AngleError }
import ./refusals { Refusals }
import ./request { Flaw }
import ./revisions { SetAside }
import ./sky { Site }
import ./times
import ./verdict { Obstacle }

// A heading, and the labeled lines below it.
data Entry { heading: Text, details: List<(Text, Text)> }

pub fn write(
  site: Site,
  night: Night,
  tolerance: Tolerance,
  mails: [Mail],
  plan: Plan,
  shows_distances: Bool,
) -> Text {
  messages = mails.count(each => each.role is not :attached)
  var out = """
    Site   latitude {site.latitude}°, longitude {site.longitude}° east
    Night  {times.format(night.window.start)} to {times.format(night.window.end)} (all times are UTC)
    Mail   {messages.with_noun("message", "messages")}, merged by name within {tolerance} arcsec

    """

  if shows_distances {
    out.add(
      "Moon   {night.distances.at_new}° away when new, {night.distances.at_full}° when full\n"
    )
  }

  // The window is the astronomer's to choose, but daylight in it usually means a slip.
  if night.has_daylight() {
    out.add("Check  the sun is up during this window. Are the times UTC, and is west negative?\n")
  }

  references = CrossReferences(mails, plan)
  unobservable = plan.unobservable.map(each => {
    target_entry(each.target, references, [("reason", explain_obstacle(each.obstacle))])
  })

  accepted = plan.accepted.map(each => accepted_entry(each, references))
  add_section(edit out, "ACCEPTED", accepted)
  add_section(
    edit out,
    "REFUSED",
    unobservable + flawed_entries(plan.flawed) + mails.filter_map(damaged_entry),
  )

  if not plan.set_aside.is_empty() {
    add_section(
      edit out,
      "SET ASIDE",
      plan.set_aside.map(each => set_aside_entry(each, references.refused)),
    )
  }

  silent = mails.filter(each => each.is_silent())
  if not silent.is_empty() {
    add_section(edit out, "NO REQUEST FOUND", silent.map(each => Entry {
      heading: title(each),
      details: [],
    }))
  }

  out
}

// Everything that came from a mail is printed here, where it can't send codes to the terminal.
fn add_section(edit out: Text, name: Str, entries: [Entry]) {
  out.add("\n{name} ({entries.size})\n")
  for entry in entries {
    out.add("{printf.replace_control_chars(entry.heading)}\n")
    for (label, detail) in entry.details {
      out.add("  {label.pad_end(9)}{printf.replace_control_chars(detail)}\n")
    }
  }
}

// The newest part's position is the one that `plan.make` judges.
spec fn is_headed_by(entry: Entry, target: Target) -> Bool {
  entry.heading.starts_with("{target.newest().name}  {target.newest().position}")
}

spec fn ends_with_refusals(entry: Entry, related: Set<MailNumber>) -> Bool {
  mails = related.keys()
  mails.size == 0
    or (entry.details.last() is some((label, note))
      and label == "note"
      and note == "see also refused mail {numbers(mails)}")
}

spec fn tells_of_withdrawals(entry: Entry, target: Target, references: CrossReferences) -> Bool {
  mails = references.withdrawals.get(target.key) else return true
  any (label, note) in entry.details {
    label == "note" and note == "see also the withdrawal in mail {numbers(mails)}"
  }
}

fn accepted_entry(accepted: Accepted, references: CrossReferences) -> Entry {
  claim tells_of_withdrawals(result, accepted.target, references)
  claim is_headed_by(result, accepted.target)
  claim ends_with_refusals(
    result,
    references.refused.about(accepted.target.key, accepted.target.origins()),
  )

  // The best time comes first, and then every usable span and no other.
  spec spans = accepted.usable
  claim result.details.size > spans.size and result.details[0].0 == "best"
  claim result.details[0].1.starts_with(times.format(accepted.best.at))
  claim every at in 1..result.details.size {
    (result.details[at].0 == "usable") == (at <= spans.size)
  }

  claim every at, span in spans {
    result.details[at + 1].1 == "{times.format(span.first)} to {times.format(span.last)}"
  }

  best: (Text, Text) = (
    "best",
    "{times.format(accepted.best.at)}, {airmass(accepted.best)}, {moon_distance(accepted.best)}",
  )
  usable = accepted.usable.map(
    span => (Text("usable"), "{times.format(span.first)} to {times.format(span.last)}")
  )
  target_entry(accepted.target, references, [best] + usable)
}

fn target_entry(
  target: Target,
  references: CrossReferences,
  take details: List<(Text, Text)>,
) -> Entry {
  claim is_headed_by(result, target)
    and ends_with_refusals(result, references.refused.about(target.key, target.origins()))
  claim tells_of_withdrawals(result, target, references)
  claim (old details).is_prefix_of(result.details)
  claim every added in result.details[(old details).size..] {
    added.0 is "expires" | "mail" | "note"
  }

  var heading = "{target.newest().name}  {target.newest().position}"
  if target.priority() is some(priority) { heading.add("  priority {priority}") }
  details.push(("expires", expiry(target)))
  details.push(("mail", numbers(target.mails())))
  add_pointer(edit details, "replaces", references.replaced_by(target))
  elsewhere = references.namesakes(target)
  if elsewhere > 0 {
    positions = elsewhere.with_noun("other position", "other positions")
    details.push(("note", "this name is also listed at {positions}"))
  }

  if references.withdrawals.get(target.key) is some(mails) {
    add_pointer(edit details, "see also the withdrawal in", mails)
    prove details.last() is some((label, note))
      and label == "note"
      and note == "see also the withdrawal in mail {numbers(mails)}"
  }

  related = references.refused.about(target.key, target.origins())
  add_pointer(edit details, "see also refused", related.keys())
  Entry { heading, details }
}

fn set_aside_entry(aside: SetAside, refused: Refusals) -> Entry {
  claim ends_with_refusals(result, refused.about(aside.decider.key, aside.origins()))

  how = if aside.decider.is_withdrawal() { "withdrawn" } else { "replaced" }
  var details: List<(Text, Text)> = [
    ("reason", "{how} by mail {aside.decider.origin().mail}"),
    ("mail", numbers(aside.mails())),
  ]
  related = refused.about(aside.decider.key, aside.origins())
  add_pointer(edit details, "see also refused", related.keys())
  Entry { heading: aside.decider.name(), details }
}

// Adds a note that points to some mails, if there are any.
fn add_pointer(edit details: List<(Text, Text)>, words: Str, mails: [MailNumber]) {
  if not mails.is_empty() { details.push(("note", "{words} mail {numbers(mails)}")) }
}

// If the parts disagree, it says which mail to look at.
fn expiry(target: Target) -> Text {
  claim result.starts_with(times.format(target.expiry))

  earliest = times.format(target.expiry)
  longest = target.parts.max_by(part => part.original.expiry) else panic("a target has a part")
  latest = longest.original
  if latest.expiry == target.expiry { return earliest }
  "{earliest}, the earliest given (mail {latest.origin.mail} has {times.format(latest.expiry)})"
}

// The duplicates of a flawed alert share an entry.
fn flawed_entries(flawed: [Flawed]) -> List<Entry> {
  var mails = Map<(Text, Text), List<MailNumber>>()
  for each in flawed {
    name = each.draft.name() else "(no name)"
    mails.get_or_insert((name, explain_flaw(each.flaw)), []).push(each.draft.origin.mail)
  }

  mails.map(((name, reason), found) => {
    Entry { heading: name, details: [("reason", reason), ("mail", numbers(found))] }
  })
}

fn damaged_entry(mail: Mail) -> Entry? {
  Entry { heading: title(mail), details: [("reason", "it's damaged: {try mail.damage}")] }
}

fn title(mail: Mail) -> Text {
  subject = if mail.subject.is_blank() { "(no subject)" } else { mail.subject }
  "mail {mail.number}{mail.role.remark}: {subject}"
}

fn numbers(mails: [MailNumber]) -> Text {
  Set.of(mails).keys().sorted().map(number => "{number}").join(", ")
}

fn explain_obstacle(obstacle: Obstacle) -> Text {
  match obstacle {
    :expired => "it expires before the window opens"
    :too_low(none) => "it's below the horizon for the whole window"
    :too_low(some(view)) =>
      "it's never below airmass 2: at best {airmass(view)}, at {times.format(view.at)}"
    :too_late(view) => "it expires before it gets below airmass 2, at {times.format(view.at)}"
    :near_moon(view) => "it's too near the moon: at best {moon_distance(view)}"
  }
}

fn explain_flaw(flaw: Flaw) -> Text {
  match flaw {
    :missing(field) => "no {field.title} is given"
    :conflicting(field) => "more than one {field.title} is given"
    :bad_angle(field, written, error) => "{field.title} \"{written}\" {explain_angle(field, error)}"
    :other_equinox(written) => "equinox \"{written.value}\" isn't J2000"
    :bad_expiry(written) => "expiry \"{written}\" can't be read"
    :undated(written) => "expiry \"{written}\" has no date to count from"
  }
}

table explain_angle(field: Field, error: AngleError) -> Str {
  _            | :unreadable   => "can't be read"
  _            | :no_unit      => "doesn't say whether it's in hours or degrees"
  :declination | :out_of_range => "is outside -90 to +90 degrees"
  _            | :out_of_range => "is outside 0 to 24 hours"
}

// It's rounded down, so that an accepted target never shows 2.00.
fn airmass(view: View) -> Text {
  hundredths = (view.airmass else panic("the view is above the horizon")) / 10_000
  "airmass {hundredths / 100}.{(hundredths % 100).zero_pad(2)}"
}

fn moon_distance(view: View) -> Text {
  needed = degrees(view.required)
  "{degrees(view.separation)} from a {(view.lit + 5) / 10}% moon (needs {needed})"
}

fn degrees(separation: moon.Separation) -> Text { "{separation / 1000}.{separation / 100 % 10}°" }
