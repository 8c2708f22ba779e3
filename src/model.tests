// A model of the whole program, written from the README, and the tests that compare the two.
import random
import time
import server/scenarios { run_command }
import ./almanac
import ./command { with_tool }
import ./mailboxes { message, quoting }
import ./moon { Distances }
import ./night { Window }
import ./position { Position, arcsecond, degree, hour }
import ./printed { number }
import ./sky { Site }

// An alert's declination is `degrees` and `seconds` on the same side of the equator, so alerts for
// one target are a few arcseconds apart.
data Alert {
  mail: Int,
  sent: Moment,
  name: Text,
  hours: Int,
  degrees: Int,
  seconds: Int,
  expiry: Moment,
  status: Text = "new",
  source: Source = :dated,
}

type Source = quoted | undated | dated  // oldest first

fn Alert.coordinates(self) -> Text {
  sign = if @degrees < 0 { "-" } else { "+" }
  "{@hours.zero_pad(2)}:00:00.00 {sign}{@degrees.abs().zero_pad(2)}:00:{@seconds.zero_pad(2)}.0"
}

fn Alert.position(self) -> Position {
  Position {
    right_ascension: @hours * hour,
    declination: @degrees * degree + @degrees.sign() * @seconds * arcsecond,
  }
}

fn Alert.message(self) -> Text {
  text =
    "Target: {@name}\nCoords: {@coordinates()}\nExpires: {time.format(@expiry)}\nStatus: {@status}"
  date = "Date: 1 Jan 2027 {time.format(@sent)[11..16]} +0000\n"
  match @source {
    :quoted => message(quoting(text), date)
    :undated => message(text)
    :dated => message(text, date)
  }
}

fn Alert.age(self) -> (Int, Moment, Int) {
  (Int(@source), if @source is :undated { new_year } else { @sent }, @mail)
}

fn Alert.has_name_of(self, other: Alert) -> Bool {
  @name.ends_with("1") == other.name.ends_with("1")
}

fn Alert.has_terms_of(self, other: Alert) -> Bool {
  @position() == other.position() and @expiry == other.expiry
}

const new_year = Moment.from_seconds(1_798_761_600)  // 2027

fn draw_alerts(edit rng: random.Rng, window: Window) -> List<Alert> {
  places = List.filled_by(4, _ => (rng.below(24), rng.below(16) * 10 - 75))
  minutes = (window.end - window.start) / 1m
  List.filled_by(rng.below(13), index => {
    (hours, degrees) = places[rng.below(4)]
    Alert {
      mail: index + 1,
      sent: new_year + 1m * rng.below(10),
      name: ["SN 1", "sn1", "SN 2"][rng.below(3)],
      hours,
      degrees,
      seconds: rng.below(9),
      expiry: window.start + 1m * (rng.below(3 * minutes) - minutes / 4),
    }
  })
}

// Turns some alerts into withdrawals, revisions, duplicates or copies, and has some expire while
// mail is sent.
fn draw_follow_ups(edit rng: random.Rng, edit alerts: List<Alert>) {
  for at in 0..alerts.size {
    other = alerts[rng.below(at + 1)]
    edit alert = alerts[at]
    if rng.below(3) == 0 { alert.expiry = new_year + 1m * rng.below(10) }
    if rng.below(2) == 0 {
      alert = Alert { ..other, mail: alert.mail, sent: alert.sent, name: alert.name }
    }

    alert.status = match rng.below(10) {
      0 => "withdrawn"
      1 | 2 => "revised"
      else => "new"
    }

    alert.source = match rng.below(6) {
      0 => :quoted
      1 => :undated
      else => :dated
    }
  }
}

// The request that a quoted alert is a copy of.
fn original_by_hand(alert: Alert, alerts: [Alert]) -> Alert? {
  if alert.source is not :quoted or alert.status == "withdrawn" { return none }
  alerts
    .filter(each => each.source is not :quoted and each.status != "withdrawn")
    .filter(each => each.has_name_of(alert) and each.has_terms_of(alert))
    .filter(each => alert.status == "new" or alert.status == each.status)
    .min_by(each => each.age())
}

fn older_requests(alert: Alert, alerts: [Alert]) -> List<Alert> {
  alerts.filter(each => {
    each.has_name_of(alert) and each.status != "withdrawn" and each.age() < alert.age()
  })
}

// The newest withdrawal or revision for an alert's name.
fn decider_by_hand(alert: Alert, alerts: [Alert]) -> Alert? {
  alerts
    .filter(each => {
      older = older_requests(each, alerts)
      is_renewal = each.source is :dated
        and not older.is_empty()
        and older.all(request => request.expiry <= each.sent)
        and each.expiry > each.sent
      each.has_name_of(alert) and (each.status != "new" or is_renewal)
    })
    .max_by(each => each.age())
}

fn is_set_aside_by_hand(alert: Alert, alerts: [Alert]) -> Bool {
  decider = decider_by_hand(alert, alerts) else return false
  is_duplicate = older_requests(decider, alerts).any(older => alert.has_terms_of(older))
  decider.status == "withdrawn"
    or alert.age() < decider.age()
    or (is_duplicate and not alert.has_terms_of(decider))
}

// The mails of these alerts, and of the copies of them among `sent`.
fn mail_list(alerts: [Alert], sent: [Alert]) -> Text {
  listed = sent.filter(each => alerts.has(original_by_hand(each, sent) else each))
  listed.map(alert => "{alert.mail}").join(", ")
}

// Each decider that has an entry, oldest first, with the list of mails in that entry.
fn set_aside_by_hand(alerts: [Alert], sent: [Alert]) -> List<(Alert, Text)> {
  alerts.sorted_by(alert => alert.age()).filter_map(alert => {
    lost = alerts.filter(each => each.has_name_of(alert) and is_set_aside_by_hand(each, alerts))
    has_entry = decider_by_hand(alert, alerts) == alert and not lost.is_empty()
    if has_entry { (alert, mail_list(lost, sent)) } else { none }
  })
}

fn expect_set_aside(entries: [printed.Entry], expected: [(Alert, Text)]) {
  expect entries.filter(entry => entry.section == "SET ASIDE")
    == expected.map(((decider, mails)) => {
      how = if decider.status == "withdrawn" { "withdrawn" } else { "replaced" }
      printed.Entry {
        section: "SET ASIDE",
        heading: decider.name,
        details: [("reason", "{how} by mail {decider.mail}"), ("mail", mails)],
      }
    })
}

fn merged_by_hand(alerts: [Alert], tolerance: Int) -> List<List<Alert>> {
  var groups = List<List<Alert>>()
  for next in alerts.sorted_by(alert => alert.age()) {
    found = groups.find_where(group => group.all(other => {
      other.has_name_of(next)
        and (other.hours, other.degrees) == (next.hours, next.degrees)
        and (other.seconds - next.seconds).abs() <= tolerance
    }))

    if found is some(index) { groups[index].push(next) } else { groups.push([next]) }
  }

  groups
}

fn expect_true_to_the_sky(
  entry: printed.Entry,
  site: Site,
  window: Window,
  distances: Distances,
  target: Position,
) {
  expiry = entry.time("expires")
  spans = entry.spans()
  expect entry.section == if spans.is_empty() { "REFUSED" } else { "ACCEPTED" }
  expect spans.all(((first, last)) => window.start <= first <= last <= window.end and last < expiry)

  var highest = -90.0
  for minute in 0..=(window.end - window.start) / 1m {
    at = window.start + 1m * minute
    look = almanac.look(site, target, at)
    if spans.any(((first, last)) => first <= at <= last) {
      expect not look.is_surely_bad(distances)
      highest = max(highest, look.altitude)
    } else {
      expect at >= expiry or not look.is_surely_good(distances)
    }
  }

  if spans.is_empty() { return }
  best = entry.time("best")
  look = almanac.look(site, target, best)
  expect spans.any(((first, last)) => first <= best <= last)
  expect look.altitude >= highest - 2.0 * almanac.altitude_error

  // The airmass and the distance are rounded down, and the phase to the nearest percent.
  [_, _, _, airmass, distance, _, _, lit, _, _, needs] =
    entry.values("best")[0].words().list() else panic("the line has its usual words")
  expect -0.012 < number(airmass) - 1.0 / look.altitude.to_radians().sin() < 0.002
  expect (number(distance) + 0.05 - look.separation).abs() <= almanac.separation_error + 0.05
  expect (number(lit) / 100.0 - look.lit).abs() <= almanac.lit_error + 0.005
  expect (number(needs) - look.required(distances)).abs() <= almanac.required_error(distances) + 0.1
}

// Returns the report's entries. If `chosen` is none, neither of the moon's options is given.
fn expect_as_modeled(
  seed: u32,
  has_follow_ups: Bool = false,
  chosen: Distances? = none,
) -> List<printed.Entry> {
  var rng = random.new(seed)
  site = Site { latitude: F64(rng.below(161) - 80), longitude: F64(rng.below(540) - 180) }
  start = new_year + 1m * rng.below(365 * 1440)
  window = Window { start, end: start + 1h * (1 + rng.below(24)) }
  tolerance = rng.below(8)
  var sent = draw_alerts(edit rng, window)
  if has_follow_ups { draw_follow_ups(edit rng, edit sent) }
  distances = chosen else Distances { at_new: 10, at_full: 60 }
  moon_options = chosen.map(each => " --moon-new {each.at_new} --moon-full {each.at_full}") else ""

  run = run_command(
    "- --latitude {site.latitude} --longitude {site.longitude} --tolerance {tolerance} "
      + "--start {time.format(window.start)} --end {time.format(window.end)}{moon_options}",
    input: sent.map(alert => alert.message()).join(""),
  )
  expect run.exit_code == 0 and run.stderr == ""
  entries = printed.entries(run.stdout.cut_text("\n\n").1 else "")

  alerts = sent.filter(each => original_by_hand(each, sent) is none)
  set_aside = set_aside_by_hand(alerts, sent)
  expect_set_aside(entries, set_aside)

  groups = merged_by_hand(alerts.filter(each => not is_set_aside_by_hand(each, alerts)), tolerance)
  expect entries.size == groups.size + set_aside.size
  for group in groups {
    mails = mail_list(group, sent)
    [entry] = entries.filter(each => each.values("mail") == [mails])
      else panic("mails {mails} share one entry")

    newest = group[group.size - 1]
    expect entry.heading == "{newest.name}  {newest.coordinates()}"
    expect entry.time("expires") == group.map(alert => alert.expiry).min()
    withdrawals = sent.filter(each => each.has_name_of(newest) and each.status == "withdrawn")
    elsewhere = groups.count(other => other[0].has_name_of(newest)) - 1
    var notes = set_aside.filter(each => group.has(each.0)).map(each => "replaces mail {each.1}")
    if elsewhere > 0 {
      notes.push(
        "this name is also listed at {elsewhere.with_noun("other position", "other positions")}"
      )
    }

    if not withdrawals.is_empty() {
      notes.push("see also the withdrawal in mail {mail_list(withdrawals, sent)}")
    }

    expect entry.values("note") == notes
    expect_true_to_the_sky(entry, site, window, distances, newest.position())
  }

  accepted = entries.filter(entry => entry.section == "ACCEPTED")
  expect accepted.map(entry => entry.time("best")).is_sorted()
  entries
}

test "the printed report agrees with a model" (seed: u32) with scenarios {
  with_tool(() => { _ = expect_as_modeled(seed) })
}

test "so it does with withdrawals, revisions and copies" (seed: u32) with scenarios {
  with_tool(() => { _ = expect_as_modeled(seed, has_follow_ups: true) })
}

test "so it does with the astronomer's own distances from the moon" (seed: u32, chosen: Distances)
    with scenarios {
  with_tool(() => { _ = expect_as_modeled(seed, chosen: chosen) })
}

test "the model's distances both let targets in and keep them out" with scenarios {
  with_tool(() => {
    var changes = List<Int>()
    for seed in 0..60 {
      chosen = Distances { at_new: seed, at_full: seed * 2 }
      usual = expect_as_modeled(u32(seed)).count(entry => entry.section == "ACCEPTED")
      own = expect_as_modeled(u32(seed), chosen: chosen).count(entry => entry.section == "ACCEPTED")
      changes.push(own - usual)
    }

    expect changes.any(change => change > 0) and changes.any(change => change < 0)
  })
}

test "the model's follow-ups have every kind of outcome" with scenarios {
  with_tool(() => {
    var seen = List<printed.Entry>()
    for seed in 0..60 {
      seen.append(expect_as_modeled(u32(seed), has_follow_ups: true))
    }

    expect seen.any(entry => entry.values("reason").any(each => each.starts_with("withdrawn")))
    for section in ["ACCEPTED", "REFUSED"] {
      notes = seen.filter(entry => entry.section == section).flat_map(entry => entry.values("note"))
      expect notes.any(note => note.starts_with("replaces"))
      expect notes.any(note => note.starts_with("see also the withdrawal"))
    }
  })
}

test "the model's nights have every kind of entry" with scenarios {
  with_tool(() => {
    var seen = List<printed.Entry>()
    for seed in 0..60 { seen.append(expect_as_modeled(u32(seed))) }

    expect seen.any(entry => entry.spans().size > 1)
    expect seen.any(entry => entry.spans().size > 0 and entry.values("mail")[0].contains(","))
    given = seen.flat_map(entry => entry.values("reason"))
    for words in ["window opens", "horizon", "never below", "before it gets", "near the moon"] {
      expect given.any(reason => reason.contains(words))
    }
  })
}
