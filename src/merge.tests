import ./position { arcsecond, degree, hour }

fn at(hours: Int) -> Moment { Moment.epoch() + 1h * hours }

// A request for a place that's this many arcseconds north of the equator.
fn asking(
  mail: Int,
  name: Str,
  north: Int,
  expires: Int = 0,
  priority: Text? = none,
) -> Filed<Request> {
  position = Position { right_ascension: hour, declination: north * arcsecond }
  Filed {
    original: Request { origin: Origin { mail }, name, position, expiry: at(expires), priority },
  }
}

fn groups(requests: [Filed<Request>]) -> List<List<Int>> {
  merge(requests, 5.0).map(target => target.mails())
}

test "a merged request has the earliest expiry, the newest position and the highest priority" {
  parts = [
    asking(1, "SN 2027a", 0, expires: 9, priority: "low"),
    asking(2, "sn2027A", 1, expires: 3, priority: "high"),
    asking(3, "SN 2027a", 2, expires: 6),
  ]

  [target] = merge(parts, 5.0) else panic("they're one target")
  expect target.expiry == at(3)
  expect target.newest() == parts[2].original
  expect target.priority() == "high"
}

test "both the name and the position have to match" {
  expect groups([asking(1, "A", 0), asking(2, "B", 0), asking(3, "A", 6), asking(4, "A", -5)])
    == [[1, 4], [2], [3]]
}

test "a chain of near neighbors isn't one target" {
  expect groups([asking(1, "A", 0), asking(2, "A", 4), asking(3, "A", 8)]) == [[1, 2], [3]]
}

test "distance is measured on the sphere" {
  before_zero = Position { right_ascension: 24 * hour - arcsecond, declination: 0 }
  after_zero = Position { right_ascension: arcsecond, declination: 0 }
  expect arcseconds_between(before_zero, after_zero) == 2.0

  by_pole = Position { right_ascension: 0, declination: 90 * degree - arcsecond }
  expect arcseconds_between(by_pole, Position { ..by_pole, right_ascension: 12 * hour }) == 2.0
}

expect groups([]) == []

type North = Int where 0 <= it <= 12

test "exact duplicates always end up together, and distant ones never" (
  draws: List<(Bool, North)>,
) {
  requests =
    List.filled_by(draws.size, i => asking(i, if draws[i].0 { "A" } else { "B" }, draws[i].1))
  for mails in groups(requests) {
    for member in mails {
      (name, north) = draws[member]
      expect mails.all(other => draws[other].0 == name and (draws[other].1 - north).abs() <= 5)
      expect mails.count(other => draws[other] == (name, north))
        == draws.count(draw => draw == (name, north))
    }
  }
}

// In tenths of an arcsecond on the sky.
type Offset = Int where -600 <= it <= 600
type Degrees = Int where -89 <= it <= 89

test "distance agrees with a flat map of the neighborhood" (
  right_ascension: position.RightAscension,
  declination: Degrees,
  east: Offset,
  north: Offset,
) {
  here = Position { right_ascension, declination: declination * degree }
  stretch = 1.0 / (F64(declination) + F64(north) / 72_000.0).to_radians().cos()
  along = (F64(east * arcsecond / 10) * stretch).to_int() else panic("it's under a degree")
  there = Position {
    right_ascension: (right_ascension + along).floor_mod(24 * hour),
    declination: here.declination + north * arcsecond / 10,
  }

  expected = F64(east * east + north * north).sqrt() / 10.0
  expect (arcseconds_between(here, there) - expected).abs() < 0.01
  expect arcseconds_between(there, here) == arcseconds_between(here, there)
}

test "a merged request has the more urgent of two priorities, whichever came first" {
  (more, less) = each(
    ("urgent", "high"),
    ("0", "1"),
    ("Highest", "HIGH"),
    ("high", "normal"),
    ("1", "B+"),
    ("B+", "low"),
    ("2", "3"),
    ("low", "lowest"),
    ("3", "4"),
    ("3", "5"),
  )
  parts = [asking(1, "A", 0, priority: more), asking(2, "A", 0), asking(3, "A", 0, priority: less)]
  expect merge(parts, 5.0)[0].priority() == more
  expect merge(parts.reversed(), 5.0)[0].priority() == more
}
