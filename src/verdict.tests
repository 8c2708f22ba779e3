import time
import ./almanac
import ./moon { Distances, default_distances }
import ./night { Window }
import ./position
import ./sky { Site }

fn utc(text: Str) -> Moment {
  time.parse("{text}:00Z") else panic("a test's time is valid")
}

fn place(right_ascension: Str, declination: Str) -> Position {
  Position {
    right_ascension: position.parse_right_ascension(right_ascension),
    declination: position.parse_declination(declination),
  }
}

// The moon is new on 7 January 2027. On the 22nd it's full, in Cancer.
fn kitt_peak(day: Str, distances: Distances = default_distances) -> Night {
  window = Window { start: utc("2027-01-{day}T02:00"), end: utc("2027-01-{day}T13:00") }
  Night(Site { latitude: 31.96, longitude: -111.6 }, window, distances)
}

fn crab() -> Position { place("05:34:31.94", "+22:00:52.2") }

const far_future = utc("9999-01-01T00:00")

test "the best time is the transit" {
  // Local sidereal time is 23:42.9 at 0h UTC, and the Crab's right ascension is 5:36.2 by 2027.
  :accepted(best, _) = decide(kitt_peak("08"), crab(), far_future) else panic("it's accepted")
  expect best.at == utc("2027-01-08T05:52")
  expect best.airmass is some(airmass) and 1_015_000 < airmass < 1_016_000
}

test "the last usable minute is the one before the expiry" {
  verdict = decide(kitt_peak("08"), crab(), utc("2027-01-08T04:00"))
  :accepted(best, usable) = verdict else panic("it's accepted")
  expect best.at == utc("2027-01-08T03:59")
  expect usable == [Span { first: utc("2027-01-08T02:00"), last: utc("2027-01-08T03:59") }]
}

test "each obstacle" {
  dark = kitt_peak("08")
  expect decide(dark, crab(), dark.window.start) == :refused(:expired)
  expect decide(dark, place("6h", "-70"), far_future) == :refused(:too_low(none))
  expect decide(dark, place("6h", "-30"), far_future) is :refused(:too_low(some(_)))
  expect decide(dark, place("12h", "+10"), utc("2027-01-08T05:00")) is :refused(:too_late(_))
  expect decide(kitt_peak("22"), crab(), far_future) is :refused(:near_moon(_))
}

test "the night's distances decide whether the moon is too near" {
  // The Crab is at best 35.6° from the full moon while it's high enough.
  near = kitt_peak("22", Distances { at_new: 35, at_full: 35 })
  far = kitt_peak("22", Distances { at_new: 36, at_full: 36 })
  expect decide(near, crab(), far_future) is :accepted(_, _)
  expect decide(far, crab(), far_future) is :refused(:near_moon(_))
}

test "a target that dips and climbs again has two spans" {
  window = Window { start: utc("2027-01-07T12:00"), end: utc("2027-01-08T12:00") }
  polar = Night(Site { latitude: 78.0, longitude: 0.0 }, window, default_distances)
  :accepted(_, [early, late]) =
    decide(polar, place("19h", "+35"), far_future) else panic("it's accepted, with two spans")

  // It transits at 11:54 and 11:50 UTC, and is above 30° for 7 hours 24 minutes on each side.
  expect early.first == window.start and late.last == window.end
  expect (early.last - utc("2027-01-07T19:17")).abs() <= 1m
  expect (late.first - utc("2027-01-08T04:26")).abs() <= 1m
}

type Minutes = Int where 1 <= it <= 1440
type Day = Int where 0 <= it <= 9000

// The textbook formula for the altitude in degrees, with no rotations and no precession.
fn plain_altitude(site: Site, target: Position, at: Moment) -> F64 {
  days = F64(at.seconds() - 946_728_000) / 86_400.0
  sidereal = 15.0 * (18.697374558 + 24.06570982441908 * days) + site.longitude
  hour_angle = (sidereal - F64(target.right_ascension) / 3.6e12).to_radians()
  declination = (F64(target.declination) / 3.6e12).to_radians()
  latitude = site.latitude.to_radians()
  sine = latitude.sin() * declination.sin() + latitude.cos() * declination.cos() * hour_angle.cos()
  sine.clamp(-1.0, 1.0).asin().to_degrees()
}

test "verdicts agree with the textbook altitude" (
  site: Site,
  target: Position,
  day: Day,
  length: Minutes,
  lifetime: Minutes,
) {
  slack = 0.35  // Precession moves a target this far in the 25 years that are drawn.
  start = utc("2000-01-01T00:00") + 24h * day
  tonight = Night(site, Window { start, end: start + 1m * length }, default_distances)
  open = tonight.skies.map(each => each.at).filter(at => at < start + 1m * lifetime)
  match decide(tonight, target, start + 1m * lifetime) {
    :accepted(best, usable) => {
      expect usable.any(span => span.first <= best.at <= span.last)
      expect open.all(
        at => plain_altitude(site, target, at) > 30.0 - slack
          or not usable.any(span => span.first <= at <= span.last)
      )
    }
    :refused(:near_moon(view)) => expect plain_altitude(site, target, view.at) > 30.0 - slack
    :refused(_) => expect open.all(at => plain_altitude(site, target, at) < 30.0 + slack)
  }
}

// The moon passes each of these in January 2027, as a crescent, a quarter or nearly full.
test "the moon's limit holds on every night of a month" {
  distances = each(
    default_distances,
    Distances { at_new: 34, at_full: 34 },
    Distances { at_new: 0, at_full: 180 },
  )
  site = Site { latitude: 31.96, longitude: -111.6 }
  targets = [place("0h", "+10"), place("4h", "+40"), place("9h", "0"), place("13h", "-5")]
  var kept_away = Set<Int>()
  for day in 1..=30 {
    tonight = kitt_peak(day.zero_pad(2), distances)
    for target in targets {
      usable = if decide(tonight, target, far_future) is :accepted(_, spans) { spans } else { [] }
      for each in tonight.skies {
        look = almanac.look(site, target, each.at)
        is_listed = usable.any(span => span.first <= each.at <= span.last)
        expect if is_listed {
          not look.is_surely_bad(distances)
        } else {
          not look.is_surely_good(distances)
        }

        if look.altitude > 31.0 and look.is_surely_bad(distances) {
          kept_away.add(each.lights.lit / 250)
        }
      }
    }
  }

  // The moon alone ruled out some minute in each quarter of its range of brightness.
  expect [0, 1, 2, 3].all(quarter => kept_away.has(quarter))
}
