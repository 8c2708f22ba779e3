// The expected numbers are the worked examples in Meeus's book.
import time

fn utc(text: Str) -> Moment { time.parse(text) else panic("a test's time is valid") }

test "sidereal time, example 12.b" {
  expect (sidereal_degrees(utc("1987-04-10T19:21:00Z")) - 128.7378734).abs() < 0.00001
}

test "precession of Theta Persei, example 21.b" {
  moved = precession(utc("2028-11-13T04:33:36Z")).rotate(toward(41.054063, 49.227750))
  expect degrees_between(moved, toward(41.547214, 49.348483)) < 0.00001
}

test "Venus from Washington, example 13.b" {
  washington = Site { latitude: 38.921389, longitude: -77.065556 }
  venus = washington.horizon(utc("1987-04-10T19:21:00Z")).rotate(toward(347.319338, -6.719892))

  // It's 68° west of south.
  expect degrees_between(venus, toward(-68.0337, 15.1249)) < 0.002
}

test "the celestial pole is as high as the site's latitude" (site: Site, at: Moment) {
  pole = site.horizon(at).rotate(toward(0.0, 90.0))
  expect degrees_between(pole, toward(180.0, site.latitude)) < 0.000001
}

test "airmass is 1 overhead, 2 at 30 degrees, and none below the horizon" {
  expect airmass(toward(0.0, 90.0)) == zenith_airmass
  expect airmass(toward(0.0, 30.001)) == 1_999_939
  expect airmass(toward(0.0, 29.999)) == 2_000_060
  expect airmass(toward(0.0, each(0.0, -1.0, -90.0))) is none
}
