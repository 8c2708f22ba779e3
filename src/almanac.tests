// A second, rougher model of the sky, for tests to check the program against. It's the Astronomical
// Almanac's low-precision formulas, and shares no code with sky, moon or night. Angles are degrees.
import ./moon { Distances }
import ./position { Position }
import ./sky { Site }

// How far this model and the program may differ, from 2000 to 2050.
pub const altitude_error = 0.02
pub const separation_error = 0.4
pub const lit_error = 0.005

// How a target looks from a site. `lit` is from 0 to 1.
pub data Look { altitude: F64, separation: F64, lit: F64 }

pub fn look(site: Site, target: Position, at: Moment) -> Look {
  days = F64(at.seconds() - 946_728_000) / 86_400.0
  t = days / 36_525.0
  sidereal = 15.0 * (18.697374558 + 24.06570982441908 * days) + site.longitude
  zenith = on_ecliptic(sidereal, site.latitude, t)

  // Precession only slides a star along the ecliptic.
  in_2000 = on_ecliptic(F64(target.right_ascension) / 3.6e12, F64(target.declination) / 3.6e12, 0.0)
  star = Place { ..in_2000, longitude: in_2000.longitude + 1.397 * t }

  // Parallax pushes the moon away from the zenith.
  luna = moon(t)
  shift = sin(parallax(t))
  distance = (1.0 + shift * shift - 2.0 * shift * cosine(luna, zenith)).sqrt()
  Look {
    altitude: 90.0 - acos(cosine(star, zenith)),
    separation: acos((cosine(star, luna) - shift * cosine(star, zenith)) / distance),
    lit: (1.0 - cosine(luna, sun(days))) / 2.0,
  }
}

// The README's rule for the moon.
pub fn Look.required(self, distances: Distances) -> F64 {
  F64(distances.at_new) + F64(distances.at_full - distances.at_new) * @lit
}

pub fn required_error(distances: Distances) -> F64 {
  F64(distances.at_full - distances.at_new) * lit_error
}

// Neither holds for a look that's too near a limit for this model to tell.
pub fn Look.is_surely_good(self, distances: Distances) -> Bool {
  @altitude > 30.0 + altitude_error
    and @separation - @required(distances) > separation_error + required_error(distances)
}

pub fn Look.is_surely_bad(self, distances: Distances) -> Bool {
  @altitude < 30.0 - altitude_error
    or @required(distances) - @separation > separation_error + required_error(distances)
}

// Ecliptic coordinates.
data Place { longitude: F64, latitude: F64 }

fn on_ecliptic(right_ascension: F64, declination: F64, t: F64) -> Place {
  tilt = 23.4393 - 0.013 * t
  x = cos(declination) * cos(right_ascension)
  y = cos(declination) * sin(right_ascension) * cos(tilt) + sin(declination) * sin(tilt)
  z = sin(declination) * cos(tilt) - cos(declination) * sin(right_ascension) * sin(tilt)
  Place { longitude: y.atan2(x).to_degrees(), latitude: 90.0 - acos(z) }
}

// The cosine of the angle between two places.
fn cosine(a: Place, b: Place) -> F64 {
  sin(a.latitude) * sin(b.latitude)
    + cos(a.latitude) * cos(b.latitude) * cos(a.longitude - b.longitude)
}

fn sun(days: F64) -> Place {
  anomaly = 357.528 + 0.9856003 * days
  longitude = 280.46 + 0.9856474 * days + 1.915 * sin(anomaly) + 0.02 * sin(2.0 * anomaly)
  Place { longitude, latitude: 0.0 }
}

fn moon(t: F64) -> Place {
  longitude = 218.32
    + 481_267.881 * t
    + 6.29 * sin(135.0 + 477_198.87 * t)
    - 1.27 * sin(259.3 - 413_335.36 * t)
    + 0.66 * sin(235.7 + 890_534.22 * t)
    + 0.21 * sin(269.9 + 954_397.74 * t)
    - 0.19 * sin(357.5 + 35_999.05 * t)
    - 0.11 * sin(186.5 + 966_404.03 * t)

  latitude = 5.13 * sin(93.3 + 483_202.02 * t)
    + 0.28 * sin(228.2 + 960_400.89 * t)
    - 0.28 * sin(318.3 + 6003.15 * t)
    - 0.17 * sin(217.6 - 407_332.21 * t)

  Place { longitude, latitude }
}

fn parallax(t: F64) -> F64 { 0.9508 + 0.0518 * cos(135.0 + 477_198.87 * t) }

fn sin(degrees: F64) -> F64 { degrees.to_radians().sin() }
fn cos(degrees: F64) -> F64 { degrees.to_radians().cos() }
fn acos(value: F64) -> F64 { value.clamp(-1.0, 1.0).acos().to_degrees() }
