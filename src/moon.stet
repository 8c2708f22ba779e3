// Where the moon and the sun are, and how far from the moon a target has to be. The series are the
// largest terms of those in Meeus's chapters 25 and 47, and are good to about 0.1°.
import vectors
import ./sky { Site, Vector }

// The fraction of the moon's disk that's lit, in thousandths.
pub type Lit = Int where 0 <= it <= 1000

// An angle from the moon's center, in thousandths of a degree.
pub type Separation = Int

pub type Degrees = Int where 0 <= it <= 180, "has to be from 0 to 180 degrees"

// How far away a target has to be when the moon is new, and when it's full.
pub data Distances { at_new: Degrees, at_full: Degrees } where at_new <= at_full

pub const default_distances = Distances { at_new: 10, at_full: 60 }

pub fn required_separation(distances: Distances, lit: Lit) -> Separation {
  claim 1000 * distances.at_new <= result <= 1000 * distances.at_full
  claim if lit == 0 { result == 1000 * distances.at_new }
  claim if lit == 1000 { result == 1000 * distances.at_full }
  claim if distances == default_distances { result == 10_000 + 50 * lit }

  1000 * distances.at_new + (distances.at_full - distances.at_new) * lit
}

pub proof fn brighter_is_never_closer(distances: Distances, dimmer: Lit, brighter: Lit) {
  require dimmer <= brighter

  claim required_separation(distances, dimmer) <= required_separation(distances, brighter)
}

// What a site sees at one moment. The directions are unit vectors in its horizon frame.
pub data Lights { moon: Vector, lit: Lit, sun: Vector }

const earth_radius_km = 6371.0

pub fn lights(site: Site, at: Moment) -> Lights {
  t = sky.centuries_since_j2000(at)
  moon = moon_km(t)
  sun = sun_km(t)
  phase_angle = sky.degrees_between(sun - moon, moon * -1.0)
  lit = (500.0 * (1.0 + cos(phase_angle))).round().to_int(0, 1000)
    else panic("a cosine is in range")

  // The moon is so near that it's up to 1° lower from the site than from the earth's center.
  obliquity = 23.439291 - 0.0130042 * t
  to_horizon = site.horizon(at).times(sky.about_x(obliquity))
  from_site = to_horizon.rotate(moon) - vectors.vec3(0.0, 0.0, earth_radius_km)
  Lights { moon: unit(from_site), lit, sun: unit(to_horizon.rotate(sun)) }
}

fn unit(v: Vector) -> Vector {
  v.normalize() else panic("the sun and the moon are far away")
}

fn sin(degrees: F64) -> F64 { degrees.floor_mod(360.0).to_radians().sin() }
fn cos(degrees: F64) -> F64 { degrees.floor_mod(360.0).to_radians().cos() }

fn sun_anomaly(t: F64) -> F64 { 357.5291092 + 35_999.0502909 * t }

// The sun from the earth's center, against the ecliptic of the date, `t` centuries after J2000.
fn sun_km(t: F64) -> Vector {
  anomaly = sun_anomaly(t)
  longitude = 280.46646 + 36_000.76983 * t + 1.9146 * sin(anomaly) + 0.02 * sin(2.0 * anomaly)
  sky.toward(longitude, 0.0) * 149_597_871.0 * (1.00014 - 0.01671 * cos(anomaly))
}

// The same for the moon.
fn moon_km(t: F64) -> Vector {
  d = 297.8501921 + 445_267.1114034 * t  // its mean elongation from the sun
  m = 134.9633964 + 477_198.8675055 * t  // its mean anomaly
  f = 93.2720950 + 483_202.0175233 * t   // its mean distance from its ascending node
  s = sun_anomaly(t)

  longitude = 218.3164477
    + 481_267.88123421 * t
    + 6.288774 * sin(m)
    + 1.274027 * sin(2.0 * d - m)
    + 0.658314 * sin(2.0 * d)
    + 0.213618 * sin(2.0 * m)
    - 0.185116 * sin(s)
    - 0.114332 * sin(2.0 * f)
    + 0.058793 * sin(2.0 * d - 2.0 * m)
    + 0.057066 * sin(2.0 * d - s - m)
    + 0.053322 * sin(2.0 * d + m)
    + 0.045758 * sin(2.0 * d - s)
    - 0.040923 * sin(s - m)
    - 0.034720 * sin(d)
    - 0.030383 * sin(s + m)

  latitude = 5.128122 * sin(f)
    + 0.280602 * sin(m + f)
    + 0.277693 * sin(m - f)
    + 0.173237 * sin(2.0 * d - f)
    + 0.055413 * sin(2.0 * d - m + f)
    + 0.046271 * sin(2.0 * d - m - f)
    + 0.032573 * sin(2.0 * d + f)

  distance = 385_001.0
    - 20_905.0 * cos(m)
    - 3699.0 * cos(2.0 * d - m)
    - 2956.0 * cos(2.0 * d)
    - 570.0 * cos(2.0 * m)

  sky.toward(longitude, latitude) * distance
}
