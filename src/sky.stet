// Directions on the sky, and how they look from a site. The formulas are from Jean Meeus,
// Astronomical Algorithms. Nutation, aberration and refraction are left out, since none of them
// moves a target above 30° by more than 2 arcminutes.
import vectors
import extra/space
import ./position { Position, degree }

pub type Vector = vectors.Vec3<F64>
pub type Rotation = space.Quat<F64>

// Both are in degrees, and east is positive.
pub type Latitude = F64 where -90.0 <= it <= 90.0, "has to be from -90 to 90 degrees"
pub type Longitude = F64 where -180.0 <= it <= 360.0, "has to be from -180 to 360 degrees east"

pub data Site { latitude: Latitude, longitude: Longitude }

// The unit vector for two angles in degrees, one around the z axis and one toward it.
pub fn toward(longitude: F64, latitude: F64) -> Vector {
  around = space.direction_from_degrees(longitude)
  up = space.direction_from_degrees(latitude)
  vectors.vec3(up.x * around.x, up.x * around.y, up.y)
}

pub fn direction(position: Position) -> Vector {
  toward(F64(position.right_ascension) / F64(degree), F64(position.declination) / F64(degree))
}

pub fn degrees_between(a: Vector, b: Vector) -> F64 { space.angle_between(a, b).to_degrees() }

pub fn about_x(degrees: F64) -> Rotation { about(vectors.vec3(1.0, 0.0, 0.0), degrees) }
fn about_y(degrees: F64) -> Rotation { about(vectors.vec3(0.0, 1.0, 0.0), degrees) }
fn about_z(degrees: F64) -> Rotation { about(vectors.vec3(0.0, 0.0, 1.0), degrees) }

fn about(axis: Vector, degrees: F64) -> Rotation {
  space.Quat.from_rotation_vector(axis * degrees.floor_mod(360.0).to_radians())
}

const j2000 = Moment.from_seconds(946_728_000)  // noon on 1 January 2000
const days_per_century = 36_525.0

pub fn centuries_since_j2000(at: Moment) -> F64 {
  (at - j2000).float_seconds() / 86_400.0 / days_per_century
}

// Greenwich mean sidereal time (Meeus 12.4).
fn sidereal_degrees(at: Moment) -> F64 {
  t = centuries_since_j2000(at)
  (280.46061837 + 360.98564736629 * t * days_per_century + 0.000387933 * t * t).floor_mod(360.0)
}

// Turns the equator and equinox of J2000 into those of the date (Meeus 21.3).
pub fn precession(at: Moment) -> Rotation {
  t = centuries_since_j2000(at)
  zeta = (2306.2181 + 0.30188 * t) * t / 3600.0
  z = (2306.2181 + 1.09468 * t) * t / 3600.0
  theta = (2004.3109 - 0.42665 * t) * t / 3600.0
  about_z(z).times(about_y(-theta)).times(about_z(zeta))
}

// Turns the equator and equinox of the date into the horizon frame, where x is south, y is east and
// z is up.
pub fn Site.horizon(self, at: Moment) -> Rotation {
  about_y(@latitude - 90.0).times(about_z(-(sidereal_degrees(at) + @longitude)))
}

// An airmass in millionths, rounded down so that it's below a limit only if the exact one is.
pub type Airmass = Int
pub const zenith_airmass = 1_000_000

// The secant of the zenith angle of a unit vector in the horizon frame. It's none for a direction
// on or below the horizon.
pub fn airmass(direction: Vector) -> Airmass? {
  if direction.z <= 0.0 { return none }

  // Rounding can make a unit vector a little longer than 1.
  (F64(zenith_airmass) / min(direction.z, 1.0)).to_int()
}
