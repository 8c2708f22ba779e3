// The sky over a site, minute by minute through the observing window.
import ./moon
import ./position { Position }
import ./sky { Airmass, Site }

// Both ends are part of the window.
pub data Window { start: Moment, end: Moment } where start < end and end - start <= 24h

// The sky at one moment. `to_horizon` turns a J2000 direction into the site's horizon frame.
pub data Sky { at: Moment, to_horizon: sky.Rotation, lights: moon.Lights }

// It's worked out once, and shared by all the targets.
pub type Night {
  pub readonly window: Window,
  pub readonly distances: moon.Distances,
  pub readonly skies: List<Sky>,
}
  claim @skies.size == (@window.end - @window.start) / 1m + 1
  claim every minute, each in @skies { each.at == @window.start + 1m * minute }

pub fn Night.new(site: Site, window: Window, distances: moon.Distances) -> Night {
  claim result.window == window and result.distances == distances
  claim every each in result.skies { identical(each.lights, moon.lights(site, each.at)) }

  minutes = (window.end - window.start) / 1m
  skies = List.filled_by(minutes + 1, minute => sky_at(site, window.start + 1m * minute))
  Night { window, distances, skies }
}

fn sky_at(site: Site, at: Moment) -> Sky {
  Sky { at, to_horizon: site.horizon(at).times(sky.precession(at)), lights: moon.lights(site, at) }
}

pub fn Night.has_daylight(self) -> Bool { @skies.any(each => each.lights.sun.z > 0.0) }

// How one target looks at one moment.
pub data View {
  at: Moment,
  airmass: Airmass?,
  separation: moon.Separation,
  lit: moon.Lit,
  required: moon.Separation,  // the least separation that's allowed
}

pub fn Night.views(self, position: Position) -> List<View> {
  claim result.size == @skies.size
  claim every minute, view in result { view.at == @skies[minute].at }

  // A target is judged by the moon's phase in that very minute.
  claim every minute, view in result { view.lit == @skies[minute].lights.lit }

  // The dark part of the disk asks for the new moon's distance, and the lit part for the full's.
  claim every view in result {
    view.required == @distances.at_new * (1000 - view.lit) + @distances.at_full * view.lit
  }

  direction = sky.direction(position)
  @skies.map(each => each.view(direction, @distances))
}

fn Sky.view(self, direction: sky.Vector, distances: moon.Distances) -> View {
  seen = @to_horizon.rotate(direction)
  degrees = sky.degrees_between(seen, @lights.moon)
  separation = (degrees * 1000.0).to_int() else panic("an angle is at most 180 degrees")
  required = moon.required_separation(distances, @lights.lit)
  View { at: @at, airmass: sky.airmass(seen), separation, lit: @lights.lit, required }
}
