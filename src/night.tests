import ./almanac
import ./position { degree, hour }

const year_2000 = Moment.from_seconds(946_684_800)

fn expect_almanac_views(site: Site, target: Position, start: Moment) {
  views = Night(site, Window { start, end: start + 2m }, moon.default_distances).views(target)
  expect views.map(view => view.at) == [start, start + 1m, start + 2m]
  for view in views {
    look = almanac.look(site, target, view.at)
    expect (F64(view.separation) / 1000.0 - look.separation).abs() <= almanac.separation_error
    expect (F64(view.lit) / 1000.0 - look.lit).abs() <= almanac.lit_error

    altitude = view.airmass.map(airmass => (1e6 / F64(airmass)).asin().to_degrees()) else 0.0

    // Rounding an airmass of 1 down to millionths can add 0.08°.
    rounding = if look.altitude > 85.0 { 0.09 } else { 0.0 }
    expect (altitude - max(look.altitude, 0.0)).abs() <= almanac.altitude_error + rounding
  }
}

type HourSince2000 = Int where 0 <= it <= 50 * 365 * 24

test "a view agrees with the almanac" (site: Site, target: Position, hours: HourSince2000) {
  expect_almanac_views(site, target, year_2000 + 1h * hours)
}

// Generated values lean toward the ends of their ranges, so this visits what's between.
test "views agree with the almanac in every phase, for fifty years" {
  for step in 0..1000 {
    site = Site { latitude: F64(step * 7 % 161 - 80), longitude: F64(step * 37 % 360 - 180) }
    target = Position {
      right_ascension: step * 5 % 24 * hour,
      declination: (step * 11 % 171 - 85) * degree,
    }

    expect_almanac_views(site, target, year_2000 + 437h * step)
  }
}
