import time

fn utc(text: Str) -> Moment { time.parse(text) else panic("a test's time is valid") }

const greenwich = Site { latitude: 51.48, longitude: 0.0 }

test "the moon's place and phase, Meeus's examples 47.a and 48.a" {
  at = utc("1992-04-11T23:59:01Z")
  moon = moon_km(sky.centuries_since_j2000(at))
  expect sky.degrees_between(moon, sky.toward(133.162655, -3.229126)) < 0.05
  expect (moon.length() - 368_409.7).abs() < 500.0
  expect (lights(greenwich, at).lit - 679).abs() <= 1
}

// The places and times of greatest eclipse. The moon only covers the sun there if its parallax is
// right.
table Eclipse | at: Str                | latitude: sky.Latitude | longitude: sky.Longitude | sun_altitude: F64 {
  kentucky    | "2017-08-21T18:25:32Z" | 36.97                  | -87.67                   | 64.0
  antarctica  | "2021-12-04T07:33:28Z" | -76.8                  | -46.2                    | 17.0
  mexico      | "2024-04-08T18:17:18Z" | 25.29                  | -104.14                  | 70.0
  egypt       | "2027-08-02T10:06:38Z" | 25.5                   | 33.2                     | 82.0
}

test "the moon covers the sun in a total eclipse" {
  eclipse = each(Eclipse.all)
  seen = lights(Site { latitude: eclipse.latitude, longitude: eclipse.longitude }, utc(eclipse.at))
  expect sky.degrees_between(seen.moon, seen.sun) < 0.1
  expect (seen.sun.z.asin().to_degrees() - eclipse.sun_altitude).abs() < 0.5
  expect seen.lit == 0
}

test "the moon is full in a lunar eclipse" {
  expect lights(greenwich, utc(each("2022-11-08T10:59:00Z", "2025-03-14T06:59:00Z"))).lit == 1000
}

test "every site and moment has a moon" (site: Site, at: Moment) {
  expect (lights(site, at).moon.length() - 1.0).abs() < 0.000001
}

expect required_separation(default_distances, 500) == 35_000
expect required_separation(Distances { at_new: 40, at_full: 70 }, 531) == 55_930
expect required_separation(Distances { at_new: 34, at_full: 34 }, 999) == 34_000
