import time

fn moment(text: Str) -> Moment { time.parse(text) else panic("that's a time") }

fn seen(latitude: Latitude, longitude: Longitude, at: Str) -> Position {
  position(Site { latitude, longitude }, moment(at))
}

test "matches Meeus's example 25.a, for 13 October 1992" {
  sky = sky_position(2_448_908.5 - 2_451_545.0)
  expect sky.right_ascension.is_near(198.38083 - 360.0, 0.00002)
  expect sky.declination.is_near(-7.78507, 0.00002)
}

test "matches Meeus's example 12.a, for 10 April 1987" {
  expected = 15.0 * (13.0 + 10.0 / 60.0 + 46.1351 / 3600.0)
  angle = greenwich_sidereal_angle(2_446_895.5 - 2_451_545.0).floor_mod(360.0)
  expect angle.is_near(expected, 0.0005)
}

test "matches the example in NREL's report on its Solar Position Algorithm" {
  sun = seen(39.742476, -105.1786, "2003-10-17T12:30:30-07:00")
  expect F64(sun.azimuth).is_near(194.34024, 0.01)
  expect F64(sun.elevation).is_near(90.0 - 50.11162, 0.01)
}

test "the noon sun is in the north in Sydney, and the midnight sun is up in Tromsø" {
  sydney = seen(-33.87, 151.21, "2027-06-21T11:57:00+10:00")
  expect sydney.azimuth < 0.5 or sydney.azimuth > 359.5
  expect 32.6 < sydney.elevation < 32.8
  expect 3.2 < seen(69.65, 18.96, "2027-06-21T00:46:00+02:00").elevation < 3.4
}

test "the air lifts a sun on the horizon by about 34 minutes of arc" {
  expect refraction(-0.57).is_near(34.5 / 60.0, 0.005)
  expect refraction(90.0).is_near(0.0, 0.0001)
  expect refraction(-5.11) == 0.0
}

// The test against the Almanac, below, takes its refraction from the program.
test "refraction agrees with Bennett's formula, which starts from the height that's seen" {
  // His formula is only for a sun that's seen above the horizon, as this one is from -0.5.
  for tenths in -5..=900 {
    airless = F64(tenths) / 10.0
    apparent = airless + refraction(airless)
    arc_minutes = 1.0 / (apparent + 7.31 / (apparent + 4.4)).to_radians().tan()
    expect (60.0 * refraction(airless)).is_near(arc_minutes, 0.1)
  }

  expect refraction(-0.833) > 0.6 and refraction(-0.834) == 0.0
}

// The Astronomical Almanac's short formulas, which give the direction to the sun without air.
fn almanac_direction(site: Site, at: Moment) -> Vec3<F64> {
  days = F64(at.seconds()) / 86_400.0 - 10_957.5
  anomaly = (357.528 + 0.9856003 * days).to_radians()
  longitude = (
    280.460 + 0.9856474 * days + 1.915 * anomaly.sin() + 0.020 * (2.0 * anomaly).sin()
  ).to_radians()
  obliquity = (23.439 - 0.0000004 * days).to_radians()
  among_stars =
    vec3(longitude.cos(), obliquity.cos() * longitude.sin(), obliquity.sin() * longitude.sin())

  turn = (15.0 * (18.697374558 + 24.06570982441908 * days) + site.longitude).to_radians()
  latitude = site.latitude.to_radians()
  up = vec3(latitude.cos() * turn.cos(), latitude.cos() * turn.sin(), latitude.sin())
  east = vec3(-turn.sin(), turn.cos(), 0.0)
  vec3(among_stars.dot(east), among_stars.dot(up.cross(east)), among_stars.dot(up))
}

test "agrees with the Astronomical Almanac's formulas from 1950 to 2050" (site: Site) {
  for sample in 0..200 {
    at = moment("1950-01-01T00:00:00Z") + 15_778_463s * sample + 97h * (sample % 89)
    sun = position(site, at)
    expected = almanac_direction(site, at)
    airless = expected.z.atan2(expected.xy().length()).to_degrees()
    if (airless + 0.8333).abs() < 0.02 { continue }  // Refraction starts here, with a jump.

    lifted = space.direction_from_degrees(airless + refraction(airless))
    apparent = Vec3.of(expected.xy().normalize_or_zero() * lifted.x, lifted.y)
    expect space.angle_between(sun.direction(), apparent).to_degrees() < 0.02
  }
}

test "any place and time gives angles in range" (site: Site, at: Moment) {
  sun = position(site, at)
  expect 0 <= sun.azimuth < 360
  expect -90 <= sun.elevation <= 90
}

test "a sun that passes due north goes from 359.999 to 0.000, and never to 360" {
  // Each step east turns the midnight sun by less than a thousandth of a degree.
  azimuths = List.filled_by(1000, step => {
    seen(69.65, 18.5 + F64(step) / 2000.0, "2027-06-21T00:46:30+02:00").azimuth
  })

  expect azimuths.has(359.999) and azimuths.has(0) and not azimuths.has(360)
}
