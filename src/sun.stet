// Where the sun appears in the sky. This follows chapters 12, 13 and 25 of Meeus's Astronomical
// Algorithms, which are good to about 0.01 degrees in this century and the last.
import vectors { Vec3, vec3 }
import extra/space

pub type Latitude = F64 where -90.0 <= it <= 90.0, "has to be from -90 to 90"
pub type Longitude = F64 where -180.0 <= it <= 180.0, "has to be from -180 to 180"

// North and east are positive.
pub data Site { latitude: Latitude, longitude: Longitude }

pub type Degrees = Decimal(3)

// The azimuth runs clockwise from north. Both angles are rounded as the table prints them, before
// anything is decided from them, so that each line can be checked from its own numbers.
pub data Position { azimuth: Degrees, elevation: Degrees }

// Returns the unit vector toward the sun, where x is east, y is north and z is up.
pub fn Position.direction(self) -> Vec3<F64> {
  bearing = space.direction_from_degrees(F64(@azimuth))
  height = space.direction_from_degrees(F64(@elevation))
  vec3(height.x * bearing.y, height.x * bearing.x, height.y)
}

// Returns where the sun's centre is seen from the site, which is where shadows are cast from.
pub fn position(site: Site, at: Moment) -> Position {
  days = (at - j2000).float_seconds() / 86_400.0
  sky = sky_position(days)
  hour_angle = greenwich_sidereal_angle(days) + site.longitude - sky.right_ascension

  // These are the parts of the sun's direction along the Earth's axis, and toward the point where
  // the site's meridian crosses the equator.
  poleward = sin(sky.declination)
  outward = cos(sky.declination) * cos(hour_angle)

  east = -cos(sky.declination) * sin(hour_angle)
  north = poleward * cos(site.latitude) - outward * sin(site.latitude)
  up = poleward * sin(site.latitude) + outward * cos(site.latitude)

  from_earths_centre = up.atan2(east.hypot(north)).to_degrees()
  airless = from_earths_centre - parallax * cos(from_earths_centre)
  azimuth = rounded(east.atan2(north).to_degrees())
  Position {
    azimuth: if azimuth < 0 { azimuth + 360 } else { azimuth },
    elevation: rounded(airless + refraction(airless)),
  }
}

// Noon UTC on 1 January 2000, from which the formulas count days.
const j2000 = Moment.from_seconds(946_728_000)

// How much lower the sun is on the horizon than it would be from the Earth's centre, in degrees.
const parallax = 0.00244

// The sun's place among the stars, in degrees.
data SkyPosition { right_ascension: F64, declination: F64 }

fn sky_position(days: F64) -> SkyPosition {
  centuries = days / 36_525.0
  mean_longitude = 280.46646 + centuries * (36_000.76983 + centuries * 0.0003032)
  anomaly = 357.52911 + centuries * (35_999.05029 - centuries * 0.0001537)
  equation_of_centre = (1.914602 - centuries * (0.004817 + centuries * 0.000014)) * sin(anomaly)
    + (0.019993 - centuries * 0.000101) * sin(2.0 * anomaly)
    + 0.000289 * sin(3.0 * anomaly)

  // The last two terms are for aberration and nutation.
  longitude = mean_longitude + equation_of_centre - 0.00569 - 0.00478 * sin(lunar_node(days))
  obliquity = 23.4392911 - 0.0130042 * centuries + 0.00256 * cos(lunar_node(days))
  SkyPosition {
    right_ascension: (cos(obliquity) * sin(longitude)).atan2(cos(longitude)).to_degrees(),
    declination: (sin(obliquity) * sin(longitude)).asin().to_degrees(),
  }
}

// Returns how far the Earth has turned from the equinox, in degrees, with nutation.
fn greenwich_sidereal_angle(days: F64) -> F64 {
  centuries = days / 36_525.0
  mean = 280.46061837 + 360.98564736629 * days + 0.000387933 * centuries * centuries
  mean - 0.00439 * sin(lunar_node(days))
}

// Returns the longitude of the moon's ascending node, which drives the nodding of the Earth's axis.
fn lunar_node(days: F64) -> F64 { 125.04 - 1934.136 * days / 36_525.0 }

// Returns how far air at 1010 hPa and 10 °C lifts the sun, by Sæmundsson's formula. As in NREL's
// algorithm, there's no lift once the whole disc has set.
fn refraction(elevation: F64) -> F64 {
  if elevation < -0.8333 { return 0.0 }
  arc_minutes = 1.02 / (elevation + 10.3 / (elevation + 5.11)).to_radians().tan()
  arc_minutes / 60.0
}

fn rounded(degrees: F64) -> Degrees {
  Degrees.from_float(degrees, :half_even) else panic("the sun's angles are finite")
}

fn sin(degrees: F64) -> F64 { space.direction_from_degrees(degrees).y }
fn cos(degrees: F64) -> F64 { space.direction_from_degrees(degrees).x }
