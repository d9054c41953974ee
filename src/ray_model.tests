// A plain model of shading, for tests. It stands the panels on the ground in three dimensions and
// follows a ray of light, and it shares no geometry with the program.
import vectors { Vec3, vec3 }
import ./rows { Layout }
import ./sun

type Tenths = Int where -899 <= it <= 899
type AcrossUnits = Int where -8999 <= it <= 8999
type Percent = Int where 1 <= it <= 99
type Bearing = Int where 0 <= it <= 360

// Plain values from which a test makes a Layout, so that every one that's generated is valid.
pub data Farm { azimuth: Bearing, along: Tenths, across: AcrossUnits, cover: Percent }

pub fn Farm.layout(self) -> Layout {
  Layout {
    azimuth: F64(@azimuth),
    slope_along: F64(@along) / 10.0,
    slope_across: rows.Hundredths.units(@across),
    spacing: 5.0,
    width: 5.0 * F64(@cover) / 100.0,
  }
}

// Returns suns from all around the sky. Most of them are low, where the shadows are long.
pub fn daytime_suns() -> List<sun.Position> {
  var suns = List<sun.Position>()
  for elevation in [0, 1, 730, 2_500, 6_100, 11_000, 19_300, 33_000, 58_000, 90_000] {
    for azimuth in 1_234..360_000 by 23_456 {
      suns.push(sun.Position {
        azimuth: sun.Degrees.units(azimuth),
        elevation: sun.Degrees.units(elevation),
      })
    }
  }

  suns
}

fn pointing(azimuth: F64, elevation: F64) -> Vec3<F64> {
  bearing = azimuth.to_radians()
  height = elevation.to_radians()
  vec3(height.cos() * bearing.sin(), height.cos() * bearing.cos(), height.sin())
}

fn ray(position: sun.Position) -> Vec3<F64> {
  pointing(F64(position.azimuth), F64(position.elevation))
}

fn axle(layout: Layout) -> Vec3<F64> { pointing(layout.azimuth, -layout.slope_along) }
fn right(layout: Layout) -> Vec3<F64> { pointing(layout.azimuth + 90.0, 0.0) }

// Returns the direction from the axle to the right edge of a panel that's turned by `degrees`.
fn across(layout: Layout, degrees: F64) -> Vec3<F64> {
  down = axle(layout).cross(right(layout))
  right(layout) * degrees.to_radians().cos() + down * degrees.to_radians().sin()
}

fn normal(layout: Layout, degrees: F64) -> Vec3<F64> { across(layout, degrees).cross(axle(layout)) }

// Returns the angle at which the panel gets the most light.
pub fn best_angle(layout: Layout, position: sun.Position) -> F64 {
  ray(position).dot(normal(layout, 90.0)).atan2(ray(position).dot(normal(layout, 0.0))).to_degrees()
}

// Returns the share of the next row's width that's in shadow. If the shadow falls short, this is
// negative. It finds where the ray through one row's axle meets the plane of the next row's panel.
pub fn shaded_share(layout: Layout, position: sun.Position, degrees: F64) -> F64 {
  downhill = across(layout, F64(layout.slope_across))
  next_axle = downhill * (layout.spacing / downhill.dot(right(layout)))
  facing = normal(layout, degrees)
  if ray(position).dot(facing).abs() < 1e-7 { return -1.0 }  // Edge on, it casts no shadow.

  hit = ray(position) * (next_axle.dot(facing) / ray(position).dot(facing))
  1.0 - (hit - next_axle).dot(across(layout, degrees)).abs() / layout.width
}

// A share that's nearer to 0 than this is a tie, which rounding may decide either way.
pub const tie = 1e-6
