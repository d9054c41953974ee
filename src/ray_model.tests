// A plain model of shading, for tests. It stands the panels on the ground in three dimensions and
// follows a ray of light, and it shares no geometry with the program.
import vectors { Vec3, vec3 }
import ./rows { Layout }
import ./sun

fn pointing(azimuth: F64, elevation: F64) -> Vec3<F64> {
  bearing = azimuth.to_radians()
  height = elevation.to_radians()
  vec3(height.cos() * bearing.sin(), height.cos() * bearing.cos(), height.sin())
}

fn ray(position: sun.Position) -> Vec3<F64> {
  pointing(F64(position.azimuth), F64(position.elevation))
}

fn axle(layout: Layout) -> Vec3<F64> { pointing(layout.azimuth, -layout.slope_along) }
fn right(layout: Layout) -> Vec3<F64> { pointing(layout.azimuth + 90.0, 0.0) }

// Returns the direction from the axle to the right edge of a panel that's turned by `degrees`.
fn across(layout: Layout, degrees: F64) -> Vec3<F64> {
  down = axle(layout).cross(right(layout))
  right(layout) * degrees.to_radians().cos() + down * degrees.to_radians().sin()
}

fn normal(layout: Layout, degrees: F64) -> Vec3<F64> { across(layout, degrees).cross(axle(layout)) }

// Returns the angle at which the panel gets the most light.
pub fn best_angle(layout: Layout, position: sun.Position) -> F64 {
  ray(position).dot(normal(layout, 90.0)).atan2(ray(position).dot(normal(layout, 0.0))).to_degrees()
}

// Returns how far this angle is from the best one, by the shorter way round. Its sign is the side.
pub fn turn_from(best: F64, degrees: F64) -> F64 {
  (degrees - best + 180.0).floor_mod(360.0) - 180.0
}

// Returns the share of the next row's width that's in shadow. If the shadow falls short, this is
// negative. It finds where the ray through one row's axle meets the plane of the next row's panel.
pub fn shaded_share(layout: Layout, position: sun.Position, degrees: F64) -> F64 {
  downhill = across(layout, F64(layout.slope_across))
  next_axle = downhill * (layout.spacing / downhill.dot(right(layout)))
  facing = normal(layout, degrees)
  if ray(position).dot(facing).abs() < 1e-7 { return -1.0 }  // Edge on, it casts no shadow.

  hit = ray(position) * (next_axle.dot(facing) / ray(position).dot(facing))
  1.0 - (hit - next_axle).dot(across(layout, degrees)).abs() / layout.width
}

// A share that's nearer to 0 than this is a tie, which rounding may decide either way.
pub const tie = 1e-6

// Returns the angle at which a panel points at the next axle, which is this much lower.
pub fn ground_angle(layout: Layout, fall: F64) -> F64 {
  next_axle = right(layout) * layout.spacing - vec3(0.0, 0.0, fall)
  next_axle.dot(across(layout, 90.0)).atan2(next_axle.dot(across(layout, 0.0))).to_degrees()
}

// Returns the share of the right row's width that the sun sees in line with the left row, when each
// has its own angle. It follows the rays through the left panel's edges to the right one's plane.
pub fn overlap(layout: Layout, position: sun.Position, on_left: F64, on_right: F64) -> F64 {
  downhill = across(layout, F64(layout.slope_across))
  next_axle = downhill * (layout.spacing / downhill.dot(right(layout)))
  facing = normal(layout, on_right)
  if ray(position).dot(facing).abs() < 1e-7 { return -1.0 }  // Edge on, it has no width.

  [one, other] = [-0.5, 0.5].map(side => {
    edge = across(layout, on_left) * (side * layout.width) - next_axle
    hit = edge - ray(position) * (edge.dot(facing) / ray(position).dot(facing))
    hit.dot(across(layout, on_right)) / layout.width
  }) else panic("a panel has two edges")

  min(max(one, other), 0.5) - max(min(one, other), -0.5)
}
