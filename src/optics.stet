// What the claims mean by true tracking and by shade, in terms of the layout and the sun that the
// table prints. The program never runs this. It's kept apart from the code in rows.stet, and calls
// none of it, so that a slip there breaks a proof and doesn't just change what's claimed.
import vectors { vec2, vec3 }
import extra/space
import ./rows { Angle, Hundredths, Layout }
import ./sun { Position }

// The rotation that faces the sun most squarely, from -180 to 180 degrees. If the sun is
// straight along the axle then none is better than another, and it's parallel to the ground.
pub spec fn true_tracking(layout: Layout, position: Position) -> F64 {
  bearing = space.direction_from_degrees(F64(position.azimuth))
  height = space.direction_from_degrees(F64(position.elevation))
  east_north_up = vec3(height.x * bearing.y, height.x * bearing.x, height.y)

  axle =
    space.Quat.from_euler(:zxy, -layout.azimuth.to_radians(), -layout.slope_along.to_radians(), 0.0)
  right_along_up = axle.inverse().rotate(east_north_up)
  if right_along_up.x.abs() + right_along_up.z.abs() < 1e-12 { return F64(layout.slope_across) }

  space.angle_of(vec2(right_along_up.z, right_along_up.x)).to_degrees()
}

// Whether a panel at this angle blocks more light than falls between two axles.
pub spec fn shades(layout: Layout, position: Position, angle: Angle) -> Bool {
  overlaps(panel_width(layout), layout.slope_across, true_tracking(layout, position), angle)
}

// The same, for neighbours that each have their own angle. Half of each panel reaches into the gap,
// so they shade if one blocks more than its share of the light, by more than the other leaves.
pub spec fn shades_at_two_angles(
  layout: Layout,
  position: Position,
  one: Angle,
  other: Angle,
) -> Bool {
  between_axles = light(layout, position, layout.slope_across)
  panel_width(layout) * light(layout, position, one) - between_axles
    > between_axles - panel_width(layout) * light(layout, position, other)
}

// The same, for a panel that shows the sun its whole width.
pub spec fn true_tracking_shades(layout: Layout, position: Position) -> Bool {
  panel_width(layout) > seen_from(true_tracking(layout, position), layout.slope_across)
}

// How much of a panel at this angle the sun sees, as a share of what true tracking would show it.
// That's of either side, since the back casts a shadow too.
pub spec fn light(layout: Layout, position: Position, angle: Angle) -> F64 {
  seen_from(true_tracking(layout, position), angle)
}

// If one angle shades, so does each that catches as much light.
pub proof fn more_light_shades_too(layout: Layout, position: Position, angle: Angle, other: Angle) {
  require 0.0 <= panel_width(layout) <= 1.0
  claim if shades(layout, position, angle)
      and light(layout, position, other) >= light(layout, position, angle) {
    shades(layout, position, other)
  }

  sun_angle = true_tracking(layout, position)
  product_keeps_order(
    panel_width(layout),
    seen_from(sun_angle, angle),
    seen_from(sun_angle, other),
    seen_from(sun_angle, layout.slope_across),
  )
}

pub proof fn clear_angles_can_be_mixed(
  layout: Layout,
  position: Position,
  one: Angle,
  other: Angle,
) {
  require not shades(layout, position, one) and not shades(layout, position, other)
  claim not shades_at_two_angles(layout, position, one, other)

  neither_is_over(
    panel_width(layout) * light(layout, position, one),
    panel_width(layout) * light(layout, position, other),
    light(layout, position, layout.slope_across),
  )
}

proof fn neither_is_over(one: F64, other: F64, limit: F64) {
  claim if not (one > limit) and not (other > limit) { not (one - limit > limit - other) }
}

// Rounding can't put two products in the wrong order.
pub proof fn product_keeps_order(share: F64, less: F64, more: F64, limit: F64) {
  require 0.0 <= share <= 1.0
  claim if less <= more and share * less > limit and limit >= 0.0 { share * more > limit }
}

// A panel's width, if the distance from axle to axle along the ground is 1.
pub spec fn panel_width(layout: Layout) -> F64 {
  layout.width / layout.spacing * F64(layout.slope_across).to_radians().cos().abs()
}

// Whether panels of that width overlap, as the sun sees them.
pub spec fn overlaps(width: F64, ground: Angle, sun_angle: F64, angle: Angle) -> Bool {
  width * seen_from(sun_angle, angle) > seen_from(sun_angle, ground)
}

// How wide a strip of width 1 at this angle looks from the sun.
pub spec fn seen_from(sun_angle: F64, angle: Angle) -> F64 {
  (F64(angle) - sun_angle).to_radians().cos().abs()
}
