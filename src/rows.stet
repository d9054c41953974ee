// The rows of panels, and the shadows that they cast on each other. The frame and its signs are
// those of Anderson and Mikofski's Slope-Aware Backtracking for Single-Axis Trackers (NREL, 2020).
import vectors { vec2 }
import extra/space
import ./optics
import ./sun

pub type Hundredths = Decimal(2)

// A rotation about the axle, in degrees from level. Looking along the row toward its azimuth, a
// positive angle lowers the right side. So if the azimuth is south, it faces the panel west.
pub type Angle = Hundredths where -90 <= it <= 90, "has to be from -90 to 90"

pub type Azimuth = F64 where 0.0 <= it <= 360.0, "has to be from 0 to 360"
pub type SlopeAlong = F64 where -90.0 < it < 90.0, "has to be above -90 and below 90"
pub type SlopeAcross = Hundredths where -90 < it < 90, "has to be above -90 and below 90"
pub type Length = F64 where 0.0 < it <= F64.max_value(), "has to be above 0"

pub data Layout {
  azimuth: Azimuth,           // where the axles point, clockwise from north
  slope_along: SlopeAlong,    // how steeply the axles fall toward the azimuth
  slope_across: SlopeAcross,  // the angle at which a panel is parallel to the ground
  spacing: Length,            // from axle to axle, measured level
  width: Length,
} where width < spacing

// The rows and the sun as they look from the end of an axle, which is all that shading depends on.
pub type CrossSection {
  // The rotation that true tracking would take, from -180 to 180 degrees.
  pub readonly sun_angle: F64,
  pub readonly ground: SlopeAcross,

  // A panel's width, over the distance from axle to axle along the ground.
  pub readonly coverage: Share,

  // How wide that distance looks from the sun. It's kept since a search would work it out often.
  ground_exposure: Share,
}
  claim identical(@ground_exposure, optics.seen_from(@sun_angle, @ground))

pub type Share = F64 where 0.0 <= it <= 1.0

pub fn Layout.cross_section(self, position: sun.Position) -> CrossSection {
  claim identical(result.sun_angle, optics.true_tracking(self, position))
  claim result.ground == @slope_across
  claim identical(result.coverage, optics.panel_width(self))

  @cross_section_at(@sun_angle(position))
}

// Returns the rotation that faces the sun, which is the same for all rows that are parallel.
// Returns none if the sun is straight along the axle.
fn Layout.sun_angle(self, position: sun.Position) -> F64? {
  // In the tracker's frame, y runs along the axle, x is to its right and z is a level panel's
  // normal. It's reached from east, north and up by turning clockwise, and then dipping the axle.
  tracker = space.Quat.from_euler(:zxy, -@azimuth.to_radians(), -@slope_along.to_radians(), 0.0)
  toward_sun = tracker.inverse().rotate(position.direction())

  // Such a sun sees every panel edge on, and only rounding errors are left to give it an angle.
  if toward_sun.x.abs() + toward_sun.z.abs() < 1e-12 { return none }
  space.angle_of(vec2(toward_sun.z, toward_sun.x)).to_degrees()
}

// A sun that has no angle is given the ground's, which means that nothing shades.
fn Layout.cross_section_at(self, found: F64?) -> CrossSection {
  sun_angle = found else F64(@slope_across)
  CrossSection {
    sun_angle,
    ground: @slope_across,
    coverage: @width / @spacing * foreshortening(F64(@slope_across)),
    ground_exposure: foreshortening(F64(@slope_across) - sun_angle),
  }
}

pub fn Layout.is_parallel_to(self, other: Layout) -> Bool {
  @azimuth.bits() == other.azimuth.bits() and @slope_along.bits() == other.slope_along.bits()
}

// Returns each layout's cross section, and only works out the sun's angle once.
pub fn cross_sections(layouts: [Layout], position: sun.Position) -> List<CrossSection> {
  proved require layouts.size > 0 and every layout in layouts { layout.is_parallel_to(layouts[0]) }
  claim result.size == layouts.size
  claim every i in 0..layouts.size {
    identical(result[i].sun_angle, optics.true_tracking(layouts[i], position))
      and result[i].ground == layouts[i].slope_across
      and identical(result[i].coverage, optics.panel_width(layouts[i]))
  }

  claim share_the_sun(result)

  sun_angle = layouts[0].sun_angle(position)
  sections = layouts.map(layout => layout.cross_section_at(sun_angle))
  prove every section in sections {
    if sun_angle is none { optics.seen_from(section.sun_angle, section.ground) == 1.0 }
  } by {
    faces_itself(section.ground)
  }

  sections
}

proof fn faces_itself(ground: SlopeAcross) { claim optics.seen_from(F64(ground), ground) == 1.0 }

pub spec fn CrossSection.is_shaded(self, angle: Angle) -> Bool {
  optics.overlaps(@coverage, @ground, @sun_angle, angle)
}

// They all face the sun at one angle, unless it's along the axles, and then none of them shades.
pub spec fn share_the_sun(sections: [CrossSection]) -> Bool {
  (every section in sections { identical(section.sun_angle, sections[0].sun_angle) })
    or every section in sections {
      not (section.coverage > optics.seen_from(section.sun_angle, section.ground))
    }
}

// An angle that clears a gap which another angle shades is clear wherever that other angle is.
pub proof fn narrower_suits_too(
  gap: CrossSection,
  other: CrossSection,
  wide: Angle,
  narrow: Angle,
) {
  require identical(gap.sun_angle, other.sun_angle)
  claim if gap.is_shaded(wide) and not gap.is_shaded(narrow) and other.is_shaded(narrow) {
    other.is_shaded(wide)
  }

  (more, less) = (optics.seen_from(gap.sun_angle, wide), optics.seen_from(gap.sun_angle, narrow))
  optics.product_keeps_order(gap.coverage, more, less, optics.seen_from(gap.sun_angle, gap.ground))
  optics.product_keeps_order(
    other.coverage,
    less,
    more,
    optics.seen_from(gap.sun_angle, other.ground),
  )
}

// Returns true if a panel at this angle casts its shadow on the next row. That's when the band of
// light that it blocks is wider than the band between two axles.
pub fn CrossSection.shades(self, angle: Angle) -> Bool {
  claim result == optics.overlaps(@coverage, @ground, @sun_angle, angle)

  // Panels that are parallel to the ground never shade each other.
  claim if angle == @ground { not result }

  // No angle casts a wider shadow than true tracking does.
  claim if result { @true_tracking_shades() }

  proof product_is_no_larger(@coverage, @exposure(angle))
  @coverage * @exposure(angle) > @ground_exposure
}

// Returns true if a panel that faced the sun squarely would shade the next row.
pub fn CrossSection.true_tracking_shades(self) -> Bool { @coverage > @ground_exposure }

// Returns how wide a strip at this angle looks from the sun, as a share of its real width.
fn CrossSection.exposure(self, angle: Angle) -> Share { foreshortening(F64(angle) - @sun_angle) }

fn foreshortening(degrees: F64) -> Share { degrees.to_radians().cos().abs() }

proof fn product_is_no_larger(a: Share, b: Share) { claim a * b <= a and a * b <= b }
