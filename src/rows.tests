import ./fixtures { flat }
import ./random_farms { Farm, daytime_suns }
import ./ray_model { best_angle, shaded_share, tie }

fn view(layout: Layout, azimuth: sun.Degrees, elevation: sun.Degrees) -> CrossSection {
  layout.cross_section(sun.Position { azimuth, elevation })
}

test "rows that point south turn east by negative angles, and rows that point north by positive" {
  expect view(flat, 90, 30).sun_angle.is_near(-60.0, 1e-9)
  expect view(flat, 270, 45).sun_angle.is_near(45.0, 1e-9)
  expect view(flat, 180, 20).sun_angle.is_near(0.0, 1e-9)
  expect view(Layout { ..flat, azimuth: 0.0 }, 90, 30).sun_angle.is_near(60.0, 1e-9)
}

test "a low sun in the north is behind rows that fall to the south" {
  expect view(Layout { ..flat, slope_along: 20.0 }, 0, 10).sun_angle.abs().is_near(180.0, 1e-9)
}

test "at half coverage on flat ground, true tracking shades once the sun is under 30 degrees" {
  expect view(flat, 90, 29.999).true_tracking_shades()
  expect not view(flat, 90, 30.001).true_tracking_shades()
}

test "ground that falls to the west lengthens morning shadows and shortens evening ones" {
  sloped = Layout { ..flat, slope_across: 10 }
  expect view(sloped, 90, 35).true_tracking_shades()
  expect not view(sloped, 270, 25).true_tracking_shades()
}

test "agrees with a traced ray about what's shaded" (farm: Farm, angle: Angle) {
  layout = farm.layout()
  for position in daytime_suns() {
    section = layout.cross_section(position)
    best = best_angle(layout, position)
    expect (section.sun_angle - best).to_radians().cos().is_near(1.0, 1e-12)

    share = shaded_share(layout, position, F64(angle))
    if share.abs() > tie { expect section.shades(angle) == (share > 0.0) }

    tracking_share = shaded_share(layout, position, best)
    if tracking_share.abs() > tie {
      expect section.true_tracking_shades() == (tracking_share > 0.0)
    }
  }
}

test "the model of two angles agrees with the model of one" (farm: Farm, angle: Angle) {
  for position in daytime_suns() {
    share = shaded_share(farm.layout(), position, F64(angle))
    overlap = ray_model.overlap(farm.layout(), position, F64(angle), F64(angle))
    if share.abs() > tie { expect (overlap > 0.0) == (share > 0.0) }
  }
}
