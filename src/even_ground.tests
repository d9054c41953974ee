import random
import ./commands { Mark }
import ./fixtures { east, flat, stops_at_60, summary, west }
import ./random_farms { Farm, daytime_suns }
import ./ray_checks
import ./ray_model { best_angle, shaded_share, tie, turn_from }
import ./rows { Hundredths }

fn on_layout(layout: Layout, stops: Stops, position: sun.Position) -> Text {
  summary(usual_on_even_ground(layout, stops, position))
}

test "a morning on flat ground" {
  expect on_layout(flat, stops_at_60, east(-0.001)) == "0.00 stowed free"
  expect on_layout(flat, stops_at_60, east(0)) == "0.00 backtracking free"

  // 75 - acos(2 sin 15)
  expect on_layout(flat, stops_at_60, east(15)) == "-16.17 backtracking free"
  expect on_layout(flat, stops_at_60, east(45)) == "-45.00 tracking free"
  expect on_layout(flat, stops_at_60, east(90)) == "0.00 tracking free"
}

test "backtracking rounds away from the shadow" {
  // By NREL's formula, the shadow reaches the next row at 14.9367 degrees and at 21.3065.
  expect on_layout(flat, stops_at_60, west(14)) == "14.93 backtracking free"
  expect on_layout(Layout { ..flat, slope_across: 5 }, stops_at_60, west(10))
    == "21.30 backtracking free"
}

test "the mark goes by true tracking, even while the drive is on a stop" {
  narrow = Stops { low: -30, high: 45 }
  expect on_layout(flat, narrow, east(40)) == "-30.00 tracking pinned"
  expect on_layout(flat, narrow, west(40)) == "45.00 tracking pinned"
  expect on_layout(flat, narrow, east(28)) == "-30.00 backtracking pinned"
}

test "when the sun grazes the slope, the panels lie parallel to it" {
  layout = Layout { ..flat, slope_across: 7.13, width: 3.999 }
  expect on_layout(layout, stops_at_60, east(7.13)) == "7.13 backtracking free"
}

test "a shadow that just touches the next row doesn't shade it" {
  wide = Stops { low: -90, high: 90 }
  expect on_layout(flat, wide, east(30)) == "-60.00 tracking free"
  expect on_layout(flat, wide, west(30)) == "60.00 tracking free"
}

test "a sun that's straight along the axle shades nothing, so it isn't backtracking" {
  azimuth: sun.Degrees = each(0, 37, 90, 180, 270)
  elevation: sun.Degrees = each(0, 10, 20, 33)
  position = sun.Position { azimuth, elevation }
  uphill = Layout { ..flat, azimuth: F64(azimuth), slope_along: -F64(elevation), slope_across: 3 }
  downhill = Layout { ..uphill, azimuth: F64((azimuth + 180) % 360), slope_along: F64(elevation) }
  expect on_layout(uphill, stops_at_60, position) == "3.00 tracking free"
  expect on_layout(downhill, stops_at_60, position) == "3.00 tracking free"
}

test "a drive that can't turn parallel to the ground is pinned, and says that it shades" {
  layout = Layout { ..flat, slope_across: 20 }
  expect on_layout(layout, Stops { low: -10, high: 10 }, east(20)) == "10.00 backtracking shading"
}

test "a row that can't turn parallel to the ground doesn't swing past the sun to get clear" {
  layout = Layout { ..flat, slope_across: 20, width: 3.98 }
  stops = Stops { low: -60, high: 10 }
  expect on_layout(layout, stops, east(70)) == "10.00 backtracking shading"
  expect shaded_share(layout, east(70), -60.0) < 0.0
}

test "a sun that's behind the panels is followed to the nearer stop, whichever way round" {
  // The rows climb toward a low sun. True tracking is -175.61 degrees, and then 175.61.
  uphill = Layout { ..flat, slope_along: -15.0 }
  before_noon = sun.Position { azimuth: 179, elevation: 1.87 }
  after_noon = sun.Position { azimuth: 181, elevation: 1.87 }
  expect on_layout(uphill, Stops { low: -45, high: 60 }, before_noon) == "60.00 tracking pinned"
  expect on_layout(uphill, Stops { low: -60, high: 45 }, after_noon) == "-60.00 tracking pinned"
  expect on_layout(uphill, stops_at_60, before_noon) == "-60.00 tracking pinned"
  expect on_layout(uphill, stops_at_60, after_noon) == "60.00 tracking pinned"
}

test "a sun that's straight behind the panels is as much at -180 degrees as at 180" {
  layout = Layout { azimuth: 161.0, slope_along: -20.3, slope_across: 0, spacing: 5.0, width: 0.05 }
  position = sun.Position { azimuth: 161, elevation: 20.285 }
  expect on_layout(layout, Stops { low: 0, high: 0.01 }, position) == "0.01 tracking pinned"
  expect on_layout(layout, Stops { low: -0.01, high: 0 }, position) == "-0.01 tracking pinned"
}

test "a row doesn't shade from one stop while the other is both clear and nearer the sun" {
  layout = Layout { ..flat, slope_along: -30.0, width: 3.96 }
  position = sun.Position { azimuth: 171, elevation: 10 }
  expect shaded_share(layout, position, 20.0) > 0.0 and shaded_share(layout, position, 60.0) < 0.0
  expect on_layout(layout, Stops { low: 20, high: 60 }, position) == "60.00 backtracking pinned"
}

test "a drive that can't get level stows on the nearest stop" {
  expect on_layout(flat, Stops { low: 5, high: 60 }, east(-20)) == "5.00 stowed pinned"
  expect on_layout(flat, Stops { low: -60, high: -5 }, east(-20)) == "-5.00 stowed pinned"
}

test "traced rays confirm the mark, the shadow, and that no nearer angle is clear" (
  farm: Farm,
  one_stop: Angle,
  other_stop: Angle,
  has_stops_at_60: Bool,
) {
  layout = farm.layout()
  stops = if has_stops_at_60 {
    stops_at_60
  } else {
    Stops { low: min(one_stop, other_stop), high: max(one_stop, other_stop) }
  }

  for position in daytime_suns() {
    chosen = usual_on_even_ground(layout, stops, position)
    angle = F64(chosen.angle)
    share = shaded_share(layout, position, angle)
    if chosen.state == :shading {
      expect share > -tie and (chosen.angle == stops.low or chosen.angle == stops.high)
    } else {
      expect share < tie
    }

    best = best_angle(layout, position)
    tracking_share = shaded_share(layout, position, best)
    if tracking_share.abs() > tie {
      expect chosen.mark == if tracking_share > 0.0 { Mark.backtracking } else { Mark.tracking }
    }

    (low, high) = (F64(stops.low), F64(stops.high))
    (from_low, from_high) = (turn_from(best, low).abs(), turn_from(best, high).abs())
    goal = if low <= best <= high { best } else if from_low < from_high { low } else { high }
    if angle.is_near(goal, 0.005 + 1e-9) { continue }

    // A sun that's behind the panels, and midway between the stops, may be followed to either.
    is_midway_behind = from_low > 90.0 and from_low.is_near(from_high, 0.01 + 1e-9)
    if is_midway_behind and chosen.state != :free { continue }

    expect chosen.mark == :backtracking
    next = angle + 0.01 * (goal - angle).sign()
    for part in 0..=10 {
      expect shaded_share(layout, position, next + (goal - next) * F64(part) / 10.0) > -tie
    }
  }
}

test "no angle that the drive can be given is both clear and nearer the sun" (seed: Int) {
  var rng = random.new(seed)
  for attempt in 0..40 {
    layout = random_farms.random_layout(edit rng)
    stops = random_farms.random_stops(edit rng)
    position = random_farms.random_daytime_sun(edit rng)
    stride: rows.Hundredths = if attempt == 0 { 0.01 } else { 1 }
    ray_checks.check_command(
      layout,
      stops,
      position,
      usual_on_even_ground(layout, stops, position),
      stride,
    )
  }
}

test "any layout that the options allow gets a command, at any place and time" (
  layout: Layout,
  stops: Stops,
  site: sun.Site,
  at: Moment,
) {
  for hour in 0..24 {
    expect stops.low
      <= usual_on_even_ground(layout, stops, sun.position(site, at + 1h * hour)).angle
      <= stops.high
  }
}
