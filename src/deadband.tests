import random
import ./fixtures { east, flat, stops_at_60, summary, west }
import ./random_farms
import ./ray_checks

fn on_flat(position: sun.Position, previous: Angle?, deadband: Deadband) -> Text {
  summary(on_even_ground(flat, stops_at_60, position, previous, deadband))
}

test "a drive waits until its usual angle is the whole deadband away, on either side" {
  expect on_flat(east(45), -49.99, 5) == "-49.99 tracking free"
  expect on_flat(east(45), -50, 5) == "-45.00 tracking free"
  expect on_flat(east(45), -40.01, 5) == "-40.01 tracking free"
  expect on_flat(east(45), -40, 5) == "-45.00 tracking free"
  expect on_flat(east(45), -45.01, each(0, 0.01)) == "-45.00 tracking free"
}

test "a drive takes its usual angle on the first line, and to stow" {
  expect on_flat(east(45), none, 90) == "-45.00 tracking free"
  expect on_flat(west(-0.001), 0.01, 90) == "0.00 stowed free"
}

test "a drive is pinned or free by the angle where it waits" {
  expect on_flat(west(30), 59.99, 5) == "59.99 tracking free"
  expect on_flat(east(32), -60, 5) == "-60.00 tracking pinned"
}

test "a backtracking drive waits on the clear side of its usual angle, and not on the other" {
  expect on_flat(west(14), 14.92, 5) == "14.92 backtracking free"
  expect on_flat(west(14), 14.94, 5) == "9.94 backtracking free"
}

test "a drive only carries on past its usual angle if shade is all that moves it" {
  expect on_flat(west(14), 19.92, 5) == "9.94 backtracking free"
  expect on_flat(west(14), each(14.93, 19.93), 5) == "14.93 backtracking free"
  expect on_flat(west(14), 14.94, 0.01) == "14.93 backtracking free"
  expect on_flat(west(14), 14.94, 0.02) == "14.92 backtracking free"
}

test "a drive carries on no further than the ground's slope, or a stop" {
  expect on_flat(west(14), 15, 90) == "0.00 backtracking free"
  expect on_flat(east(14), -15, 90) == "0.00 backtracking free"
  expect summary(on_even_ground(flat, Stops { low: 12, high: 60 }, west(14), 15, 5))
    == "12.00 backtracking pinned"
}

test "a drive takes its usual angle if carrying on would take it back into shade" {
  expect on_flat(west(14), -50, 70) == "14.93 backtracking free"  // At -50, its back is lit.
}

test "a drive doesn't wait on a stop where it would shade" {
  expect on_flat(west(29), 60, 20) == "26.85 backtracking free"  // 61 - acos(2 sin 29) - 19.99
}

test "a drive leaves the stowed angle at sunrise if that would shade" {
  layout = Layout { ..flat, slope_across: 5 }
  expect summary(on_even_ground(layout, stops_at_60, east(5), 0, 20)) == "5.00 backtracking free"
}

test "a drive that can't get clear goes to its stop, however near it is" {
  (layout, stops) = (Layout { ..flat, slope_across: 20 }, Stops { low: -10, high: 10 })
  previous: Angle = each(-10, 9.99, 10)
  expect summary(on_even_ground(layout, stops, east(20), previous, 90))
    == "10.00 backtracking shading"
}

test "a surveyed drive only waits if that suits all its gaps" {
  (wide, falling) = (Layout { ..flat, spacing: 40.0 }, Layout { ..flat, slope_across: 5 })
  loose = Drive { name: "A", stops: stops_at_60, gaps: [wide, falling] }
  tight = Drive { ..loose, gaps: [wide, flat, falling] }
  expect summary(in_survey(loose, west(14), 20, 30)) == "20.00 backtracking free"
  expect summary(in_survey(tight, west(14), 20, 30)) == "5.00 backtracking free"
}

test "only the slopes from its usual angle onward end a surveyed drive's move" {
  (slope, end): (rows.SlopeAcross, Str) =
    each((14.94, "0.00"), (14.93, "14.93"), (14.92, "14.92"), (-1, "0.00"))
  wide = Layout { ..flat, spacing: 400.0, slope_across: slope }
  gaps: List<Layout> = if each(true, false) { [wide, flat] } else { [flat, wide] }
  motor = Drive { name: "A", stops: stops_at_60, gaps }
  expect summary(in_survey(motor, west(14), 20, 30)) == "{end} backtracking free"
}

test "from any angle near its usual one, a drive does as traced rays say it should" (seed: Int) {
  var rng = random.new(seed)
  motor = random_farms.random_drive(edit rng)
  Drive { gaps, stops, .. } = motor
  for _ in 0..20 {
    position = random_farms.random_daytime_sun(edit rng)
    usual = usual_in_survey(motor, position)
    deadband = Hundredths.units(rng.between(0, if rng.chance(0.5) { 500 } else { 9000 }))
    near = usual.angle + Hundredths.units(rng.between(-deadband.units, deadband.units))
    previous = near.clamp(stops.low, stops.high)
    chosen = in_survey(motor, position, previous, deadband)
    ray_checks.check_deadband(gaps, stops, position, usual, previous, deadband, chosen.angle)
  }
}
