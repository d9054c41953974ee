import random
import ./fixtures { east, flat, stops_at_60, summary, west }
import ./random_farms
import ./ray_checks
import ./rows { Hundredths }

fn on_gaps(gaps: List<Layout>, position: sun.Position) -> Text {
  summary(usual_in_survey(Drive { name: "A", stops: stops_at_60, gaps }, position))
}

test "a drive backs away as far as its tightest gap needs, wherever that gap is" {
  (wide, falling) = (Layout { ..flat, spacing: 40.0 }, Layout { ..flat, slope_across: 5 })
  expect on_gaps([wide], west(14)) == "60.00 tracking pinned"
  expect on_gaps([flat, falling, wide], west(14)) == "14.93 backtracking free"
  expect on_gaps([wide, falling, flat], west(14)) == "14.93 backtracking free"
  expect on_gaps([flat, falling], east(15))
    == summary(usual_on_even_ground(falling, stops_at_60, east(15)))
  expect on_gaps([flat, falling], east(-1)) == "0.00 stowed free"
}

test "a drive whose sun grazes one gap lies parallel to that one" {
  gaps = [Layout { ..flat, slope_across: 20 }, Layout { ..flat, slope_across: 7.13, width: 3.999 }]
  expect on_gaps(gaps + [flat], east(7.13)) == "7.13 backtracking free"
}

test "with the sun straight along the axles, a drive lies parallel to its leftmost gap" {
  left = Layout { ..flat, slope_along: -20.0, slope_across: 3, width: 3.999 }
  right = Layout { ..left, slope_across: -40 }
  position = sun.Position { azimuth: 180, elevation: 20 }
  expect on_gaps([left, right], position) == "3.00 tracking free"
  expect on_gaps([right, left], position) == "-40.00 tracking free"
}

test "traced rays confirm that a drive suits all its gaps, and no nearer angle does" (seed: Int) {
  var rng = random.new(seed)
  for attempt in 0..20 {
    motor = random_farms.random_drive(edit rng)
    position = random_farms.random_daytime_sun(edit rng)
    stride: rows.Hundredths = if attempt == 0 { 0.05 } else { 1 }
    ray_checks.check_drive(motor, position, usual_in_survey(motor, position), stride)
  }
}
