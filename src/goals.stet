// What the claims mean by a row's goal, and by backing away from it. The program never runs this.
// Like optics.stet, it calls none of the code that it judges, however alike the two look.
import ./optics
import ./rows { Angle, Hundredths, Layout }
import ./stops { Stops }
import ./sun

// This angle, or the nearer stop if it's out of reach. A tie goes to the stop on the angle's side.
pub spec fn held_within(stops: Stops, angle: Hundredths) -> Angle {
  if stops.low <= angle <= stops.high { return angle }

  (to_low, to_high) = (turn_between(angle, stops.low), turn_between(angle, stops.high))
  if to_low < to_high or (to_low == to_high and angle < stops.low) { stops.low } else { stops.high }
}

// The goal: true tracking, to the nearest hundredth of a degree and as far as the stops allow.
pub spec fn nearest_to_true_tracking(
  layout: Layout,
  stops: Stops,
  position: sun.Position,
) -> Angle {
  held_within(stops, rounded_true_tracking(layout, position))
}

spec fn rounded_true_tracking(layout: Layout, position: sun.Position) -> Hundredths {
  // The code panics if the angle isn't finite.
  Hundredths.from_float(optics.true_tracking(layout, position), :half_even) else 0
}

// Whether no angle that the drive can reach is a smaller turn from true tracking than this one.
pub spec fn is_nearest_the_sun(
  layout: Layout,
  stops: Stops,
  position: sun.Position,
  angle: Angle,
) -> Bool {
  best = rounded_true_tracking(layout, position)
  every other: Angle {
    if stops.low <= other <= stops.high { turn_between(angle, best) <= turn_between(other, best) }
  }
}

// How far apart two angles are, by the shorter way round.
spec fn turn_between(one: Hundredths, other: Hundredths) -> Hundredths {
  one_way = if one < other { other - one } else { one - other }
  if one_way <= 180 { one_way } else { 360 - one_way }
}

// The angle that's a hundredth of a degree nearer to the goal.
pub spec fn toward(goal: Angle, angle: Angle) -> Angle {
  if angle < goal { angle + 0.01 } else if angle > goal { angle - 0.01 } else { angle }
}

// Whether the angle is on the way from the goal to this gap's slope, and no further than it needs.
pub spec fn backs_away_for(gap: Layout, position: sun.Position, goal: Angle, angle: Angle) -> Bool {
  min(goal, gap.slope_across) <= angle <= max(goal, gap.slope_across)
    and optics.shades(gap, position, toward(goal, angle))
}
