// Checks the program's commands against the rules, with shade as the ray model finds it.
import ./commands { Command }
import ./drive { Drive }
import ./ray_model { best_angle, shaded_share, tie, turn_from }
import ./rows { Hundredths, Layout }
import ./stops { Stops }
import ./sun

// Checks a usual command on even ground against every rule. `stride` is for check_none_nearer.
pub fn check_command(
  layout: Layout,
  stops: Stops,
  position: sun.Position,
  chosen: Command,
  stride: Hundredths,
) {
  expect stops.low <= chosen.angle <= stops.high
  expect (chosen.state != :free) == (chosen.angle == stops.low or chosen.angle == stops.high)
  expect (chosen.mark == :stowed) == (position.elevation < 0)
  if chosen.mark == :stowed {
    expect chosen.state != :shading
    expect chosen.angle == max(stops.low, min(stops.high, 0))
    return
  }

  best = best_angle(layout, position)
  tracking_share = shaded_share(layout, position, best)
  if tracking_share.abs() > tie {
    expect (chosen.mark == :backtracking) == (tracking_share > 0.0)
  }

  share = shaded_share(layout, position, F64(chosen.angle))
  if share.abs() > tie { expect (chosen.state == :shading) == (share > 0.0) }

  // A row that shades is on the stop that keeps it from lying parallel to the ground.
  if chosen.state == :shading {
    expect (chosen.angle == stops.low and layout.slope_across < stops.low)
      or (chosen.angle == stops.high and layout.slope_across > stops.high)
  }

  check_none_nearer([layout], stops, position, chosen, stride)
}

// Checks a surveyed drive's usual command against every rule.
pub fn check_drive(drive: Drive, position: sun.Position, chosen: Command, stride: Hundredths) {
  Drive { stops, gaps, .. } = drive
  if position.elevation < 0 {
    return check_command(gaps[0], stops, position, chosen, stride)
  }

  is_on_stop = chosen.angle == stops.low or chosen.angle == stops.high
  expect stops.low <= chosen.angle <= stops.high and chosen.mark != :stowed
  expect chosen.state.name == if is_on_stop { "pinned" } else { "free" }
  expect worst_share(gaps, position, F64(chosen.angle)) < tie

  best = best_angle(gaps[0], position)
  tracking_share = worst_share(gaps, position, best)
  if tracking_share.abs() > tie {
    expect (chosen.mark == :backtracking) == (tracking_share > 0.0)
  }

  // It has backed away toward the ground of a gap that true tracking would shade.
  turn = turn_from(best, F64(chosen.angle))
  if turn.abs() > 0.01 and not is_on_stop {
    expect gaps.any(gap => {
      shaded_share(gap, position, best) > -tie and turn * (F64(gap.slope_across) - best) > 0.0
    })
  }

  check_none_nearer(gaps, stops, position, chosen, stride)
}

// Checks that each angle that's nearer the sun than the chosen one would shade in some gap. It
// tries the two beside that one, and those `stride` apart from one stop to the other.
fn check_none_nearer(
  gaps: [Layout],
  stops: Stops,
  position: sun.Position,
  chosen: Command,
  stride: Hundredths,
) {
  best = best_angle(gaps[0], position)
  turn = turn_from(best, F64(chosen.angle))
  var others: List<Int> = [chosen.angle.units - 1, chosen.angle.units + 1, stops.high.units]
  for units in stops.low.units..stops.high.units by stride.units { others.push(units) }
  for units in others {
    if not (stops.low.units <= units <= stops.high.units) { continue }

    other = F64(units) / 100.0
    other_turn = turn_from(best, other)
    is_past_the_sun = other_turn * turn < 0.0
    is_behind_both = min(turn.abs(), other_turn.abs()) > 90.0
    if is_past_the_sun and chosen.state == :shading and not is_behind_both { continue }

    // The shadow clears just as far past the sun, where rounding may gain under a hundredth. It
    // may gain that too for a sun that's behind the panels, and midway between the stops.
    may_tie = is_past_the_sun and (chosen.mark == :backtracking or is_behind_both)
    slack = if may_tie { 0.01 } else { 0.0 }
    if other_turn.abs() < turn.abs() - slack - 1e-9 {
      expect worst_share(gaps, position, other) > -tie
    }
  }
}

// Returns the share that's in shadow in the worst of these gaps, with all rows at one angle.
fn worst_share(gaps: [Layout], position: sun.Position, degrees: F64) -> F64 {
  gaps.map(gap => shaded_share(gap, position, degrees)).max() else panic("a drive has a gap")
}

// Checks an angle that was printed with a deadband, given the command that was printed without one.
// `previous` is the angle on the line before, if there is one.
pub fn check_deadband(
  gaps: [Layout],
  stops: Stops,
  position: sun.Position,
  usual: Command,
  previous: Hundredths?,
  deadband: Hundredths,
  printed: Hundredths,
) {
  if previous is some(previous_angle)
      and usual.mark != :stowed
      and (usual.angle - previous_angle).abs() < deadband {
    if previous_angle == usual.angle {
      expect printed == previous_angle
      return
    }

    share = worst_share(gaps, position, F64(previous_angle))
    if printed == previous_angle {
      expect share < tie
      return
    }

    expect share > -tie
    end = walk_on(
      gaps,
      stops,
      usual.angle,
      if previous_angle < usual.angle { 0.01 } else { -0.01 },
      deadband,
    )
    end_share = worst_share(gaps, position, F64(end))
    expect (printed == end and end_share < tie) or (printed == usual.angle and end_share > -tie)
  } else {
    expect printed == usual.angle
  }
}

// Turns a drive on from its usual angle, a hundredth at a time, and returns where it has to end.
fn walk_on(
  gaps: [Layout],
  stops: Stops,
  usual: Hundredths,
  step: Hundredths,
  deadband: Hundredths,
) -> Hundredths {
  var angle = usual
  while (angle + step - usual).abs() < deadband
      and stops.low <= angle + step <= stops.high
      and not gaps.any(gap => gap.slope_across == angle) {
    angle += step
  }

  angle
}
