// Spares a drive's motor. A drive that's near its usual angle, the one that it gets without a
// deadband, waits where it is. If it would shade there, it carries on past its usual angle.
import ./commands { Command, State, state_without_shade }
import ./drive { Drive, usual_in_survey }
import ./even_ground { usual_on_even_ground }
import ./optics
import ./rows { Angle, Hundredths, Layout }
import ./stops { Stops, is_on_stop, is_within }
import ./sun

pub type Deadband = Hundredths where 0 <= it <= 90, "has to be from 0 to 90"

// Here and below, `previous` is the angle on the line before, or none on the first line.
pub fn on_even_ground(
  layout: Layout,
  stops: Stops,
  position: sun.Position,
  previous: Angle?,
  deadband: Deadband,
) -> Command {
  proved require is_within(stops, previous)
  spec usual = usual_on_even_ground(layout, stops, position)
  spec is_shading = position.elevation >= 0 and optics.shades(layout, position, result.angle)

  claim follows_the_rule([layout], stops, position, usual, previous, deadband, result)
  claim stays_near(usual, deadband, result)
  claim spares_the_motor([layout], stops, position, previous, deadband, result.angle)
  claim stops.low <= result.angle <= stops.high

  // Neither waiting nor carrying on adds shade: a row only shades on a stop, at its usual angle.
  claim if is_shading { is_on_stop(stops, result.angle) and result == usual }
  claim (result.state == :shading) == is_shading
  claim (result.state == :free) == not is_on_stop(stops, result.angle)

  apply_deadband(
    [layout],
    stops,
    position,
    usual_on_even_ground(layout, stops, position),
    previous,
    deadband,
  )
}

pub fn in_survey(
  motor: Drive,
  position: sun.Position,
  previous: Angle?,
  deadband: Deadband,
) -> Command {
  proved require is_within(motor.stops, previous)
  spec usual = usual_in_survey(motor, position)
  spec are_alike = every gap in motor.gaps { identical(gap, motor.gaps[0]) }

  claim follows_the_rule(motor.gaps, motor.stops, position, usual, previous, deadband, result)
  claim stays_near(usual, deadband, result)
  claim spares_the_motor(motor.gaps, motor.stops, position, previous, deadband, result.angle)
  claim motor.stops.low <= result.angle <= motor.stops.high
  claim if position.elevation >= 0 { is_clear(motor.gaps, position, result.angle) }
  claim result.state
    == if is_on_stop(motor.stops, result.angle) { State.pinned } else { State.free }

  // If its gaps are all alike, it waits, moves and carries on as it would on even ground.
  claim if are_alike
      and on_even_ground(motor.gaps[0], motor.stops, position, previous, deadband) returns even {
    result == even
  }

  apply_deadband(
    motor.gaps,
    motor.stops,
    position,
    usual_in_survey(motor, position),
    previous,
    deadband,
  )
}

// Rows on two drives don't shade each other across their gap, though their angles differ, and
// whichever waits or carries on. With no previous angles, or a deadband of 0, these are their usual
// commands.
pub proof fn neighbours_stay_clear(
  left: Drive,
  right: Drive,
  gap: Layout,
  position: sun.Position,
  left_previous: Angle?,
  right_previous: Angle?,
  deadband: Deadband,
) {
  require left.has_gap(gap) and right.has_gap(gap) and position.elevation >= 0
  require is_within(left.stops, left_previous) and is_within(right.stops, right_previous)
  claim if in_survey(left, position, left_previous, deadband) returns one
      and in_survey(right, position, right_previous, deadband) returns other {
    not optics.shades_at_two_angles(gap, position, one.angle, other.angle)
  }

  if in_survey(left, position, left_previous, deadband) returns one
      and in_survey(right, position, right_previous, deadband) returns other {
    optics.clear_angles_can_be_mixed(gap, position, one.angle, other.angle)
  }
}

// Chooses among waiting at the previous angle, carrying on, and the usual command.
fn apply_deadband(
  gaps: [Layout],
  stops: Stops,
  position: sun.Position,
  usual: Command,
  previous: Angle?,
  deadband: Deadband,
) -> Command {
  proved require gaps.size > 0 and every gap in gaps { gap.is_parallel_to(gaps[0]) }
  proved require (usual.mark == :stowed) == (position.elevation < 0)
  proved require is_within(stops, previous) and is_within(stops, usual.angle)
  claim follows_the_rule(gaps, stops, position, usual, previous, deadband, result)
  claim result == usual or result.state == state_without_shade(stops, result.angle)

  previous_angle = previous else return usual
  distance = (usual.angle - previous_angle).abs()
  if usual.mark == :stowed or distance == 0 or distance >= deadband { return usual }

  // Waiting may cost light, but it mustn't shade a neighbour. The usual angle may be at the very
  // edge of shade, so a drive that can't wait goes past it, or it would soon have to move again.
  sections = rows.cross_sections(gaps, position)
  var angle = previous_angle
  if sections.any(section => section.shades(angle)) {
    angle = carry_on(gaps, stops, previous_angle, usual.angle, deadband)
    if sections.any(section => section.shades(angle)) { return usual }
  }

  Command { angle, mark: usual.mark, state: state_without_shade(stops, angle) }
}

// Returns where a move from `previous` ends, if it goes on past the usual angle.
fn carry_on(
  gaps: [Layout],
  stops: Stops,
  previous: Angle,
  usual: Angle,
  deadband: Deadband,
) -> Angle {
  proved require previous != usual and stops.low <= usual <= stops.high and deadband > 0
  claim is_end_of_move(gaps, stops, previous, usual, deadband, result)

  reach = deadband - 0.01
  var end: Angle = if previous < usual {
    min(usual + reach, stops.high)
  } else {
    max(usual - reach, stops.low)
  }

  for gap in gaps {
    if min(usual, end) <= gap.slope_across <= max(usual, end) { end = gap.slope_across }
  }

  end
}

// By day, a drive that's near its usual angle waits if that's clear. If it isn't, the drive carries
// on past its usual angle, so long as it ends up clear. Otherwise it does as usual.
spec fn follows_the_rule(
  gaps: [Layout],
  stops: Stops,
  position: sun.Position,
  usual: Command,
  previous: Angle?,
  deadband: Deadband,
  chosen: Command,
) -> Bool {
  previous_angle = previous else return chosen == usual
  is_near = previous_angle - deadband < usual.angle < previous_angle + deadband
  if position.elevation < 0 or previous_angle == usual.angle or not is_near {
    return chosen == usual
  }

  if is_clear(gaps, position, previous_angle) {
    return chosen.angle == previous_angle and chosen.mark == usual.mark
  }

  any end: Angle {
    is_end_of_move(gaps, stops, previous_angle, usual.angle, deadband, end)
      and if is_clear(gaps, position, end) {
        chosen.angle == end and chosen.mark == usual.mark
      } else {
        chosen == usual
      }
  }
}

// A move that carries on ends at the first of these that it meets, counting from the usual angle:
// a gap's slope, the stop ahead, or the angle that's the deadband less a hundredth further on.
spec fn is_end_of_move(
  gaps: [Layout],
  stops: Stops,
  previous: Angle,
  usual: Angle,
  deadband: Deadband,
  end: Angle,
) -> Bool {
  stop_ahead = if previous < usual { stops.high } else { stops.low }
  gone = past(previous, usual, end)
  0 <= gone <= min(deadband - 0.01, past(previous, usual, stop_ahead))
    and (every gap in gaps { not (0 <= past(previous, usual, gap.slope_across) < gone) })
    and (gone == deadband - 0.01
      or end == stop_ahead
      or any gap in gaps { end == gap.slope_across })
}

// How far an angle is past the usual one, for a drive that comes from `previous`.
spec fn past(previous: Angle, usual: Angle, angle: Angle) -> Hundredths {
  if previous < usual { angle - usual } else { usual - angle }
}

// A command is the usual one, or less than the deadband from it. So a deadband of 0 does nothing.
spec fn stays_near(usual: Command, deadband: Deadband, chosen: Command) -> Bool {
  chosen == usual or (chosen.angle - usual.angle).abs() < deadband
}

// By day, no move is smaller than the deadband, unless it ends at a stop or parallel to the ground,
// or there's shade less than the deadband further on.
spec fn spares_the_motor(
  gaps: [Layout],
  stops: Stops,
  position: sun.Position,
  previous: Angle?,
  deadband: Deadband,
  angle: Angle,
) -> Bool {
  if previous is some(previous_angle)
      and position.elevation >= 0
      and 0 < (angle - previous_angle).abs() < deadband {
    is_on_stop(stops, angle)
      or (any gap in gaps { angle == gap.slope_across })
      or any further: Angle {
        (previous_angle < angle < further < angle + deadband
            or angle - deadband < further < angle < previous_angle)
          and not is_clear(gaps, position, further)
      }
  }
}

spec fn is_clear(gaps: [Layout], position: sun.Position, angle: Angle) -> Bool {
  every gap in gaps { not optics.shades(gap, position, angle) }
}
