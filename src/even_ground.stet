// The usual command for rows on one plane, which all turn together.
//
// This isn't a Drive with one gap, because the stops here needn't let a row lie parallel to the
// ground. So a row may have to shade on a stop, where a survey with such a gap is refused, and a
// Drive never shades. Wherever both apply, usual_in_survey claims that they agree.
import ./commands { Command, state_without_shade, stow }
import ./goals { held_within, is_nearest_the_sun, nearest_to_true_tracking, toward }
import ./optics
import ./rows { Angle, Layout }
import ./search { best_clear_angle }
import ./stops { Stops, is_on_stop }
import ./sun

pub fn usual_on_even_ground(layout: Layout, stops: Stops, position: sun.Position) -> Command {
  spec goal = nearest_to_true_tracking(layout, stops, position)
  spec flattest = held_within(stops, layout.slope_across)
  spec is_up = position.elevation >= 0
  spec is_shading = is_up and optics.shades(layout, position, result.angle)

  // The drive is never told to go past a stop.
  claim stops.low <= result.angle <= stops.high

  // A row only shades its neighbour when it's pinned, and then the line says so.
  claim if is_shading { is_on_stop(stops, result.angle) }
  claim (result.state == :shading) == is_shading
  claim (result.state == :free) == not is_on_stop(stops, result.angle)

  // Even a pinned row doesn't shade, so long as the drive can turn parallel to the ground.
  claim if stops.low <= layout.slope_across <= stops.high { not is_shading }

  claim (result.mark == :stowed) == not is_up
  claim (result.mark == :backtracking) == (is_up and optics.true_tracking_shades(layout, position))

  // At night, no angle that the drive can reach is nearer to level.
  claim if not is_up {
    every other: Angle {
      if stops.low <= other <= stops.high { result.angle.abs() <= other.abs() }
    }
  }

  // A tracking panel faces the sun as nearly as the stops allow, whichever way round that is.
  claim if result.mark == :tracking { is_nearest_the_sun(layout, stops, position, result.angle) }
  claim if result.mark == :tracking { result.angle == goal }

  // So does any other, if that's clear.
  claim if is_up and not optics.shades(layout, position, goal) {
    result.angle == goal and is_nearest_the_sun(layout, stops, position, result.angle)
  }

  // It only backtracks toward lying parallel to the ground, and never past that. A row that still
  // shades has gone as far that way as it can.
  claim if is_up { min(goal, flattest) <= result.angle <= max(goal, flattest) }
  claim if is_shading { result.angle == flattest }

  // A backtracking panel would shade if it were a hundredth of a degree nearer the sun.
  claim if is_up and result.state != :shading {
    result.angle == goal or optics.shades(layout, position, toward(goal, result.angle))
  }

  // No light is thrown away: no clear angle at all catches as much as that next hundredth would.
  claim if is_up and not is_shading and result.angle != goal {
    spec just_too_much = optics.light(layout, position, toward(goal, result.angle))
    every other: Angle {
      if optics.light(layout, position, other) >= just_too_much {
        optics.shades(layout, position, other)
      }
    }
  }

  // This lets a surveyed drive's command be compared with this one.
  claim if is_up {
    result.angle == best_clear_angle(layout.cross_section(position), stops)
  }

  if position.elevation < 0 { return stow(stops) }

  view = layout.cross_section(position)
  angle = best_clear_angle(view, stops)
  spec next = toward(goal, angle)
  prove every other: Angle {
    if optics.shades(layout, position, next)
        and optics.light(layout, position, other) >= optics.light(layout, position, next) {
      optics.shades(layout, position, other)
    }
  } by {
    optics.more_light_shades_too(layout, position, next, other)
  }

  Command {
    angle,
    mark: if view.true_tracking_shades() { :backtracking } else { :tracking },
    state: if view.shades(angle) { :shading } else { state_without_shade(stops, angle) },
  }
}
