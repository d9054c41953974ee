// A drive on surveyed ground, and its usual command, which has to suit all its gaps.
import ./commands { Command, Mark, State, state_without_shade, stow }
import ./even_ground { usual_on_even_ground }
import ./goals { backs_away_for, held_within, nearest_to_true_tracking, toward }
import ./optics
import ./rows { CrossSection, Layout }
import ./search { best_clear_angle, facing_sun }
import ./stops { Stops, is_on_stop }
import ./sun

// A motor on surveyed ground. Its gaps are those on either side of any of its rows, from left to
// right. Each is the layout that the farm would have if all its gaps were like that one.
// Its stops let it lie parallel to each, so unlike a row on even ground, it can always get clear.
pub data Drive { name: Text, stops: Stops, gaps: List<Layout> }
  where gaps.size > 0,
    every gap in gaps {
      gap.is_parallel_to(gaps[0]) and stops.low <= gap.slope_across <= stops.high
    }

pub spec fn Drive.has_gap(self, gap: Layout) -> Bool {
  any own in @gaps { identical(own, gap) }
}

pub fn usual_in_survey(motor: Drive, position: sun.Position) -> Command {
  spec goal = nearest_to_true_tracking(motor.gaps[0], motor.stops, position)
  spec is_up = position.elevation >= 0
  spec are_alike = every gap in motor.gaps { identical(gap, motor.gaps[0]) }

  // The angle is within the stops, and by day it suits every gap.
  claim motor.stops.low <= result.angle <= motor.stops.high
  claim if is_up {
    every gap in motor.gaps { not optics.shades(gap, position, result.angle) }
  }

  claim result.state
    == if is_on_stop(motor.stops, result.angle) { State.pinned } else { State.free }

  claim (result.mark == :stowed) == not is_up
  claim (result.mark == :backtracking)
    == (is_up and any gap in motor.gaps { optics.true_tracking_shades(gap, position) })

  // It faces the sun as nearly as the stops allow, whenever that suits every gap.
  claim if is_up and every gap in motor.gaps { not optics.shades(gap, position, goal) } {
    result.angle == goal
  }

  // Otherwise it has backed away toward the ground of a gap, which would be shaded if it were a
  // hundredth of a degree nearer the sun.
  claim if is_up and result.angle != goal {
    any gap in motor.gaps { backs_away_for(gap, position, goal, result.angle) }
  }

  // It stows as on even ground. If its gaps are all alike, it does everything as it would there.
  claim if (not is_up or are_alike)
      and usual_on_even_ground(motor.gaps[0], motor.stops, position) returns on_even_ground {
    result.angle == on_even_ground.angle
      and result.mark == on_even_ground.mark
      and result.state == on_even_ground.state
  }

  if position.elevation < 0 { return stow(motor.stops) }

  sections = rows.cross_sections(motor.gaps, position)
  chosen = suit_all(sections, motor.stops)
  prove every i in 0..motor.gaps.size {
    sections[i].true_tracking_shades() == optics.true_tracking_shades(motor.gaps[i], position)
  }

  prove held_within(motor.stops, facing_sun(sections[0])) == goal
  prove if are_alike {
    every section in sections { identical(section, sections[0]) }
  }

  chosen
}

// Returns the command for a sun that's up, from the cross sections of a drive's gaps.
fn suit_all(sections: [CrossSection], stops: Stops) -> Command {
  proved require sections.size > 0
  proved require every section in sections { stops.low <= section.ground <= stops.high }
  proved require rows.share_the_sun(sections)
  spec goal = held_within(stops, facing_sun(sections[0]))
  spec are_alike = every section in sections { identical(section, sections[0]) }
  claim stops.low <= result.angle <= stops.high
  claim every i in 0..sections.size { not sections[i].is_shaded(result.angle) }
  claim result.state == state_without_shade(stops, result.angle)
  claim result.mark != :stowed
  claim (result.mark == :backtracking)
    == any i in 0..sections.size { sections[i].true_tracking_shades() }
  claim result.angle == goal or any i in 0..sections.size { sections[i].is_shaded(goal) }
  claim result.angle == goal or any i in 0..sections.size {
    min(goal, sections[i].ground) <= result.angle <= max(goal, sections[i].ground)
      and sections[i].is_shaded(toward(goal, result.angle))
  }

  claim if are_alike and best_clear_angle(sections[0], stops) returns alone {
    result.angle == alone
  }

  var angle = stops.nearest(facing_sun(sections[0])), mark = Mark.tracking
  for done, section in sections {
    invariant every i in 0..done { not sections[i].is_shaded(angle) }
    invariant (mark == :backtracking) == any i in 0..done { sections[i].true_tracking_shades() }
    invariant angle == goal or any i in 0..done {
      min(goal, sections[i].ground) <= angle <= max(goal, sections[i].ground)
        and sections[i].is_shaded(toward(goal, angle))
    }

    invariant if done > 0 and are_alike and best_clear_angle(sections[0], stops) returns alone {
      angle == alone
    }

    if section.true_tracking_shades() { mark = :backtracking }

    // Backing away for this gap only narrows the shadow, so the earlier gaps stay clear.
    if section.shades(angle) {
      spec before = angle
      angle = best_clear_angle(section, stops)
      prove not section.is_shaded(angle)
      prove every i in 0..done { not sections[i].is_shaded(angle) } by {
        rows.narrower_suits_too(section, sections[i], before, angle)
      }
    }
  }

  Command { angle, mark, state: state_without_shade(stops, angle) }
}
