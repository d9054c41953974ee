// Chooses the angle that the drive is told to turn to.
import ./commands { Command, Mark, State, state_without_shade, stow }
import ./goals { backs_away_for, held_within, is_nearest_the_sun, nearest_to_true_tracking, toward }
import ./optics
import ./rows { Angle, CrossSection, Layout }
import ./search { best_clear_angle, facing_sun }
import ./stops { Stops, is_on_stop }
import ./sun

pub fn command(layout: Layout, stops: Stops, position: sun.Position) -> Command {
  spec goal = nearest_to_true_tracking(layout, stops, position)
  spec flattest = held_within(stops, layout.slope_across)
  spec is_up = position.elevation >= 0
  spec is_shading = is_up and optics.shades(layout, position, result.angle)

  // The drive is never told to go past a stop.
  claim stops.low <= result.angle <= stops.high

  // A row only shades its neighbour when it's pinned, and then the line says so.
  claim if is_shading { is_on_stop(stops, result.angle) }
  claim (result.state == :shading) == is_shading
  claim (result.state == :free) == not is_on_stop(stops, result.angle)

  // Even a pinned row doesn't shade, so long as the drive can turn parallel to the ground.
  claim if stops.low <= layout.slope_across <= stops.high { not is_shading }

  claim (result.mark == :stowed) == not is_up
  claim (result.mark == :backtracking) == (is_up and optics.true_tracking_shades(layout, position))

  // At night, no angle that the drive can reach is nearer to level.
  claim if not is_up {
    every other: Angle {
      if stops.low <= other <= stops.high { result.angle.abs() <= other.abs() }
    }
  }

  // A tracking panel faces the sun as nearly as the stops allow, whichever way round that is.
  claim if result.mark == :tracking { is_nearest_the_sun(layout, stops, position, result.angle) }
  claim if result.mark == :tracking { result.angle == goal }

  // So does any other, if that's clear.
  claim if is_up and not optics.shades(layout, position, goal) {
    result.angle == goal and is_nearest_the_sun(layout, stops, position, result.angle)
  }

  // It only backtracks toward lying parallel to the ground, and never past that. A row that still
  // shades has gone as far that way as it can.
  claim if is_up { min(goal, flattest) <= result.angle <= max(goal, flattest) }
  claim if is_shading { result.angle == flattest }

  // A backtracking panel would shade if it were a hundredth of a degree nearer the sun.
  claim if is_up and result.state != :shading {
    result.angle == goal or optics.shades(layout, position, toward(goal, result.angle))
  }

  // No light is thrown away: no clear angle at all catches as much as that next hundredth would.
  claim if is_up and not is_shading and result.angle != goal {
    spec just_too_much = optics.light(layout, position, toward(goal, result.angle))
    every other: Angle {
      if optics.light(layout, position, other) >= just_too_much {
        optics.shades(layout, position, other)
      }
    }
  }

  // This lets a surveyed drive's command be compared with this one.
  claim if is_up {
    result.angle == best_clear_angle(layout.cross_section(position), stops)
  }

  if position.elevation < 0 { return stow(stops) }

  view = layout.cross_section(position)
  angle = best_clear_angle(view, stops)
  spec next = toward(goal, angle)
  prove every other: Angle {
    if optics.shades(layout, position, next)
        and optics.light(layout, position, other) >= optics.light(layout, position, next) {
      optics.shades(layout, position, other)
    }
  } by {
    optics.more_light_shades_too(layout, position, next, other)
  }

  Command {
    angle,
    mark: if view.true_tracking_shades() { :backtracking } else { :tracking },
    state: if view.shades(angle) { :shading } else { state_without_shade(stops, angle) },
  }
}

// A motor on surveyed ground. Its gaps are those on either side of any of its rows, from left to
// right. Each is the layout that the farm would have if all its gaps were like that one.
pub data Drive { name: Text, stops: Stops, gaps: List<Layout> }
  where gaps.size > 0,
    every gap in gaps {
      gap.is_parallel_to(gaps[0]) and stops.low <= gap.slope_across <= stops.high
    }

pub fn Drive.command(self, position: sun.Position) -> Command {
  spec goal = nearest_to_true_tracking(@gaps[0], @stops, position)
  spec is_up = position.elevation >= 0
  spec are_alike = every gap in @gaps { identical(gap, @gaps[0]) }

  // The angle is within the stops, and by day it suits every gap.
  claim @stops.low <= result.angle <= @stops.high
  claim if is_up {
    every gap in @gaps { not optics.shades(gap, position, result.angle) }
  }

  claim result.state == if is_on_stop(@stops, result.angle) { State.pinned } else { State.free }

  claim (result.mark == :stowed) == not is_up
  claim (result.mark == :backtracking)
    == (is_up and any gap in @gaps { optics.true_tracking_shades(gap, position) })

  // It faces the sun as nearly as the stops allow, whenever that suits every gap.
  claim if is_up and every gap in @gaps { not optics.shades(gap, position, goal) } {
    result.angle == goal
  }

  // Otherwise it has backed away toward the ground of a gap, which would be shaded if it were a
  // hundredth of a degree nearer the sun.
  claim if is_up and result.angle != goal {
    any gap in @gaps { backs_away_for(gap, position, goal, result.angle) }
  }

  // It stows as on even ground. If its gaps are all alike, it does everything as it would there.
  claim if (not is_up or are_alike) and command(@gaps[0], @stops, position) returns on_even_ground {
    result.angle == on_even_ground.angle
      and result.mark == on_even_ground.mark
      and result.state == on_even_ground.state
  }

  if position.elevation < 0 { return stow(@stops) }

  sections = rows.cross_sections(@gaps, position)
  chosen = suit_all(sections, @stops)
  prove every i in 0..@gaps.size {
    sections[i].true_tracking_shades() == optics.true_tracking_shades(@gaps[i], position)
  }

  prove held_within(@stops, facing_sun(sections[0])) == goal
  prove if are_alike {
    every section in sections { identical(section, sections[0]) }
  }

  chosen
}

// Rows on two drives don't shade each other across their gap, though their angles differ.
pub proof fn neighbours_stay_clear(left: Drive, right: Drive, gap: Layout, position: sun.Position) {
  require left.has_gap(gap) and right.has_gap(gap) and position.elevation >= 0
  claim if left.command(position) returns one and right.command(position) returns other {
    not optics.shades_at_two_angles(gap, position, one.angle, other.angle)
  }

  if left.command(position) returns one and right.command(position) returns other {
    optics.clear_angles_can_be_mixed(gap, position, one.angle, other.angle)
  }
}

pub spec fn Drive.has_gap(self, gap: Layout) -> Bool {
  any own in @gaps { identical(own, gap) }
}

// Returns the command for a sun that's up, from the cross sections of a drive's gaps.
fn suit_all(sections: [CrossSection], stops: Stops) -> Command {
  proved require sections.size > 0
  proved require every section in sections { stops.low <= section.ground <= stops.high }
  proved require rows.share_the_sun(sections)
  spec goal = held_within(stops, facing_sun(sections[0]))
  spec are_alike = every section in sections { identical(section, sections[0]) }
  claim stops.low <= result.angle <= stops.high
  claim every i in 0..sections.size { not sections[i].is_shaded(result.angle) }
  claim result.state == state_without_shade(stops, result.angle)
  claim result.mark != :stowed
  claim (result.mark == :backtracking)
    == any i in 0..sections.size { sections[i].true_tracking_shades() }
  claim result.angle == goal or any i in 0..sections.size { sections[i].is_shaded(goal) }
  claim result.angle == goal or any i in 0..sections.size {
    min(goal, sections[i].ground) <= result.angle <= max(goal, sections[i].ground)
      and sections[i].is_shaded(toward(goal, result.angle))
  }

  claim if are_alike and best_clear_angle(sections[0], stops) returns alone {
    result.angle == alone
  }

  var angle = stops.nearest(facing_sun(sections[0])), mark = Mark.tracking
  for done, section in sections {
    invariant every i in 0..done { not sections[i].is_shaded(angle) }
    invariant (mark == :backtracking) == any i in 0..done { sections[i].true_tracking_shades() }
    invariant angle == goal or any i in 0..done {
      min(goal, sections[i].ground) <= angle <= max(goal, sections[i].ground)
        and sections[i].is_shaded(toward(goal, angle))
    }

    invariant if done > 0 and are_alike and best_clear_angle(sections[0], stops) returns alone {
      angle == alone
    }

    if section.true_tracking_shades() { mark = :backtracking }

    // Backing away for this gap only narrows the shadow, so the earlier gaps stay clear.
    if section.shades(angle) {
      spec before = angle
      angle = best_clear_angle(section, stops)
      prove not section.is_shaded(angle)
      prove every i in 0..done { not sections[i].is_shaded(angle) } by {
        rows.narrower_suits_too(section, sections[i], before, angle)
      }
    }
  }

  Command { angle, mark, state: state_without_shade(stops, angle) }
}
