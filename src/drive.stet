// Chooses the angle that the drive is told to turn to.
import ./optics
import ./rows { Angle, CrossSection, Hundredths, Layout }
import ./sun

pub data Stops { low: Angle, high: Angle } where low <= high

pub type Mark = tracking | backtracking | stowed

// `shading` is pinned against a stop, with a shadow on the next row.
pub type State = free | pinned | shading

pub data Command { angle: Angle, mark: Mark, state: State }

pub fn command(layout: Layout, stops: Stops, position: sun.Position) -> Command {
  spec goal = nearest_to_true_tracking(layout, stops, position)
  spec flattest = held_within(stops, layout.slope_across)
  spec is_up = position.elevation >= 0
  spec is_shading = is_up and optics.shades(layout, position, result.angle)
  spec is_on_stop = result.angle == stops.low or result.angle == stops.high

  // The drive is never told to go past a stop.
  claim stops.low <= result.angle <= stops.high

  // A row only shades its neighbour when it's pinned, and then the line says so.
  claim if is_shading { is_on_stop }
  claim (result.state == :shading) == is_shading
  claim (result.state == :free) == not is_on_stop

  // Even a pinned row doesn't shade, so long as the drive can turn parallel to the ground.
  claim if stops.low <= layout.slope_across <= stops.high { not is_shading }

  claim (result.mark == :stowed) == not is_up
  claim (result.mark == :backtracking) == (is_up and optics.true_tracking_shades(layout, position))

  // At night, no angle that the drive can reach is nearer to level.
  claim if not is_up {
    every other: Angle {
      if stops.low <= other <= stops.high { result.angle.abs() <= other.abs() }
    }
  }

  // A tracking panel faces the sun as nearly as the stops allow, whichever way round that is.
  claim if result.mark == :tracking { is_nearest_the_sun(layout, stops, position, result.angle) }
  claim if result.mark == :tracking { result.angle == goal }

  // So does any other, if that's clear.
  claim if is_up and not optics.shades(layout, position, goal) {
    result.angle == goal and is_nearest_the_sun(layout, stops, position, result.angle)
  }

  // It only backtracks toward lying parallel to the ground, and never past that. A row that still
  // shades has gone as far that way as it can.
  claim if is_up { min(goal, flattest) <= result.angle <= max(goal, flattest) }
  claim if is_shading { result.angle == flattest }

  // A backtracking panel would shade if it were a hundredth of a degree nearer the sun.
  claim if is_up and result.state != :shading {
    result.angle == goal or optics.shades(layout, position, toward(goal, result.angle))
  }

  // No light is thrown away: no clear angle at all catches as much as that next hundredth would.
  claim if is_up and not is_shading and result.angle != goal {
    spec just_too_much = optics.light(layout, position, toward(goal, result.angle))
    every other: Angle {
      if optics.light(layout, position, other) >= just_too_much {
        optics.shades(layout, position, other)
      }
    }
  }

  if position.elevation < 0 { return stowed(stops) }

  view = layout.cross_section(position)
  angle = best_clear_angle(view, stops)
  spec next = toward(goal, angle)
  prove every other: Angle {
    if optics.shades(layout, position, next)
        and optics.light(layout, position, other) >= optics.light(layout, position, next) {
      optics.shades(layout, position, other)
    }
  } by {
    optics.more_light_shades_too(layout, position, next, other)
  }

  Command {
    angle,
    mark: if view.true_tracking_shades() { :backtracking } else { :tracking },
    state: if view.shades(angle) { :shading } else { stops.state_without_shade(angle) },
  }
}

// A motor on surveyed ground. Its gaps are those on either side of any of its rows, from left to
// right. Each is the layout that the farm would have if all its gaps were like that one.
pub data Drive { name: Text, stops: Stops, gaps: List<Layout> }
  where gaps.size > 0,
    every gap in gaps {
      gap.is_parallel_to(gaps[0]) and stops.low <= gap.slope_across <= stops.high
    }

pub fn Drive.command(self, position: sun.Position) -> Command {
  if position.elevation < 0 { return stowed(@stops) }

  leftmost = @gaps[0]
  sun_angle = leftmost.sun_angle(position)
  var angle = @stops.nearest(facing_sun(leftmost.cross_section_at(sun_angle))), mark = Mark.tracking
  for gap in @gaps {
    section = gap.cross_section_at(sun_angle)
    if not section.true_tracking_shades() { continue }

    // Backing away for this gap only narrows the shadow, so the earlier gaps stay clear.
    mark = :backtracking
    if section.shades(angle) { angle = best_clear_angle(section, @stops) }
  }

  Command { angle, mark, state: @stops.state_without_shade(angle) }
}

fn stowed(stops: Stops) -> Command {
  angle = stops.nearest(0)
  Command { angle, mark: :stowed, state: stops.state_without_shade(angle) }
}

// Returns the angle nearest the sun that doesn't shade the next row, on the way from facing the sun
// to lying parallel to the ground. If a stop is in the way and there's none, it returns that stop.
//
// There's a formula for this angle, but rounding its answer can put a shadow back on the next row.
// So this searches the angles that the drive can really be given.
fn best_clear_angle(section: CrossSection, stops: Stops) -> Angle {
  spec goal = held_within(stops, facing_sun(section))
  spec flattest = held_within(stops, section.ground)
  claim min(goal, flattest) <= result <= max(goal, flattest)
  claim if section.shades(result) {
    (result == stops.low and section.ground < stops.low)
      or (result == stops.high and section.ground > stops.high)
  }

  claim if not section.shades(goal) { result == goal }
  claim section.shades(result) or result == goal or section.shades(toward(goal, result))

  var shading = stops.nearest(facing_sun(section))
  if not section.shades(shading) { return shading }

  // A panel is narrower than the gap between axles, so parallel to the ground it never shades.
  var clear = stops.nearest(section.ground)
  if section.shades(clear) { return clear }

  while (shading - clear).abs() > 0.01 {
    invariant section.shades(shading) and not section.shades(clear)
    invariant flattest <= clear < shading <= goal or goal <= shading < clear <= flattest

    middle = (shading + clear).div(2, :down)
    if section.shades(middle) { shading = middle } else { clear = middle }
  }

  clear
}

// This angle, or the nearer stop if it's out of reach. A tie goes to the stop on the angle's side.
spec fn held_within(stops: Stops, angle: Hundredths) -> Angle {
  if stops.low <= angle <= stops.high { return angle }

  (to_low, to_high) = (turn_between(angle, stops.low), turn_between(angle, stops.high))
  if to_low < to_high or (to_low == to_high and angle < stops.low) { stops.low } else { stops.high }
}

// True tracking, to the nearest hundredth of a degree and as far as the stops allow.
spec fn nearest_to_true_tracking(layout: Layout, stops: Stops, position: sun.Position) -> Angle {
  held_within(stops, rounded_true_tracking(layout, position))
}

spec fn rounded_true_tracking(layout: Layout, position: sun.Position) -> Hundredths {
  // The code panics if the angle isn't finite.
  Hundredths.from_float(optics.true_tracking(layout, position), :half_even) else 0
}

// Whether no angle that the drive can reach is a smaller turn from true tracking than this one.
spec fn is_nearest_the_sun(
  layout: Layout,
  stops: Stops,
  position: sun.Position,
  angle: Angle,
) -> Bool {
  best = rounded_true_tracking(layout, position)
  every other: Angle {
    if stops.low <= other <= stops.high { turn_between(angle, best) <= turn_between(other, best) }
  }
}

// How far apart two angles are, by the shorter way round.
spec fn turn_between(one: Hundredths, other: Hundredths) -> Hundredths {
  one_way = if one < other { other - one } else { one - other }
  if one_way <= 180 { one_way } else { 360 - one_way }
}

// The angle that's a hundredth of a degree nearer to the goal.
spec fn toward(goal: Angle, angle: Angle) -> Angle {
  if angle < goal { angle + 0.01 } else if angle > goal { angle - 0.01 } else { angle }
}

fn facing_sun(section: CrossSection) -> Hundredths {
  Hundredths.from_float(section.sun_angle, :half_even) else panic("the sun's angle is finite")
}

// An angle that's far enough past one stop has come round toward the other.
fn Stops.nearest(self, angle: Hundredths) -> Angle {
  if angle - @high > @low + 360 - angle { return @low }
  if @low - angle > angle + 360 - @high { return @high }
  angle.clamp(@low, @high)
}

fn Stops.state_without_shade(self, angle: Angle) -> State {
  if angle == @low or angle == @high { :pinned } else { :free }
}
