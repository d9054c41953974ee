// A plain model of shading, for tests. It stands the panels on the ground in three dimensions and
// follows a ray of light, and it shares no geometry with the program.
import random { Rng }
import vectors { Vec3, vec3 }
import ./drive { Command, Drive, Stops }
import ./rows { Hundredths, Layout }
import ./sun

type Tenths = Int where -899 <= it <= 899
type AcrossUnits = Int where -8999 <= it <= 8999
type Percent = Int where 1 <= it <= 99
type Bearing = Int where 0 <= it <= 360

// Plain values from which a test makes a Layout, so that every one that's generated is valid.
pub data Farm { azimuth: Bearing, along: Tenths, across: AcrossUnits, cover: Percent }

pub fn Farm.layout(self) -> Layout {
  Layout {
    azimuth: F64(@azimuth),
    slope_along: F64(@along) / 10.0,
    slope_across: Hundredths.units(@across),
    spacing: 5.0,
    width: 5.0 * F64(@cover) / 100.0,
  }
}

// Generated values lean toward small and round numbers, where there's little to backtrack for.
// These are drawn evenly instead. Half have the slopes and stops of a real farm.
pub fn random_layout(edit rng: Rng) -> Layout {
  steepest = if rng.below(2) == 0 { 1500 } else { 8999 }
  spacing = 10.0.pow(4.0 * rng.float() - 1.0)
  Layout {
    azimuth: 360.0 * rng.float(),
    slope_along: F64(steepest) / 100.0 * (2.0 * rng.float() - 1.0),
    slope_across: Hundredths.units(rng.below(2 * steepest + 1) - steepest),
    spacing,
    width: spacing * (0.01 + 0.989 * rng.float()),
  }
}

pub fn random_stops(edit rng: Rng) -> Stops {
  one = Hundredths.units(rng.below(18_001) - 9000)
  other = Hundredths.units(rng.below(18_001) - 9000)
  if rng.below(2) == 0 { return Stops { low: -one.abs(), high: other.abs() } }
  Stops { low: min(one, other), high: max(one, other) }
}

pub fn random_daytime_sun(edit rng: Rng) -> sun.Position {
  highest = if rng.below(2) == 0 { 20_000 } else { 90_000 }
  sun.Position {
    azimuth: sun.Degrees.units(rng.below(360_000)),
    elevation: sun.Degrees.units(rng.below(highest + 1)),
  }
}

// Returns suns from all around the sky. Most of them are low, where the shadows are long.
pub fn daytime_suns() -> List<sun.Position> {
  var suns = List<sun.Position>()
  for elevation in [0, 1, 730, 2_500, 6_100, 11_000, 19_300, 33_000, 58_000, 90_000] {
    for azimuth in 1_234..360_000 by 23_456 {
      suns.push(sun.Position {
        azimuth: sun.Degrees.units(azimuth),
        elevation: sun.Degrees.units(elevation),
      })
    }
  }

  suns
}

fn pointing(azimuth: F64, elevation: F64) -> Vec3<F64> {
  bearing = azimuth.to_radians()
  height = elevation.to_radians()
  vec3(height.cos() * bearing.sin(), height.cos() * bearing.cos(), height.sin())
}

fn ray(position: sun.Position) -> Vec3<F64> {
  pointing(F64(position.azimuth), F64(position.elevation))
}

fn axle(layout: Layout) -> Vec3<F64> { pointing(layout.azimuth, -layout.slope_along) }
fn right(layout: Layout) -> Vec3<F64> { pointing(layout.azimuth + 90.0, 0.0) }

// Returns the direction from the axle to the right edge of a panel that's turned by `degrees`.
fn across(layout: Layout, degrees: F64) -> Vec3<F64> {
  down = axle(layout).cross(right(layout))
  right(layout) * degrees.to_radians().cos() + down * degrees.to_radians().sin()
}

fn normal(layout: Layout, degrees: F64) -> Vec3<F64> { across(layout, degrees).cross(axle(layout)) }

// Returns the angle at which the panel gets the most light.
pub fn best_angle(layout: Layout, position: sun.Position) -> F64 {
  ray(position).dot(normal(layout, 90.0)).atan2(ray(position).dot(normal(layout, 0.0))).to_degrees()
}

// Returns how far this angle is from the best one, by the shorter way round. Its sign is the side.
pub fn turn_from(best: F64, degrees: F64) -> F64 {
  (degrees - best + 180.0).floor_mod(360.0) - 180.0
}

// Returns the share of the next row's width that's in shadow. If the shadow falls short, this is
// negative. It finds where the ray through one row's axle meets the plane of the next row's panel.
pub fn shaded_share(layout: Layout, position: sun.Position, degrees: F64) -> F64 {
  downhill = across(layout, F64(layout.slope_across))
  next_axle = downhill * (layout.spacing / downhill.dot(right(layout)))
  facing = normal(layout, degrees)
  if ray(position).dot(facing).abs() < 1e-7 { return -1.0 }  // Edge on, it casts no shadow.

  hit = ray(position) * (next_axle.dot(facing) / ray(position).dot(facing))
  1.0 - (hit - next_axle).dot(across(layout, degrees)).abs() / layout.width
}

// A share that's nearer to 0 than this is a tie, which rounding may decide either way.
pub const tie = 1e-6

// Checks a command against every rule. In looking for a better angle, it tries the two beside the
// one that was chosen, and those `stride` apart from one stop to the other.
pub fn check_command(
  layout: Layout,
  stops: Stops,
  position: sun.Position,
  chosen: Command,
  stride: Hundredths,
) {
  expect stops.low <= chosen.angle <= stops.high
  expect (chosen.state != :free) == (chosen.angle == stops.low or chosen.angle == stops.high)
  expect (chosen.mark == :stowed) == (position.elevation < 0)
  if chosen.mark == :stowed {
    expect chosen.state != :shading
    expect chosen.angle == max(stops.low, min(stops.high, 0))
    return
  }

  best = best_angle(layout, position)
  tracking_share = shaded_share(layout, position, best)
  if tracking_share.abs() > tie {
    expect (chosen.mark == :backtracking) == (tracking_share > 0.0)
  }

  angle = F64(chosen.angle)
  share = shaded_share(layout, position, angle)
  if share.abs() > tie { expect (chosen.state == :shading) == (share > 0.0) }

  // A row that shades is on the stop that keeps it from lying parallel to the ground.
  if chosen.state == :shading {
    expect (chosen.angle == stops.low and layout.slope_across < stops.low)
      or (chosen.angle == stops.high and layout.slope_across > stops.high)
  }

  turn = turn_from(best, angle)
  var others: List<Int> = [chosen.angle.units - 1, chosen.angle.units + 1, stops.high.units]
  for units in stops.low.units..stops.high.units by stride.units { others.push(units) }
  for units in others {
    if not (stops.low.units <= units <= stops.high.units) { continue }

    other = F64(units) / 100.0
    other_turn = turn_from(best, other)
    is_past_the_sun = other_turn * turn < 0.0
    is_behind_both = min(turn.abs(), other_turn.abs()) > 90.0
    if is_past_the_sun and chosen.state == :shading and not is_behind_both { continue }

    // The shadow clears just as far past the sun, where rounding may gain under a hundredth. It
    // may gain that too for a sun that's behind the panels, and midway between the stops.
    may_tie = is_past_the_sun and (chosen.mark == :backtracking or is_behind_both)
    slack = if may_tie { 0.01 } else { 0.0 }
    if other_turn.abs() < turn.abs() - slack - 1e-9 {
      expect shaded_share(layout, position, other) > -tie
    }
  }
}

// Its stops let it lie parallel to each of its gaps, as a survey's have to.
pub fn random_drive(edit rng: Rng) -> Drive {
  first = random_layout(edit rng)
  var gaps: List<Layout> = [first], stops = random_stops(edit rng)
  for _ in 0..rng.below(6) {
    other = random_layout(edit rng)
    spacing = first.width * other.spacing / other.width
    gaps.push(Layout { ..first, slope_across: other.slope_across, spacing })
  }

  for gap in gaps {
    stops = Stops { low: min(stops.low, gap.slope_across), high: max(stops.high, gap.slope_across) }
  }

  Drive { name: "A", stops, gaps }
}

// Returns the share that's in shadow in the worst of these gaps, with all rows at one angle.
fn worst_share(gaps: [Layout], position: sun.Position, degrees: F64) -> F64 {
  gaps.map(gap => shaded_share(gap, position, degrees)).max() else panic("a drive has a gap")
}

// Checks the command of a drive that has several gaps against every rule, as check_command does.
pub fn check_drive(drive: Drive, position: sun.Position, chosen: Command, stride: Hundredths) {
  Drive { stops, gaps, .. } = drive
  if position.elevation < 0 {
    return check_command(gaps[0], stops, position, chosen, stride)
  }

  is_on_stop = chosen.angle == stops.low or chosen.angle == stops.high
  expect stops.low <= chosen.angle <= stops.high and chosen.mark != :stowed
  expect chosen.state.name == if is_on_stop { "pinned" } else { "free" }
  expect worst_share(gaps, position, F64(chosen.angle)) < tie

  best = best_angle(gaps[0], position)
  tracking_share = worst_share(gaps, position, best)
  if tracking_share.abs() > tie {
    expect (chosen.mark == :backtracking) == (tracking_share > 0.0)
  }

  // It has backed away toward the ground of a gap that true tracking would shade.
  turn = turn_from(best, F64(chosen.angle))
  if turn.abs() > 0.01 and not is_on_stop {
    expect gaps.any(gap => {
      shaded_share(gap, position, best) > -tie and turn * (F64(gap.slope_across) - best) > 0.0
    })
  }

  var others: List<Int> = [chosen.angle.units - 1, chosen.angle.units + 1, stops.high.units]
  for units in stops.low.units..stops.high.units by stride.units { others.push(units) }
  for units in others {
    if not (stops.low.units <= units <= stops.high.units) { continue }

    other = F64(units) / 100.0
    other_turn = turn_from(best, other)
    may_tie = other_turn * turn < 0.0 and (chosen.mark == :backtracking or turn.abs() > 90.0)
    slack = if may_tie { 0.01 } else { 0.0 }
    if other_turn.abs() < turn.abs() - slack - 1e-9 {
      expect worst_share(gaps, position, other) > -tie
    }
  }
}

// Checks an angle that was printed with a deadband, given the command that was printed without one.
// `previous` is the angle on the line before, if there is one.
pub fn check_waiting(
  gaps: [Layout],
  stops: Stops,
  position: sun.Position,
  usual: Command,
  previous: Hundredths?,
  deadband: Hundredths,
  printed: Hundredths,
) {
  if previous is some(held) and usual.mark != :stowed and (usual.angle - held).abs() < deadband {
    if held == usual.angle {
      expect printed == held
      return
    }

    share = worst_share(gaps, position, F64(held))
    if printed == held {
      expect share < tie
      return
    }

    expect share > -tie
    end = walk_on(gaps, stops, usual.angle, if held < usual.angle { 0.01 } else { -0.01 }, deadband)
    end_share = worst_share(gaps, position, F64(end))
    expect (printed == end and end_share < tie) or (printed == usual.angle and end_share > -tie)
  } else {
    expect printed == usual.angle
  }
}

// Turns a drive on from its usual angle, a hundredth at a time, and returns where it has to end.
fn walk_on(
  gaps: [Layout],
  stops: Stops,
  usual: Hundredths,
  step: Hundredths,
  deadband: Hundredths,
) -> Hundredths {
  var angle = usual
  while (angle + step - usual).abs() < deadband
      and stops.low <= angle + step <= stops.high
      and not gaps.any(gap => gap.slope_across == angle) {
    angle += step
  }

  angle
}

// Returns the angle at which a panel points at the next axle, which is this much lower.
pub fn ground_angle(layout: Layout, fall: F64) -> F64 {
  next_axle = right(layout) * layout.spacing - vec3(0.0, 0.0, fall)
  next_axle.dot(across(layout, 90.0)).atan2(next_axle.dot(across(layout, 0.0))).to_degrees()
}

// Returns the share of the right row's width that the sun sees in line with the left row, when each
// has its own angle. It follows the rays through the left panel's edges to the right one's plane.
pub fn overlap(layout: Layout, position: sun.Position, on_left: F64, on_right: F64) -> F64 {
  downhill = across(layout, F64(layout.slope_across))
  next_axle = downhill * (layout.spacing / downhill.dot(right(layout)))
  facing = normal(layout, on_right)
  if ray(position).dot(facing).abs() < 1e-7 { return -1.0 }  // Edge on, it has no width.

  [one, other] = [-0.5, 0.5].map(side => {
    edge = across(layout, on_left) * (side * layout.width) - next_axle
    hit = edge - ray(position) * (edge.dot(facing) / ray(position).dot(facing))
    hit.dot(across(layout, on_right)) / layout.width
  }) else panic("a panel has two edges")

  min(max(one, other), 0.5) - max(min(one, other), -0.5)
}
