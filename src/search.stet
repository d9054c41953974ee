// Searches one gap's angles for the one that's nearest the sun and still clear.
import ./goals { held_within, toward }
import ./rows { Angle, CrossSection, Hundredths }
import ./stops { Stops }

// Returns the angle nearest the sun that doesn't shade the next row, on the way from facing the sun
// to lying parallel to the ground. If a stop is in the way and there's none, it returns that stop.
//
// There's a formula for this angle, but rounding its answer can put a shadow back on the next row.
// So this searches the angles that the drive can really be given.
pub fn best_clear_angle(section: CrossSection, stops: Stops) -> Angle {
  spec goal = held_within(stops, facing_sun(section))
  spec flattest = held_within(stops, section.ground)
  claim min(goal, flattest) <= result <= max(goal, flattest)
  claim if section.shades(result) {
    (result == stops.low and section.ground < stops.low)
      or (result == stops.high and section.ground > stops.high)
  }

  claim if stops.low <= section.ground <= stops.high { not section.is_shaded(result) }
  claim if not section.shades(goal) { result == goal }
  claim section.shades(result) or result == goal or section.shades(toward(goal, result))

  var shading = stops.nearest(facing_sun(section))
  if not section.shades(shading) { return shading }

  // A panel is narrower than the gap between axles, so parallel to the ground it never shades.
  var clear = stops.nearest(section.ground)
  if section.shades(clear) { return clear }

  while (shading - clear).abs() > 0.01 {
    invariant section.shades(shading) and not section.shades(clear)
    invariant flattest <= clear < shading <= goal or goal <= shading < clear <= flattest

    middle = (shading + clear).div(2, :down)
    if section.shades(middle) { shading = middle } else { clear = middle }
  }

  clear
}

// Returns true tracking, to the nearest hundredth of a degree.
pub fn facing_sun(section: CrossSection) -> Hundredths {
  Hundredths.from_float(section.sun_angle, :half_even) else panic("the sun's angle is finite")
}
