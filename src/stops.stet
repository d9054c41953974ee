// The two ends of a drive's travel.
import ./rows { Angle, Hundredths }

pub data Stops { low: Angle, high: Angle } where low <= high

// Returns this angle, or the nearer stop if it's out of reach. An angle that's far enough past one
// stop has come round toward the other.
pub fn Stops.nearest(self, angle: Hundredths) -> Angle {
  if angle - @high > @low + 360 - angle { return @low }
  if @low - angle > angle + 360 - @high { return @high }
  angle.clamp(@low, @high)
}

// Whether a drive can be given this angle, if there is one.
pub spec fn is_within(stops: Stops, angle: Angle?) -> Bool {
  if angle is some(given) { stops.low <= given <= stops.high }
}

// Only claims use this. The code has its own test, so that a slip in either breaks a proof.
pub spec fn is_on_stop(stops: Stops, angle: Angle) -> Bool {
  angle == stops.low or angle == stops.high
}
