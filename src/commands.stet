// What a line of the table tells one drive.
import ./rows { Angle }
import ./stops { Stops }

pub type Mark = tracking | backtracking | stowed

// `shading` is pinned against a stop, with a shadow on the next row.
pub type State = free | pinned | shading

pub data Command { angle: Angle, mark: Mark, state: State }

// Returns the command for the night, which is as near to level as the stops allow.
pub fn stow(stops: Stops) -> Command {
  angle = stops.nearest(0)
  Command { angle, mark: :stowed, state: state_without_shade(stops, angle) }
}

pub fn state_without_shade(stops: Stops, angle: Angle) -> State {
  if angle == stops.low or angle == stops.high { :pinned } else { :free }
}
