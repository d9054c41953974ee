// Spares a drive's motor, by letting it wait where it is until a move is worth making.
import ./drive { Command, Drive, Stops }
import ./rows { Angle, Hundredths, Layout }
import ./sun

pub type Deadband = Hundredths where 0 <= it <= 90, "has to be from 0 to 90"

// `previous` is the angle on the line before, or none on the first line.
pub fn on_even_ground(
  layout: Layout,
  stops: Stops,
  position: sun.Position,
  previous: Angle?,
  deadband: Deadband,
) -> Command {
  usual = drive.command(layout, stops, position)
  wait_or_move([layout], stops, position, usual, previous, deadband)
}

pub fn in_survey(
  motor: Drive,
  position: sun.Position,
  previous: Angle?,
  deadband: Deadband,
) -> Command {
  wait_or_move(motor.gaps, motor.stops, position, motor.command(position), previous, deadband)
}

fn wait_or_move(
  gaps: [Layout],
  stops: Stops,
  position: sun.Position,
  usual: Command,
  previous: Angle?,
  deadband: Deadband,
) -> Command {
  angle = previous else return usual
  if usual.mark == :stowed or (usual.angle - angle).abs() >= deadband { return usual }

  // Waiting may cost light, but never shades a neighbour. No angle can unless true tracking would.
  would_shade = usual.mark == :backtracking
    and rows.cross_sections(gaps, position).any(section => section.shades(angle))
  if would_shade { return usual }

  Command { angle, mark: usual.mark, state: stops.state_without_shade(angle) }
}
