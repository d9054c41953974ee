// The table of commanded angles.
part proofs/words

import io
import zone { Zone }
import ./deadband { Deadband }
import ./drive { Command, Drive, Mark, Stops }
import ./local_time
import ./rows { Layout }
import ./schedule { Schedule }
import ./sun { Site }

// Whose angles the table has.
pub type Subject =
  | even_ground(layout: Layout, stops: Stops)
  | one_drive(Drive)
  | every_drive(List<Drive>)

pub data Tracker { site: Site, clocks: Zone, subject: Subject, deadband: Deadband }

// Fails, without working out the rest of the table, once standard output can't be written.
pub fn print(tracker: Tracker, steps: Schedule) fails io.Error {
  // After the heading there's one line for each step, in order, and nothing else.
  claim before Stdout.write(text) {
    spec done = Stdout.write.calls.size
    if done == 0 {
      text == heading(tracker.subject).bytes + "\n"
    } else {
      done <= steps.count()
        and commands_for.calls.size == done
        and last commands_for(_, position, _, _) returned commands
        and position == sun.position(tracker.site, steps.at(done - 1))
        and text == line(tracker, steps.at(done - 1), position, commands).bytes + "\n"
    }
  }

  // Each line's commands follow on from those of the line before.
  claim before commands_for(subject, _, previous, band) {
    identical(subject, tracker.subject)
      and band == tracker.deadband
      and if commands_for.calls.size == 0 {
        previous.is_empty()
      } else {
        last commands_for returned commands and commands == previous
      }
  }

  claim if succeeds { Stdout.write.calls.size == 1 + steps.count() }
  claim never uses Console except [Stdout.write, Stdout.flush]

  // It fails just when output was lost.
  claim fails == (Stdout.flush returned :failed(_))

  io.with_stdout(add => {
    add("{heading(tracker.subject)}\n")
    var commands = List<Command>()
    for index in 0..steps.count() {
      at = steps.at(index)
      position = sun.position(tracker.site, at)
      commands = commands_for(tracker.subject, position, commands, tracker.deadband)
      add("{line(tracker, at, position, commands)}\n")
    }
  })
}

fn heading(subject: Subject) -> Text {
  if subject is :every_drive(drives) {
    names = drives.map(motor => motor.name)
    return survey_columns("time", "sun_azimuth", "sun_elevation", "mark", drives, names)
  }

  columns("time", "sun_azimuth", "sun_elevation", "angle", "mark", "drive")
}

// Returns a command for each drive in the table. `previous` has those of the line before, if any.
fn commands_for(
  subject: Subject,
  position: sun.Position,
  previous: [Command],
  band: Deadband,
) -> List<Command> {
  proved require subject.can_reach(previous)
  claim subject.can_reach(result)

  claim if subject is :even_ground(layout, stops) {
    result == [deadband.on_even_ground(layout, stops, position, previous.first()?.angle, band)]
  }

  claim if subject is :one_drive(motor) {
    result == [deadband.in_survey(motor, position, previous.first()?.angle, band)]
  }

  claim if subject is :every_drive(drives) {
    result.size == drives.size and every index, motor in drives {
      result[index] == deadband.in_survey(motor, position, previous.get(index)?.angle, band)
    }
  }

  match subject {
    :even_ground(layout, stops) => [
      deadband.on_even_ground(layout, stops, position, previous.first()?.angle, band),
    ]
    :one_drive(motor) => [deadband.in_survey(motor, position, previous.first()?.angle, band)]
    :every_drive(drives) => List.filled_by(
      drives.size,
      index => deadband.in_survey(drives[index], position, previous.get(index)?.angle, band),
    )
  }
}

// Whether each drive's command, if it has one, is within its stops.
spec fn Subject.can_reach(self, commands: [Command]) -> Bool {
  match self {
    :even_ground(_, stops) => deadband.is_within(stops, commands.first()?.angle)
    :one_drive(motor) => deadband.is_within(motor.stops, commands.first()?.angle)
    :every_drive(drives) => every index, motor in drives {
      deadband.is_within(motor.stops, commands.get(index)?.angle)
    }
  }
}

fn line(tracker: Tracker, at: Moment, position: sun.Position, commands: [Command]) -> Text {
  spec time_text = local_time.format(tracker.clocks, at)

  // Split at its spaces, the line has the step's time, the sun and the commands, in the heading's
  // order.
  claim result.bytes.word_list()
    == sun_words(time_text, position) + match tracker.subject {
      :even_ground(_, _) | :one_drive(_) => command_words(commands[0])
      :every_drive(_) => survey_words(position, commands)
    }

  // It's one line, so long as the time's text is.
  claim if is_one_line(time_text) { is_one_line(result) }

  time = local_time.format(tracker.clocks, at)
  match tracker.subject {
    :even_ground(_, _) | :one_drive(_) => command_line(time, position, commands[0])
    :every_drive(drives) => survey_line(time, position, drives, commands)
  }
}

spec fn sun_words(time: [u8], position: sun.Position) -> [[u8]] {
  time.word_list()
    + [fixed_point_text(position.azimuth.units, 3), fixed_point_text(position.elevation.units, 3)]
}

spec fn command_words(command: Command) -> [[u8]] {
  [fixed_point_text(command.angle.units, 2), command.mark.name.bytes, command.state.name.bytes]
}

// One mark for the whole farm, and then each drive's angle.
spec fn survey_words(position: sun.Position, commands: [Command]) -> [[u8]] {
  mark = if position.elevation < 0 {
    Mark.stowed
  } else if any command in commands { command.mark == :backtracking } {
    Mark.backtracking
  } else {
    Mark.tracking
  }

  [mark.name.bytes] + commands.map(command => fixed_point_text(command.angle.units, 2))
}

fn command_line(time: Str, position: sun.Position, command: Command) -> Text {
  claim result.bytes.word_list() == sun_words(time, position) + command_words(command)
  claim if is_one_line(time) { is_one_line(result) }

  proof {
    a_number_is_a_word(position.azimuth.units, 3)
    a_number_is_a_word(position.elevation.units, 3)
    a_number_is_a_word(command.angle.units, 2)
    a_word_is_not_split(command.mark.name.bytes)
    a_word_is_not_split(command.state.name.bytes)
  }

  columns(
    time,
    position.azimuth.text(),
    position.elevation.text(),
    command.angle.text(),
    command.mark.name,
    command.state.name,
  )
}

fn columns(time: Str, azimuth: Str, elevation: Str, angle: Str, mark: Str, state: Str) -> Text {
  claim result.bytes.word_list()
    == time.bytes.word_list()
      + azimuth.bytes.word_list()
      + elevation.bytes.word_list()
      + angle.bytes.word_list()
      + mark.bytes.word_list()
      + state.bytes.word_list()

  claim if is_one_line(time)
      and is_one_line(azimuth)
      and is_one_line(elevation)
      and is_one_line(angle)
      and is_one_line(mark)
      and is_one_line(state) {
    is_one_line(result)
  }

  proof columns_stay_apart(time, azimuth, elevation, angle, mark, state)
  numbers = "{azimuth.pad_start(11)}  {elevation.pad_start(13)}  {angle.pad_start(6)}"
  "{time.pad_end(25)}  {numbers}  {mark.pad_end(12)}  {state}"
}

fn survey_line(time: Str, position: sun.Position, drives: [Drive], commands: [Command]) -> Text {
  claim result.bytes.word_list() == sun_words(time, position) + survey_words(position, commands)
  claim if is_one_line(time) { is_one_line(result) }

  mark = overall_mark(position, commands)
  angles = commands.map(command => command.angle.text())
  proof {
    a_number_is_a_word(position.azimuth.units, 3)
    a_number_is_a_word(position.elevation.units, 3)
    a_word_is_not_split(mark.name.bytes)
  }

  prove every index in 0..angles.size {
    angles[index].bytes.word_list() == [angles[index].bytes] and is_one_line(angles[index])
  } by {
    a_number_is_a_word(commands[index].angle.units, 2)
  }

  survey_columns(
    time,
    position.azimuth.text(),
    position.elevation.text(),
    mark.name,
    drives,
    angles,
  )
}

fn overall_mark(position: sun.Position, commands: [Command]) -> Mark {
  if position.elevation < 0 { return :stowed }
  if commands.any(command => command.mark == :backtracking) { :backtracking } else { :tracking }
}

fn survey_columns(
  time: Str,
  azimuth: Str,
  elevation: Str,
  mark: Str,
  drives: [Drive],
  cells: [Text],
) -> Text {
  require cells.size == drives.size
  spec front_words = time.bytes.word_list()
    + azimuth.bytes.word_list()
    + elevation.bytes.word_list()
    + mark.bytes.word_list()
  spec are_words = every cell in cells { cell.bytes.word_list() == [cell.bytes] }
  spec are_unbroken = is_one_line(time)
    and is_one_line(azimuth)
    and is_one_line(elevation)
    and is_one_line(mark)
    and every cell in cells { is_one_line(cell) }
  claim if are_words {
    result.bytes.word_list() == front_words + cells.map(cell => cell.bytes)
  }

  claim if are_unbroken { is_one_line(result) }

  proof first_columns_stay_apart(time, azimuth, elevation, mark)
  numbers = "{azimuth.pad_start(11)}  {elevation.pad_start(13)}"
  var text = "{time.pad_end(25)}  {numbers}  {mark.pad_end(12)}"
  for index, cell in cells {
    invariant if are_words {
      text.bytes.word_list() == front_words + cells[..index].map(done => done.bytes)
    }

    invariant if are_unbroken { is_one_line(text) }

    width = max(6, drives[index].name.size)
    proof another_column(text, cell, width)
    text.add("  {cell.pad_start(width)}")
  }

  text
}
