// The table of commanded angles.
part proofs/words

import io
import zone { Zone }
import ./deadband { Deadband }
import ./drive { Command, Drive, Mark, Stops }
import ./local_time
import ./rows { Layout }
import ./schedule { Schedule }
import ./sun { Site }

// Whose angles the table has.
pub type Subject =
  | even_ground(layout: Layout, stops: Stops)
  | one_drive(Drive)
  | every_drive(List<Drive>)

pub data Tracker { site: Site, clocks: Zone, subject: Subject, deadband: Deadband }

// Fails, without working out the rest of the table, once standard output can't be written.
pub fn print(tracker: Tracker, steps: Schedule) fails io.Error {
  // After the heading there's one line for each step, in order, and nothing else.
  claim before Stdout.write(text) {
    spec done = Stdout.write.calls.size
    if done == 0 {
      text == heading(tracker.subject.columns()).bytes + "\n"
    } else {
      done <= steps.count()
        and commands_for.calls.size == done
        and last commands_for(_, position, _, _) returned commands
        and position == sun.position(tracker.site, steps.at(done - 1))
        and text
          == line(tracker, tracker.subject.columns(), steps.at(done - 1), position, commands).bytes
            + "\n"
    }
  }

  // Each line's commands follow on from those of the line before.
  claim before commands_for(subject, _, previous, band) {
    identical(subject, tracker.subject)
      and band == tracker.deadband
      and if commands_for.calls.size == 0 {
        previous.is_empty()
      } else {
        last commands_for returned commands and commands == previous
      }
  }

  claim if succeeds { Stdout.write.calls.size == 1 + steps.count() }
  claim never uses Console except [Stdout.write, Stdout.flush]

  // It fails just when output was lost.
  claim fails == (Stdout.flush returned :failed(_))

  columns = tracker.subject.columns()
  io.with_stdout(add => {
    add("{heading(columns)}\n")
    var commands = List<Command>()
    for index in 0..steps.count() {
      at = steps.at(index)
      position = sun.position(tracker.site, at)
      commands = commands_for(tracker.subject, position, commands, tracker.deadband)
      add("{line(tracker, columns, at, position, commands)}\n")
    }
  })
}

// A cell is padded with spaces to its column's width. One that's wider isn't cut.
data Column { title: Text, width: Size, align: Alignment }
type Alignment = left | right

const sun_columns: List<Column> = [
  Column { title: "time", width: 25, align: :left },
  Column { title: "sun_azimuth", width: 11, align: :right },
  Column { title: "sun_elevation", width: 13, align: :right },
]

const angle_column = Column { title: "angle", width: 6, align: :right }
const mark_column = Column { title: "mark", width: 12, align: :left }
const state_column = Column { title: "drive", width: 0, align: :left }  // It ends its line.

fn Subject.columns(self) -> List<Column> {
  match self {
    :even_ground(_, _) | :one_drive(_) => sun_columns + [angle_column, mark_column, state_column]
    :every_drive(drives) => sun_columns + [mark_column] + drives.map(motor => column_for(motor))
  }
}

fn column_for(motor: Drive) -> Column {
  Column { ..angle_column, title: motor.name, width: max(angle_column.width, motor.name.size) }
}

fn heading(columns: [Column]) -> Text { lay_out(columns, columns.map(column => column.title)) }

// Returns a command for each drive in the table. `previous` has those of the line before, if any.
fn commands_for(
  subject: Subject,
  position: sun.Position,
  previous: [Command],
  band: Deadband,
) -> List<Command> {
  proved require subject.can_reach(previous)
  claim subject.can_reach(result)

  claim if subject is :even_ground(layout, stops) {
    result == [deadband.on_even_ground(layout, stops, position, previous.first()?.angle, band)]
  }

  claim if subject is :one_drive(motor) {
    result == [deadband.in_survey(motor, position, previous.first()?.angle, band)]
  }

  claim if subject is :every_drive(drives) {
    result.size == drives.size and every index, motor in drives {
      result[index] == deadband.in_survey(motor, position, previous.get(index)?.angle, band)
    }
  }

  match subject {
    :even_ground(layout, stops) => [
      deadband.on_even_ground(layout, stops, position, previous.first()?.angle, band),
    ]
    :one_drive(motor) => [deadband.in_survey(motor, position, previous.first()?.angle, band)]
    :every_drive(drives) => List.filled_by(
      drives.size,
      index => deadband.in_survey(drives[index], position, previous.get(index)?.angle, band),
    )
  }
}

// Whether each drive's command, if it has one, is within its stops.
spec fn Subject.can_reach(self, commands: [Command]) -> Bool {
  match self {
    :even_ground(_, stops) => deadband.is_within(stops, commands.first()?.angle)
    :one_drive(motor) => deadband.is_within(motor.stops, commands.first()?.angle)
    :every_drive(drives) => every index, motor in drives {
      deadband.is_within(motor.stops, commands.get(index)?.angle)
    }
  }
}

fn line(
  tracker: Tracker,
  columns: [Column],
  at: Moment,
  position: sun.Position,
  commands: [Command],
) -> Text {
  spec time_text = local_time.format(tracker.clocks, at)

  // Split at its spaces, the line has the step's time, the sun and the commands, in the heading's
  // order.
  claim result.bytes.word_list()
    == sun_words(time_text, position) + match tracker.subject {
      :even_ground(_, _) | :one_drive(_) => command_words(commands[0])
      :every_drive(_) => survey_words(position, commands)
    }

  // It's one line, so long as the time's text is.
  claim if is_one_line(time_text) { is_one_line(result) }

  proof {
    a_number_is_a_word(position.azimuth.units, 3)
    a_number_is_a_word(position.elevation.units, 3)
  }

  var cells: List<Text> = [
    local_time.format(tracker.clocks, at),
    position.azimuth.text(),
    position.elevation.text(),
  ]

  match tracker.subject {
    :even_ground(_, _) | :one_drive(_) => cells.append(command_cells(commands[0]))
    :every_drive(_) => cells.append(survey_cells(position, commands))
  }

  lay_out(columns, cells)
}

fn command_cells(command: Command) -> List<Text> {
  claim words_in(result) == command_words(command) and are_unbroken(result)

  proof {
    a_number_is_a_word(command.angle.units, 2)
    a_word_is_not_split(command.mark.name.bytes)
    a_word_is_not_split(command.state.name.bytes)
  }

  [command.angle.text(), command.mark.name, command.state.name]
}

fn survey_cells(position: sun.Position, commands: [Command]) -> List<Text> {
  claim words_in(result) == survey_words(position, commands) and are_unbroken(result)

  mark = overall_mark(position, commands)
  proof a_word_is_not_split(mark.name.bytes)
  var cells: List<Text> = [mark.name]
  for done, command in commands {
    invariant words_in(cells)
      == [mark.name.bytes] + commands[..done].map(it => fixed_point_text(it.angle.units, 2))
    invariant are_unbroken(cells)

    proof a_number_is_a_word(command.angle.units, 2)
    cells.push(command.angle.text())
  }

  cells
}

fn overall_mark(position: sun.Position, commands: [Command]) -> Mark {
  if position.elevation < 0 { return :stowed }
  if commands.any(command => command.mark == :backtracking) { :backtracking } else { :tracking }
}

fn lay_out(columns: [Column], cells: [Text]) -> Text {
  require cells.size == columns.size
  claim result.bytes.word_list() == words_in(cells)
  claim if are_unbroken(cells) { is_one_line(result) }

  var text = ""
  for index, cell in cells {
    invariant text.bytes.word_list() == words_in(cells[..index])
    invariant if index == 0 { text.is_empty() }
    invariant if are_unbroken(cells) { is_one_line(text) }

    proof spaces_separate_words(text, columns[index].pad(cell))
    if index > 0 { text.add("  ") }
    text.add(columns[index].pad(cell))
  }

  text
}

fn Column.pad(self, cell: Str) -> Text {
  claim result.bytes.word_list() == cell.bytes.word_list()
  claim if is_one_line(cell) { is_one_line(result) }

  proof padding_adds_no_word(cell, @width)
  match @align {
    :left => cell.pad_end(@width)
    :right => cell.pad_start(@width)
  }
}

spec fn sun_words(time: [u8], position: sun.Position) -> [[u8]] {
  time.word_list()
    + [fixed_point_text(position.azimuth.units, 3), fixed_point_text(position.elevation.units, 3)]
}

spec fn command_words(command: Command) -> [[u8]] {
  [fixed_point_text(command.angle.units, 2), command.mark.name.bytes, command.state.name.bytes]
}

// One mark for the whole farm, and then each drive's angle.
spec fn survey_words(position: sun.Position, commands: [Command]) -> [[u8]] {
  mark = if position.elevation < 0 {
    Mark.stowed
  } else if any command in commands { command.mark == :backtracking } {
    Mark.backtracking
  } else {
    Mark.tracking
  }

  [mark.name.bytes] + commands.map(command => fixed_point_text(command.angle.units, 2))
}
