// The table of commanded angles.
part proofs/words

import io
import zone { Zone }
import ./commands { Command, Mark }
import ./deadband { Deadband, in_survey, on_even_ground }
import ./drive { Drive }
import ./local_time
import ./rows { Angle, Layout }
import ./schedule { Schedule }
import ./stops { Stops, is_within }
import ./sun { Site }

// Whose angles the table has.
pub type Subject =
  | even_ground(layout: Layout, stops: Stops)
  | one_drive(Drive)
  | every_drive(List<Drive>)

pub data Tracker { site: Site, clocks: Zone, subject: Subject, deadband: Deadband }

// Fails, without working out the rest of the table, once standard output can't be written.
pub fn print(tracker: Tracker, steps: Schedule) fails io.Error {
  // After the heading there's one line for each step, in order, and nothing else.
  claim before Stdout.write(text) {
    spec done = Stdout.write.calls.size
    if done == 0 {
      text == heading(tracker.subject.columns()).bytes + "\n"
    } else {
      done <= steps.count()
        and Tracker.commands_for.calls.size == done
        and last Tracker.commands_for(_, position, _) returned commands
        and position == sun.position(tracker.site, steps.at(done - 1))
        and text
          == line(tracker, tracker.subject.columns(), steps.at(done - 1), position, commands).bytes
            + "\n"
    }
  }

  // Each drive's command follows on from its own angle on the line before.
  claim before Tracker.commands_for(asked, _, previous) {
    identical(asked, tracker)
      and if Tracker.commands_for.calls.size == 0 {
        every angle in previous { angle is none }
      } else {
        last Tracker.commands_for returned commands
          and previous == commands.map(command => some(command.angle))
      }
  }

  claim if succeeds { Stdout.write.calls.size == 1 + steps.count() }
  claim never uses Console except [Stdout.write, Stdout.flush]

  // It fails just when output was lost.
  claim fails == (Stdout.flush returned :failed(_))

  columns = tracker.subject.columns()
  io.with_stdout(add => {
    add("{heading(columns)}\n")
    var previous: List<Angle?> = List.filled(tracker.subject.drive_count(), none)
    for index in 0..steps.count() {
      at = steps.at(index)
      position = sun.position(tracker.site, at)
      commands = tracker.commands_for(position, previous)
      add("{line(tracker, columns, at, position, commands)}\n")
      previous = commands.map(command => some(command.angle))
    }
  })
}

// Returns a command for each drive. `previous` has each one's angle on the line before, or none on
// the first line.
fn Tracker.commands_for(self, position: sun.Position, previous: [Angle?]) -> List<Command> {
  proved require previous.size == @subject.drive_count()
  proved require every index, angle in previous { is_within(@subject.stops_of(index), angle) }

  claim result.size == previous.size
  claim every index, command in result { is_within(@subject.stops_of(index), command.angle) }

  claim every index, command in result {
    command == match @subject {
      :even_ground(layout, stops) =>
        on_even_ground(layout, stops, position, previous[index], @deadband)
      :one_drive(motor) => in_survey(motor, position, previous[index], @deadband)
      :every_drive(drives) => in_survey(drives[index], position, previous[index], @deadband)
    }
  }

  List.filled_by(previous.size, index => match @subject {
    :even_ground(layout, stops) =>
      on_even_ground(layout, stops, position, previous[index], @deadband)
    :one_drive(motor) => in_survey(motor, position, previous[index], @deadband)
    :every_drive(drives) => in_survey(drives[index], position, previous[index], @deadband)
  })
}

// On even ground, all the rows turn as one drive.
fn Subject.drive_count(self) -> Size {
  claim result == if self is :every_drive(drives) { drives.size } else { 1 }

  match self {
    :even_ground(_, _) | :one_drive(_) => 1
    :every_drive(drives) => drives.size
  }
}

spec fn Subject.stops_of(self, index: Int) -> Stops {
  require 0 <= index < @drive_count()

  match self {
    :even_ground(_, stops) => stops
    :one_drive(motor) => motor.stops
    :every_drive(drives) => drives[index].stops
  }
}

// A cell is padded with spaces to its column's width. One that's wider isn't cut.
data Column { title: Text, width: Size, align: Alignment }
type Alignment = left | right

const separator = "  "

const sun_columns: List<Column> = [
  Column { title: "time", width: 25, align: :left },
  Column { title: "sun_azimuth", width: 11, align: :right },
  Column { title: "sun_elevation", width: 13, align: :right },
]

const angle_column = Column { title: "angle", width: 6, align: :right }
const mark_column = Column { title: "mark", width: 12, align: :left }
const state_column = Column { title: "drive", width: 0, align: :left }  // It ends its line.

fn Subject.columns(self) -> List<Column> {
  match self {
    :even_ground(_, _) | :one_drive(_) => sun_columns + [angle_column, mark_column, state_column]
    :every_drive(drives) => sun_columns + [mark_column] + drives.map(motor => column_for(motor))
  }
}

fn column_for(motor: Drive) -> Column {
  Column { ..angle_column, title: motor.name, width: max(angle_column.width, motor.name.size) }
}

fn heading(columns: [Column]) -> Text { lay_out(columns, columns.map(column => column.title)) }

fn line(
  tracker: Tracker,
  columns: [Column],
  at: Moment,
  position: sun.Position,
  commands: [Command],
) -> Text {
  proved require commands.size == tracker.subject.drive_count()
  spec time_text = local_time.format(tracker.clocks, at)

  // Split at its spaces, the line has the step's time, the sun and the commands, in the heading's
  // order.
  claim result.bytes.word_list()
    == sun_words(time_text, position) + match tracker.subject {
      :even_ground(_, _) | :one_drive(_) => command_words(commands[0])
      :every_drive(_) => survey_words(position, commands)
    }

  // It's one line, so long as the time's text is.
  claim if is_one_line(time_text) { is_one_line(result) }

  proof {
    a_number_is_a_word(position.azimuth.units, 3)
    a_number_is_a_word(position.elevation.units, 3)
  }

  var cells = List<Text>()
  cells.reserve(columns.size)
  cells.push(local_time.format(tracker.clocks, at))
  cells.push(position.azimuth.text())
  cells.push(position.elevation.text())
  match tracker.subject {
    :even_ground(_, _) | :one_drive(_) =>
      cells.append(commands.flat_map(command => command_cells(command)))
    :every_drive(_) => add_survey_cells(edit cells, position, commands)
  }

  lay_out(columns, cells)
}

fn command_cells(command: Command) -> List<Text> {
  claim words_in(result) == command_words(command) and are_unbroken(result)

  proof {
    a_number_is_a_word(command.angle.units, 2)
    a_word_is_not_split(command.mark.name.bytes)
  }

  [command.angle.text(), command.mark.name, command.state.name]
}

// This adds to the line's own list, since a large survey's cells are slow to move.
fn add_survey_cells(edit cells: List<Text>, position: sun.Position, commands: [Command]) {
  claim words_in(cells) == words_in(old cells) + survey_words(position, commands)
  claim if are_unbroken(old cells) { are_unbroken(cells) }

  cells.push(overall_mark(position, commands).name)
  spec front = words_in(cells)
  for done, command in commands {
    invariant words_in(cells)
      == front + commands[..done].map(it => fixed_point_text(it.angle.units, 2))

    proof a_number_is_a_word(command.angle.units, 2)
    cells.push(command.angle.text())
  }
}

fn overall_mark(position: sun.Position, commands: [Command]) -> Mark {
  if position.elevation < 0 { return :stowed }
  if commands.any(command => command.mark == :backtracking) { :backtracking } else { :tracking }
}

fn lay_out(columns: [Column], cells: [Text]) -> Text {
  require cells.size == columns.size
  claim result.bytes.word_list() == words_in(cells)
  claim if are_unbroken(cells) { is_one_line(result) }

  var text = ""
  text.reserve(columns.sum(column => separator.size + max(column.width, column.title.size)))
  for index, cell in cells {
    invariant text.bytes.word_list() == words_in(cells[..index])

    proof {
      padding_adds_no_word(cell, columns[index].width)
      spaces_separate_words(text, columns[index].padded(cell))
    }

    if index > 0 { text.add(separator) }
    columns[index].add_cell(edit text, cell)
  }

  text
}

// Pads the cell where it's written, since a padded copy of each would slow a long table.
fn Column.add_cell(self, edit text: Text, cell: Str) {
  claim text.bytes == old text.bytes + @padded(cell)

  if @align == :left { text.add(cell) }
  for _ in cell.char_count()..@width { text.push(' ') }
  if @align == :right { text.add(cell) }
}

spec fn Column.padded(self, cell: [u8]) -> [u8] {
  match @align {
    :left => cell.pad_end(@width, ' ')
    :right => cell.pad_start(@width, ' ')
  }
}

spec fn sun_words(time: [u8], position: sun.Position) -> [[u8]] {
  time.word_list()
    + [fixed_point_text(position.azimuth.units, 3), fixed_point_text(position.elevation.units, 3)]
}

spec fn command_words(command: Command) -> [[u8]] {
  [fixed_point_text(command.angle.units, 2), command.mark.name.bytes, command.state.name.bytes]
}

// One mark for the whole farm, and then each drive's angle.
spec fn survey_words(position: sun.Position, commands: [Command]) -> [[u8]] {
  mark = if position.elevation < 0 {
    Mark.stowed
  } else if any command in commands { command.mark == :backtracking } {
    Mark.backtracking
  } else {
    Mark.tracking
  }

  [mark.name.bytes] + commands.map(command => fixed_point_text(command.angle.units, 2))
}
