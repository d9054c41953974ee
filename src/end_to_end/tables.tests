// Reads a printed table back, in either of its two forms.
import server/scenarios { CommandResult }
import ../clock_model { moment_named }
import ../commands { Command, Mark, State }
import ../rows { Angle, Hundredths }
import ../sun

// The first three columns of any table, as they were printed.
pub data Step { time: Text, azimuth: Text, elevation: Text }

// A whole survey's line has an angle for each drive, and no state. Any other has one of each.
pub data Line { text: Text, step: Step, mark: Mark, angles: List<Angle>, state: State? }

// Only a whole survey's heading names its drives.
pub data Table { drives: List<Text>, lines: List<Line> }

// How many columns of a whole survey's table come before its drives.
const shared_columns = 4

// The run has to have succeeded, with no warning.
pub fn read_table(run: CommandResult) -> Table {
  expect run.exit_code == 0 and run.stderr == ""

  lines = run.stdout.lines()
  titles = lines[0].words().map(word => "{word}")
  if titles.join(" ") == "time sun_azimuth sun_elevation angle mark drive" {
    return Table { drives: [], lines: lines[1..].map(line => read_drive_line(line)) }
  }

  expect titles[..shared_columns].join(" ") == "time sun_azimuth sun_elevation mark"
  drives = titles[shared_columns..]
  Table { drives, lines: lines[1..].map(line => read_survey_line(line, drives.size)) }
}

fn read_drive_line(text: Str) -> Line {
  [time, azimuth, elevation, angle, mark, state] = text.words().list() else panic("6 columns")
  Line {
    text,
    step: Step { time, azimuth, elevation },
    mark: read_mark(mark),
    angles: [read_angle(angle)],
    state: State.from_name(state) else panic("that's a state"),
  }
}

fn read_survey_line(text: Str, drive_count: Int) -> Line {
  cells = text.words().list()
  [time, azimuth, elevation, mark, ..] = cells else panic("the shared columns come first")
  angles = cells[shared_columns..]
  expect angles.size == drive_count
  Line {
    text,
    step: Step { time, azimuth, elevation },
    mark: read_mark(mark),
    angles: angles.map(angle => read_angle(angle)),
    state: none,
  }
}

fn read_mark(text: Str) -> Mark { Mark.from_name(text) else panic("that's a mark") }

fn read_angle(text: Str) -> Angle {
  angle = Hundredths.read(text) else panic("that's an angle")
  expect angle.text() == text
  angle
}

pub fn Line.command(self) -> Command {
  ([angle], some(state)) = (@angles, @state) else panic("the line is for one drive")
  Command { angle, mark: @mark, state }
}

// Returns where the sun should be at this line's time.
pub fn Line.sun_over(self, site: sun.Site) -> sun.Position {
  sun.position(site, moment_named(@step.time))
}

pub fn Table.steps(self) -> List<Step> { @lines.map(line => line.step) }
pub fn Table.marks(self) -> List<Mark> { @lines.map(line => line.mark) }

// Returns the column of a table that's for one drive.
pub fn Table.angles(self) -> List<Angle> { @lines.map(line => line.command().angle) }

// Returns one drive's column of a whole survey's table.
pub fn Table.angles_of(self, drive: Str) -> List<Angle> {
  column = @drives.find_where(name => name == drive) else panic("the heading names that drive")
  @lines.map(line => line.angles[column])
}

// Returns the first line, and each one on which a motor starts.
pub fn Table.moves(self) -> List<Text> {
  var found = List<Text>()
  for index, line in @lines {
    if index == 0 or line.angles != @lines[index - 1].angles { found.push(line.text) }
  }

  found
}
