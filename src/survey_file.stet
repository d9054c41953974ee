// Reads the text of a survey, as a spreadsheet writes it.

pub type Finite = F64 where -F64.max_value() <= it <= F64.max_value()

// One axle. Its position is the level distance to the right.
pub data Row { drive: Text, position: Finite, height: Finite }

pub table Mistake | message: LogLine {
  heading         | "the heading has to be drive,position,height"
  fields          | "a row has to have a drive, a position and a height, with commas between them"
  drive           | "the drive's name has to be of ASCII letters, digits, -, _ and ."
  position        | "the position has to be a finite number"
  height          | "the height has to be a finite number"
}

// Lines are counted from 1, and blank ones count too.
pub data WrongLine { number: Int, mistake: Mistake }

WrongLine is Shown {
  fn text(self) -> LogLine { "line {@number} of the survey: {@mistake.message}" }
}

// Returns the rows in the file's order. It takes bytes so that a line that isn't UTF-8 is refused
// by its number, like any other.
pub fn parse(contents: [u8]) -> List<Row> fails WrongLine {
  var rows = List<Row>(), is_past_heading = false
  for index, line in (contents.strip_prefix("\u{feff}") else contents).lines() {
    if is_blank(line) { continue }

    fields = line.split(',').map(field => field.trim())
    if is_past_heading {
      rows.push(parse_row(fields) catch mistake { fail WrongLine { number: index + 1, mistake } })
    } else if fields is ["drive", "position", "height"] {
      is_past_heading = true
    } else {
      fail WrongLine { number: index + 1, mistake: :heading }
    }
  }

  rows
}

// Returns the last line's number, if it isn't blank and has no line feed after it.
pub fn unfinished_line(contents: [u8]) -> Int? {
  claim (result is not none) == ends_inside_a_row(contents)

  last_line = contents.cut_last('\n').1 else contents
  if is_blank(last_line) { return none }
  contents.lines().size
}

// Whether there's something besides commas and spaces that no line feed comes after.
pub spec fn ends_inside_a_row(contents: [u8]) -> Bool {
  any at in 0..contents.size {
    contents[at] != ','
      and not contents[at].is_space()
      and every later in at..contents.size { contents[later] != '\n' }
  }
}

// A spreadsheet's empty row has commas.
fn is_blank(line: [u8]) -> Bool { line.all(c => c == ',' or c.is_space()) }

fn parse_row(fields: [[u8]]) -> Row fails Mistake {
  [drive, position, height] = fields else fail Mistake.fields
  Row {
    drive: parse_name(drive) else fail Mistake.drive,
    position: parse_number(position) else fail Mistake.position,
    height: parse_number(height) else fail Mistake.height,
  }
}

fn parse_name(field: [u8]) -> Text? {
  if field.is_empty() { return none }
  if not field.all(c => c.is_letter() or c.is_digit() or c is '-' | '_' | '.') { return none }
  try field.utf8()
}

fn parse_number(field: [u8]) -> Finite? { Finite.of(try field.to_float()) }
