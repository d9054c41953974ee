import random

const heading = "drive,position,height\n"

fn row(drive: Str, position: Finite, height: Finite) -> Row { Row { drive, position, height } }

test "rows are read in the file's order" {
  expect parse("{heading}A2,5.5,101.05\nwest-block.2,-1e1,+.5\ne_1,0,-3\n")
    == [row("A2", 5.5, 101.05), row("west-block.2", -10.0, 0.5), row("e_1", 0.0, -3.0)]
}

test "a file that's blank, or only has its heading, has no rows" {
  expect parse(each("", "\u{feff}", " \r\n\n", heading)).is_empty()
}

test "a line of only commas and spaces is blank, and still counts as a line" {
  blank = each(",", ",,", ",,,,", " , ,", "\t,\t, ")
  expect parse("\u{feff}{blank}\r\n{heading}{blank}\nA,1,2\n{blank}") == [row("A", 1.0, 2.0)]
  expect parse("{blank}\n{heading}{blank}\nA,1") fails WrongLine { number: 4, mistake: :fields }
}

test "the heading has to be exact, and come first" {
  wrong = each(
    "A1,0,100",
    "Drive,position,height",
    "drive,height,position",
    "drive,position",
    "drive,position,height,",
    "drive;position;height",
    "\u{feff}drive,position,height",
  )

  expect parse("\n{wrong}\n{heading}") fails WrongLine { number: 2, mistake: :heading }
}

fn mistake_in(line: [u8]) -> Mistake? {
  _ = parse(concat([heading, "A,0,100\r\n\r\n \n", line, "\nB,x,x"])) catch wrong {
    if wrong.number == 5 { return wrong.mistake }
    return none
  }

  none
}

test "the first wrong line is given by its number, counting every line" {
  for line in ["A,1", "A,1,2,", "A,1,2,3", "A;1;2", "A,1,2\rB,3,4"] {
    expect mistake_in(line) == :fields
  }

  for name in ["", "A 1", "\"A\"", "Ä", "A/1", "\u{feff}A"] {
    expect mistake_in("{name},1,2") == :drive
  }

  for number in ["", "nan", "inf", "-Infinity", "1e999", "1 000", "0x10", "1_0", "5m", "."] {
    expect mistake_in("A,{number},2") == :position and mistake_in("A,1,{number}") == :height
  }

  not_utf8: List<u8> = ['A', 0xff, ',', '1', ',', '2']
  expect mistake_in(not_utf8) == :drive
  expect mistake_in(",,0") == :drive and mistake_in("A,,") == :position
  expect mistake_in(",,,0") == :fields
  expect mistake_in(heading.trim()) == :position
}

test "rows are read back whatever a spreadsheet puts around them" (
  numbers: List<(Finite, Finite)>,
  seed: Int,
) {
  var rng = random.new(seed), rows = List<Row>()
  var lines: List<List<Text>> = [["drive", "position", "height"]]
  for index, (position, height) in numbers {
    rows.push(row("-a.Z_{index % 3}", position, height))
    lines.push([rows[index].drive, "{position}", "{height}"])
  }

  var text = if rng.chance(0.5) { "\u{feff}" } else { "" }
  for index, fields in lines {
    ending = if rng.chance(0.5) { "\r\n" } else { "\n" }
    text.add("{" ".repeat(rng.below(2))}{ending}".repeat(rng.below(3)))
    padded = fields.map(field => "{" ".repeat(rng.below(3))}{field}{"\t".repeat(rng.below(2))}")
    text.add(padded.join(","))
    if index < lines.size - 1 or rng.chance(0.5) { text.add(ending) }
  }

  expect parse(text) == rows
}

test "any bytes are either read or refused at one of their lines" (bytes: List<u8>) {
  contents = concat([heading, bytes])
  _ = parse(contents) catch wrong {
    expect 2 <= wrong.number <= contents.lines().size
    return
  }
}
