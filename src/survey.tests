import ./fixtures { stops_at_60 }

const level_axles = Common { azimuth: 180.0, slope_along: 0.0, width: 2.2, stops: stops_at_60 }

// Takes rows with a space between them, and gives each drive's gaps, or else the refusal.
fn summary(lines: Str, common: Common = level_axles) -> Text {
  surveyed = survey_file.parse("drive,position,height\n{lines.replace(" ", "\n")}")
  found = drives(surveyed, common) catch refusal { return refusal.text().unquoted() }
  found
    .map(it => "{it.name}: {it.gaps.map(gap => "{gap.spacing}/{gap.slope_across}").join(" ")}")
    .join(", ")
}

test "drives are in the file's order, and their gaps from left to right" {
  expect summary("B,10,0 a,-4,1 B,3,1 A,0,1 a,15,5 B,6.5,1")
    == "B: 3/0.00 3.5/0.00 3.5/15.95 5/-45.00, " + "a: 4/0.00 5/-45.00, A: 4/0.00 3/0.00"
}

test "a gap's slope is measured square to the axle, and rounded to the nearest hundredth" {
  expect summary("A,0,12 A,5,11.5") == "A: 5/5.71"  // 5.7106

  // 5.5172
  expect summary("A,0,12 A,5,11.5", Common { ..level_axles, slope_along: each(15.0, -15.0) })
    == "A: 5/5.52"
  expect summary("A,0,11.5 A,5,12", Common { ..level_axles, slope_along: 15.0 }) == "A: 5/-5.52"
}

test "one row has no gap" {
  expect summary(each("", "A,0,0")) == "the survey has to have at least two rows"
}

test "a gap has to be wider than a panel, wherever the survey's zero is" {
  for (left, right) in [
    (0.0, 2.2),
    (100.1, 102.3),
    (4_400_000.1, 4_400_002.3),
    (-1.0, 0.5),
    (7.0, 7.0),
  ] {
    expect summary("A,{left},0 B,{right},0")
      == "the gap between A at {left} and B at {right}: its spacing has to be more than --width"
  }

  expect summary("A,100.1,0 A,102.3000001,0") == "A: 2.2000001/0.00"
}

test "a gap's slope may be on a stop, but not past it" {
  common = Common { ..level_axles, stops: Stops { low: -45, high: 5.71 } }
  expect summary("A,0,0.5 A,5,0 A,10,5", common) == "A: 5/5.71 5/-45.00"
  expect summary("A,0,0.501 B,5,0", common)
    == "the gap between A at 0 and B at 5: its slope of 5.72 has to be from --min-angle to --max-angle"
  expect summary("C,10,5.002 A,0,0 B,5,0", common)
    == "the gap between B at 5 and C at 10: its slope of -45.01 has to be from --min-angle to --max-angle"
}

test "a gap that no option could describe is refused" {
  common = Common { ..level_axles, stops: Stops { low: -90, high: 90 } }
  expect summary("A,0,0 A,5,50000", common) == "A: 5/-89.99"
  expect summary(each("A,0,0 B,5,60000", "A,0,1e308 B,5,-1e308"), common)
    == "the gap between A at 0 and B at 5: its slope has to be above -90 and below 90"
  expect summary("A,-1e308,0 B,1e308,0", common)
    == "the gap between A at -1e+308 and B at 1e+308: its spacing has to be a finite number"
}

test "numbers are subtracted as decimals" (one: i32, other: i32, power: i8) {
  (a, b) = (F64.from_decimal(one, power), F64.from_decimal(other, power))
  expect difference(a, b) == F64.from_decimal(Int(one) - other, power)
}

test "any rows are either refused, or give every row's drive a gap" (
  surveyed: List<Row>,
  common: Common,
) {
  found = drives(surveyed, common) catch _ { return }
  expect surveyed.all(row => found.count(it => it.name == row.drive) == 1)
}
