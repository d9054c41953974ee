// Works out the gaps between a survey's rows, and which of them each drive has to suit.
import big { Integer }
import system
import ./drive { Drive }
import ./rows { Azimuth, Hundredths, Layout, Length, SlopeAcross, SlopeAlong }
import ./stops { Stops }
import ./survey_file { Finite, Row }

// The options that apply to every row.
pub data Common { azimuth: Azimuth, slope_along: SlopeAlong, width: Length, stops: Stops }

pub type Fault = too_narrow | too_wide | too_steep | past_a_stop(SlopeAcross)

pub type Refusal = too_few_rows | wrong_gap(left: Row, right: Row, fault: Fault)

Refusal is Shown {
  fn text(self) -> LogLine {
    match self {
      :too_few_rows => "the survey has to have at least two rows"
      :wrong_gap(left, right, fault) =>
        "the gap between {named(left)} and {named(right)}: {fault.reason()}"
    }
  }
}

fn Fault.reason(self) -> LogLine {
  match self {
    :too_narrow => "its spacing has to be more than --width"
    :too_wide => "its spacing has to be a finite number"
    :too_steep => "its slope has to be above -90 and below 90"
    :past_a_stop(slope) => "its slope of {slope} has to be from --min-angle to --max-angle"
  }
}

// A drive may have many rows, so this gives the position too. Quoting would cut a long name short.
fn named(row: Row) -> LogLine { "{system.unquoted_line(row.drive)} at {row.position}" }

// The ground between two rows that are neighbours, and the names of their drives.
data Gap { left: Text, right: Text, layout: Layout }

// Returns the drives in the order that the rows first name them.
pub fn drives(surveyed: [Row], common: Common) -> List<Drive> fails Refusal {
  // Every row has its drive, and a drive has the gaps beside its rows, and no others.
  claim if succeeds {
    every row in surveyed {
      any motor in result { motor.name == row.drive }
    }
  }

  claim if succeeds and gaps_across(surveyed, common) returns gaps {
    every motor in result {
      motor.stops == common.stops and identical(motor.gaps, beside(motor.name, gaps))
    }
  }

  var by_drive = Map<Text, List<Layout>>()
  for done, row in surveyed {
    invariant every i in 0..done { by_drive.has(surveyed[i].drive) }
    invariant every _, layouts in by_drive { layouts.is_empty() }

    by_drive[row.drive] = []
  }

  gaps = gaps_across(surveyed, common)
  for done, gap in gaps {
    invariant every row in surveyed { by_drive.has(row.drive) }
    invariant every name, layouts in by_drive { identical(layouts, beside(name, gaps[..done])) }

    by_drive[gap.left].push(gap.layout)
    if gap.right != gap.left { by_drive[gap.right].push(gap.layout) }
  }

  by_drive.map((name, layouts) => Drive { name, stops: common.stops, gaps: layouts })
}

spec fn beside(name: Str, gaps: [Gap]) -> [Layout] {
  gaps.filter(gap => gap.left == name or gap.right == name).map(gap => gap.layout)
}

// Returns the gaps from left to right.
fn gaps_across(surveyed: [Row], common: Common) -> List<Gap> fails Refusal {
  spec in_order = left_to_right(surveyed)
  claim if succeeds { result.size == surveyed.size - 1 }
  claim if succeeds {
    every at, gap in result { gap.is_between(in_order[at], in_order[at + 1], common) }
  }

  if surveyed.size < 2 { fail :too_few_rows }

  across = left_to_right(surveyed)
  var gaps = List<Gap>()
  for index in 1..across.size {
    invariant gaps.size == index - 1

    (left, right) = (across[index - 1], across[index])
    layout = layout_between(left, right, common) catch fault { fail :wrong_gap(left, right, fault) }
    gaps.push(Gap { left: left.drive, right: right.drive, layout })
  }

  gaps
}

fn left_to_right(surveyed: [Row]) -> List<Row> {
  claim is_permutation(result, surveyed)
  claim every at in 1..result.size { result[at - 1].position <= result[at].position }

  surveyed.sorted_by(row => row.position)
}

spec fn Gap.is_between(self, left: Row, right: Row, common: Common) -> Bool {
  @left == left.drive
    and @right == right.drive
    and if layout_between(left, right, common) returns layout { identical(@layout, layout) }
}

fn layout_between(left: Row, right: Row, common: Common) -> Layout fails Fault {
  claim if succeeds {
    result.azimuth == common.azimuth
      and result.slope_along == common.slope_along
      and result.width == common.width
  }

  Common { azimuth, slope_along, width, stops } = common
  distance = difference(right.position, left.position)
  if not (width < distance) { fail :too_narrow }
  spacing = Length.of(distance) else fail :too_wide

  fall = difference(left.height, right.height) / spacing * slope_along.to_radians().cos()
  rounded = Hundredths.from_float(fall.atan().to_degrees(), :half_even)
    else panic("an arctangent is finite")
  slope_across = SlopeAcross.of(rounded) else fail :too_steep
  if not (stops.low <= slope_across <= stops.high) { fail :past_a_stop(slope_across) }

  Layout { azimuth, slope_along, slope_across, spacing, width }
}

// Subtracts two numbers as the decimals that were written, and rounds once. Subtracting the floats
// would put rows at 100.1 and 102.3 more than 2.2 apart, and make an even farm's gaps differ.
fn difference(a: Finite, b: Finite) -> F64 {
  (a_digits, a_power) = a.decimal_digits() else panic("it's finite")
  (b_digits, b_power) = b.decimal_digits() else panic("it's finite")
  power = min(a_power, b_power)
  digits = with_zeros(a_digits, a_power - power).sub(with_zeros(b_digits, b_power - power))
  "{digits.decimal()}e{power}".to_float() else F64.infinity().copysign(a - b)
}

fn with_zeros(digits: Int, zeros: Size) -> Integer {
  Integer.from_int(10).pow(zeros).mul_int(digits)
}
