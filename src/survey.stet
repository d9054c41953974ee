// Works out the gaps between a survey's rows, and which of them each drive has to suit.
import big { Integer }
import system
import ./drive { Drive, Stops }
import ./rows { Azimuth, Hundredths, Layout, Length, SlopeAcross, SlopeAlong }
import ./survey_file { Finite, Row }

// The options that apply to every row.
pub data Common { azimuth: Azimuth, slope_along: SlopeAlong, width: Length, stops: Stops }

pub type Fault = too_narrow | too_wide | too_steep | past_a_stop(SlopeAcross)

pub type Refusal =
  | too_few_rows
  | wrong_gap(left: Row, right: Row, fault: Fault)
  | unknown_drive(Text)

Refusal is Shown {
  fn text(self) -> LogLine {
    match self {
      :too_few_rows => "the survey has to have at least two rows"
      :wrong_gap(left, right, fault) =>
        "the gap between {named(left)} and {named(right)}: {fault.reason()}"
      :unknown_drive(name) => "the survey has no drive named {name}"
    }
  }
}

fn Fault.reason(self) -> LogLine {
  match self {
    :too_narrow => "its spacing has to be more than --width"
    :too_wide => "its spacing has to be a finite number"
    :too_steep => "its slope has to be above -90 and below 90"
    :past_a_stop(slope) => "its slope of {slope} has to be from --min-angle to --max-angle"
  }
}

// A drive may have many rows, so this gives the position too. Quoting would cut a long name short.
fn named(row: Row) -> LogLine { "{system.unquoted_line(row.drive)} at {row.position}" }

// Returns the drives in the order that the rows first name them.
pub fn drives(surveyed: [Row], common: Common) -> List<Drive> fails Refusal {
  if surveyed.size < 2 { fail :too_few_rows }

  var gaps_by_drive = Map<Text, List<Layout>>()
  for row in surveyed { gaps_by_drive[row.drive] = [] }

  across = surveyed.sorted_by(row => row.position)
  for index in 1..across.size {
    (left, right) = (across[index - 1], across[index])
    gap = gap_between(left, right, common) catch fault { fail :wrong_gap(left, right, fault) }
    gaps_by_drive[left.drive].push(gap)
    if right.drive != left.drive { gaps_by_drive[right.drive].push(gap) }
  }

  gaps_by_drive.map((name, gaps) => Drive { name, stops: common.stops, gaps })
}

fn gap_between(left: Row, right: Row, common: Common) -> Layout fails Fault {
  Common { azimuth, slope_along, width, stops } = common
  distance = difference(right.position, left.position)
  if not (width < distance) { fail :too_narrow }
  spacing = Length.of(distance) else fail :too_wide

  fall = difference(left.height, right.height) / spacing * slope_along.to_radians().cos()
  rounded = Hundredths.from_float(fall.atan().to_degrees(), :half_even)
    else panic("an arctangent is finite")
  slope_across = SlopeAcross.of(rounded) else fail :too_steep
  if not (stops.low <= slope_across <= stops.high) { fail :past_a_stop(slope_across) }

  Layout { azimuth, slope_along, slope_across, spacing, width }
}

// Subtracts two numbers as the decimals that were written, and rounds once. Subtracting the floats
// would put rows at 100.1 and 102.3 more than 2.2 apart, and make an even farm's gaps differ.
fn difference(a: Finite, b: Finite) -> F64 {
  (a_digits, a_power) = a.decimal_digits() else panic("it's finite")
  (b_digits, b_power) = b.decimal_digits() else panic("it's finite")
  power = min(a_power, b_power)
  digits = with_zeros(a_digits, a_power - power).sub(with_zeros(b_digits, b_power - power))
  "{digits.decimal()}e{power}".to_float() else F64.infinity().copysign(a - b)
}

fn with_zeros(digits: Int, zeros: Size) -> Integer {
  Integer.from_int(10).pow(zeros).mul_int(digits)
}
