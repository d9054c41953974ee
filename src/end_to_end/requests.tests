// Makes up what a user might ask for: options, surveys and deadbands.
import random { Rng }
import time
import zone { Zone }
import ../random_farms
import ../ray_model
import ../rows
import ../stops { Stops }
import ../sun
import ./runs { survey_heading }

// What a user asks for, and the clocks that the zone's name should stand for.
pub data Request {
  site: sun.Site,
  zone_name: Text,
  clocks: Zone,
  layout: rows.Layout,
  stops: Stops,
  first_day: time.Date,
  days: Int,
  step: Duration,
}

pub fn days_after(date: time.Date, days: Int) -> time.Date {
  date.plus_days(days) else panic("that's a date")
}

pub fn Request.even_ground_arguments(self) -> Text {
  "{@shared_arguments()} --spacing {@layout.spacing} --slope-across {@layout.slope_across}"
}

pub fn Request.survey_arguments(self) -> Text { "{@shared_arguments()} --survey rows.csv" }

fn Request.shared_arguments(self) -> Text {
  [
    "--latitude {@site.latitude} --longitude {@site.longitude} --zone {@zone_name}",
    "--azimuth {@layout.azimuth} --slope-along {@layout.slope_along} --width {@layout.width}",
    "--min-angle {@stops.low} --max-angle {@stops.high}",
    "--from {@first_day} --to {days_after(@first_day, @days - 1)} --step {@step.seconds()}s",
  ].join(" ")
}

// Its range has the given day in it, or ends just before it.
pub fn random_request(edit rng: Rng, zone_name: Str, clocks: Zone, day: time.Date) -> Request {
  Request {
    site: sun.Site { latitude: 180.0 * rng.float() - 90.0, longitude: 360.0 * rng.float() - 180.0 },
    zone_name,
    clocks,
    layout: random_farms.random_layout(edit rng),
    stops: random_farms.random_stops(edit rng),
    first_day: days_after(day, -rng.between(0, 1)),
    days: rng.between(1, 3),
    step: if rng.chance(0.5) { 30m * rng.between(1, 4) } else { 1s * rng.between(1200, 18_000) },
  }
}

// A row of a generated survey, in whole centimetres.
pub data Axle { drive: Text, position: Int, height: Int }

fn metres(centimetres: Int) -> Text { rows.Hundredths.units(centimetres).text() }

pub fn survey_text(axles: [Axle]) -> Text {
  lines = axles.map(axle => "{axle.drive},{metres(axle.position)},{metres(axle.height)}\n")
  survey_heading + lines.join("")
}

// Returns rows from left to right, with a zero that may be as far off as a map grid's.
pub fn random_axles(edit rng: Rng, is_even: Bool) -> List<Axle> {
  var position = rng.between(-1000, 1000) * rng.between(0, 500_001)
  var height = rng.between(-900, 90_000)
  var axles = List<Axle>(), spacing = 0, fall = 0
  for index in 0..rng.between(2, 8) {
    if index == 0 or not is_even {
      (spacing, fall) = (rng.between(221, 700), rng.between(-150, 150))
    }

    name = rng.choice(["A", "a", "B", "7", "a-long.name"]) else panic("there are names")
    axles.push(Axle { drive: name, position, height })
    position += spacing
    height -= fall
  }

  axles
}

// Its rows are 2.2 wide, and its stops let them lie parallel to any gap from random_axles.
pub fn random_survey_request(edit rng: Rng) -> Request {
  day = days_after(time.Date { year: 2027, month: 1, day: 2 }, rng.below(365))
  request = random_request(edit rng, "UTC", Zone.new_utc(), day)
  Request {
    ..request,
    layout: rows.Layout { ..request.layout, spacing: 5.0, width: 2.2 },
    stops: Stops { low: min(request.stops.low, -35), high: max(request.stops.high, 35) },
    days: 1,
  }
}

// The ground between two rows that are neighbours.
pub data Gap { left_drive: Text, right_drive: Text, layout: rows.Layout }

// Returns the gaps between rows that are given from left to right.
pub fn Request.gaps(self, axles: [Axle]) -> List<Gap> {
  List.filled_by(axles.size - 1, at => @gap_between(axles[at], axles[at + 1]))
}

pub fn Request.gap_between(self, left: Axle, right: Axle) -> Gap {
  level = rows.Layout { ..@layout, spacing: F64(right.position - left.position) / 100.0 }
  slope = ray_model.ground_angle(level, F64(left.height - right.height) / 100.0)
  units = (100.0 * slope).round().to_int() else panic("that's a slope")
  Gap {
    left_drive: left.drive,
    right_drive: right.drive,
    layout: rows.Layout { ..level, slope_across: rows.Hundredths.units(units) },
  }
}

pub fn layouts_beside(drive: Str, gaps: [Gap]) -> List<rows.Layout> {
  gaps.filter(gap => gap.left_drive == drive or gap.right_drive == drive).map(gap => gap.layout)
}

// Returns the survey as a spreadsheet might write it, with blank lines and spaces here and there.
pub fn untidy(edit rng: Rng, survey: Str) -> Text {
  var text = ""
  for line in survey.lines() {
    ending = if rng.chance(0.5) { "\r\n" } else { "\n" }
    if rng.chance(0.3) { text.add(" ,\t,{ending}") }
    text.add("{" ".repeat(rng.below(2))}{line}{" ".repeat(rng.below(2))}{ending}")
  }

  text
}

pub fn random_deadband(edit rng: Rng) -> rows.Hundredths {
  rows.Hundredths.units(rng.between(0, if rng.chance(0.5) { 2000 } else { 9000 }))
}
