// These tests run the real main on a simulated machine.
import random { Rng }
import time
import tzdata
import zone { Zone }
import server/scenarios { CommandResult, run_command, start_command }
import ./clock_model { first_moment_of, moment_named, on_the_clock }
import ./ray_model { Farm }

// A test changes one of these by giving it again, since an option's last value is the one used.
const golden = "--latitude 39.74 --longitude -105.18 --zone America/Denver --azimuth 180 "
  + "--slope-along 2 --slope-across 5 --spacing 5.5 --width 2.2 --min-angle -60 --max-angle 60 "
  + "--from 2027-06-21 --to 2027-06-21 --step 3h"

fn with_tool(scene: fn()) { scenarios.run(main, autostart: false, scene) }

test "a summer day on a hillside in Colorado" with scenarios {
  expected = """
    time                       sun_azimuth  sun_elevation   angle  mark          drive
    2027-06-21T00:00:00-06:00      344.169        -25.166    0.00  stowed        free
    2027-06-21T03:00:00-06:00       28.855        -21.132    0.00  stowed        free
    2027-06-21T06:00:00-06:00       62.303          3.882   -0.84  backtracking  free
    2027-06-21T09:00:00-06:00       88.697         36.911  -53.13  tracking      free
    2027-06-21T12:00:00-06:00      136.321         69.021  -14.70  tracking      free
    2027-06-21T15:00:00-06:00      245.455         60.375   27.17  tracking      free
    2027-06-21T18:00:00-06:00      279.484         26.431   60.00  tracking      pinned
    2027-06-21T21:00:00-06:00      306.567         -5.249    0.00  stowed        free
    """
  with_tool(() => {
    expect run_command(golden) == CommandResult { stdout: "{expected}\n" }
  })
}

test "the panels stay stowed through a polar night, and never stow under a midnight sun"
    with scenarios {
  svalbard = "{golden} --latitude 78.2 --longitude 15.6 --zone Arctic/Longyearbyen --step 1h"
  with_tool(() => {
    expect run_command("{svalbard} --from 2027-12-21 --to 2027-12-21").stdout.count("stowed") == 24
    expect run_command(svalbard).stdout.count("tracking") == 24
  })
}

type DayOfYear = Int where 0 <= it < 365
type Minutes = Int where 20 <= it <= 300

// What a user asks for, and the clocks that the zone's name should stand for.
data Request {
  site: sun.Site,
  zone_name: Text,
  clocks: Zone,
  layout: rows.Layout,
  stops: drive.Stops,
  first_day: time.Date,
  days: Int,
  step: Duration,
}

fn days_after(date: time.Date, days: Int) -> time.Date {
  date.plus_days(days) else panic("that's a date")
}

fn Request.arguments(self) -> Text {
  [
    "--latitude {@site.latitude} --longitude {@site.longitude} --zone {@zone_name}",
    "--azimuth {@layout.azimuth} --spacing {@layout.spacing} --width {@layout.width}",
    "--slope-along {@layout.slope_along} --slope-across {@layout.slope_across}",
    "--min-angle {@stops.low} --max-angle {@stops.high}",
    "--from {@first_day} --to {days_after(@first_day, @days - 1)} --step {@step.seconds()}s",
  ].join(" ")
}

// Runs the tool, reads its table back, and checks every line against the clock and ray models.
fn check_table(request: Request) {
  run = run_command(request.arguments())
  expect run.exit_code == 0 and run.stderr == ""

  start = first_moment_of(request.clocks, request.first_day)
  end = first_moment_of(request.clocks, days_after(request.first_day, request.days))
  lines = run.stdout.lines()
  expect lines.size == 1 + (end - start).seconds().ceil_div(request.step.seconds())
  for index, line in lines[1..] {
    [at, azimuth, elevation, angle, mark, state] = line.words().list() else panic("6 columns")
    moment = start + request.step * index
    expect moment_named(at) == moment
    expect time.parse("{at[..19]}Z") == on_the_clock(request.clocks, moment)

    position = sun.position(request.site, moment)
    expect azimuth == position.azimuth.text() and elevation == position.elevation.text()

    printed = drive.Command {
      angle: rows.Hundredths.read(angle) else panic("that's an angle"),
      mark: drive.Mark.from_name(mark) else panic("that's a mark"),
      state: drive.State.from_name(state) else panic("that's a state"),
    }

    ray_model.check_command(request.layout, request.stops, position, printed, stride: 2)
  }
}

test "every printed line keeps the rules, by a traced ray" (
  site: sun.Site,
  farm: Farm,
  one_stop: rows.Angle,
  other_stop: rows.Angle,
  day: DayOfYear,
  minutes: Minutes,
) with scenarios {
  request = Request {
    site,
    zone_name: "UTC",
    clocks: Zone.new_utc(),
    layout: farm.layout(),
    stops: drive.Stops { low: min(one_stop, other_stop), high: max(one_stop, other_stop) },
    first_day: days_after(time.Date { year: 2027, month: 1, day: 1 }, day),
    days: 2,
    step: 1m * minutes,
  }

  with_tool(() => check_table(request))
}

// Its range has the given day in it, or ends just before it.
fn random_request(edit rng: Rng, zone_name: Str, clocks: Zone, day: time.Date) -> Request {
  Request {
    site: sun.Site { latitude: 180.0 * rng.float() - 90.0, longitude: 360.0 * rng.float() - 180.0 },
    zone_name,
    clocks,
    layout: ray_model.random_layout(edit rng),
    stops: ray_model.random_stops(edit rng),
    first_day: days_after(day, -rng.between(0, 1)),
    days: rng.between(1, 3),
    step: if rng.chance(0.5) { 30m * rng.between(1, 4) } else { 1s * rng.between(1200, 18_000) },
  }
}

test "so does a table around a clock change, in any zone" (seed: Int) with scenarios {
  var rng = random.new(seed)
  name = rng.choice(tzdata.names()) else panic("there are zones")
  clocks = tzdata.load(name) else panic("that's a zone")
  change = rng.choice(clock_model.changes(clocks)) else Moment.epoch()  // Some never change.
  request = random_request(edit rng, name, clocks, time.date(on_the_clock(clocks, change)))
  with_tool(() => check_table(request))
}

test "so does a table at any fixed offset, in any year" (seed: Int) with scenarios {
  var rng = random.new(seed)
  minutes = rng.between(-1439, 1439)
  sign = if minutes < 0 { "-" } else { "+" }
  name = "{sign}{(minutes.abs() / 60).zero_pad(2)}:{(minutes.abs() % 60).zero_pad(2)}"
  clocks = Zone.from_changes(zone.Offset { seconds: 60 * minutes, name: "" }, [])
  day = days_after(time.Date { year: 1, month: 1, day: 2 }, rng.below(9997 * 365))
  request = random_request(edit rng, name, clocks, day)
  with_tool(() => check_table(request))
}

table Mistake   | arguments: Str       | message: Str {
  latitude      | "--latitude 90.1"    | "--latitude: has to be from -90 to 90"
  not_a_number  | "--latitude nan"     | "--latitude has to be a number, such as 0.5 or 1e-8"
  longitude     | "--longitude -181"   | "--longitude: has to be from -180 to 180"
  zone          | "--zone Denver"      | "--zone has to be a name like America/Denver, or an offset like -07:00"
  azimuth       | "--azimuth -1"       | "--azimuth: has to be from 0 to 360"
  along         | "--slope-along 90"   | "--slope-along: has to be above -90 and below 90"
  across        | "--slope-across -90" | "--slope-across: has to be above -90 and below 90"
  no_width      | "--width 0"          | "--width: has to be above 0"
  too_wide      | "--width 5.5"        | "--width has to be less than --spacing"
  face_down     | "--max-angle 90.01"  | "--max-angle: has to be from -90 to 90"
  fine_stop     | "--max-angle 59.995" | "--max-angle has to be a number with at most 2 decimal places"
  crossed_stops | "--min-angle 61"     | "--min-angle is above --max-angle"
  crossed_dates | "--to 2027-06-20"    | "--from is after --to"
  last_year     | "--to 9999-12-31"    | "--to: has to be in the years 0001 to 9998"
  no_step       | "--step 0s"          | "--step: has to be a whole number of seconds, and at least 1s"
  odd_step      | "--step 1500ms"      | "--step: has to be a whole number of seconds, and at least 1s"
}

test "a wrong option is named, and no table is printed" with scenarios {
  with_tool(() => {
    for mistake in Mistake.all {
      expect run_command("{golden} {mistake.arguments}")
        == CommandResult { exit_code: 2, stderr: "backtrack: {mistake.message} (see --help)\n" }
    }
  })
}

test "a slope that's left out isn't taken to be flat" with scenarios {
  with_tool(() => {
    expect run_command(golden.replace("--slope-across 5 ", "")) == CommandResult {
      exit_code: 2,
      stderr: "backtrack: --slope-across is needed (see --help)\n",
    }
  })
}

test "nor has any other option a default" with scenarios {
  words = golden.words().list()
  with_tool(() => {
    for at in 0..words.size by 2 {
      others = "{words[..at].join(" ")} {words[at + 2..].join(" ")}"
      expect run_command(others.trim())
        == CommandResult { exit_code: 2, stderr: "backtrack: {words[at]} is needed (see --help)\n" }
    }
  })
}

test "options at the very ends of their ranges still get a table" with scenarios {
  extreme = each(
    "--latitude 90 --longitude 180 --azimuth 360",
    "--latitude -90 --longitude -180 --azimuth 0",
    "--spacing 1.7e308 --width 5e-324",
    "--spacing 1 --width 0.9999999999999999",
    "--slope-along 89.99999999999999 --slope-across -89.99",
    "--min-angle 90 --max-angle 90",
    "--from 0001-01-01 --to 0001-01-01 --zone Asia/Manila",
    "--from 9998-12-31 --to 9998-12-31",
  )

  with_tool(() => {
    run = run_command("{golden} {extreme}")
    expect run.exit_code == 0 and run.stderr == "" and run.stdout.lines().size == 1 + 8
  })
}

test "a reader that goes away ends the tool with 141" with scenarios {
  with_tool(() => {
    process = start_command(golden)
    process.close_output()
    expect process.wait_for_exit(1m) == 141
  })
}
