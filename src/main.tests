// These tests run the real main on a simulated machine.
import time
import server/scenarios { CommandResult, run_command, start_command }
import ./ray_model { Farm, best_angle, shaded_share, tie }

// A test changes one of these by giving it again, since an option's last value is the one used.
const golden = "--latitude 39.74 --longitude -105.18 --zone America/Denver --azimuth 180 "
  + "--slope-along 2 --slope-across 5 --spacing 5.5 --width 2.2 --min-angle -60 --max-angle 60 "
  + "--from 2027-06-21 --to 2027-06-21 --step 3h"

fn with_tool(scene: fn()) { scenarios.run(main, autostart: false, scene) }

test "a summer day on a hillside in Colorado" with scenarios {
  expected = """
    time                       sun_azimuth  sun_elevation   angle  mark          drive
    2027-06-21T00:00:00-06:00      344.169        -25.166    0.00  stowed        free
    2027-06-21T03:00:00-06:00       28.855        -21.132    0.00  stowed        free
    2027-06-21T06:00:00-06:00       62.303          3.882   -0.84  backtracking  free
    2027-06-21T09:00:00-06:00       88.697         36.911  -53.13  tracking      free
    2027-06-21T12:00:00-06:00      136.321         69.021  -14.70  tracking      free
    2027-06-21T15:00:00-06:00      245.455         60.375   27.17  tracking      free
    2027-06-21T18:00:00-06:00      279.484         26.431   60.00  tracking      pinned
    2027-06-21T21:00:00-06:00      306.567         -5.249    0.00  stowed        free
    """
  with_tool(() => {
    expect run_command(golden) == CommandResult { stdout: "{expected}\n" }
  })
}

test "the panels stay stowed through a polar night, and never stow under a midnight sun"
    with scenarios {
  svalbard = "{golden} --latitude 78.2 --longitude 15.6 --zone Arctic/Longyearbyen --step 1h"
  with_tool(() => {
    expect run_command("{svalbard} --from 2027-12-21 --to 2027-12-21").stdout.count("stowed") == 24
    expect run_command(svalbard).stdout.count("tracking") == 24
  })
}

type DayOfYear = Int where 0 <= it < 365
type Minutes = Int where 20 <= it <= 300

fn number(text: Str) -> F64 { text.to_float() else panic("that column holds numbers") }

test "every printed line keeps the rules, by a traced ray" (
  site: sun.Site,
  farm: Farm,
  one_stop: rows.Angle,
  other_stop: rows.Angle,
  day: DayOfYear,
  minutes: Minutes,
) with scenarios {
  layout = farm.layout()
  low = F64(min(one_stop, other_stop))
  high = F64(max(one_stop, other_stop))
  start = (time.parse("2027-01-01T00:00:00Z") else panic("that's a time")) + 24h * day
  arguments = [
    "--latitude {site.latitude} --longitude {site.longitude} --zone UTC",
    "--azimuth {layout.azimuth} --spacing {layout.spacing} --width {layout.width}",
    "--slope-along {layout.slope_along} --slope-across {layout.slope_across}",
    "--min-angle {low} --max-angle {high}",
    "--from {time.date(start)} --to {time.date(start + 24h)} --step {minutes}m",
  ]

  with_tool(() => {
    run = run_command(arguments.join(" "))
    expect run.exit_code == 0 and run.stderr == ""

    lines = run.stdout.lines()
    expect lines.size == 1 + (2 * 24 * 60).ceil_div(minutes)
    for index, line in lines[1..] {
      [at, azimuth, elevation, angle_text, mark, state] =
        line.words().list() else panic("6 columns")
      moment = start + 1m * minutes * index
      expect time.parse(at) == moment

      position = sun.position(site, moment)
      expect azimuth == position.azimuth.text() and elevation == position.elevation.text()

      angle = number(angle_text)
      expect low <= angle <= high
      expect (state != "free") == (angle == low or angle == high)
      expect (mark == "stowed") == (number(elevation) < 0.0)
      if mark == "stowed" { continue }

      share = shaded_share(layout, position, angle)
      if share.abs() > tie { expect (state == "shading") == (share > 0.0) }

      tracking_share = shaded_share(layout, position, best_angle(layout, position))
      if tracking_share.abs() > tie { expect (mark == "backtracking") == (tracking_share > 0.0) }
    }
  })
}

table Mistake   | arguments: Str       | message: Str {
  latitude      | "--latitude 90.1"    | "--latitude: has to be from -90 to 90"
  not_a_number  | "--latitude nan"     | "--latitude has to be a number, such as 0.5 or 1e-8"
  longitude     | "--longitude -181"   | "--longitude: has to be from -180 to 180"
  zone          | "--zone Denver"      | "--zone has to be a name like America/Denver, or an offset like -07:00"
  azimuth       | "--azimuth -1"       | "--azimuth: has to be from 0 to 360"
  along         | "--slope-along 90"   | "--slope-along: has to be above -90 and below 90"
  across        | "--slope-across -90" | "--slope-across: has to be above -90 and below 90"
  no_width      | "--width 0"          | "--width: has to be above 0"
  too_wide      | "--width 5.5"        | "--width has to be less than --spacing"
  face_down     | "--max-angle 90.01"  | "--max-angle: has to be from -90 to 90"
  fine_stop     | "--max-angle 59.995" | "--max-angle has to be a number with at most 2 decimal places"
  crossed_stops | "--min-angle 61"     | "--min-angle is above --max-angle"
  crossed_dates | "--to 2027-06-20"    | "--from is after --to"
  last_year     | "--to 9999-12-31"    | "--to: has to be in the years 0001 to 9998"
  no_step       | "--step 0s"          | "--step: has to be a whole number of seconds, and at least 1s"
  odd_step      | "--step 1500ms"      | "--step: has to be a whole number of seconds, and at least 1s"
}

test "a wrong option is named, and no table is printed" with scenarios {
  with_tool(() => {
    for mistake in Mistake.all {
      expect run_command("{golden} {mistake.arguments}")
        == CommandResult { exit_code: 2, stderr: "backtrack: {mistake.message} (see --help)\n" }
    }
  })
}

test "a slope that's left out isn't taken to be flat" with scenarios {
  with_tool(() => {
    expect run_command(golden.replace("--slope-across 5 ", "")) == CommandResult {
      exit_code: 2,
      stderr: "backtrack: --slope-across is needed (see --help)\n",
    }
  })
}

test "a reader that goes away ends the tool with 141" with scenarios {
  with_tool(() => {
    process = start_command(golden)
    process.close_output()
    expect process.wait_for_exit(1m) == 141
  })
}
