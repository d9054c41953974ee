// Runs the real main on a simulated machine, to try its options and exit codes. The tests of its
// tables are in end_to_end/.
import server/scenarios { CommandResult, run_command, start_command }
import ./end_to_end/runs { hillside, refused, rolling, run_survey }

// Those tests use this too, since only this file can name main.
pub fn with_tool(scene: fn()) { scenarios.run(main, autostart: false, scene) }

table Mistake   | arguments: Str       | message: Str {
  latitude      | "--latitude 90.1"    | "--latitude: has to be from -90 to 90"
  not_a_number  | "--latitude nan"     | "--latitude has to be a number, such as 0.5 or 1e-8"
  longitude     | "--longitude -181"   | "--longitude: has to be from -180 to 180"
  zone          | "--zone Denver"      | "--zone has to be a name like America/Denver, or an offset like -07:00"
  azimuth       | "--azimuth -1"       | "--azimuth: has to be from 0 to 360"
  along         | "--slope-along 90"   | "--slope-along: has to be above -90 and below 90"
  across        | "--slope-across -90" | "--slope-across: has to be above -90 and below 90"
  no_width      | "--width 0"          | "--width: has to be above 0"
  too_wide      | "--width 5.5"        | "--width has to be less than --spacing"
  face_down     | "--max-angle 90.01"  | "--max-angle: has to be from -90 to 90"
  fine_stop     | "--max-angle 59.995" | "--max-angle has to be a number with at most 2 decimal places"
  crossed_stops | "--min-angle 61"     | "--min-angle is above --max-angle"
  crossed_dates | "--to 2027-06-20"    | "--from is after --to"
  last_year     | "--to 9999-12-31"    | "--to: has to be in the years 0001 to 9998"
  no_step       | "--step 0s"          | "--step: has to be a whole number of seconds, and at least 1s"
  odd_step      | "--step 1500ms"      | "--step: has to be a whole number of seconds, and at least 1s"
  low_deadband  | "--deadband -0.01"   | "--deadband: has to be from 0 to 90"
  high_deadband | "--deadband 90.01"   | "--deadband: has to be from 0 to 90"
  fine_deadband | "--deadband 0.125"   | "--deadband has to be a number with at most 2 decimal places"
  word_deadband | "--deadband nan"     | "--deadband has to be a number with at most 2 decimal places"
}

test "a wrong option is named, and no table is printed" with scenarios {
  with_tool(() => {
    for mistake in Mistake.all {
      expect run_command("{hillside} {mistake.arguments}")
        == CommandResult { exit_code: 2, stderr: "backtrack: {mistake.message} (see --help)\n" }
    }
  })
}

test "a slope that's left out isn't taken to be flat" with scenarios {
  with_tool(() => {
    expect run_command(hillside.replace("--slope-across 5 ", "")) == CommandResult {
      exit_code: 2,
      stderr: "backtrack: --slope-across is needed (see --help)\n",
    }
  })
}

test "each required option is asked for if it's left out" with scenarios {
  words = hillside.words().list()
  with_tool(() => {
    for at in 0..words.size by 2 {
      others = "{words[..at].join(" ")} {words[at + 2..].join(" ")}"
      expect run_command(others.trim())
        == CommandResult { exit_code: 2, stderr: "backtrack: {words[at]} is needed (see --help)\n" }
    }
  })
}

test "a survey can't be given with an option that it replaces" with scenarios {
  option = each("--spacing", "--slope-across")
  with_tool(() => {
    expect run_survey(rolling, "{option} 5.5")
      == refused("{option} can't be used with --survey (see --help)")
  })
}

test "options at the very ends of their ranges still get a table" with scenarios {
  extreme = each(
    "--latitude 90 --longitude 180 --azimuth 360",
    "--latitude -90 --longitude -180 --azimuth 0",
    "--spacing 1.7e308 --width 5e-324",
    "--spacing 1 --width 0.9999999999999999",
    "--slope-along 89.99999999999999 --slope-across -89.99",
    "--min-angle 90 --max-angle 90",
    "--min-angle -90 --max-angle 90 --deadband 90",
    "--from 0001-01-01 --to 0001-01-01 --zone Asia/Manila",
    "--from 9998-12-31 --to 9998-12-31",
  )

  with_tool(() => {
    run = run_command("{hillside} {extreme}")
    expect run.exit_code == 0 and run.stderr == "" and run.stdout.lines().size == 1 + 8
  })
}

test "a reader that goes away ends the tool with 141" with scenarios {
  with_tool(() => {
    process = start_command(hillside)
    process.close_output()
    expect process.wait_for_exit(1m) == 141
  })
}
