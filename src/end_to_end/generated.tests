// Runs the whole program on generated requests, and checks its tables against the models.
import random
import time
import tzdata
import zone { Zone }
import server/scenarios { CommandResult, run_command, write_file }
import ../clock_model { first_moment_of, moment_named, on_the_clock }
import ../commands { Mark }
import ../drive
import ../main { with_tool }
import ../random_farms { Farm }
import ../ray_checks
import ../ray_model
import ../rows
import ../stops { Stops }
import ../sun
import ./requests {
  Gap, Request, days_after, layouts_beside, random_axles, random_deadband, random_request,
  random_survey_request, survey_text, untidy,
}
import ./runs { run_survey, warning_for }
import ./tables { Table, read_table }

type DayOfYear = Int where 0 <= it < 365
type Minutes = Int where 20 <= it <= 300

// Runs the tool, reads its table back, and checks every line against the clock and ray models.
fn check_table(request: Request) {
  lines = read_table(run_command(request.even_ground_arguments())).lines
  start = first_moment_of(request.clocks, request.first_day)
  end = first_moment_of(request.clocks, days_after(request.first_day, request.days))
  expect lines.size == (end - start).seconds().ceil_div(request.step.seconds())
  for index, line in lines {
    moment = start + request.step * index
    expect moment_named(line.step.time) == moment
    expect time.parse("{line.step.time[..19]}Z") == on_the_clock(request.clocks, moment)

    position = sun.position(request.site, moment)
    expect line.step.azimuth == position.azimuth.text()
    expect line.step.elevation == position.elevation.text()

    ray_checks.check_command(request.layout, request.stops, position, line.command(), stride: 2)
  }
}

test "every printed line on even ground keeps the rules, by a traced ray" (
  site: sun.Site,
  farm: Farm,
  one_stop: rows.Angle,
  other_stop: rows.Angle,
  day: DayOfYear,
  minutes: Minutes,
) with scenarios {
  request = Request {
    site,
    zone_name: "UTC",
    clocks: Zone.new_utc(),
    layout: farm.layout(),
    stops: Stops { low: min(one_stop, other_stop), high: max(one_stop, other_stop) },
    first_day: days_after(time.Date { year: 2027, month: 1, day: 1 }, day),
    days: 2,
    step: 1m * minutes,
  }

  with_tool(() => check_table(request))
}

test "a table around a clock change keeps the rules, in any zone" (seed: Int) with scenarios {
  var rng = random.new(seed)
  name = rng.choice(tzdata.names()) else panic("there are zones")
  clocks = tzdata.load(name) else panic("that's a zone")
  change = rng.choice(clock_model.changes(clocks)) else Moment.epoch()  // Some never change.
  request = random_request(edit rng, name, clocks, time.date(on_the_clock(clocks, change)))
  with_tool(() => check_table(request))
}

test "a table at any fixed offset keeps the rules, in any year" (seed: Int) with scenarios {
  var rng = random.new(seed)
  minutes = rng.between(-1439, 1439)
  sign = if minutes < 0 { "-" } else { "+" }
  name = "{sign}{(minutes.abs() / 60).zero_pad(2)}:{(minutes.abs() % 60).zero_pad(2)}"
  clocks = Zone.from_changes(zone.Offset { seconds: 60 * minutes, name: "" }, [])
  day = days_after(time.Date { year: 1, month: 1, day: 2 }, rng.below(9997 * 365))
  request = random_request(edit rng, name, clocks, day)
  with_tool(() => check_table(request))
}

fn table_for(arguments: Str) -> Table { read_table(run_command(arguments)) }

// Checks that no row of a whole survey's table shades the next, at their two angles.
fn check_neighbours(site: sun.Site, gaps: [Gap], whole: Table) {
  for gap in gaps {
    (on_left, on_right) = (whole.angles_of(gap.left_drive), whole.angles_of(gap.right_drive))
    for index, line in whole.lines {
      position = line.sun_over(site)
      if position.elevation < 0 { continue }
      expect ray_model.overlap(gap.layout, position, F64(on_left[index]), F64(on_right[index]))
        < ray_model.tie
    }
  }
}

test "a survey's tables keep the rules, and no row shades the next at their two angles" (seed: Int)
    with scenarios {
  var rng = random.new(seed)
  request = random_survey_request(edit rng)
  axles = random_axles(edit rng, is_even: false)
  var shuffled = copy axles
  rng.shuffle(edit shuffled)
  names = Set.of(shuffled.map(axle => axle.drive)).keys()
  gaps = request.gaps(axles)

  with_tool(() => {
    write_file("rows.csv", survey_text(shuffled))
    whole = table_for(request.survey_arguments())
    expect whole.drives == names
    expect whole.steps() == table_for(request.even_ground_arguments()).steps()
    check_neighbours(request.site, gaps, whole)

    singles = names.map(name => table_for("{request.survey_arguments()} --drive {name}"))
    for index, name in names {
      single = singles[index]
      expect single.steps() == whole.steps() and single.angles() == whole.angles_of(name)

      motor = drive.Drive { name, stops: request.stops, gaps: layouts_beside(name, gaps) }
      for line in single.lines {
        ray_checks.check_drive(motor, line.sun_over(request.site), line.command(), stride: 5)
      }
    }

    for index, line in whole.lines {
      marks = singles.map(single => single.lines[index].mark)
      expect line.mark == if marks.has(:backtracking) { Mark.backtracking } else { marks[0] }
    }
  })
}

test "wherever a survey is cut, its table has a warning or comes from whole lines" (seed: Int)
    with scenarios {
  var rng = random.new(seed)
  axles = random_axles(edit rng, is_even: false)
  text = untidy(edit rng, survey_text(axles))
  changes = if rng.chance(0.5) { "--step 9h" } else { "--step 9h --drive {axles[1].drive}" }
  sizes = List.filled_by(8, _ => rng.between(0, text.size)) + [text.size - 1, text.size]
  with_tool(() => {
    for size in sizes {
      kept = text[..size]
      unfinished = kept.split('\n').last() else panic("there's always a last part")
      run = run_survey(kept, changes)
      if unfinished.replace(",", "").is_blank() {
        expect run == run_survey(kept.trim_suffix(unfinished), changes)
        expect run.exit_code == 2 or run.stderr == ""
        continue
      }

      // Only the warning sets it apart from a file that has that line break.
      finished = run_survey("{kept}\n", changes)
      if finished.exit_code == 0 {
        expect run == CommandResult { ..finished, stderr: warning_for(kept.count("\n") + 1) }
      } else {
        expect run == finished and finished.stderr.lines().size == 1
      }
    }
  })
}

test "if all the gaps are alike, each drive gets the table for even ground" (seed: Int)
    with scenarios {
  var rng = random.new(seed)
  request = random_survey_request(edit rng)
  axles = random_axles(edit rng, is_even: true)
  even = Request { ..request, layout: request.gap_between(axles[0], axles[1]).layout }
  deadband = random_deadband(edit rng)
  with_tool(() => {
    write_file("rows.csv", survey_text(axles.reversed()))
    for option in ["", "--deadband {deadband}"] {
      expected = run_command("{even.even_ground_arguments()} {option}")
      expect expected.exit_code == 0
      for name in Set.of(axles.map(axle => axle.drive)) {
        expect run_command("{request.survey_arguments()} --drive {name} {option}") == expected
      }
    }
  })
}

// Checks a drive's table with a deadband against its table without one, and returns the first.
fn checked_deadband_table(
  request: Request,
  arguments: Str,
  gaps: [rows.Layout],
  deadband: rows.Hundredths,
) -> Table {
  (plain, spared) = (table_for(arguments), table_for("{arguments} --deadband {deadband}"))
  expect spared.drives == plain.drives
  expect spared.steps() == plain.steps() and spared.marks() == plain.marks()

  var previous: rows.Hundredths? = none
  for index, line in plain.lines {
    position = line.sun_over(request.site)
    (usual, printed) = (line.command(), spared.lines[index].command())
    ray_checks.check_deadband(
      gaps, request.stops, position, usual, previous, deadband, printed.angle,
    )

    is_on_stop = printed.angle == request.stops.low or printed.angle == request.stops.high
    expect printed == usual or printed.state.name == if is_on_stop { "pinned" } else { "free" }
    expect printed.angle != usual.angle or printed == usual
    previous = printed.angle
  }

  spared
}

test "on any even ground, a drive waits, moves or carries on as traced rays say it should" (
  seed: Int,
) with scenarios {
  var rng = random.new(seed)
  day = days_after(time.Date { year: 2027, month: 1, day: 2 }, rng.below(365))
  request = random_request(edit rng, "UTC", Zone.new_utc(), day)
  deadband = random_deadband(edit rng)
  with_tool(() => {
    _ = checked_deadband_table(request, request.even_ground_arguments(), [request.layout], deadband)
  })
}

test "a survey's drives wait, move or carry on as traced rays say, and shade no neighbour" (
  seed: Int,
) with scenarios {
  var rng = random.new(seed)
  request = random_survey_request(edit rng)
  axles = random_axles(edit rng, is_even: false)
  gaps = request.gaps(axles)
  deadband = random_deadband(edit rng)
  with_tool(() => {
    write_file("rows.csv", survey_text(axles))
    arguments = request.survey_arguments()
    (plain, whole) = (table_for(arguments), table_for("{arguments} --deadband {deadband}"))
    expect whole.steps() == plain.steps() and whole.marks() == plain.marks()
    check_neighbours(request.site, gaps, whole)

    for name in whole.drives {
      single = checked_deadband_table(
        request,
        "{arguments} --drive {name}",
        layouts_beside(name, gaps),
        deadband,
      )
      expect single.angles() == whole.angles_of(name)
    }
  })
}
