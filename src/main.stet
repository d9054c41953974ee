// The command line.
import cli
import io
import ./deadband { Deadband }
import ./drive
import ./local_time
import ./report
import ./rows
import ./schedule
import ./stops { Stops }
import ./sun
import ./survey
import ./survey_file

// Prints a single-axis tracker's angles, backtracking so that no row shades the next.
// Angles and slopes are in degrees. Right and left are as you look toward --azimuth.
data Options {
  latitude: sun.Latitude,           // north is positive
  longitude: sun.Longitude,         // east is positive
  zone: Text,                       // a name like America/Denver, or an offset like -07:00
  azimuth: rows.Azimuth,            // where the rows point, clockwise from north
  slope_along: rows.SlopeAlong,     // positive if the rows fall toward --azimuth
  slope_across: rows.SlopeAcross?,  // positive if the ground falls to the right
  spacing: rows.Length?,            // from axle to axle, measured level
  survey: cli.File?,                // a drive,position,height file that replaces the two above
  drive: cli.AnyText?,              // print the table for just this one of the survey's drives
  width: rows.Length,               // of a panel, across the row, in the spacing's unit
  min_angle: rows.Angle,            // the drive's lower stop. Negative faces left
  max_angle: rows.Angle,            // the drive's upper stop. Positive faces right
  from: schedule.Day,               // the first day, as YYYY-MM-DD
  to: schedule.Day,                 // the last day, which is included
  step: schedule.Step,              // the time between lines, such as 30s, 5m or 1h
  deadband: Deadband = 0,           // a drive skips a smaller move, unless it would then shade
}
  where survey is not none or drive is none, "--drive needs --survey",
    survey is not none or slope_across is not none, "--slope-across is needed",
    survey is not none or spacing is not none, "--spacing is needed",
    survey is none or spacing is none, "--spacing can't be used with --survey",
    survey is none or slope_across is none, "--slope-across can't be used with --survey",
    spacing is not some(length) or width < length, "--width has to be less than --spacing",
    min_angle <= max_angle, "--min-angle is above --max-angle",
    from <= to, "--from is after --to"

Options is cli.Cli {
  latitude as "--latitude DEGREES",
  longitude as "--longitude DEGREES",
  zone as "--zone ZONE",
  azimuth as "--azimuth DEGREES",
  slope_along as "--slope-along DEGREES",
  slope_across as "--slope-across DEGREES",
  spacing as "--spacing LENGTH",
  survey as "--survey FILE",
  drive as "--drive NAME",
  width as "--width LENGTH",
  min_angle as "--min-angle DEGREES",
  max_angle as "--max-angle DEGREES",
  from as "--from DATE",
  to as "--to DATE",
  deadband as "--deadband DEGREES"
}

fn main() -> u8 {
  // The table is for the site, rows, stops, deadband and range that the user gave.
  claim before report.print(tracker, steps) {
    any cli.read<Options>(_, _, _, _, _) returned options { options.ask_for(tracker, steps) }
  }

  claim before report.print(tracker, _) {
    any cli.read<Options>(_, _, _, _, _) returned options {
      any local_time.parse_zone(name) returned found {
        name == options.zone and identical(found, some(tracker.clocks))
      }
    }
  }

  // With a survey, it's for the drives of the rows that were read from that file.
  claim before report.print(tracker, _) {
    any cli.read<Options>(_, _, _, _, _) returned options {
      options.survey is none or any survey.drives(surveyed, common) returned drives {
        options.ask_for_drives(common, drives, tracker.subject)
          and any survey_file.parse(contents) returned found {
            identical(found, surveyed) and any io.read(path, _) returned read_back {
              read_back == contents and options.survey is some(file) and path == file.path()
            }
          }
      }
    }
  }

  // Before its table, a survey that may be cut short gets one warning, and any other gets none.
  claim before report.print(_, _) {
    every io.read(_, _) returned contents {
      Log.line.calls.size == if survey_file.ends_inside_a_row(contents) { 1 } else { 0 }
    }
  }

  // Unless an option, the zone or the survey is refused, it prints the table once, and nothing
  // else. It exits with 0 only if none of that was lost.
  claim if cli.read<Options> failed _
      or local_time.parse_zone returned none
      or load_survey failed _ {
    report.print never called
  } else {
    report.print.calls.size == 1 and result == if report.print failed _ { 101 } else { 0 }
  }

  claim never uses Console except [report.print, cli.read, cli.report]

  options = cli.read<Options>("backtrack") catch e { return cli.report(e) }
  clocks = local_time.parse_zone(options.zone) else {
    message: LogLine = "--zone has to be a name like America/Denver, or an offset like -07:00"
    return cli.report(cli.invalid("backtrack", message))
  }

  subject = if options.survey is some(file) {
    load_survey(file, options) catch e { return io.report(2, "backtrack: {e}") }
  } else {
    options.even_ground()
  }

  steps = schedule.of_days(clocks, options.from, options.to, options.step)
  site = sun.Site { latitude: options.latitude, longitude: options.longitude }
  tracker = report.Tracker { site, clocks, subject, deadband: options.deadband }
  report.print(tracker, steps) catch e { return io.report(101, "backtrack: {e}") }
  0
}

fn Options.stops(self) -> Stops { Stops { low: @min_angle, high: @max_angle } }

fn Options.even_ground(self) -> report.Subject {
  proved require @survey is none
  claim never panics

  Options { azimuth, slope_along, width, .. } = self
  (some(slope_across), some(spacing)) = (@slope_across, @spacing)
    else panic("Options requires --slope-across and --spacing unless there's a survey")
  :even_ground(rows.Layout { azimuth, slope_along, slope_across, spacing, width }, @stops())
}

// Fails if the survey can't be read, is refused, or doesn't have the drive that --drive names.
// The warning comes last, so that a run that's refused doesn't get one.
fn load_survey(file: cli.File, options: Options) -> report.Subject {
  claim if fails { Log.line never called }

  Options { azimuth, slope_along, width, .. } = options
  common = survey.Common { azimuth, slope_along, width, stops: options.stops() }
  contents = io.read(file.path())
  drives = survey.drives(survey_file.parse(contents), common)
  subject = choose_drives(drives, options.drive?.text())
  warn_if_cut_short(contents)
  subject
}

data UnknownDrive { name: Text }

UnknownDrive is Shown {
  fn text(self) -> LogLine { "the survey has no drive named {@name}" }
}

fn choose_drives(take drives: List<drive.Drive>, only: Str?) -> report.Subject fails UnknownDrive {
  name = only else return :every_drive(drives)
  :one_drive(drives.first_where(motor => motor.name == name) else fail UnknownDrive { name })
}

fn warn_if_cut_short(contents: [u8]) {
  if survey_file.unfinished_line(contents) is some(number) {
    Log.line(
      "backtrack: line {number} of the survey has no line break, so the file may be cut short"
    )
  }
}

spec fn Options.ask_for(self, tracker: report.Tracker, steps: schedule.Schedule) -> Bool {
  tracker.site.latitude == @latitude
    and tracker.site.longitude == @longitude
    and (@survey is not none or @ask_for_even_ground(tracker.subject))
    and tracker.deadband == @deadband
    and steps.spans(tracker.clocks, @from, @to)
    and steps.step == @step
}

spec fn Options.ask_for_even_ground(self, subject: report.Subject) -> Bool {
  subject is :even_ground(layout, stops)
    and layout.azimuth == @azimuth
    and layout.slope_along == @slope_along
    and layout.slope_across == @slope_across
    and layout.spacing == @spacing
    and layout.width == @width
    and stops.low == @min_angle
    and stops.high == @max_angle
}

spec fn Options.ask_for_drives(
  self,
  common: survey.Common,
  drives: [drive.Drive],
  subject: report.Subject,
) -> Bool {
  common.azimuth == @azimuth
    and common.slope_along == @slope_along
    and common.width == @width
    and common.stops.low == @min_angle
    and common.stops.high == @max_angle
    and match subject {
      :even_ground(_, _) => false
      :one_drive(chosen) => @drive is some(name)
        and chosen.name == name.text()
        and any motor in drives { identical(motor, chosen) }
      :every_drive(all) => @drive is none and identical(all, drives)
    }
}
