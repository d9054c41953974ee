// The command line.
import cli
import ./drive
import ./local_time
import ./report
import ./rows
import ./schedule
import ./sun

// Prints a single-axis tracker's angles, backtracking so that no row shades the next.
// Angles and slopes are in degrees. Right and left are as you look toward --azimuth.
data Options {
  latitude: sun.Latitude,          // north is positive
  longitude: sun.Longitude,        // east is positive
  zone: Text,                      // a name like America/Denver, or an offset like -07:00
  azimuth: rows.Azimuth,           // where the rows point, clockwise from north
  slope_along: rows.SlopeAlong,    // positive if the rows fall toward --azimuth
  slope_across: rows.SlopeAcross,  // positive if the ground falls to the right
  spacing: rows.Length,            // from axle to axle, measured level
  width: rows.Length,              // of a panel, across the row, in the unit of --spacing
  min_angle: rows.Angle,           // the drive's lower stop. Negative faces left
  max_angle: rows.Angle,           // the drive's upper stop. Positive faces right
  from: schedule.Day,              // the first day, as YYYY-MM-DD
  to: schedule.Day,                // the last day, which is included
  step: schedule.Step,             // the time between lines, such as 30s, 5m or 1h
}
  where width < spacing, "--width has to be less than --spacing",
    min_angle <= max_angle, "--min-angle is above --max-angle",
    from <= to, "--from is after --to"

Options is cli.Cli {
  latitude as "--latitude DEGREES",
  longitude as "--longitude DEGREES",
  zone as "--zone ZONE",
  azimuth as "--azimuth DEGREES",
  slope_along as "--slope-along DEGREES",
  slope_across as "--slope-across DEGREES",
  spacing as "--spacing LENGTH",
  width as "--width LENGTH",
  min_angle as "--min-angle DEGREES",
  max_angle as "--max-angle DEGREES",
  from as "--from DATE",
  to as "--to DATE"
}

fn main() -> u8 {
  options = cli.read<Options>("backtrack") catch e { return cli.report(e) }
  clocks = local_time.parse_zone(options.zone) else {
    message: LogLine = "--zone has to be a name like America/Denver, or an offset like -07:00"
    return cli.report(cli.invalid("backtrack", message))
  }

  steps = schedule.of_days(clocks, options.from, options.to, options.step)
  tracker = report.Tracker {
    site: sun.Site { latitude: options.latitude, longitude: options.longitude },
    clocks,
    layout: rows.Layout {
      azimuth: options.azimuth,
      slope_along: options.slope_along,
      slope_across: options.slope_across,
      spacing: options.spacing,
      width: options.width,
    },
    stops: drive.Stops { low: options.min_angle, high: options.max_angle },
  }

  report.print(tracker, steps)
  0
}
