// The table of commanded angles.
import zone { Zone }
import ./drive { Stops }
import ./local_time
import ./rows { Layout }
import ./schedule { Schedule }
import ./sun { Site }

pub data Tracker { site: Site, clocks: Zone, layout: Layout, stops: Stops }

pub fn print(tracker: Tracker, steps: Schedule) {
  // After the heading there's one line for each step, in order, and nothing else.
  claim before Console.print(text) {
    spec done = Console.print.calls.size
    if done == 0 {
      text == heading()
    } else {
      done <= steps.count() and text == line(tracker, steps.at(done - 1))
    }
  }

  claim Console.print.calls.size == 1 + steps.count()

  Console.print(heading())
  for index in 0..steps.count() { Console.print(line(tracker, steps.at(index))) }
}

fn heading() -> Text {
  columns("time", "sun_azimuth", "sun_elevation", "angle", "mark", "drive")
}

fn line(tracker: Tracker, at: Moment) -> Text {
  position = sun.position(tracker.site, at)
  command = drive.command(tracker.layout, tracker.stops, position)
  columns(
    local_time.format(tracker.clocks, at),
    position.azimuth.text(),
    position.elevation.text(),
    command.angle.text(),
    command.mark.name,
    command.state.name,
  )
}

fn columns(time: Str, azimuth: Str, elevation: Str, angle: Str, mark: Str, state: Str) -> Text {
  numbers = "{azimuth.pad_start(11)}  {elevation.pad_start(13)}  {angle.pad_start(6)}"
  "{time.pad_end(25)}  {numbers}  {mark.pad_end(12)}  {state}"
}
