// The table of commanded angles.
part proofs/words

import io
import zone { Zone }
import ./drive { Stops }
import ./local_time
import ./rows { Layout }
import ./schedule { Schedule }
import ./sun { Site }

pub data Tracker { site: Site, clocks: Zone, layout: Layout, stops: Stops }

// Fails, without working out the rest of the table, once standard output can't be written.
pub fn print(tracker: Tracker, steps: Schedule) fails io.Error {
  // After the heading there's one line for each step, in order, and nothing else.
  claim before Stdout.write(text) {
    spec done = Stdout.write.calls.size
    if done == 0 {
      text == heading().bytes + "\n"
    } else {
      done <= steps.count() and text == line(tracker, steps.at(done - 1)).bytes + "\n"
    }
  }

  claim if succeeds { Stdout.write.calls.size == 1 + steps.count() }
  claim never uses Console except [Stdout.write, Stdout.flush]

  // It fails just when output was lost.
  claim fails == (Stdout.flush returned :failed(_))

  io.with_stdout(add => {
    add("{heading()}\n")
    for index in 0..steps.count() { add("{line(tracker, steps.at(index))}\n") }
  })
}

fn heading() -> Text {
  columns("time", "sun_azimuth", "sun_elevation", "angle", "mark", "drive")
}

fn line(tracker: Tracker, at: Moment) -> Text {
  spec seen = sun.position(tracker.site, at)
  spec chosen = drive.command(tracker.layout, tracker.stops, seen)

  // Split at its spaces, the line has the step's time, the sun at that time, and the command for
  // that sun, in the heading's order.
  claim result.bytes.word_list()
    == local_time.format(tracker.clocks, at).bytes.word_list() + [
      fixed_point_text(seen.azimuth.units, 3),
      fixed_point_text(seen.elevation.units, 3),
      fixed_point_text(chosen.angle.units, 2),
      chosen.mark.name.bytes,
      chosen.state.name.bytes,
    ]

  // It's one line, so long as the time's text is.
  claim if is_one_line(local_time.format(tracker.clocks, at)) { is_one_line(result) }

  position = sun.position(tracker.site, at)
  command = drive.command(tracker.layout, tracker.stops, position)
  proof {
    a_number_is_a_word(position.azimuth.units, 3)
    a_number_is_a_word(position.elevation.units, 3)
    a_number_is_a_word(command.angle.units, 2)
    a_word_is_not_split(command.mark.name.bytes)
    a_word_is_not_split(command.state.name.bytes)
  }

  columns(
    local_time.format(tracker.clocks, at),
    position.azimuth.text(),
    position.elevation.text(),
    command.angle.text(),
    command.mark.name,
    command.state.name,
  )
}

fn columns(time: Str, azimuth: Str, elevation: Str, angle: Str, mark: Str, state: Str) -> Text {
  claim result.bytes.word_list()
    == time.bytes.word_list()
      + azimuth.bytes.word_list()
      + elevation.bytes.word_list()
      + angle.bytes.word_list()
      + mark.bytes.word_list()
      + state.bytes.word_list()

  claim if is_one_line(time)
      and is_one_line(azimuth)
      and is_one_line(elevation)
      and is_one_line(angle)
      and is_one_line(mark)
      and is_one_line(state) {
    is_one_line(result)
  }

  proof columns_stay_apart(time, azimuth, elevation, angle, mark, state)
  numbers = "{azimuth.pad_start(11)}  {elevation.pad_start(13)}  {angle.pad_start(6)}"
  "{time.pad_end(25)}  {numbers}  {mark.pad_end(12)}  {state}"
}
