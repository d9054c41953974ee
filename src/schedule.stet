// The moments that get a line in the table.
import time
import zone { Zone }

// The last day ends where the next begins, and that has to be a date too, in every time zone.
pub type Day = time.Date where 1 <= it.year <= 9998, "has to be in the years 0001 to 9998"

// The table shows times to the second, so a finer step would print one time twice.
pub type Step = Duration
  where it >= 1s and it.micros() % 1_000_000 == 0,
    "has to be a whole number of seconds, and at least 1s"

// Steps are counted in elapsed time, so they stay even when the clocks change. `end` isn't a step.
pub data Schedule { start: Moment, end: Moment, step: Step }

// Returns the schedule from the start of the first day to the end of the last, by the local clocks.
pub fn of_days(clocks: Zone, first: Day, last: Day, step: Step) -> Schedule {
  claim result.spans(clocks, first, last) and result.step == step

  day_after = last.plus_days(1) else panic("a Day is before the year 9999")
  Schedule { start: clocks.start_of_day(first), end: clocks.start_of_day(day_after), step }
}

// Whether it starts the moment that the clocks first reach one day, and ends the moment that they
// first pass the other.
pub spec fn Schedule.spans(self, clocks: Zone, first: Day, last: Day) -> Bool {
  day_at(clocks, @start) >= time.epoch_day(first)
    and day_at(clocks, @end) > time.epoch_day(last)
    and (every at: Moment {
      if at < @start { day_at(clocks, at) < time.epoch_day(first) }
    })
    and (every at: Moment {
      if at < @end { day_at(clocks, at) <= time.epoch_day(last) }
    })
}

spec fn day_at(clocks: Zone, at: Moment) -> Int { time.epoch_day(clocks.to_local(at).date) }

pub fn Schedule.count(self) -> Int {
  // It counts each step that's before the end, and no other.
  claim result >= 0
  claim every index: Size { (index < result) == (@micros_at(index) < @end.micros()) }

  if @end <= @start { return 0 }
  (@end - @start).micros().ceil_div(@step.micros())
}

pub fn Schedule.at(self, index: Int) -> Moment {
  require 0 <= index < @count()
  claim result.micros() == @micros_at(index)
  claim @start <= result < @end

  @start + @step * index
}

spec fn Schedule.micros_at(self, index: Int) -> Int { @start.micros() + index * @step.micros() }

pub proof fn each_step_is_later(schedule: Schedule, earlier: Int, later: Int) {
  require 0 <= earlier < later < schedule.count()
  claim schedule.at(earlier).seconds() < schedule.at(later).seconds()
}
