// The moments that get a line in the table.
import time
import zone { Zone }

// The last day ends where the next begins, and that has to be a date too, in every time zone.
pub type Day = time.Date where 1 <= it.year <= 9998, "has to be in the years 0001 to 9998"

// The table shows times to the second, so a finer step would print one time twice.
pub type Step = Duration
  where it >= 1s and it.micros() % 1_000_000 == 0,
    "has to be a whole number of seconds, and at least 1s"

// Steps are counted in elapsed time, so they stay even when the clocks change. `end` isn't a step.
pub data Schedule { start: Moment, end: Moment, step: Step }

// Returns the schedule from the start of the first day to the end of the last, by the local clocks.
pub fn of_days(clocks: Zone, first: Day, last: Day, step: Step) -> Schedule {
  day_after = last.plus_days(1) else panic("a Day is before the year 9999")
  Schedule { start: clocks.start_of_day(first), end: clocks.start_of_day(day_after), step }
}

pub fn Schedule.count(self) -> Int {
  // It counts each step that's before the end, and no other.
  claim result >= 0
  claim every index: Size { (index < result) == (@micros_at(index) < @end.micros()) }

  if @end <= @start { return 0 }
  (@end - @start).micros().ceil_div(@step.micros())
}

pub fn Schedule.at(self, index: Int) -> Moment {
  require 0 <= index < @count()
  claim result.micros() == @micros_at(index)
  claim @start <= result < @end

  @start + @step * index
}

spec fn Schedule.micros_at(self, index: Int) -> Int { @start.micros() + index * @step.micros() }

pub proof fn each_step_is_later(schedule: Schedule, earlier: Int, later: Int) {
  require 0 <= earlier < later < schedule.count()
  claim schedule.at(earlier).seconds() < schedule.at(later).seconds()
}
