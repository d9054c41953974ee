import tzdata
import ./clock_model { date_named, moment_named }
import ./local_time

fn day(text: Str) -> Day { time.Date.parse(text) else panic("that's a date") }

fn times(name: Str, first: Str, last: Str, step: Step) -> List<Text> {
  clocks = local_time.parse_zone(name) else panic("that's a zone")
  schedule = of_days(clocks, day(first), day(last), step)
  List.filled_by(schedule.count(), index => local_time.format(clocks, schedule.at(index)))
}

test "a range has both of its days, but not the midnight after them" {
  expect times("+02:00", "2028-02-28", "2028-02-29", 12h).join(" ")
    == "2028-02-28T00:00:00+02:00 2028-02-28T12:00:00+02:00 "
      + "2028-02-29T00:00:00+02:00 2028-02-29T12:00:00+02:00"
}

test "a step needn't divide a day, and may be longer than the range" {
  expect times("UTC", "2027-01-01", "2027-01-02", 17h).last() == "2027-01-02T10:00:00+00:00"
  expect times("UTC", "2027-01-01", "2027-01-01", 1000h) == ["2027-01-01T00:00:00+00:00"]
}

test "a day is an hour shorter or longer when the clocks change" {
  spring = times("America/Denver", "2027-03-14", "2027-03-14", 1h)
  expect spring.size == 23
  expect spring[1] == "2027-03-14T01:00:00-07:00" and spring[2] == "2027-03-14T03:00:00-06:00"

  autumn = times("America/Denver", "2027-11-07", "2027-11-07", 1h)
  expect autumn.size == 25
  expect autumn[1] == "2027-11-07T01:00:00-06:00" and autumn[2] == "2027-11-07T01:00:00-07:00"
}

test "the clocks may skip a midnight, or a whole day" {
  expect times("America/Santiago", "2024-09-08", "2024-09-08", 1h)[0] == "2024-09-08T01:00:00-03:00"
  expect times("Pacific/Apia", "2011-12-30", "2011-12-30", 1h).is_empty()
}

test "the first and last days work in the farthest zones" {
  offset = each("+23:59", "-23:59")
  date = each("0001-01-01", "9998-12-31")
  expect times(offset, date, date, 23h) == ["{date}T00:00:00{offset}", "{date}T23:00:00{offset}"]
}

test "when the clocks go back over midnight, the repeated hour is in the new day's table" {
  expect times("America/St_Johns", "2006-10-28", "2006-10-28", 1h).size == 24
  expect times("America/St_Johns", "2006-10-29", "2006-10-29", 1h).first_items(3).join(" ")
    == "2006-10-29T00:00:00-02:30 2006-10-29T00:00:00-03:30 2006-10-29T01:00:00-03:30"
  expect times("America/St_Johns", "2006-10-29", "2006-10-29", 30m)[1]
    == "2006-10-28T23:30:00-03:30"
}

// Returns the time as the table would print it, which has to name that very moment.
fn printed(clocks: Zone, at: Moment) -> Text {
  text = local_time.format(clocks, at)
  expect moment_named(text) == at
  text
}

test "at every clock change in every zone, times read back and the day has the right ends" {
  set_time_limit(120s)
  var checked = 0
  for name in tzdata.names() {
    clocks = local_time.parse_zone(name) else panic("that's a zone")
    for change in clock_model.changes(clocks) {
      for at in [change - 1s, change] {
        date = date_named(printed(clocks, at))
        steps = of_days(clocks, date, date, 1s)
        expect date_named(printed(clocks, steps.at(0) - 1s)) < date
        expect date_named(printed(clocks, steps.at(0))) == date

        last = steps.at(steps.count() - 1)
        expect date_named(printed(clocks, last)) == date
        expect date_named(printed(clocks, last + 1s)) > date
      }

      checked += 1
    }
  }

  expect checked > 30_000
}
