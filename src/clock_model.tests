// Reads the table's times back, for tests, without asking the zone what they should be.
import time
import zone { Zone }

// Returns the moment that a time such as 2027-06-21T06:00:00-06:00 names. The offset may have
// seconds, which RFC 3339 doesn't allow.
pub fn moment_named(text: Str) -> Moment {
  expect text.size is 25 | 28
  shown = time.parse("{text[..19]}Z") else panic("that's a date and a time")
  offset = time.TimeOfDay.parse(text[20..]) else panic("that's an offset")
  ahead = 1h * offset.hour + 1m * offset.minute + 1s * offset.second
  match text[19] {
    '+' => shown - ahead
    '-' => shown + ahead
    else => panic("an offset has a sign")
  }
}

pub fn date_named(text: Str) -> time.Date {
  time.Date.parse(text[..10]) else panic("that's a date")
}

// Returns each moment up to 2040 at which the clocks change.
pub fn changes(clocks: Zone) -> List<Moment> {
  var found = List<Moment>(), at = moment_named("1800-01-01T00:00:00+00:00")
  while clocks.next_change(at) is some(change) and time.date(change).year <= 2040 {
    found.push(change)
    at = change
  }

  found
}

// Returns the first moment at which the clocks show this date or a later one, by watching them.
pub fn first_moment_of(clocks: Zone, date: time.Date) -> Moment {
  midnight = moment_named("{date}T00:00:00+00:00")
  var at = midnight - 24h
  while on_the_clock(clocks, at) < midnight { at += 1m }
  while on_the_clock(clocks, at - 1s) >= midnight { at -= 1s }
  at
}

// Returns the moment at which a clock in UTC would show what these clocks do.
pub fn on_the_clock(clocks: Zone, at: Moment) -> Moment { at + 1s * clocks.offset_at(at).seconds }
