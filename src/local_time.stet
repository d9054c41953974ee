// Reads a time zone, and writes times in it.
import time
import tzdata
import zone { Zone }

// Reads an IANA name such as America/Denver, or a fixed offset from UTC such as -07:00.
pub fn parse_zone(text: Str) -> Zone? {
  if text.strip_prefix("+") is some(ahead) { return fixed_zone(1, ahead) }
  if text.strip_prefix("-") is some(behind) { return fixed_zone(-1, behind) }
  tzdata.load(text)
}

fn fixed_zone(sign: Int, hours_and_minutes: Str) -> Zone? {
  if hours_and_minutes.size != "HH:MM".size { return none }
  offset = try time.TimeOfDay.parse(hours_and_minutes)
  seconds = sign * (offset.hour * 3600 + offset.minute * 60)
  Zone.from_changes(zone.Offset { seconds, name: "" }, [])
}

// Writes the local time with its offset, which tells apart the two runs of a repeated hour.
pub fn format(clocks: Zone, at: Moment) -> Text {
  text = clocks.format("%FT%T%:z", at)

  // Some old offsets have seconds. Without them, the text would name another moment.
  odd_seconds = Int(clocks.offset_at(at).seconds).abs() % 60
  if odd_seconds == 0 { text } else { "{text}:{odd_seconds.zero_pad(2)}" }
}
