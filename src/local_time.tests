fn shown(name: Str, at: Str) -> Text {
  clocks = parse_zone(name) else panic("that's a zone")
  format(clocks, time.parse(at) else panic("that's a time"))
}

test "a zone is a name or an offset" {
  expect shown("America/Denver", "2027-06-21T18:00:00Z") == "2027-06-21T12:00:00-06:00"
  expect shown("-07:00", "2027-06-21T18:00:00Z") == "2027-06-21T11:00:00-07:00"
  expect shown("+05:45", "2027-06-21T19:00:00Z") == "2027-06-22T00:45:00+05:45"
  expect shown("-00:30", "2027-06-21T18:00:00Z") == "2027-06-21T17:30:00-00:30"
  expect shown("UTC", "2027-06-21T18:00:00Z") == "2027-06-21T18:00:00+00:00"
}

test "a zone that's neither a name nor an offset is refused" {
  text = each("", "Mars/Olympus", "7", "-7", "07:00", "+24:00", "+05:60", "+05:30:15", "UTC+2")
  expect parse_zone(text) is none
}

test "an offset keeps its seconds" {
  expect shown("Africa/Monrovia", "1971-06-01T12:00:00Z") == "1971-06-01T11:15:30-00:44:30"
}
