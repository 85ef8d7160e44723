import ./samples { calls, city, day, hour, lasting, spring_calls, utc }

fn groups(occurrences: [Occurrence], zone_names: [Str]) -> List<List<Size>> {
  arrange(occurrences, zone_names.map(name => city(name))).map(line => line.places)
}

test "places share a line only if they agree on every occurrence" {
  names = ["America/Denver", "Europe/London", "America/Phoenix", "Europe/Lisbon"]
  expect groups(spring_calls()[..2], names) == [[0, 2], [1, 3]]
  expect groups(spring_calls(), names) == [[0], [1, 3], [2]]
}

test "places that agree on a start but not on its end are kept apart" {
  names = ["Europe/London", "Africa/Abidjan"]
  expect groups([lasting(29m, "2027-03-28 00:30")], names) == [[0, 1]]
  expect groups([lasting(30m, "2027-03-28 00:30")], names) == [[0], [1]]
}

test "the same time of day on different dates isn't agreement" {
  expect groups(spring_calls(), ["Pacific/Honolulu", "Pacific/Kiritimati"]) == [[0], [1]]
}

test "the weeks between two countries' clock changes are one exception" {
  line = arrange(spring_calls(), [city("Europe/London")])[0]
  expect line.usual.slot.start.time == hour("14:00") and line.usual.dates.size == 6
  expect line.exceptions.size == 1
  expect line.exceptions[0].slot.start.time == hour("13:00")
  expect line.exceptions[0].dates == [day("2027-03-16"), day("2027-03-23")]
}

test "the usual time is the commonest, even if it isn't the first" {
  line = arrange(spring_calls(), [city("Asia/Tokyo")])[0]
  expect line.usual.slot.start.time == hour("22:00")
}

test "a tie goes to the time that comes first, whatever the caller's order" {
  series = calls(4, "0 9 * * tue", "America/New_York", "2027-03-01")
  line = arrange(series.reversed(), [city("Asia/Tokyo")])[0]
  expect line.usual.slot.start.time == hour("23:00")
}

test "a tie goes to the first time, even if it's earlier in the day" {
  series = [lasting(1h, "2027-03-09 15:00"), lasting(1h, "2027-03-02 14:00")]
  expect arrange(series, [city("UTC")])[0].usual.slot.start.time == hour("14:00")
}

test "occurrences that start together are put in order by their ends" {
  start = utc("2027-03-02 14:00")
  series = [
    Occurrence { start, end: start + 1h },
    Occurrence { start, end: start },
    Occurrence { start },
  ]
  line = arrange(series, [city("UTC")])[0]
  expect line.usual.slot.end is none
  expect line.exceptions.map(timing => timing.slot.end?.clock.time)
    == [some(hour("14:00")), some(hour("15:00"))]
}

test "an occurrence that's given twice counts once" {
  places = [city("Asia/Tokyo")]
  first = spring_calls()[0]
  expect arrange(spring_calls() + List.filled(9, first), places) == arrange(spring_calls(), places)
}

test "a longer week, or one with no end, is an exception" {
  var series = spring_calls()
  series[1] = lasting(2h, "2027-03-09 14:00")
  series[2] = Occurrence { start: utc("2027-03-16 13:00") }
  line = arrange(series, [city("America/New_York")])[0]
  expect line.exceptions.map(timing => timing.dates[0]) == [day("2027-03-09"), day("2027-03-16")]
}
