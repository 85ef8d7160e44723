import ./samples { city, day, hour, lasting, utc }

fn local(occurrence: Occurrence, zone_names: [Str]) -> LocalOccurrence {
  localize(occurrence, zone_names.map(name => city(name).zone))
}

fn bare(text: Str) -> ClockTime { ClockTime { time: hour(text) } }

fn with_offset(text: Str, offset: OffsetSeconds) -> ClockTime {
  ClockTime { time: hour(text), offset }
}

test "the date is the local one" {
  found = local(Occurrence { start: utc("2027-03-02 14:00") }, ["Pacific/Auckland"])
  expect found.date == day("2027-03-03")
  expect found.slot == Slot { start: bare("03:00"), end: none }
}

test "an end at midnight is on the next day" {
  found = local(lasting(1h, "2027-03-02 14:00"), ["Asia/Tokyo"])
  expect found.date == day("2027-03-02")
  expect found.slot.end == End { days_later: 1, clock: bare("00:00") }
}

test "both passes through a repeated hour have their offsets" {
  first = local(Occurrence { start: utc("2027-10-31 00:30") }, ["Europe/London"])
  second = local(Occurrence { start: utc("2027-10-31 01:30") }, ["Europe/London"])
  expect first.slot.start == with_offset("01:30", 3600)
  expect second.slot.start == with_offset("01:30", 0)
}

test "an end in a repeated hour has its offset, though the clocks haven't changed yet" {
  found = local(lasting(1h, "2027-10-30 23:00"), ["Europe/London"])
  expect found.slot.start == bare("00:00")
  expect found.slot.end == End { days_later: 0, clock: with_offset("01:00", 3600) }
}

test "a time that repeats in any one of the zones has its offset" {
  call = Occurrence { start: utc("2027-10-31 00:30") }
  expect local(call, ["Africa/Lagos"]).slot.start == bare("01:30")
  expect local(call, ["Africa/Lagos", "Europe/London"]).slot.start == with_offset("01:30", 3600)
}

test "if the clocks go forward partway, both times have their offsets" {
  found = local(lasting(1h, "2027-03-28 00:30"), ["Europe/London"])
  expect found.slot.start == with_offset("00:30", 0)
  expect found.slot.end == End { days_later: 0, clock: with_offset("02:30", 3600) }
}

test "if the clocks change and change back, bare times give the right length" {
  found = local(lasting(24h * 365, "2027-01-01 09:00"), ["Europe/London"])
  expect found.slot
    == Slot { start: bare("09:00"), end: End { days_later: 365, clock: bare("09:00") } }
}

// Until 2011, Newfoundland's clocks went back at one minute past midnight.
test "an event can end on the day before it starts" {
  found = local(lasting(15m, "2010-11-07 02:30"), ["America/St_Johns"])
  expect found.date == day("2010-11-07")
  expect found.slot.end == End { days_later: -1, clock: with_offset("23:15", -12_600) }
}
