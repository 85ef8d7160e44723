import ./samples { city, lasting, utc }

test "an occurrence may be a moment, or have no end, but can't run backward" {
  start = utc("2027-03-02 14:00")
  expect check_occurrences([Occurrence { start }, Occurrence { start, end: start }]) succeeds
  expect check_occurrences([
    Occurrence { start },
    Occurrence { start, end: start - 1s },
  ]) fails :ends_before_start(1)
}

test "a fraction of a second is refused, and not rounded away" {
  start = utc(each("1960-03-02 14:00", "2027-03-02 14:00"))
  expect check_occurrences([Occurrence { start: start + 1us }]) fails :fraction_of_second(0)
  expect check_occurrences([Occurrence { start, end: start + 1.5s }]) fails :fraction_of_second(0)
}

test "the years 2 to 9997 are accepted" {
  expect check_occurrences([
    lasting(1h, "0002-01-01 00:00"),
    lasting(59s, "9997-12-31 23:59"),
  ]) succeeds
  expect check_occurrences([lasting(1h, "0001-12-31 23:59")]) fails :out_of_range(0)
  expect check_occurrences([lasting(1m, "9997-12-31 23:59")]) fails :out_of_range(0)
}

test "there has to be an occurrence and a place" {
  expect check_occurrences([]) fails :no_occurrences
  expect check_places([]) fails :no_places
}

test "a name has to be visible and stay on its line" {
  place = city("America/Sao_Paulo")
  expect check_places([Place { ..place, name: "São Paulo, Brasil" }]) succeeds

  name = each("", " \u{a0}", "Rio\nLima: 09:00", "Rio\u{202e}")
  expect check_places([place, Place { ..place, name }]) fails :bad_name(1)
}

test "a problem says which item is at fault" {
  expect "{Problem.no_occurrences}" == "there are no occurrences to announce"
  expect "{Problem.no_places}" == "there are no places to announce to"
  expect "{Problem.fraction_of_second(2)}" == "occurrence 2 doesn't start and end on whole seconds"
  expect "{Problem.out_of_range(4)}" == "occurrence 4 is outside the years 2 to 9997"
  expect "{Problem.bad_name(5)}" == "the name of place 5 is blank or has a control character"
  expect "{Problem.bad_title}" == "the title has a control character"
  expect "{Problem.ends_before_start(3)}" == "occurrence 3 ends before it starts"
  expect "{Problem.name_clash(1)}" == "place 1 has the same name as a place whose clocks differ"
}
