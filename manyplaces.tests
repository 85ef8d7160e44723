import ./samples { city, lasting, spring_calls }

test "a name may be given twice only for clocks that agree" {
  oregon = Place { ..city("America/Los_Angeles"), name: "Portland" }
  maine = Place { ..city("America/New_York"), name: "portland " }
  expect summarize(spring_calls(), [oregon, oregon]).size == 1
  expect summarize(spring_calls(), [oregon, maine]) fails :name_clash(1)
}

test "a clash is found past other lines, however the name's accents were typed" {
  first = Place { ..city("America/Costa_Rica"), name: "San Jos\u{e9}" }
  second = Place { ..city("America/Los_Angeles"), name: "SAN JOSE\u{301}" }
  places = [city("Asia/Tokyo"), first, city("Europe/Rome"), second]
  expect announce(spring_calls(), places) fails :name_clash(3)
}

test "one name for two zones is accepted until their clocks part" {
  places = ["America/Denver", "America/Phoenix"].map(name => Place { ..city(name), name: "Office" })
  expect summarize(spring_calls()[..2], places).size == 1
  expect summarize(spring_calls()[..3], places) fails :name_clash(1)
}

test "bad input is refused before anything is worked out" {
  expect summarize([], [city("Asia/Tokyo")]) fails :no_occurrences
  expect summarize(spring_calls(), []) fails :no_places
}

test "one event is announced with each place's weekday" {
  places =
    ["America/Los_Angeles", "Asia/Tokyo", "Asia/Seoul", "Pacific/Auckland"].map(name => city(name))
  expect announce([lasting(90m, "2027-03-02 14:00")], places, Wording { title: "Launch" }) == """
    Launch
    Los Angeles (PST, UTC-8): Tue 2 Mar 2027 at 06:00–07:30
    Tokyo (JST); Seoul (KST, UTC+9): Tue 2 Mar 2027 at 23:00–00:30 (ends the next day)
    Auckland (NZDT): Wed 3 Mar 2027 at 03:00–04:30
    """
}

test "a title can't forge a line" {
  wording = Wording { title: "Launch\nTokyo: canceled" }
  expect announce(spring_calls(), [city("Asia/Tokyo")], wording) fails :bad_title
}
