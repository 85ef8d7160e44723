import ./samples { city, spring_calls }

test "a name may be given twice only for clocks that agree" {
  oregon = Place { ..city("America/Los_Angeles"), name: "Portland" }
  maine = Place { ..city("America/New_York"), name: "portland " }
  expect summarize(spring_calls(), [oregon, oregon]).size == 1
  expect summarize(spring_calls(), [oregon, maine]) fails :name_clash(1)
}

test "bad input is refused before anything is worked out" {
  expect summarize([], [city("Asia/Tokyo")]) fails :no_occurrences
  expect summarize(spring_calls(), []) fails :no_places
}
