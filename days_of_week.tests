test "weekdays are the calendar's" (day: DayNumber) {
  expect weekday(day) == Date.from_day_number(day).weekday()
}

test "going round the week agrees with going through the calendar" {
  for day in 0..7 {
    for days in -8..=8 {
      expect weekday_after(weekday(day), days) == weekday(day + days)
    }
  }
}

test "every set of weekdays is listed once, apart from the empty one" {
  expect weekday_sets.size == 127 and Set.of(weekday_sets).size == 127
  expect weekday_sets.all(set => not set.is_empty() and set == Set.of(set).keys().sorted())
}
