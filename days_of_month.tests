import ./samples { day }

fn dates_in(month_day: MonthDay, from: Str, to: Str) -> Text {
  dates = day(from).through(day(to)).filter(date => month_day.has(date.day_number()))
  dates.map(date => "{date}").join(" ")
}

test "the last Friday is the fourth only in a month that has no fifth" {
  expect dates_in(:by_weekday(:on, :last, 5), "2027-01-01", "2027-02-28") == "2027-01-29 2027-02-26"
  expect dates_in(:by_weekday(:on, :fourth, 5), "2027-01-01", "2027-02-28")
    == "2027-01-22 2027-02-26"
}

test "a fifth Friday isn't among the first and third" {
  expect dates_in(:by_weekday(:on, :first_and_third, 5), "2027-01-01", "2027-01-31")
    == "2027-01-01 2027-01-15"
}

test "the day after the first Tuesday can be the second Wednesday" {
  expect dates_in(:by_weekday(:after, :first, 2), "2027-09-01", "2027-09-30") == "2027-09-08"
  expect dates_in(:by_weekday(:on, :first, 3), "2027-09-01", "2027-09-30") == "2027-09-01"
}

test "a day in a neighboring month counts in that of the weekday that's named" {
  eve = MonthDay.by_weekday(:before, :first, 3)
  expect dates_in(eve, "2027-08-01", "2027-09-30") == "2027-08-03 2027-08-31"
  expect eve.month_of(day("2027-08-31").day_number()) == 12 * 2027 + 8

  morrow = MonthDay.by_weekday(:after, :last, 5)
  expect dates_in(morrow, "2027-12-01", "2028-01-15") == "2028-01-01"
  expect morrow.month_of(day("2028-01-01").day_number()) == 12 * 2027 + 11
}

test "the last day follows leap years, and the 28th doesn't" {
  expect dates_in(:last_day, "2028-02-01", "2028-03-31") == "2028-02-29 2028-03-31"
  expect dates_in(:last_day, "2100-02-01", "2100-02-28") == "2100-02-28"
  expect dates_in(:numbered(28), "2028-02-01", "2028-02-29") == "2028-02-28"
}

test "every day of a month that can be named is listed" (month_day: MonthDay) {
  expect month_days.count(each => each == month_day) == 1
}
