// The days of the week, and how to count round them.

import time { Date, DayNumber }

// From 1 for Monday to 7 for Sunday.
pub type Weekday = Int where 1 <= it <= 7

pub const whole_week: List<Weekday> = [1, 2, 3, 4, 5, 6, 7]

// Every set of one or more weekdays, each in order.
pub const weekday_sets: List<List<Weekday>> = list_weekday_sets()

// Day 0 was a Thursday.
pub fn weekday(day: Int) -> Weekday {
  claim if DayNumber.of(day) is some(number) { result == Date.from_day_number(number).weekday() }

  (day.floor_mod(7) + 3) % 7 + 1
}

// Goes round the week from a weekday, or back round it if the number of days is negative.
pub fn weekday_after(from: Weekday, days: Int) -> Weekday { (from - 1 + days).floor_mod(7) + 1 }

// Each set is a number with a bit for each weekday, starting with Monday. 0 would be the empty set.
fn list_weekday_sets() -> List<List<Weekday>> {
  var sets = List<List<Weekday>>()
  for bits in 1..2.pow(whole_week.size) {
    sets.push(whole_week.filter(each => (bits >> (each - 1)) % 2 == 1))
  }

  sets
}
