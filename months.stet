// The days of a month that a monthly series can meet on, such as the first Tuesday or the 15th.

import time { Date, DayNumber }
import ./schedules { Weekday, weekday }

// Which of a month's Fridays, say, are meant.
pub type Weeks = last | first | second | third | fourth | first_and_third | second_and_fourth

// The day after a first Tuesday isn't always a first Wednesday, so it needs a form of its own.
pub table Side | days_later: Int {
  on           | 0
  after        | 1
  before       | -1
}

// Every month has these.
pub type DayOfMonth = Int where 1 <= it <= 28

// `:by_weekday(:after, :first, 2)` is the Wednesday after the first Tuesday.
pub type MonthDay = by_weekday(Side, Weeks, Weekday) | numbered(DayOfMonth) | last_day

pub const month_days: List<MonthDay> = list_month_days()

fn list_month_days() -> List<MonthDay> {
  var all = List<MonthDay>()
  for side in Side.all {
    for weeks in Weeks.all {
      for named in 1..=7 { all.push(:by_weekday(side, weeks, named)) }
    }
  }

  for number in 1..=28 { all.push(:numbered(number)) }
  all.push(:last_day)
  all
}

// The number of its form in NOTES.md. In a tie, the lowest is used.
pub fn MonthDay.form(self) -> Int {
  match self {
    :by_weekday(:on, weeks, _) => if weeks.is_pair() { 2 } else { 1 }
    :numbered(_) | :last_day => 3
    :by_weekday(:after, _, _) => 4
    :by_weekday(:before, _, _) => 5
  }
}

pub fn Weeks.is_pair(self) -> Bool { self is :first_and_third | :second_and_fourth }

pub fn MonthDay.has(self, day: DayNumber) -> Bool {
  match self {
    :by_weekday(side, weeks, named) => DayNumber.of(day - side.days_later) is some(base)
      and weekday(base) == named
      and weeks.has(Date.from_day_number(base))
    :numbered(number) => Date.from_day_number(day).day == number
    :last_day => days_left(Date.from_day_number(day)) == 0
  }
}

// Returns the month that one of its days belongs to, as a count from the year 0. That of the
// Tuesday before a first Wednesday is the Wednesday's.
pub fn MonthDay.month_of(self, day: DayNumber) -> Int {
  date = @base(day)
  12 * date.year + date.month - 1
}

// Returns how many of its days there are in a month.
pub fn MonthDay.per_month(self) -> Int {
  if self is :by_weekday(_, weeks, _) and weeks.is_pair() { 2 } else { 1 }
}

// Returns how many of its days come before this one in its month.
pub fn MonthDay.earlier_in_month(self, day: DayNumber) -> Int {
  if @per_month() == 2 and @base(day).day > 14 { 1 } else { 0 }
}

// Returns the date of the weekday that's named second, or else the day's own.
fn MonthDay.base(self, day: DayNumber) -> Date {
  days_later = if self is :by_weekday(side, _, _) { side.days_later } else { 0 }

  // If the calendar ends before the weekday that's named, the day isn't one of its days.
  Date.from_day_number(DayNumber.of(day - days_later) else day)
}

fn Weeks.has(self, date: Date) -> Bool {
  week = (date.day + 6) / 7
  match self {
    :last => days_left(date) < 7
    :first => week == 1
    :second => week == 2
    :third => week == 3
    :fourth => week == 4
    :first_and_third => week == 1 or week == 3
    :second_and_fourth => week == 2 or week == 4
  }
}

fn days_left(date: Date) -> Int { time.days_in_month(date.year, date.month) - date.day }
