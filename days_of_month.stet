// The days of a month that a monthly series can meet on, such as the first Tuesday or the 15th.

import time { Date, DayNumber }
import ./days_of_week { Weekday, weekday }
import ./schedules

// Which of a month's Fridays, say, are meant.
pub type Weeks = last | first | second | third | fourth | first_and_third | second_and_fourth

// The day after a first Tuesday isn't always a first Wednesday, so it needs a form of its own.
pub table Side | days_later: Int {
  on           | 0
  after        | 1
  before       | -1
}

// Every month has these.
pub type DayOfMonth = Int where 1 <= it <= 28

// `:by_weekday(:after, :first, 2)` is the Wednesday after the first Tuesday.
pub type MonthDay = by_weekday(Side, Weeks, Weekday) | numbered(DayOfMonth) | last_day

pub const month_days: List<MonthDay> = list_month_days()

fn list_month_days() -> List<MonthDay> {
  var all = List<MonthDay>()
  for side in Side.all {
    for weeks in Weeks.all {
      for named in 1..=7 { all.push(:by_weekday(side, weeks, named)) }
    }
  }

  for number in 1..=28 { all.push(:numbered(number)) }
  all.push(:last_day)
  all
}

// The number of its form in NOTES.md. In a tie, the lowest is used.
pub fn MonthDay.form(self) -> Int {
  match self {
    :by_weekday(:on, weeks, _) => if weeks.is_pair() { 2 } else { 1 }
    :numbered(_) | :last_day => 3
    :by_weekday(:after, _, _) => 4
    :by_weekday(:before, _, _) => 5
  }
}

pub fn Weeks.is_pair(self) -> Bool { self is :first_and_third | :second_and_fourth }

pub fn MonthDay.has(self, day: DayNumber) -> Bool {
  claim result == @means(day)

  match self {
    :by_weekday(side, weeks, named) => DayNumber.of(day - side.days_later) is some(base)
      and weekday(base) == named
      and weeks.has(Date.from_day_number(base))
    :numbered(number) => Date.from_day_number(day).day == number
    :last_day => days_left(Date.from_day_number(day)) == 0
  }
}

// Returns the month that one of its days belongs to, as a count from the year 0. That of the
// Tuesday before a first Wednesday is the Wednesday's.
pub fn MonthDay.month_of(self, day: DayNumber) -> Int {
  claim result == @page(day)

  date = @base(day)
  12 * date.year + date.month - 1
}

// Returns how many of its days there are in a month.
pub fn MonthDay.per_month(self) -> Int {
  if self is :by_weekday(_, weeks, _) and weeks.is_pair() { 2 } else { 1 }
}

// Returns how many of its days come before this one in its month.
pub fn MonthDay.earlier_in_month(self, day: DayNumber) -> Int {
  if @per_month() == 2 and @base(day).day > 14 { 1 } else { 0 }
}

// Returns the date of the weekday that's named second, or else the day's own.
fn MonthDay.base(self, day: DayNumber) -> Date {
  days_later = if self is :by_weekday(side, _, _) { side.days_later } else { 0 }

  // If the calendar ends before the weekday that's named, the day isn't one of its days.
  Date.from_day_number(DayNumber.of(day - days_later) else day)
}

fn Weeks.has(self, date: Date) -> Bool {
  week = (date.day + 6) / 7
  match self {
    :last => days_left(date) < 7
    :first => week == 1
    :second => week == 2
    :third => week == 3
    :fourth => week == 4
    :first_and_third => week == 1 or week == 3
    :second_and_fourth => week == 2 or week == 4
  }
}

fn days_left(date: Date) -> Int { time.days_in_month(date.year, date.month) - date.day }

// The claims are written in terms of these definitions, which are never compiled.

// Whether someone with a calendar would take its words to mean this day.
pub spec fn MonthDay.means(self, day: DayNumber) -> Bool {
  date = @named_date(day) else return false
  match self {
    :by_weekday(_, weeks, named) => date.weekday() == named and weeks.means(date)
    :numbered(number) => date.day == number
    :last_day => not has_day(date, date.day + 1)
  }
}

// The page of the calendar on which they'd find it, counting from January of the year 0.
pub spec fn MonthDay.page(self, day: DayNumber) -> Int {
  date = @named_date(day) else Date.from_day_number(day)
  12 * date.year + (date.month - 1)
}

// The date that they'd look for first: for a Wednesday after a Tuesday, the Tuesday.
spec fn MonthDay.named_date(self, day: DayNumber) -> Date? {
  number = match self {
    :by_weekday(:after, _, _) => day - 1
    :by_weekday(:before, _, _) => day + 1
    else => day
  }

  Date.from_day_number(try DayNumber.of(number))
}

spec fn Weeks.means(self, date: Date) -> Bool {
  match self {
    :last => not has_day(date, date.day + 7)
    :first => is_nth(date, 1)
    :second => is_nth(date, 2)
    :third => is_nth(date, 3)
    :fourth => is_nth(date, 4)
    :first_and_third => is_nth(date, 1) or is_nth(date, 3)
    :second_and_fourth => is_nth(date, 2) or is_nth(date, 4)
  }
}

// Whether going back a week at a time leaves the month on the nth try.
spec fn is_nth(date: Date, n: Int) -> Bool {
  require 1 <= n <= 4

  has_day(date, date.day - 7 * (n - 1)) and not has_day(date, date.day - 7 * n)
}

// Whether the date's month has a day with this number.
spec fn has_day(date: Date, number: Int) -> Bool {
  require -31 <= number <= 38

  Date.of(date.year, date.month, number) is not none
}

// A second Wednesday is never called the first, and nor is one with another to come called the
// last.
pub proof fn first_and_last_are_so(date: Date, other: Date, named: Weekday) {
  require other.year_month() == date.year_month() and other.weekday() == named

  claim if MonthDay.by_weekday(:on, :first, named).has(date.day_number()) { date.day <= other.day }
  claim if MonthDay.by_weekday(:on, :last, named).has(date.day_number()) { other.day <= date.day }
}
