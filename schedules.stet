// What a schedule means: a set of dates as a reader is given it, such as "Tuesdays from 2 Mar to
// 20 Apr". The search for a short one is in search/.

import time { DayNumber }
import ./days_of_month { MonthDay }
import ./days_of_week { Weekday, weekday, whole_week }

// The days that a series can meet on.
pub type Pattern = weekly(List<Weekday>) | monthly(MonthDay)

// A run in this rhythm goes forward a step at a time, and meets whenever it lands on the pattern. A
// weekly step counts days, and is either one or several whole weeks. A monthly step counts months.
pub data Rhythm { pattern: Pattern, step: Size } where step >= 1

// A series that meets less often than twice a year has no monthly phrase.
pub const max_monthly_step = 6

// Every day of a rhythm from `first` to `last`, apart from those that are skipped.
pub data Run { first: DayNumber, last: DayNumber, skipped: List<DayNumber> = [] }

// The days of some runs, and the other days that fit none of them.
pub data Schedule { rhythm: Rhythm, runs: List<Run> = [], others: List<DayNumber> = [] }

pub const daily = Rhythm { pattern: :weekly(whole_week), step: 1 }

// Gives the days one by one.
pub fn list(days: [DayNumber]) -> Schedule { Schedule { rhythm: daily, others: days } }

// Keeps the usual days, and the others that share a run with them. Naming any other would only
// make the reader cross it out again.
pub fn Schedule.trimmed_to(self, usual_days: Set<DayNumber>) -> Schedule {
  proved require @is_tidy()

  claim result.is_tidy()
  claim every day: DayNumber {
    if usual_days.has(day) {
      result.has(day) == @has(day)
    } else if result.has(day) {
      result.has_in_a_run(day) and @has(day)
    }
  }

  runs = @runs.filter(run => @rhythm.days_of(run).any(day => usual_days.has(day)))
  prove every run in runs { @runs.has(run) }
  Schedule { rhythm: @rhythm, runs, others: @others.filter(day => usual_days.has(day)) }
}

pub fn Pattern.has(self, day: DayNumber) -> Bool {
  match self {
    :weekly(weekdays) => weekdays.has(weekday(day))
    :monthly(month_day) => month_day.has(day)
  }
}

// Returns where one of its days is, in the unit that steps count.
fn Pattern.position(self, day: DayNumber) -> Int {
  if self is :monthly(month_day) { month_day.month_of(day) } else { day }
}

// Whether the rhythm has this day, if it's counted from `first`.
pub fn Rhythm.reaches(self, first: DayNumber, day: DayNumber) -> Bool {
  claim result == @lands_on(first, day)

  @pattern.has(day) and (@pattern.position(day) - @pattern.position(first)) % @step == 0
}

// How many days a walk through the calendar can go forward at a time, and miss none of a run's.
pub fn Rhythm.stride(self) -> Size {
  if @pattern is :weekly(_) { @step } else { 1 }
}

pub fn Rhythm.days_of(self, run: Run) -> List<DayNumber> {
  claim every day: DayNumber { result.has(day) == @meets_on(run, day) }

  skipped = Set.of(run.skipped)
  var days = List<DayNumber>(), day: Int = run.first
  while day <= run.last {
    invariant day >= run.first and (day - run.first) % @stride() == 0
    invariant every each: DayNumber { days.has(each) == (each < day and @meets_on(run, each)) }

    if @reaches(run.first, day) and not skipped.has(day) { days.push(day) }
    day += @stride()
  }

  days
}

// Returns the days of its runs, and then the others.
pub fn Schedule.days(self) -> List<DayNumber> {
  @runs.flat_map(run => @rhythm.days_of(run)) + @others
}

pub fn Schedule.is_monthly(self) -> Bool { @rhythm.pattern is :monthly(_) and not @runs.is_empty() }

// Whether it's one run, with no "but not" or "plus".
pub fn Schedule.is_unbroken(self) -> Bool {
  @runs is [run] and run.skipped.is_empty() and @others.is_empty()
}

// Roughly how many things a reader has to take in.
pub fn Schedule.length(self) -> Int {
  if @runs.is_empty() or @rhythm == daily { return @dates_printed() }
  :weekly(weekdays) = @rhythm.pattern else return @dates_printed()
  weekdays.size - 1 + @dates_printed()
}

pub fn Schedule.dates_printed(self) -> Int { @runs.sum(run => 2 + run.skipped.size) + @others.size }

// The claims are written in terms of these definitions, which are never compiled.

pub spec fn is_ascending(days: [DayNumber]) -> Bool {
  every i in 0..days.size {
    every j in 0..i { days[j] < days[i] }
  }
}

// Whether the rhythm has this day, if it's counted from `first`.
pub spec fn Rhythm.lands_on(self, first: DayNumber, day: DayNumber) -> Bool {
  match @pattern {
    :weekly(weekdays) => weekdays.has(weekday(day)) and (day - first) % @step == 0
    :monthly(month_day) =>
      month_day.means(day) and (month_day.page(day) - month_day.page(first)) % @step == 0
  }
}

pub spec fn Rhythm.meets_on(self, run: Run, day: DayNumber) -> Bool {
  run.first <= day <= run.last and @lands_on(run.first, day) and not run.skipped.has(day)
}

pub spec fn Schedule.has_in_a_run(self, day: DayNumber) -> Bool {
  any run in @runs { @rhythm.meets_on(run, day) }
}

// Whether a reader of the schedule would put this day in their diary.
pub spec fn Schedule.has(self, day: DayNumber) -> Bool { @others.has(day) or @has_in_a_run(day) }

pub spec fn Schedule.has_exactly(self, days: [DayNumber]) -> Bool {
  every day: DayNumber { @has(day) == days.has(day) }
}

// Whether it has all those of the days that are usual, and only has others of them in a run.
pub spec fn Schedule.covers(self, usual_days: Set<DayNumber>, days: [DayNumber]) -> Bool {
  every day: DayNumber {
    if usual_days.has(day) {
      @has(day) == days.has(day)
    } else if @has(day) {
      @has_in_a_run(day) and days.has(day)
    }
  }
}

pub spec fn Schedule.is_empty(self) -> Bool { @runs.size == 0 and @others.size == 0 }

// Whether there's a phrase for it: some different weekdays, one weekday every few weeks, or a day
// of the month at least twice a year.
pub spec fn Rhythm.is_sayable(self) -> Bool {
  :weekly(weekdays) = @pattern else return @step <= 6
  weekdays.size > 0
    and (every i in 1..weekdays.size { weekdays[i - 1] < weekdays[i] })
    and (@step == 1 or (@step > 7 and @step % 7 == 0 and weekdays.size == 1))
}

// Whether the run meets on its first and last days, and only skips days that it would have met on.
pub spec fn Rhythm.is_tidy(self, run: Run) -> Bool {
  @meets_on(run, run.first)
    and @meets_on(run, run.last)
    and is_ascending(run.skipped)
    and every day in run.skipped { run.first < day < run.last and @lands_on(run.first, day) }
}

// Whether it can be put into words, with its days in order and none of them given twice.
pub spec fn Schedule.is_tidy(self) -> Bool {
  @rhythm.is_sayable()
    and (every run in @runs { @rhythm.is_tidy(run) })
    and (every i, run in @runs {
      every j in 0..i { @runs[j].last < run.first }
    })
    and is_ascending(@others)
    and every day in @others { not @has_in_a_run(day) }
}
