// Finds a short way to describe a set of dates exactly, such as "Tuesdays from 2 Mar to 20 Apr".

import time { Date, DayNumber }
import ./choices
import ./days_of_month { MonthDay }
import ./days_of_week { Weekday, weekday, whole_week }
import ./extras

// The days that a series can meet on.
pub type Pattern = weekly(List<Weekday>) | monthly(MonthDay)

// A run in this rhythm goes forward a step at a time, and meets whenever it lands on the pattern. A
// weekly step counts days, and is either one or several whole weeks. A monthly step counts months.
pub data Rhythm { pattern: Pattern, step: Size } where step >= 1

// Every day of a rhythm from `first` to `last`, apart from those that are skipped.
pub data Run { first: DayNumber, last: DayNumber, skipped: List<DayNumber> = [] }

// The days of some runs, and the other days that fit none of them.
pub data Schedule { rhythm: Rhythm, runs: List<Run> = [], others: List<DayNumber> = [] }

const daily = Rhythm { pattern: :weekly(whole_week), step: 1 }

// After a longer gap, it takes fewer dates to end the run and start another.
pub const max_skipped_in_a_row = 2

// Returns the shortest schedule that it can find for these days. If they may have extras, a run
// every few weeks goes on past a day between its steps.
pub fn describe(days: [DayNumber], may_have_extras: Bool = true) -> Schedule {
  proved require is_ascending(days)

  claim result.has_exactly(days) and result.is_tidy()
  claim if days.size > 0 { not result.is_empty() }

  needed = Set.of(days)
  weekly = if may_have_extras { describe_weekly(days, needed) } else { best_fit(days) }
  monthly = best_monthly(days, needed, Set(), weekly.dates_printed()) else return weekly
  if weekly.gives_way(monthly.dates_printed() - weekly.dates_printed()) { monthly } else { weekly }
}

// Does the same without monthly runs. In a tie, it favors the one that gives the needed days best.
pub fn describe_weekly(days: [DayNumber], needed: Set<DayNumber>) -> Schedule {
  proved require is_ascending(days)

  claim result.has_exactly(days) and result.is_tidy()
  claim if days.size > 0 { not result.is_empty() }

  var best = best_fit(days)
  if best.is_unbroken() { return best }

  for rhythm in extras.likely_rhythms(days) {
    passed_over = extras.between_steps(days, rhythm, needed)
    if passed_over.is_empty() { continue }

    // A run goes on for as long as it can, even where ending it would be shorter.
    schedule = fit(days, rhythm, passed_over)
    if rhythm == best.rhythm or schedule.rank(needed) < best.rank(needed) { best = schedule }
  }

  best
}

fn Schedule.rank(self, needed: Set<DayNumber>) -> (Int, Int) {
  proved require @is_tidy()

  (@length(), @trimmed_to(needed).length())
}

// Returns the shortest weekly schedule that takes no day for an extra.
fn best_fit(days: [DayNumber]) -> Schedule {
  proved require is_ascending(days)

  claim result.has_exactly(days) and result.is_tidy()
  claim if days.size > 0 { not result.is_empty() }

  var best = list(days)
  for rhythm in likely_rhythms(days) {
    schedule = fit(days, rhythm)
    if schedule.length() < best.length() { best = schedule }
  }

  best
}

// Gives the days one by one.
pub fn list(days: [DayNumber]) -> Schedule { Schedule { rhythm: daily, others: days } }

// Whether a weekly schedule should be replaced by a monthly one that prints this many more dates.
pub fn Schedule.gives_way(self, more_dates: Int) -> Bool {
  more_dates < 0 or (more_dates == 0 and not @runs.is_empty() and @rhythm.step >= 28)
}

// Returns the monthly schedule that gives the needed days with the fewest dates. Its runs may take
// in the other days, and are preferred if they take in those that are wanted. It may pass over any
// that would print more dates than the limit.
pub fn best_monthly(
  days: [DayNumber],
  needed: Set<DayNumber>,
  wanted: Set<DayNumber>,
  limit: Int,
) -> Schedule? {
  proved require is_ascending(days)

  claim if result is some(schedule) { schedule.is_tidy() and schedule.covers(needed, days) }

  choice = try choices.best(days, needed, wanted, limit)
  rhythm = Rhythm { pattern: :monthly(choice.month_day), step: choice.step }
  fit(days, rhythm, choice.between_steps(days)).trimmed_to(needed)
}

// Keeps the needed days, and the others that share a run with them. Naming any other would only
// make the reader cross it out again.
pub fn Schedule.trimmed_to(self, needed: Set<DayNumber>) -> Schedule {
  proved require @is_tidy()

  claim result.is_tidy()
  claim every day: DayNumber {
    if needed.has(day) {
      result.has(day) == @has(day)
    } else if result.has(day) {
      result.has_in_a_run(day) and @has(day)
    }
  }

  runs = @runs.filter(run => @rhythm.days_of(run).any(day => needed.has(day)))
  prove every run in runs { @runs.has(run) }
  Schedule { rhythm: @rhythm, runs, others: @others.filter(day => needed.has(day)) }
}

fn Pattern.has(self, day: DayNumber) -> Bool {
  match self {
    :weekly(weekdays) => weekdays.has(weekday(day))
    :monthly(month_day) => month_day.has(day)
  }
}

// Returns where one of its days is, in the unit that steps count.
fn Pattern.position(self, day: DayNumber) -> Int {
  if self is :monthly(month_day) { month_day.month_of(day) } else { day }
}

// Whether the rhythm has this day, if it's counted from `first`.
pub fn Rhythm.reaches(self, first: DayNumber, day: DayNumber) -> Bool {
  claim result == @lands_on(first, day)

  @pattern.has(day) and (@pattern.position(day) - @pattern.position(first)) % @step == 0
}

// How many days a walk through the calendar can go forward at a time, and miss none of a run's.
pub fn Rhythm.stride(self) -> Size {
  if @pattern is :weekly(_) { @step } else { 1 }
}

pub fn Rhythm.days_of(self, run: Run) -> List<DayNumber> {
  claim every day: DayNumber { result.has(day) == @meets_on(run, day) }

  skipped = Set.of(run.skipped)
  var days = List<DayNumber>(), day: Int = run.first
  while day <= run.last {
    invariant day >= run.first and (day - run.first) % @stride() == 0
    invariant every each: DayNumber { days.has(each) == (each < day and @meets_on(run, each)) }

    if @reaches(run.first, day) and not skipped.has(day) { days.push(day) }
    day += @stride()
  }

  days
}

// Returns the days of its runs, and then the others.
pub fn Schedule.days(self) -> List<DayNumber> {
  @runs.flat_map(run => @rhythm.days_of(run)) + @others
}

pub fn Schedule.is_monthly(self) -> Bool { @rhythm.pattern is :monthly(_) and not @runs.is_empty() }

// Whether it's one run, with no "but not" or "plus".
pub fn Schedule.is_unbroken(self) -> Bool {
  @runs is [run] and run.skipped.is_empty() and @others.is_empty()
}

// Roughly how many things a reader has to take in.
pub fn Schedule.length(self) -> Int {
  if @runs.is_empty() or @rhythm == daily { return @dates_printed() }
  :weekly(weekdays) = @rhythm.pattern else return @dates_printed()
  weekdays.size - 1 + @dates_printed()
}

pub fn Schedule.dates_printed(self) -> Int { @runs.sum(run => 2 + run.skipped.size) + @others.size }

fn likely_rhythms(days: [DayNumber]) -> List<Rhythm> {
  claim every rhythm in result { rhythm.is_sayable() }

  var rhythms: List<Rhythm> = [daily]
  weekdays = commonest_first(days.map(day => weekday(day)))
  for count in 1..=weekdays.size {
    rhythms.push(Rhythm { pattern: :weekly(weekdays[..count].sorted()), step: 1 })
  }

  if commonest_first(gaps(days, 1)).first() is some(step) and step > 7 and step % 7 == 0 {
    rhythms.push(Rhythm { pattern: :weekly([weekdays[0]]), step })
  }

  rhythms
}

// Returns how far it is from each day to the one that's this many further on.
pub fn gaps(days: [DayNumber], apart: Size) -> List<Int> {
  List.filled_by(max(days.size - apart, 0), at => days[at + apart] - days[at])
}

pub fn commonest_first<T: Key + Copy + Owned>(items: [T]) -> List<T> {
  claim every i in 0..result.size {
    every j in 0..i { result[j] != result[i] }
  }

  var counts = Map<T, Int>()
  for item in items { counts.increment(item) }
  counts.entry_list().sorted_by(entry => -entry.value).map(entry => entry.key)
}

// Any days that are passed over are listed, and don't end a run.
pub fn fit(days: [DayNumber], rhythm: Rhythm, passed_over: Set<DayNumber> = Set()) -> Schedule {
  proved require is_ascending(days) and rhythm.is_sayable()

  claim result.has_exactly(days) and result.is_tidy()

  var schedule = Schedule { rhythm }
  schedule.others = days.filter(day => not rhythm.admits(day, passed_over))
  candidates = days.filter(day => rhythm.admits(day, passed_over))

  var from = 0
  while from < candidates.size {
    decreases candidates.size - from
    invariant every day: DayNumber {
      schedule.has(day) == (days.has(day) and not candidates[from..].has(day))
    }

    invariant every run in schedule.runs {
      rhythm.is_tidy(run) and every day in candidates[from..] { run.last < day }
    }

    invariant every i, run in schedule.runs {
      every j in 0..i { schedule.runs[j].last < run.first }
    }

    invariant every i, day in schedule.others {
      every j in 0..i { schedule.others[j] != day }
    }

    invariant every day in schedule.others { not schedule.has_in_a_run(day) }

    (run, count) = longest_run(candidates[from..], rhythm)
    if is_worth_a_run(count, run.skipped.size) {
      schedule.runs.push(run)
    } else {
      schedule.others.extend(candidates[from..from + count])
    }

    from += count
  }

  schedule.others.sort()
  schedule
}

// Whether a run of this many days prints fewer dates than a list of them.
pub fn is_worth_a_run(count: Int, skipped: Int) -> Bool { 2 + skipped < count }

fn Rhythm.admits(self, day: DayNumber, passed_over: Set<DayNumber>) -> Bool {
  @pattern.has(day) and not passed_over.has(day)
}

// Returns the longest run that these days begin with, and how many of them it has.
fn longest_run(days: [DayNumber], rhythm: Rhythm) -> (Run, Size) {
  require not days.is_empty()
  proved require is_ascending(days) and every day in days { rhythm.pattern.has(day) }

  claim 1 <= result.1 <= days.size
  claim result.0.first == days[0] and result.0.last == days[result.1 - 1]
  claim every day: DayNumber { rhythm.meets_on(result.0, day) == days[..result.1].has(day) }
  claim rhythm.is_tidy(result.0)

  var run = Run { first: days[0], last: days[0] }
  for at in 1..days.size {
    invariant run.first == days[0] and run.last == days[at - 1] and rhythm.is_tidy(run)

    skipped = rhythm.skipped_between(run.last, days[at]) else return (run, at)
    proof same_steps(rhythm, run.first, run.last)
    run.skipped.extend(skipped)
    run.last = days[at]
  }

  (run, days.size)
}

// Returns the days that a run would skip to get from one day to a later one. Returns none if they
// are too many, or if its steps miss the later day.
fn Rhythm.skipped_between(self, from: DayNumber, to: DayNumber) -> List<DayNumber>? {
  claim if result is some(skipped) {
    @lands_on(from, to) and is_ascending(skipped) and every day: DayNumber {
      skipped.has(day) == (from < day < to and @lands_on(from, day))
    }
  }

  if not @reaches(from, to) { return none }

  var skipped = List<DayNumber>(), day = from + @stride()
  while day < to {
    invariant day > from and (day - from) % @stride() == 0 and is_ascending(skipped)
    invariant every each: DayNumber {
      skipped.has(each) == (from < each < day and each < to and @lands_on(from, each))
    }

    if @reaches(from, day) { skipped.push(day) }
    if skipped.size > max_skipped_in_a_row { return none }
    day += @stride()
  }

  skipped
}

// The claims are written in terms of these definitions, which are never compiled.

pub spec fn is_ascending(days: [DayNumber]) -> Bool {
  every i in 0..days.size {
    every j in 0..i { days[j] < days[i] }
  }
}

// Whether the rhythm has this day, if it's counted from `first`.
pub spec fn Rhythm.lands_on(self, first: DayNumber, day: DayNumber) -> Bool {
  match @pattern {
    :weekly(weekdays) => weekdays.has(weekday(day)) and (day - first) % @step == 0
    :monthly(month_day) =>
      month_day.means(day) and (month_day.page(day) - month_day.page(first)) % @step == 0
  }
}

pub spec fn Rhythm.meets_on(self, run: Run, day: DayNumber) -> Bool {
  run.first <= day <= run.last and @lands_on(run.first, day) and not run.skipped.has(day)
}

pub spec fn Schedule.has_in_a_run(self, day: DayNumber) -> Bool {
  any run in @runs { @rhythm.meets_on(run, day) }
}

// Whether a reader of the schedule would put this day in their diary.
pub spec fn Schedule.has(self, day: DayNumber) -> Bool { @others.has(day) or @has_in_a_run(day) }

pub spec fn Schedule.has_exactly(self, days: [DayNumber]) -> Bool {
  every day: DayNumber { @has(day) == days.has(day) }
}

// Whether it has all those of the days that are needed, and only has others of them in a run.
pub spec fn Schedule.covers(self, needed: Set<DayNumber>, days: [DayNumber]) -> Bool {
  every day: DayNumber {
    if needed.has(day) {
      @has(day) == days.has(day)
    } else if @has(day) {
      @has_in_a_run(day) and days.has(day)
    }
  }
}

pub spec fn Schedule.is_empty(self) -> Bool { @runs.size == 0 and @others.size == 0 }

// Whether there's a phrase for it: some different weekdays, one weekday every few weeks, or a day
// of the month at least twice a year.
pub spec fn Rhythm.is_sayable(self) -> Bool {
  :weekly(weekdays) = @pattern else return @step <= 6
  weekdays.size > 0
    and (every i in 1..weekdays.size { weekdays[i - 1] < weekdays[i] })
    and (@step == 1 or (@step > 7 and @step % 7 == 0 and weekdays.size == 1))
}

// Whether the run meets on its first and last days, and only skips days that it would have met on.
pub spec fn Rhythm.is_tidy(self, run: Run) -> Bool {
  @meets_on(run, run.first)
    and @meets_on(run, run.last)
    and is_ascending(run.skipped)
    and every day in run.skipped { run.first < day < run.last and @lands_on(run.first, day) }
}

// Whether it can be put into words, with its days in order and none of them given twice.
pub spec fn Schedule.is_tidy(self) -> Bool {
  @rhythm.is_sayable()
    and (every run in @runs { @rhythm.is_tidy(run) })
    and (every i, run in @runs {
      every j in 0..i { @runs[j].last < run.first }
    })
    and is_ascending(@others)
    and every day in @others { not @has_in_a_run(day) }
}

proof fn same_steps(rhythm: Rhythm, first: DayNumber, later: DayNumber) {
  require rhythm.lands_on(first, later)
  claim every day: DayNumber { rhythm.lands_on(first, day) == rhythm.lands_on(later, day) }
}
