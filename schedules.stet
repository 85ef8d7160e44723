// Finds a short way to describe a set of dates exactly, such as "Tuesdays from 2 Mar to 20 Apr".

import time { DayNumber }

// From 1 for Monday to 7 for Sunday.
pub type Weekday = Int where 1 <= it <= 7

// A run in this rhythm goes forward `step` days at a time, and meets whenever it lands on one of
// the weekdays. The step is either one day or several whole weeks.
pub data Rhythm { weekdays: List<Weekday>, step: Size } where step >= 1

// Every day of a rhythm from `first` to `last`, apart from those that are skipped.
pub data Run { first: DayNumber, last: DayNumber, skipped: List<DayNumber> = [] }

// The days of some runs, and the other days that fit none of them.
pub data Schedule { rhythm: Rhythm, runs: List<Run> = [], others: List<DayNumber> = [] }

const daily = Rhythm { weekdays: [1, 2, 3, 4, 5, 6, 7], step: 1 }

// After a longer gap, it takes fewer dates to end the run and start another.
const max_skipped_in_a_row = 2

// Day 0 was a Thursday.
pub fn weekday(day: Int) -> Weekday { (day.floor_mod(7) + 3) % 7 + 1 }

// Returns the shortest schedule that it can find for these days, which have to be in order and all
// different.
pub fn describe(days: [DayNumber]) -> Schedule {
  var best = Schedule { rhythm: daily, others: days }
  for rhythm in likely_rhythms(days) {
    schedule = fit(days, rhythm)
    if schedule.length() < best.length() { best = schedule }
  }

  best
}

pub fn Rhythm.days_of(self, run: Run) -> List<DayNumber> {
  skipped = Set.of(run.skipped)
  var days = List<DayNumber>(), day: Int = run.first
  while day <= run.last {
    if @weekdays.has(weekday(day)) and not skipped.has(day) { days.push(day) }
    day += @step
  }

  days
}

// Roughly how many things a reader has to take in.
pub fn Schedule.length(self) -> Int {
  extra_weekdays = if @runs.is_empty() or @rhythm == daily { 0 } else { @rhythm.weekdays.size - 1 }
  extra_weekdays + @runs.sum(run => 2 + run.skipped.size) + @others.size
}

fn likely_rhythms(days: [DayNumber]) -> List<Rhythm> {
  var rhythms: List<Rhythm> = [daily]
  weekdays = commonest_first(days.map(day => weekday(day)))
  for count in 1..=weekdays.size {
    rhythms.push(Rhythm { weekdays: weekdays[..count].sorted(), step: 1 })
  }

  gaps = List.filled_by(max(days.size - 1, 0), at => days[at + 1] - days[at])
  if commonest_first(gaps).first() is some(step) and step > 7 and step % 7 == 0 {
    rhythms.push(Rhythm { weekdays: [weekdays[0]], step })
  }

  rhythms
}

fn commonest_first<T: Key + Copy + Owned>(items: [T]) -> List<T> {
  var counts = Map<T, Int>()
  for item in items { counts.increment(item) }
  counts.entry_list().sorted_by(entry => -entry.value).map(entry => entry.key)
}

fn fit(days: [DayNumber], rhythm: Rhythm) -> Schedule {
  var schedule = Schedule { rhythm }
  schedule.others = days.filter(day => not rhythm.weekdays.has(weekday(day)))
  candidates = days.filter(day => rhythm.weekdays.has(weekday(day)))

  var from = 0
  while from < candidates.size {
    decreases candidates.size - from

    (run, count) = longest_run(candidates[from..], rhythm)
    if 2 + run.skipped.size < count {
      schedule.runs.push(run)
    } else {
      schedule.others.extend(candidates[from..from + count])
    }

    from += count
  }

  schedule.others.sort()
  schedule
}

// Returns the longest run that these days begin with, and how many of them it has.
fn longest_run(days: [DayNumber], rhythm: Rhythm) -> (Run, Size) {
  require not days.is_empty()
  claim 1 <= result.1 <= days.size

  var run = Run { first: days[0], last: days[0] }
  for at in 1..days.size {
    skipped = rhythm.skipped_between(run.last, days[at]) else return (run, at)
    run.skipped.extend(skipped)
    run.last = days[at]
  }

  (run, days.size)
}

// Returns the days that a run would skip to get from one day to a later one. Returns none if they
// are too many, or if its steps miss the later day.
fn Rhythm.skipped_between(self, from: DayNumber, to: DayNumber) -> List<DayNumber>? {
  var skipped = List<DayNumber>(), day = from + @step
  while day < to {
    if @weekdays.has(weekday(day)) { skipped.push(day) }
    if skipped.size > max_skipped_in_a_row { return none }
    day += @step
  }

  if day == to { skipped } else { none }
}
