// Makes runs of some days in a given rhythm. The other modules here propose rhythms, and this is
// proved to give just the right days whatever they propose.

import time { DayNumber }
import ../schedules { Rhythm, Run, Schedule, is_ascending }

// After a longer gap, it takes fewer dates to end the run and start another.
pub const max_skipped_in_a_row = 2

// An extra is a day that falls between a run's steps. Any of these days would end the run there,
// unless it's among the extras that are given. Those are listed instead, and the run goes on.
pub fn fit(days: [DayNumber], rhythm: Rhythm, extras: Set<DayNumber> = Set()) -> Schedule {
  proved require is_ascending(days) and rhythm.is_sayable()

  claim result.has_exactly(days) and result.is_tidy()

  var schedule = Schedule { rhythm }
  schedule.others = days.filter(day => not admits(rhythm, day, extras))
  candidates = days.filter(day => admits(rhythm, day, extras))

  var from = 0
  while from < candidates.size {
    decreases candidates.size - from
    invariant every day: DayNumber {
      schedule.has(day) == (days.has(day) and not candidates[from..].has(day))
    }

    invariant every run in schedule.runs {
      rhythm.is_tidy(run) and every day in candidates[from..] { run.last < day }
    }

    invariant every i, run in schedule.runs {
      every j in 0..i { schedule.runs[j].last < run.first }
    }

    invariant every i, day in schedule.others {
      every j in 0..i { schedule.others[j] != day }
    }

    invariant every day in schedule.others { not schedule.has_in_a_run(day) }

    (run, count) = longest_run(candidates[from..], rhythm)
    if is_worth_a_run(count, run.skipped.size) {
      schedule.runs.push(run)
    } else {
      schedule.others.extend(candidates[from..from + count])
    }

    from += count
  }

  schedule.others.sort()
  schedule
}

// Whether a run of this many days prints fewer dates than a list of them.
pub fn is_worth_a_run(count: Int, skipped: Int) -> Bool { 2 + skipped < count }

fn admits(rhythm: Rhythm, day: DayNumber, extras: Set<DayNumber>) -> Bool {
  rhythm.pattern.has(day) and not extras.has(day)
}

// Returns the longest run that these days begin with, and how many of them it has.
fn longest_run(days: [DayNumber], rhythm: Rhythm) -> (Run, Size) {
  require not days.is_empty()
  proved require is_ascending(days) and every day in days { rhythm.pattern.has(day) }

  claim 1 <= result.1 <= days.size
  claim result.0.first == days[0] and result.0.last == days[result.1 - 1]
  claim every day: DayNumber { rhythm.meets_on(result.0, day) == days[..result.1].has(day) }
  claim rhythm.is_tidy(result.0)

  var run = Run { first: days[0], last: days[0] }
  for at in 1..days.size {
    invariant run.first == days[0] and run.last == days[at - 1] and rhythm.is_tidy(run)

    skipped = skipped_between(rhythm, run.last, days[at]) else return (run, at)
    proof same_steps(rhythm, run.first, run.last)
    run.skipped.extend(skipped)
    run.last = days[at]
  }

  (run, days.size)
}

// Returns the days that a run would skip to get from one day to a later one. Returns none if they
// are too many, or if its steps miss the later day.
fn skipped_between(rhythm: Rhythm, from: DayNumber, to: DayNumber) -> List<DayNumber>? {
  claim if result is some(skipped) {
    rhythm.lands_on(from, to) and is_ascending(skipped) and every day: DayNumber {
      skipped.has(day) == (from < day < to and rhythm.lands_on(from, day))
    }
  }

  if not rhythm.reaches(from, to) { return none }

  var skipped = List<DayNumber>(), day = from + rhythm.stride()
  while day < to {
    invariant day > from and (day - from) % rhythm.stride() == 0 and is_ascending(skipped)
    invariant every each: DayNumber {
      skipped.has(each) == (from < each < day and each < to and rhythm.lands_on(from, each))
    }

    if rhythm.reaches(from, day) { skipped.push(day) }
    if skipped.size > max_skipped_in_a_row { return none }
    day += rhythm.stride()
  }

  skipped
}

proof fn same_steps(rhythm: Rhythm, first: DayNumber, later: DayNumber) {
  require rhythm.lands_on(first, later)
  claim every day: DayNumber { rhythm.lands_on(first, day) == rhythm.lands_on(later, day) }
}
