// Chooses the monthly pattern for some days. There are thousands to try, so it works out what each
// would print by counting months, and leaves the runs to fitting.stet. A slip here could make an
// announcement longer, but not wrong.

import time { DayNumber }
import ../days_of_month { MonthDay, month_days }
import ../schedules { Rhythm, Schedule, is_ascending, max_monthly_step }
import ./candidates { Candidates }
import ./fitting { fit, is_worth_a_run, max_skipped_in_a_row }

type MonthlyStep = Int where 1 <= it <= max_monthly_step

// Which of a pattern's days are taken for extras. If they're `:out_of_step_with` a month, they're
// those in each month that isn't a whole number of steps from that one.
type Extras = no_days | out_of_step_with(Int)

// One way to make monthly runs of some days.
data Choice { month_day: MonthDay, step: MonthlyStep, extras: Extras }

// One of the days that a pattern has. `nth` counts the pattern's earlier days in its month.
data Beat { month: Int, nth: Int, is_usual: Bool, is_near_usual_time: Bool }

// How many dates some runs print, and how many of each kind of candidate they have.
data Tally { printed: Int = 0, usual_days: Int = 0, near_usual_time: Int = 0 }

// The lowest is best, and each field settles a tie in those above it.
data Rank {
  dates_printed: Int,  // In the schedule, and in any row for the days that are left out.
  left_out: Int,       // Days near the usual time, which may be calls that a clock change moved.
  form: Int,           // The plainer forms have the lower numbers.
  step: MonthlyStep,
}

Rank is Ordered

// Returns the best monthly schedule that has a run, of those that print at most this many dates.
pub fn best_monthly(candidates: Candidates, limit: Int) -> Schedule? {
  proved require is_ascending(candidates.days)

  claim if result is some(schedule) {
    schedule.is_tidy() and schedule.covers(candidates.usual_days, candidates.days)
  }

  choice = try best_choice(candidates, limit)
  rhythm = Rhythm { pattern: :monthly(choice.month_day), step: choice.step }
  extras = choice.extras_between_steps(candidates.days)
  fit(candidates.days, rhythm, extras).trimmed_to(candidates.usual_days)
}

fn best_choice(candidates: Candidates, limit: Int) -> Choice? {
  if candidates.days.size < 3 { return none }

  // A run prints two dates and has a usual day. Each that's outside its pattern is one more date.
  most_misses = min(limit - 2, candidates.usual_days.size - 1)
  var ranked = List<(Rank, Choice)>()
  for month_day in month_days {
    if misses_more_than(most_misses, month_day, candidates.usual_days) { continue }

    beats = beats_of(month_day, candidates)
    for choice in choices_for(month_day) {
      runs = choice.tally(beats)
      printed = runs.printed + candidates.usual_days.size - runs.usual_days
      if runs.usual_days == 0 or printed > limit { continue }

      // What's left out is printed elsewhere, but a run there could give any number with two dates.
      left_out = candidates.near_usual_time.size - runs.near_usual_time
      dates_printed = printed + min(left_out, 2)
      rank = Rank { dates_printed, left_out, form: month_day.form(), step: choice.step }
      ranked.push((rank, choice))
    }
  }

  // In a full tie the first wins, so "last" comes before "fourth", as it does in `month_days`.
  ranked.min_by(((rank, _)) => rank)?.1
}

fn Choice.extras_between_steps(self, days: [DayNumber]) -> Set<DayNumber> {
  Set.of(days.filter(day => @has_extras_in(@month_day.month_of(day))))
}

fn Choice.has_extras_in(self, month: Int) -> Bool {
  @extras is :out_of_step_with(anchor) and month % @step != anchor
}

// It stops as soon as it knows, so that a long daily or weekly series costs next to nothing.
fn misses_more_than(limit: Int, month_day: MonthDay, days: Set<DayNumber>) -> Bool {
  var misses = 0
  for day in days {
    if not month_day.has(day) { misses += 1 }
    if misses > limit { return true }
  }

  false
}

// Each step is tried without extras, so that a series can slip by a month, and then from each month
// that it could be counted from, so that an extra doesn't end a run.
fn choices_for(month_day: MonthDay) -> List<Choice> {
  var all: List<Choice> = [Choice { month_day, step: 1, extras: :no_days }]
  for step in 2..=max_monthly_step {
    all.push(Choice { month_day, step, extras: :no_days })
    for anchor in 0..step {
      all.push(Choice { month_day, step, extras: :out_of_step_with(anchor) })
    }
  }

  all
}

fn beats_of(month_day: MonthDay, candidates: Candidates) -> List<Beat> {
  candidates.days.filter(day => month_day.has(day)).map(day => Beat {
    month: month_day.month_of(day),
    nth: month_day.earlier_in_month(day),
    is_usual: candidates.usual_days.has(day),
    is_near_usual_time: candidates.near_usual_time.has(day),
  })
}

// Counts the runs that `fit` would make, apart from those that have no usual day.
fn Choice.tally(self, all_beats: [Beat]) -> Tally {
  beats = all_beats.filter(beat => not @has_extras_in(beat.month))
  var total = Tally {}, from = 0, skipped = 0
  for at, beat in beats {
    if beats.get(at + 1) is some(next) and @skips_between(beat, next) is some(skips) {
      skipped += skips
      continue
    }

    run = beats[from..at + 1]
    if is_worth_a_run(run.size, skipped) and run.any(each => each.is_usual) {
      total.printed += 2 + skipped
      total.usual_days += run.count(each => each.is_usual)
      total.near_usual_time += run.count(each => each.is_near_usual_time)
    }

    from = at + 1
    skipped = 0
  }

  total
}

// Returns none if no run can go from one to the other.
fn Choice.skips_between(self, from: Beat, to: Beat) -> Int? {
  months_apart = to.month - from.month
  skips = months_apart / @step * @month_day.per_month() + to.nth - from.nth - 1
  if months_apart % @step == 0 and skips <= max_skipped_in_a_row { skips } else { none }
}
