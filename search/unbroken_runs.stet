// Looks for an unbroken series among the days of a line's sessions. It starts from the usual days
// alone, so no other session can hide one. A slip here could make an announcement longer, but not
// wrong.

import time { DayNumber }
import ../days_of_month { month_days }
import ../days_of_week { weekday, weekday_sets }
import ../schedules { Rhythm, Run, Schedule, max_monthly_step }

// The lowest is best. The wanted days may be calls that a clock change moved, so a run should have
// them. Any other session that it takes in is likelier to be another series'.
data Rank { wanted_left_out: Int, days_taken: Int }

Rank is Ordered

// Returns the longest run in each rhythm that has all the usual days, and no day that isn't one of
// these. The best come first.
pub fn runs_through(
  usual: [DayNumber],
  days: [DayNumber],
  wanted: Set<DayNumber>,
) -> List<Schedule> {
  // Fewer would line up with other sessions by chance.
  if usual.size < 3 { return [] }

  available = Set.of(days)
  var ranked = List<(Rank, Schedule)>()
  for rhythm in rhythms_spanning(usual, days.size) {
    if not usual.all(day => rhythm.reaches(usual[0], day)) { continue }
    last = furthest(rhythm, usual[0], 1, available)
    if last < usual[usual.size - 1] { continue }

    run = Run { first: furthest(rhythm, usual[0], -1, available), last }
    taken = rhythm.days_of(run)
    left_out = wanted.size - taken.count(day => wanted.has(day))
    rank = Rank { wanted_left_out: left_out, days_taken: taken.size }
    ranked.push((rank, Schedule { rhythm, runs: [run] }))
  }

  ranked.sorted_by(((rank, _)) => rank).map(((_, schedule)) => schedule)
}

// Returns every rhythm that could get from the first usual day to the last in this many days.
fn rhythms_spanning(usual: [DayNumber], most_days: Size) -> List<Rhythm> {
  var rhythms = weekday_sets.map(weekdays => Rhythm { pattern: :weekly(weekdays), step: 1 })

  span = usual[usual.size - 1] - usual[0]
  for steps in 1..most_days {
    if span % (7 * steps) == 0 and span / steps > 7 {
      rhythms.push(Rhythm { pattern: :weekly([weekday(usual[0])]), step: span / steps })
    }
  }

  for month_day in month_days.filter(each => each.has(usual[0])) {
    for step in 1..=max_monthly_step { rhythms.push(Rhythm { pattern: :monthly(month_day), step }) }
  }

  rhythms
}

// Follows a rhythm forward or back from one of its days, for as long as it has no break.
fn furthest(
  rhythm: Rhythm,
  from: DayNumber,
  direction: Int,
  available: Set<DayNumber>,
) -> DayNumber {
  var reached = from, next: Int = from
  while DayNumber.of(next) is some(day) {
    if rhythm.reaches(from, day) {
      if not available.has(day) { break }
      reached = day
    }

    next += direction * rhythm.stride()
  }

  reached
}
