// Looks for an unbroken series among the days of a line's sessions. It starts from the usual days
// alone, so no other session can hide one. A slip here could make an announcement longer, but not
// wrong.

import time { DayNumber }
import ../days_of_month { month_days }
import ../days_of_week { weekday, weekday_sets }
import ../schedules { Rhythm, Run, Schedule }

// Returns the longest run in each rhythm that has all the usual days, and no day that isn't one of
// these. Those with the most wanted days come first, and then those with the fewest others.
pub fn runs_through(
  usual: [DayNumber],
  days: [DayNumber],
  wanted: Set<DayNumber>,
) -> List<Schedule> {
  // Fewer would line up with other sessions by chance.
  if usual.size < 3 { return [] }

  available = Set.of(days)
  var ranked = List<((Int, Int), Schedule)>()
  for rhythm in rhythms_spanning(usual, days.size) {
    if not usual.all(day => rhythm.reaches(usual[0], day)) { continue }
    last = furthest(rhythm, usual[0], 1, available)
    if last < usual[usual.size - 1] { continue }

    run = Run { first: furthest(rhythm, usual[0], -1, available), last }
    taken = rhythm.days_of(run)
    rank = (-taken.count(day => wanted.has(day)), taken.size)
    ranked.push((rank, Schedule { rhythm, runs: [run] }))
  }

  ranked.sorted_by(((rank, _)) => rank).map(((_, schedule)) => schedule)
}

// Returns every rhythm that could get from the first usual day to the last in this many days.
fn rhythms_spanning(usual: [DayNumber], most_days: Size) -> List<Rhythm> {
  var rhythms = weekday_sets.map(weekdays => Rhythm { pattern: :weekly(weekdays), step: 1 })

  span = usual[usual.size - 1] - usual[0]
  for steps in 1..most_days {
    if span % (7 * steps) == 0 and span / steps > 7 {
      rhythms.push(Rhythm { pattern: :weekly([weekday(usual[0])]), step: span / steps })
    }
  }

  for month_day in month_days.filter(each => each.has(usual[0])) {
    for step in 1..=6 { rhythms.push(Rhythm { pattern: :monthly(month_day), step }) }
  }

  rhythms
}

// Follows a rhythm forward or back from one of its days, for as long as it has no break.
fn furthest(
  rhythm: Rhythm,
  from: DayNumber,
  direction: Int,
  available: Set<DayNumber>,
) -> DayNumber {
  var reached = from, next: Int = from
  while DayNumber.of(next) is some(day) {
    if rhythm.reaches(from, day) {
      if not available.has(day) { break }
      reached = day
    }

    next += direction * rhythm.stride()
  }

  reached
}
