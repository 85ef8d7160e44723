// Looks for an unbroken series among the days of a line's sessions. It starts from the usual days
// alone, so no other session can hide one. A slip here could make an announcement longer, but not
// wrong.

import time { DayNumber }
import ../days_of_month { month_days }
import ../days_of_week { weekday, weekday_sets }
import ../schedules { Rhythm, Run, Schedule, max_monthly_step }
import ./candidates { Candidates }

// The lowest is best. The days near the usual time may be calls that a clock change moved, so few
// should be left out. Any other session that a run takes in is likelier to be another series'.
data Rank { left_out: Int, days_taken: Int }

Rank is Ordered

// Returns the longest run in each rhythm that has all the usual days, and no day that isn't a
// candidate. The best come first.
pub fn runs_through_usual_days(candidates: Candidates) -> List<Schedule> {
  // Fewer would line up with other sessions by chance.
  if candidates.usual_days.size < 3 { return [] }

  usual_days = candidates.usual_days.keys().sorted()
  available = Set.of(candidates.days)
  var ranked = List<(Rank, Schedule)>()
  for rhythm in rhythms_spanning(usual_days, candidates.days.size) {
    if not usual_days.all(day => rhythm.reaches(usual_days[0], day)) { continue }
    last = furthest(rhythm, usual_days[0], 1, available)
    if last < usual_days[usual_days.size - 1] { continue }

    run = Run { first: furthest(rhythm, usual_days[0], -1, available), last }
    taken = rhythm.days_of(run)
    left_out =
      candidates.near_usual_time.size - taken.count(day => candidates.near_usual_time.has(day))
    ranked.push((Rank { left_out, days_taken: taken.size }, Schedule { rhythm, runs: [run] }))
  }

  ranked.sorted_by(((rank, _)) => rank).map(((_, schedule)) => schedule)
}

// Returns every rhythm that could get from the first usual day to the last in this many days.
fn rhythms_spanning(usual_days: [DayNumber], most_days: Size) -> List<Rhythm> {
  var rhythms = weekday_sets.map(weekdays => Rhythm { pattern: :weekly(weekdays), step: 1 })

  span = usual_days[usual_days.size - 1] - usual_days[0]
  for steps in 1..most_days {
    if span % (7 * steps) == 0 and span / steps > 7 {
      rhythms.push(Rhythm { pattern: :weekly([weekday(usual_days[0])]), step: span / steps })
    }
  }

  for month_day in month_days.filter(each => each.has(usual_days[0])) {
    for step in 1..=max_monthly_step { rhythms.push(Rhythm { pattern: :monthly(month_day), step }) }
  }

  rhythms
}

// Follows a rhythm forward or back from one of its days, for as long as it has no break.
fn furthest(
  rhythm: Rhythm,
  from: DayNumber,
  direction: Int,
  available: Set<DayNumber>,
) -> DayNumber {
  var reached = from, next: Int = from
  while DayNumber.of(next) is some(day) {
    if rhythm.reaches(from, day) {
      if not available.has(day) { break }
      reached = day
    }

    next += direction * rhythm.stride()
  }

  reached
}
