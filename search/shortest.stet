// Finds a short schedule for some days, by comparing the best weekly one with the best monthly one.

import time { DayNumber }
import ../schedules { Schedule, is_ascending }
import ./monthly_patterns { best_monthly }
import ./weekly_patterns { best_fit, describe_weekly }

// Returns the shortest schedule that it can find for these days. If they may have extras, a run
// every few weeks goes on past a day between its steps.
pub fn describe(days: [DayNumber], may_have_extras: Bool = true) -> Schedule {
  proved require is_ascending(days)

  claim result.has_exactly(days) and result.is_tidy()
  claim if days.size > 0 { not result.is_empty() }

  needed = Set.of(days)
  weekly = if may_have_extras { describe_weekly(days, needed) } else { best_fit(days) }
  monthly = best_monthly(days, needed, Set(), weekly.dates_printed()) else return weekly
  if gives_way(weekly, monthly.dates_printed() - weekly.dates_printed()) { monthly } else { weekly }
}

// Whether a weekly schedule should be replaced by a monthly one that prints this many more dates.
pub fn gives_way(weekly: Schedule, more_dates: Int) -> Bool {
  more_dates < 0 or (more_dates == 0 and not weekly.runs.is_empty() and weekly.rhythm.step >= 28)
}
