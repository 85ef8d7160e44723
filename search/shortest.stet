// Finds a short schedule for some days, by comparing the best weekly one with the best monthly one.

import time { DayNumber }
import ../schedules { Schedule, is_ascending }
import ./candidates { Candidates }
import ./monthly_patterns { best_monthly }
import ./weekly_patterns { weekly_with_extras, weekly_without_extras }

const days_in_shortest_month = 28

// Returns the shortest schedule that it can find for these days.
pub fn shortest_schedule(days: [DayNumber]) -> Schedule {
  proved require is_ascending(days)

  claim result.has_exactly(days) and result.is_tidy()
  claim if days.size > 0 { not result.is_empty() }

  usual_days = Set.of(days)
  weekly = weekly_with_extras(days, usual_days)
  better_monthly(days, usual_days, weekly) else weekly
}

// Does the same, except that a run every few weeks ends at a day between its steps.
pub fn shortest_without_weekly_extras(days: [DayNumber]) -> Schedule {
  proved require is_ascending(days)

  claim result.has_exactly(days) and result.is_tidy()
  claim if days.size > 0 { not result.is_empty() }

  weekly = weekly_without_extras(days)
  better_monthly(days, Set.of(days), weekly) else weekly
}

// Returns a monthly schedule for these days, if there's one that should replace the weekly one.
fn better_monthly(days: [DayNumber], usual_days: Set<DayNumber>, weekly: Schedule) -> Schedule? {
  proved require is_ascending(days)

  claim if result is some(monthly) { monthly.is_tidy() and monthly.covers(usual_days, days) }

  candidates = Candidates { days, usual_days, near_usual_time: Set() }
  monthly = try best_monthly(candidates, weekly.dates_printed())
  if gives_way(weekly, monthly.dates_printed() - weekly.dates_printed()) { monthly } else { none }
}

// Whether a weekly schedule should be replaced by a monthly one that prints this many more dates.
pub fn gives_way(weekly: Schedule, more_dates: Int) -> Bool {
  // Three first Tuesdays are often 4 weeks apart, and quarterly ones 13. So if dates that are a
  // month or more apart can be told as briefly either way, they were likelier meant as monthly.
  has_long_step = not weekly.runs.is_empty() and weekly.rhythm.step >= days_in_shortest_month
  more_dates < 0 or (more_dates == 0 and has_long_step)
}
