// Decides which lines go without the current year. Beside a year that's printed, a date with none
// would seem to be in that one, as in "from 1 Dec 2026 to 28 Dec".

import time { Date, DayNumber }
import ./outlines { Outline }
import ./schedules { Schedule }

// Returns the year that a line leaves out, if there is one.
pub fn omitted_from(outline: Outline, current_year: Int?) -> Int? {
  claim result is none or result == current_year

  // It goes if, and only if, it's the year of every call and of every date that's crossed out.
  claim if current_year is some(year) and outline.is_tidy() {
    (result == year) == every day: DayNumber {
      if mentions(outline, day) { year_of(day) == year }
    }
  }

  current = try current_year
  is_only_year = is_within(outline.headline, current)
    and outline.departures.all(departure => is_within(departure.dates, current))
  if is_only_year { current } else { none }
}

fn is_within(schedule: Schedule, year: Int) -> Bool {
  claim if schedule.is_tidy() {
    result == every day: DayNumber {
      if schedule.has(day) { year_of(day) == year }
    }
  }

  schedule.runs.all(run => year_of(run.first) == year and year_of(run.last) == year)
    and schedule.others.all(day => year_of(day) == year)
}

fn year_of(day: DayNumber) -> Int { Date.from_day_number(day).year }

// The claims are written in terms of these definitions, which are never compiled.

spec fn mentions(outline: Outline, day: DayNumber) -> Bool {
  outline.headline.has(day)
    or any each in outline.departures { each.dates.has(day) or each.crosses_out(day) }
}
