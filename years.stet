// Decides which rows go without the current year. A reader gives a date with no year the next one
// that's printed, so "2 Mar 2027 to 25 Apr 2028" has to keep both.

import time { Date }
import ./outlines { Outline }
import ./schedules { Schedule }

// Returns the year that a headline leaves out, if there is one.
pub fn omitted_from_headline(headline: Schedule, current_year: Int?) -> Int? {
  current = try current_year
  omitted_from_row(years_of(headline), current)
}

// Returns the same for each of the rows under it.
pub fn omitted_from_departures(outline: Outline, current_year: Int?) -> List<Int?> {
  claim result.size == outline.departures.size

  current = current_year else return List<Int?>.filled(outline.departures.size, none)
  reaches_later_year = years_of(outline.headline).any(year => year > current)
  outline.departures.map(departure => match departure.replaced {
    some(replaced) => {
      moved_to = if replaced.shift.days_later == 0 {
        List<Int>()
      } else {
        years_of(departure.dates)
      }

      omitted_from_row(years_of(replaced.dates) + moved_to, current)
    }

    // Under next year's dates, "Also Thu 6 May" would look like one more of them.
    none if reaches_later_year => none
    none => omitted_from_row(years_of(departure.dates), current)
  })
}

// `years` has the year of each date in the row, in the order that they're printed.
fn omitted_from_row(years: [Int], current: Int) -> Int? {
  // No other year is left out, and a row that has no other always goes without this one.
  claim result is none or result == current
  claim if years.all(year => year == current) { result == current }

  // A date that loses its year can't take a wrong one from further on, or pass for a later year's.
  claim every at, year in years {
    if result == year {
      (every next in years[at..] { next == year }) and every other in years { other <= year }
    }
  }

  from = years.find_where(year => year >= current) else years.size
  if years[from..].all(year => year == current) { current } else { none }
}

fn years_of(schedule: Schedule) -> List<Int> {
  schedule.printed_days().map(day => Int(Date.from_day_number(day).year))
}
