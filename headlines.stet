// Chooses the dates of a line's headline.

import time { DayNumber }
import ./days_of_week { weekday }
import ./lines { Line }
import ./schedules { Schedule, is_ascending }
import ./search/candidates { Candidates }
import ./search/fitting { max_skipped_in_a_row }
import ./search/monthly_patterns { best_monthly }
import ./search/shortest { gives_way, shortest_schedule }
import ./search/unbroken_runs { runs_through_usual_days }
import ./search/weekly_patterns { weekly_with_extras }
import ./shifts { could_replace, is_near, replaceable_by }

// Sessions that are further from the usual time than a clock change could put them are only taken
// for calls that moved if there's no unbroken run without them.
pub fn choose_headline(line: Line, usual_days: Set<DayNumber>) -> Schedule {
  proved require line.has_commonest_as_usual()

  claim result.is_tidy()
  claim every day: DayNumber {
    if usual_days.has(day) {
      result.has(day)
    } else if result.has(day) {
      result.has_in_a_run(day)
        and any timing in line.exceptions { could_replace(timing, line.usual.slot, day) }
    }
  }

  near = line.exceptions
    .filter(timing => is_near(line.usual.slot, timing.slot))
    .flat_map(timing => replaceable_by(timing, line.usual.slot))
  replaceable = line.exceptions.flat_map(timing => replaceable_by(timing, line.usual.slot))
  prove every day in replaceable {
    any timing in line.exceptions { could_replace(timing, line.usual.slot, day) }
  }

  near_usual_time = Set.of(near.filter(day => not usual_days.has(day)))
  days = in_order(usual_days.keys() + replaceable)
  candidates = Candidates { days, usual_days, near_usual_time }
  near_days = days.filter(day => usual_days.has(day) or near_usual_time.has(day))
  headline = headline_among(Candidates { ..candidates, days: near_days })
  if headline.is_unbroken() or near_days.size == days.size { return headline }
  headline_among(candidates)
}

// The shortest headline for all these days may be another series', or a blend of two. So it gives
// way to any series among them that has the usual days, and is one unbroken run by itself.
fn headline_among(candidates: Candidates) -> Schedule {
  proved require is_ascending(candidates.days)

  claim result.is_tidy() and result.covers(candidates.usual_days, candidates.days)

  shortest = shortest_headline(candidates)
  if shortest.is_unbroken() or candidates.are_all_usual() { return shortest }

  for series in runs_through_usual_days(candidates) {
    taken = Set.of(series.days())
    days = candidates.days.filter(day => candidates.usual_days.has(day) or taken.has(day))
    near_usual_time = candidates.near_usual_time.intersection(taken)
    alone = shortest_headline(Candidates { ..candidates, days, near_usual_time })
    if alone.is_unbroken() {
      return if only_goes_further(shortest, alone) { shortest } else { alone }
    }
  }

  shortest
}

// Whether the headline is one run that skips nothing during the series. Calls beyond a break may be
// the same series after a clock change, but not if it takes more skips than calls to reach them.
fn only_goes_further(headline: Schedule, series: Schedule) -> Bool {
  [run] = headline.runs else return false
  gained = headline.days().size - series.days().size
  headline.others.is_empty()
    and run.skipped.size <= max(gained, max_skipped_in_a_row)
    and not run.skipped.any(day => series.runs.any(own => own.first <= day <= own.last))
}

// Exceptions may be part of the usual series, or a series of their own on other weekdays. This
// tries both readings and keeps the shorter, unless a monthly pattern does better.
fn shortest_headline(candidates: Candidates) -> Schedule {
  proved require is_ascending(candidates.days)

  claim result.is_tidy() and result.covers(candidates.usual_days, candidates.days)

  Candidates { days, usual_days, .. } = candidates
  weekdays = Set.of(usual_days.map(day => weekday(day)))
  wide = weekly_with_extras(days, usual_days).trimmed_to(usual_days)
  on_usual_weekdays = days.filter(day => weekdays.has(weekday(day)))
  narrow = weekly_with_extras(on_usual_weekdays, usual_days).trimmed_to(usual_days)
  weekly = if narrow.length() < wide.length() { narrow } else { wide }
  if monthly_headline(candidates, weekly) is some(monthly) { return monthly }

  // A stray session can stretch a run until it's no use, so the usual days are also tried alone.
  if candidates.are_all_usual() { return weekly }
  monthly_headline(
    Candidates { ..candidates, days: days.filter(day => usual_days.has(day)) },
    weekly,
  ) else weekly
}

// Returns a monthly headline from among these days, if there's one that should replace the weekly.
fn monthly_headline(candidates: Candidates, weekly: Schedule) -> Schedule? {
  proved require is_ascending(candidates.days)

  claim if result is some(headline) {
    headline.is_tidy() and headline.covers(candidates.usual_days, candidates.days)
  }

  // At worst, the weekly one leaves each of the days that it lacks to be listed.
  limit = weekly.dates_printed() + max(candidates.days.size - weekly.days().size, 0)
  monthly = try best_monthly(candidates, limit)
  more_dates = monthly.dates_printed() - weekly.dates_printed()
  dropped = days_only_in(weekly, monthly)
  if more_dates < 0 and not dropped.any(day => candidates.near_usual_time.has(day)) {
    return monthly
  }

  // A run that lacks most of the usual days only takes in other sessions by chance.
  is_the_series = 2 * monthly.others.size <= candidates.usual_days.size
  gained = if is_the_series { days_only_in(monthly, weekly) } else { List<DayNumber>() }

  // A day that only one of them takes in comes after "Also" under the other, and counts against it.
  more_in_rows =
    shortest_schedule(dropped).dates_printed() - shortest_schedule(gained).dates_printed()
  if gives_way(weekly, more_dates + more_in_rows) { monthly } else { none }
}

fn days_only_in(schedule: Schedule, other: Schedule) -> List<DayNumber> {
  claim is_ascending(result)

  in_order(Set.of(schedule.days()).difference(Set.of(other.days())).into_list())
}

// Sorts some days, and drops any that are repeated.
fn in_order(take days: List<DayNumber>) -> List<DayNumber> {
  claim is_ascending(result)
  claim every day: DayNumber { result.has(day) == (old days).has(day) }

  days.sort()
  days.dedup()
  days
}
