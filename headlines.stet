// Chooses the dates of a line's headline. It has all the usual days, and its runs may also take in
// other sessions, which are then told as calls that moved. In order of preference, it's:
//
// 1. An unbroken run without the far sessions, which are more than 6 hours from the usual time.
// 2. An unbroken run with them.
// 3. The shortest headline, however many pieces it's in.
//
// `unbroken_headline` says which run is used for 1 and 2, and the one case in which it's passed up.
// `shortest_headline` says when a monthly pattern is used in place of a weekly one.

import time { DayNumber }
import ./days_of_week { weekday }
import ./lines { Line }
import ./schedules { Schedule, is_ascending }
import ./search/candidates { Candidates }
import ./search/fitting { max_skipped_in_a_row }
import ./search/monthly_patterns { best_monthly }
import ./search/shortest { gives_way, shortest_schedule }
import ./search/unbroken_runs { runs_through_usual_days }
import ./search/weekly_patterns { weekly_with_extras }
import ./shifts { could_replace, is_near, replaceable_by }

pub fn choose_headline(line: Line, usual_days: Set<DayNumber>) -> Schedule {
  proved require line.has_commonest_as_usual()

  claim result.is_tidy()
  claim every day: DayNumber {
    if usual_days.has(day) {
      result.has(day)
    } else if result.has(day) {
      result.has_in_a_run(day)
        and any timing in line.exceptions { could_replace(timing, line.usual.slot, day) }
    }
  }

  replaceable = line.exceptions.flat_map(timing => replaceable_by(timing, line.usual.slot))
  prove every day in replaceable {
    any timing in line.exceptions { could_replace(timing, line.usual.slot, day) }
  }

  days = in_order(usual_days.keys() + replaceable)
  near_usual_time = days_near_usual_time(line, usual_days)
  candidates = Candidates { days, usual_days, near_usual_time }

  if unbroken_without_far_sessions(candidates) is some(headline) { return headline }
  shortest = shortest_headline(candidates)
  unbroken_headline(candidates, shortest) else shortest
}

fn days_near_usual_time(line: Line, usual_days: Set<DayNumber>) -> Set<DayNumber> {
  proved require line.has_commonest_as_usual()

  days = line.exceptions
    .filter(timing => is_near(line.usual.slot, timing.slot))
    .flat_map(timing => replaceable_by(timing, line.usual.slot))
  Set.of(days.filter(day => not usual_days.has(day)))
}

// Returns none at once if there are no far sessions, so that the same search isn't made twice.
fn unbroken_without_far_sessions(candidates: Candidates) -> Schedule? {
  proved require is_ascending(candidates.days)

  claim if result is some(headline) { suits(headline, candidates) }

  Candidates { days, usual_days, near_usual_time } = candidates
  if days.size == usual_days.size + near_usual_time.size { return none }

  near_days = days.filter(day => usual_days.has(day) or near_usual_time.has(day))
  near = Candidates { ..candidates, days: near_days }
  unbroken_headline(near, shortest_headline(near))
}

// Returns the shortest headline if it's unbroken. Otherwise it may be another series', or a blend
// of two. So the next best is a series that's unbroken by itself, unless the shortest is that same
// series carried on past a break.
fn unbroken_headline(candidates: Candidates, shortest: Schedule) -> Schedule? {
  proved require is_ascending(candidates.days) and suits(shortest, candidates)

  claim if result is some(headline) { suits(headline, candidates) }

  if shortest.is_unbroken() { return shortest }
  series = try hidden_series(candidates)
  if carries_on(shortest, series) { none } else { series }
}

// Returns a series that has all the usual days, and would get an unbroken headline if the other
// sessions weren't there.
fn hidden_series(candidates: Candidates) -> Schedule? {
  proved require is_ascending(candidates.days)

  claim if result is some(headline) { suits(headline, candidates) }

  if candidates.are_all_usual() { return none }
  for series in runs_through_usual_days(candidates) {
    taken = Set.of(series.days())
    days = candidates.days.filter(day => candidates.usual_days.has(day) or taken.has(day))
    near_usual_time = candidates.near_usual_time.intersection(taken)
    alone = shortest_headline(Candidates { ..candidates, days, near_usual_time })
    if alone.is_unbroken() { return alone }
  }

  none
}

// Whether the headline is one run that skips nothing during the series. Calls beyond a break may be
// the same series after a clock change, but not if it takes more skips than calls to reach them.
fn carries_on(headline: Schedule, series: Schedule) -> Bool {
  [run] = headline.runs else return false
  gained = headline.days().size - series.days().size
  headline.others.is_empty()
    and run.skipped.size <= max(gained, max_skipped_in_a_row)
    and not run.skipped.any(day => series.runs.any(own => own.first <= day <= own.last))
}

// Returns a monthly headline if one beats the weekly, and otherwise the weekly.
fn shortest_headline(candidates: Candidates) -> Schedule {
  proved require is_ascending(candidates.days)

  claim suits(result, candidates)

  weekly = weekly_headline(candidates)
  if monthly_headline(candidates, weekly) is some(monthly) { return monthly }
  if candidates.are_all_usual() { return weekly }

  // A stray session can stretch a run until it's no use, so the usual days are also tried alone.
  days = candidates.days.filter(day => candidates.usual_days.has(day))
  monthly_headline(Candidates { ..candidates, days }, weekly) else weekly
}

// Exceptions may be part of the usual series, or a series of their own on other weekdays. This
// tries both readings, and keeps the shorter.
fn weekly_headline(candidates: Candidates) -> Schedule {
  proved require is_ascending(candidates.days)

  claim suits(result, candidates)

  Candidates { days, usual_days, .. } = candidates
  weekdays = Set.of(usual_days.map(day => weekday(day)))
  on_usual_weekdays = days.filter(day => weekdays.has(weekday(day)))
  wide = weekly_with_extras(days, usual_days).trimmed_to(usual_days)
  narrow = weekly_with_extras(on_usual_weekdays, usual_days).trimmed_to(usual_days)
  if narrow.length() < wide.length() { narrow } else { wide }
}

// Returns the best monthly headline, if it beats the weekly one.
fn monthly_headline(candidates: Candidates, weekly: Schedule) -> Schedule? {
  proved require is_ascending(candidates.days)

  claim if result is some(headline) { suits(headline, candidates) }

  // At worst, the weekly one leaves each of the days that it lacks to be listed.
  limit = weekly.dates_printed() + max(candidates.days.size - weekly.days().size, 0)
  monthly = try best_monthly(candidates, limit)
  if beats_weekly(monthly, weekly, candidates) { monthly } else { none }
}

// The two may take in different sessions, so it isn't enough to compare the dates that they print.
fn beats_weekly(monthly: Schedule, weekly: Schedule, candidates: Candidates) -> Bool {
  more_dates = monthly.dates_printed() - weekly.dates_printed()
  dropped = days_only_in(weekly, monthly)
  if more_dates < 0 and not dropped.any(day => candidates.near_usual_time.has(day)) { return true }

  // A run that lacks most of the usual days only takes in other sessions by chance.
  is_the_series = 2 * monthly.others.size <= candidates.usual_days.size
  gained = if is_the_series { days_only_in(monthly, weekly) } else { List<DayNumber>() }

  // A day that only one of them takes in comes after "Also" under the other, and counts against it.
  more_in_rows =
    shortest_schedule(dropped).dates_printed() - shortest_schedule(gained).dates_printed()
  gives_way(weekly, more_dates + more_in_rows)
}

fn days_only_in(schedule: Schedule, other: Schedule) -> List<DayNumber> {
  claim is_ascending(result)

  in_order(Set.of(schedule.days()).difference(Set.of(other.days())).into_list())
}

// Sorts some days, and drops any that are repeated.
fn in_order(take days: List<DayNumber>) -> List<DayNumber> {
  claim is_ascending(result)
  claim every day: DayNumber { result.has(day) == (old days).has(day) }

  days.sort()
  days.dedup()
  days
}

// The claims are written in terms of these definitions, which are never compiled.

spec fn suits(headline: Schedule, candidates: Candidates) -> Bool {
  headline.is_tidy() and headline.covers(candidates.usual_days, candidates.days)
}
