// Chooses the weekly pattern for some days: daily, on some weekdays, or on one every few weeks. A
// slip here could make an announcement longer, but not wrong.

import time { DayNumber }
import ../days_of_week { weekday }
import ../schedules { Rhythm, Schedule, daily, is_ascending }
import ./fitting { fit }

// The lowest is best. A headline is trimmed to its usual days once it's chosen, so a tie goes to
// the schedule that will then be shorter.
data Rank { length: Int, trimmed_length: Int }

Rank is Ordered

// Returns the shortest weekly schedule, in which a run every few weeks may go on past extras.
pub fn weekly_with_extras(days: [DayNumber], usual_days: Set<DayNumber>) -> Schedule {
  proved require is_ascending(days)

  claim result.has_exactly(days) and result.is_tidy()
  claim if days.size > 0 { not result.is_empty() }

  var best = weekly_without_extras(days)
  if best.is_unbroken() { return best }

  for rhythm in rhythms_with_extras(days) {
    extras = extras_between_steps(days, rhythm, usual_days)
    if extras.is_empty() { continue }

    // A run goes on for as long as it can, even where ending it would be shorter.
    schedule = fit(days, rhythm, extras)
    if rhythm == best.rhythm or rank(schedule, usual_days) < rank(best, usual_days) {
      best = schedule
    }
  }

  best
}

fn rank(schedule: Schedule, usual_days: Set<DayNumber>) -> Rank {
  proved require schedule.is_tidy()

  Rank { length: schedule.length(), trimmed_length: schedule.trimmed_to(usual_days).length() }
}

// Returns the shortest weekly schedule that takes no day for an extra.
pub fn weekly_without_extras(days: [DayNumber]) -> Schedule {
  proved require is_ascending(days)

  claim result.has_exactly(days) and result.is_tidy()
  claim if days.size > 0 { not result.is_empty() }

  var best = schedules.list(days)
  for rhythm in rhythms_without_extras(days) {
    schedule = fit(days, rhythm)
    if schedule.length() < best.length() { best = schedule }
  }

  best
}

// Returns the rhythms that the days may have if none of them is an extra.
fn rhythms_without_extras(days: [DayNumber]) -> List<Rhythm> {
  claim every rhythm in result { rhythm.is_sayable() }

  var rhythms: List<Rhythm> = [daily]
  weekdays = commonest_first(days.map(day => weekday(day)))
  for count in 1..=weekdays.size {
    rhythms.push(Rhythm { pattern: :weekly(weekdays[..count].sorted()), step: 1 })
  }

  if commonest_first(gaps(days, 1)).first() is some(step) and step > 7 and step % 7 == 0 {
    rhythms.push(Rhythm { pattern: :weekly([weekdays[0]]), step })
  }

  rhythms
}

// Returns the rhythms that the days may have once some are taken for extras, shortest step first.
fn rhythms_with_extras(days: [DayNumber]) -> List<Rhythm> {
  claim every rhythm in result { rhythm.is_sayable() }

  by_weekday = days.group_by(day => weekday(day)).values()
  alike = by_weekday.max_by(each => each.size) else return []
  var steps = copy commonest_first(gaps(days, 1)).first_items(1)

  // An extra date splits a gap in two, so the commonest gap may not be the step. Half a step can
  // then be as common as the step itself. Dates are only extras if they're the fewer.
  if 2 * alike.size > days.size {
    for step in commonest_first(gaps(alike, 1) + gaps(alike, 2)).first_items(2) {
      steps.push_unique(step)
    }
  }

  steps.sorted()
    .filter(step => step > 7 and step % 7 == 0)
    .map(step => Rhythm { pattern: :weekly([weekday(alike[0])]), step })
}

// Returns the days that fall between the steps of some run in this rhythm.
fn extras_between_steps(
  days: [DayNumber],
  rhythm: Rhythm,
  usual_days: Set<DayNumber>,
) -> Set<DayNumber> {
  proved require is_ascending(days) and rhythm.is_sayable()

  sequences = days.group_by(day => day.floor_mod(rhythm.step)).values()
  runs = sequences.flat_map(in_step => fit(in_step, rhythm).runs)

  // Where runs overlap, a day is judged by the one that saves listing the most usual days.
  ranked = runs
    .map(run => (run.skipped.size - rhythm.days_of(run).count(day => usual_days.has(day)), run))
    .sorted_by(((cost, run)) => (cost, run.first))
  var judged = Set<DayNumber>(), extras = Set<DayNumber>()
  for (_, run) in ranked {
    for day in days[days.partition_point(each => each < run.first)..] {
      if day > run.last { break }
      if judged.add(day) and (day - run.first) % rhythm.step != 0 { extras.add(day) }
    }
  }

  extras
}

// Returns how far it is from each day to the one that's this many further on.
fn gaps(days: [DayNumber], apart: Size) -> List<Int> {
  List.filled_by(max(days.size - apart, 0), at => days[at + apart] - days[at])
}

fn commonest_first<T: Key + Copy + Owned>(items: [T]) -> List<T> {
  claim every i in 0..result.size {
    every j in 0..i { result[j] != result[i] }
  }

  var counts = Map<T, Int>()
  for item in items { counts.increment(item) }
  counts.entry_list().sorted_by(entry => -entry.value).map(entry => entry.key)
}
