// Finds the extra dates between the steps of a series that meets every few weeks, so that its run
// can go on past them. A slip here could make an announcement longer, but not wrong.

import time { DayNumber }
import ./days_of_week { weekday }
import ./schedules { Rhythm, Run, commonest_first, gaps, is_ascending }

// Returns the rhythms that the days may have once some are taken for extras, shortest step first.
pub fn likely_rhythms(days: [DayNumber]) -> List<Rhythm> {
  claim every rhythm in result { rhythm.is_sayable() }

  by_weekday = days.group_by(day => weekday(day)).values()
  alike = by_weekday.max_by(each => each.size) else return []
  var steps = copy commonest_first(gaps(days, 1)).first_items(1)

  // An extra date splits a gap in two, so the commonest gap may not be the step. Half a step can
  // then be as common as the step itself. Dates are only extras if they're the fewer.
  if 2 * alike.size > days.size {
    for step in commonest_first(gaps(alike, 1) + gaps(alike, 2)).first_items(2) {
      steps.push_unique(step)
    }
  }

  steps.sorted()
    .filter(step => step > 7 and step % 7 == 0)
    .map(step => Rhythm { pattern: :weekly([weekday(alike[0])]), step })
}

// Returns the days that fall between the steps of a run in this rhythm.
pub fn between_steps(days: [DayNumber], rhythm: Rhythm, needed: Set<DayNumber>) -> Set<DayNumber> {
  proved require is_ascending(days) and rhythm.is_sayable()

  by_phase = days.group_by(day => day.floor_mod(rhythm.step)).values()
  runs = by_phase.flat_map(in_step => schedules.fit(in_step, rhythm).runs)

  // Where runs overlap, a day is judged by the one that saves listing the most needed days.
  ranked = runs
    .map(run => (run.skipped.size - rhythm.days_of(run).count(day => needed.has(day)), run))
    .sorted_by(((cost, run)) => (cost, run.first))
  var judged = Set<DayNumber>(), between = Set<DayNumber>()
  for (_, run) in ranked {
    for day in days[days.partition_point(each => each < run.first)..] {
      if day > run.last { break }
      if judged.add(day) and (day - run.first) % rhythm.step != 0 { between.add(day) }
    }
  }

  between
}
