// Decides how a line is told. Its headline gives the series at the usual time, and each exception
// either takes the place of some of those dates or comes as well as them.

import time { DayNumber }
import ./clocks { Slot }
import ./lines { Line, Timing }
import ./schedules { Schedule, is_ascending, weekday }

// How an exception's start compares with the usual one that it replaces. `days_later` is 1 or -1 if
// the difference takes it across midnight.
pub data Shift { seconds_later: Int, days_later: Int }

// The dates of the headline that a departure takes the place of.
pub data Replaced { dates: Schedule, shift: Shift }

// Occurrences in another slot. They're in addition to the headline's if they replace nothing.
pub data Departure { slot: Slot, dates: Schedule, replaced: Replaced? }

// Every date and time that a line is told with, so that wording it involves no more decisions.
pub data Outline { headline: Schedule, usual: Slot, departures: List<Departure> }

const seconds_in_day = 86_400

// Clock changes move a call by a few hours at most. One that's moved further reads better as
// another time on its own day.
const max_seconds_across_midnight = 6 * 3600

pub fn outline(line: Line) -> Outline {
  proved require line.has_commonest_as_usual()

  usual_days = Set.of(days_of(line.usual))
  headline = choose_headline(line, usual_days)

  // Each date of the headline that doesn't have the usual slot is replaced exactly once.
  var vacant =
    Set.of(headline.runs.flat_map(run => headline.rhythm.days_of(run))).difference(usual_days)
  var replacements = List<Departure>(), additions = List<Departure>()
  for timing in line.exceptions {
    shift = shift_between(line.usual.slot, timing.slot)
    var replacing = List<DayNumber>(), added = List<DayNumber>()
    days = days_of(timing)
    for at, day in days {
      invariant is_ascending(replacing) and is_ascending(added)
      invariant (every each in replacing { days[..at].has(each) })
        and every each in added { days[..at].has(each) }

      if vacant.swap_remove(day - shift.days_later) { replacing.push(day) } else { added.push(day) }
    }

    if not replacing.is_empty() {
      replacements.push(replacement(timing.slot, replacing, shift))
    }

    if not added.is_empty() { additions.push(addition(timing.slot, added)) }
  }

  Outline { headline, usual: line.usual.slot, departures: replacements + additions }
}

fn replacement(slot: Slot, days: [DayNumber], shift: Shift) -> Departure {
  proved require is_ascending(days)

  dates = schedules.describe(days)
  crossed_out = if shift.days_later == 0 {
    dates
  } else {
    schedules.describe(days.map(day => day - shift.days_later))
  }

  Departure { slot, dates, replaced: Replaced { dates: crossed_out, shift } }
}

fn addition(slot: Slot, days: [DayNumber]) -> Departure {
  proved require is_ascending(days)

  Departure { slot, dates: schedules.describe(days), replaced: none }
}

// Exceptions may be part of the usual series, or a series of their own on other weekdays. This
// tries both readings, and keeps the shorter.
fn choose_headline(line: Line, usual_days: Set<DayNumber>) -> Schedule {
  proved require line.has_commonest_as_usual()

  replaceable: List<DayNumber> = line.exceptions.flat_map(timing => {
    shift = shift_between(line.usual.slot, timing.slot)
    days_of(timing).map(day => day - shift.days_later)
  })

  weekdays = Set.of(usual_days.map(day => weekday(day)))
  wide = headline_with(replaceable, usual_days)
  narrow = headline_with(replaceable.filter(day => weekdays.has(weekday(day))), usual_days)
  if narrow.length() < wide.length() { narrow } else { wide }
}

// Returns a schedule of all the usual days, and of the replaceable ones that share a run with them.
// Naming any other would only make the reader cross it out again.
fn headline_with(replaceable: [DayNumber], usual_days: Set<DayNumber>) -> Schedule {
  var days = usual_days.keys() + replaceable
  days.sort()
  days.dedup()

  whole = schedules.describe(days)
  Schedule {
    rhythm: whole.rhythm,
    runs: whole.runs.filter(run => whole.rhythm.days_of(run).any(day => usual_days.has(day))),
    others: whole.others.filter(day => usual_days.has(day)),
  }
}

fn shift_between(usual: Slot, other: Slot) -> Shift {
  seconds = (other.start.time.ms_since_midnight() - usual.start.time.ms_since_midnight()) / 1000
  crosses_midnight = seconds_in_day - seconds.abs() <= max_seconds_across_midnight
  days_later = if crosses_midnight { -seconds.sign() } else { 0 }
  Shift { seconds_later: seconds + days_later * seconds_in_day, days_later }
}

fn days_of(timing: Timing) -> List<DayNumber> {
  proved require every i in 1..timing.dates.size { timing.dates[i - 1] < timing.dates[i] }

  claim is_ascending(result)
  claim result == timing.dates.map(date => date.day_number())

  timing.dates.map(date => date.day_number())
}
