// Compares an exception's time with the usual one, and finds the usual dates that it could replace.

import time { DayNumber }
import ./clocks { Slot }
import ./lines { Timing, days_of, falls_on }

// How an exception's start compares with the usual one that it replaces. `days_later` is 1 or -1 if
// the difference takes it across midnight.
pub data Shift { seconds_later: Int, days_later: Int }

const seconds_in_day = 86_400

// Clock changes move a call by a few hours at most. A session that's further off is likelier to be
// another series', and if it did move, it reads better as another time on its own day.
const max_seconds_moved_by_clocks = 6 * 3600

pub fn shift_between(usual: Slot, other: Slot) -> Shift {
  claim result.leads(usual, other)

  seconds = (other.start.time.ms_since_midnight() - usual.start.time.ms_since_midnight()) / 1000
  crosses_midnight = seconds_in_day - seconds.abs() <= max_seconds_moved_by_clocks
  days_later = if crosses_midnight { -seconds.sign() } else { 0 }
  Shift { seconds_later: seconds + days_later * seconds_in_day, days_later }
}

// Returns how many seconds one slot starts from the other.
pub fn distance(usual: Slot, other: Slot) -> Int { shift_between(usual, other).seconds_later.abs() }

// Whether a clock change could have moved a call from the one slot to the other.
pub fn is_near(usual: Slot, other: Slot) -> Bool {
  distance(usual, other) <= max_seconds_moved_by_clocks
}

pub fn replaceable_by(timing: Timing, usual: Slot) -> List<DayNumber> {
  proved require timing.is_in_order()

  claim every day in result { could_replace(timing, usual, day) }
  claim every day: DayNumber {
    if could_replace(timing, usual, day) { result.has(day) }
  }

  shift = shift_between(usual, timing.slot)
  days_of(timing).map(day => day - shift.days_later)
}

// The claims are written in terms of these definitions, which are never compiled.

// Whether the shift takes one slot's start to the other's, and only goes to another day if it's
// short.
pub spec fn Shift.leads(self, usual: Slot, other: Slot) -> Bool {
  gap = (other.start.time.ms_since_midnight() - usual.start.time.ms_since_midnight()) / 1000
  @seconds_later == gap + 86_400 * @days_later
    and (@days_later == 0 or -6 * 3600 <= @seconds_later <= 6 * 3600)
}

// Whether one of the timing's occurrences could take the place of a usual one on this day.
pub spec fn could_replace(timing: Timing, usual: Slot, day: DayNumber) -> Bool {
  falls_on(timing, day + shift_between(usual, timing.slot).days_later)
}
