// The days that a search has to work with.

import time { DayNumber }

// A schedule has to give all the usual days, and its runs may take in any of the others.
pub data Candidates {
  // All of them, in order.
  days: [DayNumber],

  // Those that have a session at the time that the schedule is for. In a row, that's all of them.
  usual_days: read Set<DayNumber>,

  // Those that instead have a session within 6 hours of that time. It may be the usual call after a
  // clock change, so it's better if a run takes them in. They count against a schedule that lacks
  // them, even if they've been left out of `days`.
  near_usual_time: read Set<DayNumber>,
}

pub fn Candidates.are_all_usual(self) -> Bool { @days.size == @usual_days.size }
