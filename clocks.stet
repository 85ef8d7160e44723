// Reads an occurrence off the clocks of some places.

import time { Date, TimeOfDay }
import zone { OffsetSeconds, Zone }
import ./input { Occurrence }

// A time on a local clock. It has its offset from UTC if the time alone could mislead.
pub data ClockTime { time: TimeOfDay, offset: OffsetSeconds? = none }

// `days_later` counts dates from that of the start. It's negative if the clocks go back across
// midnight during a short event.
pub data End { days_later: Int, clock: ClockTime }

// When an event starts and ends on local clocks, without its date.
pub data Slot { start: ClockTime, end: End? }

pub data LocalOccurrence { date: Date, slot: Slot }

// Returns an occurrence as it's stated to the people in these zones, whose clocks have to agree on
// it.
pub fn localize(occurrence: Occurrence, zones: [Zone]) -> LocalOccurrence {
  require not zones.is_empty()

  // If the clocks change partway, two bare times would suggest the wrong length.
  clocks_change = occurrence.end is some(moment)
    and zones[0].offset_at(moment).seconds != zones[0].offset_at(occurrence.start).seconds

  (date, start) = read_clocks(occurrence.start, zones, clocks_change)
  end_moment = occurrence.end else return LocalOccurrence { date, slot: Slot { start, end: none } }
  (end_date, clock) = read_clocks(end_moment, zones, clocks_change)
  end = End { days_later: end_date.day_number() - date.day_number(), clock }
  LocalOccurrence { date, slot: Slot { start, end } }
}

fn read_clocks(moment: Moment, zones: [Zone], wants_offset: Bool) -> (Date, ClockTime) {
  require not zones.is_empty()

  wall = zones[0].to_local(moment)

  // Clocks that agree now may part within the hour, so a time can repeat in just one of the zones.
  needs_offset = wants_offset or zones.any(each => each.to_moment(wall) is not :unique(_))
  offset = if needs_offset { some(zones[0].offset_at(moment).seconds) } else { none }
  (wall.date, ClockTime { time: wall.time, offset })
}
