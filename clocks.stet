// Reads an occurrence off the clocks of some places.

import time { Date, TimeOfDay }
import zone { OffsetSeconds, Zone }
import ./input { Occurrence }

// A time on a local clock. It has its offset from UTC if the time alone could mislead.
pub data ClockTime { time: TimeOfDay, offset: OffsetSeconds? = none }

// `days_later` counts dates from that of the start. It's negative if the clocks go back across
// midnight during a short event.
pub data End { days_later: Int, clock: ClockTime }

// When an event starts and ends on local clocks, without its date.
pub data Slot { start: ClockTime, end: End? }

pub data LocalOccurrence { date: Date, slot: Slot }

// Returns an occurrence as it's stated to the people in these zones, whose clocks have to agree on
// it.
pub fn localize(occurrence: Occurrence, zones: [Zone]) -> LocalOccurrence {
  require not zones.is_empty()
  proved require occurrence.is_valid()
  proved require every each in zones { agree_on(occurrence, each, zones[0]) }

  claim states_to_all(zones, result.date, result.slot, occurrence)

  // If the clocks change partway, two bare times would suggest the wrong length.
  clocks_change = occurrence.end is some(moment)
    and zones[0].offset_at(moment).seconds != zones[0].offset_at(occurrence.start).seconds

  (date, start) = read_clocks(occurrence.start, zones, clocks_change)
  end_moment = occurrence.end else return LocalOccurrence { date, slot: Slot { start, end: none } }
  (end_date, clock) = read_clocks(end_moment, zones, clocks_change)
  end = End { days_later: end_date.day_number() - date.day_number(), clock }
  LocalOccurrence { date, slot: Slot { start, end } }
}

fn read_clocks(moment: Moment, zones: [Zone], wants_offset: Bool) -> (Date, ClockTime) {
  require not zones.is_empty()
  proved require input.is_announceable(moment)
  proved require every each in zones { shown(each, moment) == shown(zones[0], moment) }

  claim every each in zones { pins_down(each, result.0.day_number(), result.1, moment) }
  claim (result.1.offset is not none) == (wants_offset or repeats_in_any(zones, moment))

  wall = zones[0].to_local(moment)

  // Clocks that agree now may part within the hour, so a time can repeat in just one of the zones.
  needs_offset = wants_offset or zones.any(each => each.to_moment(wall) is not :unique(_))
  offset = if needs_offset { some(zones[0].offset_at(moment).seconds) } else { none }
  (wall.date, ClockTime { time: wall.time, offset })
}

// The claims are written in terms of these definitions, which are never compiled.

// What a zone's clocks show at a moment, in microseconds since they showed the start of 1970.
pub spec fn shown(zone: Zone, moment: Moment) -> Int {
  moment.micros() + 1_000_000 * zone.offset_at(moment).seconds
}

// Whether two zones' clocks show the same at an occurrence's start and at its end.
pub spec fn agree_on(occurrence: Occurrence, a: Zone, b: Zone) -> Bool {
  shown(a, occurrence.start) == shown(b, occurrence.start)
    and if occurrence.end is some(end) { shown(a, end) == shown(b, end) }
}

// Whether a zone's clocks show this day and time at the moment, and it can't be taken for another:
// either it has the right offset, or they never show it at any other moment.
pub spec fn pins_down(zone: Zone, day: Int, clock: ClockTime, moment: Moment) -> Bool {
  wall = day * 86_400_000_000 + clock.time.ms_since_midnight() * 1000
  shown(zone, moment) == wall and match clock.offset {
    some(offset) => wall - 1_000_000 * offset == moment.micros()
    none => every other: Moment { shown(zone, other) != wall or other == moment }
  }
}

// Whether a date and a slot mean exactly this occurrence to someone in the zone.
pub spec fn states(zone: Zone, date: Date, slot: Slot, occurrence: Occurrence) -> Bool {
  pins_down(zone, date.day_number(), slot.start, occurrence.start)
    and (slot.end is none) == (occurrence.end is none)
    and if slot.end is some(end) and occurrence.end is some(moment) {
      pins_down(zone, date.day_number() + end.days_later, end.clock, moment)
    }
}

// Whether some zone's clocks show the same at another moment as they do at this one.
pub spec fn repeats_in_any(zones: [Zone], moment: Moment) -> Bool {
  any zone in zones {
    any other: Moment {
      other != moment and shown(zone, other) == shown(zone, moment)
    }
  }
}

// Whether some zone's clocks move on by more or less than the occurrence really lasts.
pub spec fn has_misleading_length(zones: [Zone], occurrence: Occurrence) -> Bool {
  occurrence.end is some(end) and any zone in zones {
    shown(zone, end) - shown(zone, occurrence.start) != end.micros() - occurrence.start.micros()
  }
}

// Whether a date and a slot mean exactly this occurrence in all these zones, with an offset on each
// time that could mislead and on no other.
pub spec fn states_to_all(zones: [Zone], date: Date, slot: Slot, occurrence: Occurrence) -> Bool {
  misleads = has_misleading_length(zones, occurrence)
  (every zone in zones { states(zone, date, slot, occurrence) })
    and (slot.start.offset is not none) == (misleads or repeats_in_any(zones, occurrence.start))
    and if slot.end is some(end) and occurrence.end is some(moment) {
      (end.clock.offset is not none) == (misleads or repeats_in_any(zones, moment))
    }
}
