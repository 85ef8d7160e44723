// Puts places that agree on one line, and finds each line's usual time and its exceptions.

import time { Date }
import zone { OffsetSeconds, Zone }
import ./clocks { Slot }
import ./input { Occurrence, Place }

// A slot, and the local dates on which an occurrence starts in it. The dates are in order.
pub data Timing { slot: Slot, dates: List<Date> }

// What one group of places is told. `places` has their positions in the caller's list. `usual` is
// the timing with the most dates, and the exceptions are the others, by their first occurrences.
pub data Line { places: List<Size>, usual: Timing, exceptions: List<Timing> }

// Returns the lines in the order of their first places.
pub fn arrange(occurrences: [Occurrence], places: [Place]) -> List<Line> {
  require not occurrences.is_empty()

  in_order = occurrences.sorted_by(sort_key)
  group_places(in_order, places).map(group => line_for(group, in_order, places))
}

// The whole occurrence counts, so that the caller's order can't settle a tie.
fn sort_key(occurrence: Occurrence) -> (Moment, Moment, Bool) {
  (occurrence.start, occurrence.end else occurrence.start, occurrence.end is not none)
}

fn group_places(occurrences: [Occurrence], places: [Place]) -> List<List<Size>> {
  positions: List<Size> = List.filled_by(places.size, at => at)
  positions.group_by(at => occurrences.map(each => offsets(each, places[at].zone))).values()
}

// Returns a zone's offsets at the start and at the end of an occurrence.
fn offsets(occurrence: Occurrence, zone: Zone) -> (OffsetSeconds, OffsetSeconds) {
  end = occurrence.end else occurrence.start
  (zone.offset_at(occurrence.start).seconds, zone.offset_at(end).seconds)
}

fn line_for(group: [Size], occurrences: [Occurrence], places: [Place]) -> Line {
  var timings = gather(occurrences, group.map(at => places[at].zone))
  commonest = timings.find_max_by(timing => timing.dates.size) else panic("there's an occurrence")
  usual = timings.remove(commonest)
  Line { places: group, usual, exceptions: timings }
}

fn gather(occurrences: [Occurrence], zones: [Zone]) -> List<Timing> {
  by_slot = occurrences.map(each => clocks.localize(each, zones)).group_by(local => local.slot)
  by_slot.map((slot, locals) => {
    var dates = locals.map(local => local.date)
    dates.sort()
    dates.dedup()
    Timing { slot, dates }
  })
}
