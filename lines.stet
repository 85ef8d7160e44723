// Puts places that agree on one line, and finds each line's usual time and its exceptions.

import time { Date, DayNumber }
import zone { OffsetSeconds, Zone }
import ./clocks { LocalOccurrence, Slot, agree_on, states_to_all }
import ./input { Occurrence, Place }
import ./schedules { is_ascending }

// A slot, and the local dates on which an occurrence starts in it. The dates are in order.
pub data Timing { slot: Slot, dates: List<Date> }

// What one group of places is told. `places` has their positions in the caller's list. `usual` is
// the timing with the most dates, and the exceptions are the others, by their first occurrences.
pub data Line { places: List<Size>, usual: Timing, exceptions: List<Timing> }

// Returns the lines in the order of their first places.
pub fn arrange(occurrences: [Occurrence], places: [Place]) -> List<Line> {
  require not occurrences.is_empty()
  proved require every each in occurrences { each.is_valid() }

  claim is_grouped(result.map(line => line.places), occurrences, places)
  claim every line in result {
    line.is_exact(occurrences, places) and line.has_commonest_as_usual()
  }

  in_order = occurrences.sorted_by(sort_key)
  groups = group_places(in_order, places)
  lines = groups.map(group => line_for(group, in_order, places))
  prove lines.map(line => line.places) == groups
  prove every a in places {
    every b in places {
      agree(in_order, a.zone, b.zone) == agree(occurrences, a.zone, b.zone)
    }
  }

  prove every line in lines { line.is_exact(occurrences, places) } by {
    order_is_ignored(line, in_order, occurrences, places)
  }

  lines
}

// The whole occurrence counts, so that the caller's order can't settle a tie.
fn sort_key(occurrence: Occurrence) -> (Moment, Moment, Bool) {
  (occurrence.start, occurrence.end else occurrence.start, occurrence.end is not none)
}

fn group_places(occurrences: [Occurrence], places: [Place]) -> List<List<Size>> {
  claim is_grouped(result, occurrences, places)

  positions: List<Size> = List.filled_by(places.size, at => at)
  prove every a in 0..places.size {
    every b in 0..places.size {
      (all_offsets(occurrences, places[a].zone) == all_offsets(occurrences, places[b].zone))
        == agree(occurrences, places[a].zone, places[b].zone)
    }
  } by {
    same_offsets(occurrences, places[a].zone, places[b].zone)
  }

  by_offsets = positions.group_by(at => all_offsets(occurrences, places[at].zone))
  spec keys = by_offsets.keys()
  groups = by_offsets.values()
  prove every i, group in groups {
    every at in group {
      at < places.size and all_offsets(occurrences, places[at].zone) == keys[i]
    }
  }

  prove every i in 0..keys.size {
    every j in 0..keys.size { (i == j) == (keys[i] == keys[j]) }
  }

  groups
}

fn all_offsets(occurrences: [Occurrence], zone: Zone) -> List<(OffsetSeconds, OffsetSeconds)> {
  occurrences.map(each => offsets(each, zone))
}

// Returns a zone's offsets at the start and at the end of an occurrence.
fn offsets(occurrence: Occurrence, zone: Zone) -> (OffsetSeconds, OffsetSeconds) {
  end = occurrence.end else occurrence.start
  (zone.offset_at(occurrence.start).seconds, zone.offset_at(end).seconds)
}

fn line_for(group: [Size], occurrences: [Occurrence], places: [Place]) -> Line {
  proved require every each in occurrences { each.is_valid() }
  proved require group.size > 0 and every at in group { at < places.size }
  proved require every at in group { agree(occurrences, places[at].zone, places[group[0]].zone) }

  claim result.places == group
  claim result.is_exact(occurrences, places) and result.has_commonest_as_usual()

  var timings = gather(occurrences, group.map(at => places[at].zone))
  commonest = timings.find_max_by(timing => timing.dates.size) else panic("there's an occurrence")
  usual = timings.remove(commonest)
  Line { places: group, usual, exceptions: timings }
}

fn gather(occurrences: [Occurrence], zones: [Zone]) -> List<Timing> {
  proved require every each in occurrences { each.is_valid() }
  proved require zones.size > 0 and every zone in zones { agree(occurrences, zone, zones[0]) }

  claim reproduces(result, zones, occurrences)
  claim is_gathered(result)

  locals = occurrences.map(each => clocks.localize(each, zones))
  by_slot = locals.group_by(local => local.slot)
  timings = by_slot.map((slot, group) => Timing { slot, dates: dates_of(group) })
  prove every local in locals {
    any timing in timings { timing.slot == local.slot and timing.dates.has(local.date) }
  }

  prove every timing in timings {
    every date in timing.dates {
      any local in locals { local.slot == timing.slot and local.date == date }
    }
  }

  timings
}

fn dates_of(locals: [LocalOccurrence]) -> List<Date> {
  claim every local in locals { result.has(local.date) }
  claim every date in result {
    any local in locals { local.date == date }
  }

  claim every i in 1..result.size { result[i - 1] < result[i] }

  var dates = locals.map(local => local.date)
  dates.sort()
  dates.dedup()
  dates
}

pub fn days_of(timing: Timing) -> List<DayNumber> {
  proved require timing.is_in_order()

  claim is_ascending(result)
  claim every day: DayNumber { result.has(day) == falls_on(timing, day) }

  timing.dates.map(date => date.day_number())
}

// The claims are written in terms of these definitions, which are never compiled.

pub spec fn falls_on(timing: Timing, day: Int) -> Bool {
  any date in timing.dates { date.day_number() == day }
}

pub spec fn agree(occurrences: [Occurrence], a: Zone, b: Zone) -> Bool {
  every each in occurrences { agree_on(each, a, b) }
}

// Whether each place is listed once, in a group with just the places that agree with it.
pub spec fn is_grouped(groups: [List<Size>], occurrences: [Occurrence], places: [Place]) -> Bool {
  (every group in groups {
    group.size > 0
      and (every at in group { at < places.size })
      and every k in 1..group.size { group[k - 1] < group[k] }
  })
    and (every at in 0..places.size {
      any group in groups { group.has(at) }
    })
    and every i, group in groups {
      every j, other in groups {
        every a in group {
          every b in other {
            (i == j) == agree(occurrences, places[a].zone, places[b].zone)
          }
        }
      }
    }
}

// Whether the timings state every occurrence to the people in these zones, and state nothing else.
pub spec fn reproduces(timings: [Timing], zones: [Zone], occurrences: [Occurrence]) -> Bool {
  (every each in occurrences {
    any timing in timings {
      any date in timing.dates { states_to_all(zones, date, timing.slot, each) }
    }
  })
    and every timing in timings {
      every date in timing.dates {
        any each in occurrences { states_to_all(zones, date, timing.slot, each) }
      }
    }
}

pub spec fn zones_at(positions: [Size], places: [Place]) -> [Zone] {
  require every at in positions { at < places.size }

  positions.map(at => places[at].zone)
}

pub spec fn Line.is_exact(self, occurrences: [Occurrence], places: [Place]) -> Bool {
  (every at in @places { at < places.size })
    and reproduces([@usual] + @exceptions, zones_at(@places, places), occurrences)
}

pub spec fn Line.has_commonest_as_usual(self) -> Bool {
  is_gathered([@usual] + @exceptions)
    and every other in @exceptions { other.dates.size <= @usual.dates.size }
}

// Whether each slot's dates are together in one timing, in order and with none repeated.
pub spec fn is_gathered(timings: [Timing]) -> Bool {
  every i, timing in timings {
    timing.dates.size > 0
      and (every j in 0..i { timings[j].slot != timing.slot })
      and timing.is_in_order()
  }
}

pub spec fn Timing.is_in_order(self) -> Bool {
  every i in 1..@dates.size { @dates[i - 1] < @dates[i] }
}

proof fn same_offsets(occurrences: [Occurrence], a: Zone, b: Zone) {
  require occurrences.size <= 1 << 48
  claim (all_offsets(occurrences, a) == all_offsets(occurrences, b)) == agree(occurrences, a, b)
}

proof fn order_is_ignored(line: Line, a: [Occurrence], b: [Occurrence], places: [Place]) {
  require every each in a { b.has(each) }
  require every each in b { a.has(each) }
  require line.is_exact(a, places)
  claim line.is_exact(b, places)
}
