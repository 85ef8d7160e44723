// Builds the rows of a line. Its headline gives the series at the usual time, and each exception
// either takes the place of some of those dates or comes as well as them.

import time { Date, DayNumber }
import zone { Zone }
import ./clocks { Slot, states_to_all }
import ./headlines { choose_headline }
import ./input { Occurrence }
import ./lines { Line, Timing, days_of, falls_on }
import ./schedules { Schedule, is_ascending }
import ./search/shortest { shortest_schedule, shortest_without_weekly_extras }
import ./shifts { Shift, could_replace, distance, replaceable_by, shift_between }

// The dates of the headline that a departure takes the place of.
pub data Replaced { dates: Schedule, shift: Shift }

// Occurrences in another slot. They're in addition to the headline's if they replace nothing.
pub data Departure { slot: Slot, dates: Schedule, replaced: Replaced? }

// Every date and time that a line is told with, so that wording it involves no more decisions.
pub data Outline { headline: Schedule, usual: Slot, departures: List<Departure> }

pub fn outline(line: Line) -> Outline {
  proved require line.has_commonest_as_usual()

  claim result.tells_exactly(line) and result.is_tidy()
  claim result.moves_least(line)

  // Under a monthly headline, the dates after "Except" and "moved to" are listed one by one.
  claim if result.headline.is_monthly() {
    every each in result.departures { each.lists_what_it_replaces() }
  }

  usual_days = Set.of(days_of(line.usual))
  headline = choose_headline(line, usual_days)

  // Each date of the headline that doesn't have the usual slot is replaced exactly once.
  stand_ins = choose_stand_ins(line, vacant_days(headline, usual_days))
  var replacements = List<Departure>(), additions = List<Departure>()
  for done, timing in line.exceptions {
    invariant every day: DayNumber {
      crosses_out(replacements, day) == (stand_ins.get(day) is some(at) and at < done)
    }

    invariant every each in replacements { each.moves_least(line) }
    invariant if headline.is_monthly() {
      every each in replacements { each.lists_what_it_replaces() }
    }

    invariant splits(line, done, replacements, additions)

    shift = shift_between(line.usual.slot, timing.slot)
    (replacing, added) = split_days(days_of(timing), shift, stand_ins, done)
    prove every day: DayNumber {
      if stand_ins.get(day) == done {
        DayNumber.of(day + shift.days_later) is some(moved) and replacing.has(moved)
      }
    }

    if not replacing.is_empty() {
      replacements.push(replacement(timing.slot, replacing, shift, headline.is_monthly()))
    }

    if not added.is_empty() { additions.push(addition(timing.slot, added)) }
  }

  Outline { headline, usual: line.usual.slot, departures: replacements + additions }
}

fn vacant_days(headline: Schedule, usual_days: Set<DayNumber>) -> Set<DayNumber> {
  claim every day: DayNumber {
    result.has(day) == (headline.has_in_a_run(day) and not usual_days.has(day))
  }

  Set.of(headline.runs.flat_map(run => headline.rhythm.days_of(run))).difference(usual_days)
}

// Returns the position of the exception that takes the place of each vacant day. If several could,
// it's the one that starts nearest to the usual time, or the first of those.
fn choose_stand_ins(line: Line, vacant: Set<DayNumber>) -> Map<DayNumber, Size> {
  proved require line.has_commonest_as_usual()

  claim every day: DayNumber {
    if result.get(day) is some(at) {
      vacant.has(day)
        and at < line.exceptions.size
        and could_replace(line.exceptions[at], line.usual.slot, day)
        and has_none_nearer(line, day, distance(line.usual.slot, line.exceptions[at].slot))
    }
  }

  claim every day in vacant {
    every timing in line.exceptions {
      if could_replace(timing, line.usual.slot, day) { result.has(day) }
    }
  }

  distances = line.exceptions.map(timing => distance(line.usual.slot, timing.slot))
  var stand_ins = Map<DayNumber, Size>()
  for at, timing in line.exceptions {
    invariant every day: DayNumber {
      if stand_ins.get(day) is some(best) {
        best < at and vacant.has(day) and could_replace(line.exceptions[best], line.usual.slot, day)
      }
    }

    invariant every day: DayNumber {
      every i in 0..at {
        if vacant.has(day) and could_replace(line.exceptions[i], line.usual.slot, day) {
          stand_ins.get(day) is some(best) and best < at and distances[best] <= distances[i]
        }
      }
    }

    won = replaceable_by(timing, line.usual.slot).filter(day => {
      rival = stand_ins.get(day) else return vacant.has(day)
      distances[at] < distances[rival]
    })

    prove every day: DayNumber {
      if vacant.has(day) and could_replace(timing, line.usual.slot, day) and not won.has(day) {
        stand_ins.get(day) is some(rival) and distances[rival] <= distances[at]
      }
    }

    spec earlier = stand_ins
    for done, day in won {
      invariant every each: DayNumber {
        stand_ins.get(each) == if won[..done].has(each) { some(at) } else { earlier.get(each) }
      }

      stand_ins[day] = at
    }
  }

  stand_ins
}

// Returns the days on which the exception at this position is a stand-in, and then the rest.
fn split_days(
  days: [DayNumber],
  shift: Shift,
  stand_ins: Map<DayNumber, Size>,
  at: Size,
) -> (List<DayNumber>, List<DayNumber>) {
  proved require is_ascending(days)

  claim is_ascending(result.0) and is_ascending(result.1)
  claim every day: DayNumber {
    result.0.has(day)
      == (days.has(day)
        and DayNumber.of(day - shift.days_later) is some(was)
        and stand_ins.get(was) == at)
  }

  claim every day: DayNumber {
    result.1.has(day) == (days.has(day) and not result.0.has(day))
  }

  var replacing = List<DayNumber>(), added = List<DayNumber>()
  for day in days {
    if stand_ins.get(day - shift.days_later) == at { replacing.push(day) } else { added.push(day) }
  }

  (replacing, added)
}

fn replacement(slot: Slot, days: [DayNumber], shift: Shift, one_by_one: Bool) -> Departure {
  proved require is_ascending(days) and days.size > 0

  claim result.slot == slot
    and result.dates.has_exactly(days)
    and result.dates.is_tidy()
    and not result.dates.is_empty()
  claim result.replaced is some(replaced)
    and replaced.shift == shift
    and replaced.dates.is_tidy()
    and moves_to(replaced.dates, shift.days_later, result.dates)
  claim if one_by_one { result.lists_what_it_replaces() }

  dates = row_dates(days, one_by_one)
  crossed_out = if shift.days_later == 0 {
    dates
  } else {
    row_dates(days.map(day => day - shift.days_later), one_by_one)
  }

  Departure { slot, dates, replaced: Replaced { dates: crossed_out, shift } }
}

// These are all dates of the headline, so if some are evenly spaced with others between them,
// that's chance.
fn row_dates(days: [DayNumber], one_by_one: Bool) -> Schedule {
  proved require is_ascending(days)

  if one_by_one { schedules.list(days) } else { shortest_without_weekly_extras(days) }
}

fn addition(slot: Slot, days: [DayNumber]) -> Departure {
  proved require is_ascending(days) and days.size > 0

  claim result.slot == slot
    and result.dates.has_exactly(days)
    and result.dates.is_tidy()
    and not result.dates.is_empty()
  claim result.replaced is none

  Departure { slot, dates: shortest_schedule(days), replaced: none }
}

// The claims are written in terms of these definitions, which are never compiled.

// Whether a reader of the outline would turn up on this day in this slot.
pub spec fn Outline.has(self, day: DayNumber, slot: Slot) -> Bool {
  (slot == @usual and @headline.has(day) and not crosses_out(@departures, day))
    or gives(@departures, day, slot)
}

// Whether its readers in these zones would turn up for every occurrence, and at no other time.
pub spec fn Outline.reproduces(self, zones: [Zone], occurrences: [Occurrence]) -> Bool {
  (every each in occurrences {
    any date: Date {
      any slot: Slot {
        @has(date.day_number(), slot) and states_to_all(zones, date, slot, each)
      }
    }
  })
    and every date: Date {
      every slot: Slot {
        if @has(date.day_number(), slot) {
          any each in occurrences { states_to_all(zones, date, slot, each) }
        }
      }
    }
}

pub spec fn crosses_out(departures: [Departure], day: DayNumber) -> Bool {
  any each in departures { each.crosses_out(day) }
}

pub spec fn Departure.crosses_out(self, day: DayNumber) -> Bool {
  @replaced is some(replaced) and replaced.dates.has(day)
}

spec fn Departure.lists_what_it_replaces(self) -> Bool {
  if @replaced is some(replaced) { replaced.dates.runs.size == 0 and @dates.runs.size == 0 }
}

pub spec fn gives(departures: [Departure], day: DayNumber, slot: Slot) -> Bool {
  any each in departures { each.slot == slot and each.dates.has(day) }
}

// Whether the headline's dates that aren't crossed out are just the usual timing's, and the
// departures are just the exceptions.
pub spec fn Outline.tells_exactly(self, line: Line) -> Bool {
  @usual == line.usual.slot
    and (every day: DayNumber {
      (@headline.has(day) and not crosses_out(@departures, day)) == falls_on(line.usual, day)
    })
    and (every each in @departures {
      any timing in line.exceptions { each.is_part_of(timing) }
    })
    and every timing in line.exceptions {
      every day: DayNumber {
        if falls_on(timing, day) { gives(@departures, day, timing.slot) }
      }
    }
}

pub spec fn Departure.is_part_of(self, timing: Timing) -> Bool {
  @slot == timing.slot and every day: DayNumber {
    if @dates.has(day) { falls_on(timing, day) }
  }
}

// Whether each row makes sense: it only crosses out dates of the headline, and repeats no other
// row.
pub spec fn Outline.is_tidy(self) -> Bool {
  @headline.is_tidy()
    and (every day: DayNumber {
      if crosses_out(@departures, day) { @headline.has(day) }
    })
    and every i, each in @departures {
      each.is_tidy(@usual) and every j in 0..i { each.is_apart_from(@departures[j]) }
    }
}

// Whether it has some dates, and says truly how they differ from any that it replaces.
pub spec fn Departure.is_tidy(self, usual: Slot) -> Bool {
  @slot != usual
    and @dates.is_tidy()
    and not @dates.is_empty()
    and if @replaced is some(replaced) {
      replaced.dates.is_tidy()
        and replaced.shift.leads(usual, @slot)
        and moves_to(replaced.dates, replaced.shift.days_later, @dates)
    }
}

pub spec fn Departure.is_apart_from(self, other: Departure) -> Bool {
  every day: DayNumber {
    not (@crosses_out(day) and other.crosses_out(day))
      and not (@slot == other.slot and @dates.has(day) and other.dates.has(day))
  }
}

// Whether no reader is sent further from the usual time than they have to be.
pub spec fn Outline.moves_least(self, line: Line) -> Bool {
  every each in @departures { each.moves_least(line) }
}

spec fn Departure.moves_least(self, line: Line) -> Bool {
  if @replaced is some(replaced) {
    every day: DayNumber {
      if replaced.dates.has(day) {
        has_none_nearer(line, day, replaced.shift.seconds_later.abs())
      }
    }
  }
}

// Whether every exception on this day, or a short way across midnight from it, starts at least this
// many seconds from the usual time.
spec fn has_none_nearer(line: Line, day: DayNumber, seconds: Int) -> Bool {
  usual = line.usual.slot.start.time.ms_since_midnight()
  every timing in line.exceptions {
    every date in timing.dates {
      gap = (timing.slot.start.time.ms_since_midnight() - usual) / 1000
      apart = (gap + 86_400 * (date.day_number() - day)).abs()
      if date.day_number() == day or apart <= 6 * 3600 { seconds <= apart }
    }
  }
}

// Whether moving each of one schedule's days gives just the other's.
pub spec fn moves_to(from: Schedule, days_later: Int, to: Schedule) -> Bool {
  (every day: DayNumber {
    if from.has(day) {
      DayNumber.of(day + days_later) is some(moved) and to.has(moved)
    }
  })
    and every day: DayNumber {
      if to.has(day) {
        DayNumber.of(day - days_later) is some(was) and from.has(was)
      }
    }
}

// Whether these departures are tidy, and between them give just the line's first few exceptions.
spec fn splits(line: Line, done: Int, replacements: [Departure], additions: [Departure]) -> Bool {
  0 <= done <= line.exceptions.size
    and (every each in replacements { each.replaced is not none })
    and (every each in additions { each.replaced is none })
    and are_parts_of(line, done, replacements)
    and are_parts_of(line, done, additions)
    and (every a in additions {
      every b in replacements { a.is_apart_from(b) }
    })
    and every i in 0..done {
      slot = line.exceptions[i].slot
      every day: DayNumber {
        if falls_on(line.exceptions[i], day) {
          gives(replacements, day, slot) or gives(additions, day, slot)
        }
      }
    }
}

spec fn are_parts_of(line: Line, done: Int, departures: [Departure]) -> Bool {
  require 0 <= done <= line.exceptions.size

  every i, each in departures {
    each.is_tidy(line.usual.slot)
      and (any j in 0..done { each.is_part_of(line.exceptions[j]) })
      and every j in 0..i { each.is_apart_from(departures[j]) }
  }
}

// Someone who follows the outline does just what they would if they followed the line.
pub proof fn nothing_is_lost(told: Outline, line: Line, zones: [Zone], occurrences: [Occurrence]) {
  require told.tells_exactly(line)
  require lines.reproduces([line.usual] + line.exceptions, zones, occurrences)

  claim told.reproduces(zones, occurrences)
}
