// Decides how a line is told. Its headline gives the series at the usual time, and each exception
// either takes the place of some of those dates or comes as well as them.

import time { Date, DayNumber }
import zone { Zone }
import ./clocks { Slot, states_to_all }
import ./days_of_week { weekday }
import ./input { Occurrence }
import ./lines { Line, Timing }
import ./schedules { Schedule, is_ascending }
import ./search/fitting { max_skipped_in_a_row }
import ./search/monthly_patterns { best_monthly }
import ./search/shortest { gives_way, shortest_schedule, shortest_without_weekly_extras }
import ./search/unbroken_runs
import ./search/weekly_patterns { weekly_with_extras }

// How an exception's start compares with the usual one that it replaces. `days_later` is 1 or -1 if
// the difference takes it across midnight.
pub data Shift { seconds_later: Int, days_later: Int }

// The dates of the headline that a departure takes the place of.
pub data Replaced { dates: Schedule, shift: Shift }

// Occurrences in another slot. They're in addition to the headline's if they replace nothing.
pub data Departure { slot: Slot, dates: Schedule, replaced: Replaced? }

// Every date and time that a line is told with, so that wording it involves no more decisions.
pub data Outline { headline: Schedule, usual: Slot, departures: List<Departure> }

const seconds_in_day = 86_400

// Clock changes move a call by a few hours at most. A session that's further off is likelier to be
// another series', and if it did move, it reads better as another time on its own day.
const max_seconds_moved_by_clocks = 6 * 3600

pub fn outline(line: Line) -> Outline {
  proved require line.has_commonest_as_usual()

  claim result.tells_exactly(line) and result.is_tidy()
  claim result.moves_least(line)

  // Under a monthly headline, the dates after "Except" and "moved to" are listed one by one.
  claim if result.headline.is_monthly() {
    every each in result.departures { each.lists_what_it_replaces() }
  }

  usual_days = Set.of(days_of(line.usual))
  headline = choose_headline(line, usual_days)

  // Each date of the headline that doesn't have the usual slot is replaced exactly once.
  stand_ins = choose_stand_ins(line, vacant_days(headline, usual_days))
  var replacements = List<Departure>(), additions = List<Departure>()
  for done, timing in line.exceptions {
    invariant every day: DayNumber {
      crosses_out(replacements, day) == (stand_ins.get(day) is some(at) and at < done)
    }

    invariant every each in replacements { each.moves_least(line) }
    invariant if headline.is_monthly() {
      every each in replacements { each.lists_what_it_replaces() }
    }

    invariant splits(line, done, replacements, additions)

    shift = shift_between(line.usual.slot, timing.slot)
    (replacing, added) = split_days(days_of(timing), shift, stand_ins, done)
    prove every day: DayNumber {
      if stand_ins.get(day) == done {
        DayNumber.of(day + shift.days_later) is some(moved) and replacing.has(moved)
      }
    }

    if not replacing.is_empty() {
      replacements.push(replacement(timing.slot, replacing, shift, headline.is_monthly()))
    }

    if not added.is_empty() { additions.push(addition(timing.slot, added)) }
  }

  Outline { headline, usual: line.usual.slot, departures: replacements + additions }
}

fn vacant_days(headline: Schedule, usual_days: Set<DayNumber>) -> Set<DayNumber> {
  claim every day: DayNumber {
    result.has(day) == (headline.has_in_a_run(day) and not usual_days.has(day))
  }

  Set.of(headline.runs.flat_map(run => headline.rhythm.days_of(run))).difference(usual_days)
}

// Returns the position of the exception that takes the place of each vacant day. If several could,
// it's the one that starts nearest to the usual time, or the first of those.
fn choose_stand_ins(line: Line, vacant: Set<DayNumber>) -> Map<DayNumber, Size> {
  proved require line.has_commonest_as_usual()

  claim every day: DayNumber {
    if result.get(day) is some(at) {
      vacant.has(day)
        and at < line.exceptions.size
        and could_replace(line.exceptions[at], line.usual.slot, day)
        and has_none_nearer(line, day, distance(line.usual.slot, line.exceptions[at].slot))
    }
  }

  claim every day in vacant {
    every timing in line.exceptions {
      if could_replace(timing, line.usual.slot, day) { result.has(day) }
    }
  }

  distances = line.exceptions.map(timing => distance(line.usual.slot, timing.slot))
  var stand_ins = Map<DayNumber, Size>()
  for at, timing in line.exceptions {
    invariant every day: DayNumber {
      if stand_ins.get(day) is some(best) {
        best < at and vacant.has(day) and could_replace(line.exceptions[best], line.usual.slot, day)
      }
    }

    invariant every day: DayNumber {
      every i in 0..at {
        if vacant.has(day) and could_replace(line.exceptions[i], line.usual.slot, day) {
          stand_ins.get(day) is some(best) and best < at and distances[best] <= distances[i]
        }
      }
    }

    won = replaceable_by(timing, line.usual.slot).filter(day => {
      rival = stand_ins.get(day) else return vacant.has(day)
      distances[at] < distances[rival]
    })

    prove every day: DayNumber {
      if vacant.has(day) and could_replace(timing, line.usual.slot, day) and not won.has(day) {
        stand_ins.get(day) is some(rival) and distances[rival] <= distances[at]
      }
    }

    spec earlier = stand_ins
    for done, day in won {
      invariant every each: DayNumber {
        stand_ins.get(each) == if won[..done].has(each) { some(at) } else { earlier.get(each) }
      }

      stand_ins[day] = at
    }
  }

  stand_ins
}

fn distance(usual: Slot, other: Slot) -> Int { shift_between(usual, other).seconds_later.abs() }

// Returns the days on which the exception at this position is a stand-in, and then the rest.
fn split_days(
  days: [DayNumber],
  shift: Shift,
  stand_ins: Map<DayNumber, Size>,
  at: Size,
) -> (List<DayNumber>, List<DayNumber>) {
  proved require is_ascending(days)

  claim is_ascending(result.0) and is_ascending(result.1)
  claim every day: DayNumber {
    result.0.has(day)
      == (days.has(day)
        and DayNumber.of(day - shift.days_later) is some(was)
        and stand_ins.get(was) == at)
  }

  claim every day: DayNumber {
    result.1.has(day) == (days.has(day) and not result.0.has(day))
  }

  var replacing = List<DayNumber>(), added = List<DayNumber>()
  for day in days {
    if stand_ins.get(day - shift.days_later) == at { replacing.push(day) } else { added.push(day) }
  }

  (replacing, added)
}

fn replacement(slot: Slot, days: [DayNumber], shift: Shift, one_by_one: Bool) -> Departure {
  proved require is_ascending(days) and days.size > 0

  claim result.slot == slot
    and result.dates.has_exactly(days)
    and result.dates.is_tidy()
    and not result.dates.is_empty()
  claim result.replaced is some(replaced)
    and replaced.shift == shift
    and replaced.dates.is_tidy()
    and moves_to(replaced.dates, shift.days_later, result.dates)
  claim if one_by_one { result.lists_what_it_replaces() }

  dates = row_dates(days, one_by_one)
  crossed_out = if shift.days_later == 0 {
    dates
  } else {
    row_dates(days.map(day => day - shift.days_later), one_by_one)
  }

  Departure { slot, dates, replaced: Replaced { dates: crossed_out, shift } }
}

// These are all dates of the headline, so if some are evenly spaced with others between them,
// that's chance.
fn row_dates(days: [DayNumber], one_by_one: Bool) -> Schedule {
  proved require is_ascending(days)

  if one_by_one { schedules.list(days) } else { shortest_without_weekly_extras(days) }
}

fn addition(slot: Slot, days: [DayNumber]) -> Departure {
  proved require is_ascending(days) and days.size > 0

  claim result.slot == slot
    and result.dates.has_exactly(days)
    and result.dates.is_tidy()
    and not result.dates.is_empty()
  claim result.replaced is none

  Departure { slot, dates: shortest_schedule(days), replaced: none }
}

// Sessions that are further from the usual time than a clock change could put them are only taken
// for calls that moved if there's no unbroken run without them.
fn choose_headline(line: Line, usual_days: Set<DayNumber>) -> Schedule {
  proved require line.has_commonest_as_usual()

  claim result.is_tidy()
  claim every day: DayNumber {
    if usual_days.has(day) {
      result.has(day)
    } else if result.has(day) {
      result.has_in_a_run(day)
        and any timing in line.exceptions { could_replace(timing, line.usual.slot, day) }
    }
  }

  near = line.exceptions
    .filter(timing => distance(line.usual.slot, timing.slot) <= max_seconds_moved_by_clocks)
    .flat_map(timing => replaceable_by(timing, line.usual.slot))
  replaceable = line.exceptions.flat_map(timing => replaceable_by(timing, line.usual.slot))
  prove every day in replaceable {
    any timing in line.exceptions { could_replace(timing, line.usual.slot, day) }
  }

  // Of two runs, the better may be the one with the calls that clock changes moved.
  wanted = Set.of(near.filter(day => not usual_days.has(day)))
  days = merge(replaceable, usual_days)
  near_days = days.filter(day => usual_days.has(day) or wanted.has(day))
  headline = headline_among(near_days, usual_days, wanted)
  if headline.is_unbroken() or near_days.size == days.size { return headline }
  headline_among(days, usual_days, wanted)
}

// The shortest headline for all these days may be another series', or a blend of two. So it gives
// way to any series among them that has the usual days, and is one unbroken run by itself.
fn headline_among(
  days: [DayNumber],
  usual_days: Set<DayNumber>,
  wanted: Set<DayNumber>,
) -> Schedule {
  proved require is_ascending(days)

  claim result.is_tidy() and result.covers(usual_days, days)

  shortest = shortest_headline(days, usual_days, wanted)
  if shortest.is_unbroken() or days.size == usual_days.size { return shortest }

  for series in unbroken_runs.runs_through(merge([], usual_days), days, wanted) {
    taken = Set.of(series.days())
    own_days = days.filter(day => usual_days.has(day) or taken.has(day))
    alone = shortest_headline(own_days, usual_days, wanted.intersection(taken))
    if alone.is_unbroken() {
      return if only_goes_further(shortest, alone) { shortest } else { alone }
    }
  }

  shortest
}

// Whether the headline is one run that skips nothing during the series. Calls beyond a break may be
// the same series after a clock change, but not if it takes more skips than calls to reach them.
fn only_goes_further(headline: Schedule, series: Schedule) -> Bool {
  [run] = headline.runs else return false
  gained = headline.days().size - series.days().size
  headline.others.is_empty()
    and run.skipped.size <= max(gained, max_skipped_in_a_row)
    and not run.skipped.any(day => series.runs.any(own => own.first <= day <= own.last))
}

// Exceptions may be part of the usual series, or a series of their own on other weekdays. This
// tries both readings and keeps the shorter, unless a monthly pattern does better.
fn shortest_headline(
  days: [DayNumber],
  usual_days: Set<DayNumber>,
  wanted: Set<DayNumber>,
) -> Schedule {
  proved require is_ascending(days)

  claim result.is_tidy() and result.covers(usual_days, days)

  weekdays = Set.of(usual_days.map(day => weekday(day)))
  wide = weekly_with_extras(days, usual_days).trimmed_to(usual_days)
  on_usual_weekdays = days.filter(day => weekdays.has(weekday(day)))
  narrow = weekly_with_extras(on_usual_weekdays, usual_days).trimmed_to(usual_days)
  weekly = if narrow.length() < wide.length() { narrow } else { wide }
  if monthly_headline(days, usual_days, wanted, weekly) is some(monthly) { return monthly }

  // A stray session can stretch a run until it's no use, so the usual days are also tried alone.
  if days.size == usual_days.size { return weekly }
  monthly_headline(days.filter(day => usual_days.has(day)), usual_days, wanted, weekly) else weekly
}

// Returns a monthly headline from among these days, if there's one that should replace the weekly.
fn monthly_headline(
  days: [DayNumber],
  usual_days: Set<DayNumber>,
  wanted: Set<DayNumber>,
  weekly: Schedule,
) -> Schedule? {
  proved require is_ascending(days)

  claim if result is some(headline) { headline.is_tidy() and headline.covers(usual_days, days) }

  // At worst, the weekly one leaves each of the days that it lacks to be listed.
  limit = weekly.dates_printed() + max(days.size - weekly.days().size, 0)
  monthly = try best_monthly(days, usual_days, wanted, limit)
  more_dates = monthly.dates_printed() - weekly.dates_printed()
  dropped = days_only_in(weekly, monthly)
  if more_dates < 0 and not dropped.any(day => wanted.has(day)) { return monthly }

  // A run that lacks most of the usual days only takes in other sessions by chance.
  is_the_series = 2 * monthly.others.size <= usual_days.size
  gained = if is_the_series { days_only_in(monthly, weekly) } else { List<DayNumber>() }

  // A day that only one of them takes in comes after "Also" under the other, and counts against it.
  more_in_rows =
    shortest_schedule(dropped).dates_printed() - shortest_schedule(gained).dates_printed()
  if gives_way(weekly, more_dates + more_in_rows) { monthly } else { none }
}

fn replaceable_by(timing: Timing, usual: Slot) -> List<DayNumber> {
  proved require timing.is_in_order()

  claim every day in result { could_replace(timing, usual, day) }
  claim every day: DayNumber {
    if could_replace(timing, usual, day) { result.has(day) }
  }

  shift = shift_between(usual, timing.slot)
  days_of(timing).map(day => day - shift.days_later)
}

fn merge(replaceable: [DayNumber], usual_days: Set<DayNumber>) -> List<DayNumber> {
  claim is_ascending(result)
  claim every day: DayNumber {
    result.has(day) == (usual_days.has(day) or replaceable.has(day))
  }

  var days = usual_days.keys() + replaceable
  days.sort()
  days.dedup()
  days
}

fn days_only_in(schedule: Schedule, other: Schedule) -> List<DayNumber> {
  claim is_ascending(result)

  merge([], Set.of(schedule.days()).difference(Set.of(other.days())))
}

fn shift_between(usual: Slot, other: Slot) -> Shift {
  claim result.leads(usual, other)

  seconds = (other.start.time.ms_since_midnight() - usual.start.time.ms_since_midnight()) / 1000
  crosses_midnight = seconds_in_day - seconds.abs() <= max_seconds_moved_by_clocks
  days_later = if crosses_midnight { -seconds.sign() } else { 0 }
  Shift { seconds_later: seconds + days_later * seconds_in_day, days_later }
}

fn days_of(timing: Timing) -> List<DayNumber> {
  proved require timing.is_in_order()

  claim is_ascending(result)
  claim every day: DayNumber { result.has(day) == falls_on(timing, day) }

  timing.dates.map(date => date.day_number())
}

// The claims are written in terms of these definitions, which are never compiled.

// Whether a reader of the outline would turn up on this day in this slot.
pub spec fn Outline.has(self, day: DayNumber, slot: Slot) -> Bool {
  (slot == @usual and @headline.has(day) and not crosses_out(@departures, day))
    or gives(@departures, day, slot)
}

// Whether its readers in these zones would turn up for every occurrence, and at no other time.
pub spec fn Outline.reproduces(self, zones: [Zone], occurrences: [Occurrence]) -> Bool {
  (every each in occurrences {
    any date: Date {
      any slot: Slot {
        @has(date.day_number(), slot) and states_to_all(zones, date, slot, each)
      }
    }
  })
    and every date: Date {
      every slot: Slot {
        if @has(date.day_number(), slot) {
          any each in occurrences { states_to_all(zones, date, slot, each) }
        }
      }
    }
}

pub spec fn crosses_out(departures: [Departure], day: DayNumber) -> Bool {
  any each in departures { each.crosses_out(day) }
}

pub spec fn Departure.crosses_out(self, day: DayNumber) -> Bool {
  @replaced is some(replaced) and replaced.dates.has(day)
}

spec fn Departure.lists_what_it_replaces(self) -> Bool {
  if @replaced is some(replaced) { replaced.dates.runs.size == 0 and @dates.runs.size == 0 }
}

pub spec fn gives(departures: [Departure], day: DayNumber, slot: Slot) -> Bool {
  any each in departures { each.slot == slot and each.dates.has(day) }
}

pub spec fn falls_on(timing: Timing, day: Int) -> Bool {
  any date in timing.dates { date.day_number() == day }
}

// Whether the headline's dates that aren't crossed out are just the usual timing's, and the
// departures are just the exceptions.
pub spec fn Outline.tells_exactly(self, line: Line) -> Bool {
  @usual == line.usual.slot
    and (every day: DayNumber {
      (@headline.has(day) and not crosses_out(@departures, day)) == falls_on(line.usual, day)
    })
    and (every each in @departures {
      any timing in line.exceptions { each.is_part_of(timing) }
    })
    and every timing in line.exceptions {
      every day: DayNumber {
        if falls_on(timing, day) { gives(@departures, day, timing.slot) }
      }
    }
}

pub spec fn Departure.is_part_of(self, timing: Timing) -> Bool {
  @slot == timing.slot and every day: DayNumber {
    if @dates.has(day) { falls_on(timing, day) }
  }
}

// Whether each row makes sense: it only crosses out dates of the headline, and repeats no other
// row.
pub spec fn Outline.is_tidy(self) -> Bool {
  @headline.is_tidy()
    and (every day: DayNumber {
      if crosses_out(@departures, day) { @headline.has(day) }
    })
    and every i, each in @departures {
      each.is_tidy(@usual) and every j in 0..i { each.is_apart_from(@departures[j]) }
    }
}

// Whether it has some dates, and says truly how they differ from any that it replaces.
pub spec fn Departure.is_tidy(self, usual: Slot) -> Bool {
  @slot != usual
    and @dates.is_tidy()
    and not @dates.is_empty()
    and if @replaced is some(replaced) {
      replaced.dates.is_tidy()
        and replaced.shift.leads(usual, @slot)
        and moves_to(replaced.dates, replaced.shift.days_later, @dates)
    }
}

pub spec fn Departure.is_apart_from(self, other: Departure) -> Bool {
  every day: DayNumber {
    not (@crosses_out(day) and other.crosses_out(day))
      and not (@slot == other.slot and @dates.has(day) and other.dates.has(day))
  }
}

// Whether no reader is sent further from the usual time than they have to be.
pub spec fn Outline.moves_least(self, line: Line) -> Bool {
  every each in @departures { each.moves_least(line) }
}

spec fn Departure.moves_least(self, line: Line) -> Bool {
  if @replaced is some(replaced) {
    every day: DayNumber {
      if replaced.dates.has(day) {
        has_none_nearer(line, day, replaced.shift.seconds_later.abs())
      }
    }
  }
}

// Whether every exception on this day, or a short way across midnight from it, starts at least this
// many seconds from the usual time.
spec fn has_none_nearer(line: Line, day: DayNumber, seconds: Int) -> Bool {
  usual = line.usual.slot.start.time.ms_since_midnight()
  every timing in line.exceptions {
    every date in timing.dates {
      gap = (timing.slot.start.time.ms_since_midnight() - usual) / 1000
      apart = (gap + 86_400 * (date.day_number() - day)).abs()
      if date.day_number() == day or apart <= 6 * 3600 { seconds <= apart }
    }
  }
}

// Whether moving each of one schedule's days gives just the other's.
pub spec fn moves_to(from: Schedule, days_later: Int, to: Schedule) -> Bool {
  (every day: DayNumber {
    if from.has(day) {
      DayNumber.of(day + days_later) is some(moved) and to.has(moved)
    }
  })
    and every day: DayNumber {
      if to.has(day) {
        DayNumber.of(day - days_later) is some(was) and from.has(was)
      }
    }
}

// Whether the shift takes one slot's start to the other's, and only goes to another day if it's
// short.
pub spec fn Shift.leads(self, usual: Slot, other: Slot) -> Bool {
  gap = (other.start.time.ms_since_midnight() - usual.start.time.ms_since_midnight()) / 1000
  @seconds_later == gap + 86_400 * @days_later
    and (@days_later == 0 or -6 * 3600 <= @seconds_later <= 6 * 3600)
}

// Whether these departures are tidy, and between them give just the line's first few exceptions.
spec fn splits(line: Line, done: Int, replacements: [Departure], additions: [Departure]) -> Bool {
  0 <= done <= line.exceptions.size
    and (every each in replacements { each.replaced is not none })
    and (every each in additions { each.replaced is none })
    and are_parts_of(line, done, replacements)
    and are_parts_of(line, done, additions)
    and (every a in additions {
      every b in replacements { a.is_apart_from(b) }
    })
    and every i in 0..done {
      slot = line.exceptions[i].slot
      every day: DayNumber {
        if falls_on(line.exceptions[i], day) {
          gives(replacements, day, slot) or gives(additions, day, slot)
        }
      }
    }
}

spec fn are_parts_of(line: Line, done: Int, departures: [Departure]) -> Bool {
  require 0 <= done <= line.exceptions.size

  every i, each in departures {
    each.is_tidy(line.usual.slot)
      and (any j in 0..done { each.is_part_of(line.exceptions[j]) })
      and every j in 0..i { each.is_apart_from(departures[j]) }
  }
}

// Whether one of the timing's occurrences could take the place of a usual one on this day.
spec fn could_replace(timing: Timing, usual: Slot, day: DayNumber) -> Bool {
  falls_on(timing, day + shift_between(usual, timing.slot).days_later)
}

// Someone who follows the outline does just what they would if they followed the line.
pub proof fn nothing_is_lost(told: Outline, line: Line, zones: [Zone], occurrences: [Occurrence]) {
  require told.tells_exactly(line)
  require lines.reproduces([line.usual] + line.exceptions, zones, occurrences)

  claim told.reproduces(zones, occurrences)
}
