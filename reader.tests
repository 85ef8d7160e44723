// Reads an announcement as a person would, knowing only the calendar and their own clock. It calls
// none of the package's code, so that it can't share a mistake with it.

import time { Date, YearMonth }
import zone { Zone }
import ./input { Occurrence }

const weekdays = ["Mon", "Tue", "Wed", "Thu", "Fri", "Sat", "Sun"]

// Returns the occurrences that a line and its indented rows announce to someone in this zone.
pub fn read_line(rows: [Text], zone: Zone) -> List<Occurrence> {
  (_, headline) = around(rows[0], ": ")
  (dates, usual) = around(headline, " at ")
  var usual_dates = read_schedule(dates), found = List<Occurrence>()
  for row in rows[1..] {
    (word, rest) = around(row.trim(), " ")
    (named, change) = around(rest, ": ")
    expect word == "Except" or word == "Also"
    if word == "Except" {
      for date in read_schedule(named) {
        _ = usual_dates.remove(usual_dates.find(date) else panic("{date} isn't there to cross out"))
      }
    }

    (actual, times) = if change.strip_prefix("moved to ") is some(moved) {
      around(moved, " at ")
    } else {
      (named, change)
    }

    (slot, remark) = times.cut_text(", starting ")
    if word == "Except" {
      shift = read_remark(remark else "")
      expect read_schedule(named).sorted().map(date => start_on_clock(date, usual) + shift)
        == read_schedule(actual).sorted().map(date => start_on_clock(date, slot))
    }

    for date in read_schedule(actual) { found.push(read_slot(date, slot, zone)) }
  }

  found + usual_dates.map(date => read_slot(date, usual, zone))
}

// Puts a line's dates in the current year if it shows no year at all. Once a reader has seen a
// year, they can't tell that a bare date is in another, so such a line has to be read as it stands.
pub fn fill_in_years(rows: [Text], current_year: Int) -> List<Text> {
  if rows.any(row => row.words().any(word => is_year(unpunctuated(word)))) { return rows }
  rows.map(row => {
    words = row.split(' ').list()
    filled = List.filled_by(words.size, at => {
      word = unpunctuated(words[at])
      previous = words.get(at - 1) else ""
      ends_date = (is_day(previous) and is_month(word)) or (is_month(previous) and is_day(word))
      year = if ends_date { " {current_year.zero_pad(4)}" } else { "" }
      "{word}{year}{words[at][word.size..]}"
    })

    filled.join(" ")
  })
}

fn unpunctuated(word: Str) -> Str { word.trim_chars(ascii_set(",):")) }

fn is_year(word: Str) -> Bool { word.size == 4 and word.to_u64() is not none }

fn is_day(word: Str) -> Bool { word.size <= 2 and word.to_u64() is not none }

fn is_month(word: Str) -> Bool {
  time.month_names.any(name => name == word or name[..3] == word)
}

pub data Label { abbreviations: List<Text> = [], offsets: List<Duration> = [] }

// Returns what a line's first row says of the zone of the place with this name.
pub fn read_label(row: Str, name: Str) -> Label {
  (heading, _) = around(row, ": ")
  expect heading.count(name) == 1
  (_, after_name) = around(heading, name)
  (_, marked) = after_name.cut_text("; ").0.cut_text(" (")
  inside = (marked else return Label {}).strip_suffix(")") else panic("'{heading}' lacks a ')'")

  var label = Label {}
  for part in inside.split_text(", ") {
    if part.starts_with("UTC+") or part.starts_with("UTC-") {
      label.offsets = part[3..].split('/').map(signed => read_offset(signed))
    } else {
      label.abbreviations = part.split('/').map(word => "{word}")
    }
  }

  label
}

// Reads a difference such as "1 hour 30 minutes earlier than usual".
pub fn read_remark(text: Str) -> Duration {
  words = text.words().list()
  var total = 0s
  for at, word in words {
    for (name, unit) in [("hour", 1h), ("minute", 1m), ("second", 1s)] {
      if word.starts_with(name) { total += unit * number(words[at - 1]) }
    }
  }

  if words.has("earlier") { -total } else { total }
}

fn start_on_clock(date: Date, slot: Str) -> Moment {
  start = slot.replace("–", " to ")
  date.start_of_day() + read_clock(start.cut_text(" to ").0.cut_text(" UTC").0)
}

fn around(text: Str, separator: Str) -> (Str, Str) {
  (before, after) = text.cut_text(separator)
  (before, after else panic("no '{separator}' in '{text}'"))
}

fn number(text: Str) -> Int { text.to_int() else panic("'{text}' isn't a number") }

fn weekday_in(word: Str) -> Int? {
  weekdays.find_where(name => word.starts_with(name)).map(at => at + 1)
}

pub fn read_schedule(text: Str) -> List<Date> {
  if not text.contains(" from ") { return read_dates(text, needs_weekdays: true) }
  (series, extras) = text.cut_text(", plus ")
  (rhythm, runs) = around(series, " from ")

  // A rhythm with just one weekday has already named it for all the dates of its runs.
  needs_weekdays = if is_monthly(rhythm) {
    rhythm.words().all(word => weekday_in(word) is none)
  } else {
    read_rhythm(rhythm).0.size > 1
  }

  var dates = read_dates(extras else "", needs_weekdays: true)
  for run in runs.replace(", from ", " and from ").split_text(" and from ") {
    (span, but_not) = run.cut_text(" (but not ")
    [first, last] = read_dates(span, needs_weekdays) else panic("'{span}' isn't two dates")
    skipped = read_dates(but_not else "", needs_weekdays)
    beats = if is_monthly(rhythm) {
      monthly_beats(rhythm, first, last)
    } else {
      weekly_beats(rhythm, first, last)
    }

    expect beats.has(first) and beats.has(last) and skipped.all(date => beats.has(date))
    dates.append(beats.filter(date => not skipped.has(date)))
  }

  dates
}

pub fn is_monthly(text: Str) -> Bool { text.contains(" on the ") }

fn weekly_beats(rhythm: Str, first: Date, last: Date) -> List<Date> {
  (meets_on, weeks) = read_rhythm(rhythm)
  first.through(last).filter(
    date => meets_on.has(date.weekday()) and time.days_between(first, date) / 7 % weeks == 0
  )
}

// Turns the pages of a calendar, starting with the one that gives the first date.
pub fn monthly_beats(rhythm: Str, first: Date, last: Date) -> List<Date> {
  (how_often, days) = around(rhythm, " on the ")
  step = match how_often.words().list() {
    ["monthly"] => 1
    ["every", "other", "month"] => 2
    ["every", count, "months"] if 3 <= number(count) <= 6 => number(count)
    else => panic("what's '{how_often}'?")
  }

  nearby = [-1, 0, 1].filter_map(months => first.year_month().plus_months(months))
  var page = nearby.first_where(month => dates_on_page(days, month).has(first))
    else panic("{first} isn't on the {days}")
  var beats = List<Date>()
  while dates_on_page(days, page)[0] <= last {
    beats.append(dates_on_page(days, page).filter(date => first <= date <= last))
    page = page.plus_months(step) else break
  }

  beats
}

// Returns the dates that words such as "last Friday" mean for one month.
pub fn dates_on_page(days: Str, month: YearMonth) -> List<Date> {
  for (link, days_later) in [(" after the ", 1), (" before the ", -1)] {
    if days.cut_text(link) is (actual, some(base)) {
      dates = dates_on_page(base, month).filter_map(date => date.plus_days(days_later))
      expect dates.all(date => weekday_in(actual) == date.weekday())
      expect actual.ends_with("s") == (dates.size > 1)
      return dates
    }
  }

  page = month.first_day().through(month.last_day())
  if days == "last day" { return [page[page.size - 1]] }
  (weeks, name) = days.cut_last(' ')
  weekday = name else return [page[number(days[..days.size - 2]) - 1]]
  expect weekday.ends_with("s") == weeks.contains(" and ")

  column = page.filter(date => weekday_in(weekday) == date.weekday())
  weeks.split_text(" and ").map(week => match week {
    "first" => column[0]
    "second" => column[1]
    "third" => column[2]
    "fourth" => column[3]
    "last" => column[column.size - 1]
    else => panic("what's '{week}'?")
  })
}

// Returns the weekdays, and the number of weeks from one round of them to the next.
pub fn read_rhythm(text: Str) -> (List<Int>, Int) {
  var named = text.words().filter_map(word => weekday_in(word))
  match text.words().list() {
    ["daily"] => ([1, 2, 3, 4, 5, 6, 7], 1)
    ["every", "other", _] => (named, 2)
    ["every", count, "weeks", "on", _] => (named, number(count))
    [_, "to", _] => {
      last = named.remove(1)
      while named.last() != last { named.push(named[named.size - 1] % 7 + 1) }
      (named, 1)
    }
    else => (named, 1)
  }
}

// A date with no year takes that of the next date. Any weekday that's named has to be right.
fn read_dates(text: Str, needs_weekdays: Bool) -> List<Date> {
  var with_weekdays = Set<Size>()
  var dates = List<Date>(), year: Int? = none, month: Int? = none, day: Int? = none
  for each in text.words().list().reversed() {
    word = each.trim_chars(ascii_set(",)"))
    if Date.parse(word) is some(date) {
      dates.push(date)
    } else if word.to_int() is some(value) {
      if word.size == 4 { year = value } else { day = value }
    } else if weekday_in(word) is some(weekday) {
      expect dates[dates.size - 1].weekday() == weekday
      with_weekdays.add(dates.size - 1)
    } else if word != "and" and word != "to" {
      at = time.month_names.find_where(name => name.starts_with(word))
        else panic("what's '{word}'?")
      month = at + 1
    }

    if year is some(y) and month is some(m) and day is some(d) {
      dates.push(Date.of(y, m, d) else panic("'{text}' has an impossible date"))
      month = none
      day = none
    }
  }

  expect month is none and day is none
  if needs_weekdays { expect with_weekdays.size == dates.size }
  dates.reversed()
}

fn read_slot(date: Date, text: Str, zone: Zone) -> Occurrence {
  (times, mark) = text.replace("–", " to ").cut_text(" (ends ")
  (start, end) = times.cut_text(" to ")
  days_later = match (mark else "").words().list() {
    [] => 0
    ["the", "next", "day)"] => 1
    ["the", "day", "before)"] => -1
    [count, "days", "later)"] => number(count)
    [count, "days", "earlier)"] => -number(count)
    else => panic("'{text}' has an unknown ending")
  }

  midnight = date.start_of_day()
  begins = read_time(midnight, start, zone)
  end_text = end else return Occurrence { start: begins }
  ends = read_time(midnight + 24h * days_later, end_text, zone)

  // Without both offsets, a reader would work out the wrong length.
  if zone.offset_at(begins).seconds != zone.offset_at(ends).seconds {
    expect start.contains(" UTC") and end_text.contains(" UTC")
  }

  Occurrence { start: begins, end: ends }
}

// Returns the moment of a local time, which has to have an offset unless it happens only once.
fn read_time(midnight: Moment, text: Str, zone: Zone) -> Moment {
  (clock, offset) = text.cut_text(" UTC")
  wall = midnight + read_clock(clock)
  moments = moments_showing(wall, zone)
  if offset is some(signed) {
    moment = wall - read_offset(signed)
    expect moments.has(moment)
    return moment
  }

  expect moments.size == 1
  moments[0]
}

// Reads what follows "UTC", such as "-3:30".
pub fn read_offset(signed: Str) -> Duration {
  if signed.strip_prefix("-") is some(length) { return -read_length(length) }
  read_length(signed.strip_prefix("+") else panic("'{signed}' has no sign"))
}

fn read_clock(clock: Str) -> Duration {
  (digits, half) = clock.cut(' ')
  var since_midnight = read_length(digits)
  if half is not none and digits.starts_with("12:") { since_midnight -= 12h }
  if half == "pm" { since_midnight += 12h }
  since_midnight
}

fn read_length(text: Str) -> Duration {
  var total = 0s, unit = 1h
  for part in text.split(':') {
    total += unit * number(part)
    unit = unit / 60
  }

  total
}

// Tries every offset that the zone has within eight days.
fn moments_showing(wall: Moment, zone: Zone) -> List<Moment> {
  var moments = List<Moment>(), from = wall - 192h
  while from < wall + 192h {
    seconds = zone.offset_at(from).seconds
    if zone.offset_at(wall - 1s * seconds).seconds == seconds {
      moments.push_unique(wall - 1s * seconds)
    }

    from = zone.next_change(from) else break
  }

  moments
}
