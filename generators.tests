// Makes the random zones and series that the generated tests use.

import random { Rng }
import time { Date }
import zone { Offset, OffsetSeconds, Zone }
import ./input { Occurrence }
import ./reader
import ./samples { calls_at, day, days_after, utc }

pub fn pick(edit rng: Rng, choices: [Int]) -> Int { choices[rng.below(choices.size)] }

// Its name is often the well-known one for the offset, and otherwise may be anything.
fn odd_offset(edit rng: Rng, seconds: OffsetSeconds) -> Offset {
  well_known =
    Map<Int, Text>.of_pairs([(0, "GMT"), (3600, "CET"), (7200, "CEST"), (-32_400, "AKST")])
  names = ["GMT", "CET", "UTC", "EET", "IST", "BST", "CST", "-03", "", "A/B", "A\nB"]
  name = if rng.below(3) > 0 {
    well_known.get(seconds) else "IST"
  } else {
    names[rng.below(names.size)]
  }

  Offset { seconds, name }
}

// Its clocks change near the start of the series and near midnight, by ordinary and absurd amounts.
pub fn odd_zone(edit rng: Rng, origin: Moment) -> Zone {
  base = pick(edit rng, [0, 0, 0, 3600, -36_000, 45_900, -2670])
  var changes = List<(Moment, Offset)>()
  for _ in 0..rng.below(5) {
    at = origin + 24h * pick(edit rng, [0, 1, 7, 14, 15, 42, 70]) + 30m * (rng.below(9) - 4)
    seconds = base + pick(edit rng, [0, 3600, 3600, -3600, 1800, 7200, 86_400, -180_000])
    changes.push((at, odd_offset(edit rng, seconds)))
  }

  Zone.from_changes(odd_offset(edit rng, base), changes)
}

// A regular series on a zone's clocks, in which some occurrences are dropped, moved or doubled.
pub fn odd_series(edit rng: Rng, origin: Moment, home: Zone) -> List<Occurrence> {
  step = pick(edit rng, [1, 1, 2, 7, 7, 7, 14, 28])
  days_off = pick(edit rng, [0, 0, 2, 4])
  first = origin + 30m * (rng.below(9) - 4)
  usual_length = pick(edit rng, [-1, 0, 900, 3600, 3600, 7200, 180_000])
  rarity = pick(edit rng, [5, 20, 1000])

  var series = List<Occurrence>()
  for count in 0..=rng.below(40) {
    var start = first + 24h * count * step, length = usual_length
    start -= 1s * (home.offset_at(start).seconds - home.offset_at(first).seconds)
    if count * step % 7 >= 7 - days_off { continue }
    match rng.below(rarity) {
      0 => if count > 0 { continue }
      1 => start += 1s * pick(edit rng, [1, -3600, 3600, 43_200, -86_400, 172_800])
      2 => length = pick(edit rng, [-1, 60, 86_400, 400 * 86_400])
      3 => series.push(Occurrence { start: start + 1h * rng.below(3), end: start + 2h })
      else => {}
    }

    series.push(Occurrence { start, end: if length < 0 { none } else { start + 1s * length } })
  }

  rng.shuffle(edit series)
  series
}

// One or two series, each near the start, the middle or the end of 2027.
pub fn series_around_2027(edit rng: Rng, home: Zone) -> List<Occurrence> {
  var series = List<Occurrence>()
  for _ in 0..=rng.below(2) {
    origin =
      utc("2027-01-01 00:00") + 24h * pick(edit rng, [-300, -21, -7, 0, 70, 344, 364, 365, 420])
    series.append(odd_series(edit rng, origin, home))
  }

  series
}

const weekdays = ["Monday", "Tuesday", "Wednesday", "Thursday", "Friday", "Saturday", "Sunday"]

// Returns the words of each of the five monthly forms, in the order that settles a tie.
pub fn monthly_forms() -> List<List<Text>> {
  var forms = List.filled(5, List<Text>())
  for weeks in [
    "last", "first", "second", "third", "fourth", "first and third", "second and fourth",
  ] {
    (form, plural) = if weeks.contains(" and ") { (1, "s") } else { (0, "") }
    for at, weekday in weekdays {
      base = "{weeks} {weekday}{plural}"
      forms[form].push(base)
      forms[3].push("{weekdays[(at + 1) % 7]}{plural} after the {base}")
      forms[4].push("{weekdays[(at + 6) % 7]}{plural} before the {base}")
    }
  }

  for number in 1..=28 {
    suffix = ["st", "nd", "rd"].get(number % 20 - 1) else "th"
    forms[2].push("{number}{suffix}")
  }

  forms[2].push("last day")
  forms
}

// Returns dates in a row of a monthly pattern, from some month around the year 2100, which isn't a
// leap year.
pub fn unbroken_dates(edit rng: Rng, days: Str, step: Int, count: Size) -> List<Date> {
  start = day("2085-01-01").year_month()
  from = rng.below(300)
  pages =
    List.filled_by(count + 1, at => start.plus_months(from + at * step) else panic("in range"))
  dates = pages.flat_map(page => reader.dates_on_page(days, page))
  dates[rng.below(2)..].first_items(count)
}

// Its clocks change by up to two hours on some of these dates.
pub fn restless_zone(edit rng: Rng, dates: [Date]) -> Zone {
  var changes = List<(Moment, Offset)>()
  for date in dates {
    seconds = pick(edit rng, [0, 3600, -3600, 1800, 7200])
    if rng.below(2) == 0 {
      changes.push((date.start_of_day() - 24h, odd_offset(edit rng, seconds)))
    }
  }

  Zone.from_changes(odd_offset(edit rng, 0), changes)
}

// Returns dates in a row that are daily, on set weekdays, every few weeks or monthly.
fn regular_dates(edit rng: Rng, from: Date, count: Size) -> List<Date> {
  match rng.below(6) {
    0 => List.filled_by(count, at => days_after(from, at))
    1 | 2 => {
      var meets_on: List<Int> = [from.weekday()]
      for _ in 0..pick(edit rng, [0, 0, 1, 2, 5]) { meets_on.push(1 + rng.below(7)) }
      from.through(days_after(from, 7 * count))
        .filter(date => meets_on.has(date.weekday()))
        .first_items(count)
    }
    3 | 4 => {
      weeks = pick(edit rng, [2, 2, 3, 4, 5, 13])
      List.filled_by(count, at => days_after(from, 7 * weeks * at))
    }
    else => {
      days = ["first Monday", "last Monday", "second and fourth Mondays", "15th"][rng.below(4)]
      step = pick(edit rng, [1, 1, 2, 3])
      List
        .filled_by(count, at => from.year_month().plus_months(at * step) else panic("in range"))
        .flat_map(page => reader.dates_on_page(days, page))
        .first_items(count)
    }
  }
}

// A regular series at this hour, with a stretch of its calls moved by one of these many hours.
pub fn regular_series(edit rng: Rng, hour: Int, moves: [Int]) -> List<Occurrence> {
  monday = days_after(day("2027-01-04"), 7 * rng.below(52))
  dates = regular_dates(edit rng, monday, pick(edit rng, [3, 4, 5, 6, 8, 13]))
  from = rng.below(dates.size)
  to = min(from + rng.below(4), dates.size)
  calls_at(1h * hour, dates[..from] + dates[to..])
    + calls_at(1h * (hour + pick(edit rng, moves)), dates[from..to])
}

// Up to three single sessions or series, often on the weekday of one of these calls.
pub fn sessions_beside(
  edit rng: Rng,
  series: [Occurrence],
  hours_later: [Int],
) -> List<Occurrence> {
  var sessions = List<Occurrence>()
  for _ in 0..=rng.below(3) {
    call = series[rng.below(series.size)].start
    from = days_after(time.date(call), pick(edit rng, [-14, -7, 0, 1, 3, 7, 7, 14, 21]))
    dates = regular_dates(edit rng, from, pick(edit rng, [1, 1, 2, 3, 4, 6, 11]))
    at = call - time.date(call).start_of_day() + 1h * pick(edit rng, hours_later)
    sessions.append(calls_at(at, dates))
  }

  sessions
}
