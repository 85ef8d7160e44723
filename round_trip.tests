// Announces many series, and checks that each place's readers would get the occurrences back, and
// find their own zone in the place's label.

import random { Rng }
import time { Date }
import tzdata
import zone { Offset, OffsetSeconds, Zone }
import ./manyplaces { Occurrence, Place, Wording, ZoneStyle, announce }
import ./reader
import ./samples { calls, city, day, doubtful_abbreviations, utc }

fn expect_read_back(occurrences: [Occurrence], zones: [Zone], wording: Wording) {
  places =
    List.filled_by(zones.size, at => Place { name: "The branch office <{at}>", zone: zones[at] })
  var told = List<List<Text>>()
  for row in announce(occurrences, places, Wording { ..wording, title: "" }).lines() {
    if row.starts_with(" ") { told[told.size - 1].push(row) } else { told.push([row]) }
  }

  if wording.current_year is some(year) {
    told = told.map(rows => reader.fill_in_years(rows, year))
  }

  wanted = Set.of(occurrences)
  moments = occurrences.flat_map(each => [each.start, each.end else each.start]).sorted()
  in_use = Set.of(zones.flat_map(each => meanings(each, moments)))
  var clocks_by_line = Map<Int, List<zone.LocalTime>>()
  for place in places {
    expect told.count(rows => rows[0].contains(place.name)) == 1
    number = told.find_where(rows => rows[0].contains(place.name)) else panic("it was counted")
    found = reader.read_line(told[number], place.zone)
    expect Set.of(found) == wanted and found.size == wanted.size

    label = reader.read_label(told[number][0], place.name)
    expect_true_label(label, meanings(place.zone, moments), in_use, wording.zones)

    clocks = moments.map(moment => place.zone.to_local(moment))
    expect clocks_by_line.get_or_insert(number, clocks) == clocks
  }

  expect Set.of(clocks_by_line.values()).size == told.size
}

// Returns the abbreviations that a zone uses and their offsets, in the order of first use.
fn meanings(home: Zone, moments: [Moment]) -> List<(Text, Duration)> {
  Set.of(moments.map(moment => (home.offset_at(moment).name, 1s * home.offset_at(moment).seconds)))
    .keys()
}

fn expect_true_label(
  label: reader.Label,
  own: [(Text, Duration)],
  in_use: Set<(Text, Duration)>,
  style: ZoneStyle,
) {
  names = own.map(each => each.0)
  offsets = own.map(each => each.1)
  has_words = names.all(name => not name.is_empty() and name.bytes.all(byte => byte.is_letter()))
  if style is :hidden {
    expect label == reader.Label {}
  } else if style is :offsets or not has_words {
    expect label == reader.Label { offsets: Set.of(offsets).keys() }
  } else if label.offsets.is_empty() {
    expect label.abbreviations == names
    for (name, offset) in own {
      expect not doubtful_abbreviations.words().has(name)
      expect in_use.all(other => other.0 != name or other.1 == offset)
    }
  } else {
    expect label == reader.Label { abbreviations: names, offsets }
  }
}

// Its name is often the well-known one for the offset, and otherwise may be anything.
fn odd_offset(edit rng: Rng, seconds: OffsetSeconds) -> Offset {
  well_known =
    Map<Int, Text>.of_pairs([(0, "GMT"), (3600, "CET"), (7200, "CEST"), (-32_400, "AKST")])
  names = ["GMT", "CET", "UTC", "EET", "IST", "BST", "CST", "-03", "", "A/B", "A\nB"]
  name = if rng.below(3) > 0 {
    well_known.get(seconds) else "IST"
  } else {
    names[rng.below(names.size)]
  }

  Offset { seconds, name }
}

fn pick(edit rng: Rng, choices: [Int]) -> Int { choices[rng.below(choices.size)] }

// Its clocks change near the start of the series and near midnight, by ordinary and absurd amounts.
fn odd_zone(edit rng: Rng, origin: Moment) -> Zone {
  base = pick(edit rng, [0, 0, 0, 3600, -36_000, 45_900, -2670])
  var changes = List<(Moment, Offset)>()
  for _ in 0..rng.below(5) {
    at = origin + 24h * pick(edit rng, [0, 1, 7, 14, 15, 42, 70]) + 30m * (rng.below(9) - 4)
    seconds = base + pick(edit rng, [0, 3600, 3600, -3600, 1800, 7200, 86_400, -180_000])
    changes.push((at, odd_offset(edit rng, seconds)))
  }

  Zone.from_changes(odd_offset(edit rng, base), changes)
}

// A regular series on a zone's clocks, in which some occurrences are dropped, moved or doubled.
fn odd_series(edit rng: Rng, origin: Moment, home: Zone) -> List<Occurrence> {
  step = pick(edit rng, [1, 1, 2, 7, 7, 7, 14, 28])
  days_off = pick(edit rng, [0, 0, 2, 4])
  first = origin + 30m * (rng.below(9) - 4)
  usual_length = pick(edit rng, [-1, 0, 900, 3600, 3600, 7200, 180_000])
  rarity = pick(edit rng, [5, 20, 1000])

  var series = List<Occurrence>()
  for count in 0..=rng.below(40) {
    var start = first + 24h * count * step, length = usual_length
    start -= 1s * (home.offset_at(start).seconds - home.offset_at(first).seconds)
    if count * step % 7 >= 7 - days_off { continue }
    match rng.below(rarity) {
      0 => if count > 0 { continue }
      1 => start += 1s * pick(edit rng, [1, -3600, 3600, 43_200, -86_400, 172_800])
      2 => length = pick(edit rng, [-1, 60, 86_400, 400 * 86_400])
      3 => series.push(Occurrence { start: start + 1h * rng.below(3), end: start + 2h })
      else => {}
    }

    series.push(Occurrence { start, end: if length < 0 { none } else { start + 1s * length } })
  }

  rng.shuffle(edit series)
  series
}

test "odd series in odd zones read back exactly" (seed: u64, wording: Wording) {
  set_time_limit(120s)
  var rng = random.new(seed)
  for _ in 0..10 {
    origin = utc("2027-11-01 00:00") + 24h * rng.below(70)
    var zones = List<Zone>()
    for _ in 0..=rng.below(5) { zones.push(odd_zone(edit rng, origin)) }
    expect_read_back(odd_series(edit rng, origin, zones[0]), zones, wording)
  }
}

test "the order of the occurrences makes no difference" (seed: u64) {
  var rng = random.new(seed)
  origin = utc("2027-11-01 00:00")
  place = Place { name: "Here", zone: odd_zone(edit rng, origin) }
  series = odd_series(edit rng, origin, place.zone)
  expect announce(series.reversed(), [place]) == announce(series, [place])
}

test "a year of weekly calls reads back in every zone of the tz database" {
  set_time_limit(120s)
  series = calls(53, each("30 1 * * sun", "0 22 * * sat"), "America/New_York", "2027-01-01")
  expect_read_back(series, tzdata.names().map(name => city(name).zone), Wording {})
}

test "a daily call reads back across the day that Samoa skipped" {
  series = calls(14, "0 9 * * *", "Europe/London", "2011-12-24")
  expect_read_back(series, [city("Pacific/Apia").zone, city("Pacific/Pago_Pago").zone], Wording {})
}

test "the first and last years read back at the largest offsets" (wording: Wording) {
  series = ["0002-01-01 00:00", "9997-12-31 23:59"].map(text => Occurrence { start: utc(text) })
  zones = [-611_999, 611_999].map(seconds => Zone.from_changes(Offset { seconds, name: "" }, []))
  expect_read_back(series, zones, wording)
}

const weekdays = ["Monday", "Tuesday", "Wednesday", "Thursday", "Friday", "Saturday", "Sunday"]

// Returns the words of each of the five monthly forms, in the order that settles a tie.
fn monthly_forms() -> List<List<Text>> {
  var forms = List.filled(5, List<Text>())
  for weeks in [
    "last", "first", "second", "third", "fourth", "first and third", "second and fourth",
  ] {
    (form, plural) = if weeks.contains(" and ") { (1, "s") } else { (0, "") }
    for at, weekday in weekdays {
      base = "{weeks} {weekday}{plural}"
      forms[form].push(base)
      forms[3].push("{weekdays[(at + 1) % 7]}{plural} after the {base}")
      forms[4].push("{weekdays[(at + 6) % 7]}{plural} before the {base}")
    }
  }

  for number in 1..=28 {
    suffix = ["st", "nd", "rd"].get(number % 20 - 1) else "th"
    forms[2].push("{number}{suffix}")
  }

  forms[2].push("last day")
  forms
}

const how_often = [
  "monthly", "every other month", "every 3 months", "every 4 months", "every 5 months",
  "every 6 months",
]

// Returns dates in a row of a monthly pattern, from some month around the year 2100, which isn't a
// leap year.
fn unbroken_dates(edit rng: Rng, days: Str, step: Int, count: Size) -> List<Date> {
  start = day("2085-01-01").year_month()
  from = rng.below(300)
  pages =
    List.filled_by(count + 1, at => start.plus_months(from + at * step) else panic("in range"))
  dates = pages.flat_map(page => reader.dates_on_page(days, page))
  dates[rng.below(2)..].first_items(count)
}

// Its clocks change by up to two hours on some of these dates.
fn restless_zone(edit rng: Rng, dates: [Date]) -> Zone {
  var changes = List<(Moment, Offset)>()
  for date in dates {
    seconds = pick(edit rng, [0, 3600, -3600, 1800, 7200])
    if rng.below(2) == 0 {
      changes.push((date.start_of_day() - 24h, odd_offset(edit rng, seconds)))
    }
  }

  Zone.from_changes(odd_offset(edit rng, 0), changes)
}

fn calls_at(since_midnight: Duration, dates: [Date]) -> List<Occurrence> {
  dates.map(date => {
    start = date.start_of_day() + since_midnight
    Occurrence { start, end: start + 1h }
  })
}

test "an unbroken monthly series is one run, however the clocks change" (seed: u64) {
  set_time_limit(120s)
  var rng = random.new(seed)
  for form in monthly_forms() {
    for _ in 0..5 {
      days = form[rng.below(form.size)]
      dates = unbroken_dates(edit rng, days, 1 + rng.below(6), pick(edit rng, [3, 3, 4, 5, 7, 12]))

      // The usual time has to stay on days that have a form. There's none for two days after a
      // first Tuesday, the day after a 28th or the day before a last day.
      var half_hours: List<Int> = [24]
      if not days.contains(" the ") and days != "last day" { half_hours.extend([0, 1]) }
      if not days.contains(" the ") and days != "28th" { half_hours.extend([45, 47]) }

      series = calls_at(30m * pick(edit rng, half_hours), dates)
      zone = restless_zone(edit rng, dates)
      expect_read_back(series, [zone], Wording {})

      rows = announce(series, [Place { name: "Here", zone }]).lines()
      expect rows[0].count(" from ") == 1
      expect not rows[0].contains("but not") and not rows[0].contains("plus")
      expect rows[1..].all(row => row.starts_with("  Except "))
      if reader.is_monthly(rows[0]) { expect rows[1..].all(row => not row.contains(" from ")) }
    }
  }
}

// Tries every phrase in turn on the reader's calendar.
fn first_phrase_for(dates: [Date]) -> Text {
  (first, last) = (dates[0], dates[dates.size - 1])
  nearby = [-1, 0, 1].filter_map(months => first.year_month().plus_months(months))
  for form in monthly_forms() {
    fitting = form.filter(days => nearby.any(page => reader.dates_on_page(days, page).has(first)))
    for often in how_often {
      for days in fitting {
        phrase = "{often} on the {days}"
        if reader.monthly_beats(phrase, first, last) == dates { return phrase }
      }
    }
  }

  panic("the dates are monthly")
}

test "every monthly pattern is found, and told in the first form that fits" {
  set_time_limit(120s)
  var rng = random.new(2027)
  for days in monthly_forms().flat_map(form => form) {
    for step in 1..=6 {
      dates = unbroken_dates(edit rng, days, step, pick(edit rng, [3, 4, 12]))
      text = announce(calls_at(12h, dates), [city("UTC")])
      gaps = List.filled_by(dates.size - 1, at => time.days_between(dates[at], dates[at + 1]))
      if gaps.all(gap => gap == 14) {
        expect text.starts_with("UTC (UTC): every other ") and not reader.is_monthly(text)
      } else {
        expect text.starts_with("UTC (UTC): {first_phrase_for(dates)} from ")
      }
    }
  }
}

test "odd monthly series read back exactly" (seed: u64, wording: Wording) {
  set_time_limit(120s)
  expect_odd_monthly_read_back(seed, wording)
}

test "listed dates that move to a monthly run read back" {
  expect_odd_monthly_read_back(2_490_629_646_927_219_922, Wording {})
}

fn expect_odd_monthly_read_back(seed: u64, wording: Wording) {
  var rng = random.new(seed)
  for form in monthly_forms() {
    var series = List<Occurrence>()
    dates = unbroken_dates(
      edit rng,
      form[rng.below(form.size)],
      pick(edit rng, [1, 1, 2, 3, 6]),
      3 + rng.below(24),
    )
    rarity = pick(edit rng, [6, 12, 24])
    for call in calls_at(30m * pick(edit rng, [0, 24, 47]), dates) {
      moved = Occurrence { start: call.start + 1h * pick(edit rng, [1, -5, 9, 24, 168, 672]) }
      match rng.below(rarity) {
        0 => if series.is_empty() { series.push(call) }
        1 => series.push(moved)
        2 => series.extend([call, moved])
        else => series.push(call)
      }
    }

    far_away =
      ["Pacific/Kiritimati", "Pacific/Pago_Pago", "Australia/Sydney"].map(name => city(name).zone)
    expect_read_back(series, [restless_zone(edit rng, dates), far_away[rng.below(3)]], wording)
  }
}

test "a monthly series in the first or last year reads back at the largest offsets" {
  year = each("0002", "9997")
  dates = day("{year}-01-01").through(day("{year}-12-31")).filter(date => date.day == 1)
  zones = [-611_999, 611_999].map(seconds => Zone.from_changes(Offset { seconds, name: "" }, []))
  expect_read_back(calls_at(0h, dates), zones, Wording {})
}

// One or two series, each near the start, the middle or the end of 2027.
fn series_around_2027(edit rng: Rng, home: Zone) -> List<Occurrence> {
  var series = List<Occurrence>()
  for _ in 0..=rng.below(2) {
    origin =
      utc("2027-01-01 00:00") + 24h * pick(edit rng, [-300, -21, -7, 0, 70, 344, 364, 365, 420])
    series.append(odd_series(edit rng, origin, home))
  }

  series
}

test "odd series read back exactly without the current year" (seed: u64, wording: Wording) {
  set_time_limit(120s)
  var rng = random.new(seed)
  for year in 2026..=2028 {
    zones = [odd_zone(edit rng, utc("2027-12-18 00:00")), city("Australia/Sydney").zone]
    series = series_around_2027(edit rng, zones[rng.below(2)])
    expect_read_back(series, zones, Wording { ..wording, current_year: year })
  }
}

fn without_year(text: Str, year: Int) -> Text {
  text.replace(", {year}", "").replace(" {year}", "")
}

test "the current year goes from a line that has no other, and changes no other line" (
  seed: u64,
  style: Wording,
) {
  set_time_limit(120s)
  var rng = random.new(seed)
  place = Place { name: "Here", zone: odd_zone(edit rng, utc("2027-12-18 00:00")) }
  series = series_around_2027(edit rng, city("Australia/Sydney").zone)
  wording = Wording { ..style, title: "", current_year: none }
  plain = announce(series, [place], wording)
  printed = plain.words()
    .filter_map(word => word.trim_chars(ascii_set(",):")).to_int())
    .filter(number => number > 2000)

  for year in 2025..=2029 {
    text = announce(series, [place], Wording { ..wording, current_year: year })
    has_no_other = printed.all(each => each == year) and wording.dates is not :iso
    expect text == if has_no_other { without_year(plain, year) } else { plain }
  }
}

fn rows_for(series: [Occurrence], zone: Zone) -> List<Text> {
  expect_read_back(series, [zone], Wording {})
  announce(series, [Place { name: "Here", zone }], Wording { zones: :hidden })
    .lines()
    .map(row => "{row}")
}

fn days_after(date: Date, days: Int) -> Date { date.plus_days(days) else panic("in range") }

// Its clocks are an hour ahead on just this date.
fn ahead_on(date: Date) -> Zone {
  (level, ahead) = (Offset { seconds: 0, name: "" }, Offset { seconds: 3600, name: "" })
  Zone.from_changes(level, [(date.start_of_day(), ahead), (date.start_of_day() + 22h, level)])
}

test "an extra date between the steps of a run every few weeks adds itself, and nothing else" (
  seed: u64,
) {
  set_time_limit(120s)
  var rng = random.new(seed)
  for weeks in 2..=6 {
    first = days_after(day("2027-01-01"), rng.below(365))
    dates = List.filled_by(6 + rng.below(9), at => days_after(first, 7 * weeks * at))
    home = ahead_on(dates[1 + rng.below(dates.size - 2)])
    series = calls_at(12h, dates)
    [headline, moved] = rows_for(series, home) else panic("one call is moved")

    days_later = 7 * (1 + rng.below(weeks - 1)) + pick(edit rng, [0, 0, 0, -3, 1])
    extra = days_after(dates[rng.below(dates.size - 1)], days_later)
    named = zone.format("%a %-d %b %Y", extra.start_of_day())
    expect rows_for(series + calls_at(12h, [extra]), home)
      == [headline.replace(" at ", ", plus {named} at "), moved]
    for hour in [14, 20] {
      expect rows_for(series + calls_at(1h * hour, [extra]), home)
        == [headline, moved, "  Also {named}: {hour}:00–{hour + 1}:00"]
    }
  }
}

// Returns dates in a row that are daily, on set weekdays, every few weeks or monthly.
fn regular_dates(edit rng: Rng, from: Date, count: Size) -> List<Date> {
  match rng.below(6) {
    0 => List.filled_by(count, at => days_after(from, at))
    1 | 2 => {
      var meets_on: List<Int> = [from.weekday()]
      for _ in 0..pick(edit rng, [0, 0, 1, 2, 5]) { meets_on.push(1 + rng.below(7)) }
      from.through(days_after(from, 7 * count))
        .filter(date => meets_on.has(date.weekday()))
        .first_items(count)
    }
    3 | 4 => {
      weeks = pick(edit rng, [2, 2, 3, 4, 5, 13])
      List.filled_by(count, at => days_after(from, 7 * weeks * at))
    }
    else => {
      days = ["first Monday", "last Monday", "second and fourth Mondays", "15th"][rng.below(4)]
      step = pick(edit rng, [1, 1, 2, 3])
      List
        .filled_by(count, at => from.year_month().plus_months(at * step) else panic("in range"))
        .flat_map(page => reader.dates_on_page(days, page))
        .first_items(count)
    }
  }
}

// A regular series at this hour, with a stretch of its calls moved by one of these many hours.
fn regular_series(edit rng: Rng, hour: Int, moves: [Int]) -> List<Occurrence> {
  monday = days_after(day("2027-01-04"), 7 * rng.below(52))
  dates = regular_dates(edit rng, monday, pick(edit rng, [3, 4, 5, 6, 8, 13]))
  from = rng.below(dates.size)
  to = min(from + rng.below(4), dates.size)
  calls_at(1h * hour, dates[..from] + dates[to..])
    + calls_at(1h * (hour + pick(edit rng, moves)), dates[from..to])
}

// Up to three single sessions or series, often on the weekday of one of these calls.
fn sessions_beside(edit rng: Rng, series: [Occurrence], hours_later: [Int]) -> List<Occurrence> {
  var sessions = List<Occurrence>()
  for _ in 0..=rng.below(3) {
    call = series[rng.below(series.size)].start
    from = days_after(time.date(call), pick(edit rng, [-14, -7, 0, 1, 3, 7, 7, 14, 21]))
    dates = regular_dates(edit rng, from, pick(edit rng, [1, 1, 2, 3, 4, 6, 11]))
    at = call - time.date(call).start_of_day() + 1h * pick(edit rng, hours_later)
    sessions.append(calls_at(at, dates))
  }

  sessions
}

const steady = Zone.from_changes(Offset { seconds: 0, name: "" }, [])

fn usual_timing(series: [Occurrence]) -> manyplaces.Timing {
  manyplaces.summarize(series, [Place { name: "Here", zone: steady }])[0].usual
}

fn is_one_run(headline: Str) -> Bool {
  headline.count(" from ") == 1 and not headline.contains("plus")
}

fn is_unbroken(headline: Str) -> Bool { is_one_run(headline) and not headline.contains("but not") }

test "sessions at other times never cost an unbroken series its run" (seed: u64) {
  set_time_limit(120s)
  var rng = random.new(seed)
  for _ in 0..20 {
    series = regular_series(edit rng, pick(edit rng, [0, 10, 23]), [1, -1, 2, 7])
    all = series + sessions_beside(edit rng, series, [1, -3, 4, 7, 12])
    usual = usual_timing(series)
    if usual.dates.size < 3 or usual_timing(all) != usual { continue }
    if is_unbroken(rows_for(series, steady)[0]) { expect is_one_run(rows_for(all, steady)[0]) }
  }
}

fn hours_round_the_clock(call: Occurrence, usual: time.TimeOfDay) -> Int {
  later = (call.start.seconds() / 3600 - usual.hour).floor_mod(24)
  min(later, 24 - later)
}

test "sessions more than 6 hours away only add Also rows to an unbroken series" (seed: u64) {
  set_time_limit(120s)
  var rng = random.new(seed)
  for _ in 0..20 {
    var series = regular_series(edit rng, pick(edit rng, [0, 10, 23]), [1, -1, 2, 6, -6])
    if rng.below(4) == 0 { series.append(sessions_beside(edit rng, series, [0, 1, -2])) }

    usual = usual_timing(series)
    all = series + sessions_beside(edit rng, series, [7, -7, 9, 12])
    is_near = Set.of(series)
      == Set.of(all.filter(call => hours_round_the_clock(call, usual.slot.start.time) <= 6))
    if not is_near or usual_timing(all) != usual { continue }

    alone = rows_for(series, steady)
    if not is_unbroken(alone[0]) { continue }
    rows = rows_for(all, steady)
    expect rows.filter(row => alone.has(row) or not row.starts_with("  Also ")) == alone
  }
}
