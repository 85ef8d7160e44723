// Announces many series, and checks that each place's readers would get the occurrences back, and
// find their own zone in the place's label.

import random
import tzdata
import zone { Offset, Zone }
import ./generators {
  monthly_forms, odd_series, odd_zone, pick, restless_zone, series_around_2027, unbroken_dates,
}
import ./manyplaces { Occurrence, Place, Wording, ZoneStyle, announce }
import ./reader
import ./samples {
  calls, calls_at, calls_on, city, day, doubtful_abbreviations, new_york, told, utc,
}

pub fn expect_read_back(occurrences: [Occurrence], zones: [Zone], wording: Wording) {
  places =
    List.filled_by(zones.size, at => Place { name: "The branch office <{at}>", zone: zones[at] })
  var lines = List<List<Text>>()
  for row in announce(occurrences, places, Wording { ..wording, title: "" }).lines() {
    if row.starts_with(" ") { lines[lines.size - 1].push(row) } else { lines.push([row]) }
  }

  if wording.current_year is some(year) {
    lines = lines.map(rows => reader.fill_in_years(rows, year))
  }

  wanted = Set.of(occurrences)
  moments = occurrences.flat_map(each => [each.start, each.end else each.start]).sorted()
  in_use = Set.of(zones.flat_map(each => meanings(each, moments)))
  var clocks_by_line = Map<Int, List<zone.LocalTime>>()
  for place in places {
    expect lines.count(rows => rows[0].contains(place.name)) == 1
    number = lines.find_where(rows => rows[0].contains(place.name)) else panic("it was counted")
    found = reader.read_line(lines[number], place.zone)
    expect Set.of(found) == wanted and found.size == wanted.size

    label = reader.read_label(lines[number][0], place.name)
    expect_true_label(label, meanings(place.zone, moments), in_use, wording.zones)

    clocks = moments.map(moment => place.zone.to_local(moment))
    expect clocks_by_line.get_or_insert(number, clocks) == clocks
  }

  expect Set.of(clocks_by_line.values()).size == lines.size
}

// Returns the abbreviations that a zone uses and their offsets, in the order of first use.
fn meanings(home: Zone, moments: [Moment]) -> List<(Text, Duration)> {
  Set.of(moments.map(moment => (home.offset_at(moment).name, 1s * home.offset_at(moment).seconds)))
    .keys()
}

fn expect_true_label(
  label: reader.Label,
  own: [(Text, Duration)],
  in_use: Set<(Text, Duration)>,
  style: ZoneStyle,
) {
  names = own.map(each => each.0)
  offsets = own.map(each => each.1)
  has_words = names.all(name => not name.is_empty() and name.bytes.all(byte => byte.is_letter()))
  if style is :hidden {
    expect label == reader.Label {}
  } else if style is :offsets or not has_words {
    expect label == reader.Label { offsets: Set.of(offsets).keys() }
  } else if label.offsets.is_empty() {
    expect label.abbreviations == names
    for (name, offset) in own {
      expect not doubtful_abbreviations.words().has(name)
      expect in_use.all(other => other.0 != name or other.1 == offset)
    }
  } else {
    expect label == reader.Label { abbreviations: names, offsets }
  }
}

test "odd series in odd zones read back exactly" (seed: u64, wording: Wording) {
  set_time_limit(120s)
  var rng = random.new(seed)
  for _ in 0..10 {
    origin = utc("2027-11-01 00:00") + 24h * rng.below(70)
    var zones = List<Zone>()
    for _ in 0..=rng.below(5) { zones.push(odd_zone(edit rng, origin)) }
    expect_read_back(odd_series(edit rng, origin, zones[0]), zones, wording)
  }
}

test "a year of weekly calls reads back in every zone of the tz database" {
  set_time_limit(120s)
  series = calls(53, each("30 1 * * sun", "0 22 * * sat"), new_york, "2027-01-01")
  expect_read_back(series, tzdata.names().map(name => city(name).zone), Wording {})
}

test "a daily call reads back across the day that Samoa skipped" {
  series = calls(14, "0 9 * * *", "Europe/London", "2011-12-24")
  expect_read_back(series, [city("Pacific/Apia").zone, city("Pacific/Pago_Pago").zone], Wording {})
}

test "the first and last years read back at the largest offsets" (wording: Wording) {
  series = ["0002-01-01 00:00", "9997-12-31 23:59"].map(text => Occurrence { start: utc(text) })
  zones = [-611_999, 611_999].map(seconds => Zone.from_changes(Offset { seconds, name: "" }, []))
  expect_read_back(series, zones, wording)
}

test "odd monthly series read back exactly" (seed: u64, wording: Wording) {
  set_time_limit(120s)
  expect_odd_monthly_read_back(seed, wording)
}

// The reader once paired the first date that it read on each side of "moved to". Those don't match
// if just one side is a run with dates after "plus", as here, where the 29th has no monthly form.
test "listed dates that move to a monthly run read back" {
  moved = Set.of(calls_on("03-29 04-29 05-29 06-10", "00:00", "UTC"))
  series = calls(122, "0 0 * * *", "UTC", "2027-03-01").map(call => {
    Occurrence { start: if moved.has(call) { call.start - 1h } else { call.start } }
  })

  expect told(series, ["UTC"]) == """
    UTC (UTC): daily from Mon 1 Mar to Wed 30 Jun 2027 at 00:00
      Except Mon 29 Mar, Thu 29 Apr, Sat 29 May and Thu 10 Jun 2027: moved to monthly on the 28th from Sun 28 Mar to Fri 28 May 2027, plus Wed 9 Jun 2027 at 23:00, starting 1 hour earlier than usual
    """
  expect_read_back(series, [city("UTC").zone], Wording {})

  // This seed found the slip, with such a row in a series that meets every 6 months.
  expect_odd_monthly_read_back(2_490_629_646_927_219_922, Wording {})
}

fn expect_odd_monthly_read_back(seed: u64, wording: Wording) {
  var rng = random.new(seed)
  for form in monthly_forms() {
    var series = List<Occurrence>()
    dates = unbroken_dates(
      edit rng,
      form[rng.below(form.size)],
      pick(edit rng, [1, 1, 2, 3, 6]),
      3 + rng.below(24),
    )
    rarity = pick(edit rng, [6, 12, 24])
    for call in calls_at(30m * pick(edit rng, [0, 24, 47]), dates) {
      moved = Occurrence { start: call.start + 1h * pick(edit rng, [1, -5, 9, 24, 168, 672]) }
      match rng.below(rarity) {
        0 => if series.is_empty() { series.push(call) }
        1 => series.push(moved)
        2 => series.extend([call, moved])
        else => series.push(call)
      }
    }

    far_away =
      ["Pacific/Kiritimati", "Pacific/Pago_Pago", "Australia/Sydney"].map(name => city(name).zone)
    expect_read_back(series, [restless_zone(edit rng, dates), far_away[rng.below(3)]], wording)
  }
}

test "a monthly series in the first or last year reads back at the largest offsets" {
  year = each("0002", "9997")
  dates = day("{year}-01-01").through(day("{year}-12-31")).filter(date => date.day == 1)
  zones = [-611_999, 611_999].map(seconds => Zone.from_changes(Offset { seconds, name: "" }, []))
  expect_read_back(calls_at(0h, dates), zones, Wording {})
}

test "odd series read back exactly without the current year" (seed: u64, wording: Wording) {
  set_time_limit(120s)
  var rng = random.new(seed)
  for year in 2026..=2028 {
    zones = [odd_zone(edit rng, utc("2027-12-18 00:00")), city("Australia/Sydney").zone]
    series = series_around_2027(edit rng, zones[rng.below(2)])
    expect_read_back(series, zones, Wording { ..wording, current_year: year })
  }
}
