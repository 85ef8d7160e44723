// Announces many series, and checks that each place's readers would get the occurrences back, and
// find their own zone in the place's label.

import random { Rng }
import tzdata
import zone { Offset, OffsetSeconds, Zone }
import ./manyplaces { Occurrence, Place, Wording, ZoneStyle, announce }
import ./reader
import ./samples { calls, city, doubtful_abbreviations, utc }

fn expect_read_back(occurrences: [Occurrence], zones: [Zone], wording: Wording) {
  places =
    List.filled_by(zones.size, at => Place { name: "The branch office <{at}>", zone: zones[at] })
  var told = List<List<Text>>()
  for row in announce(occurrences, places, Wording { ..wording, title: "" }).lines() {
    if row.starts_with(" ") { told[told.size - 1].push(row) } else { told.push([row]) }
  }

  wanted = Set.of(occurrences)
  moments = occurrences.flat_map(each => [each.start, each.end else each.start]).sorted()
  in_use = Set.of(zones.flat_map(each => meanings(each, moments)))
  var clocks_by_line = Map<Int, List<zone.LocalTime>>()
  for place in places {
    expect told.count(rows => rows[0].contains(place.name)) == 1
    number = told.find_where(rows => rows[0].contains(place.name)) else panic("it was counted")
    found = reader.read_line(told[number], place.zone)
    expect Set.of(found) == wanted and found.size == wanted.size

    label = reader.read_label(told[number][0], place.name)
    expect_true_label(label, meanings(place.zone, moments), in_use, wording.zones)

    clocks = moments.map(moment => place.zone.to_local(moment))
    expect clocks_by_line.get_or_insert(number, clocks) == clocks
  }

  expect Set.of(clocks_by_line.values()).size == told.size
}

// Returns the abbreviations that a zone uses and their offsets, in the order of first use.
fn meanings(home: Zone, moments: [Moment]) -> List<(Text, Duration)> {
  Set.of(moments.map(moment => (home.offset_at(moment).name, 1s * home.offset_at(moment).seconds)))
    .keys()
}

fn expect_true_label(
  label: reader.Label,
  own: [(Text, Duration)],
  in_use: Set<(Text, Duration)>,
  style: ZoneStyle,
) {
  names = own.map(each => each.0)
  offsets = own.map(each => each.1)
  has_words = names.all(name => not name.is_empty() and name.bytes.all(byte => byte.is_letter()))
  if style is :hidden {
    expect label == reader.Label {}
  } else if style is :offsets or not has_words {
    expect label == reader.Label { offsets: Set.of(offsets).keys() }
  } else if label.offsets.is_empty() {
    expect label.abbreviations == names
    for (name, offset) in own {
      expect not doubtful_abbreviations.words().has(name)
      expect in_use.all(other => other.0 != name or other.1 == offset)
    }
  } else {
    expect label == reader.Label { abbreviations: names, offsets }
  }
}

// Its name is often the well-known one for the offset, and otherwise may be anything.
fn odd_offset(edit rng: Rng, seconds: OffsetSeconds) -> Offset {
  well_known =
    Map<Int, Text>.of_pairs([(0, "GMT"), (3600, "CET"), (7200, "CEST"), (-32_400, "AKST")])
  names = ["GMT", "CET", "UTC", "EET", "IST", "BST", "CST", "-03", "", "A/B", "A\nB"]
  name = if rng.below(3) > 0 {
    well_known.get(seconds) else "IST"
  } else {
    names[rng.below(names.size)]
  }

  Offset { seconds, name }
}

fn pick(edit rng: Rng, choices: [Int]) -> Int { choices[rng.below(choices.size)] }

// Its clocks change near the start of the series and near midnight, by ordinary and absurd amounts.
fn odd_zone(edit rng: Rng, origin: Moment) -> Zone {
  base = pick(edit rng, [0, 0, 0, 3600, -36_000, 45_900, -2670])
  var changes = List<(Moment, Offset)>()
  for _ in 0..rng.below(5) {
    at = origin + 24h * pick(edit rng, [0, 1, 7, 14, 15, 42, 70]) + 30m * (rng.below(9) - 4)
    seconds = base + pick(edit rng, [0, 3600, 3600, -3600, 1800, 7200, 86_400, -180_000])
    changes.push((at, odd_offset(edit rng, seconds)))
  }

  Zone.from_changes(odd_offset(edit rng, base), changes)
}

// A regular series on a zone's clocks, in which some occurrences are dropped, moved or doubled.
fn odd_series(edit rng: Rng, origin: Moment, home: Zone) -> List<Occurrence> {
  step = pick(edit rng, [1, 1, 2, 7, 7, 7, 14, 28])
  days_off = pick(edit rng, [0, 0, 2, 4])
  first = origin + 30m * (rng.below(9) - 4)
  usual_length = pick(edit rng, [-1, 0, 900, 3600, 3600, 7200, 180_000])
  rarity = pick(edit rng, [5, 20, 1000])

  var series = List<Occurrence>()
  for count in 0..=rng.below(40) {
    var start = first + 24h * count * step, length = usual_length
    start -= 1s * (home.offset_at(start).seconds - home.offset_at(first).seconds)
    if count * step % 7 >= 7 - days_off { continue }
    match rng.below(rarity) {
      0 => if count > 0 { continue }
      1 => start += 1s * pick(edit rng, [1, -3600, 3600, 43_200, -86_400, 172_800])
      2 => length = pick(edit rng, [-1, 60, 86_400, 400 * 86_400])
      3 => series.push(Occurrence { start: start + 1h * rng.below(3), end: start + 2h })
      else => {}
    }

    series.push(Occurrence { start, end: if length < 0 { none } else { start + 1s * length } })
  }

  rng.shuffle(edit series)
  series
}

test "odd series in odd zones read back exactly" (seed: u64, wording: Wording) {
  set_time_limit(120s)
  var rng = random.new(seed)
  for _ in 0..10 {
    origin = utc("2027-11-01 00:00") + 24h * rng.below(70)
    var zones = List<Zone>()
    for _ in 0..=rng.below(5) { zones.push(odd_zone(edit rng, origin)) }
    expect_read_back(odd_series(edit rng, origin, zones[0]), zones, wording)
  }
}

test "the order of the occurrences makes no difference" (seed: u64) {
  var rng = random.new(seed)
  origin = utc("2027-11-01 00:00")
  place = Place { name: "Here", zone: odd_zone(edit rng, origin) }
  series = odd_series(edit rng, origin, place.zone)
  expect announce(series.reversed(), [place]) == announce(series, [place])
}

test "a year of weekly calls reads back in every zone of the tz database" {
  set_time_limit(120s)
  series = calls(53, each("30 1 * * sun", "0 22 * * sat"), "America/New_York", "2027-01-01")
  expect_read_back(series, tzdata.names().map(name => city(name).zone), Wording {})
}

test "a daily call reads back across the day that Samoa skipped" {
  series = calls(14, "0 9 * * *", "Europe/London", "2011-12-24")
  expect_read_back(series, [city("Pacific/Apia").zone, city("Pacific/Pago_Pago").zone], Wording {})
}

test "the first and last years read back at the largest offsets" (wording: Wording) {
  series = ["0002-01-01 00:00", "9997-12-31 23:59"].map(text => Occurrence { start: utc(text) })
  zones = [-611_999, 611_999].map(seconds => Zone.from_changes(Offset { seconds, name: "" }, []))
  expect_read_back(series, zones, wording)
}
