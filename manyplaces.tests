import random
import unicode
import ./generators { odd_series, odd_zone }
import ./samples { calls, city, lasting, spring_calls, utc }

test "a name may be given twice only for clocks that agree" {
  oregon = Place { ..city("America/Los_Angeles"), name: "Portland" }
  maine = Place { ..city("America/New_York"), name: "portland " }
  expect summarize(spring_calls(), [oregon, oregon]).size == 1
  expect summarize(spring_calls(), [oregon, maine]) fails :name_clash(1)
}

test "a clash is found past other lines, however the name's accents were typed" {
  first = Place { ..city("America/Costa_Rica"), name: "San Jos\u{e9}" }
  second = Place { ..city("America/Los_Angeles"), name: "SAN JOSE\u{301}" }
  places = [city("Asia/Tokyo"), first, city("Europe/Rome"), second]
  expect announce(spring_calls(), places) fails :name_clash(3)
}

// A byte order mark comes with the first name in a file, and a no-break space with one from a page.
test "a clash is found if the names only differ in what can't be seen" {
  name = each("\u{feff}San Jose", "San\u{a0}Jose", "San  Jose")
  first = Place { ..city("America/Costa_Rica"), name }
  second = Place { ..city("America/Los_Angeles"), name: "San Jose" }
  expect announce(spring_calls(), [first, second]) fails :name_clash(1)
}

test "a name that can't be seen is blank" {
  unseen = Place { ..city("Asia/Tokyo"), name: each("\u{feff}", " \u{200b} ") }
  expect announce(spring_calls(), [unseen]) fails :bad_name(0)
}

// Tag characters are left out, since they do show in a flag.
test "no space or invisible character makes a name look like another without being it" {
  costa_rica = city("America/Costa_Rica")
  california = Place { ..city("America/Los_Angeles"), name: "San Jose" }
  series = spring_calls()[..1]
  for code in 0..=0x10_ffff {
    c = Char.of(u32(code)) else continue
    if c.is_unsafe_to_print() or c is '\u{e0020}'..='\u{e007f}' { continue }
    if not (c.is_space() or unicode.is_default_ignorable(c)) { continue }

    inside = if c.is_space() { "San{c}Jose" } else { "San Jo{c}se" }
    for name in [inside, "{c} San Jose", "San {c} Jose", "San Jose {c}"] {
      expect summarize(series, [california, Place { ..costa_rica, name }]) fails :name_clash(1)
      expect announce(series, [california, Place { ..california, name }])
        == announce(series, [california])
    }
  }
}

test "names that look different are different" {
  england = "\u{1f3f4}\u{e0067}\u{e0062}\u{e0065}\u{e006e}\u{e0067}\u{e007f}"
  wales = "\u{1f3f4}\u{e0067}\u{e0062}\u{e0077}\u{e006c}\u{e0073}\u{e007f}"
  (a, b) = each(("La Grange", "Lagrange"), ("San Jose", "San Jos\u{e9}"), (england, wales))
  places = [a, b].map(name => Place { ..city("UTC"), name })
  expect announce(spring_calls(), places).starts_with("{a} and {b} (UTC): ")
}

test "one name for two zones is accepted until their clocks part" {
  places = ["America/Denver", "America/Phoenix"].map(name => Place { ..city(name), name: "Office" })
  expect summarize(spring_calls()[..2], places).size == 1
  expect summarize(spring_calls()[..3], places) fails :name_clash(1)
}

test "bad input is refused before anything is worked out" {
  expect summarize([], [city("Asia/Tokyo")]) fails :no_occurrences
  expect summarize(spring_calls(), []) fails :no_places
}

test "one event is announced with each place's weekday" {
  places =
    ["America/Los_Angeles", "Asia/Tokyo", "Asia/Seoul", "Pacific/Auckland"].map(name => city(name))
  expect announce([lasting(90m, "2027-03-02 14:00")], places, Wording { title: "Launch" }) == """
    Launch
    Los Angeles (PST, UTC-8): Tue 2 Mar 2027 at 06:00–07:30
    Tokyo (JST); Seoul (KST, UTC+9): Tue 2 Mar 2027 at 23:00–00:30 (ends the next day)
    Auckland (NZDT): Wed 3 Mar 2027 at 03:00–04:30
    """
}

test "an event that spans a clock change has both offsets, and says which day it ends on" {
  places = [city("Europe/London"), city("Asia/Tokyo")]
  expect announce([lasting(44h, "2027-03-26 18:00")], places) == """
    London (GMT/BST, UTC+0/+1): Fri 26 Mar 2027 at 18:00 UTC+0 to 15:00 UTC+1 (ends 2 days later)
    Tokyo (JST): Sat 27 Mar 2027 at 03:00–23:00 (ends the next day)
    """
}

test "a call that only differs in its end isn't said to start at another time" {
  var series = calls(6, "0 10 * * tue", "Asia/Tokyo", "2027-03-02")
  series[2].end = series[2].start + 2h
  series[3].end = none
  expect announce(series, [city("Asia/Tokyo")]) == """
    Tokyo (JST): Tuesdays from 2 Mar to 6 Apr 2027 at 10:00–11:00
      Except Tue 16 Mar 2027: 10:00–12:00
      Except Tue 23 Mar 2027: 10:00
    """
}

test "the caller's style is used on every kind of row" {
  series =
    calls(8, "0 10 * * tue", "America/New_York", "2027-03-01") + [lasting(1h, "2027-03-20 03:00")]
  wording = Wording { hours: :twelve, dates: :month_first, names: :full, zones: :offsets }
  expect announce(series, [city("Europe/London"), city("Asia/Tokyo")], wording) == """
    London (UTC+0/+1): Tuesdays from March 2 to April 20, 2027 at 3:00 pm–4:00 pm
      Except Tuesday March 16 and Tuesday March 23, 2027: 2:00 pm–3:00 pm, starting 1 hour earlier than usual
      Also Saturday March 20, 2027: 3:00 am–4:00 am
    Tokyo (UTC+9): Tuesdays from March 2 to April 20, 2027 at 11:00 pm–12:00 am (ends the next day)
      Except Tuesday March 2 and Tuesday March 9, 2027: moved to Wednesday March 3 and Wednesday March 10, 2027 at 12:00 am–1:00 am, starting 1 hour later than usual
      Also Saturday March 20, 2027: 12:00 pm–1:00 pm
    """
}

test "a title can't forge a line" {
  wording = Wording { title: "Launch\nTokyo: canceled" }
  expect announce(spring_calls(), [city("Asia/Tokyo")], wording) fails :bad_title
}

test "CAT and WAT have their offsets, since other software reads them as UTC-10 and UTC-1" {
  places = ["Africa/Lagos", "Africa/Maputo", "Africa/Nairobi"].map(name => city(name))
  expect announce([lasting(1h, "2027-03-02 12:00")], places) == """
    Lagos (WAT, UTC+1): Tue 2 Mar 2027 at 13:00–14:00
    Maputo (CAT, UTC+2): Tue 2 Mar 2027 at 14:00–15:00
    Nairobi (EAT): Tue 2 Mar 2027 at 15:00–16:00
    """
}

test "the order of the occurrences makes no difference" (seed: u64) {
  var rng = random.new(seed)
  origin = utc("2027-11-01 00:00")
  place = Place { name: "Here", zone: odd_zone(edit rng, origin) }
  series = odd_series(edit rng, origin, place.zone)
  expect announce(series.reversed(), [place]) == announce(series, [place])
}
