// Short ways to write the places, occurrences and announcements that the tests use.

import time
import tzdata
import zone
import ./manyplaces { Occurrence, Place, Wording, announce }

pub const new_york = "America/New_York"
pub const tokyo = "Asia/Tokyo"
pub const honolulu = "Pacific/Honolulu"

// Each of these is used for more than one offset. The tz database doesn't show them all, so this
// also has those that PostgreSQL's sets of time zones, or Git, give a second meaning.
pub const doubtful_abbreviations = """
  ACST ACT ADT AMST AMT AST BST CAT CCT CDT CST EAST ECT EDT EST FJST FJT GST IDT IST KST MST NFT
  PDT PST SAST SST WAST WAT WIT WST
  """

// Returns the place that a tz database name stands for, such as New York for America/New_York.
pub fn city(zone_name: Str) -> Place {
  (whole, last) = zone_name.cut_last('/')
  found = tzdata.load(zone_name) else panic("the tests name real zones")
  Place { name: (last else whole).replace("_", " "), zone: found }
}

// Returns the announcement for the cities that these zones are named after.
pub fn told(series: [Occurrence], zone_names: [Str], wording: Wording = Wording {}) -> Text {
  announce(series, zone_names.map(name => city(name)), wording)
}

// Reads a time in UTC, such as "2027-03-02 14:00".
pub fn utc(text: Str) -> Moment {
  time.parse("{text.replace(" ", "T")}:00Z") else panic("the tests write valid times")
}

pub fn lasting(length: Duration, start: Str) -> Occurrence {
  Occurrence { start: utc(start), end: utc(start) + length }
}

pub fn day(text: Str) -> time.Date {
  time.Date.parse(text) else panic("the tests write valid dates")
}

pub fn days_after(date: time.Date, days: Int) -> time.Date {
  date.plus_days(days) else panic("in range")
}

pub fn hour(text: Str) -> time.TimeOfDay {
  time.TimeOfDay.parse(text) else panic("the tests write valid times")
}

// Returns hour-long calls on a cron schedule in a zone, from a date on. Cron can't say "every other
// week", so a stride of 2 takes every other one of its times, and so on.
pub fn calls(
  count: Size,
  schedule: Str,
  zone_name: Str,
  from: Str,
  stride: Size = 1,
) -> List<Occurrence> {
  cron = zone.parse_cron(schedule) catch _ { panic("the tests write valid schedules") }
  home = city(zone_name).zone
  var start = home.start_of_day(day(from)) - 1s, series = List<Occurrence>()
  for at in 0..count * stride {
    start = cron.next(home, start) else panic("the schedule goes on")
    if at % stride == 0 { series.push(Occurrence { start, end: start + 1h }) }
  }

  series
}

// Returns hour-long calls at a local time, on some months and days of 2027.
pub fn calls_on(dates: Str, at: Str, zone_name: Str) -> List<Occurrence> {
  cron = "{hour(at).minute} {hour(at).hour} * * *"
  dates.words().map(date => calls(1, cron, zone_name, "2027-{date}")[0])
}

// Returns hour-long calls at a time in UTC, on these dates.
pub fn calls_at(since_midnight: Duration, dates: [time.Date]) -> List<Occurrence> {
  dates.map(date => {
    start = date.start_of_day() + since_midnight
    Occurrence { start, end: start + 1h }
  })
}

// Eight Tuesdays at 09:00 in New York, whose clocks change on 14 March. Europe's do on the 28th.
pub fn spring_calls() -> List<Occurrence> { calls(8, "0 9 * * tue", new_york, "2027-03-01") }
