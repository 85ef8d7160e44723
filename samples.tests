// Short ways to write the places and occurrences that the tests use.

import time
import tzdata
import ./input { Occurrence, Place }

// Returns the place that a tz database name stands for, such as New York for America/New_York.
pub fn city(zone_name: Str) -> Place {
  (whole, last) = zone_name.cut_last('/')
  zone = tzdata.load(zone_name) else panic("the tests name real zones")
  Place { name: (last else whole).replace("_", " "), zone }
}

// Reads a time in UTC, such as "2027-03-02 14:00".
pub fn utc(text: Str) -> Moment {
  time.parse("{text.replace(" ", "T")}:00Z") else panic("the tests write valid times")
}

pub fn lasting(length: Duration, start: Str) -> Occurrence {
  Occurrence { start: utc(start), end: utc(start) + length }
}

pub fn day(text: Str) -> time.Date {
  time.Date.parse(text) else panic("the tests write valid dates")
}

pub fn hour(text: Str) -> time.TimeOfDay {
  time.TimeOfDay.parse(text) else panic("the tests write valid times")
}
