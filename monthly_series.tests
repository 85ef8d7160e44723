// Whole announcements of monthly series: first some examples, and then generated ones.

import random
import time { Date }
import ./generators { monthly_forms, pick, restless_zone, unbroken_dates }
import ./manyplaces { Place, Wording, announce }
import ./reader
import ./round_trip { expect_read_back }
import ./samples { calls, calls_at, calls_on, city, honolulu, new_york, tokyo, told }

const first_tuesdays = "01-05 02-02 03-02 04-06 05-04 06-01 07-06 08-03 09-07 10-05 11-02 12-07"

test "the months that a clock change moves are exceptions, listed one by one" {
  series = calls_on(first_tuesdays, "09:00", new_york)
  expect told(series, [new_york, "Europe/London", "Australia/Sydney"]) == """
    New York (EST/EDT, UTC-5/-4): monthly on the first Tuesday from 5 Jan to 7 Dec 2027 at 09:00–10:00
    London (GMT/BST, UTC+0/+1): monthly on the first Tuesday from 5 Jan to 7 Dec 2027 at 14:00–15:00
      Except Tue 2 Nov 2027: 13:00–14:00, starting 1 hour earlier than usual
    Sydney (AEDT/AEST): monthly on the first Tuesday from 5 Jan to 7 Dec 2027 at 23:00–00:00 (ends the next day)
      Except Tue 5 Jan, Tue 2 Feb, Tue 2 Mar and Tue 7 Dec 2027: moved to Wed 6 Jan, Wed 3 Feb, Wed 3 Mar and Wed 8 Dec 2027 at 01:00–02:00, starting 2 hours later than usual
      Except Tue 5 Oct and Tue 2 Nov 2027: moved to Wed 6 Oct and Wed 3 Nov 2027 at 00:00–01:00, starting 1 hour later than usual
    """
}

test "a place that's a day ahead is told the day after, unless the plain form fits" {
  series = calls_on(first_tuesdays, "15:00", honolulu)
  expect told(series, [tokyo])
    == "Tokyo (JST): monthly on the Wednesday after the first Tuesday from 6 Jan to 8 Dec 2027 at 10:00–11:00"
  expect told(series[..6], [tokyo])
    == "Tokyo (JST): monthly on the first Wednesday from 6 Jan to 2 Jun 2027 at 10:00–11:00"
}

test "the README's monthly series" {
  expect told(calls_on(first_tuesdays, "15:00", honolulu), [honolulu, tokyo, new_york]) == """
    Honolulu (HST, UTC-10): monthly on the first Tuesday from 5 Jan to 7 Dec 2027 at 15:00–16:00
    Tokyo (JST): monthly on the Wednesday after the first Tuesday from 6 Jan to 8 Dec 2027 at 10:00–11:00
    New York (EST/EDT, UTC-5/-4): monthly on the first Tuesday from 5 Jan to 7 Dec 2027 at 21:00–22:00
      Except Tue 5 Jan, Tue 2 Feb, Tue 2 Mar and Tue 7 Dec 2027: 20:00–21:00, starting 1 hour earlier than usual
    """
}

test "a place that's a day behind is told the day before, even in another month" {
  dates = "01-06 02-03 03-03 04-07 05-05 06-02 07-07 08-04 09-01 10-06 11-03 12-01"
  expect told(calls_on(dates, "10:00", tokyo), [honolulu])
    == "Honolulu (HST, UTC-10): monthly on the Tuesday before the first Wednesday from 5 Jan to 30 Nov 2027 at 15:00–16:00"
}

test "a day of the month is given with its weekdays" {
  expect told(calls(12, "0 16 15 * *", "Europe/London", "2027-01-01"), [new_york]) == """
    New York (EST/EDT, UTC-5/-4): monthly on the 15th from Fri 15 Jan to Wed 15 Dec 2027 at 11:00–12:00
      Except Mon 15 Mar 2027: 12:00–13:00, starting 1 hour later than usual
    """
  expect told(calls(12, "0 10 1 * *", tokyo, "2027-01-01"), [honolulu])
    == "Honolulu (HST, UTC-10): monthly on the last day from Thu 31 Dec 2026 to Tue 30 Nov 2027 at 15:00–16:00"
}

test "a monthly run can skip a date and have another beside it" {
  dates = "01-29 02-26 03-26 04-30 05-28 06-25 07-30 09-24 10-29 11-26 12-17"
  expect told(calls_on(dates, "10:00", tokyo), [tokyo])
    == "Tokyo (JST): monthly on the last Friday from 29 Jan to 26 Nov 2027 (but not 27 Aug 2027), plus Fri 17 Dec 2027 at 10:00–11:00"
}

test "a quarterly call is told in months, and one that's really every 4 weeks isn't" {
  quarterly = calls_on("01-05 04-06 07-06 10-05", "10:00", tokyo)
  expect told(quarterly, [tokyo])
    == "Tokyo (JST): every 3 months on the first Tuesday from 5 Jan to 5 Oct 2027 at 10:00–11:00"

  expect told(calls(13, "0 10 * * tue", tokyo, "2027-01-01", stride: 4), [tokyo])
    == "Tokyo (JST): every 4 weeks on Tuesday from 5 Jan to 7 Dec 2027 at 10:00–11:00"
}

test "twice a month is told as that only if every other week isn't as short" {
  dates = "01-07 01-21 02-04 02-18 03-04 03-18 04-01 04-15 05-06 05-20 06-03 06-17"
  series = calls_on(dates, "10:00", tokyo)
  expect told(series, [tokyo])
    == "Tokyo (JST): monthly on the first and third Thursdays from 7 Jan to 17 Jun 2027 at 10:00–11:00"
  expect told(series[..6], [tokyo])
    == "Tokyo (JST): every other Thursday from 7 Jan to 18 Mar 2027 at 10:00–11:00"
}

test "a monthly series beside a weekly one has a run of its own" {
  weekly = calls(26, "0 10 * * tue", tokyo, "2027-01-01")
  monthly = calls_on("01-14 02-11 03-11 04-08 05-13 06-10", "17:00", tokyo)
  expect told(weekly + monthly, [tokyo]) == """
    Tokyo (JST): Tuesdays from 5 Jan to 29 Jun 2027 at 10:00–11:00
      Also monthly on the second Thursday from 14 Jan to 10 Jun 2027: 17:00–18:00
    """
}

test "three calls make a run even if clock changes give each another time" {
  expect told(calls(3, "0 16 15 * *", new_york, "2027-02-01"), ["Australia/Sydney"]) == """
    Sydney (AEDT/AEST): monthly on the 16th from Tue 16 Feb to Fri 16 Apr 2027 at 08:00–09:00
      Except Tue 16 Mar 2027: 07:00–08:00, starting 1 hour earlier than usual
      Except Fri 16 Apr 2027: 06:00–07:00, starting 2 hours earlier than usual
    """
}

test "a plainer form isn't used if it would leave out a call that a clock change moved" {
  series = calls_on("02-02 04-06 06-01 08-03 10-05 12-07", "20:00", new_york)
  expect told(series[1..], [tokyo]) == """
    Tokyo (JST): every other month on the Wednesday after the first Tuesday from 7 Apr to 8 Dec 2027 at 09:00–10:00
      Except Wed 8 Dec 2027: 10:00–11:00, starting 1 hour later than usual
    """
}

test "a series that's every 4 weeks stays so if its usual dates alone look monthly" {
  expect told(calls_on("01-05 02-02 03-02 03-30", "09:00", new_york), [tokyo]) == """
    Tokyo (JST): every 4 weeks on Tuesday from 5 Jan to 30 Mar 2027 at 23:00–00:00 (ends the next day)
      Except Tue 30 Mar 2027: 22:00–23:00, starting 1 hour earlier than usual
    """
}

test "a break in such a series doesn't turn the calls that a clock change moves into extras" {
  series = calls_on("01-05 02-02 03-02 03-30 05-25 06-22", "09:00", new_york)
  expect told(series, [tokyo]) == """
    Tokyo (JST): every 4 weeks on Tuesday from 5 Jan to 22 Jun 2027 (but not 27 Apr 2027) at 23:00–00:00 (ends the next day)
      Except Tue 30 Mar, Tue 25 May and Tue 22 Jun 2027: 22:00–23:00, starting 1 hour earlier than usual
    """
}

test "a call that the organizer moves by many hours is an exception too" {
  series = calls_on("03-02 04-06", "10:00", tokyo) + calls_on("05-04", "19:00", tokyo)
  expect told(series, [tokyo]) == """
    Tokyo (JST): monthly on the first Tuesday from 2 Mar to 4 May 2027 at 10:00–11:00
      Except Tue 4 May 2027: 19:00–20:00, starting 9 hours later than usual
    """
}

test "a morning series and an evening one aren't told as one that's twice a month" {
  evenings = calls_on("01-19 02-16 03-16 04-20 05-18 06-15", "17:00", tokyo)
  expect told(calls_on(first_tuesdays, "10:00", tokyo)[..6] + evenings, [tokyo]) == """
    Tokyo (JST): monthly on the first Tuesday from 5 Jan to 1 Jun 2027 at 10:00–11:00
      Also monthly on the third Tuesday from 19 Jan to 15 Jun 2027: 17:00–18:00
    """
}

test "a morning series and an afternoon one are told as one that's twice a month" {
  afternoons = calls_on("01-19 02-16 03-16 04-20", "14:00", tokyo)
  expect told(calls_on(first_tuesdays, "10:00", tokyo)[..4] + afternoons, [tokyo]) == """
    Tokyo (JST): monthly on the first and third Tuesdays from 5 Jan to 20 Apr 2027 at 10:00–11:00
      Except Tue 19 Jan, Tue 16 Feb, Tue 16 Mar and Tue 20 Apr 2027: 14:00–15:00, starting 4 hours later than usual
    """
}

test "a stray session on the pattern's day doesn't cost the usual dates their run" {
  series = calls(3, "0 10 15 * *", tokyo, "2027-01-01") + calls_on("06-15", "17:00", tokyo)
  expect told(series, [tokyo]) == """
    Tokyo (JST): monthly on the 15th from Fri 15 Jan to Mon 15 Mar 2027 at 10:00–11:00
      Also Tue 15 Jun 2027: 17:00–18:00
    """
}

test "a run isn't made of one usual date and two sessions that happen to line up with it" {
  usual = calls_on("03-02 03-11 03-17 03-29", "10:00", tokyo)
  expect told(usual + calls_on("04-06 05-04", "12:00", tokyo), [tokyo]) == """
    Tokyo (JST): Tue 2 Mar, Thu 11 Mar, Wed 17 Mar and Mon 29 Mar 2027 at 10:00–11:00
      Also Tue 6 Apr and Tue 4 May 2027: 12:00–13:00
    """
}

test "two dates form no run, so the one that a clock change moves comes after Also" {
  expect told(calls_on("03-02 04-06", "08:00", new_york), [tokyo]) == """
    Tokyo (JST): Tue 2 Mar 2027 at 22:00–23:00
      Also Tue 6 Apr 2027: 21:00–22:00
    """
}

// The usual time is the commonest, even if a rarer one would have had a run.
test "the day before the last day has no form, so a call that's usually then is only listed" {
  series = calls_on("01-31 02-28 03-31", "04:30", "UTC")
  expect told(series, [new_york]) == """
    New York (EST/EDT, UTC-5/-4): Sat 30 Jan and Sat 27 Feb 2027 at 23:30–00:30 (ends the next day)
      Also Wed 31 Mar 2027: 00:30–01:30
    """
}

test "an unbroken monthly series is one run, however the clocks change" (seed: u64) {
  set_time_limit(120s)
  var rng = random.new(seed)
  for form in monthly_forms() {
    for _ in 0..5 {
      days = form[rng.below(form.size)]
      dates = unbroken_dates(edit rng, days, 1 + rng.below(6), pick(edit rng, [3, 3, 4, 5, 7, 12]))

      // The usual time has to stay on days that have a form. There's none for two days after a
      // first Tuesday, the day after a 28th or the day before a last day.
      var half_hours: List<Int> = [24]
      if not days.contains(" the ") and days != "last day" { half_hours.extend([0, 1]) }
      if not days.contains(" the ") and days != "28th" { half_hours.extend([45, 47]) }

      series = calls_at(30m * pick(edit rng, half_hours), dates)
      zone = restless_zone(edit rng, dates)
      expect_read_back(series, [zone], Wording {})

      rows = announce(series, [Place { name: "Here", zone }]).lines()
      expect rows[0].count(" from ") == 1
      expect not rows[0].contains("but not") and not rows[0].contains("plus")
      expect rows[1..].all(row => row.starts_with("  Except "))
      if reader.is_monthly(rows[0]) { expect rows[1..].all(row => not row.contains(" from ")) }
    }
  }
}

const how_often = [
  "monthly", "every other month", "every 3 months", "every 4 months", "every 5 months",
  "every 6 months",
]

// Tries every phrase in turn on the reader's calendar.
fn first_phrase_for(dates: [Date]) -> Text {
  (first, last) = (dates[0], dates[dates.size - 1])
  nearby = [-1, 0, 1].filter_map(months => first.year_month().plus_months(months))
  for form in monthly_forms() {
    fitting = form.filter(days => nearby.any(page => reader.dates_on_page(days, page).has(first)))
    for often in how_often {
      for days in fitting {
        phrase = "{often} on the {days}"
        if reader.monthly_beats(phrase, first, last) == dates { return phrase }
      }
    }
  }

  panic("the dates are monthly")
}

test "every monthly pattern is found, and told in the first form that fits" {
  set_time_limit(120s)
  var rng = random.new(2027)
  for days in monthly_forms().flat_map(form => form) {
    for step in 1..=6 {
      dates = unbroken_dates(edit rng, days, step, pick(edit rng, [3, 4, 12]))
      text = announce(calls_at(12h, dates), [city("UTC")])
      gaps = List.filled_by(dates.size - 1, at => time.days_between(dates[at], dates[at + 1]))
      if gaps.all(gap => gap == 14) {
        expect text.starts_with("UTC (UTC): every other ") and not reader.is_monthly(text)
      } else {
        expect text.starts_with("UTC (UTC): {first_phrase_for(dates)} from ")
      }
    }
  }
}
