import random
import ./generators { odd_zone, series_around_2027 }
import ./manyplaces { Place, Wording, announce }
import ./samples { calls, calls_on, city, honolulu, lasting, new_york, tokyo, told, utc }

const in_2027 = Wording { current_year: 2027 }

test "one call goes without the current year" {
  expect told([lasting(90m, "2027-03-02 14:00")], ["Europe/Paris", tokyo], in_2027) == """
    Paris (CET): Tue 2 Mar at 15:00–16:30
    Tokyo (JST): Tue 2 Mar at 23:00–00:30 (ends the next day)
    """
}

test "runs, exceptions and moved dates go without the current year" {
  series = calls(8, "0 10 * * tue", new_york, "2027-03-01")
  expect told(series, [new_york, "Europe/London", tokyo], in_2027) == """
    New York (EST/EDT, UTC-5/-4): Tuesdays from 2 Mar to 20 Apr at 10:00–11:00
    London (GMT/BST, UTC+0/+1): Tuesdays from 2 Mar to 20 Apr at 15:00–16:00
      Except Tue 16 Mar and Tue 23 Mar: 14:00–15:00, starting 1 hour earlier than usual
    Tokyo (JST): Tuesdays from 2 Mar to 20 Apr at 23:00–00:00 (ends the next day)
      Except Tue 2 Mar and Tue 9 Mar: moved to Wed 3 Mar and Wed 10 Mar at 00:00–01:00, starting 1 hour later than usual
    """
}

test "skipped and extra dates go without the current year" {
  dates = "01-29 02-26 03-26 04-30 05-28 06-25 07-30 09-24 10-29 11-26 12-17"
  expect told(calls_on(dates, "10:00", tokyo), [tokyo], in_2027)
    == "Tokyo (JST): monthly on the last Friday from 29 Jan to 26 Nov (but not 27 Aug), plus Fri 17 Dec at 10:00–11:00"
}

test "a second series goes without the current year" {
  thursdays = calls_on("01-14 02-11 03-11 04-08 05-13 06-10", "17:00", tokyo)
  tuesdays = calls(26, "0 10 * * tue", tokyo, "2027-01-05")
  expect told(tuesdays + thursdays, [tokyo], in_2027) == """
    Tokyo (JST): Tuesdays from 5 Jan to 29 Jun at 10:00–11:00
      Also monthly on the second Thursday from 14 Jan to 10 Jun: 17:00–18:00
    """
}

test "the comma goes with the year, and a title or a name keeps its own" {
  series = calls_on("03-02 03-11", "10:00", tokyo)
  wording = Wording {
    ..in_2027,
    title: "Plans for 2027",
    hours: :twelve,
    dates: :month_first,
    names: :full,
  }

  expect told(series, [tokyo], wording) == """
    Plans for 2027
    Tokyo (JST): Tuesday March 2 and Thursday March 11 at 10:00 am–11:00 am
    """
  expect announce(series, [Place { ..city(tokyo), name: "Class of 1 Mar 2027" }], in_2027)
    == "Class of 1 Mar 2027 (JST): Tue 2 Mar and Thu 11 Mar at 10:00–11:00"
}

test "ISO dates keep their year" {
  expect told(calls_on("03-02 03-11", "10:00", tokyo), [tokyo], Wording { ..in_2027, dates: :iso })
    == "Tokyo (JST): Tue 2027-03-02 and Thu 2027-03-11 at 10:00–11:00"
}

test "each line goes by its own local year" {
  expect told(calls_on("01-01", "10:00", tokyo), [tokyo, honolulu], in_2027) == """
    Tokyo (JST): Fri 1 Jan at 10:00–11:00
    Honolulu (HST, UTC-10): Thu 31 Dec 2026 at 15:00–16:00
    """
}

test "a year that has none of the dates changes nothing" {
  others: List<Int?> = [none, 2027, 2029, 0, -2028, Int.min_value(), Int.max_value()]
  for current_year in others {
    expect told(calls(8, "0 10 * * tue", tokyo, "2028-03-07"), [tokyo], Wording { current_year })
      == "Tokyo (JST): Tuesdays from 7 Mar to 25 Apr 2028 at 10:00–11:00"
  }
}

test "a run or a list that goes on into next year keeps the current one" {
  expect told(calls(61, "0 10 * * tue", tokyo, "2027-03-02"), [tokyo], in_2027)
    == "Tokyo (JST): Tuesdays from 2 Mar 2027 to 25 Apr 2028 at 10:00–11:00"
  expect told(calls(2, "0 10 * * tue", tokyo, "2027-12-28"), [tokyo], in_2027)
    == "Tokyo (JST): Tue 28 Dec 2027 and Tue 4 Jan 2028 at 10:00–11:00"
}

// 2027 and 2038 have the same calendar, so not even a weekday would tell these apart.
test "two series that only differ in a year aren't told alike" {
  last = calls(1, "0 10 * * tue", tokyo, "2038-03-09")
  expect told(calls(1, "0 10 * * tue", tokyo, "2027-03-02") + last, [tokyo], in_2027)
    != told(calls(1, "0 10 * * tue", tokyo, "2038-03-02") + last, [tokyo], in_2027)
}

test "a run keeps the current year if an extra date is in last year" {
  tuesdays = calls(4, "0 10 * * tue", tokyo, "2027-01-05")
  expect told(tuesdays + [lasting(1h, "2026-12-03 01:00")], [tokyo], in_2027)
    == "Tokyo (JST): Tuesdays from 5 Jan to 26 Jan 2027, plus Thu 3 Dec 2026 at 10:00–11:00"
}

test "a run keeps the current year if another run is in the next" {
  tuesdays = calls(4, "0 10 * * tue", tokyo, "2027-03-02")
  expect told(tuesdays + calls(4, "0 10 * * tue", tokyo, "2028-09-05"), [tokyo], in_2027)
    == "Tokyo (JST): Tuesdays from 2 Mar to 23 Mar 2027 and from 5 Sep to 26 Sep 2028 at 10:00–11:00"
}

test "an extra date keeps the current year after next year's run" {
  series = calls(8, "0 10 * * tue", tokyo, "2028-03-07")
  expect told(series + calls_on("05-06", "10:00", tokyo), [tokyo], in_2027)
    == "Tokyo (JST): Tuesdays from 7 Mar to 25 Apr 2028, plus Thu 6 May 2027 at 10:00–11:00"
  expect told(series + calls_on("05-06", "17:00", tokyo), [tokyo], in_2027) == """
    Tokyo (JST): Tuesdays from 7 Mar to 25 Apr 2028 at 10:00–11:00
      Also Thu 6 May 2027: 17:00–18:00
    """
}

test "an exception keeps the current year under a run that goes on into the next" {
  var series = calls(8, "0 23 * * fri", "UTC", "2027-12-03")
  series[1] = lasting(1h, "2027-12-10 22:00")
  series[4] = lasting(1h, "2028-01-01 00:00")
  expect told(series, ["UTC"], in_2027) == """
    UTC (UTC): Fridays from 3 Dec 2027 to 21 Jan 2028 at 23:00–00:00 (ends the next day)
      Except Fri 10 Dec 2027: 22:00–23:00, starting 1 hour earlier than usual
      Except Fri 31 Dec 2027: moved to Sat 1 Jan 2028 at 00:00–01:00, starting 1 hour later than usual
    """
}

test "exceptions that began last year keep the current one" {
  var series = calls(9, "0 10 * * tue", tokyo, "2026-12-01")
  series[4] = lasting(1h, "2026-12-29 02:00")
  series[5] = lasting(1h, "2027-01-05 02:00")
  expect told(series, [tokyo], in_2027) == """
    Tokyo (JST): Tuesdays from 1 Dec 2026 to 26 Jan 2027 at 10:00–11:00
      Except Tue 29 Dec 2026 and Tue 5 Jan 2027: 11:00–12:00, starting 1 hour later than usual
    """
}

test "a run that began last year says the year that it ends in" {
  expect told(calls(57, "0 10 * * tue", tokyo, "2026-12-01"), [tokyo], in_2027)
    == "Tokyo (JST): Tuesdays from 1 Dec 2026 to 28 Dec 2027 at 10:00–11:00"
  expect told(calls(9, "0 10 * * tue", tokyo, "2026-12-01"), [tokyo], in_2027)
    == "Tokyo (JST): Tuesdays from 1 Dec 2026 to 26 Jan 2027 at 10:00–11:00"
}

test "an extra date keeps the current year under last year's run" {
  tuesdays = calls(8, "0 10 * * tue", tokyo, "2026-03-03")
  expect told(tuesdays + calls_on("05-06", "17:00", tokyo), [tokyo], in_2027) == """
    Tokyo (JST): Tuesdays from 3 Mar to 21 Apr 2026 at 10:00–11:00
      Also Thu 6 May 2027: 17:00–18:00
    """
}

test "a headline keeps the current year if only a row under it has another" {
  var series = calls(4, "0 23 * * fri", "UTC", "2027-12-10")
  series[3] = lasting(1h, "2028-01-01 00:00")
  expect told(series, ["UTC"], in_2027) == """
    UTC (UTC): Fridays from 10 Dec to 31 Dec 2027 at 23:00–00:00 (ends the next day)
      Except Fri 31 Dec 2027: moved to Sat 1 Jan 2028 at 00:00–01:00, starting 1 hour later than usual
    """
  tuesdays = calls(8, "0 10 * * tue", tokyo, "2027-03-02")
  expect told(tuesdays + [lasting(1h, "2028-05-04 08:00")], [tokyo], in_2027) == """
    Tokyo (JST): Tuesdays from 2 Mar to 20 Apr 2027 at 10:00–11:00
      Also Thu 4 May 2028: 17:00–18:00
    """
}

test "a line keeps the current year if it prints another, even though no call is in that one" {
  expect told(calls(40, "0 8 * * sat", tokyo, "2027-04-03"), ["Europe/London"], in_2027) == """
    London (BST/GMT, UTC+1/+0): Saturdays from 3 Apr 2027 to 1 Jan 2028 at 00:00–01:00
      Except Saturdays from 6 Nov 2027 to 1 Jan 2028: moved to Fridays from 5 Nov to 31 Dec 2027 at 23:00–00:00 (ends the next day), starting 1 hour earlier than usual
    """
}

fn without_year(text: Str, year: Int) -> Text {
  text.replace(", {year}", "").replace(" {year}", "")
}

test "the current year goes from a line that has no other, and changes no other line" (
  seed: u64,
  style: Wording,
) {
  set_time_limit(120s)
  var rng = random.new(seed)
  place = Place { name: "Here", zone: odd_zone(edit rng, utc("2027-12-18 00:00")) }
  series = series_around_2027(edit rng, city("Australia/Sydney").zone)
  wording = Wording { ..style, title: "", current_year: none }
  plain = announce(series, [place], wording)
  printed = plain.words()
    .filter_map(word => word.trim_chars(ascii_set(",):")).to_int())
    .filter(number => number > 2000)

  for year in 2025..=2029 {
    text = announce(series, [place], Wording { ..wording, current_year: year })
    has_no_other = printed.all(each => each == year) and wording.dates is not :iso
    expect text == if has_no_other { without_year(plain, year) } else { plain }
  }
}
