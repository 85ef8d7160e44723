import time
import ./samples { calls, lasting, new_york, spring_calls, tokyo, told }

test "the weeks of a clock change replace dates of the series" {
  expect told(spring_calls(), ["Europe/London"]) == """
    London (GMT/BST, UTC+0/+1): Tuesdays from 2 Mar to 20 Apr 2027 at 14:00–15:00
      Except Tue 16 Mar and Tue 23 Mar 2027: 13:00–14:00, starting 1 hour earlier than usual
    """
}

test "a clock change that moves the call past midnight is spelled out" {
  expect told(calls(8, "0 10 * * tue", new_york, "2027-03-01"), [tokyo]) == """
    Tokyo (JST): Tuesdays from 2 Mar to 20 Apr 2027 at 23:00–00:00 (ends the next day)
      Except Tue 2 Mar and Tue 9 Mar 2027: moved to Wed 3 Mar and Wed 10 Mar 2027 at 00:00–01:00, starting 1 hour later than usual
    """
}

test "a move across midnight is told as one only if it's within 6 hours" {
  usual = calls(4, "0 21 * * tue", "UTC", "2027-03-01")
  expect told(usual + [lasting(1h, "2027-03-31 03:00")], ["UTC"]) == """
    UTC (UTC): Tuesdays from 2 Mar to 30 Mar 2027 at 21:00–22:00
      Except Tue 30 Mar 2027: moved to Wed 31 Mar 2027 at 03:00–04:00, starting 6 hours later than usual
    """
  expect told(usual + [lasting(1h, "2027-03-31 03:01")], ["UTC"]) == """
    UTC (UTC): Tuesdays from 2 Mar to 23 Mar 2027 at 21:00–22:00
      Also Wed 31 Mar 2027: 03:01–04:01
    """
}

test "a daily call can shift onto a date that already has one" {
  expect told(calls(10, "0 10 * * *", new_york, "2027-03-07"), [tokyo]) == """
    Tokyo (JST): daily from Mon 8 Mar to Wed 17 Mar 2027 at 00:00–01:00
      Except daily from Mon 15 Mar to Wed 17 Mar 2027: moved to daily from Sun 14 Mar to Tue 16 Mar 2027 at 23:00–00:00 (ends the next day), starting 1 hour earlier than usual
    """
}

test "a season of exceptions is one run" {
  expect told(calls(52, "0 9 * * tue", new_york, "2027-04-01"), ["Asia/Kolkata"]) == """
    Kolkata (IST, UTC+5:30): Tuesdays from 6 Apr 2027 to 28 Mar 2028 at 18:30–19:30
      Except Tuesdays from 9 Nov 2027 to 7 Mar 2028: 19:30–20:30, starting 1 hour later than usual
    """
}

test "an extra session replaces nothing, even on a usual date" {
  extras = [lasting(1h, "2027-03-09 20:00"), lasting(1h, "2027-03-13 20:00")]
  expect told(spring_calls() + extras, [new_york]) == """
    New York (EST/EDT, UTC-5/-4): Tuesdays from 2 Mar to 20 Apr 2027 at 09:00–10:00
      Also Tue 9 Mar and Sat 13 Mar 2027: 15:00–16:00
    """
}

test "an extra session in a week of a clock change isn't taken for the call that moved" {
  expect told(spring_calls() + [lasting(1h, "2027-03-16 08:00")], ["Europe/London"]) == """
    London (GMT/BST, UTC+0/+1): Tuesdays from 2 Mar to 20 Apr 2027 at 14:00–15:00
      Except Tue 16 Mar and Tue 23 Mar 2027: 13:00–14:00, starting 1 hour earlier than usual
      Also Tue 16 Mar 2027: 08:00–09:00
    """
}

test "a clock change moves the evening call by an hour, and not to the morning" {
  twice_a_day = calls(16, "0 9,17 * * tue", new_york, "2027-03-01")
  expect told(twice_a_day[1..], ["Europe/London"]) == """
    London (GMT/BST, UTC+0/+1): Tuesdays from 2 Mar to 20 Apr 2027 at 22:00–23:00
      Except Tue 16 Mar and Tue 23 Mar 2027: 21:00–22:00, starting 1 hour earlier than usual
      Also Tuesdays from 9 Mar to 20 Apr 2027 (but not 16 Mar and 23 Mar 2027): 14:00–15:00
      Also Tue 16 Mar and Tue 23 Mar 2027: 13:00–14:00
    """
}

test "a call that moves past midnight isn't replaced by an extra session on the day before" {
  series = calls(8, "0 10 * * tue", new_york, "2027-03-01")
  expect told(series + [lasting(1h, "2027-03-02 03:00")], [tokyo]) == """
    Tokyo (JST): Tuesdays from 2 Mar to 20 Apr 2027 at 23:00–00:00 (ends the next day)
      Except Tue 2 Mar and Tue 9 Mar 2027: moved to Wed 3 Mar and Wed 10 Mar 2027 at 00:00–01:00, starting 1 hour later than usual
      Also Tue 2 Mar 2027: 12:00–13:00
    """
}

test "of two sessions that are equally near the usual time, the first replaces it" {
  usual = calls(4, "0 14 * * tue", "UTC", "2027-03-01")
  pair = [lasting(1h, "2027-03-30 15:00"), lasting(1h, "2027-03-30 13:00")]
  expect told(usual + pair, ["UTC"]) == """
    UTC (UTC): Tuesdays from 2 Mar to 30 Mar 2027 at 14:00–15:00
      Except Tue 30 Mar 2027: 13:00–14:00, starting 1 hour earlier than usual
      Also Tue 30 Mar 2027: 15:00–16:00
    """
}

test "a second series on another weekday isn't an exception to the first" {
  thursdays = calls(7, "0 17 * * thu", new_york, "2027-03-01")
  expect told(spring_calls() + thursdays, [new_york]) == """
    New York (EST/EDT, UTC-5/-4): Tuesdays from 2 Mar to 20 Apr 2027 at 09:00–10:00
      Also Thursdays from 4 Mar to 15 Apr 2027: 17:00–18:00
    """
}

test "a time that repeats in one week only is an exception, for its offset" {
  expect told(calls(4, "30 1 * * sun", "Europe/London", "2027-10-17"), ["Europe/London"]) == """
    London (BST/GMT, UTC+1/+0): Sundays from 17 Oct to 7 Nov 2027 at 01:30–02:30
      Except Sun 31 Oct 2027: 01:30 UTC+1 to 01:30 UTC+0
    """
}

test "the rows of a weekly series can be monthly" {
  tuesdays = calls(26, "0 22 * * tue", "UTC", "2027-01-01")
  late = tuesdays.map(each => {
    start = each.start + if time.date(each.start).day <= 7 { 3h } else { 0h }
    Occurrence { start, end: start + 30m }
  })

  expect told(late + calls(6, "0 12 15 * *", "UTC", "2027-01-01"), ["UTC"]) == """
    UTC (UTC): Tuesdays from 5 Jan to 29 Jun 2027 at 22:00–22:30
      Except monthly on the first Tuesday from 5 Jan to 1 Jun 2027: moved to monthly on the first Wednesday from 6 Jan to 2 Jun 2027 at 01:00–01:30, starting 3 hours later than usual
      Also monthly on the 15th from Fri 15 Jan to Tue 15 Jun 2027: 12:00–13:00
    """
}
