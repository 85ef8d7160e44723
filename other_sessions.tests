// Whole announcements of a series that has other sessions beside it: first some examples, and then
// generated ones.

import random
import time { Date }
import zone { Offset, Zone }
import ./generators { pick, regular_series, sessions_beside }
import ./manyplaces { Occurrence, Place, Wording, announce }
import ./round_trip { expect_read_back }
import ./samples { calls, calls_at, calls_on, day, days_after, new_york, tokyo, told }

test "a fortnightly run goes on past an extra session, and keeps the call that a clock change moved" {
  series = calls(8, "0 10 * * tue", new_york, "2027-03-02", stride: 2)
    + calls_on("03-23", "14:00", new_york)
  expect told(series, [new_york, "Europe/London"]) == """
    New York (EST/EDT, UTC-5/-4): every other Tuesday from 2 Mar to 8 Jun 2027 at 10:00–11:00
      Also Tue 23 Mar 2027: 14:00–15:00
    London (GMT/BST, UTC+0/+1): every other Tuesday from 2 Mar to 8 Jun 2027 at 15:00–16:00
      Except Tue 16 Mar 2027: 14:00–15:00, starting 1 hour earlier than usual
      Also Tue 23 Mar 2027: 18:00–19:00
    """
}

test "a fortnightly run goes on past an extra date at the usual time" {
  series = calls(13, "0 10 * * tue", tokyo, "2027-01-05", stride: 2)
  expect told(series + calls_on("03-09", "10:00", tokyo), [tokyo])
    == "Tokyo (JST): every other Tuesday from 5 Jan to 22 Jun 2027, plus Tue 9 Mar 2027 at 10:00–11:00"
}

test "three calls keep their run if an extra one splits a step" {
  series = calls(3, "0 10 * * tue", new_york, "2027-03-02", stride: 2)
    + calls_on("03-23", "14:00", new_york)
  expect told(series, ["Europe/London"]) == """
    London (GMT/BST, UTC+0/+1): every other Tuesday from 2 Mar to 30 Mar 2027 at 15:00–16:00
      Except Tue 16 Mar 2027: 14:00–15:00, starting 1 hour earlier than usual
      Also Tue 23 Mar 2027: 18:00–19:00
    """
  every_3_weeks = calls(3, "0 10 * * tue", tokyo, "2027-03-02", stride: 3)
  expect told(every_3_weeks + calls_on("03-11", "10:00", tokyo), [tokyo])
    == "Tokyo (JST): every 3 weeks on Tuesday from 2 Mar to 13 Apr 2027, plus Thu 11 Mar 2027 at 10:00–11:00"
}

test "a second series goes on past an extra date too" {
  evenings =
    calls(6, "0 17 * * thu", tokyo, "2027-01-07", stride: 2) + calls_on("02-11", "17:00", tokyo)
  expect told(calls(12, "0 10 * * tue", tokyo, "2027-01-05") + evenings, [tokyo]) == """
    Tokyo (JST): Tuesdays from 5 Jan to 23 Mar 2027 at 10:00–11:00
      Also every other Thursday from 7 Jan to 18 Mar 2027, plus Thu 11 Feb 2027: 17:00–18:00
    """
}

test "the dates after Except aren't told as a run with extras" {
  usual = calls_on("01-12 01-19 01-26 02-16 02-23 03-02 03-09", "10:00", tokyo)
  expect told(usual + calls_on("01-05 02-02 02-09 03-16 03-23", "11:00", tokyo), [tokyo]) == """
    Tokyo (JST): Tuesdays from 5 Jan to 23 Mar 2027 at 10:00–11:00
      Except Tue 5 Jan, Tue 2 Feb, Tue 9 Feb, Tue 16 Mar and Tue 23 Mar 2027: 11:00–12:00, starting 1 hour later than usual
    """
}

test "a weekly series isn't called monthly because another shares its weekday" {
  mornings = calls(6, "0 10 * * mon", tokyo, "2027-09-20")
  expect told(mornings + calls(4, "0 17 * * mon", tokyo, "2027-10-04", stride: 3), [tokyo]) == """
    Tokyo (JST): Mondays from 20 Sep to 25 Oct 2027 at 10:00–11:00
      Also every 3 weeks on Monday from 4 Oct to 6 Dec 2027: 17:00–18:00
    """
  expect told(mornings + calls(4, "0 14 * * mon", tokyo, "2027-10-04", stride: 3), [tokyo]) == """
    Tokyo (JST): Mondays from 20 Sep to 25 Oct 2027 at 10:00–11:00
      Also every 3 weeks on Monday from 4 Oct to 6 Dec 2027: 14:00–15:00
    """
}

test "a daily series keeps its run beside a longer weekly one" {
  daily = calls(12, "0 10 * * *", tokyo, "2027-01-11")
  expect told(daily + calls(11, "0 14 * * mon", tokyo, "2027-01-18"), [tokyo]) == """
    Tokyo (JST): daily from Mon 11 Jan to Fri 22 Jan 2027 at 10:00–11:00
      Also Mondays from 18 Jan to 29 Mar 2027: 14:00–15:00
    """
}

test "a series keeps the call that a clock change moved, beside another on its weekday" {
  series = calls(5, "0 10 * * tue", new_york, "2027-03-02", stride: 2)
  evenings = calls(3, "0 17 * * tue", "UTC", "2027-03-09", stride: 4)
  expect told(series + evenings, ["Europe/Berlin"]) == """
    Berlin (CET/CEST): every other Tuesday from 2 Mar to 27 Apr 2027 at 16:00–17:00
      Except Tue 16 Mar 2027: 15:00–16:00, starting 1 hour earlier than usual
      Also Tue 9 Mar 2027: 18:00–19:00
      Also Tue 6 Apr and Tue 4 May 2027: 19:00–20:00
    """
}

test "an evening series isn't told as a morning one that moved" {
  daily = calls(12, "0 10 * * *", tokyo, "2027-01-11")
  expect told(daily + calls(11, "0 17 * * mon", tokyo, "2027-01-18"), [tokyo]) == """
    Tokyo (JST): daily from Mon 11 Jan to Fri 22 Jan 2027 at 10:00–11:00
      Also Mondays from 18 Jan to 29 Mar 2027: 17:00–18:00
    """
  mornings = calls(8, "0 9 * * tue", tokyo, "2027-03-02")
  expect told(mornings + calls(8, "0 17 * * tue", tokyo, "2027-03-30"), [tokyo]) == """
    Tokyo (JST): Tuesdays from 2 Mar to 20 Apr 2027 at 09:00–10:00
      Also Tuesdays from 30 Mar to 18 May 2027: 17:00–18:00
    """
}

test "a session that fills a gap in the series is the call that moved, however far" {
  var series = calls(8, "0 10 * * tue", tokyo, "2027-03-02")
  series[3] = calls_on("03-23", "17:00", tokyo)[0]
  expect told(series, [tokyo]) == """
    Tokyo (JST): Tuesdays from 2 Mar to 20 Apr 2027 at 10:00–11:00
      Except Tue 23 Mar 2027: 17:00–18:00, starting 7 hours later than usual
    """
}

test "a session is set aside if it's more than 6 hours away, the shorter way round the clock" {
  series = calls(4, "0 22 * * tue", tokyo, "2027-03-02")
  expect told(series + calls_on("03-30", "16:00", tokyo), [tokyo]) == """
    Tokyo (JST): Tuesdays from 2 Mar to 30 Mar 2027 at 22:00–23:00
      Except Tue 30 Mar 2027: 16:00–17:00, starting 6 hours earlier than usual
    """
  expect told(series + calls_on("03-31", "04:00", tokyo), [tokyo]) == """
    Tokyo (JST): Tuesdays from 2 Mar to 30 Mar 2027 at 22:00–23:00
      Except Tue 30 Mar 2027: moved to Wed 31 Mar 2027 at 04:00–05:00, starting 6 hours later than usual
    """

  (start, end) = each(("15:59", "16:59"), ("04:01", "05:01"))
  expect told(series + calls_on("03-30", start, tokyo), [tokyo]) == """
    Tokyo (JST): Tuesdays from 2 Mar to 23 Mar 2027 at 22:00–23:00
      Also Tue 30 Mar 2027: {start}–{end}
    """
}

test "a weekly series with cancellations may read as a fortnightly one with an extra" {
  expect told(calls_on("03-01 03-15 03-29 04-05 04-12", "10:00", tokyo), [tokyo])
    == "Tokyo (JST): every other Monday from 1 Mar to 12 Apr 2027, plus Mon 5 Apr 2027 at 10:00–11:00"
}

test "a row has only one pattern, so a series that changes its weekday is a run and a list" {
  tuesdays = calls(5, "0 10 * * tue", tokyo, "2027-01-05")
  expect told(tuesdays + calls(3, "0 10 * * thu", tokyo, "2027-02-11"), [tokyo])
    == "Tokyo (JST): Tuesdays from 5 Jan to 2 Feb 2027, plus Thu 11 Feb, Thu 18 Feb and Thu 25 Feb 2027 at 10:00–11:00"
}

test "calls at two times by turns are one series if the times are within 6 hours" {
  mornings = calls(6, "0 10 * * tue", tokyo, "2027-01-05", stride: 2)
  expect told(mornings + calls(6, "0 14 * * tue", tokyo, "2027-01-12", stride: 2), [tokyo]) == """
    Tokyo (JST): Tuesdays from 5 Jan to 23 Mar 2027 at 10:00–11:00
      Except every other Tuesday from 12 Jan to 23 Mar 2027: 14:00–15:00, starting 4 hours later than usual
    """
  expect told(mornings + calls(6, "0 17 * * tue", tokyo, "2027-01-12", stride: 2), [tokyo]) == """
    Tokyo (JST): every other Tuesday from 5 Jan to 16 Mar 2027 at 10:00–11:00
      Also every other Tuesday from 12 Jan to 23 Mar 2027: 17:00–18:00
    """
}

fn rows_for(series: [Occurrence], zone: Zone) -> List<Text> {
  expect_read_back(series, [zone], Wording {})
  announce(series, [Place { name: "Here", zone }], Wording { zones: :hidden })
    .lines()
    .map(row => "{row}")
}

// Its clocks are an hour ahead on just this date.
fn ahead_on(date: Date) -> Zone {
  (level, ahead) = (Offset { seconds: 0, name: "" }, Offset { seconds: 3600, name: "" })
  Zone.from_changes(level, [(date.start_of_day(), ahead), (date.start_of_day() + 22h, level)])
}

test "an extra date between the steps of a run every few weeks adds itself, and nothing else" (
  seed: u64,
) {
  set_time_limit(120s)
  var rng = random.new(seed)
  for weeks in 2..=6 {
    first = days_after(day("2027-01-01"), rng.below(365))
    dates = List.filled_by(6 + rng.below(9), at => days_after(first, 7 * weeks * at))
    home = ahead_on(dates[1 + rng.below(dates.size - 2)])
    series = calls_at(12h, dates)
    [headline, moved] = rows_for(series, home) else panic("one call is moved")

    days_later = 7 * (1 + rng.below(weeks - 1)) + pick(edit rng, [0, 0, 0, -3, 1])
    extra = days_after(dates[rng.below(dates.size - 1)], days_later)
    named = zone.format("%a %-d %b %Y", extra.start_of_day())
    expect rows_for(series + calls_at(12h, [extra]), home)
      == [headline.replace(" at ", ", plus {named} at "), moved]
    for hour in [14, 20] {
      expect rows_for(series + calls_at(1h * hour, [extra]), home)
        == [headline, moved, "  Also {named}: {hour}:00–{hour + 1}:00"]
    }
  }
}

const steady = Zone.from_changes(Offset { seconds: 0, name: "" }, [])

fn usual_timing(series: [Occurrence]) -> manyplaces.Timing {
  manyplaces.summarize(series, [Place { name: "Here", zone: steady }])[0].usual
}

fn is_one_run(headline: Str) -> Bool {
  headline.count(" from ") == 1 and not headline.contains("plus")
}

fn is_unbroken(headline: Str) -> Bool { is_one_run(headline) and not headline.contains("but not") }

test "sessions at other times never cost an unbroken series its run" (seed: u64) {
  set_time_limit(120s)
  var rng = random.new(seed)
  for _ in 0..20 {
    series = regular_series(edit rng, pick(edit rng, [0, 10, 23]), [1, -1, 2, 7])
    all = series + sessions_beside(edit rng, series, [1, -3, 4, 7, 12])
    usual = usual_timing(series)
    if usual.dates.size < 3 or usual_timing(all) != usual { continue }
    if is_unbroken(rows_for(series, steady)[0]) { expect is_one_run(rows_for(all, steady)[0]) }
  }
}

fn hours_round_the_clock(call: Occurrence, usual: time.TimeOfDay) -> Int {
  later = (call.start.seconds() / 3600 - usual.hour).floor_mod(24)
  min(later, 24 - later)
}

test "sessions more than 6 hours away only add Also rows to an unbroken series" (seed: u64) {
  set_time_limit(120s)
  var rng = random.new(seed)
  for _ in 0..20 {
    var series = regular_series(edit rng, pick(edit rng, [0, 10, 23]), [1, -1, 2, 6, -6])
    if rng.below(4) == 0 { series.append(sessions_beside(edit rng, series, [0, 1, -2])) }

    usual = usual_timing(series)
    all = series + sessions_beside(edit rng, series, [7, -7, 9, 12])
    is_near = Set.of(series)
      == Set.of(all.filter(call => hours_round_the_clock(call, usual.slot.start.time) <= 6))
    if not is_near or usual_timing(all) != usual { continue }

    alone = rows_for(series, steady)
    if not is_unbroken(alone[0]) { continue }
    rows = rows_for(all, steady)
    expect rows.filter(row => alone.has(row) or not row.starts_with("  Also ")) == alone
  }
}
