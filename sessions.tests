// Whole announcements of a series that has other sessions beside it.

import ./manyplaces { Occurrence, announce }
import ./samples { calls, calls_on, city }

const new_york = "America/New_York"
const tokyo = "Asia/Tokyo"

fn told(series: [Occurrence], zone_names: [Str] = [tokyo]) -> Text {
  announce(series, zone_names.map(name => city(name)))
}

// Returns calls that are some days apart, from a month and day of 2027.
fn every_few(
  days: Size,
  count: Size,
  from: Str,
  at: Str,
  zone_name: Str = tokyo,
) -> List<Occurrence> {
  daily = calls(days * count, "{at[3..]} {at[..2]} * * *", zone_name, "2027-{from}")
  List.filled_by(count, step => daily[days * step])
}

test "a fortnightly run goes on past an extra session, and keeps the call that a clock change moved" {
  series = every_few(14, 8, "03-02", "10:00", new_york) + calls_on("03-23", "14:00", new_york)
  expect told(series, [new_york, "Europe/London"]) == """
    New York (EST/EDT, UTC-5/-4): every other Tuesday from 2 Mar to 8 Jun 2027 at 10:00–11:00
      Also Tue 23 Mar 2027: 14:00–15:00
    London (GMT/BST, UTC+0/+1): every other Tuesday from 2 Mar to 8 Jun 2027 at 15:00–16:00
      Except Tue 16 Mar 2027: 14:00–15:00, starting 1 hour earlier than usual
      Also Tue 23 Mar 2027: 18:00–19:00
    """
}

test "a fortnightly run goes on past an extra date at the usual time" {
  expect told(every_few(14, 13, "01-05", "10:00") + calls_on("03-09", "10:00", tokyo))
    == "Tokyo (JST): every other Tuesday from 5 Jan to 22 Jun 2027, plus Tue 9 Mar 2027 at 10:00–11:00"
}
