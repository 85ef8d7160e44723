// Announces a weekly call at 10:00 in New York, in the weeks when America and Europe change their
// clocks, and then a launch in the hour that London has twice.

import manyplaces { Occurrence, Place, Wording, announce }
import time { Date }
import tzdata
import zone { Offset, Zone }

fn city(name: Str, zone_name: Str) -> Place {
  Place { name, zone: tzdata.load(zone_name) else panic("the tz database has this zone") }
}

fn weekly_call() -> Text {
  new_york = city("New York", "America/New_York")
  schedule = zone.parse_cron("0 10 * * tue")
  var start = Date { year: 2027, month: 3, day: 1 }.start_of_day(), calls = List<Occurrence>()
  for _ in 0..8 {
    start = schedule.next(new_york.zone, start) else panic("there's always another Tuesday")
    calls.push(Occurrence { start, end: start + 1h })
  }

  places = [
    new_york,
    city("Toronto", "America/Toronto"),
    city("London", "Europe/London"),
    city("Lisbon", "Europe/Lisbon"),
    city("Bengaluru", "Asia/Kolkata"),
    city("Tokyo", "Asia/Tokyo"),
  ]

  announce(calls, places, Wording { title: "Design review" })
}

fn launch() -> Text {
  // A place can be given by its own list of changes, with no database.
  clocks_go_back = Date { year: 2027, month: 10, day: 31 }.start_of_day() + 1h
  summer = Offset { seconds: 3600, name: "BST" }
  winter = Offset { seconds: 0, name: "GMT" }
  london = Place { name: "London", zone: Zone.from_changes(summer, [(clocks_go_back, winter)]) }

  announce(
    [Occurrence { start: clocks_go_back + 30m }],
    [london, city("Chicago", "America/Chicago")],
    Wording { title: "Launch", hours: :twelve, dates: :month_first, names: :full, zones: :hidden },
  )
}

fn main() {
  Console.print(weekly_call())
  Console.print("")
  Console.print(launch())
}
