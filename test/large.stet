// Announces far more than any invitation would hold, to catch work that grows too fast.

import manyplaces { Occurrence, Place, announce, summarize }
import time { Date }
import tzdata

data Miscounted { place: Text }

fn announce_all(what: Str, occurrences: [Occurrence], places: [Place]) {
  began = Clock.monotonic()
  text = announce(occurrences, places)
  Console.print("{what}: {text.size} bytes in {Clock.monotonic() - began}")

  for line in summarize(occurrences, places) {
    stated = line.usual.dates.size + line.exceptions.sum(timing => timing.dates.size)
    if stated != occurrences.size { fail Miscounted { place: places[line.places[0]].name } }
  }
}

fn main() {
  places = tzdata.names()
    .map(name => Place { name, zone: tzdata.load(name) else panic("the database listed it") })
  origin = Date { year: 2027, month: 1, day: 1 }.start_of_day()

  daily = List.filled_by(3653, count => {
    start = origin + 24h * count + 1h
    Occurrence { start, end: start + 1h }
  })

  announce_all("ten years of daily calls in every zone", daily, places)

  // Hardly any two have the same times, so nearly all of them are exceptions.
  scattered = List.filled_by(100_000, count => {
    start = origin + 2_000_003s * count
    Occurrence { start, end: start + 1s * count }
  })

  announce_all("100,000 calls scattered over 6,000 years", scattered, places[..5])
}
