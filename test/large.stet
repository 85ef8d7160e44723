// Announces far more than any invitation would hold, to catch work that grows too fast.

import manyplaces { Occurrence, Place, Wording, announce, summarize }
import random
import time { Date }
import tzdata

data Miscounted { place: Text }

fn announce_all(what: Str, occurrences: [Occurrence], places: [Place]) {
  began = Clock.monotonic()
  text = announce(occurrences, places)
  Console.print("{what}: {text.size} bytes in {Clock.monotonic() - began}")

  resumed = Clock.monotonic()
  shorter = announce(occurrences, places, Wording { current_year: 2027 })
  Console.print("  with the current year: {shorter.size} bytes in {Clock.monotonic() - resumed}")

  for line in summarize(occurrences, places) {
    stated = line.usual.dates.size + line.exceptions.sum(timing => timing.dates.size)
    if stated != occurrences.size { fail Miscounted { place: places[line.places[0]].name } }
  }
}

fn main() {
  places = tzdata.names()
    .map(name => Place { name, zone: tzdata.load(name) else panic("the database listed it") })
  origin = Date { year: 2027, month: 1, day: 1 }.start_of_day()

  daily = List.filled_by(3653, count => {
    start = origin + 24h * count + 1h
    Occurrence { start, end: start + 1h }
  })

  announce_all("ten years of daily calls in every zone", daily, places)

  thirty_years = List.filled_by(10_958, count => Occurrence { start: origin + 24h * count + 1h })
  announce_all("thirty years of daily calls in every zone", thirty_years, places)

  monthly = List.filled_by(90_000, count => {
    date = Date { year: 2027 + count / 12, month: count % 12 + 1, day: 15 }
    Occurrence { start: date.start_of_day() + 14h }
  })

  announce_all("7,500 years of monthly calls", monthly, places[..5])

  // These have one time and no rhythm, so no monthly pattern can be ruled out early.
  var rng = random.new(1), irregular = List<Occurrence>(), next = origin
  for _ in 0..100_000 {
    next += 24h * (1 + rng.below(9))
    irregular.push(Occurrence { start: next })
  }

  announce_all("100,000 calls on irregular days", irregular, places[..5])

  // The evenings hide the mornings' run, so it has to be searched for.
  two_series = List.filled_by(100_000, count => {
    days = if count % 2 == 0 { 14 * (count / 2) } else { 21 * (count / 2) + 7 }
    Occurrence { start: origin + 24h * days + 4h * (count % 2) }
  })

  announce_all("100,000 calls in two series on one weekday", two_series, places[..5])

  // Two weekdays have the usual time, and each set of weekdays that has both gives a long run.
  var crowded = List.filled_by(100_000, count => {
    Occurrence { start: origin + 24h * count + 1m * max(count % 7, 1) }
  })

  crowded.push(Occurrence { start: origin + 24h * 100_001 + 1h })
  announce_all("100,000 days in a row at six times", crowded, places[..5])

  // Hardly any two have the same times, so nearly all of them are exceptions.
  scattered = List.filled_by(100_000, count => {
    start = origin + 2_000_003s * count
    Occurrence { start, end: start + 1s * count }
  })

  announce_all("100,000 calls scattered over 6,000 years", scattered, places[..5])
}
