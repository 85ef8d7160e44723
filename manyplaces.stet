// Announces an event or a series to people in several time zones.

pub module

import unicode
import ./clocks
import ./input
import ./labels
import ./lines
import ./wording as words

pub type Occurrence = input.Occurrence
pub type Place = input.Place
pub type Problem = input.Problem

pub type Wording = words.Wording
pub type HourStyle = words.HourStyle
pub type DateStyle = words.DateStyle
pub type NameStyle = words.NameStyle
pub type ZoneStyle = words.ZoneStyle

pub type Line = lines.Line
pub type Timing = lines.Timing
pub type Slot = clocks.Slot
pub type End = clocks.End
pub type ClockTime = clocks.ClockTime

// Returns the announcement, which has no newline at its end. The occurrences may be in any order,
// and one that's given twice counts once.
pub fn announce(occurrences: [Occurrence], places: [Place], wording: Wording = Wording {}) -> Text
    fails Problem {
  input.check_title(wording.title)
  summary = summarize(occurrences, places)
  zone_labels = labels.label_places(occurrences, places, wording.zones)

  var rows = List<Text>()
  if not wording.title.is_empty() { rows.push(wording.title) }
  for line in summary {
    rows.push("{labels.heading(line.places, places, zone_labels)}: {wording.times(line)}")
  }

  rows.join("\n")
}

// Returns an announcement's lines as data, for a caller that words or lays them out itself.
pub fn summarize(occurrences: [Occurrence], places: [Place]) -> List<Line> fails Problem {
  claim if succeeds {
    lines.is_grouped(result.map(line => line.places), occurrences, places)
  }

  claim if succeeds {
    every line in result { line.is_exact(occurrences, places) }
  }

  claim if succeeds {
    every line in result { line.has_commonest_as_usual() }
  }

  // Good input is never refused, unless two places have one name.
  claim if occurrences.size > 0
      and (every each in occurrences { each.is_valid() })
      and places.size > 0
      and every place in places { input.is_good_name(place.name) } {
    succeeds or fails Problem.name_clash(_)
  }

  input.check_occurrences(occurrences)
  input.check_places(places)
  summary = lines.arrange(occurrences, places)
  check_names_differ(summary, places)
  summary
}

// If one name were on two lines, its readers couldn't tell which to follow.
fn check_names_differ(summary: [Line], places: [Place]) fails Problem {
  var line_of = Map<Text, Int>()
  for number, line in summary {
    for at in line.places {
      if line_of.get_or_insert(unicode.name_key(places[at].name), number) != number {
        fail :name_clash(at)
      }
    }
  }
}
