// Announces an event or a series to people in several time zones.

pub module

import ./clocks
import ./drafts
import ./input
import ./lines
import ./wording as words

pub type Occurrence = input.Occurrence
pub type Place = input.Place
pub type Problem = input.Problem

pub type Wording = words.Wording
pub type HourStyle = words.HourStyle
pub type DateStyle = words.DateStyle
pub type NameStyle = words.NameStyle
pub type ZoneStyle = words.ZoneStyle

pub type Line = lines.Line
pub type Timing = lines.Timing
pub type Slot = clocks.Slot
pub type End = clocks.End
pub type ClockTime = clocks.ClockTime

// Returns the announcement, which has no newline at its end. The occurrences may be in any order,
// and one that's given twice counts once.
pub fn announce(occurrences: [Occurrence], places: [Place], wording: Wording = Wording {}) -> Text
    fails Problem {
  // The text tells the lines of `summarize`, and drafts.stet claims what's said for each.
  claim if succeeds {
    result == drafts.tell_all(summarize(occurrences, places), occurrences, places, wording)
  }

  // A title is the only thing that it refuses and `summarize` doesn't.
  claim succeeds == (input.is_one_line(wording.title) and can_announce(occurrences, places))
  claim if fails problem {
    if problem is :bad_title {
      not input.is_one_line(wording.title)
    } else {
      is_true_of(problem, occurrences, places)
    }
  }

  input.check_title(wording.title)
  drafts.tell_all(summarize(occurrences, places), occurrences, places, wording)
}

// Returns an announcement's lines as data, for a caller that words or lays them out itself.
pub fn summarize(occurrences: [Occurrence], places: [Place]) -> List<Line> fails Problem {
  claim if succeeds {
    lines.is_grouped(result.map(line => line.places), occurrences, places)
  }

  claim if succeeds {
    every line in result { line.is_exact(occurrences, places) }
  }

  claim if succeeds {
    every line in result { line.has_commonest_as_usual() }
  }

  // Good input is never refused, and bad input always is.
  claim succeeds == can_announce(occurrences, places)

  // The reason that's given for a refusal is true.
  claim if fails problem { is_true_of(problem, occurrences, places) }

  input.check_occurrences(occurrences)
  input.check_places(places)
  summary = lines.arrange(occurrences, places)
  check_names_differ(summary, places)
  summary
}

// If one name were on two lines, its readers couldn't tell which to follow.
fn check_names_differ(summary: [Line], places: [Place]) fails Problem {
  proved require every line in summary {
    every at in line.places { at < places.size }
  }

  claim if succeeds {
    every number, line in summary {
      every at in line.places { not is_named_elsewhere(at, number, summary, places) }
    }
  }

  claim if fails problem {
    problem is :name_clash(at) and any number, line in summary {
      line.places.has(at) and is_named_elsewhere(at, number, summary, places)
    }
  }

  var line_of = Map<Text, Int>()
  for number, line in summary {
    for done, at in line.places {
      invariant every i in 0..number {
        every other in summary[i].places { line_of.get(input.name_key(places[other].name)) == i }
      }

      invariant every k in 0..done {
        line_of.get(input.name_key(places[line.places[k]].name)) == number
      }

      invariant every key, i in line_of {
        0 <= i <= number
          and any other in summary[i].places { input.name_key(places[other].name) == key }
      }

      if line_of.get_or_insert(input.name_key(places[at].name), number) != number {
        fail :name_clash(at)
      }
    }
  }
}

// The claims are written in terms of these definitions, which are never compiled.

spec fn have_same_name(a: Place, b: Place) -> Bool {
  input.name_key(a.name) == input.name_key(b.name)
}

// Whether some place has this one's name, and clocks that differ from its.
spec fn has_clash(place: Place, occurrences: [Occurrence], places: [Place]) -> Bool {
  any other in places {
    have_same_name(place, other) and not lines.agree(occurrences, place.zone, other.zone)
  }
}

spec fn can_announce(occurrences: [Occurrence], places: [Place]) -> Bool {
  occurrences.size > 0
    and (every each in occurrences { each.is_valid() })
    and places.size > 0
    and every place in places {
      input.is_good_name(place.name) and not has_clash(place, occurrences, places)
    }
}

spec fn is_true_of(problem: Problem, occurrences: [Occurrence], places: [Place]) -> Bool {
  match problem {
    :no_occurrences => occurrences.size == 0
    :no_places => places.size == 0
    :ends_before_start(at) => occurrences.get(at) is some(each) and each.last_moment() < each.start
    :fraction_of_second(at) => occurrences.get(at) is some(each)
      and (each.start.micros() % 1_000_000 != 0 or each.last_moment().micros() % 1_000_000 != 0)
    :out_of_range(at) => occurrences.get(at) is some(each)
      and not (input.is_in_range(each.start) and input.is_in_range(each.last_moment()))
    :bad_name(at) => places.get(at) is some(place) and not input.is_good_name(place.name)
    :name_clash(at) => places.get(at) is some(place) and has_clash(place, occurrences, places)
    :bad_title => false
  }
}

spec fn is_named_elsewhere(at: Int, number: Int, summary: [Line], places: [Place]) -> Bool {
  any i, line in summary {
    i != number and any other in line.places {
      places.get(at) is some(a) and places.get(other) is some(b) and have_same_name(a, b)
    }
  }
}
