// What a caller supplies, and the reasons for which it can be refused.

import time
import unicode
import zone { Zone }

// One time that the event takes place. If it has no end, only its start is announced.
pub data Occurrence { start: Moment, end: Moment? = none }

// A place, and the changes of its offset from UTC. Get the zone from `tzdata.load`, or list the
// changes yourself with `Zone.from_changes`.
pub data Place { name: Text, zone: Zone }

// Each number is a position in the caller's list of occurrences or of places, counting from 0.
pub type Problem =
  | no_occurrences
  | no_places
  | ends_before_start(Int)
  | fraction_of_second(Int)
  | out_of_range(Int)
  | bad_name(Int)
  | name_clash(Int)
  | bad_title

pub Problem is Shown {
  fn text(self) -> Text {
    match self {
      :no_occurrences => "there are no occurrences to announce"
      :no_places => "there are no places to announce to"
      :ends_before_start(at) => "occurrence {at} ends before it starts"
      :fraction_of_second(at) => "occurrence {at} doesn't start and end on whole seconds"
      :out_of_range(at) => "occurrence {at} is outside the years 2 to 9997"
      :bad_name(at) => "the name of place {at} is blank or has a control character"
      :name_clash(at) => "place {at} has the same name as a place whose clocks differ"
      :bad_title => "the title has a control character"
    }
  }
}

// The zone library only promises to notice a repeated time in the local years 1 to 9998. These are
// a year inside that, in UTC, so that no offset can lead out of it.
const earliest = time.Date { year: 2, month: 1, day: 1 }.start_of_day()
const too_late = time.Date { year: 9998, month: 1, day: 1 }.start_of_day()

pub spec fn is_in_range(moment: Moment) -> Bool { earliest <= moment < too_late }

pub spec fn is_announceable(moment: Moment) -> Bool {
  is_in_range(moment) and moment.micros() % 1_000_000 == 0
}

pub spec fn Occurrence.last_moment(self) -> Moment { @end else @start }

pub spec fn Occurrence.is_valid(self) -> Bool {
  is_announceable(@start) and if @end is some(end) { is_announceable(end) and @start <= end }
}

pub fn check_occurrences(occurrences: [Occurrence]) fails Problem {
  claim succeeds == (occurrences.size > 0 and every each in occurrences { each.is_valid() })

  if occurrences.is_empty() { fail :no_occurrences }
  for at, occurrence in occurrences {
    start = occurrence.start
    end = occurrence.end else start
    if end < start { fail :ends_before_start(at) }
    if start < earliest or end >= too_late { fail :out_of_range(at) }

    // An announcement goes down to seconds, so it would misstate anything finer.
    if not (is_whole_second(start) and is_whole_second(end)) { fail :fraction_of_second(at) }
  }
}

fn is_whole_second(moment: Moment) -> Bool { moment.micros() % 1_000_000 == 0 }

pub fn check_places(places: [Place]) fails Problem {
  claim succeeds == (places.size > 0 and every place in places { is_good_name(place.name) })

  if places.is_empty() { fail :no_places }
  for at, place in places {
    if not is_good_name(place.name) { fail :bad_name(at) }
  }
}

pub fn is_good_name(name: Str) -> Bool {
  claim result
    == (is_one_line(name)
      and any c in name.chars { not c.is_space() and not unicode.is_default_ignorable(c) })

  name.chars.any(c => not c.is_space() and not unicode.is_default_ignorable(c))
    and is_one_line(name)
}

// Two names are the same if they have the same key, which leaves out what a reader wouldn't notice.
pub fn name_key(name: Str) -> Text {
  var visible = ""
  for c in name.chars {
    // Tag characters are all that tells the flags of England, Scotland and Wales apart.
    if not unicode.is_default_ignorable(c) or c is '\u{e0020}'..='\u{e007f}' {
      visible.push_char(c)
    }
  }

  unicode.name_key(unicode.words(visible).join(" "))
}

pub fn check_title(title: Str) fails Problem {
  if not is_one_line(title) { fail :bad_title }
}

// A line break would look like another line of the announcement, and a mark that changes
// the direction of text could swap a start with an end.
pub fn is_one_line(text: Str) -> Bool {
  claim result == every c in text.chars { not c.is_unsafe_to_print() }

  not text.chars.any(c => c.is_unsafe_to_print())
}
