// Names a line's places and their zones, as in "Paris and Rome (CET); Kolkata (IST, UTC+5:30)".

import unicode
import zone { OffsetSeconds, Zone }
import ./input { Occurrence, Place }
import ./wording { ZoneStyle, join_with_and, signed_offset }

// An abbreviation, and the offset that a zone uses it for.
pub data Meaning { abbreviation: Text, offset: OffsetSeconds }

// What's said of a place's zone. Either list may be empty, and if neither is, they pair up in
// order.
pub data Label { abbreviations: List<Text> = [], offsets: List<OffsetSeconds> = [] }

// The positions of some places on a line that have the same label.
pub data Labeled { places: List<Size>, label: Label }

// The only abbreviations that may be shown without an offset. It's safe to leave one out. Many
// familiar ones have to be: EST and EDT are in Australia too, CST in China and Cuba, PST and PDT in
// the Philippines, MST in Malaysia, BST in Bangladesh, and IST in India, Ireland and Israel. An
// event can be in any year, so one that used to have another meaning is left out as well. Some
// software still reads CAT and WAT as UTC-10 and UTC-1.
const well_known_minutes = Map<Text, Int>.of_pairs([
  ("AKST", -540),
  ("AKDT", -480),
  ("MDT", -360),
  ("UTC", 0),
  ("GMT", 0),
  ("CET", 60),
  ("CEST", 120),
  ("EET", 120),
  ("EEST", 180),
  ("EAT", 180),
  ("PKT", 300),
  ("WIB", 420),
  ("WITA", 480),
  ("HKT", 480),
  ("AWST", 480),
  ("JST", 540),
  ("AEST", 600),
  ("ACDT", 630),
  ("AEDT", 660),
  ("NZDT", 780),
])

// Returns each place's label, which is empty if zones are hidden.
pub fn label_places(occurrences: [Occurrence], places: [Place], style: ZoneStyle) -> List<Label> {
  claim all_suit(result, occurrences, places, style)

  moments = moments_of(occurrences)
  by_place = places.map(place => meanings_at(moments, place.zone))
  prove every at, meanings in by_place {
    have_same_items(meanings, used_by(places[at].zone, occurrences))
  }

  in_use = Set.of(by_place.flat_map(meanings => meanings)).keys()
  prove have_same_items(in_use, used_by_all(places, occurrences))
  labels = by_place.map(meanings => label_for(meanings, in_use, style))
  prove every at, label in labels {
    label.suits(used_by(places[at].zone, occurrences), used_by_all(places, occurrences), style)
  } by {
    only_items_matter(
      label,
      by_place[at],
      used_by(places[at].zone, occurrences),
      in_use,
      used_by_all(places, occurrences),
      style,
    )
  }

  labels
}

fn label_for(meanings: [Meaning], in_use: [Meaning], style: ZoneStyle) -> Label {
  claim result.suits(meanings, in_use, style)

  match style {
    :abbreviations => abbreviations_label(meanings, in_use)
    :offsets => offsets_label(meanings)
    :hidden => Label {}
  }
}

fn moments_of(occurrences: [Occurrence]) -> List<Moment> {
  claim every each in occurrences { result.has(each.start) and result.has(each.last_moment()) }
  claim every moment in result {
    any each in occurrences { moment == each.start or moment == each.last_moment() }
  }

  occurrences.flat_map(each => [each.start, each.end else each.start]).sorted()
}

fn meanings_at(moments: [Moment], zone: Zone) -> List<Meaning> {
  claim every moment in moments { result.has(meaning_at(moment, zone)) }
  claim every meaning in result {
    any moment in moments { meaning == meaning_at(moment, zone) }
  }

  var meanings = Set<Meaning>()
  for moment in moments {
    offset = zone.offset_at(moment)
    meanings.add(Meaning { abbreviation: offset.name, offset: offset.seconds })
  }

  meanings.keys()
}

// If one abbreviation needs its offset then they all get one, so that they pair up in order.
fn abbreviations_label(meanings: [Meaning], in_use: [Meaning]) -> Label {
  // The tz database has names such as "-03" for zones that have no abbreviation.
  if not meanings.all(each => is_word(each.abbreviation)) { return offsets_label(meanings) }

  abbreviations = meanings.map(each => each.abbreviation)
  if meanings.all(each => is_unambiguous(each, in_use)) { return Label { abbreviations } }
  Label { abbreviations, offsets: meanings.map(each => each.offset) }
}

fn is_unambiguous(meaning: Meaning, in_use: [Meaning]) -> Bool {
  minutes = well_known_minutes.get(meaning.abbreviation) else return false
  meaning.offset == minutes * 60
    and in_use.all(other => other.abbreviation != meaning.abbreviation or other == meaning)
}

fn is_word(text: Str) -> Bool {
  not text.is_empty() and text.chars.all(c => unicode.is_letter(c))
}

fn offsets_label(meanings: [Meaning]) -> Label {
  Label { offsets: Set.of(meanings.map(each => each.offset)).keys() }
}

// Groups the places at these positions by their labels.
pub fn share_labels(positions: [Size], labels: [Label]) -> List<Labeled> {
  proved require every at in positions { at < labels.size }

  claim every at in positions {
    any part in result { part.places.has(at) }
  }

  claim every part in result {
    every at in part.places { positions.has(at) and part.label == labels[at] }
  }

  positions.group_by(at => labels[at]).map((label, places) => Labeled { places, label })
}

pub fn heading(parts: [Labeled], places: [Place]) -> Text {
  parts
    .map(part => "{name_list(part.places.map(at => places[at].name))}{part.label.mark()}")
    .join("; ")
}

// Returns what follows the names, such as " (GMT/BST, UTC+0/+1)".
fn Label.mark(self) -> Text {
  var parts = List<Text>()
  if not @abbreviations.is_empty() { parts.push(@abbreviations.join("/")) }
  if not @offsets.is_empty() {
    parts.push("UTC{@offsets.map(offset => signed_offset(offset)).join("/")}")
  }

  if parts.is_empty() { "" } else { " ({parts.join(", ")})" }
}

// A name that was given twice is listed once.
fn name_list(given: [Text]) -> Text {
  var seen = Set<Text>(), names = List<Text>()
  for name in given {
    if seen.add(input.name_key(name)) { names.push(unicode.trim(name)) }
  }

  // Commas couldn't set "Portland, Oregon" apart from the next name.
  if names.any(name => name.has(',')) { names.join(" / ") } else { join_with_and(names) }
}

// The claims are written in terms of these definitions, which are never compiled.

pub spec fn meaning_at(moment: Moment, zone: Zone) -> Meaning {
  Meaning { abbreviation: zone.offset_at(moment).name, offset: zone.offset_at(moment).seconds }
}

// The zone's abbreviation and offset at the start and the end of each occurrence.
pub spec fn used_by(zone: Zone, occurrences: [Occurrence]) -> [Meaning] {
  occurrences.map(each => meaning_at(each.start, zone))
    + occurrences.map(each => meaning_at(each.last_moment(), zone))
}

pub spec fn used_by_all(places: [Place], occurrences: [Occurrence]) -> [Meaning] {
  places.flat_map(place => used_by(place.zone, occurrences))
}

// Whether it's the well-known meaning of its abbreviation, and no other is in use.
pub spec fn is_only_meaning(meaning: Meaning, in_use: [Meaning]) -> Bool {
  well_known_minutes.get(meaning.abbreviation) is some(minutes)
    and meaning.offset == 60 * minutes
    and every other in in_use {
      if other.abbreviation == meaning.abbreviation { other.offset == meaning.offset }
    }
}

// Whether the abbreviation and the offset at this position are the meaning's, or are left out.
pub spec fn Label.gives(self, at: Int, meaning: Meaning) -> Bool {
  (@abbreviations.size == 0 or @abbreviations.get(at) == meaning.abbreviation)
    and (@offsets.size == 0 or @offsets.get(at) == meaning.offset)
}

// Whether the label gives each of these meanings, and nothing else.
pub spec fn Label.describes(self, used: [Meaning]) -> Bool {
  size = max(@abbreviations.size, @offsets.size)
  (every meaning in used {
    any at in 0..size { @gives(at, meaning) }
  })
    and every at in 0..size {
      any meaning in used { @gives(at, meaning) }
    }
}

// Whether the label is true of a zone, has its abbreviations if they're wanted and are words, and
// leaves out their offsets just when none of them could mean anything else.
pub spec fn Label.suits(self, used: [Meaning], in_use: [Meaning], style: ZoneStyle) -> Bool {
  if style is :hidden { return @abbreviations.size == 0 and @offsets.size == 0 }
  @describes(used)
    and if style is :abbreviations and every each in used { is_word(each.abbreviation) } {
      @abbreviations.size >= @offsets.size
        and (@offsets.size == 0) == every each in used { is_only_meaning(each, in_use) }
    } else {
      @abbreviations.size == 0
    }
}

pub spec fn all_suit(
  labels: [Label],
  occurrences: [Occurrence],
  places: [Place],
  style: ZoneStyle,
) -> Bool {
  labels.size == places.size and every at, label in labels {
    label.suits(used_by(places[at].zone, occurrences), used_by_all(places, occurrences), style)
  }
}

spec fn have_same_items(a: [Meaning], b: [Meaning]) -> Bool {
  (every each in a { b.has(each) }) and every each in b { a.has(each) }
}

proof fn only_items_matter(
  label: Label,
  a: [Meaning],
  b: [Meaning],
  all_a: [Meaning],
  all_b: [Meaning],
  style: ZoneStyle,
) {
  require have_same_items(a, b) and have_same_items(all_a, all_b)
  require label.suits(a, all_a, style)
  claim label.suits(b, all_b, style)
}
