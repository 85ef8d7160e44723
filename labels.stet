// Names a line's places and their zones, as in "Paris and Rome (CET); Kolkata (IST, UTC+5:30)".

import unicode
import zone { OffsetSeconds }
import ./input { Occurrence, Place }
import ./wording { ZoneStyle, join_with_and, signed_offset }

// An abbreviation, and the offset that a zone uses it for.
pub data Meaning { abbreviation: Text, offset: OffsetSeconds }

// The only abbreviations that may be shown without an offset. It's safe to leave one out. Many
// familiar ones have to be: CST is in China and Cuba too, PST and PDT in the Philippines, MST in
// Malaysia, BST in Bangladesh, and IST in India, Ireland and Israel.
const well_known_minutes = Map<Text, Int>.of_pairs([
  ("HST", -600),
  ("AKST", -540),
  ("AKDT", -480),
  ("MDT", -360),
  ("EST", -300),
  ("EDT", -240),
  ("UTC", 0),
  ("GMT", 0),
  ("WET", 0),
  ("WEST", 60),
  ("CET", 60),
  ("WAT", 60),
  ("CEST", 120),
  ("EET", 120),
  ("CAT", 120),
  ("SAST", 120),
  ("EEST", 180),
  ("EAT", 180),
  ("PKT", 300),
  ("WIB", 420),
  ("WITA", 480),
  ("HKT", 480),
  ("AWST", 480),
  ("WIT", 540),
  ("JST", 540),
  ("AEST", 600),
  ("ACDT", 630),
  ("AEDT", 660),
  ("NZST", 720),
  ("NZDT", 780),
])

// Returns each place's label, which is empty if zones are hidden.
pub fn label_places(occurrences: [Occurrence], places: [Place], style: ZoneStyle) -> List<Text> {
  moments = occurrences.flat_map(each => [each.start, each.end else each.start]).sorted()
  by_place = places.map(place => meanings_at(moments, place))
  in_use = Set.of(by_place.flat_map(meanings => meanings)).keys()
  by_place.map(meanings => match style {
    :abbreviations => abbreviations_label(meanings, in_use)
    :offsets => offsets_label(meanings)
    :hidden => ""
  })
}

fn meanings_at(moments: [Moment], place: Place) -> List<Meaning> {
  var meanings = Set<Meaning>()
  for moment in moments {
    offset = place.zone.offset_at(moment)
    meanings.add(Meaning { abbreviation: offset.name, offset: offset.seconds })
  }

  meanings.keys()
}

// If one abbreviation needs its offset then they all get one, so that they pair up in order.
fn abbreviations_label(meanings: [Meaning], in_use: [Meaning]) -> Text {
  // The tz database has names such as "-03" for zones that have no abbreviation.
  if not meanings.all(each => is_word(each.abbreviation)) { return offsets_label(meanings) }

  abbreviations = meanings.map(each => each.abbreviation).join("/")
  if meanings.all(each => is_unambiguous(each, in_use)) { return abbreviations }
  "{abbreviations}, {offset_list(meanings.map(each => each.offset))}"
}

fn is_unambiguous(meaning: Meaning, in_use: [Meaning]) -> Bool {
  minutes = well_known_minutes.get(meaning.abbreviation) else return false
  meaning.offset == minutes * 60
    and in_use.all(other => other.abbreviation != meaning.abbreviation or other == meaning)
}

fn is_word(text: Str) -> Bool {
  not text.is_empty() and text.chars.all(c => unicode.is_letter(c))
}

fn offsets_label(meanings: [Meaning]) -> Text {
  offset_list(Set.of(meanings.map(each => each.offset)).keys())
}

fn offset_list(offsets: [OffsetSeconds]) -> Text {
  "UTC{offsets.map(offset => signed_offset(offset)).join("/")}"
}

// Names the places at these positions. Those with the same label share it.
pub fn heading(positions: [Size], places: [Place], labels: [Text]) -> Text {
  by_label = positions.group_by(at => labels[at])
  by_label
    .map((label, group) => {
      names = name_list(group.map(at => places[at].name))
      if label.is_empty() { names } else { "{names} ({label})" }
    })
    .join("; ")
}

// A name that was given twice is listed once.
fn name_list(given: [Text]) -> Text {
  var seen = Set<Text>(), names = List<Text>()
  for name in given {
    if seen.add(unicode.name_key(name)) { names.push(unicode.trim(name)) }
  }

  // Commas couldn't set "Portland, Oregon" apart from the next name.
  if names.any(name => name.has(',')) { names.join(" / ") } else { join_with_and(names) }
}
