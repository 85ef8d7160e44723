// Settles all that an announcement says, and then has it worded. The proofs stop at the draft.

import ./input { Occurrence, Place }
import ./labels { Labeled }
import ./lines { Line }
import ./outlines { Outline }
import ./wording { Wording, ZoneStyle }

// All that's printed for one line.
pub data Entry { heading: List<Labeled>, outline: Outline }

pub fn draft(
  summary: [Line],
  occurrences: [Occurrence],
  places: [Place],
  style: ZoneStyle,
) -> List<Entry> {
  proved require every line in summary {
    line.is_exact(occurrences, places) and line.has_commonest_as_usual()
  }

  claim is_draft_of(result, summary, occurrences, places, style)

  zone_labels = labels.label_places(occurrences, places, style)
  entries = summary.map(line => Entry {
    heading: labels.share_labels(line.places, zone_labels),
    outline: outlines.outline(line),
  })

  prove every at, entry in entries {
    entry.outline.reproduces(lines.zones_at(summary[at].places, places), occurrences)
  } by {
    outlines.nothing_is_lost(
      entry.outline,
      summary[at],
      lines.zones_at(summary[at].places, places),
      occurrences,
    )
  }

  entries
}

pub fn write(entries: [Entry], places: [Place], wording: Wording) -> Text {
  var rows = List<Text>()
  if not wording.title.is_empty() { rows.push(wording.title) }
  for entry in entries {
    rows.push("{labels.heading(entry.heading, places)}: {wording.times(entry.outline)}")
  }

  rows.join("\n")
}

// The claims are written in terms of these definitions, which are never compiled.

// Whether each line has an entry that names just its places, each with its own zone's label, and
// tells them of every occurrence and of nothing else.
pub spec fn is_draft_of(
  entries: [Entry],
  summary: [Line],
  occurrences: [Occurrence],
  places: [Place],
  style: ZoneStyle,
) -> Bool {
  entries.size == summary.size and every number, line in summary {
    entry = entries[number]
    (every at in line.places {
      at < places.size and any part in entry.heading { part.places.has(at) }
    })
      and (every part in entry.heading {
        every at in part.places {
          line.places.has(at)
            and part.label.suits(
              labels.used_by(places[at].zone, occurrences),
              labels.used_by_all(places, occurrences),
              style,
            )
        }
      })
      and entry.outline.tells_exactly(line)
      and entry.outline.is_tidy()
      and entry.outline.reproduces(lines.zones_at(line.places, places), occurrences)
  }
}
