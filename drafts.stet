// Settles all that a line says, and then has it worded. The proofs stop at the draft.

import ./input { Occurrence, Place }
import ./labels { Label, Labeled }
import ./lines { Line }
import ./outlines { Outline }
import ./wording { Wording, ZoneStyle }

// All that's printed for one line.
data Draft { heading: List<Labeled>, outline: Outline }

// Lines are drafted one at a time, since a draft can be far larger than its text.
pub fn tell_all(
  summary: [Line],
  occurrences: [Occurrence],
  places: [Place],
  wording: Wording,
) -> Text {
  proved require every line in summary {
    line.is_exact(occurrences, places) and line.has_commonest_as_usual()
  }

  claim result == wording.page(
    summary.map(
      line => tell(
        line,
        labels.label_places(occurrences, places, wording.zones),
        occurrences,
        places,
        wording,
      )
    )
  )

  zone_labels = labels.label_places(occurrences, places, wording.zones)
  wording.page(summary.map(line => tell(line, zone_labels, occurrences, places, wording)))
}

fn tell(
  line: Line,
  zone_labels: [Label],
  occurrences: [Occurrence],
  places: [Place],
  wording: Wording,
) -> Text {
  proved require line.is_exact(occurrences, places) and line.has_commonest_as_usual()
  proved require labels.all_suit(zone_labels, occurrences, places, wording.zones)

  // The text is the wording of a true draft. Putting it into words is only tested.
  claim result == draft(line, zone_labels).text(places, wording)
  claim draft(line, zone_labels).is_true_to(line, occurrences, places, wording.zones)

  drafted = draft(line, zone_labels)
  proof outlines.nothing_is_lost(
    drafted.outline,
    line,
    lines.zones_at(line.places, places),
    occurrences,
  )
  drafted.text(places, wording)
}

fn draft(line: Line, zone_labels: [Label]) -> Draft {
  proved require line.has_commonest_as_usual() and every at in line.places { at < zone_labels.size }

  Draft { heading: labels.share_labels(line.places, zone_labels), outline: outlines.outline(line) }
}

fn Draft.text(self, places: [Place], wording: Wording) -> Text {
  "{labels.heading(@heading, places)}: {wording.times(@outline)}"
}

// The claims are written in terms of these definitions, which are never compiled.

// Whether it names just the line's places, each with its own zone's label, and tells them of every
// occurrence and of nothing else.
spec fn Draft.is_true_to(
  self,
  line: Line,
  occurrences: [Occurrence],
  places: [Place],
  style: ZoneStyle,
) -> Bool {
  in_use = labels.used_by_all(places, occurrences)
  (every at in line.places {
    at < places.size and any part in @heading { part.places.has(at) }
  })
    and (every part in @heading {
      every at in part.places {
        line.places.has(at)
          and part.label.suits(labels.used_by(places[at].zone, occurrences), in_use, style)
      }
    })
    and @outline.tells_exactly(line)
    and @outline.is_tidy()
    and @outline.moves_least(line)
    and @outline.reproduces(lines.zones_at(line.places, places), occurrences)
}
