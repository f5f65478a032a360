// Works out where a new version has each of a passage's places, and which new ones it brings.
import ./arrivals { Holdings }
import ./copies { NewPlace }
import ./passage { Passage, Source, source_of }
import ./rivals { Rival }
import ./search { Document }
import ./span { Span }

// `known` has the words of each place that the version has, by the place's position.
pub data Layout { known: Map<Size, Span>, new: List<NewPlace> }

// `previous` is the bill's last version, if the bill has ever had a place.
pub fn lay_out(
  followed: Passage,
  bill: Str,
  sources: [Source],
  previous: Frozen<Document>?,
  later: Document,
) -> Layout {
  claim result.new.size <= 5

  highlight = source_of(sources, followed.original(bill))
  if not highlight.has_wording() { return Layout { known: Map(), new: [] } }
  all = previous.map(it => rivals_in(followed, bill, sources, it)) else []
  spans = widened(all, rivals.share_out(all, highlight, later), highlight, later)
  now = holdings(all, spans, later)
  wordings =
    followed.wordings(bill).map(it => source_of(sources, it)).filter(it => it.has_wording())
  var found = copies.matches(wordings, highlight, later, now.followed)
  if previous is some(earlier) {
    was = holdings(all, all.map(it => it.last_held()), earlier.value)
    found = arrivals.brought_in(found, wordings, highlight, was, now)
  }

  found = copies.without_parts(copies.best(found, highlight, later), wordings, highlight, later)
  new = copies.as_places(found, wordings, highlight, later, now.followed)

  // A rejected place gives way to a new one, and may have gone elsewhere.
  var known = Map<Size, Span>(), taken = now.followed + new.map(it => it.at)
  for at, rival in all {
    var to = spans[at] else continue
    if rival.place.is_rejected {
      if taken.any(it => it.overlaps(to)) {
        to = rival.successor(highlight, later, taken) else continue
      }

      taken.push(to)
    }

    known[rival.index] = to
  }

  Layout { known, new }
}

fn holdings(all: [Rival], spans: [Span?], text: Document) -> Holdings {
  var followed = List<Span>(), rejected = List<Span>()
  for at, rival in all {
    edit kind = if rival.place.is_rejected { rejected } else { followed }
    kind.push(spans[at] else continue)
  }

  Holdings { text, followed, rejected }
}

fn rivals_in(
  followed: Passage,
  bill: Str,
  sources: [Source],
  previous: Frozen<Document>,
) -> List<Rival> {
  var all = List<Rival>()
  for index, place in followed.places {
    if place.is_traced_in(bill) {
      all.push(Rival { index, place, source: source_of(sources, place.last_seen), previous })
    }
  }

  were_followed = all.filter(it => not it.place.is_rejected).filter_map(it => it.last_held())
  all.map(it => Rival { ..it, were_followed })
}

// Gives each followed place's match all that it has gained, short of the other places.
fn widened(
  all: [Rival],
  take spans: List<Span?>,
  highlight: Source,
  later: Document,
) -> List<Span?> {
  for at, Rival { place, source, .. } in all {
    if place.is_rejected { continue }
    to = spans[at].take() else continue
    original = if place.is_as_highlighted { none } else { some(highlight) }
    spans[at] = source.counterpart(later, to, original, previous: source)
      .part_at(to, spans.filter_map(it => it))
  }

  spans
}
