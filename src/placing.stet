// Works out where a new version has each of a passage's places, and which new ones it brings.
import ./arrivals
import ./copies { NewPlace }
import ./passage { Passage, Source, source_of }
import ./rivals { Rival }
import ./search { Document }
import ./span { Span }

// `known` has the words of each place that the version has, by the place's position.
pub data Layout { known: Map<Size, Span>, new: List<NewPlace> }

// `previous` is the bill's last version, if the bill has ever had a place.
pub fn lay_out(
  followed: Passage,
  bill: Str,
  sources: [Source],
  previous: Frozen<Document>?,
  later: Document,
) -> Layout {
  claim result.new.size <= 5

  highlight = source_of(sources, followed.original(bill))
  if not highlight.has_wording() { return Layout { known: Map(), new: [] } }
  all = rivals_in(followed, bill, sources)
  spans = widened(all, rivals.share_out(all, highlight, later), highlight, later)
  var known = Map<Size, Span>()
  for at, rival in all { known[rival.index] = spans[at] else continue }

  wordings =
    followed.wordings(bill).map(it => source_of(sources, it)).filter(it => it.has_wording())
  taken = known.values()
  var found = copies.matches(wordings, highlight, later, taken)
  if previous is some(earlier) and not found.is_empty() {
    were_taken = all.filter(it => not it.place.is_dropped).map(it => it.source.positions())
    had = copies.matches(wordings, highlight, earlier.value, were_taken)
    found = arrivals.brought_in(
      arrivals.look_alikes(highlight, earlier.value, had, were_taken),
      arrivals.look_alikes(highlight, later, found, taken),
    )
  }

  found = copies.best(found, highlight, later)
  Layout { known, new: copies.as_places(found, wordings, highlight, later, taken) }
}

fn rivals_in(followed: Passage, bill: Str, sources: [Source]) -> List<Rival> {
  var all = List<Rival>()
  for index, place in followed.places {
    if place.bill == bill {
      all.push(Rival { index, place, source: source_of(sources, place.last_seen) })
    }
  }

  all
}

// Gives each place's match all that it has gained, short of the other places.
fn widened(
  all: [Rival],
  take spans: List<Span?>,
  highlight: Source,
  later: Document,
) -> List<Span?> {
  for at, Rival { place, source, .. } in all {
    to = spans[at].take() else continue
    original = if place.is_as_highlighted { none } else { some(highlight) }
    spans[at] = source.counterpart(later, to, original, previous: source)
      .part_at(to, spans.filter_map(it => it))
  }

  spans
}
