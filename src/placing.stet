// Works out where a new version has each of a passage's places, and which new ones it brings.
import ./copies { NewPlace }
import ./passage { Passage, Source, source_of }
import ./rivals { Rival }
import ./search { Document }
import ./span { Span }

// `known` has the words of each place that the version has, by the place's position.
pub data Layout { known: Map<Size, Span>, new: List<NewPlace> }

pub fn lay_out(followed: Passage, bill: Str, sources: [Source], later: Document) -> Layout {
  claim result.new.size <= 5

  highlight = source_of(sources, followed.original(bill))
  all = rivals_in(followed, bill, sources)
  spans = widened(all, rivals.share_out(all, highlight, later), highlight, later)
  var known = Map<Size, Span>()
  for at, rival in all { known[rival.index] = spans[at] else continue }
  if followed.first_place_in(bill) is not none { return Layout { known, new: [] } }
  wordings =
    followed.wordings(bill).map(it => source_of(sources, it)).filter(it => it.has_wording())
  found = copies.best(copies.matches(wordings, highlight, later, []), highlight, later)
  Layout { known, new: copies.as_places(found, wordings, highlight, later, []) }
}

fn rivals_in(followed: Passage, bill: Str, sources: [Source]) -> List<Rival> {
  var all = List<Rival>()
  for index, place in followed.places {
    if place.bill == bill {
      all.push(Rival { index, place, source: source_of(sources, place.last_seen) })
    }
  }

  all
}

// Gives each place's match all that it has gained, short of the other places.
fn widened(
  all: [Rival],
  take spans: List<Span?>,
  highlight: Source,
  later: Document,
) -> List<Span?> {
  for at, Rival { place, source, .. } in all {
    to = spans[at].take() else continue
    original = if place.is_as_highlighted { none } else { some(highlight) }
    spans[at] = source.counterpart(later, to, original, previous: source)
      .part_at(to, spans.filter_map(it => it))
  }

  spans
}
