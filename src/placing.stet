// Works out where a new version has each of a passage's places, and which new ones it brings.
import ./copies { NewPlace }
import ./passage { Passage, Place, Source, source_of }
import ./search { Document, Presence }
import ./span { Span }
import ./tracing

// `known` has the words of each place that the version has, by the place's position.
pub data Layout { known: Map<Size, Span>, new: List<NewPlace> }

pub fn lay_out(followed: Passage, bill: Str, sources: [Source], later: Document) -> Layout {
  claim result.new.size <= 5

  highlight = source_of(sources, followed.original(bill))
  var known = Map<Size, Span>()
  for index, place in followed.places {
    if place.bill != bill { continue }
    known[index] =
      trace_place(place, source_of(sources, place.last_seen), highlight, later) else continue
  }

  if followed.first_place_in(bill) is not none { return Layout { known, new: [] } }
  wordings =
    followed.wordings(bill).map(it => source_of(sources, it)).filter(it => it.has_wording())
  found = copies.best(copies.matches(wordings, highlight, later, []), highlight, later)
  Layout { known, new: copies.as_places(found, wordings, highlight, later, []) }
}

fn trace_place(place: Place, source: Source, highlight: Source, later: Document) -> Span? {
  if not source.has_wording() or not highlight.has_wording() { return none }
  (earlier, at) = (source.document, source.positions())
  presence: Presence = if place.is_dropped { :absent } else { :present }
  var to = tracing.find_successor(earlier.value, at, later, presence)
  if place.is_as_highlighted {
    return source.counterpart(later, try to, none, previous: source)
  }

  if to is none {
    to = tracing.find_remnant(earlier.value, at, later, highlight.words(), presence)
  }

  source.counterpart(later, try to, highlight, previous: source)
}
