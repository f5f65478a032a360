// Shares out a new version's text among a passage's places in that bill. Each is traced on its own,
// and then any text that was found goes to the place whose last wording is closest to it.
import ./edges
import ./fidelity { Fidelity }
import ./passage { Place, Source }
import ./scraps
import ./search { Document, Presence }
import ./span { Span }
import ./tracing
import ./wording { Word }

// `index` is the place's position in its passage, and `source` is where it was last seen.
pub data Rival { index: Size, place: Place, source: Source }

// Its words in the bill's previous version.
pub fn Rival.last_held(self) -> Span? {
  if @place.is_dropped { none } else { @source.positions() }
}

fn Rival.presence(self) -> Presence {
  if @place.is_dropped { :absent } else { :present }
}

fn Rival.search(self, highlight: Source, later: Document, walls: [Span]) -> Span? {
  if not @source.has_wording() { return none }
  (earlier, at) = (@source.document, @source.positions())
  to = tracing.find_successor(earlier.value, at, later, @presence(), walls)
  if to is not none or @place.is_as_highlighted { return to }
  tracing.find_remnant(earlier.value, at, later, highlight.words(), @presence(), walls)
}

// Where the place went, apart from the text that's `taken`. A look-alike that has lost some words
// mustn't make them up from a sentence nearby that has the member's own wording.
pub fn Rival.successor(self, highlight: Source, later: Document, taken: [Span]) -> Span? {
  to = try @search(highlight, later, taken)
  (own, was, now) = (highlight.words(), @source.words(), later.words[to.start..to.end])
  is_reworded =
    Fidelity(own, now).is_own_wording() and scraps.clauses(now).size <= scraps.clauses(was).size
  if is_reworded or Fidelity(own, was).is_own_wording() { return to }
  fences = edges_of_wording(own, later)
  if fences.any(it => to.start < it.start < to.end) {
    @search(highlight, later, taken + fences)
  } else {
    to
  }
}

// Empty walls on each side of the sentences that have this wording.
fn edges_of_wording(own: [Word], text: Document) -> List<Span> {
  text.find(own, tracing.to_arrive, :present)
    .filter(at => Fidelity(own, text.words[at.start..at.end]).is_own_wording())
    .map(at => edges.with_surroundings(text.words, at))
    .flat_map(at => [at.start, at.end].map(edge => Span { start: edge, end: edge }))
}

fn Rival.caption(self) -> List<u64> { scraps.caption(@source.document.words, @source.positions()) }

// Whether the text is this place under its own caption, with at most new amounts or negations. If
// it went to `other` because that had those, the change would be reported as kept.
fn Rival.holds_against(self, other: Rival, later: Document, at: Span) -> Bool {
  (own, others) = (@caption(), other.caption())
  not own.is_empty()
    and not others.is_empty()
    and own != others
    and own == scraps.caption(later.words, at)
    and tracing.subject(@source.words()) == tracing.subject(later.words[at.start..at.end])
}

fn Rival.could_have(self, later: Document, at: Span) -> Bool {
  share = if @place.is_dropped { tracing.to_arrive } else { tracing.to_stay }
  @source.has_wording() and search.likeness(@source.words(), later.words[at.start..at.end]) >= share
}

// The lowest bid wins, and the first field counts most. `rival` is a position in the list of them.
data Bid { distance: Int, is_dropped: Bool, was_traced_elsewhere: Bool, rival: Size }
Bid is Ordered

// What the places that have no text yet would give for the texts that they were traced to.
fn bids(rivals: [Rival], held: [Span?], traced: [Span?], later: Document) -> List<(Bid, Span)> {
  var all = List<(Bid, Span)>()
  open = List.filled_by(rivals.size, at => Size(at)).filter(at => held[at] is none)
  for text, finders in open.group_by(at => traced[at]) {
    to = text else continue
    for at in open {
      rival = rivals[at]
      is_own = finders.has(at)
      if not is_own and not rival.could_have(later, to) { continue }
      if finders.any(it => rivals[it].holds_against(rival, later, to)) { continue }
      bid = Bid {
        distance: tracing.distance(rival.source.words(), later.words[to.start..to.end]),
        is_dropped: rival.place.is_dropped,
        was_traced_elsewhere: not is_own,
        rival: at,
      }

      all.push((bid, to))
    }
  }

  all.sorted_by(it => it.0)
}

fn is_taken(text: Span?, held: [Span?]) -> Bool {
  text is some(at) and held.any(it => it is some(other) and other.overlaps(at))
}

// Returns the match of each place, or none if it has none. No two overlap.
pub fn share_out(rivals: [Rival], highlight: Source, later: Document) -> List<Span?> {
  var held = List<Span?>()
  for Rival { place, source, .. } in rivals {
    unmoved = if place.is_dropped {
      none
    } else {
      tracing.find_undisturbed(source.document.value, source.positions(), later)
    }

    held.push(if is_taken(unmoved, held) { none } else { unmoved })
  }

  var traced =
    List.filled_by(rivals.size, at => held[at] else rivals[at].successor(highlight, later, []))
  loop {
    for at, rival in rivals {
      if held[at] is none and is_taken(traced[at], held) {
        traced[at] = rival.successor(highlight, later, held.filter_map(it => it))
      }
    }

    all = bids(rivals, held, traced, later)
    if all.is_empty() { return held }
    for (bid, text) in all {
      if held[bid.rival] is not none or is_taken(text, held) { continue }

      // One that has lost its own text is traced again before it settles for another's.
      if bid.distance > 0 and is_taken(traced[bid.rival], held) { break }
      held[bid.rival] = text
    }
  }
}
