// Finds the stretches of a text that match any of a passage's wordings, and makes places of them.
import ./changes
import ./excerpts
import ./fidelity { Fidelity }
import ./passage { Source, VersionId }
import ./rows
import ./scores
import ./search { Document }
import ./span { Span }
import ./tracing
import ./wording { outline_hash }
import ./years

// Of wordings that are the same, or are in one version and differ only in amounts, one will do.
fn worth_searching(wordings: [Source]) -> List<Source> {
  var exact = Set<List<u64>>(), outlines = Set<(VersionId, List<u64>)>(), chosen = List<Source>()
  for source in wordings {
    if exact.add(source.words().map(it => it.hash))
        and outlines.add((source.sighting.version, source.words().map(outline_hash))) {
      chosen.push(source)
    }
  }

  chosen
}

// Returns the matches that are between the walls, in order. Where two would overlap, one that has
// the highlight's wording comes first, and then the closer. The other may still match beside it.
pub fn matches(wordings: [Source], highlight: Source, text: Document, walls: [Span]) -> List<Span> {
  searched = worth_searching(wordings)
  var ranked = List<((Bool, Int), Size, Span)>()
  for index, source in searched {
    (words, own) = (source.words(), highlight.words())
    for at in tracing.find_copies(words, text, walls) {
      found = text.words[at.start..at.end]
      rank = (not Fidelity(own, found).is_own_wording(), -scores.closeness(words, found))
      ranked.push((rank, index, at))
    }
  }

  if ranked.is_empty() { return [] }
  var chosen = List<Span>(), is_taken = List.filled(text.words.size, false)
  for (_, index, at) in ranked.sorted_by(it => it.0) {
    free = longest_free_part(is_taken, at) else continue
    found = if free == at { at } else { best_within(searched[index], text, free) else continue }
    is_taken[found.start..found.end].fill(true)
    chosen.push(found)
  }

  chosen.sorted_by(it => it.start)
}

fn longest_free_part(is_taken: [Bool], at: Span) -> Span? {
  var parts = List<Span>(), start = at.start
  for run in is_taken[at.start..at.end].chunks_by(it => it) {
    if not run[0] { parts.push(Span { start, end: start + run.size }) }
    start += run.size
  }

  parts.max_by(it => it.size())
}

fn best_within(source: Source, text: Document, region: Span) -> Span? {
  text.find_within(source.words(), tracing.to_arrive, region)
    .max_by(at => scores.closeness(source.words(), text.words[at.start..at.end]))
}

const max_new_places = 5

// Only this many of the closest are looked at for a proviso or a negation outside the match.
const max_finalists = 64

// Keeps the matches that are closest to the highlight, exact ones first and the earliest on a tie.
// One that differs only in its sums is closer than another year's.
pub fn best(found: [Span], highlight: Source, text: Document) -> List<Span> {
  claim result.size == min(found.size, 5)

  if found.size <= max_new_places { return found }
  own = highlight.words()
  ranked = found.map(at => {
    words = text.words[at.start..at.end]
    ((not years.are_same_item(own, words), -scores.closeness(own, words)), at)
  })

  ranked
    .sorted_by(it => it.0)
    .first_items(max_finalists)
    .map(((_, at)) => (is_exact(highlight, text, at), at))
    .sorted_by(it => not it.0)
    .first_items(max_new_places)
    .map(it => it.1)
    .sorted_by(it => it.start)
}

fn is_exact(highlight: Source, text: Document, at: Span) -> Bool {
  changes.has_same_keys(highlight.words(), text.words[at.start..at.end])
    and highlight.counterpart(text, at, highlight: none, previous: none) == at
    and count_changes(highlight, text, at) == 0
}

fn count_changes(source: Source, text: Document, at: Span) -> Size {
  comparison = changes.compare(source.excerpt(), excerpts.excerpt(text.words, at))
  if comparison is :altered(all) { all.size } else { 0 }
}

// Leaves out each match that's a row or an item of a closer one.
pub fn without_parts(
  found: [Span],
  wordings: [Source],
  highlight: Source,
  text: Document,
) -> List<Span> {
  claim result.size <= found.size

  if found.size < 2 { return found }
  ranked = found.sorted_by(it => -scores.closeness(highlight.words(), text.words[it.start..it.end]))
  var parts = Set<Span>()
  for rank, at in ranked {
    if parts.has(at) { continue }
    source = closest(wordings, text, at)[0]
    own_rows = rows.settled(source.matched_with(text, at))
    whole = source.counterpart(text, at, highlight: none, previous: none)
    for other in ranked[rank + 1..].filter(it => it.overlaps(whole)) {
      gap = text.words[min(at.end, other.end)..=max(at.start, other.start)]
      is_item = whole.joined(other) == whole and gap.any(it => it.is_labelled)
      if is_item or other.overlaps(own_rows) { parts.add(other) }
    }
  }

  found.filter(it => not parts.has(it))
}

// A new place, and the wording that it's closest to.
pub data NewPlace { earlier: passage.Sighting, at: Span }

// Gives each match all that its sentences have gained, short of the others and of what's `taken`.
pub fn as_places(
  found: [Span],
  wordings: [Source],
  highlight: Source,
  text: Document,
  taken: [Span],
) -> List<NewPlace> {
  claim result.size == found.size

  var places = List<NewPlace>()
  for index, at in found {
    walls = taken + places.map(it => it.at) + found[index + 1..]
    choices = closest(wordings, text, at).map(source => {
      whole = source.counterpart(text, at, highlight, previous: none).part_at(at, walls)
      (count_changes(source, text, whole), NewPlace { earlier: source.sighting, at: whole })
    })

    places.push(choices.min_by(it => it.0)?.1 else panic("some wording found the match"))
  }

  places
}

// The different wordings that tie for being closest to a match.
fn closest(wordings: [Source], text: Document, at: Span) -> List<Source> {
  scores = wordings.map(it => scores.closeness(it.words(), text.words[at.start..at.end]))
  top = scores.max()
  var tied = List<Source>()
  for index, source in wordings {
    if scores[index] == top and not tied.any(it => are_same(it, source)) { tied.push(source) }
  }

  tied
}

fn are_same(a: Source, b: Source) -> Bool {
  changes.has_same_keys(a.words(), b.words()) and changes.compare(a.excerpt(), b.excerpt()) is :kept
}
