// Bills share so many stock phrases that a sentence can often be put together from scraps of
// unrelated ones. In a bill that doesn't have a passage, each of its sentences has to be found in
// one sentence, or in two neighboring ones. Anything may come between its own sentences and items.
import ./changes
import ./edits
import ./matching { Match }
import ./segments
import ./sentences
import ./span { Span }
import ./wording { Word, outline_hash }

// Each sentence of a stretch, together with the next if that's its neighbor.
fn windows(text: [Word], within: Span) -> List<Span> {
  all = segments.from_side(:before, text, within, segments.sentences_in)
  List.filled_by(all.size, at => {
    next = all.get(at + 1) else return all[at]
    is_near = sentences.are_near(text[all[at].start], text[next.start])
    if is_near { Span { start: all[at].start, end: next.end } } else { all[at] }
  })
}

// What a text has of one provision. `at` runs from the first of its words there to the last.
data Trace { provision: Span, at: Span, weight: Int }

// The first and last traces reach the text's edges, since they're what put those in the match.
fn traces(passage: [Word], text: [Word]) -> List<Trace> {
  var places: List<Size?> = List.filled(passage.size, none)
  for step in edits.between(passage, text, outline_hash) {
    if step is :same(from, to) { places[from] = to }
  }

  var all = segments.provisions_in(passage).filter_map(provision => {
    var telling = List<Size>(), weight = 0
    for from in provision.start..provision.end {
      to = places[from] else continue
      weight += passage[from].kind.weight

      // The "; and" that ends an item may stand at either end of an insertion.
      if not passage[from].is_joint() { telling.push(to) }
    }

    at = Span { start: try telling.first(), end: (try telling.last()) + 1 }
    Trace { provision, at, weight }
  })

  if not all.is_empty() {
    all[0].at.start = 0
    all[all.size - 1].at.end = text.size
  }

  all
}

// The weight of the pairs of adjacent words that a provision shares with a text. A long text has
// many lone words by chance.
fn shared_pairs(provision: [Word], text: [Word]) -> Int {
  var unused = Map<(u64, u64), Int>(), weight = 0
  for at in 1..text.size {
    unused.increment((outline_hash(text[at - 1]), outline_hash(text[at])))
  }

  for at in 1..provision.size {
    (first, second) = (provision[at - 1], provision[at])
    if edit unused.get((outline_hash(first), outline_hash(second))) is some(count) and count > 0 {
      count -= 1
      weight += first.kind.weight + second.kind.weight
    }
  }

  weight
}

// Where to cut a stretch so that each part is at most a window. They're given with the best first.
fn cuts_between(ranked: [Span], within: Span) -> List<Size> {
  var chosen = List<Span>()
  for window in ranked {
    if not chosen.any(it => it.overlaps(window)) { chosen.push(window) }
  }

  chosen.flat_map(it => [it.start, it.end]).filter(it => within.start < it < within.end)
}

// `weight` is how much of a provision stands in one place, or none if there are only scraps of it.
// `strays` would cut off the scraps at the match's edges, and `cuts` would part all of them.
data Verdict { weight: Int?, strays: List<Size> = [], cuts: List<Size> = [] }

fn Trace.verdict(self, passage: [Word], text: [Word]) -> Verdict {
  if sentences.are_near(text[@at.start], text[@at.end - 1]) { return Verdict { weight: @weight } }
  words = passage[@provision.start..@provision.end]
  ranked = windows(text, @at).sorted_by(it => {
    is_outermost = it.start == 0 or it.end == text.size
    (-shared_pairs(words, text[it.start..it.end]), not is_outermost)
  })

  // An insertion has a few of a provision's words by chance. Any more make it a scrap.
  (best, cuts) = (ranked[0], cuts_between(ranked, @at))
  place = text[best.start..best.end]
  if 3 * shared_pairs(words, place) < 2 * shared_pairs(words, text[@at.start..@at.end]) {
    return Verdict { weight: none, cuts }
  }

  var strays = List<Size>()
  if @at.start == 0 and best.start > 0 { strays.push(best.start) }
  if @at.end == text.size and best.end < text.size { strays.push(best.end) }
  Verdict { weight: edits.weight_in_runs(words, place), strays, cuts }
}

// The positions at which a match has to be cut, so that it isn't gathered from scraps.
fn cuts_in(passage: [Word], text: [Word], percent: Int) -> List<Size> {
  // Renumbering can make sentences of a passage's clauses, and is never a change.
  if sentences.are_near(text[0], text[text.size - 1]) or changes.has_same_keys(passage, text) {
    return []
  }

  verdicts = traces(passage, text).map(it => it.verdict(passage, text))
  if 100 * verdicts.sum(it => it.weight else 0) < percent * passage.sum(word => word.kind.weight) {
    return verdicts.flat_map(it => it.cuts)
  }

  // The provisions that stand are enough, so any scraps between them are part of an insertion.
  first = verdicts.find_where(it => it.weight is not none) else panic("some provision stands")
  last = verdicts.find_last_where(it => it.weight is not none) else first
  (verdicts[..first] + verdicts[last + 1..]).flat_map(it => it.cuts)
    + verdicts.flat_map(it => it.strays)
}

// Whether a match of some wording is gathered from scraps, and begins or ends in a sentence
// that the earlier version had outside the passage's place.
pub fn were_there(passage: [Word], matched: Match, percent: Int) -> Bool {
  Match { earlier, from, later, .. } = matched
  found = matched.found()
  (first, last) = (found[0], found[found.size - 1])
  if sentences.are_near(first, last) or changes.has_same_keys(passage, found) { return false }
  others = segments.sentences_in(earlier).filter(it => not it.overlaps(from))
  has_old_edge = [first, last].any(edge => {
    start = later.partition_point(it => it.sentence < edge.sentence)
    end = later.partition_point(it => it.sentence <= edge.sentence)
    others.any(it => changes.has_same_keys(earlier[it.start..it.end], later[start..end]))
  })

  has_old_edge and not cuts_in(passage, found, percent).is_empty()
}

// Replaces each match that's gathered from scraps with what `search` finds in its parts alone.
pub fn judge_apart(
  passage: [Word],
  text: [Word],
  percent: Int,
  take matches: List<Span>,
  search: fn(Span) -> List<Span>,
) -> List<Span> {
  var sound = List<Span>()
  while matches.pop() is some(at) {
    cuts = cuts_in(passage, text[at.start..at.end], percent)
    if cuts.is_empty() {
      sound.push(at)
      continue
    }

    var edges = (cuts + [0, at.size()]).map(it => at.start + it).sorted()
    edges.dedup()
    for i in 1..edges.size {
      matches.append(search(Span { start: edges[i - 1], end: edges[i] }))
    }
  }

  sound.sorted_by(it => it.start)
}
