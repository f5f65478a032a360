// Bills repeat themselves, so the closest match may be a sibling that was there all along. Taking
// that would hide a changed amount, or a passage that was dropped. So the passage and its siblings
// are all paired with the new matches, the best pairs first, and it gets only what's its own.
import ./changes
import ./edits
import ./gists { Gist }
import ./matching { Match }
import ./scores
import ./search { Document }
import ./span { Span }
import ./tracing { Trail }
import ./wording { Word }
import ./years { Schedule, Verdict }

// The `matches` that a search for some `words` found. Some of those may be `in_pieces`.
pub data Found { words: [Word], matches: [Span], in_pieces: [Span] = [] }

// Returns the match that's the passage's own, if there is one.
pub fn own_match(trail: Trail, found: Found) -> Span? {
  if found.matches.is_empty() { return none }
  family = Family(trail, found)
  partner_of(trail.at, family.pairs_with(family.shortlist()))
}

// A match, and the block of back-to-back matches that it's in, such as a list of one sum for each
// year. Inside a block, it's an item's own words that identify it, and not its position.
data Candidate { at: Span, block: Span }

fn in_blocks(words: [Word], found: [Span]) -> List<Candidate> {
  var blocks = List<List<Span>>(), reached = 0
  for at in found.sorted_by(it => it.start) {
    gap = words[min(reached, at.start)..at.start]
    is_adjacent = gap.size <= 3 and not gap.any(word => word.kind is :content | :amount)
    if is_adjacent and edit blocks.last() is some(last) { last.push(at) } else { blocks.push([at]) }
    reached = at.end
  }

  blocks.flat_map(items => {
    block = Span { start: items[0].start, end: items[items.size - 1].end }
    items.map(at => Candidate { at, block })
  })
}

// How well a match in a later version suits one in an earlier version. The first field counts most,
// and the last tells apart twins whose surroundings are alike too.
data Affinity { has_same_subject: Bool, score: Int, nearness: Int }
Affinity is Ordered

data Ranked { candidate: Candidate, affinity: Affinity }

// Returns how well each of the matches in `later` suits one in `earlier`. One that's `in_pieces`
// keeps its subject if words were only added to it.
fn affinities(
  earlier: Document,
  from: Candidate,
  later: Document,
  found: [Candidate],
  in_pieces: [Span],
) -> List<Ranked> {
  was = earlier.words[from.at.start..from.at.end]
  expected = earlier.landmarks.estimate(from.at.start, later.landmarks)
  found.map(to => {
    now = later.words[to.at.start..to.at.end]
    matched = Match { earlier: earlier.words, from: from.at, later: later.words, to: to.at }
    around_block = scores.surroundings(Match { ..matched, from: from.block, to: to.block })
    is_whole =
      in_pieces.has(to.at) and edits.only_adds(was.map(it => it.hash), now.map(it => it.hash))
    affinity = Affinity {
      has_same_subject: is_whole or Gist.subject.is_same(was, now),
      score: scores.agreement(was, now) + max(scores.surroundings(matched), around_block),
      nearness: -expected.error(to.at.start),
    }

    Ranked { candidate: to, affinity }
  })
}

// Keeps the `count` matches that suit best. It adds the nearest, so that a reworded passage isn't
// crowded out by its twins.
fn best_of(ranked: [Ranked], count: Size) -> List<Candidate> {
  var best = ranked.sorted_by(it => it.affinity).last_items(count).map(it => it.candidate)
  for near in ranked.sorted_by(it => it.affinity.nearness).last_items(count) {
    best.push_unique(near.candidate)
  }

  best
}

const max_candidates = 8
const max_siblings = 64

// The passage and its siblings, and what they may have become. That takes in the text that's
// `taken` by other places, since a sibling may have gone there.
data Family {
  trail: Trail,
  found: Found,
  passage: Candidate,
  siblings: List<Candidate>,
  taken: List<Span>,
  earlier_years: Schedule,
  later_years: Schedule,
}

fn Family.new(trail: Trail, found: Found) -> Family {
  Trail { earlier, at, later, walls } = trail
  taken = walls.filter(it => it.size() > 0)

  // A sibling may have been just too far from the passage before, and be just close enough now.
  spans = earlier.find(found.words, tracing.to_stay - 10, :present)
      .filter(it => not it.overlaps(at))
    + [at]
  all = in_blocks(earlier.words, spans)
  passage = all.first_where(it => it.at == at) else panic("the passage is in its own family")
  others = affinities(earlier, passage, earlier, all.filter(it => it.at != at), [])
  Family {
    trail,
    found,
    passage,
    siblings: best_of(others, max_siblings),
    earlier_years: Schedule(earlier.words, spans),
    later_years: Schedule(later.words, found.matches + taken),
    taken,
  }
}

fn Family.earlier_words(self, from: Candidate) -> [Word] {
  @trail.earlier.words[from.at.start..from.at.end]
}

fn Family.later_words(self, to: Candidate) -> [Word] { @trail.later.words[to.at.start..to.at.end] }

fn Family.verdict_of_years(self, from: Candidate, to: Candidate) -> Verdict {
  @earlier_years.verdict(from.at, @later_years, to.at)
}

// The few matches that are worth pairing, of those that the passage's year doesn't rule out.
fn Family.shortlist(self) -> List<Candidate> {
  allowed = in_blocks(@trail.later.words, @found.matches + @taken)
    .filter(to => @taken.has(to.at) or @verdict_of_years(@passage, to) is not :ruled_out)
  ranked = affinities(@trail.earlier, @passage, @trail.later, allowed, @found.in_pieces)
  free = ranked.filter(it => not @taken.has(it.candidate.at))
  var chosen = best_of(free, max_candidates)
  if @taken.is_empty() { return chosen }

  exact = free.filter(it => changes.has_same_keys(@found.words, @later_words(it.candidate)))
  for each in best_of(exact, max_candidates) { chosen.push_unique(each) }
  chosen + best_of(ranked.filter(it => @taken.has(it.candidate.at)), max_siblings)
}

// The highest is paired first, and the first field counts most. `closeness` is that of the wording
// alone, which decides once the passage's surroundings have led it to another place's text.
data Rank { closeness: Int, is_taken: Bool, affinity: Affinity }
Rank is Ordered

data Pair { from: Span, to: Span, rank: Rank }

// The passage never gets another place's text, and a sibling never gets another's year.
fn Family.may_pair(self, from: Candidate, to: Candidate) -> Bool {
  if from == @passage { not @taken.has(to.at) } else { @verdict_of_years(from, to) is :allowed }
}

// The passage's pairs come last, so that it wins a tie.
fn Family.pairs_with(self, shortlist: [Candidate]) -> List<Pair> {
  var pairs = List<Pair>()
  for from in @siblings + [@passage] {
    // A long insertion may have all of a sibling's words by chance, so only a twin's count.
    was = @earlier_words(from)
    is_twin = not @found.in_pieces.is_empty() and Gist.subject.is_same(was, @found.words)
    in_pieces: [Span] = if is_twin { @found.in_pieces } else { [] }
    ranked = affinities(@trail.earlier, from, @trail.later, shortlist, in_pieces)
    for Ranked { candidate: to, affinity } in ranked {
      if not @may_pair(from, to) { continue }
      closeness = if @taken.is_empty() { 0 } else { -scores.distance(was, @later_words(to)) }
      rank = Rank { closeness, is_taken: @taken.has(to.at), affinity }
      pairs.push(Pair { from: from.at, to: to.at, rank })
    }
  }

  pairs
}

// Takes the best pairs first, using each side once, until the stretch `own` has its partner.
fn partner_of(own: Span, pairs: [Pair]) -> Span? {
  var settled = List<Pair>()
  for pair in reverse pairs.sorted_by(it => it.rank) {
    if settled.any(it => it.from == pair.from or it.to == pair.to) { continue }
    if pair.from == own { return pair.to }
    settled.push(pair)
  }

  none
}
