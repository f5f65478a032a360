// Decides which of the places that resemble a passage, if any, is where it went.
import diff
import ./changes
import ./edits
import ./gists { Gist }
import ./matching { Match }
import ./scraps
import ./search { Document, Presence }
import ./segments
import ./span { Side, Span }
import ./wording { Kind, Word, outline_hash }
import ./years { Schedule }

// The percentage of a passage that has to be left for it to count as the same one. Unrelated bills
// share many stock phrases, so it takes more to arrive in a bill, or return to one, than to stay.
pub const to_stay = 50
pub const to_arrive = 70

// The weights of the words that two stretches share, and of those that only one of them has.
data Overlap { shared: Int = 0, removed: Int = 0, added: Int = 0 }

fn overlap(a: [Word], b: [Word]) -> Overlap {
  if changes.has_same_keys(a, b) { return Overlap { shared: a.sum(word => word.kind.weight) } }
  var weights = Overlap {}
  for step in diff.items(a.map(word => word.hash), b.map(word => word.hash)) {
    match step {
      :same(at, _) => weights.shared += a[at].kind.weight
      :removed(at) => weights.removed += a[at].kind.weight
      :added(at) => weights.added += b[at].kind.weight
    }
  }

  weights
}

fn Overlap.closeness(self) -> Int { @shared - @removed - @added }

pub fn closeness(a: [Word], b: [Word]) -> Int { overlap(a, b).closeness() }

// The weight of the words that only one of two stretches has.
pub fn distance(a: [Word], b: [Word]) -> Int {
  weights = overlap(a, b)
  weights.removed + weights.added
}

// How likely the second stretch is to be the first. An insertion of any length counts as one word.
fn Overlap.agreement(self) -> Int {
  @shared - @removed - min(@added, @removed + Kind.content.weight)
}

// A match that's in pieces takes the place of those that found part of it.
fn merged(found: [Span], in_pieces: [Span]) -> List<Span> {
  found.filter(at => not in_pieces.any(it => it.overlaps(at))) + in_pieces
}

// Whether a text has each of a passage's sentences and items unbroken, and in order.
fn has_whole_provisions(passage: [Word], text: [Word]) -> Bool {
  var rest = text
  for Span { start, end } in segments.provisions_in(passage) {
    while not changes.has_same_keys(passage[start..end], rest.first_items(end - start)) {
      if rest.is_empty() { return false }
      rest = rest[1..]
    }

    rest = rest[end - start..]
  }

  true
}

// Returns every copy of a passage that's between the walls.
pub fn find_copies(passage: [Word], bill: Document, walls: [Span] = []) -> List<Span> {
  require not passage.is_empty()

  found = bill.find(passage, to_arrive, :absent, walls)
  exact = found.filter(at => changes.has_same_keys(passage, bill.words[at.start..at.end]))

  // A twin has other amounts or negations, and a chain could borrow the old ones from a neighbor.
  // Nor may one join two that are each a copy alone.
  twins = found.filter(at => Gist.subject.is_same(bill.words[at.start..at.end], passage))
  chains = bill.find_in_pieces(passage, to_arrive, :absent, found, walls + exact, (_, _) => true)
  merged(found, chains.filter(at => {
    parts = found.filter(it => it.overlaps(at))
    (not twins.any(it => it.overlaps(at)) and parts.all(it => it.overlaps(parts[0])))
      or has_whole_provisions(passage, bill.words[at.start..at.end])
  }))
}

// A match, and the block of back-to-back matches that it's in, such as a list of one sum for each
// year. Inside a block, it's an item's own words that identify it, and not its position.
data Candidate { at: Span, block: Span }

fn in_blocks(words: [Word], found: [Span]) -> List<Candidate> {
  var blocks = List<List<Span>>(), reached = 0
  for at in found.sorted_by(it => it.start) {
    gap = words[min(reached, at.start)..at.start]
    is_adjacent = gap.size <= 3 and not gap.any(word => word.kind is :content | :amount)
    if is_adjacent and edit blocks.last() is some(last) { last.push(at) } else { blocks.push([at]) }
    reached = at.end
  }

  blocks.flat_map(items => {
    block = Span { start: items[0].start, end: items[items.size - 1].end }
    items.map(at => Candidate { at, block })
  })
}

// How far to look for a heading or a subject, and how many of its words to count.
const surroundings_reach = 30
const telling_words = 2

// A score for how alike two stretches' surroundings are.
fn surroundings(matched: Match) -> Int {
  left = matched.count_alike(:before, surroundings_reach, telling_words, could_name)
  right = matched.count_alike(:after, surroundings_reach, telling_words, could_name)

  // One word of a heading outweighs one changed amount. What follows the end of a clause belongs to
  // the next provision, and says less.
  4 * left + if matched.earlier[matched.from.end - 1].kind.ends_clause { right } else { 4 * right }
}

fn could_name(word: Word) -> Bool { word.kind is :content | :amount }

// A score for how likely one stretch is to have become another, by their words and surroundings.
pub fn suitability(matched: Match) -> Int {
  overlap(matched.passage(), matched.found()).agreement() + surroundings(matched)
}

// How well a match in a later version suits one in an earlier version. The first field counts most,
// and the last tells apart twins whose surroundings are alike too.
data Affinity { has_same_subject: Bool, score: Int, nearness: Int }
Affinity is Ordered

// Returns how well each of the matches in `later` suits one in `earlier`. One that's `in_pieces`
// keeps its subject if words were only added to it.
fn affinities(
  earlier: Document,
  from: Candidate,
  later: Document,
  found: [Candidate],
  in_pieces: [Span],
) -> List<(Affinity, Candidate)> {
  was = earlier.words[from.at.start..from.at.end]
  expected = earlier.landmarks.estimate(from.at.start, later.landmarks)
  found.map(to => {
    now = later.words[to.at.start..to.at.end]
    matched = Match { earlier: earlier.words, from: from.at, later: later.words, to: to.at }
    around_block = surroundings(Match { ..matched, from: from.block, to: to.block })
    is_whole =
      in_pieces.has(to.at) and edits.only_adds(was.map(it => it.hash), now.map(it => it.hash))
    affinity = Affinity {
      has_same_subject: is_whole or Gist.subject.is_same(was, now),
      score: overlap(was, now).agreement() + max(surroundings(matched), around_block),
      nearness: -expected.error(to.at.start),
    }

    (affinity, to)
  })
}

// Keeps the `count` matches that suit best. It adds the nearest, so that a reworded passage isn't
// crowded out by its twins.
fn best_of(ranked: [(Affinity, Candidate)], count: Size) -> List<Candidate> {
  var best = ranked.sorted_by(it => it.0).last_items(count).map(it => it.1)
  for (_, each) in ranked.sorted_by(it => it.0.nearness).last_items(count) {
    best.push_unique(each)
  }

  best
}

const max_candidates = 8
const max_siblings = 64

// How many words around a run, and how many landmarks, are looked at to tell where it came from.
const origin_reach = 20

// Whether a run of `later` that has the words of the passage `at`, from its position `from`, is
// better explained by other words that the bill already had.
fn is_look_alike(earlier: Document, at: Span, from: Size, later: Document, run: [Word]) -> Bool {
  (start, own) = (run[0].position, at.start + from)
  guess = later.landmarks.estimate(start, earlier.landmarks, reach: origin_reach)
  guesses = [guess.from_left, guess.from_right]
  origins = guesses.filter(origin => {
    earlier.words.slice(origin, origin + run.size) is some(rival)
      and rival.map(outline_hash) == run.map(outline_hash)
  })

  likeliest = (origins + [own]).max_by(origin => {
    matched = Match {
      earlier: earlier.words,
      from: Span { start: origin, end: origin + run.size },
      later: later.words,
      to: Span { start, end: start + run.size },
    }

    alike = Side.all.sum(side => matched.count_alike(side, origin_reach, origin_reach, _ => true))
    (alike, guesses.has(origin), origin == own)
  })

  likeliest is some(origin) and not at.start <= origin + run.size / 2 < at.end
}

// Most places stand just where they're expected, with the same words around them, and need no
// search.
pub fn find_undisturbed(earlier: Document, at: Span, later: Document) -> Span? {
  expected = earlier.landmarks.estimate(at.start, later.landmarks, reach: origin_reach)
  if at.size() == 0 or expected.from_left != expected.from_right { return none }
  shift = expected.from_left - at.start
  start = max(at.start - surroundings_reach, 0)
  end = min(at.end + surroundings_reach, earlier.words.size)
  now = try later.words.slice(start + shift, end + shift)
  is_same = changes.has_same_keys(earlier.words[start..end], now)
    and (start > 0 or shift == 0)
    and (end < earlier.words.size or end + shift == later.words.size)

  if is_same { Span { start: at.start + shift, end: at.end + shift } } else { none }
}

// Returns where the passage `at` of an earlier version stands in a later one of the same bill. It's
// between the walls, and any of those that has words in it is another place.
pub fn find_successor(
  earlier: Document,
  at: Span,
  later: Document,
  presence: Presence,
  walls: [Span] = [],
) -> Span? {
  require at.start < at.end <= earlier.words.size

  if presence is :absent {
    return best_successor(earlier, at, later, to_arrive, :absent, walls)
  }

  // A bill may split a sentence that it has. But if it drops one, its old scraps don't stand in.
  to = try best_successor(earlier, at, later, to_stay, :present, walls)
  if scraps.were_there(
    earlier.words[at.start..at.end],
    earlier.words,
    at,
    later.words,
    to,
    to_stay,
  ) {
    return best_successor(earlier, at, later, to_stay, :absent, walls)
  }

  to
}

fn best_successor(
  earlier: Document,
  at: Span,
  later: Document,
  percent: Int,
  presence: Presence,
  walls: [Span],
) -> Span? {
  words = earlier.words[at.start..at.end]
  found = later.find(words, percent, presence, walls)
  likeliest = own_match(earlier, at, later, words, found, [], walls)
  if likeliest is some(to) and changes.has_same_keys(words, later.words[to.start..to.end]) {
    return to
  }

  // A chain could borrow the passage's old sum from another year's item.
  dated = found.filter(to => years.are_same_item(words, later.words[to.start..to.end]))
  var in_pieces = later.find_in_pieces(words, percent, presence, found, walls, (run, from) => {
    not is_look_alike(earlier, at, from, later, run)
  })

  in_pieces.retain(to => not dated.any(it => it.overlaps(to)))
  if in_pieces.all(it => likeliest == it) { return likeliest }
  own_match(earlier, at, later, words, merged(found, in_pieces), in_pieces, walls)
}

// Returns where the passage `at` stands if it has gone back to its `original` wording.
pub fn find_remnant(
  earlier: Document,
  at: Span,
  later: Document,
  original: [Word],
  presence: Presence,
  walls: [Span],
) -> Span? {
  require not original.is_empty()

  found = later.find(original, to_arrive, presence, walls)
  to = try own_match(earlier, at, later, original, found, [], walls)
  if presence is :present
      and scraps.were_there(original, earlier.words, at, later.words, to, to_arrive) {
    sound = later.find(original, to_arrive, :absent, walls)
    return own_match(earlier, at, later, original, sound, [], walls)
  }

  to
}

// Bills repeat themselves, so the closest match may be a sibling that was there all along. Taking
// that would hide a changed amount, or a passage that was dropped. So the passage and its siblings
// are all paired with the new matches, the best pairs first, and it gets only what's its own.
// `words` is the wording that the matches were found by.
fn own_match(
  earlier: Document,
  at: Span,
  later: Document,
  words: [Word],
  matches: [Span],
  in_pieces: [Span],
  walls: [Span],
) -> Span? {
  if matches.is_empty() { return none }
  taken = walls.filter(it => it.size() > 0)
  found = in_blocks(later.words, matches + taken)

  // A sibling may have been just too far from the passage before, and be just close enough now.
  others = earlier.find(words, to_stay - 10, :present).filter(other => not other.overlaps(at))
  family = in_blocks(earlier.words, others + [at])
  passage = family.first_where(it => it.at == at) else panic("the passage is in its own family")
  all_siblings = family.filter(it => it.at != at)
  siblings = best_of(affinities(earlier, passage, earlier, all_siblings, []), max_siblings)
  (listed, relisted) =
    (Schedule(earlier.words, others + [at]), Schedule(later.words, matches + taken))
  allowed =
    found.filter(to => taken.has(to.at) or listed.verdict(at, relisted, to.at) is not :ruled_out)
  ranked = affinities(earlier, passage, later, allowed, in_pieces)
  free = ranked.filter(it => not taken.has(it.1.at))
  var candidates = best_of(free, max_candidates)
  if not taken.is_empty() {
    exact =
      free.filter(((_, to)) => changes.has_same_keys(words, later.words[to.at.start..to.at.end]))
    for each in best_of(exact, max_candidates) { candidates.push_unique(each) }
    candidates.append(best_of(ranked.filter(it => taken.has(it.1.at)), max_siblings))
  }

  // The passage is listed last, so it wins a tie.
  var pairs = List<((Int, Bool, Affinity), Span, Span)>()
  for from in siblings + [passage] {
    // A long insertion may have all of a sibling's words by chance, so only a twin's count.
    is_twin = not in_pieces.is_empty()
      and Gist.subject.is_same(earlier.words[from.at.start..from.at.end], words)
    for (affinity, to) in affinities(
      earlier,
      from,
      later,
      candidates,
      if is_twin { in_pieces } else { [] },
    ) {
      is_taken = taken.has(to.at)
      if from.at == at and is_taken { continue }
      if from.at != at and listed.verdict(from.at, relisted, to.at) is not :allowed { continue }

      // Once its surroundings have led to another place's text, the wording counts for more.
      (was, now) = (earlier.words[from.at.start..from.at.end], later.words[to.at.start..to.at.end])
      apart = if taken.is_empty() { 0 } else { distance(was, now) }
      pairs.push(((-apart, is_taken, affinity), from.at, to.at))
    }
  }

  var paired = List<(Span, Span)>()
  for (_, from, to) in reverse pairs.sorted_by(it => it.0) {
    if paired.any(it => it.0 == from or it.1 == to) { continue }
    if from == at { return to }
    paired.push((from, to))
  }

  none
}
