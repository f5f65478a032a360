// Tells the matches that a version brings in from those that its bill already had, which may have
// been moved or amended. A bill may have thousands, so most are paired off without comparing them.
import ./copies
import ./fidelity { Fidelity }
import ./gists { Gist }
import ./matching { Match }
import ./passage { Source }
import ./scores
import ./search { Document }
import ./segments
import ./span { Span }
import ./tracing
import ./wording { Word }

// Some text that's like the passage, and isn't a place. If it falls short of a match, it's still
// needed, since it may be what a match was before, or what one has become.
data LookAlike { text: [Word], at: Span, is_match: Bool, is_rejected: Bool, fidelity: Fidelity }

fn LookAlike.words(self) -> [Word] { @text[@at.start..@at.end] }

fn LookAlike.has_more_than(self, other: LookAlike) -> Bool { Int(@fidelity) > Int(other.fidelity) }

// A version, and the words that its places have.
pub data Holdings { text: read Document, followed: List<Span>, rejected: List<Span> }

// Returns the `matches`, the rejected text and any weaker look-alikes between the walls, in order.
fn Holdings.look_alikes(
  self,
  highlight: Source,
  matches: [Span],
  walls: [Span],
) -> List<LookAlike> {
  own = highlight.words()
  others = matches + walls
  rejected = @rejected.filter(at => not others.any(it => it.overlaps(at)))
  weaker = @text.find(own, tracing.to_stay, :present, others + rejected)
  (matches + rejected + weaker).sorted_by(it => it.start).map(at => LookAlike {
    text: @text.words,
    at,
    is_match: not at.among(matches).is_empty(),
    is_rejected: rejected.has(at),
    fidelity: Fidelity(own, @text.words[at.start..at.end]),
  })
}

// How many words on each side have to be the same, from the surest test to the weakest.
const surroundings = [(20, 20), (20, 0), (0, 20), (3, 0)]

fn hashes(words: [Word]) -> List<u64> { words.map(it => it.hash) }

fn LookAlike.setting(self, left: Size, right: Size) -> List<u64> {
  segments.caption(@text, @at)
    + hashes(@text[..@at.start].last_items(left))
    + hashes(@text[@at.end..].first_items(right))
}

// `earlier` and `later` have yet to be paired. `new` has been, and is a new place all the same.
data Pairing { earlier: List<LookAlike>, later: List<LookAlike>, new: List<Span> = [] }

// Takes out the pairs that are given by their positions.
fn Pairing.settle(edit self, pairs: [(Size, Size)]) {
  for (from, to) in pairs {
    (was, now) = (@earlier[from], @later[to])
    was_counted = was.is_match or was.is_rejected
    if now.is_match and (not was_counted or now.has_more_than(was)) { @new.push(now.at) }
  }

  gone = Set.of(pairs.map(it => @earlier[it.0].at))
  found = Set.of(pairs.map(it => @later[it.1].at))
  @earlier.retain(it => not gone.has(it.at))
  @later.retain(it => not found.has(it.at))
}

// Pairs those that have the same key, in order. One that would be new anyway is passed over, so
// that it doesn't leave another without its past.
fn Pairing.pair_by(edit self, key: fn(LookAlike) -> List<u64>?) {
  var waiting = Map<List<u64>, List<Size>>(), pairs = List<(Size, Size)>()
  for from, was in reverse @earlier { waiting.get_or_insert(key(was) else continue, []).push(from) }
  for to, now in @later {
    edit twins = waiting.get(key(now) else continue) else continue
    from = twins.last() else continue
    if now.has_more_than(@earlier[from]) { continue }
    pairs.push((from, to))
    _ = twins.pop()
  }

  @settle(pairs)
}

// One that was reworded is compared with this many on each side of where it would be in their
// order.
const neighbors = 8

// Pairs some that were reworded, the likeliest first. Returns whether there were any.
fn Pairing.pair_reworded(edit self) -> Bool {
  var ranked = List<(Int, Size, Size)>()
  for to, now in @later {
    middle = to * @earlier.size / @later.size
    for from in max(middle - neighbors, 0)..min(middle + neighbors + 1, @earlier.size) {
      was = @earlier[from]
      matched = Match { earlier: was.text, from: was.at, later: now.text, to: now.at }
      ranked.push((-scores.suitability(matched), from, to))
    }
  }

  var pairs = List<(Size, Size)>(), gone = Set<Size>(), found = Set<Size>()
  for (_, from, to) in ranked.sorted() {
    if gone.has(from) or found.has(to) { continue }
    (was, now) = (@earlier[from].words(), @later[to].words())
    if max(search.likeness(was, now), search.likeness(now, was)) < tracing.to_stay { continue }
    gone.add(from)
    found.add(to)
    pairs.push((from, to))
  }

  @settle(pairs)
  not pairs.is_empty()
}

// Returns the later matches that weren't matches before, or that have more of the highlight now.
fn newcomers(take earlier: List<LookAlike>, take later: List<LookAlike>) -> List<Span> {
  var pairing = Pairing { earlier, later }
  for (left, right) in surroundings {
    pairing.pair_by(it => hashes(it.words()) + it.setting(left, right))
  }

  // The same words elsewhere have been moved. But the member's own may have been brought in again
  // as the old ones were amended, and that mustn't be missed.
  pairing.pair_by(it => if it.fidelity is :exact { none } else { hashes(it.words()) })
  for (left, right) in surroundings {
    pairing.pair_by(it => Gist.subject.hashes(it.words()) + it.setting(left, right))
  }

  pairing.pair_by(it => if it.fidelity is :exact { some([]) } else { none })

  // Any of the member's own that are left are new, and mustn't make another seem so.
  pairing.new += pairing.later.filter(it => it.is_match and it.fidelity is :exact).map(it => it.at)
  pairing.later.retain(it => it.fidelity is not :exact)
  pairing.pair_by(it => Gist.subject.hashes(it.words()))
  while pairing.pair_reworded() {}
  (pairing.new + pairing.later.filter(it => it.is_match).map(it => it.at)).sorted_by(it => it.start)
}

// Returns those of a new version's matches that it brings in. One that's undisturbed is old, even
// if it has only become a match by being renumbered.
pub fn brought_in(
  matches: [Span],
  wordings: [Source],
  highlight: Source,
  was: Holdings,
  now: Holdings,
) -> List<Span> {
  var earlier_walls = copy was.followed, later_walls = copy now.followed, rest = List<Span>()
  for at in matches {
    if tracing.find_undisturbed(now.text, at, was.text) is some(origin)
        and not was.followed.any(it => it.overlaps(origin)) {
      earlier_walls.push(origin)
      later_walls.push(at)
    } else {
      rest.push(at)
    }
  }

  if rest.is_empty() { return [] }
  had = copies.matches(wordings, highlight, was.text, earlier_walls)
  newcomers(
    was.look_alikes(highlight, had, earlier_walls),
    now.look_alikes(highlight, rest, later_walls),
  )
}
