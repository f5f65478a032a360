// Finds a passage that amendments have split into pieces. An alignment can't span a gap that's much
// longer than what lies beyond it, so this chains together the runs of words that still stand.
import diff
import ./alignment { Alignment }
import ./edits
import ./segments
import ./span { Span }
import ./wording { Word }

// How many words may be inserted in all, and how many have to stand on each side of them.
pub const max_inserted = 1_000
const min_standing = 4

// Words that the passage and the text have in common, with none in between.
pub data Run { in_passage: Span, in_text: Span }

fn run_around(passage: [Word], from: Size, text: [Word], at: Size) -> Run {
  var left = 0, right = 0
  while left < min(from, at) and passage[from - left - 1].hash == text[at - left - 1].hash {
    left += 1
  }

  room = min(passage.size - from, text.size - at)
  while right < room and passage[from + right].hash == text[at + right].hash { right += 1 }
  Run {
    in_passage: Span { start: from - left, end: from + right },
    in_text: Span { start: at - left, end: at + right },
  }
}

fn triple_at(words: [Word], at: Size) -> (u64, u64, u64) {
  (words[at].hash, words[at + 1].hash, words[at + 2].hash)
}

// A phrase that the passage keeps repeating is only tried as its first and last few.
const max_repeats = 8

// Chaining a run takes about as long as comparing this many words.
const comparisons_per_run = 1_000

// Returns the runs of three or more words and marks, in the text's order, until the work allowed is
// used up.
fn shared_runs(passage: [Word], text: [Word], comparisons: Int) -> List<Run> {
  var starts = Map<(u64, u64, u64), List<Size>>()
  for from in 0..passage.size - 2 {
    edit repeats = starts.get_or_insert(triple_at(passage, from), [])
    repeats.push(from)
    if repeats.size > max_repeats { repeats.remove(max_repeats / 2) }
  }

  // Most of a text's words aren't the passage's, and this is much quicker than looking them up.
  var may_be_own = List.filled(1 << 12, false)
  for word in passage { may_be_own[word.hash & 0xfff] = true }

  var runs = List<Run>(), end_by_shift = Map<Int, Int>(), work = 0
  for at in 0..text.size - 2 {
    if work > comparisons { break }
    if not may_be_own[text[at].hash & 0xfff] { continue }
    for from in starts.get(triple_at(text, at)) else continue {
      if end_by_shift.get(at - from) is some(end) and at < end { continue }
      run = run_around(passage, from, text, at)
      end_by_shift[at - from] = run.in_text.end
      work += run.in_text.size() + comparisons_per_run
      runs.push(run)
    }
  }

  runs.sorted_by(it => it.in_text.start)
}

// Text is seldom inserted from the middle of one clause to the middle of another, so an amount
// alone isn't worth such a gap. If the two clauses are parallel, nor is one word: it has more
// likely changed.
fn worth(word: Word) -> Int {
  if word.is_mark() or word.kind is :amount { 5 } else { 100 }
}

const gap_cost = 1
const gap_across_clauses_cost = 50
const gap_across_parallels_cost = 150

// It takes this many of the passage's words in a row to show a parallel clause, and not a stock
// phrase.
const min_echo = 5

// Running totals over the words before some position. "$500" and "10-year" count as one word each.
// `sentence` is that of the last of them, or 0 if a chain may cross any number.
data Totals { words: Int = 0, clauses: Int = 0, worth: Int = 0, sentence: Int = 0 }

fn running_totals(words: [Word], stays_near: Bool = false) -> List<Totals> {
  var all: List<Totals> = [Totals {}]
  for at, word in words {
    is_spaced = at == 0 or words[at - 1].span.end < word.span.start
    all.push(Totals {
      words: all[at].words + Int(is_spaced and not word.is_mark()),
      clauses: all[at].clauses + Int(word.kind.ends_clause),
      worth: all[at].worth + worth(word),
      sentence: if stays_near { word.sentence } else { 0 },
    })
  }

  all
}

// Whether the word at `position` is too many sentences past a run to be chained to it.
fn is_out_of_reach(run: Run, position: Size, text: [Totals]) -> Bool {
  text[position + 1].sentence - text[run.in_text.end].sentence > 1
}

// The last run of a chain, which begins at `text_start`.
data Link { run: Run, previous: Size? = none, score: Int, text_start: Size }

// Of two chains that are as good, the shorter is better.
fn Link.rank(self) -> (Int, Int) { (@score, @text_start) }

// Returns what `next` adds to a chain that ends in `last`, or none if it can't follow. They overlap
// if the inserted words begin or end like the passage's own. `has_echo` says whether there's
// another long run between them.
fn gain(last: Run, next: Run, has_echo: Bool, passage: [Totals], text: [Totals]) -> Int? {
  overlap =
    max(0, max(last.in_passage.end - next.in_passage.start, last.in_text.end - next.in_text.start))
  if overlap >= next.in_text.size() { return none }
  (from, at) = (next.in_passage.start + overlap, next.in_text.start + overlap)
  replaced = from - last.in_passage.end
  if text[at].words - text[last.in_text.end].words > max_inserted + replaced { return none }
  if is_out_of_reach(last, at, text) { return none }

  is_between_clauses = passage[last.in_passage.end - 1].clauses
      < passage[last.in_passage.end].clauses
    or passage[max(next.in_passage.start - 1, 0)].clauses < passage[from + 1].clauses
  is_in_one_clause = text[last.in_text.end].clauses == text[at].clauses
  cost = if is_between_clauses or is_in_one_clause {
    gap_cost
  } else if overlap < min_standing and not has_echo {
    gap_across_clauses_cost
  } else {
    gap_across_parallels_cost
  }

  passage[next.in_passage.end].worth - passage[from].worth - cost
}

// Returns the best chain that ends in each run.
fn link_runs(runs: [Run], passage: [Totals], text: [Totals]) -> List<Link> {
  var links = List<Link>(), open = List<Size>(), last_long_start = 0
  for run in runs {
    if links.size % 64 == 0 { open = worth_extending(links, open, run.in_text.start, text) }
    score = passage[run.in_passage.end].worth - passage[run.in_passage.start].worth
    var best = Link { run, score, text_start: run.in_text.start }
    for previous in open {
      last = links[previous]
      added =
        gain(last.run, run, last_long_start >= last.run.in_text.end, passage, text) else continue
      link = Link { run, previous, score: last.score + added, text_start: last.text_start }
      if link.rank() > best.rank() { best = link }
    }

    if text[run.in_text.end].words - text[run.in_text.start].words >= min_echo {
      last_long_start = run.in_text.start
    }

    open.push(links.size)
    links.push(best)
  }

  links
}

// Forgets the chains that ended long before `position`. Of others that have ended, it keeps the
// best to reach each word of the passage.
fn worth_extending(links: [Link], open: [Size], position: Size, text: [Totals]) -> List<Size> {
  var unfinished = List<Size>(), best = Map<Int, Size>()
  for at in open {
    if is_out_of_reach(links[at].run, position, text) { continue }
    Run { in_passage, in_text } = links[at].run
    if in_text.end > position {
      unfinished.push(at)
    } else if text[position].words - text[in_text.end].words <= 2 * max_inserted {
      edit leader = best.get_or_insert(in_passage.end, at)
      if links[at].rank() >= links[leader].rank() { leader = at }
    }
  }

  best.values() + unfinished
}

// An edit of up to this many words doesn't split a piece.
const small_edit = 3

// Returns the pieces of the chain that ends in `last`, each as the stretches that its runs cover.
fn pieces_of(links: [Link], last: Link) -> List<Run> {
  var pieces: List<Run> = [last.run], previous = last.previous
  while previous is some(at) {
    run = links[at].run
    edit piece = pieces[pieces.size - 1]
    shift = (piece.in_text.start - run.in_text.end) - (piece.in_passage.start - run.in_passage.end)
    if max(shift.abs(), piece.in_text.start - run.in_text.end) <= small_edit {
      piece.in_passage.start = run.in_passage.start
      piece.in_text.start = run.in_text.start
    } else {
      pieces.push(run)
    }

    previous = links[at].previous
  }

  pieces.reversed()
}

// Whether a piece is what's left of the passage's words `missing`, and not just a stock phrase. Its
// words count only in a clause of which at least half stands.
fn is_convincing(passage: [Word], text: [Word], piece: Run, missing: Span) -> Bool {
  own = piece.in_passage
  (first, last) = (max(own.start, missing.start), min(own.end, missing.end) - 1)
  start = max(segments.clause_at(passage, first).start, min(own.start, missing.start))
  end = min(segments.clause_at(passage, last).end, max(own.end, missing.end))
  if start >= end { return false }
  nearby = text[..min(piece.in_text.end + max(end - own.end, 0) + small_edit, text.size)][
    max(piece.in_text.start - max(own.start - start, 0) - small_edit, 0)..
  ]

  words = passage[start..end]
  var count = 0, in_clause = 0, balance = 0
  for step in diff.items(words.map(wording.outline_hash), nearby.map(wording.outline_hash)) {
    :same(at, _) | :removed(at) = step else continue
    stands = step is :same(_, _)
    in_clause += Int(stands and not words[at].is_mark())
    balance += if stands { words[at].kind.weight } else { -words[at].kind.weight }
    if words[at].kind.ends_clause or at + 1 == words.size {
      if balance >= 0 { count += in_clause }
      (in_clause, balance) = (0, 0)
    }
  }

  count >= min_standing
}

// Whether all of the passage stands in order, with enough of it before and after what's inserted.
fn is_whole(passage: [Word], text: [Word], first: Run, last: Run) -> Bool {
  [first.in_passage, last.in_passage].all(
    it => passage[it.start..it.end].count(word => not word.is_mark()) >= min_standing
  )
    and edits.only_adds(
      passage.map(wording.outline_hash),
      text[first.in_text.start..last.in_text.end].map(wording.outline_hash),
    )
}

// Whether all that the last piece adds is the passage's period, from a later sentence that happens
// to end alike. The passage's own sentence has then gone on, as it does with a proviso.
fn borrows_period(passage: [Word], text: [Word], pieces: [Run]) -> Bool {
  [.., inner, outer] = pieces else return false
  passage[inner.in_passage.end..].all(word => word.is_mark())
    and text[inner.in_text.end - 1].sentence != text[outer.in_text.end - 1].sentence
}

// Leaves out the pieces at either end that are likely to be a coincidence.
fn without_strays(passage: [Word], text: [Word], all: [Run]) -> List<Run> {
  var pieces = all[..all.size - Int(borrows_period(passage, text, all))]
  if is_whole(passage, text, pieces[0], pieces[pieces.size - 1]) { return pieces }
  while pieces is [.., inner, outer] {
    missing = Span { start: inner.in_passage.end, end: passage.size }
    if is_convincing(passage, text, outer, missing) { break }
    pieces = pieces[..pieces.size - 1]
  }

  while pieces is [outer, inner, ..] {
    if is_convincing(passage, text, outer, Span { start: 0, end: inner.in_passage.start }) { break }
    pieces = pieces[1..]
  }

  pieces
}

// Returns the stretch that a chain's pieces span, unless too much was inserted between them.
fn extent(pieces: [Run], score: Int, text: [Totals]) -> Alignment? {
  (first, last) = (pieces[0], pieces[pieces.size - 1])
  in_text = Span { start: first.in_text.start, end: last.in_text.end }
  in_passage = Span { start: first.in_passage.start, end: last.in_passage.end }
  inserted = text[in_text.end].words - text[in_text.start].words - in_passage.size()
  if inserted <= max_inserted { Alignment { in_text, in_passage, score } } else { none }
}

const max_chains = 8
const max_retries = 3

// `strays` is where the text has the pieces that were left out.
data Chains { found: List<Alignment> = [], strays: List<Span> = [] }

fn best_chains(passage: [Word], text: [Word], runs: [Run], stays_near: Bool) -> Chains {
  in_passage = running_totals(passage)
  enough = in_passage[passage.size].worth / 4
  if runs.sum(it => in_passage[it.in_passage.end].worth - in_passage[it.in_passage.start].worth)
      < enough {
    return Chains {}
  }

  in_text = running_totals(text, stays_near)
  links = link_runs(runs, in_passage, in_text)
  passable = links.filter(it => it.score >= enough)
  var tried = List<Span>(), chains = Chains {}
  for link in passable.sorted_by(it => (-it.score, it.run.in_text.end - it.text_start)) {
    span = Span { start: link.text_start, end: link.run.in_text.end }
    if tried.any(it => it.overlaps(span)) { continue }
    tried.push(span)
    all = pieces_of(links, link)
    pieces = without_strays(passage, text, all)
    chains.strays.append(all.filter(it => not pieces.has(it)).map(it => it.in_text))
    if extent(pieces, link.score, in_text) is some(whole) { chains.found.push(whole) }
    if tried.size == max_chains { break }
  }

  chains
}

// Returns the best few places where the text has the passage's pieces in order. None overlap, and
// they're made only of runs that `is_usable` accepts. If `stays_near`, each run is in the same
// sentence as the one before it, or in its neighbor.
pub fn join(
  passage: [Word],
  text: [Word],
  comparisons: Int,
  stays_near: Bool,
  is_usable: fn(Run) -> Bool,
) -> List<Alignment> {
  var runs = shared_runs(passage, text, comparisons).filter(is_usable)
  var chains = best_chains(passage, text, runs, stays_near)

  // A stray among the inserted words may have taken the place of a real piece beyond them.
  for _ in 0..max_retries {
    strays = chains.strays
    if strays.is_empty() { break }
    runs.retain(
      run => not strays.any(it => it.start <= run.in_text.start and run.in_text.end <= it.end)
    )
    chains = best_chains(passage, text, runs, stays_near)
  }

  chains.found
}
