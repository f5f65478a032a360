// Decides whether a passage's wording has changed, and lists the words that did.
import diff { ItemChange }
import ./edits
import ./excerpts { Excerpt }
import ./span { Span }
import ./wording { Word }

// `removed` is bytes of the earlier text, and `added` is bytes of the later one.
pub data Change { removed: Span?, added: Span? }

pub type Comparison = kept | altered(List<Change>)

spec fn reads_alike(a: [Word], b: [Word]) -> Bool {
  a.size == b.size and every i in 0..a.size { a[i].key == b[i].key }
}

pub fn has_same_keys(a: [Word], b: [Word]) -> Bool {
  claim result == reads_alike(a, b)

  if a.size != b.size { return false }
  for i, word in a {
    if word.key != b[i].key { return false }
  }

  true
}

// Whether the changes account in turn for what's before the passage, in it and after it. If the
// same words are before it, the first changes are negations that moved.
pub spec fn explain(changes: [Change], earlier: Excerpt, later: Excerpt) -> Bool {
  any start in 0..=changes.size {
    any end in start..=changes.size {
      (reads_alike(earlier.before, later.before)
          or account_for(changes[..start], earlier.before, later.before))
        and account_for(changes[start..end], earlier.words, later.words)
        and account_for(changes[end..], earlier.after, later.after)
    }
  }
}

proof fn parts_explain(
  before: [Change],
  inside: [Change],
  after: [Change],
  earlier: Excerpt,
  later: Excerpt,
) {
  require reads_alike(earlier.before, later.before)
    or account_for(before, earlier.before, later.before)
  require account_for(inside, earlier.words, later.words),
    account_for(after, earlier.after, later.after)
  claim explain(before + inside + after, earlier, later)

  spec all = before + inside + after
  spec end = before.size + inside.size
  prove identical(all[..before.size], before)
    and identical(all[before.size..end], inside)
    and identical(all[end..], after)
}

pub fn compare(earlier: Excerpt, later: Excerpt) -> Comparison {
  // Where the words stand in their texts plays no part.
  claim (result is :kept)
    == (reads_alike(earlier.before, later.before)
      and reads_alike(earlier.words, later.words)
      and reads_alike(earlier.after, later.after)
      and moved_negations(earlier.lead_in, later.lead_in).is_empty())

  // A "not" that now bears on other words is a change, though the wording has the same negations.
  claim if has_crossing(earlier.lead_in, later.lead_in) { result is :altered(_) }

  // Nobody is told that all is well when a new figure or a "not" has crept in, or one has gone.
  claim if result is :kept {
    every key: Text { earlier.uses(key) == later.uses(key) }
  }

  claim if result is :altered(all) { not all.is_empty() and explain(all, earlier, later) }

  moved = moved_negations(earlier.lead_in, later.lead_in)
  has_same_qualifiers = has_same_keys(earlier.before, later.before)
  is_kept = has_same_qualifiers
    and moved.is_empty()
    and has_same_keys(earlier.words, later.words)
    and has_same_keys(earlier.after, later.after)

  if is_kept { return :kept }
  before = if has_same_qualifiers { moved } else { changed_words(earlier.before, later.before) }
  inside = changed_words(earlier.words, later.words)
  after = changed_words(earlier.after, later.after)
  proof parts_explain(before, inside, after, earlier, later)
  :altered(before + inside + after)
}

spec fn stands_once(words: [Word], at: Int) -> Bool {
  require 0 <= at < words.size

  every i, word in words { i == at or word.key != words[at].key }
}

spec fn negations_in(words: [Word]) -> Int { words.count(word => word.kind is :negation) }

// Whether a telling word, which each wording has once, has passed to the other side of a negation.
pub spec fn has_crossing(earlier: [Word], later: [Word]) -> Bool {
  not reads_alike(earlier, later) and any i in 0..earlier.size {
    any j in 0..later.size {
      earlier[i].kind is :content
        and earlier[i].key == later[j].key
        and stands_once(earlier, i)
        and stands_once(later, j)
        and negations_in(earlier[..i]) != negations_in(later[..j])
    }
  }
}

// "A firm that is not licensed may" has the same negations as "A firm that is licensed may not".
fn moved_negations(earlier: [Word], later: [Word]) -> List<Change> {
  claim if reads_alike(earlier, later) { result.is_empty() }
  claim if has_crossing(earlier, later) { not result.is_empty() }

  if has_same_keys(earlier, later) { return [] }
  steps =
    edits.between(earlier, later, word => if word.kind is :list_opener { ":" } else { word.key })
  moved = steps.filter_map(step => match step {
    :removed(at) if earlier[at].kind is :negation =>
      some(Change { removed: earlier[at].span, added: none })
    :added(at) if later[at].kind is :negation =>
      some(Change { removed: none, added: later[at].span })
    else => none
  })

  // The edits may leave a negation standing, and move the words around it instead.
  if not moved.is_empty() { return moved }
  rank = crossed_negation(earlier, later) else return []
  var changes = List<Change>()
  if earlier.filter(it => it.kind is :negation).get(rank) is some(word) {
    changes.push(Change { removed: word.span, added: none })
  }

  if later.filter(it => it.kind is :negation).get(rank) is some(word) {
    changes.push(Change { removed: none, added: word.span })
  }

  changes
}

// Returns how many negations come before one that a word has crossed.
fn crossed_negation(earlier: [Word], later: [Word]) -> Int? {
  claim if has_crossing(earlier, later) { result is not none }
  claim if result is some(rank) { 0 <= rank < max(negations_in(earlier), negations_in(later)) }

  (was, now) = (negations_before(earlier), negations_before(later))
  for word in earlier {
    if word.kind is not :content { continue }
    (some(some(a)), some(some(b))) = (was.get(word.key), now.get(word.key)) else continue
    if a != b { return min(a, b) }
  }

  none
}

// For each key, how many negations come before it, or none if it's there more than once.
fn negations_before(words: [Word]) -> Map<Text, Int?> {
  claim every i, word in words {
    if stands_once(words, i) {
      result.get(word.key) is some(some(n)) and n == negations_in(words[..i])
    }
  }

  claim every _, count in result {
    if count is some(n) { 0 <= n <= negations_in(words) }
  }

  var counts = Map<Text, Int?>(), count = 0
  for at, word in words {
    invariant count == negations_in(words[..at])
    invariant every key, found in counts {
      (any i in 0..at { words[i].key == key }) and if found is some(n) { 0 <= n <= count }
    }

    invariant every i in 0..at {
      if stands_once(words, i) {
        counts.get(words[i].key) is some(some(n)) and n == negations_in(words[..i])
      }
    }

    counts[word.key] = if counts.has(word.key) { none } else { some(count) }
    count += Int(word.kind is :negation)
  }

  counts
}

// A proviso may have periods and semicolons of its own, but the passage's is still the last.
fn steps_between(earlier: [Word], later: [Word]) -> List<ItemChange> {
  steps = edits.between(earlier, later, word => word.key)
  [:same(_, previous), :same(own, stop)] =
    steps.filter(it => it is :same(_, _)).last_items(2) else return steps
  is_in_proviso = own + 1 == earlier.size
    and stop + 1 < later.size
    and later[previous + 1..stop].any(it => it.key == ":")
  if not is_in_proviso or later[stop].key != "." or later[later.size - 1].key != "." {
    return steps
  }

  edits.between(earlier[..own], later[..later.size - 1], word => word.key)
    + [ItemChange.same(own, later.size - 1)]
}

// The positions of the words that a change takes out, and of those that it puts in their place.
pub data Edit { removed: Span, added: Span }

// Whether making these edits to the earlier wording gives the later one.
pub spec fn turn_into(all: [Edit], earlier: [Word], later: [Word]) -> Bool {
  Edit { removed, added } = all.last() else return reads_alike(earlier, later)
  removed.end <= earlier.size
    and added.end <= later.size
    and (removed.start < removed.end or added.start < added.end)
    and reads_alike(earlier[removed.end..], later[added.end..])
    and turn_into(all[..all.size - 1], earlier[..removed.start], later[..added.start])
}

// Whether the bytes run from the first of the words `at` to the last, or are none for no words.
pub spec fn covers(bytes: Span?, words: [Word], at: Span) -> Bool {
  span = bytes else return at.start == at.end
  at.start < at.end <= words.size
    and span.start == words[at.start].span.start
    and span.end == words[at.end - 1].span.end
}

pub spec fn quote(changes: [Change], all: [Edit], earlier: [Word], later: [Word]) -> Bool {
  changes.size == all.size and every i, change in changes {
    covers(change.removed, earlier, all[i].removed) and covers(change.added, later, all[i].added)
  }
}

// Whether the changes quote edits that turn the earlier wording into the later one.
pub spec fn account_for(changes: [Change], earlier: [Word], later: [Word]) -> Bool {
  any all: List<Edit> {
    turn_into(all, earlier, later) and quote(changes, all, earlier, later)
  }
}

fn changed_words(earlier: [Word], later: [Word]) -> List<Change> {
  claim account_for(result, earlier, later)
  claim result.is_empty() == reads_alike(earlier, later)

  if has_same_keys(earlier, later) {
    prove turn_into(List<Edit>(), earlier, later) and quote([], List<Edit>(), earlier, later)
    return []
  }

  all = edits_between(earlier, later)
  changes = all.map(it => Change {
    removed: wording.bytes_of(earlier[it.removed.start..it.removed.end]),
    added: wording.bytes_of(later[it.added.start..it.added.end]),
  })

  prove quote(changes, all, earlier, later)
  changes
}

// The steps only propose which words stand, so a fault in them can't hide a change.
fn edits_between(earlier: [Word], later: [Word]) -> List<Edit> {
  claim turn_into(result, earlier, later)

  var all = List<Edit>(), i = 0, j = 0
  for step in steps_between(earlier, later) {
    invariant 0 <= i <= earlier.size
      and 0 <= j <= later.size
      and turn_into(all, earlier[..i], later[..j])

    :same(from, to) = step else continue
    if from < i or to < j or earlier[from].key != later[to].key { continue }
    add_edits(edit all, earlier[..from], i, later[..to], j)
    (i, j) = (from + 1, to + 1)
  }

  add_edits(edit all, earlier, i, later, j)
  all
}

// Replaces the words from `from` on with those from `to` on. Words that are next to each other in
// their text make one edit.
fn add_edits(edit all: List<Edit>, earlier: [Word], from: Size, later: [Word], to: Size) {
  proved require from <= earlier.size
    and to <= later.size
    and turn_into(all, earlier[..from], later[..to])
  claim turn_into(all, earlier, later)

  var i = from, j = to
  while i < earlier.size or j < later.size {
    invariant i <= earlier.size and j <= later.size and turn_into(all, earlier[..i], later[..j])

    removed = run_from(earlier, i)
    added = if removed.end < earlier.size { Span { start: j, end: j } } else { run_from(later, j) }
    all.push(Edit { removed, added })
    (i, j) = (removed.end, added.end)
  }
}

fn run_from(words: [Word], start: Size) -> Span {
  require start <= words.size
  claim result.start == start and min(start + 1, words.size) <= result.end <= words.size

  var end = min(start + 1, words.size)
  while end < words.size and words[end].position == words[end - 1].position + 1 { end += 1 }
  Span { start, end }
}
