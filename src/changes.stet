// Decides whether a passage's wording has changed, and lists the words that did.
import diff { ItemChange }
import ./edits
import ./excerpts { Excerpt }
import ./span { Span }
import ./wording { Word }

// `removed` is bytes of the earlier text, and `added` is bytes of the later one.
pub data Change { removed: Span?, added: Span? }

pub type Comparison = kept | altered(List<Change>)

spec fn reads_alike(a: [Word], b: [Word]) -> Bool {
  a.size == b.size and every i in 0..a.size { a[i].key == b[i].key }
}

pub fn has_same_keys(a: [Word], b: [Word]) -> Bool {
  claim result == reads_alike(a, b)

  if a.size != b.size { return false }
  for i, word in a {
    if word.key != b[i].key { return false }
  }

  true
}

pub fn compare(earlier: Excerpt, later: Excerpt) -> Comparison {
  // Where the words stand in their texts plays no part.
  claim (result is :kept)
    == (reads_alike(earlier.before, later.before)
      and reads_alike(earlier.words, later.words)
      and reads_alike(earlier.after, later.after)
      and moved_negations(earlier.lead_in, later.lead_in).is_empty())

  // A "not" that now bears on other words is a change, though the wording has the same negations.
  claim if has_crossing(earlier.lead_in, later.lead_in) { result is :altered(_) }

  // Nobody is told that all is well when a new figure or a "not" has crept in, or one has gone.
  claim if result is :kept {
    every key: Text { earlier.uses(key) == later.uses(key) }
  }

  moved = moved_negations(earlier.lead_in, later.lead_in)
  has_same_qualifiers = has_same_keys(earlier.before, later.before)
  is_kept = has_same_qualifiers
    and moved.is_empty()
    and has_same_keys(earlier.words, later.words)
    and has_same_keys(earlier.after, later.after)

  if is_kept { return :kept }
  :altered(
    (if has_same_qualifiers { moved } else { changed_words(earlier.before, later.before) })
      + changed_words(earlier.words, later.words)
      + changed_words(earlier.after, later.after)
  )
}

spec fn stands_once(words: [Word], at: Int) -> Bool {
  require 0 <= at < words.size

  every i, word in words { i == at or word.key != words[at].key }
}

spec fn negations_in(words: [Word]) -> Int { words.count(word => word.kind is :negation) }

// Whether a telling word, which each wording has once, has passed to the other side of a negation.
pub spec fn has_crossing(earlier: [Word], later: [Word]) -> Bool {
  not reads_alike(earlier, later) and any i in 0..earlier.size {
    any j in 0..later.size {
      earlier[i].kind is :content
        and earlier[i].key == later[j].key
        and stands_once(earlier, i)
        and stands_once(later, j)
        and negations_in(earlier[..i]) != negations_in(later[..j])
    }
  }
}

// "A firm that is not licensed may" has the same negations as "A firm that is licensed may not".
fn moved_negations(earlier: [Word], later: [Word]) -> List<Change> {
  claim if reads_alike(earlier, later) { result.is_empty() }
  claim if has_crossing(earlier, later) { not result.is_empty() }

  if has_same_keys(earlier, later) { return [] }
  steps =
    edits.between(earlier, later, word => if word.kind is :list_opener { ":" } else { word.key })
  moved = steps.filter_map(step => match step {
    :removed(at) if earlier[at].kind is :negation =>
      some(Change { removed: earlier[at].span, added: none })
    :added(at) if later[at].kind is :negation =>
      some(Change { removed: none, added: later[at].span })
    else => none
  })

  // The edits may leave a negation standing, and move the words around it instead.
  if not moved.is_empty() { return moved }
  rank = crossed_negation(earlier, later) else return []
  var changes = List<Change>()
  if earlier.filter(it => it.kind is :negation).get(rank) is some(word) {
    changes.push(Change { removed: word.span, added: none })
  }

  if later.filter(it => it.kind is :negation).get(rank) is some(word) {
    changes.push(Change { removed: none, added: word.span })
  }

  changes
}

// Returns how many negations come before one that a word has crossed.
fn crossed_negation(earlier: [Word], later: [Word]) -> Int? {
  claim if has_crossing(earlier, later) { result is not none }
  claim if result is some(rank) { 0 <= rank < max(negations_in(earlier), negations_in(later)) }

  (was, now) = (negations_before(earlier), negations_before(later))
  for word in earlier {
    if word.kind is not :content { continue }
    (some(some(a)), some(some(b))) = (was.get(word.key), now.get(word.key)) else continue
    if a != b { return min(a, b) }
  }

  none
}

// For each key, how many negations come before it, or none if it's there more than once.
fn negations_before(words: [Word]) -> Map<Text, Int?> {
  claim every i, word in words {
    if stands_once(words, i) {
      result.get(word.key) is some(some(n)) and n == negations_in(words[..i])
    }
  }

  claim every _, count in result {
    if count is some(n) { 0 <= n <= negations_in(words) }
  }

  var counts = Map<Text, Int?>(), count = 0
  for at, word in words {
    invariant count == negations_in(words[..at])
    invariant every key, found in counts {
      (any i in 0..at { words[i].key == key }) and if found is some(n) { 0 <= n <= count }
    }

    invariant every i in 0..at {
      if stands_once(words, i) {
        counts.get(words[i].key) is some(some(n)) and n == negations_in(words[..i])
      }
    }

    counts[word.key] = if counts.has(word.key) { none } else { some(count) }
    count += Int(word.kind is :negation)
  }

  counts
}

// A proviso may have periods and semicolons of its own, but the passage's is still the last.
fn steps_between(earlier: [Word], later: [Word]) -> List<ItemChange> {
  steps = edits.between(earlier, later, word => word.key)
  [:same(_, previous), :same(own, stop)] =
    steps.filter(it => it is :same(_, _)).last_items(2) else return steps
  is_in_proviso = own + 1 == earlier.size
    and stop + 1 < later.size
    and later[previous + 1..stop].any(it => it.key == ":")
  if not is_in_proviso or later[stop].key != "." or later[later.size - 1].key != "." {
    return steps
  }

  edits.between(earlier[..own], later[..later.size - 1], word => word.key)
}

// Words that changed next to each other make one change.
fn changed_words(earlier: [Word], later: [Word]) -> List<Change> {
  var changes = List<Change>(), removed = List<Word>(), added = List<Word>()
  for step in steps_between(earlier, later) {
    match step {
      :removed(at) => {
        if not continues(removed, earlier[at]) { close(edit changes, edit removed, edit added) }
        removed.push(earlier[at])
      }
      :added(at) => {
        if not continues(added, later[at]) { close(edit changes, edit removed, edit added) }
        added.push(later[at])
      }
      :same(_, _) => close(edit changes, edit removed, edit added)
    }
  }

  close(edit changes, edit removed, edit added)
  changes
}

fn continues(run: [Word], word: Word) -> Bool {
  last = run.last() else return true
  last.position + 1 == word.position
}

fn close(edit changes: List<Change>, edit removed: List<Word>, edit added: List<Word>) {
  if removed.is_empty() and added.is_empty() { return }
  changes.push(Change { removed: wording.bytes_of(removed), added: wording.bytes_of(added) })
  removed.clear()
  added.clear()
}
