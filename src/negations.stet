// Notices a negation before a passage that now bears on other words.
import ./changes { Change, has_same_keys, reads_alike }
import ./edits
import ./wording { Word }

spec fn stands_once(words: [Word], at: Int) -> Bool {
  require 0 <= at < words.size

  every i, word in words { i == at or word.key != words[at].key }
}

spec fn negations_in(words: [Word]) -> Int { words.count(word => word.kind is :negation) }

// Whether a telling word, which each wording has once, has passed to the other side of a negation.
pub spec fn has_crossing(earlier: [Word], later: [Word]) -> Bool {
  not reads_alike(earlier, later) and any i in 0..earlier.size {
    any j in 0..later.size {
      earlier[i].kind is :content
        and earlier[i].key == later[j].key
        and stands_once(earlier, i)
        and stands_once(later, j)
        and negations_in(earlier[..i]) != negations_in(later[..j])
    }
  }
}

// "A firm that is not licensed may" has the same negations as "A firm that is licensed may not".
pub fn moved(earlier: [Word], later: [Word]) -> List<Change> {
  claim if reads_alike(earlier, later) { result.is_empty() }
  claim if has_crossing(earlier, later) { not result.is_empty() }

  if has_same_keys(earlier, later) { return [] }
  steps =
    edits.between(earlier, later, word => if word.kind is :list_opener { ":" } else { word.key })
  edited = steps.filter_map(step => match step {
    :removed(at) if earlier[at].kind is :negation =>
      some(Change { removed: earlier[at].span, added: none })
    :added(at) if later[at].kind is :negation =>
      some(Change { removed: none, added: later[at].span })
    else => none
  })

  // The edits may leave a negation standing, and move the words around it instead.
  if not edited.is_empty() { return edited }
  rank = crossed_negation(earlier, later) else return []
  var found = List<Change>()
  if earlier.filter(it => it.kind is :negation).get(rank) is some(word) {
    found.push(Change { removed: word.span, added: none })
  }

  if later.filter(it => it.kind is :negation).get(rank) is some(word) {
    found.push(Change { removed: none, added: word.span })
  }

  found
}

// Returns how many negations come before one that a word has crossed.
fn crossed_negation(earlier: [Word], later: [Word]) -> Int? {
  claim if has_crossing(earlier, later) { result is not none }
  claim if result is some(rank) { 0 <= rank < max(negations_in(earlier), negations_in(later)) }

  (was, now) = (negations_before(earlier), negations_before(later))
  for word in earlier {
    if word.kind is not :content { continue }
    (some(some(a)), some(some(b))) = (was.get(word.key), now.get(word.key)) else continue
    if a != b { return min(a, b) }
  }

  none
}

// For each key, how many negations come before it, or none if it's there more than once.
fn negations_before(words: [Word]) -> Map<Text, Int?> {
  claim every i, word in words {
    if stands_once(words, i) {
      result.get(word.key) is some(some(n)) and n == negations_in(words[..i])
    }
  }

  claim every _, count in result {
    if count is some(n) { 0 <= n <= negations_in(words) }
  }

  var counts = Map<Text, Int?>(), count = 0
  for at, word in words {
    invariant count == negations_in(words[..at])
    invariant every key, side in counts {
      (any i in 0..at { words[i].key == key }) and if side is some(n) { 0 <= n <= count }
    }

    invariant every i in 0..at {
      if stands_once(words, i) {
        counts.get(words[i].key) is some(some(n)) and n == negations_in(words[..i])
      }
    }

    counts[word.key] = if counts.has(word.key) { none } else { some(count) }
    count += Int(word.kind is :negation)
  }

  counts
}
