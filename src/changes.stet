// Decides whether a passage's wording has changed, and lists the words that did.
import ./excerpts { Excerpt }
import ./negations
import ./rewording { account_for, changed_words }
import ./span { Span }
import ./wording { Word }

// `removed` is bytes of the earlier text, and `added` is bytes of the later one.
pub data Change { removed: Span?, added: Span? }

pub type Comparison = kept | altered(List<Change>)

pub spec fn reads_alike(a: [Word], b: [Word]) -> Bool {
  a.size == b.size and every i in 0..a.size { a[i].key == b[i].key }
}

pub fn has_same_keys(a: [Word], b: [Word]) -> Bool {
  claim result == reads_alike(a, b)

  if a.size != b.size { return false }
  for i, word in a {
    if word.key != b[i].key { return false }
  }

  true
}

// Whether the changes account in turn for what's before the passage, in it and after it. If the
// same words are before it, the first changes are negations that moved.
pub spec fn explain(changes: [Change], earlier: Excerpt, later: Excerpt) -> Bool {
  any start in 0..=changes.size {
    any end in start..=changes.size {
      (reads_alike(earlier.before, later.before)
          or account_for(changes[..start], earlier.before, later.before))
        and account_for(changes[start..end], earlier.words, later.words)
        and account_for(changes[end..], earlier.after, later.after)
    }
  }
}

proof fn parts_explain(
  before: [Change],
  inside: [Change],
  after: [Change],
  earlier: Excerpt,
  later: Excerpt,
) {
  require reads_alike(earlier.before, later.before)
    or account_for(before, earlier.before, later.before)
  require account_for(inside, earlier.words, later.words),
    account_for(after, earlier.after, later.after)
  claim explain(before + inside + after, earlier, later)

  spec all = before + inside + after
  spec end = before.size + inside.size
  prove identical(all[..before.size], before)
    and identical(all[before.size..end], inside)
    and identical(all[end..], after)
}

pub fn compare(earlier: Excerpt, later: Excerpt) -> Comparison {
  // Where the words stand in their texts plays no part.
  claim (result is :kept)
    == (reads_alike(earlier.before, later.before)
      and reads_alike(earlier.words, later.words)
      and reads_alike(earlier.after, later.after)
      and negations.moved(earlier.lead_in, later.lead_in).is_empty())

  // A "not" that now bears on other words is a change, though the wording has the same negations.
  claim if negations.has_crossing(earlier.lead_in, later.lead_in) { result is :altered(_) }

  // Nobody is told that all is well when a new figure or a "not" has crept in, or one has gone.
  claim if result is :kept {
    every key: Text { earlier.uses(key) == later.uses(key) }
  }

  claim if result is :altered(all) { not all.is_empty() and explain(all, earlier, later) }

  moved = negations.moved(earlier.lead_in, later.lead_in)
  has_same_qualifiers = has_same_keys(earlier.before, later.before)
  is_kept = has_same_qualifiers
    and moved.is_empty()
    and has_same_keys(earlier.words, later.words)
    and has_same_keys(earlier.after, later.after)

  if is_kept { return :kept }
  before = if has_same_qualifiers { moved } else { changed_words(earlier.before, later.before) }
  inside = changed_words(earlier.words, later.words)
  after = changed_words(earlier.after, later.after)
  proof parts_explain(before, inside, after, earlier, later)
  :altered(before + inside + after)
}
