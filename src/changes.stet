// Decides whether a passage's wording has changed, and lists the words that did.
import ./excerpts { Excerpt }
import ./regrouping { has_lost_period, is_drawn_from }
import ./negations
import ./rewording { account_for, changed_words }
import ./span { Span }
import ./wording { Word }

// `removed` is bytes of the earlier text, and `added` is bytes of the later one.
pub data Change { removed: Span?, added: Span? }

pub type Comparison = kept | altered(List<Change>)

pub spec fn reads_alike(a: [Word], b: [Word]) -> Bool {
  a.size == b.size and every i in 0..a.size { a[i].key == b[i].key }
}

pub fn has_same_keys(a: [Word], b: [Word]) -> Bool {
  claim result == reads_alike(a, b)

  if a.size != b.size { return false }
  for i, word in a {
    if word.key != b[i].key { return false }
  }

  true
}

// Renumbering can make closing words of others, as when a list gains its labels, or its periods
// become semicolons. So they don't count if that's all that has happened after the passage.
fn is_only_regrouped(earlier: Excerpt, later: Excerpt) -> Bool {
  // That never excuses a word that one text has after the passage and the other lacks.
  claim if result {
    is_drawn_from(earlier.sequel(), later.rest) and is_drawn_from(later.sequel(), earlier.rest)
  }

  // Nor does it excuse one that has joined or left them because a period went or came.
  claim if result {
    not has_lost_period(earlier.sequel(), later.rest)
      and not has_lost_period(later.sequel(), earlier.rest)
  }

  not (earlier.closing.is_empty() and later.closing.is_empty())
    and regrouping.goes_on_with(later.words, later.rest, earlier.words, earlier.sequel())
    and regrouping.goes_on_with(earlier.words, earlier.rest, later.words, later.sequel())
}

// A passage that has joined a list, or left one, had no closing words for a negation to move in.
fn moved_in_closing(earlier: Excerpt, later: Excerpt) -> List<Change> {
  if earlier.closing.is_empty() or later.closing.is_empty() { return [] }
  negations.moved(earlier.closing, later.closing)
}

// Whether the changes account for the words after a passage. If those are the same, they're the
// negations that moved.
spec fn explain_after(changes: [Change], earlier: Excerpt, later: Excerpt) -> Bool {
  account_for(changes, earlier.after, later.after)
    or (changes.is_empty() and is_only_regrouped(earlier, later))
    or (reads_alike(earlier.after, later.after) and not reads_alike(earlier.closing, later.closing))
}

fn changes_after(earlier: Excerpt, later: Excerpt) -> List<Change> {
  claim explain_after(result, earlier, later)
  claim result.is_empty()
    == (is_only_regrouped(earlier, later)
      or (reads_alike(earlier.after, later.after) and moved_in_closing(earlier, later).is_empty()))

  if is_only_regrouped(earlier, later) { return [] }
  changed = changed_words(earlier.after, later.after)
  if not changed.is_empty() or has_same_keys(earlier.closing, later.closing) { return changed }
  moved_in_closing(earlier, later)
}

// Whether the changes account in turn for what's before the passage, in it and after it. If the
// same words are before it, the first changes are negations that moved.
pub spec fn explain(changes: [Change], earlier: Excerpt, later: Excerpt) -> Bool {
  any start in 0..=changes.size {
    any end in start..=changes.size {
      (reads_alike(earlier.before, later.before)
          or account_for(changes[..start], earlier.before, later.before))
        and account_for(changes[start..end], earlier.words, later.words)
        and explain_after(changes[end..], earlier, later)
    }
  }
}

proof fn parts_explain(
  before: [Change],
  inside: [Change],
  after: [Change],
  earlier: Excerpt,
  later: Excerpt,
) {
  require reads_alike(earlier.before, later.before)
    or account_for(before, earlier.before, later.before)
  require account_for(inside, earlier.words, later.words), explain_after(after, earlier, later)
  claim explain(before + inside + after, earlier, later)

  spec all = before + inside + after
  spec end = before.size + inside.size
  prove identical(all[..before.size], before)
    and identical(all[before.size..end], inside)
    and identical(all[end..], after)
}

pub fn compare(earlier: Excerpt, later: Excerpt) -> Comparison {
  // Where the words stand in their texts plays no part.
  claim (result is :kept)
    == (reads_alike(earlier.before, later.before)
      and reads_alike(earlier.words, later.words)
      and negations.moved(earlier.lead_in, later.lead_in).is_empty()
      and (is_only_regrouped(earlier, later)
        or (reads_alike(earlier.after, later.after)
          and moved_in_closing(earlier, later).is_empty())))

  // A "not" that now bears on other words is a change, though the wording has the same negations.
  claim if negations.has_crossing(earlier.lead_in, later.lead_in) { result is :altered(_) }
  claim if negations.has_crossing(earlier.closing, later.closing) {
    result is :altered(_) or is_only_regrouped(earlier, later)
  }

  // Nobody is told that all is well when a new figure or a "not" has crept in, or one has gone.
  claim if result is :kept and not is_only_regrouped(earlier, later) {
    every key: Text { earlier.uses(key) == later.uses(key) }
  }

  claim if result is :altered(all) { not all.is_empty() and explain(all, earlier, later) }

  moved = negations.moved(earlier.lead_in, later.lead_in)
  has_same_qualifiers = has_same_keys(earlier.before, later.before)
  after = changes_after(earlier, later)
  is_kept = has_same_qualifiers
    and moved.is_empty()
    and has_same_keys(earlier.words, later.words)
    and after.is_empty()

  if is_kept { return :kept }
  before = if has_same_qualifiers { moved } else { changed_words(earlier.before, later.before) }
  inside = changed_words(earlier.words, later.words)
  proof parts_explain(before, inside, after, earlier, later)
  :altered(before + inside + after)
}
