// Lists the changes that turn one wording into another.
import diff { ItemChange }
import ./changes { Change, has_same_keys, reads_alike }
import ./edits
import ./span { Span }
import ./wording { Word }

// The positions of the words that a change takes out, and of those that it puts in their place.
data Edit { removed: Span, added: Span }

// Whether making these edits to the earlier wording gives the later one.
spec fn turn_into(all: [Edit], earlier: [Word], later: [Word]) -> Bool {
  Edit { removed, added } = all.last() else return reads_alike(earlier, later)
  removed.end <= earlier.size
    and added.end <= later.size
    and (removed.start < removed.end or added.start < added.end)
    and reads_alike(earlier[removed.end..], later[added.end..])
    and turn_into(all[..all.size - 1], earlier[..removed.start], later[..added.start])
}

// Whether the bytes run from the first of the words `at` to the last, or are none for no words.
pub spec fn covers(bytes: Span?, words: [Word], at: Span) -> Bool {
  span = bytes else return at.start == at.end
  at.start < at.end <= words.size
    and span.start == words[at.start].span.start
    and span.end == words[at.end - 1].span.end
}

spec fn quote(changes: [Change], all: [Edit], earlier: [Word], later: [Word]) -> Bool {
  changes.size == all.size and every i, change in changes {
    covers(change.removed, earlier, all[i].removed) and covers(change.added, later, all[i].added)
  }
}

// Whether the changes quote edits that turn the earlier wording into the later one.
pub spec fn account_for(changes: [Change], earlier: [Word], later: [Word]) -> Bool {
  any all: List<Edit> {
    turn_into(all, earlier, later) and quote(changes, all, earlier, later)
  }
}

pub fn changed_words(earlier: [Word], later: [Word]) -> List<Change> {
  claim account_for(result, earlier, later)
  claim result.is_empty() == reads_alike(earlier, later)

  if has_same_keys(earlier, later) {
    prove turn_into(List<Edit>(), earlier, later) and quote([], List<Edit>(), earlier, later)
    return []
  }

  all = edits_between(earlier, later)
  all.map(it => Change {
    removed: wording.bytes_of(earlier[it.removed.start..it.removed.end]),
    added: wording.bytes_of(later[it.added.start..it.added.end]),
  })
}

// If rows are inserted as a sum changes, the old sum is best shown beside its own row's new one.
fn steps_by_row(earlier: [Word], later: [Word]) -> List<ItemChange> {
  plain = edits.between(earlier, later, word => word.key)
  if later.size <= earlier.size or earlier.count(it => it.is_sum) < 2 { return plain }
  by_row = edits.between(earlier, later, wording.row_hash)
  standing = by_row.count(it => it is :same(from, to) and earlier[from].key == later[to].key)
  if standing >= plain.count(it => it is :same(_, _)) { by_row } else { plain }
}

// A proviso may have periods and semicolons of its own, but the passage's is still the last.
fn steps_between(earlier: [Word], later: [Word]) -> List<ItemChange> {
  steps = steps_by_row(earlier, later)
  [:same(_, previous), :same(own, stop)] =
    steps.filter(it => it is :same(_, _)).last_items(2) else return steps
  is_in_proviso = own + 1 == earlier.size
    and stop + 1 < later.size
    and later[previous + 1..stop].any(it => it.key == ":")
  if not is_in_proviso or later[stop].key != "." or later[later.size - 1].key != "." {
    return steps
  }

  edits.between(earlier[..own], later[..later.size - 1], word => word.key)
    + [ItemChange.same(own, later.size - 1)]
}

// The steps only propose which words stand, so a fault in them can't hide a change.
fn edits_between(earlier: [Word], later: [Word]) -> List<Edit> {
  claim turn_into(result, earlier, later)

  var all = List<Edit>(), i = 0, j = 0
  for step in steps_between(earlier, later) {
    // The edits so far are right up to the last word that stands.
    invariant 0 <= i <= earlier.size
      and 0 <= j <= later.size
      and turn_into(all, earlier[..i], later[..j])

    :same(from, to) = step else continue
    if from < i or to < j or earlier[from].key != later[to].key { continue }
    add_edits(edit all, earlier[..from], i, later[..to], j)
    (i, j) = (from + 1, to + 1)
  }

  add_edits(edit all, earlier, i, later, j)
  all
}

// Replaces the words from `from` on with those from `to` on. Words that are next to each other in
// their text make one edit.
fn add_edits(edit all: List<Edit>, earlier: [Word], from: Size, later: [Word], to: Size) {
  proved require from <= earlier.size
    and to <= later.size
    and turn_into(all, earlier[..from], later[..to])
  claim turn_into(all, earlier, later)

  var i = from, j = to
  while i < earlier.size or j < later.size {
    removed = run_from(earlier, i)
    added = if removed.end < earlier.size { Span { start: j, end: j } } else { run_from(later, j) }
    all.push(Edit { removed, added })
    (i, j) = (removed.end, added.end)
  }
}

fn run_from(words: [Word], start: Size) -> Span {
  require start <= words.size
  claim result.start == start and min(start + 1, words.size) <= result.end <= words.size

  var end = min(start + 1, words.size)
  while end < words.size and words[end].position == words[end - 1].position + 1 { end += 1 }
  Span { start, end }
}
