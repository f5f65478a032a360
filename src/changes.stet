// Decides whether a passage's wording has changed, and lists the words that did.
import diff { ItemChange }
import ./edits
import ./sentences
import ./span { Span }
import ./wording { Word }

// A passage, with the words on either side that can change its meaning without touching it, such as
// the "not" before "sell water" or the "million" after "$5". `lead_in` is the earlier words that
// govern it, which show what each of their negations applies to.
pub data Excerpt { lead_in: List<Word>, before: List<Word>, words: List<Word>, after: List<Word> }

// How many words away those are looked for. The clause that opens a list may be any distance away.
const reach = 300

pub fn excerpt(words: [Word], at: Span) -> Excerpt {
  require at.start < at.end <= words.size
  claim result.words == words[at.start..at.end]

  nearby = words[..at.start].last_items(reach)
  var lead_in = own_clauses(words, at.start)
    + opening_clauses(words, at.start)
    + opening_clauses(words, at.end - 1)
  lead_in.retain(word => word.position < at.start)
  lead_in.sort_by(word => word.position)
  lead_in.dedup_by(word => word.position)
  Excerpt {
    before: lead_in.filter(word => word.kind is :negation) + amount_before(nearby, words[at.start]),
    lead_in,
    words: words[at.start..at.end],
    after: qualifiers_after(words[at.end - 1], words[at.end..].first_items(reach)),
  }
}

// The start of a word's own clause, and any clause of its sentence that opens a list with no
// labels. The list's other items don't apply to it.
fn own_clauses(words: [Word], at: Size) -> List<Word> {
  var found = List<Word>(), applies = true
  for word in reverse words[..at].last_items(reach) {
    // A period just before the passage most likely ends a sentence, even after "Inc".
    is_inner = word.position + 1 < at and sentences.goes_on_after(words, word.position)
    if word.kind is :full_stop and not is_inner { break }
    if word.kind.ends_clause and not is_inner {
      applies = word.kind is :list_opener and (applies or not words[word.position + 1].is_labelled)
    }

    if applies { found.push(word) }
  }

  found
}

// The clauses that open each of the labelled lists that a word is in.
fn opening_clauses(words: [Word], at: Size) -> List<Word> {
  var found = List<Word>(), opener = words[at].opener, start = at
  while opener is some(last) {
    opener = words[last].opener
    if last >= start { continue }
    start = last
    while start > 0
        and (not words[start - 1].kind.ends_clause or wording.is_abbreviating(words, start - 1)) {
      start -= 1
    }

    found.extend(words[start..=last])
  }

  found
}

// The rest of an amount that the passage begins in.
fn amount_before(earlier: [Word], first: Word) -> List<Word> {
  if not first.is_quantity() { return [] }
  earlier[
    earlier.find_last_where(it => not it.is_quantity() and it.key != "-").map(at => at + 1) else 0..
  ]
}

// The rest of an amount that the passage ends in, and the negations in the rest of its clause.
fn qualifiers_after(last: Word, later: [Word]) -> List<Word> {
  // In "Permits: 1." the figure is taken for numbering, so a passage can end just short of it.
  if last.kind is :list_opener {
    return later[..later.find_where(it => not it.is_quantity()) else later.size]
  }

  if last.kind.ends_clause { return [] }
  var found = List<Word>(), is_in_amount = last.is_quantity()
  for at, word in later {
    if word.kind.ends_clause and (at == 0 or not sentences.goes_on_after(later, at)) { break }
    is_in_amount = is_in_amount and (word.is_quantity() or word.key is "-" | "/")
    if is_in_amount or word.kind is :negation { found.push(word) }
  }

  found
}

// `removed` is bytes of the earlier text, and `added` is bytes of the later one.
pub data Change { removed: Span?, added: Span? }

pub type Comparison = kept | altered(List<Change>)

spec fn reads_alike(a: [Word], b: [Word]) -> Bool {
  a.size == b.size and every i in 0..a.size { a[i].key == b[i].key }
}

pub fn has_same_keys(a: [Word], b: [Word]) -> Bool {
  claim result == reads_alike(a, b)

  if a.size != b.size { return false }
  for i, word in a {
    if word.key != b[i].key { return false }
  }

  true
}

spec fn Excerpt.uses(self, key: Str) -> Bool {
  (any word in @before { word.key == key })
    or (any word in @words { word.key == key })
    or (any word in @after { word.key == key })
}

pub fn compare(earlier: Excerpt, later: Excerpt) -> Comparison {
  // Where the words stand in their texts plays no part.
  claim (result is :kept)
    == (reads_alike(earlier.before, later.before)
      and reads_alike(earlier.words, later.words)
      and reads_alike(earlier.after, later.after)
      and moved_negations(earlier.lead_in, later.lead_in).is_empty())

  // Nobody is told that all is well when a new figure or a "not" has crept in, or one has gone.
  claim if result is :kept {
    every key: Text { earlier.uses(key) == later.uses(key) }
  }

  moved = moved_negations(earlier.lead_in, later.lead_in)
  has_same_qualifiers = has_same_keys(earlier.before, later.before)
  is_kept = has_same_qualifiers
    and moved.is_empty()
    and has_same_keys(earlier.words, later.words)
    and has_same_keys(earlier.after, later.after)

  if is_kept { return :kept }
  :altered(
    (if has_same_qualifiers { moved } else { changed_words(earlier.before, later.before) })
      + changed_words(earlier.words, later.words)
      + changed_words(earlier.after, later.after)
  )
}

// "A firm that is not licensed may" has the same negations as "A firm that is licensed may not".
fn moved_negations(earlier: [Word], later: [Word]) -> List<Change> {
  claim if reads_alike(earlier, later) { result.is_empty() }

  if has_same_keys(earlier, later) { return [] }
  steps =
    edits.between(earlier, later, word => if word.kind is :list_opener { ":" } else { word.key })
  steps.filter_map(step => match step {
    :removed(at) if earlier[at].kind is :negation =>
      some(Change { removed: earlier[at].span, added: none })
    :added(at) if later[at].kind is :negation =>
      some(Change { removed: none, added: later[at].span })
    else => none
  })
}

// A proviso may have periods and semicolons of its own, but the passage's is still the last.
fn steps_between(earlier: [Word], later: [Word]) -> List<ItemChange> {
  steps = edits.between(earlier, later, word => word.key)
  [:same(_, previous), :same(own, stop)] =
    steps.filter(it => it is :same(_, _)).last_items(2) else return steps
  is_in_proviso = own + 1 == earlier.size
    and stop + 1 < later.size
    and later[previous + 1..stop].any(it => it.key == ":")
  if not is_in_proviso or later[stop].key != "." or later[later.size - 1].key != "." {
    return steps
  }

  edits.between(earlier[..own], later[..later.size - 1], word => word.key)
}

// Words that changed next to each other make one change.
fn changed_words(earlier: [Word], later: [Word]) -> List<Change> {
  var changes = List<Change>(), removed = List<Word>(), added = List<Word>()
  for step in steps_between(earlier, later) {
    match step {
      :removed(at) => {
        if not continues(removed, earlier[at]) { close(edit changes, edit removed, edit added) }
        removed.push(earlier[at])
      }
      :added(at) => {
        if not continues(added, later[at]) { close(edit changes, edit removed, edit added) }
        added.push(later[at])
      }
      :same(_, _) => close(edit changes, edit removed, edit added)
    }
  }

  close(edit changes, edit removed, edit added)
  changes
}

fn continues(run: [Word], word: Word) -> Bool {
  last = run.last() else return true
  last.position + 1 == word.position
}

fn close(edit changes: List<Change>, edit removed: List<Word>, edit added: List<Word>) {
  if removed.is_empty() and added.is_empty() { return }
  changes.push(Change { removed: wording.bytes_of(removed), added: wording.bytes_of(added) })
  removed.clear()
  added.clear()
}
