// Gathers the words around a passage that bear on its meaning.
import ./sentences
import ./span { Span }
import ./wording { Word }

// A passage, with the words on either side that can change its meaning without touching it, such as
// the "not" before "sell water" or the "million" after "$5". `lead_in` is the earlier words that
// govern it, which show what each of their negations applies to.
pub data Excerpt { lead_in: List<Word>, before: List<Word>, words: List<Word>, after: List<Word> }

// How many words away those are looked for. The clause that opens a list may be any distance away.
const reach = 300

pub fn excerpt(words: [Word], at: Span) -> Excerpt {
  require at.start < at.end <= words.size
  claim result.words == words[at.start..at.end]

  nearby = words[..at.start].last_items(reach)
  var lead_in = own_clauses(words, at.start)
    + opening_clauses(words, at.start)
    + opening_clauses(words, at.end - 1)
  lead_in.retain(word => word.position < at.start)
  lead_in.sort_by(word => word.position)
  lead_in.dedup_by(word => word.position)
  Excerpt {
    before: lead_in.filter(word => word.kind is :negation) + amount_before(nearby, words[at.start]),
    lead_in,
    words: words[at.start..at.end],
    after: qualifiers_after(words[at.end - 1], words[at.end..].first_items(reach)),
  }
}

// The start of a word's own clause, and any clause of its sentence that opens a list with no
// labels. The list's other items don't apply to it.
fn own_clauses(words: [Word], at: Size) -> List<Word> {
  var found = List<Word>(), applies = true
  for word in reverse words[..at].last_items(reach) {
    // A period just before the passage most likely ends a sentence, even after "Inc".
    is_inner = word.position + 1 < at and sentences.goes_on_after(words, word.position)
    if word.kind is :full_stop and not is_inner { break }
    if word.kind.ends_clause and not is_inner {
      applies = word.kind is :list_opener and (applies or not words[word.position + 1].is_labelled)
    }

    if applies { found.push(word) }
  }

  found
}

// The clauses that open each of the labelled lists that a word is in.
fn opening_clauses(words: [Word], at: Size) -> List<Word> {
  var found = List<Word>(), opener = words[at].opener, start = at
  while opener is some(last) {
    opener = words[last].opener
    if last >= start { continue }
    start = last
    while start > 0
        and (not words[start - 1].kind.ends_clause or wording.is_abbreviating(words, start - 1)) {
      start -= 1
    }

    found.extend(words[start..=last])
  }

  found
}

// The rest of an amount that the passage begins in.
fn amount_before(earlier: [Word], first: Word) -> List<Word> {
  if not first.is_quantity() { return [] }
  earlier[
    earlier.find_last_where(it => not it.is_quantity() and it.key != "-").map(at => at + 1) else 0..
  ]
}

// The rest of an amount that the passage ends in, and the negations in the rest of its clause.
fn qualifiers_after(last: Word, later: [Word]) -> List<Word> {
  // In "Permits: 1." the figure is taken for numbering, so a passage can end just short of it.
  if last.kind is :list_opener {
    return later[..later.find_where(it => not it.is_quantity()) else later.size]
  }

  if last.kind.ends_clause { return [] }
  var found = List<Word>(), is_in_amount = last.is_quantity()
  for at, word in later {
    if word.kind.ends_clause and (at == 0 or not sentences.goes_on_after(later, at)) { break }
    is_in_amount = is_in_amount and (word.is_quantity() or word.key is "-" | "/")
    if is_in_amount or word.kind is :negation { found.push(word) }
  }

  found
}

pub spec fn Excerpt.uses(self, key: Str) -> Bool {
  (any word in @before { word.key == key })
    or (any word in @words { word.key == key })
    or (any word in @after { word.key == key })
}
