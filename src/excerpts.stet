// Gathers the words around a passage that bear on its meaning.
import ./bearing
import ./sentences { is_inner_period, may_be_inner_period }
import ./span { Span }
import ./wording { Word }

// A passage, with the words on either side that can change its meaning without touching it, such as
// the "not" before "sell water" or the "million" after "$5". `lead_in` is the earlier words that
// govern it, and `closing` is the words that close its lists. They show what each of their
// negations applies to. `rest` is all of the text after it.
pub data Excerpt {
  lead_in: List<Word>,
  before: List<Word>,
  words: List<Word>,
  after: List<Word>,
  closing: List<Word>,
  rest: [Word],
}

// The text after the passage, up to the last word that bears on it.
pub fn Excerpt.sequel(self) -> [Word] {
  last = max(@after.last()?.position else 0, @closing.last()?.position else 0)
  @rest[..@rest.partition_point(it => it.position <= last)]
}

// How many words away those are looked for. The words that open or close a labelled list may be any
// distance away.
const reach = 300

spec fn is_one_clause(words: [Word]) -> Bool {
  every word in words { not word.kind.ends_clause }
}

pub fn excerpt(words: [Word], at: Span) -> Excerpt {
  require at.start < at.end <= words.size
  proved require wording.are_in_place(words)
  claim result.words == words[at.start..at.end]
  claim result.lead_in == bearing.lead_in(words, at)
  claim result.before == bearing.before(words, at)
  claim result.after == bearing.after(words, at)
  claim result.closing == bearing.closing(words, at)
  claim result.rest == words[at.end..]

  // A highlight that leaves out the "not" of its own clause, or of its list, doesn't escape it.
  claim every i in max(at.start - 300, 0)..at.start {
    if words[i].kind is :negation and is_one_clause(words[i..at.start]) {
      result.before.has(words[i])
    }
  }

  claim every i in at.end..min(at.end + 300, words.size) {
    if words[i].kind is :negation and is_one_clause(words[at.end - 1..i]) {
      result.after.has(words[i])
    }
  }

  claim if words[at.start].opener is some(colon) {
    every i in 0..colon {
      if words[i].kind is :negation and is_one_clause(words[i..colon]) {
        result.before.has(words[i])
      }
    }
  }

  (lead_in, closing) = (governing_words(words, at), closing_words(words, at))
  Excerpt {
    before: lead_in.filter(word => word.kind is :negation) + amount_before(words, at),
    lead_in,
    words: words[at.start..at.end],
    after: following_words(words, at, closing),
    closing,
    rest: words[at.end..],
  }
}

fn governing_words(words: [Word], at: Span) -> List<Word> {
  proved require at.start < at.end <= words.size and wording.are_in_place(words)
  claim result == bearing.lead_in(words, at)

  var positions = own_clauses(words, at.start)
    + opening_clauses(words, at.start)
    + opening_clauses(words, at.end - 1)
  positions.retain(it => it < at.start)
  positions.sort()
  positions.dedup()
  proof picks_out(words, positions, it => bearing.governs(words, it, at))
  positions.map(it => words[it])
}

// The start of a word's own clause, and any clause of its sentence that opens a list with no
// labels. The list's other items don't apply to it.
fn own_clauses(words: [Word], at: Size) -> List<Size> {
  proved require at < words.size
  claim every i: Size {
    result.has(i) == (i < at and bearing.is_in_own_clause(words, i, at))
  }

  var found = List<Size>(), applies = true
  for i in reverse max(at - reach, 0)..at {
    invariant every j: Size {
      found.has(j) == (i <= j < at and bearing.is_in_own_clause(words, j, at))
    }

    invariant applies == bearing.is_in_own_clause(words, i, at)

    kind = words[i].kind
    is_inner = is_inner_period(words, i, is_at_edge: i + 1 == at)
    if kind is :full_stop and not is_inner { break }
    if kind.ends_clause and not is_inner {
      applies = kind is :list_opener and (applies or not words[i + 1].is_labelled)
    }

    if applies { found.push(i) }
  }

  found
}

// The clauses that open each of the labelled lists that a word is in.
fn opening_clauses(words: [Word], at: Size) -> List<Size> {
  proved require at < words.size and wording.are_in_place(words)
  claim every i: Size { result.has(i) == bearing.opens_list_of(words, i, at) }

  var found = List<Size>(), item = at, start = at
  while words[item].opener is some(last) {
    invariant every i: Size {
      bearing.opens_list_of(words, i, at) == (found.has(i) or bearing.opens_list_of(words, i, item))
    }

    invariant if start < at {
      start <= item and every i: Size {
        if bearing.is_in_clause_to(words, i, item) { found.has(i) }
      }
    }

    invariant if start < at { bearing.is_in_clause_to(words, start, item) } else { item == at }

    item = last
    if last >= start { continue }
    start = clause_start(words, last)
    found.extend(positions_from(start, last))
  }

  found
}

fn positions_from(first: Size, last: Size) -> List<Size> {
  require first <= last
  claim every i: Size { result.has(i) == (first <= i <= last) }

  List.filled_by(last + 1 - first, i => Size(first + i))
}

fn clause_start(words: [Word], last: Size) -> Size {
  proved require last < words.size
  claim result <= last
  claim every i: Size {
    bearing.is_in_clause_to(words, i, last) == (result <= i <= last)
  }

  var start = last
  while start > 0
      and (not words[start - 1].kind.ends_clause or may_be_inner_period(words, start - 1)) {
    start -= 1
  }

  start
}

// The rest of an amount that the passage begins in.
fn amount_before(words: [Word], at: Span) -> List<Word> {
  proved require at.start < words.size and wording.are_in_place(words)
  claim result == words.filter(word => bearing.leads_amount(words, word.position, at))

  var start = at.start
  while words[at.start].is_quantity()
      and start > max(at.start - reach, 0)
      and (words[start - 1].is_quantity() or words[start - 1].key == "-") {
    start -= 1
  }

  proof picks_stretch(words, start, at.start, it => bearing.leads_amount(words, it, at))
  words[start..at.start]
}

// The rest of an amount that the passage ends in, and the negations in the rest of its clause.
fn qualifiers_after(words: [Word], at: Span) -> List<Word> {
  proved require at.start < at.end <= words.size and wording.are_in_place(words)
  claim result == words.filter(word => bearing.qualifies(words, word.position, at))

  (last, later) = (words[at.end - 1], words[at.end..].first_items(reach))

  // In "Permits: 1." the figure is taken for numbering, so a passage can end just short of it.
  if last.kind is :list_opener {
    size = later.find_where(it => not it.is_quantity()) else later.size
    proof picks_stretch(words, at.end, at.end + size, it => bearing.qualifies(words, it, at))
    return later[..size]
  }

  if last.kind.ends_clause and not is_inner_period(words, at.end - 1, is_at_edge: true) {
    return []
  }

  var found = List<Size>(), is_in_amount = last.is_quantity()
  for i in at.end..at.end + later.size {
    invariant every j in 1..found.size { found[j - 1] < found[j] }
    invariant every j in found { j < i and bearing.qualifies(words, j, at) }
    invariant every j in 0..i {
      if bearing.qualifies(words, j, at) { found.has(j) }
    }

    invariant every j in at.end..i {
      if words[j].kind.ends_clause {
        bearing.is_mid_sentence(words, j) and (j > at.end or bearing.is_run_on(words, j))
      }
    }

    invariant is_in_amount
      == (last.is_quantity() and every j in at.end..i {
        words[j].kind is :amount | :unit or words[j].key is "-" | "/"
      })

    word = words[i]
    if word.kind.ends_clause and not is_inner_period(words, i, is_at_edge: i == at.end) { break }
    is_in_amount = is_in_amount and (word.is_quantity() or word.key is "-" | "/")
    if is_in_amount or word.kind is :negation { found.push(i) }
  }

  proof picks_out(words, found, it => bearing.qualifies(words, it, at))
  found.map(it => words[it])
}

// The closing words of the lists that the passage ends in.
fn closing_words(words: [Word], at: Span) -> List<Word> {
  proved require at.start < at.end <= words.size and wording.are_in_place(words)
  claim result == bearing.closing(words, at)

  last = at.end - 1
  var found = List<Size>()
  for i in at.end..words.size {
    invariant every j in last..i { words[j].sentence == words[last].sentence }

    if words[i].sentence != words[last].sentence { break }
    if words[i].closes.any(it => it.start <= last < it.end) { found.push(i) }
  }

  proof picks_out(words, found, it => bearing.closes_list(words, it, at))
  found.map(it => words[it])
}

fn following_words(words: [Word], at: Span, closing: [Word]) -> List<Word> {
  proved require at.start < at.end <= words.size and wording.are_in_place(words)
  proved require closing == bearing.closing(words, at)
  claim result == bearing.after(words, at)

  var positions = (qualifiers_after(words, at) + closing.filter(it => it.kind is :negation)).map(
    it => it.position
  )
  positions.sort()
  positions.dedup()
  proof picks_out(words, positions, it => bearing.follows(words, it, at))
  positions.map(it => words[it])
}

pub spec fn Excerpt.uses(self, key: Str) -> Bool {
  (any word in @before { word.key == key })
    or (any word in @words { word.key == key })
    or (any word in @after { word.key == key })
}

// The two lemmas say when some of a text's words are just those that a test picks.
proof fn picks_out(words: [Word], positions: [Size], is_wanted: fn(Int) -> Bool) {
  require every i, word in words { word.position == i }
  require every i in 1..positions.size { positions[i - 1] < positions[i] }
  require every it in positions { it < words.size and is_wanted(it) }
  require every i in 0..words.size {
    if is_wanted(i) { positions.has(i) }
  }

  claim positions.map(it => words[it]) == words.filter(word => is_wanted(word.position))
}

proof fn picks_stretch(words: [Word], start: Int, end: Int, is_wanted: fn(Int) -> Bool) {
  require 0 <= start <= end <= words.size
  require every i, word in words { word.position == i }
  require every i in 0..words.size { is_wanted(i) == (start <= i < end) }
  claim words[start..end] == words.filter(word => is_wanted(word.position))
}
