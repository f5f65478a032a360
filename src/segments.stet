// Splits words into sentences, items and clauses, and finds those around a stretch. A provision is
// a sentence or a labelled item.
import ./pieces
import ./sentences
import ./span { Side, Span }
import ./vocabulary
import ./wording { Word }

// Splits words wherever `begins` is true of one, given the one before it.
fn split(words: [Word], begins: fn(Word, Word) -> Bool) -> List<Span> {
  var all = List<Span>()
  for at, word in words {
    if edit all.last() is some(last) and not begins(words[at - 1], word) {
      last.end = at + 1
    } else {
      all.push(Span { start: at, end: at + 1 })
    }
  }

  all
}

pub fn sentences_in(words: [Word]) -> List<Span> {
  split(words, (before, word) => word.sentence != before.sentence)
}

fn begins_provision(before: Word, word: Word) -> Bool {
  word.is_labelled or word.sentence != before.sentence
}

pub fn provisions_in(words: [Word]) -> List<Span> { split(words, begins_provision) }

// The provisions, split again after each semicolon.
pub fn items_in(words: [Word]) -> List<Span> {
  split(words, (before, word) => begins_provision(before, word) or before.kind is :semicolon)
}

// The provisions, split again after each semicolon or colon.
pub fn clauses_in(words: [Word]) -> List<Span> {
  split(words, (before, word) => {
    begins_provision(before, word) or before.kind is :semicolon | :list_opener
  })
}

// What one of those makes of the stretch `at`, as positions in the whole text, starting at a side.
pub fn from_side(
  side: Side,
  words: [Word],
  at: Span,
  parts_in: fn([Word]) -> List<Span>,
) -> List<Span> {
  all = parts_in(words[at.start..at.end])
    .map(it => Span { start: at.start + it.start, end: at.start + it.end })
  if side is :before { all } else { all.reversed() }
}

// The number of words in the first sentence, with its period.
pub fn first_sentence_size(words: [Word]) -> Size {
  for at, word in words {
    if word.kind is :full_stop and not sentences.may_be_inner_period(words, at) { return at + 1 }
  }

  words.size
}

// The positions of the clause that a word is in, with the mark that ends it.
pub fn clause_at(words: [Word], at: Size) -> Span {
  Span {
    start: words[..at].find_last_where(it => it.kind.ends_clause).map(it => it + 1) else 0,
    end: words[at..].find_where(it => it.kind.ends_clause).map(it => at + it + 1) else words.size,
  }
}

// Whether a word is the mark that ends its sentence, or its item of a list.
pub fn closes_item(words: [Word], at: Size) -> Bool {
  words[at].kind is :semicolon | :full_stop
    and not sentences.clause_goes_on(words, at, is_at_edge: false)
}

// A stretch, with the rest of the sentences or items that it begins and ends in.
pub fn whole_items(words: [Word], at: Span) -> Span {
  var start = at.start, end = at.end
  while start > max(at.start - pieces.max_inserted, 0) and not closes_item(words, start - 1) {
    start -= 1
  }

  while end < min(at.end + pieces.max_inserted, words.size) and not closes_item(words, end - 1) {
    end += 1
  }

  Span { start, end }
}

// How many words of a clause are looked at on each side of a stretch.
const clause_reach = 30

// A stretch, with the rest of the clauses that it begins and ends in. Unlike an item, a clause ends
// at a label, a colon or a dash too.
pub fn whole_clauses(words: [Word], at: Span) -> Span {
  var start = at.start, end = at.end
  while start > max(at.start - clause_reach, 0) and not begins_clause(words, start) { start -= 1 }
  while end < min(at.end + clause_reach, words.size) and not begins_clause(words, end) { end += 1 }
  Span { start, end }
}

fn begins_clause(words: [Word], at: Size) -> Bool {
  words[at].is_labelled or (words[..at].last()?.kind.ends_clause else true)
}

const longest_caption = 30

// The telling words that say what a stretch is about: those before it in its sentence or item, or
// else a title just before that. An item of a list isn't the title of the next.
pub fn caption(words: [Word], at: Span) -> List<u64> {
  near = words[..at.start + 1].last_items(longest_caption + 1)
  last = provisions_in(near[..near.size - 1]).last() else return []
  (lead, first) = (near[last.start..last.end], words[at.start])
  end = lead[lead.size - 1]
  is_own = end.sentence == first.sentence and not first.is_labelled
  begins_section = last.start == 0 or sentences.begins_section(near, last.start)
  is_title = sentences.are_near(end, first)
    and (not first.is_labelled or begins_section or end.kind is :list_opener)
    and not lead.any(it => vocabulary.operative_words.has(it.key))

  if not is_own and not is_title { return [] }
  lead.filter(it => it.kind is :content | :amount).map(it => it.hash)
}
