// If a passage began its sentence or its labelled item, whatever now comes before it there is added
// to it. An amount or an item has no capital to lose, so src/edges can't tell.
import ./items
import ./joints
import ./matching { Match }
import ./neighbors
import ./segments
import ./sentences
import ./span { Span }
import ./vocabulary
import ./wording { Word }

// Whether a clause, or the text, ends just before a word, or before its "and" or "or".
fn follows_clause(words: [Word], at: Size) -> Bool {
  words[..at].last_where(it => not joints.is_conjunction(it.key))?.kind.ends_clause else true
}

// Whether these words end in a label that was read as wording, such as "(1.5)", "(am)" or "7)".
fn ends_in_label(words: [Word]) -> Bool {
  [.., name, close] = words else return false
  if close.key != ")" or (name.key.size > 2 and name.kind is not :amount) { return false }
  first = words.size - 2 - Int(words.get(words.size - 3)?.key == "(")
  words[first].is_labelled or follows_clause(words, first)
}

// Whether a clause introduces the text of a law, as "is amended to read:" does.
fn introduces_law(clause: [Word]) -> Bool {
  for at in 1..clause.size {
    if vocabulary.enacting_words.has(clause[at].key) and clause[at - 1].key != "as" { return true }
  }

  false
}

// Whether a word plainly begins a sentence or a labelled item.
fn begins(words: [Word], at: Size) -> Bool { words[at].is_labelled or would_begin(words, at) }

// Whether it would even without a label.
fn would_begin(words: [Word], at: Size) -> Bool {
  last = words[..at].last() else return true
  if words[at].sentence != last.sentence { return true }
  if last.kind is not :list_opener {
    return sentences.is_plain_period(words, at - 1) or ends_in_label(words[..at])
  }

  follows_caption = at > 1 and sentences.is_plain_period(words, at - 2)
  follows_caption or introduces_law(words[segments.clause_at(words, at - 1).start..at])
}

fn has_small_letters(words: [Word]) -> Bool { words.any(it => it.has_small_letters) }

// Whether the words from `start` up to a passage are a label such as "2.1", a title with no period,
// or a sentence that ends in an abbreviation.
fn stand_apart(words: [Word], start: Size, passage: Span) -> Bool {
  (first, last) = (words[passage.start], words[passage.start - 1])
  if last.kind is :amount and last.key.has('.') and not last.is_labelled {
    return follows_clause(words, last.position)
  }

  if last.kind is :full_stop {
    return not sentences.is_inner_period(words, last.position, is_at_edge: true)
      and words[start..passage.start].any(it => vocabulary.operative_words.has(it.key))
  }

  could_end_title = last.kind is not :common and last.key is not "," | "." | ":"
  could_end_title
    and has_small_letters(words[passage.start..passage.end])
    and first.is_capitalized
    and vocabulary.sentence_openers.has(first.key)
}

// The first word of the sentence or item that a passage starts in.
fn start_of_provision(words: [Word], passage: Span) -> Size {
  var start = passage.start
  while not begins(words, start) { start -= 1 }
  while start < passage.start and words[start].is_mark() and words[start].key != "(" { start += 1 }
  if start < passage.start and stand_apart(words, start, passage) { passage.start } else { start }
}

// A title in capitals may come first. Some bills print new words that way, so this is asked only of
// the earlier text.
pub fn began_provision(words: [Word], passage: Span) -> Bool {
  (lead, own) =
    (words[start_of_provision(words, passage)..passage.start], words[passage.start..passage.end])
  lead.is_empty()
    or (lead.any(it => it.is_capitalized and it.key.size > 1)
      and not has_small_letters(lead)
      and has_small_letters(own)
      and (own[0].is_capitalized or not own[0].has_small_letters))
}

// Where a match starts, with whatever its sentence has gained there.
pub fn start_of(matched: Match) -> Size {
  Match { earlier, from, later, to } = matched
  if not began_provision(earlier, from) { return to.start }
  var whole = copy matched
  whole.to.start = neighbors.start_of_new_words(matched, start_of_provision(later, to))
  list = items.start_of_list(whole) else return whole.to.start

  // The words that open the list are in the sentence too.
  if would_begin(later, list) { return neighbors.start_of_new_words(whole, list) }
  neighbors.start_of_new_words(whole, start_of_provision(later, Span {
    start: list - 1,
    end: to.end,
  }))
}
