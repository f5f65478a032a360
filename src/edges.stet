// Settles where a match begins and ends. The search sees only the passage, so it can't tell a last
// word that was replaced from one that an insertion pushed along. The words around it can.
import ./changes
import ./edits
import ./excerpts
import ./pieces
import ./sentences
import ./span { Span }
import ./wording { Word, outline_hash }

// Whether a word is the mark that ends its sentence, or its item of a list.
fn is_closing(words: [Word], at: Size) -> Bool {
  words[at].kind is :semicolon | :full_stop and not goes_on(words, at, is_at_edge: false)
}

// A stretch, with the rest of the sentences or items that it begins and ends in.
fn with_surroundings(words: [Word], at: Span) -> Span {
  var start = at.start, end = at.end
  while start > max(at.start - pieces.max_inserted, 0) and not is_closing(words, start - 1) {
    start -= 1
  }

  while end < min(at.end + pieces.max_inserted, words.size) and not is_closing(words, end - 1) {
    end += 1
  }

  Span { start, end }
}

// The positions in `later` of the passage's words that still stand in or around its match. A common
// word may be there by chance, so it counts only if it's the passage's first or last.
fn standing(earlier: [Word], from: Span, later: [Word], to: Span) -> List<Size> {
  [was, now] = [with_surroundings(earlier, from), with_surroundings(later, to)]
  steps = edits.between(earlier[was.start..was.end], later[now.start..now.end], outline_hash)
  steps.filter_map(step => {
    :same(i, j) = step else return none
    word = earlier[was.start + i]
    if not from.start <= word.position < from.end or word.is_mark() { return none }
    is_outermost = word.position == from.start or word.position + 1 == from.end
    if is_outermost or word.kind is not :common { later[now.start + j].position } else { none }
  })
}

// Widens the match `to` of the passage `from`, to take in any of its words that were left outside.
fn with_standing_words(earlier: [Word], from: Span, later: [Word], to: Span) -> Span {
  has_first = outline_hash(earlier[from.start]) == outline_hash(later[to.start])
  has_last = outline_hash(earlier[from.end - 1]) == outline_hash(later[to.end - 1])
  if has_first and has_last { return to }
  found = standing(earlier, from, later, to)
  Span {
    start: if has_first { to.start } else { min(found.first() else return to, to.start) },
    end: if has_last { to.end } else { max((found.last() else return to) + 1, to.end) },
  }
}

pub fn ends_in_abbreviation(words: [Word]) -> Bool {
  sentences.ends_in_short_form(words) or words.last()?.key == "etc"
}

// Whether a word's clause goes on after it. src/continuations looks past a semicolon or a colon.
fn goes_on(words: [Word], at: Size, is_at_edge: Bool) -> Bool {
  [word, next, ..] = words[at..] else return false
  if next.sentence != word.sentence { return false }
  if word.key != "." {
    return not word.kind.ends_clause or (word.key == "—" and not next.is_labelled)
  }

  // After a caption's period and dash comes a capital or a label.
  if next.key == "—" and words.get(at + 2) is some(first) {
    return not first.is_capitalized and not first.is_labelled and not first.is_quantity()
  }

  if word.kind is :punctuation { return not is_at_edge }
  ends_in_abbreviation(words[..at]) and excerpts.is_inner_period(words, at, is_at_edge)
}

// If the passage ran to the end of its sentence or item, so does its match.
fn end_of_sentence(earlier: [Word], from: Span, later: [Word], to: Span) -> Size {
  last = from.end - 1
  has_ended =
    earlier[last].kind is :semicolon | :full_stop and not goes_on(earlier, last, is_at_edge: true)
  if not has_ended or later.get(to.end)?.is_labelled == true { return to.end }

  // The match may have stopped at the period of an abbreviation that's new.
  is_own_end =
    changes.has_same_keys(earlier[..from.end].last_items(2), later[..to.end].last_items(2))
  var end = to.end
  while goes_on(later, end - 1, is_at_edge: is_own_end and end == to.end) { end += 1 }
  end
}

// If the passage's first word began its sentence, and no longer does, the words before it are new.
fn start_of_sentence(earlier: [Word], from: Span, later: [Word], to: Span) -> Size {
  (was, now) = (earlier[from.start], later[to.start])
  began =
    from.start == 0 or was.is_labelled or not goes_on(earlier, from.start - 1, is_at_edge: true)
  follows_period = later[..to.start].last()?.key == "."
  still_begins = now.is_capitalized and (now.key == was.key or not follows_period)
  if not began or not was.is_capitalized or still_begins { return to.start }

  var start = to.start
  while start > 0
      and not later[start].is_labelled
      and later[start - 1].kind is not :list_opener
      and goes_on(later, start - 1, is_at_edge: false) {
    start -= 1
  }

  while start < to.start and later[start].key is "and" | "or" | "," | ")" { start += 1 }
  start
}

// Returns the match `to` of the passage `from`, with all that belongs to it on either side.
pub fn settled(earlier: [Word], from: Span, later: [Word], to: Span) -> Span {
  wider = with_standing_words(earlier, from, later, to)
  Span {
    start: start_of_sentence(earlier, from, later, wider),
    end: end_of_sentence(earlier, from, later, wider),
  }
}
