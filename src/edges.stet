// Settles where a match begins and ends. The search sees only the passage, so it can't tell a last
// word that was replaced from one that an insertion pushed along. The words around it can.
import ./edits
import ./pieces
import ./sentences
import ./span { Span }
import ./wording { Word, outline_hash }

// Whether a word is the mark that ends its sentence, or its item of a list.
fn is_closing(words: [Word], at: Size) -> Bool {
  words[at].kind is :semicolon | :full_stop and not sentences.goes_on_after(words, at)
}

// A stretch, with the rest of the sentences or items that it begins and ends in.
fn with_surroundings(words: [Word], at: Span) -> Span {
  var start = at.start, end = at.end
  while start > max(at.start - pieces.max_inserted, 0) and not is_closing(words, start - 1) {
    start -= 1
  }

  while end < min(at.end + pieces.max_inserted, words.size) and not is_closing(words, end - 1) {
    end += 1
  }

  Span { start, end }
}

// The positions in `later` of the passage's words that still stand in or around its match. A common
// word may be there by chance, so it counts only if it's the passage's first or last.
fn standing(earlier: [Word], from: Span, later: [Word], to: Span) -> List<Size> {
  [was, now] = [with_surroundings(earlier, from), with_surroundings(later, to)]
  steps = edits.between(earlier[was.start..was.end], later[now.start..now.end], outline_hash)
  steps.filter_map(step => {
    :same(i, j) = step else return none
    word = earlier[was.start + i]
    if not from.start <= word.position < from.end or word.is_mark() { return none }
    is_outermost = word.position == from.start or word.position + 1 == from.end
    if is_outermost or word.kind is not :common { later[now.start + j].position } else { none }
  })
}

// Widens the match `to` of the passage `from`, to take in any of its words that were left outside.
pub fn settled(earlier: [Word], from: Span, later: [Word], to: Span) -> Span {
  claim result.start <= to.start and to.end <= result.end

  has_first = outline_hash(earlier[from.start]) == outline_hash(later[to.start])
  has_last = outline_hash(earlier[from.end - 1]) == outline_hash(later[to.end - 1])
  if has_first and has_last { return to }
  found = standing(earlier, from, later, to)
  Span {
    start: if has_first { to.start } else { min(found.first() else return to, to.start) },
    end: if has_last { to.end } else { max((found.last() else return to) + 1, to.end) },
  }
}
