// The search sees only the passage, so it can't tell a last
// word that was replaced from one that an insertion pushed along. The words around it can.
import ./changes
import ./edits
import ./joints
import ./matching { Match }
import ./segments
import ./sentences { clause_goes_on }
import ./span { Span }
import ./wording { outline_hash }

// The positions in `later` of the passage's words that still stand in or around its match. A common
// word may be there by chance, so it counts only if it's the passage's first or last.
fn standing(matched: Match) -> List<Size> {
  Match { earlier, from, later, to } = matched
  [was, now] = [segments.whole_items(earlier, from), segments.whole_items(later, to)]
  steps = edits.between(earlier[was.start..was.end], later[now.start..now.end], outline_hash)
  steps.filter_map(step => {
    :same(i, j) = step else return none
    word = earlier[was.start + i]
    if not from.start <= word.position < from.end or word.is_mark() { return none }
    is_outermost = word.position == from.start or word.position + 1 == from.end
    if is_outermost or word.kind is not :common { later[now.start + j].position } else { none }
  })
}

// Widens a match, to take in any of its words that were left outside.
pub fn with_standing_words(matched: Match) -> Span {
  Match { earlier, from, later, to } = matched
  has_first = outline_hash(earlier[from.start]) == outline_hash(later[to.start])
  has_last = outline_hash(earlier[from.end - 1]) == outline_hash(later[to.end - 1])
  if has_first and has_last { return to }
  found = standing(matched)
  Span {
    start: if has_first { to.start } else { min(found.first() else return to, to.start) },
    end: if has_last { to.end } else { max((found.last() else return to) + 1, to.end) },
  }
}

// If the passage ran to the end of its sentence or item, so does its match.
fn end_of_sentence(matched: Match) -> Size {
  Match { earlier, from, later, to } = matched
  last = from.end - 1
  has_ended = earlier[last].kind is :semicolon | :full_stop
    and not clause_goes_on(earlier, last, is_at_edge: true)
  if not has_ended or later.get(to.end)?.is_labelled == true { return to.end }

  // The match may have stopped at the period of an abbreviation that's new.
  is_own_end =
    changes.has_same_keys(earlier[..from.end].last_items(2), later[..to.end].last_items(2))
  var end = to.end
  while clause_goes_on(later, end - 1, is_at_edge: is_own_end and end == to.end) { end += 1 }
  end
}

// If the passage's first word began its sentence, and no longer does, the words before it are new.
fn start_of_sentence(matched: Match) -> Size {
  Match { earlier, from, later, to } = matched
  (was, now) = (earlier[from.start], later[to.start])
  began = from.start == 0
    or was.is_labelled
    or not clause_goes_on(earlier, from.start - 1, is_at_edge: true)
  follows_period = later[..to.start].last()?.key == "."
  still_begins = now.is_capitalized and (now.key == was.key or not follows_period)
  if not began or not was.is_capitalized or still_begins { return to.start }

  var start = to.start
  while start > 0
      and not later[start].is_labelled
      and later[start - 1].kind is not :list_opener
      and clause_goes_on(later, start - 1, is_at_edge: false) {
    start -= 1
  }

  while start < to.start and joints.may_trail_clause(later[start].key) { start += 1 }
  start
}

// Widens a match to the ends of its sentences, on each side where the passage reached its own.
pub fn with_whole_sentences(matched: Match) -> Span {
  Span { start: start_of_sentence(matched), end: end_of_sentence(matched) }
}
