// A semicolon counts as a period, since a list's items trade them. But one that's followed by
// anything except another labelled item carries its sentence on, as in "; except that".
import ./changes
import ./span { Span }
import ./wording { Word }

// A label that's out of sequence or place is read as wording, but here it can't be anything else.
fn starts_with_label(words: [Word]) -> Bool {
  if words[0].is_labelled { return true }
  is_bracketed = words[0].key == "("
  [name, close, ..] = words[Int(is_bracketed)..] else return false
  if name.key.size > 3 { return false }
  if name.kind is :amount {
    close.key == ")" or close.kind is :full_stop
  } else {
    close.key == ")" and not is_bracketed
  }
}

// The position of a labelled item that comes after a mark, with at most "and" or "or" between.
fn item_after(words: [Word], mark: Size) -> Size? {
  for at in mark + 1..words.size {
    if starts_with_label(words[at..]) { return at }
    if words[at].key is not "and" | "or" | "/" | "," { break }
  }

  none
}

// The position of the semicolon, if that's what ends the clause of the words before `end`.
fn closing_semicolon(words: [Word], end: Size) -> Size? {
  last = words[end - 1]
  if last.kind is :semicolon { return end - 1 }
  rest = if last.kind.ends_clause or last.key == "." {
    words[end..].first_items(1)
  } else {
    words[end..]
  }

  mark = try rest.first_where(it => it.kind.ends_clause or it.is_labelled)
  if mark.kind is :semicolon { mark.position } else { none }
}

// If the clause of the words before `end` goes on after a semicolon, returns where its sentence or
// item ends. That takes in any list which the further words open.
fn end_of_continuation(words: [Word], end: Size) -> Size? {
  semicolon = try closing_semicolon(words, end)
  if semicolon + 1 == words.size or item_after(words, semicolon) is not none { return none }
  for at in semicolon + 1..words.size {
    if words[at].key != "." { continue }
    is_end = if item_after(words, at) is some(item) {
      not (words[item].opener is some(opener) and opener > semicolon)
    } else {
      words[at].kind is :full_stop and not wording.is_abbreviating(words, at)
    }

    if is_end { return at + 1 }
  }

  words.size
}

// A highlight may leave out the period.
fn ends_sentence_or_item(words: [Word], end: Size) -> Bool {
  next = words.get(end) else return true
  (words[end - 1].key == "." or next.key == "." or next.is_labelled)
    and end_of_continuation(words, end) is none
}

// Extends the match `to` of the passage `from` over whatever its sentence has gained at its end.
pub fn extended(earlier: [Word], from: Span, later: [Word], to: Span) -> Span {
  if not ends_sentence_or_item(earlier, from.end) { return to }
  end = end_of_continuation(later, to.end) else return to

  // The rest of a list that has only lost its labels isn't new.
  gained = later[to.end..end]
  was_there = closing_semicolon(earlier, from.end) is not none
    and changes.has_same_keys(gained, earlier[from.end..].first_items(gained.size))

  if was_there { to } else { Span { start: to.start, end } }
}
