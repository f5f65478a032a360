// If a passage ended its sentence or its labelled item, whatever that has gained at its end is
// added to the passage.
//
// A semicolon counts as a period, since a list's items trade them. But one that's followed by
// anything except another labelled item carries its sentence on, as in "; except that". So does a
// colon that doesn't open a labelled list, as in ": Provided, That".
import ./closings { closes_list_of }
import ./items
import ./joints
import ./matching { Match }
import ./neighbors
import ./openings
import ./sentences
import ./span { Span }
import ./wording { Word }

// A label that's out of sequence or place is read as wording, but after a semicolon it can't be
// anything else.
fn starts_with_label(words: [Word]) -> Bool {
  is_bracketed = words[0].key == "("
  [name, close, ..] = words[Int(is_bracketed)..] else return false
  if name.key.size > 3 { return false }
  if name.kind is :amount {
    close.key == ")" or close.kind is :full_stop
  } else {
    close.key == ")" and not is_bracketed
  }
}

// The position of a labelled item that comes after a mark, with at most "and" or "or" between.
fn item_after(words: [Word], mark: Size) -> Size? {
  for at in mark + 1..words.size {
    if words[at].is_labelled { return at }
    if words[mark].kind is :semicolon and starts_with_label(words[at..]) { return at }
    if not joints.may_lead_to_label(words[at].key) { break }
  }

  none
}

fn may_carry_on(word: Word) -> Bool { word.kind is :semicolon or word.key == ":" }

// The semicolon or colon, if that's what ends the clause of the words before `end`.
fn closing_mark(words: [Word], end: Size) -> read Word? {
  last = words[end - 1]
  if may_carry_on(last) { return last }
  rest = if last.kind.ends_clause or last.key == "." {
    words[end..].first_items(1)
  } else {
    words[end..]
  }

  mark = try rest.first_where(it => it.kind.ends_clause or it.is_labelled)
  if may_carry_on(mark) { mark } else { none }
}

// If the clause of the words before `end` goes on after a semicolon or a colon, returns where its
// sentence or item ends. That takes in any list which the further words open.
fn end_of_continuation(words: [Word], end: Size) -> Size? {
  mark = (try closing_mark(words, end)).position
  if mark + 1 == words.size or item_after(words, mark) is not none { return none }
  for at in mark + 1..words.size - 1 {
    ends_sentence = words[at + 1].sentence != words[at].sentence
    if words[at].key != "." and not ends_sentence { continue }
    is_end = if item_after(words, at) is some(item) {
      not (words[item].opener is some(opener) and opener > mark)
    } else {
      ends_sentence
    }

    if is_end { return at + 1 }
  }

  words.size
}

// A highlight may leave out the period.
fn ends_sentence_or_item(words: [Word], end: Size) -> Bool {
  next = words.get(end) else return true
  (words[end - 1].key == "." or next.key == "." or next.is_labelled)
    and end_of_continuation(words, end) is none
}

// Whether the words before `end` are all of their sentence or labelled item but its closing mark.
fn ends_at_last_word(words: [Word], end: Size) -> Bool {
  last = words[end - 1]
  if last.kind.ends_clause { return false }
  next = joints.word_after(words[end..]) else return true
  if may_carry_on(next) { return false }
  next.sentence != last.sentence
    or (next.list_start is some(start) and start < end)
    or (closes_list_of(last, next) and not closes_list_of(last, last))
    or (words[end].key == "."
      and ends_sentence_or_item(words, end)
      and not sentences.clause_goes_on(words, end, is_at_edge: true))
}

// Where the words end that come before the next closing mark or label.
fn end_of_further_words(matched: Match) -> Size {
  Match { earlier, from, later, to } = matched
  is_own_end = earlier[from.end - 1].key == later[to.end - 1].key
  var end = to.end
  while sentences.clause_goes_on(later, end - 1, is_at_edge: is_own_end and end - 1 <= to.end)
      and not later[end].is_labelled {
    end += 1
  }

  // In a table with no period, the last row doesn't end a sentence unless it's followed with all of
  // it.
  gained = later[to.end..end]
  is_next_row = [gained, matched.passage()].all(it => it.any(word => word.key == "…"))
    and earlier.get(from.end)?.key != "."
    and not openings.began_provision(earlier, from)
  if is_next_row or joints.is_only_joint(gained) { to.end } else { end_of_item_before(later, end) }
}

// Where the item before `next` ends, without the joint between them.
fn end_of_item_before(words: [Word], next: Size) -> Size {
  last = words[..next].find_last_where(it => not it.is_joint() or it.key == ")")
  last.map(it => it + 1) else next
}

// The same, with as much of that joint as the passage had. `last` was its last word.
fn end_with_joint(words: [Word], next: Size, last: Word, needs_mark: Bool) -> Size {
  end = end_of_item_before(words, next)
  if joints.is_conjunction(last.key) { return next }
  end + Int((needs_mark or last.key is "." | ",") and end < next and words[end].is_mark())
}

fn count_labels(words: [Word]) -> Size { words[1..].count(it => it.is_labelled) }

// Where the passage's own items end, if that isn't where its match `to` does. The match may have
// run on from `own_end` into another's.
fn end_of_items(passage: [Word], later: [Word], to: Span, own_end: Size, scope: Size) -> Size? {
  labels = count_labels(passage)
  for word in later[own_end..to.end] {
    if items.begins_other_item(word, scope)
        and count_labels(later[to.start..=word.position]) > labels {
      return word.position
    }
  }

  end = items.end_of_lists(later, to, scope)
  whole = Span { start: to.start, end: end else to.end }
  if count_labels(later[whole.start..whole.end]) <= labels { return end }
  items.end_of_opened_list(later, whole) else end
}

// Whether the words `gained` are just a joint, or the next item's label that's now read as wording.
// `rest` is what came after the passage before.
fn only_leads_on(rest: [Word], later: [Word], gained: Span) -> Bool {
  had_label = rest.first_where(it => not it.is_joint())?.is_labelled == true
  lacks_label = later[gained.end..].first_where(it => not it.is_joint())?.is_labelled == false
  match later[gained.start..gained.end].filter(it => not it.is_joint()) {
    [] => true
    [name] =>
      had_label and lacks_label and name.key.size <= 3 and later[name.position + 1].key is "." | ")"
    else => false
  }
}

// Where a match ends, with whatever its sentence has gained there, and short of any neighbor.
pub fn end_of(matched: Match) -> Size {
  Match { earlier, from, later, to } = matched
  lacks_mark = ends_at_last_word(earlier, from.end)
  if not lacks_mark and not ends_sentence_or_item(earlier, from.end) { return to.end }

  // A passage that opened a list didn't end its sentence.
  (passage, last) = (matched.passage(), earlier[from.end - 1])
  if last.kind is :list_opener and later[to.end - 1].kind is :list_opener { return to.end }

  var end = if lacks_mark { end_of_further_words(matched) } else { to.end }
  continuation = end_of_continuation(later, end)
  end = continuation else end

  // The match itself may have run past the passage's own words, to the end of their clause.
  own = items.standing(passage, matched.found())
  own_end = own.last().map(it => it.to + 1) else to.end
  scope = items.scope_of(earlier, from, later[to.start..own_end], own)
  next = scope.map(it => end_of_items(passage, later, Span { start: to.start, end }, own_end, it))
    else none
  neighbor = neighbors.start_of_old_words(matched, Span { start: own_end, end: next else end })
  stop = neighbor else next else end
  if stop >= to.end
      and only_leads_on(earlier[from.end..], later, Span { start: to.end, end: stop }) {
    return to.end
  }

  if neighbor is none and next is none { return end }
  has_proviso = continuation is not none
    and later[own_end..max(end_of_item_before(later, stop), own_end)].any(may_carry_on)
  end_with_joint(later, stop, last, needs_mark: has_proviso)
}
