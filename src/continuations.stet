// If a passage ended its sentence or its labelled item, whatever that has gained at its end is
// added to the passage.
//
// A semicolon counts as a period, since a list's items trade them. But one that's followed by
// anything except another labelled item carries its sentence on, as in "; except that". So does a
// colon that doesn't open a labelled list, as in ": Provided, That".
import ./closings { closes_list_of }
import ./items
import ./joints
import ./matching { Match }
import ./neighbors
import ./openings
import ./sentences
import ./span { Span }
import ./wording { Word }

// A label that's out of sequence or place is read as wording, but after a semicolon it can't be
// anything else.
fn starts_with_label(words: [Word]) -> Bool {
  is_bracketed = words[0].key == "("
  [name, close, ..] = words[Int(is_bracketed)..] else return false
  if name.key.size > 3 { return false }
  if name.kind is :amount {
    close.key == ")" or close.kind is :full_stop
  } else {
    close.key == ")" and not is_bracketed
  }
}

// The position of a labelled item that comes after a mark, with at most "and" or "or" between.
fn item_after(words: [Word], mark: Size) -> Size? {
  for at in mark + 1..words.size {
    if words[at].is_labelled { return at }
    if words[mark].kind is :semicolon and starts_with_label(words[at..]) { return at }
    if not joints.may_lead_to_label(words[at].key) { break }
  }

  none
}

fn may_carry_on(word: Word) -> Bool { word.kind is :semicolon or word.key == ":" }

// The semicolon or colon, if that's what ends the clause of the words before `end`.
fn closing_mark(words: [Word], end: Size) -> read Word? {
  last = words[end - 1]
  if may_carry_on(last) { return last }
  rest = if last.kind.ends_clause or last.key == "." {
    words[end..].first_items(1)
  } else {
    words[end..]
  }

  mark = try rest.first_where(it => it.kind.ends_clause or it.is_labelled)
  if may_carry_on(mark) { mark } else { none }
}

// If the clause of the words before `end` goes on after a semicolon or a colon, returns where its
// sentence or item ends. That takes in any list which the further words open.
fn end_of_continuation(words: [Word], end: Size) -> Size? {
  mark = (try closing_mark(words, end)).position
  if mark + 1 == words.size or item_after(words, mark) is not none { return none }
  for at in mark + 1..words.size - 1 {
    ends_sentence = words[at + 1].sentence != words[at].sentence
    if words[at].key != "." and not ends_sentence { continue }
    is_end = if item_after(words, at) is some(item) {
      not (words[item].opener is some(opener) and opener > mark)
    } else {
      ends_sentence
    }

    if is_end { return at + 1 }
  }

  words.size
}

// A highlight may leave out the period.
fn ends_sentence_or_item(words: [Word], end: Size) -> Bool {
  next = words.get(end) else return true
  (words[end - 1].key == "." or next.key == "." or next.is_labelled)
    and end_of_continuation(words, end) is none
}

// Whether the words before `end` are all of their sentence or labelled item but its closing mark.
fn ends_at_last_word(words: [Word], end: Size) -> Bool {
  last = words[end - 1]
  if last.kind.ends_clause { return false }
  next = joints.word_after(words[end..]) else return true
  if may_carry_on(next) { return false }
  next.sentence != last.sentence
    or (next.list_start is some(start) and start < end)
    or (closes_list_of(last, next) and not closes_list_of(last, last))
    or (words[end].key == "."
      and ends_sentence_or_item(words, end)
      and not sentences.clause_goes_on(words, end, is_at_edge: true))
}

// Where the words end that come before the next closing mark or label.
fn end_of_further_words(matched: Match) -> Size {
  Match { earlier, from, later, to } = matched
  is_own_end = earlier[from.end - 1].key == later[to.end - 1].key
  var end = to.end
  while sentences.clause_goes_on(later, end - 1, is_at_edge: is_own_end and end - 1 <= to.end)
      and not later[end].is_labelled {
    end += 1
  }

  // In a table with no period, the last row doesn't end a sentence unless it's followed with all of
  // it.
  gained = later[to.end..end]
  is_next_row = [gained, matched.passage()].all(it => it.any(word => word.key == "…"))
    and earlier.get(from.end)?.key != "."
    and not openings.began_provision(earlier, from)
  if is_next_row or joints.is_only_joint(gained) { to.end } else { end_of_item_before(later, end) }
}

// Where the item before `next` ends, without the joint between them.
fn end_of_item_before(words: [Word], next: Size) -> Size {
  last = words[..next].find_last_where(it => not it.is_joint() or it.key == ")")
  last.map(it => it + 1) else next
}

// Where a match ends in the `gap` before other words. It takes as much of their joint as the
// passage had, and the closing mark too if it has gained a proviso.
fn end_within(matched: Match, gap: Span, reach: Reach) -> Size {
  (last, later) = (matched.earlier[matched.from.end - 1], matched.later)
  if joints.is_conjunction(last.key) { return gap.end }
  end = end_of_item_before(later, gap.end)
  has_proviso = reach.has_continuation and later[gap.start..max(end, gap.start)].any(may_carry_on)
  end + Int((has_proviso or last.key is "." | ",") and end < gap.end and later[end].is_mark())
}

fn count_labels(words: [Word]) -> Size { words[1..].count(it => it.is_labelled) }

// Where the passage's own items end, if that isn't where its match does. The match may have
// run on from `own_end` into another's.
fn end_of_items(matched: Match, own_end: Size, scope: Size) -> Size? {
  Match { later, to, .. } = matched
  labels = count_labels(matched.passage())
  for word in later[own_end..to.end] {
    if items.begins_other_item(word, scope)
        and count_labels(later[to.start..=word.position]) > labels {
      return word.position
    }
  }

  end = items.end_of_lists(later, to, scope)
  whole = Span { start: to.start, end: end else to.end }
  if count_labels(later[whole.start..whole.end]) <= labels { return end }
  items.end_of_opened_list(later, whole) else end
}

// Whether all that a match would gain up to `end` is a joint, or the next item's label that's now
// read as wording.
fn only_leads_on(matched: Match, end: Size) -> Bool {
  Match { earlier, from, later, to } = matched
  if end < to.end { return false }
  had_label = earlier[from.end..].first_where(it => not it.is_joint())?.is_labelled == true
  lacks_label = later[end..].first_where(it => not it.is_joint())?.is_labelled == false
  match later[to.end..end].filter(it => not it.is_joint()) {
    [] => true
    [name] =>
      had_label and lacks_label and name.key.size <= 3 and later[name.position + 1].key is "." | ")"
    else => false
  }
}

// Where a passage ended in its sentence or labelled item.
type Ending = in_mid_sentence | at_last_word | at_closing_mark

fn ending_of(matched: Match) -> Ending {
  Match { earlier, from, later, to } = matched
  if ends_at_last_word(earlier, from.end) { return :at_last_word }

  // A passage that opened a list didn't end its sentence.
  opens_list = earlier[from.end - 1].kind is :list_opener and later[to.end - 1].kind is :list_opener
  if ends_sentence_or_item(earlier, from.end) and not opens_list {
    :at_closing_mark
  } else {
    :in_mid_sentence
  }
}

// Where a match's sentence or item now ends, and whether that's past a semicolon or a colon.
data Reach { end: Size, has_continuation: Bool }

fn reach_of(matched: Match) -> Reach? {
  clause_end = match ending_of(matched) {
    :in_mid_sentence => return none
    :at_last_word => end_of_further_words(matched)
    :at_closing_mark => matched.to.end
  }

  continuation = end_of_continuation(matched.later, clause_end)
  Reach { end: continuation else clause_end, has_continuation: continuation is not none }
}

// If a match has to stop at other words, returns those that lie between the passage's own and them.
// They're what stood after the passage before, or else what comes after its own lists.
fn gap_before_others(matched: Match, reach: Reach) -> Span? {
  Match { later, to, .. } = matched

  // The match itself may have run past the passage's own words, to the end of their clause.
  own = items.standing(matched.passage(), matched.found())
  start = own.last().map(it => it.to + 1) else to.end
  reached = Match { ..matched, to: Span { start: to.start, end: reach.end } }
  lists_end = if items.scope_of(matched, later[to.start..start], own) is some(scope) {
    end_of_items(reached, start, scope)
  } else {
    none
  }

  old_words = neighbors.start_of_old_words(matched, Span { start, end: lists_end else reach.end })
  Span { start, end: try (old_words else lists_end) }
}

// Where a match ends, with whatever its sentence has gained there, and short of any neighbor.
pub fn end_of(matched: Match) -> Size {
  reach = reach_of(matched) else return matched.to.end
  gap = gap_before_others(matched, reach)
  if only_leads_on(matched, gap?.end else reach.end) { return matched.to.end }
  end_within(matched, gap else return reach.end, reach)
}
