// A labelled list that opens within a passage belongs to it, with every item in that sentence. One
// that the passage is just an item of doesn't. A passage's `scope` parts the two: it's the earliest
// position at which a list of its own can start.
import ./changes
import ./edits
import ./joints
import ./matching { Match }
import ./span { Span }
import ./wording { Word, dated_hash }

// The positions of a word in an earlier text and a later one.
pub data Standing { from: Size, to: Size }

// The passage's words that its match has, up to the last that isn't a joint.
pub fn standing(passage: [Word], found: [Word]) -> List<Standing> {
  if changes.has_same_keys(passage, found) {
    return List.filled_by(passage.size, at => Standing {
      from: passage[at].position,
      to: found[at].position,
    })
  }

  own = joints.trim_end(passage)
  if own.is_empty() { return [] }
  edits.between(own, found, dated_hash).filter_map(step => {
    :same(i, j) = step else return none
    Standing { from: own[i].position, to: found[j].position }
  })
}

pub fn begins_other_item(word: Word, scope: Size) -> Bool {
  word.list_start is some(start) and start < scope
}

// If a passage ends in one of its own lists, or just before one, returns where that sentence ends,
// or where another list's item begins.
pub fn end_of_lists(words: [Word], passage: Span, scope: Size) -> Size? {
  sentence = words[passage.end - 1].sentence
  next = try joints.word_after(words[passage.end..])
  if next.sentence != sentence or begins_other_item(next, scope) { return none }

  // After a semicolon comes another item, even if it's labelled like a new list.
  has_ended = words[passage.end - 1..next.position].any(it => it.key == ".")
  inside = words[passage.start + 1..next.position + Int(not has_ended)]
  if not inside.any(
    it => it.sentence == sentence and it.list_start is some(start) and start >= scope
  ) {
    return none
  }

  words[passage.end..].first_where(
    it => it.sentence != sentence or begins_other_item(it, scope)
  )?.position else words.size
}

// If a passage ends in the first item of a list that its last sentence opens, returns where that
// list's items end, even if they have periods.
pub fn end_of_opened_list(words: [Word], passage: Span) -> Size? {
  first = try words[passage.start + 1..passage.end].last_where(it => it.is_labelled)
  start = first.position
  if first.list_start != start or words[start - 1].sentence != words[passage.end - 1].sentence {
    return none
  }

  for at in passage.end..words.size {
    begins_paragraph =
      words[at].sentence != words[at - 1].sentence and words[at].list_start != start
    if begins_paragraph or begins_other_item(words[at], start) { return at }
  }

  words.size
}

// A list that starts where a passage does is its own if it has more than the first item.
fn widest_scope(passage: [Word]) -> Size {
  start = passage[0].position
  start + Int(not passage[1..].any(it => it.list_start == start))
}

// The scope of the words `found` for a passage. A list that the passage stopped partway
// through isn't its own.
pub fn scope_of(matched: Match, found: [Word], own: [Standing]) -> Size? {
  (earlier, from, passage) = (matched.earlier, matched.from, matched.passage())
  if end_of_lists(earlier, from, widest_scope(passage)) is none { return widest_scope(found) }
  last_item = passage.last_where(it => it.is_labelled)?.position else from.start
  if end_of_lists(earlier, from, last_item + 1) is not none { return none }
  (try own.first_where(it => it.from >= last_item)).to + 1
}

// If the passage's first sentence or item is now spread over a list that starts at or before its
// match, returns where that list starts.
pub fn start_of_list(matched: Match) -> Size? {
  Match { earlier, from, later, to } = matched
  (passage, first) = (matched.passage(), later[to.start])
  start = try first.list_start
  if later[start].sentence != first.sentence { return none }

  began_sentence =
    earlier[..from.start].last()?.sentence != passage[0].sentence or not passage[0].is_labelled
  scope = from.start + Int(not began_sentence)
  end = passage[1..].first_where(
    it => it.sentence != passage[0].sentence or begins_other_item(it, scope)
  )?.position else from.end
  own = standing(passage, matched.found())
    .filter(it => it.from < end and is_telling(earlier[it.from]))
  spread = later[to.start + 1..(try own.last()).to + 1]
  if spread.any(it => it.list_start == start and it.sentence == first.sentence) { return start }

  if began_sentence and later[own[0].to].closes.any(it => it.start == start) { return start }

  // The words that the match lacks may open the list, or be an amount that's now an item.
  lost = earlier[from.start..own[0].from].filter(is_telling)
  could_be_item = began_sentence and lost.any(it => it.is_quantity())
  before = later[
    later.partition_point(it => it.sentence < first.sentence)..if could_be_item {
      to.start
    } else {
      start
    }
  ]
  if not lost.is_empty() and edits.only_adds(lost.map(dated_hash), before.map(dated_hash)) {
    start
  } else {
    none
  }
}

fn is_telling(word: Word) -> Bool { word.kind is :content or word.is_quantity() }
