// If a label is taken out, or a period becomes a semicolon, the words after a passage are now in
// its sentence or item. This tells them from new ones.
import ./joints
import ./search
import ./span { Span }
import ./tracing
import ./wording { Word, dated_hash }

// How many words are compared.
const context_size = 100

// The words after a passage, from the first that isn't a joint. `size` counts those of that clause.
data Neighbor { words: [Word], size: Size, needs_joint: Bool, follows_sentence: Bool }

fn first_clause(text: [Word]) -> [Word] {
  start = text.find_where(it => not it.is_joint()) else return text[..0]
  words = text[start..].first_items(context_size)
  words[
    ..words[1..].find_where(it => it.kind.ends_clause or it.is_labelled).map(it => it + 1)
      else words.size
  ]
}

fn neighbor_at(earlier: [Word], end: Size) -> Neighbor? {
  clause = first_clause(earlier[end..])
  start = (try clause.first()).position
  words = earlier[start..].first_items(context_size)
  Neighbor {
    words,
    size: clause.count(it => not it.is_joint()),
    needs_joint: earlier[start - 1].is_joint() and words[0].closes.is_empty(),
    follows_sentence: words[0].sentence != earlier[end - 1].sentence and words[0].opener is none,
  }
}

// How many of its words a text begins with, joints aside. A labelled item may have new amounts.
fn Neighbor.count_in(self, text: [Word]) -> Size {
  var count = 0, at = 0
  for word in @words {
    if word.is_joint() { continue }
    skipped = text[at..].find_where(it => not it.is_joint()) else break
    other = text[at + skipped]
    if word.hash != other.hash
        and not (@words[0].is_labelled and dated_hash(word) == dated_hash(other)) {
      break
    }

    (count, at) = (count + 1, at + skipped + 1)
  }

  // A clause that goes on to say more is another one.
  goes_on = text.get(at) is some(next) and not next.is_joint() and not next.is_labelled
  if count == @size and goes_on { 0 } else { count }
}

// Items that lose their labels still have something between them, and a sentence's end can only be
// traded for a semicolon.
fn Neighbor.could_follow(self, before: [Word]) -> Bool {
  joint = before[joints.trim_end(before).size..]
  if @follows_sentence {
    joint.any(it => it.key == ".")
  } else {
    not (@needs_joint and joint.is_empty())
  }
}

// Returns where the words `gained` have it, unless it still comes after them.
fn Neighbor.find(self, later: [Word], gained: Span) -> Size? {
  var found: Size? = none, most = @size - 1
  for at in gained.start..gained.end {
    if later[at].is_joint() or not @could_follow(later[..at]) { continue }
    count = @count_in(later[at..])
    if count > most { (found, most) = (some(at), count) }
  }

  if @count_in(later[gained.end..]) >= most { none } else { found }
}

fn Neighbor.is_like(self, text: [Word]) -> Bool {
  (was, now) = (first_clause(@words), first_clause(text))
  not now.is_empty()
    and min(search.likeness(was, now), search.likeness(now, was)) >= tracing.to_arrive
}

// The same for the next item of a list, which may have been amended as it lost its label.
fn Neighbor.find_amended(self, later: [Word], gained: Span) -> Size? {
  is_item = @words[0].is_labelled and @words[0].opener is not none
  if not is_item or @is_like(later[gained.end..]) { return none }
  mark = later[gained.start..gained.end].last_where(
    it => it.kind is :semicolon and @is_like(later[it.position..])
  )
  (try mark).position + 1
}

// Whether a word is among those that close the list which an `item` is in.
pub fn closes_list_of(item: Word, word: Word) -> Bool {
  word.closes.any(it => it.start <= item.position < it.end)
}

// Returns where the words `gained` have what came after `end` in the earlier text, which is the
// next clause or the words that closed its list.
pub fn find(earlier: [Word], end: Size, later: [Word], gained: Span) -> Size? {
  if joints.is_only_joint(later[gained.start..gained.end]) { return none }
  (last, next) = (earlier[end - 1], try neighbor_at(earlier, end))
  if (next.find(later, gained) else next.find_amended(later, gained)) is some(at) { return at }

  // Closing words that have been amended still begin after the first pause.
  if closes_list_of(last, next.words[0]) {
    pause = later[gained.start..gained.end].first_where(it => it.key == "," or it.kind.ends_clause)
    return (try pause).position + 1
  }

  closing =
    try earlier[end..].first_where(it => it.sentence != last.sentence or closes_list_of(last, it))
  if closing.sentence != last.sentence { return none }
  (try neighbor_at(earlier, closing.position)).find(later, gained)
}
