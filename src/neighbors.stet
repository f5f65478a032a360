// Tells the words that already stood beside a passage from those that it has gained. A match may
// have run into a whole sentence or item that was there. And if a label is taken out, or a period
// becomes a semicolon, the words before or after the passage are now in its own.
import ./changes
import ./closings { closes_list_of }
import ./joints
import ./matching { Match }
import ./pieces
import ./search
import ./segments
import ./span { Span }
import ./tracing
import ./vocabulary
import ./wording { Word, dated_hash, outline_hash }

// A whole sentence or item has to be the same for this many words beyond it too, since it may be a
// look-alike of the passage's own.
const words_beyond_item = 20

// How many words are compared to tell where the text before a passage ends, and how many will do.
const words_before = 12
const min_words_before = 3

// All of the clause after a passage is compared, up to this many words.
const words_after = 100

// Whether some words are a rule of their own, and not a passage's caption or item reworded.
fn is_unrelated(words: [Word], passage: [Word]) -> Bool {
  telling = Set.of(words.filter(it => it.kind is :content | :amount).map(outline_hash))
  words.last()?.kind is some(:full_stop)
    and words.any(it => vocabulary.operative_words.has(it.key))
    and not passage.any(it => telling.has(outline_hash(it)))
    and not changes.has_same_keys(words.first_items(4), passage.first_items(4))
}

// If a passage's first words are cut, its match may take in as many from the sentence or item
// before it. Those are left out if they were there already, or if they have nothing of it.
pub fn start_past_old_items(matched: Match) -> Size {
  Match { earlier, from, later, to } = matched
  passage = matched.passage()
  before = earlier[
    ..if passage[0].is_labelled { from.start } else { segments.whole_items(earlier, from).start }
  ]
  var start = segments.whole_items(later, to).start
  for end in to.start + 1..min(to.end, to.start + pieces.max_inserted) {
    if not segments.closes_item(later, end - 1) and not later[end].is_labelled { continue }
    taken = later[to.start..end]
    if changes.has_same_keys(taken, passage.first_items(taken.size)) { break }
    size = taken.size + words_beyond_item
    were_there = changes.has_same_keys(later[..end].last_items(size), before.last_items(size))
    if were_there or is_unrelated(later[start..end], passage) {
      start =
        end + (later[end..to.end].find_where(it => not joints.is_conjunction(it.key)) else break)
    }
  }

  max(start, to.start)
}

// Likewise, a look-alike that stood just after the passage isn't its last sentence.
pub fn end_before_old_items(matched: Match) -> Size {
  Match { earlier, from, later, to } = matched
  (passage, after) = (matched.passage(), earlier[segments.whole_items(earlier, from).end..])
  for start in reverse max(to.start + 1, to.end - pieces.max_inserted)..to.end {
    if not segments.closes_item(later, start - 1) { continue }
    taken = later[start..to.end]
    size = taken.size + words_beyond_item
    if changes.has_same_keys(taken, passage.last_items(taken.size)) { break }
    if changes.has_same_keys(later[start..].first_items(size), after.first_items(size)) {
      return start
    }
  }

  to.end
}

// The last few of these words, nearest first, without the marks and joints that a list may trade.
fn last_words(words: [Word], sets_sums_aside: Bool) -> List<u64> {
  var found = List<u64>()
  for word in reverse words {
    if found.size == words_before { break }
    if not word.is_joint() {
      found.push(if sets_sums_aside { wording.dated_hash(word) } else { word.hash })
    }
  }

  found
}

// If a label is taken out, or a period becomes a semicolon, the words before a passage are
// now in its sentence, but they aren't new. Of the words from `furthest` up to the match, returns
// where the new ones begin.
pub fn start_of_new_words(matched: Match, furthest: Size) -> Size {
  Match { earlier, from, later, to } = matched
  before = earlier[..from.start]
  last = before.last() else return furthest

  // A list's other items may get new amounts as it loses its labels.
  has_left_list = earlier[from.start].is_labelled
    and earlier[from.start].opener is not none
    and later[to.start].opener is none
  old_sentence = before[before.partition_point(it => it.sentence < last.sentence)..]
  (was, enough) =
    (last_words(before, has_left_list), min(last_words(old_sentence, false).size, min_words_before))
  var start = furthest, best = (0, false)
  for at in furthest..=to.start {
    if at > furthest and last.kind is :full_stop and later[at - 1].key != "." { continue }
    now = last_words(later[..at], has_left_list)
    var shared = 0
    while shared < min(was.size, now.size) and was[shared] == now[shared] { shared += 1 }
    if shared >= max(enough, 1) and (shared, was == now) >= best {
      (start, best) = (at, (shared, was == now))
    }
  }

  while furthest < start < to.start and later[start].is_joint() { start += 1 }
  start
}

// Whether all that a match would gain by becoming `whole` stood just there, word for word.
pub fn stood_around(matched: Match, whole: Span) -> Bool {
  Match { earlier, from, later, to } = matched
  (before, after) = (later[whole.start..to.start], later[to.end..whole.end])
  changes.has_same_keys(before, earlier[..from.start].last_items(before.size))
    and changes.has_same_keys(after, earlier[from.end..].first_items(after.size))
}

// The words after a passage, from the first that isn't a joint. `size` counts those of that clause.
data Neighbor { words: [Word], size: Size, needs_joint: Bool, follows_sentence: Bool }

fn first_clause(text: [Word]) -> [Word] {
  start = text.find_where(it => not it.is_joint()) else return text[..0]
  words = text[start..].first_items(words_after)
  words[
    ..words[1..].find_where(it => it.kind.ends_clause or it.is_labelled).map(it => it + 1)
      else words.size
  ]
}

fn neighbor_at(earlier: [Word], end: Size) -> Neighbor? {
  clause = first_clause(earlier[end..])
  start = (try clause.first()).position
  words = earlier[start..].first_items(words_after)
  Neighbor {
    words,
    size: clause.count(it => not it.is_joint()),
    needs_joint: earlier[start - 1].is_joint() and words[0].closes.is_empty(),
    follows_sentence: words[0].sentence != earlier[end - 1].sentence and words[0].opener is none,
  }
}

// How many of its words a text begins with, joints aside. A labelled item may have new amounts.
fn Neighbor.count_in(self, text: [Word]) -> Size {
  var count = 0, at = 0
  for word in @words {
    if word.is_joint() { continue }
    skipped = text[at..].find_where(it => not it.is_joint()) else break
    other = text[at + skipped]
    if word.hash != other.hash
        and not (@words[0].is_labelled and dated_hash(word) == dated_hash(other)) {
      break
    }

    (count, at) = (count + 1, at + skipped + 1)
  }

  // A clause that goes on to say more is another one.
  goes_on = text.get(at) is some(next) and not next.is_joint() and not next.is_labelled
  if count == @size and goes_on { 0 } else { count }
}

// Items that lose their labels still have something between them, and a sentence's end can only be
// traded for a semicolon.
fn Neighbor.could_follow(self, before: [Word]) -> Bool {
  joint = before[joints.trim_end(before).size..]
  if @follows_sentence {
    joint.any(it => it.key == ".")
  } else {
    not (@needs_joint and joint.is_empty())
  }
}

// Returns where the words `gained` have it, unless it still comes after them.
fn Neighbor.find(self, later: [Word], gained: Span) -> Size? {
  var found: Size? = none, most = @size - 1
  for at in gained.start..gained.end {
    if later[at].is_joint() or not @could_follow(later[..at]) { continue }
    count = @count_in(later[at..])
    if count > most { (found, most) = (some(at), count) }
  }

  if @count_in(later[gained.end..]) >= most { none } else { found }
}

fn Neighbor.is_like(self, text: [Word]) -> Bool {
  (was, now) = (first_clause(@words), first_clause(text))
  not now.is_empty()
    and min(search.likeness(was, now), search.likeness(now, was)) >= tracing.to_arrive
}

// The same for the next item of a list, which may have been amended as it lost its label.
fn Neighbor.find_amended(self, later: [Word], gained: Span) -> Size? {
  is_item = @words[0].is_labelled and @words[0].opener is not none
  if not is_item or @is_like(later[gained.end..]) { return none }
  mark = later[gained.start..gained.end].last_where(
    it => it.kind is :semicolon and @is_like(later[it.position..])
  )
  (try mark).position + 1
}

// Returns where the words `gained` have what came after the passage, which is the
// next clause or the words that closed its list.
pub fn start_of_old_words(matched: Match, gained: Span) -> Size? {
  (earlier, end, later) = (matched.earlier, matched.from.end, matched.later)
  if joints.is_only_joint(later[gained.start..gained.end]) { return none }
  (last, next) = (earlier[end - 1], try neighbor_at(earlier, end))
  if (next.find(later, gained) else next.find_amended(later, gained)) is some(at) { return at }

  // Closing words that have been amended still begin after the first pause.
  if closes_list_of(last, next.words[0]) {
    pause = later[gained.start..gained.end].first_where(it => it.key == "," or it.kind.ends_clause)
    return (try pause).position + 1
  }

  closing =
    try earlier[end..].first_where(it => it.sentence != last.sentence or closes_list_of(last, it))
  if closing.sentence != last.sentence { return none }
  (try neighbor_at(earlier, closing.position)).find(later, gained)
}
