// If a label is taken out, or a period becomes a semicolon, the words after a passage are now in
// its sentence or item. This tells them from new ones.
import ./span { Span }
import ./wording { Word, dated_hash }

// How many words are compared.
const context_size = 100

// The words after a passage, from the first that isn't a joint. `size` counts those of that clause.
data Neighbor { words: [Word], size: Size, follows_joint: Bool, follows_sentence: Bool }

fn neighbor_at(earlier: [Word], end: Size) -> Neighbor? {
  start = end + (try earlier[end..].find_where(it => not it.is_joint()))
  words = earlier[start..].first_items(context_size)
  clause = words[
    ..1 + (words[1..].find_where(it => it.kind.ends_clause or it.is_labelled) else (words.size - 1))
  ]
  Neighbor {
    words,
    size: clause.count(it => not it.is_joint()),
    follows_joint: earlier[start - 1].is_joint(),
    follows_sentence: words[0].sentence != earlier[end - 1].sentence and words[0].opener is none,
  }
}

// How many of its words a text begins with, joints aside. A labelled item may have new amounts.
fn Neighbor.count_in(self, text: [Word]) -> Size {
  var count = 0, at = 0
  for word in @words {
    if word.is_joint() { continue }
    skipped = text[at..].find_where(it => not it.is_joint()) else break
    other = text[at + skipped]
    if word.hash != other.hash
        and not (@words[0].is_labelled and dated_hash(word) == dated_hash(other)) {
      break
    }

    (count, at) = (count + 1, at + skipped + 1)
  }

  // A clause that goes on to say more is another one.
  goes_on = text.get(at) is some(next) and not next.is_joint() and not next.is_labelled
  if count == @size and goes_on { 0 } else { count }
}

// Items that lose their labels still have something between them, and a sentence's end can only be
// traded for a semicolon.
fn Neighbor.could_follow(self, before: [Word]) -> Bool {
  joint = before[before.find_last_where(it => not it.is_joint()).map(it => it + 1) else 0..]
  if @follows_sentence {
    joint.any(it => it.key == ".")
  } else {
    not (@follows_joint and joint.is_empty())
  }
}

// Returns where the words `gained` have the clause that came after `end` in the earlier text,
// unless that still comes after them.
pub fn find(earlier: [Word], end: Size, later: [Word], gained: Span) -> Size? {
  neighbor = try neighbor_at(earlier, end)
  var found: Size? = none, most = neighbor.size - 1
  for at in gained.start..gained.end {
    if later[at].is_joint() or not neighbor.could_follow(later[..at]) { continue }
    count = neighbor.count_in(later[at..])
    if count > most { (found, most) = (some(at), count) }
  }

  if neighbor.count_in(later[gained.end..]) >= most { none } else { found }
}
