// Scores how alike two stretches are, by their words and by those around them.
import diff
import ./changes
import ./matching { Match }
import ./wording { Kind, Word }

// The weights of the words that two stretches share, and of those that only one of them has.
data Overlap { shared: Int = 0, removed: Int = 0, added: Int = 0 }

fn overlap(a: [Word], b: [Word]) -> Overlap {
  if changes.has_same_keys(a, b) { return Overlap { shared: a.sum(word => word.kind.weight) } }
  var weights = Overlap {}
  for step in diff.items(a.map(word => word.hash), b.map(word => word.hash)) {
    match step {
      :same(at, _) => weights.shared += a[at].kind.weight
      :removed(at) => weights.removed += a[at].kind.weight
      :added(at) => weights.added += b[at].kind.weight
    }
  }

  weights
}

pub fn closeness(a: [Word], b: [Word]) -> Int {
  Overlap { shared, removed, added } = overlap(a, b)
  shared - removed - added
}

// The weight of the words that only one of two stretches has.
pub fn distance(a: [Word], b: [Word]) -> Int {
  weights = overlap(a, b)
  weights.removed + weights.added
}

// How likely the second stretch is to be the first. An insertion of any length counts as one word.
pub fn agreement(a: [Word], b: [Word]) -> Int {
  Overlap { shared, removed, added } = overlap(a, b)
  shared - removed - min(added, removed + Kind.content.weight)
}

// How far to look for a heading or a subject, and how many of its words to count.
pub const surroundings_reach = 30
const telling_words = 2

// A score for how alike two stretches' surroundings are.
pub fn surroundings(matched: Match) -> Int {
  left = matched.count_alike(:before, surroundings_reach, telling_words, could_name)
  right = matched.count_alike(:after, surroundings_reach, telling_words, could_name)

  // One word of a heading outweighs one changed amount. What follows the end of a clause belongs to
  // the next provision, and says less.
  4 * left + if matched.earlier[matched.from.end - 1].kind.ends_clause { right } else { 4 * right }
}

fn could_name(word: Word) -> Bool { word.kind is :content | :amount }

// A score for how likely one stretch is to have become another, by their words and surroundings.
pub fn suitability(matched: Match) -> Int {
  agreement(matched.passage(), matched.found()) + surroundings(matched)
}
