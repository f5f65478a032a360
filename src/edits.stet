// Lists the edits between two wordings as a drafter would have made them. A shortest diff won't do,
// since it may pair the passage's words with any that an inserted sentence happens to have.
import diff { ItemChange }
import ./wording { Word, outline_hash }

// Whether `later` is `earlier` with nothing but insertions.
pub fn only_adds<T: Equal>(earlier: [T], later: [T]) -> Bool {
  var found = 0
  for item in later {
    if found < earlier.size and item == earlier[found] { found += 1 }
  }

  found == earlier.size
}

// A change is paid for in each clause that it touches, and a word that stands is just worth
// splitting one in two. Of two changes that would do, the one that begins a clause is better.
const standing_word = 100
const change_at_clause = -79
const change_in_clause = -80

// Wordings that need a larger table than this get the shortest diff.
const max_cells = 50_000_000

// The best step from a pair of positions, which depends on whether a change is under way.
data Choice { keeps: Bool = false, keeps_in_change: Bool = false, else_removes: Bool = false }

// The best scores from there to the end. The default is for a pair that's never passed through.
data Scores { settled: Int = -(1 << 40), in_change: Int = -(1 << 40) }

// Two words are the same if their identities are.
pub fn between<T: Key>(
  earlier: [Word],
  later: [Word],
  identity: fn(Word) -> T,
) -> List<ItemChange> {
  (a, b) = (earlier.map(identity), later.map(identity))
  removed = if only_adds(a, b) { 0 } else { diff.items(a, b).count(it => it is :removed(_)) }

  // Position i of `a` is only tried with those of `b` from i - slack to i - slack + width.
  slack = 2 * removed
  width = b.size - a.size + 2 * slack + 1
  if (a.size + 1) * width > max_cells { return diff.items(a, b) }
  choices = best_choices(a, b, later, slack, width)

  var steps = List<ItemChange>(), i = 0, j = 0, is_in_change = false
  while i < a.size or j < b.size {
    choice = choices[i * width + j - i + slack]
    is_in_change = not if is_in_change { choice.keeps_in_change } else { choice.keeps }
    if not is_in_change {
      steps.push(:same(i, j))
      (i, j) = (i + 1, j + 1)
    } else if choice.else_removes {
      steps.push(:removed(i))
      i += 1
    } else {
      steps.push(:added(j))
      j += 1
    }
  }

  steps
}

// The weight of the words of `earlier` that stand beside another. A long text has many by chance,
// so a lone one doesn't count.
pub fn weight_in_runs(earlier: [Word], later: [Word]) -> Int {
  var weight = 0
  for run in between(earlier, later, outline_hash).chunks_by(step => step is :same(_, _)) {
    for step in run {
      if run.size > 1 and step is :same(at, _) { weight += earlier[at].kind.weight }
    }
  }

  weight
}

// Returns `width` choices for each position of `a`. With no slack, none of them removes a word.
fn best_choices<T: Equal>(a: [T], b: [T], later: [Word], slack: Int, width: Int) -> List<Choice> {
  var choices = List.filled((a.size + 1) * width, Choice {}), row = List.filled(width, Scores {})
  for i in reverse 0..=a.size {
    below = replace(edit row, List.filled(width, Scores {}))
    for j in reverse max(i - slack, 0)..min(i - slack + width, b.size + 1) {
      column = j - i + slack
      if i == a.size and j == b.size {
        row[column] = Scores { settled: 0, in_change: 0 }
        continue
      }

      is_same = i < a.size and j < b.size and a[i] == b[j]
      keeping = standing_word + (if is_same { below[column] } else { Scores {} }).settled
      removing = (if slack > 0 and column > 0 { below[column - 1] } else { Scores {} }).in_change
      beside = if column + 1 < width { row[column + 1] } else { Scores {} }
      adding = if j < b.size and later[j].kind.ends_clause {
        beside.settled
      } else {
        beside.in_change
      }

      changing = max(removing, adding)
      begins_clause = j == 0 or later[j - 1].kind.ends_clause
      opening = changing + if begins_clause { change_at_clause } else { change_in_clause }
      row[column] = Scores { settled: max(keeping, opening), in_change: max(keeping, changing) }
      choices[i * width + column] = Choice {
        keeps: keeping >= opening,
        keeps_in_change: keeping >= changing,
        else_removes: removing >= adding,
      }
    }
  }

  choices
}
