// Aligns a passage with a stretch of text, word by word. This is Smith and Waterman's local
// alignment, where a gap costs more to open than to extend, so that it can span an inserted clause.
import ./span { Span }
import ./wording { Word }

// The words `in_text` line up with the passage's words `in_passage`.
pub data Alignment { in_text: Span, in_passage: Span, score: Int }

const gap_opening = 4
const other_word = -3
const other_amount = 1  // A provision is still the same one when its figures change.
const skipped_full_stop = 4

fn reward(word: Word) -> Int { 2 * word.kind.weight + 1 }

// A year says more than a sum about which of a list's items this is.
const same_year = 7

// The best path that ends at some pair of words, and where it began.
data Path { score: Int = 0, text_start: Size = 0, passage_start: Size = 0 }

inline fn Path.plus(self, points: Int) -> Path { Path { ..self, score: @score + points } }

inline fn better(a: Path, b: Path) -> Path {
  if b.score > a.score { b } else { a }
}

// Returns the best alignment from each word of the region at which a passable one starts.
fn best_by_start(passage: [Word], text: [Word], region: Span) -> List<Alignment> {
  passable = passage.sum(reward) / 4
  wanted = passage.map(
    word => (word.hash, if word.is_year { same_year } else { reward(word) }, word.kind is :amount)
  )
  var found = Map<Int, Alignment>()
  var best = List.filled(passage.size, Path {}), skipping_text = List.filled(passage.size, Path {})
  for at in region.start..region.end {
    word = text[at]
    skip_cost = if word.kind is :full_stop { 1 + skipped_full_stop } else { 1 }
    var diagonal = Path {}, above = Path {}, skipping_passage = Path {}
    var ending = Path {}, passage_end = 0
    for i, (hash, points, is_amount) in wanted {
      if diagonal.score <= 0 { diagonal = Path { text_start: at, passage_start: i } }
      paired = diagonal.plus(
        if hash == word.hash {
          points
        } else if is_amount and word.kind is :amount {
          other_amount
        } else {
          other_word
        }
      )

      if paired.score > max(diagonal.score, ending.score) {
        (ending, passage_end) = (paired, i + 1)
      }

      diagonal = best[i]
      skipping_text[i] = better(skipping_text[i], diagonal.plus(-gap_opening)).plus(-skip_cost)
      skipping_passage = better(skipping_passage, above.plus(-gap_opening)).plus(-1)
      above = better(paired, better(skipping_text[i], skipping_passage))
      best[i] = above
    }

    if ending.score > (found.get(ending.text_start)?.score else passable) {
      found[ending.text_start] = Alignment {
        in_text: Span { start: ending.text_start, end: at + 1 },
        in_passage: Span { start: ending.passage_start, end: passage_end },
        score: ending.score,
      }
    }
  }

  found.values()
}

// Takes the best alignments first, and leaves out any that overlaps one already taken.
fn best_apart(alignments: [Alignment], region: Span) -> List<Alignment> {
  var is_taken = List.filled(region.size(), false), chosen = List<Alignment>()
  for each in alignments.sorted_by(it => -it.score) {
    edit claimed = is_taken[each.in_text.start - region.start..each.in_text.end - region.start]
    if claimed.has(true) { continue }
    claimed.fill(true)
    chosen.push(each)
  }

  chosen.sorted_by(it => it.in_text.start)
}

// Returns each place in the region that the passage lines up with, in order. None overlap.
pub fn align(passage: [Word], text: [Word], region: Span) -> List<Alignment> {
  require region.end <= text.size

  var all = List<Alignment>(), to_search: List<Span> = [region]
  while to_search.pop() is some(part) {
    chosen = best_apart(best_by_start(passage, text, part), part)
    if chosen.is_empty() { continue }

    // A strong alignment can hide a weak one beside it, so the gaps are searched again.
    var start = part.start
    for each in chosen {
      if start < each.in_text.start { to_search.push(Span { start, end: each.in_text.start }) }
      start = each.in_text.end
    }

    to_search.push(Span { start, end: part.end })
    all.append(chosen)
  }

  all.sorted_by(it => it.in_text.start)
}
