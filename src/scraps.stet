// Bills share so many stock phrases that a sentence can often be put together from scraps of
// unrelated ones. In a bill that doesn't have a passage, each of its sentences has to be found in
// one sentence, or in two neighboring ones. Anything may come between its own sentences and items.
import ./changes
import ./edits
import ./sentences
import ./span { Span }
import ./wording { Word, outline_hash }

// Splits words wherever `begins` is true of one, given the one before it.
fn split(words: [Word], begins: fn(Word, Word) -> Bool) -> List<Span> {
  var all = List<Span>()
  for at, word in words {
    if edit all.last() is some(last) and not begins(words[at - 1], word) {
      last.end = at + 1
    } else {
      all.push(Span { start: at, end: at + 1 })
    }
  }

  all
}

// A passage's sentences and labelled items.
pub fn provisions(passage: [Word]) -> List<Span> {
  split(passage, (before, word) => word.is_labelled or word.sentence != before.sentence)
}

// Each sentence of a stretch, together with the next if that's its neighbor.
fn windows(text: [Word], within: Span) -> List<Span> {
  all = split(text[within.start..within.end], (before, word) => word.sentence != before.sentence)
    .map(it => Span { start: within.start + it.start, end: within.start + it.end })

  List.filled_by(all.size, at => {
    next = all.get(at + 1) else return all[at]
    is_near = sentences.are_near(text[all[at].start], text[next.start])
    if is_near { Span { start: all[at].start, end: next.end } } else { all[at] }
  })
}

// What a text has of one provision. `at` runs from the first of its words there to the last.
data Trace { provision: Span, at: Span, weight: Int }

// The "; and" that ends an item may stand at either end of an insertion, so it doesn't place one.
fn is_telling(word: Word) -> Bool { not word.is_mark() and word.key is not "and" | "or" }

// The first and last traces reach the text's edges, since they're what put those in the match.
fn traces(passage: [Word], text: [Word]) -> List<Trace> {
  var places: List<Size?> = List.filled(passage.size, none)
  for step in edits.between(passage, text, outline_hash) {
    if step is :same(from, to) { places[from] = to }
  }

  var all = provisions(passage).filter_map(provision => {
    var telling = List<Size>(), weight = 0
    for from in provision.start..provision.end {
      to = places[from] else continue
      weight += passage[from].kind.weight
      if is_telling(passage[from]) { telling.push(to) }
    }

    at = Span { start: try telling.first(), end: (try telling.last()) + 1 }
    Trace { provision, at, weight }
  })

  if not all.is_empty() {
    all[0].at.start = 0
    all[all.size - 1].at.end = text.size
  }

  all
}

// If a text that has `percent` of the passage only has that by gathering scraps, returns a position
// that parts it between them.
fn parting(passage: [Word], text: [Word], percent: Int) -> Size? {
  // Renumbering can make sentences of a passage's clauses, and is never a change.
  if sentences.are_near(text[0], text[text.size - 1]) or changes.has_same_keys(passage, text) {
    return none
  }

  var weight = 0, doubt: Size? = none
  for Trace { provision, at, weight: found } in traces(passage, text) {
    if sentences.are_near(text[at.start], text[at.end - 1]) {
      weight += found
      continue
    }

    words = passage[provision.start..provision.end]
    (is_first, is_last) = (at.start == 0, at.end == text.size)
    (best, window) = windows(text, at)
        .map(it => (edits.weight_in_runs(words, text[it.start..it.end]), it))
        .max_by(((share, it)) => (share, it.start == 0 or it.end == text.size))
      else panic("a trace has some words")

    // The cut leaves the best window with the rest of the passage.
    has_scrap_before = is_first and window.start > 0
    cut = if has_scrap_before or window.end == at.end { window.start } else { window.end }
    if has_scrap_before or (is_last and window.end < at.end) { return cut }

    // An insertion has a few of a provision's words by chance. Any more make it a scrap.
    if 3 * best >= 2 * edits.weight_in_runs(words, text[at.start..at.end]) {
      weight += best
    } else if is_first or is_last {
      return cut
    }

    doubt = doubt else cut
  }

  if 100 * weight >= percent * passage.sum(word => word.kind.weight) { none } else { doubt }
}

// Replaces each match that's gathered from scraps with what `search` finds in its parts alone.
pub fn judge_apart(
  passage: [Word],
  text: [Word],
  percent: Int,
  take matches: List<Span>,
  search: fn(Span) -> List<Span>,
) -> List<Span> {
  var sound = List<Span>()
  while matches.pop() is some(at) {
    if parting(passage, text[at.start..at.end], percent) is some(size) {
      matches.append(search(Span { start: at.start, end: at.start + size }))
      matches.append(search(Span { start: at.start + size, end: at.end }))
    } else {
      sound.push(at)
    }
  }

  sound.sorted_by(it => it.start)
}
