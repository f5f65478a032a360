// A list that's one sentence may go on after its items, as in "Anyone who (1) digs; or (2) sells,
// shall pay". Those closing words run from the first comma, semicolon, colon or dash of its last
// item to the end of the sentence, or to the next label of an outer list.
//
// Nothing here may look at where lines break, or rewrapping a list could change its closing words.
import ./span { Span }
import ./wording { Word }

// A labelled item begins at the word `position`, and is in `depth` lists.
pub data Item { position: Size, depth: Size, is_first: Bool }

// For each item that's the last of several in one sentence, where its list begins.
fn list_starts(words: [Word], items: [Item]) -> List<Size?> {
  var starts: List<Size?> = List.filled(items.size, none), latest = List<Size>()
  for at, Item { position, depth, is_first } in items {
    if not is_first
        and latest.get(depth - 1) is some(previous)
        and words[..position].last()?.sentence == words[position].sentence {
      starts[at] = starts[previous].take() else items[previous].position
    }

    latest.truncate(depth - 1)
    latest.push(at)
  }

  starts
}

fn is_pause(words: [Word], at: Size) -> Bool {
  word = words[at]
  is_dash = word.key == "-" and at > 0 and words[at - 1].span.end < word.span.start
  word.key == "," or word.kind is :semicolon | :list_opener or is_dash
}

// A list whose last item has been reached. `end` is where its items end, once its closing words
// have begun. Those may open another list, whose items aren't its own.
data Ending { depth: Size, start: Size, end: Size? = none }

// Lists are followed this deep into each other's closing words, so that reading a text is linear.
const max_closed = 4

// Sets each word's `closes`. Its `sentence` has to be set already.
pub fn mark(edit words: [Word], items: [Item]) {
  proved require wording.are_in_place(words)
  claim wording.are_in_place(words)

  starts = list_starts(words, items)
  var endings = List<Ending>()
  for index, item in items {
    depth = item.depth + Int(item.is_first)
    endings.retain(it => it.depth < depth)

    // A list in another's last item has the same closing words, unless those have begun.
    if starts[index] is some(start) and endings.all(it => it.end is not none) {
      endings.push(Ending { depth: item.depth, start })
    }

    if endings.size > max_closed { endings.remove(0) }

    // A mark that only leads to the next label begins nothing.
    end = items.get(index + 1)?.position else words.size
    last_word =
      item.position + (words[item.position..end].find_last_where(it => not it.is_joint()) else 0)
    for at in item.position..end {
      if at > 0 and words[at].sentence != words[at - 1].sentence { endings.clear() }
      if endings.is_empty() { break }
      words[at].closes = endings.filter_map(it => Span { start: it.start, end: try it.end })
      if at < last_word and is_pause(words, at) {
        for edit ending in endings { ending.end = ending.end else end }
      }
    }
  }
}

// Whether a word is among those that close the list which an `item` is in.
pub fn closes_list_of(item: Word, word: Word) -> Bool {
  word.closes.any(it => it.start <= item.position < it.end)
}
