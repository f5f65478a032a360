// A bracketed number in the middle of a sentence may be an amount or a label. This reads what comes
// after one, for src/numbering to decide.
//
// Nothing here may look at where lines break, or rewrapping a passage could change its wording.
import ./tokens { Token }
import ./vocabulary

// How many tokens one has.
pub const size = 3

pub fn leading_number(tokens: [Token]) -> Int? {
  [open, name, close, ..] = tokens else return none
  if open.text == "(" and close.text == ")" and name.text.size <= 3 {
    name.text.to_int()
  } else {
    none
  }
}

// "Business Days" is a unit, and "Business licenses" isn't.
pub fn begins_with_unit(tokens: [Token]) -> Bool {
  skipped = Int(tokens.first()?.lower() is some("business" | "calendar" | "working" | "per"))
  tokens.get(skipped) is some(word) and word.is_in(vocabulary.units)
}

// The words up to the next mark, other than a comma.
fn first_phrase(tokens: [Token]) -> [Token] {
  tokens[..tokens.find_where(it => it.shape is :mark and it.text is not "," | "$") else tokens.size]
}

// Whether these tokens begin a sentence of their own.
pub fn begins_sentence(tokens: [Token]) -> Bool {
  phrase = first_phrase(tokens)
  [first, second, ..] = phrase else return false
  if not first.is_capitalized() { return false }
  if first.is_in(vocabulary.sentence_openers) and not second.is_capitalized() { return true }
  verb = phrase.find_where(it => it.is_in(vocabulary.verbs)) else return false
  verb > 0
    and not phrase[verb - 1].is_conjunction()
    and not phrase[1..verb].any(it => it.is_in(vocabulary.clause_openers))
}

// The same, perhaps after a caption.
pub fn begins_provision(tokens: [Token]) -> Bool {
  if begins_sentence(tokens) { return true }
  rest = tokens[first_phrase(tokens).size..]
  rest is [stop, next, ..]
    and stop.text == "."
    and tokens[0].is_capitalized()
    and (next.text == "—" or begins_sentence(rest[1..]))
}

// Whether these tokens read as another item, though the word `previous` has no mark after it.
pub fn begins_item(previous: Token, tokens: [Token]) -> Bool {
  first = tokens.first() else return false
  (first.is_capitalized() and not previous.is_capitalized())
    or first.is_in(vocabulary.sentence_openers)
}

// Whether these tokens begin with just a name, as the next row of a table does.
pub fn begins_with_name(tokens: [Token]) -> Bool {
  phrase = first_phrase(tokens)
  phrase.any(it => it.is_capitalized())
    and phrase.all(it => it.is_capitalized() or it.is_in(vocabulary.common_words))
}

// How many bracketed numbers ahead a list's next label is looked for.
const reach = 20

pub data LaterLabel { number: Int, is_in_sentence: Bool }

// What could be labels in the tokens after a `number`, of those that repeat it or come next. They
// stop where a later sentence starts another list.
pub fn labels_after(number: Int, tokens: [Token]) -> List<LaterLabel> {
  var found = List<LaterLabel>(), seen = 0, is_in_clause = true, is_in_sentence = true
  for at in 1..tokens.size {
    previous = tokens[at - 1]
    if previous.text == "." and tokens[at].is_spaced { is_in_sentence = false }
    if previous.text is "." | ";" { is_in_clause = false }
    later = leading_number(tokens[at..]) else continue
    seen += 1
    if seen > reach { break }

    is_wording = previous.text == "…"
      or previous.is_in(vocabulary.part_names)
      or previous.is_in(vocabulary.number_words)
      or (previous.shape is not :mark and not tokens[at].is_spaced)
    follows_joint = previous.shape is :mark
      or previous.is_conjunction()
      or tokens[..at].last_items(3).any(it => it.text is "," | ";")
    if is_wording or not (is_in_clause or follows_joint) { continue }
    if later == 1 and not is_in_sentence { break }
    if later > 1 and later - number is 0 | 1 {
      found.push(LaterLabel { number: later, is_in_sentence })
    }
  }

  found
}
