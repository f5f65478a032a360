// Finds labels such as "I.A." and "II.C.". They look just like initials, so it's their place and
// their sequence that give them away.
//
// Nothing here may look at where lines break, or rewrapping a passage could change its wording.
import ./lists
import ./periods
import ./tokens { Token }
import ./vocabulary

// How many tokens such a label has.
pub const label_size = 4

// "II.C" has the numeral 2 and the letter 3.
pub data Name { numeral: Int, letter: Int }

pub fn name_of(numeral: Str, letter: Str) -> Name? {
  if letter.size != 1 or not letter[0].is_letter() { return none }
  Name {
    numeral: try lists.roman_value(numeral.lower_ascii()),
    letter: Int(letter[0].lower_ascii() - 'a') + 1,
  }
}

fn leading_name(tokens: [Token]) -> Name? {
  [numeral, dot, letter, stop, next, ..] = tokens else return none
  if dot.text != "." or stop.text != "." { return none }
  if dot.is_spaced or letter.is_spaced or stop.is_spaced or not next.is_spaced { return none }
  name_of(numeral.text, letter.text)
}

// How many words back a title is checked.
const title_reach = 30

// Whether these tokens end in a title with no period, and not in a reference such as "in Table".
fn ends_in_title(tokens: [Token]) -> Bool {
  last = tokens.last() else return false
  if last.is_in(vocabulary.part_names) or last.is_in(vocabulary.common_words) { return false }
  if tokens.last_items(2).any(it => it.is_in(vocabulary.referring_words)) { return false }
  stop = tokens.last_items(title_reach)
    .last_where(it => it.text == "." or it.is_in(vocabulary.operative_words))
  stop?.text is none | some(".")
}

// What an item would begin after.
type Start = after_break | after_comma | after_title

fn start_of(before: [Token], numeral: Token) -> Start? {
  last = before.last() else return :after_break
  if last.text is ":" | "—" { return :after_break }
  if not numeral.is_spaced { return none }
  item = before[..before.size - Int(last.is_conjunction())]
  match item.last_items(2).map(it => it.lower()) {
    [.., ";" | "-"] | ["seq", "."] => :after_break
    [.., "."] if item.size == before.size and periods.may_end_item(item) => :after_break
    [.., "."] | [".", ","] => none  // as in "Sec. I.A." and "I.A., I.B. or I.C."
    [.., ","] => :after_comma
    else => if ends_in_title(before) { :after_title } else { none }
  }
}

// "II.A." follows any letter of "I.", and "I.C." more likely than "I.V.".
fn predecessor(open: Map<Name, Size>, name: Name) -> Size? {
  if name.letter > 1 { return open.get(Name { ..name, letter: name.letter - 1 }) }
  for letter in 1..=26 {
    if open.get(Name { numeral: name.numeral - 1, letter }) is some(at) { return at }
  }

  none
}

// Returns the position of each label's first token.
pub fn find_labels(tokens: [Token]) -> Set<Size> {
  // `open` has the last label, and whatever could be one since.
  var labels = Set<Size>(), open = Map<Name, Size>()
  for at, token in tokens {
    name = leading_name(tokens[at..]) else continue
    start = start_of(tokens[..at], token) else continue
    begins_sentence = tokens[at + label_size].is_capitalized()
    if start is :after_title and not (name.letter == 1 and begins_sentence) { continue }

    // Commas part only items that aren't sentences.
    if predecessor(open, name) is some(previous)
        and not (start is :after_comma and tokens[previous + label_size].is_capitalized()) {
      labels.extend([previous, at])
      open.clear()
    }

    if start is not :after_comma or labels.has(at) { open[name] = at }
  }

  labels
}
