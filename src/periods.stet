// What the period at the end of some tokens may mean. These are asked while a text's labels are
// being taken out, so they see only what comes before. Once a text is words, ask src/sentences.
import ./lists
import ./tokens { Token }
import ./vocabulary

// Returns whether the last of these tokens ends a sentence or an item of a list.
pub fn ends_item(tokens: [Token]) -> Bool {
  match tokens.last_items(3) {
    [.., last] if last.text == ";" => true
    [.., last] if last.text != "." => false
    [dot, letter, _] if dot.text == "." and letter.is_letter() and not letter.is_spaced => false
    [.., word, _] if word.text == "s" => false  // as in "s. 381.004", but not in "Subchapter S."
    [.., word, _] => not word.is_in(vocabulary.abbreviations)
    else => true
  }
}

// The same, or whether they end in two initials, as a sentence often does in "U.S." or "p.m.". More
// than two usually begin a citation.
pub fn may_end_item(tokens: [Token]) -> Bool {
  if ends_item(tokens) { return true }
  [.., letter, stop] = tokens else return false
  before = tokens[..tokens.size - 2]
  stop.text == "."
    and is_further_initial(before, letter)
    and (ends_item(before) or before[before.size - 2].lower() == "p")
}

// Whether these tokens end in a period that a figure may follow, as in "Hwy. 61" and "Pub. L. 117".
pub fn may_lead_to_figure(tokens: [Token]) -> Bool {
  [.., word, stop] = tokens else return false
  if stop.text != "." or not word.is_capitalized() { return false }
  before = tokens[..tokens.size - 2]
  vocabulary.is_short_name(word.lower())
    or (word.is_letter() and before.last()?.text == "." and not ends_item(before))
}

// Whether these tokens end in a period that their sentence may well go on after.
pub fn ends_in_any_abbreviation(tokens: [Token]) -> Bool {
  [.., word, stop] = tokens else return false
  stop.text == "."
    and (word.is_letter()
      or word.lower() == "etc"
      or may_lead_to_figure(tokens)
      or not ends_item(tokens))
}

// Whether a letter carries on the initials that these tokens end in, as the "S" does in "U.S.".
pub fn is_further_initial(tokens: [Token], letter: Token) -> Bool {
  [first, dot] = tokens.last_items(2) else return false
  if dot.text != "." or not letter.is_letter() or letter.is_spaced { return false }
  first.is_letter()
    or first.is_in(vocabulary.degree_stems)
    or lists.roman_value(first.lower()) is not none
}
