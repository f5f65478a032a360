// Knows a dash that's an item's label from a minus sign, or from one inside a clause.
import ./context { Context }
import ./labels { Label }
import ./periods
import ./tokens { Token }

type Scope = in_sentence | in_section

// `latest` is how near the latest dash that was a label is.
pub type Dashes { latest: Scope? = none }

pub fn Dashes.new() -> Dashes { Dashes {} }

pub fn Dashes.note_label(edit self, context: Context, label: Label) {
  if label.name == "-" {
    @latest = :in_sentence
  } else if label.kind is :heading {
    @latest = none
  } else if @latest is not none and context.is_at_sentence_start() {
    @latest = :in_section
  }
}

pub fn Dashes.note_word(edit self, context: Context, next: Token) {
  if @latest is not none and context.follows is none and context.would_open_sentence(next) {
    @latest = :in_section
  }
}

// Whether these tokens begin with a dash that stands alone before a word, and so isn't a minus
// sign.
fn begins_with_dash(tokens: [Token]) -> Bool {
  [dash, word, ..] = tokens else return false
  dash.text == "-" and dash.is_spaced and word.is_spaced and word.shape is :letters
}

// Whether these tokens have a semicolon and then another item's dash, before any other dash or
// list.
fn leads_to_dash(tokens: [Token]) -> Bool {
  for at, token in tokens {
    rest = tokens[at + 1..]
    if token.text == ";" {
      return begins_with_dash(rest[Int(rest.first()?.is_conjunction() == true)..])
    }

    is_final =
      periods.ends_item(tokens[..at + 1]) and not periods.ends_in_any_abbreviation(tokens[..at + 1])
    if is_final or token.text is ":" | "—" or begins_with_dash(tokens[at..]) { return false }
  }

  false
}

// How many tokens ahead the next item's dash is looked for.
const reach = 500

// Whether a leading dash is a label. Where a clause could go on after it, that takes other items.
pub fn Dashes.is_label(self, context: Context, rest: [Token]) -> Bool {
  if not begins_with_dash(rest) { return false }
  if context.follows is none and periods.ends_in_any_abbreviation(context.wording) {
    return @latest is not none and rest[1].is_capitalized()
  }

  if context.is_at_break() { return true }
  if @latest is some(:in_sentence) { return context.wording.last()?.text == "," }
  leads_to_dash(rest[1..].first_items(reach))
}
