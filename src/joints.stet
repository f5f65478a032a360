// A joint is what stands between two items, such as "; and". `Word.is_joint` is the widest test: it
// takes a conjunction or any mark. Those on keys below each take a conjunction and only some marks.
import ./tokens { Token }
import ./wording { Word }

pub fn is_conjunction(key: Str) -> Bool { key is "and" | "or" }

pub fn is_comma_or_conjunction(key: Str) -> Bool { key == "," or is_conjunction(key) }

// All that renumbering may put between two items, or take out. A semicolon's key is a period too.
pub fn is_traded_in_renumbering(key: Str) -> Bool { key == "." or is_comma_or_conjunction(key) }

// What may still belong to a clause after its closing mark, and so doesn't begin the next.
pub fn may_trail_clause(key: Str) -> Bool { key == ")" or is_comma_or_conjunction(key) }

// What may stand between a closing mark and the next label, as in "; and/or (2)" and ":— (a)".
pub fn may_lead_to_label(key: Str) -> Bool {
  key is "/" | "—" | "-" or is_comma_or_conjunction(key)
}

// The first of these words that's past the joint which they begin with. A label ends a joint.
pub fn word_after(words: [Word]) -> read Word? {
  words.first_where(it => it.is_labelled or not it.is_joint())
}

// Leaves out the joint that these words end in.
pub fn trim_end(words: [Word]) -> [Word] {
  words[..words.find_last_where(it => not it.is_joint()).map(it => it + 1) else 0]
}

// Whether these words are at most a joint, and so say nothing.
pub fn is_only_joint(words: [Word]) -> Bool { words.all(it => it.is_joint()) }

// Leaves out the comma, "or" or "through" that would link these tokens to the next of a series.
pub fn without_link(tokens: [Token]) -> [Token] {
  size = match tokens.last_items(3).map(it => it.lower()) {
    ["and", "/", "or"] => 3
    [.., "and" | "or" | "through" | "to" | "-"] => 1
    else => 0
  }

  rest = tokens[..tokens.size - size]
  rest[..rest.size - Int(rest.last()?.text == ",")]
}
