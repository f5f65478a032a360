// Knows the brackets that are part of a cross-reference, and so are wording.
import ./context { Context }
import ./joints
import ./labels { Style }
import ./periods
import ./tokens { Token }
import ./vocabulary

// Whether the word after a label would make it read as a reference, as in "(b) of" and "(b) or
// (c)".
pub fn goes_on_with(next: Token) -> Bool {
  next.lower() is "of" | "through" or next.is_conjunction()
}

// Whether the bracket that `rest` begins with is part of a cross-reference, such as "section 5(a)"
// or "paragraphs (1), (2), and (3)".
pub fn has_bracket(context: Context, rest: [Token], size: Size) -> Bool {
  if context.follows is not none or context.follows_amount() { return false }
  last = context.wording.last() else return false
  if context.wording.last_items(2).map(it => it.lower()) is ["short", "title"]
      | ["this", "section"] {
    return not rest[0].is_spaced
  }

  if last.is_in(vocabulary.part_names) or (last.shape is not :mark and not rest[0].is_spaced) {
    return true
  }

  match context.wording.last_items(2) {
    [part, dot] if dot.text == "." => part.lower() is "subd" | "subsec" | "para"
      or (part.is_in(vocabulary.short_part_names) and not leads_to_capital(rest))
    [part, number] if number.shape is :number => part.is_in(vocabulary.part_names)
      or (part.text == "."
        and not periods.ends_item(context.wording[..context.wording.size - 1])
        and not leads_to_capital(rest))
    else => {
      is_third = joints.without_link(context.wording).last_items(4).first()?.text == ","
      goes_on_citing(context.wording, labels.style_of(labels.bracketed_name(rest[1])))
        and (is_third or not context.is_next_item(:bracketed, rest, size))
    }
  }
}

// Whether a bracket before the word `next` is cited with no part's name, as in "described in (b)
// of".
pub fn is_bare(context: Context, next: Token) -> Bool {
  context.follows is none
    and context.wording.last()?.lower() is some("in" | "under")
    and goes_on_with(next)
}

// How many brackets of one cross-reference are looked at.
const longest_reference = 20

// Whether a capital comes after the brackets that these tokens begin with.
fn leads_to_capital(tokens: [Token]) -> Bool {
  var rest = tokens.first_items(3 * longest_reference)
  while labels.bracket_size(rest) is some(size) { rest = rest[size..] }
  rest.first() is some(word) and word.is_capitalized()
}

// Whether these tokens end in a cross-reference that a bracket of some style could add to, as "(c)"
// does to "(a)(1), (2) or".
fn goes_on_citing(tokens: [Token], style: Style?) -> Bool {
  var cited = joints.without_link(tokens)
  if cited.size == tokens.size { return labels.bracket_size(cited.last_items(3)) is not none }
  for _ in 0..longest_reference {
    if labels.bracket_size(cited.last_items(3)) is none { break }
    if labels.style_of(cited[cited.size - 2].text) == style { return true }
    cited = joints.without_link(cited[..cited.size - 3])
  }

  false
}
