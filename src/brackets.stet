// Decides whether a bracket such as "(b)" or "(30)" is a label, an amount or other wording.
import ./context { Context }
import ./joints
import ./labels { Label }
import ./periods
import ./references
import ./tokens { Token }
import ./vocabulary

// `next_number` would go on from the latest label like "(2)", and `has_list` says whether that was
// in this section.
pub type Brackets { next_number: Int = 1, has_list: Bool = false }

pub fn Brackets.new() -> Brackets { Brackets {} }

pub fn Brackets.note_heading(edit self) { @has_list = false }

pub fn Brackets.note(edit self, label: Label) {
  if label.name.to_int() is some(n) { (@next_number, @has_list) = (n + 1, true) }
}

// An `unlisted_amount` is in a row or a sentence where no list accounts for it, so an item may
// begin after it. An `attached_amount` is known only by the word beside it, as in "(a) (30) days".
pub type Role = label | unlisted_amount | attached_amount | wording

// The role of the bracket of `size` tokens that `rest` begins with.
pub fn Brackets.role_of(self, context: Context, rest: [Token], size: Size) -> Role {
  if references.has_bracket(context, rest, size) { return :wording }
  if @is_unlisted(context, rest) { return :unlisted_amount }
  next = rest.get(size) else return :wording
  if next.text is "." | "," | ";" | ")" or references.is_bare(context, next) { return :wording }
  if labels.style_of(rest[1].text) != some(:digits) { return :label }

  previous = context.wording.last() else return :label
  (number, is_at_break) = (rest[1].text.to_int(), context.is_at_break())
  is_in_sequence = number == 1 or number == @next_number
  if is_in_sequence and is_at_break { return :label }

  is_among_capitals =
    not is_at_break and [previous, next].all(it => it.is_upper_case() and it.text.size > 1)
  if is_attached(previous, next, is_among_capitals) { return :attached_amount }

  follows_title = next.is_capitalized()
    and not is_among_capitals
    and (previous.shape is not :letters or previous.is_capitalized())
  if is_in_sequence or is_at_break or follows_title { :label } else { :wording }
}

// Whether the words on either side of a number make it an amount. A unit with a capital may be an
// item's first word instead.
fn is_attached(previous: Token, next: Token, is_among_capitals: Bool) -> Bool {
  vocabulary.units.has(next.text)
    or (is_among_capitals and next.is_in(vocabulary.units))
    or previous.is_in(vocabulary.number_words)
    or previous.is_in(vocabulary.currency_signs)
}

// How many of a list's items a row of dots may stand for.
const max_omitted = 20

// Whether the dots that the wording ends in stand for the items before a `number`, and so don't
// lead to an amount. The period after a name, as in "Misc.", is more likely a row's.
fn Brackets.omits_items_before(self, context: Context, number: Int) -> Bool {
  item = joints.without_link(context.wording[..context.wording.size - 1])
  [.., word, stop] = item else return false
  has_ended = stop.text == ";"
    or (periods.ends_item(item) and context.has_clause and not word.is_capitalized())
  has_ended and @has_list and 0 <= number - @next_number <= max_omitted
}

// Whether these tokens end in a word, or in a mark that an amount could follow.
fn ends_in_mid_sentence(tokens: [Token]) -> Bool {
  last =
    tokens.last_items(4).last_where(it => not joints.may_trail_clause(it.lower())) else return false
  last.shape is not :mark or last.text is ":" | "—" | "-" | "%"
}

// Whether the label that would follow a `number` comes in the tokens `after` it. If an open list is
// waiting for that label, it's more likely that list's.
fn Brackets.starts_list(self, context: Context, number: Int, after: [Token]) -> Bool {
  later = labels_after(number, after)
  next = later.first() else return false
  is_awaited = @has_list and next.number == @next_number
  next.number == number + 1
    and (not is_awaited or later.size > 1 or (next.is_in_sentence and context.has_clause))
}

// Whether `rest` begins with a bracketed number that follows a row of dots, or that's in
// mid-sentence and neither starts nor continues a list.
fn Brackets.is_unlisted(self, context: Context, rest: [Token]) -> Bool {
  number = leading_number(rest) else return false
  previous = context.wording.last() else return false
  if context.follows is not none { return false }

  if previous.text == "…" { return not @omits_items_before(context, number) }
  if not ends_in_mid_sentence(context.wording) { return false }

  after = rest[number_size..]
  is_next = @has_list and number == @next_number
  could_begin_item = context.is_at_break() and not context.ends_in_amount()
  if could_begin_item and (number == 1 or is_next) { return false }
  if begins_with_unit(after) { return true }
  if @starts_list(context, number, after)
      or (labels.bracket_size(after) is not none and not after[0].is_spaced) {
    return false
  }

  // "General Fund: (250) Highway Fund: (125)"
  if could_begin_item {
    return context.wording is [.., name, _]
      and name.is_capitalized()
      and not name.is_upper_case()
      and begins_with_name(after)
  }

  // A title or an item may have no period.
  if not context.has_clause and begins_sentence_or_caption(after) { return false }
  is_in_phrase = previous.shape is :letters and not previous.is_conjunction()
  if (is_next or not is_in_phrase or after.first()?.is_in(vocabulary.sentence_openers) == true)
      and begins_sentence(after) {
    return false
  }

  if not is_next { return true }
  if begins_item(previous, after) { return false }
  is_in_phrase and (context.is_operative or labels_after(number, after).first()?.number == number)
}

// How many tokens a bracketed number has.
const number_size = 3

fn leading_number(tokens: [Token]) -> Int? {
  [open, name, close, ..] = tokens else return none
  if open.text == "(" and close.text == ")" and name.text.size <= 3 {
    name.text.to_int()
  } else {
    none
  }
}

// "Business Days" is a unit, and "Business licenses" isn't.
fn begins_with_unit(tokens: [Token]) -> Bool {
  skipped = Int(tokens.first()?.lower() is some("business" | "calendar" | "working" | "per"))
  tokens.get(skipped) is some(word) and word.is_in(vocabulary.units)
}

// The words up to the next mark, other than a comma.
fn first_phrase(tokens: [Token]) -> [Token] {
  tokens[..tokens.find_where(it => it.shape is :mark and it.text is not "," | "$") else tokens.size]
}

// Whether these tokens begin a sentence of their own.
fn begins_sentence(tokens: [Token]) -> Bool {
  phrase = first_phrase(tokens)
  [first, second, ..] = phrase else return false
  if not first.is_capitalized() { return false }
  if first.is_in(vocabulary.sentence_openers) and not second.is_capitalized() { return true }
  verb = phrase.find_where(it => it.is_in(vocabulary.verbs)) else return false
  verb > 0
    and not phrase[verb - 1].is_conjunction()
    and not phrase[1..verb].any(it => it.is_in(vocabulary.clause_openers))
}

// The same, perhaps after a caption.
fn begins_sentence_or_caption(tokens: [Token]) -> Bool {
  if begins_sentence(tokens) { return true }
  rest = tokens[first_phrase(tokens).size..]
  rest is [stop, next, ..]
    and stop.text == "."
    and tokens[0].is_capitalized()
    and (next.text == "—" or begins_sentence(rest[1..]))
}

// Whether these tokens read as another item, though the word `previous` has no mark after it.
fn begins_item(previous: Token, tokens: [Token]) -> Bool {
  first = tokens.first() else return false
  (first.is_capitalized() and not previous.is_capitalized())
    or first.is_in(vocabulary.sentence_openers)
}

// Whether these tokens begin with just a name, as the next row of a table does.
fn begins_with_name(tokens: [Token]) -> Bool {
  phrase = first_phrase(tokens)
  phrase.any(it => it.is_capitalized())
    and phrase.all(it => it.is_capitalized() or it.is_in(vocabulary.common_words))
}

// How many bracketed numbers ahead a list's next label is looked for.
const reach = 20

data LaterLabel { number: Int, is_in_sentence: Bool }

// What could be labels in the tokens after a `number`, of those that repeat it or come next. They
// stop where a later sentence starts another list.
fn labels_after(number: Int, tokens: [Token]) -> List<LaterLabel> {
  var found = List<LaterLabel>(), seen = 0, is_in_clause = true, is_in_sentence = true
  for at in 1..tokens.size {
    previous = tokens[at - 1]
    if previous.text == "." and tokens[at].is_spaced { is_in_sentence = false }
    if previous.text is "." | ";" { is_in_clause = false }
    later = leading_number(tokens[at..]) else continue
    seen += 1
    if seen > reach { break }

    is_wording = previous.text == "…"
      or previous.is_in(vocabulary.part_names)
      or previous.is_in(vocabulary.number_words)
      or (previous.shape is not :mark and not tokens[at].is_spaced)
    follows_joint = previous.shape is :mark
      or previous.is_conjunction()
      or tokens[..at].last_items(3).any(it => it.text is "," | ";")
    if is_wording or not (is_in_clause or follows_joint) { continue }
    if later == 1 and not is_in_sentence { break }
    if later > 1 and later - number is 0 | 1 {
      found.push(LaterLabel { number: later, is_in_sentence })
    }
  }

  found
}
