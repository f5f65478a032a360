// Knows a label that has no opening bracket, such as "2.", "b)" or "3.1", from a figure or a letter
// that's wording.
import ./context { Context }
import ./joints
import ./labels { Label }
import ./lists
import ./margins
import ./periods
import ./headings { Headings }
import ./tokens { Token }
import ./vocabulary

// `next_number` would go on from the latest label like "2.", and `last_outline` is the latest like
// "2.1".
pub type BareLabels { next_number: Int = 1, last_outline: margins.Number? = none }

pub fn BareLabels.new() -> BareLabels { BareLabels {} }

pub fn BareLabels.note(edit self, name: Token) {
  @last_outline = margins.dotted_number(name.text) else @last_outline
  if name.text.to_int() is some(n) and n < Int.max_value() { @next_number = n + 1 }
}

// Whether a figure is the end of what these tokens began, as in "16B.97", "3:1" and "Table A.5".
fn is_last_part(tokens: [Token], figure: Token) -> Bool {
  [.., first, mark] = tokens else return false
  if figure.shape is not :number or figure.is_spaced or mark.is_spaced { return false }
  before = tokens[..tokens.size - 2]
  begins_label =
    before.is_empty() or periods.ends_item(before) or before[before.size - 1].text == ":"
  first.shape is :number or (mark.text == "." and first.is_upper_case() and not begins_label)
}

// Whether a name is joined to these tokens by a hyphen, as in "ages 0-1" and "Form 10-K". A line
// may break there, unless the name could be a list's first letter.
fn is_end_of_range(tokens: [Token], name: Token) -> Bool {
  [.., first, hyphen] = tokens else return false
  follows_figure = first.shape is :number and not hyphen.is_spaced and name.lower() is not "a" | "i"
  hyphen.text == "-" and (follows_figure or not name.is_spaced)
}

// Whether a name carries on the series that these tokens end in, as in "class A, B, or C". If it
// could be the next item's label, as in "pay $500, and 2. dig", it has to be next in the series
// too.
fn is_in_series(tokens: [Token], name: Token, could_be_item: Bool) -> Bool {
  joined = joints.without_link(tokens)
  previous = joined.last() else return false
  if tokens.get(joined.size)?.text != "," or labels.style_of(name.text) is none { return false }
  labels.style_of(previous.text) == labels.style_of(name.text)
    and (not could_be_item or lists.is_next(Label(:bare, [previous], 0), Label(:bare, [name], 0)))
}

// How many tokens ahead the next label of an outline is looked for.
const outline_reach = 500

// Whether a leading "2.2" comes after a "2.1" or before a "2.3". With a line each,
// they'd be taken for a margin, so they have to be numbering however the lines break.
fn BareLabels.is_in_outline(self, context: Context, rest: [Token]) -> Bool {
  number = outline_number(rest) else return false
  if @last_outline is some(last) and number.follows(last) { return true }
  for at in 1..min(rest.size, outline_reach) {
    next = outline_number(rest[at..]) else continue

    // "Limits: 2.1 MW; 2.2 MW"
    is_series = context.is_at_list_start() and rest[1].text == rest[at + 1].text
    return next.follows(number) and not is_series
  }

  false
}

fn outline_number(rest: [Token]) -> margins.Number? {
  [name, next, ..] = rest else return none
  if name.shape is not :number or not next.is_capitalized() or next.is_in(vocabulary.units) {
    return none
  }

  margins.dotted_number(name.text)
}

// Returns the size of a leading "2.", "b)" or "3.1", unless it's wording, as in "Limit: 25."
pub fn BareLabels.size_at(self, context: Context, rest: [Token]) -> Size? {
  [name, next, ..] = rest else return none
  is_closed = next.text is "." | ")" and not next.is_spaced

  // After a comma, a capital would more likely begin a sentence than an item.
  is_run_on = is_closed and context.is_next_item(:bare, rest, 2) and not rest[2].is_capitalized()
  if not context.is_at_break() and not is_run_on { return none }
  if context.follows is none and is_end_of_range(context.wording, name) { return none }
  if periods.is_further_initial(context.wording, name) { return none }
  if context.follows is none and is_last_part(context.wording, name) { return none }
  if context.follows is none and is_in_series(context.wording, name, is_run_on) { return none }
  if @is_in_outline(context, rest) { return 1 }
  opens_sentence = context.follows is none | some(:heading) and context.is_at_sentence_start()
  is_outline = name.shape is :number and name.text.has('.') and opens_sentence
  if is_outline and next.is_capitalized() and next.is_in(vocabulary.sentence_openers) { return 1 }

  if not is_closed or not (try rest.get(2)).is_spaced { return none }
  if is_outline { return 2 }

  is_label = match try labels.style_of(name.text) {
    :digits if context.is_at_list_start() and context.follows is none => name.text == "1"
    :digits if context.follows is none and periods.may_lead_to_figure(context.wording) =>
      name.text == "1" or name.text.to_int() == @next_number
    :digits => opens_sentence or name.text == "1" or name.text.to_int() == @next_number
    :lower_case => true
    :upper_case => name.text is "A" | "I" or context.wording.last()?.text != ":"
  }

  if is_label { 2 } else { none }
}

// Returns the size of a leading "42041." or "3-a.", if it's between two sentences and isn't a year.
pub fn section_number_size(context: Context, headings: Headings, rest: [Token]) -> Size? {
  [number, next, ..] = rest else return none
  if number.shape is not :number
      or not number.is_spaced
      or context.follows is some(:bracketed | :bare) {
    return none
  }

  has_letter = next.text == "-" and not next.is_spaced and (try rest.get(2)).is_letter()
  size = if has_letter { 4 } else { 2 }
  [stop, first] = rest.slice(size - 1, size + 1) else return none
  if stop.text != "." or stop.is_spaced or not first.is_spaced { return none }

  suffix = number.text.trim_chars(labels.ascii_digits)
  is_name = suffix.size <= 1
    and suffix.bytes.all(it => it.is_letter())
    and (has_letter or not vocabulary.could_be_year(number.text.to_int()))
  follows_sentence = context.follows is not none
    or (context.is_at_sentence_start()
      and context.wording.last()?.text != ";"
      and not periods.may_lead_to_figure(context.wording))
  could_open = first.shape is not :letters or first.is_capitalized()
  if is_name
      and follows_sentence
      and could_open
      and headings.size_at(context, rest[size..]) is none {
    size
  } else {
    none
  }
}
