// Removes a bill's numbering, such as "SEC. 4.", "(b)" and "2.", and leaves the amounts and
// cross-references that look like it. Where a token could be either, it stays.
//
// Nothing here may look at where lines break, or rewrapping a passage could change its wording.
import ./brackets
import ./context { Context }
import ./dashes { Dashes }
import ./headings { Headings }
import ./joints
import ./labels { Label, LabelKind, Style }
import ./lists
import ./margins
import ./numerals
import ./periods
import ./references
import ./tokens { Token }
import ./vocabulary

// Whether a figure is the end of what these tokens began, as in "16B.97", "3:1" and "Table A.5".
fn is_last_part(tokens: [Token], figure: Token) -> Bool {
  [.., first, mark] = tokens else return false
  if figure.shape is not :number or figure.is_spaced or mark.is_spaced { return false }
  before = tokens[..tokens.size - 2]
  begins_label =
    before.is_empty() or periods.ends_item(before) or before[before.size - 1].text == ":"
  first.shape is :number or (mark.text == "." and first.is_upper_case() and not begins_label)
}

// Whether a name is joined to these tokens by a hyphen, as in "ages 0-1" and "Form 10-K". A line
// may break there, unless the name could be a list's first letter.
fn is_end_of_range(tokens: [Token], name: Token) -> Bool {
  [.., first, hyphen] = tokens else return false
  follows_figure = first.shape is :number and not hyphen.is_spaced and name.lower() is not "a" | "i"
  hyphen.text == "-" and (follows_figure or not name.is_spaced)
}

// Whether a name carries on the series that these tokens end in, as in "class A, B, or C". If it
// could be the next item's label, as in "pay $500, and 2. dig", it has to be next in the series
// too.
fn is_in_series(tokens: [Token], name: Token, could_be_item: Bool) -> Bool {
  joined = joints.without_link(tokens)
  previous = joined.last() else return false
  if tokens.get(joined.size)?.text != "," or labels.style_of(name.text) is none { return false }
  labels.style_of(previous.text) == labels.style_of(name.text)
    and (not could_be_item or lists.is_next(Label(:bare, [previous], 0), Label(:bare, [name], 0)))
}

// The numbers are those that would go on with each kind of label's sequence.
type Reader {
  context: Context = Context(),
  headings: Headings = Headings(),
  dashes: Dashes = Dashes(),
  has_numbered_list: Bool = false,  // whether the section has had a label such as "(2)"
  next_bracketed: Int = 1,
  next_bare: Int = 1,
  last_outline: margins.Number? = none,  // the latest label like "2.1"
}

// How many of a list's items a row of dots may stand for.
const max_omitted = 20

// Whether the dots that the wording ends in stand for the items before a `number`, and so don't
// lead to an amount. The period after a name, as in "Misc.", is more likely a row's.
fn Reader.omits_items_before(self, number: Int) -> Bool {
  item = joints.without_link(@context.wording[..@context.wording.size - 1])
  [.., word, stop] = item else return false
  has_ended = stop.text == ";"
    or (periods.ends_item(item) and @context.has_clause and not word.is_capitalized())
  has_ended and @has_numbered_list and 0 <= number - @next_bracketed <= max_omitted
}

// Whether these tokens end in a word, or in a mark that an amount could follow.
fn ends_in_mid_sentence(tokens: [Token]) -> Bool {
  last =
    tokens.last_items(4).last_where(it => not joints.may_trail_clause(it.lower())) else return false
  last.shape is not :mark or last.text is ":" | "—" | "-" | "%"
}

// Whether the label that would follow a `number` comes in the tokens `after` it. If an open list is
// waiting for that label, it's more likely that list's.
fn Reader.starts_list(self, number: Int, after: [Token]) -> Bool {
  later = brackets.labels_after(number, after)
  next = later.first() else return false
  is_awaited = @has_numbered_list and next.number == @next_bracketed
  next.number == number + 1
    and (not is_awaited or later.size > 1 or (next.is_in_sentence and @context.has_clause))
}

// Whether `rest` begins with a bracketed number that follows a row of dots, or that's in
// mid-sentence and neither starts nor continues a list.
fn Reader.is_at_bracketed_amount(self, rest: [Token]) -> Bool {
  number = brackets.leading_number(rest) else return false
  previous = @context.wording.last() else return false
  if @context.follows is not none or references.has_bracket(@context, rest, brackets.size) {
    return false
  }

  if previous.text == "…" { return not @omits_items_before(number) }
  if not ends_in_mid_sentence(@context.wording) { return false }

  after = rest[brackets.size..]
  is_next = @has_numbered_list and number == @next_bracketed
  could_begin_item = @context.is_at_break() and not @context.ends_in_amount()
  if could_begin_item and (number == 1 or is_next) { return false }
  if brackets.begins_with_unit(after) { return true }
  if @starts_list(number, after)
      or (labels.bracket_size(after) is not none and not after[0].is_spaced) {
    return false
  }

  // "General Fund: (250) Highway Fund: (125)"
  if could_begin_item {
    return @context.wording is [.., name, _]
      and name.is_capitalized()
      and not name.is_upper_case()
      and brackets.begins_with_name(after)
  }

  // A title or an item may have no period.
  if not @context.has_clause and brackets.begins_provision(after) { return false }
  is_in_phrase = previous.shape is :letters and not previous.is_conjunction()
  if (is_next or not is_in_phrase or after.first()?.is_in(vocabulary.sentence_openers) == true)
      and brackets.begins_sentence(after) {
    return false
  }

  if not is_next { return true }
  if brackets.begins_item(previous, after) { return false }
  is_in_phrase
    and (@context.is_operative or brackets.labels_after(number, after).first()?.number == number)
}

// Returns the size of a leading "(b)" or "(2)", unless it's wording, as in "thirty (30) days".
fn Reader.bracketed_size(self, rest: [Token]) -> Size? {
  size = try labels.bracket_size(rest)
  style = labels.style_of(rest[1].text)
  next = try rest.get(size)
  if next.text is "." | "," | ";" | ")" or references.has_bracket(@context, rest, size) {
    return none
  }

  // "described in (b) of this subsection"
  is_cited = @context.wording.last()?.lower() is some("in" | "under") and @context.follows is none
  if is_cited and references.goes_on_with(next) { return none }
  if style != some(:digits) { return size }

  number = rest[1].text.to_int()
  is_in_sequence = number == 1 or number == @next_bracketed
  if is_in_sequence and @context.is_at_break() { return size }

  previous = @context.wording.last() else return size
  is_among_capitals = not @context.is_at_break()
    and [previous, next].all(it => it.is_upper_case() and it.text.size > 1)
  is_amount = vocabulary.units.has(next.text)
    or (is_among_capitals and next.is_in(vocabulary.units))
    or previous.is_in(vocabulary.number_words)
    or previous.is_in(vocabulary.currency_signs)

  follows_title = next.is_capitalized()
    and not is_among_capitals
    and (previous.shape is not :letters or previous.is_capitalized())
  is_label = is_in_sequence or @context.is_at_break() or follows_title
  if is_label and not is_amount { size } else { none }
}

// How many tokens ahead the next label of an outline is looked for.
const outline_reach = 500

// Whether a leading "2.2" comes after a "2.1" or before a "2.3". With a line each,
// they'd be taken for a margin, so they have to be numbering however the lines break.
fn Reader.is_in_outline(self, rest: [Token]) -> Bool {
  number = outline_number(rest) else return false
  if @last_outline is some(last) and number.follows(last) { return true }
  for at in 1..min(rest.size, outline_reach) {
    next = outline_number(rest[at..]) else continue

    // "Limits: 2.1 MW; 2.2 MW"
    is_series = @context.is_at_list_start() and rest[1].text == rest[at + 1].text
    return next.follows(number) and not is_series
  }

  false
}

fn outline_number(rest: [Token]) -> margins.Number? {
  [name, next, ..] = rest else return none
  if name.shape is not :number or not next.is_capitalized() or next.is_in(vocabulary.units) {
    return none
  }

  margins.dotted_number(name.text)
}

// Returns the size of a leading "2.", "b)" or "3.1", unless it's wording, as in "Limit: 25."
fn Reader.bare_size(self, rest: [Token]) -> Size? {
  [name, next, ..] = rest else return none
  is_closed = next.text is "." | ")" and not next.is_spaced

  // After a comma, a capital would more likely begin a sentence than an item.
  is_run_on = is_closed and @context.is_next_item(:bare, rest, 2) and not rest[2].is_capitalized()
  if not @context.is_at_break() and not is_run_on { return none }
  if @context.follows is none and is_end_of_range(@context.wording, name) { return none }
  if periods.is_further_initial(@context.wording, name) { return none }
  if @context.follows is none and is_last_part(@context.wording, name) { return none }
  if @context.follows is none and is_in_series(@context.wording, name, is_run_on) { return none }
  if @is_in_outline(rest) { return 1 }
  opens_sentence = @context.follows is none | some(:heading) and @context.is_at_sentence_start()
  is_outline = name.shape is :number and name.text.has('.') and opens_sentence
  if is_outline and next.is_capitalized() and next.is_in(vocabulary.sentence_openers) { return 1 }

  if not is_closed or not (try rest.get(2)).is_spaced { return none }
  if is_outline { return 2 }

  is_label = match try labels.style_of(name.text) {
    :digits if @context.is_at_list_start() and @context.follows is none => name.text == "1"
    :digits if @context.follows is none and periods.may_lead_to_figure(@context.wording) =>
      name.text == "1" or name.text.to_int() == @next_bare
    :digits => opens_sentence or name.text == "1" or name.text.to_int() == @next_bare
    :lower_case => true
    :upper_case => name.text is "A" | "I" or @context.wording.last()?.text != ":"
  }

  if is_label { 2 } else { none }
}

// Returns the size of a leading "42041." or "3-a.", if it's between two sentences and isn't a year.
fn Reader.section_number_size(self, rest: [Token]) -> Size? {
  [number, next, ..] = rest else return none
  if number.shape is not :number
      or not number.is_spaced
      or @context.follows is some(:bracketed | :bare) {
    return none
  }

  has_letter = next.text == "-" and not next.is_spaced and (try rest.get(2)).is_letter()
  size = if has_letter { 4 } else { 2 }
  [stop, first] = rest.slice(size - 1, size + 1) else return none
  if stop.text != "." or stop.is_spaced or not first.is_spaced { return none }

  suffix = number.text.trim_chars(labels.ascii_digits)
  is_name = suffix.size <= 1
    and suffix.bytes.all(it => it.is_letter())
    and (has_letter or not vocabulary.could_be_year(number.text.to_int()))
  follows_sentence = @context.follows is not none
    or (@context.is_at_sentence_start()
      and @context.wording.last()?.text != ";"
      and not periods.may_lead_to_figure(@context.wording))
  could_open = first.shape is not :letters or first.is_capitalized()
  if is_name
      and follows_sentence
      and could_open
      and @headings.size_at(@context, rest[size..]) is none {
    size
  } else {
    none
  }
}

// Returns the kind of label that `rest` begins with, and its number of tokens.
fn Reader.read_label(edit self, rest: [Token]) -> (LabelKind, Size)? {
  if @headings.size_at(@context, rest) is some(size) { return (:heading, size) }
  if @is_at_bracketed_amount(rest) {
    @context.note_amount(brackets.size)
    return none
  }

  if @bracketed_size(rest) is some(size) { return (:bracketed, size) }
  if rest[0].text == "•" or @dashes.is_label(@context, rest) { return (:bare, 1) }
  (:bare, try (@bare_size(rest) else @section_number_size(rest)))
}

fn Reader.note(edit self, label: Label, written: [Token]) {
  @context.note_label(label)
  @dashes.note_label(@context, label)
  match label.kind {
    :heading => {
      @headings.note(label, written)
      @has_numbered_list = false
    }
    :bracketed => if label.name.to_int() is some(n) {
      (@next_bracketed, @has_numbered_list) = (n + 1, true)
    }
    :bare => {
      @last_outline = margins.dotted_number(written[0].text) else @last_outline
      if written[0].text.to_int() is some(n) and n < Int.max_value() { @next_bare = n + 1 }
    }
  }
}

fn Reader.keep(edit self, take token: Token) {
  @dashes.note_word(@context, token)
  @context.keep(token)
}

pub data Unnumbered { wording: List<Token>, labels: List<Label> }

pub fn without_numbering(tokens: [Token]) -> Unnumbered {
  with_numerals = numerals.find_labels(tokens)
  var reader = Reader {}, found = List<Label>(), at = 0
  while at < tokens.size {
    next = if with_numerals.has(at) {
      some((LabelKind.bare, Size(numerals.label_size)))
    } else {
      reader.read_label(tokens[at..])
    }

    if next is some((kind, size)) {
      label = Label(kind, tokens[at..at + size], reader.context.wording.size)
      reader.note(label, tokens[at..at + size])
      found.push(label)
      at += size
    } else {
      reader.keep(tokens[at])
      at += 1
    }
  }

  Unnumbered { wording: reader.context.into_wording(), labels: found }
}
