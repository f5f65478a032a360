// Removes a bill's numbering, such as "SEC. 4.", "(b)" and "2.", and leaves the amounts and
// cross-references that look like it. Where a token could be either, it stays.
//
// Nothing here may look at where lines break, or rewrapping a passage could change its wording.
import ./bare_labels { BareLabels }
import ./brackets
import ./context { Context }
import ./dashes { Dashes }
import ./headings { Headings }
import ./joints
import ./labels { Label, LabelKind, Style }
import ./numerals
import ./periods
import ./references
import ./tokens { Token }
import ./vocabulary

type Reader {
  context: Context = Context(),
  headings: Headings = Headings(),
  dashes: Dashes = Dashes(),
  bare: BareLabels = BareLabels(),
  has_numbered_list: Bool = false,  // whether the section has had a label such as "(2)"
  next_bracketed: Int = 1,
}

// How many of a list's items a row of dots may stand for.
const max_omitted = 20

// Whether the dots that the wording ends in stand for the items before a `number`, and so don't
// lead to an amount. The period after a name, as in "Misc.", is more likely a row's.
fn Reader.omits_items_before(self, number: Int) -> Bool {
  item = joints.without_link(@context.wording[..@context.wording.size - 1])
  [.., word, stop] = item else return false
  has_ended = stop.text == ";"
    or (periods.ends_item(item) and @context.has_clause and not word.is_capitalized())
  has_ended and @has_numbered_list and 0 <= number - @next_bracketed <= max_omitted
}

// Whether these tokens end in a word, or in a mark that an amount could follow.
fn ends_in_mid_sentence(tokens: [Token]) -> Bool {
  last =
    tokens.last_items(4).last_where(it => not joints.may_trail_clause(it.lower())) else return false
  last.shape is not :mark or last.text is ":" | "—" | "-" | "%"
}

// Whether the label that would follow a `number` comes in the tokens `after` it. If an open list is
// waiting for that label, it's more likely that list's.
fn Reader.starts_list(self, number: Int, after: [Token]) -> Bool {
  later = brackets.labels_after(number, after)
  next = later.first() else return false
  is_awaited = @has_numbered_list and next.number == @next_bracketed
  next.number == number + 1
    and (not is_awaited or later.size > 1 or (next.is_in_sentence and @context.has_clause))
}

// Whether `rest` begins with a bracketed number that follows a row of dots, or that's in
// mid-sentence and neither starts nor continues a list.
fn Reader.is_at_bracketed_amount(self, rest: [Token]) -> Bool {
  number = brackets.leading_number(rest) else return false
  previous = @context.wording.last() else return false
  if @context.follows is not none or references.has_bracket(@context, rest, brackets.size) {
    return false
  }

  if previous.text == "…" { return not @omits_items_before(number) }
  if not ends_in_mid_sentence(@context.wording) { return false }

  after = rest[brackets.size..]
  is_next = @has_numbered_list and number == @next_bracketed
  could_begin_item = @context.is_at_break() and not @context.ends_in_amount()
  if could_begin_item and (number == 1 or is_next) { return false }
  if brackets.begins_with_unit(after) { return true }
  if @starts_list(number, after)
      or (labels.bracket_size(after) is not none and not after[0].is_spaced) {
    return false
  }

  // "General Fund: (250) Highway Fund: (125)"
  if could_begin_item {
    return @context.wording is [.., name, _]
      and name.is_capitalized()
      and not name.is_upper_case()
      and brackets.begins_with_name(after)
  }

  // A title or an item may have no period.
  if not @context.has_clause and brackets.begins_provision(after) { return false }
  is_in_phrase = previous.shape is :letters and not previous.is_conjunction()
  if (is_next or not is_in_phrase or after.first()?.is_in(vocabulary.sentence_openers) == true)
      and brackets.begins_sentence(after) {
    return false
  }

  if not is_next { return true }
  if brackets.begins_item(previous, after) { return false }
  is_in_phrase
    and (@context.is_operative or brackets.labels_after(number, after).first()?.number == number)
}

// Returns the size of a leading "(b)" or "(2)", unless it's wording, as in "thirty (30) days".
fn Reader.bracketed_size(self, rest: [Token]) -> Size? {
  size = try labels.bracket_size(rest)
  style = labels.style_of(rest[1].text)
  next = try rest.get(size)
  if next.text is "." | "," | ";" | ")" or references.has_bracket(@context, rest, size) {
    return none
  }

  // "described in (b) of this subsection"
  is_cited = @context.wording.last()?.lower() is some("in" | "under") and @context.follows is none
  if is_cited and references.goes_on_with(next) { return none }
  if style != some(:digits) { return size }

  number = rest[1].text.to_int()
  is_in_sequence = number == 1 or number == @next_bracketed
  if is_in_sequence and @context.is_at_break() { return size }

  previous = @context.wording.last() else return size
  is_among_capitals = not @context.is_at_break()
    and [previous, next].all(it => it.is_upper_case() and it.text.size > 1)
  is_amount = vocabulary.units.has(next.text)
    or (is_among_capitals and next.is_in(vocabulary.units))
    or previous.is_in(vocabulary.number_words)
    or previous.is_in(vocabulary.currency_signs)

  follows_title = next.is_capitalized()
    and not is_among_capitals
    and (previous.shape is not :letters or previous.is_capitalized())
  is_label = is_in_sequence or @context.is_at_break() or follows_title
  if is_label and not is_amount { size } else { none }
}

// Returns the kind of label that `rest` begins with, and its number of tokens.
fn Reader.read_label(edit self, rest: [Token]) -> (LabelKind, Size)? {
  if @headings.size_at(@context, rest) is some(size) { return (:heading, size) }
  if @is_at_bracketed_amount(rest) {
    @context.note_amount(brackets.size)
    return none
  }

  if @bracketed_size(rest) is some(size) { return (:bracketed, size) }
  if rest[0].text == "•" or @dashes.is_label(@context, rest) { return (:bare, 1) }
  size =
    @bare.size_at(@context, rest) else bare_labels.section_number_size(@context, @headings, rest)
  (:bare, try size)
}

fn Reader.note(edit self, label: Label, written: [Token]) {
  @context.note_label(label)
  @dashes.note_label(@context, label)
  match label.kind {
    :heading => {
      @headings.note(label, written)
      @has_numbered_list = false
    }
    :bracketed => if label.name.to_int() is some(n) {
      (@next_bracketed, @has_numbered_list) = (n + 1, true)
    }
    :bare => @bare.note(written[0])
  }
}

fn Reader.keep(edit self, take token: Token) {
  @dashes.note_word(@context, token)
  @context.keep(token)
}

pub data Unnumbered { wording: List<Token>, labels: List<Label> }

pub fn without_numbering(tokens: [Token]) -> Unnumbered {
  with_numerals = numerals.find_labels(tokens)
  var reader = Reader {}, found = List<Label>(), at = 0
  while at < tokens.size {
    next = if with_numerals.has(at) {
      some((LabelKind.bare, Size(numerals.label_size)))
    } else {
      reader.read_label(tokens[at..])
    }

    if next is some((kind, size)) {
      label = Label(kind, tokens[at..at + size], reader.context.wording.size)
      reader.note(label, tokens[at..at + size])
      found.push(label)
      at += size
    } else {
      reader.keep(tokens[at])
      at += 1
    }
  }

  Unnumbered { wording: reader.context.into_wording(), labels: found }
}
