// Removes a bill's numbering, such as "SEC. 4.", "(b)" and "2.", and leaves the amounts and
// cross-references that look like it. Where a token could be either, it stays.
//
// Nothing here may look at where lines break, or rewrapping a passage could change its wording.
import ./brackets
import ./joints
import ./labels { Label, LabelKind, Style }
import ./lists
import ./margins
import ./numerals
import ./periods
import ./tokens { Token }
import ./vocabulary

// Whether a figure is the end of what these tokens began, as in "16B.97", "3:1" and "Table A.5".
fn is_last_part(tokens: [Token], figure: Token) -> Bool {
  [.., first, mark] = tokens else return false
  if figure.shape is not :number or figure.is_spaced or mark.is_spaced { return false }
  before = tokens[..tokens.size - 2]
  begins_label =
    before.is_empty() or periods.ends_item(before) or before[before.size - 1].text == ":"
  first.shape is :number or (mark.text == "." and first.is_upper_case() and not begins_label)
}

// Whether a name is joined to these tokens by a hyphen, as in "ages 0-1" and "Form 10-K". A line
// may break there, unless the name could be a list's first letter.
fn is_end_of_range(tokens: [Token], name: Token) -> Bool {
  [.., first, hyphen] = tokens else return false
  follows_figure = first.shape is :number and not hyphen.is_spaced and name.lower() is not "a" | "i"
  hyphen.text == "-" and (follows_figure or not name.is_spaced)
}

// Whether a name carries on the series that these tokens end in, as in "class A, B, or C". If it
// could be the next item's label, as in "pay $500, and 2. dig", it has to be next in the series
// too.
fn is_in_series(tokens: [Token], name: Token, could_be_item: Bool) -> Bool {
  joined = without_joint(tokens)
  previous = joined.last() else return false
  if tokens.get(joined.size)?.text != "," or labels.style_of(name.text) is none { return false }
  labels.style_of(previous.text) == labels.style_of(name.text)
    and (not could_be_item or lists.is_next(Label(:bare, [previous], 0), Label(:bare, [name], 0)))
}

// How near the latest dash that was a label is.
type DashScope = in_sentence | in_section

// `wording` is the tokens that have been kept, and `follows` is a label that came after them. The
// numbers are those that would go on with each kind of label's sequence.
type Reader {
  wording: List<Token> = [],
  follows: LabelKind? = none,
  is_operative: Bool = false,  // whether the sentence so far says too much for a title
  // whether a label has come after such a sentence in the section
  has_operative_list: Bool = false,
  has_clause: Bool = false,  // whether the sentence so far has any verb, or a word such as "who"
  has_numbered_list: Bool = false,  // whether the section has had a label such as "(2)"
  amount_end: Size? = none,  // the size of the wording after its latest bracketed amount
  last_dash: DashScope? = none,
  next_heading: Int = 1,
  last_in_series: Map<Text, Int> = Map(),  // as in a Serial
  next_bracketed: Int = 1,
  next_bare: Int = 1,
  last_labels: Map<Style, Label> = Map(),  // the latest label of each style, other than headings
  last_outline: margins.Number? = none,    // the latest label like "2.1"
}

fn Reader.is_at_sentence_start(self) -> Bool { @wording.is_empty() or periods.ends_item(@wording) }

fn Reader.is_at_list_start(self) -> Bool { @wording.last()?.text is some(":" | "—" | "-") }

// Whether an item of a list could begin here.
fn Reader.is_at_break(self) -> Bool {
  if @follows is not none or @is_at_list_start() or @amount_end == @wording.size { return true }
  match @wording.last_items(2) {
    [word, last] if last.text == "," => word.is_conjunction()
    [mark, last] if last.is_conjunction() => mark.text is ";" | ","
    [word, last] if word.lower() == "seq" => last.text is "." | ";"
    else => @wording.is_empty() or periods.may_end_item(@wording)
  }
}

// Whether a label of `size` tokens would go on with a list whose items end in commas.
fn Reader.is_next_item(self, kind: LabelKind, rest: [Token], size: Size) -> Bool {
  item = without_joint(@wording)
  if @wording.get(item.size)?.text != "," { return false }
  first = rest.get(size) else return false
  if first.shape is not :letters or first.lower() is "of" | "and" | "or" | "through" {
    return false
  }

  label = Label(kind, rest[..size], @wording.size)
  last = @last_labels.get(labels.style_of(label.name) else return false) else return false
  lists.is_next(last, label)
}

// Whether the bracket that `rest` begins with is part of a cross-reference, such as "section 5(a)"
// or "paragraphs (1), (2), and (3)".
fn Reader.is_in_reference(self, rest: [Token], size: Size) -> Bool {
  if @follows is not none or @amount_end == without_joint(@wording).size { return false }
  last = @wording.last() else return false
  if @wording.last_items(2).map(it => it.lower()) is ["short", "title"] | ["this", "section"] {
    return not rest[0].is_spaced
  }

  if last.is_in(vocabulary.part_names) or (last.shape is not :mark and not rest[0].is_spaced) {
    return true
  }

  match @wording.last_items(2) {
    [part, dot] if dot.text == "." => part.lower() is "subd" | "subsec" | "para"
      or (part.is_in(vocabulary.short_part_names) and not begins_provision(rest))
    [part, number] if number.shape is :number => part.is_in(vocabulary.part_names)
      or (part.text == "."
        and not periods.ends_item(@wording[..@wording.size - 1])
        and not begins_provision(rest))
    else => {
      is_third = without_joint(@wording).last_items(4).first()?.text == ","
      goes_on_citing(@wording, labels.style_of(labels.bracketed_name(rest[1])))
        and (is_third or not @is_next_item(:bracketed, rest, size))
    }
  }
}

// How many brackets of one cross-reference are looked at.
const longest_reference = 20

// Whether a capital comes after the brackets that these tokens begin with.
fn begins_provision(tokens: [Token]) -> Bool {
  var rest = tokens.first_items(3 * longest_reference)
  while labels.bracket_size(rest) is some(size) { rest = rest[size..] }
  rest.first() is some(word) and word.is_capitalized()
}

// Leaves out the comma, "or" or "through" that these tokens end in.
fn without_joint(tokens: [Token]) -> [Token] {
  size = match tokens.last_items(3).map(it => it.lower()) {
    ["and", "/", "or"] => 3
    [.., "and" | "or" | "through" | "to" | "-"] => 1
    else => 0
  }

  rest = tokens[..tokens.size - size]
  rest[..rest.size - Int(rest.last()?.text == ",")]
}

// Whether these tokens end in a cross-reference that a bracket of some style could add to, as "(c)"
// does to "(a)(1), (2) or".
fn goes_on_citing(tokens: [Token], style: Style?) -> Bool {
  var cited = without_joint(tokens)
  if cited.size == tokens.size { return labels.bracket_size(cited.last_items(3)) is not none }
  for _ in 0..longest_reference {
    if labels.bracket_size(cited.last_items(3)) is none { break }
    if labels.style_of(cited[cited.size - 2].text) == style { return true }
    cited = without_joint(cited[..cited.size - 3])
  }

  false
}

// How many of a list's items a row of dots may stand for.
const max_omitted = 20

// Whether the dots that the wording ends in stand for the items before a `number`, and so don't
// lead to an amount. The period after a name, as in "Misc.", is more likely a row's.
fn Reader.omits_items_before(self, number: Int) -> Bool {
  item = without_joint(@wording[..@wording.size - 1])
  [.., word, stop] = item else return false
  has_ended =
    stop.text == ";" or (periods.ends_item(item) and @has_clause and not word.is_capitalized())
  has_ended and @has_numbered_list and 0 <= number - @next_bracketed <= max_omitted
}

// Whether these tokens end in a word, or in a mark that an amount could follow.
fn ends_in_mid_sentence(tokens: [Token]) -> Bool {
  last =
    tokens.last_items(4).last_where(it => not joints.may_trail_clause(it.lower())) else return false
  last.shape is not :mark or last.text is ":" | "—" | "-" | "%"
}

// Whether the label that would follow a `number` comes in the tokens `after` it. If an open list is
// waiting for that label, it's more likely that list's.
fn Reader.starts_list(self, number: Int, after: [Token]) -> Bool {
  later = brackets.labels_after(number, after)
  next = later.first() else return false
  is_awaited = @has_numbered_list and next.number == @next_bracketed
  next.number == number + 1
    and (not is_awaited or later.size > 1 or (next.is_in_sentence and @has_clause))
}

// Whether `rest` begins with a bracketed number that follows a row of dots, or that's in
// mid-sentence and neither starts nor continues a list.
fn Reader.is_at_bracketed_amount(self, rest: [Token]) -> Bool {
  number = brackets.leading_number(rest) else return false
  previous = @wording.last() else return false
  if @follows is not none or @is_in_reference(rest, brackets.size) { return false }
  if previous.text == "…" { return not @omits_items_before(number) }
  if not ends_in_mid_sentence(@wording) { return false }

  after = rest[brackets.size..]
  is_next = @has_numbered_list and number == @next_bracketed
  could_begin_item = @is_at_break() and @amount_end != @wording.size
  if could_begin_item and (number == 1 or is_next) { return false }
  if brackets.begins_with_unit(after) { return true }
  if @starts_list(number, after)
      or (labels.bracket_size(after) is not none and not after[0].is_spaced) {
    return false
  }

  // "General Fund: (250) Highway Fund: (125)"
  if could_begin_item {
    return @wording is [.., name, _]
      and name.is_capitalized()
      and not name.is_upper_case()
      and brackets.begins_with_name(after)
  }

  // A title or an item may have no period.
  if not @has_clause and brackets.begins_provision(after) { return false }
  is_in_phrase = previous.shape is :letters and not previous.is_conjunction()
  if (is_next or not is_in_phrase or after.first()?.is_in(vocabulary.sentence_openers) == true)
      and brackets.begins_sentence(after) {
    return false
  }

  if not is_next { return true }
  if brackets.begins_item(previous, after) { return false }
  is_in_phrase and (@is_operative or brackets.labels_after(number, after).first()?.number == number)
}

// Returns the size of a leading "(b)" or "(2)", unless it's wording, as in "thirty (30) days".
fn Reader.bracketed_size(self, rest: [Token]) -> Size? {
  size = try labels.bracket_size(rest)
  style = labels.style_of(rest[1].text)
  next = try rest.get(size)
  if next.text is "." | "," | ";" | ")" or @is_in_reference(rest, size) { return none }

  // "described in (b) of this subsection"
  is_cited = @wording.last()?.lower() is some("in" | "under") and @follows is none
  if is_cited and next.lower() is "of" | "and" | "or" | "through" { return none }
  if style != some(:digits) { return size }

  number = rest[1].text.to_int()
  is_in_sequence = number == 1 or number == @next_bracketed
  if is_in_sequence and @is_at_break() { return size }

  previous = @wording.last() else return size
  is_among_capitals =
    not @is_at_break() and [previous, next].all(it => it.is_upper_case() and it.text.size > 1)
  is_amount = vocabulary.units.has(next.text)
    or (is_among_capitals and next.is_in(vocabulary.units))
    or previous.is_in(vocabulary.number_words)
    or previous.is_in(vocabulary.currency_signs)

  follows_title = next.is_capitalized()
    and not is_among_capitals
    and (previous.shape is not :letters or previous.is_capitalized())
  is_label = is_in_sequence or @is_at_break() or follows_title
  if is_label and not is_amount { size } else { none }
}

// How many tokens ahead the next label of an outline is looked for.
const outline_reach = 500

// Whether a leading "2.2" comes after a "2.1" or before a "2.3". With a line each,
// they'd be taken for a margin, so they have to be numbering however the lines break.
fn Reader.is_in_outline(self, rest: [Token]) -> Bool {
  number = outline_number(rest) else return false
  if @last_outline is some(last) and number.follows(last) { return true }
  for at in 1..min(rest.size, outline_reach) {
    next = outline_number(rest[at..]) else continue

    // "Limits: 2.1 MW; 2.2 MW"
    is_series = @is_at_list_start() and rest[1].text == rest[at + 1].text
    return next.follows(number) and not is_series
  }

  false
}

fn outline_number(rest: [Token]) -> margins.Number? {
  [name, next, ..] = rest else return none
  if name.shape is not :number or not next.is_capitalized() or next.is_in(vocabulary.units) {
    return none
  }

  margins.dotted_number(name.text)
}

// Returns the size of a leading "2.", "b)" or "3.1", unless it's wording, as in "Limit: 25."
fn Reader.bare_size(self, rest: [Token]) -> Size? {
  [name, next, ..] = rest else return none
  is_closed = next.text is "." | ")" and not next.is_spaced

  // After a comma, a capital would more likely begin a sentence than an item.
  is_run_on = is_closed and @is_next_item(:bare, rest, 2) and not rest[2].is_capitalized()
  if not @is_at_break() and not is_run_on { return none }
  if @follows is none and is_end_of_range(@wording, name) { return none }
  if periods.is_further_initial(@wording, name) { return none }
  if @follows is none and is_last_part(@wording, name) { return none }
  if @follows is none and is_in_series(@wording, name, is_run_on) { return none }
  if @is_in_outline(rest) { return 1 }
  opens_sentence = @follows is none | some(:heading) and @is_at_sentence_start()
  is_outline = name.shape is :number and name.text.has('.') and opens_sentence
  if is_outline and next.is_capitalized() and next.is_in(vocabulary.sentence_openers) { return 1 }

  if not is_closed or not (try rest.get(2)).is_spaced { return none }
  if is_outline { return 2 }

  is_label = match try labels.style_of(name.text) {
    :digits if @is_at_list_start() and @follows is none => name.text == "1"
    :digits if @follows is none and periods.may_lead_to_figure(@wording) =>
      name.text == "1" or name.text.to_int() == @next_bare
    :digits => opens_sentence or name.text == "1" or name.text.to_int() == @next_bare
    :lower_case => true
    :upper_case => name.text is "A" | "I" or @wording.last()?.text != ":"
  }

  if is_label { 2 } else { none }
}

// Returns the size of a leading "42041." or "3-a.", if it's between two sentences and isn't a year.
fn Reader.section_number_size(self, rest: [Token]) -> Size? {
  [number, next, ..] = rest else return none
  if number.shape is not :number or not number.is_spaced or @follows is some(:bracketed | :bare) {
    return none
  }

  has_letter = next.text == "-" and not next.is_spaced and (try rest.get(2)).is_letter()
  size = if has_letter { 4 } else { 2 }
  [stop, first] = rest.slice(size - 1, size + 1) else return none
  if stop.text != "." or stop.is_spaced or not first.is_spaced { return none }

  suffix = number.text.trim_chars(labels.ascii_digits)
  is_name = suffix.size <= 1
    and suffix.bytes.all(it => it.is_letter())
    and (has_letter or not vocabulary.could_be_year(number.text.to_int()))
  follows_sentence = @follows is not none
    or (@is_at_sentence_start()
      and @wording.last()?.text != ";"
      and not periods.may_lead_to_figure(@wording))
  could_open = first.shape is not :letters or first.is_capitalized()
  if is_name and follows_sentence and could_open and @heading(rest[size..]) is none {
    size
  } else {
    none
  }
}

// Whether these tokens begin with a dash that stands alone before a word, and so isn't a minus
// sign.
fn begins_with_dash(tokens: [Token]) -> Bool {
  [dash, word, ..] = tokens else return false
  dash.text == "-" and dash.is_spaced and word.is_spaced and word.shape is :letters
}

// Whether these tokens have a semicolon and then another item's dash, before any other dash or
// list.
fn leads_to_dash(tokens: [Token]) -> Bool {
  for at, token in tokens {
    rest = tokens[at + 1..]
    if token.text == ";" {
      return begins_with_dash(rest[Int(rest.first()?.is_conjunction() == true)..])
    }

    is_final = periods.ends_item(tokens[..at + 1]) and not periods.may_go_on(tokens[..at + 1])
    if is_final or token.text is ":" | "—" or begins_with_dash(tokens[at..]) { return false }
  }

  false
}

// Whether a leading dash is a label. Where a clause could go on after it, that takes other items.
fn Reader.is_dash_label(self, rest: [Token]) -> Bool {
  if not begins_with_dash(rest) { return false }
  if @follows is none and periods.may_go_on(@wording) {
    return @last_dash is not none and rest[1].is_capitalized()
  }

  if @is_at_break() { return true }
  if @last_dash is some(:in_sentence) { return @wording.last()?.text == "," }
  leads_to_dash(rest[1..].first_items(outline_reach))
}

fn Reader.note_dashes(edit self, label: Label) {
  if label.name == "-" {
    @last_dash = :in_sentence
  } else if label.kind is :heading {
    @last_dash = none
  } else if @last_dash is not none and @is_at_sentence_start() {
    @last_dash = :in_section
  }
}

// Returns the size and the number of a leading "SEC. 4." or "TITLE II—", unless it's wording, as in
// "Section 4 of the Act is repealed."
fn Reader.heading(self, rest: [Token]) -> (Size, Int?)? {
  [part, _, _, ..] = rest else return none
  if not part.is_capitalized() and part.text != "§" { return none }
  if not part.is_in(vocabulary.divisions) or @follows is some(:bracketed | :bare) { return none }

  var size = if rest[1].text == "." { 3 } else { 2 }
  name = rest[size - 1]
  if name.shape is not :number and labels.style_of(name.text) != some(:upper_case) { return none }
  while rest[size..] is [hyphen, more, ..]
      and hyphen.text == "-"
      and (more.shape is :number or (more.is_letter() and not hyphen.is_spaced)) {
    size += 2
  }

  number = name.text.to_int()
  if not @could_precede_heading(rest[..size], number) { return none }
  next = try rest.get(size)
  if next.text is "." | ":" | "—" | "-" { return (size + 1, number) }

  // With no mark after it, "Part B Premiums" is more likely a name than a heading.
  needs_no_mark = part.is_upper_case() or part.text is "Section" | "Sec" | "Article" | "§"
  first_word = try rest.get(size + (labels.bracket_size(rest[size..]) else 0))
  is_small_word = first_word.is_upper_case()
    and first_word.is_in(vocabulary.common_words)
    and not first_word.is_in(vocabulary.sentence_openers)
    and not first_word.is_in(vocabulary.divisions)
  if needs_no_mark and first_word.is_capitalized() and not is_small_word {
    (size, number)
  } else {
    none
  }
}

// A heading's number, and all that's written before it: "Sec. 2.05" is 5 of the series "Sec.2.".
data Serial { series: Text, number: Int }

fn serial_of(heading: [Token]) -> Serial? {
  all = heading.map(it => it.text).join("")
  end = 1 + (try all.bytes.find_last_where(it => it.is_digit()))
  start = 1 + (try all.bytes[..end].find_last_where(it => not it.is_digit()))
  Serial { series: all[..start], number: try all[start..end].to_int() }
}

// Whether a heading is the next of those that are written like it.
fn Reader.is_next_heading(self, heading: [Token]) -> Bool {
  Serial { series, number } = serial_of(heading) else return false
  @last_in_series.get(series) == number - 1
}

// A title often has no period, so a heading needn't follow one.
fn Reader.could_precede_heading(self, heading: [Token], number: Int?) -> Bool {
  last = @wording.last() else return true

  // A section may end in an abbreviation, but "U.S.C. § 1983" doesn't begin one.
  if last.text == "." and @follows is none and not @is_at_sentence_start() {
    return @wording[@wording.size - 2].lower() == "seq" or @is_next_heading(heading)
  }

  if @is_at_break() { return not last.is_conjunction() }
  if last.is_in(vocabulary.referring_words) { return false }

  // A provision may end in a name, such as "Medicare Part B" or "Chapter 5 Section 4".
  is_in_name =
    last.is_capitalized() or @wording.last_items(2).any(it => it.is_in(vocabulary.part_names))
  stands_out = heading[0].is_upper_case()
    and @wording.last_items(4).any(it => it.shape is :letters and not it.is_upper_case())
  if is_in_name and (@is_operative or @has_operative_list) and not stands_out {
    return @is_next_heading(heading)
  }

  number == @next_heading or last.shape is not :letters or last.is_capitalized()
}

// Returns the number of tokens in the label that `rest` begins with, and notes that it was there.
// `has_numeral` says that it's one such as "I.A.".
fn Reader.read_label(edit self, rest: [Token], has_numeral: Bool) -> Size? {
  if has_numeral {
    @follows = :bare
    return numerals.label_size
  }

  if @heading(rest) is some((size, number)) {
    (@follows, @is_operative, @has_operative_list) = (some(:heading), false, false)
    @has_numbered_list = false
    if number is some(n) and n < Int.max_value() { @next_heading = n + 1 }
    if serial_of(rest[..size]) is some(serial) { @last_in_series[serial.series] = serial.number }
    return size
  }

  if @is_at_bracketed_amount(rest) {
    @amount_end = @wording.size + brackets.size
    return none
  }

  if @bracketed_size(rest) is some(size) {
    @follows = :bracketed
    if rest[1].text.to_int() is some(n) { (@next_bracketed, @has_numbered_list) = (n + 1, true) }
    return size
  }

  size = try if rest[0].text == "•" or @is_dash_label(rest) {
    some(1)
  } else {
    @bare_size(rest) else @section_number_size(rest)
  }

  @follows = :bare
  @last_outline = margins.dotted_number(rest[0].text) else @last_outline
  if rest[0].text.to_int() is some(n) and n < Int.max_value() { @next_bare = n + 1 }
  size
}

fn Reader.keep(edit self, take token: Token) {
  could_open = token.is_spaced and token.is_capitalized()
  opens_sentence =
    could_open and periods.ends_item(@wording) and not periods.may_lead_to_figure(@wording)
  if @follows is not none and @is_operative { @has_operative_list = true }
  if opens_sentence or @follows is not none { (@is_operative, @has_clause) = (false, false) }
  if opens_sentence and @follows is none and @last_dash is not none { @last_dash = :in_section }

  // "May" is a month.
  if token.is_in(vocabulary.operative_words) and token.text != "May" { @is_operative = true }
  if not @has_clause { @has_clause = token.is_in(vocabulary.clause_words) }
  @wording.push(token)
  @follows = none
}

pub data Unnumbered { wording: List<Token>, labels: List<Label> }

pub fn without_numbering(tokens: [Token]) -> Unnumbered {
  with_numerals = numerals.find_labels(tokens)
  var reader = Reader {}, found = List<Label>(), at = 0
  while at < tokens.size {
    if reader.read_label(tokens[at..], with_numerals.has(at)) is some(size)
        and reader.follows is some(kind) {
      label = Label(kind, tokens[at..at + size], reader.wording.size)
      if kind is not :heading and labels.style_of(label.name) is some(style) {
        reader.last_labels[style] = label
      }

      reader.note_dashes(label)
      found.push(label)
      at += size
    } else {
      reader.keep(tokens[at])
      at += 1
    }
  }

  Unnumbered { wording: reader.wording, labels: found }
}
