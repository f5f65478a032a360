// A text's wording is what's left of it without its layout and its numbering.
import fnv
import unicode
import ./joints
import ./labels { Label }
import ./lists
import ./margins
import ./numbering { Unnumbered }
import ./periods
import ./sentences
import ./span { Span }
import ./tokens { Token }
import ./vocabulary

// `weight` is how much a word of this kind shows that two passages are the same provision.
pub table Kind | weight: Int | ends_clause: Bool {
  content      | 3           | false
  common       | 1           | false
  amount       | 1           | false
  unit         | 1           | false
  negation     | 1           | false
  punctuation  | 1           | false
  full_stop    | 1           | true
  semicolon    | 1           | true
  list_opener  | 1           | true
}

// Two words are the same if their keys are. The search uses `hash`, which never decides that a
// passage is unchanged. `position` counts words, and `span` counts bytes of the posted text.
pub data Word {
  key: Text,
  hash: u64,
  kind: Kind,
  position: Size,
  span: Span,
  is_capitalized: Bool,
  has_small_letters: Bool,
  has_opening_capital: Bool,
  is_sum: Bool,
  is_year: Bool,
  is_labelled: Bool = false,  // whether a label or a heading's number comes just before it
  // if it begins a labelled item, the first word of that list's first item
  list_start: Size? = none,
  opener: Size? = none,  // the last word of the clause that opens the innermost list that it's in
  closes: List<Span> = [],  // the items of each list whose closing words it's among
  sentence: Int = 0,  // counts sentences, and skips a number at each section's heading
}

pub fn Word.is_quantity(self) -> Bool { @kind is :amount | :unit }

pub fn Word.is_mark(self) -> Bool { @kind is :punctuation or @kind.ends_clause }

// Whether this could be part of what joins two items, as in "; and".
pub fn Word.is_joint(self) -> Bool { @is_mark() or joints.is_conjunction(@key) }

// Leaves out what an amount is, so that a provision whose figures have all changed is still found.
pub fn outline_hash(word: Word) -> u64 {
  if word.kind is :amount { 1 } else { word.hash }
}

// The same, but for years, which tell the items of a list apart.
pub fn dated_hash(word: Word) -> u64 {
  if word.is_year { word.hash } else { outline_hash(word) }
}

// Leaves out only what a sum is, since a row of a table may go by any other figure.
pub fn row_hash(word: Word) -> u64 {
  if word.is_sum { 1 } else { word.hash }
}

// A figure after a currency sign, or one that a row of dots leads to.
fn is_sum(found: [Token], at: Size) -> Bool {
  found[at].shape is :number
    and found[..at].last_items(2).last_where(it => it.text is not "(" | "-") is some(sign)
    and (sign.text == "…" or sign.is_in(vocabulary.currency_signs))
}

// "$2000" and "2000 tons" aren't years.
fn is_year(found: [Token], at: Size) -> Bool {
  if found[at].shape is not :number or not vocabulary.could_be_year(found[at].text.to_int()) {
    return false
  }

  has_unit = found.get(at + 1) is some(unit)
    and unit.is_in(vocabulary.units)
    and unit.lower() is not "calendar" | "year"
  not has_unit and not is_sum(found, at)
}

// Whether capitals say which unit this is, as in "5 Mg" and "5 kW", but not in "2 OR 3".
fn is_symbol(token: Token) -> Bool {
  has_inner_capital = token.text.bytes[1..].any(byte => byte is 'A'..='Z')
  token.is_in(vocabulary.symbols)
    or (token.text.size <= 3 and has_inner_capital and not token.is_upper_case())
}

// Whether a word's capital may be there because it begins a sentence. After "the" it's a name's,
// and among capitals it says nothing.
fn has_opening_capital(found: [Token], at: Size) -> Bool {
  before = found[..at].last() else return found[at].is_capitalized()
  is_among_capitals = found[at].is_upper_case()
    and found[..at].last_items(3).all(it => it.shape is not :letters or it.is_upper_case())
    and before.text is not "." | ":" | ";" | "—"
  found[at].is_capitalized() and not before.is_in(vocabulary.common_words) and not is_among_capitals
}

fn key_of(found: [Token], at: Size) -> Text {
  text = found[at].text

  // The items of a list trade their closing marks when they're renumbered.
  if text == ";" { return "." }

  if at > 0 and found[at - 1].shape is :number and is_symbol(found[at]) { return text }
  if text.is_ascii() { text.lower_ascii() } else { unicode.fold_full(unicode.nfc(text)) }
}

fn is_full_stop(found: [Token], at: Size) -> Bool {
  is_in_initials = found.get(at + 1) is some(next) and next.shape is :letters and not next.is_spaced
  not is_in_initials and periods.may_end_item(found[..at + 1])
}

// Whether a mark is inside an amount, as in "5:00" and "2027—2028".
fn joins_figures(found: [Token], at: Size) -> Bool {
  [before, mark, after] = found.slice(at - 1, at + 2) else return false
  before.shape is :number
    and after.shape is :number
    and not mark.is_spaced
    and mark.span.end == after.span.start
}

fn kind_of(found: [Token], at: Size) -> Kind {
  word = found[at].text.lower_ascii()
  if found[at].shape is :number or vocabulary.number_words.has(word) { return :amount }
  if vocabulary.units.has(word) or vocabulary.currency_signs.has(word) { return :unit }
  if vocabulary.common_words.has(word) { return :common }
  if word == "no" and found.get(at + 1)?.text == "." { return :common }  // as in "Form No. 5"
  if vocabulary.is_negation(word) { return :negation }
  match word {
    ";" => :semicolon
    ":" if joins_figures(found, at) => :unit
    ":" | "—" if not joins_figures(found, at) => :list_opener
    "'" | `"` => :unit  // feet or inches
    "." if is_full_stop(found, at) => :full_stop
    else => if found[at].shape is :mark { :punctuation } else { :content }
  }
}

// Whether the label after an abbreviation shows that its period is a full stop too.
fn ends_provision(abbreviation: [Word], label: Label) -> Bool {
  [word, stop] = abbreviation else return false
  stop.key == "."
    and stop.kind is :punctuation
    and (label.kind is :heading or word.key == "seq" or word.key.size == 1)
}

// Each word knows its own position, and a list is opened before its items.
pub spec fn are_in_place(words: [Word]) -> Bool {
  every at, word in words {
    word.position == at and if word.opener is some(opener) { opener < at }
  }
}

pub fn words_of(text: Str, has_line_numbers: Bool) -> List<Word> {
  claim are_in_place(result)

  var written = tokens.scan(text)
  if has_line_numbers { written = margins.without_line_numbers(written) }
  Unnumbered { wording: found, labels } =
    numbering.without_numbering(tokens.join_hyphenated(tokens.join_rows(written)))
  var words = List.filled_by(found.size, position => {
    key = key_of(found, position)
    Word {
      hash: fnv.hash_64(key),
      key,
      kind: kind_of(found, position),
      position,
      span: found[position].span,
      is_capitalized: found[position].is_capitalized(),
      has_small_letters: found[position].text.bytes.any(byte => byte is 'a'..='z'),
      has_opening_capital: has_opening_capital(found, position),
      is_sum: is_sum(found, position),
      is_year: is_year(found, position),
    }
  })

  for label in labels {
    if edit words.get(label.position) is some(word) { word.is_labelled = true }
    if label.position >= 2 and ends_provision(words[label.position - 2..label.position], label) {
      words[label.position - 1].kind = :full_stop
    }
  }

  sentences.number(edit words, labels)
  lists.mark_items(edit words, labels)
  words
}

// The positions of the words that these bytes touch.
pub fn positions_in(words: [Word], bytes: Span) -> Span {
  start = words.partition_point(word => word.span.end <= bytes.start)
  Span { start, end: start + words[start..].partition_point(word => word.span.start < bytes.end) }
}

// The bytes from the first of these words to the last.
pub fn bytes_of(words: [Word]) -> Span? {
  Span { start: (try words.first()).span.start, end: (try words.last()).span.end }
}
