// Splits a text into words, numbers and marks, each of which remembers where it was written.
import unicode
import ./joints
import ./span { Span }

pub type Shape = letters | number | mark

pub data Token {
  text: Text,
  shape: Shape,
  span: Span,
  is_spaced: Bool,  // whether anything separates it from the token before
  starts_line: Bool,
  starts_page: Bool,  // whether a form feed comes before it
}

pub fn Token.is_capitalized(self) -> Bool { @text.first_chars(1).chars.any(unicode.is_upper) }

pub fn Token.lower(self) -> Text { @text.lower_ascii() }

pub fn Token.is_in(self, words: Set<Text>) -> Bool { words.has(@lower()) }

pub fn Token.is_conjunction(self) -> Bool { joints.is_conjunction(@lower()) }

pub fn Token.is_letter(self) -> Bool { @shape is :letters and @text.size == 1 }

pub fn Token.is_upper_case(self) -> Bool { @shape is :letters and @text == @text.upper_ascii() }

type CharKind = letter | digit | line_break | space | invisible | quote | mark

const soft_hyphen = '\u{ad}'

fn kind_of(c: Char) -> CharKind {
  match c {
    'a'..='z' | 'A'..='Z' => :letter
    '0'..='9' => :digit
    '\n' | '\r' | '\u{c}' | '\u{85}' | '\u{2028}' | '\u{2029}' => :line_break
    ' ' | '\t' => :space
    '"' | '\'' | '`' | '‘' | '’' | '“' | '”' => :quote
    else => match unicode.category(c) {
      :space_separator | :control => :space
      :format => if c == soft_hyphen { :mark } else { :invisible }
      :decimal_number | :other_number => :digit
      :nonspacing_mark => :letter
      else => if unicode.is_letter(c) { :letter } else { :mark }
    }
  }
}

// Printers differ in which character they use for the same mark.
fn plain_form(c: Char) -> Char {
  match c {
    '\u{ad}' | '\u{2010}'..='\u{2013}' | '\u{2212}' => '-'
    '\u{2015}' => '—'
    '‘' | '’' => '\''
    '“' | '”' => '"'
    else => c
  }
}

// Returns whether `c` is part of a word or a number, given what's on either side of it, as the
// marks are in "can't", "1,000.50" and "$.25".
fn is_inside_word(before: Char, c: Char, after: Char) -> Bool {
  match plain_form(c) {
    '\'' => kind_of(before) is :letter and kind_of(after) is :letter
    ',' => before.is_digit() and after.is_digit()
    '.' => after.is_digit() and kind_of(before) is not :letter and before is not '.' | ')'
    else => kind_of(c) is :letter | :digit
  }
}

// Returns the one mark that a token and `c` make together. A row of dots or a blank to fill in is
// as long as its line has room for, so its length isn't part of the wording. An item that ends in
// "U.S." gains a semicolon where another would trade its period for one.
fn longer_mark(earlier: Token, c: Char, is_spaced: Bool) -> Text? {
  match (earlier.text[..], c) {
    (".", '.' | '…') if is_spaced and not earlier.is_spaced => none  // a period, and then dots
    ("." | "…", '.' | '…') => "…"
    (".", ';') if not is_spaced => ";"
    ("_", '_') => "_"
    ("-" | "—", '-') if not is_spaced => "—"
    else => none
  }
}

// The quotations that are open, innermost last, each as the mark that would close it.
type Quotations { closers: List<Char> = [] }

// Notes a quotation mark, and returns whether it closes the innermost quotation.
fn Quotations.read(edit self, before: Char, c: Char) -> Bool {
  begins_word = kind_of(before) is :space | :line_break or before is '(' | '—'
  closer: Char? = match c {
    '“' => '”'
    '‘' => '’'
    '`' => '\''
    '"' | '\'' if begins_word => c
    else => none
  }

  // A quotation is opened again at each of its paragraphs. But two single marks make a double one,
  // which may have a single one inside it.
  if closer is some(mark) {
    depth = if mark is '’' | '\'' { 3 } else { 1 }
    if @closers.last_items(depth).count(it => it == mark) < depth { @closers.push(mark) }
    return false
  }

  is_closed = @closers.last() == c
  if is_closed { _ = @closers.pop() }
  is_closed
}

// Quotation marks are left out, since a bill that amends a law puts them before each paragraph that
// it inserts. One that follows a digit and closes nothing stays, as it may mean feet or inches.
pub fn scan(text: Str) -> List<Token> {
  var tokens = List<Token>()
  var quotations = Quotations {}
  var before = ' '
  var is_spaced = true
  var starts_line = true
  var starts_page = false
  for (start, c) in unicode.char_indices(text) {
    kind = kind_of(c)
    if kind is :invisible { continue }

    end = start + c.utf8_size()
    after = text.bytes.decode_char(end).map(found => found.0) else ' '
    is_in_word = is_inside_word(before, c, after)
    is_closing = kind is :quote and not is_in_word and quotations.read(before, c)
    is_mark = kind is :mark or (kind is :quote and before.is_digit() and not is_closing)
    follows_quote = kind_of(before) is :quote
    before = c
    if not is_in_word and not is_mark {
      is_spaced = true
      if kind is :line_break { starts_line = true }
      if c == '\u{c}' { starts_page = true }
      continue
    }

    if edit tokens.last() is some(last) {
      if is_in_word and not is_spaced and last.shape is not :mark {
        last.text.push_char(plain_form(c))
        last.span.end = end
        continue
      }

      // An amendment's quoted text often ends with a period on each side of its quotation mark.
      if not is_in_word and not follows_quote and longer_mark(last, c, is_spaced) is some(mark) {
        last.text = mark
        last.span.end = end
        (is_spaced, starts_line, starts_page) = (false, false, false)
        continue
      }
    }

    shape: Shape = if not is_in_word { :mark } else if kind is :letter { :letters } else { :number }
    span = Span { start, end }
    tokens.push(Token { text: "{plain_form(c)}", shape, span, is_spaced, starts_line, starts_page })
    (is_spaced, starts_line, starts_page) = (false, false, false)
  }

  tokens
}

// Makes one mark of a row that line numbers had split. A row that leads to a figure also takes in a
// dot that's joined to the word before it.
pub fn join_rows(take tokens: List<Token>) -> List<Token> {
  var joined = List<Token>()
  for token in take tokens {
    leads_to_figure = token.shape is :number or token.text == "$"
    if leads_to_figure and joined.last_items(2).map(it => it.text) is [".", "…"] {
      merge_last(edit joined, "…")
    }

    row = if token.is_spaced and token.text is "." | "…" | "_" and joined.last() is some(last) {
      longer_mark(last, if token.text == "_" { '_' } else { '.' }, is_spaced: true)
    } else {
      none
    }

    joined.push(token)
    if row is some(mark) { merge_last(edit joined, mark) }
  }

  joined
}

fn merge_last(edit tokens: List<Token>, mark: Str) {
  end = (tokens.pop() else panic("there are two tokens")).span.end
  edit row = tokens[tokens.size - 1]
  row.text = mark
  row.span.end = end
}

// Makes one token of the parts of a hyphenated word. Nothing tells "appro-priated" at the end of a
// line from "low-income", so both lose their hyphens, wherever the lines break.
pub fn join_hyphenated(take tokens: List<Token>) -> List<Token> {
  var joined = List<Token>()
  is_label = List.filled_by(tokens.size, at => is_first_label(tokens[at..]))
  for at, token in take tokens {
    if token.shape is :letters and ends_in_open_hyphen(joined) and not is_label[at] {
      _ = joined.pop()
      edit word = joined[joined.size - 1]
      word.text.add(token.text)
      word.span.end = token.span.end
    } else {
      joined.push(token)
    }
  }

  joined
}

// Whether these tokens begin with "a)" or "i.". A hyphen before that opens a list.
fn is_first_label(tokens: [Token]) -> Bool {
  [name, close, ..] = tokens else return false
  name.is_spaced and name.text is "a" | "i" and close.text is ")" | "."
}

fn ends_in_open_hyphen(tokens: [Token]) -> Bool {
  [word, hyphen] = tokens.last_items(2) else return false
  word.shape is :letters and hyphen.text == "-" and not hyphen.is_spaced
}
