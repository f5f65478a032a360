// Tells the page numbers and running headers between two pages from a table's unnumbered rows.
// Where a line could be either, it's a row.
import ./tokens { Token }
import ./vocabulary

// What's written between the spaces of a line.
fn chunks_of(line: [Token]) -> List<Text> {
  var chunks = List<Text>()
  for token in line {
    if not token.is_spaced and edit chunks.last() is some(last) {
      last.add(token.text)
    } else {
      chunks.push(token.text)
    }
  }

  chunks
}

fn letters_of(chunk: Str) -> Text {
  chunk.bytes.filter(it => it.is_letter()).utf8_lossy().lower_ascii()
}

// Whether this is a word such as "Bill", "H.B.", "HF12" or "p.".
fn is_header_word(chunk: Str) -> Bool {
  vocabulary.header_words.has(letters_of(chunk)) or vocabulary.header_words.has(chunk.lower_ascii())
}

fn is_figure(chunk: Str) -> Bool {
  letters = letters_of(chunk)
  vocabulary.number_words.has(letters)
    or (letters.is_empty() and chunk.bytes.any(it => it.is_digit()))
}

// Whether this is more than a figure, a mark, or what joins one to its word, as in "No. 12".
fn is_word(chunk: Str) -> Bool {
  not is_figure(chunk) and letters_of(chunk) is not "" | "no" | "of"
}

// Whether the chunk `at` is the "No." of "No. 12", or the "No" of "Bill No 12".
fn is_numero(chunks: [Text], at: Int) -> Bool {
  chunk = chunks.get(at) else return false
  letters_of(chunk) == "no"
    and (chunk.has('.') or (at > 0 and is_header_word(chunks[at - 1])))
    and chunks[at..].first_items(2).any(it => it.bytes.any(byte => byte.is_digit()))
}

// Whether a line has a row of dots, a negation, or a figure that isn't beside a header's word.
fn could_be_row(line: [Token]) -> Bool {
  if line.any(it => it.text is "…" | "%" or it.is_in(vocabulary.currency_signs)) { return true }
  chunks = chunks_of(line)
  var names_something = false
  for at, chunk in chunks {
    if is_header_word(chunk) or is_numero(chunks, at) {
      names_something = true
    } else if vocabulary.is_negation(letters_of(chunk)) {
      return true
    } else if is_figure(chunk) and not is_numero(chunks, at - 1) {
      is_named = (chunks[..at].last_where(it => is_word(it)) is some(before)
          and is_header_word(before))
        or (chunks[at..].first_where(it => is_word(it)) is some(after) and is_header_word(after))
      if not is_named { return true }
    }
  }

  // "5kg" could be a code, but only in a header.
  not names_something and line.any(it => it.shape is :number)
}

// No printed line has more words and marks than this.
const longest_line = 100

// `place` counts the lines since the page's end, and is none before that.
fn is_header(line: [Token], place: Int?) -> Bool {
  if line.size > longest_line or could_be_row(line) { return false }
  words = chunks_of(line).filter(it => is_word(it))
  known = words.count(it => is_header_word(it))
  place == 0 or (known > 0 and (place is not none or known == words.size))
}

// Whether a line is "- 7 -", "Page 7" or "Page 7 of 9". Tables write "-0-" for nothing.
pub fn is_page_number(line: [Token]) -> Bool {
  [first, number, ..] = line else return false
  if not (number.text.to_int() is some(page) and page > 0) { return false }
  is_named = first.text.lower_ascii() == "page"
  match line[2..] {
    [] => is_named
    [last] => first.text is "-" | "—" and last.text == first.text
    [word, total] => is_named and word.text.lower_ascii() == "of" and total.shape is :number
    else => false
  }
}

// A text may leave out this many pages, such as its cover.
const unseen_pages = 10

// A figure on a line of its own could be a table's, unless it's the last line or about the right
// page.
fn find_page_number(lines: [[Token]], page: Int) -> Int? {
  if lines.find_last_where(it => is_page_number(it)) is some(at) { return at }
  for at, line in reverse lines {
    [figure] = line else continue
    number = figure.text.to_int() else continue
    if at + 1 == lines.size or page <= number <= page + unseen_pages { return at }
  }

  none
}

// Given the unnumbered lines after a page, returns whether each is its number or a running header.
pub fn find_furniture(lines: [[Token]], page: Int) -> List<Bool> {
  page_number = find_page_number(lines, page)
  var found = List<Bool>(), place: Int? = none
  for at, line in lines {
    if line[0].starts_page { place = 0 }
    found.push(page_number == at or is_header(line, place))
    place = if page_number == at { some(0) } else { place.map(it => it + 1) }
  }

  found
}

// Whether these lines can only be what comes between this page and the next.
pub fn is_page_turn(lines: [[Token]], page: Int) -> Bool {
  not lines.is_empty() and lines.all(line => match line {
    [figure] if figure.text.to_int() is some(number) => page <= number <= page + 1
    else => is_header(line, none)
  })
}
