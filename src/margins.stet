// Finds the line numbers that many legislatures print down a bill's margin. They look just like an
// amount that begins a line, so it's their sequence that gives them away.
import ./span { Span }
import ./tokens { Token }

// `items` is the line's tokens, and `number` is the whole number that begins it.
data Line { items: Span, number: Int? }

fn lines_of(tokens: [Token]) -> List<Line> {
  var lines = List<Line>()
  for at, token in tokens {
    if not token.starts_line and edit lines.last() is some(line) {
      line.items.end = at + 1
      continue
    }

    stands_apart = at + 1 == tokens.size or tokens[at + 1].is_spaced
    number = if stands_apart and token.text.size <= 6 { token.text.to_int() } else { none }
    lines.push(Line { items: Span { start: at, end: at + 1 }, number })
  }

  lines
}

// Returns whether each line's number begins a page, starts a sequence or goes on with one. A
// table's unnumbered lines may come in between.
fn find_numbered(lines: [Line]) -> List<Bool> {
  var is_numbered = List.filled(lines.size, false), previous: (Size, Int)? = none, expected = 1
  for at, line in lines {
    number = line.number else continue
    if previous is some((previous_at, previous_number)) and number == previous_number + 1 {
      is_numbered[previous_at] = true
      is_numbered[at] = true
    }

    begins_page = number == 1 and at > 0 and is_numbered[at - 1]
    if begins_page or number == expected { is_numbered[at] = true }
    if is_numbered[at] { expected = number + 1 }
    previous = (at, number)
  }

  is_numbered
}

// A table can count 1, 2, 3 too, so it takes most of a text's lines to show that it has a margin.
pub fn has_line_numbers(tokens: [Token]) -> Bool {
  lines = lines_of(tokens)
  numbered = find_numbered(lines).count(is_numbered => is_numbered)
  numbered >= 3 and 2 * numbered > lines.size
}

// Whether a line is just "7" or "- 7 -".
fn is_page_number(line: [Token]) -> Bool {
  match line {
    [number] => number.shape is :number
    [left, number, right] => left.text == "-" and number.shape is :number and right.text == "-"
    else => false
  }
}

// Removes the line numbers, and any page number that comes just before a page's first line.
pub fn without_line_numbers(take tokens: List<Token>) -> List<Token> {
  lines = lines_of(tokens)
  is_numbered = find_numbered(lines)
  var in_margin = Set<Int>()
  for at, Line { items, .. } in lines {
    if is_numbered[at] { in_margin.add(items.start) }
    ends_page = at + 1 < lines.size and is_numbered[at + 1] and lines[at + 1].number == 1
    if ends_page and is_page_number(tokens[items.start..items.end]) {
      for item in items.start..items.end { in_margin.add(item) }
    }
  }

  var rest = List<Token>()
  for at, token in take tokens {
    if not in_margin.has(at) { rest.push(token) }
  }

  rest
}
