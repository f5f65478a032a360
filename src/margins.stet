// Finds the line numbers that many legislatures print down a bill's margin. They look just like an
// amount that begins a line, so it's their sequence that gives them away.
import ./joints
import ./pages
import ./span { Span }
import ./tokens { Token }
import ./vocabulary

// A margin reads "14", "2.14", "2-14" or "line 14", which is `size` tokens.
table Style  | size: Size {
  plain      | 1
  dotted     | 1
  hyphenated | 3
  worded     | 2
}

// `page` is 0 if the margin doesn't give it.
pub data Number { page: Int = 0, line: Int }

pub fn Number.follows(self, last: Number) -> Bool {
  if @page == last.page { @line == last.line + 1 } else { @page == last.page + 1 and @line == 1 }
}

fn figure(text: Str) -> Int? {
  if text.size <= 6 { text.to_int() } else { none }
}

pub fn dotted_number(text: Str) -> Number? {
  (page, line) = text.cut('.')
  Number { page: try figure(page), line: try figure(try line) }
}

fn leading_number(line: [Token], style: Style) -> Number? {
  margin = try line.slice(0, style.size)
  if line.get(style.size) is some(next) and not next.is_spaced { return none }
  (first, last) = (margin[0].text, margin[margin.size - 1].text)
  match style {
    :plain => Number { line: try figure(last) }
    :worded if first is "line" | "Line" | "LINE" => Number { line: try figure(last) }
    :hyphenated if margin[1].text == "-" => Number {
      page: try figure(first),
      line: try figure(last),
    }
    :dotted => dotted_number(first)
    else => none
  }
}

// `items` is the line's tokens, and `breaks` counts the form feeds and page numbers up to it.
data Line { items: Span, breaks: Int }

fn lines_of(tokens: [Token]) -> List<Line> {
  var lines = List<Line>(), start = 0, breaks = 0
  for end in 1..=tokens.size {
    if end < tokens.size and not tokens[end].starts_line { continue }
    breaks += Int(tokens[start].starts_page or pages.is_page_number(tokens[start..end]))
    lines.push(Line { items: Span { start, end }, breaks })
    start = end
  }

  lines
}

fn Line.within(self, tokens: [Token]) -> [Token] { tokens[@items.start..@items.end] }

// The line `at` begins with what could be its number.
data Numbered { at: Size, number: Number, breaks: Int }

// Groups the lines that begin with a number into runs that count upward.
fn runs_of(tokens: [Token], lines: [Line], style: Style) -> List<List<Numbered>> {
  var runs = List<List<Numbered>>()
  for at, line in lines {
    number = leading_number(line.within(tokens), style) else continue
    found = Numbered { at, number, breaks: line.breaks }
    if edit runs.last() is some(run) {
      last = run[run.size - 1]
      if number.follows(last.number) {
        run.push(found)
        continue
      }

      // A page has each number once. It's the first, unless that's a row of dots or a page number.
      if number == last.number and line.breaks == last.breaks {
        rest = lines[last.at].within(tokens)[style.size..]
        if rest.is_empty() or rest.any(it => it.text == "…") { run[run.size - 1] = found }
        continue
      }
    }

    runs.push([found])
  }

  runs
}

const longest_page = 60
const skipped_lines = 3

// A run of this many lines is in the margin even if some were left out before it.
const long_run = 10

// Whether a run is in the margin, and not a table's column. `last` is the latest line that was, and
// `has_breaks` says whether the text marks where its pages end.
fn is_margin(run: [Numbered], last: Numbered?, later: [List<Numbered>], has_breaks: Bool) -> Bool {
  (first, end) = (run[0].number, run[run.size - 1].number)
  ahead = later.first_items(longest_page)
  next_page = ahead.find_where(it => it[0].number.line == 1)
  on_page = ahead[..next_page else ahead.size]
  is_resumed = on_page.any(it => it[0].number.follows(end))
  counts_up = run.size > 1 or is_resumed
  previous = last else {
    fits_next_page = next_page.map(
      at => first.line <= longest_page and first.page <= ahead[at][0].number.page
    ) else true
    return fits_next_page and (counts_up or first.line == 1)
  }

  if first.follows(previous.number) { return true }
  if first == Number { line: 1 } and counts_up and previous.breaks < run[0].breaks { return true }

  // The margin may go on past this run. But after a long one, a lone figure is a page's number.
  is_passed_over = on_page.any(
    it => it[0].number.follows(previous.number) and (it.size > 1 or run.size < long_run)
  )
  if is_passed_over and not is_resumed { return false }
  skipped = first.line - previous.number.line - 1
  if run.size >= long_run and skipped <= long_run * longest_page { return true }
  if first.line > 1 {
    return counts_up and first.page == previous.number.page and 0 < skipped <= skipped_lines
  }

  if previous.breaks < run[0].breaks { return counts_up or first.page == 0 }
  is_last_line = first.page == 0 and previous.at + 1 == run[0].at and next_page is none
  not has_breaks and (counts_up or is_last_line)
}

fn find_numbered(tokens: [Token], lines: [Line], style: Style) -> List<Numbered> {
  runs = runs_of(tokens, lines, style)
  has_breaks = runs.first()?.first()?.breaks != runs.last()?.last()?.breaks
  var numbered = List<Numbered>()
  for at, run in runs {
    if is_margin(run, numbered.last(), runs[at + 1..], has_breaks) { numbered.extend(run) }
  }

  if lone_last_line(tokens, lines, numbered, style) is some(line) { numbered.push(line) }
  if style is :dotted and are_items(tokens, lines, numbered) { [] } else { numbered }
}

// The last page may have just one line, with no sequence to give its number away.
fn lone_last_line(tokens: [Token], lines: [Line], numbered: [Numbered], style: Style) -> Numbered? {
  [.., last] = lines[(try numbered.last()).at + 1..] else return none
  between = lines[numbered[numbered.size - 1].at + 1..lines.size - 1].map(it => it.within(tokens))
  number = try leading_number(last.within(tokens), style)
  page = numbered.count(it => it.number.line == 1)
  if number.line != 1 or not pages.is_page_turn(between, page) { return none }
  Numbered { at: lines.size - 1, number, breaks: last.breaks }
}

// Whether "2.1", "2.2" and so on come after a colon, and each begins a sentence or an item.
fn are_items(tokens: [Token], lines: [Line], numbered: [Numbered]) -> Bool {
  marks = numbered.map(it => tokens.get(lines[it.at].items.start - 1)?.text else "")
  marks is [":" | "—", ..]
    and marks.all(it => it is ":" | "—" | "." | ";" or joints.is_conjunction(it))
}

// A text's lines, those that are numbered, and the tokens of its page numbers and running headers.
data Layout { lines: List<Line>, style: Style, numbered: List<Numbered>, furniture: List<Span> }

// A text has one style of margin, so a figure in any other style is wording.
fn Layout.new(tokens: [Token]) -> Layout {
  lines = lines_of(tokens)
  var style = Style.plain, numbered = List<Numbered>()
  for each in Style.all {
    found = find_numbered(tokens, lines, each)
    if found.size > numbered.size { (style, numbered) = (each, found) }
  }

  Layout { furniture: find_furniture(tokens, lines, numbered), lines, style, numbered }
}

fn find_furniture(tokens: [Token], lines: [Line], numbered: [Numbered]) -> List<Span> {
  var furniture = List<Span>(), page = 0
  for at in 1..numbered.size {
    (last, next) = (numbered[at - 1], numbered[at])
    if next.number.line != 1 and next.breaks == last.breaks { continue }
    page = max(page + 1, last.number.page)
    between = lines[last.at + 1..next.at]
    for i, is_furniture in pages.find_furniture(between.map(it => it.within(tokens)), page) {
      if is_furniture { furniture.push(between[i].items) }
    }
  }

  // The last page has a number too.
  rest = lines[(numbered.last() else return []).at + 1..]
  if rest.last() is some(line) and pages.is_page_number(line.within(tokens)) {
    furniture.push(line.items)
  }

  furniture
}

// A table can count 1, 2, 3 too, so it takes most of a text's lines to show that it has a margin.
fn margin_style(tokens: [Token]) -> Style? {
  Layout { lines, style, numbered, furniture } = Layout(tokens)
  if numbered.size < 3 or 2 * numbered.size <= lines.size - furniture.size { return none }
  starts_with_year = vocabulary.could_be_year(numbered[0].number.line)
  has_only_figures =
    numbered.all(it => is_row_of_figures(lines[it.at].within(tokens)[style.size..]))
  if starts_with_year or has_only_figures { none } else { style }
}

fn is_row_of_figures(row: [Token]) -> Bool {
  row.any(it => it.shape is :number) and not row.any(it => it.shape is :letters)
}

pub fn has_line_numbers(tokens: [Token]) -> Bool { margin_style(tokens) is not none }

// Whether a text's margin has more than a plain number.
pub fn has_compound_numbers(tokens: [Token]) -> Bool {
  margin_style(tokens) is not none | some(:plain)
}

// Removes the line numbers, and the page numbers and running headers between the pages.
pub fn without_line_numbers(take tokens: List<Token>) -> List<Token> {
  Layout { lines, style, numbered, furniture } = Layout(tokens)
  var is_layout = List.filled(tokens.size, false)
  for line in numbered {
    is_layout[lines[line.at].items.start..][..style.size].fill(true)
  }

  for items in furniture { is_layout[items.start..items.end].fill(true) }

  var rest = List<Token>()
  for at, token in take tokens {
    if not is_layout[at] { rest.push(token) }
  }

  rest
}
