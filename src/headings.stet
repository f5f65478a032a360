// Knows a heading, such as "SEC. 4.", from a name or a cross-reference.
import ./context { Context }
import ./labels { Label }
import ./tokens { Token }
import ./vocabulary

// `next_number` would go on from the latest heading, and `last_in_series` is as in a Serial.
pub type Headings { next_number: Int = 1, last_in_series: Map<Text, Int> = Map() }

pub fn Headings.new() -> Headings { Headings {} }

pub fn Headings.note(edit self, label: Label, written: [Token]) {
  if label.name.to_int() is some(n) and n < Int.max_value() { @next_number = n + 1 }
  if serial_of(written) is some(serial) { @last_in_series[serial.series] = serial.number }
}

// Returns the size of a leading "SEC. 4." or "TITLE II—", unless it's wording, as in
// "Section 4 of the Act is repealed."
pub fn Headings.size_at(self, context: Context, rest: [Token]) -> Size? {
  [part, _, _, ..] = rest else return none
  if not part.is_capitalized() and part.text != "§" { return none }
  if not part.is_in(vocabulary.divisions) or context.follows is some(:bracketed | :bare) {
    return none
  }

  var size = if rest[1].text == "." { 3 } else { 2 }
  name = rest[size - 1]
  if name.shape is not :number and labels.style_of(name.text) != some(:upper_case) { return none }
  while rest[size..] is [hyphen, more, ..]
      and hyphen.text == "-"
      and (more.shape is :number or (more.is_letter() and not hyphen.is_spaced)) {
    size += 2
  }

  if not @could_come_next(context, rest[..size], name.text.to_int()) { return none }
  next = try rest.get(size)
  if next.text is "." | ":" | "—" | "-" { return size + 1 }

  // With no mark after it, "Part B Premiums" is more likely a name than a heading.
  needs_no_mark = part.is_upper_case() or part.text is "Section" | "Sec" | "Article" | "§"
  first_word = try rest.get(size + (labels.bracket_size(rest[size..]) else 0))
  is_small_word = first_word.is_upper_case()
    and first_word.is_in(vocabulary.common_words)
    and not first_word.is_in(vocabulary.sentence_openers)
    and not first_word.is_in(vocabulary.divisions)
  if needs_no_mark and first_word.is_capitalized() and not is_small_word { size } else { none }
}

// A heading's number, and all that's written before it: "Sec. 2.05" is 5 of the series "Sec.2.".
data Serial { series: Text, number: Int }

fn serial_of(heading: [Token]) -> Serial? {
  all = heading.map(it => it.text).join("")
  end = 1 + (try all.bytes.find_last_where(it => it.is_digit()))
  start = 1 + (try all.bytes[..end].find_last_where(it => not it.is_digit()))
  Serial { series: all[..start], number: try all[start..end].to_int() }
}

// Whether a heading is the next of those that are written like it.
fn Headings.is_next_in_series(self, heading: [Token]) -> Bool {
  Serial { series, number } = serial_of(heading) else return false
  @last_in_series.get(series) == number - 1
}

// A title often has no period, so a heading needn't follow one.
fn Headings.could_come_next(self, context: Context, heading: [Token], number: Int?) -> Bool {
  last = context.wording.last() else return true

  // A section may end in an abbreviation, but "U.S.C. § 1983" doesn't begin one.
  if last.text == "." and context.follows is none and not context.is_at_sentence_start() {
    return context.wording[context.wording.size - 2].lower() == "seq" or @is_next_in_series(heading)
  }

  if context.is_at_break() { return not last.is_conjunction() }
  if last.is_in(vocabulary.referring_words) { return false }

  // A provision may end in a name, such as "Medicare Part B" or "Chapter 5 Section 4".
  is_in_name = last.is_capitalized()
    or context.wording.last_items(2).any(it => it.is_in(vocabulary.part_names))
  stands_out = heading[0].is_upper_case()
    and context.wording.last_items(4).any(it => it.shape is :letters and not it.is_upper_case())
  if is_in_name and (context.is_operative or context.has_operative_list) and not stands_out {
    return @is_next_in_series(heading)
  }

  number == @next_number or last.shape is not :letters or last.is_capitalized()
}
