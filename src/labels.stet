// The forms that a label can have. src/numbering decides whether tokens of such a form are one.
import ./tokens { Token }

pub type LabelKind = heading | bracketed | bare

// "(b)" has the name "b" and the form "(", "2." has "2" and ".", and "SEC. 4." has "4" and
// "section". `position` is that of the word after it.
pub data Label { kind: LabelKind, name: Text, form: Text, position: Size }

pub fn Label.new(kind: LabelKind, written: [Token], position: Size) -> Label {
  if kind is :bare and written is [number, mark, letter, _] {
    name = "{number.text}{mark.text.trim_prefix("-")}{letter.text}"
    return Label { kind, name, form: ".", position }
  }

  first = written[0].lower()
  (name, form): (Str, Str) = match kind {
    :heading => (
      written[if written[1].text == "." { 2 } else { 1 }].text,
      if first is "sec" | "§" { "section" } else { first },
    )
    :bracketed => (bracketed_name(written[1]), first)
    :bare => (written[0].text, if written.size > 1 { written[1].text } else { "" })
  }

  Label { kind, name, form, position }
}

pub type Style = digits | lower_case | upper_case

pub const ascii_digits = ascii_set("0123456789")
const roman_digits = ascii_set("ivxl")

// Returns none unless the text could name an item, as "12", "3A", "b", "bb" and "iv" could.
pub fn style_of(name: Str) -> Style? {
  first = try name.get(0)
  if first.is_digit() {
    digits = name.bytes.count(byte => byte.is_digit())
    is_plain = name.bytes.all(byte => byte.is_digit() or byte.is_letter())
    return if is_plain and digits <= 3 and name.size <= digits + 1 { :digits } else { none }
  }

  lower = name.lower_ascii()
  is_repeated = first.is_letter() and name.size <= 3 and name.bytes.all(byte => byte == first)
  is_roman = lower.bytes.all(byte => roman_digits.has(byte)) and lower != "ill"
  if not is_repeated and not is_roman { return none }
  if name == lower { :lower_case } else { :upper_case }
}

// "(b1)" is inserted after "(b)", and takes its name.
pub fn bracketed_name(name: Token) -> Str {
  if name.shape is :letters { name.text.trim_chars(ascii_digits) } else { name.text }
}

// Returns the number of tokens in a leading "(b)", "(b1)", "(b-1)" or "(b.5)".
pub fn bracket_size(rest: [Token]) -> Size? {
  [open, name, close, ..] = rest else return none
  if open.text != "(" or style_of(bracketed_name(name)) is none { return none }
  if close.text == ")" { return 3 }
  [_, _, _, number, last, ..] = rest else return none
  if close.text is "-" | "." and number.shape is :number and last.text == ")" { 5 } else { none }
}
