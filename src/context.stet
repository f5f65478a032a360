// What has been read of a text so far, which says whether a label could come next.
import ./joints
import ./labels { Label, LabelKind, Style }
import ./lists
import ./periods
import ./references
import ./tokens { Token }
import ./vocabulary

pub type Context {
  pub readonly wording: List<Token> = [],   // the tokens that have been kept
  pub readonly follows: LabelKind? = none,  // a label that came after them
  pub readonly is_operative: Bool = false,  // whether the sentence says too much for a title
  // whether a label has come after such a sentence in the section
  pub readonly has_operative_list: Bool = false,
  pub readonly has_clause: Bool = false,  // whether the sentence has a verb, or a word like "who"
  amount_end: Size? = none,  // the size of the wording after its latest bracketed amount
  last_labels: Map<Style, Label> = Map(),  // the latest label of each style, other than headings
}

pub fn Context.new() -> Context { Context {} }

pub fn Context.is_at_sentence_start(self) -> Bool {
  @wording.is_empty() or periods.ends_item(@wording)
}

pub fn Context.is_at_list_start(self) -> Bool { @wording.last()?.text is some(":" | "—" | "-") }

// Whether an item of a list could begin here.
pub fn Context.is_at_break(self) -> Bool {
  if @follows is not none or @is_at_list_start() or @ends_in_amount() { return true }
  match @wording.last_items(2) {
    [word, last] if last.text == "," => word.is_conjunction()
    [mark, last] if last.is_conjunction() => mark.text is ";" | ","
    [word, last] if word.lower() == "seq" => last.text is "." | ";"
    else => @wording.is_empty() or periods.may_end_item(@wording)
  }
}

// Whether a label of `size` tokens would go on with a list whose items end in commas.
pub fn Context.is_next_item(self, kind: LabelKind, rest: [Token], size: Size) -> Bool {
  item = joints.without_link(@wording)
  if @wording.get(item.size)?.text != "," { return false }
  first = rest.get(size) else return false
  if first.shape is not :letters or references.goes_on_with(first) { return false }

  label = Label(kind, rest[..size], @wording.size)
  last = @last_labels.get(labels.style_of(label.name) else return false) else return false
  lists.is_next(last, label)
}

pub fn Context.ends_in_amount(self) -> Bool { @amount_end == @wording.size }

// The same, perhaps with a comma or an "and" after that.
pub fn Context.follows_amount(self) -> Bool { @amount_end == joints.without_link(@wording).size }

pub fn Context.would_open_sentence(self, next: Token) -> Bool {
  next.is_spaced
    and next.is_capitalized()
    and periods.ends_item(@wording)
    and not periods.may_lead_to_figure(@wording)
}

pub fn Context.keep(edit self, take token: Token) {
  if @follows is not none and @is_operative { @has_operative_list = true }
  if @follows is not none or @would_open_sentence(token) {
    (@is_operative, @has_clause) = (false, false)
  }

  // "May" is a month.
  if token.is_in(vocabulary.operative_words) and token.text != "May" { @is_operative = true }
  if not @has_clause { @has_clause = token.is_in(vocabulary.clause_words) }
  @wording.push(token)
  @follows = none
}

// The next `size` tokens are a bracketed amount, which may end a row.
pub fn Context.note_amount(edit self, size: Size) { @amount_end = @wording.size + size }

pub fn Context.note_label(edit self, label: Label) {
  @follows = label.kind
  if label.kind is :heading {
    (@is_operative, @has_operative_list) = (false, false)
  } else if labels.style_of(label.name) is some(style) {
    @last_labels[style] = label
  }
}

pub fn Context.into_wording(take self) -> List<Token> { @wording }
