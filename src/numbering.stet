// Removes a bill's numbering, such as "SEC. 4.", "(b)" and "2.", and leaves the amounts and
// cross-references that look like it. Where a token could be either, it stays.
//
// Nothing here, or in the modules that this asks, may look at where lines break, or rewrapping a
// passage could change its wording.
import ./bare_labels { BareLabels }
import ./brackets { Brackets }
import ./context { Context }
import ./dashes { Dashes }
import ./headings { Headings }
import ./labels { Label, LabelKind }
import ./numerals
import ./tokens { Token }

// Each kind of label has a module that knows it, and keeps track of its sequence.
type Reader {
  context: Context = Context(),
  headings: Headings = Headings(),
  brackets: Brackets = Brackets(),
  dashes: Dashes = Dashes(),
  bare: BareLabels = BareLabels(),
}

// Returns the kind of label that `rest` begins with, and its number of tokens.
fn Reader.read_label(edit self, rest: [Token]) -> (LabelKind, Size)? {
  if @headings.size_at(@context, rest) is some(size) { return (:heading, size) }
  if labels.bracket_size(rest) is some(size) {
    match @brackets.role_of(@context, rest, size) {
      :label => return (:bracketed, size)
      :unlisted_amount => @context.note_amount(size)
      :attached_amount | :wording => {}
    }

    return none
  }

  if rest[0].text == "•" or @dashes.is_label(@context, rest) { return (:bare, 1) }
  size =
    @bare.size_at(@context, rest) else bare_labels.section_number_size(@context, @headings, rest)
  (:bare, try size)
}

fn Reader.note(edit self, label: Label, written: [Token]) {
  @context.note_label(label)
  @dashes.note_label(@context, label)
  match label.kind {
    :heading => {
      @headings.note(label, written)
      @brackets.note_heading()
    }
    :bracketed => @brackets.note(label)
    :bare => @bare.note(written[0])
  }
}

fn Reader.keep(edit self, take token: Token) {
  @dashes.note_word(@context, token)
  @context.keep(token)
}

pub data Unnumbered { wording: List<Token>, labels: List<Label> }

pub fn without_numbering(tokens: [Token]) -> Unnumbered {
  with_numerals = numerals.find_labels(tokens)
  var reader = Reader {}, found = List<Label>(), at = 0
  while at < tokens.size {
    next = if with_numerals.has(at) {
      some((LabelKind.bare, Size(numerals.label_size)))
    } else {
      reader.read_label(tokens[at..])
    }

    if next is some((kind, size)) {
      label = Label(kind, tokens[at..at + size], reader.context.wording.size)
      reader.note(label, tokens[at..at + size])
      found.push(label)
      at += size
    } else {
      reader.keep(tokens[at])
      at += 1
    }
  }

  Unnumbered { wording: reader.context.into_wording(), labels: found }
}
