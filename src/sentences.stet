// Works out which sentence each word is in. A semicolon doesn't end one, so a list whose items end
// in semicolons is one sentence.
//
// A period may be an abbreviation's, so the questions about one differ in how they take a doubt:
// - `is_plain_period`: it surely ends its sentence, since no abbreviation is before it.
// - `is_inner_period`: its sentence goes on, and at a passage's edge that has to be plain to see.
// - `may_be_inner_period`: its sentence goes on, or at least no capital or label comes next.
// - `clause_goes_on`: asked of any word. A plain period stops it, even before a small letter.
//
// Nothing here may look at where lines break, or rewrapping a bill could change what's found in it.
import ./bearing
import ./labels { Label }
import ./vocabulary
import ./wording { Word }

// Whether these words end in an initial, or in a word such as "Inc" or "Wash".
fn ends_in_initial_or_short_name(words: [Word]) -> Bool {
  last = words.last() else return false
  is_part = words.last_items(2) is [name, _] and vocabulary.part_names.has(name.key)
  if last.key.size == 1 { return last.key[0].is_letter() and not is_part }
  last.is_capitalized and vocabulary.is_short_name(last.key)
}

// Whether the sentence ends between these words and the `rest`.
fn is_break(words: [Word], rest: [Word]) -> Bool {
  closed = words[..words.size - Int(words.last()?.key == ")")]
  [.., word, stop] = closed else return false
  if stop.key is not "." | "?" | "!" or stop.kind is :semicolon { return false }
  if rest[0].is_labelled { return true }
  if words[words.size - 1].span.end == rest[0].span.start { return false }

  [first, second, ..] = rest[Int(rest[0].key == "(")..] else return false
  if first.is_capitalized and vocabulary.sentence_openers.has(first.key) and second.key != "." {
    return true
  }

  if stop.key == "."
      and (stop.kind is not :full_stop
        or ends_in_initial_or_short_name(closed[..closed.size - 1])) {
    return false
  }

  // Before a figure, any short word or name may be an abbreviation, as in "para. 4".
  may_be_short = word.kind is :content and (word.is_capitalized or word.key.size <= 4)
  first.is_capitalized
    or vocabulary.currency_signs.has(first.key)
    or (first.key[0].is_digit() and not may_be_short)
}

// A subdivision is written as a heading, but it's part of a section.
fn heads_section(label: Label) -> Bool {
  label.kind is :heading and label.form is not "subd" | "subdivision"
}

// Sets each word's `sentence`. Its `is_labelled` has to be set already.
pub fn number(edit words: [Word], labels: [Label]) {
  claim if wording.are_in_place(old words) { wording.are_in_place(words) }

  sections = Set.of(labels.filter(heads_section).map(it => it.position))
  for at in 1..words.size {
    step = if words[at].is_labelled and sections.has(at) {
      2
    } else {
      Int(is_break(words[..at], words[at..]))
    }

    words[at].sentence = words[at - 1].sentence + step
  }
}

// Whether a word and a later one are in one sentence, or in neighboring ones of the same section.
pub fn are_near(first: Word, last: Word) -> Bool { last.sentence - first.sentence <= 1 }

pub fn begins_section(words: [Word], at: Size) -> Bool { not are_near(words[at - 1], words[at]) }

// Whether a word is a period in the middle of its sentence, and not one that ends a caption.
fn is_mid_sentence(words: [Word], at: Size) -> Bool {
  require at < words.size
  claim result == bearing.is_mid_sentence(words, at)

  if words[at].kind is not :full_stop { return false }
  next = words[at + 1..].first_items(2).first_where(it => it.key != ")") else return false
  next.sentence == words[at].sentence and next.key is not "—" | "-"
}

// A period at the passage's edge most likely ends a sentence, even after "Inc", unless what's next
// couldn't begin one.
pub fn is_inner_period(words: [Word], at: Size, is_at_edge: Bool) -> Bool {
  if not is_mid_sentence(words, at) { return false }
  next = words[at + 1]
  not is_at_edge
    or next.key == ","
    or not (next.is_capitalized or next.is_mark() or next.is_quantity())
}

// Whether a word is a period that the sentence may go on after, as in "etc. may" or "St. Louis".
pub fn may_be_inner_period(words: [Word], at: Size) -> Bool {
  next = words.get(at + 1) else return false
  if words[at].kind is not :full_stop or next.is_labelled { return false }
  not next.is_capitalized or next.sentence == words[at].sentence
}

fn follows_abbreviation(words: [Word], period: Size) -> Bool {
  ends_in_initial_or_short_name(words[..period]) or words[..period].last()?.key == "etc"
}

pub fn is_plain_period(words: [Word], at: Size) -> Bool {
  words[at].kind is :full_stop and not follows_abbreviation(words, at)
}

// Whether a word's clause goes on after it. src/continuations looks past a semicolon or a colon.
pub fn clause_goes_on(words: [Word], at: Size, is_at_edge: Bool) -> Bool {
  [word, next, ..] = words[at..] else return false
  if next.sentence != word.sentence { return false }
  if word.key != "." {
    return not word.kind.ends_clause or (word.key == "—" and not next.is_labelled)
  }

  // After a caption's period and dash comes a capital or a label.
  if next.key == "—" and words.get(at + 2) is some(first) {
    return not first.is_capitalized and not first.is_labelled and not first.is_quantity()
  }

  if word.kind is :punctuation { return not is_at_edge }
  follows_abbreviation(words, at) and is_inner_period(words, at, is_at_edge)
}
