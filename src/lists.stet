// Works out from a bill's labels which list each word is in, and which clause opens that list. A
// list runs until a label of an outer one, or a heading. If in doubt, a word is in the list.
//
// Nothing here may look at where lines break, or rewrapping a passage could move it out of a list.
import ./closings { Item }
import ./joints
import ./labels { Label }
import ./numerals
import ./segments
import ./wording { Word }

type Alphabet =
  | headings
  | digits(points: Int)
  | letters
  | doubled
  | roman
  | roman_and_letter
  | bullets
  | dashes

// The items of one list have labels of one style. `form` is as in a Label.
data Style { form: Text, alphabet: Alphabet, is_upper_case: Bool = false }

// One way to read a label. "(i)" is both the ninth letter and the first numeral.
data Reading { style: Style, number: Int }

pub fn roman_value(name: Str) -> Int? {
  var total = 0, largest = 0
  for byte in reverse name.bytes {
    value = [1, 5, 10, 50][try "ivxl".bytes.find(byte)]
    total += if value < largest { -value } else { value }
    largest = max(largest, value)
  }

  total
}

fn readings_of(label: Label) -> List<Reading> {
  (form, name) = (label.form, label.name.lower_ascii())
  figure = Int(u32.of((name.cut_last('.').1 else name[..]).to_int() else 0) else 0)
  numbers: List<(Alphabet, Int?)> = if label.kind is :heading {
    [(:headings, roman_value(name) else figure)]
  } else if name is "•" | "-" {
    [(if name == "•" { :bullets } else { :dashes }, 0)]
  } else if not name[0].is_letter() {
    [(:digits(name.count(".")), figure)]
  } else if name.cut('.') is (first, some(second))
      and numerals.name_of(first, second) is some(both) {
    // "II.A." isn't a new list's first item, if it comes after "I.C.".
    [(:roman_and_letter, 26 * (both.numeral - 1) + both.letter)]
  } else {
    letter = if name.bytes.all(it => it == name[0]) { some(Int(name[0]) - 96) } else { none }
    [
      (:letters, letter.map(it => it + 26 * (name.size - 1))),
      (:doubled, if name.size == 2 { letter } else { none }),
      (:roman, roman_value(name)),
    ]
  }

  is_upper_case = label.kind is not :heading and label.name[0] is 'A'..='Z'
  numbers.filter_map(((alphabet, number)) => {
    Reading { style: Style { form, alphabet, is_upper_case }, number: try number }
  })
}

// Whether one label comes straight after another in a list, as "(c)" does after "(b)".
pub fn is_next(last: Label, label: Label) -> Bool {
  level = Level { readings: readings_of(last), opener: none }
  readings_of(label).any(it => level.goes_on_with(it))
}

// A list that's still open. `readings` are those of its latest label, and `opener` is as in a Word.
// `is_run_on` says whether its items so far are one sentence, once it has two.
data Level { readings: List<Reading>, opener: Size?, is_run_on: Bool? = none }

fn Level.has_style(self, reading: Reading) -> Bool {
  @readings.any(it => it.style == reading.style)
}

fn Level.goes_on_with(self, reading: Reading) -> Bool {
  @readings.any(it => it.style == reading.style and it.number + 1 == reading.number)
}

// Only this many of the innermost lists can be closed at once, so that reading a text is linear.
const max_closed = 50

// Returns how many levels there are up to the innermost that suits one of the readings.
fn depth_of(levels: [Level], readings: [Reading], suits: fn(Level, Reading) -> Bool) -> Size? {
  inner = levels.last_items(max_closed)
  at = try inner.find_last_where(level => readings.any(it => suits(level, it)))
  levels.size - inner.size + at + 1
}

// A label leaves `depth` lists open. It then goes on with the last of them, or starts one inside
// it.
data Step { depth: Size, starts_list: Bool = false }

// `item` is the words since the label before.
fn step_for(levels: [Level], readings: [Reading], item: [Word]) -> Step {
  is_first = readings.any(it => it.number == 1)
  is_announced = item.last().map(it => it.kind is :list_opener or it.key == "-") else true
  if not (is_first and is_announced)
      and depth_of(levels, readings, (level, it) => level.goes_on_with(it)) is some(depth) {
    return Step { depth }
  }

  same_style = depth_of(levels, readings, (level, it) => level.has_style(it))
  if is_announced {
    // A later sentence that opens a list of the same style ends the list before it.
    is_successor = same_style == levels.size and segments.first_sentence_size(item) < item.size
    return Step { depth: levels.size - Int(is_successor), starts_list: true }
  }

  is_heading = readings[0].style.alphabet is :headings
  if same_style is some(depth) and (is_heading or not is_first or depth == levels.size) {
    return Step { depth }
  }

  if not is_heading { return Step { depth: levels.size, starts_list: true } }
  heading = levels.find_last_where(it => it.readings[0].style.alphabet is :headings)
  Step { depth: heading.map(at => at + 1) else 0, starts_list: true }
}

// Whether these words end in a clause that opens the list after them.
fn opens_list(item: [Word], label: Label) -> Bool {
  last = item.last() else return false
  match last.kind {
    :list_opener => true
    _ if label.kind is :heading => false
    :semicolon => false
    :full_stop => {
      clause = item[segments.clause_at(item, item.size - 1).start..]
      clause.any(it => it.key is "following" | "follows" | "below")
    }
    else => true
  }
}

// Whether a label is in the middle of a phrase, where it may only be a cross-reference.
fn is_inline(item: [Word], next: Word) -> Bool {
  last = item.last() else return false
  if last.kind.ends_clause or next.is_capitalized { return false }
  next.key == "of" or not (last.key == "-" or joints.is_traded_in_renumbering(last.key))
}

// Unless it comes straight after a colon or a label, "(i)" is a numeral only if "(ii)" is next,
// and no open list is waiting for that.
fn settled_readings(label: Label, later: [Label], item: [Word], levels: [Level]) -> List<Reading> {
  all = readings_of(label)
  if label.kind is :heading or label.name is not "i" | "I" { return all }
  numeral = all.filter(it => it.style.alphabet is :roman)
  is_taken = depth_of(levels, numeral, (level, it) => level.readings.has(it)) is not none
  is_numeral = (label.position > 0 and item.last()?.kind is none | some(:list_opener))
    or (later.first()?.name == label.name.repeat(2) and not is_taken)

  all.filter(it => (it.style.alphabet is :roman) == is_numeral)
}

// Whether the next label comes in the same sentence as this item's, as after "; or".
fn runs_on(item: [Word]) -> Bool {
  last = item.last() else return false
  (last.kind is :semicolon or joints.is_comma_or_conjunction(last.key))
    and segments.first_sentence_size(item) == item.size
}

// Whether each word is where it was, and has one of these lists' openers or none.
spec fn are_marked(words: [Word], unmarked: [Word], levels: [Level]) -> Bool {
  words.size == unmarked.size and every at, word in words {
    word.position == unmarked[at].position
      and (word.opener is none or any level in levels { level.opener == word.opener })
  }
}

fn set_openers(edit words: [Word], levels: [Level]) {
  claim are_marked(words, old words, levels)

  for edit word in words { word.opener = levels.last()?.opener }
}

// Sets the openers of an item after which only `depth` lists stay open. A list that's written as
// one sentence ends with that sentence.
fn close_item(edit item: [Word], levels: [Level], depth: Size) {
  claim are_marked(item, old item, levels)

  var open = levels
  while open.size > depth and open[open.size - 1].is_run_on == true { open = open[..open.size - 1] }
  size = segments.first_sentence_size(item)
  set_openers(edit item[..size], levels)
  set_openers(edit item[size..], open)
}

// Sets each word's `list_start`, `opener` and `closes`. Its `is_labelled` and `sentence` have to be
// set already.
pub fn mark_items(edit words: [Word], labels: [Label]) {
  proved require wording.are_in_place(words)
  claim wording.are_in_place(words)

  var levels = List<Level>(), items = List<Item>(), start = 0
  for at, label in labels {
    invariant wording.are_in_place(words)
    invariant every level in levels {
      if level.opener is some(opener) { opener < start }
    }

    end = label.position
    if end == words.size { break }
    readings = settled_readings(label, labels[at + 1..], words[start..end], levels)
    Step { depth, starts_list } = step_for(levels, readings, words[start..end])
    if label.kind is not :heading and is_inline(words[start..end], words[end]) {
      is_first_bullet = label.name is "•" | "-" and labels.get(at + 1)?.name == label.name
      is_in_sequence = not starts_list or is_first_bullet or readings.any(it => it.number == 1)
      if depth < levels.size or not is_in_sequence or words[end].key == "of" { continue }
    }

    edit item = words[start..end]
    close_item(edit item, levels, depth)
    levels.truncate(depth)
    if not starts_list {
      edit level = levels[depth - 1]
      level.readings = readings.filter(it => level.has_style(it))
      level.is_run_on = level.is_run_on != false and runs_on(item)
    } else if opens_list(item, label) {
      clause = segments.clause_at(item, item.size - 1)
      set_openers(edit item[clause.start..], levels)
      levels.push(Level { readings, opener: end - 1 })
    } else {
      levels.push(Level { readings, opener: levels.last()?.opener })
    }

    is_first = starts_list or readings.all(it => it.number == 1)
    items.push(Item { position: end, depth: levels.size, is_first })
    start = end
  }

  close_item(edit words[start..], levels, 0)
  closings.mark(edit words, items)
  set_list_starts(edit words, items)
}

// A word that has two labels, as after "(b)(1)", goes by the outer one.
fn set_list_starts(edit words: [Word], items: [Item]) {
  proved require wording.are_in_place(words)
  claim wording.are_in_place(words)

  var starts = List<Size>()
  for Item { position, depth, is_first } in items {
    starts.truncate(depth - Int(is_first))
    starts.grow_to(depth, position)
    words[position].list_start = words[position].list_start else starts[depth - 1]
  }
}
