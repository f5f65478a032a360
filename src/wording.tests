import random
import ./drafts { Draft, margin_styles, page_turns }
import ./marked { marked }

fn keys(text: Str, has_line_numbers: Bool = false) -> Text {
  words_of(text, has_line_numbers).map(word => word.key).join(" ")
}

expect keys("SEC. 2. FEES.\n“(a) The Fee is $1,000; and") == "fees . the fee is $ 1,000 . and"

expect keys("(a) Dig in the U.S.; (b) Sell.") == keys("(a) Dig in the U.S. (b) Sell.")

expect keys("5 mW") != keys("5 MW")

expect keys("HB 12 Section 1. The fee") == "hb 12 the fee"

expect keys("a ﬁne cafe\u{301}") == keys("A FINE CAFÉ")

test "each word has a kind" {
  kinds = words_of("No fee, under Form No. 5, of twenty-five days: x; y.", false).map(it => it.kind)
  expect kinds.map(kind => kind.name).join(" ")
    == "negation content punctuation common content common punctuation amount punctuation common "
      + "amount unit list_opener content semicolon content full_stop"
}

test "bytes lead to the words that they touch, and back" {
  words = words_of("(a) pay the fee now", false)
  at = positions_in(words, Span { start: 9, end: 13 })
  expect at == Span { start: 1, end: 3 }
  expect bytes_of(words[at.start..at.end]) == Span { start: 8, end: 15 }
}

// These are the pieces most likely to be mistaken for numbering, or for a line number.
const pieces = """
  the Agency shall not appropriated low-income 1 2 3 30 1. 2. 25. (1) (2) (30) (a) (b) a) $500 days
  thirty fee. fee; fee: and or subsection Section SEC. § U.S.C. may— 10-year “quoted”
  """.words()
  .list()

type Gap = space | spaces | line | paragraph | hyphenated

fn wrapped(words: [(u8, Gap)]) -> Text {
  var text = ""
  for (choice, gap) in words {
    piece = pieces[Int(choice) % pieces.size]
    text += match gap {
      :space => "{piece} "
      :spaces => "{piece} \t\u{a0}"
      :line => "{piece}\r\n   "
      :paragraph => "{piece}\n\n"
      :hyphenated => "{piece.replace("-", "-\n").replace("appro", "appro-\n")} "
    }
  }

  text
}

fn on_one_line(words: [(u8, Gap)]) -> Text { wrapped(words.map(((choice, _)) => (choice, :space))) }

test "rewrapping never changes the wording" (words: List<(u8, Gap)>) {
  expect keys(wrapped(words)) == keys(on_one_line(words))
}

test "line numbers never change the wording" (words: List<(u8, Gap)>) {
  var numbered = ""
  for at, line in wrapped(words).lines() { numbered += "{at % 25 + 1}  {line}\n" }
  expect keys(numbered, has_line_numbers: true) == keys(on_one_line(words))
}

const provisions: List<Text> = [
  "The fee is $500.",
  "A permit lasts for thirty (30) days.",
  "No person may sell water under subsection (b).",
  "The limit is 25.",
  "Days of grace are allowed.",
]

type Numbering = letter | number | roman | dotted | section | nested

test "renumbering never changes the wording" (items: List<(u8, Numbering, u8)>) {
  var plain = "", numbered = ""
  for (choice, style, n) in items {
    letter = Char(u8('a') + n % 26)
    label = match style {
      :letter => "({letter})"
      :number => "({n})"
      :roman => "({["i", "iv", "xix"][n % 3]})"
      :dotted => "{n}."
      :section => "SEC. {n}."
      :nested => "Section {n}. ({letter})({n})"
    }

    provision = provisions[Int(choice) % provisions.size]
    plain += "{provision} "
    numbered += "{label} {provision}\n"
  }

  expect keys(numbered) == keys(plain)
}

const rows = [
  "Broker permit ..... 120",
  "Clean Water Act permit 120",
  "House Trailer 75",
  "HB 12 grants $900",
  "500 tons",
  "90 days\n91 days",
  "2027 500\n2028 600\n2029 700",
  "70.5 percent\n70.6 percent",
]

test "a printed bill has the wording of its lines and its tables, and no more" (seed: u32) {
  var rng = random.new(seed), printed = "", plain = ""
  margin = margin_styles[rng.below(margin_styles.size)]
  turn = page_turns[rng.below(page_turns.size)]
  (pages, lines) = (1 + rng.below(4), 6 + rng.below(20))
  for page in 1..=pages {
    table_at = rng.below(lines + 1)
    for line in 0..=lines {
      if line > 0 {
        words = List.filled_by(rng.below(4), _ => pieces[rng.below(pieces.size)]).join(" ")
        printed += "{margin.replace("@", "{page}").replace("#", "{line}")} {words}\n"
        plain += "{words} "
      }

      if line == table_at {
        row = rows[rng.below(rows.size)]
        printed += "{row}\n"
        plain += "{row} "
      }
    }

    if page < pages { printed += turn.replace("@", "{page}") }
  }

  expect margins.has_line_numbers(tokens.scan(printed))
  expect keys(printed, has_line_numbers: true) == keys(plain)
}

fn letters_and_digits(text: Str) -> Text {
  text.bytes.filter(it => it.is_letter() or it.is_digit()).utf8_lossy().lower_ascii()
}

test "a drawn bill's wording has all of its provisions' letters and digits, and no others" (
  seed: u32,
) {
  var rng = random.new(seed)
  draft = Draft.drawn(edit rng)
  text = marked(draft.printed(edit rng)).text
  wording = keys(text, margins.has_line_numbers(tokens.scan(text)))
  expect letters_and_digits(wording) == letters_and_digits(draft.plain())
}

// No label, margin or page number is written like one of these.
const unmistakable = [
  "not", "never", "(not)", "no", "$7", "7%", "$1,000", "2.5%", "fifty", "Unless",
]

test "a negation or a sum reaches the wording, whatever is around it" (
  before: List<(u8, Gap)>,
  after: List<(u8, Gap)>,
  has_line_numbers: Bool,
) {
  (left, word) = (wrapped(before), each(unmistakable))
  words = words_of("{left}{word} {wrapped(after)}", has_line_numbers)
  at = positions_in(words, Span { start: left.size, end: left.size + word.size })
  expect words[at.start..at.end].map(it => it.key).join("") == word.lower_ascii()
}

test "a unit's prefix is wording, whatever the unit" {
  unit = each("g", "m", "l", "L", "W", "Wh", "J", "V", "Hz", "Pa", "b", "B", "bps")
  expect keys("5 m{unit}") != keys("5 M{unit}")
}

test "a drawn bill has the same wording if a line breaks after each hyphen and dot" (seed: u32) {
  var rng = random.new(seed), printed = ""
  numbered = marked(Draft.drawn(edit rng).numbered(edit rng)).text
  text = numbered.replace(" of $", " . . . . $").replace(".\n", each(".\n", ".\n. . . .\n"))
  broken = text.replace("-", "-\n").replace(" . ", " .\n")
  for at, line in broken.lines() { printed += "{at + 1} {line}\n" }
  expect keys(broken) == keys(text)
  expect keys(printed, has_line_numbers: true) == keys(text)
}

test "a drawn bill has the same wording in capitals" (seed: u32) {
  var rng = random.new(seed)
  draft = Draft.drawn(edit rng)
  text = marked(draft.numbered(edit rng)).text.upper_ascii()
  expect letters_and_digits(keys(text)) == letters_and_digits(draft.plain())
}

const label_parts = """
  The fee shall not 5 $7 . ; : , and or ( ) - — • (a) (b) (i) (ii) (I) (II) (1) (2) I. II. i. 2.1
  I.A. I.B. II.A. U.S. SEC. ARTICLE_I. ARTICLE_II. Title_I—
  """.words()
  .list()

test "any run of labels, headings and marks is read, and keeps its other words" (
  choices: List<u8>,
) {
  text = choices.map(it => label_parts[Int(it) % label_parts.size]).join(" ").replace("_", " ")
  expect keys(text).count("fee") == text.count("fee")
}
