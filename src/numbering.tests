import random
import ./histories { changes_between }

fn texts(found: [Token]) -> Text { found.map(token => token.text).join(" ") }

pub fn reads_as(text: Str, wording: Str) {
  expect texts(without_numbering(tokens.scan(text)).wording) == texts(tokens.scan(wording))
}

test "a label at the start of a provision is left out" {
  before = each("", "It is due. ", "It is due; and ", "is amended to read: ")
  label = each("(a)", "(12)", "(iv)", "(AA)", "(b-1)", "(3A)", "(c)(2)(A)", "b)", "1.", "•")
  reads_as("{before}{label} the fee", "{before}the fee")
}

test "a provision may start at any number" {
  reads_as("It is due. {each("7.", "C.", "iv.", "2.3", "2.3.1.")} The fee", "It is due. The fee")
}

test "the items of a list lose their labels" {
  reads_as("shall: 1. file; 2. pay; and 3. wait", "shall: file; pay; and wait")
  reads_as("do: a) file; or, b) pay", "do: file; or, pay")
  reads_as("shall (1) file, (2) pay, or (3) wait", "shall file, pay, or wait")
  reads_as("(1) under subsection (b), and (2) days off", "under subsection (b), and days off")
  reads_as("Permit Fees (4) The fee", "Permit Fees The fee")
  reads_as("relating to fees Section 1. The fee", "relating to fees The fee")
}

test "an amount that looks like a label stays" {
  text = each(
    "within thirty (30) Business Days",
    "one (1) permit",
    "at least (3) Directors",
    "within (45) days",
    "a loss of (500) each",
    "Fee: (500).",
    "shall not exceed 25. The board",
    "Permits: 25. The board",
    "ages 0-1. The board",
    "Trucks ...... 25. The board",
    "Form No. 25. The board",
    "It is due. 2.5 Megawatts are",
    "It is due. 30 days later",
    "Limits: 2.1 MW; 2.2 MW",
    "Rates: 2.1 Percent; 2.2 cents; 2.3 mills",
    "Grade: B. The board",
    "shall (not) pay",
  )

  reads_as(text, text)
}

test "an item that is just an amount or a section stays" {
  reads_as("1. Permits: 2. The board", "Permits: 2. The board")
  reads_as("(1) 10; or (2) 25. The board", "10; or 25. The board")
  reads_as("Repealed: (1) Section 12. (2) Section 14. The", "Repealed: Section 12. Section 14. The")
}

const pieces: List<Text> = [
  "(", ")", ".", "-", ",", ";", "1", "2", "a", "SEC", "§", "and", "The", " ", " ", "section",
]

test "any run of label parts is read without a panic" (choices: List<u8>) {
  all = tokens.scan(choices.map(choice => pieces[Int(choice) % pieces.size]).join(""))
  expect without_numbering(all).wording.all(token => all.has(token))
}

test "an item may begin after two initials, or \"et seq.\"" {
  (ending, label) = (each("the U.S.", "5:00 p.m.", "5 et seq."), each("(b)", "(7)", "b)", "2."))
  reads_as("1. Dig in {ending} {label} sell", "Dig in {ending} sell")
}

// Names that could all be labels, in order.
const alphabets = ["1 2 3 4 5", "A B C D E", "a b c d e", "I II III IV V", "i ii iii iv v"]

pub fn drawn_names(edit rng: random.Rng) -> List<Text> {
  alphabets[rng.below(alphabets.size)].words().map(it => "{it}")
}

test "a list loses its labels, whatever joins its items and whatever they end in" (seed: u32) {
  var rng = random.new(seed), numbered = "Firms must:", plain = "Firms must:"
  (names, count) = (drawn_names(edit rng), 2 + rng.below(4))
  (form, mark) = (["(#)", "#.", "#)"][rng.below(3)], [",", ";"][rng.below(2)])
  endings = ["a fee", "$500", "as in paragraph (7)", "as in section 5(f)(2)", "as in clause (x)"]
  for at in 0..count {
    joint = if at + 1 == count { "." } else if at + 2 == count { "{mark} and" } else { mark }
    item = "pay {endings[rng.below(endings.size)]}{joint}"
    numbered += " {form.replace("#", names[at])} {item}"
    plain += " {item}"
  }

  reads_as(numbered, plain)
}

test "a label that was inserted between two others is left out" {
  label = "({each("a", "C", "iv")}{each("1", "12", ".5", "-1")})"
  before = each("", "It is due. ", "It is due; or ", "Firms must: ")
  reads_as("{before}{label} pay", "{before}pay")
}

// Breaks a line at some of the spaces.
pub fn rewrapped(text: Str, edit rng: random.Rng) -> Text {
  text.words().map(word => "{word}{if rng.chance(0.3) { "\n" } else { " " }}").join("")
}

test "renumbering isn't a change after a comma or a title, or for a label such as \"(a1)\"" {
  (was, now) = each(
    (
      "Firms must: (1) [pay as in paragraph (7), and (2) post a bond.]",
      "Firms must: (1) dig, (2) [pay as in paragraph (7), and (3) post a bond.]",
    ),
    (
      "[Firms must: (1) pay a fee, (2) post a bond, and (3) sign it.]",
      "[Firms must: 1. pay a fee, 2. post a bond, and 3. sign it.]",
    ),
    ("(a) [Firms pay fees. (a1) Farms post bonds.]", "(a) [Firms pay fees. (b) Farms post bonds.]"),
    ("(a) [Firms pay fees. (a.5) Farms dig.]", "(a) [Firms pay fees. (b) Farms dig.]"),
    ("[Short title (a) This is the Fee Act.]", "[Short title (1) This is the Fee Act.]"),
  )

  expect changes_between(was, now).is_empty()
}
