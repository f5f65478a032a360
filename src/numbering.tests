import random
import ./drafts { pick }
import ./histories { History, trial }
import ./vocabulary

fn texts(found: [Token]) -> Text { found.map(token => token.text).join(" ") }

fn reads_as(text: Str, wording: Str) {
  expect texts(without_numbering(tokens.scan(text)).wording) == texts(tokens.scan(wording))
}

test "a label at the start of a provision is left out" {
  before = each("", "It is due. ", "It is due; and ", "is amended to read: ")
  label = each("(a)", "(12)", "(iv)", "(AA)", "(b-1)", "(3A)", "(c)(2)(A)", "b)", "1.", "•")
  reads_as("{before}{label} the fee", "{before}the fee")
}

test "a heading's number is left out" {
  before = each("", "It is due. ", "is amended to read: ", "A BILL ", "HB 12 ")
  heading = each("SEC. 4.", "Section 12A.", "§ 3-101.", "TITLE II—", "Sec. 2.01. (a)", "Section 7")
  reads_as("{before}{heading} The fee", "{before}The fee")
}

test "a provision may start at any number" {
  reads_as("It is due. {each("7.", "C.", "iv.", "2.3", "2.3.1.")} The fee", "It is due. The fee")
}

test "the items of a list lose their labels" {
  reads_as("shall: 1. file; 2. pay; and 3. wait", "shall: file; pay; and wait")
  reads_as("do: a) file; or, b) pay", "do: file; or, pay")
  reads_as("shall (1) file, (2) pay, or (3) wait", "shall file, pay, or wait")
  reads_as("(1) under subsection (b), and (2) days off", "under subsection (b), and days off")
  reads_as("Permit Fees (4) The fee", "Permit Fees The fee")
  reads_as("relating to fees Section 1. The fee", "relating to fees The fee")
}

test "an amount that looks like a label stays" {
  text = each(
    "within thirty (30) Business Days",
    "one (1) permit",
    "at least (3) Directors",
    "within (45) days",
    "a loss of (500) each",
    "Fee: (500).",
    "shall not exceed 25. The board",
    "Permits: 25. The board",
    "ages 0-1. The board",
    "Trucks ...... 25. The board",
    "Form No. 25. The board",
    "It is due. 2.5 Megawatts are",
    "It is due. 30 days later",
    "Limits: 2.1 MW; 2.2 MW",
    "Rates: 2.1 Percent; 2.2 cents; 2.3 mills",
    "Grade: B. The board",
    "shall (not) pay",
  )

  reads_as(text, text)
}

test "an item that is just an amount or a section stays" {
  reads_as("1. Permits: 2. The board", "Permits: 2. The board")
  reads_as("(1) 10; or (2) 25. The board", "10; or 25. The board")
  reads_as("Repealed: (1) Section 12. (2) Section 14. The", "Repealed: Section 12. Section 14. The")
}

test "a cross-reference stays" {
  text = each(
    "under subsection (b) The",
    "section 501(c)(3) of",
    "section 5 (a) of",
    "paragraphs (1), (2), and (3) of",
    "clauses (i) through (iv) of",
    "under subd. (b) or para. (2) hereof",
    "described in (b) of this subsection",
    "under (1) or (2) of this section",
    "Section 4 of the Act is repealed.",
    "as in Section 4. The",
    "Penal Code Section 4. The",
    "42 U.S.C. § 1983. The",
    "Part B Premiums are",
  )

  reads_as(text, text)
}

const pieces: List<Text> = [
  "(", ")", ".", "-", ",", ";", "1", "2", "a", "SEC", "§", "and", "The", " ", " ", "section",
]

test "any run of label parts is read without a panic" (choices: List<u8>) {
  all = tokens.scan(choices.map(choice => pieces[Int(choice) % pieces.size]).join(""))
  expect without_numbering(all).wording.all(token => all.has(token))
}

test "initials stay whole, whatever their letters and wherever they stand" (seed: u32) {
  var rng = random.new(seed)
  var initials: Text = ["", "", "Ph.", "LL."][rng.below(4)]
  first = if rng.below(2) == 0 { u8('a') } else { u8('A') }
  for _ in 0..2 - Int(initials != "") + rng.below(3) {
    initials += "{Char(first + u8(rng.below(26)))}."
  }

  before = ["", "It is due. ", "It is due in ", "namely: ", "It is (", "a fee; and "][rng.below(6)]
  text = "{before}{initials}{[" law", " The fee", ", or", " 113. The fee", ""][rng.below(5)]}"
  reads_as(text, text)
}

test "an item may begin after two initials, or \"et seq.\"" {
  (ending, label) = (each("the U.S.", "5:00 p.m.", "5 et seq."), each("(b)", "(7)", "b)", "2."))
  reads_as("1. Dig in {ending} {label} sell", "Dig in {ending} sell")
}

test "the next section's heading is left out, whatever the last one ends in" (seed: u32) {
  var rng = random.new(seed), numbered = "", plain = ""
  endings = vocabulary.abbreviations.keys() + ["U.S", "p.m", "C.R.S", "Ph.D", "Inc", "fee"]
  (heading, first) = (["SEC.", "Sec.", "SECTION", "Section", "§"][rng.below(5)], rng.below(500))
  for number in first..first + 4 {
    section = "Pay as in {endings[rng.below(endings.size)]}. "
    numbered += "{heading} {number}. {["", "(a) ", "Subd. 1. "][rng.below(3)]}{section}"
    plain += section
  }

  reads_as(numbered, plain)
}

test "after an abbreviation, another section is a cross-reference, unless that's \"et seq.\"" {
  cited = each("9 U.S.C. § 2.", "Minn. Stat. Sec. 2.", "42 U.S.C. SEC. 1983.", "G.S. § 2.")
  reads_as("SEC. 1. See {cited} The fee", "See {cited} The fee")
  reads_as("See 5 et seq. {each("SEC. 7.", "TITLE II—")} The fee", "See 5 et seq. The fee")
}

test "the last part of a citation or a ratio stays, even at the end of a sentence" {
  text = "It is {each("Minn. Stat. 16B.97", "3:1", "Table A.5", "Annex IV.2")}. The fee"
  reads_as(text, text)
  reads_as("It is $500. (a)1. The fee", "It is $500. The fee")
  reads_as("It is due. A.5. The fee", "It is due. A. The fee")
  reads_as("1. See Table A.5. 2. The fee", "See Table A.5. The fee")
}

test "a figure after an abbreviation stays, unless it's the next label" {
  text = "It is {each("Apr. 15", "Mar. 1", "para. 4", "Hwy. 61", "Pub. L. 117")}. The fee"
  reads_as(text, text)
  reads_as("6. Pay Acme Inc. 7. The fee", "Pay Acme Inc. The fee")
}

test "the next heading is found after an abbreviation, even if its number has parts" {
  (first, next) = each(("Sec. 2.09.", "Sec. 2.10."), ("§ 3-7.", "§ 3-8."), ("Sec. 4A.", "Sec. 5."))
  reads_as("{first} Dig in the U.S. {next} The fee", "Dig in the U.S. The fee")
}

test "a name at the end of a provision isn't a heading, unless it's the next one" {
  name = each("Medicare Part B", "40 CFR Part 60", "42 USC § 1983", "Chapter 5 Section 4")
  text = "It shall, {each("in the U.S.", "in St. Paul", "by Table A.5")}, follow {name}. The fee"
  reads_as(text, text)
  reads_as("It shall pay. TITLE II—Fees Sec. 201. The fee", "It shall pay. Fees The fee")
  reads_as(
    "Sec. 6. It shall pay Acme {each("Sec. 7.", "SEC. 9.")} The fee",
    "It shall pay Acme The fee",
  )
}

// Names that could all be labels, in order.
const alphabets = ["1 2 3 4 5", "A B C D E", "a b c d e", "I II III IV V", "i ii iii iv v"]

fn drawn_names(edit rng: random.Rng) -> List<Text> {
  alphabets[rng.below(alphabets.size)].words().map(it => "{it}")
}

test "a series of names stays whole, in any item of a list" (seed: u32) {
  var rng = random.new(seed)
  (names, first) = (drawn_names(edit rng), rng.below(3))
  last = first + 1 + rng.below(2)
  series = "{names[first..last].join(", ")}, {each("and", "or")} {names[last]}"
  text = each("It is class {series}. The fee", "A permit (class {series}) is due")
  reads_as("{["", "1. ", "2. ", "(a) ", "B. "][rng.below(5)]}{text}", text)
}

// A provision's address from one level down to another, such as "(b)(2)(A)".
fn drawn_address(edit rng: random.Rng, from: Int, to: Int, gap: Str) -> Text {
  var address = List<Text>()
  for level in ["abcd", "1234", "ABCD"][from..to + 1] {
    address.push("({Char(level[rng.below(4)])})")
  }

  address.join(gap)
}

test "a cross-reference stays whole, whatever it's made of" (seed: u32) {
  var rng = random.new(seed), depth = rng.below(3)
  parts = ["subsection ", "section 5", "§ 5 ", "s. 20.435 ", "sub. ", "pars. ", "9 U.S.C. 12a "]
  (gap, count) = (["", " "][rng.below(2)], rng.below(4))
  var cited = "{parts[rng.below(parts.size)]}{drawn_address(edit rng, 0, depth, gap)}"
  for at in 1..=count {
    joint = if at < count { ", " } else { [" or ", " and/or ", " through "][rng.below(3)] }
    from = rng.below(depth + 1)
    depth = from + rng.below(3 - from)
    cited += "{joint}{drawn_address(edit rng, from, depth, gap)}"
  }

  text = "Firms that {cited} {each("covers", "of this act covers")} must pay"
  reads_as("{["", "(a) ", "(1) ", "(b)(2) "][rng.below(4)]}{text}", text)
}

test "a list loses its labels, whatever joins its items and whatever they end in" (seed: u32) {
  var rng = random.new(seed), numbered = "Firms must:", plain = "Firms must:"
  (names, count) = (drawn_names(edit rng), 2 + rng.below(4))
  (form, mark) = (["(#)", "#.", "#)"][rng.below(3)], [",", ";"][rng.below(2)])
  endings = ["a fee", "$500", "as in paragraph (7)", "as in section 5(f)(2)", "as in clause (x)"]
  for at in 0..count {
    joint = if at + 1 == count { "." } else if at + 2 == count { "{mark} and" } else { mark }
    item = "pay {endings[rng.below(endings.size)]}{joint}"
    numbered += " {form.replace("#", names[at])} {item}"
    plain += " {item}"
  }

  reads_as(numbered, plain)
}

test "a label that was inserted between two others is left out" {
  label = "({each("a", "C", "iv")}{each("1", "12", ".5", "-1")})"
  before = each("", "It is due. ", "It is due; or ", "Firms must: ")
  reads_as("{before}{label} pay", "{before}pay")
}

test "a citation stays in a provision or in its items, whatever the capitals" (seed: u32) {
  var rng = random.new(seed)
  part = ["Medicare Part", "40 CFR Part", "Federal Schedule", "State Rule", "Chapter 9 Section"]
  name = "{part[rng.below(part.size)]} {["B", "IV", "60", "12-A"][rng.below(4)]}"
  cited = "follow {name}{[".", " of the Act.", " Standards."][rng.below(3)]}"
  text = each(
    "SEC. 1. Firms must {cited} SEC. 2. The fee",
    "SEC. 1. Firms must: (1) dig. (2) {cited} SEC. 2. The fee",
    "SEC. 1. Firms must do the following. (1) dig: (A) {cited} SEC. 2. The fee",
  )

  var plain = copy text
  for label in ["SEC. 1. ", "SEC. 2. ", "(1) ", "(2) ", "(A) "] { plain = plain.replace(label, "") }
  reads_as(text, plain)
  reads_as(text.upper_ascii(), plain.upper_ascii())
}

test "an item that ends in a figure doesn't make a series with the next label" {
  reads_as("Firms must: 1. pay $500, and 2. dig.", "Firms must: pay $500, and dig.")
}

test "a bracketed amount stays among capitals" {
  text = each("WITHIN (45) DAYS", "FOR (1) YEAR", "AT LEAST (3) DIRECTORS")
  reads_as(text, text)
}

// Breaks a line at some of the spaces.
fn rewrapped(text: Str, edit rng: random.Rng) -> Text {
  text.words().map(word => "{word}{if rng.chance(0.3) { "\n" } else { " " }}").join("")
}

test "a dash before a word is a label wherever a bullet would begin an item" (seed: u32) {
  var rng = random.new(seed)
  openings = ["", "Firms must:", "Firms must—", "Firms must -", "Do the following.", "SEC. 2. (a)"]
  mark = [".", ";", ","][rng.below(3)]
  var text: Text = if mark == ";" and rng.chance(0.3) {
    "Firms must"
  } else {
    openings[rng.below(6)]
  }

  count = 2 + rng.below(4)
  for at in 0..count {
    verb = if mark == "." { ["Pay", "“Pay”"][rng.below(2)] } else { "pay" }
    ending = ["a fee", "$500", "in the U.S.", "Acme Inc.", "as in paragraph (7)"][rng.below(5)]
    joint = if at + 2 == count and mark != "." { "{mark} or" } else { mark }
    text += " • {verb} {ending}{joint}".replace("..", ".")
  }

  dashed = text.replace("•", each("-", "–"))
  reads_as(rewrapped(dashed, edit rng), text.replace("•", "").replace("SEC. 2. (a)", ""))
}

test "a minus sign or a dash inside a clause stays, in a list or out of one" (seed: u32) {
  var rng = random.new(seed)
  text = each(
    "Pay this: -$500 a year.",
    "Pay this: - $500 a year.",
    "Pay it. - 5 percent is due.",
    "Pay a fee - if any - to Minneapolis - St. Paul.",
    "Pay from 9 a.m. - noon.",
    "Pay Acme Inc. - a hauler - for cans, etc. - if asked.",
    "Pay for U.S.- Canada trade.",
    "Pay for low- and middle- income homes.",
    "Pay it. Fees, - if any - are due.",
  )

  reads_as(rewrapped(text, edit rng), text)
  reads_as(rewrapped("Do so: - Dig. - {text} - Sell.", edit rng), "Do so: Dig. {text} Sell.")
}

const romans = "I II III IV V VI VII VIII IX X XI XII XIII XIV".words().list()

// None of these is a label, whichever labels are around it.
const with_initials = [
  "Pay a fee.",
  "Pay in the U.S.",
  "Show an I.D. card, or a C.I.A. badge.",
  "Show a passport, I.D. card or V.A. card.",
  "Pay as in Part I.B. The fee is in Table II.A. The clerk must meet Standard I.A. Fees double.",
  "Pay as in I.A., I.B., and I.C. The fee is due.",
  "Pay. N.Y. firms pay. B.A. holders pay. B.B. guns are taxed. I.V. bags are free.",
]

test "a numeral and a letter are a label at an item's start, in sequence with another" (seed: u32) {
  var rng = random.new(seed), numeral = rng.below(2) * rng.below(9), letter = rng.below(4)
  openings = ["", "Do so: ", "Fees are due. ", if letter == 0 { "Permit fees " } else { "" }]
  var plain: Text = openings[rng.below(4)]
  var numbered = copy plain
  for _ in 0..2 + rng.below(4) {
    item =
      "{"Dig wells. ".repeat(rng.below(2) * 200)}{with_initials[rng.below(with_initials.size)]} "
    numbered += "{romans[numeral]}.{Char(u8('A') + u8(letter))}. {item}"
    plain += item
    (numeral, letter) = if rng.chance(0.3) { (numeral + 1, 0) } else { (numeral, letter + 1) }
  }

  reads_as(rewrapped(numbered, edit rng), plain)
}

test "so they are in a list that's one sentence" {
  mark = each(";", ",")
  reads_as(
    "Firms must: I.A. pay{mark} I.B. dig{mark} or I.C. sell.",
    "Firms must: pay{mark} dig{mark} or sell.",
  )
}

test "a numeral and a letter that are in no sequence stay" {
  text = each("I.A. The fee", "I.A. The fee. I.D. cards are free.", "I.V. bags. V.A. clinics pay.")
  reads_as(text, text)
}

test "a bracketed number after a row of dots is an amount" {
  funds = "[Changes, in thousands of dollars:\nGeneral Fund ..... (250)\nHighway Fund ..... (125)\n"
    + "School Fund ..... 400.]"
  raised = funds.replace("250", "950")
  expect trial(funds, ["B {raised}", "A {raised}"]) == ["copied 250>950", "altered 250>950"]
  expect trial(funds, ["A {funds.replace("\n", " ")}"]) == ["kept"]
}

test "so is one in mid-sentence that neither starts nor continues a list" {
  notice = "[Each hauler shall give the Department (10) Business Days of notice before a sale.]"
  expect trial(notice, ["A {notice.replace("10", "30")}"]) == ["altered 10>30"]
}

// Each # is an amount, whatever its number, and whichever labels are around it. The others are
// where the next item could begin, so they're amounts for being out of sequence.
const with_bracketed_amounts = [
  "General Fund ..... (#)",
  "Misc. ..... (#) (125)",
  "General Fund . . . . (#) All Other Funds . . . . (#).",
  "General Fund (250) All Other Funds (125).",
  "General Fund: (250) Highway Fund: (125).",
  "Each hauler shall give the Department (#) Business Days of notice.",
  "Each hauler shall give the clerk (#) copies of it.",
  "Each hauler shall give the Department (#) Copies that are signed.",
  "A hauler who gives the Department (30) Certified Copies shall be exempt.",
  "Each hauler shall file a report, and (30) Calendar Days later pay a fee.",
  "Notice Period (#) Working Days.",
]

test "a bill's wording has each of its bracketed amounts, and none of its labels" (seed: u32) {
  var rng = random.new(seed), numbered = "SEC. 1. These apply:", plain = "These apply:"
  (form, first) =
    (pick(edit rng, ["(#)", "(#)", "(@)", "@.", "•"]), 1 + rng.below(2) * rng.below(9))
  for number in first..first + 1 + rng.below(5) {
    amount = [1, number, number + 1, 30, 250][rng.below(5)]
    item = pick(edit rng, with_bracketed_amounts).replace("#", "{amount}")
    label = form.replace("#", "{number}").replace("@", "{Char(u8('a') + u8(number - 1))}")
    numbered += " {label} {item}"
    plain += " {item}"
  }

  reads_as(rewrapped("{numbered} SEC. 2. Dogs sit.", edit rng), "{plain} Dogs sit.")
}

test "a bracketed number is still a label in a list, after a title, or after items left out" {
  text = each(
    "The fee is the sum of (1) the base plus (2) the levy.",
    "Firms must (1) pay a fee; but (2) not dig.",
    "Firms must (1) Dig. {"Dogs bark. ".repeat(300)}(2) Sell.",
    "Fees: (1) Trucks $5 (3) Business licenses $6 (4) Vans $7",
    "Rules: (1) Each hauler shall pay a fee (2) Dogs sit",
    "Rules: (1) each hauler shall pay a fee (2) each dog shall sit",
    "Permit fees (1) Definitions. A hauler is a firm.",
    "Permit Fees (4) Haulers shall pay.",
    "Firms must pay (see below.) (4) Brokers file reports.",
    "(1) Firms must pay. * * * (4) Brokers file reports.",
    "(1) Firms must pay. . . . . (4) Brokers file reports.",
  )

  var plain: Text = text
  for number in 1..=4 { plain = plain.replace("({number}) ", "") }
  reads_as(text, plain)
}

test "after items left out, it's wording if a small letter follows it" {
  (verb, expected) = each(("Pay", "kept"), ("pay", "altered 5>6"))
  text = "[Each hauler shall: (1) file a yearly report; ..... (5) {verb} a permit fee of $500.]"
  expect History(text, ["A {text.replace("(5)", "(6)")}"]).reports() == [expected]
}

test "a long or hyphenated number between two sentences is numbering, unless it could be a year" {
  text = "[Each hauler shall pay a permit fee of $500 for each truck.\n# The department shall "
    + "publish a yearly report.]"
  (was, now, told) = each(
    ("42041.", "42051.", "kept"),
    ("3-a.", "4-a.", "kept"),
    ("2027.", "2028.", "altered 2027>2028"),
    ("(1.5)", "(2.5)", "altered 1.5>2.5"),
  )

  expect trial(text.replace("#", was), ["A {text.replace("#", now)}"]) == [told]
}

test "a section's number of any size is left out between sentences, and nowhere else" (seed: u32) {
  var rng = random.new(seed)
  number = 1 + rng.below([9, 999, 3_000, 999_999][rng.below(4)])
  name = "{number}{pick(edit rng, ["", "", "a", "-a", "-B", "-\nc"])}"
  first = pick(edit rng, ["It is due.", "It is $500.", "Pay the Department.", "(a) It is due."])
  next = pick(edit rng, ["The fee", "Haulers pay", "$500 is due", "(b) The fee"])
  label = if name.to_int() is some(1900..=2200) { "{name}." } else { "" }
  reads_as("{first} {name}. {next}", "{first} {label} {next}".replace("(a)", "").replace("(b)", ""))

  lead = each("It is", "It is:", "It is in zones 1000;", "See Pub. L.", "Send it to Troy, N.Y.")
  if number > 999 { reads_as("{lead} {name}. The fee", "{lead} {name}. The fee") }
}

test "a line may break between a figure and its letter" {
  text = "File Form 10-\nK. The fee"
  reads_as(text, text)
}
