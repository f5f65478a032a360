// Draws bills that read like real ones, and prints each in many ways. A draft knows its own words,
// so a test needn't ask the code what's wording and what's numbering.
import random { Rng }
import ./span { Span }

pub fn pick(edit rng: Rng, choices: [Str]) -> Text { choices[rng.below(choices.size)] }

const subjects = [
  "each hauler",
  "a broker",
  "the commissioner",
  "a low-income household",
  "the county board",
  "a public utility",
  "the owner of a depot",
  "an inspector",
  "a school district",
  "any dealer",
]

const duties = [
  "pay a permit fee",
  "file a yearly report",
  "keep a record of every load",
  "post a bond",
  "carry liability insurance",
  "publish a notice",
  "hold a public hearing",
  "inspect each truck",
  "return the appropriated money",
  "train its drivers",
  "seal all containers",
  "test the water",
]

// Each has something that looks like a label, a heading or a line number, and isn't.
const asides = [
  "within thirty (30) days",
  "within (45) days",
  "for one (1) year",
  "for 2 years",
  "of $500",
  "of $1,000.50",
  "at 2.5 percent",
  "at 1.1 cents",
  "for ages 0-1",
  "of at most 25",
  "of at most 2",
  "for a 10-year term",
  "by January 1, 2028",
  "by 5:00 p.m.",
  "at 5 mW",
  "on line 3",
  "on Form No. 5",
  "on page 2",
  "under subsection (b)",
  "under paragraphs (1) and (2)",
  "under section 501(c)(3) of the Code",
  "under Section 4 of the Act",
  "under 42 U.S.C. § 1983",
  "under Minn. Stat. 16B.97",
  "under 5 U.S.C. 551 et seq.",
  "under Part B",
  "under Article IV",
  "under H.B. No. 12",
  "with a B.A. degree",
  "with a Ph.D.",
  "in Albany, N.Y.",
  "in the U.S.",
  "in St. Paul",
  "to Acme Inc.",
  "for class A",
  "for vitamin C",
  "(see Table 2)",
  "(if any)",
  "by Apr. 15",
  "by Mar. 1",
  "on Hwy. 61",
  "under Pub. L. 117",
  "in Table A.5",
  "at a ratio of 3:1",
  "for Medicare Part B",
  "under 40 CFR Part 60",
  "as in (b) of this subsection",
  "for 5-7 days",
]

// `mark` closes it. A provision that's followed by a deeper one opens a list, and the sections have
// a depth of 0.
pub data Provision { depth: Int, words: Text, mark: Text }

// `followed` is the provisions that a member has highlighted.
pub data Draft { provisions: List<Provision>, followed: Span }

fn drawn_clause(edit rng: Rng) -> Text {
  var words = "{pick(edit rng, subjects)} {pick(edit rng, ["shall", "may", "must", "may not"])}"
  words += " {pick(edit rng, duties)}"
  for _ in 0..rng.below(3) { words += " {pick(edit rng, asides)}" }
  words
}

pub fn Draft.drawn(edit rng: Rng) -> Draft {
  var depths: List<Int> = [0]
  for at in 0..5 + rng.below(20) {
    is_first_item = at > 0 and depths[at] > depths[at - 1]
    depths.push(match rng.below(4) {
      0 => min(depths[at] + 1, 3)
      1 if not is_first_item => rng.below(depths[at] + 1)
      else => depths[at]
    })
  }

  // No provision stands inside another, even but for a "not", so a copy has one right place.
  var clauses = List<Text>()
  while clauses.size < depths.size {
    clause = drawn_clause(edit rng)
    is_alike = clauses.any(it => {
      (a, b) = (it.replace(" not", ""), clause.replace(" not", ""))
      a.starts_with(b) or b.starts_with(a)
    })

    if not is_alike { clauses.push(clause) }
  }

  provisions = List.filled_by(depths.size, at => {
    next = depths.get(at + 1) else 0
    mark = if next > depths[at] {
      pick(edit rng, [":", "—"])
    } else if next == depths[at] and next > 0 {
      pick(edit rng, [".", ".", "; and", "; or"])
    } else {
      "."
    }

    Provision { depth: depths[at], words: clauses[at], mark }
  })

  start = rng.below(provisions.size)
  Draft {
    followed: Span { start, end: min(start + 1 + rng.below(3), provisions.size) },
    provisions,
  }
}

// All that the draft says, with no numbering.
pub fn Draft.plain(self) -> Text { @provisions.map(it => "{it.words}{it.mark}").join(" ") }

const headings = ["SEC. #.", "Sec. #.", "Section #.", "SECTION #.", "§ #.", "Sec. 2.#.", "§ 3-#."]
const romans = "i ii iii iv v vi vii viii ix x".words().list()

type Labels = lower_case | upper_case | digits | roman | dotted | half_bracket | dash

fn Labels.of(self, index: Int) -> Text {
  letter = "{Char(u8('a') + u8(index))}"
  match self {
    :lower_case => "({letter})"
    :upper_case => "({letter.upper_ascii()})"
    :digits => "({index + 1})"
    :roman => "({"x".repeat(index / 10)}{romans[index % 10]})"
    :dotted => "{index + 1}."
    :half_bracket => "{letter})"
    :dash => "-"
  }
}

// A line for each provision, with labels of its own and the followed ones in square brackets. An
// item's period may become a semicolon, and its first word may have a capital.
pub fn Draft.numbered(self, edit rng: Rng) -> Text {
  var styles = copy Labels.all, counts = [rng.below(3) * rng.below(200), 0, 0, 0, 0], text = ""
  rng.shuffle(edit styles)
  (heading, has_capitals) = (pick(edit rng, headings), rng.chance(0.5))
  for at, Provision { depth, words, mark } in @provisions {
    text += if depth == 0 {
      heading.replace("#", "{counts[0] + 1}")
    } else {
      styles[depth].of(counts[depth])
    }

    counts[depth] += 1
    counts[depth + 1] = 0
    text += if at == @followed.start { " [" } else { " " }

    // Only a capital tells an item's dash from that of "9 a.m. - noon".
    needs_capital = depth == 0 or text.trim_suffix("[").replace("]", "").ends_with(".\n- ")
    text += if needs_capital or has_capitals {
      words[..1].upper_ascii() + words[1..]
    } else {
      words
    }

    is_run_on = mark == "." and depth > 0 and @provisions.get(at + 1)?.depth == depth
    if is_run_on and rng.chance(0.5) {
      text += ";"
    } else if mark != "." or not words.ends_with(".") {
      text += mark
    }

    text += if at + 1 == @followed.end { "]\n" } else { "\n" }
  }

  text
}

// Breaks the lines at some width, and now and then in the middle of a word.
pub fn wrapped(text: Str, edit rng: Rng) -> List<Text> {
  var lines: List<Text> = [""]
  (width, is_run_in) = (15 + rng.below(60), rng.chance(0.2))
  for paragraph in text.lines() {
    for word in paragraph.words() {
      edit line = lines[lines.size - 1]
      if line.is_empty() or line.size + word.size < width {
        line += "{word} "
      } else if word.size > 5 and word.bytes.all(it => it is 'a'..='z') and rng.chance(0.5) {
        line += "{word[..3]}-"
        lines.push("{word[3..]} ")
      } else {
        lines.push("{word} ")
      }
    }

    if not is_run_in { lines.push("") }
  }

  lines.filter(it => not it.is_empty())
}

// How a legislature prints its bills. @ stands for the page's number, and # for the line's.
pub const margin_styles = ["#", "@.#", "@-#", " line # "]

pub const page_turns = [
  "",
  "\u{c}",
  "@\n",
  "- @ -\n\u{c}H.B. No. 12\n",
  "- @ -\nS. B. 7\n",
  "\u{c}HOUSE No. 12\n",
  "@\n\u{c}HF12 FIRST ENGROSSMENT REVISOR H0012-1\n",
  "Page @ of 9\n\n\u{c}\nWaste hauler permits\nAs Introduced\n",
  "p. @ HB 1234\n\u{c}",
  "AB 12 — @ —\n",
  "\u{c}2027 Regular Session\n-@-\n",
]

fn on_numbered_pages(lines: [Text], edit rng: Rng) -> Text {
  (margin, turn) = (pick(edit rng, margin_styles), pick(edit rng, page_turns))
  var text = ""
  for before, page in lines.chunks(10 + rng.below(20)).list() {
    if before > 0 { text += turn.replace("@", "{before}") }
    for at, line in page {
      text += "{margin.replace("@", "{before + 1}").replace("#", "{at + 1}")} {line}\n"
    }
  }

  text
}

// Numbers and wraps the draft afresh. Half of the printings have pages and line numbers.
pub fn Draft.printed(self, edit rng: Rng) -> Text {
  lines = wrapped(@numbered(edit rng), edit rng)
  if lines.size >= 3 and rng.chance(0.5) { return on_numbered_pages(lines, edit rng) }
  lines.join(pick(edit rng, ["\n", "\r\n    ", "\n\n"]))
}

// The provisions whose negations bear on those that are followed: their own, and their openers.
fn Draft.governing(self) -> List<Size> {
  var all = List<Size>(), depth = @provisions[@followed.start].depth
  for at in reverse 0..@followed.start {
    if @provisions[at].depth >= depth { continue }
    depth = @provisions[at].depth
    all.push(at)
  }

  all + List.filled_by(@followed.size(), n => @followed.start + n)
}

// Changes one digit of what's followed, or adds or removes a "not" that governs it.
pub fn Draft.amended(self, edit rng: Rng) -> Draft {
  var later = copy self
  edit own = later.provisions[@followed.start + rng.below(@followed.size())].words
  digits = List.filled_by(own.size, at => at).filter(at => own[at].is_digit())
  if rng.chance(0.6) and rng.choice(digits) is some(at) {
    own = "{own[..at]}{1 + (Int(own[at] - '0') + rng.below(8)) % 9}{own[at + 1..]}"
    return later
  }

  governing = @governing()
  edit words = later.provisions[governing[rng.below(governing.size)]].words
  words = if words.contains(" not ") {
    words.replace(" not ", " ")
  } else {
    words.replace("shall", "shall not").replace("may", "may not").replace("must", "must not")
  }

  later
}

const legal_words = """
  the the the of of to to shall in for each any with hauler broker permit fee board county report
  waste record load notice rules bond license vehicle state clerk owner file keep pay carry $500 30
  days 10-year not depot driver annual public hearing insurance
  """.words()
  .list()

// Each word has a space after it. If `has_stops`, about one in twelve ends a sentence.
pub fn drawn_words(edit rng: random.Rng, count: Int, has_stops: Bool = true) -> List<Text> {
  List.filled_by(count, _ => {
    word = legal_words[rng.below(legal_words.size)]
    if has_stops and word != "30" and rng.below(12) == 0 { "{word}. " } else { "{word} " }
  })
}

// A word of letters alone, which is different for each number.
pub fn made_up(stem: Str, number: Int) -> Text {
  "{stem}{Char(u8('a') + u8(number / 26))}{Char(u8('a') + u8(number % 26))}"
}

pub fn unrelated_words(edit rng: random.Rng) -> Text {
  List.filled_by([1, 4, 30, 150][rng.below(4)], _ => made_up("other", rng.below(600))).join(" ")
}
