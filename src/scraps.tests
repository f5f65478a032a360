import random
import server/scenarios
import ./drafts { drawn_words, made_up, unrelated_words }
import ./histories { History }
import ./main { with_server }
import ./readers { feed_of, reports, story }
import ./samples { ambulances, hearing, insured, leash, rule, sections, sentence }
import ./scenes { follower_of, post_bill }

// Phrases that unrelated bills really share. A sentence has one from each list. The last of each is
// over half of most sentences that have it, but under 70%.
const openings = """
  By January 15, 2028, the commissioner of health must
  Notwithstanding any other provision of law, the secretary shall
  Subject to the availability of appropriations, the department shall
  In consultation with affected stakeholders, the board must
  Within 90 days after enactment, each state agency shall
  Except as otherwise provided in this chapter, a county may
  Upon written request from any tribal government, school district, regional planning body or local transit authority, the governor may
  """.lines()

const middles = """
  submit a report on lead in school drinking water
  award competitive grants for rural ambulance service
  adopt rules governing the inspection of dairy farms
  establish a pilot program for electric school buses
  publish a written plan to reduce prison crowding
  conduct a feasibility study of passenger rail service
  provide technical assistance, staff training and legal advice to small family farms facing severe drought
  """.lines()

const closings = """
  for the legislative committees with jurisdiction over finance
  in accordance with the Administrative Procedure Act
  to the maximum extent permitted by federal law
  after reasonable notice and an opportunity for public comment
  using $500,000 appropriated from the general fund
  on or before the first day of each fiscal year
  consistent with generally accepted accounting principles, applicable collective bargaining agreements and federal data privacy standards
  """.lines()

const stock = [openings, middles, closings]

fn stock_sentence(choices: [Int]) -> Text {
  "{List.filled_by(3, part => stock[part][choices[part]]).join(" ")}."
}

// Sections of stock sentences. The passage's phrases come up in turn, but no two are in one
// sentence, or in neighboring sentences of a section.
fn unrelated_sections(passage: [Int], edit rng: random.Rng) -> List<Text> {
  var sections = List<Text>(), turn = rng.below(3)
  for _ in 0..3 + rng.below(6) {
    sections.push(
      List
        .filled_by(1 + rng.below(4), at => {
          var choices = passage.map(own => (own + 1 + rng.below(6)) % 7)
          if at % 2 == 0 {
            part = turn % 3
            choices[part] = passage[part]
            turn += 1
          }

          stock_sentence(choices)
        })
        .join(" ")
    )
  }

  sections
}

fn as_bill(sections: [Text]) -> Text {
  List.filled_by(sections.size, at => "SEC. {at + 1}. {sections[at]}").join("\n")
}

test "stock phrases aren't the sentence, and don't hide its arrival, amendment or removal" (
  seed: u32,
) {
  var rng = random.new(seed)
  choices = List.filled_by(3, _ => rng.below(7))
  real = stock_sentence(choices)
  amended = if rng.chance(0.5) {
    real.replace(" must", " must not").replace(" shall", " shall not").replace(" may", " may not")
  } else {
    real.replace(".", " at a cost of $900.")
  }

  bill = each("A", "B")
  var sections = unrelated_sections(choices, edit rng)
  (other, scraps) = (as_bill(unrelated_sections(choices, edit rng)), as_bill(sections))
  sections.insert(rng.below(sections.size + 1), "#")
  texts = [
    other,
    scraps,
    as_bill(sections).replace("#", real),
    as_bill(sections).replace("#", amended),
    scraps,
  ]

  posted = ["A Cows moo."].map(it => "{it}") + texts.map(it => "{bill} {it}")
  history = History("[{real}]", posted)
  arrival = if bill == "A" { "back kept" } else { "copied 0 from 1" }
  expect history.summary() == "dropped, -, -, {arrival}, altered 1, dropped"
  all = history.own()
  expect all[3]?.quote == real
  expect all[4]?.quote == amended
}

test "old scraps of the highlight don't stand in for a sentence that was amended and then cut" {
  real = stock_sentence([5, 3, 3])
  first = [[5, 4, 6], [2, 4, 0], [0, 3, 5]].map(it => stock_sentence(it)).join(" ")
  last = stock_sentence([3, 2, 3])
  amended = as_bill([first, real.replace(".", " at a cost of $900."), last])
  expect History("[{real}]", ["A {amended}", "A {as_bill([first, last])}"]).summary()
    == "altered 1, dropped"
}

// What may stand between two parts of a sentence, and how many sentences later that leaves the
// second. A heading is as good as a whole sentence.
const joints: List<(Text, Int)> = [
  ("", 0),
  (", #,", 0),
  ("; (2) #; (3) #; and (4)", 0),
  (" under 31 U.S.C. 6304, Minn. Stat. 16B.97 and Pub. L. No. 117 # in St. Paul", 0),
  (" under Wash. Rev. Code 70.05 or Mich. Comp. Laws 333 # at John F. Kennedy Jr. Park", 0),
  (". Firms #", 1),
  (" #.\n(b) Firms", 1),
  (". Dogs bark. Firms", 2),
  (" #. Dogs #. Firms #", 2),
  (".\n(b) Dogs #.\n(c) Firms", 2),
  (" #. $500 is #. 30 firms", 2),
  (" (#.) Dogs sit at Acme Inc. The firms", 2),
  (".\nSEC. 2. Firms", 2),
  (" #;\nSection 2. Firms #", 2),
  (".\nTITLE II—Firms", 2),
]

test "a bill that lacks a sentence has only as much of it as two neighboring sentences have" (
  seed: u32,
) {
  var rng = random.new(seed), text = "SEC. 1. Firms", parts = List<(Int, Int)>(), sentence = 0
  words = List.filled_by(30, n => made_up("own", n))

  // The middle part is the largest, or it could be a far side with less than half of its clause.
  for size in [[8, 12, 10], [10, 12, 8], [6, 14, 10], [10, 14, 6]][rng.below(4)] {
    (joint, sentences) = joints[if parts.is_empty() { 0 } else { rng.below(joints.size) }]
    start = parts.sum(it => it.1)
    text += "{joint.replace("#", unrelated_words(edit rng))} {words[start..start + size].join(" ")}"
    sentence += sentences
    parts.push((sentence, size))
  }

  real = "Firms {words.join(" ")}."
  bill = each("A", "B")
  versions = ["A Cows moo.", "{bill} {text}.", "{bill} {text}.\nSEC. 9. {real}"]
  all = History("[{real}]", versions).own()
  together =
    parts.map(first => parts.filter(it => 0 <= it.0 - first.0 <= 1).sum(it => it.1)).max() else 0
  if 100 * together >= 30 * 70 {
    quote = all[1]?.quote else ""
    expect quote.count("own") == together and not quote.contains("SEC")
  } else {
    expect all[1] is none
    expect all[2]?.quote == real
  }
}

// A sentence of 30 words, which are its own from `start` to `end`.
fn sentence_with(start: Int, end: Int) -> Text {
  words = List.filled_by(30, n => made_up(if start <= n < end { "own" } else { "other" }, n))
  "The {words.join(" ")}."
}

test "a passage needs half of itself to stay in a bill, and 70% to return to one" (seed: u32) {
  var rng = random.new(seed)
  size = 16 + rng.below(14)
  start = rng.below(31 - size)
  (real, part) = (sentence_with(0, 30), sentence_with(start, start + size))
  expect History("[{real}]", ["A {part}"]).summary().starts_with("altered")
  expect (History("[{real}]", ["A Cows moo.", "A {part}"]).own()[1] is not none) == (size >= 21)

  // However it was amended before it was dropped, the member's own wording is enough.
  expect History("[{real}]", ["A {part}", "A Cows moo.", "A {real}"])
    .summary()
    .contains("dropped, back altered")
}

// The quote of the passage's match in a bill that never had it, or in one that dropped it.
fn arrival(passage: Str, later: Str) -> Text {
  found = History("[{passage}]", ["A Cows moo.", "{each("A", "B")} {later}"]).own()[1]
  found?.quote else ""
}

const first_scrap = "The commissioner of health shall award prizes to dental schools."
const last_scrap = "A county may lend money to hospitals for the purchase of ambulances."

test "a sentence that has enough of the passage is quoted without the scraps around it" {
  real = each(
    ambulances.replace("health", "commerce"),
    ambulances.replace("ambulances", "vans"),
    ambulances
      .replace("health", "commerce")
      .replace("grants", "grants, {"as the board directs, ".repeat(30)}"),
  )

  gap = each(" Dogs bark. ", "\nSEC. 2. ", " {hearing} ")
  scraps = "{first_scrap}{gap}{last_scrap}{gap}".repeat(each(0, 1, 40))
  expect arrival(ambulances, "{scraps}{first_scrap}{gap}{real}{gap}{last_scrap}{gap}{scraps}")
    == real
}

test "the scraps that a bill already had don't stand in for a sentence that it drops" {
  first = "SEC. 1. {first_scrap.replace("prizes to dental schools", "grants")} {hearing}"
  last = "SEC. 3. {last_scrap.replace("hospitals", "rural hospitals")}"
  expect History("{first} SEC. 2. [{ambulances}] {last}", ["A {first} {last}"]).summary()
    == "dropped"
}

test "one of several sentences isn't gathered from scraps either" {
  (scraps, long) = ("{first_scrap} Dogs bark. {last_scrap}", "{rule} {insured} {hearing}")
  expect arrival("{long} {ambulances}", "{long} {scraps}") == "{long} {first_scrap}"
  expect arrival("{ambulances} {long}", "{scraps} {long}") == "{last_scrap} {long}"
  expect arrival("Fees. {ambulances} Vans.", "Fees. {scraps} Vans.") == ""

  // The other sentences are enough, and anything may come between them.
  whole = "{long} {scraps} {long.replace("must", "will")}"
  expect arrival("{long} {ambulances} {long.replace("must", "will")}", whole) == whole
}

test "clauses that are renumbered as sentences are still the passage" {
  later = "Haulers pay the clerk.\n(b) Brokers carry insurance.\nSEC. 2. Dealers file reports."
  expect arrival("Haulers pay the clerk; brokers carry insurance; dealers file reports.", later)
    == later
}

// A sentence or an item, with no closing mark.
fn drawn_provision(edit rng: random.Rng) -> Text {
  "Each {drawn_words(edit rng, 5 + rng.below(25), has_stops: false).join("")}today"
}

test "whole sentences and sections may come between a passage's own, in any bill" (seed: u32) {
  var rng = random.new(seed), passage = "", later = ""
  (count, mark) = (2 + rng.below(3), [". ", ".\n(b) ", "; and\n(b) "][rng.below(3)])
  for at in 0..count {
    if at > 0 {
      passage += mark
      for _ in 0..[0, 1, 3, 10][rng.below(4)] {
        later += "{[". ", ".\n(c) ", ".\nSEC. 7. "][rng.below(3)]}{drawn_provision(edit rng)}"
      }

      later += mark
    }

    own = "{made_up("Own", at)} {drawn_provision(edit rng)} {made_up("own", at)}"
    passage += own
    later += own
  }

  expect arrival("{passage}.", "{hearing} {later}. {hearing}") == "{later}."
}

test "initials don't make two provisions of a sentence" {
  (head, tail) =
    ("Each hauler must send its yearly report to the", "Department of Labor before June.")
  later = "{head} county. Dogs bark. Vans go to the U.S. {tail}"
  expect History("[{head} U.S. {tail}]", ["B {later}"]).own()[0] is none
}

test "a long passage that's all in scraps is judged in one go" {
  words = List.filled_by(600, n => made_up("own", n))
  (passage, later) = each(
    (words.join(" "), words.chunks(6).map(it => it.join(" ")).join(". Firms ")),
    (
      words.chunks(12).map(it => it.join(" ")).join(". Firms "),
      words.chunks(12)
        .map(it => "{it[..5].join(" ")}. Dogs bark. Vans {it[5..].join(" ")}")
        .join(". Firms "),
    ),
  )

  expect History("[Firms {passage}.]", ["B {"Firms {later}. ".repeat(3)}"]).summary() == "-"
}

test "scraps aren't gathered across a heading that follows an abbreviation" {
  ending = each(" under 42 U.S.C. 201 et seq.", " in the U.S.", " under section 5, C.R.S.")
  first = first_scrap.replace("prizes", "grants").replace(".", ending)
  expect History("[{ambulances}]", ["B SEC. 1. {first}\nSEC. 2. {last_scrap}"]).own()[0] is none
}

const dental = sentence("S")

const loans = "A county may lend money to rural hospitals for the purchase of ambulances."

test "scraps in unrelated sections aren't a copy, and don't hide the real one" with scenarios {
  with_server(() => {
    ann = follower_of(ambulances, [ambulances])
    scraps = "SEC. 1. {dental}\nSEC. 2. {leash}\nSEC. 3. {loans}"
    post_bill([
      scraps,
      scraps.replace("on a leash", "in a cage"),
      "{scraps}\nSEC. 4. {ambulances}",
      "{scraps}\nSEC. 4. {ambulances.replace("shall", "shall not")}",
    ])

    expect reports(ann) == ["copied", "altered >not"]
    expect feed_of(ann)[0].after?.text == ambulances
  })
}

test "nor are scraps with a sentence or a heading between them" with scenarios {
  with_server(() => {
    ann = follower_of(ambulances, [ambulances])
    post_bill(["(a) {dental}\n(b) {leash}\n(c) {loans}"])
    post_bill(["{dental} {leash} {loans}"])
    post_bill(["SEC. 1. {dental}\nSEC. 2. {loans}"])
    expect reports(ann).is_empty()
  })
}

const chairs = "to the chairs and ranking minority members of the legislative committees with "
  + "jurisdiction over education."

const report_due = "By January 15, 2028, the commissioner of health must submit a report on"

const lead_report = "{report_due} lead in school drinking water {chairs}"

const other_reports = "Sec. 1. {report_due} nursing home staffing to the governor.\n"
  + "Sec. 2. {leash}\nSec. 3. Each college shall send its audit {chairs}"

const all_reports = "{other_reports}\nSec. 4. {lead_report}"

test "stock phrases don't hide a changed date in a copy" with scenarios {
  with_server(() => {
    ann = follower_of(lead_report, [lead_report])
    postponed = "{other_reports}\nSec. 4. {lead_report.replace("2028", "2031")}"
    post_bill([other_reports, all_reports, postponed])
    expect reports(ann) == ["copied", "altered 2028>2031"]
    expect feed_of(ann)[0].after?.text == lead_report
  })
}

test "stock phrases don't restore a dropped passage" with scenarios {
  with_server(() => {
    ann = follower_of(lead_report, [lead_report, "Sec. 1. {leash}", other_reports, all_reports])
    expect reports(ann) == ["dropped", "kept"]
    expect feed_of(ann)[1].is_restored
    expect feed_of(ann)[1].after?.text == lead_report
  })
}

test "one scrap doesn't restore a dropped passage, or hide its return" with scenarios {
  with_server(() => {
    (cut, scrap) = ("SEC. 1. {leash}", "SEC. 1. {leash}\nSEC. 2. {dental}")
    back = "{scrap}\nSEC. 3. {ambulances}"
    negated = "{scrap}\nSEC. 3. {ambulances.replace("shall", "shall not")}"
    ann = follower_of(ambulances, ["SEC. 1. {ambulances}", cut, scrap, back, negated])
    expect reports(ann) == ["dropped", "kept", "altered >not"]
    expect feed_of(ann)[1].is_restored
    expect feed_of(ann)[1].after?.text == ambulances
  })
}

test "a dropped passage may return amended" with scenarios {
  with_server(() => {
    back = "SEC. 1. {leash}\nSEC. 2. {ambulances.replace("ambulances", "vans")}"
    ann = follower_of(ambulances, ["SEC. 1. {ambulances}", "SEC. 1. {leash}", back])
    expect reports(ann) == ["dropped", "altered ambulances>vans"]
    expect feed_of(ann)[1].is_restored
  })
}

test "a copy is found across citations and abbreviations" with scenarios {
  with_server(() => {
    ann = follower_of(ambulances, [ambulances])
    added = ", as defined in 31 U.S.C. 6304 and Minn. Stat. 16B.97, and after a public hearing "
      + "in St. Paul,"
    cited = ambulances.replace("grants", "grants{added}")
    post_bill([cited])
    expect reports(ann) == ["copied >{added}"]
    expect feed_of(ann)[0].after?.text == cited
  })
}

const pay = "pay a permit fee of $500 to the department"
const keep = "keep a record of every load for three years."
const both_duties = "Each hauler shall {pay} and shall {keep}"

test "a copy may be split between two neighboring sentences, or the items of a list"
    with scenarios {
  with_server(() => {
    ann = follower_of(both_duties, [both_duties])
    split = "(a) Each hauler shall {pay}.\n(b) Each hauler shall {keep}"
    listed = "Each hauler shall:\n(1) {pay};\n(2) post a bond with the county;\n"
      + "(3) paint its name on each truck; and\n(4) {keep}"
    post_bill([split, split.replace("three", "five")])
    post_bill([listed])
    expect story(ann) == "copied in SB 2, altered in SB 2, copied in SB 2"
    expect reports(ann)[1] == "altered three>five"
    expect feed_of(ann)[2].after?.text == listed
  })
}

test "a bill that has a sentence may split it around another" with scenarios {
  with_server(() => {
    split = "(a) Each hauler shall {pay}.\n(b) The commissioner may waive the fee.\n"
      + "(c) Each hauler shall {keep}"
    ann = follower_of(both_duties, [both_duties, split, split.replace("three", "five")])
    expect story(ann) == "altered in HB 1, altered in HB 1"
    expect reports(ann)[1] == "altered three>five"
  })
}
