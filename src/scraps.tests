import random
import ./histories { History }

// Phrases that unrelated bills really share. A sentence has one from each list. The last of each is
// over half of most sentences that have it, but under 70%.
const openings = """
  By January 15, 2028, the commissioner of health must
  Notwithstanding any other provision of law, the secretary shall
  Subject to the availability of appropriations, the department shall
  In consultation with affected stakeholders, the board must
  Within 90 days after enactment, each state agency shall
  Except as otherwise provided in this chapter, a county may
  Upon written request from any tribal government, school district, regional planning body or local transit authority, the governor may
  """.lines()

const middles = """
  submit a report on lead in school drinking water
  award competitive grants for rural ambulance service
  adopt rules governing the inspection of dairy farms
  establish a pilot program for electric school buses
  publish a written plan to reduce prison crowding
  conduct a feasibility study of passenger rail service
  provide technical assistance, staff training and legal advice to small family farms facing severe drought
  """.lines()

const closings = """
  for the legislative committees with jurisdiction over finance
  in accordance with the Administrative Procedure Act
  to the maximum extent permitted by federal law
  after reasonable notice and an opportunity for public comment
  using $500,000 appropriated from the general fund
  on or before the first day of each fiscal year
  consistent with generally accepted accounting principles, applicable collective bargaining agreements and federal data privacy standards
  """.lines()

const stock = [openings, middles, closings]

fn stock_sentence(choices: [Int]) -> Text {
  "{List.filled_by(3, part => stock[part][choices[part]]).join(" ")}."
}

// Sections of stock sentences. The passage's phrases come up in turn, but no two are in one
// sentence, or in neighboring sentences of a section.
fn unrelated_sections(passage: [Int], edit rng: random.Rng) -> List<Text> {
  var sections = List<Text>(), turn = rng.below(3)
  for _ in 0..3 + rng.below(6) {
    sections.push(
      List
        .filled_by(1 + rng.below(4), at => {
          var choices = passage.map(own => (own + 1 + rng.below(6)) % 7)
          if at % 2 == 0 {
            part = turn % 3
            choices[part] = passage[part]
            turn += 1
          }

          stock_sentence(choices)
        })
        .join(" ")
    )
  }

  sections
}

fn as_bill(sections: [Text]) -> Text {
  List.filled_by(sections.size, at => "SEC. {at + 1}. {sections[at]}").join("\n")
}

test "stock phrases aren't the sentence, and don't hide its arrival, amendment or removal" (
  seed: u32,
) {
  var rng = random.new(seed)
  choices = List.filled_by(3, _ => rng.below(7))
  real = stock_sentence(choices)
  amended = if rng.chance(0.5) {
    real.replace(" must", " must not").replace(" shall", " shall not").replace(" may", " may not")
  } else {
    real.replace(".", " at a cost of $900.")
  }

  bill = each("A", "B")
  var sections = unrelated_sections(choices, edit rng)
  (other, scraps) = (as_bill(unrelated_sections(choices, edit rng)), as_bill(sections))
  sections.insert(rng.below(sections.size + 1), "#")
  texts = [
    other,
    scraps,
    as_bill(sections).replace("#", real),
    as_bill(sections).replace("#", amended),
    scraps,
  ]

  posted = ["A Cows moo."].map(it => "{it}") + texts.map(it => "{bill} {it}")
  history = History("[{real}]", posted)
  arrival = if bill == "A" { "back kept" } else { "copied 0 from 1" }
  expect history.summary() == "dropped, -, -, {arrival}, altered 1, dropped"
  all = history.own()
  expect all[3]?.quote == real
  expect all[4]?.quote == amended
}

test "old scraps of the highlight don't stand in for a sentence that was amended and then cut" {
  real = stock_sentence([5, 3, 3])
  first = [[5, 4, 6], [2, 4, 0], [0, 3, 5]].map(it => stock_sentence(it)).join(" ")
  last = stock_sentence([3, 2, 3])
  amended = as_bill([first, real.replace(".", " at a cost of $900."), last])
  expect History("[{real}]", ["A {amended}", "A {as_bill([first, last])}"]).summary()
    == "altered 1, dropped"
}
