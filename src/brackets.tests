import random
import ./drafts { pick }
import ./histories { History, trial }
import ./numbering { reads_as, rewrapped }

test "a bracketed amount stays among capitals" {
  text = each("WITHIN (45) DAYS", "FOR (1) YEAR", "AT LEAST (3) DIRECTORS")
  reads_as(text, text)
}

test "a bracketed number after a row of dots is an amount" {
  funds = "[Changes, in thousands of dollars:\nGeneral Fund ..... (250)\nHighway Fund ..... (125)\n"
    + "School Fund ..... 400.]"
  raised = funds.replace("250", "950")
  expect trial(funds, ["B {raised}", "A {raised}"]) == ["copied 250>950", "altered 250>950"]
  expect trial(funds, ["A {funds.replace("\n", " ")}"]) == ["kept"]
}

test "so is one in mid-sentence that neither starts nor continues a list" {
  notice = "[Each hauler shall give the Department (10) Business Days of notice before a sale.]"
  expect trial(notice, ["A {notice.replace("10", "30")}"]) == ["altered 10>30"]
}

// Each # is an amount, whatever its number, and whichever labels are around it. The others are
// where the next item could begin, so they're amounts for being out of sequence.
const with_bracketed_amounts = [
  "General Fund ..... (#)",
  "Misc. ..... (#) (125)",
  "General Fund . . . . (#) All Other Funds . . . . (#).",
  "General Fund (250) All Other Funds (125).",
  "General Fund: (250) Highway Fund: (125).",
  "Each hauler shall give the Department (#) Business Days of notice.",
  "Each hauler shall give the clerk (#) copies of it.",
  "Each hauler shall give the Department (#) Copies that are signed.",
  "A hauler who gives the Department (30) Certified Copies shall be exempt.",
  "Each hauler shall file a report, and (30) Calendar Days later pay a fee.",
  "Notice Period (#) Working Days.",
]

test "a bill's wording has each of its bracketed amounts, and none of its labels" (seed: u32) {
  var rng = random.new(seed), numbered = "SEC. 1. These apply:", plain = "These apply:"
  (form, first) =
    (pick(edit rng, ["(#)", "(#)", "(@)", "@.", "•"]), 1 + rng.below(2) * rng.below(9))
  for number in first..first + 1 + rng.below(5) {
    amount = [1, number, number + 1, 30, 250][rng.below(5)]
    item = pick(edit rng, with_bracketed_amounts).replace("#", "{amount}")
    label = form.replace("#", "{number}").replace("@", "{Char(u8('a') + u8(number - 1))}")
    numbered += " {label} {item}"
    plain += " {item}"
  }

  reads_as(rewrapped("{numbered} SEC. 2. Dogs sit.", edit rng), "{plain} Dogs sit.")
}

test "a bracketed number is still a label in a list, after a title, or after items left out" {
  text = each(
    "The fee is the sum of (1) the base plus (2) the levy.",
    "Firms must (1) pay a fee; but (2) not dig.",
    "Firms must (1) Dig. {"Dogs bark. ".repeat(300)}(2) Sell.",
    "Fees: (1) Trucks $5 (3) Business licenses $6 (4) Vans $7",
    "Rules: (1) Each hauler shall pay a fee (2) Dogs sit",
    "Rules: (1) each hauler shall pay a fee (2) each dog shall sit",
    "Permit fees (1) Definitions. A hauler is a firm.",
    "Permit Fees (4) Haulers shall pay.",
    "Firms must pay (see below.) (4) Brokers file reports.",
    "(1) Firms must pay. * * * (4) Brokers file reports.",
    "(1) Firms must pay. . . . . (4) Brokers file reports.",
  )

  var plain: Text = text
  for number in 1..=4 { plain = plain.replace("({number}) ", "") }
  reads_as(text, plain)
}

test "after items left out, it's wording if a small letter follows it" {
  (verb, expected) = each(("Pay", "kept"), ("pay", "altered 5>6"))
  text = "[Each hauler shall: (1) file a yearly report; ..... (5) {verb} a permit fee of $500.]"
  expect History(text, ["A {text.replace("(5)", "(6)")}"]).reports() == [expected]
}
