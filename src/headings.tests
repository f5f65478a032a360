import random
import ./histories { amending, changes_between }
import ./numbering { reads_as }
import ./samples { rule }

test "a heading's number is left out" {
  before = each("", "It is due. ", "is amended to read: ", "A BILL ", "HB 12 ")
  heading = each("SEC. 4.", "Section 12A.", "§ 3-101.", "TITLE II—", "Sec. 2.01. (a)", "Section 7")
  reads_as("{before}{heading} The fee", "{before}The fee")
}

test "the next section's heading is left out, whatever the last one ends in" (seed: u32) {
  var rng = random.new(seed), numbered = "", plain = ""
  endings = vocabulary.abbreviations.keys() + ["U.S", "p.m", "C.R.S", "Ph.D", "Inc", "fee"]
  (heading, first) = (["SEC.", "Sec.", "SECTION", "Section", "§"][rng.below(5)], rng.below(500))
  for number in first..first + 4 {
    section = "Pay as in {endings[rng.below(endings.size)]}. "
    numbered += "{heading} {number}. {["", "(a) ", "Subd. 1. "][rng.below(3)]}{section}"
    plain += section
  }

  reads_as(numbered, plain)
}

test "after an abbreviation, another section is a cross-reference, unless that's \"et seq.\"" {
  cited = each("9 U.S.C. § 2.", "Minn. Stat. Sec. 2.", "42 U.S.C. SEC. 1983.", "G.S. § 2.")
  reads_as("SEC. 1. See {cited} The fee", "See {cited} The fee")
  reads_as("See 5 et seq. {each("SEC. 7.", "TITLE II—")} The fee", "See 5 et seq. The fee")
}

test "the next heading is found after an abbreviation, even if its number has parts" {
  (first, next) = each(("Sec. 2.09.", "Sec. 2.10."), ("§ 3-7.", "§ 3-8."), ("Sec. 4A.", "Sec. 5."))
  reads_as("{first} Dig in the U.S. {next} The fee", "Dig in the U.S. The fee")
}

test "a name at the end of a provision isn't a heading, unless it's the next one" {
  name = each("Medicare Part B", "40 CFR Part 60", "42 USC § 1983", "Chapter 5 Section 4")
  text = "It shall, {each("in the U.S.", "in St. Paul", "by Table A.5")}, follow {name}. The fee"
  reads_as(text, text)
  reads_as("It shall pay. TITLE II—Fees Sec. 201. The fee", "It shall pay. Fees The fee")
  reads_as(
    "Sec. 6. It shall pay Acme {each("Sec. 7.", "SEC. 9.")} The fee",
    "It shall pay Acme The fee",
  )
}

test "a citation stays in a provision or in its items, whatever the capitals" (seed: u32) {
  var rng = random.new(seed)
  part = ["Medicare Part", "40 CFR Part", "Federal Schedule", "State Rule", "Chapter 9 Section"]
  name = "{part[rng.below(part.size)]} {["B", "IV", "60", "12-A"][rng.below(4)]}"
  cited = "follow {name}{[".", " of the Act.", " Standards."][rng.below(3)]}"
  text = each(
    "SEC. 1. Firms must {cited} SEC. 2. The fee",
    "SEC. 1. Firms must: (1) dig. (2) {cited} SEC. 2. The fee",
    "SEC. 1. Firms must do the following. (1) dig: (A) {cited} SEC. 2. The fee",
  )

  var plain = copy text
  for label in ["SEC. 1. ", "SEC. 2. ", "(1) ", "(2) ", "(A) "] { plain = plain.replace(label, "") }
  reads_as(text, plain)
  reads_as(text.upper_ascii(), plain.upper_ascii())
}

test "a citation isn't a heading, in an item of a list or in capitals" {
  list = "A clinic #: (1) Bill Medicare Part B. (2) Dig. (3) [Sell records to any insurer.]"
  expect amending(each("{list}", list.upper_ascii()), "MAY", "MAY NOT") == [">NOT"]

  cited = each(
    "[A PERSON WHO BREAKS SECTION # IS GUILTY OF A FELONY.]",
    "[A PERSON SHALL PAY THE FEE THAT THIS ARTICLE # SETS.]",
    "[Fees are due. Section #-A applies to each hauler.]",
  )

  expect amending(cited, "12", "13") is ["12>13"]
}

test "a bill may have \"ARTICLE I\" and \"ARTICLE II\" after its preamble" {
  later = "Dogs bark. ARTICLE I. [{rule}] ARTICLE II. Cows moo."
  expect changes_between("[{rule}]", later).is_empty()
}
