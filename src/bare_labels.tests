import random
import ./drafts { pick }
import ./histories { History, amending, trial }
import ./numbering { drawn_names, reads_as }

test "initials stay whole, whatever their letters and wherever they stand" (seed: u32) {
  var rng = random.new(seed)
  var initials: Text = ["", "", "Ph.", "LL."][rng.below(4)]
  first = if rng.below(2) == 0 { u8('a') } else { u8('A') }
  for _ in 0..2 - Int(initials != "") + rng.below(3) {
    initials += "{Char(first + u8(rng.below(26)))}."
  }

  before = ["", "It is due. ", "It is due in ", "namely: ", "It is (", "a fee; and "][rng.below(6)]
  text = "{before}{initials}{[" law", " The fee", ", or", " 113. The fee", ""][rng.below(5)]}"
  reads_as(text, text)
}

test "the last part of a citation or a ratio stays, even at the end of a sentence" {
  text = "It is {each("Minn. Stat. 16B.97", "3:1", "Table A.5", "Annex IV.2")}. The fee"
  reads_as(text, text)
  reads_as("It is $500. (a)1. The fee", "It is $500. The fee")
  reads_as("It is due. A.5. The fee", "It is due. A. The fee")
  reads_as("1. See Table A.5. 2. The fee", "See Table A.5. The fee")
}

test "a figure after an abbreviation stays, unless it's the next label" {
  text = "It is {each("Apr. 15", "Mar. 1", "para. 4", "Hwy. 61", "Pub. L. 117")}. The fee"
  reads_as(text, text)
  reads_as("6. Pay Acme Inc. 7. The fee", "Pay Acme Inc. The fee")
}

test "a series of names stays whole, in any item of a list" (seed: u32) {
  var rng = random.new(seed)
  (names, first) = (drawn_names(edit rng), rng.below(3))
  last = first + 1 + rng.below(2)
  series = "{names[first..last].join(", ")}, {each("and", "or")} {names[last]}"
  text = each("It is class {series}. The fee", "A permit (class {series}) is due")
  reads_as("{["", "1. ", "2. ", "(a) ", "B. "][rng.below(5)]}{text}", text)
}

test "an item that ends in a figure doesn't make a series with the next label" {
  reads_as("Firms must: 1. pay $500, and 2. dig.", "Firms must: pay $500, and dig.")
}

test "a long or hyphenated number between two sentences is numbering, unless it could be a year" {
  text = "[Each hauler shall pay a permit fee of $500 for each truck.\n# The department shall "
    + "publish a yearly report.]"
  (was, now, told) = each(
    ("42041.", "42051.", "kept"),
    ("3-a.", "4-a.", "kept"),
    ("2027.", "2028.", "altered 2027>2028"),
    ("(1.5)", "(2.5)", "altered 1.5>2.5"),
  )

  expect trial(text.replace("#", was), ["A {text.replace("#", now)}"]) == [told]
}

test "a section's number of any size is left out between sentences, and nowhere else" (seed: u32) {
  var rng = random.new(seed)
  number = 1 + rng.below([9, 999, 3_000, 999_999][rng.below(4)])
  name = "{number}{pick(edit rng, ["", "", "a", "-a", "-B", "-\nc"])}"
  first = pick(edit rng, ["It is due.", "It is $500.", "Pay the Department.", "(a) It is due."])
  next = pick(edit rng, ["The fee", "Haulers pay", "$500 is due", "(b) The fee"])
  label = if name.to_int() is some(1900..=2200) { "{name}." } else { "" }
  reads_as("{first} {name}. {next}", "{first} {label} {next}".replace("(a)", "").replace("(b)", ""))

  lead = each("It is", "It is:", "It is in zones 1000;", "See Pub. L.", "Send it to Troy, N.Y.")
  if number > 999 { reads_as("{lead} {name}. The fee", "{lead} {name}. The fee") }
}

test "a line may break between a figure and its letter" {
  text = "File Form 10-\nK. The fee"
  reads_as(text, text)
}

test "the last letter of initials is wording" {
  degree = "Each teacher must hold a B.A. degree from a college."
  expect History("[{degree}]", ["A {degree.replace("B.A.", "B.S.")}"]).summary() == "altered 1"
}

test "the last of a series is wording, even before a period" {
  expect amending("[Nobody may sell a drug in Schedule I, II, or #.] Cows moo.", "III", "IV")
    == ["III>IV"]
  expect amending("1. Cows moo. 2. [Aid is paid for grades 1, 2, and #.] 3. Bees buzz.", "3", "4")
    == ["3>4"]
}
