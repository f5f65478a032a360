import ./marked { marked, stretch }

// Returns "kept", or each change as "removed>added".
fn outcome(earlier_source: Str, later_source: Str) -> Text {
  (earlier, later) = (marked(earlier_source), marked(later_source))
  comparison = compare(excerpt(earlier.words, earlier.at), excerpt(later.words, later.at))
  :altered(changes) = comparison else return "kept"
  changes.map(it => "{stretch(earlier.text, it.removed)}>{stretch(later.text, it.added)}").join("|")
}

test "a renumbered and rewrapped passage is kept" {
  expect outcome("[(a) A fee is appropriated.]", "Sec. 9. [“(2) A fee\nis appro-\npriated;]")
    == "kept"
}

test "the changed words are quoted as they were posted" {
  expect outcome("[A fee of $500 is due.]", "[A Late\nPayment fee of $750 is not due.]")
    == ">Late\nPayment|500>750|>not"
  expect outcome("[A large fee is due.]", "[A fee is due.]") == "large>"
}

test "an insertion is one change, even if it has the passage's own words" {
  inserted = "A dealer must pay the fee to the clerk. ".repeat(each(1, 110))
  expect outcome("[Fees. A broker must pay $5.]", "[Fees. {inserted}A broker must pay $6.]")
    == ">{inserted.trim()}|5>6"
}

test "any change to an amount counts" {
  (earlier, later) = each(
    ("$1,000", "$1.000"),
    ("$5", "$.5"),
    ("5", "-5"),
    ("5%", "$5"),
    ("thirty (30) days", "thirty (60) days"),
    ("twenty-five days", "twenty-six days"),
    ("5'", `5"`),
  )

  expect outcome("[It is {earlier} now]", "[It is {later} now]") != "kept"
}

test "an amount that runs past the passage's edge counts" {
  expect outcome("It is [capped at $5] now.", "It is [capped at $5] million now.") == ">million"
  expect outcome("Pay [within 30] days.", "Pay [within 30] months.") == "days>months"
  expect outcome("Pay [fifty dollars].", "Pay two hundred [fifty dollars].") == ">two hundred"
  expect outcome("[Permits allowed:] 1. Fees are due.", "[Permits allowed:] 2. Fees are due.")
    == ">2"
  expect outcome("In 2027, [pay a fee] of $5.", "In 2028, [pay a fee] of $6.") == "kept"
}

test "a negation that governs the passage from outside counts" {
  expect outcome("A firm may [sell water].", "A firm may not, in May, [sell water].") == ">not"
  expect outcome("[A fee is due].", "[A fee is due], unless waived or not owed.") == ">unless|>not"
  expect outcome("A firm may— (1) dig; or (2) [sell].", "No firm may— (1) dig; or (2) [sell].")
    == ">No"
  expect outcome("Do not, under 5 U.S.C. 9, [sell].", "Do, under 5 U.S.C. 9, [sell].") == "not>"
}

test "a negation in another sentence or another item doesn't" {
  expect outcome("Dig. [Sell water]. Pay.", "Do not dig. [Sell water]. Never pay.") == "kept"
  expect outcome("Do: (1) dig; (2) [sell]; (3) pay.", "Do: (1) not dig; (2) [sell]; (3) not pay.")
    == "kept"
}

const few_words = ["not", "5", "days", "fee", ";"]

fn sentence(choices: [u8]) -> Text { choices.map(choice => few_words[choice % 5]).join(" ") }

test "an altered passage always has changed words to show" (a: List<u8>, b: List<u8>, c: List<u8>) {
  (x, y, z) = (sentence(a), sentence(b), sentence(c))
  expect outcome("{x} [5 {y}] {z}", "{y} [5 {z}] {x}") != ""
}
