import random

fn body(text: Str) -> Text {
  without_line_numbers(tokens.scan(text)).map(token => token.text).join(" ")
}

fn has_margin(text: Str) -> Bool { has_line_numbers(tokens.scan(text)) }

test "line numbers go, and an amount beside one stays" {
  text = " 8  pay within\n 9  30 days of\n10\n11  notice"
  expect has_margin(text)
  expect body(text) == "pay within 30 days of notice"
}

test "numbering starts again on each page" {
  page_number = each("", "7\n", "- 7 -\n")
  expect body("24 pay the\n25 fee\n{page_number}1 each\n2 year") == "pay the fee each year"
  expect body("24 pay the\n25 fee\n1 yearly") == "pay the fee yearly"
}

test "an unnumbered table keeps its amounts" {
  expect body("1 limits\n2 are\n500 tons\n3 a year") == "limits are 500 tons a year"
}

test "a few lines that count upward aren't a margin" {
  expect not has_margin("")
  expect not has_margin("pay within\n30 days or\n31 days")
  expect not has_margin("The terms\nthat a court\nmay set are\n1 year\n2 years\n3 years")
  expect not has_margin("1. One\n2. Two\n3. Three")
}

test "a table that counts upward keeps its figures, wherever it is on the page" {
  expect body("1 a\n2 b\n3 c\n1 axle\n2 axles\n4 d") == "a b c 1 axle 2 axles d"
  expect body("1 a\n2 b\n3 c\n1 axle\n2 axles\n- 1 -\n1 d") == "a b c 1 axle 2 axles d"
  expect body("1 a\n2 b\n3 c\n3 tons\n4 d") == "a b c 3 tons d"
  expect body("1 a\n2 b\n3 c\n4 tons ... 9\n4 d") == "a b c 4 tons … 9 d"
  expect body("1.9 a\n1.10 b\n1 axle\n2 axles\n2.1 c") == "a b 1 axle 2 axles c"
}

test "numbering may go on from page to page" {
  expect body("24 pay\n25 the\nPage 1 of 2\nHB 12\n26 fee\nPage 2 of 2") == "pay the fee"
}

test "a line that could be a row isn't taken for a header or a page number" {
  row = each("Broker permit 120", "Broker fifty", "Not for hire", "120")
  expect body("1 a\n2 b\n- 1 -\n\u{c}{row}\n1 c\n2 d") == "a b {row} c d"
  expect body("1 a\n2 b\n{row}\n\u{c}H.B. No. 12\n1 c\n2 d") == "a b {row} c d"
  expect body("1 a\n2 b\n\u{c}H.B. No. 12\nBrokers exempt\n1 c\n2 d") == "a b Brokers exempt c d"
}

test "a page's number isn't taken for the margin's next line" {
  page = List.filled_by(12, n => "{n + 1} a\n").join("")
  (first, second) = each((1, 2), (2, 3))
  expect body("1 x\n2 y\n{first}\n90 days\n{page}{second}\n1 b\n2 c")
    == "x y 90 days {"a ".repeat(12)}b c"
}

test "the last page may have a single line, but a table may end the text too" {
  expect body("1 a\n2 b\n3 c\n{each("1", "2", "AB 12 — 2 —")}\n1 d") == "a b c d"
  row = each("500", "Trucks")
  expect body("1 a\n2 b\n3 c\n{row}\n1 axle") == "a b c {row} 1 axle"
}

test "a \"no\" before a figure is a negation, unless it's written as a bill's number is" {
  expect body("1 a\n2 b\n- 1 -\nNo 5 axle trucks\n1 c\n2 d") == "a b No 5 axle trucks c d"
  expect body("1 a\n2 b\n- 1 -\n{each("No. 5", "BILL NO 5")}\n1 c\n2 d") == "a b c d"
}

test "a table of years or of figures isn't a margin, however much of the text it is" (seed: u32) {
  var rng = random.new(seed), text = "These sums\nare due:\n"
  (first, row) = each(
    (1990 + rng.below(60), ["$500", "general fund $500", "5 percent"][rng.below(3)]),
    (rng.below(30), ["$500", "41,000 42,500", "2.5%"][rng.below(3)]),
  )

  for at in 0..3 + rng.below(40) { text += "{first + at} {row}\n" }
  expect not has_margin(text)

  // Its lines may still be numbered.
  var printed = ""
  for at, line in text.lines() { printed += "{at + 1} {line}\n" }
  expect has_margin(printed)
}
