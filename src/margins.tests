import random
import server/scenarios
import ./histories { History, changes_between }
import ./main { with_server }
import ./marked { marked }
import ./readers { feed_of, reports }
import ./samples { rule }
import ./scenes { follower_of }

fn body(text: Str) -> Text {
  without_line_numbers(tokens.scan(text)).map(token => token.text).join(" ")
}

fn has_margin(text: Str) -> Bool { has_line_numbers(tokens.scan(text)) }

test "line numbers go, and an amount beside one stays" {
  text = " 8  pay within\n 9  30 days of\n10\n11  notice"
  expect has_margin(text)
  expect body(text) == "pay within 30 days of notice"
}

test "numbering starts again on each page" {
  page_number = each("", "7\n", "- 7 -\n")
  expect body("24 pay the\n25 fee\n{page_number}1 each\n2 year") == "pay the fee each year"
  expect body("24 pay the\n25 fee\n1 yearly") == "pay the fee yearly"
}

test "an unnumbered table keeps its amounts" {
  expect body("1 limits\n2 are\n500 tons\n3 a year") == "limits are 500 tons a year"
}

test "a few lines that count upward aren't a margin" {
  expect not has_margin("")
  expect not has_margin("pay within\n30 days or\n31 days")
  expect not has_margin("The terms\nthat a court\nmay set are\n1 year\n2 years\n3 years")
  expect not has_margin("1. One\n2. Two\n3. Three")
}

test "a table that counts upward keeps its figures, wherever it is on the page" {
  expect body("1 a\n2 b\n3 c\n1 axle\n2 axles\n4 d") == "a b c 1 axle 2 axles d"
  expect body("1 a\n2 b\n3 c\n1 axle\n2 axles\n- 1 -\n1 d") == "a b c 1 axle 2 axles d"
  expect body("1 a\n2 b\n3 c\n3 tons\n4 d") == "a b c 3 tons d"
  expect body("1 a\n2 b\n3 c\n4 tons ... 9\n4 d") == "a b c 4 tons … 9 d"
  expect body("1.9 a\n1.10 b\n1 axle\n2 axles\n2.1 c") == "a b 1 axle 2 axles c"
}

test "numbering may go on from page to page" {
  expect body("24 pay\n25 the\nPage 1 of 2\nHB 12\n26 fee\nPage 2 of 2") == "pay the fee"
}

test "a line that could be a row isn't taken for a header or a page number" {
  row = each("Broker permit 120", "Broker fifty", "Not for hire", "120")
  expect body("1 a\n2 b\n- 1 -\n\u{c}{row}\n1 c\n2 d") == "a b {row} c d"
  expect body("1 a\n2 b\n{row}\n\u{c}H.B. No. 12\n1 c\n2 d") == "a b {row} c d"
  expect body("1 a\n2 b\n\u{c}H.B. No. 12\nBrokers exempt\n1 c\n2 d") == "a b Brokers exempt c d"
}

test "a page's number isn't taken for the margin's next line" {
  page = List.filled_by(12, n => "{n + 1} a\n").join("")
  (first, second) = each((1, 2), (2, 3))
  expect body("1 x\n2 y\n{first}\n90 days\n{page}{second}\n1 b\n2 c")
    == "x y 90 days {"a ".repeat(12)}b c"
}

test "the last page may have a single line, but a table may end the text too" {
  expect body("1 a\n2 b\n3 c\n{each("1", "2", "AB 12 — 2 —")}\n1 d") == "a b c d"
  row = each("500", "Trucks")
  expect body("1 a\n2 b\n3 c\n{row}\n1 axle") == "a b c {row} 1 axle"
}

test "a \"no\" before a figure is a negation, unless it's written as a bill's number is" {
  expect body("1 a\n2 b\n- 1 -\nNo 5 axle trucks\n1 c\n2 d") == "a b No 5 axle trucks c d"
  expect body("1 a\n2 b\n- 1 -\n{each("No. 5", "BILL NO 5")}\n1 c\n2 d") == "a b c d"
}

test "a table of years or of figures isn't a margin, however much of the text it is" (seed: u32) {
  var rng = random.new(seed), text = "These sums\nare due:\n"
  (first, row) = each(
    (1990 + rng.below(60), ["$500", "general fund $500", "5 percent"][rng.below(3)]),
    (rng.below(30), ["$500", "41,000 42,500", "2.5%"][rng.below(3)]),
  )

  for at in 0..3 + rng.below(40) { text += "{first + at} {row}\n" }
  expect not has_margin(text)

  // Its lines may still be numbered.
  var printed = ""
  for at, line in text.lines() { printed += "{at + 1} {line}\n" }
  expect has_margin(printed)
}

test "provisions numbered like a margin are still provisions" {
  first =
    "2.1 [Haulers pay the clerk $500.\n2.2 Brokers carry insurance.\n2.3 Dealers file reports.]"
  expect changes_between(first, first.replace("s ", "s\n")).is_empty()

  list = "A hauler may:\n2.1 Collect waste.\n2.2 [Store bins at a depot.]\n2.3 Sell compost."
  expect changes_between(list, list.replace("may", "may not")) == [">not"]
}

test "a stored highlight of a running header is dropped, and doesn't stop the feed" {
  first = "1 Each hauler\n2 shall pay\n\u{c}[H.B. No. 12]\n1 a permit\n2 fee."
  expect History(first, ["B {rule}", "A {marked(first).text}"]).summary() == "-, dropped"
}

test "a table that's most of a bill isn't its margin" {
  sums = "[These sums are for wells:\n2027 $500\n2028 $600\n2029 $700]"
  later = "[These sums are for wells:\n2028 $500\n2029 $600\n2030 $700]"
  expect changes_between(sums, later) == ["2027>2028", "2028>2029", "2029>2030"]
  expect changes_between(sums, sums.replace(" are ", "\nare\n")).is_empty()
}

test "margins that give a page or say \"line\" are line numbers" with scenarios {
  with_server(() => {
    margin = each("1.", "1-", "line ")
    first = "#1 Each hauler shall pay\n#2 a permit fee of\n#3 2.5 percent of its receipts\n#4 to the department."
    second = "#1 Each hauler shall pay a permit\n#2 fee of 2.5 percent of its\n#3 receipts to the department."
    texts = [first, second, first.replace("2.5", "3.5")].map(it => it.replace("#", margin))
    ann = follower_of(texts[0].trim_prefix("{margin}1 "), texts.map(it => it[..]))
    expect reports(ann) == ["kept", "altered 2.5>3.5"]
    for id in 1..=3 {
      expect ann.get("/versions/{id}").json_at("line_numbers") == "true"
    }
  })
}

test "a running header isn't wording, and an unnumbered row beside it is" with scenarios {
  with_server(() => {
    turn = "- 1 -\n\u{c}H.B. No. 12\n"
    first = "1 Each hauler shall\n2 pay a permit\n3 fee of $500\n{turn}1 to the department\n2 before it collects\n3 any waste."
    second = "1 Each hauler shall pay\n2 a permit fee of\n3 $500 to the department\n{turn}1 before it\n2 collects any\n3 waste."
    third = second.replace(turn, "Broker permit ..... 120\n{turn}")
    fourth = third.replace("120", "150")
    ann = follower_of(first[2..], [first, second, third, fourth])
    expect reports(ann) == ["kept", "altered >Broker permit ..... 120", "altered 120>150"]
    expect feed_of(ann)[0].after?.text == second[2..]
  })
}
