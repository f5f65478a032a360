fn body(text: Str) -> Text {
  without_line_numbers(tokens.scan(text)).map(token => token.text).join(" ")
}

fn has_margin(text: Str) -> Bool { has_line_numbers(tokens.scan(text)) }

test "line numbers go, and an amount beside one stays" {
  text = " 8  pay within\n 9  30 days of\n10\n11  notice"
  expect has_margin(text)
  expect body(text) == "pay within 30 days of notice"
}

test "numbering starts again on each page" {
  page_number = each("", "7\n", "- 7 -\n")
  expect body("24 pay the\n25 fee\n{page_number}1 each\n2 year") == "pay the fee each year"
  expect body("24 pay the\n25 fee\n1 yearly") == "pay the fee yearly"
}

test "an unnumbered table keeps its amounts" {
  expect body("1 limits\n2 are\n500 tons\n3 a year") == "limits are 500 tons a year"
}

test "a few lines that count upward aren't a margin" {
  expect not has_margin("")
  expect not has_margin("pay within\n30 days or\n31 days")
  expect not has_margin("The terms\nthat a court\nmay set are\n1 year\n2 years\n3 years")
  expect not has_margin("1. One\n2. Two\n3. Three")
}
