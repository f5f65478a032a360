fn split(text: Str) -> Text {
  join_hyphenated(scan(text)).map(token => token.text).join("|")
}

expect split("The fee,  if any,\nis due.") == "The|fee|,|if|any|,|is|due|."
expect split("") == ""

test "a number keeps its commas and its point" {
  expect split("$1,000.50, or $.25 or .5%.") == "$|1,000.50|,|or|$|.25|or|.5|%|."
  expect split("Sec.5 Trucks....500") == "Sec|.|5|Trucks|…|500"
}

test "a row of dots, dashes or underscores is one mark, however long" {
  expect split("Trucks{each("..", ".........", " . . . ", "…")}$5") == "Trucks|…|$|5"
  expect split("“It is due.”.") == "It|is|due|.|."
  expect split("a{each("--", "-----")}b {each("_", "____")}") == "a|—|b|_"
}

test "quotation marks are left out, but not apostrophes, feet or inches" {
  expect split("``(a) “Fee” can’t''") == "(|a|)|Fee|can't"
  expect split(`5' 6"`) == `5|'|6|"`
}

test "a hyphenated word is the same wherever its line breaks" {
  expect split(each("lowincome", "low-income", "low-\r\n  income", "low\u{ad}\nin\u{200b}come"))
    == "lowincome"
  expect split("10-\nyear") == "10|-|year"
  expect split(each("may--pay", "may—\npay", "may — pay")) == "may|—|pay"
}

test "tokens are in order, and each is a stretch of the text" (text: Text) {
  var reached = 0
  for token in join_hyphenated(scan(text)) {
    expect reached <= token.span.start < token.span.end
    expect text.slice(token.span.start, token.span.end) is not none
    reached = token.span.end
  }
}

test "every letter and digit is in a token" (text: Text) {
  found = join_hyphenated(scan(text))
  for (at, c) in unicode.char_indices(text) {
    if not unicode.is_letter(c) and not c.is_digit() { continue }
    expect found.any(it => it.span.start <= at < it.span.end and it.text.chars.has(c))
  }
}

const quotation_marks = [("“", "”"), ("‘", "’"), (`"`, `"`), ("'", "'"), ("``", "''"), ("‘‘", "’’")]

test "quoting a text leaves its tokens as they were, at any depth" (choices: [u8; 4]) {
  endings = ["fee", "2028", "$1,000", "5."]
  var plain = "", quoted = ""
  for depth in 0..1 + choices[0] % 3 {
    (open, close) = quotation_marks[(Int(choices[1]) + depth) % quotation_marks.size]
    ending = endings[Int(choices[2 + depth % 2]) % endings.size]
    plain = "term {plain} {ending}"
    quoted = "{open}term {quoted} {ending}{close}"
  }

  expect split(quoted) == split(plain)
}

test "feet and inches differ, inside any quotation" {
  (open, close) = each(quotation_marks)
  (feet, inches) = each(("'", `"`), ("’", "”"))
  expect split("{open}a 5{feet} well{close}") != split("{open}a 5{inches} well{close}")
}
