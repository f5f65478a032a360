import ./marked { marked, stretch }

fn fitted(source: Str) -> Text {
  it = marked(source)
  stretch(it.text, fit_to_words(it.words, it.bytes))
}

test "a highlight is moved to whole words" {
  expect fitted("The per[mit fee is du]e now.") == "permit fee is due"
  expect fitted("Fees\n[4. The fee is due.]") == "The fee is due."
  expect fitted("Dig[. (a) The fee is $5,0]00 now.") == "The fee is $5,000"
}

test "a highlight has 4 to 2,000 words" {
  expect fitted(
    each("[SEC. 4. (a)(1)] The fee is due.", "The [fee, is due.]", "A[ ]b")
  ) fails error.Error { code: "too_short", .. }
  expect fitted("[{"fee ".repeat(2_000)}]").size == 7_999
  expect fitted("[{"fee ".repeat(2_001)}]") fails error.Error { code: "too_long", .. }
}
