fn word_count(text: Str, knew_all_margins: Bool) -> Int {
  about = Version {
    bill: "A",
    label: "Filed",
    commentary: "",
    has_line_numbers: false,
    posted_at: Moment.epoch(),
    knew_all_margins,
  }

  document_of(text, about).words.size
}

test "a stored version's margin is left out only if nobody could have decided to keep it" {
  expect word_count("1.1 pay\n1.2 the\n1.3 fee", knew_all_margins: false) == 3
  expect word_count("1.1 pay\n1.2 the\n1.3 fee", knew_all_margins: true) == 6
  expect word_count("1 pay\n2 the\n3 fee", knew_all_margins: false) == 6
}
