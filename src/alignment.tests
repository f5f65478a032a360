import ./marked { stretch }

fn places(passage: Str, text: Str) -> List<Text> {
  words = wording.words_of(text, false)
  found = align(wording.words_of(passage, false), words, Span { start: 0, end: words.size })
  found.map(it => stretch(text, wording.bytes_of(words[it.in_text.start..it.in_text.end])))
}

const rule = "Each hauler must file a yearly report listing 12 routes"

expect places(rule, "Nothing like it here.").is_empty()

expect places(rule, "").is_empty()

test "an alignment spans changed, inserted and removed words" {
  later = each(
    rule,
    "Each hauler must file a monthly report listing 40 routes",
    "Each hauler must file, with the clerk of each county where it works, a yearly report",
    "Each hauler must report listing 12 routes",
  )

  expect places(rule, "Bees buzz. {later} today. Cows moo.") == [later]
}

test "a weak alignment is found right after a strong one" {
  expect places(rule, "{rule} hauler must file") == [rule, "hauler must file"]
}

const few_words = ["fee", "the", "5", "7", "permit", "."]

fn words_from(choices: [u8]) -> Text { choices.map(choice => few_words[choice % 6]).join(" ") }

test "an exact copy is always found" (before: List<u8>, middle: List<u8>, after: List<u8>) {
  passage = "fee {words_from(middle)} permit"
  expect places(passage, "{words_from(before)} {passage} {words_from(after)}").has(passage)
}
