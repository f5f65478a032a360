import random
import ./marked { stretch }

fn matches(passage: Str, text: Str, percent: Int = 50) -> List<Text> {
  document = Document(wording.words_of(text, false))
  found = document.find(wording.words_of(passage, false), percent, :present)
  found.map(at => stretch(text, wording.bytes_of(document.words[at.start..at.end])))
}

const rule = "A hauler shall pay a permit fee of $500."

test "a match takes in the words that replaced the passage's first and last" {
  later = each(
    "No hauler shall pay a permit fee of $500.",
    "If the board so orders, a hauler shall pay a permit fee of $500.",
    "A hauler shall pay a permit fee of $750.",
    "A hauler shall pay a permit fee of $500 for each truck that it owns.",
    "A hauler shall pay a permit fee set by the board.",
  )

  expect matches(rule, "Bees buzz. {later} Cows moo.") == [later]
}

test "a match of part of a sentence stays about as long" {
  expect matches("pay a permit fee yearly", "All must pay a permit fee monthly to the clerk.")
    == ["pay a permit fee monthly"]
}

test "a match doesn't take in the sentence that replaced one of its own" {
  expect matches("{rule} Fees double.", "{rule} Cows moo.") == [rule]
  expect matches(rule, "(Dig.) {rule[2..]}") == [rule[2..]]
  expect matches(rule, "Dig; and a hauler shall pay a permit fee of $500.") == [rule.lower_ascii()]
}

test "a provision is found when all of its figures have changed" {
  later = "Rates are 6, 11, 16 and 21 cents."
  expect matches("Rates are 5, 10, 15 and 20 cents.", later, 100) == [later]
}

test "common words alone don't make a match" {
  expect matches(rule, "A judge shall set a bail amount of $500.").is_empty()
}

fn filler(edit rng: random.Rng, count: Int) -> Text {
  List.filled_by(count, _ => "w{rng.below(300)}").map(word => word.replace("1", "l")).join(" ")
}

test "a passage of any length is found in a long text, with up to a fifth of it changed" (
  seed: u32,
  length: u8,
  is_edited: Bool,
) {
  var rng = random.new(u64(seed))
  passage = filler(edit rng, Int(length) + 4)
  var words = passage.words().map(word => "{word}")
  if is_edited {
    for at in 4..words.size - 3 by 5 { words[at] = "changed" }
  }

  later = words.join(" ")
  expect matches(passage, "{filler(edit rng, 500)}. {later}. {filler(edit rng, 500)}", 80)
    == [later]
}

test "in a text that's too repetitive to search in full, the closest regions come first" {
  passage = wording.words_of(rule, false)
  near_miss = "A hauler shall pay a bond. "
  document = Document(wording.words_of("{near_miss.repeat(100)}{rule} {near_miss}", false))
  expect document.likely_regions(passage, 100_000) is [all] and all.size() > 700
  expect document.likely_regions(passage, 1_000) is [one] and one.start <= 700 and one.end >= 711

  same = Document(wording.words_of("{rule} ".repeat(100), false))
  expect same.likely_regions(passage, 1_100) == [Span { start: 0, end: 100 }]
}
