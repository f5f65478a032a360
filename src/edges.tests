import random
import ./drafts { made_up, unrelated_words }
import ./histories { amending, changes_between }
import ./samples { rule }

test "words that are inserted just inside the passage's edge don't push its amount out" {
  capped = "A hauler shall [pay the clerk a fee of up to $500] a year."
  first = capped.replace("up to ", "")
  expect changes_between(first, capped, each("A", "B")) == [">up to"]
  expect changes_between(capped, capped.replace("500", "900")) == ["500>900"]
  expect changes_between("Firms [shall pay the clerk.]", "Firms [shall not pay the clerk.]")
    == [">not"]
}

// The kinds of word that a highlight may begin or end in.
fn edge_words(stem: Str) -> List<Text> {
  ["{stem}ward", "the {stem}ward", "$500", "30 days", "shall", "of 25"]
}

test "a word that stands in its clause stays in the passage, however near its edge" (seed: u32) {
  var rng = random.new(seed)
  [head, tail] = ["front", "back"].map(it => edge_words(it)[rng.below(6)]) else return
  body = List.filled_by(12, n => made_up("own", n)).join(" ")
  inserted = unrelated_words(edit rng)
  (left, right) = (["Dogs bark. ", "Firms "][rng.below(2)], [". Cows moo.", " now."][rng.below(2)])
  amended = each("{head} {inserted} {body} {tail}", "{head} {body} {inserted} {tail}")
  earlier = "{left}[{head} {body} {tail}]{right}"
  expect changes_between(earlier, "{left}[{amended}]{right}", each("A", "B")) == [">{inserted}"]
}

const condition = "the hauler has filed with the county clerk a sworn statement that lists each "
  + "truck that it owns or leases and each depot where it stores waste overnight and the name of "
  + "each driver whom it has employed in the past year and pays a further $100"

test "a long condition at either end of a sentence is added and followed" {
  (sentence, rest) = (rule.trim_suffix("."), rule.trim_prefix("Each"))
  later = each("[{sentence} if {condition}.]", "[If {condition}, each{rest}]")
  expect changes_between("[{rule}]", later) is [change] and change.contains(condition)
  expect changes_between(later, later.replace("100", "900")) == ["100>900"]
}

test "whatever a whole sentence gains at either end is added and followed" (seed: u32) {
  var rng = random.new(seed)
  aside = ["", "in St. Paul", "by 5 p.m. daily", "for the U.S. Army"][rng.below(4)]
  more = "if {unrelated_words(edit rng)} {aside} at $100"
  sentence = ["Each hauler must pay the clerk", "Each hauler must pay Acme Inc."][rng.below(2)]
  joint = [" ", ", ", "—", " — "][rng.below(4)]
  whole = "{sentence.trim_suffix(".")}."
  [earlier, later] = [whole, each("{sentence}{joint}{more}.", "Only {more}, e{whole[1..]}")].map(
    it => "Dogs bark. [{it}] The cows moo."
  ) else return

  changed = changes_between(earlier, later, each("A", "B"))
  expect changed.all(it => it.starts_with(">")) and changed.any(it => it.contains("$100"))
  expect changes_between(later, later.replace("100", "900")) == ["100>900"]
}

test "a match isn't carried past an ordinary period, even if a small letter follows it" {
  expect amending("[{rule}] # dogs bark.", "Some", "").is_empty()
  expect amending("Dogs bark, but you may dig. [# may pay the county clerk.]", "You", "we")
    == ["You>we"]
  expect amending("Dogs bark. [# hauler must pay the county clerk.]", "Each", "any") == ["Each>any"]
}
