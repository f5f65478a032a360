import ./histories { changes_between }
import ./samples { hearing, insured, rule }

test "a sentence that was removed isn't found in a stock phrase, or in an older look-alike" {
  (was, now) = each(
    ("", "No van must carry waste of $1,000."),
    ("Vans. {insured}", "Vans. {insured}"),
    (insured.replace("broker", "dealer"), insured.replace("broker", "dealer")),
  )

  others = "{hearing} ".repeat(5)
  expect changes_between("[{rule} {insured}] {others}{was}", "[{rule}] {others}{now}")
    == ["{insured}>"]
}

test "nor does the sentence next to it take its place" {
  other = each(
    "Dogs must sit.",
    "Dogs must carry {"a tag and ".repeat(9)}$5.",
    insured.replace("broker", "dealer"),
  )
  expect changes_between("{other} [{insured} {rule}]", "{other} [{rule}]") == ["{insured}>"]
  expect changes_between("[{rule} {insured}] {other}", "[{rule}] {other}") == ["{insured}>"]
  expect changes_between(
    "[{insured} {rule} {hearing}]",
    "Dogs must sit. [{rule} {hearing}]",
    each("A", "B"),
  ) == ["{insured}>"]
}

test "a list that loses its labels gains nothing" {
  sentence = rule.trim_suffix(".")
  expect changes_between("(1) [{sentence};] and (2) dig.", "[{sentence};] and dig.").is_empty()
}
