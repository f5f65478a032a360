import ./histories { trial }

test "an item gains none of the others when its list loses its labels" {
  labelled =
    "A hauler shall: (1) [keep a written record of every load]. (2) Show that record to an "
      + "inspector. (3) Pay a fee of $500."
  joined = "A hauler shall: [keep a written record of every load]; show that record to an "
    + "inspector; and pay a fee of $500."
  expect trial(labelled, ["A {joined}"]) == ["kept"]
}
