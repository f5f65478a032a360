fn estimate(earlier: Str, position: Int, later: Str) -> Estimate {
  Landmarks(wording.words_of(earlier, false))
    .estimate(position, Landmarks(wording.words_of(later, false)))
}

test "a word moves with the landmarks around it" {
  expect estimate("a b c x d e f", 3, "q q a b c y y d e f")
    == Estimate { from_left: 5, from_right: 6 }
}

test "a run that occurs twice is no landmark" {
  expect estimate("a b c x", 3, "q a b c q a b c") == Estimate { from_left: 3, from_right: 7 }
}
