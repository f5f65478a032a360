const few_words = ["fee", "the", "5", "."]

fn words_from(choices: [u8]) -> List<Word> {
  wording.words_of(choices.map(choice => few_words[choice % 4]).join(" "), false)
}

test "the edits cover both wordings in order, and pair only equal words" (
  x: List<u8>,
  y: List<u8>,
) {
  (earlier, later) = (words_from(x), words_from(y))
  var i = 0, j = 0
  for step in between(earlier, later, word => word.key) {
    match step {
      :same(from, to) => expect from == i and to == j and earlier[i].key == later[j].key
      :removed(from) => expect from == i
      :added(to) => expect to == j
    }

    i += Int(step is not :added(_))
    j += Int(step is not :removed(_))
  }

  expect i == earlier.size and j == later.size
}
