const posted = "§ 1. A fee. A fee is due."

test "a selection is a quote, offsets or both" {
  selection = each(
    Selection { quote: "A fee is" },
    Selection { start: 13, end: 21 },
    Selection { quote: "A fee is", start: 13 },
    Selection { quote: "A fee is", start: 13, end: 21 },
  )

  expect selection.locate(posted) == Span { start: 13, end: 21 }
}

test "a quote that occurs twice needs its start" {
  expect Selection { quote: "A fee" }.locate(posted) fails error.Error { code: "ambiguous", .. }
  expect Selection { quote: "A fee", start: 13 }.locate(posted) == Span { start: 13, end: 18 }
}

test "a selection that isn't a stretch of the text is refused" {
  selection = each(
    Selection { quote: "a fee" },
    Selection { quote: "" },
    Selection { quote: "A fee", start: 7 },
    Selection { start: 1, end: 5 },  // inside the §
    Selection { start: 5, end: 5 },
    Selection { start: 9, end: 5 },
    Selection { start: 5, end: 99 },
  )

  expect selection.locate(posted) fails error.Error { code: "bad_selection", .. }
  expect each(Selection {}, Selection { start: 5 }, Selection { end: 5 })
    .locate(posted) fails error.Error { status: 400, .. }
}

test "whatever is selected can be quoted" (text: Text, selection: Selection) {
  var state = State {}
  state.texts.put(1, text)
  bytes = selection.locate(text) catch _ { return }
  expect quote(state, 1, bytes).text.bytes == text.bytes[bytes.start..bytes.end]
}
