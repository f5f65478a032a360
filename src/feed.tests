import server/private_rows { Private }
import server/saved_state
import ./passage { Finding, Passage, Sighting }
import ./state { Version }

test "an update that was stored with no place is about its bill's first, even once that's rejected" {
  highlight = Sighting { version: 1, bytes: Span { start: 0, end: 14 } }
  finding = Finding { earlier: highlight, outcome: :copied(highlight.bytes, []) }
  var followed = Passage("a", highlight, 1), state = State {}
  followed.advance("b", [none, finding, finding])
  expect followed.reject(2)

  state.passages.put(("ann", "0"), Private("ann", followed))
  state.versions.put(2, Version {
    bill: "b",
    label: "Filed",
    commentary: "",
    has_line_numbers: false,
    posted_at: Moment.epoch(),
  })

  viewer = access.writer_for(saved_state.fake_tx("ann", Moment.epoch()))
  expect place_of(state, viewer, Update { passage: "0", version: 2, finding }) == 2
}
