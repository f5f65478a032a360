import ./passage { Sighting }
import ./span { Span }

test "a batch isn't saved for a passage that has had a place rejected since it began" (
  is_rejected: Bool,
) {
  highlight = Sighting { version: 1, bytes: Span { start: 0, end: 14 } }
  was = Passage("a", highlight, 1)
  finding = Finding { earlier: highlight, outcome: :dropped }
  var passage = copy was, stored = copy was
  passage.advance("a", [finding])
  if is_rejected { expect stored.reject(1) }

  var state = State {}, tx = saved_state.fake_tx("ann", Moment.epoch())
  state.passages.put(("ann", "0"), Private("ann", stored))
  state.feeds.put("ann", 0)
  save(edit state, edit tx, Batch {
    progress: [Progress { id: "0", was, passage }],
    updates: [Update { passage: "0", version: 1, finding, place: 1 }],
  })

  expect state.updates.size() == Int(not is_rejected)
  expect state.passages.get(("ann", "0"))
    == Private("ann", if is_rejected { stored } else { passage })
}
