import server/private_rows { Private }
import server/saved_state
import server/scenarios
import ./main { with_server }
import ./passage { Finding, Passage, Sighting }
import ./readers { feed_of }
import ./scenes { follower_of, log_in }
import ./state { Version }

test "an update that was stored with no place is about its bill's first, even once that's rejected" {
  highlight = Sighting { version: 1, bytes: Span { start: 0, end: 14 } }
  finding = Finding { earlier: highlight, outcome: :copied(highlight.bytes, []) }
  var followed = Passage("a", highlight, 1), state = State {}
  followed.advance("b", [none, finding, finding])
  expect followed.reject(2)

  state.passages.put(("ann", "0"), Private("ann", followed))
  state.versions.put(2, Version {
    bill: "b",
    label: "Filed",
    commentary: "",
    has_line_numbers: false,
    posted_at: Moment.epoch(),
  })

  viewer = access.writer_for(saved_state.fake_tx("ann", Moment.epoch()))
  expect place_of(state, viewer, Update { passage: "0", version: 2, finding }) == 2
}

test "an update has its version's label and commentary, and its offsets count bytes"
    with scenarios {
  with_server(() => {
    own = "Each hauler shall pay a permit fee of $500."
    (ann, boss) = (follower_of(own, ["§ 1. {own}"]), log_in("boss"))
    version = json.object()
      .put("label", "Engrossed")
      .put("commentary", "The fee rose.")
      .put("text", "§ 2. “{own.replace("500", "750")}”")
    _ = boss.post("/bills/{boss.get("/versions/1").text_at("bill")}/versions", version.finish())

    [update] = feed_of(ann) else panic("there should be one update")
    expect update.version_label == "Engrossed" and update.version_commentary == "The fee rose."
    expect update.comments.is_empty()
    expect update.before is readers.Quote { start: 6, end: 49, .. }
    expect update.after is some(readers.Quote { start: 9, end: 52, .. })
    expect update.changes == [
      readers.Change {
        removed: readers.Quote { version: 1, start: 45, end: 48, text: "500" },
        added: readers.Quote { version: 2, start: 48, end: 51, text: "750" },
      },
    ]
  })
}
