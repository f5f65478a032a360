import server/private_rows { Private }
import server/saved_state
import server/scenarios
import ./main { with_server }
import ./passage { Finding, Passage, Sighting }
import ./readers { feed_of, story }
import ./samples { raised, rule }
import ./scenes { add_bill, follow, follower_of, log_in, post_version, sign_up }
import ./state { Version }

test "an update that was stored with no place is about its bill's first, even once that's rejected" {
  highlight = Sighting { version: 1, bytes: Span { start: 0, end: 14 } }
  finding = Finding { earlier: highlight, outcome: :copied(highlight.bytes, []) }
  var followed = Passage("a", highlight, 1), state = State {}
  followed.advance("b", [none, finding, finding])
  expect followed.reject(2)

  state.passages.put(("ann", "0"), Private("ann", followed))
  state.versions.put(2, Version {
    bill: "b",
    label: "Filed",
    commentary: "",
    has_line_numbers: false,
    posted_at: Moment.epoch(),
  })

  viewer = access.writer_for(saved_state.fake_tx("ann", Moment.epoch()))
  expect place_of(state, viewer, Update { passage: "0", version: 2, finding }) == 2
}

test "an update has its version's label and commentary, and its offsets count bytes"
    with scenarios {
  with_server(() => {
    own = "Each hauler shall pay a permit fee of $500."
    (ann, boss) = (follower_of(own, ["§ 1. {own}"]), log_in("boss"))
    version = json.object()
      .put("label", "Engrossed")
      .put("commentary", "The fee rose.")
      .put("text", "§ 2. “{own.replace("500", "750")}”")
    _ = boss.post("/bills/{boss.get("/versions/1").text_at("bill")}/versions", version.finish())

    [update] = feed_of(ann) else panic("there should be one update")
    expect update.version_label == "Engrossed" and update.version_commentary == "The fee rose."
    expect update.comments.is_empty()
    expect update.before is readers.Quote { start: 6, end: 49, .. }
    expect update.after is some(readers.Quote { start: 9, end: 52, .. })
    expect update.changes == [
      readers.Change {
        removed: readers.Quote { version: 1, start: 45, end: 48, text: "500" },
        added: readers.Quote { version: 2, start: 48, end: 51, text: "750" },
      },
    ]
  })
}

test "a feed tells a passage's story across two bills" with scenarios {
  with_server(() => {
    (boss, ann) = (log_in("boss"), sign_up("ann"))
    (house, senate) = (add_bill(boss, "HB 1"), add_bill(boss, "SB 2"))
    id = follow(ann, post_version(boss, house, "Sec. 1. {rule}").int_at("id"), rule).text_at("id")
    rewrapped = rule.replace("county ", "coun-\n  ty ")
    for (bill, text) in [
      (house, "Sec. 1. Cows moo.\nSec. 2. (a) {rewrapped}"),
      (senate, "Bees buzz."),
      (house, "Sec. 1. Cows moo. Sec. 2. {raised}"),
      (senate, "Bees buzz. “§ 9. {raised.replace("must", "must not")}”"),
      (house, "Cows moo."),
      (senate, "Bees buzz. {raised}"),
    ] {
      expect post_version(boss, bill, text).status() == 201
    }

    expect story(ann)
      == "kept in HB 1, altered in HB 1, copied in SB 2, dropped in HB 1, altered in SB 2"

    reply = ann.get("/feed")
    expect reply.text_at("updates.0.after.text") == rewrapped
    expect reply.text_at("updates.1.changes.0.removed.text") == "500"
    expect reply.text_at("updates.1.changes.0.added.text") == "750"
    expect reply.text_at("updates.2.changes.0.added.text") == "not"
    expect reply.text_at("updates.3.before.text") == raised
    expect reply.json_at("updates.3.after") == "null"
    expect reply.text_at("updates.4.changes.0.removed.text") == "not"

    expect feed_of(ann).map(it => it.place) == [1, 1, 2, 1, 2]

    places = ann.get("/passages/{id}")
    expect places.int_at("places.0.place") == 1 and places.int_at("places.1.place") == 2
    expect places.json_at("places.0.is_dropped") == "true"
    expect places.json_at("places.1.is_dropped") == "false"

    page = ann.get("/feed?after=2&limit=2")
    expect page.int_at("updates.0.number") == 3 and page.json_at("has_more") == "true"
    expect ann.get("/feed?after=4").json_at("has_more") == "false"
    expect story(boss) == ""
  })
}

test "a late follower catches up, and one who stops hears no more" with scenarios {
  with_server(() => {
    (boss, ann) = (log_in("boss"), sign_up("ann"))
    (house, senate) = (add_bill(boss, "HB 1"), add_bill(boss, "SB 2"))
    for bill in [senate, senate, house, house] { _ = post_version(boss, bill, rule) }
    id = follow(ann, 3, rule).text_at("id")
    expect story(ann) == "copied in SB 2, kept in HB 1"

    expect ann.delete("/passages/{id}").status() == 204
    _ = post_version(boss, house, raised)
    expect story(ann) == ""

    // A client that has read up to number 2 mustn't miss this one.
    _ = follow(ann, 5, raised)
    expect feed_of(ann)[0].number == 3
  })
}
