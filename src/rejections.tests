// A member may reject any place of a passage, and hears no more of it.
import tasks
import server/scenarios { TestClient, anonymous, start }
import ./main { with_server }
import ./readers { feed_of, story, told_of }
import ./samples { sections, sentence }
import ./scenes { add_bill, follow, follower_in, log_in, places_of, post_version, sign_up }

with scenarios

// The path of a place of the member's first passage.
fn place_path(member: TestClient, place: Int) -> Text {
  "/passages/{member.get("/passages").text_at("passages.0.id")}/places/{place}"
}

// Returns a bill in which a follower of P has G as place 2.
fn bill_with_gravel(member: TestClient) -> Text {
  senate = add_bill(log_in("boss"), "SB 2")
  expect told_of(member, senate, "G D").starts_with("2 copied")
  senate
}

test "a rejected place gets no more updates, even after a crash, and hides nothing" {
  with_server(() => {
    ann = follower_in("P D")
    senate = bill_with_gravel(ann)
    expect ann.delete(place_path(ann, 2)).status() == 204
    expect ann.delete(place_path(ann, 2)).status() == 404
    expect places_of(ann) == [1] and story(ann) == "copied in SB 2"

    scenarios.power_loss()
    start([])
    expect told_of(ann, senate, "D G2000") == ""
    expect told_of(ann, senate, "D G2000 P") == "3 copied P"
    expect told_of(ann, senate, "D G2000") == "3 dropped"
    expect places_of(ann) == [1, 3]
  })
}

test "a rejected wording finds no more copies, and is a new place once it has the highlight's words" {
  with_server(() => {
    ann = follower_in("P D")
    (senate, third) = (bill_with_gravel(ann), add_bill(log_in("boss"), "SB 3"))
    is_rejected = each(true, false)
    if not is_rejected {
      expect told_of(ann, third, "T D").starts_with("3 copied")
      expect feed_of(ann)[1].before.text == sentence("G")
      return
    }

    expect ann.delete(place_path(ann, 2)).status() == 204
    expect told_of(ann, third, "T D") == ""
    expect told_of(ann, senate, "P5000 D") == "3 copied 1,000>5,000 P5000"
  })
}

test "a passage whose only place is rejected is still followed by its highlight" {
  with_server(() => {
    ann = follower_in("H D")
    house = ann.get("/versions/1").text_at("bill")
    expect told_of(ann, house, "S D").starts_with("1 altered")
    expect ann.delete(place_path(ann, 1)).status() == 204
    expect places_of(ann).is_empty()
    expect told_of(ann, house, "D S") == ""
    expect told_of(ann, house, "D S H") == "2 copied H"
  })
}

test "only its member rejects a place, and only for that passage" {
  with_server(() => {
    (ann, bo) = (follower_in("P D"), sign_up("bo"))
    _ = follow(bo, 1, sentence("P"))
    (senate, path) = (bill_with_gravel(ann), place_path(ann, 2))
    expect anonymous().delete(path).status() == 401
    for other in [bo, log_in("boss")] { expect other.delete(path).status() == 404 }
    for unknown in [99, 3, 0, -1] { expect ann.delete(place_path(ann, unknown)).status() == 404 }
    expect ann.delete(path).status() == 204
    expect told_of(bo, senate, "G D") == "2 kept G" and story(ann) == "copied in SB 2"

    _ = follow(ann, 1, sentence("P"))
    expect told_of(ann, senate, "G D") == "2 kept G"
  })
}

test "once a rejection is answered, no check that was under way tells of that place" {
  set_time_limit(5m)
  with_server(() => {
    (ann, boss) = (follower_in("P D"), log_in("boss"))
    senate = add_bill(boss, "SB 2")
    _ = told_of(ann, senate, "G D P")
    path = place_path(ann, 2)
    seen = simulate(only: [], () => tasks.map_index(2, task => {
      if task == 0 {
        return post_version(boss, senate, sections("G2000 D P")).int_at("id")
      }

      expect ann.delete(path).status() == 204
      ann.get("/feed").int_at("updates.size")
    }))[1]

    expect told_of(ann, senate, "G D P") == "3 kept P" and places_of(ann) == [1, 3]
    places = feed_of(ann).map(it => it.place)
    expect not places[seen..].has(2) and places.count(it => it == 3) == 3
  })
}
