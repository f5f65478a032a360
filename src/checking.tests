import server/scenarios { wait }
import ./main { with_server }
import ./passage { Sighting }
import ./readers { news_for, story }
import ./samples { raised, rule }
import ./scenes { add_bill, follow, log_in, make_quiet, post_version, sign_up }
import ./span { Span }

test "a batch isn't saved for a passage that has had a place rejected since it began" (
  is_rejected: Bool,
) {
  highlight = Sighting { version: 1, bytes: Span { start: 0, end: 14 } }
  was = Passage("a", highlight, 1)
  finding = Finding { earlier: highlight, outcome: :dropped }
  var passage = copy was, stored = copy was
  passage.advance("a", [finding])
  if is_rejected { expect stored.reject(1) }

  var state = State {}, tx = saved_state.fake_tx("ann", Moment.epoch())
  state.passages.put(("ann", "0"), Private("ann", stored))
  state.feeds.put("ann", 0)
  save(edit state, edit tx, Batch {
    progress: [Progress { id: "0", was, passage }],
    updates: [Update { passage: "0", version: 1, finding, place: 1 }],
  })

  expect state.updates.size() == Int(not is_rejected)
  expect state.passages.get(("ann", "0"))
    == Private("ann", if is_rejected { stored } else { passage })
}

test "whatever fails, each version is reported once and in order" with scenarios {
  set_time_limit(5m)
  with_server(() => {
    (boss, ann) = (log_in("boss"), sign_up("ann"))
    bill = add_bill(boss, "HB 1")
    _ = follow(ann, post_version(boss, bill, rule).int_at("id"), rule)
    first = boss.with_header("idempotency-key", "first")
    simulate(() => {
      _ = post_version(first, bill, raised)
      wait(1s)
    })

    // Staff who got no reply can't tell if the version was saved, so they try again.
    expect post_version(first, bill, raised).status() == 201
    expect post_version(boss, bill, "Cows moo.").status() == 201
    expect story(ann) == "altered in HB 1, dropped in HB 1"
  })
}

test "posts, follows and unfollows at the same time lose nothing" with scenarios {
  set_time_limit(5m)
  with_server(() => {
    (boss, ann, bo) = (log_in("boss"), sign_up("ann"), sign_up("bo"))
    (house, senate) = (add_bill(boss, "HB 1"), add_bill(boss, "SB 2"))
    _ = post_version(boss, house, rule)
    unwanted = follow(ann, 1, rule).text_at("id")
    statuses = simulate(only: [], () => tasks.map_index(5, task => match task {
      0 => post_version(boss, house, raised).status()
      1 => post_version(boss, senate, rule).status()
      2 => follow(ann, 1, rule).status()
      3 => follow(bo, 1, rule).status()
      else => ann.delete("/passages/{unwanted}").status()
    }))

    expect statuses == [201, 201, 201, 201, 204]
    expected = if ann.get("/versions/2").text_at("bill") == house {
      "altered in HB 1, copied in SB 2"
    } else {
      "copied in SB 2, altered in HB 1"
    }

    expect story(ann) == expected and story(bo) == expected
  })
}

test "a batch of checks that ends partway through a version loses and repeats nothing"
    with scenarios {
  set_time_limit(5m)
  with_server(() => {
    (boss, ann) = (log_in("boss"), sign_up("ann"))
    bill = add_bill(boss, "HB 1")
    for _ in 0..=200 { expect post_version(boss, bill, rule).status() == 201 }

    // Passages that are followed at once are checked together, 1,000 updates at a time.
    ids = tasks.map_index(7, _ => follow(ann, 1, rule).text_at("id"))
    expected = List.filled_by(200, at => "{at + 2} kept")
    expect news_for(ann) == Map.of(ids, id => (id, expected))
  })
}

test "a member who leaves while being checked leaves nothing behind" with scenarios {
  set_time_limit(5m)
  with_server(() => {
    (boss, ann) = (log_in("boss"), sign_up("ann"))
    bill = add_bill(boss, "HB 1")
    _ = follow(ann, post_version(boss, bill, rule).int_at("id"), rule)
    make_quiet(ann)
    simulate(only: [], () => tasks.each_index(2, task => {
      reply = if task == 0 { post_version(boss, bill, raised) } else { ann.delete("/me") }
      expect reply.status() is 201 | 204
    }))

    wait(1h)
    for name in ["passages", "updates", "feeds", "quiet"] {
      expect scenarios.stored_rows(name).is_empty()
    }

    // A job that still failed would be logged under its queue's name.
    since = scenarios.checkpoint()
    wait(2h)
    expect not since.was_logged("checks")
  })
}
