// A quiet passage's feed has only the news.
import tasks
import server/scenarios { TestClient, anonymous, kill, start }
import ./main { with_server }
import ./readers { feed_of, page_at, reports, told_of }
import ./samples { leash, sections, sentence }
import ./scenes {
  add_bill, comment_on, follow, follower_in, follower_of, log_in, make_ordinary, make_quiet,
  places_of, post_version, quiet_path, sign_up,
}

with scenarios

// Whether each of a member's passages is quiet, which both routes that show it have to agree on.
fn quietness(member: TestClient) -> List<Text> {
  reply = member.get("/passages")
  List.filled_by(reply.int_at("passages.size"), at => {
    alone = member.get("/passages/{reply.text_at("passages.{at}.id")}").json_at("is_quiet")
    expect reply.json_at("passages.{at}.is_quiet") == alone
    alone
  })
}

test "a passage is ordinary until it's made quiet, which outlasts a crash and ends with it" {
  with_server(() => {
    ann = follower_in("F H D")
    expect quietness(ann) == ["false"]
    make_quiet(ann)
    expect follow(ann, 1, sentence("F")).json_at("is_quiet") == "false"

    scenarios.power_loss()
    start([])
    expect quietness(ann) == ["true", "false"]
    make_ordinary(ann)
    expect quietness(ann) == ["false", "false"]

    make_quiet(ann)
    path = quiet_path(ann)
    expect ann.delete(path.trim_suffix("/quiet")).status() == 204
    expect ann.put(path, "").status() == 404 and scenarios.stored_rows("quiet").is_empty()
  })
}

// Posts later versions of the first bill, each with these sentences.
fn amend(versions: [Str]) {
  boss = log_in("boss")
  house = boss.get("/versions/1").text_at("bill")
  for names in versions {
    expect post_version(boss, house, sections(names)).status() == 201
  }
}

// A page of a member's feed, as in "2 altered, 4 dropped, more".
fn page_of(member: TestClient, query: Str = "") -> Text {
  page = page_at(member, query)
  var told = page.updates.map(it => "{it.number} {it.status}")
  if page.has_more { told.push("more") }
  told.join(", ")
}

test "only its member makes a passage quiet, and only for that member" {
  with_server(() => {
    (ann, bo) = (follower_in("F D"), sign_up("bo"))
    _ = follow(bo, 1, sentence("F"))
    path = quiet_path(ann)
    for method in ["PUT", "DELETE"] {
      expect anonymous().call(method, path, "").status() == 401
      for other in [bo, log_in("boss")] { expect other.call(method, path, "").status() == 404 }
      expect ann.call(method, "/passages/unknown/quiet", "").status() == 404
    }

    for _ in 0..2 { make_ordinary(ann) }
    for _ in 0..2 { make_quiet(ann) }
    expect quietness(ann) == ["true"] and quietness(bo) == ["false"]

    amend(["D F"])
    expect page_of(ann) == "" and page_of(bo) == "1 kept"
  })
}

test "a quiet passage's feed has only the news, until it's ordinary again" {
  with_server(() => {
    ann = follower_in("F D")
    make_quiet(ann)
    amend(["D F", "F900 D", "D F900", "D"])
    expect page_of(ann) == "2 altered, 4 dropped" and reports(ann)[0] == "altered 500>900"
    expect page_of(ann, "limit=1") == "2 altered, more"
    for after in [2, 3] { expect page_of(ann, "after={after}&limit=1") == "4 dropped" }

    kill()
    start([])
    expect page_of(ann) == "2 altered, 4 dropped"
    make_ordinary(ann)
    expect page_of(ann) == "1 kept, 2 altered, 3 kept, 4 dropped"
  })
}

test "earlier updates are hidden too, and count neither for a page's limit nor as more" {
  with_server(() => {
    ann = follower_in("F D")
    amend(List.filled(60, "F D") + ["F900 D", "F900 D"])
    expect page_of(ann, "after=60") == "61 altered, 62 kept"
    make_quiet(ann)
    expect page_of(ann, "limit=1") == "61 altered"
  })
}

test "a quiet passage's copies are shown, even unchanged, and hidden once they're kept" {
  with_server(() => {
    ann = follower_in("F D")
    make_quiet(ann)
    senate = add_bill(log_in("boss"), "SB 2")
    expect ["D F", "F D", "F D F900"].map(it => told_of(ann, senate, it))
      == ["2 copied F", "", "3 copied 500>900 F900"]
    expect page_of(ann) == "1 copied, 4 copied" and places_of(ann) == [1, 2, 3]
  })
}

test "a comment doesn't show a quiet passage's update, and other passages' are still shown" {
  with_server(() => {
    ann = follower_in("F H D")
    grants = follow(ann, 1, sentence("H")).text_at("id")
    make_quiet(ann)
    amend(["H D F"])
    _ = comment_on(log_in("boss"), 2, "$500", "Too much.")
    expect reports(ann) == ["kept"] and feed_of(ann)[0].passage == grants
  })
}

test "a quiet passage's member is told when a dropped place comes back unchanged" {
  with_server(() => {
    ann = follower_in("F D")
    make_quiet(ann)
    amend(["D", "D F", "F D", "F900 D"])
    expect page_of(ann) == "1 dropped, 2 kept, 4 altered"
    expect feed_of(ann)[1].is_restored
  })
}

test "a quiet passage's member hears of a new charge, but not of square brackets around it" {
  with_server(() => {
    own = "Each hauler shall pay a permit fee of $500 for each truck"
    listed = "{own.replace("$", "(1) $")}; and (2) $900 for each trailer"
    texts = [own, listed, "{listed}, plus $5"].map(it => "Dogs must sit. {it}. {leash}")
    ann = follower_of(own, [texts[0], texts[1], texts[2], "[{texts[2]}]"])
    expect reports(ann)
      == ["altered >; and (2) $900 for each trailer", "altered >, plus $5", "kept"]
    expect ann.put("/passages/{ann.get("/passages").text_at("passages.0.id")}/quiet", "").status()
      == 204
    expect page_of(ann) == "1 altered, 2 altered"
  })
}

test "making a passage quiet while it's being checked changes no update or number" {
  set_time_limit(5m)
  with_server(() => {
    (ann, bo, boss) = (follower_in("F H D"), sign_up("bo"), log_in("boss"))
    for (member, name) in [(ann, "H"), (bo, "F"), (bo, "H")] {
      _ = follow(member, 1, sentence(name))
    }

    for member in [ann, bo] { expect page_of(member) == "" }
    (house, path) = (boss.get("/versions/1").text_at("bill"), quiet_path(ann))
    statuses = simulate(only: [], () => tasks.map_index(2, task => {
      if task == 0 { return post_version(boss, house, sections("F S D")).status() }
      ann.put(path, "").status()
    }))

    expect statuses == [201, 204]
    expect page_of(ann) == "2 altered" and quietness(ann) == ["true", "false"]
    make_ordinary(ann)
    for member in [ann, bo] { expect page_of(member) == "1 kept, 2 altered" }
  })
}
