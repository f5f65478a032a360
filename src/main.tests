// These tests run the real server on a simulated network, disk and clock.
import json
import random
import server/access_test { Customer }
import server/request_search
import server/scenarios { anonymous }
import server/two_worlds
import ./drafts { Draft }
import ./marked { marked, stretch }
import ./readers { feed_of, reports }
import ./samples { fee, raised, record, rule }
import ./scenes { add_bill, comment_on, follow, follower_of, log_in, post_version, sign_up }

with scenarios

pub fn with_server(scenario: fn()) {
  scenarios.run(main, settings: ["ADMIN_NAME=boss", "ADMIN_PASSWORD=boss password"], scenario)
}

const reporting = "Each broker shall report to the board yearly."

test "a negation in a list's opening clause alters an item, and not the next section" {
  with_server(() => {
    item = "Store sealed containers overnight at a depot."
    text =
      "SEC. 1. A hauler may do any of the following:\n(a) Collect household waste on Sundays.\n"
        + "(b) {item}\nSEC. 2. {reporting}"
    (quote, expected) = each((item, "altered >not, altered not>"), (reporting, "kept, kept"))
    expect reports(follower_of(quote, [text, text.replace("may", "may not"), text])).join(", ")
      == expected
  })
}

test "it reaches through nested lists, however far down" {
  with_server(() => {
    (item, count) = ("Sealed containers of used motor oil.", each(0, 100))
    further = List.filled_by(count, n => "({n + 2}) Haul waste from zone {n}.\n").join("")
    text = "(a) A hauler may do any of the following:\n(1) Collect household waste on Sundays.\n"
      + "{further}({count + 2}) Store these things at a depot:\n(A) Empty bins awaiting repair.\n"
      + "(B) {item}\n(b) {reporting}"
    (quote, expected) = each((item, "altered >not"), (reporting, "kept"))
    expect reports(follower_of(quote, [text, text.replace("may", "may not")])) == [expected]
  })
}

const collect = "Collect yard waste on a public holiday."
const store = "Store loaded trucks overnight on a public street."

test "a negation before a list of dashes alters its later items" {
  with_server(() => {
    dash = each("-", "–")
    list = "A hauler may do the following:\n{dash} {collect}\n{dash} {store}"
    expect reports(follower_of(store, [list, list.replace("may", "may not")])) == ["altered >not"]
  })
}

test "numbering a list of dashes, or joining its lines, is no change" {
  with_server(() => {
    dash = each("-", "–")
    list = "A hauler may do the following:\n{dash} {collect}\n{dash} {store}"
    numbered = "A hauler may do the following:\n(1) {collect}\n(2) {store}"
    ann = follower_of(list, [list, list.replace("\n", " "), numbered])
    expect reports(ann) == ["kept", "kept"]
  })
}

test "a minus sign isn't a label" {
  with_server(() => {
    text = "The adjustment for each hauler is: -$500 per year."
    expect reports(follower_of(text, [text, text.replace("-", "")])) == ["altered ->"]
  })
}

test "a negation after a list alters its first item, and one in the other item doesn't" {
  with_server(() => {
    text = (
      "Any person who#(1) donates food to a charity in good faith; or#(2) delivers donated "
        + "food to a shelter,#shall be liable for any injury that results."
    ).replace("#", each(" ", "\n"))
    (was, now, there, back) = each(
      ("shall", "shall not", "altered >not", "altered not>"),
      ("(1)", "(1) knowingly", "altered >knowingly", "altered knowingly>"),
      ("delivers", "does not deliver", "kept", "kept"),
    )

    later = text.replace(was, now)
    ann = follower_of("donates food to a charity in good faith", [text, later, text])
    expect reports(ann) == [there, back]
  })
}

test "an \"unless\" that joins a list because a period went is a change, and its labels aren't" {
  with_server(() => {
    list = "Any person who (1) donates food to a charity in good faith; or (2) delivers donated "
      + "food to a shelter, shall be liable for any injury"
    (quote, added) = each(
      ("donates food to a charity in good faith", "unless"),
      ("delivers donated food to a shelter", "unless"),
      ("shall be liable for any injury", "unless the food was inspected"),
    )

    first = "{list}. Unless the food was inspected, a court shall award costs."
    second = "{list} unless the food was inspected. A court shall award costs."
    third = second.replace("(1) ", "").replace("(2) ", "")
    expect reports(follower_of(quote, [first, second, third])) == ["altered >{added}", "kept"]
  })
}

test "renumbering \"I.A.\" as \"I.B.\" is no change" {
  with_server(() => {
    (first, later) = ("I.A. {record}\nI.B. {fee}", "I.B. {record}\nI.C. {fee}")
    expect reports(follower_of("{record}\nI.B. {fee}", [first, later])) == ["kept"]
  })
}

test "other initials are wording" {
  with_server(() => {
    (text, was, now) = each(
      ("A teacher must hold a B.#. degree from a college in the state.", "A", "S"),
      ("{fee} N.#. residents shall pay half of that fee.", "Y", "J"),
    )

    (first, later) = (text.replace("#", was), text.replace("#", now))
    expect reports(follower_of(first, [first, later])) == ["altered {was}>{now}"]
  })
}

test "margins that give a page or say \"line\" are line numbers" {
  with_server(() => {
    margin = each("1.", "1-", "line ")
    first = "#1 Each hauler shall pay\n#2 a permit fee of\n#3 2.5 percent of its receipts\n#4 to the department."
    second = "#1 Each hauler shall pay a permit\n#2 fee of 2.5 percent of its\n#3 receipts to the department."
    texts = [first, second, first.replace("2.5", "3.5")].map(it => it.replace("#", margin))
    ann = follower_of(texts[0].trim_prefix("{margin}1 "), texts.map(it => it[..]))
    expect reports(ann) == ["kept", "altered 2.5>3.5"]
    for id in 1..=3 {
      expect ann.get("/versions/{id}").json_at("line_numbers") == "true"
    }
  })
}

test "a running header isn't wording, and an unnumbered row beside it is" {
  with_server(() => {
    turn = "- 1 -\n\u{c}H.B. No. 12\n"
    first = "1 Each hauler shall\n2 pay a permit\n3 fee of $500\n{turn}1 to the department\n2 before it collects\n3 any waste."
    second = "1 Each hauler shall pay\n2 a permit fee of\n3 $500 to the department\n{turn}1 before it\n2 collects any\n3 waste."
    third = second.replace(turn, "Broker permit ..... 120\n{turn}")
    fourth = third.replace("120", "150")
    ann = follower_of(first[2..], [first, second, third, fourth])
    expect reports(ann) == ["kept", "altered >Broker permit ..... 120", "altered 120>150"]
    expect feed_of(ann)[0].after?.text == second[2..]
  })
}

test "a feed keeps a drawn bill's passage through reprintings, and not through an amendment" (
  seed: u32,
) {
  var rng = random.new(seed)
  draft = Draft.drawn(edit rng)
  printings = [draft, draft, draft, draft.amended(edit rng)].map(it => marked(it.printed(edit rng)))
  with_server(() => {
    (boss, ann) = (log_in("boss"), sign_up("ann"))
    (house, senate) = (add_bill(boss, "HB 1"), add_bill(boss, "SB 2"))
    for at, bill in [house, house, senate, house] {
      _ = post_version(boss, bill, printings[at].text)
    }

    highlight = json.object()
      .put("version", 1)
      .put("start", printings[0].bytes.start)
      .put("end", printings[0].bytes.end)
    expect ann.post("/passages", highlight.finish()).status() == 201

    // The other bill may have look-alikes, which are copies too.
    own = feed_of(ann).filter(it => it.version != 3 or it.after?.start == printings[2].bytes.start)
    expect own.map(it => it.report()) is ["kept", "copied", amended]
      and amended.starts_with("altered ")
    for at, it in printings[1..] {
      expect own[at].after?.text == stretch(it.text, it.bytes)
      expect own[at].after?.start == it.bytes.start
    }
  })
}

// Bills belong to no member, so they're posted before any customer is set up.
fn with_bill(scenario: fn()) {
  with_server(() => {
    boss = log_in("boss")
    bill = add_bill(boss, "HB 1")
    _ = post_version(boss, bill, rule)
    with_comment = `{"label":"Amended","text":"RULE","comments":[{"quote":"$750","text":"Up."}]}`
    _ = boss.post("/bills/{bill}/versions", with_comment.replace("RULE", raised))
    _ = comment_on(boss, 2, "$750", "Too much.")
    scenario()
  })
}

// A customer here is one member, who follows a passage that has since changed.
fn set_up_customer(name: Str) -> Customer {
  (boss, owner, spare) = (log_in("boss"), sign_up(name), log_in(name))
  _ = follow(owner, 1, rule)
  _ = feed_of(owner)
  Customer {
    people: [owner],
    staff: [boss],
    staff_only: [
      "/staff/*",
      "POST /bills",
      "POST /bills/:id/versions",
      "POST /versions/:id/comments",
      "DELETE /versions/:id/comments/:comment",
    ],
    leavers: [(spare, spare.new_request("POST", "/logout", ""))],
  }
}

test "each route keeps members apart" {
  set_time_limit(5m)
  access_test.run(with_bill, set_up_customer, [:shared("GET /bills/*"), :shared("GET /versions/*")])
}

// This sends thousands of generated requests, and fails if one breaks a rule in state.stet, causes
// a panic or gets a 500.
test "no sequence of requests breaks a rule" (seed: request_search.Seed) {
  request_search.run(with_bill, seed, set_up_customer)
}

test "nobody else can tell what Ann follows" {
  two_worlds.run(with_bill, worlds => {
    (ann, bo) = (set_up_customer("ann").people[0], set_up_customer("bo").people[0])
    _ = worlds.secretly(owner: ann, outsiders: [bo, anonymous()], () => follow(ann, 2, raised))
  })
}
