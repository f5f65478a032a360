import json
import server/scenarios { anonymous, kill, start }
import ./main { with_server }
import ./readers { reports }
import ./scenes { follow, log_in, post_version, sign_up }

with scenarios

test "line numbers are worked out from three lines, unless staff say whether there are any" {
  with_server(() => {
    three = "1 Each hauler shall pay\n2 a permit fee of\n3 $500 to the department."
    two = "1 Each hauler shall pay\n2 a permit fee of $500."
    cases: List<(Str, Bool?, Str, Str)> = [
      (three, none, "true", "kept"),
      (three, false, "false", "altered 2>|3>"),
      (two, none, "false", "altered 2>"),
      (two, true, "true", "kept"),
    ]

    (text, given, decided, expected) = each(cases)
    (boss, ann) = (log_in("boss"), sign_up("ann"))
    bill = scenes.add_bill(boss, "HB 1")
    var body = json.object().put("label", "Filed").put("text", text)
    if given is some(has_them) { body = body.put("line_numbers", has_them) }
    expect boss.post("/bills/{bill}/versions", body.finish()).json_at("line_numbers") == decided

    expect follow(ann, 1, text[2..]).status() == 201
    _ = post_version(boss, bill, text.lines().map(it => it[2..]).join(" "))
    expect reports(ann) == [expected]
  })
}

test "a name, a commentary and a comment are limited by their bytes" {
  with_server(() => {
    boss = log_in("boss")
    path = "/bills/{scenes.add_bill(boss, "HB 1")}/versions"
    version = `{"label":"Filed","text":"The fee is $5.",#}`
    with_commentary = version.replace("#", `"commentary":"#"`)
    with_comment = version.replace("#", `"comments":[{"quote":"$5","text":"#"}]`)
    for (over, status) in [(0, 201), (1, 400)] {
      name = json.object().put("name", "é".repeat(250 + over))
      expect boss.post("/bills", name.finish()).status() == status
      for (body, limit) in [(with_commentary, 20_000), (with_comment, 10_000)] {
        expect boss.post(path, body.replace("#", "a".repeat(limit + over))).status() == status
      }
    }

    expect boss.get(path).int_at("versions.size") == 2
  })
}

test "only staff add a bill" {
  with_server(() => {
    bill = `{"name":"HB 1"}`
    expect anonymous().post("/bills", bill).status() == 401
    expect sign_up("ann").post("/bills", bill).status() == 403
    expect log_in("boss").post("/bills", bill).text_at("name") == "HB 1"
    expect log_in("boss").post("/bills", `{"name":" "}`).status() == 400
  })
}

test "members read a version exactly as staff posted it, even after a crash" {
  with_server(() => {
    (boss, ann) = (log_in("boss"), sign_up("ann"))
    (bill, text) = (scenes.add_bill(boss, "HB 1"), "1 § 1. The “fee”\r\n2\tis $5\n3 a year. ")
    expect post_version(ann, bill, text).status() == 403
    expect post_version(boss, "unknown", text).status() == 404
    expect post_version(boss, bill, " \n").status() == 400
    id = post_version(boss, bill, text).int_at("id")

    kill()
    start([])
    expect ann.get("/bills").text_at("bills.0.id") == bill
    expect ann.get("/bills/{bill}/versions").json_at("versions.0.line_numbers") == "true"
    expect ann.get("/versions/{id}").text_at("text") == text
    expect ann.get("/versions/{id + 1}").status() == 404
    expect anonymous().get("/versions/{id}").status() == 401
  })
}
