// The steps that tests of the real server share.
import json
import server/scenarios { Reply, TestClient, anonymous, as_user }
import ./samples { sections, sentence }

pub fn sign_up(name: Str) -> TestClient {
  as_user(name).with_login(anonymous().post("/join", "name={name}&password={name}+password", :form))
}

pub fn log_in(name: Str) -> TestClient {
  as_user(name)
    .with_login(anonymous().post("/login", "name={name}&password={name}+password", :form))
}

pub fn add_bill(staff: TestClient, name: Str) -> Text {
  staff.post("/bills", json.object().put("name", name).finish()).text_at("id")
}

pub fn post_version(staff: TestClient, bill: Str, text: Str) -> Reply {
  body = json.object().put("label", "Draft").put("text", text).finish()
  staff.post("/bills/{bill}/versions", body)
}

// Posts the versions of a new bill.
pub fn post_bill(versions: [Str]) {
  boss = log_in("boss")
  bill = add_bill(boss, "SB 2")
  for text in versions { expect post_version(boss, bill, text).status() == 201 }
}

pub fn comment_on(staff: TestClient, version: Int, quote: Str, text: Str) -> Text {
  body = json.object().put("quote", quote).put("text", text).finish()
  staff.post("/versions/{version}/comments", body).text_at("id")
}

pub fn follow(member: TestClient, version: Int, quote: Str) -> Reply {
  member.post("/passages", json.object().put("version", version).put("quote", quote).finish())
}

// Posts the versions of a first bill, and returns a member who has followed the quote throughout.
pub fn follower_of(quote: Str, versions: [Str]) -> TestClient {
  (boss, ann) = (log_in("boss"), sign_up("ann"))
  bill = add_bill(boss, "HB 1")
  _ = post_version(boss, bill, versions[0])
  expect follow(ann, 1, quote).status() == 201
  for text in versions[1..] { expect post_version(boss, bill, text).status() == 201 }
  ann
}

// A member who follows the first of these sentences, in a bill that has them all.
pub fn follower_in(names: Str) -> TestClient {
  follower_of(sentence(names.cut(' ').0), [sections(names)])
}

pub fn places_of(member: TestClient) -> List<Int> {
  (reply, path) = (member.get("/passages"), "passages.0.places")
  List.filled_by(reply.int_at("{path}.size"), at => reply.int_at("{path}.{at}.place"))
}

// The path that makes a member's first passage quiet, or ordinary again.
pub fn quiet_path(member: TestClient) -> Text {
  "/passages/{member.get("/passages").text_at("passages.0.id")}/quiet"
}

pub fn make_quiet(member: TestClient) { expect member.put(quiet_path(member), "").status() == 204 }

pub fn make_ordinary(member: TestClient) {
  expect member.delete(quiet_path(member)).status() == 204
}
