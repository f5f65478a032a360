// Runs the built server for a member who follows as many passages as they may, all quiet, with
// 100,000 hidden updates before the news and more after it.
import exec
import json
import web
import ./driver { Bill, Feed, Passage, client_of_admin, finished_feed, post_version, start }

const fee = "Each hauler shall pay a permit fee of $500 to the department."

fn expect_page(api: web.Client, after: Int, status: Str, has_more: Bool) {
  page = api.get_json<Feed>("/feed?limit=200&after={after}")
  if page.updates.map(it => it.status) != List.filled(200, "{status}") { panic("a wrong report") }
  if page.has_more != has_more { panic("a wrong has_more") }
}

fn main() {
  var server = start()
  api = client_of_admin()
  house = api.post_json<Bill>("/bills", `{"name":"HB 1"}`).id
  highlight = json.object().put("version", post_version(api, house, fee)).put("quote", fee).finish()
  ids = List.filled_by(1_000, _ => api.post_json<Passage>("/passages", highlight).id)
  for id in ids {
    _ = api.request("/passages/{id}/quiet", web.Request { method: "PUT" })
  }

  for _ in 0..100 { _ = post_version(api, house, fee) }
  for _ in 0..2 { _ = post_version(api, house, fee.replace("500", "900")) }
  if finished_feed(api).first()?.number != 100_001 { panic("a wrong number") }
  expect_page(api, 0, "altered", has_more: true)
  expect_page(api, 100_800, "altered", has_more: false)

  for id in ids {
    _ = api.request("/passages/{id}/quiet", web.Request { method: "DELETE" })
  }

  expect_page(api, 0, "kept", has_more: true)
  expect_page(api, 101_800, "kept", has_more: false)
  if exec.stop(server, :term, 30s) is not :exited(0) { panic("the server didn't stop cleanly") }
}
