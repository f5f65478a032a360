// Runs the built server on the largest bill, when that's nothing but look-alikes of a passage.
import exec
import json
import ./driver { Bill, Passage, client_of_admin, finished_feed, post_version, start }

fn fee(amount: Int) -> Text {
  "Each hauler shall pay a permit fee of ${amount} to the department."
}

fn sections_from(amount: Int) -> Text {
  List.filled_by(64_000, at => "SEC. {at + 1}. {fee(amount + at)}\n").join("")
}

fn main() {
  var server = start()
  api = client_of_admin()
  house = api.post_json<Bill>("/bills", `{"name":"HB 1"}`).id
  senate = api.post_json<Bill>("/bills", `{"name":"SB 2"}`).id
  highlight =
    json.object().put("version", post_version(api, house, fee(500))).put("quote", fee(500))
  _ = api.post_json<Passage>("/passages", highlight.finish())

  // Every amount changes in the version that brings in the highlight's own.
  _ = post_version(api, senate, sections_from(1_000))
  _ = post_version(api, senate, sections_from(100_000) + fee(500))
  updates = finished_feed(api)
  expected = ["copied", "altered"].flat_map(status => List.filled_by(5, at => "{at + 2} {status}"))
  if updates.map(it => "{it.place} {it.status}") != expected + ["7 copied"] {
    panic("a wrong report")
  }

  if updates[10].after?.text != fee(500) { panic("a wrong quote") }
  if exec.stop(server, :term, 30s) is not :exited(0) { panic("the server didn't stop cleanly") }
}
