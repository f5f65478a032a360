// Gives the built server more large bills than it can keep in memory. Reading one again for each
// passage would take minutes. After `stet build`, run this in an empty folder, with PROGRAM naming
// tmp/main, PORT a free port and URL its address.
import exec
import json
import random
import /test/driver {
  Bill, Passage, bill_ending_in, client_of_admin, finished_feed, made_up_words, post_version, start,
}

fn main() {
  var server = start()
  api = client_of_admin()
  var rng = random.new(3)
  passages = List.filled_by(120, _ => "The {made_up_words(edit rng, 20)} is due.")
  bills = List.filled_by(4, _ => api.post_json<Bill>("/bills", `{"name":"HB 3"}`).id)
  texts = List.filled_by(4, bill => List.filled_by(30, n => copy passages[4 * n + bill]).join(" "))
  versions = List.filled_by(4, at => post_version(api, bills[at], texts[at]))
  for at, passage in passages {
    highlight = json.object().put("version", versions[at % 4]).put("quote", passage).finish()
    _ = api.post_json<Passage>("/passages", highlight)
  }

  for at in [0, 1, 2, 3, 0] {
    _ = post_version(api, bills[at], bill_ending_in(texts[at], 1))
  }

  updates = finished_feed(api)
  if updates.size != 150 or updates.any(it => it.status != "kept") { panic("a wrong report") }

  // Passages that stand in all four need all four at once, to be looked for in a fifth.
  shared = passages[..40].join(" ")
  for at, bill in bills {
    own = List.filled_by(20, n => copy passages[40 + 4 * n + at]).join(" ")
    _ = post_version(api, bill, bill_ending_in("{shared} {own}", 1))
    if finished_feed(api, 150 + 60 * at).size != 60 { panic("a wrong report") }
  }

  _ = post_version(api, api.post_json<Bill>("/bills", `{"name":"HB 4"}`).id, shared)
  copies = finished_feed(api, 150 + 60 * 4)
  if copies.size != 40 or copies.any(it => it.status != "copied") { panic("a wrong report") }
  if exec.stop(server, :term, 30s) is not :exited(0) { panic("the server didn't stop cleanly") }
}
