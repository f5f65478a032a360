// Runs the built server on the largest bill, passage and insertion that it accepts, and kills it
// while it's checking them.
import exec
import json
import random
import tasks
import ./driver {
  Bill, Passage, bill_ending_in, client_of_admin, finished_feed, made_up_words, post_version, start,
}

fn main() {
  var server = start(), rng = random.new(2)
  api = client_of_admin()
  house = api.post_json<Bill>("/bills", `{"name":"HB 1"}`).id
  senate = api.post_json<Bill>("/bills", `{"name":"SB 2"}`).id

  passage = "The {made_up_words(edit rng, 1_993)} now only costs $500."
  version = post_version(api, house, bill_ending_in(passage, 1))
  highlight = json.object().put("version", version).put("quote", passage).finish()
  tasks.each_index(8, _ => { _ = api.post_json<Passage>("/passages", highlight) })

  rewrapped = passage.replace(" w1", "\n    w1")
  raised = passage.replace("$500", "$750")
  longer = passage.replace(" now only ", " {made_up_words(edit rng, 1_000)} now only ")
  texts = [
    bill_ending_in(rewrapped, 7),
    bill_ending_in(raised, 1),
    bill_ending_in(passage, 3),
    bill_ending_in(longer, 3),
  ]
  for at, bill in [house, house, senate, senate] { _ = post_version(api, bill, texts[at]) }
  _ = exec.stop(server, :kill, 0s)
  server = start()

  updates = finished_feed(api)
  expected = [
    ("kept", rewrapped, 0),
    ("altered", raised, 1),
    ("copied", passage, 0),
    ("altered", longer, 1),
  ]
  if updates.size != 32 { panic("each passage should have four updates") }
  for at, (status, text, change_count) in expected {
    for update in updates[8 * at..8 * at + 8] {
      quote = update.after else panic("the passage wasn't found")
      if update.status != status or update.changes.size != change_count { panic("a wrong report") }
      if quote.text != text or texts[at].slice(quote.start, quote.end) != text {
        panic("a wrong quote")
      }
    }
  }

  if exec.stop(server, :term, 30s) is not :exited(0) { panic("the server didn't stop cleanly") }
}
