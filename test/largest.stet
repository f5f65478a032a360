// Runs the built server on the largest bill, passage and insertion that it accepts, and kills it
// while it's checking them. Then it's given more such bills than it can keep in memory.
import exec
import json { Json }
import random
import settings
import tasks
import web

data Login is Json { token: Text }
data Bill is Json { id: Text }
data Version is Json { id: Int }
data Passage is Json { id: Text }
data Quote is Json { start: Int, end: Int, text: Text }
data Change is Json { added: Quote? }
data Update is Json { status: Text, after: Quote?, changes: List<Change> }
data Feed is Json { updates: List<Update>, is_checking: Bool }

const largest_text = 5_000_000
const password = "a long password"

fn start() -> exec.Child {
  program = settings.program("PROGRAM") else panic("PROGRAM isn't set")
  options = exec.Start {
    output: :pipe,
    error: :inherit,
    env: [
      exec.Variable { name: "ADMIN_NAME", value: "boss" },
      exec.Variable { name: "ADMIN_PASSWORD", value: password },
    ],
    overrides: exec.any_environment(),
  }

  :started(server) = exec.start(program, options) else panic("the server didn't start")
  if Exec.stream(server, :output)?.next() is none { panic("the server didn't start") }
  server
}

fn made_up_words(edit rng: random.Rng, count: Int) -> Text {
  List.filled_by(count, _ => "w{rng.below(5_000)}").join(" ")
}

// Sections that are numbered from `first`, with `passage` as the last.
fn bill_ending_in(passage: Str, first: Int) -> Text {
  var rng = random.new(1), text = "", number = first
  while text.size + passage.size + 1_000 < largest_text {
    text += "SEC. {number}. The {made_up_words(edit rng, 40)} shall pay $5.\n"
    number += 1
  }

  "{text}SEC. {number}. {passage}".pad_end(largest_text)
}

fn post_version(api: web.Client, bill: Str, text: Str) -> Int {
  body = json.object().put("label", "Draft").put("text", text).finish()
  api.post_json<Version>("/bills/{bill}/versions", body).id
}

fn finished_feed(api: web.Client, after: Int = 0) -> List<Update> {
  for _ in 0..600 {
    feed = api.get_json<Feed>("/feed?limit=200&after={after}")
    if not feed.is_checking { return feed.updates }
    _ = tasks.sleep(100ms)
  }

  panic("the feed never caught up")
}

// Follows passages in four bills by turns, and then the bills grow to the largest size. Reading a
// bill again for each passage would take minutes. `reported` counts the updates so far.
fn check_many_bills(api: web.Client, reported: Int) {
  var rng = random.new(3)
  passages = List.filled_by(120, _ => "The {made_up_words(edit rng, 20)} is due.")
  bills = List.filled_by(4, _ => api.post_json<Bill>("/bills", `{"name":"HB 3"}`).id)
  texts = List.filled_by(4, bill => List.filled_by(30, n => copy passages[4 * n + bill]).join(" "))
  versions = List.filled_by(4, at => post_version(api, bills[at], texts[at]))
  for at, passage in passages {
    highlight = json.object().put("version", versions[at % 4]).put("quote", passage).finish()
    _ = api.post_json<Passage>("/passages", highlight)
  }

  for at in [0, 1, 2, 3, 0] {
    _ = post_version(api, bills[at], bill_ending_in(texts[at], 1))
  }

  updates = finished_feed(api, reported)
  if updates.size != 150 or updates.any(it => it.status != "kept") { panic("a wrong report") }

  // Passages that stand in all four need all four at once, to be looked for in a fifth.
  shared = passages[..40].join(" ")
  for at, bill in bills {
    own = List.filled_by(20, n => copy passages[40 + 4 * n + at]).join(" ")
    _ = post_version(api, bill, bill_ending_in("{shared} {own}", 1))
    if finished_feed(api, reported + 150 + 60 * at).size != 60 { panic("a wrong report") }
  }

  _ = post_version(api, api.post_json<Bill>("/bills", `{"name":"HB 4"}`).id, shared)
  copies = finished_feed(api, reported + 150 + 60 * 4)
  if copies.size != 40 or copies.any(it => it.status != "copied") { panic("a wrong report") }
}

fn main() {
  url = settings.url("URL") else panic("URL isn't set")
  var api = web.Client { site: web.site(url), timeout: 60s }, server = start(), rng = random.new(2)
  login = json.object().put("name", "boss").put("password", password).finish()
  api.auth = web.bearer_from_secret(api.post_json<Login>("/login", login).token, url)
  house = api.post_json<Bill>("/bills", `{"name":"HB 1"}`).id
  senate = api.post_json<Bill>("/bills", `{"name":"SB 2"}`).id

  passage = "The {made_up_words(edit rng, 1_993)} now only costs $500."
  version = post_version(api, house, bill_ending_in(passage, 1))
  highlight = json.object().put("version", version).put("quote", passage).finish()
  tasks.each_index(8, _ => { _ = api.post_json<Passage>("/passages", highlight) })

  rewrapped = passage.replace(" w1", "\n    w1")
  raised = passage.replace("$500", "$750")
  longer = passage.replace(" now only ", " {made_up_words(edit rng, 1_000)} now only ")
  texts = [
    bill_ending_in(rewrapped, 7),
    bill_ending_in(raised, 1),
    bill_ending_in(passage, 3),
    bill_ending_in(longer, 3),
  ]
  for at, bill in [house, house, senate, senate] { _ = post_version(api, bill, texts[at]) }
  _ = exec.stop(server, :kill, 0s)
  server = start()

  updates = finished_feed(api)
  expected = [
    ("kept", rewrapped, 0),
    ("altered", raised, 1),
    ("copied", passage, 0),
    ("altered", longer, 1),
  ]
  if updates.size != 32 { panic("each passage should have four updates") }
  for at, (status, text, change_count) in expected {
    for update in updates[8 * at..8 * at + 8] {
      quote = update.after else panic("the passage wasn't found")
      if update.status != status or update.changes.size != change_count { panic("a wrong report") }
      if quote.text != text or texts[at].slice(quote.start, quote.end) != text {
        panic("a wrong quote")
      }
    }
  }

  check_many_bills(api, updates.size)
  if exec.stop(server, :term, 30s) is not :exited(0) { panic("the server didn't stop cleanly") }
}
