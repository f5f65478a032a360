// What the scripts share to run the built server, and to make up large bills.
import exec
import json { Json }
import random
import settings
import tasks
import web

data Login is Json { token: Text }
pub data Bill is Json { id: Text }
pub data Version is Json { id: Int }
pub data Passage is Json { id: Text }
pub data Quote is Json { start: Int, end: Int, text: Text }
pub data Change is Json { added: Quote? }

pub data Update is Json {
  number: Int,
  place: Int,
  status: Text,
  after: Quote?,
  changes: List<Change>,
}

pub data Feed is Json { updates: List<Update>, has_more: Bool, is_checking: Bool }

const largest_text = 5_000_000
const password = "a long password"

pub fn start() -> exec.Child {
  program = settings.program("PROGRAM") else panic("PROGRAM isn't set")
  options = exec.Start {
    output: :pipe,
    error: :inherit,
    env: [
      exec.Variable { name: "ADMIN_NAME", value: "boss" },
      exec.Variable { name: "ADMIN_PASSWORD", value: password },
    ],
    overrides: exec.any_environment(),
  }

  :started(server) = exec.start(program, options) else panic("the server didn't start")
  if Exec.stream(server, :output)?.next() is none { panic("the server didn't start") }
  server
}

pub fn made_up_words(edit rng: random.Rng, count: Int) -> Text {
  List.filled_by(count, _ => "w{rng.below(5_000)}").join(" ")
}

// Sections that are numbered from `first`, with `passage` as the last.
pub fn bill_ending_in(passage: Str, first: Int) -> Text {
  var rng = random.new(1), text = "", number = first
  while text.size + passage.size + 1_000 < largest_text {
    text += "SEC. {number}. The {made_up_words(edit rng, 40)} shall pay $5.\n"
    number += 1
  }

  "{text}SEC. {number}. {passage}".pad_end(largest_text)
}

pub fn post_version(api: web.Client, bill: Str, text: Str) -> Int {
  body = json.object().put("label", "Draft").put("text", text).finish()
  api.post_json<Version>("/bills/{bill}/versions", body).id
}

pub fn finished_feed(api: web.Client, after: Int = 0) -> List<Update> {
  for _ in 0..1_800 {
    feed = api.get_json<Feed>("/feed?limit=200&after={after}")
    if not feed.is_checking { return feed.updates }
    _ = tasks.sleep(100ms)
  }

  panic("the feed never caught up")
}

pub fn client_of_admin() -> web.Client {
  url = settings.url("URL") else panic("URL isn't set")
  var api = web.Client { site: web.site(url), timeout: 60s }
  login = json.object().put("name", "boss").put("password", password).finish()
  api.auth = web.bearer_from_secret(api.post_json<Login>("/login", login).token, url)
  api
}
