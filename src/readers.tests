// Reads a member's feed from the real server. All that tests ask of a feed comes through `page_at`.
import json { Json }
import server/scenarios { TestClient, becomes_true }
import ./marked { show_change, show_update }
import ./samples { sections, sentence }
import ./scenes { log_in, post_version }

pub data Quote { version: Int, start: Int, end: Int, text: Text }
pub data Change { removed: Quote?, added: Quote? }
pub data Comment { id: Text, version: Int, start: Int, end: Int, text: Text, posted_at: Text }

pub data Update {
  number: Int,
  passage: Text,
  place: Int,
  status: Text,
  is_restored: Bool,
  bill: Text,
  bill_name: Text,
  version: Int,
  version_label: Text,
  version_commentary: Text,
  posted_at: Text,
  before: Quote,
  after: Quote?,
  changes: List<Change>,
  comments: List<Comment>,
}

// As in "altered 500>750|>not".
pub fn Update.report(self) -> Text {
  show_update(
    @status,
    @changes.map(it => show_change(it.removed?.text else "", it.added?.text else "")),
  )
}

pub data Page is Json { updates: List<Update>, has_more: Bool, is_checking: Bool }

// Waits until all of the member's passages have been checked.
pub fn page_at(member: TestClient, query: Str) -> Page {
  expect becomes_true(15m, () => member.get("/feed").json_at("is_checking") == "false")
  json.decode_strict<Page>(member.get("/feed?{query}").body) catch e { panic("not a feed: {e}") }
}

// All of a member's updates. Expects them to be in order, and each page but the last to be full.
pub fn feed_of(member: TestClient, limit: Int = 200) -> List<Update> {
  var all = List<Update>()
  loop {
    Page { updates, has_more, .. } =
      page_at(member, "limit={limit}&after={all.last()?.number else 0}")
    expect updates.size <= limit and (updates.size > 0 or all.is_empty())
    for update in updates {
      expect update.number > (all.last()?.number else 0)
      all.push(update)
    }

    if not has_more { return all }
    expect updates.size == limit
  }
}

pub fn reports(member: TestClient) -> List<Text> { feed_of(member).map(it => it.report()) }

// A member's feed, as in "kept in HB 1, copied in SB 2".
pub fn story(member: TestClient) -> Text {
  feed_of(member).map(it => "{it.status} in {it.bill_name}").join(", ")
}

// Posts a version that has these sentences, and returns its updates, as in "3 altered 500>750
// F750". Each ends with the name of the sentence that it quotes.
pub fn told_of(member: TestClient, bill: Str, names: Str) -> Text {
  version = post_version(log_in("boss"), bill, sections(names)).int_at("id")
  var told = List<Text>()
  for update in feed_of(member).filter(it => it.version == version) {
    (back, quote) = (if update.is_restored { "back " } else { "" }, update.after?.text else "")
    name = names.words().first_where(it => sentence(it) == quote) else quote
    told.push("{update.place} {back}{update.report()} {name}".trim())
  }

  told.join(", ")
}

// All of a member's updates, by passage.
pub fn news_for(member: TestClient) -> Map<Text, List<Text>> {
  var news = Map<Text, List<Text>>()
  for it in feed_of(member) {
    news.get_or_insert(it.passage, []).push("{it.version} {it.status}")
  }

  news
}
