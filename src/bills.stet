// The routes for the bills that staff track, and their versions.
import error
import format { Flat }
import json { Json }
import server/http { Created, Reply, Request, Response, SignedIn, Staff }
import server/verbs { Verbs }
import ./checking
import ./comments { NewComment }
import ./margins
import ./paging { PageWanted }
import ./passage { VersionId }
import ./state { Bill, Name, Version, database, max_comments }
import ./tokens

pub fn add_routes(edit router: http.Router<Text>) {
  router.write("POST /bills", add_bill)
  router.read("GET /bills", list_bills)
  router.read("GET /bills/:id/versions", list_versions)
  router.read("GET /versions/:id", show_version)

  // JSON's escapes can make a text several times larger.
  large = http.Options { max_body: 32_000_000, memory: 1 << 30, cpu: 2s }
  router.with(large, group => group.write("POST /bills/:id/versions", add_version))
}

data NewBill is Json { name: Name }
data BillView is Json { id: Text, name: Text }

fn add_bill(caller: Staff<Text>, request: Request, new: NewBill) -> Response {
  database.write(request, caller, (state, tx) => {
    id = tx.new_id()
    state.bills.insert(id, Bill { name: new.name })
    Created(BillView { id, name: new.name }).respond()
  })
}

data BillList { bills: List<BillView>, next: Text? }
BillList is Json { writes_null = true }

fn list_bills(_: SignedIn<Text>, request: Request, wanted: PageWanted) -> BillList {
  database.read(request, state => {
    rows = state.bills.all()
    page = rows.page(wanted.from, wanted.limit, (id, bill) => BillView { id, name: bill.name })
    BillList { bills: page.items, next: page.next }
  })
}

type BillText = Text
  where not it.is_blank() and it.size <= 5_000_000, "must have 1 to 5,000,000 bytes"

type Commentary = Text where it.size <= 20_000
type NewComments = List<NewComment> where it.size <= max_comments

// `line_numbers` says whether the text has them in its margin. It's worked out if it's left out.
data NewVersion is Json {
  label: Name,
  text: BillText,
  commentary: Commentary = "",
  comments: NewComments = [],
  line_numbers: Bool? = none,
}

data VersionView is Json {
  id: VersionId,
  bill: Text,
  label: Text,
  commentary: Text,
  line_numbers: Bool,
  posted_at: Moment,
}

fn version_view(id: VersionId, version: Version) -> VersionView {
  Version { bill, label, commentary, has_line_numbers, posted_at, .. } = version
  VersionView { id, bill, label, commentary, line_numbers: has_line_numbers, posted_at }
}

fn add_version(caller: Staff<Text>, request: Request, id: Str, new: NewVersion) -> Response {
  has_line_numbers =
    new.line_numbers else request.compute(() => margins.has_line_numbers(tokens.scan(new.text)))

  stretches = request.compute(() => new.comments.map(comment => comment.on.value.locate(new.text)))
  database.write(request, caller, (state, tx) => {
    if not state.bills.has(id) { fail error.not_found() }
    NewVersion { label, commentary, text, .. } = new
    version = Version {
      bill: id,
      label,
      commentary,
      has_line_numbers,
      posted_at: tx.now,
      knew_all_margins: true,
    }

    version_id = state.latest_version() + 1
    state.versions.insert(version_id, version)
    state.texts.insert(version_id, text)
    for at, comment in new.comments {
      _ = comments.save(edit state, edit tx, version_id, stretches[at], comment.text)
    }

    for member in state.feeds.all().keys() { checking.schedule(edit tx, member) }
    Created(version_view(version_id, version)).respond()
  })
}

data VersionList { versions: List<VersionView>, next: Text? }
VersionList is Json { writes_null = true }

fn list_versions(_: SignedIn<Text>, request: Request, id: Str, wanted: PageWanted) -> VersionList {
  database.read(request, state => {
    if not state.bills.has(id) { fail error.not_found() }
    rows = state.versions.all_with_key(it => it.bill, id)
    page = rows.page(wanted.from, wanted.limit, (key, version) => version_view(key, version))
    VersionList { versions: page.items, next: page.next }
  })
}

data VersionWithText is Json { about: Flat<VersionView>, text: Text }

fn show_version(_: SignedIn<Text>, request: Request, id: VersionId) -> VersionWithText {
  database.read(request, state => {
    text = error.found(state.texts.get(id))
    VersionWithText { about: Flat(version_view(id, state.version(id))), text }
  })
}
