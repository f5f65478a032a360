// Each member's feed of what has happened to their passages.
import json { Json }
import server/http { Request, SignedIn }
import server/verbs { Verbs }
import ./access { Viewer }
import ./changes { Change }
import ./comments { CommentView }
import ./paging { PageSize }
import ./passage { VersionId }
import ./quotes { Quote }
import ./span { Span }
import ./state { State, Update, database }

pub fn add_routes(edit router: http.Router<Text>) { router.read("GET /feed", read_feed) }

type Status = kept | altered | dropped | copied

data ChangeView { removed: Quote?, added: Quote? }
ChangeView is Json { writes_null = true }

data UpdateView {
  number: Int,
  passage: Text,
  place: Int,
  status: Status,
  is_restored: Bool,
  bill: Text,
  bill_name: Text,
  version: Int,
  version_label: Text,
  version_commentary: Text,
  posted_at: Moment,
  before: Quote,
  after: Quote?,
  changes: List<ChangeView>,
  comments: List<CommentView>,
}

UpdateView is Json { writes_null = true }

// Whether a quote is of these bytes of a version, or is absent where they are.
spec fn is_of(quote: Quote?, version: VersionId, bytes: Span?) -> Bool {
  span = bytes else return quote is none
  quote is some(it) and it.version == version and it.start == span.start and it.end == span.end
}

spec fn UpdateView.lists(self, changed: [Change], earlier: VersionId) -> Bool {
  @changes.size == changed.size and every i, change in changed {
    is_of(@changes[i].removed, earlier, change.removed)
      and is_of(@changes[i].added, @version, change.added)
  }
}

fn place_of(state: State, viewer: Viewer, update: Update) -> Int {
  if update.place is some(number) { return number }
  row = state.passages.get((viewer.member(), update.passage))
    else panic("a passage's updates are removed with it")

  viewer.open(row)?.first_place_in(state.version(update.version).bill)
    else panic("no place is ever removed")
}

fn view(state: State, viewer: Viewer, number: Int, update: Update) -> UpdateView {
  // The feed shows what was found, with every change, and quotes each side from its own version.
  spec finding = update.finding
  claim match finding.outcome {
    :kept(_) => result.status is :kept and result.changes.is_empty()
    :altered(_, all) => result.status is :altered and result.lists(all, finding.earlier.version)
    :copied(_, all) => result.status is :copied and result.lists(all, finding.earlier.version)
    :dropped => result.status is :dropped and result.changes.is_empty()
  }

  claim is_of(result.before, finding.earlier.version, finding.earlier.bytes)
  claim is_of(result.after, update.version, finding.outcome.bytes())
  claim result.number == number and result.passage == update.passage
  claim if update.place is some(place) { result.place == place }
  claim result.version == update.version and result.is_restored == finding.is_restored

  (earlier, outcome) = (update.finding.earlier, update.finding.outcome)
  (status, changed): (Status, List<Change>) = match outcome {
    :kept(_) => (:kept, [])
    :altered(_, all) => (:altered, all)
    :copied(_, all) => (:copied, all)
    :dropped => (:dropped, [])
  }

  // Comments are looked up now, since staff may add one after the update is made. A dropped passage
  // isn't in the new version, so it gets those from where it was last seen.
  overlapping = if outcome.bytes() is some(bytes) {
    comments.overlapping(state, update.version, changed.filter_map(it => it.added) + [bytes])
  } else {
    comments.overlapping(state, earlier.version, [earlier.bytes])
  }

  version = state.version(update.version)
  UpdateView {
    number,
    passage: update.passage,
    place: place_of(state, viewer, update),
    status,
    is_restored: update.finding.is_restored,
    bill: version.bill,
    bill_name: state.bill(version.bill).name,
    version: update.version,
    version_label: version.label,
    version_commentary: version.commentary,
    posted_at: version.posted_at,
    before: quotes.quote(state, earlier.version, earlier.bytes),
    after: outcome.bytes().map(bytes => quotes.quote(state, update.version, bytes)),
    changes: changed.map(change => ChangeView {
      removed: change.removed.map(bytes => quotes.quote(state, earlier.version, bytes)),
      added: change.added.map(bytes => quotes.quote(state, update.version, bytes)),
    }),
    comments: overlapping,
  }
}

// Returns none for an update that's hidden.
fn shown(state: State, viewer: Viewer, number: Int, update: Update) -> UpdateView? {
  spec is_quiet = state.quiet.row((viewer.member(), update.passage)) is not none
  claim (result is none)
    == (is_quiet and update.finding.outcome is :kept(_) and not update.finding.is_restored)
  claim if result is some(it) { identical(it, view(state, viewer, number, update)) }

  // A place that comes back after a drop is news, even if its wording is kept.
  is_news = update.finding.outcome is not :kept(_) or update.finding.is_restored
  if not is_news and state.is_quiet(viewer.member(), update.passage) { return none }
  view(state, viewer, number, update)
}

// `after` is the number of the last update that the client has.
data FeedWanted is http.Query { after: Size = 0, limit: PageSize = 50 }

// `is_checking` means that some versions haven't been checked yet, so more may be on the way.
data Feed is Json { updates: List<UpdateView>, has_more: Bool, is_checking: Bool }

fn read_feed(caller: SignedIn<Text>, request: Request, wanted: FeedWanted) -> Feed {
  database.read(request, state => {
    viewer = access.viewer_for(caller)
    rows = state.updates.all().under(viewer.member()).after((viewer.member(), wanted.after))
    page = rows.page(
      "",
      wanted.limit,
      ((_, number), row) => shown(state, viewer, number, try viewer.open(row)),
    )
    Feed {
      updates: page.items,
      has_more: page.next is not none,
      is_checking: state.is_behind(viewer.member()),
    }
  })
}
