// Staff's comments, each of which is on a stretch of one version.
import error
import format { Flat }
import json { Json }
import server/http { Created, Reply, Request, Response, SignedIn, Staff }
import server/saved_state { Tx }
import server/verbs { Verbs }
import ./paging { PageWanted }
import ./passage { VersionId }
import ./quotes { Selection }
import ./span { Span }
import ./state { Comment, CommentText, State, database }

pub fn add_routes(edit router: http.Router<Text>) {
  router.write("POST /versions/:id/comments", add_comment)
  router.read("GET /versions/:id/comments", list_comments)
  router.write("DELETE /versions/:id/comments/:comment", delete_comment)
}

pub data NewComment is Json { on: Flat<Selection>, text: CommentText }

pub data CommentView is Json {
  id: Text,
  version: VersionId,
  start: Int,
  end: Int,
  text: Text,
  posted_at: Moment,
}

fn view(version: VersionId, id: Str, comment: Comment) -> CommentView {
  Comment { bytes: Span { start, end }, text, posted_at } = comment
  CommentView { id, version, start, end, text, posted_at }
}

pub fn save(
  edit state: State,
  edit tx: Tx,
  version: VersionId,
  bytes: Span,
  text: CommentText,
) -> CommentView {
  (id, comment) = (tx.new_id(), Comment { bytes, text, posted_at: tx.now })
  state.comments.insert((version, id), comment)
  view(version, id, comment)
}

spec fn is_on(state: State, version: VersionId, id: Text, stretches: [Span]) -> Bool {
  state.comments.row((version, id)) is some(comment) and any it in stretches {
    max(it.start, comment.bytes.start) < min(it.end, comment.bytes.end)
  }
}

// The comments that overlap any of these stretches of a version, in the order of the text.
pub fn overlapping(state: State, version: VersionId, stretches: [Span]) -> List<CommentView> {
  // Every comment that overlaps is shown, and no other.
  claim every shown in result { is_on(state, version, shown.id, stretches) }
  claim every id: Text {
    if is_on(state, version, id, stretches) {
      any shown in result { shown.id == id }
    }
  }

  var found = List<CommentView>()
  for row in state.comments.all().under(version) {
    invariant every shown in found { is_on(state, version, shown.id, stretches) }
    invariant every id: Text {
      if is_on(state, version, id, stretches) and not _rest.rows_left().has((version, id)) {
        any shown in found { shown.id == id }
      }
    }

    comment = row.value()
    if stretches.any(it => it.overlaps(comment.bytes)) {
      found.push(view(version, row.key().1, comment))
    }
  }

  found.sorted_by(it => (it.start, it.posted_at))
}

fn add_comment(caller: Staff<Text>, request: Request, id: VersionId, new: NewComment) -> Response {
  database.write(request, caller, (state, tx) => {
    bytes = error.found(state.texts.read(id, posted => new.on.value.locate(posted)))
    Created(save(edit state, edit tx, id, bytes, new.text)).respond()
  })
}

data CommentList { comments: List<CommentView>, next: Text? }
CommentList is Json { writes_null = true }

fn list_comments(
  _: SignedIn<Text>,
  request: Request,
  id: VersionId,
  wanted: PageWanted,
) -> CommentList {
  database.read(request, state => {
    if not state.versions.has(id) { fail error.not_found() }
    rows = state.comments.all().under(id)
    page = rows.page(wanted.from, wanted.limit, ((_, key), comment) => view(id, key, comment))
    CommentList { comments: page.items, next: page.next }
  })
}

fn delete_comment(caller: Staff<Text>, request: Request, id: VersionId, comment: Str) -> Response {
  database.write(request, caller, (state, _) => {
    if not state.comments.has((id, comment)) { fail error.not_found() }
    state.comments.remove((id, comment))
    http.empty(204)
  })
}
