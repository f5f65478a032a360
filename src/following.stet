// The routes for the passages that a member follows.
import error
import format { Flat }
import json { Json }
import server/http { Created, Reply, Request, Response, SignedIn }
import server/private_rows { Private }
import server/verbs { Verbs }
import ./access
import ./checking
import ./documents
import ./paging { PageWanted }
import ./passage { Passage, Sighting, VersionId }
import ./quotes { Quote, Selection }
import ./span { Span }
import ./state { State, database }
import ./wording { Word }

pub fn add_routes(edit router: http.Router<Text>) {
  router.read("GET /passages", list)
  router.read("GET /passages/:id", show)
  router.write("DELETE /passages/:id", unfollow)
  router.write("DELETE /passages/:id/places/:place", reject)
  router.write("PUT /passages/:id/quiet", make_quiet)
  router.write("DELETE /passages/:id/quiet", make_ordinary)

  // This may have to read a whole bill into words.
  large = http.Options { max_body: 500_000, memory: 2 << 30, cpu: 2s }
  router.with(large, group => group.write("POST /passages", follow))
}

data PlaceView is Json {
  place: Int,
  bill: Text,
  bill_name: Text,
  is_dropped: Bool,
  last_seen: Quote,
}

data PassageView is Json { id: Text, highlight: Quote, is_quiet: Bool, places: List<PlaceView> }

fn view(state: State, member: Str, id: Str, followed: Passage) -> PassageView {
  var places = List<PlaceView>()
  for at, place in followed.places {
    if place.is_rejected { continue }
    places.push(PlaceView {
      place: at + 1,
      bill: place.bill,
      bill_name: state.bill(place.bill).name,
      is_dropped: place.is_dropped,
      last_seen: quotes.quote(state, place.last_seen.version, place.last_seen.bytes),
    })
  }

  Sighting { version, bytes } = followed.highlight
  PassageView {
    id,
    highlight: quotes.quote(state, version, bytes),
    is_quiet: state.is_quiet(member, id),
    places,
  }
}

// Fewer words than this would match all over the place.
const min_words = 4
const max_words = 2_000

// Moves a highlight's edges to whole words, without any numbering or the end of the clause before.
fn fit_to_words(words: [Word], bytes: Span) -> Span {
  at = wording.positions_in(words, bytes)
  var chosen = words[at.start..at.end]

  // After a title with no period, "4." is read as wording, since it could be an amount.
  if chosen is [number, stop, ..] and number.kind is :amount and stop.kind is :full_stop {
    chosen = chosen[2..]
  }

  while chosen is [first, ..] and (first.kind.ends_clause or first.key == ",") {
    chosen = chosen[1..]
  }

  count = chosen.count(word => not word.is_mark())
  if count < min_words {
    fail error.new(422, "a passage needs at least {min_words} words", code: "too_short")
  }

  if chosen.size > max_words {
    fail error.new(422, "a passage has at most {max_words} words and marks", code: "too_long")
  }

  wording.bytes_of(chosen) else panic("there are some words")
}

data Highlight is Json { version: VersionId, on: Flat<Selection> }

// A posted version never changes, so it's safe to look at this one before the write.
fn follow(caller: SignedIn<Text>, request: Request, new: Highlight) -> Response {
  selected = database.read(request, state => {
    error.found(state.texts.read(new.version, posted => new.on.value.locate(posted)))
  })

  bytes = fit_to_words(documents.load(new.version).words, selected)
  database.write(request, caller, (state, tx) => {
    highlight = Sighting { version: new.version, bytes }
    followed = Passage(state.version(new.version).bill, highlight, state.latest_version())
    id = tx.new_id()
    state.passages.insert((tx.user_id, id), Private(tx.user_id, followed))
    if not state.feeds.has(tx.user_id) { state.feeds.insert(tx.user_id, 0) }
    checking.schedule(edit tx, tx.user_id)
    Created(view(state, tx.user_id, id, followed)).respond()
  })
}

data PassageList { passages: List<PassageView>, next: Text? }
PassageList is Json { writes_null = true }

fn list(caller: SignedIn<Text>, request: Request, wanted: PageWanted) -> PassageList {
  database.read(request, state => {
    viewer = access.viewer_for(caller)
    rows = state.passages.all().under(viewer.member())
    page = rows.page(
      wanted.from,
      wanted.limit,
      ((member, id), row) => view(state, member, id, try viewer.open(row)),
    )
    PassageList { passages: page.items, next: page.next }
  })
}

// Someone else's passage gets 404, as if it didn't exist.
fn show(caller: SignedIn<Text>, request: Request, id: Str) -> PassageView {
  database.read(request, state => {
    viewer = access.viewer_for(caller)
    row = error.found(state.passages.get((viewer.member(), id)))
    view(state, viewer.member(), id, error.found(viewer.open(row)))
  })
}

fn unfollow(caller: SignedIn<Text>, request: Request, id: Str) -> Response {
  database.write(request, caller, (state, tx) => {
    if not state.passages.has((tx.user_id, id)) { fail error.not_found() }
    state.passages.remove((tx.user_id, id))
    state.quiet.remove((tx.user_id, id))
    for (_, number) in state.updates.all_by(it => it.about).under((tx.user_id, id)).keys() {
      state.updates.remove((tx.user_id, number))
    }

    http.empty(204)
  })
}

fn reject(caller: SignedIn<Text>, request: Request, id: Str, place: Int) -> Response {
  database.write(request, caller, (state, tx) => {
    row = error.found(state.passages.get((tx.user_id, id)))
    var followed = error.found(access.writer_for(tx).open(row))
    if not followed.reject(place) { fail error.not_found() }
    state.passages.put((tx.user_id, id), Private(tx.user_id, followed))
    http.empty(204)
  })
}

fn make_quiet(caller: SignedIn<Text>, request: Request, id: Str) -> Response {
  set_quiet(caller, request, id, true)
}

fn make_ordinary(caller: SignedIn<Text>, request: Request, id: Str) -> Response {
  set_quiet(caller, request, id, false)
}

fn set_quiet(caller: SignedIn<Text>, request: Request, id: Str, is_quiet: Bool) -> Response {
  database.write(request, caller, (state, tx) => {
    if not state.passages.has((tx.user_id, id)) { fail error.not_found() }
    state.set_quiet(tx.user_id, id, is_quiet)
    http.empty(204)
  })
}
