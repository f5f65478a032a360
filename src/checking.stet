// Checks members' passages against new versions, in the background. A member who is behind has one
// job. It saves each passage's progress together with its updates, so none is lost or repeated.
import cores
import tasks
import server/http
import server/jobs
import server/private_rows { Private }
import server/saved_state { Tx }
import ./access
import ./documents
import ./passage { Finding, Passage, Source, VersionId }
import ./search { Document }
import ./state { State, Update, database }

// A job's owner and its value are both the member's id.
data Checks {}
Checks is jobs.Queue { name = "checks" }

pub fn add_worker(edit router: http.Router<Text>) {
  // A member's feed would stop for good if their job were given up. It would if a try had a time
  // limit too, since all of a passage's places in a bill are checked at once, however many it has.
  options = jobs.Options {
    give_up: :not_ever,
    max_concurrent: 4,
    try_timeout: forever,
    limits: tasks.Limits { cpu: :total(forever) },
  }

  database.background(edit router, operator => {
    Checks {}.run(database, :exact, check_batch, (state, tx, member, batch) => {
      tx.act_for(operator, member)
      save(edit state, edit tx, batch)
    }, options)
  })
}

// Call this in any change that leaves a member with something to check.
pub fn schedule(edit tx: Tx, member: Str) {
  if Checks {}.count_for(tx, member) == 0 { Checks {}.add(edit tx, member, member) }
}

// A passage, as the batch found it and as it leaves it.
data Progress { id: Text, was: Passage, passage: Passage }

data Batch { progress: List<Progress>, updates: List<Update> = [] }

// A batch ends after this much work, so that other members get their turns. Reading texts has a
// limit of its own, or each batch might read the same ones for a single passage.
const batch_time = 1s
const batch_reading_time = 10s
const batch_updates = 1_000

// Holds the texts that the last passage needed. Together they may be too large for the shelf.
type Desk { open: Map<VersionId, Frozen<Document>> = Map(), reading_time: Duration = 0s }

fn Desk.lay_out(edit self, versions: [VersionId]) {
  began = Clock.monotonic()
  @open.retain((version, _) => versions.has(version))

  // Reading a text may push others off the shelf, so those that are there are taken first.
  for version in versions {
    if documents.Recent.get(version) is some(document) { @open[version] = document }
  }

  for version in versions {
    if not @open.has(version) { @open[version] = documents.load(version) }
  }

  @reading_time += Clock.monotonic() - began
}

// Takes the versions in order, and all of the member's passages through each.
fn check_batch(job: jobs.Job<Text>) -> Batch {
  var batch = Batch { progress: passages_behind(job) }
  first = batch.progress.map(it => it.was.checked_through + 1).min() else return batch
  began = Clock.monotonic()
  var desk = Desk {}
  for version in first..=database.state().latest_version() {
    (bill, next) = bill_and_next(version)
    for at in in_turn(batch.progress, bill, version) {
      edit progress = batch.progress[at]
      is_due = progress.passage.is_due(version, bill, next)
      findings = if is_due { examine(progress.passage, bill, version, edit desk) } else { [] }
      progress.passage.advance(bill, findings)
      for (place, finding) in progress.passage.news_in(findings) {
        batch.updates.push(Update { passage: progress.id, version, finding, place })
      }

      if batch.updates.size >= batch_updates
          or Clock.monotonic() - began - desk.reading_time >= batch_time
          or desk.reading_time >= batch_reading_time {
        return batch
      }
    }
  }

  batch
}

// The positions of the passages that come to this version next. Those that need the same texts are
// together, so that each text is read once.
fn in_turn(all: [Progress], bill: Str, version: VersionId) -> List<Int> {
  var turns = List<(List<VersionId>, Int)>()
  for at, progress in all {
    if progress.passage.checked_through + 1 != version { continue }
    turns.push((progress.passage.sources(bill).map(it => it.version), at))
  }

  turns.sorted().map(it => it.1)
}

fn passages_behind(job: jobs.Job<Text>) -> List<Progress> {
  (state, viewer) = (database.state(), access.worker_for(job))
  state.passages.all().under(viewer.member()).to_list().filter_map((((_, id), row)) => {
    passage = try viewer.open(row)
    if passage.checked_through == state.latest_version() { return none }
    Progress { id, was: passage, passage }
  })
}

// The bill that a version is of, and the version of that bill which came next.
fn bill_and_next(version: VersionId) -> (Text, VersionId?) {
  state = database.state()
  bill = state.version(version).bill
  (bill, state.versions.all_with_key(it => it.bill, bill).after(version).limit(1).keys().first())
}

fn version_before(version: VersionId, bill: Str) -> VersionId? {
  state = database.state()
  state.versions
    .all_with_key(it => it.bill, bill)
    .before(version)
    .reversed()
    .limit(1)
    .keys()
    .first()
}

fn examine(followed: Passage, bill: Str, version: VersionId, edit desk: Desk) -> List<Finding?> {
  sightings = followed.sources(bill)
  before = if followed.first_place_in(bill) is none { none } else { version_before(version, bill) }
  desk.lay_out([version, before else version] + sightings.map(it => it.version))
  (previous, later) = (before.map(it => copy desk.open[it]), desk.open[version])
  sources = sightings.map(it => Source { sighting: it, document: desk.open[it.version] })
  cores.compute(() => followed.examine(bill, sources, previous, later.value))
    else fail documents.too_busy()
}

// Since the batch began, the member may have stopped following a passage, or rejected one of its
// places. Then it's checked again, since that place's wording may have found others.
fn save(edit state: State, edit tx: Tx, batch: Batch) {
  (viewer, member) = (access.writer_for(tx), copy tx.user_id)
  var saved = Set<Text>()
  for Progress { id, was, passage } in batch.progress {
    stored = viewer.open(state.passages.get((member, id)) else continue)
    if stored != was { continue }
    if passage.checked_through == was.checked_through { continue }
    state.passages.put((member, id), Private(member, passage))
    saved.add(id)
  }

  for update in batch.updates {
    if saved.has(update.passage) { state.add_update(member, update) }
  }

  if state.is_behind(member) { Checks {}.add(edit tx, member, member) }
}
