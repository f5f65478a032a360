// Reads posted texts into words, and keeps the latest in memory, since every follower's passages
// are looked for in the same ones. A posted text never changes, so an entry is never stale.
import cores
import error
import lru { Lru }
import semaphore
import tasks
import ./margins
import ./passage { VersionId }
import ./search { Document }
import ./state { Version, database }
import ./tokens
import ./wording

// A word takes about 130 bytes.
const max_words = 3_000_000

pub locked type Shelf { documents: Lru<VersionId, Frozen<Document>> = Lru(10_000, max_words) }

pub fn Shelf.new() -> Shelf { Shelf {} }

pub fn Shelf.get(edit self, version: VersionId) -> Frozen<Document>? { @documents.get(version) }

pub fn Shelf.put(edit self, version: VersionId, take document: Frozen<Document>) {
  weight = document.words.size
  _ = @documents.put(version, document, weight)
}

pub locked port Recent = Shelf { get, put }

// Texts are read one at a time. Otherwise everyone who highlights a large new bill would read their
// own copy of it, all at once.
pub locked port Reading = semaphore.Semaphore

// Fails with 404 if there's no such version.
pub fn load(version: VersionId) -> Frozen<Document> {
  if Recent.get(version) is some(document) { return document }
  semaphore.with_permit(
    Reading,
    () => Recent.get(version) else read_and_keep(version),
  ) catch tasks.CancelReason(_) {
    fail too_busy()
  }
}

pub fn too_busy() -> error.Error { error.unavailable("there's too much work waiting") }

fn read_and_keep(version: VersionId) -> Frozen<Document> {
  (text, about) = posted(version)
  document = cores.compute(() => Frozen.of(document_of(text, about))) else fail too_busy()

  Recent.put(version, document)
  document
}

fn document_of(text: Str, about: Version) -> Document {
  has_line_numbers = about.has_line_numbers
    or (not about.knew_all_margins and margins.has_compound_numbers(tokens.scan(text)))

  Document(wording.words_of(text, has_line_numbers))
}

fn posted(version: VersionId) -> (Text, Version) {
  state = database.state()
  (error.found(state.texts.get(version)), state.version(version))
}
