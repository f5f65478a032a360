import ./marked { marked }

// Follows the passage that's marked in a version of bill A through later versions, each of which
// begins with its bill's letter. Returns what's reported for each.
fn history(first: Str, versions: [Str]) -> Text {
  start = marked(first)
  var passage = Passage("A", Sighting { version: 1, bytes: start.bytes }, 1)
  var documents: List<Frozen<Document>> = [Frozen.of(Document(start.words))], told = List<Text>()
  passage.advance("A", none)
  for version in versions {
    (bill, later) = (version[..1], Document(wording.words_of(version[2..], false)))
    sources =
      passage.sources(bill).map(it => Source { sighting: it, document: documents[it.version - 1] })
    finding = passage.examine(bill, sources, later)
    passage.advance(bill, finding?.outcome)
    documents.push(Frozen.of(later))
    told.push(finding.map(describe) else "-")
  }

  told.join(", ")
}

fn describe(finding: Finding) -> Text {
  outcome = match finding.outcome {
    :kept(_) => "kept"
    :altered(_, changed) => "altered {changed.size}"
    :copied(_, changed) => "copied {changed.size} from {finding.earlier.version}"
    :dropped => "dropped"
  }

  if finding.is_restored { "back {outcome}" } else { outcome }
}

const rule = "Each hauler must pay the county clerk $500 for a permit."
const raised = "Each hauler must pay the county clerk $750 for a permit."

test "each version is compared with the one before" {
  expect history("[{rule}]", ["A (b) {rule}", "A {raised}", "A {raised}", "A {rule}"])
    == "kept, altered 1, kept, altered 1"
}

test "a dropped passage is reported once, and again if it comes back" {
  expect history("[{rule}]", ["A Cows moo.", "A Bees buzz.", "A {raised}", "A {raised}"])
    == "dropped, -, back altered 1, kept"
}

test "a passage that died in one bill is found in another" {
  expect history("[{rule}]", ["A Cows moo.", "B Bees buzz.", "B Bees buzz. {raised}"])
    == "dropped, -, copied 1 from 1"
}

test "a passage in two bills is followed in both" {
  versions = ["B {rule}", "A {raised}", "B {rule}", "B Cows moo.", "A {raised}"]
  expect history("[{rule}]", versions) == "copied 0 from 1, altered 1, kept, dropped, kept"
}

test "a copy is compared with whichever wording it's closest to" {
  expect history("[{rule}]", ["A {raised}", "B {raised}"]) == "altered 1, copied 0 from 2"
  expect history("[{rule}]", ["A {raised}", "B {rule}"]) == "altered 1, copied 0 from 1"
}

test "a new follower hears their own bill's later history, and other bills' current texts" {
  passage = Passage("A", Sighting { version: 3, bytes: Span { start: 0, end: 9 } }, 6)
  expect not passage.is_due(1, "A", 3) and not passage.is_due(3, "A", 4)
  expect passage.is_due(4, "A", 6)
  expect not passage.is_due(2, "B", 5)
  expect passage.is_due(2, "B", none) and passage.is_due(5, "B", 7)
}

const pieces = ["The", "fee", "the", "permit", "5", "7", "not", "days", ".", ";", ":", "and", "(a)"]

fn prose(choices: [u8]) -> Text { choices.map(choice => pieces[choice % 13]).join(" ") }

test "a text that's posted again keeps any passage" (a: List<u8>, b: List<u8>, c: List<u8>) {
  first = "{prose(a)} [permit {prose(b)} fee is due] {prose(c)}"
  expect history(first, ["A {marked(first).text}"]) == "kept"
}

test "an added negation or a new amount is never kept" (a: List<u8>, b: List<u8>, c: List<u8>) {
  (left, middle, right) = (prose(a), prose(b), prose(c))
  later = "A {left} hauler {each("never pays $5", "pays $6")} {middle} fee {right}"
  expect history("{left} [hauler pays $5 {middle} fee] {right}", [later]) != "kept"
}
