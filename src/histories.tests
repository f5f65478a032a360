// Takes a passage through a series of versions, as a member's checks would, without a server.
import ./changes { Change }
import ./margins
import ./marked { marked, stretch }
import ./passage { Finding, Passage, Sighting, Source }
import ./scores
import ./search { Document }
import ./span { Span }
import ./tokens
import ./wording { Word }

pub fn document_of(text: Str) -> Frozen<Document> {
  Frozen.of(Document(wording.words_of(text, margins.has_line_numbers(tokens.scan(text)))))
}

// `latest` has the last version of each bill that has had a place.
pub type Follower {
  passage: Passage,
  documents: List<Frozen<Document>>,
  latest: Map<Text, Frozen<Document>>,
}

// Follows the passage that's marked in a version of bill A.
pub fn Follower.new(first: Str) -> Follower {
  start = marked(first)
  var passage = Passage("A", Sighting { version: 1, bytes: start.bytes }, 1)
  passage.advance("A", [])
  document = document_of(start.text)
  Follower { passage, documents: [document], latest: Map.of_pairs([("A", document)]) }
}

// A version begins with its bill's letter, or is one such as "- 2", which rejects that place.
// Returns what the member is told, by place.
pub fn Follower.read(edit self, version: Str) -> List<Finding?> {
  if version.strip_prefix("- ")?.to_int() is some(number) {
    expect @passage.reject(number)
    return []
  }

  (bill, later) = (version[..1], document_of(version[2..]))
  sources =
    @passage.sources(bill).map(it => Source { sighting: it, document: @documents[it.version - 1] })
  found = @passage.examine(bill, sources, @latest.get(bill), later.value)
  @passage.advance(bill, found)
  if @passage.first_place_in(bill) is not none { @latest[bill] = later }
  @documents.push(later)
  var told: List<Finding?> = List.filled(found.size, none)
  for (number, finding) in @passage.news_in(found) { told[number - 1] = finding }
  told
}

// The same, as in "2 dropped, 3 copied The fee is $5."
pub fn Follower.hear(edit self, version: Str) -> Text {
  var told = List<Text>()
  for index, news in @read(version) {
    finding = news else continue
    status = describe(finding).words().list().first_items(1 + Int(finding.is_restored)).join(" ")
    told.push("{index + 1} {status} {stretch(version[2..], finding.outcome.bytes())}".trim())
  }

  told.join(", ")
}

pub fn by_place(first: Str, versions: [Str]) -> List<List<Finding?>> {
  var follower = Follower(first)
  versions.map(it => follower.read(it))
}

pub fn places(first: Str, versions: [Str]) -> List<Text> {
  var follower = Follower(first)
  versions.map(it => follower.hear(it))
}

// What's found for one place in each bill. Of the first that it has, that's the most like the
// highlight, and the rest are look-alikes.
pub fn findings(first: Str, versions: [Str]) -> List<Finding?> {
  (start, all) = (marked(first), by_place(first, versions))
  own = words_in(start.text, start.bytes)
  var followed: Map<Text, Int> = Map.of_pairs([("A", 0)]), found = List<Finding?>()
  for at, version in versions {
    var ranked = List<((Int, Int), Int)>()
    for index, news in all[at] {
      if followed.has(version[..1]) { break }
      words = words_in(version[2..], news?.outcome.bytes() else continue)
      ranked.push(((search.likeness(own, words), scores.closeness(own, words)), index))
    }

    if ranked.max_by(it => it.0) is some((_, index)) { followed[version[..1]] = index }
    found.push(if followed.get(version[..1]) is some(index) { all[at][index] } else { none })
  }

  found
}

fn words_in(text: Str, bytes: Span) -> List<Word> {
  copy Source { sighting: Sighting { version: 0, bytes }, document: document_of(text) }.words()
}

pub fn history(first: Str, versions: [Str]) -> Text {
  findings(first, versions).map(it => it.map(describe) else "-").join(", ")
}

fn describe(finding: Finding) -> Text {
  outcome = match finding.outcome {
    :kept(_) => "kept"
    :altered(_, changed) => "altered {changed.size}"
    :copied(_, changed) => "copied {changed.size} from {finding.earlier.version}"
    :dropped => "dropped"
  }

  if finding.is_restored { "back {outcome}" } else { outcome }
}

// Like `history`, but expects the passage to be found where it's marked in each version that has
// it, and gives the changes as "removed>added".
pub fn updates(first: Str, versions: [Str]) -> List<Text> {
  posted = versions.map(it => it.replace("[", "").replace("]", ""))
  texts = [marked(first).text] + posted.map(it => "{it[2..]}")
  all = findings(first, posted.map(it => it[..]))
  List.filled_by(all.size, at => {
    Finding { earlier, outcome, .. } = all[at] else return "-"
    (status, changed): (Str, List<Change>) = match outcome {
      :kept(_) => ("kept", [])
      :altered(_, listed) => ("altered", listed)
      :copied(_, listed) => ("copied", listed)
      :dropped => return "dropped"
    }

    (was, now) = (texts[earlier.version - 1], marked(versions[at][2..]))
    expect stretch(now.text, outcome.bytes()) == stretch(now.text, now.bytes)
    expect outcome.bytes() == now.bytes
    shown = changed.map(it => "{stretch(was, it.removed)}>{stretch(now.text, it.added)}")
    "{"{status} {shown.join("|")}".trim()}"
  })
}

// Like `updates`, where each text is the first of two sections, and has to give just one update.
pub fn trial(first: Str, versions: [Str]) -> List<Text> {
  last = "\nSEC. 2. A dog in a state park must be kept on a leash."
  (opening, bills) =
    ("SEC. 1. {first}{last}", versions.map(it => "{it[..2]}SEC. 1. {it[2..]}{last}"))
  var follower = Follower(opening)
  for bill in bills {
    expect follower.read(bill.replace("[", "").replace("]", "")).count(it => it is not none) == 1
  }

  updates(opening, bills.map(it => it[..]))
}
