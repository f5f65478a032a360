// Takes a passage through a series of versions, as a member's checks would, without a server. The
// passage is marked in a first version of bill A. Each later one begins with its bill's letter, and
// may mark where the passage should be found. One such as "- 2" rejects that place instead.
import ./changes { Change }
import ./margins
import ./marked { marked, show_change, show_update, stretch, without_marks }
import ./passage { Finding, Outcome, Passage, Sighting, Source }
import ./samples { leash }
import ./scores
import ./search { Document }
import ./tokens
import ./wording

fn document_of(text: Str) -> Frozen<Document> {
  Frozen.of(Document(wording.words_of(text, margins.has_line_numbers(tokens.scan(text)))))
}

// What a member is told of one place. `likeness` ranks its quote by how near it is to the
// highlight.
pub data News {
  place: Int,
  outcome: Outcome,
  is_restored: Bool,
  compared_with: Int,
  quote: Text,
  changes: List<Text>,
  likeness: (Int, Int),
}

fn News.status(self) -> Text {
  match @outcome {
    :kept(_) => "kept"
    :altered(_, _) => "altered"
    :copied(_, _) => "copied"
    :dropped => "dropped"
  }
}

fn News.full_status(self) -> Text {
  if @is_restored { "back {@status()}" } else { @status() }
}

fn News.expect_at_mark(self, text: Str) {
  now = marked(text)
  expect @quote == stretch(now.text, now.bytes)
  expect @outcome.bytes() == now.bytes
}

// `latest` has the last version of each bill that has had a place.
pub type Follower {
  passage: Passage,
  texts: List<Text>,
  documents: List<Frozen<Document>>,
  latest: Map<Text, Frozen<Document>>,
}

pub fn Follower.new(first: Str) -> Follower {
  start = marked(first)
  var passage = Passage("A", Sighting { version: 1, bytes: start.bytes }, 1)
  passage.advance("A", [])
  document = document_of(start.text)
  Follower {
    passage,
    texts: [start.text],
    documents: [document],
    latest: Map.of_pairs([("A", document)]),
  }
}

fn Follower.source(self, sighting: Sighting) -> Source {
  Source { sighting, document: @documents[sighting.version - 1] }
}

pub fn Follower.read(edit self, version: Str) -> List<News> {
  if version.strip_prefix("- ")?.to_int() is some(number) {
    expect @passage.reject(number)
    return []
  }

  (bill, text) = (version[..1], without_marks(version[2..]))
  (sources, later) = (@passage.sources(bill).map(it => @source(it)), document_of(text))
  found = @passage.examine(bill, sources, @latest.get(bill), later.value)
  @passage.advance(bill, found)
  if @passage.first_place_in(bill) is not none { @latest[bill] = later }
  @texts.push(text)
  @documents.push(later)
  @passage.news_in(found).map(((place, finding)) => @news_of(place, finding))
}

fn Follower.news_of(self, place: Int, finding: Finding) -> News {
  Finding { earlier, outcome, is_restored } = finding
  (was, now) = (@texts[earlier.version - 1], @texts[@texts.size - 1])
  changed: List<Change> = if outcome is :altered(_, all) | :copied(_, all) { all } else { [] }
  likeness = outcome.bytes().map(bytes => {
    (own, other) = (@source(@passage.highlight), @source(Sighting { version: @texts.size, bytes }))
    (search.likeness(own.words(), other.words()), scores.closeness(own.words(), other.words()))
  })

  News {
    place,
    outcome,
    is_restored,
    compared_with: earlier.version,
    quote: stretch(now, outcome.bytes()),
    changes: changed.map(it => show_change(stretch(was, it.removed), stretch(now, it.added))),
    likeness: likeness else (0, 0),
  }
}

// As in "2 dropped, 3 copied The fee is $5."
pub fn show_places(told: [News]) -> Text {
  told.map(it => "{"{it.place} {it.full_status()} {it.quote}".trim()}").join(", ")
}

// `told` has the news of each version. The methods are views of that, and run nothing again.
pub type History { versions: List<Text>, pub readonly told: List<List<News>> }

pub fn History.new(first: Str, versions: [Text]) -> History {
  var follower = Follower(first)
  History { versions, told: versions.map(it => follower.read(it)) }
}

// Every place's status and quote, for each version.
pub fn History.places(self) -> List<Text> { @told.map(it => show_places(it)) }

// The news of one place in each bill. Of the first that it has, that's the most like the highlight,
// and the rest are look-alikes.
pub fn History.own(self) -> List<News?> {
  var followed: Map<Text, Int> = Map.of_pairs([("A", 1)]), found = List<News?>()
  for at, told in @told {
    bill = @versions[at][..1]
    if told.max_by(it => it.likeness) is some(best) { _ = followed.get_or_insert(bill, best.place) }
    found.push(told.first_where(it => followed.get(bill) == it.place))
  }

  found
}

// That place's statuses and counts of changes, as in "altered 1, -, copied 0 from 2".
pub fn History.summary(self) -> Text { @own().map(it => it.map(summary_of) else "-").join(", ") }

fn summary_of(news: News) -> Text {
  match news.outcome {
    :kept(_) | :dropped => news.full_status()
    :altered(_, all) => "{news.full_status()} {all.size}"
    :copied(_, all) => "{news.full_status()} {all.size} from {news.compared_with}"
  }
}

// That place's updates, as in "altered 500>750". Expects each quote to be where it's marked.
pub fn History.reports(self) -> List<Text> {
  all = @own()
  List.filled_by(all.size, at => {
    news = all[at] else return "-"
    if news.outcome is not :dropped { news.expect_at_mark(@versions[at][2..]) }
    show_update(news.status(), news.changes)
  })
}

// The reports of a history where each text is the first of two sections, and gives just one update.
pub fn trial(first: Str, versions: [Text]) -> List<Text> {
  history =
    History(as_first_section(first), versions.map(it => it[..2] + as_first_section(it[2..])))
  expect history.told.all(it => it.size == 1)
  history.reports()
}

fn as_first_section(text: Str) -> Text { "SEC. 1. {text}\nSEC. 2. {leash}" }

// The changes at the place that's marked in `later`, a version of `bill`, which has to be found.
pub fn changes_between(earlier: Str, later: Str, bill: Str = "A") -> List<Text> {
  (history, bytes) = (History(earlier, ["{bill} {later}"]), marked(later).bytes)

  // In another bill, a look-alike may be a copy too.
  news = history.told[0].max_by(it => bill != "A" and it.outcome.bytes() == bytes)
    else panic("the passage wasn't found")
  news.expect_at_mark(later)
  news.changes
}

// What a follower of the first text is shown when its # goes from one wording to another.
pub fn amending(text: Str, was: Str, now: Str) -> List<Text> {
  changes_between(text.replace("#", was), text.replace("#", now))
}
