// A passage that a member follows: where it stands in each bill, and what a new version does to it.
import server/store
import ./changes { Change, Comparison }
import ./continuations
import ./edges
import ./excerpts { Excerpt }
import ./openings
import ./returns
import ./rewording
import ./search { Document, Presence }
import ./span { Span }
import ./tracing
import ./wording { Word }

// Versions are numbered from 1 in the order that they were posted, across all bills.
pub type VersionId = Int

pub data Sighting { version: VersionId, bytes: Span }

// A dropped passage keeps its place, so that it's noticed if it comes back. `is_as_highlighted`
// means that it's known to have the highlight's very words, whose text then needn't be read.
pub data Place {
  bill: Text,
  last_seen: Sighting,
  is_dropped: Bool = false,
  is_as_highlighted: Bool = false,
}

pub type Outcome = kept(Span) | altered(Span, List<Change>) | copied(Span, List<Change>) | dropped

// Where the passage is in the new version.
pub fn Outcome.bytes(self) -> Span? {
  claim (result is none) == (self is :dropped)
  claim if self is :kept(found) | :altered(found, _) | :copied(found, _) { result == found }

  match self {
    :kept(bytes) | :altered(bytes, _) | :copied(bytes, _) => bytes
    :dropped => none
  }
}

// `earlier` is the wording that the new version was compared with.
pub data Finding { earlier: Sighting, outcome: Outcome, is_restored: Bool = false }

pub type Passage {
  pub readonly bill: Text,
  pub readonly highlight: Sighting,
  pub readonly latest_when_followed: VersionId,
  pub readonly places: List<Place>,  // A place's number is its position, counting from 1.
  pub readonly checked_through: VersionId = 0,
}

pub Passage is Equal

pub Passage is store.Row {
  version = 2

  fn upgrade(take old: PassageV1) -> Passage {
    Passage {
      bill: old.bill,
      highlight: old.highlight,
      latest_when_followed: old.latest_when_followed,
      places: old.places.map((bill, place) => Place {
        bill,
        last_seen: place.last_seen,
        is_dropped: place.is_dropped,
        is_as_highlighted: place.is_as_highlighted,
      }),
      checked_through: old.checked_through,
    }
  }
}

// A passage used to have one place in each bill, in the order that they were found.
data PassageV1 {
  bill: Text,
  highlight: Sighting,
  latest_when_followed: VersionId,
  places: Map<Text, PlaceV1>,
  checked_through: VersionId = 0,
}

pub PassageV1 is store.Row

data PlaceV1 { last_seen: Sighting, is_dropped: Bool = false, is_as_highlighted: Bool = false }

pub fn Passage.new(bill: Str, highlight: Sighting, latest: VersionId) -> Passage {
  first = Place { bill, last_seen: highlight, is_as_highlighted: true }
  Passage { bill, highlight, latest_when_followed: latest, places: [first] }
}

// The number of the first place that a bill had.
pub fn Passage.first_place_in(self, bill: Str) -> Int? {
  (try @places.find_where(it => it.bill == bill)) + 1
}

fn Passage.place_in(self, bill: Str) -> read Place? { @places.first_where(it => it.bill == bill) }

// A new follower hears what has happened in their own bill since the version they highlighted, but
// only how other bills stand now. `next` is the version of `bill` that came after this one.
pub fn Passage.is_due(self, version: VersionId, bill: Str, next: VersionId?) -> Bool {
  claim if version > @latest_when_followed >= @highlight.version { result }

  // Nobody hears of their own bill's past, or of another's text that had already been replaced.
  claim if version <= @latest_when_followed {
    result
      == if bill == @bill {
        version > @highlight.version
      } else {
        next is none or next is some(id) and id > @latest_when_followed
      }
  }

  if bill == @bill { return version > @highlight.version }
  version > @latest_when_followed or not (next is some(id) and id <= @latest_when_followed)
}

const max_sources = 16

// The wordings to look for in a version of `bill`. If the passage has never been in that bill, they
// are the highlight and the latest from other bills, even where it's been dropped. One that has
// changed is also looked for by its highlight, in case some of that wording comes back.
pub fn Passage.sources(self, bill: Str) -> List<Sighting> {
  claim if @place_in(bill) is some(place) {
    result.first() == place.last_seen and (place.is_as_highlighted or result.has(@highlight))
  } else {
    result.has(@highlight)
  }

  if @place_in(bill) is some(place) {
    return if place.is_as_highlighted { [place.last_seen] } else { [place.last_seen, @highlight] }
  }

  var latest = @places.map(it => it.last_seen).sorted_by(it => -it.version)
  latest.truncate(max_sources)
  latest.push_unique(@highlight)
  latest
}

// A sighting, with the text that it's in.
pub data Source { sighting: Sighting, document: Frozen<Document> }

pub fn Source.positions(self) -> Span { wording.positions_in(@document.words, @sighting.bytes) }

// A stored highlight may be of nothing but a running header.
fn Source.has_wording(self) -> Bool { @positions().size() > 0 }

fn Source.excerpt(self) -> Excerpt { excerpts.excerpt(@document.words, @positions()) }

// Returns the match `at` of the words `from`, with all that their sentences have gained.
pub fn extent(earlier: [Word], from: Span, later: [Word], at: Span) -> Span {
  settled = edges.settled(earlier, from, later, at)
  continuations.extended(earlier, from, later, openings.extended(earlier, from, later, settled))
}

// What the passage has become, given its match in a later text. `previous` is where that bill last
// had it, and `highlight` may be none if it hasn't lost any of its sentences.
fn Source.counterpart(
  self,
  later: Document,
  at: Span,
  highlight: Source?,
  previous: Source?,
) -> Excerpt {
  var to = extent(@document.words, @positions(), later.words, at)
  if highlight is some(original) { to = returns.extended(original, previous, later, to) }
  excerpts.excerpt(later.words, to)
}

fn bytes_of(found: Excerpt) -> Span {
  wording.bytes_of(found.words) else panic("an excerpt is never empty")
}

// Whether an outcome passes on a comparison. A copy that's unchanged has no changes.
spec fn Outcome.tells(self, comparison: Comparison) -> Bool {
  match (self, comparison) {
    (:kept(_), :kept) => true
    (:copied(_, told), :kept) => told.is_empty()
    (:altered(_, told) | :copied(_, told), :altered(all)) => told == all
    else => false
  }
}

// Whether an outcome is that of comparing the source's wording with the very words that it quotes.
spec fn Outcome.is_true_to(self, source: Source, later: Document) -> Bool {
  any at: Span {
    rewording.covers(@bytes(), later.words, at)
      and at.start < at.end
      and @tells(changes.compare(source.excerpt(), excerpts.excerpt(later.words, at)))
  }
}

// Returns what a new version of `bill` does to the passage, or none if there's nothing to tell.
// `sources` are those that the method above asked for.
pub fn Passage.examine(self, bill: Str, sources: [Source], later: Document) -> Finding? {
  // A bill that has the passage is never passed over in silence.
  claim if @place_in(bill) is some(place) and not place.is_dropped { result is not none }

  // Wherever the search says the passage went, the status and the changes are true of that place.
  claim if result is some(finding) and finding.outcome is not :dropped {
    any source in sources {
      source.sighting == finding.earlier and finding.outcome.is_true_to(source, later)
    }
  }

  // It's a copy just in a bill that never had it, and a drop is reported once.
  claim if result is some(finding) {
    match @place_in(bill) {
      none => finding.outcome is :copied(_, _) and not finding.is_restored
      some(place) => finding.outcome is not :copied(_, _)
        and finding.earlier == sources[0].sighting
        and finding.is_restored == place.is_dropped
        and not (place.is_dropped and finding.outcome is :dropped)
    }
  }

  highlight = sources.first_where(it => it.sighting == @highlight)
  place = @place_in(bill) else return find_copy(sources, highlight, later)
  source = sources[0]
  outcome =
    what_became_of(sources, highlight, later, if place.is_dropped { :absent } else { :present })
  if place.is_dropped and outcome is :dropped { return none }
  Finding { earlier: source.sighting, outcome, is_restored: place.is_dropped }
}

fn find_successor(sources: [Source], later: Document, presence: Presence) -> Span? {
  if not sources.all(it => it.has_wording()) { return none }
  (earlier, at) = (sources[0].document, sources[0].positions())
  if tracing.find_successor(earlier.value, at, later, presence) is some(to) { return to }
  original = (try sources.get(1)).excerpt().words
  tracing.find_remnant(earlier.value, at, later, original, presence)
}

fn what_became_of(
  sources: [Source],
  highlight: Source?,
  later: Document,
  presence: Presence,
) -> Outcome {
  require not sources.is_empty()
  claim result is not :copied(_, _)
  claim result is :dropped or result.is_true_to(sources[0], later)

  source = sources[0]
  at = find_successor(sources, later, presence) else return :dropped
  found = source.counterpart(later, at, highlight, previous: source)
  match changes.compare(source.excerpt(), found) {
    :kept => :kept(bytes_of(found))
    :altered(changed) => :altered(bytes_of(found), changed)
  }
}

spec fn is_copy(finding: Finding, sources: [Source], later: Document) -> Bool {
  finding.outcome is :copied(_, _) and not finding.is_restored and any source in sources {
    source.sighting == finding.earlier and finding.outcome.is_true_to(source, later)
  }
}

fn find_copy(sources: [Source], highlight: Source?, later: Document) -> Finding? {
  claim if result is some(finding) { is_copy(finding, sources, later) }

  var tried = List<Excerpt>(), copies = List<((Int, Int), Finding)>()
  for source in sources {
    invariant every (_, finding) in copies { is_copy(finding, sources, later) }

    if not source.has_wording() { continue }
    earlier = source.excerpt()
    if tried.any(it => changes.compare(it, earlier) is :kept) { continue }
    tried.push(earlier)
    (at, score) = tracing.find_copy(earlier.words, later) else continue
    found = source.counterpart(later, at, highlight, previous: none)
    changed = if changes.compare(earlier, found) is :altered(all) { all } else { [] }
    outcome = Outcome.copied(bytes_of(found), changed)
    copies.push(((score, -changed.size), Finding { earlier: source.sighting, outcome }))
  }

  copies.max_by(it => it.0)?.1
}

// Moves on past the next version, which is one of `bill`'s.
pub fn Passage.advance(edit self, bill: Str, outcome: Outcome?) {
  claim @checked_through == old @checked_through + 1

  // It's followed wherever it's found.
  claim if outcome is some(news) and news.bytes() is some(bytes) {
    @place_in(bill) is some(place)
      and place.last_seen == Sighting { version: @checked_through, bytes }
      and not place.is_dropped
  }

  // Once its words have changed in a bill, the highlight's are looked for there too.
  claim if outcome is some(:altered(_, all) | :copied(_, all)) and not all.is_empty() {
    @place_in(bill)?.is_as_highlighted == false
  }

  claim if (old self).place_in(bill)?.is_as_highlighted == false {
    @place_in(bill)?.is_as_highlighted == false
  }

  // What happens in one bill leaves the others alone, and no bill is ever forgotten.
  claim @places.size >= (old @places).size and every at, was in old @places {
    @places[at].bill == was.bill and if was.bill != bill { @places[at] == was }
  }

  @checked_through += 1
  news = outcome else return
  if news.bytes() is some(bytes) {
    is_as_highlighted = match news {
      :kept(_) => @place_in(bill)?.is_as_highlighted == true
      :copied(_, all) => all.is_empty() and @places.all(it => it.is_as_highlighted)
      else => false
    }

    last_seen = Sighting { version: @checked_through, bytes }
    place = Place { bill, last_seen, is_as_highlighted }
    if @first_place_in(bill) is some(number) {
      @places[number - 1] = place
    } else {
      @places.push(place)
    }
  } else if edit @places.first_where(it => it.bill == bill) is some(place) {
    place.is_dropped = true
  }
}
