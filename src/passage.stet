// A passage that a member follows: where it stands in each bill, and what a new version does to it.
import server/store
import ./changes { Change, Comparison }
import ./copies { NewPlace }
import ./excerpts { Excerpt }
import ./extents
import ./matching { Match }
import ./placing
import ./returns
import ./rewording
import ./search { Document }
import ./span { Span }
import ./wording { Word }

// Versions are numbered from 1 in the order that they were posted, across all bills.
pub type VersionId = Int

pub data Sighting { version: VersionId, bytes: Span }

// A dropped passage keeps its place, so that it's noticed if it comes back. `is_as_highlighted`
// means that it's known to have the highlight's very words, whose text then needn't be read. A
// rejected place is still traced until it's cut, so that its text isn't taken for another's.
pub data Place {
  bill: Text,
  last_seen: Sighting,
  is_dropped: Bool = false,
  is_as_highlighted: Bool = false,
  is_rejected: Bool = false,
}

pub fn Place.is_traced_in(self, bill: Str) -> Bool {
  @bill == bill and not (@is_rejected and @is_dropped)
}

pub type Outcome = kept(Span) | altered(Span, List<Change>) | copied(Span, List<Change>) | dropped

// Where the passage is in the new version.
pub fn Outcome.bytes(self) -> Span? {
  claim (result is none) == (self is :dropped)
  claim if self is :kept(found) | :altered(found, _) | :copied(found, _) { result == found }

  match self {
    :kept(bytes) | :altered(bytes, _) | :copied(bytes, _) => bytes
    :dropped => none
  }
}

// `earlier` is the wording that the new version was compared with.
pub data Finding { earlier: Sighting, outcome: Outcome, is_restored: Bool = false }

pub type Passage {
  pub readonly bill: Text,
  pub readonly highlight: Sighting,
  pub readonly latest_when_followed: VersionId,
  pub readonly places: List<Place>,  // A place's number is its position, counting from 1.
  pub readonly checked_through: VersionId = 0,
}

pub Passage is Equal

pub Passage is store.Row {
  version = 2

  fn upgrade(take old: PassageV1) -> Passage {
    Passage {
      bill: old.bill,
      highlight: old.highlight,
      latest_when_followed: old.latest_when_followed,
      places: old.places.map((bill, place) => Place {
        bill,
        last_seen: place.last_seen,
        is_dropped: place.is_dropped,
        is_as_highlighted: place.is_as_highlighted,
      }),
      checked_through: old.checked_through,
    }
  }
}

// A passage used to have one place in each bill, in the order that they were found.
data PassageV1 {
  bill: Text,
  highlight: Sighting,
  latest_when_followed: VersionId,
  places: Map<Text, PlaceV1>,
  checked_through: VersionId = 0,
}

pub PassageV1 is store.Row

data PlaceV1 { last_seen: Sighting, is_dropped: Bool = false, is_as_highlighted: Bool = false }

pub fn Passage.new(bill: Str, highlight: Sighting, latest: VersionId) -> Passage {
  first = Place { bill, last_seen: highlight, is_as_highlighted: true }
  Passage { bill, highlight, latest_when_followed: latest, places: [first] }
}

// The number of the first place that a bill had.
pub fn Passage.first_place_in(self, bill: Str) -> Int? {
  (try @places.find_where(it => it.bill == bill)) + 1
}

// Returns false if there's no such place, or it's already rejected.
pub fn Passage.reject(edit self, number: Int) -> Bool {
  claim result == (1 <= number <= @places.size and not (old @places)[number - 1].is_rejected)
  claim identical(self, Passage { ..old self, places: @places })
  claim @places.size == (old @places).size and every at, was in old @places {
    @places[at] == Place { ..was, is_rejected: was.is_rejected or at + 1 == number }
  }

  if not 1 <= number <= @places.size or @places[number - 1].is_rejected { return false }
  @places[number - 1].is_rejected = true
  true
}

// A new follower hears what has happened in their own bill since the version they highlighted, but
// only how other bills stand now. `next` is the version of `bill` that came after this one.
pub fn Passage.is_due(self, version: VersionId, bill: Str, next: VersionId?) -> Bool {
  claim if version > @latest_when_followed >= @highlight.version { result }

  // Nobody hears of their own bill's past, or of another's text that had already been replaced.
  claim if version <= @latest_when_followed {
    result
      == if bill == @bill {
        version > @highlight.version
      } else {
        next is none or next is some(id) and id > @latest_when_followed
      }
  }

  if bill == @bill { return version > @highlight.version }
  version > @latest_when_followed or not (next is some(id) and id <= @latest_when_followed)
}

// Where to read the highlight's words for a version of `bill`. While all of its places have them,
// the first will do.
pub fn Passage.original(self, bill: Str) -> Sighting {
  if @places.any(it => it.bill == bill and (it.is_rejected or not it.is_as_highlighted)) {
    return @highlight
  }

  @places.first_where(it => it.bill == bill)?.last_seen else @highlight
}

const max_source_versions = 16

// The wordings that a copy in `bill` is looked for by: the highlight, and the latest of the places,
// even those that are dropped. Each bill's newest come before any bill's older ones.
pub fn Passage.wordings(self, bill: Str) -> List<Sighting> {
  claim result.has(@original(bill))
  claim every it in result {
    it == @highlight or any place in @places { place.last_seen == it and not place.is_rejected }
  }

  places = @places.filter(it => not it.is_rejected).sorted_by(it => -it.last_seen.version)
  var newest = Map<Text, VersionId>(), versions = Set<VersionId>()
  for place in places {
    _ = newest.get_or_insert(place.bill, place.last_seen.version)
  }

  for version in newest.values() + places.map(it => it.last_seen.version) {
    if versions.size < max_source_versions { versions.add(version) }
  }

  var latest = places.map(it => it.last_seen).filter(it => versions.has(it.version))
  latest.push_unique(@original(bill))
  latest
}

// All the wordings that are needed to check a version of `bill`. A place that has changed is also
// looked for by the highlight, in case some of that wording comes back.
pub fn Passage.sources(self, bill: Str) -> List<Sighting> {
  claim every place in @places {
    if place.is_traced_in(bill) {
      result.has(place.last_seen) and (place.is_as_highlighted or result.has(@highlight))
    }
  }

  claim @places.any(it => it.bill == bill) or result.has(@highlight)

  @places.filter(it => it.is_traced_in(bill)).map(it => it.last_seen) + @wordings(bill)
}

// A sighting, with the text that it's in.
pub data Source { sighting: Sighting, document: Frozen<Document> }

pub fn source_of(sources: [Source], sighting: Sighting) -> Source {
  claim result.sighting == sighting and any source in sources { identical(source, result) }

  sources.first_where(it => it.sighting == sighting) else panic("its text was asked for")
}

pub fn Source.positions(self) -> Span { wording.positions_in(@document.words, @sighting.bytes) }

pub fn Source.words(self) -> [Word] {
  at = @positions()
  @document.words[at.start..at.end]
}

// A stored highlight may be of nothing but a running header.
pub fn Source.has_wording(self) -> Bool { @positions().size() > 0 }

pub fn Source.excerpt(self) -> Excerpt { excerpts.excerpt(@document.words, @positions()) }

pub fn Source.matched_with(self, later: Document, at: Span) -> Match {
  Match { earlier: @document.words, from: @positions(), later: later.words, to: at }
}

// What the passage has become, given its match in a later text. `previous` is where that bill last
// had it, and `highlight` may be none if it hasn't lost any of its sentences.
pub fn Source.counterpart(
  self,
  later: Document,
  at: Span,
  highlight: Source?,
  previous: Source?,
) -> Span {
  to = extents.settled(@matched_with(later, at))
  returns.extended(highlight else return to, previous, later, to)
}

fn bytes_of(found: Excerpt) -> Span {
  wording.bytes_of(found.words) else panic("an excerpt is never empty")
}

// Whether an outcome passes on a comparison. A copy that's unchanged has no changes.
spec fn Outcome.tells(self, comparison: Comparison) -> Bool {
  match (self, comparison) {
    (:kept(_), :kept) => true
    (:copied(_, told), :kept) => told.is_empty()
    (:altered(_, told) | :copied(_, told), :altered(all)) => told == all
    else => false
  }
}

// Whether an outcome is that of comparing the source's wording with the very words that it quotes.
spec fn Outcome.is_true_to(self, source: Source, later: Document) -> Bool {
  any at: Span {
    rewording.covers(@bytes(), later.words, at)
      and at.start < at.end
      and @tells(changes.compare(source.excerpt(), excerpts.excerpt(later.words, at)))
  }
}

spec fn Finding.is_true(self, sources: [Source], later: Document) -> Bool {
  @outcome is :dropped or any source in sources {
    source.sighting == @earlier and @outcome.is_true_to(source, later)
  }
}

// A place is compared with its own last wording, and is never passed over while its bill has it.
// It isn't copied again, and a drop is reported once.
spec fn Place.is_answered_by(self, news: Finding?, bill: Str) -> Bool {
  finding = news else return @bill != bill or @is_dropped
  @bill == bill
    and finding.outcome is not :copied(_, _)
    and finding.earlier == @last_seen
    and finding.is_restored == @is_dropped
    and not (@is_dropped and finding.outcome is :dropped)
}

// Returns what a new version of `bill` does to each place in turn, and then its new places.
// `sources` are those that the method above asked for, and `previous` is the bill's last version if
// it has ever had a place.
pub fn Passage.examine(
  self,
  bill: Str,
  sources: [Source],
  previous: Frozen<Document>?,
  later: Document,
) -> List<Finding?> {
  claim @places.size <= result.size <= @places.size + 5
  claim every at, news in result {
    if at < @places.size {
      @places[at].is_answered_by(news, bill)
    } else {
      news is some(finding) and finding.outcome is :copied(_, _) and not finding.is_restored
    }
  }

  // Wherever the search says a place is, the status and the changes are true of that text.
  claim every news in result {
    if news is some(finding) { finding.is_true(sources, later) }
  }

  layout = placing.lay_out(self, bill, sources, previous, later)
  List.filled_by(
    @places.size,
    at => @places[at].finding(bill, sources, later, layout.known.get(at)),
  ) + layout.new.map(it => some(as_copy(it, sources, later)))
}

fn Place.finding(self, bill: Str, sources: [Source], later: Document, at: Span?) -> Finding? {
  claim @is_answered_by(result, bill)
  claim if result is some(finding) { finding.is_true(sources, later) }

  if not @is_traced_in(bill) or (@is_dropped and at is none) { return none }
  outcome = what_became_of(source_of(sources, @last_seen), later, at)
  Finding { earlier: @last_seen, outcome, is_restored: @is_dropped }
}

fn what_became_of(source: Source, later: Document, at: Span?) -> Outcome {
  claim result is not :copied(_, _) and (result is :dropped) == (at is none)
  claim result is :dropped or result.is_true_to(source, later)

  found = excerpts.excerpt(later.words, at else return :dropped)
  match changes.compare(source.excerpt(), found) {
    :kept => :kept(bytes_of(found))
    :altered(changed) => :altered(bytes_of(found), changed)
  }
}

fn as_copy(place: NewPlace, sources: [Source], later: Document) -> Finding {
  claim result.outcome is :copied(_, _) and not result.is_restored
  claim result.is_true(sources, later)

  (source, found) = (source_of(sources, place.earlier), excerpts.excerpt(later.words, place.at))
  changed = if changes.compare(source.excerpt(), found) is :altered(all) { all } else { [] }
  Finding { earlier: place.earlier, outcome: :copied(bytes_of(found), changed) }
}

// The findings that the member is told of, each with its place's number.
pub fn Passage.news_in(self, findings: [Finding?]) -> List<(Int, Finding)> {
  claim every i in 1..result.size { result[i - 1].0 < result[i].0 }
  claim every (number, finding) in result {
    findings.get(number - 1) is some(some(found))
      and identical(found, finding)
      and not @has_rejected(number - 1)
  }

  claim every at, news in findings {
    news is none or @has_rejected(at) or any (number, _) in result { number == at + 1 }
  }

  var told = List<(Int, Finding)>()
  for at, news in findings {
    if news is some(finding) and not @has_rejected(at) { told.push((at + 1, finding)) }
  }

  told
}

fn Passage.has_rejected(self, at: Int) -> Bool { @places.get(at)?.is_rejected == true }

// Whether a place is where it was found in this version. Once its words have changed, the
// highlight's are looked for too.
spec fn Place.records(self, news: Finding?, version: VersionId) -> Bool {
  outcome = news?.outcome else return true
  bytes = outcome.bytes() else return @is_dropped
  @last_seen == Sighting { version, bytes }
    and not @is_dropped
    and if outcome is :altered(_, all) | :copied(_, all) and not all.is_empty() {
      not @is_as_highlighted
    }
}

fn Place.after(self, news: Finding?, version: VersionId) -> Place {
  claim result.records(news, version)
    and result.bill == @bill
    and result.is_rejected == @is_rejected
  claim if news is none { result == self }
  claim @is_as_highlighted or not result.is_as_highlighted

  outcome = news?.outcome else return self
  bytes = outcome.bytes() else return Place { ..self, is_dropped: true }
  Place {
    ..self,
    last_seen: Sighting { version, bytes },
    is_dropped: false,
    is_as_highlighted: @is_as_highlighted and outcome is :kept(_) | :copied(_, []),
  }
}

// Moves on past the next version, which is one of `bill`'s. `findings` are as `examine` gives them,
// or empty if the version wasn't due.
pub fn Passage.advance(edit self, bill: Str, findings: [Finding?]) {
  claim @checked_through == old @checked_through + 1

  // It's followed wherever it's found.
  claim @places.size == max((old @places).size, findings.size) and every at, news in findings {
    @places[at].records(news, @checked_through)
      and (at < (old @places).size or @places[at].bill == bill)
  }

  // What happens to one place leaves the others alone, and no number is given to another.
  claim @places.size >= (old @places).size and every at, was in old @places {
    @places[at].bill == was.bill
      and @places[at].is_rejected == was.is_rejected
      and (was.is_as_highlighted or not @places[at].is_as_highlighted)
      and if findings.get(at) is none | some(none) { @places[at] == was }
  }

  @checked_through += 1
  is_as_highlighted = @places.all(it => it.is_as_highlighted)
  new = Place { bill, last_seen: @highlight, is_as_highlighted }
  @places = List.filled_by(max(@places.size, findings.size), at => {
    (@places.get(at) else new).after(findings.get(at) else none, @checked_through)
  })
}
