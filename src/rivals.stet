// Shares out a new version's text among a passage's places in that bill. Each is traced on its own,
// and then any text that was found goes to the place whose last wording is closest to it.
import ./changes
import ./fidelity { Fidelity }
import ./gists { Gist }
import ./passage { Place, Source }
import ./scores
import ./search { Document, Presence }
import ./segments
import ./span { Span }
import ./tracing { Trail }
import ./wording { Word }
import ./years

// `index` is the place's position in its passage, and `source` is where it was last seen.
// `previous` is its bill's last version, and `were_followed` is the words that its places had
// there.
pub data Rival {
  index: Size,
  place: Place,
  source: Source,
  previous: Frozen<Document>,
  were_followed: List<Span> = [],
}

// Its words in the bill's previous version.
pub fn Rival.last_held(self) -> Span? {
  if @place.is_dropped { none } else { @source.positions() }
}

fn Rival.find_undisturbed(self, later: Document) -> Span? {
  tracing.find_undisturbed(@source.document.value, try @last_held(), later)
}

fn Rival.presence(self) -> Presence {
  if @place.is_dropped { :absent } else { :present }
}

fn Rival.search(self, highlight: Source, later: Document, walls: [Span]) -> Span? {
  if not @source.has_wording() { return none }
  (earlier, at) = (@source.document, @source.positions())
  to = tracing.find_successor(earlier.value, at, later, @presence(), walls)
  if to is not none or @place.is_as_highlighted { return to }
  Trail { earlier: earlier.value, at, later, walls }.find_remnant(highlight.words(), @presence())
}

// Where the place went, apart from the text that's `taken`. Old text restores nothing.
pub fn Rival.successor(self, highlight: Source, later: Document, taken: [Span]) -> Span? {
  var to = try @search(highlight, later, taken)
  was = sentences_at(@source.document.words, @source.positions())
  if not Gist.subject.is_same(was, sentences_at(later.words, to)) {
    to = try @fitted(highlight, later, taken, to)
  }

  if @place.is_dropped and @was_there(highlight, later, to) { none } else { to }
}

// Whether the bill's previous version had this text outside its places, amounts and negations
// aside. It doesn't count if the text newly has the place's last wording, or more of the highlight.
fn Rival.was_there(self, highlight: Source, later: Document, at: Span) -> Bool {
  if tracing.find_undisturbed(later, at, @previous.value) is not none { return true }
  origin = tracing.find_successor(later, at, @previous.value, :absent) else return false
  (was, now) = (@previous.words[origin.start..origin.end], later.words[at.start..at.end])
  not @were_followed.any(it => it.overlaps(origin))
    and Gist.subject.is_same(was, now)
    and (@distance(later, at) > 0 or changes.has_same_keys(was, now))
    and Int(Fidelity(highlight.words(), now)) <= Int(Fidelity(highlight.words(), was))
}

// A look-alike mustn't make up its lost words from a sentence nearby that has the member's own
// wording. Nor may a place have just part of that, which would leave the rest unfollowed.
fn Rival.fitted(self, highlight: Source, later: Document, taken: [Span], found: Span) -> Span? {
  (own, was, now) = (highlight.words(), @source.words(), later.words[found.start..found.end])
  had_own = Fidelity(own, was).is_own_wording()

  // A wording that's several parallel items can be read in any run of them.
  if had_own and segments.clauses_in(own).size > 1 { return found }
  instances = later.find(own, tracing.to_arrive, :present, taken)
    .filter(at => Fidelity(own, later.words[at.start..at.end]).is_own_wording())
  fences = instances
    .map(at => segments.whole_items(later.words, at))
    .flat_map(at => [at.start, at.end].map(edge => Span { start: edge, end: edge }))

  var to = found
  is_reworded = Fidelity(own, now).is_own_wording()
    and segments.clauses_in(now).size <= segments.clauses_in(was).size
  if not had_own and not is_reworded and fences.any(it => to.start < it.start < to.end) {
    to = try @search(highlight, later, taken + fences)
  }

  for whole in instances.filter(it => it.overlaps(to)) { to = to.joined(whole) }
  to
}

fn sentences_at(words: [Word], at: Span) -> [Word] {
  whole = segments.whole_items(words, at)
  words[whole.start..whole.end]
}

fn Rival.caption(self) -> List<u64> {
  segments.caption(@source.document.words, @source.positions())
}

// Whether the text is this place under its own caption, with at most new amounts or negations.
fn Rival.is_under_caption(self, later: Document, at: Span) -> Bool {
  not @caption().is_empty()
    and @caption() == segments.caption(later.words, at)
    and Gist.subject.is_same(@source.words(), later.words[at.start..at.end])
}

fn Rival.has_years_of(self, later: Document, at: Span) -> Bool {
  own = years.of(@source.document.words, @source.positions())
  not own.is_empty() and own == years.of(later.words, at)
}

// If such text went to a place from under another caption, its change would be reported as kept.
// Nor may a place from another year have it.
fn Rival.holds_against(self, other: Rival, later: Document, at: Span) -> Bool {
  if @has_years_of(later, at)
      and not other.has_years_of(later, at)
      and Gist.pattern.is_same(@source.words(), other.source.words()) {
    return true
  }

  @is_under_caption(later, at) and not other.caption().is_empty() and other.caption() != @caption()
}

fn Rival.distance(self, later: Document, at: Span) -> Int {
  scores.distance(@source.words(), later.words[at.start..at.end])
}

fn Rival.could_have(self, later: Document, at: Span) -> Bool {
  share = if @place.is_dropped { tracing.to_arrive } else { tracing.to_stay }
  @source.has_wording() and search.likeness(@source.words(), later.words[at.start..at.end]) >= share
}

// The lowest bid wins, and the first field counts most. `rival` is a position in the list of them.
data Bid { distance: Int, is_dropped: Bool, was_traced_elsewhere: Bool, rival: Size }
Bid is Ordered

// What the places that have no text yet would give for the texts that they were traced to.
fn bids(rivals: [Rival], held: [Span?], traced: [Span?], later: Document) -> List<(Bid, Span)> {
  var all = List<(Bid, Span)>()
  open = List.filled_by(rivals.size, at => Size(at)).filter(at => held[at] is none)
  for text, finders in open.group_by(at => traced[at]) {
    to = text else continue
    for at in open {
      rival = rivals[at]
      is_own = finders.has(at)
      if not is_own and not rival.could_have(later, to) { continue }
      if finders.any(it => rivals[it].holds_against(rival, later, to)) { continue }
      bid = Bid {
        distance: rival.distance(later, to),
        is_dropped: rival.place.is_dropped,
        was_traced_elsewhere: not is_own,
        rival: at,
      }

      all.push((bid, to))
    }
  }

  all.sorted_by(it => it.0)
}

fn is_taken(text: Span?, held: [Span?]) -> Bool {
  text is some(at) and held.any(it => it is some(other) and other.overlaps(at))
}

// Returns the match of each place, or none if it has none. No two overlap.
pub fn share_out(rivals: [Rival], highlight: Source, later: Document) -> List<Span?> {
  var unmoved = List<Span?>()
  for rival in rivals {
    found = rival.find_undisturbed(later)
    unmoved.push(if is_taken(found, unmoved) { none } else { found })
  }

  traced =
    List.filled_by(rivals.size, at => unmoved[at] else rivals[at].successor(highlight, later, []))
  var held = award(rivals, unmoved, traced, highlight, later)

  doubtful = crowded_twins(rivals, held, later)
  var settled = copy held
  for at in doubtful { settled[at] = none }
  taken = settled.filter_map(it => it)
  if doubtful.is_empty() or taken.is_empty() { return held }
  for at in doubtful {
    held[at] = rivals[at].successor(highlight, later, taken) else held[at]
  }

  award(rivals, settled, held, highlight, later)
}

// Places that differ only in amounts or negations can crowd each other out as they're moved about.
// Returns those that have no text, and if that would drop one, those that may have its text.
fn crowded_twins(rivals: [Rival], held: [Span?], later: Document) -> List<Size> {
  var doubtful = List<Size>()
  all = List.filled_by(rivals.size, at => Size(at))
  for _, twins in all.group_by(at => Gist.subject.hashes(rivals[at].source.words())) {
    if twins.size == 1 { continue }
    drops_one = twins.any(at => held[at] is none and not rivals[at].place.is_dropped)
    doubtful += twins.filter(at => {
      to = held[at] else return true
      drops_one
        and rivals[at].distance(later, to) > 0
        and not rivals[at].is_under_caption(later, to)
    })
  }

  doubtful
}

// Gives out the texts that places were traced to, until each has one or has nowhere left to go.
fn award(
  rivals: [Rival],
  take held: List<Span?>,
  take traced: List<Span?>,
  highlight: Source,
  later: Document,
) -> List<Span?> {
  loop {
    for at, rival in rivals {
      if held[at] is none and is_taken(traced[at], held) {
        traced[at] = rival.successor(highlight, later, held.filter_map(it => it))
      }
    }

    all = bids(rivals, held, traced, later)
    if all.is_empty() { return held }
    for (bid, text) in all {
      if held[bid.rival] is not none or is_taken(text, held) { continue }

      // One that has lost its own text is traced again before it settles for another's.
      if bid.distance > 0 and is_taken(traced[bid.rival], held) { break }
      held[bid.rival] = text
    }
  }
}
