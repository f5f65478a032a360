// Decides which of the places that resemble a passage, if any, is where it went.
import ./changes
import ./gists { Gist }
import ./matching { Match }
import ./scores
import ./scraps
import ./search { Document, Presence }
import ./segments
import ./siblings { Found }
import ./span { Side, Span }
import ./wording { Word, outline_hash }
import ./years

// The percentage of a passage that has to be left for it to count as the same one. Unrelated bills
// share many stock phrases, so it takes more to arrive in a bill, or return to one, than to stay.
pub const to_stay = 50
pub const to_arrive = 70

// A passage `at` in an earlier version, which is looked for between the walls of a later one. Any
// of those that has words in it is another place.
pub data Trail { earlier: read Document, at: Span, later: read Document, walls: [Span] }

fn Trail.matched_with(self, to: Span) -> Match {
  Match { earlier: @earlier.words, from: @at, later: @later.words, to }
}

// A match that's in pieces takes the place of those that found part of it.
fn merged(found: [Span], in_pieces: [Span]) -> List<Span> {
  found.filter(at => not in_pieces.any(it => it.overlaps(at))) + in_pieces
}

// Whether a text has each of a passage's sentences and items unbroken, and in order.
fn has_whole_provisions(passage: [Word], text: [Word]) -> Bool {
  var rest = text
  for Span { start, end } in segments.provisions_in(passage) {
    while not changes.has_same_keys(passage[start..end], rest.first_items(end - start)) {
      if rest.is_empty() { return false }
      rest = rest[1..]
    }

    rest = rest[end - start..]
  }

  true
}

// Returns every copy of a passage that's between the walls.
pub fn find_copies(passage: [Word], bill: Document, walls: [Span] = []) -> List<Span> {
  require not passage.is_empty()

  found = bill.find(passage, to_arrive, :absent, walls)
  exact = found.filter(at => changes.has_same_keys(passage, bill.words[at.start..at.end]))

  // A twin has other amounts or negations, and a chain could borrow the old ones from a neighbor.
  // Nor may one join two that are each a copy alone.
  twins = found.filter(at => Gist.subject.is_same(bill.words[at.start..at.end], passage))
  chains = bill.find_in_pieces(passage, to_arrive, :absent, found, walls + exact, (_, _) => true)
  merged(found, chains.filter(at => {
    parts = found.filter(it => it.overlaps(at))
    (not twins.any(it => it.overlaps(at)) and parts.all(it => it.overlaps(parts[0])))
      or has_whole_provisions(passage, bill.words[at.start..at.end])
  }))
}

// How many words around a run, and how many landmarks, are looked at to tell where it came from.
const origin_reach = 20

// Whether a later run that has the passage's words, from its position `from`, is
// better explained by other words that the bill already had.
fn Trail.is_look_alike(self, run: [Word], from: Size) -> Bool {
  Trail { earlier, at, later, .. } = self
  (start, own) = (run[0].position, at.start + from)
  guess = later.landmarks.estimate(start, earlier.landmarks, reach: origin_reach)
  guesses = [guess.from_left, guess.from_right]
  origins = guesses.filter(origin => {
    earlier.words.slice(origin, origin + run.size) is some(rival)
      and rival.map(outline_hash) == run.map(outline_hash)
  })

  likeliest = (origins + [own]).max_by(origin => {
    matched = Match {
      earlier: earlier.words,
      from: Span { start: origin, end: origin + run.size },
      later: later.words,
      to: Span { start, end: start + run.size },
    }

    alike = Side.all.sum(side => matched.count_alike(side, origin_reach, origin_reach, _ => true))
    (alike, guesses.has(origin), origin == own)
  })

  likeliest is some(origin) and not at.start <= origin + run.size / 2 < at.end
}

// Most places stand just where they're expected, with the same words around them, and need no
// search.
pub fn find_undisturbed(earlier: Document, at: Span, later: Document) -> Span? {
  expected = earlier.landmarks.estimate(at.start, later.landmarks, reach: origin_reach)
  if at.size() == 0 or expected.from_left != expected.from_right { return none }
  shift = expected.from_left - at.start
  start = max(at.start - scores.surroundings_reach, 0)
  end = min(at.end + scores.surroundings_reach, earlier.words.size)
  now = try later.words.slice(start + shift, end + shift)
  is_same = changes.has_same_keys(earlier.words[start..end], now)
    and (start > 0 or shift == 0)
    and (end < earlier.words.size or end + shift == later.words.size)

  if is_same { Span { start: at.start + shift, end: at.end + shift } } else { none }
}

// Returns where the passage `at` of an earlier version stands in a later one of the same bill.
pub fn find_successor(
  earlier: Document,
  at: Span,
  later: Document,
  presence: Presence,
  walls: [Span] = [],
) -> Span? {
  require at.start < at.end <= earlier.words.size

  trail = Trail { earlier, at, later, walls }
  if presence is :absent { return trail.best_successor(to_arrive, :absent) }

  // A bill may split a sentence that it has. But if it drops one, its old scraps don't stand in.
  to = try trail.best_successor(to_stay, :present)
  if scraps.were_there(earlier.words[at.start..at.end], trail.matched_with(to), to_stay) {
    return trail.best_successor(to_stay, :absent)
  }

  to
}

fn Trail.best_successor(self, percent: Int, presence: Presence) -> Span? {
  Trail { earlier, at, later, walls } = self
  words = earlier.words[at.start..at.end]
  found = later.find(words, percent, presence, walls)
  likeliest = siblings.own_match(self, Found { words, matches: found })
  if likeliest is some(to) and changes.has_same_keys(words, later.words[to.start..to.end]) {
    return to
  }

  // A chain could borrow the passage's old sum from another year's item.
  dated = found.filter(to => years.are_same_item(words, later.words[to.start..to.end]))
  var in_pieces = later.find_in_pieces(words, percent, presence, found, walls, (run, from) => {
    not @is_look_alike(run, from)
  })

  in_pieces.retain(to => not dated.any(it => it.overlaps(to)))
  if in_pieces.all(it => likeliest == it) { return likeliest }
  siblings.own_match(self, Found { words, matches: merged(found, in_pieces), in_pieces })
}

// Returns where the passage stands if it has gone back to its `original` wording.
pub fn Trail.find_remnant(self, original: [Word], presence: Presence) -> Span? {
  require not original.is_empty()

  to = try @own_copy(original, presence)
  if presence is :present and scraps.were_there(original, @matched_with(to), to_arrive) {
    return @own_copy(original, :absent)
  }

  to
}

fn Trail.own_copy(self, words: [Word], presence: Presence) -> Span? {
  siblings.own_match(self, Found {
    words,
    matches: @later.find(words, to_arrive, presence, @walls),
  })
}
