// Finds every place in a whole bill that resembles a passage.
import diff
import ./alignment { Alignment }
import ./edits
import ./joints
import ./landmarks { Landmarks }
import ./pieces
import ./scraps
import ./segments
import ./span { Span }
import ./wording { Word, outline_hash }

// A short hash of each run of `length` words.
fn run_hashes(words: [Word], length: Size) -> List<u16> {
  List.filled_by(max(words.size - length + 1, 0), start => {
    var hash = u64(0)
    for word in words[start..start + length] {
      hash = (hash +% outline_hash(word)) *% 0x9e37_79b9_7f4a_7c15
    }

    u16(hash >> 48)
  })
}

// A text's words, ready to be searched for many passages.
pub type Document {
  pub readonly words: List<Word>,
  pub readonly landmarks: Landmarks,
  pairs: List<u16>,
  triples: List<u16>,
}
  claim wording.are_in_place(@words)

pub fn Document.new(take words: List<Word>) -> Document {
  proved require wording.are_in_place(words)

  Document {
    landmarks: Landmarks(words),
    pairs: run_hashes(words, 2),
    triples: run_hashes(words, 3),
    words,
  }
}

// Legal texts all share so many pairs of words that a passage this long is looked for by triples.
const long_passage = 40

// The regions where this percentage of the passage's runs of words are close together. Runs that
// share a hash can add a region, but never hide one. `spread` allows for that many inserted words.
// Only the runs that begin in the `areas` count.
fn Document.regions_with(
  self,
  passage: [Word],
  percent: Int,
  spread: Size,
  areas: [Span],
) -> List<Span> {
  is_long = passage.size + spread >= long_passage
  wanted = run_hashes(passage, if is_long { 3 } else { 2 })
  runs = if is_long { @triples[..] } else { @pairs[..] }
  var missing = List.filled(1 << 16, i32(0)), is_wanted = List.filled(1 << 16, false)
  for hash in wanted {
    missing[hash] += 1
    is_wanted[hash] = true
  }

  // A wide window often has a run or two by chance.
  window = 2 * passage.size + spread
  enough = max(wanted.size * percent / 100, if spread > 0 { 3 } else { 1 })
  var regions = List<Span>(), present = 0, in_window = Deque<Size>()
  for area in areas {
    for at in area.start..min(area.end, runs.size) {
      hash = runs[at]
      if not is_wanted[hash] and present < enough { continue }
      while in_window.first() is some(oldest) and oldest + window <= at {
        missing[runs[oldest]] += 1
        present -= Int(missing[runs[oldest]] > 0)
        _ = in_window.pop_front()
      }

      if is_wanted[hash] {
        present += Int(missing[hash] > 0)
        missing[hash] -= 1
        in_window.push_back(at)
      }

      if present < enough { continue }
      start = max(at - window - passage.size / 2, 0)
      end = min(at + passage.size + spread + 2, @words.size)
      if edit regions.last() is some(last) and start <= last.end {
        last.end = end
      } else {
        regions.push(Span { start, end })
      }
    }
  }

  regions
}

// How many pairs of words one search may compare, which takes a second or two.
const max_comparisons = 200_000_000

// Aligning is slow, so it's kept for the regions that have a quarter of the passage. If a text is
// so repetitive that those are too many, only the closest are searched, and at worst the first of
// them.
fn Document.likely_regions(
  self,
  passage: [Word],
  comparisons: Int,
  spread: Size = 0,
  walls: [Span] = [],
) -> List<Span> {
  areas = @areas(walls)
  var regions = List<Span>(), room = comparisons / passage.size
  for percent in [25, 50, 75, 90, 100] {
    closer = @regions_with(passage, percent, spread, areas)
    if closer.is_empty() { break }
    regions = closer
    if regions.sum(it => it.size()) <= room { break }
  }

  var affordable = List<Span>()
  for region in regions {
    size = min(region.size(), room)
    if size > 0 {
      affordable.push(Span { start: region.start, end: region.start + size })
    }

    room -= size
  }

  affordable
}

// How many more words a match may take in, to reach the start or the end of its clause.
const clause_reach = 40

// An alignment stops at the last word that matches. The next two functions take in the words that
// replaced the passage's first or last ones, but never go on into another clause.
fn start_of_match(passage: [Word], text: [Word], found: Alignment) -> Size {
  (start, unmatched) = (found.in_text.start, found.in_passage.start)
  earlier = text[..start].last_items(unmatched + clause_reach)
  var clause =
    earlier[earlier.find_last_where(it => it.kind.ends_clause).map(it => it + 1) else 0..]
  while clause is [first, ..] and joints.may_trail_clause(first.key) { clause = clause[1..] }

  lost_its_opening = passage[0].has_opening_capital and not text[start].is_capitalized
  start
    - if lost_its_opening and clause.size < unmatched + clause_reach {
      clause.size
    } else {
      min(unmatched, clause.size)
    }
}

fn end_of_match(passage: [Word], text: [Word], found: Alignment) -> Size {
  (end, unmatched) = (found.in_text.end, passage.size - found.in_passage.end)
  if unmatched == 0 or text[end - 1].kind.ends_clause { return end }
  later = text[end..].first_items(unmatched + clause_reach)
  clause_end = later.find_where(it => it.kind.ends_clause)
  if passage[passage.size - 1].kind.ends_clause and clause_end is some(at) { return end + at + 1 }
  end + min(unmatched, clause_end else later.size)
}

// The percentage of the passage that `other` has too, by the weight of its words.
pub fn likeness(passage: [Word], other: [Word]) -> Int {
  var common = 0
  for step in diff.items(passage.map(outline_hash), other.map(outline_hash)) {
    if step is :same(at, _) { common += passage[at].kind.weight }
  }

  100 * common / passage.sum(word => word.kind.weight)
}

// Whether a bill has the passage now. If not, it may just have scraps of it.
pub type Presence = present | absent

// The stretches of the region that have at least `percent` of the passage. They may reach past the
// region, but not past the text.
fn aligned(passage: [Word], percent: Int, text: [Word], region: Span) -> List<Span> {
  alignment.align(passage, text, region).filter_map(found => {
    (start, end) = (start_of_match(passage, text, found), end_of_match(passage, text, found))
    if likeness(passage, text[start..end]) < percent { return none }
    Span { start: text[start].position, end: text[end - 1].position + 1 }
  })
}

// The stretches of the text that are between some walls.
pub fn Document.areas(self, walls: [Span]) -> List<Span> {
  Span { start: 0, end: @words.size }.between(walls)
}

// Returns the positions of each stretch that has at least `percent` of the passage, in order. None
// overlaps or crosses a wall.
pub fn Document.find(
  self,
  passage: [Word],
  percent: Int,
  presence: Presence,
  walls: [Span] = [],
) -> List<Span> {
  require not passage.is_empty()

  areas = @areas(walls)
  matches = @likely_regions(passage, max_comparisons, walls: walls).flat_map(region => {
    region.among(areas).flat_map(area => {
      part = Span {
        start: max(region.start - area.start, 0),
        end: min(region.end, area.end) - area.start,
      }

      aligned(passage, percent, @words[area.start..area.end], part)
    })
  })

  if presence is :present { return matches }
  scraps.judge_apart(passage, @words, percent, matches, part => {
    aligned(passage, percent, @words[part.start..part.end], Span { start: 0, end: part.size() })
  })
}

// Like `likeness`, for a stretch with long insertions. Those have many of the passage's words by
// chance, so a lone word counts only if the whole passage is there.
fn likeness_in_pieces(passage: [Word], other: [Word]) -> Int {
  if edits.only_adds(passage.map(outline_hash), other.map(outline_hash)) { return 100 }
  100 * edits.weight_in_runs(passage, other) / passage.sum(word => word.kind.weight)
}

// A written word may be several words and marks here, as "1983(a)," is.
const max_spread = 5 * pieces.max_inserted

// Like `find`, for the stretches that insertions made it miss or cut short. `found` is what it
// returned. `is_usable` says whether some of the text's words may be the passage's from a position.
pub fn Document.find_in_pieces(
  self,
  passage: [Word],
  percent: Int,
  presence: Presence,
  found: [Span],
  walls: [Span],
  is_usable: fn([Word], Size) -> Bool,
) -> List<Span> {
  require not passage.is_empty()

  // Insertions can make a passage any length, and a region has to have room for it.
  comparisons = max(max_comparisons, 5 * passage.size * passage.size)
  areas = @areas(walls)
  matches = @likely_regions(passage, comparisons, max_spread, walls)
    .flat_map(region => region.among(areas).filter_map(area => region.within(area)))
    .flat_map(region => @chained(passage, percent, presence, found, region, is_usable))
  if presence is :present { return matches }
  scraps.judge_apart(passage, @words, percent, matches, part => {
    @chained(passage, percent, presence, found, part, is_usable)
  })
}

// What `find` and `find_in_pieces` find in one region of a bill that lacks the passage.
pub fn Document.find_within(self, passage: [Word], percent: Int, region: Span) -> List<Span> {
  require not passage.is_empty()

  scraps.judge_apart(passage, @words, percent, @either_way(passage, percent, region), part => {
    @either_way(passage, percent, part)
  })
}

fn Document.either_way(self, passage: [Word], percent: Int, region: Span) -> List<Span> {
  text = @words[region.start..region.end]
  found = aligned(passage, percent, text, Span { start: 0, end: text.size })
  found + @chained(passage, percent, :absent, found, region, (_, _) => true)
}

// What `find_in_pieces` finds in one region.
fn Document.chained(
  self,
  passage: [Word],
  percent: Int,
  presence: Presence,
  found: [Span],
  region: Span,
  is_usable: fn([Word], Size) -> Bool,
) -> List<Span> {
  // Only the best few chains are returned, so those of scraps could crowd out a real one.
  stays_near = presence is :absent and segments.provisions_in(passage).size == 1
  text = @words[region.start..region.end]
  chains = pieces.join(passage, text, max_comparisons, stays_near, run => {
    is_usable(text[run.in_text.start..run.in_text.end], run.in_passage.start)
  })

  var matches = List<Span>()
  for chain in chains {
    (first, last) = (region.start + chain.in_text.start, region.start + chain.in_text.end)
    is_partial = chain.in_passage.size() < passage.size
    if is_partial and found.any(it => it.start <= first and last <= it.end) { continue }
    (start, end) = (start_of_match(passage, text, chain), end_of_match(passage, text, chain))
    at = Span { start: region.start + start, end: region.start + end }
    has_whole_rival = found.any(it => {
      it.overlaps(at)
        and edits.only_adds(passage.map(outline_hash), @words[it.start..it.end].map(outline_hash))
    })

    if likeness_in_pieces(passage, text[start..end])
        >= if has_whole_rival { 100 } else { percent } {
      matches.push(at)
    }
  }

  matches
}
