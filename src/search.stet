// Finds every place in a whole bill that resembles a passage.
import diff
import ./alignment { Alignment }
import ./landmarks { Landmarks }
import ./span { Span }
import ./wording { Word }

// Leaves out what an amount is, so that a provision whose figures have all changed is still found.
pub fn outline_hash(word: Word) -> u64 {
  if word.kind is :amount { 1 } else { word.hash }
}

// A short hash of each run of `length` words.
fn run_hashes(words: [Word], length: Size) -> List<u16> {
  List.filled_by(max(words.size - length + 1, 0), start => {
    var hash = u64(0)
    for word in words[start..start + length] {
      hash = (hash +% outline_hash(word)) *% 0x9e37_79b9_7f4a_7c15
    }

    u16(hash >> 48)
  })
}

// A text's words, ready to be searched for many passages.
pub type Document {
  pub readonly words: List<Word>,
  pub readonly landmarks: Landmarks,
  pairs: List<u16>,
  triples: List<u16>,
}

pub fn Document.new(take words: List<Word>) -> Document {
  Document {
    landmarks: Landmarks(words),
    pairs: run_hashes(words, 2),
    triples: run_hashes(words, 3),
    words,
  }
}

// Legal texts all share so many pairs of words that a passage this long is looked for by triples.
const long_passage = 40

// The regions where this percentage of the passage's runs of words are close together. Runs that
// share a hash can add a region, but never hide one.
fn Document.regions_with(self, passage: [Word], percent: Int) -> List<Span> {
  is_long = passage.size >= long_passage
  wanted = run_hashes(passage, if is_long { 3 } else { 2 })
  runs = if is_long { @triples[..] } else { @pairs[..] }
  var missing = List.filled(1 << 16, i32(0))
  for hash in wanted { missing[hash] += 1 }

  (window, enough) = (2 * passage.size, max(wanted.size * percent / 100, 1))
  var regions = List<Span>(), present = 0
  for at, hash in runs {
    present += Int(missing[hash] > 0)
    missing[hash] -= 1
    if at >= window {
      missing[runs[at - window]] += 1
      present -= Int(missing[runs[at - window]] > 0)
    }

    if present < enough { continue }
    start = max(at - window - passage.size / 2, 0)
    end = min(at + passage.size + 2, @words.size)
    if edit regions.last() is some(last) and start <= last.end {
      last.end = end
    } else {
      regions.push(Span { start, end })
    }
  }

  regions
}

// How many pairs of words one search may compare, which takes a second or two.
const max_comparisons = 200_000_000

// Aligning is slow, so it's kept for the regions that have a quarter of the passage. If a text is
// so repetitive that those are too many, only the closest are searched, and at worst the first of
// them.
fn Document.likely_regions(self, passage: [Word], comparisons: Int) -> List<Span> {
  var regions = List<Span>(), room = comparisons / passage.size
  for percent in [25, 50, 75, 90, 100] {
    closer = @regions_with(passage, percent)
    if closer.is_empty() { break }
    regions = closer
    if regions.sum(it => it.size()) <= room { break }
  }

  var affordable = List<Span>()
  for region in regions {
    size = min(region.size(), room)
    if size > 0 {
      affordable.push(Span { start: region.start, end: region.start + size })
    }

    room -= size
  }

  affordable
}

// How many more words a match may take in, to reach the start or the end of its clause.
const clause_reach = 40

// An alignment stops at the last word that matches. The next two functions take in the words that
// replaced the passage's first or last ones, but never go on into another clause.
fn start_of_match(passage: [Word], text: [Word], found: Alignment) -> Size {
  (start, unmatched) = (found.in_text.start, found.in_passage.start)
  earlier = text[..start].last_items(unmatched + clause_reach)
  var clause =
    earlier[earlier.find_last_where(it => it.kind.ends_clause).map(it => it + 1) else 0..]
  while clause is [first, ..] and first.key is "and" | "or" | "," | ")" { clause = clause[1..] }

  lost_its_opening = passage[0].is_capitalized and not text[start].is_capitalized
  start
    - if lost_its_opening and clause.size < unmatched + clause_reach {
      clause.size
    } else {
      min(unmatched, clause.size)
    }
}

fn end_of_match(passage: [Word], text: [Word], found: Alignment) -> Size {
  (end, unmatched) = (found.in_text.end, passage.size - found.in_passage.end)
  if unmatched == 0 or text[end - 1].kind.ends_clause { return end }
  later = text[end..].first_items(unmatched + clause_reach)
  clause_end = later.find_where(it => it.kind.ends_clause)
  if passage[passage.size - 1].kind.ends_clause and clause_end is some(at) { return end + at + 1 }
  end + min(unmatched, clause_end else later.size)
}

// The percentage of the passage that `other` has too, by the weight of its words.
fn likeness(passage: [Word], other: [Word]) -> Int {
  var common = 0
  for step in diff.items(passage.map(outline_hash), other.map(outline_hash)) {
    if step is :same(at, _) { common += passage[at].kind.weight }
  }

  100 * common / passage.sum(word => word.kind.weight)
}

// Returns the positions of each stretch that has at least `percent` of the passage, in order.
pub fn Document.find(self, passage: [Word], percent: Int) -> List<Span> {
  require not passage.is_empty()

  var matches = List<Span>()
  for region in @likely_regions(passage, max_comparisons) {
    for found in alignment.align(passage, @words, region) {
      start = start_of_match(passage, @words, found)
      end = end_of_match(passage, @words, found)
      if likeness(passage, @words[start..end]) >= percent { matches.push(Span { start, end }) }
    }
  }

  matches
}
