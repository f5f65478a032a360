// Among items that differ only in sums and years, a passage stays with the one that has its year.
import ./span { Span }
import ./wording { Word }

// How many words of an item are looked at on each side of a stretch.
const reach = 30

// A stretch, with the rest of the clause or labelled item that it's in.
fn item_at(words: [Word], at: Span) -> Span {
  var start = at.start, end = at.end
  while start > max(at.start - reach, 0) and not begins_item(words, start) { start -= 1 }
  while end < min(at.end + reach, words.size) and not begins_item(words, end) { end += 1 }
  Span { start, end }
}

fn begins_item(words: [Word], at: Size) -> Bool {
  words[at].is_labelled or (words[..at].last()?.kind.ends_clause else true)
}

pub fn among(words: [Word]) -> List<u64> {
  words.filter_map(it => if it.is_year { some(it.hash) } else { none })
}

// A stretch's years, or else those of its item.
pub fn of(words: [Word], at: Span) -> List<u64> {
  own = among(words[at.start..at.end])
  if not own.is_empty() { return own }
  item = item_at(words, at)
  among(words[item.start..item.end])
}

// What parallel items have in common.
fn pattern(words: [Word]) -> List<u64> {
  words.filter_map(it => if it.kind is :amount | :negation or it.is_joint() {
    none
  } else {
    some(it.hash)
  })
}

pub fn are_parallel(a: [Word], b: [Word]) -> Bool { pattern(a) == pattern(b) }

// Whether some words are a passage that has years, with at most new sums.
pub fn are_same_item(passage: [Word], other: [Word]) -> Bool {
  passage.any(it => it.is_year) and among(passage) == among(other) and are_parallel(passage, other)
}

// Whether two matches, one after the other, are items of one list.
fn are_listed_together(words: [Word], first: Span, second: Span) -> Bool {
  if words[min(first.end, second.start)..second.start].all(it => it.is_joint()) { return true }
  (a, b) = (item_at(words, first), item_at(words, second))
  if b.start < a.end or pattern(words[a.start..a.end]) != pattern(words[b.start..b.end]) {
    return false
  }

  (one, other) = (words[a.start], words[b.start])
  words[a.end..b.start].all(it => it.is_joint())
    or (one.is_labelled
      and other.is_labelled
      and one.opener is not none
      and one.opener == other.opener)
}

// A `series` is the matches in one list that have one pattern.
data Entry { series: Size, years: List<u64> }

// Those of a text's matches that have years.
pub type Schedule {
  entries: Map<Span, Entry> = Map(),
  all: Set<Entry> = Set(),
  sizes: Map<Size, Int> = Map(),
}

pub fn Schedule.new(words: [Word], matches: [Span]) -> Schedule {
  var schedule = Schedule {}
  var known = Map<(Size, List<u64>), Size>()
  var list = 0
  var previous: Span? = none
  for at in matches.sorted_by(it => it.start) {
    years = of(words, at)
    if years.is_empty() { continue }
    if not (previous is some(last) and are_listed_together(words, last, at)) { list = at.start }
    previous = at

    entry = Entry {
      series: known.get_or_insert((list, pattern(words[at.start..at.end])), at.start),
      years,
    }

    schedule.sizes.increment(entry.series)
    schedule.all.add(entry)
    schedule.entries[at] = entry
  }

  schedule
}

// Whether the years allow that a match has become one of a later text. It's `doubtful` if its own
// year has gone and the other has a sibling's, in a series that's as long as before.
pub type Verdict = allowed | doubtful | ruled_out

pub fn Schedule.verdict(self, from: Span, later: Schedule, to: Span) -> Verdict {
  was = @entries.get(from) else return :allowed
  now = later.entries.get(to) else return :allowed
  if was.years == now.years { return :allowed }
  if later.all.has(Entry { series: now.series, years: was.years }) { return :ruled_out }
  if not @all.has(Entry { series: was.series, years: now.years }) { return :allowed }
  if @sizes.get(was.series) == later.sizes.get(now.series) { :doubtful } else { :ruled_out }
}
