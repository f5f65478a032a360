// Among items that differ only in sums and years, a passage stays with the one that has its year.
import fnv
import ./gists { Gist }
import ./joints
import ./segments
import ./sentences
import ./span { Span }
import ./wording { Word }

pub fn among(words: [Word]) -> List<u64> {
  words.filter_map(it => if it.is_year { some(it.hash) } else { none })
}

// A stretch's years, or else those of its item.
pub fn of(words: [Word], at: Span) -> List<u64> {
  own = among(words[at.start..at.end])
  if not own.is_empty() { return own }
  item = segments.whole_clauses(words, at)
  among(words[item.start..item.end])
}

// Whether some words are a passage that has years, with at most new sums.
pub fn are_same_item(passage: [Word], other: [Word]) -> Bool {
  passage.any(it => it.is_year)
    and among(passage) == among(other)
    and Gist.pattern.is_same(passage, other)
}

// Whether two matches, one after the other, are items of one list.
fn are_listed_together(words: [Word], first: Span, second: Span) -> Bool {
  if joints.is_only_joint(words[min(first.end, second.start)..second.start]) { return true }
  (a, b) = (segments.whole_clauses(words, first), segments.whole_clauses(words, second))
  if b.start < a.end or not Gist.pattern.is_same(words[a.start..a.end], words[b.start..b.end]) {
    return false
  }

  if joints.is_only_joint(words[a.end..b.start]) { return true }
  (one, other) = (words[a.start], words[b.start])
  one.list_start is not none
    and one.list_start == other.list_start
    and (one.opener is not none
      or Gist.pattern.is_same(up_to_label(words[a.start..]), up_to_label(words[b.start..])))
}

fn up_to_label(item: [Word]) -> [Word] {
  item[..item[1..].find_where(it => it.is_labelled).map(it => it + 1) else item.size]
}

// How many words before a list are looked at.
const opening_reach = 30

// What a list is known by: a hash of the words before its first match in that section, from `start`
// on.
fn opening(words: [Word], start: Size, first: Span) -> u64 {
  var at = first.start
  while at > max(first.start - opening_reach, start) and not sentences.begins_section(words, at) {
    at -= 1
  }

  fnv.hash_64(Gist.pattern.hashes(words[at..first.start]).flat_map(it => it.le_bytes()))
}

// A `series` is the matches in one list that have one pattern.
data Entry { series: Size, years: List<u64> }

data Series { opening: u64, size: Int = 0 }

// Those of a text's matches that have years. `openings` pairs each one's opening with its years.
pub type Schedule {
  entries: Map<Span, Entry> = Map(),
  all: Set<Entry> = Set(),
  series: List<Series> = [],
  openings: Set<(u64, List<u64>)> = Set(),
}

pub fn Schedule.new(words: [Word], matches: [Span]) -> Schedule {
  var schedule = Schedule {}, previous: Span? = none
  var in_list = Map<List<u64>, Size>(), list_opening = u64(0)
  for at in matches.sorted_by(it => it.start) {
    years = of(words, at)
    if years.is_empty() { continue }
    if not (previous is some(last) and are_listed_together(words, last, at)) {
      in_list.clear()
      list_opening = opening(words, previous?.end else 0, at)
    }

    series =
      in_list.get_or_insert(Gist.pattern.hashes(words[at.start..at.end]), schedule.series.size)
    schedule.series.grow_to(series + 1, Series { opening: list_opening })
    schedule.series[series].size += 1
    schedule.openings.add((list_opening, years))
    schedule.all.add(Entry { series, years })
    schedule.entries[at] = Entry { series, years }
    previous = at
  }

  schedule
}

// Whether the years allow that a match has become one of a later text. It's `doubtful` if its own
// year has gone and the other has a sibling's, in a series that's as long as before.
pub type Verdict = allowed | doubtful | ruled_out

pub fn Schedule.verdict(self, from: Span, later: Schedule, to: Span) -> Verdict {
  was = @entries.get(from) else return :allowed
  now = later.entries.get(to) else return :allowed
  (own, other) = (@series[was.series], later.series[now.series])

  // Another list may have the same years.
  if min(own.size, other.size) > 1
      and own.opening != other.opening
      and (later.openings.has((own.opening, was.years))
        or @openings.has((other.opening, now.years))) {
    return :ruled_out
  }

  if was.years == now.years { return :allowed }
  if later.all.has(Entry { series: now.series, years: was.years }) { return :ruled_out }
  if not @all.has(Entry { series: was.series, years: now.years }) { return :allowed }
  if own.size == other.size { :doubtful } else { :ruled_out }
}
