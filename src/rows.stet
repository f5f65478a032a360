// Any amount matches any other, so a row that's inserted in a passage can pass for its first or
// last one. This finds the passage's own beyond that, by all that it has besides its sums.
import diff
import ./edits
import ./gists { Gist }
import ./joints
import ./matching { Match }
import ./pieces
import ./segments
import ./sentences
import ./span { Side, Span }
import ./wording { Word, row_hash }
import ./years

fn names_row(word: Word) -> Bool { word.kind is :content | :amount and not word.is_sum }

fn has_several_rows(words: [Word]) -> Bool {
  words.count(it => it.is_sum) > 1 or words.count(it => it.is_year) > 1
}

// Where a text has some of a passage's rows, the words that name them, and those that name the rows
// around them.
data Rows { at: Span, names: List<Size>, neighbors: List<Size> }

// Looks for a passage's rows in the sentence or item around their match.
fn find_in_table(matched: Match) -> Rows? {
  Match { earlier, from, later, to } = matched
  (was, now) = (segments.whole_items(earlier, from), segments.whole_items(later, to))
  var own = List<Size>(), neighbors = List<Size>()
  for step in edits.between(earlier[was.start..was.end], later[now.start..now.end], row_hash) {
    :same(i, j) = step else continue
    word = later[now.start + j]
    if from.start <= was.start + i < from.end {
      if not word.kind.ends_clause { own.push(word.position) }
    } else if names_row(word) {
      neighbors.push(word.position)
    }
  }

  // Rows that have been moved past others can't be aligned along with those.
  aligned = Set.of(own.map(at => later[at].hash))
  lost = Set.of(matched.passage().filter(names_row).map(it => it.hash)).difference(aligned)
  if matched.found().any(it => lost.has(it.hash)) { return none }

  // Rows may begin alike, so the first words are taken from as late as they can be.
  end = (try own.last()) + 1
  var start = end
  for at in reverse own {
    start = later[..start].find_last_where(it => row_hash(it) == row_hash(later[at]))
      else panic("the word stands")
  }

  Rows { at: Span { start, end }, names: own.filter(at => names_row(later[at])), neighbors }
}

// Moves one edge of a match to that of `rows`.
fn with_edge(to: Span, rows: Span, side: Side) -> Span {
  both = to.joined(rows)
  if side is :before { Span { ..both, start: rows.start } } else { Span { ..both, end: rows.end } }
}

// The sentences and items beside a stretch, going outward.
fn items_beside(words: [Word], at: Span, side: Side, crosses_sections: Bool) -> List<Span> {
  (region, near_side): (Span, Side) = match side {
    :before => (Span { start: max(at.start - pieces.max_inserted, 0), end: at.start }, :after)
    :after => (Span { start: at.end, end: min(at.end + pieces.max_inserted, words.size) }, :before)
  }

  var all = segments.from_side(near_side, words, region, segments.items_in)
  other_section = all.find_where(
    it => sentences.begins_section(words, if side is :after { it.start } else { it.end })
  )
  if other_section is some(count) and not crosses_sections { all.truncate(count) }
  all
}

// How many of an item's words another has, sums aside. It's 0 unless the other has all of them
// apart from amounts, with the same years, and isn't far longer.
fn fit(item: [Word], whole_size: Size, other: [Word]) -> Int {
  if other.size > 3 * whole_size
      or not edits.only_adds(Gist.dated_row.hashes(item), Gist.dated_row.hashes(other)) {
    return 0
  }

  diff.items(Gist.row.hashes(item), Gist.row.hashes(other)).count(it => it is :same(_, _))
}

// Where a passage's outermost item is, if that's beyond the one that it was matched with.
fn find_in_list(matched: Match, side: Side) -> Span? {
  Match { earlier, from, later, to } = matched
  item = matched.passage()
  if not item.any(names_row) { return none }
  size = segments.whole_items(earlier, from).size()
  is_section = sentences.begins_section(earlier, if side is :after { from.start } else { from.end })
  beyond = items_beside(later, to, side, is_section)
  fits = beyond.map(at => fit(item, size, later[at.start..at.end]))
  best = try fits.max()
  if best <= fit(item, max(size, to.size()), matched.found()) { return none }

  // A look-alike that was already there isn't the item.
  had = items_beside(earlier, from, side, is_section)
    .count(at => fit(item, size, earlier[at.start..at.end]) >= best)
  if fits.count(it => it == best) <= had { return none }
  find_in_table(Match { ..matched, to: beyond[try fits.find(best)] })?.at
}

// A stretch's sentences and items, starting with the one at this side.
fn items_from(words: [Word], at: Span, side: Side) -> List<Span> {
  segments.from_side(side, words, at, segments.items_in)
    .filter(it => not joints.is_only_joint(words[it.start..it.end]))
}

// A match may borrow the old sum of the passage's outermost item from another year's beside it. If
// so, returns which of the items `found` in it is the passage's.
fn find_past_neighbor(matched: Match, found: [Span], side: Side) -> Span? {
  Match { earlier, from, later, .. } = matched
  (item, outermost) = (matched.passage(), matched.found())
  if years.among(outermost).is_empty() or years.are_same_item(item, outermost) { return none }
  was_beside = items_beside(earlier, from, side, crosses_sections: true)
    .any(at => years.are_same_item(earlier[at.start..at.end], outermost))
  if not was_beside { return none }
  found.first_where(at => years.are_same_item(item, later[at.start..at.end]))
}

// Settles one edge of a match.
fn settled_at(side: Side, matched: Match) -> Span {
  Match { earlier, from, later, to } = matched
  (own, found) = (items_from(earlier, from, side), items_from(later, to, side))
  if own.is_empty() or found.is_empty() { return to }
  outermost = Match { ..matched, from: own[0], to: found[0] }
  if own.size > 1 {
    if find_past_neighbor(outermost, found, side) is some(at) { return with_edge(to, at, side) }

    if find_in_list(outermost, side) is some(at) { return to.joined(at) }
  }

  // A row or a series has at least two amounts, or dots that lead to one.
  item = outermost.passage()
  if item.count(it => it.kind is :amount or it.key == "…") < 2 { return to }
  rows = find_in_table(outermost) else return to
  has_neighbor =
    rows.neighbors.any(at => to.start <= at < to.end and (at < rows.at.start) == (side is :before))
  if has_neighbor and has_several_rows(item) { return with_edge(to, rows.at, side) }
  if rows.names.all(at => to.start <= at < to.end) { to } else { to.joined(rows.at) }
}

// Returns a match, with all of its rows and none that stood beside it.
pub fn settled(matched: Match) -> Span {
  if Gist.row.is_same(matched.passage(), matched.found()) { return matched.to }

  settled_at(:after, Match { ..matched, to: settled_at(:before, matched) })
}
