// A bill's next version is searched for the passage's last wording, which may have lost some of the
// highlight's sentences or items. This takes in those that come back beside it.
import ./changes
import ./extents
import ./joints
import ./matching { Match }
import ./neighbors
import ./passage { Source }
import ./pieces
import ./scores
import ./search { Document }
import ./segments
import ./span { Side, Span }
import ./tracing
import ./vocabulary
import ./wording { Word }
import ./years

// Leaves off the "and" of "; and". It's none for an edge of the highlight that says nothing.
fn without_joint(words: [Word], at: Span) -> Span? {
  own = words[at.start..at.end]
  if own.all(it => it.kind is :common or it.is_mark()) { return none }
  last = try own.find_last_where(it => not joints.is_comma_or_conjunction(it.key))
  Span { start: at.start, end: at.start + last + 1 }
}

// Which of the highlight's provisions some words stand for. Of two, it's the later.
fn original_of(found: [Word], words: [Word], provisions: [Span]) -> Size? {
  var ranked = List<((Bool, Int), Size)>()
  for index, at in provisions {
    own = words[at.start..at.end]
    if search.likeness(own, found) >= tracing.to_stay {
      ranked.push(((years.are_same_item(own, found), scores.closeness(own, found)), index))
    }
  }

  ranked.max()?.1
}

// The highlight's parts beyond those that the match `to` has on one side, nearest first.
fn parts_beyond(
  highlight: Source,
  later: [Word],
  to: Span,
  side: Side,
  split: fn([Word]) -> List<Span>,
) -> List<Span> {
  words = highlight.document.words[..]
  all = segments.from_side(side, words, highlight.positions(), split)
    .filter_map(it => without_joint(words, it))
  if all.size < 2 { return [] }
  for at in segments.from_side(side, later, to, split) {
    if original_of(later[at.start..at.end], words, all) is some(index) {
      return all[..index].reversed()
    }
  }

  all[..all.size - 1].reversed()
}

// The missing sentences and labelled items, after any unlabelled items of one that stands.
fn missing(highlight: Source, later: [Word], to: Span, side: Side) -> List<Span> {
  whole = parts_beyond(highlight, later, to, side, segments.provisions_in)
  unlabelled = parts_beyond(highlight, later, to, side, segments.clauses_in)
  unlabelled.filter(item => not whole.any(it => it.overlaps(item))) + whole
}

// How many words of titles may come between two sentences that are next to each other.
const longest_titles = 40

// Whether there's nothing but labels and headings between two stretches' sentences or items.
fn are_adjacent(words: [Word], first: Span, second: Span) -> Bool {
  gap = words[first.end - 1..second.start + 1]
  between = segments.provisions_in(gap).filter(it => it.start > 0 and it.end < gap.size)
  between.sum(it => it.size()) <= longest_titles
    and between.all(it => is_title(gap[it.start..it.end]))
}

fn is_title(words: [Word]) -> Bool {
  words[0].is_labelled
    and words[0].is_capitalized
    and not words.any(it => it.kind is :semicolon or vocabulary.operative_words.has(it.key))
}

// Where a bill has enough of a provision, right next to the match `to`.
fn find_beside(provision: [Word], later: Document, to: Span, side: Side) -> Span? {
  reach = provision.size + pieces.max_inserted + longest_titles
  region = match side {
    :before => Span { start: max(to.start - reach, 0), end: to.start }
    :after => Span { start: to.end, end: min(to.end + reach, later.words.size) }
  }

  later.find_within(provision, tracing.to_arrive, region)
    .filter(at => match side {
      :before => are_adjacent(later.words, at, to)
      :after => are_adjacent(later.words, to, at)
    })
    .max_by(at => (search.likeness(provision, later.words[at.start..at.end]), -at.size()))
}

// The highlight's provision `original` is `found` in the new version, which makes the match
// `whole`.
data Return { original: Span, found: Span, whole: Span }

// The missing provisions that stand in a row beside the match `to`, going outward.
fn returns_beside(highlight: Source, later: Document, to: Span, side: Side) -> List<Return> {
  var wanted = missing(highlight, later.words, to, side), all = List<Return>(), next = 0
  while wanted.get(next) is some(original) {
    so_far = all.last()?.whole else to
    provision = highlight.document.words[original.start..original.end]
    next += 1
    found = find_beside(provision, later, so_far, side) else continue
    wider = extents.settled(Match {
      earlier: highlight.document.words,
      from: original,
      later: later.words,
      to: found,
    })

    all.push(Return { original, found, whole: so_far.joined(wider) })

    // They most likely return in order, so those that were passed over are tried last.
    (wanted, next) = (wanted[next..] + wanted[..next - 1], 0)
  }

  all
}

type Resemblance = slight | close | but_for_amounts | exact

fn resemblance(provision: [Word], other: [Word]) -> Resemblance {
  if changes.has_same_keys(provision, other) { return :exact }
  match search.likeness(provision, other) {
    100 => :but_for_amounts
    percent if percent >= tracing.to_arrive => :close
    else => :slight
  }
}

// Whether this is just a look-alike that the bill already had, which may have moved or changed.
fn Return.is_look_alike(self, highlight: Source, previous: Source, later: Document) -> Bool {
  (first, earlier) = (highlight.document, previous.document)
  was = tracing.find_successor(later, @found, earlier.value, :absent) else return false
  if was.overlaps(previous.positions()) { return false }

  provision = first.words[@original.start..@original.end]
  then = resemblance(provision, earlier.words[was.start..was.end])
  now = resemblance(provision, later.words[@found.start..@found.end])
  if Int(now) > Int(then) { return false }

  // The provision itself may have been moved away, and now back.
  then is not :exact
    or tracing.find_successor(first.value, @original, earlier.value, :absent) != was
}

// Extends the match `to` over the highlight's sentences and items that have returned beside it.
// `previous` is where this bill last had the passage, if it ever did.
pub fn extended(highlight: Source, previous: Source?, later: Document, to: Span) -> Span {
  var whole = to
  for side in Side.all {
    var all = returns_beside(highlight, later, to, side)
    if previous is some(source) {
      all.truncate(count_new(all, it => {
        not neighbors.stood_around(source.matched_with(later, to), it.whole)
          and not it.is_look_alike(highlight, source, later)
      }))
    }

    if all.last() is some(outermost) { whole = whole.joined(outermost.whole) }
  }

  whole
}

// Each test searches the whole bill, so a long row is halved to find where the new ones stop.
fn count_new(row: [Return], is_new: fn(Return) -> Bool) -> Size {
  if row.first() is some(nearest) and is_new(nearest) {
    1 + row[1..].partition_point(is_new)
  } else {
    0
  }
}
