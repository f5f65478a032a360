// A half-open stretch of a text's bytes, or of a list's items.
pub data Span { start: Size, end: Size } where start <= end

pub type Side = before | after

pub fn Span.size(self) -> Size { @end - @start }

// Both spans, and whatever lies between them.
pub fn Span.joined(self, other: Span) -> Span {
  Span { start: min(@start, other.start), end: max(@end, other.end) }
}

spec fn Span.has(self, at: Int) -> Bool { @start <= at < @end }

// Two spans that only touch don't overlap.
pub fn Span.overlaps(self, other: Span) -> Bool {
  claim result == any at: Int { @has(at) and other.has(at) }

  first = max(@start, other.start)
  prove if first < min(@end, other.end) { @has(first) and other.has(first) }
  first < min(@end, other.end)
}

// The part that both have, if they overlap.
pub fn Span.within(self, other: Span) -> Span? {
  (start, end) = (max(@start, other.start), min(@end, other.end))
  if start < end { Span { start, end } } else { none }
}

// The parts that no wall covers, in order. An empty wall just parts what's on either side of it.
pub fn Span.between(self, walls: [Span]) -> List<Span> {
  var parts = List<Span>(), start = @start
  for wall in walls.sorted_by(it => it.start) {
    if wall.start >= @end { break }
    if start < wall.start { parts.push(Span { start, end: wall.start }) }
    start = max(start, wall.end)
  }

  if start < @end { parts.push(Span { start, end: @end }) }
  parts
}

// The part that no wall cuts off from `core`, which overlaps none of them.
pub fn Span.part_at(self, core: Span, walls: [Span]) -> Span {
  @between(walls).max_by(it => it.overlaps(core)) else core
}

// Those that it overlaps, of some spans that are in order and apart.
pub fn Span.among(self, all: [Span]) -> [Span] {
  rest = all[all.partition_point(it => it.end <= @start)..]
  rest[..rest.partition_point(it => it.start < @end)]
}

expect Span { start: 0, end: 3 }.overlaps(Span { start: 2, end: 5 })
expect not Span { start: 0, end: 3 }.overlaps(Span { start: 3, end: 5 })
