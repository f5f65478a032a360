// A half-open stretch of a text's bytes, or of a list's items.
pub data Span { start: Size, end: Size } where start <= end

pub fn Span.size(self) -> Size { @end - @start }

// Both spans, and whatever lies between them.
pub fn Span.joined(self, other: Span) -> Span {
  Span { start: min(@start, other.start), end: max(@end, other.end) }
}

spec fn Span.has(self, at: Int) -> Bool { @start <= at < @end }

// Two spans that only touch don't overlap.
pub fn Span.overlaps(self, other: Span) -> Bool {
  claim result == any at: Int { @has(at) and other.has(at) }

  first = max(@start, other.start)
  prove if first < min(@end, other.end) { @has(first) and other.has(first) }
  first < min(@end, other.end)
}

expect Span { start: 0, end: 3 }.overlaps(Span { start: 2, end: 5 })
expect not Span { start: 0, end: 3 }.overlaps(Span { start: 3, end: 5 })
