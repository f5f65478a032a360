import ./span { Side, Span }
import ./wording { Word }

// A passage, which is the words `from` of an earlier text, and the words `to` of a later one that
// it may have become.
pub data Match { earlier: [Word], from: Span, later: [Word], to: Span }

pub fn Match.passage(self) -> [Word] { @earlier[@from.start..@from.end] }

pub fn Match.found(self) -> [Word] { @later[@to.start..@to.end] }

// Going outward on one side for up to `reach` words, counts those that `counts` accepts, until the
// texts differ or there are `enough`. It's enough too if they agree all the way and are as long.
pub fn Match.count_alike(
  self,
  side: Side,
  reach: Size,
  enough: Size,
  counts: fn(Word) -> Bool,
) -> Int {
  (a, b) = match side {
    :before => (@earlier[..@from.start], @later[..@to.start])
    :after => (@earlier[@from.end..], @later[@to.end..])
  }

  var count = 0
  for step in 0..min(min(a.size, b.size), reach) {
    (i, j) = if side is :before { (a.size - 1 - step, b.size - 1 - step) } else { (step, step) }
    if a[i].hash != b[j].hash { return count }
    if counts(a[i]) { count += 1 }
    if count == enough { return count }
  }

  if a.size == b.size { enough } else { count }
}
