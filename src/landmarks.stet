// A landmark is a run of words that occurs just once in a text. Those that two versions share show
// roughly where any part of one should be in the other, even in a section that has a twin.
import ./wording { Word }

const run_length = 3

// A text this long keeps only an eighth of its landmarks. Every such text picks the same ones.
const long_text = 20_000

// `in_order` has each landmark's position and hash, and `positions` is by hash.
pub type Landmarks { in_order: List<(Int, u64)>, positions: Map<u64, Int>, word_count: Int }

pub fn Landmarks.new(words: [Word]) -> Landmarks {
  var positions = Map<u64, Int>(), repeated = Set<u64>()
  for start in 0..words.size - run_length + 1 {
    var hash = u64(0)
    for word in words[start..start + run_length] {
      hash = (hash +% word.hash) *% 0x9e37_79b9_7f4a_7c15
    }

    if words.size >= long_text and (hash >> 61) != 0 { continue }
    if positions.has(hash) { repeated.add(hash) } else { positions[hash] = start }
  }

  positions.retain((hash, _) => not repeated.has(hash))
  Landmarks {
    in_order: positions.map((hash, start) => (start, hash)),
    positions,
    word_count: words.size,
  }
}

// Where a word should be in another text, going by the nearest shared landmark on each side.
pub data Estimate { from_left: Int, from_right: Int }

// The left counts for more, since that's where a section's heading is.
pub fn Estimate.error(self, position: Int) -> Int {
  2 * (position - @from_left).abs() + (position - @from_right).abs()
}

// If none of the nearest `reach` landmarks on a side is shared, the edge of the text stands in.
pub fn Landmarks.estimate(
  self,
  position: Int,
  other: Landmarks,
  reach: Int = Int.max_value(),
) -> Estimate {
  split = @in_order.partition_point(it => it.0 < position)
  left = @in_order[..split].last_items(reach).last_where(it => other.positions.has(it.1))
  right = @in_order[split..].first_items(reach).first_where(it => other.positions.has(it.1))
  Estimate {
    from_left: position + (other.shift_of(left) else 0),
    from_right: position + (other.shift_of(right) else (other.word_count - @word_count)),
  }
}

// How much later another text's landmark comes in this one.
fn Landmarks.shift_of(self, landmark: (Int, u64)?) -> Int? {
  (start, hash) = try landmark
  (try @positions.get(hash)) - start
}
