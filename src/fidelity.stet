// How much of a member's own wording a stretch of text has. Marks don't count.
import ./edits
import ./wording { Kind, Word }

// `scattered` is all of its words in order, amounts aside, and `unbroken` has no others among them.
pub type Fidelity = partial | scattered | unbroken | exact

pub fn Fidelity.is_own_wording(self) -> Bool { self is :unbroken | :exact }

fn without(kinds: [Kind], words: [Word]) -> List<u64> {
  words.filter_map(it => if it.is_mark() or kinds.has(it.kind) { none } else { some(it.hash) })
}

fn has_run(text: [u64], run: [u64]) -> Bool {
  for start in 0..=text.size - run.size {
    if text[start..].starts_with(run) { return true }
  }

  false
}

pub fn Fidelity.new(highlight: [Word], text: [Word]) -> Fidelity {
  if not edits.only_adds(without([:amount, :unit], highlight), without([:amount, :unit], text)) {
    return :partial
  }

  if not has_run(without([:amount], text), without([:amount], highlight)) { return :scattered }
  if has_run(without([], text), without([], highlight)) { :exact } else { :unbroken }
}
