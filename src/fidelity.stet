// How much of a member's own wording a stretch of text has. Marks don't count.
import ./edits
import ./gists { Gist }
import ./wording { Word }

// `scattered` is all of its words in order, amounts aside, and `unbroken` has no others among them.
pub type Fidelity = partial | scattered | unbroken | exact

pub fn Fidelity.is_own_wording(self) -> Bool { self is :unbroken | :exact }

fn has_run(text: [u64], run: [u64]) -> Bool {
  for start in 0..=text.size - run.size {
    if text[start..].starts_with(run) { return true }
  }

  false
}

pub fn Fidelity.new(highlight: [Word], text: [Word]) -> Fidelity {
  if not edits.only_adds(Gist.words.hashes(highlight), Gist.words.hashes(text)) { return :partial }

  if not has_run(Gist.with_units.hashes(text), Gist.with_units.hashes(highlight)) {
    return :scattered
  }

  if has_run(Gist.with_amounts.hashes(text), Gist.with_amounts.hashes(highlight)) {
    :exact
  } else {
    :unbroken
  }
}
