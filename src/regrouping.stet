// Tells renumbering from other changes to the text after a passage. It changes only labels, the
// joints between items, and periods that are traded with semicolons.
import ./changes
import ./joints { is_traded_in_renumbering }
import ./wording { Word }

// What stands between the words `last` and `next`, such as "; and". It may be nothing. If `last`
// ends the passage, it may be a mark itself.
data Joint { last: read Word, marks: [Word], next: read Word }

// The words from `start` to `end` of those that come after a passage.
fn joint_in(passage: [Word], after: [Word], start: Size, end: Size) -> Joint {
  last = if start == 0 { passage[passage.size - 1] } else { after[start - 1] }
  Joint { last, marks: after[start..end], next: after[end] }
}

fn Joint.ends_sentence(self) -> Bool { @last.sentence != @next.sentence }

fn Joint.has_stop(self) -> Bool {
  @ends_sentence() or @last.kind is :semicolon or @marks.any(it => it.kind is :semicolon)
}

// Whether another item comes next, or the words that close the list.
fn Joint.ends_item(self) -> Bool { @next.is_labelled or @last.closes.size < @next.closes.size }

// Items that lose their labels still have something between them, and two sentences stay apart.
fn Joint.may_become(self, other: Joint) -> Bool {
  is_in_passage = is_traded_in_renumbering(other.last.key) and @marks.all(it => it.key != ".")
  (other.next.is_labelled or is_in_passage or not other.marks.is_empty())
    and (other.has_stop() or not @ends_sentence())
}

fn Joint.is_traded_for(self, other: Joint) -> Bool {
  if @next.is_labelled and other.next.is_labelled { return true }
  if changes.has_same_keys(@marks, other.marks) and @has_stop() == other.has_stop() { return true }
  (@ends_item() or other.ends_item()) and @may_become(other) and other.may_become(self)
}

pub spec fn is_drawn_from(sequel: [Word], rest: [Word]) -> Bool {
  every word in sequel {
    word.key is "." | "," | "and" | "or" or any other in rest { other.key == word.key }
  }
}

// Whether the texts agree up to a period of `rest`, where `sequel` runs on with no joint or label.
pub spec fn has_lost_period(sequel: [Word], rest: [Word]) -> Bool {
  any at in 0..min(sequel.size, rest.size) { runs_on_at(sequel, rest, at) }
}

spec fn runs_on_at(sequel: [Word], rest: [Word], at: Int) -> Bool {
  0 <= at < min(sequel.size, rest.size)
    and (every i in 0..at { sequel[i].key == rest[i].key })
    and rest[at].key == "."
    and not sequel[at].is_labelled
    and every i in max(at - 1, 0)..=at { sequel[i].key is not "." | "," | "and" | "or" }
}

// Whether the `rest` after one wording begins with the `sequel` of another, however it's
// renumbered.
pub fn goes_on_with(one: [Word], rest: [Word], another: [Word], sequel: [Word]) -> Bool {
  claim if result {
    is_drawn_from(sequel, rest) and not has_lost_period(sequel, rest)
  }

  var i = 0, j = 0
  while sequel[i..].find_where(it => not is_traded_in_renumbering(it.key)) is some(own) {
    invariant every at in 0..sequel.size {
      if runs_on_at(sequel, rest, at) { i == j and i <= at }
    }

    other = rest[j..].find_where(it => not is_traded_in_renumbering(it.key)) else return false
    was = joint_in(another, sequel, i, i + own)
    now = joint_in(one, rest, j, j + other)
    if was.next.key != now.next.key or not was.is_traded_for(now) { return false }
    (i, j) = (i + own + 1, j + other + 1)
  }

  true
}
