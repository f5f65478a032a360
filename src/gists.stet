// The ways in which two stretches can have the same words, figures aside.
import ./wording { Word }

// Which marks are left out. `closing` is a last period, or the colon that a proviso makes of it.
type Marks = closing | all_marks | all_joints

// Which figures are left out, or else stand for any other such figure.
type Figures = exact | any_sum | any_but_years | no_amounts | no_amounts_or_units

pub table Gist | without: Marks | figures: Figures     | has_negations: Bool {
  subject      | :closing       | :no_amounts          | false  // what twins have in common
  pattern      | :all_joints    | :no_amounts          | false  // what parallel items have
  row          | :all_joints    | :any_sum             | true
  dated_row    | :all_joints    | :any_but_years       | true
  words        | :all_marks     | :no_amounts_or_units | true
  with_units   | :all_marks     | :no_amounts          | true
  with_amounts | :all_marks     | :exact               | true
}

inline fn Gist.hash_of(self, word: Word) -> u64? {
  is_left_out = match @without {
    :closing => false
    :all_marks => word.is_mark()
    :all_joints => word.is_joint()
  }

  if is_left_out or (word.kind is :negation and not @has_negations) { return none }
  match @figures {
    :exact => word.hash
    :any_sum => wording.row_hash(word)
    :any_but_years => wording.dated_hash(word)
    :no_amounts => if word.kind is :amount { none } else { word.hash }
    :no_amounts_or_units => if word.is_quantity() { none } else { word.hash }
  }
}

pub fn Gist.hashes(self, words: [Word]) -> List<u64> {
  has_closing_mark = @without is :closing and words.last()?.key is some("." | ":")
  words[..words.size - Int(has_closing_mark)].filter_map(it => @hash_of(it))
}

pub fn Gist.is_same(self, a: [Word], b: [Word]) -> Bool { @hashes(a) == @hashes(b) }
