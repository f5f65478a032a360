import ./span { Span }
import ./wording { Word }

// A passage, which is the words `from` of an earlier text, and the words `to` of a later one that
// it may have become.
pub data Match { earlier: [Word], from: Span, later: [Word], to: Span }

pub fn Match.passage(self) -> [Word] { @earlier[@from.start..@from.end] }

pub fn Match.found(self) -> [Word] { @later[@to.start..@to.end] }
