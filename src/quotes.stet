// The only way that part of a posted text gets into a reply, and how a request points at one.
import error
import json { Json }
import ./passage { VersionId }
import ./span { Span }
import ./state { State }

// `start` and `end` count bytes of UTF-8. Only `quote` can make one.
pub type Quote {
  pub readonly version: VersionId,
  pub readonly start: Int,
  pub readonly end: Int,
  pub readonly text: Text,
}

pub Quote is Json

pub fn quote(state: State, version: VersionId, bytes: Span) -> Quote {
  claim result.version == version and result.start == bytes.start and result.end == bytes.end
  claim state.texts.get(version) is some(posted)
    and result.end <= posted.size
    and result.text.bytes == posted.bytes[result.start..result.end]

  text = state.texts.read(version, posted => stretch_of(posted, bytes))
    else panic("no version is ever removed")

  Quote { version, start: bytes.start, end: bytes.end, text }
}

fn stretch_of(posted: Str, bytes: Span) -> Text {
  posted.slice(bytes.start, bytes.end) else panic("a stored span fits its text")
}

// A request gives the words that it means, or their offsets. If the words occur more than once, it
// gives both them and their `start`.
pub data Selection is Json { quote: Text? = none, start: Size? = none, end: Size? = none }

pub fn Selection.locate(self, posted: Str) -> Span {
  claim if succeeds { result.start < result.end <= posted.size }
  claim if succeeds and @quote is some(words) {
    posted.bytes[result.start..result.end] == words.bytes
  }

  // Offsets that are given are the ones used, and any that fit the text are accepted.
  claim if @start is some(from) and @end is some(to) {
    (if succeeds { result.start == from and result.end == to })
      and if @quote is none and from < to and posted.slice(from, to) is not none { succeeds }
  }

  start = @start else only_start(posted, @quote else fail incomplete())
  end = @end else start + (@quote else fail incomplete()).size
  found = posted.slice(start, end) else fail bad_selection("those aren't offsets of this text")
  if found.is_empty() { fail bad_selection("nothing is selected") }
  if @quote is some(words) and words != found {
    fail bad_selection("the quote isn't at those offsets")
  }

  Span { start, end }
}

fn only_start(posted: Str, words: Str) -> Size {
  if words.is_empty() { fail bad_selection("nothing is selected") }
  start = posted.bytes.find_bytes(words) else fail bad_selection("the quote isn't in this text")
  if posted.bytes[start + 1..].contains(words) {
    fail error.new(422, "the quote occurs more than once, so give its start", code: "ambiguous")
  }

  start
}

fn incomplete() -> error.Error { error.bad_request("give a quote, or a start and an end") }

fn bad_selection(take reason: error.Sentence) -> error.Error {
  error.new(422, reason, code: "bad_selection")
}
