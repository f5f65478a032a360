// Lets a test mark a passage in a text with square brackets, as in "The [fee is $5] now.", and say
// what it expects of that in few words.
import ./span { Span }
import ./wording { Word }

pub data Marked { text: Text, bytes: Span, words: List<Word>, at: Span }

pub fn without_marks(source: Str) -> Text { source.replace("[", "").replace("]", "") }

pub fn marked(source: Str) -> Marked {
  start = source.find('[') else panic("no passage is marked")
  end = source.find(']') else panic("the passage has no end")
  text = without_marks(source)
  bytes = Span { start, end: end - 1 }
  words = wording.words_of(text, false)
  Marked { text, bytes, at: wording.positions_in(words, bytes), words }
}

pub fn stretch(text: Str, bytes: Span?) -> Text {
  span = bytes else return ""
  text.slice(span.start, span.end) else panic("a span cuts a character")
}

// How tests write a change, as in "500>750", or ">not" for words that were only added.
pub fn show_change(removed: Str, added: Str) -> Text { "{removed}>{added}" }

// How they write an update, as in "altered 500>750|>not".
pub fn show_update(status: Str, changes: [Text]) -> Text { "{status} {changes.join("|")}".trim() }
