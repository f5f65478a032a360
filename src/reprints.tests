// However a bill is printed, its passages are kept, and its amendments are shown.
import json
import random
import server/scenarios
import ./drafts { Draft, drawn_words }
import ./histories { History, amending, changes_between }
import ./main { with_server }
import ./marked { marked, stretch }
import ./passage { Outcome }
import ./readers { feed_of }
import ./scenes { add_bill, log_in, post_version, sign_up }

test "a drawn bill keeps its passage, however it's renumbered, rewrapped and paged" (seed: u32) {
  var rng = random.new(seed)
  draft = Draft.drawn(edit rng)
  (first, later) = (draft.printed(edit rng), marked(draft.printed(edit rng)))
  (bill, expected) = each(("A", Outcome.kept(later.bytes)), ("B", Outcome.copied(later.bytes, [])))
  expect History(first, ["{bill} {later.text}"]).own()[0]?.outcome == expected
}

test "one changed digit or negation in a drawn bill is shown, however it's printed" (seed: u32) {
  var rng = random.new(seed)
  draft = Draft.drawn(edit rng)
  (first, later) = (draft.printed(edit rng), draft.amended(edit rng).printed(edit rng))
  changed = changes_between(first, later, each("A", "B"))
  expect changed is [change]
    and (change is ">not" | "not>" or change.bytes.any(it => it.is_digit()))
}

test "a copy of the highlight, or of its latest wording, has no changes" (seed: u32) {
  var rng = random.new(seed)
  draft = Draft.drawn(edit rng)
  amended = draft.amended(edit rng)
  [own, other] = [amended, each(draft, amended)].map(it => marked(it.printed(edit rng))) else return
  expect History(draft.printed(edit rng), ["A {own.text}", "B {other.text}"]).told[1]
    .any(it => it.outcome == Outcome.copied(other.bytes, []))
}

test "capitals aren't a change, unless they're a unit's" {
  fee = "[Each hauler shall pay $500 to the clerk in 2 or 3 days.]"
  expect changes_between(fee, fee.upper_ascii()).is_empty()
  expect amending("Each year the [# shall pay the clerk.]", "Secretary", "secretary").is_empty()
  expect amending("[A plant may emit 5 # of lead.]", "mg", "Mg") == ["mg>Mg"]
}

test "any highlight is kept when its bill goes into capitals, or out of them" (seed: u32) {
  var rng = random.new(seed), words = drawn_words(edit rng, 30, has_stops: false)
  start = 1 + rng.below(20)
  words[start] = "[{words[start]}"
  words[start + 8] = "{words[start + 8].trim()}] "
  text = "Each {words.join("")}today."
  (was, now) = each((text, text.upper_ascii()), (text.upper_ascii(), text))
  expect changes_between(was, now).is_empty()
}

test "a list keeps its labels in capitals" {
  list = "[Firms must: a) pay a fee; or b) post a bond.]"
  expect changes_between(list, list.upper_ascii()).is_empty()
}

test "a quotation mark isn't wording, even after a figure" {
  term = "[The term “fiscal year 2028” means the year that ends in June.]"
  later =
    each(term.replace("“", "``").replace("”", "''"), "“{term.replace("“", "‘").replace("”", "’")}”")
  expect changes_between(term, later).is_empty()
  expect changes_between("[Each hauler pays $500.]", "Insert “[Each hauler pays $500”.]").is_empty()
}

test "a line may break in a range, or in a row of dots" {
  (was, now) = each(
    ("[Aid is for ages 0-1. The board pays.]", "[Aid is for ages 0-\n1. The board pays.]"),
    (
      "[Each hauler shall pay a fee . . . . . . . . $5 a ton.]",
      "1 [Each hauler shall\n2 pay a fee . . . .\n3 . . . . $5 a ton.]",
    ),
  )

  expect changes_between(was, now).is_empty()
}

test "a feed keeps a drawn bill's passage through reprintings, and not through an amendment" (
  seed: u32,
) with scenarios {
  var rng = random.new(seed)
  draft = Draft.drawn(edit rng)
  printings = [draft, draft, draft, draft.amended(edit rng)].map(it => marked(it.printed(edit rng)))
  with_server(() => {
    (boss, ann) = (log_in("boss"), sign_up("ann"))
    (house, senate) = (add_bill(boss, "HB 1"), add_bill(boss, "SB 2"))
    for at, bill in [house, house, senate, house] {
      _ = post_version(boss, bill, printings[at].text)
    }

    highlight = json.object()
      .put("version", 1)
      .put("start", printings[0].bytes.start)
      .put("end", printings[0].bytes.end)
    expect ann.post("/passages", highlight.finish()).status() == 201

    // The other bill may have look-alikes, which are copies too.
    own = feed_of(ann).filter(it => it.version != 3 or it.after?.start == printings[2].bytes.start)
    expect own.map(it => it.report()) is ["kept", "copied", amended]
      and amended.starts_with("altered ")
    for at, it in printings[1..] {
      expect own[at].after?.text == stretch(it.text, it.bytes)
      expect own[at].after?.start == it.bytes.start
    }
  })
}
