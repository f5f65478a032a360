import random
import ./drafts { Draft, drawn_words }
import ./histories { History, amending, changes_between }
import ./marked { marked }
import ./passage { Outcome }
import ./samples { raised, rule }

test "each version is compared with the one before" {
  expect History("[{rule}]", ["A (b) {rule}", "A {raised}", "A {raised}", "A {rule}"]).summary()
    == "kept, altered 1, kept, altered 1"
}

test "a dropped passage is reported once, and again if it comes back" {
  expect History("[{rule}]", ["A Cows moo.", "A Bees buzz.", "A {raised}", "A {raised}"]).summary()
    == "dropped, -, back altered 1, kept"
}

test "a passage that died in one bill is found in another" {
  expect History("[{rule}]", ["A Cows moo.", "B Bees buzz.", "B Bees buzz. {raised}"]).summary()
    == "dropped, -, copied 1 from 1"
}

test "a passage in two bills is followed in both" {
  versions = ["B {rule}", "A {raised}", "B {rule}", "B Cows moo.", "A {raised}"]
  expect History("[{rule}]", versions).summary()
    == "copied 0 from 1, altered 1, kept, dropped, kept"
}

test "a copy is compared with whichever wording it's closest to" {
  expect History("[{rule}]", ["A {raised}", "B {raised}"]).summary() == "altered 1, copied 0 from 2"
  expect History("[{rule}]", ["A {raised}", "B {rule}"]).summary() == "altered 1, copied 0 from 1"
}

test "a new follower hears their own bill's later history, and other bills' current texts" {
  passage = Passage("A", Sighting { version: 3, bytes: Span { start: 0, end: 9 } }, 6)
  expect not passage.is_due(1, "A", 3) and not passage.is_due(3, "A", 4)
  expect passage.is_due(4, "A", 6)
  expect not passage.is_due(2, "B", 5)
  expect passage.is_due(2, "B", none) and passage.is_due(5, "B", 7)
}

const pieces = ["The", "fee", "the", "permit", "5", "7", "not", "days", ".", ";", ":", "and", "(a)"]

fn prose(choices: [u8]) -> Text { choices.map(choice => pieces[choice % 13]).join(" ") }

test "a text that's posted again keeps any passage" (a: List<u8>, b: List<u8>, c: List<u8>) {
  first = "{prose(a)} [permit {prose(b)} fee is due] {prose(c)}"
  expect History(first, ["A {marked(first).text}"]).summary() == "kept"
}

test "an added negation or a new amount is never kept" (a: List<u8>, b: List<u8>, c: List<u8>) {
  (left, middle, right) = (prose(a), prose(b), prose(c))
  later = "A {left} hauler {each("never pays $5", "pays $6")} {middle} fee {right}"
  expect History("{left} [hauler pays $5 {middle} fee] {right}", [later]).summary() != "kept"
}

test "a drawn bill keeps its passage, however it's renumbered, rewrapped and paged" (seed: u32) {
  var rng = random.new(seed)
  draft = Draft.drawn(edit rng)
  (first, later) = (draft.printed(edit rng), marked(draft.printed(edit rng)))
  (bill, expected) = each(("A", Outcome.kept(later.bytes)), ("B", Outcome.copied(later.bytes, [])))
  expect History(first, ["{bill} {later.text}"]).own()[0]?.outcome == expected
}

test "one changed digit or negation in a drawn bill is shown, however it's printed" (seed: u32) {
  var rng = random.new(seed)
  draft = Draft.drawn(edit rng)
  (first, later) = (draft.printed(edit rng), draft.amended(edit rng).printed(edit rng))
  changed = changes_between(first, later, each("A", "B"))
  expect changed is [change]
    and (change is ">not" | "not>" or change.bytes.any(it => it.is_digit()))
}

test "provisions numbered like a margin are still provisions" {
  first =
    "2.1 [Haulers pay the clerk $500.\n2.2 Brokers carry insurance.\n2.3 Dealers file reports.]"
  expect changes_between(first, first.replace("s ", "s\n")).is_empty()

  list = "A hauler may:\n2.1 Collect waste.\n2.2 [Store bins at a depot.]\n2.3 Sell compost."
  expect changes_between(list, list.replace("may", "may not")) == [">not"]
}

test "a stored highlight of a running header is dropped, and doesn't stop the feed" {
  first = "1 Each hauler\n2 shall pay\n\u{c}[H.B. No. 12]\n1 a permit\n2 fee."
  expect History(first, ["B {rule}", "A {marked(first).text}"]).summary() == "-, dropped"
}

test "the last letter of initials is wording" {
  degree = "Each teacher must hold a B.A. degree from a college."
  expect History("[{degree}]", ["A {degree.replace("B.A.", "B.S.")}"]).summary() == "altered 1"
}

test "the last of a series is wording, even before a period" {
  expect amending("[Nobody may sell a drug in Schedule I, II, or #.] Cows moo.", "III", "IV")
    == ["III>IV"]
  expect amending("1. Cows moo. 2. [Aid is paid for grades 1, 2, and #.] 3. Bees buzz.", "3", "4")
    == ["3>4"]
}

test "a changed cross-reference is shown, however it's cited" {
  cited = each(
    "subsection (a)(1) or (#)",
    "subsection (a) and/or (#)",
    "par. (#)",
    "s. 20.435 (1) (#)",
    "42 U.S.C. 1396a (#)",
  )

  expect amending("[A hauler that {cited} covers must pay.]", "b", "c") == ["b>c"]
  expect amending("[A hauler must pay under s. #.] The fee is due.", "381.004", "381.005")
    == ["381.004>381.005"]
}

test "a cross-reference in one item doesn't hide a \"not\" from the next" {
  list =
    "(b) A firm #: (1) Dig wells that subsection (a)(2) or (c) covers. (2) [Sell water to farms.]"
  expect amending(list, "may", "may not") == [">not"]
}

test "renumbering isn't a change after a comma or a title, or for a label such as \"(a1)\"" {
  (was, now) = each(
    (
      "Firms must: (1) [pay as in paragraph (7), and (2) post a bond.]",
      "Firms must: (1) dig, (2) [pay as in paragraph (7), and (3) post a bond.]",
    ),
    (
      "[Firms must: (1) pay a fee, (2) post a bond, and (3) sign it.]",
      "[Firms must: 1. pay a fee, 2. post a bond, and 3. sign it.]",
    ),
    ("(a) [Firms pay fees. (a1) Farms post bonds.]", "(a) [Firms pay fees. (b) Farms post bonds.]"),
    ("(a) [Firms pay fees. (a.5) Farms dig.]", "(a) [Firms pay fees. (b) Farms dig.]"),
    ("[Short title (a) This is the Fee Act.]", "[Short title (1) This is the Fee Act.]"),
  )

  expect changes_between(was, now).is_empty()
}

test "a citation isn't a heading, in an item of a list or in capitals" {
  list = "A clinic #: (1) Bill Medicare Part B. (2) Dig. (3) [Sell records to any insurer.]"
  expect amending(each("{list}", list.upper_ascii()), "MAY", "MAY NOT") == [">NOT"]

  cited = each(
    "[A PERSON WHO BREAKS SECTION # IS GUILTY OF A FELONY.]",
    "[A PERSON SHALL PAY THE FEE THAT THIS ARTICLE # SETS.]",
    "[Fees are due. Section #-A applies to each hauler.]",
  )

  expect amending(cited, "12", "13") is ["12>13"]
}

test "capitals aren't a change, unless they're a unit's" {
  fee = "[Each hauler shall pay $500 to the clerk in 2 or 3 days.]"
  expect changes_between(fee, fee.upper_ascii()).is_empty()
  expect amending("Each year the [# shall pay the clerk.]", "Secretary", "secretary").is_empty()
  expect amending("[A plant may emit 5 # of lead.]", "mg", "Mg") == ["mg>Mg"]
}

test "any highlight is kept when its bill goes into capitals, or out of them" (seed: u32) {
  var rng = random.new(seed), words = drawn_words(edit rng, 30, has_stops: false)
  start = 1 + rng.below(20)
  words[start] = "[{words[start]}"
  words[start + 8] = "{words[start + 8].trim()}] "
  text = "Each {words.join("")}today."
  (was, now) = each((text, text.upper_ascii()), (text.upper_ascii(), text))
  expect changes_between(was, now).is_empty()
}

test "a negation counts when a hyphen or a dash is joined to it" {
  list = "# may do these: (a) Dig wells. (b) [Sell water to any farm.]"
  expect amending(list, "Residents", "Non-residents") == [">Non-residents"]
  expect amending("Firms #–\na) dig; or\nb) [sell water to farms.]", "may", "may not") == [">not"]
}

test "the rest of an amount counts, if it's a metric unit, minutes or inches" {
  expect amending("[The daily limit is 5] # a head.", "mg", "kg") == ["mg>kg"]
  expect amending("[Polls must close at 5]# daily.", ":00", ":30") == ["00>30"]
  expect amending("[A well must be 5]# deep.", "'", `"`) == [`'>"`]
}

test "a table that's most of a bill isn't its margin" {
  sums = "[These sums are for wells:\n2027 $500\n2028 $600\n2029 $700]"
  later = "[These sums are for wells:\n2028 $500\n2029 $600\n2030 $700]"
  expect changes_between(sums, later) == ["2027>2028", "2028>2029", "2029>2030"]
  expect changes_between(sums, sums.replace(" are ", "\nare\n")).is_empty()
}

test "a quotation mark isn't wording, even after a figure" {
  term = "[The term “fiscal year 2028” means the year that ends in June.]"
  later =
    each(term.replace("“", "``").replace("”", "''"), "“{term.replace("“", "‘").replace("”", "’")}”")
  expect changes_between(term, later).is_empty()
  expect changes_between("[Each hauler pays $500.]", "Insert “[Each hauler pays $500”.]").is_empty()
}

test "a line may break in a range, or in a row of dots" {
  (was, now) = each(
    ("[Aid is for ages 0-1. The board pays.]", "[Aid is for ages 0-\n1. The board pays.]"),
    (
      "[Each hauler shall pay a fee . . . . . . . . $5 a ton.]",
      "1 [Each hauler shall\n2 pay a fee . . . .\n3 . . . . $5 a ton.]",
    ),
  )

  expect changes_between(was, now).is_empty()
}

test "a copy of the highlight has no changes, though its own bill has since negated it" {
  text = "A firm may sell water to any farm."
  first = text.replace("sell", "[sell") + "]"
  expect History(first, ["A {text.replace("may", "may not")}", "B {text}"]).summary()
    == "altered 1, copied 0 from 1"
}

test "a copy of the highlight, or of its latest wording, has no changes" (seed: u32) {
  var rng = random.new(seed)
  draft = Draft.drawn(edit rng)
  amended = draft.amended(edit rng)
  [own, other] = [amended, each(draft, amended)].map(it => marked(it.printed(edit rng))) else return
  expect History(draft.printed(edit rng), ["A {own.text}", "B {other.text}"]).told[1]
    .any(it => it.outcome == Outcome.copied(other.bytes, []))
}

test "a list keeps its labels in capitals" {
  list = "[Firms must: a) pay a fee; or b) post a bond.]"
  expect changes_between(list, list.upper_ascii()).is_empty()
}

test "a bill may have \"ARTICLE I\" and \"ARTICLE II\" after its preamble" {
  later = "Dogs bark. ARTICLE I. [{rule}] ARTICLE II. Cows moo."
  expect changes_between("[{rule}]", later).is_empty()
}

test "places that were stored by bill are numbered in the order that they were found" {
  highlight = Sighting { version: 1, bytes: Span { start: 0, end: 9 } }
  copied = Sighting { ..highlight, version: 2 }
  places: Map<Text, PlaceV1> = Map.of_pairs([
    ("Z", PlaceV1 { last_seen: highlight, is_as_highlighted: true }),
    ("A", PlaceV1 { last_seen: copied, is_dropped: true }),
  ])

  stored = PassageV1 { bill: "Z", highlight, latest_when_followed: 1, places, checked_through: 3 }
  upgraded = Passage.upgrade(stored)
  expect upgraded.checked_through == 3 and upgraded.first_place_in("A") == 2
  expect upgraded.places == [
    Place { bill: "Z", last_seen: highlight, is_as_highlighted: true },
    Place { bill: "A", last_seen: copied, is_dropped: true },
  ]
}
