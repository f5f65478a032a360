import ./histories { History }
import ./marked { marked }
import ./samples { raised, rule }

test "each version is compared with the one before" {
  expect History("[{rule}]", ["A (b) {rule}", "A {raised}", "A {raised}", "A {rule}"]).summary()
    == "kept, altered 1, kept, altered 1"
}

test "a dropped passage is reported once, and again if it comes back" {
  expect History("[{rule}]", ["A Cows moo.", "A Bees buzz.", "A {raised}", "A {raised}"]).summary()
    == "dropped, -, back altered 1, kept"
}

test "a passage that died in one bill is found in another" {
  expect History("[{rule}]", ["A Cows moo.", "B Bees buzz.", "B Bees buzz. {raised}"]).summary()
    == "dropped, -, copied 1 from 1"
}

test "a passage in two bills is followed in both" {
  versions = ["B {rule}", "A {raised}", "B {rule}", "B Cows moo.", "A {raised}"]
  expect History("[{rule}]", versions).summary()
    == "copied 0 from 1, altered 1, kept, dropped, kept"
}

test "a copy is compared with whichever wording it's closest to" {
  expect History("[{rule}]", ["A {raised}", "B {raised}"]).summary() == "altered 1, copied 0 from 2"
  expect History("[{rule}]", ["A {raised}", "B {rule}"]).summary() == "altered 1, copied 0 from 1"
}

test "a new follower hears their own bill's later history, and other bills' current texts" {
  passage = Passage("A", Sighting { version: 3, bytes: Span { start: 0, end: 9 } }, 6)
  expect not passage.is_due(1, "A", 3) and not passage.is_due(3, "A", 4)
  expect passage.is_due(4, "A", 6)
  expect not passage.is_due(2, "B", 5)
  expect passage.is_due(2, "B", none) and passage.is_due(5, "B", 7)
}

const pieces = ["The", "fee", "the", "permit", "5", "7", "not", "days", ".", ";", ":", "and", "(a)"]

fn prose(choices: [u8]) -> Text { choices.map(choice => pieces[choice % 13]).join(" ") }

test "a text that's posted again keeps any passage" (a: List<u8>, b: List<u8>, c: List<u8>) {
  first = "{prose(a)} [permit {prose(b)} fee is due] {prose(c)}"
  expect History(first, ["A {marked(first).text}"]).summary() == "kept"
}

test "an added negation or a new amount is never kept" (a: List<u8>, b: List<u8>, c: List<u8>) {
  (left, middle, right) = (prose(a), prose(b), prose(c))
  later = "A {left} hauler {each("never pays $5", "pays $6")} {middle} fee {right}"
  expect History("{left} [hauler pays $5 {middle} fee] {right}", [later]).summary() != "kept"
}

test "a copy of the highlight has no changes, though its own bill has since negated it" {
  text = "A firm may sell water to any farm."
  first = text.replace("sell", "[sell") + "]"
  expect History(first, ["A {text.replace("may", "may not")}", "B {text}"]).summary()
    == "altered 1, copied 0 from 1"
}

test "places that were stored by bill are numbered in the order that they were found" {
  highlight = Sighting { version: 1, bytes: Span { start: 0, end: 9 } }
  copied = Sighting { ..highlight, version: 2 }
  places: Map<Text, PlaceV1> = Map.of_pairs([
    ("Z", PlaceV1 { last_seen: highlight, is_as_highlighted: true }),
    ("A", PlaceV1 { last_seen: copied, is_dropped: true }),
  ])

  stored = PassageV1 { bill: "Z", highlight, latest_when_followed: 1, places, checked_through: 3 }
  upgraded = Passage.upgrade(stored)
  expect upgraded.checked_through == 3 and upgraded.first_place_in("A") == 2
  expect upgraded.places == [
    Place { bill: "Z", last_seen: highlight, is_as_highlighted: true },
    Place { bill: "A", last_seen: copied, is_dropped: true },
  ]
}
