import random
import server/scenarios
import ./drafts { pick }
import ./histories { History }
import ./main { with_server }
import ./readers { reports }
import ./samples { leash }
import ./scenes { follower_of }

// Each begins with another kind of word.
const provisions = [
  "$500,000 is appropriated for rural ambulance grants.",
  "30 inspectors shall visit each depot yearly.",
  "inspectors shall visit each depot yearly.",
  "Medicare providers shall keep a record of claims.",
  "CLERKS SHALL KEEP A RECORD OF CLAIMS.",
]

// What a sentence or a labelled item may come after.
const openings = [
  "",
  "SEC. 2. ",
  "Dogs must wear collars. ",
  "Dogs must wear collars in the U.S. (b) ",
  "(a) IN GENERAL.—",
  "Section 5 is amended to read: “",
  "These rules apply: (1) dogs must wear collars; and (2) ",
  "These rules apply:\n• ",
]

const new_words = [
  "Up to",
  "10 percent of",
  "Only U.S.",
  "If funds allow,",
  "After 5 p.m. in St. Paul,",
  "In 2028 alone:",
  "The board may object; otherwise",
  "Subject to paragraphs (1) and (2)",
  "Where dogs must wear collars,",
]

test "whatever comes before a passage in the sentence or item that it began is added" (seed: u32) {
  var rng = random.new(seed)
  (opening, own) = (pick(edit rng, openings), pick(edit rng, provisions))
  more = pick(edit rng, new_words)
  (bill, status) = each(("A", "altered"), ("B", "copied"))
  later = "{bill} {opening}[{more}{pick(edit rng, [" ", "\n"])}{own}] Cows moo."
  expect History("{opening}[{own}] Cows moo.", [later, later]).reports()
    == ["{status} >{more}", "kept"]
}

test "a passage that still begins its sentence or item gains nothing" {
  (own, was, now) = (each(provisions), each(openings), each(openings))
  expect History("{was}[{own}]", ["A {now}[{own}]", "B {now}[{own}]"]).reports()
    == ["kept", "copied"]
}

test "a passage that didn't begin its sentence or item gains nothing" {
  (own, was, now) = (each(provisions), each(new_words), each(new_words))
  expect History("(a) {was} [{own}]", ["A (a) {now} [{own}]"]).reports() == ["kept"]
}

test "a label isn't new words, even one that's read as wording" {
  (own, label) = (each(provisions), each("(1.5)", "(am)", "7.", "7)", "*", "◦"))
  opening = each("", "SEC. 2. ", "Dogs must wear collars. ", "Dogs must wear collars; and ")
  expect History("{opening}(b) [{own}]", ["A {opening}{label} [{own}]"]).reports() == ["kept"]
}

test "nor is a figure that takes a label's place" {
  own = provisions[2]
  expect History("Rules: (a) [{own}]", ["A Rules: 2.1 [{own}]"]).reports() == ["kept"]
  expect History("Rules: (a) [{own}]", ["A Rules: (a) [2.5 {own}]"]).reports() == ["altered >2.5"]
}

test "the words before a lost label, or before a period that's now a semicolon, aren't new" {
  own = each(provisions)
  (was, now) = each(
    ("These rules apply: (1) dogs sit; and (2)", "These rules apply: dogs sit; and"),
    ("These rules apply: (1) all dogs sit; (2)", "Two laws hold: all dogs sit; or"),
    ("In each county: (1)", "In each county,"),
    ("SEC. 1. FEES (a)", "SEC. 1. FEES"),
    ("Dogs must wear collars.", "Dogs must wear collars;"),
  )

  expect History("{was} [{own}]", ["A {now} [{own}]"]).reports() == ["kept"]
}

test "a sentence that's joined to the one before it gains that one" {
  own = provisions[0]
  expect History("Haulers pay a surcharge. [{own}]", ["A [Haulers pay a surcharge, or {own}]"])
      .reports()
    == ["altered >Haulers pay a surcharge, or"]
}

test "a sentence may begin after a title, or after a provision that ends in an abbreviation" {
  own = "Each hauler shall pay the clerk."
  expect History("[{own}]", ["B SEC. 2. Permit fees\n[{own}]"]).reports() == ["copied"]

  (other, grant) = ("Haulers shall pay Acme Inc.", provisions[0])
  expect History("[{grant}]", ["A {other} [{grant}]", "A {other} [Up to {grant}]"]).reports()
    == ["kept", "altered >Up to"]
}

test "among capitals, \"THE\" doesn't begin a sentence" {
  own = "THE SUM OF $500 IS GRANTED."
  expect History("[{own}]", ["A [ONLY {own}]"]).reports() == ["altered >ONLY"]
}

test "a passage that was highlighted after a title in capitals began its sentence" {
  (title, own) = ("SEC. 1. RURAL GRANTS\n", provisions[0])
  expect History("{title}[{own}]", ["A {title}[{own}]", "A {title}[Up to {own}]"]).reports()
    == ["kept", "altered >Up to"]
}

const sum = "$500,000 is appropriated from the general fund for rural ambulance grants."

test "new words before a sentence that begins with an amount are added and followed"
    with scenarios {
  with_server(() => {
    ann = follower_of(sum, ["(a) {sum}", "(a) 10 percent of {sum}", "(a) 20 percent of {sum}"])
    expect reports(ann) == ["altered >10 percent of", "altered 10>20"]
  })
}

test "a new sentence before it isn't" with scenarios {
  with_server(() => {
    expect reports(follower_of(sum, ["(a) {sum}", "(a) {leash} {sum}"])) == ["kept"]
  })
}
