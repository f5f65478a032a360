import random
import ./drafts { pick }
import ./histories { trial }

test "an item gains none of the others when its list loses its labels" {
  labelled =
    "A hauler shall: (1) [keep a written record of every load]. (2) Show that record to an "
      + "inspector. (3) Pay a fee of $500."
  joined = "A hauler shall: [keep a written record of every load]; show that record to an "
    + "inspector; and pay a fee of $500."
  expect trial(labelled, ["A {joined}"]) == ["kept"]
}

const duties = [
  "keep a written record of every load",
  "show that record to an inspector",
  "pay a fee of $500",
  "post a bond, if asked, with the county clerk",
  "train new drivers for 30 hours",
]

// A list with labels and joints of its own, or none. One item is marked, perhaps with its mark.
fn printed(items: [Text], followed: Int, has_mark: Bool, edit rng: random.Rng) -> Text {
  (form, mark) = (pick(edit rng, ["", "", "(#) ", "#. ", "• "]), pick(edit rng, [".", ";"]))
  var text = "A hauler shall:"
  for at, item in items {
    words = if mark == "." { item[..1].upper_ascii() + item[1..] } else { item }
    stop = if at + 1 == items.size { "." } else { mark[..] }
    text += "{pick(edit rng, [" ", "\n"])}{form.replace("#", "{at + 1}")}"
    text += if at != followed {
      "{words}{stop}"
    } else if has_mark {
      "[{words}{stop}]"
    } else {
      "[{words}]{stop}"
    }

    if mark == ";" and at + 2 == items.size { text += pick(edit rng, ["", " and", " or"]) }
  }

  text
}

fn drawn_duties(edit rng: random.Rng) -> List<Text> {
  var all = duties.map(it => "{it}")
  rng.shuffle(edit all)
  all[..2 + rng.below(4)]
}

test "an item is kept, with just its own words, however its list is labelled and joined" (
  seed: u32,
) {
  var rng = random.new(seed)
  items = drawn_duties(edit rng)
  (followed, has_mark) = (rng.below(items.size), rng.chance(0.5))
  [was, now] = [0, 1].map(_ => printed(items, followed, has_mark, edit rng)) else return
  expect trial(was, ["B {now}", "A {now}", "A {was}"]) == ["copied", "kept", "kept"]
}

test "a new clause is added, though it's like the next one or comes just before it" {
  (own, next) = ("Each hauler shall keep a written record of every load", "Vans shall pay $100")
  new = each("vans shall pay $900", "vans shall pay $100 more", "except that buses pay $5")
  later =
    each("[{own}; {new}.] {next}.", "[{own}; {new};] {next.lower_ascii()}.", "[{own}; {new}.]")
  expect trial("[{own}.] {next}.", ["A {later}"])[0].starts_with("altered >{new}")
}

const fine = "A person who dumps waste shall pay a fine of $500"

test "a highlight that left out its period gains the words before that" {
  (first, range) = ("[{fine}].", "[{fine} to $5,000].")
  expect trial(first, ["B {range}", "A {range}", "A {range.replace("5,000", "9,000")}"])
    == ["copied >to $5,000", "altered >to $5,000", "altered 5,000>9,000"]
  expect trial(first, ["A [{fine}, plus $900 for each truck]."])
    == ["altered >, plus $900 for each truck"]
  expect trial(first, ["A {first} The county shall post a notice at each park."]) == ["kept"]

  fee = "The fee for each permit shall be five dollars"
  expect trial("[{fee}].", ["A [{fee} and fifty cents]."]) == ["altered >and fifty cents"]
}
