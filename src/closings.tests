import random
import server/scenarios
import ./drafts { pick }
import ./histories { History }
import ./main { with_server }
import ./readers { reports }
import ./scenes { follower_of }

const acts = [
  "donates food to a charity",
  "delivers meals in the U.S. daily",
  "stores blankets, coats or boots",
  "drives a van for Acme Inc. at night",
  "cooks soup at a shelter",
]

const label_styles = ["(1) (2) (3) (4) (5)", "(a) (b) (c) (d) (e)", "- - - - -", "• • • • •"]

// A sentence that goes on after its list, with labels, marks and line breaks of its own. Each item
// has a # and its number, and the closing words have a *, which show where a negation may go.
fn printed(count: Int, followed: Int, is_nested: Bool, edit rng: random.Rng) -> Text {
  labels = label_styles[rng.below(label_styles.size)].words().list()
  var text = "Any person who{pick(edit rng, ["", ":", "—"])}"
  for at, written in acts[..count] {
    // The closing words begin at the last item's first comma.
    act = written.replace(",", if at + 1 == count { "" } else { "," })
    item = if at != followed {
      "#{at} {act}"
    } else if is_nested {
      "either (A) [{act}]; or (B) #{at} sings"
    } else {
      "[{act}]"
    }

    mark = if at + 1 == count { pick(edit rng, [",", ";", "—"]) } else { ";" }
    joint = if at + 2 == count { " or" } else { "" }
    text += "{pick(edit rng, [" ", "\n"])}{labels[at]} {item}{mark}{joint}"
  }

  "{text}{pick(edit rng, [" ", "\n"])}shall, in St. Paul, * be liable. Dogs may, if fed, #9 bark."
}

// Puts a word at one of those places, and nothing at the others.
fn with_word(text: Str, place: Str, word: Str) -> Text {
  var filled = text.replace(place, word).replace("*", "")
  for number in 0..10 { filled = filled.replace("#{number}", "") }
  filled
}

test "a negation in a list's closing words alters every item, and one in another item none" (
  seed: u32,
) {
  var rng = random.new(seed)
  (count, is_nested) = (2 + rng.below(4), rng.chance(0.3))
  (followed, word) = (rng.below(count), pick(edit rng, ["not", "never", "unless"]))
  [was, now] = [0, 1].map(_ => printed(count, followed, is_nested, edit rng)) else return
  (plain, negated) = (with_word(was, "*", ""), with_word(now, "*", word))
  elsewhere = with_word(now, "#{each(rng.below(count), 9)}", word)
  expect History(plain, ["B {negated}", "A {negated}", "A {plain}", "A {elsewhere}"]).reports()
    == ["copied >{word}", "altered >{word}", "altered {word}>", "kept"]
}

test "closing words may open another list, whose items don't bear on each other" {
  list = each("(A) pay a fine; and (B) #serve a term.", "(1) pay a fine; and (2) #serve a term.")
  text = "Anyone who (1) digs a deep well; or (2) sells water, shall *{list}"
  (first, fine) = (
    text.replace("digs a deep well", "[digs a deep well]"),
    text.replace("pay a fine", "[pay a fine]"),
  )
  [a, b, c, d] = [(first, "", ""), (first, "not ", ""), (fine, "", ""), (fine, "", "not ")].map(
    it => it.0.replace("*", it.1).replace("#", it.2)
  ) else return

  expect History(a, ["A {b}"]).reports() == ["altered >not"]
  expect History(c, ["A {d}"]).reports() == ["kept"]
}

test "a negation counts only in the closing words of a list that the passage is in" {
  text = each(
    "(a) [Firms may sell water.] (b) Farms may, if dry, *dig.",
    "Anyone who (1) [digs a deep well]; (2) sells (A) ice; or (B) milk, *for cash; or (3) sings, shall pay.",
    "Anyone who (1) [digs a deep well]; or (2) sells: (A) ice; or (B) *milk, shall pay.",
    "(a) Anyone who (1) [digs a deep well]; or (2) sings, shall pay; and (b) farms shall *dig.",
  )

  expect History(text.replace("*", ""), ["A {text.replace("*", "not ")}"]).reports() == ["kept"]
}

test "a negation that's added to the closing words counts even if another is taken out" {
  list = "Anyone who (1) [digs a deep well]; or (2) sings,"
  expect History("{list} shall not pay if poor.", ["A {list} shall pay if not poor."]).reports()
    == ["altered not>|>not"]
}

test "renumbering isn't a change, though it makes closing words of others, or moves an item" {
  (one, other) = each(
    (
      "Firms may: (1) [dig a deep well]; and (2) sell, unless wet.",
      "Firms may: (1) [Dig a deep well]. (2) Sell, unless wet.",
    ),
    (
      "Firms may: (1) [dig a deep well;] and (2) sell, unless wet.",
      "Firms may: [Dig a deep well.] Sell, unless wet.",
    ),
    (
      "Anyone who (1) [digs a deep well]; or (2) sings, shall not pay.",
      "Anyone who [digs a deep well]; or sings, shall not pay.",
    ),
    (
      "Anyone who (1) [digs a deep well]; or (2) sings, shall not pay.",
      "Anyone who (1) sings; or (2) [digs a deep well], shall not pay.",
    ),
    (
      "Anyone who (1) [digs a deep well]; or (2) sings, shall not pay.",
      "Anyone who [digs a deep well] shall not pay.",
    ),
  )

  expect History(one, ["A {other}", "A {one}"]).reports() == ["kept", "kept"]
}

test "a negation that joins the closing words because a period went alters every item" (seed: u32) {
  var rng = random.new(seed)
  (count, is_nested) = (2 + rng.below(4), rng.chance(0.3))
  followed = rng.below(count)
  [was, now] =
    [0, 1].map(_ => with_word(printed(count, followed, is_nested, edit rng), "*", "")) else return
  apart =
    was.replace("liable.", "liable. {pick(edit rng, ["", "(z) ", "SEC. 2. "])}Unless poor, pay.")
  joined = now.replace("liable.", "liable{pick(edit rng, ["", ",", ", and"])} unless poor. Pay.")
  expect History(apart, ["B {joined}", "A {joined}", "A {apart}"]).reports()
    == ["copied >unless", "altered >unless", "altered unless>"]
}

test "so does one that becomes the closing words, or that follows an abbreviation" {
  list = "Firms may: (1) [dig a deep well]; or (2) sell"
  (apart, joined) = each(
    ("{list}. Unless wet, dogs bark.", "{list}, unless wet. Dogs bark."),
    ("{list}, in bags etc. Unless wet, dogs bark.", "{list}, in bags etc. unless wet. Dogs bark."),
  )

  expect History(apart, ["A {joined}", "A {apart}"]).reports()
    == ["altered >unless", "altered unless>"]
}

test "no joint between items is a change, and nor is a period that's traded for a semicolon" {
  printings = [
    "Firms may: (1) [dig a deep well]; (2) not sing; or (3) sell, unless wet. No dog barks.",
    "Firms may: (1) [dig a deep well]; (2) not sing; or (3) sell; unless wet; no dog barks.",
    "Firms may: (a) [dig a deep well], (b) not sing, and (c) sell, unless wet. No dog barks.",
    "Firms may: (1) [Dig a deep well]. (2) Not sing. (3) Sell, unless wet. No dog barks.",
    "Firms may: [dig a deep well], not sing or sell, unless wet. No dog barks.",
  ]

  (one, other) = (printings[each(0..3)], printings[each(0..5)])
  expect History(one, ["A {other}", "A {one}"]).reports() == ["kept", "kept"]
}

test "a negation after a list alters its first item, and one in the other item doesn't"
    with scenarios {
  with_server(() => {
    text = (
      "Any person who#(1) donates food to a charity in good faith; or#(2) delivers donated "
        + "food to a shelter,#shall be liable for any injury that results."
    ).replace("#", each(" ", "\n"))
    (was, now, there, back) = each(
      ("shall", "shall not", "altered >not", "altered not>"),
      ("(1)", "(1) knowingly", "altered >knowingly", "altered knowingly>"),
      ("delivers", "does not deliver", "kept", "kept"),
    )

    later = text.replace(was, now)
    ann = follower_of("donates food to a charity in good faith", [text, later, text])
    expect reports(ann) == [there, back]
  })
}

test "an \"unless\" that joins a list because a period went is a change, and its labels aren't"
    with scenarios {
  with_server(() => {
    list = "Any person who (1) donates food to a charity in good faith; or (2) delivers donated "
      + "food to a shelter, shall be liable for any injury"
    (quote, added) = each(
      ("donates food to a charity in good faith", "unless"),
      ("delivers donated food to a shelter", "unless"),
      ("shall be liable for any injury", "unless the food was inspected"),
    )

    first = "{list}. Unless the food was inspected, a court shall award costs."
    second = "{list} unless the food was inspected. A court shall award costs."
    third = second.replace("(1) ", "").replace("(2) ", "")
    expect reports(follower_of(quote, [first, second, third])) == ["altered >{added}", "kept"]
  })
}
