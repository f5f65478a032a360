import random
import server/scenarios
import ./drafts { drawn_words, pick }
import ./histories { changes_between, trial }
import ./main { with_server }
import ./readers { feed_of, reports }
import ./samples { fee, hearing, rule }
import ./scenes { follower_of, post_bill }

test "an item gains none of the others when its list loses its labels" {
  labelled =
    "A hauler shall: (1) [keep a written record of every load]. (2) Show that record to an "
      + "inspector. (3) Pay a fee of $500."
  joined = "A hauler shall: [keep a written record of every load]; show that record to an "
    + "inspector; and pay a fee of $500."
  expect trial(labelled, ["A {joined}"]) == ["kept"]
}

const duties = [
  "keep a written record of every load",
  "show that record to an inspector",
  "pay a fee of $500",
  "post a bond, if asked, with the county clerk",
  "train new drivers for 30 hours",
]

// A list with labels and joints of its own, or none. One item is marked, perhaps with its mark.
fn printed(items: [Text], followed: Int, has_mark: Bool, edit rng: random.Rng) -> Text {
  (form, mark) = (pick(edit rng, ["", "", "(#) ", "#. ", "• "]), pick(edit rng, [".", ";"]))
  var text = "A hauler shall:"
  for at, item in items {
    words = if mark == "." { item[..1].upper_ascii() + item[1..] } else { item }
    stop = if at + 1 == items.size { "." } else { mark[..] }
    text += "{pick(edit rng, [" ", "\n"])}{form.replace("#", "{at + 1}")}"
    text += if at != followed {
      "{words}{stop}"
    } else if has_mark {
      "[{words}{stop}]"
    } else {
      "[{words}]{stop}"
    }

    if mark == ";" and at + 2 == items.size { text += pick(edit rng, ["", " and", " or"]) }
  }

  text
}

fn drawn_duties(edit rng: random.Rng) -> List<Text> {
  var all = duties.map(it => "{it}")
  rng.shuffle(edit all)
  all[..2 + rng.below(4)]
}

test "an item is kept, with just its own words, however its list is labelled and joined" (
  seed: u32,
) {
  var rng = random.new(seed)
  items = drawn_duties(edit rng)
  (followed, has_mark) = (rng.below(items.size), rng.chance(0.5))
  [was, now] = [0, 1].map(_ => printed(items, followed, has_mark, edit rng)) else return
  expect trial(was, ["B {now}", "A {now}", "A {was}"]) == ["copied", "kept", "kept"]
}

test "a new clause is added, though it's like the next one or comes just before it" {
  (own, next) = ("Each hauler shall keep a written record of every load", "Vans shall pay $100")
  new = each("vans shall pay $900", "vans shall pay $100 more", "except that buses pay $5")
  later =
    each("[{own}; {new}.] {next}.", "[{own}; {new};] {next.lower_ascii()}.", "[{own}; {new}.]")
  expect trial("[{own}.] {next}.", ["A {later}"])[0].starts_with("altered >{new}")
}

const fine = "A person who dumps waste shall pay a fine of $500"

test "a highlight that left out its period gains the words before that" {
  (first, range) = ("[{fine}].", "[{fine} to $5,000].")
  expect trial(first, ["B {range}", "A {range}", "A {range.replace("5,000", "9,000")}"])
    == ["copied >to $5,000", "altered >to $5,000", "altered 5,000>9,000"]
  expect trial(first, ["A [{fine}, plus $900 for each truck]."])
    == ["altered >, plus $900 for each truck"]
  expect trial(first, ["A {first} The county shall post a notice at each park."]) == ["kept"]

  spelled = "The fee for each permit shall be five dollars"
  expect trial("[{spelled}].", ["A [{spelled} and fifty cents]."]) == ["altered >and fifty cents"]
}

// A sentence or a labelled item stands at each #.
const settings = [
  "#.",
  "#",
  "#. Dogs must sit.",
  "(a) #. (b) Dogs must sit.",
  "Rules: (1) #; and (2) dogs must sit.",
  "Rules: (1) #, or (2) dogs must sit.",
  "Rules: (1) # and (2) dogs must sit.",
  "Rules:\n• #\n• Dogs must sit",
  "Rules: (1) dogs must sit; and (2) #.",
  "If (1) dogs sit; or (2) #, the park shall close.",
]

const additions = [
  " to $5,000",
  " and fifty cents",
  " or $900",
  ", plus $900 for each truck",
  " (or $900 in St. Paul)",
  " a day",
  "—or $900 at night",
]

test "whatever a sentence or an item gains after its last word is added and followed" {
  (setting, more) = (each(settings), each(additions))
  later = setting.replace("#", "[{fine}{more}]")
  expect trial(setting.replace("#", "[{fine}]"), ["B {later}", "A {later}", "A {later}"])
    == ["copied >{more.trim()}", "altered >{more.trim()}", "kept"]
}

test "no joint or label after its last word is new" {
  [was, now] =
    [each(settings), each(settings[..9])].map(it => it.replace("#", "[{fine}]")) else return
  expect trial(was, ["A {now}"]) == ["kept"]
}

test "a highlight that ends in mid-sentence gains nothing" {
  rest =
    each(" for each load.", ", if caught.", "; but vans pay half.", " (1) by day; or (2) by night.")
  expect trial("[{fine}]{rest}", ["A [{fine}] to $5,000{rest}"]) == ["kept"]
}

const permit = "Each hauler shall pay a permit fee of"

test "a sentence that becomes a list has all of its items quoted and followed" {
  first = "[{permit} $500 for each truck.]"
  both = "[{permit} (1) $500 for each truck; and (2) $900 for each trailer.]"
  added = ">and (2) $900 for each trailer."
  expect trial(first, ["B {both}", "A {both}", "A {both.replace("900", "950")}"])
    == ["copied {added}", "altered {added}", "altered 900>950"]

  exempt =
    first.replace(".", ", unless: (1) it has under 5 trucks; or (2) it hauls under 100 tons.")
  expect trial(first, ["A {exempt}", "A {exempt.replace("100", "200")}"])[1] == "altered 100>200"

  greater = "[{permit} the greater of: (1) 2 percent of its receipts; or (2) $500.]"
  expect trial("[{permit} $500.]", ["A {greater}", "A {greater.replace("500", "5,000")}"])
    == ["altered >the greater of: (1) 2 percent of its receipts; or", "altered 500>5,000"]
}

test "a whole list gains a new or moved item, and one of its items doesn't" {
  (opening, records) = (
    "Each hauler shall: (1) file a yearly report with the county clerk;",
    "keep records of all loads for three years",
  )

  (start, surcharge) = ("{opening} (2) pay a fee of $500;", "and (4) pay a surcharge of $900.")
  (first, longer) = ("[{start} and (3) {records}.]", "[{start} (3) {records}; {surcharge}]")
  expect trial(first, ["B {longer}", "A {longer}"])
    == ["copied and>|>{surcharge}", "altered and>|>{surcharge}"]

  traded = "[{opening} (2) {records}; and (3) pay a fee of $500.]"
  expect trial(first, ["A {traded}", "A {traded.replace("500", "900")}"])[1] == "altered 500>900"

  (was, now) = each(("[{records}.]", "[{records};]"), ("[{records}].", "[{records}];"))
  expect trial("{start} and (3) {was}", ["A {start} (3) {now} {surcharge}"]) == ["kept"]
}

test "a sum that began the sentence is followed when it becomes an item" {
  rest = "is appropriated to the city of Elgin for road repair."
  lesser = "[The lesser of (1) $500,000; or (2) half of the cost {rest}]"
  expect trial("[$500,000 {rest}]", ["A {lesser}", "A {lesser.replace("500", "100")}"])
    == ["altered >The lesser of|>; or (2) half of the cost", "altered 500,000>100,000"]
}

const charges = [
  "pay a fee of $100 for each truck",
  "pay a fee of $200 for each trailer",
  "post a bond of $300 with the county clerk",
  "carry insurance, if asked, of $400",
  "give $600 to Acme Inc. yearly",
]

// One sentence that has these items. A lone one has no label.
fn sentence_of(items: [Text], edit rng: random.Rng) -> Text {
  opening = "Each licensed waste hauler shall"
  if items is [only] { return "{opening} {only}" }
  labels = pick(edit rng, ["(1) (2) (3) (4) (5)", "(A) (B) (C) (D) (E)", "(i) (ii) (iii) (iv) (v)"])
  mark = pick(edit rng, [";", ";", ","])
  var text = "{opening}{pick(edit rng, ["", ":", "—"])}"
  for at, label in labels.words().list()[..items.size] {
    if at > 0 {
      text += if at + 1 == items.size { "{mark} and" } else { mark }
    }

    text += "{pick(edit rng, [" ", "\n"])}{label} {items[at]}"
  }

  text
}

test "a whole sentence has every sum quoted and followed, wherever it gains items" (seed: u32) {
  var rng = random.new(seed), all = charges.map(it => "{it}")
  rng.shuffle(edit all)
  var items = copy all[..1 + rng.below(3)]
  (before, after) = [
    ("", ""),
    ("Dogs must sit. ", " Cows must moo."),
    ("(a) ", " (b) Cows must moo."),
  ][rng.below(3)]
  setting = "{before}{pick(edit rng, ["[#.]", "[#]."])}{after}"
  first = setting.replace("#", sentence_of(items, edit rng))
  for new in all[items.size..items.size + 1 + rng.below(2)] {
    items.insert(rng.below(items.size + 1), new)
  }

  later = "{each("A", "B")} {setting.replace("#", sentence_of(items, edit rng))}"
  told = trial(first, [later, later.replace("00", "50")])
  expect told[0].contains(">")
  expect told[1].count("00>") == items.size
}

test "an item takes in a list that opens inside it, and no item of its own list" {
  mark = each(";", ",")
  rest = "and (b) pay a fee of $900 for each trailer."
  inner = "{charges[2]} (1) for each truck; or (2) for $50 a day{mark}"
  (was, now) = each(
    ("Haulers shall: (a) [{charges[2]}{mark}]", "Haulers shall: (a) [{inner}]"),
    ("[Haulers shall: (a) {charges[2]}{mark}]", "[Haulers shall: (a) {inner}]"),
  )

  expect trial("{was} and (b) dig wells.", ["A {now} {rest}"])[0].starts_with("altered >")
  expect trial("{was} and (b) dig wells.", ["A {was} {rest}"]) == ["kept"]
}

test "a new list is followed whole, with periods, with the outer list's labels, or up front" {
  own = "The permit fee is $500 for each truck."
  later = each(
    "The permit fee is (A) $500 for each truck. (B) $900 for each trailer.",
    "The permit fee is (1) $500 for each truck; and (2) $900 for each trailer.",
    "If (A) it earns $900; or (B) it digs, t{own[1..]}",
  )

  versions = [later, later.replace("900", "950")].map(it => "A (1) [{it}] (2) Cows must moo.")
  expect trial("(1) [{own}] (2) Dogs must sit.", versions)[1] == "altered 900>950"
}

test "an item doesn't gain the others even if they're amended as the labels go" {
  own = "[keep a written record of every load]"
  first = "A hauler shall: (1) Pay a fee of $500. (2) {own}. (3) Show that record to an inspector."
  later = "A hauler shall: pay a fee of $900; {own}; and show that record to any state inspector."
  expect trial(first, ["A {later}"]) == ["kept"]
}

test "the next item's label isn't new, even if it's read as wording" {
  next = each(", and (1.5) dogs sit.", ", B. Dogs sit.", "\n2. Dogs sit.")
  expect trial("Rules: (a) [{fine} daily], (b) dogs sit.", ["A Rules: 1. [{fine} daily]{next}"])
    == ["kept"]
}

test "a colon after the next heading adds nothing to a text that's posted again" {
  text = "[{fine}]\nSEC. 7. (b) : vans pay $5."
  expect trial(text, ["A {text}"]) == ["kept"]
}

test "whatever a sentence goes on to say after a semicolon is added and followed" (seed: u32) {
  var rng = random.new(seed)
  more = drawn_words(edit rng, [0, 5, 60, 400][rng.below(4)]).join("").replace(".", ";") + "today"
  (sentence, bill) = (rule.trim_suffix("."), ["A", "B"][rng.below(2)])
  (stop, rest) =
    [(".", ""), (".", " {hearing}"), (".", " (b) {hearing}"), (";", " or (b) dig.")][rng.below(4)]
  earlier = if rng.chance(0.5) {
    "(a) [{sentence}{stop}]{rest}"
  } else {
    "(a) [{sentence}]{stop}{rest}"
  }

  later = "(a) [{sentence}; {more}{stop}]{rest}"
  expect changes_between(earlier, later, bill) is [change]
    and change.starts_with(">")
    and change.contains(more)
  expect changes_between(later, later).is_empty()
}

// What a proviso may have in it without ending.
const asides = [
  "",
  "a fee: Provided further, That",
  "a fee; and",
  "by 5:00 p.m. Monday the U.S. Army",
  "under Pub. L. No. 117 or Wash. Rev. Code 70.05 in St. Paul",
  "a hauler may: (1) dig; or (2)",
]

test "whatever a sentence goes on to say after a colon is added, to its last amount" (seed: u32) {
  var rng = random.new(seed)
  words = drawn_words(edit rng, [0, 5, 60, 400][rng.below(4)], has_stops: false).join("")
  more = "{["Provided, That", "except that", "25"][rng.below(3)]} {asides[rng.below(asides.size)]} {words}pay $100"
  (sentence, bill) = (rule.trim_suffix("."), ["A", "B"][rng.below(2)])
  (stop, rest) = [
    (".", ""),
    (".", " {hearing}"),
    (".", " (b) {hearing}"),
    (";", " or (b) dig."),
    (".", " $9 is due from a broker."),
    (".", " A broker owes $500 for a permit."),
  ][rng.below(6)]

  earlier = if rng.chance(0.5) {
    "(a) [{sentence}{stop}]{rest}"
  } else {
    "(a) [{sentence}]{stop}{rest}"
  }

  later = "(a) [{sentence}: {more}{stop}]{rest}"
  changed = changes_between(earlier, later, bill)
  expect changed.all(it => it.starts_with(">")) and changed.any(it => it.contains(more))
  expect changes_between(later, later.replace("$100", "$400")) == ["100>400"]
  expect changes_between(later, later).is_empty()
}

test "a proviso doesn't carry the passage on to a later sentence that ends like it" {
  proviso = ": Provided, That vans pay $100"
  later = "[{rule.replace(".", "{proviso}.")}] {each("", hearing)} A broker owes $500 for a permit."
  expect changes_between("[{rule}]", later, each("A", "B")) == [">{proviso}"]
}

test "a colon that opens a labelled list adds its items" {
  list = each("(1) vans; and (2) cars", "1. Vans. 2. Cars", "• Vans. • Cars", "— (a) Vans")
  later = "[{rule.replace(".", ":")} {list}.] {hearing}"
  expect changes_between("[{rule}]", later, each("A", "B")) == [">: {list}"]
}

test "a passage that stopped short of a colon gains nothing from it" {
  sentence = rule.trim_suffix(".")
  first =
    each("[{sentence}]: Provided, That vans pay $5.", "[{sentence}:] Provided, That vans pay $5.")
  expect changes_between(first, first.replace("$5.", "$6.")).is_empty()
  expect changes_between("[{sentence}:] (1) vans; (2) cars.", "[{sentence}:] vans; buses.")
    .is_empty()
}

test "no mark before another labelled item is a change" {
  (sentence, mark) = (rule.trim_suffix("."), each("", " and", " or", " and/or"))
  next = "{mark} {each("(2)", "(b)", "2.", "7.", "iv)", "•")} never dig."
  expect changes_between("(1) [{rule}]", "(1) [{sentence};]{next}").is_empty()
  expect changes_between("(1) [{sentence}].", "(1) [{sentence}];{next}").is_empty()
}

test "an exception takes in a list that it opens, and not the next item" {
  more = "except in: (1) Cook County; or (2) Lake County. (3) Pine County."
  later = "(a) [{rule.replace(".", "; {more}")}] (b) {hearing}"
  expect changes_between("(a) [{rule}] (b) {hearing}", later) == [">{more}"]
}

test "a short word in brackets isn't another item" {
  expect changes_between("[{rule}]", "[{rule.replace(".", "; (not) vans.")}]") == [">(not) vans."]
}

test "dots that stand for the provisions left out aren't the passage's period" {
  dots = each("…", "...", ". . . .")
  expect changes_between("(a) [{rule}] (b) Cows moo.", "(a) [{rule}]\n{dots}\n(c) Bees buzz.")
    .is_empty()
}

test "an exception after a semicolon is added to the passage" with scenarios {
  with_server(() => {
    text = "Each hauler shall pay a permit fee of $500 to the department."
    added = each(
      "except that this does not apply in a rural county.",
      "provided that the hauler owns three trucks.",
    )

    later = text.replace(".", "; {added}")
    ann = follower_of(text, [text, later])
    expect reports(ann) == ["altered >{added}"]
    expect feed_of(ann)[0].after?.text == later
  })
}

test "a proviso after a colon is added to the passage and followed, in a copy too" with scenarios {
  with_server(() => {
    (text, proviso) = (fee, ": Provided, That a hauler with one truck shall pay $100")
    later = text.replace(".", "{proviso}.")
    versions = [later, later.replace("100", "400")].map(it => it[..])
    status = each("altered", "copied")
    ann = follower_of(
      text,
      if status == "altered" { [text, versions[0], versions[1]] } else { [text] },
    )
    if status == "copied" { post_bill(versions) }
    expect reports(ann) == ["{status} >{proviso}", "altered 100>400"]
    expect feed_of(ann)[0].after?.text == later
  })
}

test "a semicolon before a new labelled item is no change" with scenarios {
  with_server(() => {
    ann = follower_of("pay a permit fee of $500.", [
      "A hauler shall:\n(1) keep a record of every load; and\n(2) pay a permit fee of $500.",
      "A hauler shall:\n(1) keep a record of every load;\n(2) pay a permit fee of $500; and\n(3) not collect waste on Sundays.",
    ])

    expect reports(ann) == ["kept"]
  })
}
