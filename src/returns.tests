import random
import server/scenarios
import ./drafts { Draft, pick }
import ./histories { History }
import ./main { with_server }
import ./marked { marked }
import ./readers { feed_of, reports }
import ./samples { fee, leash, record, sections }
import ./scenes { follower_of, post_bill }

const duties = [
  "pay a permit fee of $500 to the department",
  "keep a written record of every load for 500 days",
  "carry liability insurance of $500 on each truck",
  "post a bond of $500 with the county clerk",
  "test the water within 500 feet of its depot",
  "train new drivers for 500 hours before they work alone",
]

type Layout = sentences | subsections | sections | captioned | items

// The duties from `start` to `end`, marked as a passage, among other provisions.
fn Layout.bill(self, all: [Text], start: Int, end: Int) -> Text {
  var text: Text = if self is :items { "A hauler shall: (1) dig wells;" } else { "Dogs must sit." }
  for at in start..end {
    number = at - start + 2
    text += match self {
      :sentences => " "
      :subsections | :items => "\n({number}) "
      :sections | :captioned => "\nSEC. {number}. "
    }

    if at == start { text += "[" }
    if self is :captioned {
      text += "{all[at].cut_last(' ').1?.upper_ascii() else ""}.\n(a) "
    }

    text += if self is :items { "{all[at]};" } else { "Each hauler shall {all[at]}." }
    if at + 1 == end { text += "]" }
  }

  if self is :items { "{text} and (9) feed cows." } else { "{text}\nSEC. 20. Cows must moo." }
}

test "whatever is cut from either end of a passage is followed again when it returns" (seed: u32) {
  var rng = random.new(seed), all = duties.map(it => "{it}")
  rng.shuffle(edit all)
  layout = Layout.all[rng.below(Layout.all.size)]
  (first, bill) = (layout.bill(all, 0, 6), each("A", "B"))
  var versions = List<Text>(), start = 0, end = 6
  for _ in 0..1 + rng.below(4) {
    if rng.chance(0.5) { start += 1 } else { end -= 1 }
    versions.push("{bill} {layout.bill(all, start, end)}")
  }

  // They return a few at a time, perhaps amended, and then the outermost gets a new amount.
  cuts = versions.size
  while start > 0 or end < 6 {
    (from, to) = (rng.below(start + 1), end + rng.below(7 - end))
    if (from, to) == (start, end) { continue }
    edge = if from < start { from } else { to - 1 }
    (start, end) = (from, to)
    all[edge] = pick(edit rng, ["", "not ", "promptly "]) + all[edge]
    for amount in [pick(edit rng, ["500", "900"]), "950"] {
      all[edge] = all[edge].replace("900", "500").replace("500", amount)
      versions.push("{bill} {layout.bill(all, start, end)}")
    }
  }

  told = History(first, versions).reports()
  for pair in told[cuts..].chunks(2) {
    expect pair[0].strip_prefix("altered ") is some(changed)
      and changed.split('|').all(it => it.starts_with(">"))
    expect pair[1] is "altered 500>950" | "altered 900>950"
  }
}

test "whatever a drawn bill has lost, a new printing of it adds nothing" (seed: u32) {
  var rng = random.new(seed), draft = Draft.drawn(edit rng)
  draft.followed.end = min(draft.followed.end + 3, draft.provisions.size)
  first = draft.printed(edit rng)
  for at in [draft.followed.start, draft.followed.end - 1] {
    if rng.chance(0.7) { draft.provisions[at].words = "cows must moo" }
  }

  versions = List.filled_by(2, _ => "A {marked(draft.printed(edit rng)).text}")
  told = History(first, versions).summary()
  expect told.ends_with(", kept") or told == "dropped, -"
}

const look_alikes: List<Text> = [fee.replace("hauler", "broker"), fee.replace("500", "200"), fee]

test "a look-alike that the bill had adds nothing, though it moves next to the passage or changes" {
  other = each(look_alikes)
  moved = other.replace("00", each("00", "75"))

  // Once the highlight's very words are in their place, a change to them is told.
  amended = if moved == fee { moved } else { other.replace("00", "80").replace("shall", "may") }
  another = fee.replace("permit", "license")
  versions = [
    "A [{record}] {leash} {other}",
    "A {moved} [{record}] {leash}",
    "A (a) {moved} (b) [{record}] {leash} {another}",
    "A {amended} [{record}] {leash} {another}",
  ]

  expect History("[{fee} {record}] {leash} {other}", versions).reports()[1..]
    == ["kept", "kept", "kept"]
}

test "nor does it hide the sentence when that returns" {
  (other, back) = (each(look_alikes), fee.replace("500", each("500", "900")))
  versions = ["A [{record}] {leash} {other}", "A [{back} {record}] {leash} {other}"]
  expect History("[{fee} {record}] {leash} {other}", versions).reports()[1] == "altered >{back}"
}

test "a sentence may return as a look-alike goes" {
  other = look_alikes[each(0, 1)]
  versions = ["A [{record}] {leash} {other}", "A [{fee} {record}] {leash}"]
  expect History("[{fee} {record}] {leash} {other}", versions).reports()[1] == "altered >{fee}"
}

test "a sentence that was moved away is added when it's moved back" {
  expect History("[{fee} {record}]", ["A [{record}] {leash} {fee}", "A [{fee} {record}] {leash}"])
      .reports()
    == ["altered {fee}>", "altered >{fee}"]
}

test "a sentence isn't added on its other side, or with less than 70% of it" {
  scrap = "Each hauler shall pay a yearly tax of $500 to the county."
  later = each("[{record}] {fee}", "{fee} {leash} [{record}]", "{scrap} [{record}]")
  expect History("[{fee} {record}]", ["A [{record}]", "A {later}"]).reports()[1] == "kept"
}

test "a sentence that's only been amended isn't missing" {
  raised = "[{fee.replace("500", "900")} {record}]"
  expect History("[{fee} {record}]", ["A {raised}", "A {each(look_alikes)} {raised}"]).reports()[1]
    == "kept"
}

test "one of several parallel items is added when it returns" {
  items = each(
    ["hauler", "dealer", "broker"].map(it => "A {it} must carry liability insurance of $1,000."),
    List.filled_by(3, n => "For fiscal year {2027 + n}, the sum of $500 is granted."),
  )

  (all, cut) = ("[{items.join(" ")}]", each(0, 2))
  rest = "[{items.filter(it => it != items[cut]).join(" ")}]"
  expect History(all, ["A {rest}", "A {all}"]).reports()[1] == "altered >{items[cut]}"
}

test "an item with no label is added when it returns" {
  list = "A hauler shall: [#{duties[1]}; and {duties[2]}.]"
  back = "{duties[0].replace("500", "900")};"
  versions = ["A {list.replace("#", "")}", "A {list.replace("#", "{back} ")}"]
  expect History(list.replace("#", "{duties[0]}; "), versions).reports()[1] == "altered >{back}"
}

test "a sentence returns with all that it has gained" {
  back = each(
    "If the board so orders, e{fee[1..]}",
    fee.replace(".", ": Provided, That vans pay $100."),
    fee.replace("pay", "pay, {"as the board directs, ".repeat(30)}"),
  )

  text = each("[# {record}]", "[{record} #]")
  expect History(text.replace("#", fee), ["A [{record}]", "A {text.replace("#", back)}"])
      .reports()[1]
    == "altered >{back}"
}

test "headings may stand between a sentence that returns and the rest" {
  heading = each("SEC. 2. RECORDS.\n(a)", "TITLE II—Landfills\nSEC. 201.", "(b) RECORDS.—")
  (first, last) = each((fee, record), (record, fee))
  told = History("[{first} {last}]", ["A [{record}]", "A [{first}\n{heading} {last}]"]).reports()[1]
  expect told.starts_with("altered >") and told.contains(fee)
}

test "a sentence that was cut returns with a passage that was then dropped" {
  back = fee.replace("500", "900")
  expect History("[{fee} {record}]", ["A [{record}]", "A {leash}", "A [{back} {record}]"])
      .reports()[1..]
    == ["dropped", "altered >{back}"]
}

test "the highlight's wording is found again, however far the passage has been amended from it" {
  versions = [
    "A [Each hauler shall pay a yearly tax of $500 to the department.]",
    "A [Each broker shall pay a yearly tax of $500 to the county.]",
    "A [Any broker must remit a yearly tax to the county.]",
    "A [{fee}]",
    "A [{fee.replace("500", "900")}]",
  ]

  expect History("[{fee}]", versions).reports()[4] == "altered 500>900"
}

test "a sentence that was cut is added when it returns, and followed from then on" with scenarios {
  with_server(() => {
    text = each("# {record}", "{record} #")
    (first, back) = (text.replace("#", fee), fee.replace("500", "900"))
    second = text.replace("#", back)
    ann = follower_of(first, [first, record, second, second.replace("900", "950")])
    expect reports(ann) == ["altered {fee}>", "altered >{back}", "altered 900>950"]
  })
}

test "an unrelated sentence in its spot adds nothing" with scenarios {
  with_server(() => {
    ann = follower_of("{fee} {record}", ["{fee} {record}", record, "{leash} {record}"])
    expect reports(ann) == ["altered {fee}>", "kept"]
    expect feed_of(ann)[1].after?.text == record
  })
}

const tonnage =
  "The department shall publish a yearly report on the tonnage received in each county."

test "a copy that lacked a sentence is altered when it gains it" with scenarios {
  with_server(() => {
    all = "{fee} {record} {tonnage}"
    ann = follower_of(all, [all])
    post_bill(["{record} {tonnage}", all])
    expect reports(ann) == ["copied {fee}>", "altered >{fee}"]
  })
}
