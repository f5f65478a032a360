// Takes a bill full of look-alikes through drawn amendments, and checks what its follower is told.
import random
import ./drafts { pick }
import ./histories { Follower, History, show_places }
import ./marked { stretch }
import ./passage { Outcome }
import ./samples { sentence }

// A sentence that knows which place it is, if it's followed. Its amount is its own.
data Provision { letter: Text, amount: Int, place: Int? = none }

fn Provision.text(self) -> Text { sentence("{@letter}{@amount}") }

fn printed(bill: [Provision], edit rng: random.Rng) -> Text {
  label = pick(edit rng, ["SEC. #. ", "(#) ", ""])
  "B "
    + List.filled_by(bill.size, at => label.replace("#", "{at + 1}") + bill[at].text()).join("\n")
}

fn keeps_to_own_sentences(seed: u32) {
  var rng = random.new(seed), dropped = List<Provision>(), count = 1
  var bill = ["D", "C", "H"][..].map(it => Provision { letter: it, amount: 0 })
  letters = pick(edit rng, ["F", "F K L", "P G"]).words().list()
  var follower = Follower("[{sentence(letters[0])}]")
  for step in 1..=12 {
    at = rng.below(bill.size)
    is_like = letters.has(bill[at].letter)
    var expected = Map<Int, Text>(), added: Provision? = none
    for it in bill { expected[it.place else continue] = "kept {it.text()}" }
    match rng.below(7) {
      0 if is_like => {
        if bill[at].place is some(number) {
          expected[number] = "dropped"
          dropped.push(bill[at])
        }

        bill.remove(at)
      }
      1 if is_like => {
        bill[at].amount = step
        if bill[at].place is some(number) { expected[number] = "altered {bill[at].text()}" }
      }
      2 => if bill[at].place.take() is some(number) {
        _ = follower.read("- {number}")
        _ = expected.swap_remove(number)
      }
      3 if not dropped.is_empty() => {
        bill.insert(at, dropped.remove(rng.below(dropped.size)))
        expected[bill[at].place else 0] = "back kept {bill[at].text()}"
      }
      else => {
        new = Provision { letter: letters[rng.below(letters.size)], amount: step }
        bill.insert(at, new)
        added = new
      }
    }

    // A new twin in the spot that a place has just left would be read as that place amended.
    if added is none and rng.chance(0.7) { rng.shuffle(edit bill) }
    told = show_places(follower.read(printed(bill, edit rng)))

    // A new sentence may restore any dropped place, since they're all alike.
    if added is some(new) {
      back = dropped.find_where(it => ", {told}".contains(", {it.place else 0} back"))
      count += Int(back is none)
      number = if back is some(index) { dropped.remove(index).place else 0 } else { count }
      expected[number] = "{if back is none { "copied" } else { "back altered" }} {new.text()}"
      for edit it in bill {
        if it == new { it.place = number }
      }
    }

    expect told == expected.keys().sorted().map(it => "{it} {expected[it]}").join(", ")
  }
}

test "each place keeps to its own sentence as others are added, cut, amended, moved or rejected" (
  seed: u32,
) {
  set_time_limit(120s)
  keeps_to_own_sentences(seed)
}

const endings = [". ", ". ", "; ", "; and ", ", or ", ": ", ".\n(b) ", ".\nSEC. 2. ", " "]

// Sentences and parts of them, run together in any way.
fn jumble(edit rng: random.Rng, count: Int) -> List<Text> {
  List.filled_by(count, _ => {
    name = pick(edit rng, ["F", "F9", "K", "L", "P", "G", "T", "D"])
    text = sentence(name)
    words = text.trim_suffix(".").words().list()
    (start, cut) = if rng.chance(0.3) { (rng.below(4), rng.below(4)) } else { (0, 0) }
    words[start..words.size - cut].join(" ") + pick(edit rng, endings)
  })
}

fn stays_apart_and_settled(seed: u32) {
  var rng = random.new(seed), parts = jumble(edit rng, 6), versions = List<Text>()
  size = 1 + rng.below(2)
  first = "[{parts[..size].join("")}]{parts[size..].join("")}"
  for _ in 0..4 {
    for _ in 0..rng.below(3) { parts.remove(rng.below(parts.size)) }
    for part in jumble(edit rng, 2) { parts.insert(rng.below(parts.size + 1), part) }
    if rng.chance(0.3) { rng.shuffle(edit parts) }
    for _ in 0..2 { versions.push("A {parts.join("")}") }
  }

  if rng.chance(0.3) { versions.insert(0, "- 1") }
  for pair in History(first, versions).told.last_items(8).chunks(2) {
    in_order = pair[0].filter_map(it => it.outcome.bytes()).sorted_by(it => it.start)
    for at in 1..in_order.size { expect in_order[at - 1].end <= in_order[at].start }
    expect pair[1].map(it => (it.place, it.outcome))
      == pair[0].filter_map(it => (it.place, Outcome.kept(try it.outcome.bytes())))
  }
}

test "in any text places never overlap, and posting it again keeps them all and adds none" (
  seed: u32,
) {
  set_time_limit(120s)
  stays_apart_and_settled(seed)
}

fn hides_nothing(seed: u32) {
  var rng = random.new(seed), parts = jumble(edit rng, 6)
  own = pick(edit rng, ["F77", "P77", "F77 D", "P F77", "K P77 D"]).words().map(sentence).join(" ")
  var follower = Follower("[{own}]")
  for _ in 0..2 {
    for news in follower.read("B {parts.join("")}") {
      if rng.chance(0.3) { _ = follower.read("- {news.place}") }
    }

    for _ in 0..rng.below(3) { parts.remove(rng.below(parts.size)) }
    for part in jumble(edit rng, rng.below(3)) { parts.insert(rng.below(parts.size + 1), part) }
  }

  split = rng.below(parts.size + 1)
  before = "{parts[..split].join("")}today. {pick(edit rng, ["", "SEC. 9. "])}"
  text = "{before}{own} {parts[split..].join("")}"
  expect follower.read("B {text}").any(it => {
    it.outcome is :altered(quote, _) | :copied(quote, _)
      and quote.start <= before.size
      and before.size + own.trim_suffix(".").size <= quote.end
  })

  raised = text.replace("77", "88")
  expect follower.read("B {raised}").any(it => {
    it.outcome is :altered(_, all) and all.any(change => stretch(raised, change.added) == "88")
  })
}

test "no look-alike hides the highlight's wording when that's brought in, or its next change" (
  seed: u32,
) {
  set_time_limit(120s)
  hides_nothing(seed)
}

test "the drawn bills that once went wrong" {
  for seed in [446_122, 1_003_571_543, 2_426_829_031] { keeps_to_own_sentences(u32(seed)) }
  stays_apart_and_settled(2_140_710_625)
  for seed in [8_192, 59_121_257] { hides_nothing(u32(seed)) }
}
