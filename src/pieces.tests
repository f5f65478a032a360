import random
import server/scenarios
import ./drafts { drawn_words }
import ./histories { History, changes_between }
import ./main { with_server }
import ./marked { marked, stretch }
import ./passage { Outcome }
import ./readers { feed_of, reports }
import ./samples { hearing, insured, raised, rule }
import ./scenes { add_bill, follower_of, log_in, post_version }
import ./search { Document }

// A drawn passage, marked in an `earlier` text and, with its insertions, in a `later` one of
// `bill`.
data Insertion { earlier: Text, later: Text, bill: Text }

fn Insertion.expect_only_additions(self) {
  changed = changes_between(@earlier, @later, @bill)
  expect not changed.is_empty() and changed.all(it => it.starts_with(">"))
}

// A few draws meet one of the two limits on insertions that README.md gives.
fn follows_insertions(seed: u32) {
  insertion = Insertion.drawn(seed, each("A", "B"))
  if insertion.possible_starts().size > 1 {
    insertion.expect_additions_from_some_start()
  } else if insertion.makes_two_copies() {
    insertion.expect_both_ends_followed()
  } else {
    insertion.expect_only_additions()
  }
}

fn Insertion.drawn(seed: u32, bill: Str) -> Insertion {
  var rng = random.new(seed)
  words = drawn_words(edit rng, [7, 12, 40, 120][rng.below(4)]) + ["yearly."]
  (places, total) = (1 + rng.below(4), [4, 40, 400, 1_000][rng.below(4)])
  var amended = copy words
  if total < 1_000 and rng.chance(0.2) { amended[3] += "{words[..4].join("")}also " }
  for _ in 0..places {
    amended[3 + rng.below(words.size - 7)] += drawn_words(edit rng, total / places).join("")
  }

  (left, right) = (drawn_words(edit rng, 100).join(""), drawn_words(edit rng, 100).join(""))
  [earlier, later] = [words, amended].map(it => {
    // A copy may not have whole sentences inside one of the passage's, and a figure could begin
    // one.
    text = it.join("")
    own = if bill == "A" {
      text
    } else {
      text.replace(". $", "; $").replace(". 10", "; 10").replace(". 30", "; 30")
    }

    "{left}today. [{own}] {right}"
  }) else panic("two wordings make two texts")

  Insertion { earlier, later, bill }
}

// If the insertion repeats the passage's first four words, either place could be its start. It then
// takes in the words before it in that sentence.
fn Insertion.possible_starts(self) -> List<Size> {
  now = marked(@later)
  spoken = now.words[now.at.start..now.at.end].filter(it => not it.is_mark())
  keys = spoken.map(it => it.key)
  List
    .filled_by(keys.size - 3, at => at)
    .filter(at => keys[at..].starts_with(keys[..4]))
    .filter_map(at => now.words[..spoken[at].position].find_last_where(it => it.kind is :full_stop))
    .map(stop => now.words[stop + 1].span.start)
}

fn Insertion.expect_additions_from_some_start(self) {
  (was, now) = (marked(@earlier), marked(@later))
  outcome = History(@earlier, ["{@bill} {@later}"]).own()[0]?.outcome else Outcome.dropped
  expect outcome.bytes() is some(bytes)
    and @possible_starts().has(bytes.start)
    and bytes.end == now.bytes.end

  // A later start has other words before it, so a "not" from before the passage may be shown gone.
  is_own_start = outcome.bytes()?.start == now.bytes.start
  expect outcome is :altered(_, all) | :copied(_, all) and not all.is_empty() and all.all(it => {
    removed = it.removed else return true
    not is_own_start and removed.end <= was.bytes.start and stretch(was.text, removed) == "not"
  })
}

// The inserted words may make each end a copy alone, and two copies aren't joined.
fn Insertion.makes_two_copies(self) -> Bool {
  (was, now) = (marked(@earlier), marked(@later))
  copies = Document(now.words).find(was.words[was.at.start..was.at.end], 70, :absent)
  @bill == "B" and copies.count(it => it.overlaps(now.at)) > 1
}

fn Insertion.expect_both_ends_followed(self) {
  whole = marked(@later).bytes
  quotes = History(@earlier, ["{@bill} {@later}"]).told[0].filter_map(it => it.outcome.bytes())
  expect quotes.any(it => it.start == whole.start) and quotes.any(it => it.end == whole.end)
}

test "up to 1,000 inserted words are added, and leave all of the passage followed" (seed: u32) {
  follows_insertions(seed)
}

test "a passage whose ends are each a copy is followed at both" {
  follows_insertions(3_958_293_471)
}

test "two matches that overlap aren't two copies, so they don't keep its ends apart" {
  follows_insertions(1_001)
}

test "an item that's inserted among its look-alikes is the one shown as added" {
  items = each(
    ["hauler", "dealer", "broker", "driver", "packer", "shipper", "carrier"].map(
      it => "A {it} must carry liability insurance of $1,000."
    ),
    List.filled_by(7, n => "For fiscal year {2027 + n}, the sum of $500 is granted."),
  )

  rest = items[3..each(3..=7)].join(" ")
  earlier = "Fees. [{items[0]} {items[2]}] {rest}"
  later = "Fees. [{items[0]} {items[1]} {items[2]}] {rest}"
  expect changes_between(earlier, later, each("A", "B")) == [">{items[1]}"]
}

test "a passage is followed past an insertion when its far side is amended too" {
  (was, now) = each(("1,000", "5,000"), ("must", "may"), ("liability", "flood"))
  inserted = "{hearing} ".repeat(each(1, 70))
  (amended, bill) = (insured.replace(was, now), each("A", "B"))
  expect changes_between("[{rule} {insured}]", "[{rule} {inserted}{amended}]", bill)
    == [">{inserted.trim()}", "{was}>{now}"]
  expect changes_between("[{insured} {rule}]", "[{amended} {inserted}{rule}]", bill)
    == ["{was}>{now}", ">{inserted.trim()}"]
}

test "a long cut leaves the words beyond it followed" {
  (first, last) = ("{rule} {insured}", "It is due yearly.")
  expect changes_between("[{first} {hearing} {last}]", "[{first} {last}]") == ["{hearing}>"]
}

test "an insertion that's past the limit is still a change" {
  later = "A {rule} {"{hearing} ".repeat(100)}{insured}"
  expect History("[{rule} {insured}]", [later]).summary() == "altered 1"
}

test "a stock phrase doesn't take the place of the four words before an insertion" {
  (head, tail) = ("the permit file. Notice", "of each load goes to the clerk.")
  later = "See the permit file today. [{head} is given. {hearing} A record {tail}]"
  expect changes_between("[{head} {tail}]", later, "B") == [">is given. {hearing} A record"]
}

test "a passage isn't dropped when a long insertion is taken out again" {
  (short, long) = ("{rule} {insured}", "{rule} {"{hearing} ".repeat(20)}{insured}")
  bill = each("A", "B")
  versions = ["A {long}", "{bill} {long}", "{bill} {short}", "{bill} {raised} {insured}"]
  expect History("[{short}]", versions).summary().ends_with(", altered 1, altered 1")

  twin = "Cows moo. Vans. {short}"
  expect History("Trucks. [{short}] {twin}", ["A Trucks. {long} {twin}", "A {twin}"]).summary()
    == "altered 1, dropped"
}

test "a passage that keeps repeating itself loses no words to an insertion" {
  (first, half) = ("[{"fee ".repeat(90)}]", "{"fee ".repeat(40)}x ")
  history = History(first, ["A {half.repeat(4)}"])
  expect history.summary() == "altered 3"
  expect history.own()[0]?.outcome is some(:altered(_, all)) and all.all(it => it.removed is none)
}

test "three of the first four words, inside an insertion, don't take their place" {
  (head, tail) = ("The owner of a", "truck must pay the county clerk for a permit.")
  inserted = "van pays nothing. {hearing} No owner of a bus pays, but whoever drives one large"
  expect changes_between("[{head} {tail}]", "[{head} {inserted} {tail}]") == [">{inserted}"]
}

test "nor do several stock phrases that each have three of those words" {
  (head, tail) = ("File the county permit", "with every yearly report.")
  inserted = "now. Vans file the county. Dogs bark. Buses file the county. Cows moo. Get a permit"
  expect changes_between("[{head} {tail}]", "[{head} {inserted} {tail}]") == [">{inserted}"]
}

test "a sibling doesn't claim the passage because its words are in the insertion" {
  sibling = "Each hauler must pay the county clerk $500 for a permit to dump treated sewage sludge."
  inserted = sibling.replace("must", "of oil must")
  earlier = "[Each hauler must pay. The county issues permits.] Cows moo. {sibling}"
  later = "[Each hauler must pay. Vans. {inserted} The county issues permits.] Cows moo."
  expect changes_between(earlier, later) == [">Vans. {inserted}"]
}

test "an insertion may end almost as the passage begins" {
  inserted = "each load. Report waste in any driver"
  expect changes_between(
    "[in any driver record permit county of waste.]",
    "[in any driver record {inserted} permit county of waste.]",
    each("A", "B"),
  ) == [">{inserted}"]
}

test "a changed word isn't taken for an insertion that runs into a parallel provision" {
  (was, now) = each(("county", "state"), ("500", "750"))
  later = "[{rule.replace(was, now)}] {rule.replace("hauler", "broker").replace("Each", "Any new")}"
  expect changes_between("[{rule}]", later, each("A", "B")) == ["{was}>{now}"]
}

test "an insertion may have four of the passage's words in a row" {
  (head, tail) = ("File a permit fee", "report with the clerk.")
  later = "[{head} now. Send a permit fee report to us. Lodge one {tail}]"
  expect changes_between("[{head} {tail}]", later).all(it => it.starts_with(">"))
  expect changes_between("[{head} {tail}]", later.replace(". ", "; "), each("A", "B"))
    .all(it => it.starts_with(">"))
}

test "an insertion may begin with three of the four words after it" {
  (head, tail) = ("Each hauler pays fees", "due to the clerk.")
  later = "[{head} due to the state board. Brokers send any fines {tail}]"
  expect changes_between("[{head} {tail}]", later, each("A", "B")).all(it => it.starts_with(">"))
}

const commissioner = "The commissioner may adopt rules on the inspection of transfer stations, "
  + "after public notice and a hearing in every affected county, and shall publish those rules "
  + "online together with a summary of all testimony received."

const hauler = "Each hauler that collects household waste in this state shall pay a permit fee of "
  + "$500 to the department and shall keep a record of every load for three years."

const broker = "A broker must carry liability insurance of $1,000,000."
const two_subsections = "(a) {hauler}\n(b) {broker}"
const three_subsections = "(a) {hauler}\n(b) {commissioner}\n(c) {broker}"
const more_insurance = three_subsections.replace("1,000,000", "5,000,000")

test "an inserted subsection is added to the passage, and all of it is followed" with scenarios {
  with_server(() => {
    ann = follower_of(two_subsections, [two_subsections, three_subsections, more_insurance])
    expect reports(ann) == ["altered >{commissioner}", "altered 1,000,000>5,000,000"]
    expect feed_of(ann)[0].after?.text == three_subsections[4..]
  })
}

test "a copy with an inserted subsection is found whole" with scenarios {
  with_server(() => {
    (ann, boss) = (follower_of(two_subsections, [two_subsections]), log_in("boss"))
    senate = add_bill(boss, "SB 2")
    for text in [three_subsections, more_insurance] { _ = post_version(boss, senate, text) }
    expect reports(ann) == ["copied >{commissioner}", "altered 1,000,000>5,000,000"]
  })
}
