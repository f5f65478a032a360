import ./marked { marked }

// Expects the passage that's marked in one version to lead to the one that's marked in the next.
fn leads_to(earlier_source: Str, later_source: Str) {
  (earlier, later) = (marked(earlier_source), marked(later_source))
  expect find_successor(Document(earlier.words), earlier.at, Document(later.words), :present)
    == later.at
}

fn is_dropped(earlier_source: Str, later: Str) -> Bool {
  earlier = marked(earlier_source)
  find_successor(
    Document(earlier.words),
    earlier.at,
    Document(wording.words_of(later, false)),
    :present,
  ) is none
}

const fee = "The permit fee is $500 a year."
const raised = "The permit fee is $750 a year."

test "a passage is found after it has moved" {
  leads_to("Bees buzz. [{fee}] Cows moo.", "Cows moo. Bees buzz. [{each(fee, raised)}]")
}

test "an unchanged twin doesn't hide a change" {
  changed = each(raised, "The permit fee is not $500 a year.", "The permit fee is $500 a month.")
  leads_to("Trucks. [{fee}] Vans. {fee}", "Trucks. [{changed}] Vans. {fee}")
  leads_to("Trucks. {fee} Vans. [{fee}]", "Trucks. {fee} Vans. [{changed}]")
}

test "nor does a new provision with the old figure" {
  leads_to("Trucks. [{fee}] Cows moo.", "Buses. {fee} Trucks. [{raised}] Cows moo.")
  leads_to("Trucks. [{fee}] Cows moo.", "Trucks. [{raised}] Buses. {fee} Cows moo.")
}

test "nor does one hide a proviso" {
  opened = fee.replace(".", ":")
  leads_to(
    "Trucks. [{fee}] Cows moo.",
    "Buses. {fee} Trucks. [{opened}] Provided, That vans pay $5. Cows moo.",
  )
  leads_to(
    "Trucks. [{fee}] Vans. {fee}",
    "Trucks. [{opened}] Provided, That vans pay $5. Vans. {fee}",
  )
}

fn sum(year: Int, dollars: Int) -> Text { "For fiscal year {year}, the sum of ${dollars};" }

test "an item that's pushed down a list of figures is still itself" {
  earlier = "Funds granted: (1) [{sum(2028, 5)}] (2) {sum(2029, 5)} Cows moo."
  now = sum(2028, each(5, 6))
  leads_to(earlier, "Funds granted: (1) {sum(2027, 4)} (2) [{now}] (3) {sum(2029, 5)} Cows moo.")
}

test "a sibling doesn't stand in for a dropped passage" {
  sibling = each(fee, raised)
  expect is_dropped("Trucks. [{fee}] Vans. {sibling} Cows moo.", "Vans. {sibling} Cows moo.")
}

test "figures that trade places are changes, and provisions that trade places aren't" {
  earlier = "Fees. (a) Trucks. [{fee}] (b) Vans. {raised} Cows moo."
  leads_to(earlier, "Fees. (a) Trucks. [{raised}] (b) Vans. {fee} Cows moo.")
  leads_to(earlier, "Fees. (a) Vans. {raised} (b) Trucks. [{fee}] Cows moo.")
}

const subjects = ["truck", "van", "bus", "taxi", "barge", "ferry"]

test "each of several parallel provisions is traced through any reordering and new figures" (
  followed: u8,
  swaps: List<(u8, u8)>,
  amounts: [u8; 6],
  is_removed: Bool,
) {
  var order = [0, 1, 2, 3, 4, 5], earlier = "", later = ""
  for (a, b) in swaps { order.swap(a % 6, b % 6) }
  for at, moved in order {
    was = "The yearly permit fee for a {subjects[at]} is $5."
    now = "The yearly permit fee for a {subjects[moved]} is ${amounts[moved]}."
    earlier += if at == followed % 6 { "({at + 1}) [{was}] " } else { "({at + 1}) {was} " }
    if moved != followed % 6 {
      later += "({at + 1}) {now} "
    } else if not is_removed {
      later += "({at + 1}) [{now}] "
    }
  }

  if is_removed { expect is_dropped(earlier, later) } else { leads_to(earlier, later) }
}

fn programs(followed: Str) -> Text {
  List.filled_by(200, n => "Program {n}. {if n == 150 { followed } else { fee }}").join(" ")
}

test "one of hundreds of identical sentences is told from the rest" {
  leads_to(
    programs("[{fee}]"),
    programs("[{each(fee, raised, "The permit fee is $500 a month.")}]"),
  )
  expect is_dropped(programs("[{fee}]"), programs("Cows moo."))
}

// A section whose opening and closing words can be amended apart from its fee.
fn section(title: Str, verb: Str, middle: Str) -> Text {
  "{title}. Clerks {verb} permits to haulers. Haulers display them. {middle} Fines apply. Courts {verb} orders."
}

test "a passage in one of two identical sections is told from its twin when both are amended" {
  (trucks, vans) = (section("Trucks", "issue", "[{fee}]"), section("Vans", "issue", fee))
  (new_trucks, new_vans) = (section("Trucks", "grant", "[{raised}]"), section("Vans", "grant", fee))
  leads_to("{trucks} {vans}", "{new_trucks} {new_vans}")
  leads_to("{vans} {trucks}", "Bees buzz. {new_vans} {new_trucks}")
  ending = each("", "Cows moo loudly.")
  expect is_dropped(
    each("{trucks} {vans} {ending}", "{vans} {trucks} {ending}"),
    "{new_vans} {ending}",
  )
}

test "a copy has to be closer than a new version does" {
  earlier = marked("[Each hauler must file a yearly report with the county clerk.]")
  loose = marked("[Each hauler must file a yearly bond with the state treasurer.]")
  close = marked("{loose.text} [Each hauler must file a monthly report with the county clerk.]")
  expect find_successor(Document(earlier.words), earlier.at, Document(loose.words), :present)
    == loose.at
  expect find_copies(earlier.words, Document(loose.words)).is_empty()
  expect find_copies(earlier.words, Document(close.words)) == [close.at]
}

test "a copy that has lost its \"not\" doesn't borrow one from the provision before it" {
  earlier = marked("[An inspector may not file a yearly report.]")
  later = marked("An inspector may not seal containers. [An inspector may file a yearly report.]")
  expect find_copies(earlier.words, Document(later.words)) == [later.at]
}

test "nor does one with a new amount borrow the old from the provision after it" {
  earlier = marked("[Any dealer may keep a record of every load under Pub. L. 117.]")
  later = marked(
    "[Any dealer may keep a record of every load under Pub. L. 114.] Vans stop under Pub. L. 117."
  )
  expect find_copies(earlier.words, Document(later.words)) == [later.at]
}

test "an exact copy doesn't hide one with a long insertion, and a wall hides only its own" {
  rule = "Each hauler must file a yearly report with the county clerk."
  long = rule.replace("yearly", "yearly, {"as the board directs, ".repeat(30)}")
  (passage, later) = (marked("[{rule}]"), marked("{rule} [{long}]"))
  bill = Document(later.words)
  expect find_copies(passage.words, bill) == [passage.at, later.at]
  expect find_copies(passage.words, bill, [passage.at]) == [later.at]
  expect find_copies(passage.words, bill, [Span { start: 50, end: 50 }]) == [passage.at]
}
