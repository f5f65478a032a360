import random
import ./drafts { pick }
import ./histories { History, trial }

// A list's items, where # is a sum and @ is a year. The brackets mark what's followed of one.
const wordings = [
  "[$# for fiscal year @]",
  "[for fiscal year @, $#]",
  "[$# and $# more, or $# in all, for @]",
  "[$# for fiscal year @] for road repair",
  "[the sum of $# is granted] for fiscal year @",
  "[fiscal year @ ..... $#]",
]

data Item { year: Int, sum: Int }

data Style { wording: Text, label: Text, mark: Text }

fn Style.drawn(edit rng: random.Rng) -> Style {
  (label, mark) = [("(#) ", ";"), ("(#) ", "."), ("(#) ", ","), ("", ";")][rng.below(4)]
  Style { wording: pick(edit rng, wordings), label, mark }
}

// The items for the years from `first` to `last` are marked.
fn Style.printed(self, items: [Item], first: Int, last: Int) -> Text {
  var text = "There is appropriated:"
  for at, Item { year, sum } in items {
    var item = @wording.replace("#", "{sum},000").replace("@", "{year}")
    if year != first { item = item.replace("[", "") }
    if year != last { item = item.replace("]", "") }
    text += "\n{@label.replace("#", "{at + 1}")}{item}{if at + 1 < items.size { @mark } else { "." }}"
  }

  text
}

// There are so few sums that one is often another year's old one.
fn drawn_items(count: Int, edit rng: random.Rng) -> List<Item> {
  List.filled_by(count, at => Item { year: 2027 + at, sum: 10 * (1 + rng.below(4)) })
}

test "a passage stays with its year, whatever becomes of the sums and their order" (seed: u32) {
  var rng = random.new(seed)
  (style, count) = (Style.drawn(edit rng), 2 + rng.below([4, 20][rng.below(2)]))
  year = 2027 + rng.below(count)
  var items = drawn_items(count, edit rng)

  // With no labels, the last item would gain whatever came to follow it.
  if rng.chance(0.3) and style.label != "" { rng.shuffle(edit items) }
  cut = items.map(it => Item { ..it, sum: if it.year == year { 1 } else { it.sum } })
  [first, second, third] =
    [drawn_items(count, edit rng), items, cut].map(it => style.printed(it, year, year)) else return
  expect History(first, ["A {second}", "A {third}"]).reports()[1].ends_with(">1,000")
}

test "so does a passage of several years" (seed: u32) {
  var rng = random.new(seed), style = Style.drawn(edit rng)
  style.wording = "[{style.wording.replace("[", "").replace("]", "")}]"
  year = 2027 + rng.below(5)
  last = year + 1 + rng.below(2)
  [was, now] = [0, 1].map(_ => style.printed(drawn_items(7, edit rng), year, last)) else return
  expect not History(was, ["A {now}"]).reports()[0].contains("20{each(2, 3)}")
}

const by_year = Style { wording: wordings[0], label: "(#) ", mark: ";" }

fn rising(year: Int, sum: Int, count: Int) -> List<Item> {
  List.filled_by(count, at => Item { year: year + at, sum: sum + 10 * at })
}

fn unmarked(items: [Item]) -> Text { by_year.printed(items, 0, 0) }

const for_2028 = by_year.printed(rising(2027, 10, 5), 2028, 2028)

test "it does even if the years were what moved" {
  expect History(for_2028, ["A {by_year.printed(rising(2028, 10, 5), 2028, 2028)}"]).reports()
    == ["altered 20,000>10,000"]
}

test "another year's item doesn't stand in for one that's cut, though it has the old sum" {
  expect History(for_2028, ["A {unmarked(rising(2027, 20, 5).filter(it => it.year != 2028))}"])
      .summary()
    == "dropped"
}

test "each of several places stays with its year" {
  told = History(for_2028, [
    "B {unmarked(rising(2027, 10, 3))}",
    "B {unmarked(rising(2027, 20, 3))}",
  ]).places()
  expect told[1]
    == List
      .filled_by(3, at => "{at + 2} altered ${20 + 10 * at},000 for fiscal year {2027 + at}")
      .join(", ")
}

test "of more than five copies, the one with its year is a place" {
  items = List.filled_by(9, at => Item { year: 2020 + at, sum: if at == 8 { 90 } else { 20 } })
  expect History(for_2028, ["B {unmarked(items)}"])
    .places()[0]
    .ends_with("$90,000 for fiscal year 2028")
}

test "a provision that differs in more than that doesn't take the passage by having its year" {
  text = each(
    "(a) Trucks. [The fee is $500 for year #1.] (b) Vans. The fee is $300 for year #2.",
    "Fees: (a) [$500 for fiscal year #1] for trucks; (b) $300 for fiscal year #2 for vans.",
  )

  [was, now] =
    [2028, 2029].map(it => text.replace("#1", "{it}").replace("#2", "{it - 1}")) else return
  expect trial(was, ["A {now}"]) == ["altered 2028>2029"]
}

test "another list's item doesn't take the passage by having its year and its old sum" {
  [was, now] = [(10, 5), (30, 10)].map(((own, other)) => {
    roads = by_year.printed(rising(2027, own, 3), 2028, 2028)
    "ROADS. {roads}\nSEC. 2. SCHOOLS. {unmarked(rising(2027, other, 3))}"
  }) else return

  expect History(was, ["A {now}"]).reports() == ["altered 20,000>40,000"]
}

test "whole sections may be the items" {
  text = "SEC. 1. The fee for 2027 is $10. Pay it. SEC. 2. [The fee for 2028 is $20.] Pay it."
  later = "SEC. 1. [The fee for 2028 is $10.] Pay it. SEC. 2. The fee for 2029 is $20. Pay it."
  expect History(text, ["A {later}"]).reports() == ["altered 20>10"]
}

// A list of these thousands of dollars from 2027 on, where 2028's is marked.
fn appropriations(sums: [Int]) -> Text {
  var text = "There is appropriated:"
  for at, thousands in sums {
    item = "${thousands},000 for fiscal year {2027 + at}"
    joint = if at == 0 { "" } else if at + 1 < sums.size { ";" } else { "; and" }
    text += "{joint} ({at + 1}) {if at == 1 { "[{item}]" } else { item }}"
  }

  text + "."
}

test "a passage stays with its year when every sum in its list changes" {
  first = appropriations([10, 20, 30, 40, 50])
  (doubled, cut) = (appropriations([20, 40, 60, 80, 100]), appropriations([20, 1, 60, 80, 100]))
  expect trial(first, ["A {doubled}", "A {cut}"])
    == ["altered 20,000>40,000", "altered 40,000>1,000"]
  expect trial(first, ["A {appropriations([20, 30, 40, 50, 60])}"]) == ["altered 20,000>30,000"]
}
