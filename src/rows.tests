import random
import ./drafts { pick }
import ./histories { History, trial }

const fees = "[The permit fees are as follows:\n2027 ..... $100\n2028 ..... $500\n2030 ..... $900]"

test "a row that's inserted before the last is added, and the last is still followed" {
  first = fees.replace("]", each("]", ".]", "]."))
  longer = first.replace("2030", "2029 ..... $700\n2030")
  expect trial(first, ["B {longer}", "A {longer}", "A {longer.replace("900", "9,000")}"])
    == ["copied >2029 ..... $700", "altered >2029 ..... $700", "altered 900>9,000"]
}

test "so it is if the table goes on" {
  first = "{fees}\n2031 ..... $950"
  expect trial(first, ["A {first.replace("2030", "2029 ..... $700\n2030")}"])
    == ["altered >2029 ..... $700"]
}

test "a last row that's replaced is changed" {
  expect trial(fees, ["A {fees.replace("2030 ..... $900", "2029 ..... $700")}"])
    == ["altered 2030>2029|900>700"]
}

test "a year that's inserted in a series doesn't push out the last" {
  first = "Each hauler shall pay [$500 for each of fiscal years 2027 and 2029]{each(".", " to the clerk.")}"
  longer = first.replace("2027", "2027, 2028")
  expect trial(first, ["A {longer}", "A {longer.replace("2029", "2035")}"])
    == ["altered >, 2028", "altered 2029>2035"]
}

test "nor does a labelled item, though the last gets a new sum" {
  start = "There is appropriated the following: (1) $100 for fiscal year 2027."
  longer = "[{start} (2) $500 for fiscal year 2028. (3) $920 for fiscal year 2029.]"
  expect trial("[{start} (2) $900 for fiscal year 2029.]", [
    "A {longer}",
    "A {longer.replace("920", "50")}",
  ]) == ["altered >$500 for fiscal year 2028.|900>920", "altered 920>50"]
}

// How a row is written, where # is its sum, and @ or % is the year or the name that it goes by.
const layouts = [
  "@ ..... $#",
  "@ ..... (#)",
  "@ ..... $# per truck",
  "Fiscal year @ $#",
  "% County ..... $#",
  "$# for fiscal year @,",
  "(*) $# for fiscal year @;",
  "(*) $# for fiscal year @.",
  "(*) For fiscal year @, $#.",
  "(*) $# for %.",
]

const names =
  "Adams Brown Clark Dodge Essex Floyd Grant Hardy Irwin Jones Kern Lewis".words().list()

data Row { rank: Size, sum: Int }

// The rows of the ranks from `first` to `last` are marked.
fn printed(layout: Str, rows: [Row], first: Int, last: Int) -> Text {
  var text = "SEC. 1. {if first < 0 { "[" } else { "" }}The permit fees are as follows:"
  for at, Row { rank, sum } in rows {
    text += if layout.has('*') { "\n({at + 1}) " } else { "\n" }
    if rank == first { text += "[" }
    text += layout.trim_prefix("(*) ")
      .replace("#", "{sum}")
      .replace("@", "{2027 + rank}")
      .replace("%", names[rank])
    if rank == last { text += "]" }
  }

  "{text}\nSEC. 2. Dogs must sit."
}

test "a passage keeps its first and last rows when others are inserted and sums change" (
  seed: u32,
) {
  var rng = random.new(seed)
  layout = pick(edit rng, layouts)
  all = List.filled_by(names.size, rank => Row { rank, sum: 100 * (1 + rng.below(6)) })
  first = [-1, 0, 3][rng.below(3)]
  last = max(first, 0) + 3 * (1 + rng.below(2))
  var rows = all.filter(it => it.rank % 3 == 0 or (first < it.rank < last and rng.chance(0.5)))
  for edit row in rows {
    if rng.chance(0.3) { row.sum = 100 * (1 + rng.below(6)) }
  }

  cut = rows.map(it => Row {
    ..it,
    sum: if it.rank == max(first, 0) or it.rank == last { 77 } else { it.sum },
  })

  [earlier, later, latest] = [all.filter(it => it.rank % 3 == 0), rows, cut].map(
    it => printed(layout, it, first, last)
  ) else return
  expect History(earlier, ["A {later}", "A {latest}"]).reports()[1].count(">77") == 2
}

test "a copy's rows are one place, though others are inserted between them" {
  layout = each(layouts)
  rows = List.filled_by(4, rank => Row { rank, sum: 100 * (rank + 1) })
  expect History(printed(layout, [rows[0], rows[3]], 0, 3), ["B {printed(layout, rows, 0, 3)}"])
    .reports()[0]
    .starts_with("copied >")
}

test "the next row doesn't take the place of a last row that's cut" {
  (first, cut, next) = (
    "Lodi County ..... $200\nKern County ..... $250",
    "Albany County ..... $300",
    "Boston County ..... $900",
  )
  expect trial("Sums:\n[{first}\n{cut}]\n{next}", ["A Sums:\n[{first}]\n{next}"])
    == ["altered {cut}>"]
}

test "nor does the row above take the place of a first row that's cut" {
  above = "SEC. 1. The following sums are appropriated:\nCamden County ..... $100,000\n"
  (cut, rest) =
    ("Lodi County ..... $200,000", "Albany County ..... $300,000]\nBoston County ..... $900,000")
  second = "A {above}[{rest}"
  third = second.replace("100,000", "150,000")
  expect History("{above}[{cut}\n{rest}", [second, third, third.replace("300,000", "350,000")])
      .reports()
    == ["altered {cut}>", "kept", "altered 300,000>350,000"]
}

test "a lone row or figure isn't pushed out either" {
  (text, inserted) = each(
    ("[The fees are as follows:# 2030 ..... $900] Total ..... $1", " 2028 ..... $4 2029 ..... $5"),
    ("Pay [$500 for fiscal year# 2029] to us.", " 2027, 2028 or"),
    ("Pay [$500 for each of grades 3# and 6] to us.", ", 4"),
  )

  expect trial(text.replace("#", ""), ["A {text.replace("#", inserted)}"])
    == ["altered >{inserted.trim()}"]
}

test "a row that's moved and amended takes in none of those that it passed" {
  others = "Lodi County ..... $1 Yolo County ..... $2 Napa County ..... $3"
  expect trial("Sums: [Kern County ..... $5] {others} Total", [
    "A Sums: {others} [Kern River County ..... $5] Total",
  ]) == ["altered >River"]
}
