import random
import server/scenarios
import ./histories { History }
import ./main { with_server }
import ./readers { told_of }
import ./samples { fee, sections, sentence }
import ./scenes { add_bill, follower_in, log_in }

// Follows the sentence that's named first in bill A. A version is its bill's letter and its
// sentences' names, and is told as in "2 kept G, 3 copied P".
fn told(first: Str, versions: [Str]) -> List<Text> {
  own = sentence(first.cut(' ').0)
  texts = versions.map(it => if it[0] == '-' { "{it}" } else { "{it[..2]}{sections(it[2..])}" })
  highlighted = "SEC. 1. [{own}]{sections(first).trim_prefix("SEC. 1. {own}")}"
  var all = History(highlighted, texts).places()
  for at, version in versions {
    if version.starts_with("-") { continue }
    for name in version[2..].words() { all[at] = all[at].replace(sentence(name), name) }
  }

  all
}

test "every match in a bill that never had a place is one, and is followed on its own" {
  expect told("P D", ["B G D P", "B G2000 D P", "B G2000 D", "A P D"]) == [
    "2 copied G, 3 copied P",
    "2 altered G2000, 3 kept P",
    "2 kept G2000, 3 dropped",
    "1 kept P",
  ]
}

test "of more than five matches, the closest to the highlight are chosen" {
  expect told("F D", ["B K", "C K L K10 F10 F20 F30 F40"])[1]
    == "3 copied K, 4 copied F10, 5 copied F20, 6 copied F30, 7 copied F40"
}

test "a match with a proviso, or under a negation, isn't exact" {
  other = each(fee.replace(".", "; but vans pay half."), "This is not so: (a) {fee}")
  text =
    List.filled_by(6, at => "SEC. {at + 1}. {other}").join(" ") + " SEC. 7. {fee.upper_ascii()}"
  expect History("[{fee}]", ["B {text}"]).places()[0].ends_with("6 copied {fee.upper_ascii()}")
}

test "a look-alike's wording doesn't join its match to the highlight's" {
  (tarp, fine) = (sentence("T"), sentence("P"))
  expect History("[{fine}]", ["B {sentence("G")}", "C {tarp} {fine}"]).places()[1]
    == "3 copied {tarp}, 4 copied {fine}"
}

test "two matches in one sentence are two places" {
  (first, second) = (fee.replace(".", ";"), sentence("K").lower_ascii())
  expect History("[{fee}]", ["B {first} {second}"]).places()
    == ["2 copied {first}, 3 copied {second}"]
}

test "a place whose text is cut never takes over another's, even if that moves to its spot" {
  expect told("F D", ["B D F10 C F20", "B D F20 C", "B D F20 C", "B D F20 C F15"])[1..]
    == ["2 dropped, 3 kept F20", "3 kept F20", "2 back altered F15, 3 kept F20"]
}

test "places that trade spots are kept" {
  expect told("F D", ["B F10 D F20 C", "B F20 D F10 C"])[1] == "2 kept F10, 3 kept F20"
}

test "of two dropped places, the closer is restored" {
  expect told("F D", ["B F10 D F20", "B F10 D", "B D", "B F20 D"])[3] == "3 back kept F20"
  expect told("P D", ["B G D P", "B G D", "B P D"])[2] == "2 dropped, 3 back kept P"
}

test "identical places go by their surroundings, and one that stands comes before a dropped one" {
  expect told("F D", ["B F D F C", "B D F C", "B F D", "B F D F"])[1..]
    == ["2 dropped, 3 kept F", "3 kept F", "2 back kept F, 3 kept F"]
}

test "amounts that change under their own captions aren't kept" {
  (low, high) = (sentence("F10"), sentence("F20"))
  text = each("(a) Trucks. #1 (b) Vans. #2", "SEC. 1. TRUCKS. (a) #1 SEC. 2. VANS. (a) #2")
  [first, second] = [(low, high), (high, low)].map(
    it => "B " + text.replace("#1", it.0).replace("#2", it.1)
  ) else return
  expect History("[{fee}]", [first, second]).places()[1] == "2 altered {high}, 3 altered {low}"
}

test "a place that runs on into another stops short of it" {
  (first, second) = (fee.replace(".", "; but vans pay half;"), sentence("K").lower_ascii())
  joined = "B {first} {second}"
  expect History("[{fee}]", ["B {fee} {sentence("K")}", joined, joined]).places()[1..]
    == ["2 altered {first}, 3 kept {second}", "2 kept {first}, 3 kept {second}"]
}

test "an amended look-alike doesn't make up its lost words from the highlight's wording" {
  expect told("P D", ["B G D", "B T {each("D P", "P D")}"])[1] == "2 altered T, 3 copied P"
}

test "a match that's brought in is a place, beside one that the bill already had" {
  expect told("F K D", ["A F D K L"]) == ["1 kept F, 2 copied L"]
  expect told("F D K10 K20", ["A F D K30 K10 K20"]) == ["1 kept F, 2 copied K30"]
  expect told("F K D", ["A F D", "A F K D"]) == ["1 kept F", "1 kept F, 2 copied K"]
}

test "of two twins, the new place is the one that's new there" {
  (first, later) = ("[{fee}] Vans. {sentence("K")}", "Buses. {sentence("K").upper_ascii()}")
  text = each("{fee} {later} Vans. {sentence("K")}", "{fee} Vans. {sentence("K")} {later}")
  expect History(first, ["A {text}"]).places()
    == ["1 kept {fee}, 2 copied {sentence("K").upper_ascii()}"]
}

test "text that's amended into a match is a place" {
  expect told("P D T", ["A P D T2000", "A P D G"]) == ["1 kept P", "1 kept P, 2 copied G"]
}

test "a match that's amended out of being one doesn't account for another that's brought in" {
  (fine, other) = (sentence("P"), sentence("P").replace("fireworks", "sparklers"))
  expect History("[{fine}] Gravel. {sentence("G")}", [
    "A {fine} Gravel. {sentence("T")} Toys. {other}",
  ]).places() == ["1 kept {fine}, 2 copied {other}"]
}

test "a twin that isn't followed becomes a place only by coming to have the highlight's amount" {
  expect told("F D F900", ["A F D F700", "A F D F"]) == ["1 kept F", "1 kept F, 2 copied F"]
}

test "a twin that's amended doesn't hide the highlight's wording under another caption" {
  expect History("[{fee}] Vans. {fee}", ["A {fee} Vans. {sentence("F900")} Buses. {fee}"]).places()
    == ["1 kept {fee}, 2 copied {fee}"]
}

test "a wording that's learned in one bill makes no place of what another already had" {
  expect told("P D T", ["B G", "A P D T"]) == ["2 copied G", "1 kept P"]
}

test "a match that restores a dropped place isn't new, and the others are" {
  expect told("F D", ["A D", "A K D F"]) == ["1 dropped", "1 back kept F, 2 copied K"]
}

test "many look-alikes may all be reordered and reworded at once" {
  subjects = List.filled_by(60, n => "firm{Char(u8('a') + u8(n % 26))}{Char(u8('a') + u8(n / 26))}")
  all = subjects.map(it => fee.replace("hauler", it))
  later = each(all.reversed().join(" "), all.join(" ").replace("shall", "must"))
  expect History("[{fee}] {all.join(" ")}", ["A {fee} {later} {sentence("L")}"]).places()
    == ["1 kept {fee}, 2 copied {sentence("L")}"]
}

test "a rejected place's text neither stands in for a place nor restores one" {
  expect told("F D", ["B F D F900", "- 3", "B F900 D", "B F700 D"])[2..] == ["2 dropped", ""]
  expect told("P D", ["B P G", "B P", "B D", "B G", "- 3", "B G2000"])[3..]
    == ["3 back kept G", "", ""]
}

test "it's still known once the highlight's wording has taken its spot" {
  expect told("F D", ["B F900 D", "- 2", "B F D F900", "B F900 D"])[2..]
    == ["3 copied F", "3 dropped"]
}

test "it counts as a match that the bill had, though it's too far from the highlight to be one" {
  nearer = sentence("H").replace("ambulances", "vans")
  expect History("[{sentence("H")}]", ["A {sentence("S")}", "- 1", "A {nearer}"]).places()[2] == ""
}

test "it's reported anew if it's cut and returns, or is amended into the highlight's very wording" {
  expect told("P D", ["B G", "- 2", "B D", "B G"])[2..] == ["", "3 copied G"]
  expect told("P D", ["B G", "B D", "- 2", "B G"])[3] == "3 copied G"
  other = each(sentence("F900"), fee.replace("shall", "shall not"))
  expect History("[{fee}]", ["B {other}", "- 2", "B {fee}"]).places()[2] == "3 copied {fee}"
}

test "places that a rejected wording found stay" {
  expect told("P D", ["B G", "C T", "- 2", "C T2000"])[3] == "3 altered T2000"
}

test "the highlight may be rejected, and its text amended, in silence" {
  expect told("F D", ["- 1", "A D F", "A F700 D", "B F"]) == ["", "", "", "2 copied F"]
}

test "renumbering doesn't make a place of scraps that the bill already had" {
  own = sentence("H")
  scraps = "(1) {sentence("S")} (2) Dogs must sit. (3) Lend to rural hospitals for the purchase of ambulances."
  joined = scraps.replace(". (", "; (")
  expect History("[{own}] {scraps}", ["A {own} {joined}", "B {joined}"]).places()
    == ["1 kept {own}", "2 copied {joined[4..]}"]
}

test "dozens of places that differ only in their amounts are kept through any reordering" {
  var rng = random.new(each(0..5)), names = List<Text>(), versions = List<Text>()
  for n in 1..=30 {
    names += ["F{n}", if n % 2 == 0 { "D" } else { "C" }]
    if n % 5 == 0 { versions.push("B {names.join(" ")}") }
  }

  rng.shuffle(edit names)
  versions.push("B {names.join(" ")}")
  expect told("F D", versions)[6] == List.filled_by(30, n => "{n + 2} kept F{n + 1}").join(", ")
}

test "a place that had part of the highlight takes all of it, once its sentence has that" {
  part = fee.trim_suffix(" to the department.")
  first = "B Vans aside, {part.lower_ascii()}"
  expect History("[{fee}]", [first, "B {fee}"]).places()[1] == "2 altered {fee}"
}

test "two neighbors that have the highlight's words between them are two places" {
  (first, second) = (sentence("L4"), sentence("K2"))
  expect History("[{fee}]", ["B (1) {first} (2) {second}"]).places()
    == ["2 copied {first}, 3 copied {second}"]
}

test "a rejected twin may move and change as the highlight's wording is brought in" {
  expect told("F D", ["B F900 D C", "- 2", "B D F C F700"])[2] == "3 copied F"
}

test "a twin that was one too many doesn't stand in for a place that's cut" {
  all = "B F10 F20 F30 F40 F50 F60 F"
  cut = all.replace("F40 ", "")
  kept = "2 kept F10, 3 kept F20, 4 kept F30"
  expect told("F D", [all, cut, cut.replace("F50", "F55"), all])[1..]
    == ["{kept}, 5 dropped, 6 kept F", "{kept}, 6 kept F", "{kept}, 5 back kept F40, 6 kept F"]
}

test "the highlight's wording is a new place where a rejected one stood, or moves there" {
  expect told("H D", ["A S D", "- 1", "A H D"])[2] == "2 copied H"
  expect told("P D", ["B G D P", "- 2", "B P D", "B P5000 D"])[2..]
    == ["3 kept P", "3 altered P5000"]
}

test "each place in a bill is kept, altered, dropped and restored on its own" with scenarios {
  with_server(() => {
    (ann, senate) = (follower_in("P D"), add_bill(log_in("boss"), "SB 2"))
    for (names, expected) in [
      ("G D", "2 copied person>driver|sells fireworks>hauls gravel G"),
      ("G D P", "2 kept G, 3 copied P"),
      ("G D P5000", "2 kept G, 3 altered 1,000>5,000 P5000"),
      ("P5000 D G", "2 kept G, 3 kept P5000"),
      ("P5000 D", "2 dropped, 3 kept P5000"),
      ("P5000 D", "3 kept P5000"),
      ("P5000 D G", "2 back kept G, 3 kept P5000"),
    ] {
      expect told_of(ann, senate, names) == expected
    }
  })
}

test "the member's own bill gains places, but not for a look-alike that it had" with scenarios {
  with_server(() => {
    ann = follower_in("F K D")
    house = ann.get("/versions/1").text_at("bill")
    expect told_of(ann, house, "F D K700") == "1 kept F"
    expect told_of(ann, house, "F D K700 F900") == "1 kept F, 2 copied 500>900 F900"
    expect told_of(ann, house, "F D F700 F900") == "1 kept F, 2 kept F900, 3 copied 500>700 F700"
  })
}

test "one version gives a passage at most five new places" with scenarios {
  with_server(() => {
    (ann, senate) = (follower_in("F D"), add_bill(log_in("boss"), "SB 2"))
    names = "F10 F20 F30 F40 F50 F60 F"
    expect told_of(ann, senate, names)
      == "2 copied 500>10 F10, 3 copied 500>20 F20, 4 copied 500>30 F30, 5 copied 500>40 F40, 6 copied F"
    expect told_of(ann, senate, names) == "2 kept F10, 3 kept F20, 4 kept F30, 5 kept F40, 6 kept F"
  })
}
