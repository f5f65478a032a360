import random
import ./histories { amending }
import ./numbering { reads_as }

test "a cross-reference stays" {
  text = each(
    "under subsection (b) The",
    "section 501(c)(3) of",
    "section 5 (a) of",
    "paragraphs (1), (2), and (3) of",
    "clauses (i) through (iv) of",
    "under subd. (b) or para. (2) hereof",
    "described in (b) of this subsection",
    "under (1) or (2) of this section",
    "Section 4 of the Act is repealed.",
    "as in Section 4. The",
    "Penal Code Section 4. The",
    "42 U.S.C. § 1983. The",
    "Part B Premiums are",
  )

  reads_as(text, text)
}

// A provision's address from one level down to another, such as "(b)(2)(A)".
fn drawn_address(edit rng: random.Rng, from: Int, to: Int, gap: Str) -> Text {
  var address = List<Text>()
  for level in ["abcd", "1234", "ABCD"][from..to + 1] {
    address.push("({Char(level[rng.below(4)])})")
  }

  address.join(gap)
}

test "a cross-reference stays whole, whatever it's made of" (seed: u32) {
  var rng = random.new(seed), depth = rng.below(3)
  parts = ["subsection ", "section 5", "§ 5 ", "s. 20.435 ", "sub. ", "pars. ", "9 U.S.C. 12a "]
  (gap, count) = (["", " "][rng.below(2)], rng.below(4))
  var cited = "{parts[rng.below(parts.size)]}{drawn_address(edit rng, 0, depth, gap)}"
  for at in 1..=count {
    joint = if at < count { ", " } else { [" or ", " and/or ", " through "][rng.below(3)] }
    from = rng.below(depth + 1)
    depth = from + rng.below(3 - from)
    cited += "{joint}{drawn_address(edit rng, from, depth, gap)}"
  }

  text = "Firms that {cited} {each("covers", "of this act covers")} must pay"
  reads_as("{["", "(a) ", "(1) ", "(b)(2) "][rng.below(4)]}{text}", text)
}

test "a changed cross-reference is shown, however it's cited" {
  cited = each(
    "subsection (a)(1) or (#)",
    "subsection (a) and/or (#)",
    "par. (#)",
    "s. 20.435 (1) (#)",
    "42 U.S.C. 1396a (#)",
  )

  expect amending("[A hauler that {cited} covers must pay.]", "b", "c") == ["b>c"]
  expect amending("[A hauler must pay under s. #.] The fee is due.", "381.004", "381.005")
    == ["381.004>381.005"]
}

test "a cross-reference in one item doesn't hide a \"not\" from the next" {
  list =
    "(b) A firm #: (1) Dig wells that subsection (a)(2) or (c) covers. (2) [Sell water to farms.]"
  expect amending(list, "may", "may not") == [">not"]
}
