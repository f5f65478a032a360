import random
import server/scenarios
import ./main { with_server }
import ./numbering { reads_as, rewrapped }
import ./readers { reports }
import ./samples { fee, record }
import ./scenes { follower_of }

const romans = "I II III IV V VI VII VIII IX X XI XII XIII XIV".words().list()

// None of these is a label, whichever labels are around it.
const with_initials = [
  "Pay a fee.",
  "Pay in the U.S.",
  "Show an I.D. card, or a C.I.A. badge.",
  "Show a passport, I.D. card or V.A. card.",
  "Pay as in Part I.B. The fee is in Table II.A. The clerk must meet Standard I.A. Fees double.",
  "Pay as in I.A., I.B., and I.C. The fee is due.",
  "Pay. N.Y. firms pay. B.A. holders pay. B.B. guns are taxed. I.V. bags are free.",
]

test "a numeral and a letter are a label at an item's start, in sequence with another" (seed: u32) {
  var rng = random.new(seed), numeral = rng.below(2) * rng.below(9), letter = rng.below(4)
  openings = ["", "Do so: ", "Fees are due. ", if letter == 0 { "Permit fees " } else { "" }]
  var plain: Text = openings[rng.below(4)]
  var numbered = copy plain
  for _ in 0..2 + rng.below(4) {
    item =
      "{"Dig wells. ".repeat(rng.below(2) * 200)}{with_initials[rng.below(with_initials.size)]} "
    numbered += "{romans[numeral]}.{Char(u8('A') + u8(letter))}. {item}"
    plain += item
    (numeral, letter) = if rng.chance(0.3) { (numeral + 1, 0) } else { (numeral, letter + 1) }
  }

  reads_as(rewrapped(numbered, edit rng), plain)
}

test "so they are in a list that's one sentence" {
  mark = each(";", ",")
  reads_as(
    "Firms must: I.A. pay{mark} I.B. dig{mark} or I.C. sell.",
    "Firms must: pay{mark} dig{mark} or sell.",
  )
}

test "a numeral and a letter that are in no sequence stay" {
  text = each("I.A. The fee", "I.A. The fee. I.D. cards are free.", "I.V. bags. V.A. clinics pay.")
  reads_as(text, text)
}

test "renumbering \"I.A.\" as \"I.B.\" is no change" with scenarios {
  with_server(() => {
    (first, later) = ("I.A. {record}\nI.B. {fee}", "I.B. {record}\nI.C. {fee}")
    expect reports(follower_of("{record}\nI.B. {fee}", [first, later])) == ["kept"]
  })
}

test "other initials are wording" with scenarios {
  with_server(() => {
    (text, was, now) = each(
      ("A teacher must hold a B.#. degree from a college in the state.", "A", "S"),
      ("{fee} N.#. residents shall pay half of that fee.", "Y", "J"),
    )

    (first, later) = (text.replace("#", was), text.replace("#", now))
    expect reports(follower_of(first, [first, later])) == ["altered {was}>{now}"]
  })
}
