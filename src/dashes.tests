import random
import ./numbering { reads_as, rewrapped }

test "a dash before a word is a label wherever a bullet would begin an item" (seed: u32) {
  var rng = random.new(seed)
  openings = ["", "Firms must:", "Firms must—", "Firms must -", "Do the following.", "SEC. 2. (a)"]
  mark = [".", ";", ","][rng.below(3)]
  var text: Text = if mark == ";" and rng.chance(0.3) {
    "Firms must"
  } else {
    openings[rng.below(6)]
  }

  count = 2 + rng.below(4)
  for at in 0..count {
    verb = if mark == "." { ["Pay", "“Pay”"][rng.below(2)] } else { "pay" }
    ending = ["a fee", "$500", "in the U.S.", "Acme Inc.", "as in paragraph (7)"][rng.below(5)]
    joint = if at + 2 == count and mark != "." { "{mark} or" } else { mark }
    text += " • {verb} {ending}{joint}".replace("..", ".")
  }

  dashed = text.replace("•", each("-", "–"))
  reads_as(rewrapped(dashed, edit rng), text.replace("•", "").replace("SEC. 2. (a)", ""))
}

test "a minus sign or a dash inside a clause stays, in a list or out of one" (seed: u32) {
  var rng = random.new(seed)
  text = each(
    "Pay this: -$500 a year.",
    "Pay this: - $500 a year.",
    "Pay it. - 5 percent is due.",
    "Pay a fee - if any - to Minneapolis - St. Paul.",
    "Pay from 9 a.m. - noon.",
    "Pay Acme Inc. - a hauler - for cans, etc. - if asked.",
    "Pay for U.S.- Canada trade.",
    "Pay for low- and middle- income homes.",
    "Pay it. Fees, - if any - are due.",
  )

  reads_as(rewrapped(text, edit rng), text)
  reads_as(rewrapped("Do so: - Dig. - {text} - Sell.", edit rng), "Do so: Dig. {text} Sell.")
}
