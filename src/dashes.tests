import random
import server/scenarios
import ./main { with_server }
import ./numbering { reads_as, rewrapped }
import ./readers { reports }
import ./scenes { follower_of }

test "a dash before a word is a label wherever a bullet would begin an item" (seed: u32) {
  var rng = random.new(seed)
  openings = ["", "Firms must:", "Firms must—", "Firms must -", "Do the following.", "SEC. 2. (a)"]
  mark = [".", ";", ","][rng.below(3)]
  var text: Text = if mark == ";" and rng.chance(0.3) {
    "Firms must"
  } else {
    openings[rng.below(6)]
  }

  count = 2 + rng.below(4)
  for at in 0..count {
    verb = if mark == "." { ["Pay", "“Pay”"][rng.below(2)] } else { "pay" }
    ending = ["a fee", "$500", "in the U.S.", "Acme Inc.", "as in paragraph (7)"][rng.below(5)]
    joint = if at + 2 == count and mark != "." { "{mark} or" } else { mark }
    text += " • {verb} {ending}{joint}".replace("..", ".")
  }

  dashed = text.replace("•", each("-", "–"))
  reads_as(rewrapped(dashed, edit rng), text.replace("•", "").replace("SEC. 2. (a)", ""))
}

test "a minus sign or a dash inside a clause stays, in a list or out of one" (seed: u32) {
  var rng = random.new(seed)
  text = each(
    "Pay this: -$500 a year.",
    "Pay this: - $500 a year.",
    "Pay it. - 5 percent is due.",
    "Pay a fee - if any - to Minneapolis - St. Paul.",
    "Pay from 9 a.m. - noon.",
    "Pay Acme Inc. - a hauler - for cans, etc. - if asked.",
    "Pay for U.S.- Canada trade.",
    "Pay for low- and middle- income homes.",
    "Pay it. Fees, - if any - are due.",
  )

  reads_as(rewrapped(text, edit rng), text)
  reads_as(rewrapped("Do so: - Dig. - {text} - Sell.", edit rng), "Do so: Dig. {text} Sell.")
}

const collect = "Collect yard waste on a public holiday."
const store = "Store loaded trucks overnight on a public street."

test "a negation before a list of dashes alters its later items" with scenarios {
  with_server(() => {
    dash = each("-", "–")
    list = "A hauler may do the following:\n{dash} {collect}\n{dash} {store}"
    expect reports(follower_of(store, [list, list.replace("may", "may not")])) == ["altered >not"]
  })
}

test "numbering a list of dashes, or joining its lines, is no change" with scenarios {
  with_server(() => {
    dash = each("-", "–")
    list = "A hauler may do the following:\n{dash} {collect}\n{dash} {store}"
    numbered = "A hauler may do the following:\n(1) {collect}\n(2) {store}"
    ann = follower_of(list, [list, list.replace("\n", " "), numbered])
    expect reports(ann) == ["kept", "kept"]
  })
}

test "a minus sign isn't a label" with scenarios {
  with_server(() => {
    text = "The adjustment for each hauler is: -$500 per year."
    expect reports(follower_of(text, [text, text.replace("-", "")])) == ["altered ->"]
  })
}
