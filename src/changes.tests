import random
import ./excerpts { excerpt }
import ./histories { amending }
import ./marked { marked, show_change, stretch }
import ./vocabulary

// Returns "kept", or each change as "removed>added".
fn outcome(earlier_source: Str, later_source: Str) -> Text {
  (earlier, later) = (marked(earlier_source), marked(later_source))
  comparison = compare(excerpt(earlier.words, earlier.at), excerpt(later.words, later.at))
  :altered(changes) = comparison else return "kept"
  changes
    .map(it => show_change(stretch(earlier.text, it.removed), stretch(later.text, it.added)))
    .join("|")
}

test "a renumbered and rewrapped passage is kept" {
  expect outcome("[(a) A fee is appropriated.]", "Sec. 9. [“(2) A fee\nis appro-\npriated;]")
    == "kept"
}

test "the changed words are quoted as they were posted" {
  expect outcome("[A fee of $500 is due.]", "[A Late\nPayment fee of $750 is not due.]")
    == ">Late\nPayment|500>750|>not"
  expect outcome("[A large fee is due.]", "[A fee is due.]") == "large>"
}

test "an insertion is one change, even if it has the passage's own words" {
  inserted = "A dealer must pay the fee to the clerk. ".repeat(each(1, 110))
  expect outcome("[Fees. A broker must pay $5.]", "[Fees. {inserted}A broker must pay $6.]")
    == ">{inserted.trim()}|5>6"
}

test "any change to an amount counts" {
  (earlier, later) = each(
    ("$1,000", "$1.000"),
    ("$5", "$.5"),
    ("5", "-5"),
    ("5%", "$5"),
    ("thirty (30) days", "thirty (60) days"),
    ("twenty-five days", "twenty-six days"),
    ("5'", `5"`),
  )

  expect outcome("[It is {earlier} now]", "[It is {later} now]") != "kept"
}

test "an amount that runs past the passage's edge counts" {
  expect outcome("It is [capped at $5] now.", "It is [capped at $5] million now.") == ">million"
  expect outcome("Pay [within 30] days.", "Pay [within 30] months.") == "days>months"
  expect outcome("Pay [fifty dollars].", "Pay two hundred [fifty dollars].") == ">two hundred"
  expect outcome("[Permits allowed:] 1. Fees are due.", "[Permits allowed:] 2. Fees are due.")
    == ">2"
  expect outcome("In 2027, [pay a fee] of $5.", "In 2028, [pay a fee] of $6.") == "kept"
}

test "a negation that governs the passage from outside counts" {
  expect outcome("A firm may [sell water].", "A firm may not, in May, [sell water].") == ">not"
  expect outcome("[A fee is due].", "[A fee is due], unless waived or not owed.") == ">unless|>not"
  expect outcome("A firm may— (1) dig; or (2) [sell].", "No firm may— (1) dig; or (2) [sell].")
    == ">No"
  expect outcome("Do not, under 5 U.S.C. 9, [sell].", "Do, under 5 U.S.C. 9, [sell].") == "not>"
}

test "a negation in another sentence or another item doesn't" {
  expect outcome("Dig. [Sell water]. Pay.", "Do not dig. [Sell water]. Never pay.") == "kept"
  expect outcome("Do: (1) dig; (2) [sell]; (3) pay.", "Do: (1) not dig; (2) [sell]; (3) not pay.")
    == "kept"
}

// The outcome when a "not" is put in place of the *.
fn negated(source: Str) -> Text { outcome(source.replace("*", ""), source.replace("*", "not")) }

test negated {
  "Firms may * do these: 1. Dig. 2. [Sell water]."                         => ">not"
  "Firms may *: • Dig. • [Sell water]."                                    => ">not"
  "Firms may * - dig; - fill; or - [sell water]."                          => ">not"
  "Firms may: • Dig, but *: - Wells. - Pits. • [Sell water]."              => "kept"
  "Firms may *: I.A. Dig. I.B. Fill. II.A. [Sell water]."                  => ">not"
  "I.B. Firms may *: (1) Dig. (2) Fill. II.A. [Sell water]."               => "kept"
  "Firms may * (a) Dig. (b) [Sell water]."                                 => ">not"
  "Firms may * do the following. (a) Dig. (b) [Sell water]."               => ">not"
  "Firms may *, if Acme Inc. objects: (a) Dig. (b) [Sell water]."          => ">not"
  "Firms may *: (a) Dig. (c) Water. [Sell it]."                            => ">not"
  "(a) Firms may *: (1) Dig as in (b) of this law. (2) [Sell water]."      => ">not"
  "Firms may *: (a) Dig. (b) Fill; or (c) Water. [Sell it]."               => ">not"
  "(a) Firms may *: (b) [Sell water]."                                     => ">not"
  "Firms may *, in St. Louis: (a) Dig. (b) [Sell water]."                  => ">not"
  "(h) Firms may *: (1) Wells. (i) Dig. (ii) Fill. (2) [Sell water]."      => ">not"
  "Firms may *: (1) Dig: (1) Wells. (2) Pits. (2) [Sell water]."           => ">not"
  "Firms may: (1) Dig, but *: (1) Wells. (2) Pits. (2) [Sell water]."      => "kept"
  "(h) Firms may *: (1) Dig. (2) Fill. (i) [Sell water]."                  => "kept"
  "Firms may: (1) dig, but *: (A) wells; or (B) pits; (2) [sell water]."   => "kept"
  "(h) Dig. (i) Firms may *: (i) Fill. (j) [Sell water]."                  => "kept"
  "Do so: (i) Firms may *: (h) Dig. (i) Fill. (ii) [Sell water]."          => "kept"
  "(z) Firms may *: (1) Dig. (2) Fill. (aa) [Sell water]."                 => "kept"
  "Firms may *: (a) Dig. (b) Fill. SEC. 2. [Sell water]."                  => "kept"
  "Firms may *: (a) dig; or (b) fill. Farms may [sell water]."             => "kept"
  "Firms may *: (a) Dig. (b) Fill. Farms may: (a) Plow. (b) [Sell water]." => "kept"
  "Fees are * due. Firms may: (a) Dig. (b) [Sell water]."                  => "kept"
  "SEC. 1. Fees are * due. (a) Dig. (b) [Sell water]."                     => "kept"
}

test "an abbreviation doesn't hide a negation" {
  expect negated("Firms may *, for the U.S. Army, [sell water].") == ">not"
}

test "an abbreviation at the passage's edge doesn't end a sentence that plainly goes on" {
  name = each("5 p.m", "the U.S", "Acme Inc")
  expect negated("Firms may * after {name}. [sell water].") == ">not"
  expect negated("[Firms may sell to {name}.] if * wet.") == ">not"
  expect negated("[Firms may sell to {name}]., if * wet.") == ">not"
}

test "a label after a citation ends its provision" {
  (citation, label) = (each("5 et seq.", "section 5, C.R.S."), each("(b)", "SEC. 2."))
  expect negated("SEC. 1. (a) Dogs may * dig under {citation} {label} [Firms may sell.]") == "kept"
  expect negated("SEC. 1. (a) [Firms may sell under {citation}] {label} Dogs may * dig.") == "kept"
}

test "the colon of a time or a ratio doesn't end a clause" {
  aside = each("after 5:00", "at 3:1", "in 2027—2028")
  expect negated("Firms may *, {aside}: (a) Dig. (b) [Sell water].") == ">not"
  expect negated("Firms may [sell water] {aside} if * wet.") == ">not"
  expect negated("Firms may: (a) * dig {aside}; or (b) [sell water].") == "kept"
}

test "a negation counts across any name or citation, but not across a sentence's end" (seed: u32) {
  var rng = random.new(seed)
  short = vocabulary.abbreviations.keys()
    + vocabulary.name_abbreviations.keys()
    + vocabulary.citing_words.keys()
  stem = short[rng.below(short.size)]
  name = if stem == "no" or rng.chance(0.3) {
    ["U.S.", "N.Y.", "Ph.D.", "Jo B.", "U.S.C."][rng.below(5)]
  } else {
    "{stem[..1].upper_ascii()}{stem[1..]}."
  }

  aside = "as in {name} {["Code", "70.05", "law"][rng.below(3)]}"
  expect negated("Firms may *, {aside}, [sell water].") == ">not"
  expect negated("Firms may [sell water], {aside}, if * wet.") == ">not"
  expect negated("Firms may *, {aside}: [sell water]; or dig.") == ">not"
  expect negated("Firms may *, {aside}: (a) Dig. (b) [Sell water].") == ">not"
  expect negated("Firms may *: (a) dig; or (b) fill, {aside}, and [sell water].") == ">not"
  expect negated("Dogs may * dig {aside} now. Firms may [sell water]. Dogs may * dig.") == "kept"
}

test "a whole sentence is its own, even if it or the one before ends in an abbreviation" {
  name = each("Acme Inc.", "the U.S.", "Wash.")
  expect negated("Dogs may * go to {name} [Firms may sell to {name}] Dogs may * dig.") == "kept"
  expect negated("[Firms may sell to {name[..name.size - 1]}]. Dogs may * dig.") == "kept"
}

test "a negation that's added counts even if another is taken out" {
  items = "(a) Dig. (b) [Sell water]."
  expect outcome(
    "A firm that is not licensed may: {items}",
    "A firm that is licensed may not: {items}",
  ) == "not>|>not"
  expect outcome(
    "Do not— (1) Do not: (A) Do not— {items}",
    "Do not: (1) Do not— (A) Do not: {items}",
  ) == "kept"
  expect outcome("A firm may not: {items}", "A farm shall not ever: {items}") == "kept"
}

test "a negation has moved if the words around it have, whichever way the edits run" {
  (one, other) = each(
    ("Firms that are not licensed shall:", "Licensed firms must not:"),
    ("A firm that is not exempt may", "A firm that is exempt shall not"),
    ("A firm shall not knowingly", "A firm shall knowingly not"),
  )

  expect outcome("{one} [sell water].", "{other} [sell water].") is "not>|>not" | ">not|not>"
  expect outcome("{other} [sell water].", "{one} [sell water].") is "not>|>not" | ">not|not>"
}

const few_words = ["not", "5", "days", "fee", ";"]

fn sentence(choices: [u8]) -> Text { choices.map(choice => few_words[choice % 5]).join(" ") }

test "an altered passage always has changed words to show" (a: List<u8>, b: List<u8>, c: List<u8>) {
  (x, y, z) = (sentence(a), sentence(b), sentence(c))
  expect outcome("{x} [5 {y}] {z}", "{y} [5 {z}] {x}") != ""
}

// The keys of a passage's words, apart from those that a change quotes.
fn unquoted(passage: Excerpt, quotes: [Span]) -> List<Text> {
  (passage.before + passage.words + passage.after)
    .filter(word => not quotes.any(it => it.overlaps(word.span)))
    .map(word => word.key)
}

test "the words that no change quotes are the same in both texts" (
  a: List<u8>,
  b: List<u8>,
  c: List<u8>,
) {
  (x, y, z) = (sentence(a), sentence(b), sentence(c))
  (was, now) = (marked("{x} [5 {y}] {z}"), marked("{y} [5 {z}] {x}"))
  (earlier, later) = (excerpt(was.words, was.at), excerpt(now.words, now.at))
  changed = if compare(earlier, later) is :altered(all) { all } else { [] }
  expect unquoted(earlier, changed.filter_map(it => it.removed))
    == unquoted(later, changed.filter_map(it => it.added))
}

const romans = "i ii iii iv v vi vii viii ix x".words().list()

// The label of the item at `index`, in one of five styles.
fn label(style: Int, index: Int) -> Text {
  letters = "{Char(u8('a') + u8(index % 26))}".repeat(index / 26 + 1)
  match style {
    0 => "({letters})"
    1 => "({index + 1})"
    2 => "({letters.upper_ascii()})"
    3 => "({"x".repeat(index / 10)}{romans[index % 10]})"
    else => "SEC. {index + 1}."
  }
}

// A bill's provisions, by how deeply each is nested. One that's followed by a deeper one opens a
// list.
data Outline { depths: List<Int>, is_negated: List<Bool>, followed: Int }

fn Outline.drawn(edit rng: random.Rng) -> Outline {
  var depths: List<Int> = [0]
  for at in 0..rng.below(60) {
    depths.push(match rng.below(6) {
      0 => min(depths[at] + 1, 3)
      1 => rng.below(depths[at] + 1)
      else => depths[at]
    })
  }

  is_negated = List.filled_by(depths.size, _ => rng.chance(0.5))
  Outline { followed: rng.below(depths.size), is_negated, depths }
}

// Each printing has its own styles of labels, and its own marks after the items.
fn Outline.printed(self, edit rng: random.Rng) -> Text {
  var styles = [0, 1, 2, 3], counts = [0; 5], text = ""
  rng.shuffle(edit styles[..3])
  if rng.chance(0.3) { styles[0] = 4 }
  for at, depth in @depths {
    next = @depths.get(at + 1) else 0
    mark = if next > depth {
      [":", "—"][rng.below(2)]
    } else if next == 0 {
      "."
    } else {
      [".", ";", "; or"][rng.below(3)]
    }

    sentence = "Haulers may {if @is_negated[at] { "not " } else { "" }}dig"
    text += "{label(styles[depth], counts[depth])} "
    text += if at == @followed { "[{sentence}]{mark}\n" } else { "{sentence}{mark}\n" }
    counts[depth] += 1
    counts[depth + 1] = 0
  }

  text
}

test "a negation alters just the items that its clause opens, however they're numbered" (
  seed: u32,
) {
  var rng = random.new(seed)
  earlier = Outline.drawn(edit rng)
  for changed in 0..earlier.followed {
    var later = copy earlier
    later.is_negated[changed] = not later.is_negated[changed]
    governs = earlier.depths[changed + 1..=earlier.followed].all(it => it > earlier.depths[changed])
    expected = if not governs {
      "kept"
    } else if later.is_negated[changed] {
      ">not"
    } else {
      "not>"
    }

    expect outcome(earlier.printed(edit rng), later.printed(edit rng)) == expected
  }
}

test "a \"non\" negates any word, however it's joined to it" (seed: u32) {
  var rng = random.new(seed)
  word = List.filled_by(5 + rng.below(5), _ => "{Char(u8('a') + u8(rng.below(26)))}").join("")
  non = "{each("non", "Non", "NON")}{each("", "-", "-\n", "–", " ")}{word}"
  text =
    each("A # firm may [sell water].", "Firms may [sell water] if #.", "If #: (a) Dig. (b) [Sell].")
  expect outcome(text.replace("#", word), text.replace("#", non)).starts_with(">{non[..3]}")
}

test "any negation counts before the dash that opens a list" {
  (negation, dash) = (each(vocabulary.negations.keys()), each("-", "–", "—", "--"))
  text = "Firms may #{dash}\n{each("a)", "i.", "(a)", "1.")} [sell water]."
  expect outcome(text.replace("#", "now"), text.replace("#", negation)) == ">{negation}"
}

test "wherever a highlight stops in an amount, a change to its last part counts" {
  (was, now) = each(
    ("5 :00", "5 :30"),
    ("2 :1", "2 :3"),
    ("2027 –2028", "2027 –2029"),
    ("5 ' _6 '", `5 ' _6 "`),
    ("5 _million _kWh", "5 _million _MWh"),
    ("5 _hundred _grams", "5 _hundred _kilograms"),
    ("$ 5 _per _ton", "$ 5 _per _ounce"),
  )

  // A space is where the highlight may stop, and _ is a real one.
  for stop in 1..was.words().count() {
    [earlier, later] = [was, now].map(amount => {
      parts = amount.words().list()
      "It [is {parts[..stop].join("")}]{parts[stop..].join("")} now.".replace("_", " ")
    }) else return

    expect outcome(earlier, later) != "kept"
  }
}

test "a line may break after a dash that's just past the passage" {
  text = "It [is due in 2027]{each("-", "–", "—")}#2028."
  expect outcome(text.replace("#", ""), text.replace("#", "\n")) == "kept"
}

test "a negation counts when a hyphen or a dash is joined to it" {
  list = "# may do these: (a) Dig wells. (b) [Sell water to any farm.]"
  expect amending(list, "Residents", "Non-residents") == [">Non-residents"]
  expect amending("Firms #–\na) dig; or\nb) [sell water to farms.]", "may", "may not") == [">not"]
}

test "the rest of an amount counts, if it's a metric unit, minutes or inches" {
  expect amending("[The daily limit is 5] # a head.", "mg", "kg") == ["mg>kg"]
  expect amending("[Polls must close at 5]# daily.", ":00", ":30") == ["00>30"]
  expect amending("[A well must be 5]# deep.", "'", `"`) == [`'>"`]
}
