import server/scenarios
import ./main { with_server }
import ./readers { reports }
import ./scenes { follower_of }

with scenarios

const reporting = "Each broker shall report to the board yearly."

test "a negation in a list's opening clause alters an item, and not the next section" {
  with_server(() => {
    item = "Store sealed containers overnight at a depot."
    text =
      "SEC. 1. A hauler may do any of the following:\n(a) Collect household waste on Sundays.\n"
        + "(b) {item}\nSEC. 2. {reporting}"
    (quote, expected) = each((item, "altered >not, altered not>"), (reporting, "kept, kept"))
    expect reports(follower_of(quote, [text, text.replace("may", "may not"), text])).join(", ")
      == expected
  })
}

test "it reaches through nested lists, however far down" {
  with_server(() => {
    (item, count) = ("Sealed containers of used motor oil.", each(0, 100))
    further = List.filled_by(count, n => "({n + 2}) Haul waste from zone {n}.\n").join("")
    text = "(a) A hauler may do any of the following:\n(1) Collect household waste on Sundays.\n"
      + "{further}({count + 2}) Store these things at a depot:\n(A) Empty bins awaiting repair.\n"
      + "(B) {item}\n(b) {reporting}"
    (quote, expected) = each((item, "altered >not"), (reporting, "kept"))
    expect reports(follower_of(quote, [text, text.replace("may", "may not")])) == [expected]
  })
}
