import ./histories { trial }

const fees = "[The permit fees are as follows:\n2027 ..... $100\n2028 ..... $500\n2030 ..... $900]"

test "a row that's inserted before the last is added, and the last is still followed" {
  first = fees.replace("]", each("]", ".]", "]."))
  longer = first.replace("2030", "2029 ..... $700\n2030")
  expect trial(first, ["B {longer}", "A {longer}", "A {longer.replace("900", "9,000")}"])
    == ["copied >2029 ..... $700", "altered >2029 ..... $700", "altered 900>9,000"]
}

test "so it is if the table goes on" {
  first = "{fees}\n2031 ..... $950"
  expect trial(first, ["A {first.replace("2030", "2029 ..... $700\n2030")}"])
    == ["altered >2029 ..... $700"]
}

test "a last row that's replaced is changed" {
  expect trial(fees, ["A {fees.replace("2030 ..... $900", "2029 ..... $700")}"])
    == ["altered 2030>2029|900>700"]
}

test "a year that's inserted in a series doesn't push out the last" {
  first = "Each hauler shall pay [$500 for each of fiscal years 2027 and 2029]{each(".", " to the clerk.")}"
  longer = first.replace("2027", "2027, 2028")
  expect trial(first, ["A {longer}", "A {longer.replace("2029", "2035")}"])
    == ["altered >, 2028", "altered 2029>2035"]
}

test "nor does a labelled item, though the last gets a new sum" {
  start = "There is appropriated the following: (1) $100 for fiscal year 2027."
  longer = "[{start} (2) $500 for fiscal year 2028. (3) $920 for fiscal year 2029.]"
  expect trial("[{start} (2) $900 for fiscal year 2029.]", [
    "A {longer}",
    "A {longer.replace("920", "50")}",
  ]) == ["altered >$500 for fiscal year 2028.|900>920", "altered 920>50"]
}
