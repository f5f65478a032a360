# Reviews

## 2027-01-08, at c8435d7

Everything here was seen on the built server.

**Tried, with no bug found:** strangers and other members on the passage and staff routes; extreme offsets and numbers; a retried post, also across a crash; 200 versions and four kills while one member switched a passage between quiet and ordinary, whose feed then equalled another's; paging a quiet feed from every `after`; 2,000 of the largest comments; a passage that gains a table of 15,000 rows; 20,000 updates on real legal prose that was amended, shuffled and reprinted; and 46,000 on random labels and marks, with rejections, which gave no panic, overlap or inexact quote. The bugs came from about 150 amendments and reprints written by hand.

### Bugs, worst first
In the first four, a changed amount ends up reported as "kept". A quiet passage's feed hides that update altogether.

**1. A passage jumps to another year's item, and its own changes are then missed.** Follow `$20,000 for fiscal year 2028` in:

    SEC. 1. There is appropriated: (1) $10,000 for fiscal year 2027; (2) $20,000 for fiscal year 2028; (3) $30,000 for fiscal year 2029; (4) $40,000 for fiscal year 2030; and (5) $50,000 for fiscal year 2031.

Version 2 doubles every sum. Version 3 cuts only 2028's, to $1,000.
- Right: altered from "20,000" to "40,000", and then to "1,000". The item keeps its year, its label and its position, and SPEC.md says that a changed amount always counts.
- Seen: version 2 is altered to `$80,000 for fiscal year 2030`, with "2028" changed to "2030". Version 3 is **kept**.
- It also jumps if the highlight has its semicolon, if the items end in periods, or if every sum rises by $10,000. It doesn't if they rise by $5,000.

**2. An item that's moved within a highlighted list is lost.** Follow the whole sentence in:

    SEC. 1. Each hauler shall: (1) file a yearly report with the county clerk; (2) pay a fee of $500; and (3) keep records of all loads for three years.

Version 2 trades the last two items, so that it ends "; and (3) pay a fee of $500." Version 3 makes that $900.
- Right: version 2's quote still has the fee, which is in the same sentence, and version 3 is altered from "500" to "900", by rule 2 in NOTES.md.
- Seen: version 2's only change is that "pay a fee of $500; and" was removed, and its quote stops at "three years;". Version 3 is **kept**. So the member believes that the fee is gone, while it has nearly doubled.
- The same happens in another bill's copy, and when two highlighted sentences trade places. Moving the fee to the front of the list is followed correctly.

**3. A bracketed amount in a table can change unnoticed.** Follow all that comes after "SEC. 1." in:

    SEC. 1. Changes, in thousands of dollars:
    General Fund ..... (250)
    Highway Fund ..... (125)
    School Fund ..... 400.

Version 2 has "(950)" for "(250)".
- Right: altered from "250" to "950", by rule 2. Budgets write a reduction this way, and no item could begin there.
- Seen: **kept**. Another bill with "(700)" is copied with no changes.
- Also kept: "(10)" becoming "(30)" in "Each hauler shall give the Department (10) Business Days of notice before a sale."

**4. The rest of an amount is missed if "and" joins it on.** Follow "The fee for each permit shall be five dollars", without its period. Version 2 has "five dollars and fifty cents."
- Right: altered. NOTES.md says that a change just outside a passage counts if it's the rest of an amount that the passage begins or ends in, and "cents" is a listed unit.
- Seen: **kept**, and in another bill it's copied with no changes.
- Also kept, at a highlight's end: "two years" becoming "two years and six months", and "two hundred" becoming "two hundred and fifty". At its start: "fifty dollars" becoming "one hundred and fifty dollars", and "one-half percent" becoming "two and one-half percent". "one hundred fifty dollars" is noticed.

**5. A line break after a hyphen is reported as a change.** Follow the first sentence in:

    SEC. 1. No hauler may park in a district that is zoned R-1.
    SEC. 2. A dog in a state park must be kept on a leash.

Version 2 only breaks the line after "R-".
- Right: kept, since SPEC.md says that rewrapping never counts.
- Seen: **altered**, from "1" to "SEC. 2", and the quote takes in that heading.
- The same goes for a sentence that ends in "Form 10-K.", "article 27-A." or "section 27-a.". "R-2." is kept.

### Gaps for the owner to decide
README.md or NOTES.md allows each of these, but they could hurt a member.
- **Some added negations are kept.** That's so for "eligible" becoming "ineligible", or "shall" becoming "shouldn't", just before a highlight; for "—but not on Sunday" just after one; for item 1 when "(2) delivers food shall be liable" gains a "not"; for the second item of "may not charge the following: - $5 for each van. - $9 for each school bus."; and for an item after "A hauler may not do any of these things."
- **Leaving the period out of a highlight hides additions.** "a fine of $500" is kept when it becomes "$500 to $5,000", and so is a fee that gains ", plus $900 for each truck".
- **A figure that could be a label is ignored.** "weights in tons are 20; 30; 40." is kept when 40 becomes 60.
- **Two places can hide each other's amounts.** Sections on haulers and on dealers each end "The fee is $… for each year.", and both are places. When the haulers' fee goes from $500 to $900 and the dealers' from $300 to $500, the feed says that $500 is kept and that $300 became $900. When they trade fees, both are kept.
- **Some exact copies are never followed:** a second one in the version that was highlighted, and the sixth in another bill. Raising the fee in either goes unreported.
- **Some real copies are missed:** a sentence with another put into its middle, and two sentences of about equal length in the other order.
- **False alarms:** "(am)" renumbered as "(bm)", a renumbered cross-reference, and line numbers on every fifth line.
- **A check can take far longer than README.md's half a minute** for 1,000 passages in a 5 MB bill. With half of them amended, it took 66 s in varied prose. In a made-up bill where every sentence has "shall pay to the" and "a fee of $… for each year", 20 passages took 30 s, and 1,000 hadn't finished after 18 minutes. Both ran beside another check.
- **Any stranger can join and read staff's comments,** and the only admin can delete their own account.
