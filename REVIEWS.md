# Reviews

## 2027-01-08, at c8435d7

Everything here was seen on the built server.

**Tried, with no bug found:** strangers and other members on the passage and staff routes; extreme offsets and numbers; a retried post, also across a crash; 200 versions and four kills while one member switched a passage between quiet and ordinary, whose feed then equalled another's; paging a quiet feed from every `after`; 2,000 of the largest comments; a passage that gains a table of 15,000 rows; 20,000 updates on real legal prose that was amended, shuffled and reprinted; and 46,000 on random labels and marks, with rejections, which gave no panic, overlap or inexact quote. The bugs came from about 150 amendments and reprints written by hand.

### Bugs, worst first
In the first four, a changed amount ends up reported as "kept". A quiet passage's feed hides that update altogether.

**1. A passage jumps to another year's item, and its own changes are then missed.** Follow `$20,000 for fiscal year 2028` in:

    SEC. 1. There is appropriated: (1) $10,000 for fiscal year 2027; (2) $20,000 for fiscal year 2028; (3) $30,000 for fiscal year 2029; (4) $40,000 for fiscal year 2030; and (5) $50,000 for fiscal year 2031.

Version 2 doubles every sum. Version 3 cuts only 2028's, to $1,000.
- Right: altered from "20,000" to "40,000", and then to "1,000". The item keeps its year, its label and its position, and SPEC.md says that a changed amount always counts.
- Seen: version 2 is altered to `$80,000 for fiscal year 2030`, with "2028" changed to "2030". Version 3 is **kept**.
- It also jumps if the highlight has its semicolon, if the items end in periods, or if every sum rises by $10,000. It doesn't if they rise by $5,000.

**2. An item that's moved within a highlighted list is lost.** Follow the whole sentence in:

    SEC. 1. Each hauler shall: (1) file a yearly report with the county clerk; (2) pay a fee of $500; and (3) keep records of all loads for three years.

Version 2 trades the last two items, so that it ends "; and (3) pay a fee of $500." Version 3 makes that $900.
- Right: version 2's quote still has the fee, which is in the same sentence, and version 3 is altered from "500" to "900", by rule 2 in NOTES.md.
- Seen: version 2's only change is that "pay a fee of $500; and" was removed, and its quote stops at "three years;". Version 3 is **kept**. So the member believes that the fee is gone, while it has nearly doubled.
- The same happens in another bill's copy, and when two highlighted sentences trade places. Moving the fee to the front of the list is followed correctly.

**3. A bracketed amount in a table can change unnoticed.** Follow all that comes after "SEC. 1." in:

    SEC. 1. Changes, in thousands of dollars:
    General Fund ..... (250)
    Highway Fund ..... (125)
    School Fund ..... 400.

Version 2 has "(950)" for "(250)".
- Right: altered from "250" to "950", by rule 2. Budgets write a reduction this way, and no item could begin there.
- Seen: **kept**. Another bill with "(700)" is copied with no changes.
- Also kept: "(10)" becoming "(30)" in "Each hauler shall give the Department (10) Business Days of notice before a sale."

**4. The rest of an amount is missed if "and" joins it on.** Follow "The fee for each permit shall be five dollars", without its period. Version 2 has "five dollars and fifty cents."
- Right: altered. NOTES.md says that a change just outside a passage counts if it's the rest of an amount that the passage begins or ends in, and "cents" is a listed unit.
- Seen: **kept**, and in another bill it's copied with no changes.
- Also kept, at a highlight's end: "two years" becoming "two years and six months", and "two hundred" becoming "two hundred and fifty". At its start: "fifty dollars" becoming "one hundred and fifty dollars", and "one-half percent" becoming "two and one-half percent". "one hundred fifty dollars" is noticed.

**5. A line break after a hyphen is reported as a change.** Follow the first sentence in:

    SEC. 1. No hauler may park in a district that is zoned R-1.
    SEC. 2. A dog in a state park must be kept on a leash.

Version 2 only breaks the line after "R-".
- Right: kept, since SPEC.md says that rewrapping never counts.
- Seen: **altered**, from "1" to "SEC. 2", and the quote takes in that heading.
- The same goes for a sentence that ends in "Form 10-K.", "article 27-A." or "section 27-a.". "R-2." is kept.

### Gaps for the owner to decide
README.md or NOTES.md allows each of these, but they could hurt a member.
- **Some added negations are kept.** That's so for "eligible" becoming "ineligible", or "shall" becoming "shouldn't", just before a highlight; for "—but not on Sunday" just after one; for item 1 when "(2) delivers food shall be liable" gains a "not"; for the second item of "may not charge the following: - $5 for each van. - $9 for each school bus."; and for an item after "A hauler may not do any of these things."
- **Leaving the period out of a highlight hides additions.** "a fine of $500" is kept when it becomes "$500 to $5,000", and so is a fee that gains ", plus $900 for each truck".
- **A figure that could be a label is ignored.** "weights in tons are 20; 30; 40." is kept when 40 becomes 60.
- **Two places can hide each other's amounts.** Sections on haulers and on dealers each end "The fee is $… for each year.", and both are places. When the haulers' fee goes from $500 to $900 and the dealers' from $300 to $500, the feed says that $500 is kept and that $300 became $900. When they trade fees, both are kept.
- **Some exact copies are never followed:** a second one in the version that was highlighted, and the sixth in another bill. Raising the fee in either goes unreported.
- **Some real copies are missed:** a sentence with another put into its middle, and two sentences of about equal length in the other order.
- **False alarms:** "(am)" renumbered as "(bm)", a renumbered cross-reference, and line numbers on every fifth line.
- **A check can take far longer than README.md's half a minute** for 1,000 passages in a 5 MB bill. With half of them amended, it took 66 s in varied prose. In a made-up bill where every sentence has "shall pay to the" and "a fee of $… for each year", 20 passages took 30 s, and 1,000 hadn't finished after 18 minutes. Both ran beside another check.
- **Any stranger can join and read staff's comments,** and the only admin can delete their own account.

## 2027-01-08, second review, at 0322817

The code is the same as above. Everything here was seen on the built server.

**Tried, with no bug found:** data from ef48c48's server, upgraded and then rejected, restored and made quiet; 100 concurrent posts for 40 members, while some unfollowed or left; dismissed staff, and a name that's used again; paging 123 versions; a 4.8 MB bill with 2,000 quoted comments; long highlights among 500 salary tables and 10,000 earmarks, each checked within 9 s; 1,200 reprints with mixed margins, widths and page breaks, about half with a new figure; and 2,900 updates on text strewn with odd Unicode. The bugs came from about 180 amendments written by hand, and 900 drawn changes to lists of earmarks.

### Bugs, worst first
In the first two, a changed amount ends up reported as "kept", and a quiet passage's feed would hide that.

**1. An amount is lost when it becomes an item of a list in its own sentence.** Follow the whole sentence in:

    SEC. 1. Each hauler shall pay a permit fee of $500.

Version 2 ends "a permit fee of the greater of: (1) 2 percent of its receipts; or (2) $500." Version 3 makes that $5,000.
- Right: version 2 only adds words, and version 3 is altered from "500" to "5,000". NOTES.md says that the words beyond an insertion stay in the passage if they're still in the same sentence, however near its edge.
- Seen: version 2 says that "$500" was removed, and its quote stops at "receipts;". Version 3 is **kept**.
- Another bill's copy is cut short too. It's followed correctly with no labels, or with only a comma between the items.
- The same happens at a passage's start. "$500,000 is appropriated to the city of Elgin for road repair." loses its sum when it begins "The lesser of (1) $500,000; or (2) half of the cost is", and a later cut to $100,000 is **kept**.

**2. A row that's inserted before a highlight's last row pushes that one out.** Follow all that comes after "SEC. 1." in:

    SEC. 1. The permit fees are as follows:
    2027 ..... $100
    2028 ..... $500
    2030 ..... $900

Version 2 only inserts the row "2029 ..... $700". Version 3 makes 2030's fee $9,000.
- Right: the row is added, and then "900" is altered to "9,000", by the same rule in NOTES.md.
- Seen: version 2 says that "2030" became "2029" and "900" became "700", and its quote stops at "$700". Version 3 is **kept**.
- Another bill's copy is cut short too. It's followed correctly if the table ends in a period.
- Likewise, "$500 for each of fiscal years 2027 and 2029" loses "and 2029" when ", 2028" is inserted, and changing 2029 to 2035 is then **kept**.
- So is a labelled item lost, if its sum changes as well. Follow "There is appropriated the following: (1) $100 for fiscal year 2027. (2) $900 for fiscal year 2029." Insert an item "$500 for fiscal year 2028.", and make 2029's $920. A later cut of that to $50 is **kept**.

**3. When a highlight's first or last row is cut, its old neighbor takes its place.** Follow the rows for Lodi and Albany in:

    SEC. 1. The following sums are appropriated:
    Camden County ..... $100,000
    Lodi County ..... $200,000
    Albany County ..... $300,000
    Boston County ..... $900,000

Version 2 only cuts Albany's row. Version 3 makes Boston's $950,000.
- Right: Albany's row is removed, and then the passage is kept. NOTES.md says that a look-alike that was already in the bill never stands in.
- Seen: "Albany" became "Boston", and **"300,000" became "900,000"**, so a cut reads as a rise. Version 3 is altered, for a row that the member never followed.
- Cutting Lodi's row brings in Camden's the same way. In a labelled list, it happened when the neighbor's sum changed in the same version.

**4. Old, unchanged items are reported as a new copy.** Follow the first two items in:

    SEC. 1. (1) $100 is appropriated to the city of Albany for roads.
    (2) $200 is appropriated to the city of Boston for roads.
    (3) $300 is appropriated to the city of Camden for roads.
    (4) $400 is appropriated to the city of Dayton for roads.
    (5) $500 is appropriated to the city of Elgin for roads.

Version 2 inserts "(3) $900 is appropriated to the city of Joliet for roads.", and renumbers the rest.
- Right: no new place, unless it has Joliet's item. NOTES.md says that a match that the previous version had doesn't become a place by being moved.
- Seen: place 2 is **copied**, and quotes just the items for Camden, Dayton and Elgin, which were only renumbered.

Each of these bills also ended with the line "SEC. 2. A dog in a state park must be kept on a leash."

### Gaps for the owner to decide
README.md or NOTES.md can be read to allow each of these, but they could hurt a member.
- **A followed sentence can gain an item unnoticed.** "…a permit fee of $500 for each truck." is kept when it becomes "of (1) $500 for each truck; and (2) $900 for each trailer." So is a whole highlighted list that gains "; and (3) pay a surcharge of $900."
- **A new list of exceptions isn't shown or followed.** If a sentence gains ", unless: (1) it has under 5 trucks; or (2) it hauls under 100 tons.", only ", unless:" is added. Changing either figure later is kept. After "; except that it need not if:", the same list is followed.
- **A name that ends a sentence can be taken for a heading.** "A person is eligible for the grant if enrolled in Medicare Part B." is kept when it becomes "Part D.", since it has no "shall". So is "…complies with 40 CFR Part 60." with "63", and "Marijuana is hereby designated Controlled Substance Schedule I." with "III".
- **Cutting the longer of two followed sentences drops both.** The other may stand word for word, and raising its fee then gives no update at all.
- **Whether a copy is found can depend on the order of posting.** A passage was amended twice, to well away from its first wording, and two other bills had the same text, with its latest wording. A member who then followed it in version 1 was told of the bill that was posted after the amendments, and not of the one before.
- **Many running headers are false alarms.** With 14 of 19 headers and footers that I modelled on legislatures' from memory, every rewrap altered a passage that spans pages. They include "•HR 1234 IH", "S. 1234--A" with a page number, and a page number written "[2]".
- **Other false alarms:** renumbering a code's section from "42371." to "42372." or from "25-17-701." to "25-17-801.", and "ARTICLE FOUR." to "ARTICLE FIVE." A followed row that begins with a year is also altered by a new sum in the row above.
