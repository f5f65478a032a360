# Notes

## Rules that must always hold
README.md's known limits say where the program falls short of these.

1. Renumbering or rewrapping my passage is never reported as a change, and never adds a neighbor's old words to it.
2. A changed amount or an added negation in my passage is never reported as kept. Nor is a negation that's added to the words that open or close its list, or a sum that's added to a whole sentence that I follow, whether or not I highlighted its period.
3. Every quote is an exact stretch of the text that staff posted, and a posted text never changes.
4. A passage found in two bills is followed in both, and what happens in one doesn't end that in the other.
5. Each place that a bill still has gets exactly one update for each new version, in order, whatever happens to my other places, and even if the server crashes. A quiet passage's are made too, though my feed hides some.
6. Nobody else can see or change what I follow, or my feed.
7. Only staff post bills, versions and comments.
8. A bill that has only scraps of my sentence, in unrelated sections, is never reported as having it, and I'm told when the real sentence arrives there.
9. When my wording comes back to its place in a bill, I'm told, and I hear of its later changes.
10. A look-alike, followed or rejected, never hides my wording. When a version brings it into a bill, I'm told, and I hear of its later changes.
11. Once a rejection is answered, I get no new update about that place, even from a check that was under way, or after a crash.
12. A passage's places never overlap, and no place's number is used again.
13. Making a passage quiet loses nothing. When I make it ordinary again, my feed is just as if it had never been quiet.
14. Paging gives me each shown update once, in order, however many hidden ones lie between.
15. My row or item stays mine when others are inserted beside it or their sums change, and I hear of its later changes.

## What counts as a change
- Spacing, line breaks, capitals, quotation marks, hyphens inside words and the length of a row of dots aren't wording. A unit's capitals are, as in "5 mW" and "5 Mg". So is a mark for feet or inches, unless it could close the quotation that it's in.
- Other punctuation is wording, but a semicolon and a period count as the same mark, since a list's items trade them when it's renumbered. So do the two together, as in "U.S.;". Inside a passage, "and" and "or" are wording.
- An amount that's written another way, as "1000" for "1,000", is a change.
- A change just outside a passage counts if it's the rest of an amount that the passage begins or ends in, with a unit that src/vocabulary.stet lists. So does a negation in the passage's clause, or in the clause that opens its unlabelled list, within 300 words and the same sentence. For a labelled list there's no such limit. The period of an abbreviation doesn't end that sentence, unless it's at the passage's very edge and neither a comma nor a small letter follows it. A negation before the passage also counts if it moves to other words, or they move past it. src/vocabulary.stet lists the negations, which include "unless", "except" and words that begin with "non", such as "nonprofit".
- A negation that's added to or taken from the clause that opens a list, or the list's closing words, alters every labelled item in it, at any depth. So does one that moves within the closing words, or that joins or leaves a clause or those words because a period went or came. But it doesn't if the same words still follow the passage, and only renumbering has made them closing words or unmade them: labels, the joints between items, and periods traded with semicolons.
- A joint is the periods, semicolons, commas, "and" and "or" before a label or a list's closing words. Unless both versions have a label there, some joint has to remain, and a sentence's end can only be traded for a semicolon.

## Sentences and lists
- A sentence ends at a period, "?" or "!" before a capital, a label or an amount, so a caption counts as one, and a list whose items end in semicolons is one. The period after an initial, or after an abbreviation in src/vocabulary.stet, ends one only before a label or a word such as "The" or "Each". Any other abbreviation ends one if a capital follows.
- A colon or a dash between figures, as in "5:00", doesn't end a clause.
- A "Subd." is part of its section. Where no sentence has clearly ended, a heading that's out of sequence may be read as a cross-reference, and then it doesn't part two sections.
- The clause that opens a list is the one just before its first label. If it ends in a period, it has to say "following", "follows" or "below".
- A list runs until the next heading, the next label of an outer list, or a sentence that opens a new list with the same kind of label. Only a list that's written as one sentence, as in "(1) dig; or (2) sell.", ends at its period.
- Such a list may have closing words, as in "Any person who (1) …; or (2) …, shall be liable". They begin at the last item's first comma, semicolon, colon or dash that doesn't just lead to another label, and run to the end of the sentence or the next label of an outer list.

## Numbering
- Numbering is headings such as "SEC. 4." and "TITLE II—", and labels such as "(b)", "(2)", "(b1)", "(b.5)", "3.", "c)" and "•". After a comma, a label that could be wording is numbering if it's the next in its list.
- A figure that could be numbering or an amount counts as an amount. But where an item could begin, a bracketed number of up to three digits is numbering, unless a unit or a closing mark follows it. So is a bare "4." that begins a sentence, and a "2.1" that's in sequence with another and comes before a capital.
- A bracketed number after a row of dots is an amount, unless the dots stand for up to 20 items of a numbered list. They do after a semicolon, or after a sentence that doesn't end in a name. It's then a label if a capital follows it, or if it's the list's next number. So after "(1) file a report; .....", renumbering "(5) Pay" is no change, but renumbering "(5) pay" is one.
- A bracketed number in mid-sentence is an amount if it neither starts nor continues a list. It starts one if the next number follows as a label. It continues one if it's the section's next number, and isn't in the midst of an item that has its own "shall". One between a title with no period and a sentence is a label. So is one after a colon, a dash or ", and", unless it's out of sequence and has a unit after it or a name on each side.
- Between two sentences, a number such as "42041." or "3-a." is numbering too, unless it could be a year.
- After an abbreviation such as "Hwy." or "Pub. L.", a bare "4." is numbering only if it's "1." or the next in its list. After a month's or a part's, as in "Apr. 1.", it never is.
- A "-" or "–" that stands alone before a word is a label where an item could begin: after a colon, a semicolon, a sentence's end or another label. So is one after a comma, once its sentence has such a label, and one before an item that ends in a semicolon and another dash. Before a figure or a currency sign it's a minus sign. After an abbreviation's period it's wording, as in "9 a.m. - noon", unless a capital follows and the section has had such a label.
- The last of a series, as in "Schedule I, II, or III.", is wording. So is a figure that's joined to a citation, as in "16B.97" or "Table A.5".
- Letters that are joined by periods, as in "N.Y." or "Ph.D.", are wording. But a Roman numeral and a letter are numbering if they begin an item, and the label before or after is the next in sequence, as "I.B." or "II.A." is after "I.A.". A lone letter after a period and a space is a label, even in "J. R. Smith".
- After an abbreviation's period, a heading is numbering if it's the next of those written the same way, as "§ 3-8" is after "§ 3-7", or if it follows "et seq.". Any other is a cross-reference, as in "U.S.C. § 1983".
- After a name, in a sentence that has "shall", "may", "must" or "means", or in the section's labelled items after one, a heading is numbering only if it's the next one, or is in capitals where the words before it aren't. So "Medicare Part B." and "40 CFR Part 60." are wording there. In any other sentence they're taken for a heading after a title, and so is "SECTION 5" among capitals, unless a word such as "THIS" is before it, or one such as "OF" or "IS" is after it.
- Every part of a cross-reference is wording, as in "subsection (a)(1) or (c)" and "s. 20.435 (1) (b)". A bare "(b)" is known for one only after "in" or "under", as in "in (b) of this section".

## Printed bills
- A text has line numbers if at least three of its lines, and most of them, begin with numbers in sequence, all written one way: "14", "2.14", "2-14" or "line 14". But not if the first is a year, or if those lines have nothing but figures.
- In such a text the line numbers aren't wording, and nor are the page number and running header between two pages, though quotes include them.
- An unnumbered line between pages is a header if it's the first after the page number or a form feed, or if it names the bill, its printing or the page, by a word in src/vocabulary.stet such as "H.B.", "Session" or "Page". Before the page's end it may have no other words. But a line is always wording if it has a row of dots, a currency or percent sign, a negation, or a figure that isn't beside one of those words or after "No.".

## Following a passage
- A highlight is moved to whole words, without its leading number. It has at least 4 words, and at most 2,000 words and marks.
- Each version is compared with the last wording of each place in that bill, which gets an update even if it's kept. The rules below are for each place on its own.
- It's dropped once less than half of it is left, unless 70% of its original highlight stands. It's copied if another bill has 70% of it. Rare words count for more than common ones, and any amount matches any other.
- In a bill that never had a passage, or has dropped it, each of its sentences has to stand in one sentence, or in two neighboring ones of a section, unless it has only been renumbered. Anything may come between its own sentences and labelled items. Parts that can't be joined are each judged alone, by the shares above.
- Between parallel clauses, one word is taken to have changed. If "Each hauler must file a yearly report with the clerk" becomes "Each hauler must file a yearly bond. Each hauler must file a monthly report with the clerk", then "yearly" became "monthly", and only that sentence is followed. Likewise, a copy that differs only in its amounts or negations isn't joined to a neighbor that has the old ones, and nor are two neighbors that are each a copy alone.
- Among a list's items that differ only in sums and years, a place stays with the one that still has its year, whatever the sums, even if the highlight left the year out or the years were what moved. Another list's item for that year doesn't take it. If none has it, the place has another old item's year only if the list is as long as before. A year is a figure from 1900 to 2200 that isn't a sum.
- A look-alike or scraps that were already in the bill never stand in for a passage. If its first or last sentence or row is cut, the one that stood beside it doesn't take its place. Nor does a new rule that has none of its telling words or amounts.
- A drop is reported once, and a match that the previous version had doesn't restore it by being moved or by a new amount or negation, unless that gives it the place's last wording or more of the highlight. If 70% of the passage's last wording in that bill returns, or 70% of its original highlight, it's kept or altered, with `is_restored`.
- A copy is looked for by the original highlight and the latest wordings from up to 16 bills, including those that dropped it. If fewer bills have had it, places that were dropped earlier count too, up to 16 versions in all. A rejected place's wording isn't used. A copy's changes are from whichever is closest.
- A new follower is told about their own bill's later versions, and about copies in other bills' current texts.
- In a text so repetitive that one search would take more than a few seconds, only the closest parts are searched.
- An update shows the comments that overlap its quote or its added words, including those made later. A drop shows those from where the passage was last seen.
- To stop following a passage also removes its updates. Update numbers are never used again.

## What a passage gains
Words that a passage gains are shown as added, and are followed from then on, even past 2,000 words. That goes for a copy too.

- **Inside it.** Its match runs from its first word that stands to its last, whatever is inserted or cut between them. Up to 1,000 words may be inserted in one version, if four of its words still stand on each side. Fewer will do if they're in the same sentence or item as the rest. An inserted row, labelled item or year doesn't push out its first or last one, even if that gets a new sum. That one is looked for within 1,000 words and marks, in the same section, unless it's a section itself.
- **At its ends.** On each side where a passage reached the edge of its sentence or labelled item, it gains all the new words that this has there. On a side where it stopped in mid-sentence, or at a colon, it gains nothing.
  - At the start, that's words such as "Up to" before "$500,000". A sentence also begins after a caption's ".—", and after a clause such as "is amended to read:". A title with no period is part of the next sentence, unless that begins with a word such as "The" or "Each". A passage that began a clause and has lost its capital gains the words before it in that clause.
  - At the end, that's the words before the closing mark, as in "$500 to $5,000", and whatever now follows a semicolon or a colon, as in ": Provided, That". The mark needn't have been highlighted, and a quote that left it out still does, unless it gains a proviso. Rows that end a table with no period gain no further rows, unless the passage has the table's start.
  - If it ran to its sentence's end, and a labelled list now opens within it or within words that it gains, it gains every item in that sentence. A list that's new there is gained whole even if its items end in periods, but an item that a later version puts after its last period is a new sentence. A passage that's just one item, or that stopped partway through a list, gains only a list that opens within its last item.
  - It doesn't gain a label, an "and" or "or" that only leads to the next label, or its own list's closing words. Nor does it gain the text that already stood beside it, or anything beyond that, when only a label or a period has gone or a period has become a semicolon. The clause after it has to have the same words for that, though a labelled one may have new amounts, and 70% will do for the next item of a list.
- **By a return.** A sentence or item of the highlight is missing once less than half of it is followed. The passage gains it if a version puts 70% of it right next to the followed text, on its old side. Labels and headings may stand between, with up to 40 words of titles, and several may return together. A look-alike that the bill already had isn't such a return, even if it's moved there or amended, unless it comes to have all of the sentence's words. The sentence itself is, if it was moved away word for word and is moved back.

## Places
- A passage may have several places in a bill. New ones take the next numbers, in text order within a version. A version's updates for a passage come in order of place.
- Places that were stored before they had numbers are numbered in the order that they were found, and so are their updates.
- A match is a stretch that passes the rules for a copy, and overlaps no place. A row or an item that a closer match takes in isn't one. In a bill that has never had a place, every match is a new place, and is reported as copied.
- In any other bill, so is each match that a version brings in, unless it restores a dropped place. That includes text that was too far from the passage to be a match, and is amended into one.
- A match that the previous version had doesn't become a place by being moved or amended, unless it newly has all of the highlight's words, amounts aside. It also does if it newly has them with none between, or newly has the highlight's amounts as well. So a look-alike that isn't a place, or was rejected, is a new place once it's amended into the highlight's very wording.
- One version gives a passage at most five new places: the closest to the highlight, exact ones first, then those with its years and other sums, and the earliest on a tie. The rest are then matches that the bill already had.
- If two places could have the same text, the one whose last wording is closer has it, unless they differ only in sums and years and the text has the other's year. On a tie, one that stands comes before one that's dropped, then the one whose surroundings match, and then the lower number.
- But a place whose amounts or negations change under its own caption, or after the same words of its sentence, doesn't lose that text to one that stood under another. Otherwise a changed amount would be reported as kept, against rule 2.
- A place that runs on into another stops short of it. One that comes to have part of the highlight's wording, where the rest stands too, takes all of it.
- Any place may be rejected. It leaves `places`, its updates stay, and so do places that were found by its wording. Its bill still counts as having had a place.
- A rejected place's text counts as a match that the bill already had, until it's cut, and never stands in for another place.

## Quiet passages
- A passage's being quiet goes for all of its places, for earlier updates, and for those with comments.
- A feed's `after` may be a hidden update's number.

## Posting
- Bills and versions can't be edited or removed, so staff correct a mistake by posting another version. A bill's versions are in the order they were posted.
- A version that was stored before margins such as "2.14" were known is read without them too, though its `line_numbers` still says false. A stored passage that's nothing but a running header is dropped.
- A text has at most 5,000,000 bytes, its commentary 20,000, a comment 10,000, and a name or a label 500. A version has at most 2,000 comments, and a member follows at most 1,000 passages.
