# Notes

## Rules that must always hold
1. Renumbering or rewrapping my passage is never reported as a change, and never adds a neighbor's old words to it.
2. A changed amount or an added negation in my passage, or a negation added to the words that open or close its list, is never reported as kept.
3. Every quote is an exact stretch of the text that staff posted, and a posted text never changes.
4. A passage found in two bills is followed in both, and what happens in one doesn't end that in the other.
5. Each place that a bill still has gets exactly one update for each new version, in order, whatever happens to my other places, and even if the server crashes. A quiet passage's are made too, though my feed hides some.
6. Nobody else can see or change what I follow, or my feed.
7. Only staff post bills, versions and comments.
8. A bill that has only scraps of my sentence, in unrelated sections, is never reported as having it, and I'm told when the real sentence arrives there.
9. When my wording comes back to its place in a bill, I'm told, and I hear of its later changes.
10. A look-alike, followed or rejected, never hides my wording. When a version brings it into a bill, I'm told, and I hear of its later changes.
11. Once a rejection is answered, I get no new update about that place, even from a check that was under way, or after a crash.
12. A passage's places never overlap, and no place's number is used again.
13. Making a passage quiet loses nothing. When I make it ordinary again, my feed is just as if it had never been quiet.
14. Paging gives me each shown update once, in order, however many hidden ones lie between.
15. A sum that's added to or changed in a whole sentence that I follow is never reported as kept, whether or not I highlighted its period.
16. My row or item stays mine when others are inserted beside it or their sums change, and I hear of its later changes.

## What counts as a change
- Spacing, line breaks, capitals, quotation marks, hyphens inside words and the length of a row of dots aren't wording. A unit's capitals are, as in "5 mW" and "5 Mg". So is a mark for feet or inches, unless it could close the quotation that it's in.
- Other punctuation is wording, but a semicolon and a period count as the same mark, since a list's items trade them when it's renumbered. So do the two together, as in "U.S.;".
- If a passage ended its sentence or its labelled item, with or without the closing mark, then whatever now follows it after a semicolon or a colon is added to it, up to the end of that sentence or item, in a copy too. Another labelled item, after ";", "; and" or "; or", isn't, except by the next rule. A passage that already stopped at a colon gains nothing. Inside a passage, "and" and "or" are wording.
- If a passage ran to its sentence's end, and a labelled list now opens within it or within words added to it, every item in that sentence is added to it, in a copy too. So are the later items of a list that's new there, even if they end in periods. An item that a later version puts after that list's last period is a new sentence, and isn't added. A passage that's just one item gains none of the others, and one that stopped partway through a list gains no more of it. But each gains a list that opens within its last item.
- The clause that already came after a passage isn't added to it when a label goes or a period becomes a semicolon, and nor is anything beyond that clause. It has to have the same words, though a labelled one may have new amounts, and 70% will do for the next item of a list.
- If a passage ended its sentence or its labelled item, with or without the closing mark, any words that now come before that mark are added to it, however many, in a copy too. An "and" or "or" that only leads to the next label isn't, and nor are its list's closing words. The quote still leaves out a mark that it left out, unless it gains a proviso. Rows that end a table with no period gain no further rows, unless the passage has the table's start.
- If a passage began its sentence or its labelled item, any words that now come before it in that sentence or item are added to it, in a copy too. So are any in its clause, if it began one and has lost its capital.
- A colon or a dash between figures, as in "5:00", doesn't end a clause. A figure that's joined to a citation, as in "16B.97" or "Table A.5", is wording.
- An amount that's written another way, as "1000" for "1,000", is a change.
- Numbering is headings such as "SEC. 4." and "TITLE II—", and labels such as "(b)", "(2)", "(b1)", "(b.5)", "3.", "c)" and "•". After a comma, a label that could be wording is numbering if it's the next in its list.
- A "-" or "–" that stands alone before a word is a label where an item could begin: after a colon, a semicolon, a sentence's end or another label. So is one after a comma, once its sentence has such a label, and one before an item that ends in a semicolon and another dash. Before a figure or a currency sign it's a minus sign.
- The last of a series, as in "Schedule I, II, or III.", is wording.
- Letters that are joined by periods, as in "N.Y." or "Ph.D.", are wording. But a Roman numeral and a letter are numbering if they begin an item, and the label before or after is the next in sequence, as "I.B." or "II.A." is after "I.A.". A lone letter after a period and a space is a label, even in "J. R. Smith".
- After an abbreviation's period, a heading is numbering if it's the next of those written the same way, as "§ 3-8" is after "§ 3-7", or if it follows "et seq.". Any other is a cross-reference, as in "U.S.C. § 1983".
- After a name, in a sentence that has "shall", "may", "must" or "means", or in the section's labelled items after one, a heading is numbering only if it's the next one, or is in capitals where the words before it aren't. So "Medicare Part B." and "40 CFR Part 60." are wording there. In any other sentence they're taken for a heading after a title, and so is "SECTION 5" among capitals, unless a word such as "THIS" is before it, or one such as "OF" or "IS" is after it.
- A changed cross-reference, as "subsection (c)" for "subsection (b)", is a change, even if a renumbering caused it. That goes for every part of one, as in "subsection (a)(1) or (c)" and "s. 20.435 (1) (b)". A bare "(b)" is known for one only after "in" or "under", as in "in (b) of this section".
- A figure that could be numbering or an amount counts as an amount, so renumbering it is reported. That's so for a bare "4." after a title with no period or straight after a colon, and for "(1.5)". Two different letters, as in "(am)", are wording too.
- But where an item could begin, a bracketed number of up to three digits is numbering, unless a unit or a closing mark follows it. So is a bare "4." that begins a sentence, and a "2.1" that's in sequence with another and comes before a capital.
- A bracketed number after a row of dots is an amount, unless the dots stand for up to 20 items of a numbered list. They do after a semicolon, or after a sentence that doesn't end in a name. It's then a label if a capital follows it, or if it's the list's next number. So after "(1) file a report; .....", renumbering "(5) Pay" is no change, but renumbering "(5) pay" is one.
- So is one in mid-sentence that neither starts nor continues a list. It starts one if the next number follows as a label. It continues one if it's the section's next number, and isn't in the midst of an item that has its own "shall". One between a title with no period and a sentence is a label. So is one after a colon, a dash or ", and", unless it's out of sequence and has a unit after it or a name on each side.
- Between two sentences, a number such as "42041." or "3-a." is numbering too, unless it could be a year, from 1900 to 2200.
- After an abbreviation such as "Hwy." or "Pub. L.", a bare "4." is numbering only if it's "1." or the next in its list. After a month's or a part's, as in "Apr. 1.", it never is.
- A text has line numbers if at least three of its lines, and most of them, begin with numbers in sequence, all written one way. But not if the first is a year, or if those lines have nothing but figures. Line numbers are ignored, along with page numbers and running headers, as README.md says.
- A change just outside a passage counts if it's the rest of an amount that the passage begins or ends in, with a unit that src/vocabulary.stet lists. So does a negation in the passage's clause, or in the clause that opens its unlabelled list, within 300 words and the same sentence. For a labelled list there's no such limit. The period of an abbreviation doesn't end that sentence, unless it's at the passage's very edge and neither a comma nor a small letter follows it. A negation before the passage also counts if it moves to other words, or they move past it. src/vocabulary.stet lists the negations, which include "unless", "except" and words that begin with "non", such as "nonprofit".
- A negation that's added to, taken from or moved within a labelled list's closing words alters every item in that sentence. But not if the same words still follow the passage, and only renumbering has made them closing words or unmade them: labels, the joints between items, and periods traded with semicolons. A negation that joins or leaves a clause or its closing words because any other period went or came is a change.
- A joint is the periods, semicolons, commas, "and" and "or" before a label or a list's closing words. Unless both versions have a label there, some joint has to remain, and a sentence's end can only be traded for a semicolon.

## Following a passage
- A highlight is moved to whole words, without its leading number. It has at least 4 words, and at most 2,000 words and marks.
- Each version is compared with the last wording of each place in that bill, which gets an update even if it's kept. The rules below are for each place on its own.
- It's dropped once less than half of it is left, and it's copied if another bill has 70% of it. Rare words count for more than common ones, and any amount matches any other.
- But a passage isn't dropped while 70% of its original highlight stands, however it has been amended since.
- Inserting or cutting words in a passage doesn't end it early, within the limits in README.md. Its match runs from its first word that stands to its last, and all of that is followed, even past 2,000 words.
- However near the passage's edge an insertion is, the words beyond it stay in the passage if they're still in the same sentence or item.
- A row, a labelled item or a year that's inserted in a passage is added to it, and doesn't push out its first or last one, even if that gets a new sum. That's looked for within 1,000 words and marks, in the same section, unless it's a section itself.
- If a passage's first or last sentence is cut, the one that stood beside it doesn't take its place. Nor does a new rule that has none of its telling words or amounts.
- A sentence or item of the highlight is missing once less than half of it is followed. If a version puts 70% of it right next to the followed text, on its old side, it's added and followed, in a copy too. Several may return together.
- A look-alike that the bill already had isn't such a return, even if it's moved there or amended, unless it comes to have all of the sentence's words. The sentence itself is, if it was moved away word for word and is moved back.
- In a bill that never had a passage, or has dropped it, each of its sentences has to stand in one sentence, or in two neighboring ones of a section. Parts that can't be joined are each judged alone, by the shares above.
- Between parallel clauses, one word is taken to have changed. If "Each hauler must file a yearly report with the clerk" becomes "Each hauler must file a yearly bond. Each hauler must file a monthly report with the clerk", then "yearly" became "monthly", and only that sentence is followed.
- Among a list's items that differ only in sums and years, a place stays with the one that still has its year, whatever the sums, even if the highlight left the year out. Another list's item for that year doesn't take it. If none has it, the place has another old item's year only if the list is as long as before.
- A look-alike that was already in the bill never stands in for it, and nor do scraps that were.
- A drop is reported once, and a match that the previous version had doesn't restore it by being moved or by a new amount or negation, unless that gives it the place's last wording or more of the highlight. If 70% of the passage's last wording in that bill returns, or 70% of its original highlight, it's kept or altered, with `is_restored`.
- A copy is looked for by the original highlight and the latest wordings from up to 16 bills, including those that dropped it. If fewer bills have had it, places that were dropped earlier count too, up to 16 versions in all. A rejected place's wording isn't used. A copy's changes are from whichever is closest.
- A new follower is told about their own bill's later versions, and about copies in other bills' current texts.
- In a text so repetitive that one search would take more than a few seconds, only the closest parts are searched.
- An update shows the comments that overlap its quote or its added words, including those made later. A drop shows those from where the passage was last seen.
- To stop following a passage also removes its updates. Update numbers are never used again.

## Places
- A passage may have several places in a bill. The highlight is place 1, and new ones count on from there, in text order within a version. A version's updates for a passage come in order of place.
- Places that were stored before they had numbers are numbered in the order that they were found, and so are their updates.
- A match is a stretch that passes the rules for a copy, and overlaps no place. A row or an item that a closer match takes in isn't one. In a bill that has never had a place, every match is a new place, and is reported as copied.
- In any other bill, so is each match that a version brings in, unless it restores a dropped place. That includes text that was too far from the passage to be a match, and is amended into one.
- A match that the previous version had doesn't become a place by being moved or amended, unless it newly has all of the highlight's words, amounts aside. It also does if it newly has them with none between, or newly has the highlight's amounts as well. So a look-alike that isn't a place, or was rejected, is a new place once it's amended into the highlight's very wording.
- One version gives a passage at most five new places: the closest to the highlight, exact ones first, then those with its years and other sums, and the earliest on a tie. The rest are then matches that the bill already had.
- If two places could have the same text, the one whose last wording is closer has it, unless they differ only in sums and years and the text has the other's year. README.md has the rule for a tie.
- But a place whose amounts or negations change under its own caption, or after the same words of its sentence, doesn't lose that text to one that stood under another. Otherwise a changed amount would be reported as kept, against rule 2.
- A place that runs on into another stops short of it. One that comes to have part of the highlight's wording, where the rest stands too, takes all of it.
- Any place may be rejected. It leaves `places`, its updates stay, and so do places that were found by its wording. Its bill still counts as having had a place.
- A rejected place's text counts as a match that the bill already had, until it's cut, and never stands in for another place.

## Quiet passages
- A passage is ordinary until its member makes it quiet.
- While it's quiet, the feed hides its "kept" updates, unless they have `is_restored`, so it shows that a dropped place has come back unchanged. That goes for all of its places, for earlier updates, and for those with comments.
- Every update has the number that it would have had, so a feed's numbers may have gaps. `limit` and `has_more` count only the updates that are shown, and `after` may be a hidden one's number.

## Posting
- Bills and versions can't be edited or removed, so staff correct a mistake by posting another version. A bill's versions are in the order they were posted.
- A version that was stored before margins such as "2.14" were known is read without them too, though its `line_numbers` still says false. A stored passage that's nothing but a running header is dropped.
- A text has at most 5,000,000 bytes, its commentary 20,000, a comment 10,000, and a name or a label 500. A version has at most 2,000 comments, and a member follows at most 1,000 passages.
