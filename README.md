# Follow the Bill's Language

An HTTP service where members follow a passage of proposed law, and hear when its wording changes, vanishes or turns up in a different bill.
Staff post each version of the bills they track, with comments. Members highlight passages, and their feeds report each place that one has as **kept**, **altered**, **dropped** or **copied**, with the changed words and the comments that overlap.

## Running it

    stet build
    ADMIN_NAME=boss ADMIN_PASSWORD='a long password' tmp/main

It listens on http://127.0.0.1:8080 and keeps its data in data/. `HOST`, `PORT` and `DATA` change those. Then, in another shell:

    field() { python3 -c "import json, sys; print(json.load(sys.stdin)['$1'])"; }
    api() { curl -s -H "Authorization: Bearer $1" "127.0.0.1:8080$2" ${3:+--json} ${3:+"$3"}; }
    boss=$(curl -s 127.0.0.1:8080/login --json '{"name": "boss", "password": "a long password"}' | field token)
    ann=$(curl -s 127.0.0.1:8080/join --json '{"name": "ann", "password": "another password"}' | field token)

    house=$(api $boss /bills '{"name": "HB 1"}' | field id)
    senate=$(api $boss /bills '{"name": "SB 2"}' | field id)
    api $boss /bills/$house/versions '{"label": "Filed", "text": "SEC. 1. Each hauler shall pay a permit fee of $500."}'
    api $ann /passages '{"version": 1, "quote": "Each hauler shall pay a permit fee of $500."}'
    api $boss /bills/$senate/versions '{"label": "Amended", "text": "(c) Each hauler shall pay\na permit fee of $750.",
      "comments": [{"quote": "$750", "text": "We oppose the increase."}]}'
    sleep 1; api $ann /feed

Ann's feed says that her passage was `copied` into SB 2, that "500" became "750", and what staff think of that.

**Anyone who can reach the service may join, and can then read staff's comments.** If those are confidential, run it where only members can reach it.

The only admin may delete their own account. To add another admin, restart the server with `ADMIN_PASSWORD` and an `ADMIN_NAME` that no member has and that hasn't been given before.

## Routes
All but /join, /login and /healthz need a bearer token. Offsets count bytes of UTF-8, from `start` up to but not including `end`.

| Route | Who | What |
|-|-|-|
| `POST /join`, `POST /login` | anyone | Takes `name` and `password`, and returns the member's `id` and a `token` |
| `POST /logout`, `DELETE /me` | members | Ends the session, or deletes the account. That needs the `password` ten minutes after logging in |
| `PUT /staff/:id`, `DELETE /staff/:id` | the admin | Makes a member staff, or an ordinary member again |
| `POST /bills` | staff | Takes a `name` |
| `POST /bills/:id/versions` | staff | Takes `label` and `text`, and optionally `commentary`, `comments` and `line_numbers` |
| `POST /versions/:id/comments` | staff | Takes a selection and `text` |
| `DELETE /versions/:id/comments/:comment` | staff | Removes a comment |
| `GET /bills`, `GET /bills/:id/versions`, `GET /versions/:id`, `GET /versions/:id/comments` | members | What staff have posted |
| `POST /passages` | members | Takes a `version` and a selection, and follows that passage |
| `GET /passages`, `GET /passages/:id`, `DELETE /passages/:id` | members | Their own passages, with the `places` of each and whether it `is_quiet` |
| `DELETE /passages/:id/places/:place` | members | Rejects a place. It's 404 if that's unknown, already rejected or someone else's |
| `PUT /passages/:id/quiet`, `DELETE /passages/:id/quiet` | members | Makes a passage quiet, or ordinary again. It's 204 even if it already was, and 404 if it's unknown or someone else's |
| `GET /feed?after=N` | members | Their updates, oldest first, after the one whose `number` is N |

- A **selection** is an exact `quote`, or `start` and `end`. A quote that occurs twice needs its `start` too.
- **Lists** take a `limit` of up to 200. Apart from the feed, they return `next`, to send back as `from`.
- `line_numbers` says whether the text has them in its margin. If it's left out, the service works that out, and its reply says what it decided.
- A **place** is one stretch of one bill, and its number is its `place`. The highlight is 1.
- An **update** has its `place`, its `status`, the quotes `before` and `after`, the `changes` as `removed` and `added` quotes, and `comments`. Versions are checked in the background, and the feed's `is_checking` is true until that's done. For a member with 1,000 passages in a 5 MB bill, it took half a minute.
- The feed hides a **quiet** passage's "kept" updates, unless one `is_restored`, which means that a dropped place has come back. Numbers then have gaps, and `limit` and `has_more` count only what's shown. Making the passage ordinary shows them all again, so to see the earlier ones, read from an earlier `after`. A request passes over hidden updates at about 0.3 s a million.
- Send an `idempotency-key` header with a write to make it safe to retry.

## How amendments are read
NOTES.md says exactly what counts as a change, and gives the other limits.

**Insertions.** Up to 1,000 words may be inserted in a passage in one version or copy, if four of its words still stand on each side. They're shown as added, and followed from then on. Fewer will do if they're in the same sentence or item as the rest. Beyond that the passage is altered or dropped, and only its larger part is followed. The same goes for a far side that could be a coincidence: one with less than half of its clause left, or with no three words and marks in a row. If the insertion repeats the passage's first or last four words, the nearer ones may be taken for its edge. So may three of them, if the fourth is an amount, or if the text nearby has three that the insertion parted. And where two parallel clauses could be read as one with an insertion, or as a change of one word beside a look-alike, the word is taken to have changed. Likewise, a copy that differs only in its amounts or negations isn't joined to a neighbor that has the old ones, and nor are two neighbors that are each a copy alone.

**Scraps.** Bills share many stock phrases, so there's one more limit in a bill that doesn't have the passage now, because it never had it or has dropped it. There, each sentence of the passage has to be found in one sentence, or split between two neighboring sentences of a section. It's never gathered across a whole other sentence or a section's heading, and parts that can't be joined are each judged alone. Anything may still come between the passage's own sentences and labelled items. The rule can be wrong both ways:
- A real copy that's spread over three sentences, or has a whole sentence put into its middle, is missed or found only in part. That doesn't apply to one that has only been renumbered.
- Two unrelated sentences that are neighbors in a section can still pass for a copy. And a single scrap passes if it has 70% of the passage by itself. A dropped passage that returns with less is missed.
- If one version both drops a sentence and brings in new scraps of it, that's read as an amendment with insertions.

**Places with the same wording.** If two places could have the same text, the one whose last wording is closer has it, unless the text has the other's year. On a tie, as between identical wordings, one that stands comes before one that's dropped, then the one whose surroundings match, and then the lower number. So identical places that are moved, or that stand side by side, may trade numbers. If one is cut, the other may be the one that's reported as dropped, even if the one that was cut had been rejected. Places that differ only in their amounts, and trade those, are kept as having moved, unless each has a caption or a year of its own.

**Look-alikes.** A match that goes in the version which brings in another is read as having been moved and amended, so the other is a new place only if it newly has the highlight's words. A match that a bill already has isn't reported later, even if it was a sixth in one version, or was there before bills could have several places. Highlight it to follow it. Renumbering can join scraps into a match, which may be a new place if that version also changes the text near it. If dozens of alike places are all moved and amended at once, some may be dropped.

**Rejected places.** A rejected place's text is known for as long as each version has it. If it's cut and later returns, it may be reported anew, and so may one that was already dropped when it was rejected.

**Many places.** Their number is unlimited, and each that's dropped, amended or moved takes a search of a new version of its bill. 200 took up to ten seconds in a 5 MB bill, and six minutes in one that was nothing but look-alikes, while that member's feed waited. A check also holds each version where one of the bill's dropped places was last seen, at about 110 MB for 5 MB of text. Rejecting a dropped place ends both costs.

**Returns.** If a sentence or item of the highlight is missing in a bill, and a version puts 70% of it right next to the followed text, on its old side, it's shown as added and followed from then on. Labels and headings may stand between, with up to 40 words of titles. One that returns anywhere else isn't looked for, unless that's inside the followed text, where it's an insertion. If a look-alike goes in the version that brings the sentence back amended, that may be read as the look-alike having moved, which adds nothing.

**Sentences.** One ends at a period, "?" or "!" before a capital, a label or an amount, so a caption counts as one, and a list whose items end in semicolons is one. The period after an initial, or after an abbreviation in src/vocabulary.stet, ends one only before a label or a word such as "The" or "Each". Any other abbreviation ends one if a capital follows. A "Subd." is part of its section. Where no sentence has clearly ended, a heading that's out of sequence may be read as a cross-reference, and then it doesn't part two sections.

**Openings.** If a passage began its sentence or labelled item, new words before it there are added to it and followed, as in "Up to $500,000". A sentence also begins after a caption's ".—", and after a clause that introduces a law's text, such as "is amended to read:". A label isn't new words, and nor is the text that was already before the passage, when only a label or a period has gone from between them. A title with no period is part of the sentence after it, unless that begins with a word such as "The" or "Each". So such a title may be shown as added, and a passage that was highlighted after one gains nothing.

**Provisos.** If a passage ended its sentence or item, and that now goes on after a semicolon or a colon, as in ": Provided, That", the new words are added to it and followed. The clause that already followed the passage isn't new, when only a label has gone or a period has become a semicolon.

**Endings.** If a passage ended at the last word of its sentence or labelled item, new words before the closing mark are added to it and followed, as in "$500 to $5,000", whether or not that mark was highlighted. A highlight that ends in mid-sentence gains nothing.

**New items.** If a passage ran to its sentence's end, and a labelled list now opens within it or within words added to it, every item in that sentence is quoted and followed. A passage that's just one item gains none of the others.

**Rows and years.** A row, a labelled item or a year that's inserted in a passage is added, and the old first and last ones are still followed. Among items that differ only in sums and years, a passage stays with the one that still has its year, whatever the sums. That holds even if the years were what moved: when each sum is put off by a year, a follower of 2028's item is told that 2028's sum has changed. A year is a figure from 1900 to 2200 that isn't a sum.

**Brackets.** A bracketed number is an amount after a row of dots, and in mid-sentence if it neither starts nor continues a list. So a lone "(1)" in mid-sentence is wording, and an amount that happens to be its list's next number may be taken for a label. Square brackets aren't read as striking text out: a passage that's struck only by square brackets around it and its neighbors is reported as kept.

**Lists.** A negation that's added to or taken from the clause that opens a list alters every labelled item in it, at any depth. That clause is the one just before the first label. If it ends in a period, it has to say "following", "follows" or "below". A list runs until the next heading, the next label of an outer list, or a sentence that opens a new list with the same kind of label. So an unlabelled paragraph after the last item is taken to be part of it, which can be a false alarm. Only a list that's written as one sentence, as in "(1) dig; or (2) sell.", ends at its period.

**Closing words.** A labelled list that's one sentence may go on after its items, as in "Any person who (1) …; or (2) …, shall be liable". A negation that's added to or taken from those words alters every item, at any depth. They begin at the last item's first comma, semicolon, colon or dash that doesn't just lead to another label, and they run to the end of the sentence or the next label of an outer list. So if the last item has a comma of its own, a negation after it alters the other items too, which is a false alarm. And one that comes before any such mark, as in "(2) delivers food shall not be liable", counts only for the last item.

**Labels.** A "-" or "–" before a word is a label, as "•" is. But where it could be inside a clause it's wording, and numbering it is reported. That's so if the item before it has no closing mark. Before a figure it's a minus sign, so in "may not charge the following: - $5 for each van. - $9 for each bus.", the "not" is missed for the second item. It's wording after an abbreviation's period too, as in "9 a.m. - noon", unless a capital follows and the section has had such a label. "I.A." is a label only at an item's start and in sequence with another, so a lone one is wording. The other way, a sentence that begins "I.D. cards" in item "I.C." is taken for the next item.

**Negations outside a highlight.** Only those in src/vocabulary.stet count, so "eligible to" can become "ineligible to" just before a passage that's kept. Nor does a negation count if it's parted from the passage by a dash after it, by a semicolon in brackets or by more than 300 words, unless it's in the words that open or close a labelled list.

**Printed bills.** A margin may read "14", "2.14", "2-14" or "line 14". Numbers on only every fifth line are read as wording. In a text with line numbers, the page number and running header between two pages aren't wording, though quotes include them. An unnumbered line there is a header if it's the first after the page number or a form feed, or if it names the bill, its printing or the page, by a word in src/vocabulary.stet such as "H.B.", "Session" or "Page". Before the page's end it may have no other words. But a line is always wording if it has a row of dots, a currency or percent sign, a negation, or a figure that isn't beside one of those words or after "No.". So a header such as "LCO 1234" is a false alarm when it moves. The other way, a row with no figure that takes a header's place is ignored, and so is a lone figure that takes a page number's.

## What's proved, and what isn't
The proofs assume that the store and sign-in libraries work. Three jobs that they rely on are only tested:
- **Reading a text:** telling wording from numbering, knowing an amount or a negation, and seeing where sentences, lists and closing words begin and end.
- **Finding a passage:** which stretch of a version it is, where its edges are, and whether it's there at all.
- **Joining the steps up:** that the routes and the background check give each step the right data, and store or send its answer.

So it isn't proved that every changed amount or added negation is reported, or that renumbering and rewrapping never are. REVIEWS.md has cases where each goes wrong.

Proved:
- **What counts with a passage.** Besides its own words, these count, and no others: the negations in its clause or the one that opens its unlabelled list, within 300 words; those in the words that open or close its labelled lists; and the rest of an amount that it begins or ends in. That last part is proved only for an unbroken run of numbers and units, which leaves out "and fifty cents" after "five dollars". src/bearing.stet has the exact rules.
- **What "kept" means.** A passage is kept only if its words, and those that count with it, are the same as before. It's always kept if those are the same, and so are the clauses that lead into it and close its lists.
- **A negation that moves.** A passage isn't kept if a word before it, or in its list's closing words, has crossed a negation, as when "is not licensed may" becomes "is licensed may not". That's proved for an uncommon word that each version has there once. Other moves are only tested.
- **The changed words.** An altered passage has at least one change, and making the changes to the earlier words gives the later ones. That they're the fewest or the most natural is only tested, as is which words are shown for a negation that moved.
- **One exception to those three rules.** What follows a passage isn't compared if it has only been renumbered. That never excuses a negation or an amount that the other version has nowhere after the passage. Nor does it excuse a period that has simply gone or come, if that's the first difference there. That it excuses nothing but renumbering is only tested.
- **The status.** Checking a version gives one result for each place that its bill still has, and none for another bill's. The status and the changes come from comparing the earlier wording with the very words that are quoted. Only a new place is a copy, a version gives a passage at most five of those, and a dropped place isn't dropped again.
- **The feed.** An update shows the place, the status and every change that was stored, and quotes each side from its own version. Looking up the comments on a stretch finds all that overlap it, and no others. Which stretches are looked up is only tested, as is the place of an update from before places had numbers.
- **Quiet passages.** An update is hidden exactly when its member has made the passage quiet, and it's kept without being restored. Any other is shown in full, with its own number. Making a passage quiet or ordinary changes nothing else that's stored.
- **Quotes.** A quote's text is exactly the posted text between its offsets, and no route changes or removes a posted version.
- **Several places.** Recording a version moves each place to where it was found, leaves those with no result as they were, and adds new ones after the last, so no number is used again. The wordings picked for a bill's next search include the last of each followed place there, and the highlight once one of them has changed.
- **Rejecting.** It's refused for just the places that are unknown or already rejected, and it changes no other. Recording a version never undoes it. A check's results become updates for all places that aren't rejected, and no others, in order of place. The wordings picked to look for copies are only the highlight's and those of places that aren't rejected.
- **Who may do what.** Only staff can change a bill, a version or a comment. A member's passages and updates can be changed or opened only by a request or a background check that acts for that member. That only the admin appoints staff is only tested, and so is that nobody else can see which passages are quiet.

Checked on every write: no place has two updates for one version, and the limits on comments and passages.

Only tested, in more detail:
- That renumbering, rewrapping, line numbers and running headers leave the wording the same, and that no other word is taken for them. Bills full of citations, dates and names are drawn, printed in many ways and amended, and the member's update is checked. These go by English drafting conventions, and NOTES.md and the section above give the cases that they can't tell apart.
- Where a passage went, including across insertions, at its edges, past a semicolon or a colon and among look-alike provisions. That takes in the new words before it, the sentences that return beside it, and the share that restores it.
- That a whole sentence gains every sum that's added to it, that an item gains none of its neighbors, and that a passage keeps its rows and its year, also in drawn lists and tables.
 which five are chosen, that places never overlap, and that no look-alike hides the highlight's wording, also in drawn bills of look-alikes that are added, cut, amended, moved and rejected.
- That a check which was under way when a place was rejected isn't saved.
- Where a sentence ends, and that one isn't gathered from scraps, also in bills that are drawn from real stock phrases.
- That each version is reported once and in order, against a plain model and through crashes, disk faults and races.
- That a feed is whole again once its passages are ordinary, and that paging gives each shown update once and in order, against the same model. test/quiet.stet pages past 100,000 hidden ones on the built server.
- That no count or refusal tells one member what another follows.
- The largest bill, passage and insertion, on the built server, by test/largest.stet, and the largest bill of look-alikes by test/twins.stet. slow/many_bills.stet, which the gate doesn't run, tries more large bills than fit in memory.

## The code
A text becomes words in src/tokens, margins, pages, numbering, brackets, numerals, lists, closings, sentences and wording. src/alignment, pieces, scraps, search, landmarks, tracing, years, rows, edges, openings, continuations, items, neighbors and returns find where a place went. src/placing lays out all of a bill's places: src/rivals keeps them apart, and src/copies, arrivals and fidelity find new ones. src/excerpts gathers the words that bear on each, src/changes, joints, negations, rewording and edits compare it, and src/passage keeps them. src/checking runs that for each member. The other modules are the routes and the stored data.
