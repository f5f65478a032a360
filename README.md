# Follow the Bill's Language

A proposal that dies in one bill often reappears inside another. This HTTP service lets a trade association's members follow a passage of proposed law wherever it goes.

Staff post each version of the bills that they track, with comments, and members highlight the passages that they care about. The service looks for those passages in every new text. Each member's feed then reports them as **kept**, **altered**, **dropped** or **copied** elsewhere, with the changed words and the staff comments that overlap. Renumbering and rewrapping don't count as changes, while a changed amount or an added negation does. The [known limits](#known-limits) say where the service gets that wrong.

## Running it
Build the server, which takes a few minutes, and start it with its first admin:

    stet build
    ADMIN_NAME=boss ADMIN_PASSWORD='a long password' tmp/main

It listens on http://127.0.0.1:8080 and keeps its data in data/. `HOST`, `PORT` and `DATA` change those.

Then run this in another shell, which needs curl and Python 3. Ann joins and follows a sentence of one bill, and staff post a second bill that has it with a higher fee.

    field() { python3 -c "import json, sys; print(json.load(sys.stdin)['$1'])"; }
    api() { curl -s -H "Authorization: Bearer $1" "127.0.0.1:8080$2" ${3:+--json} ${3:+"$3"}; }
    boss=$(curl -s 127.0.0.1:8080/login --json '{"name": "boss", "password": "a long password"}' | field token)
    ann=$(curl -s 127.0.0.1:8080/join --json '{"name": "ann", "password": "another password"}' | field token)

    house=$(api $boss /bills '{"name": "HB 1"}' | field id)
    senate=$(api $boss /bills '{"name": "SB 2"}' | field id)
    filed=$(api $boss /bills/$house/versions '{"label": "Filed",
      "text": "SEC. 1. Each hauler shall pay a permit fee of $500."}' | field id)
    api $ann /passages '{"version": '$filed', "quote": "Each hauler shall pay a permit fee of $500."}' > /dev/null
    api $boss /bills/$senate/versions '{"label": "Amended", "text": "(c) Each hauler shall pay\na permit fee of $750.",
      "comments": [{"quote": "$750", "text": "We oppose the increase."}]}' > /dev/null
    sleep 1; api $ann /feed

Ann's feed says that her passage was copied into SB 2, that "500" became "750", and what staff think of that. It's indented here, and your ids and times will differ.

    {
      "updates": [{
        "number": 1,
        "passage": "06648cd4d696805e9528fc8954339bd7",
        "place": 2,
        "status": "copied",
        "is_restored": false,
        "bill": "06648cd4d40640a2a385383d20630492",
        "bill_name": "SB 2",
        "version": 2,
        "version_label": "Amended",
        "version_commentary": "",
        "posted_at": "2027-01-08T10:58:09.311Z",
        "before": {"version": 1, "start": 8, "end": 51, "text": "Each hauler shall pay a permit fee of $500."},
        "after": {"version": 2, "start": 4, "end": 47, "text": "Each hauler shall pay\na permit fee of $750."},
        "changes": [{
          "removed": {"version": 1, "start": 47, "end": 50, "text": "500"},
          "added": {"version": 2, "start": 43, "end": 46, "text": "750"}
        }],
        "comments": [{
          "id": "06648cd4d6d118544900bce3018cdd3a", "version": 2, "start": 42, "end": 46,
          "text": "We oppose the increase.", "posted_at": "2027-01-08T10:58:09.311Z"
        }]
      }],
      "has_more": false,
      "is_checking": false
    }

**Anyone who can reach the service may join, and can then read staff's comments.** If those are confidential, run it where only members can reach it.

To add another admin, restart the server with `ADMIN_PASSWORD` and an `ADMIN_NAME` that no member has and that hasn't been given before.

## What's proved, and what's only tested
In short, it's proved that quotes are exact, that an update's status and changed words are true of the text that it quotes, and that only the right people can change things. It isn't proved that every changed amount or added negation is reported, or that renumbering and rewrapping never are, because three jobs are only tested:
- **Reading a text** means telling wording from numbering, knowing an amount or a negation, and seeing where sentences, lists and closing words begin and end.
- **Finding a passage** means deciding which stretch of a version it is, where its edges are, and whether it's there at all.
- **Joining the steps up** means that the routes and the background check give each step the right data, and store or send its answer.

The proofs also assume that the store and sign-in libraries work. [The checks in detail](#the-checks-in-detail) lists each proof and test. `stet prove --thorough` and `stet test --thorough --scripts` run them.

## Routes
All but /join, /login and /healthz need a bearer token. Offsets count bytes of UTF-8, from `start` up to but not including `end`.

| Route | Who | What |
|-|-|-|
| `POST /join`, `POST /login` | anyone | Takes `name` and `password`, and returns the member's `id` and a `token` |
| `POST /logout`, `DELETE /me` | members | Ends the session, or deletes the account. That needs the `password` ten minutes after logging in |
| `PUT /staff/:id`, `DELETE /staff/:id` | the admin | Makes a member staff, or an ordinary member again |
| `POST /bills` | staff | Takes a `name` |
| `POST /bills/:id/versions` | staff | Takes `label` and `text`, and optionally `commentary`, `comments` and `line_numbers` |
| `POST /versions/:id/comments` | staff | Takes a selection and `text` |
| `DELETE /versions/:id/comments/:comment` | staff | Removes a comment |
| `GET /bills`, `GET /bills/:id/versions`, `GET /versions/:id`, `GET /versions/:id/comments` | members | What staff have posted |
| `POST /passages` | members | Takes a `version` and a selection, and follows that passage |
| `GET /passages`, `GET /passages/:id`, `DELETE /passages/:id` | members | Their own passages, with the `places` of each and whether it `is_quiet` |
| `DELETE /passages/:id/places/:place` | members | Rejects a place. It's 404 if that's unknown, already rejected or someone else's |
| `PUT /passages/:id/quiet`, `DELETE /passages/:id/quiet` | members | Makes a passage quiet, or ordinary again. It's 204 even if it already was, and 404 if it's unknown or someone else's |
| `GET /feed?after=N` | members | Their updates, oldest first, after the one whose `number` is N |

- A **selection** is an exact `quote`, or `start` and `end`. A quote that occurs twice needs its `start` too.
- **Lists** come in the order that their items were made, and take a `limit` from 1 to 200. Apart from the feed, they return `next`, to send back as `from`. It's null on the last page.
- `line_numbers` says whether the text has them in its margin. If it's left out, the service works that out, and its reply says what it decided.
- A **place** is one stretch of one bill, and its number is its `place`. The highlight is 1.
- An **update** is about one place in one version, as in the example above. `is_restored` means that a dropped place has come back. Versions are checked in the background, and the feed's `is_checking` is true until that's done.
- The feed hides a **quiet** passage's "kept" updates, unless one `is_restored`. Numbers then have gaps, and `limit` and `has_more` count only what's shown. Making the passage ordinary shows them all again, so to see the earlier ones, read from an earlier `after`.
- Send an `idempotency-key` header with a write to make it safe to retry.

NOTES.md has the exact rules for what counts as a change and how a passage is followed, and the limits on sizes.

## Known limits
The service reads a bill by English drafting conventions, and these are the cases that it's known to get wrong. Missed changes come first, since they matter most: a quiet passage's feed hides a wrong "kept" altogether.

- **Missed changes in a passage**
  - Cutting the longer of two followed sentences drops both. If "Each hauler shall pay a permit fee of $500." is all that's left, raising that fee gives no update.
  - If two followed sentences trade places, one is shown as removed and is no longer followed. When that same fee sentence moves after a longer one, a later $900 is kept.
  - An amount that goes on outside the highlight can be missed if "and" joins it on. An opening "fifty dollars" is kept when it becomes "one hundred and fifty dollars". So is a closing "five dollars" in mid-sentence that gains "and fifty cents".
  - A name that ends a sentence with no "shall", "may", "must" or "means" is taken for a heading. "A person is eligible if enrolled in Medicare Part B." is kept when that becomes "Part D."
  - A figure or initials that could be a label are ignored. "The weights in tons are 20; 30; 40." is kept when it ends in 60. The same can go for an amount "(3)" in a list's item (2), and for "I.D. cards" at the start of a sentence in item "I.C."
  - An item that has lost its label ends in mid-sentence, so new words at its end are kept, as when "keep a record of every load" gains "over 5 tons" before its semicolon.
  - Added words stop at an abbreviation that src/vocabulary.stet lacks. When "$500" gains "per 100 lbs. plus $900 a truck", only "per 100 lbs" is added, and a later change to the $900 is kept.
  - When a passage's last labelled item is cut, a neighbor whose sum changes can take its place. Cutting "(2) $200 … Boston" as Camden's $300 becomes $350 reads as a rise from 200 to 350, and Camden's item is followed from then on.
  - Two places with no caption or year of their own can hide each other's amounts. If one "The fee is $… for each year." goes from $500 to $900 and the other from $300 to $500, the feed says that $500 is kept and that $300 became $900. If they trade fees, both are kept.
  - Outside a highlight, only the negations in src/vocabulary.stet count. A passage is kept when "eligible to" becomes "ineligible to" just before it, or "shall" becomes "shouldn't".
  - Nor does a negation count if it's parted from the passage by a dash, by a semicolon in brackets or by more than 300 words, unless it's in the words that open or close a labelled list. So "—but not on Sunday" is missed after a highlight that ends in mid-sentence.
  - A negation can miss a list's items. It does in "A hauler may not do any of these things.", which ends in a period and doesn't say "following". In "(2) delivers food shall not be liable", which has no comma, it counts only for item 2. In "may not charge the following: - $5 for each van. - $9 for each bus.", the dashes are read as minus signs, so it misses the second item.
  - Square brackets aren't read as striking text out. A sentence in the middle of "[… Each hauler shall pay a permit fee of $500. …]" is kept.
  - Between two printed pages, a row with no figure that takes a header's place is ignored, as "Broker permits" would be. So is a lone figure that takes a page number's.
  - After an insertion of more than 1,000 words, such as a long new subsection, the passage is altered or dropped, and only its larger part is followed. The same goes for a far side that could be a coincidence, because it has less than half of its clause left, or no three words and marks in a row.
  - If an insertion repeats the passage's first or last four words, such as "Each hauler shall pay", the nearer ones may be taken for its edge. So may three of them, if the fourth is an amount, or if the text nearby has three that the insertion parted.
  - A sentence that was cut from a passage is looked for only beside the rest or inside it, so a fee that comes back three sections later is missed. So may one be that returns amended just as a look-alike goes.
- **Missed copies**
  - A copy is missed, or found only in part, if one of its sentences is spread over three or has another put into its middle, such as "The commissioner may waive the fee." So is a copy that has two sentences of about equal length in the other order.
  - A match that a bill already has isn't reported later. That goes for a second copy in the version that was highlighted, the sixth that one version brings in, and one from before bills could have several places. Highlight it to follow it.
  - A match that goes in the version which brings in another is read as having been moved and amended. So if an unfollowed fee on brokers gives way to one on dealers, that's a new place only if it newly has the highlight's words.
  - Whether a copy is found can depend on the order of posting. If a passage is amended well away from its highlight, a bill with that later wording is found only if it was posted after the amendments.
- **False alarms**
  - A line break after the hyphen of a closing "R-1." or "27-a." is reported as a change.
  - Some numbering is read as wording, so renumbering it is a change. That's so for "25-17-701.", "ARTICLE FOUR.", "(am)", "(1.5)" and a lone "I.A.". It is too for a bare "4." straight after a colon or a title with no period, and for a dash after an item with no closing mark.
  - A lone "(1)" in mid-sentence is wording, so cutting "pay (1) a fee; and (2) a tax" down to one item shows it as added.
  - A cross-reference that goes from "subsection (b)" to "subsection (c)" is a change, even if a renumbering caused it.
  - Many running headers are read as wording, so they alter a passage when they move. Examples are "[2]", "•HR 1234 IH", "S. 1234--A 2" and "LCO 1234". The same goes for line numbers on only every fifth line.
  - A row that begins with a year, such as "2028 ..... $500 for each truck", is altered when the sum in the row above changes.
  - If a list's last item has a comma of its own, as in "(2) sell, if dry", a negation that's added after it alters the other items too.
  - An unlabelled paragraph after a list is taken to be part of the last item, so it's altered when "may do the following:" gains a "not".
  - A title with no period may be shown as added, as "Rural grants" is before "$500,000 is appropriated". A passage that was highlighted after such a title gains no new words at its start.
  - Stock phrases can pass for a copy, if one sentence or two neighbors in a section have 70% of the passage. One that begins "The commissioner of health shall award grants" may be next to one that ends "to rural hospitals for the purchase of ambulances". Renumbering can join such scraps, which may then be a new place if the text near them changes too. If one version both drops the sentence and brings in scraps of it, that's read as an amendment.
  - Identical places that are moved, or that stand side by side, may trade numbers. If one of two identical fee sentences is cut, the other may be reported as dropped, even if the one that was cut had been rejected. If dozens of alike places are all moved and amended at once, some may be dropped.
  - A rejected place may be reported anew if version 2 cuts its text and version 3 brings it back. So may one that was already dropped when it was rejected.
- **Slow checks**
  - A member's feed waits for its check. For 1,000 passages in a 5 MB bill, that took half a minute, and 66 s with half of them amended. Where every sentence had the same stock phrases, 20 passages took 30 s, and 1,000 hadn't finished after 18 minutes.
  - A passage may have any number of places, and each that's dropped, amended or moved takes a search of its bill's new version. 200 took up to ten seconds in a 5 MB bill, and six minutes in one that was nothing but look-alikes. A check also holds each version where a dropped place was last seen, at about 110 MB for 5 MB of text. Rejecting a dropped place ends both costs.
  - A request for the feed passes over hidden updates at about 0.3 s a million.
- **Accounts**
  - Nobody approves a new member, so a stranger can join and read staff's comments.
  - The only admin may delete their own account, and adding another then takes a restart.

## The checks in detail
These are proved:
- **What counts with a passage.** Besides its own words, these count, and no others: the negations in its clause or the one that opens its unlabelled list, within 300 words; those in the words that open or close its labelled lists; and the rest of an amount that it begins or ends in. That last part is proved only for an unbroken run of numbers and units, which leaves out "and fifty cents" after "five dollars". src/bearing.stet has the exact rules.
- **What "kept" means.** A passage is kept only if its words, and those that count with it, are the same as before. It's always kept if those are the same, and so are the clauses that lead into it and close its lists.
- **A negation that moves.** A passage isn't kept if a word before it, or in its list's closing words, has crossed a negation, as when "is not licensed may" becomes "is licensed may not". That's proved for an uncommon word that each version has there once. Other moves are only tested.
- **The changed words.** An altered passage has at least one change, and making the changes to the earlier words gives the later ones. That they're the fewest or the most natural is only tested, as is which words are shown for a negation that moved.
- **One exception to those three rules.** What follows a passage isn't compared if it has only been renumbered. That never excuses a negation or an amount that the other version has nowhere after the passage. Nor does it excuse a period that has simply gone or come, if that's the first difference there. That it excuses nothing but renumbering is only tested.
- **The status.** Checking a version gives one result for each place that its bill still has, and none for another bill's. The status and the changes come from comparing the earlier wording with the very words that are quoted. Only a new place is a copy, a version gives a passage at most five of those, and a dropped place isn't dropped again.
- **The feed.** An update shows the place, the status and every change that was stored, and quotes each side from its own version. Looking up the comments on a stretch finds all that overlap it, and no others. Which stretches are looked up is only tested, as is the place of an update from before places had numbers.
- **Quiet passages.** An update is hidden exactly when its member has made the passage quiet, and it's kept without being restored. Any other is shown in full, with its own number. Making a passage quiet or ordinary changes nothing else that's stored.
- **Quotes.** A quote's text is exactly the posted text between its offsets, and no route changes or removes a posted version.
- **Several places.** Recording a version moves each place to where it was found, leaves those with no result as they were, and adds new ones after the last, so no number is used again. The wordings picked for a bill's next search include the last of each followed place there, and the highlight once one of them has changed.
- **Rejecting.** It's refused for just the places that are unknown or already rejected, and it changes no other. Recording a version never undoes it. A check's results become updates for all places that aren't rejected, and no others, in order of place. The wordings picked to look for copies are only the highlight's and those of places that aren't rejected.
- **Who may do what.** Only staff can change a bill, a version or a comment. A member's passages and updates can be changed or opened only by a request or a background check that acts for that member. That only the admin appoints staff is only tested, and so is that nobody else can see which passages are quiet.

It's checked on every write that no place has two updates for one version, and that the limits on comments and passages hold.

These are only tested:
- That renumbering, rewrapping, line numbers and running headers leave the wording the same, and that no other word is taken for them. Bills full of citations, dates and names are drawn, printed in many ways and amended, and the member's update is checked. These go by English drafting conventions, and the known limits give the cases that they can't tell apart.
- Where a passage went, including across insertions, at its edges, past a semicolon or a colon and among look-alike provisions. That takes in the new words before it, the sentences that return beside it, and the share that restores it.
- That a whole sentence gains every sum that's added to it, that an item gains none of its neighbors, and that a passage keeps its rows and its year, also in drawn lists and tables.
- Which text each of several places has, which matches are new, which five are chosen, that places never overlap, and that no look-alike hides the highlight's wording, also in drawn bills of look-alikes that are added, cut, amended, moved and rejected.
- That a check which was under way when a place was rejected isn't saved.
- Where a sentence ends, and that one isn't gathered from scraps, also in bills that are drawn from real stock phrases.
- That each version is reported once and in order, against a plain model and through crashes, disk faults and races.
- That a feed is whole again once its passages are ordinary, and that paging gives each shown update once and in order, against the same model. test/quiet.stet pages past 100,000 hidden ones on the built server.
- That no count or refusal tells one member what another follows.
- The largest bill, passage and insertion, on the built server, by test/largest.stet, and the largest bill of look-alikes by test/twins.stet. slow/many_bills.stet, which the gate doesn't run, tries more large bills than fit in memory.

## The code
These modules are in src/.

| Job | Modules |
|-|-|
| Reading a text into words | wording runs tokens, margins, pages, numbering, lists and closings |
| Telling labels from wording | numbering asks headings, brackets, references, dashes, bare_labels and numerals, which share context, labels and periods |
| Sentences, items and what joins them | sentences, segments and joints |
| Finding text that's like a passage | search runs alignment, pieces and scraps |
| Deciding which match is its own | tracing and siblings, with landmarks, years, scores and gists |
| Settling a match's ends | extents runs rows, edges, neighbors, openings and continuations, with items and matching |
| Laying out all of a bill's places | placing runs rivals, which keeps them apart, and copies, arrivals and fidelity, which find new ones |
| Comparing two wordings | excerpts gathers the words that bear on each, for changes, regrouping, negations, rewording and edits |
| Keeping each member's passages up to date | checking and passage |

The other modules are the routes and the stored data. A rule's tests are beside its module, as those on provisos are in src/continuations.tests. Tests take a passage through versions with src/histories.tests, or drive the real server with src/scenes.tests and src/readers.tests.
