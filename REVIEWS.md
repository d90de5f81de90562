# Reviews

Each describes the program at its own commit. Of their bugs, only the second review's 3, 4 and 5 still stand. README.md and NOTES.md have today's rules.

## 2027-01-08, at 3d86e76

Two bugs, both in the search and both on uncommon text. None in the handling of titles.

Tried on the built program:
- Names with accents, ligatures, signs, invisible characters and other scripts, as pages and as titles. Phrases split at the edge of each rule. Each mistake in titles.txt.
- 60 random histories of 7 releases, with and without titles. All 1,111 covers and their reports agreed with a separate check, and no title changed the register. A part return, on the due date and the day after.
- Eight releases at once, releases killed part way, a register cut short or restored, links, and a bundle's own file tendered as an exhibit.
- Size: 32,000 titled exhibits were released in 9 s. Thousands of pages of figures or recurring lines took under 1 s to plan. 4,000 orders withholding from 80,000 pages took 15 s, and a quarter of each took 1 s.

### Bugs

In both, the order has `hide from: public`, and the exhibit is due to the public.

**1. A sign or raised mark hides a phrase from the search, if the word before it ends in a subscript.** The order has `phrase: CO2 Holdings`, and the exhibit is:

    CO₂ Holdings paid.
    CO2™ Holdings paid.
    CO₂™ Holdings paid.
    CO₂¹ Holdings paid.

All four should be blacked out. The program takes "CO₂" for "CO2", and README.md says that a match crosses "a sign or a raised mark after a word". `release` blacked out the first two, and sent the last two as written, with no warning. "CO₂™ Holdings" is also missed by `word` and in a title, and a page that was sent with it before the order isn't recalled. `phrase: CO₂ Holdings` finds all four.

**2. A phrase is missed across a line number whose digits aren't ASCII.** The order has `phrase: Jane Citizen`, and the exhibit is:

    Jane Citizen spoke.
    １１ I saw Jane
    １２ Citizen leave.

Both mentions should be blacked out, as they are with "11" and "12". README.md says that "digits that begin a line may be a line number", and the program takes these for digits elsewhere: `word: 12` hides "１２". `release` sent the second mention as written, with no warning. It did the same with the Arabic "١١" and "١٢", and with 山田太郎 split over lines "１" and "２".

### For the owner to decide

README.md or NOTES.md allows each of these, but each could hurt someone. All were seen.

1. **A recall's cover can give away the name that the recalled page hid.** With "Jane Citizen" hidden from `public`, the website is sent "Statement of █████". Change its audience to `suspended`, which has no installments. A plain `release` recalls its pages under a cover that says "Statement of Jane Citizen", and warns only about the audiences. Likewise, once the order is deleted, a reminder is planned that gives the name to someone who is no longer listed. Should a title need `--uncover`?
2. **An order made after a title went out recalls nothing.** If the name is only in the title, `release` says that the phrase "matches nothing in any exhibit", and "Nothing new". Nobody is told that the public's cover has it. Should staff at least be warned?
3. **An exhibit that's withheld in full keeps its title.** Under `withhold: exhibit 1`, the public got "Psychiatric report on Jane Citizen", which was also the whole of its first page.
4. **The splits that README.md lists as missed go out with no warning,** if the name is found anywhere else. Some are ordinary: a footnote of four lines, a name that wraps in a table's cell, "Jane1 Citizen", and a transcript whose lines begin with times, as in "10:15:01 Jane", "10:15:02 Citizen".
5. **A near copy of a withheld page goes out with no warning, and the program makes such copies itself.** Tender the lawyers' exhibit-1.txt from a bundle as exhibit 2. Its stamps make each page differ, so the public gets the withheld page in full.
6. **An old backup of register.json is accepted once the later bundles have been moved away.** A second bundle 2 was written, and someone who had the name from the first got no recall. README.md warns of this only for a register that's lost.
7. **A slip in orders.txt doesn't stop a new exhibit.** If the file is emptied, the exhibit goes out in full with no warning. `phrase: Jane Citizen # the deckhand` gets a warning, but the same run writes the bundle with the name and records it as sent.

Neither file mentions these, which an owner might accept:
- Inside a longer word, an added space defeats a phrase. `phrase: McDonald` hides "Mc Donald" and "McDonalds", but not "Mc Donalds".
- `word` can hide too much. `word: Ed` blacks out the end of "report-", "ed" on two lines. Hindi's vowel signs count as accents, so `word: राम` (Ram) hides "रोम" (Rome).
- An empty exhibit, as a failed conversion leaves, is released as one blank page with no warning, and its number can't then be given the real text.
- A link that leaves the inquiry's folder, or an exhibit's link that leaves exhibits/, is safely refused, but with advice about package.stet that staff can't follow.

## 2027-01-08, a second review, at 95884d3

Five more bugs. The first can lose a recall and the second sends a restricted phrase. The code is as the review above found it, so its two bugs stand.

Tried on the built program:
- A release whose report can't be written or is interrupted, one that meets a limit on file size, an order made after a release was cut off, and links at bundles/ and its draft.
- Twelve settings of `TZ`, malformed dates, page lists and fields, numbers up to 2⁶³, control characters in a name, and a recipient who is renamed and then removed.
- Each kind of line break, marks at the start of a line, Japanese and Korean names, and UTF-16. 1,500 inquiries of random awkward characters gave no panic, leaked no planted phrase, and had nothing new on a second run.
- Size: many phrases (bug 3). 500 recipients of 200 exhibits took 8 s, 300 bundles in a row 17 s in all, 20,000 exhibits that share a withheld cover 3 s, and 100 restricted numbers in a column of 50,000 took 4 s.

### Bugs

Each order has `hide from: public`, and the exhibits are due to the public.

**1. If a release fails while it prints its report, running it again may never name its bundle.** Release an exhibit whose pages are "Jane Citizen spoke." and "Tom Nguyen spoke." Restrict "Jane Citizen", release, and let that notice fall overdue. Then restrict "Tom Nguyen", and run:

    tmp/main release FOLDER --remind > /dev/full
    tmp/main release FOLDER --remind

The first run records bundle 3, with the recall of page 2, and fails. The second should name bundle 3. README.md says "If a release fails or is cut off, run it again, and send any bundle that it names", and that "the next run names a bundle whose release failed". It wrote bundle 4, with only a reminder, said to send bundles/0004, and never mentioned bundle 3. So staff who follow README.md never send that recall, and the register has it as sent.

The same happened after Ctrl-C during a report of 2,000 exhibits that was waiting for its reader, as under a pager. It also happened without `--remind`, when an installment gained an exhibit between the two runs. The failed run exits with 101, where README.md gives 1 for a disk failure.

**2. A phrase is missed if a sign or raised mark after one of its words falls on the next line.** The order has `phrase: Acme Holdings`, and the exhibit is:

    Acme Holdings paid. So did Acme
    ™
    Holdings. And so did Acme
    ¹ Holdings.

All three should be blacked out. README.md says that a match crosses line breaks and "a sign or a raised mark after a word", and NOTES.md that a line "with no letter or digit" counts as blank. "Acme ™ Holdings" is found on one line, and so is the split with "®" or "1" on a line of its own. `release` sent the last two as written, with no warning. Pages that were sent with them before the order weren't recalled.

**3. Thousands of restricted names make each run take minutes.** Take 5,000 exhibits of two pages, with 400 words of English on each page (21 MB), and one recipient. Add 4,000 orders that each have one `phrase`, a common first name and a made-up surname, as an inquiry with many protected witnesses might. It should take seconds, as README.md says of 10,000 pages. `release` took 121 s, a second `release` 106 s to say "Nothing new", and `outstanding` 83 s to list nothing. `plan` took 2 s with 40 of the names, and 11 s with 400. One exhibit of 4,000 pages under 2,000 names took 52 s.

**4. Some Japanese and Korean names black out other words.** Only the name should be hidden, and all of it, since these differ by more than case, accents or punctuation.

| Restriction | Exhibit | What was sent |
|-|-|-|
| `word: リー` (Lee), or `phrase` | リーさんはオーストラリアのリストを見た。 | █████ーさんはオーストラ█████アの█████ストを見た。 |
| `phrase: 奈々` (Nana) | 奈々 and 奈良 and 神奈川 | █████々 and █████良 and 神█████川 |
| `phrase: 김민수` (Min-su) | 김민숙 spoke to 김민수. | █████ spoke to █████. |

In the first two, the name's last character is left showing, and a reader can work out its first from the damaged words, such as "Australia". In the third, Min-suk is someone else, and README.md advises `phrase` for Korean.

**5. A redaction swallows the rarer line breaks.** Under `phrase: Jane Citizen`, the exhibit has "I saw Jane" and "Citizen leave.", with a vertical tab, U+0085, U+2028 or U+2029 between them. It should stay two lines, as with a line feed. NOTES.md says that any Unicode line break ends a line, and that a redaction "keeps the page's line breaks". `release` sent one line, "I saw █████ leave.", so later lines on that page are cited differently by the lawyers and the public.

### For the owner to decide

README.md or NOTES.md allows each of these, or is silent. All were seen.

1. **Staff are told to send a cut-off bundle that a later order forbids.** Bundle 1 is recorded, but its run is cut off, so it's never sent. "Jane Citizen" is then restricted. The next `release` says "see that bundles/0001 is sent", though it has the name in full and bundle 2 recalls it. Should that warning say which pages to hold back?
2. **A running header of four lines defeats the search at a page break,** though it recurs on every page. "Jane" at the foot of one page and "Citizen" under the next one's header went out with no warning. A transcript or a letterhead can easily have four.
3. **An order whose last day has the wrong year hides nothing, with no warning.** With `last day: 2026-06-30` for 2027, a new exhibit went out with the name. An order that hasn't begun does get a warning.
4. **A new name is forgotten unless a bundle goes out under it.** Rename recipient 1 from Mei Chen to Raj Patel, with `formerly`, and release: "Nothing new". Remove them, and the recall is addressed to Mei Chen.
5. **`word` joins ordinary words, which gives the name away.** `word: Ian` turns "Am I an expert?" into "Am █████ expert?", and `word: Isa` hides "is a".

Two smaller points:
- Filing old bundles in bundles/2027/ stops even `history`, with "the register has no bundle 2027: restore register.json".
- If "Jane" and "Citizen" are already hidden as words, adding `phrase: Jane Citizen` recalls a page just for a no-break space between them.
