# Reviews

## 2027-01-08, at 3d86e76

Two bugs, both in the search and both on uncommon text. None in the handling of titles.

Tried on the built program:
- Names with accents, ligatures, signs, invisible characters and other scripts, as pages and as titles. Phrases split at the edge of each rule. Each mistake in titles.txt.
- 60 random histories of 7 releases, with and without titles. All 1,111 covers and their reports agreed with a separate check, and no title changed the register. A part return, on the due date and the day after.
- Eight releases at once, releases killed part way, a register cut short or restored, links, and a bundle's own file tendered as an exhibit.
- Size: 32,000 titled exhibits were released in 9 s. Thousands of pages of figures or recurring lines took under 1 s to plan. 4,000 orders withholding from 80,000 pages took 15 s, and a quarter of each took 1 s.

### Bugs

In both, the order has `hide from: public`, and the exhibit is due to the public.

**1. A sign or raised mark hides a phrase from the search, if the word before it ends in a subscript.** The order has `phrase: CO2 Holdings`, and the exhibit is:

    CO₂ Holdings paid.
    CO2™ Holdings paid.
    CO₂™ Holdings paid.
    CO₂¹ Holdings paid.

All four should be blacked out. The program takes "CO₂" for "CO2", and README.md says that a match crosses "a sign or a raised mark after a word". `release` blacked out the first two, and sent the last two as written, with no warning. "CO₂™ Holdings" is also missed by `word` and in a title, and a page that was sent with it before the order isn't recalled. `phrase: CO₂ Holdings` finds all four.

**2. A phrase is missed across a line number whose digits aren't ASCII.** The order has `phrase: Jane Citizen`, and the exhibit is:

    Jane Citizen spoke.
    １１ I saw Jane
    １２ Citizen leave.

Both mentions should be blacked out, as they are with "11" and "12". README.md says that "digits that begin a line may be a line number", and the program takes these for digits elsewhere: `word: 12` hides "１２". `release` sent the second mention as written, with no warning. It did the same with the Arabic "١١" and "١٢", and with 山田太郎 split over lines "１" and "２".

### For the owner to decide

README.md or NOTES.md allows each of these, but each could hurt someone. All were seen.

1. **A recall's cover can give away the name that the recalled page hid.** With "Jane Citizen" hidden from `public`, the website is sent "Statement of █████". Change its audience to `suspended`, which has no installments. A plain `release` recalls its pages under a cover that says "Statement of Jane Citizen", and warns only about the audiences. Likewise, once the order is deleted, a reminder is planned that gives the name to someone who is no longer listed. Should a title need `--uncover`?
2. **An order made after a title went out recalls nothing.** If the name is only in the title, `release` says that the phrase "matches nothing in any exhibit", and "Nothing new". Nobody is told that the public's cover has it. Should staff at least be warned?
3. **An exhibit that's withheld in full keeps its title.** Under `withhold: exhibit 1`, the public got "Psychiatric report on Jane Citizen", which was also the whole of its first page.
4. **The splits that README.md lists as missed go out with no warning,** if the name is found anywhere else. Some are ordinary: a footnote of four lines, a name that wraps in a table's cell, "Jane1 Citizen", and a transcript whose lines begin with times, as in "10:15:01 Jane", "10:15:02 Citizen".
5. **A near copy of a withheld page goes out with no warning, and the program makes such copies itself.** Tender the lawyers' exhibit-1.txt from a bundle as exhibit 2. Its stamps make each page differ, so the public gets the withheld page in full.
6. **An old backup of register.json is accepted once the later bundles have been moved away.** A second bundle 2 was written, and someone who had the name from the first got no recall. README.md warns of this only for a register that's lost.
7. **A slip in orders.txt doesn't stop a new exhibit.** If the file is emptied, the exhibit goes out in full with no warning. `phrase: Jane Citizen # the deckhand` gets a warning, but the same run writes the bundle with the name and records it as sent.

Neither file mentions these, which an owner might accept:
- Inside a longer word, an added space defeats a phrase. `phrase: McDonald` hides "Mc Donald" and "McDonalds", but not "Mc Donalds".
- `word` can hide too much. `word: Ed` blacks out the end of "report-", "ed" on two lines. Hindi's vowel signs count as accents, so `word: राम` (Ram) hides "रोम" (Rome).
- An empty exhibit, as a failed conversion leaves, is released as one blank page with no warning, and its number can't then be given the real text.
- A link that leaves the inquiry's folder, or an exhibit's link that leaves exhibits/, is safely refused, but with advice about package.stet that staff can't follow.
