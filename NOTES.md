# Notes

## Open questions
- An exhibit keeps its title if even one page isn't withheld, though that page may be blank or all blacked out. A blank page is never a copy, so a second tender of a withheld exhibit that has one keeps its title. Should such a page count?
- A `#` after a `title` or a recipient's `name` is part of it, so a comment there goes out on the cover. Should it be a mistake, as in a phrase? That would also refuse a title such as "Log #2".
- A phrase that's only in a recipient's name is blacked out there, but still gets "matches nothing in any exhibit". Should it have its own warning, as one in a title does?

## Rules that must always hold
1. A restricted phrase or page never appears in a new bundle for an audience that it's hidden from, even when it's split in any way that README.md's rules allow.
2. Lifting one order never uncovers text that another protects.
3. Exhibit and page numbers stay fixed.
4. Everyone who holds a copy of a page that now reveals too much gets a recall notice for it.
5. After a release, everyone has what they may now see, and nobody is sent a page that hasn't changed for them.
6. A bundle is written and recorded whole or not at all, its number is never used again, and the record of earlier bundles never changes.
7. Without `--uncover`, nobody is sent anything that their last copy of that page hid.
8. No copy of a withheld page is shown to an audience that the page is withheld from.
9. A recalled copy stays outstanding until a return for its own recipient and notice settles it, whatever happens to orders, installments or recipients.
10. A valid return never changes which pages are sent or recalled.
11. A reminder lists every overdue copy of its recipient's and no other, and holds no restricted text.
12. A notice's due date never moves.
13. A register that an earlier version wrote still opens, and none of its finished bundles is called cut off.
14. Adding, editing or removing a valid title never causes a bundle, or changes which pages are sent, recalled or reminded of.
15. A cover gives no title of an exhibit that its own folder doesn't send, replace, recall or remind of.
16. No cover gives the title of an exhibit whose pages are all kept from its recipient.
17. Once a release succeeds, staff have been told to send every recorded bundle.

## Other rules
- A running header or footer is a line among a page's first or last three that recurs, digits and invisible characters aside, at the edge of another page. A match crosses any number of them if no other words are among them, even inside a word or inside a page. Beside other lines, they count towards the three. Such a line may also be part of a match.
- Spaces, punctuation, signs and invisible characters may stand before a line's number. A bare carriage return, or any other Unicode line break, ends a line, in the staff's other files as in an exhibit. In finding headers, that's so only on a page with no line feed.
- A line with nothing but punctuation, signs, raised marks and one number counts as blank, in finding headers too.
- Where a phrase could be matched in several ways, all of them are redacted.
- A word ends where letters meet digits, so `word: Ng` is found in "Ng4". It also ends at a sign or a raised mark, as in "Acme™" and "1988¹", and where a subscript, a raised mark and a symbol meet each other, as in "CO₂¹". It ends where the script changes, and at any letter of Chinese, Japanese, Thai, Lao, Khmer or Burmese. A phrase's own words also part at all of those, and at punctuation.
- A match may pass over signs from any one of them, but only up to where a word could begin. So `Unit 2` isn't found in "Unit¹²".
- A sign that's left out of a restriction leaves no gap, so `phrase: H₂O` also hides "ho" inside any word. Use `word` for the likes of that.
- A redaction is always five blocks wide, and keeps the page's line breaks. A withheld page is sent as a placeholder under its own number.
- The warning about a withheld page's copies lists them whether or not they're due to anyone.
- The program's own wording, dates and numbering are never redacted, since blacking out "page" for a Mr Page would give the name away. Of the staff's text, only exhibits, their titles and recipients' names go into a bundle.
- A recipient's name is redacted in their documents by every order in force, whatever its audience.
- Each title is searched for phrases by itself.
- A copy that was replaced counts as held until it's recalled. Each copy is recalled once, so one that's restricted again before it's returned is overdue from its first due date.
- The notice to someone who has been removed has 7 days, whatever recipients.txt used to give them.
- A return dated in the future is checked straight away. `history` doesn't read returns.txt.
- `outstanding` stops at the same mistakes as `plan`, but gives none of its warnings. An unknown `--recipient` has nothing outstanding.
- Each `release --remind` reminds again, even on the same day.
- A page that was withheld is uncovered as soon as it's shown, even if it's blank or all blacked out. A recipient's own name on their cover isn't a page, so uncovering it needs no `--uncover`.
- A `release` that refuses still finishes recording an earlier one that was cut off. If that one stopped before it was recorded in full, and the register is then damaged, its warning waits until the register opens.
- A release that can't write the warning about a cut-off bundle stops there, with exit code 1. "Nothing new" counts as a report. `plan` doesn't warn of cut-off bundles.
- Other commands on the folder wait while `release` prints, as they may if a long report is left open in a pager.
- Someone who joins or changes audience is brought up to date with all of that audience's installments.
- An order that names an unknown audience, exhibit or page stops the command, as does any line that isn't understood.
- A date before the last bundle's is refused, and so is a register that lacks a bundle that's in bundles/.
- register.json keeps its permissions, so whoever runs `release` has to be allowed to write it. It may be a link to a file inside the inquiry's folder. A broken link is refused.
- A form feed at the end of an exhibit starts no page. Files in exhibits/ whose names begin with a dot are ignored.
