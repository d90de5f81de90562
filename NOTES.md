# Notes

## Rules that must always hold
1. A restricted phrase, a withheld page or a copy of that page never appears in a new bundle for an audience that it's hidden from, even when the phrase is split in any way that README.md's rules allow.
2. Lifting one order never uncovers text that another protects.
3. Without `--uncover`, nobody is sent anything that their last copy of that page hid.
4. Exhibit and page numbers stay fixed.
5. After a release, everyone has what they may now see, and a recall notice for each copy of theirs that reveals too much. Nobody is sent a page that hasn't changed for them.
6. A bundle is written and recorded whole or not at all, and its number is never used again. Once a release succeeds, staff have been told to send every recorded bundle.
7. The record of earlier bundles never changes, so a notice's due date never moves. A register that an earlier version wrote still opens, and none of its finished bundles is called cut off.
8. A recalled copy stays outstanding until a return for its own recipient and notice settles it, whatever happens to orders, installments or recipients.
9. A reminder lists every overdue copy of its recipient's and no other, and holds no restricted text.
10. No valid return or title changes which pages are sent or recalled. Nor does a title cause a bundle, or change a reminder.
11. A cover gives an exhibit's title only if its own folder sends, replaces, recalls or reminds of that exhibit, and not all of the exhibit's pages are kept from its recipient.

## Other rules

### Matching
- A running header or footer is a line among a page's first or last three that recurs, digits and invisible characters aside, at the edge of another page. A match crosses any number of them if no other words are among them, even inside a word or inside a page. Beside other lines, they count towards the three. Such a line may also be part of a match.
- Spaces, punctuation, signs and invisible characters may stand before a line's number. A line with nothing but those and one number counts as blank, in finding headers too.
- A bare carriage return, or any other Unicode line break, ends a line, in the staff's other files as in an exhibit. In finding headers, that's so only on a page with no line feed.
- A word ends where letters meet digits, so `word: Ng` is found in "Ng4". It also ends at a sign or a raised mark, as in "Acme™" and "1988¹", and where a subscript, a raised mark and a symbol meet each other, as in "CO₂¹". It ends where the script changes, and at any letter of Chinese, Japanese, Thai, Lao, Khmer or Burmese. A phrase's own words also part at all of those, and at punctuation.
- A match may pass over signs from any one of them, but only up to where a word could begin. So `Unit 2` isn't found in "Unit¹²".
- A sign that's left out of a restriction leaves no gap, so `phrase: H₂O` also hides "ho" inside any word.
- Where a phrase could be matched in several ways, all of them are redacted. Each title is searched by itself.

### Bundles
- A redaction is always five blocks wide. It keeps the page's line feeds and carriage returns, but no other kind of line break.
- The program's own wording, dates and numbering are never redacted, since blacking out "page" for a Mr Page would give the name away. Of the staff's text, only exhibits, their titles and recipients' names go into a bundle.
- A recipient's name is redacted in their documents by every order in force, whatever its audience. Uncovering it needs no `--uncover`.
- A page that was withheld is uncovered as soon as it's shown, even if it's blank or all blacked out.
- Someone who joins or changes audience is brought up to date with all of that audience's installments.
- A copy that was replaced counts as held until it's recalled. Each copy is recalled once, so one that's restricted again before it's returned is overdue from its first due date.
- Each `release --remind` reminds again, even on the same day.

### Commands
- An order that names an unknown audience, exhibit or page stops the command, as does any line that isn't understood. A return is checked straight away, even if it's dated in the future.
- A date before the last bundle's is refused, and so is a register that lacks a bundle that's in bundles/.
- The warning about a withheld page's copies lists them whether or not they're due to anyone.
- `outstanding` stops at the same mistakes as `plan`, but gives none of its warnings. An unknown `--recipient` has nothing outstanding.
- Only `release` warns of a cut-off bundle, and it does so, and finishes recording that bundle, even if it then refuses. It stops with exit code 1 if it can't write that warning. If the bundle wasn't recorded in full, and the register is then damaged, the warning waits until the register opens.
- Other commands on the folder wait while `release` prints its report, even if that's just "Nothing new". So they may wait for a long report that's left open in a pager.

### Files
- A form feed at the end of an exhibit starts no page. Files in exhibits/ whose names begin with a dot are ignored.
- register.json keeps its permissions, so whoever runs `release` has to be allowed to write it. It may be a link to a file inside the inquiry's folder. A broken link is refused.
