# Exhibit Release Register

A command for the staff of a public inquiry. It remembers which version of each exhibit went to whom. When an order changes, it writes the next numbered bundle, with new exhibits, replacement pages and recall notices. It then follows each recall until the copies are back.

## Try it

    stet build
    cp -r example tmp/inquiry
    tmp/main release tmp/inquiry
    printf 'order 2\n  hide from: everyone\n  phrase: Tom Nguyen\n' >> tmp/inquiry/orders.txt
    tmp/main plan tmp/inquiry
    tmp/main release tmp/inquiry
    cat tmp/inquiry/bundles/0002/recipient-2/recall-notice.txt
    tmp/main history tmp/inquiry --exhibit 1
    tmp/main outstanding tmp/inquiry

| Command | What it does |
|-|-|
| `plan FOLDER [--date 2027-03-31] [--remind]` | Shows what the next bundle would hold, today or on that date. It writes nothing. |
| `release FOLDER [--uncover] [--remind]` | Writes today's bundle and records it as sent, unless nothing has changed. It needs `--uncover` to [uncover a page](#uncovering-a-page). `--remind` adds [reminders](#following-a-recall). |
| `history FOLDER [--exhibit N] [--recipient N]` | Shows what was sent and recalled, and which pages each version hides. |
| `outstanding FOLDER [--date 2027-03-31] [--recipient N]` | Lists the recalled copies that aren't back, today or on that date. It writes nothing. |

Run `release` after any edit, and on each day that an order or installment starts or an order has ended. "Today" is in the machine's time zone, which `TZ=Australia/Sydney` overrides. The exit code is 1 for a mistake in the folder, a refusal to uncover, a disk failure or a release whose report can't be written, and 2 for a wrong command line. Read any warnings, such as one about a phrase that matches nothing.

If a release fails or is cut off, run it again, and send every bundle that it names. One that doesn't print its whole report counts as cut off. Each later release, up to and including the first that succeeds, warns of its bundle:

    exhibits: warning: the release of bundle 2 was cut off, so see that bundles/0002 is sent

**Hold back any of that bundle's pages that a later bundle recalls,** since an order may have been made in between. `history` lists them, as in `recall page 1 from bundle 2`. Send the rest, including its own recall notices, and record a return for what you held back.

## The inquiry's folder

Staff write these, in UTF-8. example/ has all but returns.txt. In the last five, a line that begins with `#` is a comment.

**exhibits/** has a file for each exhibit, such as `12.txt` or `12-any-name.txt`, with form feeds between its pages, as `pdftotext` writes them. The file's name is never sent, or used as a title. A released exhibit can't change, so a correction needs a new number. Then check that its withheld pages are [still withheld](#copies-of-a-withheld-page).

**recipients.txt** gives each recipient a number, a `name` and one `audience`. To change a name, keep the old one on a line such as `formerly: M Chen`. Someone who is removed has everything recalled. A line such as `days to return: 1` gives them from 0 to 365 days to answer a new recall notice, in place of 7.

**installments.txt** releases `exhibits`, such as `1-40, 45`, `to` one or more audiences, from an optional `first day`. An exhibit that's taken out is recalled.

**orders.txt** has the orders, and has to be there even if it's empty. To lift an order, give it a last day or delete it, and then release with `--uncover`.

    order 3
      hide from: public
      first day: 2027-01-04
      last day: 2027-06-30
      withhold: exhibit 1 pages 1, 2-3
      withhold: exhibit 2
      phrase: Jane Citizen
      word: Ng

- `hide from` takes audiences with commas between them, `everyone`, or the likes of `everyone except lawyers`.
- Both days are optional, and the order is in force on both.
- A `phrase` is hidden in every exhibit, even inside longer words. `word` is the same for whole words only, so that "Ng" leaves "hearing" alone. Use `phrase` for a name that may have an ending joined on, as in Korean. Write one on each line.
- A `#` in a `phrase` or `word` is a mistake, even if the order isn't in force. Put a comment on its own line, and otherwise write a space for the `#`: `phrase: Unit 4` hides "Unit #4".
- Matching ignores case, accents and punctuation, and finds [a phrase that's split](#phrases-that-are-split). It doesn't guess: list "Ms Citizen", "Citizen, Jane" and scanning errors yourself. List a Greek word that has an iota subscript both with and without it, since the subscript is a letter when it's composed and an accent when it isn't. Where one is written differently on a withheld page's copy, name that page too.
- A `phrase` or `word` with signs or raised marks, such as `Acme™ Holdings`, is hidden both as written and with all of those left out, if any letter or digit remains.

**titles.txt** is optional, and gives exhibits [titles for the covers](#titles).

**returns.txt** is optional, and records the recalled copies that were returned or destroyed. "Notice 2" is that recipient's recall notice in bundle 2.

    return 1
      recipient: 2
      notice: 2
      date: 2027-02-03
      only: exhibit 1 pages 1, 3

- From its date, a return settles every copy on that notice. With `only` lines, written as for `withhold`, it settles just the notice's copies of those exhibits or pages. Returns may overlap.
- It's a mistake if that notice wasn't sent to that recipient, if the date is before the notice's, or if `only` names an exhibit or page that isn't on it. Like any mistake, that holds up a release and its recalls.

The command writes these:

**bundles/0001/recipient-1/** is what to send to recipient 1. Never send a whole bundle, which has every audience's copies. Bundles can be moved away once `release` has succeeded.

**unreported.txt** lists the bundles that were cut off, until a release succeeds. Leave it alone.

**register.json** is the record. Back it up, and keep it to staff. It has the positions of redactions, but none of their text.

- If it's lost and the bundles are gone too, the command can't tell. It starts again at bundle 1, recalls nothing, and takes no page for uncovered.
- After a release under a clock that was ahead, every release is refused until that date. Correct that bundle's `date` in register.json, and release again. Its notices keep the due dates that they gave, unless you correct each `due` too.
- Don't release with a version of the command from before due dates, since it would drop them from the register, along with the reminders.

## Titles

titles.txt has an entry for each exhibit that has a title:

    exhibit 2
      title: Maintenance log, May 2024

A cover ends with the titles of the exhibits that its own folder sends, replaces, recalls or reminds of, if any, in order of number:

    Titles:
      Exhibit 2: Maintenance log, May 2024

`plan` and `release` report each just as that cover gives it, as in `exhibit 2: titled Maintenance log, May 2024`.

- A title is given only if, that day, the exhibit is due to the recipient and at least one of its pages isn't withheld from them, by any order or as a copy. Someone who is no longer listed gets none. With no title left, a cover has no list.
- A restricted `phrase` or `word` is blacked out of a title for the audiences that it's hidden from that day.
- A phrase that matches no exhibit, but does match a title, given or not, gets the warning `orders.txt line 3 matches only in titles, and covers are never recalled`. Keep that order, and check the covers that have already gone out.
- **Proofread the titles with `plan`.** They aren't recorded, so an edit or an order affects them from the next bundle on. A cover is never recalled, and uncovering a title needs no `--uncover`.
- It's a mistake to name an exhibit that isn't in exhibits/, to list one twice, or to give one anything but a single title that isn't empty. That holds up a release and its recalls, so remove an exhibit's title along with its file. `history` doesn't read titles.txt.

## Following a recall

Each notice says when it's due, as in `Confirm by 2027-02-08 that you have done so.` That date never moves. A notice from before they gave a date has 7 days. `outstanding` lists each recalled copy until a return settles it:

    Outstanding on 2027-03-01
      recipient 2: Inquiry website (public)
        notice 2, due 2027-02-08
          exhibit 1: page 3 from bundle 1 (overdue)
          exhibit 1: page 1 from bundle 1 (no longer restricted)

A copy is `no longer restricted` if its recipient may hold it on that day. Any other is `overdue` after its due date. `plan` and `release` warn of those, as in `recipient 2 is overdue on notice 2`.

With `--remind`, the bundle gives each such recipient a reminder.txt that lists their overdue copies, even if they're no longer listed or nothing else has changed. A reminder isn't a new notice, so record a return against the notice that it names. A refusal to uncover holds up reminders too.

## Uncovering a page

A page is uncovered when it would show a recipient anything that was withheld or blacked out in the last copy sent to them, recalled or not. That happens when an order is deleted, is edited or ends, or when their audience changes. `release` then writes and records nothing, and lists the pages:

    exhibits: recipient 2, exhibit 1: uncovers pages 1, 3
    exhibits: nothing was released: check orders.txt, and use --uncover if this is meant

`plan` gives the same pages as warnings. A refusal holds up the bundle's recalls too, so settle it straight away. A page that someone was never sent isn't uncovered, so this doesn't catch a slip in orders.txt that only affects a new exhibit or a new recipient.

## Copies of a withheld page

An order that withholds a page also withholds its copies, from the same audiences on the same days, even if the page itself isn't due to anyone. A copy is any page, in any exhibit, with exactly the same letters and digits in the same order. Case, accents, punctuation and spacing are ignored, and a page with no letter or digit has no copies. Copies that were already sent are recalled and replaced. `plan` and `release` warn of those that an order in force doesn't itself name, as in `order 1 also withholds exhibit 3, page 3`.

**Staff must name a page that differs at all, even in its footer.** A new page number, a footnote's mark or a scanning error is enough, and there's no warning. A page that differs only by a sign or a raised mark isn't a copy either, since ™ is read as "TM" and ¹ as "1".

## Phrases that are split

A match crosses line breaks, hyphenation, page breaks, headers and footers that recur, and signs or raised marks between its words, as in "Acme™ Holdings" or "Jane¹ Citizen", whichever line they fall on. Two more rules apply, together, to `phrase` and `word` alike:

- Digits that begin a line may be a line number, or may be part of the phrase. Either counts, for each line by itself. Punctuation may come first, as in "[12]" or "- 2 -". Any script's decimal digits count, here and in a running header's page number.
- Where a page break falls between two of a phrase's words, up to three lines at the foot of the page, and up to three at the top of the next, may stand between those words, whether or not they recur. Blank lines don't count towards the three.

Whatever interrupts a phrase is blacked out with it. So a restricted number can black out much of a long column of figures: `word: 1988` hides all from a "19" to a later "88". A match can likewise black out a run of short pages on which every line recurs. The next `release` recalls and replaces any copy that shows part of a match, even if no order has changed.

## What's proved, and what's tested

The proofs start once the folder's files have been read, and end at the bytes that `release` saves. They're about runs that don't crash, and don't show that a release succeeds. src/obligations.stet has the rules for a bundle.

Several rules speak of a phrase's matches or a page's copies. What counts as one is only partly proved, so a phrase or a copy that the program overlooks could still go out, and wouldn't be recalled. [Limits](#limits) has the known cases.

Proved:
- **What goes out.** A recipient is sent only exhibits that are due to their audience today. A page is withheld exactly when an order that binds that audience today names it, or names a page that it's a copy of. On any other page, just the matches of those orders' phrases are blacked out. So what one order hides stays hidden, whichever others are lifted.
- **Uncovering.** Without `--uncover`, nobody is sent a page that shows anything that their last recorded copy of it hid. No other bundle is refused for uncovering. The same words may still reach them on a new page or in a title.
- **Orders.** Every entry that's read from orders.txt becomes an order, with its days and all of its restrictions. Each phrase is kept both as written and with its signs left out. From its first day to its last, an order binds just the audiences that it hides from.
- **The search.** It always finds a phrase that stands as whole words in ASCII letters and digits, in either case, whatever ASCII spaces, punctuation, line breaks and page breaks split it. It also follows a phrase past the line numbers and running headers that it has recognized, or past up to three lines on each side of a page break between two words. Recognizing those, and following a phrase past a sign or a raised mark, are only tested.
- **Drawing.** A page comes out the same whatever letters are under its redactions, and unchanged if it has none. It's stamped with its exhibit's number and its place in that exhibit's file. A withheld page is a fixed sentence.
- **Recalls.** A copy of a page counts as held until it's recalled from that recipient. It's recalled if it shows anything that's now kept from them, if its exhibit isn't due to them, or if they're off the list. Their notice lists each recalled page with its exhibit and bundle, and no other.
- **Due dates.** A new notice is recorded as due after its recipient's days to return, or 7 if they're off the list.
- **Returns.** A recalled copy is outstanding exactly until the date of a return that names it under its own recipient and notice, whatever the orders, installments and recipients are. No return or reminder changes which pages are sent or recalled. An outstanding copy is never overdue on or before its due date. After that it always is, unless its holder is on the list, its exhibit is due to them, and it shows nothing that's kept from them.
- **Reminders.** With `--remind`, each recipient's reminder lists each of their overdue copies under its notice and due date, and no other. Beside those, it has only fixed wording and a notice's heading. Without the option, there are none.
- **Titles.** A cover gives the title of each titled exhibit that its folder sends, recalls or reminds of, if that's due to the recipient's audience today and has a page that isn't withheld from them. It gives no other, and none to someone who is no longer listed. In a title, just the matches of the phrases that are kept from the recipient's audience today are blacked out. No valid title causes a bundle, or changes what's sent, recalled, reminded of or outstanding.
- **Keeping up to date.** For each page that's due, a recipient is sent it, or keeps a copy that shows just what they may see. Nobody is sent a page with the same recorded redactions as their latest copy. This assumes that the register wasn't edited to give someone two different copies of a page in one bundle.
- **What's saved.** Each recipient's folder is given their pages, their notice, their reminder and a cover, and nothing else. Their name there is redacted. `release` doesn't succeed without saving all of these, if anything is owed.
- **The register.** A release adds its bundle to the register, and changes no earlier one. That bundle has the next number, and records the versions that were written. A saved register never reads back as a different one. A bundle's folder gets its name only after it has been synced to disk.
- **Telling staff.** A release clears unreported.txt, and succeeds, only after it has written its whole report, and a warning for each bundle that it read there. That every cut-off bundle is found, and what the warning and the report say, are only tested.
- `plan`, `history` and `outstanding` only read and lock.

Checked on every `plan`, `release` and `outstanding`: a released exhibit still has the same SHA-256 and number of pages, no two exhibits or recipients share a number, and the register's bundles are numbered in order.

Only tested:
- Reading the staff's files into entries, and reading the audiences, dates, days to return, page ranges and file names in them. Reading titles and returns, and finding their mistakes. Working out today's date, and finding the register.
- What counts as a match or a copy, beyond the rule for the search above: reducing text outside ASCII to letters, and recognizing lines, line numbers, running headers, signs and the ends of words. Passing over a sign in an exhibit or a title, and leaving the signs out of a phrase.
- That `plan` shows what `release` would do, and that `plan` and `outstanding` use the right date and returns.
- That a copy which shows nothing restricted isn't recalled or called overdue, and that the same hidden text is always recorded the same way.
- The names of files and folders, and so that none overwrites another. The wording of covers, reports and warnings, and whether a notice says "replaced".
- Which pages a refusal or a warning lists, which notices are warned of, and how `outstanding` sorts and prints the copies.
- That a cover's titles are in order and each is given once, and that the report gives the same ones.
- How a notice words its due date, and a reminder its notices' numbers and dates.
- That the recorded due date is the one that's used later, that an earlier register opens, and that its notices have 7 days.
- That a valid inquiry is accepted. Generated histories are compared with an independent model, down to each recipient's pages, notices, outstanding copies and reminders.
- That a release is whole or absent after a kill, a power cut or a disk fault, that later runs name each bundle whose release failed or was cut off, and that two runs on one machine take turns.
- Size. A test releases 10,000 pages to 12 recipients in seconds, another a column of 200,000 figures, a third a log with 200,000 restricted numbers, and a fourth 50,000 copies of withheld pages. A fifth follows 120,000 recalled copies through 60,000 returns, a sixth redacts 2,000 titles under 200 orders, and a seventh runs of 200,000 signs. Searching takes up to about 60 times the size of the largest exhibit in memory, and finding copies about 4 times the size of them all.

## Limits

**A phrase can be missed,** with no warning if it's found somewhere else. List each half of a phrase that's split by:
- four or more lines on one side of a page break, even if they're a running header, or are a footnote and a footer together.
- a whole page, even one with just a caption, unless all the lines in between are running headers, or one of the page breaks has at most three lines between it and each word.
- other words inside a page, such as another line, a table's other column, a speaker's name or a footnote's mark in ordinary digits.
- a mark that runs straight on to a word that itself begins with one, as "¹²nd" does for "2nd".
- a page break inside one of its words, with lines there that don't recur. The words are those of the order, so write `0491 570 156` and not `0491570156`.

**Matching has other flaws.**
- `phrase: McDonald` misses "Mc Donalds", and `word: Ian` hides "I an".
- Some Japanese, Korean and Hindi names black out other words, and a final ー or 々 stays visible.
- A redaction swallows the rarer line breaks, such as a vertical tab. Newly hiding only a no-break space recalls a page.
- Thousands of restricted names make each run slow. With 4,000 names and 10,000 pages, it takes minutes.

**Some slips aren't caught.**
- An order that has ended and an empty exhibit get no warning.
- A bundle's own file, tendered again, isn't a copy, since its pages are stamped.
- A blank page keeps its exhibit's title on the cover, even if every other page is withheld.
- A `#` in a title or a name goes out, along with any comment after it.
- A phrase that's only in a recipient's name is blacked out there, but the warning says that it "matches nothing".

**The register has gaps.**
- An old backup of it is accepted once the later bundles are moved away.
- A folder such as bundles/2027 is taken for a bundle.
- A recipient's new name is forgotten unless a bundle goes out under it.
