# Exhibit Release Register

This is a command for the staff of a public inquiry, who release evidence to lawyers and the public under confidentiality orders. It remembers which version of each exhibit went to whom. When an order changes, it writes the next numbered bundle, with new exhibits, replacement pages and recall notices. It then follows each recall until the copies are back.

## Make a release

The folder example/ holds a small inquiry, with two exhibits, two recipients and an order that hides a deckhand's name from the public. From the top of this project, build the command and release a copy of that inquiry:

    stet build
    cp -r example tmp/inquiry
    tmp/main release tmp/inquiry

It prints what each recipient gets, under today's date:

    Bundle 1, 2027-01-08
      recipient 1: Mei Chen, counsel for the ferry operator (lawyers)
        exhibit 1: titled Statement of Jane Citizen, deckhand
        exhibit 1: release pages 1-3 (version 1)
        exhibit 2: titled Maintenance log, May 2024
        exhibit 2: release page 1 (version 1)
      recipient 2: Inquiry website (public)
        exhibit 1: titled Statement of █████, deckhand
        exhibit 1: release pages 1-3 (version 2)
    Send each recipient their own folder from bundles/0001.

Never send a whole bundle, since it has every audience's copies. Now add an order that hides the engineer's name from the public too, and release again:

    printf 'order 2\n  hide from: public\n  phrase: Tom Nguyen\n' >> tmp/inquiry/orders.txt
    tmp/main release tmp/inquiry

The website's copy of page 2 now shows too much, so it's recalled and replaced:

    Bundle 2, 2027-01-08
      recipient 2: Inquiry website (public)
        exhibit 1: titled Statement of █████, deckhand
        exhibit 1: recall page 2 from bundle 1
        exhibit 1: replace page 2 (version 3)
    Send each recipient their own folder from bundles/0002.

The website's folder has a cover, a recall notice and the new page. To read that page, run:

    cat tmp/inquiry/bundles/0002/recipient-2/exhibit-1-replacement-pages.txt

It prints:

    Exhibit 1, page 2 of 3 (bundle 2, replacement)

    On 3 May I told the engineer, █████, that the
    bilge alarm had failed.

Run `release` after any edit, and on each day that an order or installment starts or an order has ended. Read its warnings, such as one about a phrase that matches nothing.

## What's proved, and what's only tested

The proofs start once the staff's files have been read, and end at the bytes that `release` saves. They cover runs that don't crash, and don't show that a release succeeds. **Finding a phrase or a page's copy is only partly proved,** so one that the program overlooks could go out, and wouldn't be recalled. [Limits](#limits) has the known cases.

These things are proved:
- A recipient is sent only exhibits that are due to them. A page is withheld or blacked out just where an order in force for their audience calls for it, so lifting one order never uncovers what another hides.
- The search always finds a phrase that stands as whole words in ASCII letters and digits, whatever its case, and whatever ASCII spaces, punctuation, line breaks and page breaks split it.
- A page looks the same whatever letters are under its redactions, and it's stamped with its own exhibit and page numbers.
- Everyone who holds a copy that they may no longer see gets a recall notice, which lists just their recalled pages. It's recorded as due after their days to return.
- Each listed recipient ends up with each page that's due to them, and nobody is sent a page with the same recorded redactions as their latest copy. This assumes that the register wasn't edited by hand.
- Without `--uncover`, nobody is sent a page that shows what their last copy of it hid. The same words may still reach them on a new page or in a title.
- A recalled copy stays outstanding until a return names it, and is never overdue until its due date has passed. A reminder lists just its recipient's overdue copies.
- A cover gives titles only for its own folder's exhibits, and only if the recipient may see one of the exhibit's pages. Restricted phrases are blacked out of the titles and the recipient's name.
- No return, reminder or title changes which pages are sent or recalled.
- A recipient's folder has only their own documents. A release adds its bundle to the register under the next number, and changes no earlier one. It succeeds only once it has saved all that's owed and printed its report.
- `plan`, `history` and `outstanding` change no file.

Every `plan`, `release` and `outstanding` also checks that no released exhibit has changed, that no two exhibits or recipients share a number, and that the register's bundles are in order.

These things are only tested:
- The staff's files, the register and today's date are read correctly, and mistakes in the files are caught.
- The search handles text outside ASCII, line numbers, running headers, signs and the ends of words, and a withheld page's copies are recognized.
- A harmless copy isn't recalled or called overdue, and a notice's due date never moves.
- `plan` shows what `release` would do, and `outstanding` uses the right date and returns.
- Covers, reports and warnings are worded correctly, and no file in a bundle takes another's name.
- A release is whole or absent after a kill, a power cut or a disk fault, and later runs name each bundle that was cut off. Two runs on one machine take turns.
- A valid inquiry is accepted. Generated histories are compared with an independent model, and 10,000 pages are released to 12 recipients in seconds.

To check all of this, run `stet prove --thorough` and then `stet test --thorough --scripts`. The rules for a bundle are in src/obligations.stet, and the tests of whole commands are in src/end_to_end/.

## Commands

| Command | What it does |
|-|-|
| `plan FOLDER [--date 2027-03-31] [--remind]` | It shows what the next bundle would hold, today or on that date. |
| `release FOLDER [--uncover] [--remind]` | It writes today's bundle and records it as sent, unless nothing has changed. |
| `history FOLDER [--exhibit N] [--recipient N]` | It shows what was sent and recalled, and which pages each version hides. It reads none of the staff's files. |
| `outstanding FOLDER [--date 2027-03-31] [--recipient N]` | It lists the recalled copies that aren't back, today or on that date. |

"Today" is in the machine's time zone, which `TZ=Australia/Sydney` overrides. The exit code is 2 for a wrong command line. It's 1 for a mistake in the folder, a refusal to uncover, a disk failure or a release whose report can't be written. Any mistake holds up a release and its recalls, so mend it straight away.

## The files that staff write

These are all in UTF-8. Except in an exhibit, a line that begins with `#` is a comment.

**exhibits/** has a file for each exhibit, such as `12.txt` or `12-any-name.txt`, with form feeds between its pages, as `pdftotext` writes them. The file's name is never sent. A released exhibit can't change, so a correction needs a new number. Then check that its withheld pages are [still withheld](#copies-of-a-withheld-page).

**recipients.txt** gives each recipient a number, a `name` and one `audience`. To change a name, keep the old one on a line such as `formerly: M Chen`. A line such as `days to return: 1` gives them from 0 to 365 days to answer a new recall notice, in place of 7. Someone who is removed has everything recalled, and gets 7 days.

**installments.txt** releases `exhibits`, such as `1-40, 45`, `to` one or more audiences, from an optional `first day`. An exhibit that's taken out is recalled.

**orders.txt** has to be there even if it's empty. To lift an order, give it a last day or delete it, and then release with `--uncover`.

    order 3
      hide from: public
      first day: 2027-01-04
      last day: 2027-06-30
      withhold: exhibit 1 pages 1, 2-3
      withhold: exhibit 2
      phrase: Jane Citizen
      word: Ng

- `hide from` takes audiences with commas between them, `everyone`, or the likes of `everyone except lawyers`.
- Both days are optional, and the order is in force on both.
- A withheld page is sent as a placeholder under its own number.
- A `phrase` is hidden in every exhibit, even inside longer words. A `word` is hidden only as whole words, so that "Ng" leaves "hearing" alone. Write one on each line, and use `phrase` for a name that may have an ending joined on.
- A `#` in a `phrase` or `word` is a mistake, even if the order isn't in force. Write a space for it, since `phrase: Unit 4` hides "Unit #4".

**titles.txt** is optional, and gives exhibits [titles for the covers](#titles). It's a mistake to name an exhibit that isn't in exhibits/, to list one twice, or to give one anything but a single title that isn't empty.

    exhibit 2
      title: Maintenance log, May 2024

**returns.txt** is optional, and records the recalled copies that were returned or destroyed. "Notice 2" is that recipient's recall notice in bundle 2.

    return 1
      recipient: 2
      notice: 2
      date: 2027-02-03
      only: exhibit 1 pages 1, 3

From its date, a return settles every copy on that notice, or just those that its `only` lines name. Returns may overlap. It's a mistake if that notice wasn't sent to that recipient, if the date is before the notice's, or if `only` names an exhibit or page that isn't on it.

## The files that the command writes

**bundles/** has a folder for each bundle. You can move them away once `release` has succeeded.

**unreported.txt** lists the bundles that were [cut off](#if-a-release-is-cut-off), until a release succeeds. Leave it alone.

**register.json** is the record. It has the positions of redactions, but none of their text. Back it up, and keep it to staff. After a release under a clock that was ahead, every release is refused until that date, so correct that bundle's `date` here. Its notices keep their due dates, unless you correct each `due` too.

## Finer points

### How phrases are matched

Matching ignores case, accents and punctuation. It doesn't guess, so list "Ms Citizen", "Citizen, Jane" and scanning errors yourself. A restriction with signs or raised marks, such as `Acme™ Holdings`, is hidden both as written and without them, if any letter or digit remains.

A match crosses line breaks, hyphenation, page breaks, running headers and footers, and signs or raised marks between its words, as in "Jane¹ Citizen". Two more rules apply together:
- Digits that begin a line may be a line number or part of the phrase, and either counts. They may be in any script, and may follow punctuation, as in "[12]".
- Where a page break falls between two of a phrase's words, up to three lines on each side of it may stand between them. Blank lines don't count.

Whatever interrupts a phrase is blacked out with it. So in a column of figures, `word: 1988` hides all from a "19" to a later "88", and a match can cover a run of short pages whose lines all recur. The next `release` recalls any copy that shows part of a match, even if no order has changed.

### Copies of a withheld page

An order that withholds a page also withholds its copies, even if the page itself isn't due to anyone. A copy is any page, in any exhibit, with exactly the same letters and digits in the same order. Case, accents, punctuation and spacing are ignored, and a page with no letter or digit has no copies. `plan` and `release` warn of the copies that an order in force doesn't itself name.

**You must name a page that differs at all, even in its footer.** A new page number, a footnote's mark, a ™ or a scanning error is enough, and there's no warning.

### Uncovering a page

A page is uncovered when it would show a recipient anything that was hidden in the last copy sent to them, recalled or not. That happens when an order is deleted, is edited or ends, or when their audience changes. `plan` warns of such pages. `release` lists them, and releases nothing until you add `--uncover`, not even a recall or a reminder. This doesn't catch a slip in orders.txt that only affects a new exhibit or a new recipient.

### Following a recall

Each notice gives a due date. A notice from before they gave one has 7 days. `outstanding` lists each recalled copy until a return settles it. It calls a copy `no longer restricted` if its recipient may hold it on that day, and any other `overdue` after its due date.

`plan` and `release` warn of overdue notices. With `--remind`, each recipient who has overdue copies gets a reminder that lists them, even if they're no longer listed or nothing else has changed. A reminder isn't a new notice, so record a return against the notice that it names.

### Titles

A cover ends with the titles of the exhibits that its own folder sends, replaces, recalls or reminds of, in order of number. A title is given only if the exhibit is due to the recipient that day, and has a page that isn't withheld from them. It's redacted for their audience, and someone who is no longer listed gets none.

**Proofread the titles with `plan`,** which shows each as its cover will. They aren't recorded, so an edit or an order affects them from the next bundle on. A cover is never recalled, and uncovering a title needs no `--uncover`. If you're warned that a phrase "matches only in titles", keep that order, and check the covers that have gone out.

### If a release is cut off

If a release fails, or doesn't print its whole report, run it again and send every bundle that it names. Each later release warns of the cut-off bundle, up to and including the first that succeeds.

**Hold back any of that bundle's pages that a later bundle recalls,** since an order may have been made in between. `history` lists them. Send the rest, including its own recall notices, and record a return for what you held back.

## Limits

**A phrase can be missed,** with no warning if it's found somewhere else. List each half of a phrase that's split by:
- four or more lines on one side of a page break, even if they're a running header, or are a footnote and a footer together.
- a whole page, even one with just a caption, unless all the lines in between are running headers, or one of the page breaks has at most three lines between it and each word.
- other words inside a page, such as another line, a table's other column, a speaker's name or a footnote's mark in ordinary digits.
- a mark that runs straight on to a word that itself begins with one, as "¹²nd" does for "2nd".
- a page break inside one of its words, with lines there that don't recur. The words are those of the order, so write `0491 570 156` and not `0491570156`.

**Matching has other flaws.**
- `phrase: McDonald` misses "Mc Donalds", and `word: Ian` hides "I an".
- A Greek word's iota subscript is a letter when it's composed, and an accent when it isn't. So list the word both with and without it, and name any copy of a withheld page that writes it differently.
- Some Japanese, Korean and Hindi names black out other words, and a final ー or 々 stays visible.
- A redaction swallows the rarer line breaks, such as a vertical tab. Newly hiding only a no-break space recalls a page.
- Thousands of restricted names make each run slow. With 4,000 names and 10,000 pages, it takes minutes. Searching also takes up to about 60 times the size of the largest exhibit in memory, and finding copies about 4 times the size of them all.

**Some slips aren't caught.**
- An order that has ended and an empty exhibit get no warning.
- A bundle's own file, tendered again, isn't a copy, since its pages are stamped.
- A blank page keeps its exhibit's title on the cover, even if every other page is withheld.
- A `#` in a title or a name goes out, along with any comment after it.
- A phrase that's only in a recipient's name is blacked out there, but the warning says that it "matches nothing".

**The register has gaps.**
- An old backup of it is accepted once the later bundles are moved away. If it's lost and the bundles are gone too, the command starts again at bundle 1, recalls nothing and takes no page for uncovered.
- A version of the command from before due dates would drop them from it, along with the reminders, so don't release with one.
- A folder such as bundles/2027 is taken for a bundle.
- A recipient's new name is forgotten unless a bundle goes out under it.
