// These tests run the real main on a simulated machine.
import file_details
import server/scenarios {
  CommandResult, check_all_or_nothing, check_concurrent, read_file, remove_file, run_command,
  write_file,
}

pub const recipients = """
  recipient 1
    name: Mei Chen
    audience: lawyers
  recipient 2
    name: Website
    audience: public
  """

pub const name_order = "order 1\nhide from: public\nphrase: Jane Citizen\n"

pub fn set_clock(to: Str) {
  moment = time.parse(to) else panic("that's a time")
  scenarios.move_clock(moment - scenarios.main_host().run_function(() => Clock.now()))
}

pub fn with_inquiry(scene: fn()) {
  scenarios.run(
    main,
    autostart: false,
    files: [
      ("inquiry/recipients.txt", recipients),
      ("inquiry/installments.txt", "installment 1\nto: lawyers, public\nexhibits: 1"),
      ("inquiry/orders.txt", ""),
      ("inquiry/exhibits/1-jane-citizen.txt", "Statement\n\u{c}I am Jane\nCitizen.\n"),
    ],
    () => {
      set_clock("2027-03-01T00:00:00Z")
      scene()
    },
  )
}

pub const only_a_plan = "This is only a plan. Nothing was written."

pub fn saved_register() -> Text {
  read_file("inquiry/register.json") else panic("there's no register")
}

pub fn refusal(message: Str) -> CommandResult {
  CommandResult { exit_code: 1, stderr: "exhibits: {message}\n" }
}

pub fn run_release(options: Str = "") -> Text {
  outcome = run_command("release inquiry {options}")
  expect outcome.exit_code == 0
  outcome.stdout
}

// Releases the exhibit in full, and then makes an order against the public.
pub fn restrict_after_release(exhibit: Str, restriction: Str) {
  write_file("inquiry/exhibits/1-jane-citizen.txt", exhibit)
  _ = run_release()
  write_file("inquiry/orders.txt", "order 1\nhide from: public\n{restriction}\n")
}

// The public's replacement pages in bundle 2, without their stamps, and with # for a redaction.
fn replacement_pages() -> List<Text> {
  text = read_file("inquiry/bundles/0002/recipient-2/exhibit-1-replacement-pages.txt")
    else panic("no pages were replaced")
  text.split('\u{c}').map(page => page.lines()[2..].join("\n").replace("█████", "#"))
}

data SplitPhrase { restriction: Text, exhibit: Text, recalled: Text, replacements: List<Text> }

const split_phrases: List<SplitPhrase> = [
  SplitPhrase {
    restriction: "phrase: 0491 570 156",
    exhibit: "FERRY INQUIRY\nMy number is 0491\nPage 1\n"
      + "\u{c}FERRY INQUIRY\n570 156 after hours.\nPage 2\n",
    recalled: "pages 1-2",
    replacements: ["FERRY INQUIRY\nMy number is #\n#", "#\n# after hours.\nPage 2"],
  },
  SplitPhrase {
    restriction: "phrase: 12 High Street",
    exhibit: "     she lives at\n     12 High\n5    Street, Manly\n",
    recalled: "page 1",
    replacements: ["     she lives at\n     #\n#, Manly"],
  },
  SplitPhrase {
    restriction: "phrase: Jane Citizen",
    exhibit: "Dear Sir\nI spoke to Jane\n\u{c}- 2 -\n\nCitizen that day.\n",
    recalled: "pages 1-2",
    replacements: ["Dear Sir\nI spoke to #", "#\n\n# that day."],
  },
  SplitPhrase {
    restriction: "phrase: Jane Citizen",
    exhibit: "FERRY INQUIRY\nI saw Jane\nPage 1\n"
      + "\u{c}FERRY INQUIRY\nCitizen.\nThen I rang Jane\nPage 2\n"
      + "\u{c}FERRY INQUIRY\nCitizen.\nPage 3\n",
    recalled: "pages 1-3",
    replacements: ["FERRY INQUIRY\nI saw #\n#", "#\n#.\nThen I rang #\n#", "#\n#.\nPage 3"],
  },
  SplitPhrase {
    restriction: "word: 14 March 1988",
    exhibit: "     The hearing resumed.\n\n.FERRY INQUIRY P-100\n"
      + "\u{c}45   She was born on 14 March\n\n.FERRY INQUIRY P-101 XN\n(COUNSEL ASSISTING)\n"
      + "\u{c}     1988 in Manly.\n\n.FERRY INQUIRY P-102 XXN\n(COUNSEL FOR THE OPERATOR)\n\u{c}",
    recalled: "pages 2-3",
    replacements: [
      "45   She was born on #\n\n#\n#",
      "     # in Manly.\n\n.FERRY INQUIRY P-102 XXN\n(COUNSEL FOR THE OPERATOR)",
    ],
  },
  SplitPhrase {
    restriction: "word: Jane Citizen",
    exhibit: "Dear Sir\nThe alarm was reported by Jane\n\n"
      + "Harbour Ferries\n\nWharf Road\nLiability is limited.\n"
      + "\u{c}Our reference HF/7\n\nPrivate and confidential\nSecond sheet\n\n"
      + "Citizen on the third.\nYours faithfully\n\u{c}Enclosure: the log.\n",
    recalled: "pages 1-2",
    replacements: [
      "Dear Sir\nThe alarm was reported by #\n\n#\n\n#\n#",
      "#\n\n#\n#\n\n# on the third.\nYours faithfully",
    ],
  },
  SplitPhrase {
    restriction: "phrase: 0491 570 156",
    exhibit: "FERRY INQUIRY\nThe office is on 0491\nPage 1\n"
      + "\u{c}FERRY INQUIRY\n570 157 in the day.\nPage 2\n"
      + "\u{c}FERRY INQUIRY\nHer own number is 0491 570 156.\nPage 3\n",
    recalled: "page 3",
    replacements: ["FERRY INQUIRY\nHer own number is #.\nPage 3"],
  },
  SplitPhrase {
    restriction: "word: Jane Citizen",
    exhibit: "１１ I saw Jane\n１２ Citizen leave.\n\u{c}We met Jane １２ Citizen Street.\n",
    recalled: "page 1",
    replacements: ["１１ I saw #\n# leave."],
  },
  SplitPhrase {
    restriction: "phrase: Jane Citizen",
    exhibit: "١١ We rang Jane\n١٢ Citizen twice.\n",
    recalled: "page 1",
    replacements: ["١١ We rang #\n# twice."],
  },
  SplitPhrase {
    restriction: "phrase: Acme Holdings",
    exhibit: "It was sold by Acme\n™\nHoldings in May.\n",
    recalled: "page 1",
    replacements: ["It was sold by #\n#\n# in May."],
  },
  SplitPhrase {
    restriction: "word: Acme Holdings",
    exhibit: "We wrote to Acme\n¹ Holdings twice.\nAcme\n™ and others have large\nholdings.\n",
    recalled: "page 1",
    replacements: ["We wrote to #\n# twice.\nAcme\n™ and others have large\nholdings."],
  },
  SplitPhrase {
    restriction: "phrase: CO2 Holdings",
    exhibit: "CO₂™ Holdings paid.\n\u{c}We wrote to CO₂¹ Holdings.\n\u{c}CO₃™ Holdings refused.\n",
    recalled: "pages 1-2",
    replacements: ["# paid.", "We wrote to #."],
  },
]

test "just the pages with part of a split phrase are recalled and replaced" with scenarios {
  split = each(split_phrases)
  with_inquiry(() => {
    restrict_after_release(split.exhibit, split.restriction)
    stdout = """
      Bundle 2, 2027-03-01
        recipient 2: Website (public)
          exhibit 1: recall {split.recalled} from bundle 1
          exhibit 1: replace {split.recalled} (version 2)
      {only_a_plan}

      """
    expect run_command("plan inquiry") == CommandResult { stdout }
    _ = run_release()
    expect replacement_pages() == split.replacements
  })
}

test "inside a page, a line of other words ends a match" with scenarios {
  with_inquiry(() => {
    exhibit =
      "The vessel is the Lady Jane\nand her master won the award for\nCitizen of the Year.\n"
    restrict_after_release(exhibit, "phrase: Jane Citizen")
    expect run_command("plan inquiry") == CommandResult {
      stdout: "Nothing new on 2027-03-01. The last bundle is 1, of 2027-03-01.\n",
      stderr: "exhibits: warning: orders.txt line 3 matches nothing in any exhibit\n",
    }
  })
}

// An earlier version of the program wrote this under name_order, and found only the first mention.
const earlier_register = `{"bundles":[{"number":1,"date":"2027-01-08","new_versions":[{"exhibit":1,`
  + `"sha256":"8c9694c25df065ab644bc27d216b9d51f2e9354e9b3c9626c388766e80dbc9b3","views":[`
  + `{"shown":[{"start":5,"end":9},{"start":10,"end":17}]},{"shown":[]},{"shown":[]}]}],`
  + `"deliveries":[{"to":{"number":2,"name":"Website","audience":"public"},"updates":[`
  + `{"exhibit":1,"recalls":[],"sent":{"version":1,"pages":[1,2,3],"is_replacement":false}}]}]}]}`

test "a copy that shows a phrase is recalled, though no order has changed" with scenarios {
  with_inquiry(() => {
    exhibit = "Dear Jane Citizen\nI spoke to Jane\n\u{c}- 2 -\nCitizen that day.\n\u{c}Enclosure\n"
    write_file("inquiry/exhibits/1-jane-citizen.txt", exhibit)
    write_file("inquiry/orders.txt", name_order)
    write_file("inquiry/register.json", earlier_register)
    _ = run_release()
    notice = read_file("inquiry/bundles/0002/recipient-2/recall-notice.txt")
    expect notice is some(text) and text.contains("Exhibit 1, pages 1-2 from bundle 1 (replaced")
    expect replacement_pages() == ["Dear #\nI spoke to #", "#\n# that day."]
  })
}

pub fn names_in(folder: Path) -> List<Text> {
  scenarios.main_host().run_function(() => io.list_names(folder) catch e { panic("{e}") })
}

// Each file in the bundle, by its path from there.
pub fn files_in_bundle(name: Str) -> Map<Text, Text> {
  var found = Map<Text, Text>()
  for parcel in names_in("inquiry/bundles/{name}") {
    for file in names_in("inquiry/bundles/{name}/{parcel}") {
      found["{parcel}/{file}"] =
        read_file("inquiry/bundles/{name}/{parcel}/{file}") else panic("it was listed")
    }
  }

  found
}

// Does to the inquiry's files what staff might.
pub fn by_hand(change: fn() fails io.Error) {
  scenarios.main_host().run_function(() => change() catch e { panic("{e}") })
}

const statement = "My name is Jane Citizen. Tom Nguyen was the engineer.\n"
  + "\u{c}The bilge alarm had failed.\n\u{c}I was treated for insomnia in 2025.\n"

const medical_order = "{name_order}withhold: exhibit 1 page 3\n"

// The public gets the statement without the name on page 1, and without page 3.
fn release_statement(orders: Str = medical_order) {
  write_file("inquiry/exhibits/1-jane-citizen.txt", statement)
  write_file("inquiry/orders.txt", orders)
  _ = run_release()
}

fn expect_refusal_to_uncover(lines: [Str]) {
  saved = saved_register()
  bundles = names_in("inquiry/bundles")
  stderr = lines.map(line => "exhibits: {line}\n").join("")
    + "exhibits: nothing was released: check orders.txt, and use --uncover if this is meant\n"
  expect run_command("release inquiry") == CommandResult { exit_code: 1, stderr }
  expect saved_register() == saved and names_in("inquiry/bundles") == bundles
}

test "a slip in orders.txt doesn't publish what it protected" with scenarios {
  (orders, pages) = each(
    ("", "pages 1, 3"),
    (name_order, "page 3"),
    (medical_order.replace("Jane Citizen", "Tom Nguyen"), "page 1"),
    (medical_order.replace("Jane Citizen", "Jane"), "page 1"),
  )
  with_inquiry(() => {
    release_statement()
    write_file("inquiry/orders.txt", orders)
    expect_refusal_to_uncover(["recipient 2, exhibit 1: uncovers {pages}"])
  })
}

test "plan warns of the pages that an order's end will uncover" with scenarios {
  with_inquiry(() => {
    release_statement("{medical_order}last day: 2027-03-01")
    stdout = """
      Bundle 2, 2027-03-02
        recipient 2: Website (public)
          exhibit 1: replace pages 1, 3 (version 1)
      {only_a_plan}

      """
    stderr = "exhibits: warning: recipient 2, exhibit 1: uncovers pages 1, 3\n"
    expect run_command("plan inquiry --date 2027-03-02") == CommandResult { stdout, stderr }
    set_clock("2027-03-02T00:00:00Z")
    expect_refusal_to_uncover(["recipient 2, exhibit 1: uncovers pages 1, 3"])
  })
}

test "a copy that was recalled still counts, when its holder comes back" with scenarios {
  with_inquiry(() => {
    release_statement()
    write_file("inquiry/recipients.txt", recipients.replace("recipient 2", "recipient 3"))
    _ = run_release()
    write_file("inquiry/recipients.txt", recipients.replace("public", "lawyers"))
    write_file("inquiry/installments.txt", "installment 1\nto: lawyers\nexhibits: 1")
    write_file("inquiry/orders.txt", medical_order.replace("public", "everyone except lawyers"))
    expect_refusal_to_uncover(["recipient 2, exhibit 1: uncovers pages 1, 3"])
  })
}

test "a refusal lists recipients and exhibits in numerical order" with scenarios {
  with_inquiry(() => {
    write_file("inquiry/recipients.txt", "recipient 10\nname: Tom\naudience: public\n{recipients}")
    write_file("inquiry/installments.txt", "installment 1\nto: lawyers, public\nexhibits: 2, 10")
    for exhibit in [2, 10] { write_file("inquiry/exhibits/{exhibit}.txt", "Jane Citizen") }
    release_statement()
    write_file("inquiry/orders.txt", "")
    expect_refusal_to_uncover([
      "recipient 2, exhibit 2: uncovers page 1",
      "recipient 2, exhibit 10: uncovers page 1",
      "recipient 10, exhibit 2: uncovers page 1",
      "recipient 10, exhibit 10: uncovers page 1",
    ])
  })
}

test "--uncover confirms one release, whether or not it uncovers anything" with scenarios {
  with_inquiry(() => {
    release_statement()
    write_file("inquiry/orders.txt", name_order)
    stdout = """
      Bundle 2, 2027-03-01
        recipient 2: Website (public)
          exhibit 1: replace page 3 (version 3)
      Send each recipient their own folder from bundles/0002.

      """
    expect run_command("release inquiry --uncover") == CommandResult { stdout }
    expect replacement_pages() == ["I was treated for insomnia in 2025."]

    write_file("inquiry/orders.txt", "{name_order}word: bilge")
    expect run_release("--uncover").contains("recall page 2 from bundle 1")
    write_file("inquiry/orders.txt", name_order)
    expect_refusal_to_uncover(["recipient 2, exhibit 1: uncovers page 2"])
  })
}

test "a withheld page doesn't go out when its exhibit is tendered again" with scenarios {
  with_inquiry(() => {
    release_statement()
    write_file("inquiry/exhibits/3.txt", statement.replace("bilge", "fire"))
    write_file("inquiry/installments.txt", "installment 1\nto: lawyers, public\nexhibits: 1, 3")
    outcome = run_command("release inquiry")
    expect read_file("inquiry/bundles/0002/recipient-2/exhibit-3.txt") is some(public)
      and public.ends_with("page 3 of 3 (bundle 2)\n\n[This page is withheld.]\n")
    expect read_file("inquiry/bundles/0002/recipient-1/exhibit-3.txt") is some(lawyers)
      and lawyers.contains("insomnia")
    expect outcome.stderr == "exhibits: warning: order 1 also withholds exhibit 3, page 3\n"
  })
}

// The public has been sent the exhibits that are `due`, before the order is made.
data CopiedPage {
  exhibits: List<Text>,
  due: Text,
  withhold: Text,
  exhibit: Int,
  recalled: Text,
  copies: Text,
}

const copied_pages: List<CopiedPage> = [
  CopiedPage {
    exhibits: [statement, "Annexure A\n\u{c}I WAS TREATED for\n  insomnia, in 2025\n"],
    due: "2",
    withhold: "exhibit 1 page 3",
    exhibit: 2,
    recalled: "page 2",
    copies: "page 2",
  },
  CopiedPage {
    exhibits: [
      "I was treated for insomnia in 2025.\n\u{c}* * *\n",
      "I was treated for insomnia in 2024.\n\u{c}* * *\n\u{c}I was treated for insomnia in 2025.\n",
    ],
    due: "2",
    withhold: "exhibit 1",
    exhibit: 2,
    recalled: "page 3",
    copies: "page 3",
  },
  CopiedPage {
    exhibits: [
      "I was treated for insomnia.\n\u{c}See the attachment.\n"
        + "\u{c}> I was treated\n> for insomnia.\n",
    ],
    due: "1",
    withhold: "exhibit 1 page 1",
    exhibit: 1,
    recalled: "pages 1, 3",
    copies: "page 3",
  },
]

test "the copies of a withheld page are recalled and replaced, with a warning" with scenarios {
  copied = each(copied_pages)
  with_inquiry(() => {
    remove_file("inquiry/exhibits/1-jane-citizen.txt")
    for index, text in copied.exhibits { write_file("inquiry/exhibits/{index + 1}.txt", text) }
    write_file(
      "inquiry/installments.txt",
      "installment 1\nto: lawyers, public\nexhibits: {copied.due}",
    )
    _ = run_release()
    write_file("inquiry/orders.txt", "order 1\nhide from: public\nwithhold: {copied.withhold}")
    stdout = """
      Bundle 2, 2027-03-01
        recipient 2: Website (public)
          exhibit {copied.exhibit}: recall {copied.recalled} from bundle 1
          exhibit {copied.exhibit}: replace {copied.recalled} (version 2)
      {only_a_plan}

      """
    stderr = "exhibits: warning: order 1 also withholds exhibit {copied.exhibit}, {copied.copies}\n"
    expect run_command("plan inquiry") == CommandResult { stdout, stderr }
  })
}

test "a name that's pasted with its sign is hidden without it too" with scenarios {
  with_inquiry(() => {
    exhibit = "Acme™ Holdings owns the ferry.\n\u{c}Acme Marine built it.\n\u{c}Acme Holdings denies that.\n"
    restrict_after_release(exhibit, "phrase: Acme™ Holdings")
    stdout = """
      Bundle 2, 2027-03-01
        recipient 2: Website (public)
          exhibit 1: recall pages 1, 3 from bundle 1
          exhibit 1: replace pages 1, 3 (version 2)
      {only_a_plan}

      """
    expect run_command("plan inquiry") == CommandResult { stdout }
    _ = run_release()
    expect replacement_pages() == ["# owns the ferry.", "# denies that."]
  })
}

test "a notice gives its own recipient's due date, which never moves" with scenarios {
  (days, due) = each((0, "2027-03-01"), (1, "2027-03-02"), (365, "2028-02-29"))
  with_inquiry(() => {
    _ = run_release()
    write_file("inquiry/recipients.txt", "{recipients}\ndays to return: {days}")
    write_file("inquiry/orders.txt", name_order.replace("public", "everyone"))
    expect run_command("plan inquiry --date 9999-12-31").stdout.contains("recall page 2")
    _ = run_release()
    for (recipient, date) in [(1, "2027-03-08"), (2, due)] {
      expect read_file("inquiry/bundles/0002/recipient-{recipient}/recall-notice.txt") is some(text)
        and text.contains("\nConfirm by {date} that you have done so.\n")
    }

    write_file("inquiry/recipients.txt", "{recipients}\ndays to return: 30")
    expect run_command("outstanding inquiry --recipient 2").stdout.contains("notice 2, due {due}")
  })
}

const counsel_and_website: Text = recipients.replace("Website", "Inquiry website")
const newspaper = "\nrecipient 3\nname: Harbour Times\naudience: public\n"
const page_order = "order 2\nhide from: public\nwithhold: exhibit 1 page 3\n"
const engineer_order = "order 3\nhide from: everyone\nphrase: Tom Nguyen\n"

// Notice 2 recalls pages 1 and 3 of exhibit 1, and exhibit 2, from recipients 2 and 3. Notice 3
// recalls page 2 of exhibit 1, and exhibit 2, from all three recipients.
fn with_notices(scene: fn()) {
  with_inquiry(() => {
    write_file(
      "inquiry/exhibits/1-jane-citizen.txt",
      "My name is Jane Citizen.\n\u{c}I told Tom Nguyen about the alarm.\n"
        + "\u{c}I have been treated for insomnia.\n",
    )
    write_file("inquiry/exhibits/2.txt", "3 May: Jane Citizen reports the alarm to Tom Nguyen.\n")
    write_file("inquiry/recipients.txt", counsel_and_website + newspaper)
    write_file("inquiry/installments.txt", "installment 1\nto: lawyers, public\nexhibits: 1-2")
    write_file("inquiry/orders.txt", name_order + page_order + engineer_order)
    write_file("inquiry/register.json", register_without_due_dates)
    scene()
  })
}

const register_without_due_dates: [u8] = embed "testdata/register-without-due-dates.json"

// Each has its recipient, its notice, and its date followed by any other lines.
fn write_returns(all: [(Int, Int, Str)]) {
  var text = ""
  for index, (recipient, notice, rest) in all {
    text.add("return {index + 1}\n  recipient: {recipient}\n  notice: {notice}\n  date: {rest}\n")
  }

  write_file("inquiry/returns.txt", text)
}

test "a mistake in returns.txt stops the command, and is given with its line" with scenarios {
  (recipient, notice, rest, message) = each(
    (1, 2, "2027-02-03", "3: recipient 1 wasn't sent a notice in bundle 2"),
    (2, 1, "2027-02-03", "3: recipient 2 wasn't sent a notice in bundle 1"),
    (2, 4, "2027-03-03", "3: recipient 2 wasn't sent a notice in bundle 4"),
    (0, 2, "2027-02-03", "2: expected the recipient's number"),
    (2, 2, "2027-01-31", "4: the date is before that of notice 2, 2027-02-01"),
    (2, 2, "Monday", "4: expected a date such as 2027-03-31"),
    (2, 2, "2027-02-03\nnotice: 3", "5: 'notice' is given twice"),
    (2, 2, "2037-01-01\nonly: exhibit 3", "5: exhibit 3 isn't on notice 2"),
    (2, 2, "2027-02-25\nonly: exhibit 1 pages 1-3", "5: exhibit 1, page 2 isn't on notice 2"),
    (
      2,
      3,
      "2027-02-25\nonly: exhibit 1 pages 2-9223372036854775807",
      "5: exhibit 1, page 3 isn't on notice 3",
    ),
    (
      2,
      2,
      "2027-02-25\nonly: page 1",
      "5: expected the likes of 'exhibit 3' or 'exhibit 3 pages 2, 5-7'",
    ),
  )
  with_notices(() => {
    write_returns([(recipient, notice, rest)])
    for command in ["plan", "release", "outstanding"] {
      expect run_command("{command} inquiry") == refusal("returns.txt line {message}")
    }

    expect run_command("history inquiry").exit_code == 0
  })
}

test "returns that are out of reach aren't taken for none" with scenarios {
  with_notices(() => {
    by_hand(() => file_details.make_symlink("unmounted/returns.txt", "inquiry/returns.txt"))
    expect run_command("plan inquiry") == refusal("inquiry/returns.txt: no such file or folder")
  })
}

test "earlier notices have 7 days, and a copy is overdue only after its due date" with scenarios {
  with_notices(() => {
    write_file("inquiry/recipients.txt", "{counsel_and_website}\ndays to return: 60{newspaper}")
    stdout = """
      Outstanding on 2027-03-01
        recipient 2: Inquiry website (public)
          notice 2, due 2027-02-08
            exhibit 1: pages 1, 3 from bundle 1 (overdue)
            exhibit 2: page 1 from bundle 1 (overdue)
          notice 3, due 2027-03-01
            exhibit 1: page 2 from bundle 1
            exhibit 2: page 1 from bundle 2

      """
    expect run_command("outstanding inquiry --recipient 2") == CommandResult { stdout }
    expect run_command("outstanding inquiry --recipient 4")
      == CommandResult { stdout: "Nothing is outstanding on 2027-03-01.\n" }
  })
}

fn write_overlapping_returns() {
  write_returns([
    (1, 3, "2027-03-03"),
    (2, 2, "2027-02-01"),
    (2, 2, "2027-02-05\nonly: exhibit 2"),
    (3, 2, "2027-02-10\nonly: exhibit 1 page 3\nonly: exhibit 2"),
    (3, 3, "2027-03-02\nonly: exhibit 1"),
  ])
}

test "a return settles just what it names, from its date" with scenarios {
  with_notices(() => {
    write_overlapping_returns()
    stdout = """
      Outstanding on 2027-03-02
        recipient 1: Mei Chen (lawyers)
          notice 3, due 2027-03-01
            exhibit 1: page 2 from bundle 1 (overdue)
            exhibit 2: page 1 from bundle 1 (overdue)
        recipient 2: Inquiry website (public)
          notice 3, due 2027-03-01
            exhibit 1: page 2 from bundle 1 (overdue)
            exhibit 2: page 1 from bundle 2 (overdue)
        recipient 3: Harbour Times (public)
          notice 2, due 2027-02-08
            exhibit 1: page 1 from bundle 1 (overdue)
          notice 3, due 2027-03-01
            exhibit 2: page 1 from bundle 2 (overdue)

      """
    expect run_command("outstanding inquiry --date 2027-03-02") == CommandResult { stdout }
  })
}

// Order 1 has ended, recipient 3 is off the list, and only notice 2 has copies that aren't back.
fn end_order_and_remove_newspaper() {
  write_file("inquiry/recipients.txt", counsel_and_website)
  write_file("inquiry/orders.txt", "{name_order}last day: 2027-02-28\n{page_order}{engineer_order}")
  write_returns([
    (1, 3, "2027-02-22"),
    (2, 3, "2027-02-23"),
    (3, 2, "2027-02-03\nonly: exhibit 1 page 3"),
    (3, 3, "2027-02-24"),
  ])
}

test "a copy stays outstanding when its order ends or its holder is removed" with scenarios {
  with_notices(() => {
    end_order_and_remove_newspaper()
    stdout = """
      Outstanding on 2027-03-01
        recipient 2: Inquiry website (public)
          notice 2, due 2027-02-08
            exhibit 1: page 3 from bundle 1 (overdue)
            exhibit 1: page 1 from bundle 1 (no longer restricted)
            exhibit 2: page 1 from bundle 1 (overdue)
        recipient 3: Harbour Times (no longer listed)
          notice 2, due 2027-02-08
            exhibit 1: page 1 from bundle 1 (overdue)
            exhibit 2: page 1 from bundle 1 (overdue)

      """
    expect run_command("outstanding inquiry") == CommandResult { stdout }
  })
}

test "a copy of a withdrawn exhibit stays restricted, though no order is left" with scenarios {
  with_notices(() => {
    write_file("inquiry/orders.txt", "")
    write_file("inquiry/installments.txt", "installment 1\nto: lawyers, public\nexhibits: 1")
    remove_file("inquiry/exhibits/2.txt")
    expect run_command("outstanding inquiry --recipient 1 --date 2027-03-02").stdout == """
      Outstanding on 2027-03-02
        recipient 1: Mei Chen (lawyers)
          notice 3, due 2027-03-01
            exhibit 1: page 2 from bundle 1 (no longer restricted)
            exhibit 2: page 1 from bundle 1 (overdue)

      """
  })
}

test "outstanding checks the folder and the date as plan does" with scenarios {
  with_notices(() => {
    expect run_command("outstanding inquiry --date 2027-02-21")
      == refusal("the date is before that of the last bundle, 2027-02-22")
    for file in ["exhibits/2.txt", "orders.txt"] {
      write_file("inquiry/{file}", "Changed")
      outcome = run_command("outstanding inquiry")
      expect outcome.exit_code == 1 and outcome == run_command("plan inquiry")
    }
  })
}

fn overdue_warnings(notices: [(Int, Int)]) -> Text {
  notices
    .map(((recipient, notice)) => {
      "exhibits: warning: recipient {recipient} is overdue on notice {notice}\n"
    })
    .join("")
}

test "there's one warning for each notice with overdue copies" with scenarios {
  command = each("plan", "release")
  with_notices(() => {
    expect run_command("{command} inquiry").stderr == overdue_warnings([(2, 2), (3, 2)])
    write_overlapping_returns()
    expect run_command("{command} inquiry") == CommandResult {
      stdout: "Nothing new on 2027-03-01. The last bundle is 3, of 2027-02-22.\n",
      stderr: overdue_warnings([(3, 2)]),
    }

    set_clock("2027-03-02T00:00:00Z")
    expect run_command("{command} inquiry").stderr
      == overdue_warnings([(1, 3), (2, 3), (3, 2), (3, 3)])
    write_file("inquiry/orders.txt", "")
    expect not run_command("{command} inquiry").stderr.contains("overdue")
  })
}

const only_reminders = """
  Bundle 4, 2027-03-03
    recipient 2: Inquiry website (public)
      exhibit 1: remind of page 2 from bundle 1
      exhibit 2: remind of page 1 from bundle 2
    recipient 3: Harbour Times (public)
      exhibit 1: remind of page 1 from bundle 1
      exhibit 2: remind of page 1 from bundle 2

  """

test "--remind plans a bundle, though nothing else has changed" with scenarios {
  with_notices(() => {
    write_overlapping_returns()
    expect run_command("plan inquiry --date 2027-03-03 --remind") == CommandResult {
      stdout: "{only_reminders}{only_a_plan}\n",
      stderr: overdue_warnings([(2, 3), (3, 2), (3, 3)]),
    }
  })
}

test "an exhibit's reminders are reported between its recalls and its pages" with scenarios {
  with_notices(() => {
    end_order_and_remove_newspaper()
    stdout = """
      Bundle 4, 2027-03-01
        recipient 2: Inquiry website (public)
          exhibit 1: remind of page 3 from bundle 1
          exhibit 1: replace page 1 (version 5)
          exhibit 2: remind of page 1 from bundle 1
          exhibit 2: replace page 1 (version 3)
        recipient 3: Harbour Times (no longer listed)
          exhibit 1: recall pages 1, 3 from bundle 2
          exhibit 1: recall page 2 from bundle 3
          exhibit 1: remind of page 1 from bundle 1
          exhibit 2: recall page 1 from bundle 3
          exhibit 2: remind of page 1 from bundle 1
      {only_a_plan}

      """
    stderr = overdue_warnings([(2, 2), (3, 2)])
      + "exhibits: warning: recipient 2, exhibit 1: uncovers page 1\n"
      + "exhibits: warning: recipient 2, exhibit 2: uncovers page 1\n"
    expect run_command("plan inquiry --remind") == CommandResult { stdout, stderr }
  })
}

test "a report has a line for each bundle, whichever notices recalled its copies" with scenarios {
  with_notices(() => {
    lines = """
      recipient 2: Inquiry website (public)
          exhibit 1: remind of pages 1-3 from bundle 1
          exhibit 2: remind of page 1 from bundle 1
          exhibit 2: remind of page 1 from bundle 2
        recipient 3
      """
    expect run_command("plan inquiry --date 2027-03-02 --remind").stdout.contains(lines)
  })
}

test "a bundle of only reminders is recorded, and isn't a new notice" with scenarios {
  with_notices(() => {
    write_overlapping_returns()
    set_clock("2027-03-03T00:00:00Z")
    before = run_command("outstanding inquiry")
    expect run_release("--remind")
      == "{only_reminders}Send each recipient their own folder from bundles/0004.\n"
    expect run_command("history inquiry").stdout.contains("{only_reminders}Versions\n")
    expect run_command("history inquiry --recipient 3 --exhibit 2").stdout
      .contains("(public)\n    exhibit 2: remind of page 1 from bundle 2\nVersions\n")
    expect run_command("outstanding inquiry") == before
    expect run_release() == "Nothing new on 2027-03-03. The last bundle is 4, of 2027-03-03.\n"

    write_returns([(2, 4, "2027-03-03")])
    expect run_command("outstanding inquiry")
      == refusal("returns.txt line 3: recipient 2 wasn't sent a notice in bundle 4")

    notices = [(1, 3), (2, 2), (2, 3), (3, 2), (3, 3)]
    write_returns(notices.map(((recipient, notice)) => (recipient, notice, "2027-03-03")))
    expect run_release("--remind").starts_with("Nothing new")
    expect run_command("outstanding inquiry").stdout == "Nothing is outstanding on 2027-03-03.\n"
  })
}

test "someone who is off the list is reminded, without their restricted name" with scenarios {
  with_notices(() => {
    write_file("inquiry/recipients.txt", counsel_and_website)
    write_file("inquiry/orders.txt", "{name_order}word: Harbour\n{page_order}{engineer_order}")
    _ = run_release()
    write_returns([
      (1, 3, "2027-03-01"),
      (2, 2, "2027-03-01"),
      (2, 3, "2027-03-01"),
      (3, 2, "2027-03-01\nonly: exhibit 2"),
    ])

    // Notice 4 isn't yet due.
    set_clock("2027-03-08T00:00:00Z")
    _ = run_release("--remind")
    heading = "Bundle 5, 2027-03-08\nTo recipient 3: █████ Times\n"
    cover = "{heading}\nEnclosed:\n  reminder.txt: recalled copies that are overdue\n"
    text = """
      REMINDER
      {heading}
      The copies listed below were recalled, and are now overdue. Return or destroy them,
      along with any copies that were made from them, and confirm that you have done so.
      The top of each page says which bundle it came in.

      Notice 2, due 2027-02-08
        Exhibit 1, pages 1, 3 from bundle 1

      Notice 3, due 2027-03-01
        Exhibit 1, page 2 from bundle 1
        Exhibit 2, page 1 from bundle 2

      """
    expect files_in_bundle("0005")
      == Map.of_pairs([("recipient-3/cover.txt", cover), ("recipient-3/reminder.txt", text)])
  })
}

test "a refusal to uncover holds up reminders too" with scenarios {
  with_notices(() => {
    end_order_and_remove_newspaper()
    saved = saved_register()
    outcome = run_command("release inquiry --remind")
    expect outcome.exit_code == 1 and outcome.stderr.contains("nothing was released")
    expect saved_register() == saved and not names_in("inquiry").has("bundles")

    _ = run_release("--remind --uncover")
    expect names_in("inquiry/bundles/0004/recipient-3")
      == ["cover.txt", "recall-notice.txt", "reminder.txt"]

    // The copies on that reminder aren't on the notice that came with it.
    write_returns([(3, 4, "2027-03-01")])
    expect run_command("plan inquiry").stderr == overdue_warnings([(2, 2), (3, 2)])
  })
}

test "correcting a bundle's date doesn't move the date that its notices gave" with scenarios {
  with_inquiry(() => {
    restrict_after_release("Jane", "word: Jane")
    _ = run_release()
    saved = saved_register()
    write_file("inquiry/register.json", saved.replace("2027-03-01", "2027-02-01"))
    expect run_command("outstanding inquiry").stdout.contains("notice 2, due 2027-03-08")
  })
}

test "a recalled copy that the register never sent is taken to be restricted" with scenarios {
  with_notices(() => {
    saved = saved_register()
    write_file("inquiry/register.json", saved.replace(`3,"bundle":1`, `3,"bundle":9`))
    write_file("inquiry/orders.txt", "")
    expect run_command("outstanding inquiry").stdout.contains("page 3 from bundle 9 (overdue)")
  })
}

test "a mistake in titles.txt stops the command, and is given with its line" with scenarios {
  (rest, message) = each(
    ("exhibit 3\ntitle: Weather report", "3: there's no exhibit 3"),
    ("exhibit 02\ntitle: Log", "3: exhibit 2 is listed twice"),
    ("title: May 2024", "3: 'title' is given twice"),
    ("May 2024", "3: expected 'exhibit NUMBER', or a field below one"),
    ("date: May 2024", "3: expected one of these fields: title"),
    ("exhibit 1", "3: 'title' is missing"),
    ("exhibit 1\ntitle: \u{a0}", "4: 'title' has no value"),
  )
  with_notices(() => {
    before = run_command("history inquiry")
    write_file("inquiry/titles.txt", "exhibit 2\n  title: Maintenance log\n{rest}\n")
    for command in ["plan inquiry", "release inquiry --remind", "outstanding inquiry"] {
      expect run_command(command) == refusal("titles.txt line {message}")
    }

    expect before.exit_code == 0 and run_command("history inquiry") == before
  })
}

test "titles that are out of reach aren't taken for none" with scenarios {
  with_inquiry(() => {
    by_hand(() => file_details.make_symlink("unmounted/titles.txt", "inquiry/titles.txt"))
    expect run_command("plan inquiry") == refusal("inquiry/titles.txt: no such file or folder")
  })
}

const ferry_titles = """
  exhibit 10
    title: Winter timetable
  exhibit 1
    title: Deckhand's statement
  exhibit 2
    title: Maintenance log, May 2024
  """

const only_counsel = "recipient 1\nname: Mei Chen\naudience: lawyers\n"

// Exhibits 1 and 2 name Tom Nguyen. Exhibit 2 isn't due to the public.
fn with_titles(scene: fn()) {
  with_inquiry(() => {
    write_file(
      "inquiry/exhibits/1-jane-citizen.txt",
      "Statement of Jane Citizen.\n\u{c}I told Tom Nguyen about the alarm.\n",
    )
    write_file("inquiry/exhibits/2.txt", "3 May: bilge alarm reported to Tom Nguyen.\n")
    write_file("inquiry/exhibits/10-timetable.txt", "The ferry leaves at noon.\n")
    write_file("inquiry/recipients.txt", counsel_and_website)
    write_file(
      "inquiry/installments.txt",
      "installment 1\nto: lawyers\nexhibits: 1-2, 10\ninstallment 2\nto: public\nexhibits: 1, 10",
    )
    write_file("inquiry/titles.txt", ferry_titles)
    scene()
  })
}

fn cover_of(bundle: Int, recipient: Int) -> Text {
  read_file("inquiry/bundles/000{bundle}/recipient-{recipient}/cover.txt") else panic("no cover")
}

fn titles_on(bundle: Int, recipient: Int) -> List<Text> {
  cover = cover_of(bundle, recipient)
  list = cover.cut_text("\n\nTitles:\n").1 else return []
  list.lines().map(line => "{line.trim_prefix("  Exhibit ")}")
}

test "a cover ends with its own exhibits' titles, in order of number" with scenarios {
  with_titles(() => {
    write_file("inquiry/titles.txt", "exhibit 10\ntitle: Timetable\nexhibit 2\ntitle: Log")
    _ = run_release()
    expect cover_of(1, 1) == """
      Bundle 1, 2027-03-01
      To recipient 1: Mei Chen

      Enclosed:
        exhibit-1.txt: pages 1-2
        exhibit-2.txt: page 1
        exhibit-10.txt: page 1

      Titles:
        Exhibit 2: Log
        Exhibit 10: Timetable

      """
    expect titles_on(1, 2) == ["10: Timetable"]
  })
}

test "a title changes only the covers that give it, and isn't recorded" with scenarios {
  with_titles(() => {
    remove_file("inquiry/titles.txt")
    _ = run_release()
    saved = saved_register()
    var expected = files_in_bundle("0001")
    expected["recipient-1/cover.txt"] = "{cover_of(1, 1)}\nTitles:\n  Exhibit 2: Log\n"

    remove_file("inquiry/register.json")
    by_hand(() => io.remove_tree("inquiry/bundles"))
    write_file("inquiry/titles.txt", "exhibit 2\ntitle: Log")
    _ = run_release()
    expect files_in_bundle("0001") == expected and saved_register() == saved
  })
}

test "an edited title causes no bundle, and is used in the next" with scenarios {
  with_titles(() => {
    remove_file("inquiry/titles.txt")
    _ = run_release()
    for edited in [ferry_titles, "", "exhibit 2\ntitle: Engineer's log"] {
      write_file("inquiry/titles.txt", edited)
      stdout = "Nothing new on 2027-03-01. The last bundle is 1, of 2027-03-01.\n"
      expect run_command("plan inquiry") == CommandResult { stdout } and run_release() == stdout
    }

    write_file("inquiry/orders.txt", engineer_order)
    _ = run_release()
    expect titles_on(2, 1) == ["2: Engineer's log"] and titles_on(2, 2).is_empty()
  })
}

test "a title's phrase is hidden from just those whom an order keeps it from" with scenarios {
  (title, redacted) = each(
    ("Statement of Jane Citizen", "Statement of █████"),
    ("JANE-CITIZEN's diary", "█████'s diary"),
    ("Jané™ Citizen", "█████"),
  )
  with_titles(() => {
    write_file("inquiry/titles.txt", "exhibit 10\ntitle: {title}")
    write_file("inquiry/orders.txt", name_order)
    report = run_release()
    expect titles_on(1, 1) == ["10: {title}"] and titles_on(1, 2) == ["10: {redacted}"]
    expect report.lines().filter_map(line => line.strip_prefix("    exhibit 10: titled "))
      == [title, redacted]
  })
}

test "someone who is off the list gets no titles, with a recall or a reminder" with scenarios {
  with_titles(() => {
    _ = run_release()
    write_file("inquiry/recipients.txt", only_counsel)
    _ = run_release()
    expect cover_of(2, 2).ends_with("\n\nEnclosed:\n  recall-notice.txt: read this first\n")
    set_clock("2027-03-09T00:00:00Z")
    _ = run_release("--remind")
    expect cover_of(3, 2).ends_with("Enclosed:\n  reminder.txt: recalled copies that are overdue\n")
  })
}

test "an exhibit that's withheld in full has no title until the order ends" with scenarios {
  with_titles(() => {
    write_file("inquiry/titles.txt", "exhibit 1\ntitle: Statement of Jane Citizen")
    write_file(
      "inquiry/orders.txt",
      "{name_order}order 2\nhide from: public\nwithhold: exhibit 1\nlast day: 2027-03-01",
    )
    _ = run_release()
    expect not cover_of(1, 2).contains("Titles")
    set_clock("2027-03-02T00:00:00Z")
    _ = run_release("--uncover")
    expect titles_on(2, 2) == ["1: Statement of █████"]
  })
}

test "plan and release report each title that a cover gives" with scenarios {
  with_titles(() => {
    write_file(
      "inquiry/titles.txt",
      "# From the tender list\nexhibit 10\n  title: Timetable: winter 2024 (café copy)\n\n"
        + "exhibit 2\n  title: Maintenance log, May 2024\n",
    )
    report = """
      Bundle 1, 2027-03-01
        recipient 1: Mei Chen (lawyers)
          exhibit 1: release pages 1-2 (version 1)
          exhibit 2: titled Maintenance log, May 2024
          exhibit 2: release page 1 (version 1)
          exhibit 10: titled Timetable: winter 2024 (café copy)
          exhibit 10: release page 1 (version 1)
        recipient 2: Inquiry website (public)
          exhibit 1: release pages 1-2 (version 1)
          exhibit 10: titled Timetable: winter 2024 (café copy)
          exhibit 10: release page 1 (version 1)

      """
    expect run_command("plan inquiry") == CommandResult { stdout: "{report}{only_a_plan}\n" }
    expect run_release() == "{report}Send each recipient their own folder from bundles/0001.\n"
  })
}

test "a title is reported ahead of a recall, and not for an exhibit that's left alone"
    with scenarios {
  with_titles(() => {
    _ = run_release()
    write_file("inquiry/orders.txt", engineer_order)
    stdout = """
      Bundle 2, 2027-03-01
        recipient 1: Mei Chen (lawyers)
          exhibit 1: titled Deckhand's statement
          exhibit 1: recall page 2 from bundle 1
          exhibit 1: replace page 2 (version 2)
          exhibit 2: titled Maintenance log, May 2024
          exhibit 2: recall page 1 from bundle 1
          exhibit 2: replace page 1 (version 2)
        recipient 2: Inquiry website (public)
          exhibit 1: titled Deckhand's statement
          exhibit 1: recall page 2 from bundle 1
          exhibit 1: replace page 2 (version 2)
      {only_a_plan}

      """
    expect run_command("plan inquiry") == CommandResult { stdout }
  })
}

test "reminders get titles, but former recipients, history and outstanding get none"
    with scenarios {
  with_titles(() => {
    _ = run_release()
    write_file("inquiry/orders.txt", engineer_order)
    _ = run_release()
    write_file("inquiry/recipients.txt", only_counsel)
    write_returns([(1, 2, "2027-03-03\nonly: exhibit 1")])
    set_clock("2027-03-09T00:00:00Z")
    expect run_command("plan inquiry --remind").stdout == """
      Bundle 3, 2027-03-09
        recipient 1: Mei Chen (lawyers)
          exhibit 2: titled Maintenance log, May 2024
          exhibit 2: remind of page 1 from bundle 1
        recipient 2: Inquiry website (no longer listed)
          exhibit 1: recall page 1 from bundle 1
          exhibit 1: recall page 2 from bundle 2
          exhibit 1: remind of page 2 from bundle 1
          exhibit 10: recall page 1 from bundle 1
      {only_a_plan}

      """

    commands = ["history inquiry", "outstanding inquiry"]
    titled = commands.map(command => run_command(command))
    expect titled.all(outcome => outcome.stdout.contains("exhibit 2: "))
    remove_file("inquiry/titles.txt")
    expect commands.map(command => run_command(command)) == titled
  })
}

test "an exhibit has no title if each of its pages is withheld, by any order or as a copy"
    with scenarios {
  with_inquiry(() => {
    write_file("inquiry/exhibits/1-jane-citizen.txt", "The master has depression.\n")
    write_file("inquiry/exhibits/2.txt", "The master has depression.\n\u{c}He takes tablets.\n")
    write_file("inquiry/exhibits/3.txt", "I was a deckhand.\n\u{c}I have insomnia.\n")
    write_file("inquiry/installments.txt", "installment 1\nto: public, lawyers\nexhibits: 1-3")
    write_file(
      "inquiry/orders.txt",
      "{name_order}withhold: exhibit 2 page 2\nwithhold: exhibit 3 page 2\n"
        + "order 2\nhide from: public\nwithhold: exhibit 1",
    )
    write_file(
      "inquiry/titles.txt",
      "exhibit 1\ntitle: Psychiatric report\nexhibit 2\ntitle: Psychiatrist's letter\n"
        + "exhibit 3\ntitle: Statement of Jane Citizen",
    )
    report = """
      Bundle 1, 2027-03-01
        recipient 1: Mei Chen (lawyers)
          exhibit 1: titled Psychiatric report
          exhibit 1: release page 1 (version 1)
          exhibit 2: titled Psychiatrist's letter
          exhibit 2: release pages 1-2 (version 1)
          exhibit 3: titled Statement of Jane Citizen
          exhibit 3: release pages 1-2 (version 1)
        recipient 2: Website (public)
          exhibit 1: release page 1 (version 2)
          exhibit 2: release pages 1-2 (version 2)
          exhibit 3: titled Statement of █████
          exhibit 3: release pages 1-2 (version 2)

      """
    expect run_command("plan inquiry").stdout.starts_with(report)
    expect run_release().starts_with(report)
    expect titles_on(1, 1).size == 3 and titles_on(1, 2) == ["3: Statement of █████"]
  })
}

test "an exhibit that's no longer due is recalled without its title" with scenarios {
  with_titles(() => {
    write_file("inquiry/titles.txt", ferry_titles.replace("Deckhand", "Jane Citizen"))
    write_file("inquiry/orders.txt", name_order)
    _ = run_release()
    write_file("inquiry/recipients.txt", counsel_and_website.replace("public", "suspended"))
    write_file(
      "inquiry/installments.txt",
      "installment 1\nto: lawyers, public\nexhibits: 1-2\n"
        + "installment 2\nto: lawyers\nexhibits: 10\nfirst day: 2027-03-02",
    )
    expect not run_release().contains("titled")
    expect titles_on(2, 1).is_empty()
    expect cover_of(2, 2).ends_with("\n\nEnclosed:\n  recall-notice.txt: read this first\n")
  })
}

test "a subscript and a sign together don't hide a title's phrase" with scenarios {
  (field, mark) = (each("phrase", "word"), each("™", "¹"))
  with_titles(() => {
    write_file("inquiry/titles.txt", "exhibit 10\ntitle: Accounts of CO₂{mark} Holdings")
    write_file("inquiry/orders.txt", "order 1\nhide from: public\n{field}: CO2 Holdings")
    _ = run_release()
    expect titles_on(1, 2) == ["10: Accounts of █████"]
  })
}

test "a phrase that's only in a title isn't said to match nothing" with scenarios {
  command = each("plan", "release")
  with_titles(() => {
    _ = run_release()
    write_file("inquiry/orders.txt", "order 1\nhide from: public\nphrase: Deckhand")
    expect run_command("{command} inquiry") == CommandResult {
      stdout: "Nothing new on 2027-03-01. The last bundle is 1, of 2027-03-01.\n",
      stderr: "exhibits: warning: orders.txt line 3 matches only in titles, "
        + "and covers are never recalled\n",
    }
  })
}
