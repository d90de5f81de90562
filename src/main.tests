// What the tests in end_to_end/ share. They run the real main on a simulated machine.
import server/scenarios { CommandResult, read_file, run_command, write_file }

pub const recipients = """
  recipient 1
    name: Mei Chen
    audience: lawyers
  recipient 2
    name: Website
    audience: public
  """

pub const counsel_and_website: Text = recipients.replace("Website", "Inquiry website")

pub const statement = "My name is Jane Citizen. Tom Nguyen was the engineer.\n"
  + "\u{c}The bilge alarm had failed.\n\u{c}I was treated for insomnia in 2025.\n"

pub const name_order = "order 1\nhide from: public\nphrase: Jane Citizen\n"
pub const medical_order = "{name_order}withhold: exhibit 1 page 3\n"
pub const engineer_order = "order 3\nhide from: everyone\nphrase: Tom Nguyen\n"

pub const only_a_plan = "This is only a plan. Nothing was written."

pub fn set_clock(to: Str) {
  moment = time.parse(to) else panic("that's a time")
  scenarios.move_clock(moment - scenarios.main_host().run_function(() => Clock.now()))
}

pub fn with_inquiry(scene: fn()) {
  scenarios.run(
    main,
    autostart: false,
    files: [
      ("inquiry/recipients.txt", recipients),
      ("inquiry/installments.txt", "installment 1\nto: lawyers, public\nexhibits: 1"),
      ("inquiry/orders.txt", ""),
      ("inquiry/exhibits/1-jane-citizen.txt", "Statement\n\u{c}I am Jane\nCitizen.\n"),
    ],
    () => {
      set_clock("2027-03-01T00:00:00Z")
      scene()
    },
  )
}

pub fn saved_register() -> Text {
  read_file("inquiry/register.json") else panic("there's no register")
}

pub fn refusal(message: Str) -> CommandResult {
  CommandResult { exit_code: 1, stderr: "exhibits: {message}\n" }
}

pub fn run_release(options: Str = "") -> Text {
  outcome = run_command("release inquiry {options}")
  expect outcome.exit_code == 0
  outcome.stdout
}

// Releases the exhibit in full, and then makes an order against the public.
pub fn restrict_after_release(exhibit: Str, restriction: Str) {
  write_file("inquiry/exhibits/1-jane-citizen.txt", exhibit)
  _ = run_release()
  write_file("inquiry/orders.txt", "order 1\nhide from: public\n{restriction}\n")
}

// The public's replacement pages in bundle 2, without their stamps, and with # for a redaction.
pub fn replacement_pages() -> List<Text> {
  text = read_file("inquiry/bundles/0002/recipient-2/exhibit-1-replacement-pages.txt")
    else panic("no pages were replaced")
  text.split('\u{c}').map(page => page.lines()[2..].join("\n").replace("█████", "#"))
}

pub fn names_in(folder: Path) -> List<Text> {
  scenarios.main_host().run_function(() => io.list_names(folder) catch e { panic("{e}") })
}

// Each file in the bundle, by its path from there.
pub fn files_in_bundle(name: Str) -> Map<Text, Text> {
  var found = Map<Text, Text>()
  for parcel in names_in("inquiry/bundles/{name}") {
    for file in names_in("inquiry/bundles/{name}/{parcel}") {
      found["{parcel}/{file}"] =
        read_file("inquiry/bundles/{name}/{parcel}/{file}") else panic("it was listed")
    }
  }

  found
}

// Does to the inquiry's files what staff might.
pub fn by_hand(change: fn() fails io.Error) {
  scenarios.main_host().run_function(() => change() catch e { panic("{e}") })
}

// The public gets the statement without the name on page 1, and without page 3.
pub fn release_statement(orders: Str = medical_order) {
  write_file("inquiry/exhibits/1-jane-citizen.txt", statement)
  write_file("inquiry/orders.txt", orders)
  _ = run_release()
}

pub const newspaper = "\nrecipient 3\nname: Harbour Times\naudience: public\n"
pub const page_order = "order 2\nhide from: public\nwithhold: exhibit 1 page 3\n"

// Notice 2 recalls pages 1 and 3 of exhibit 1, and exhibit 2, from recipients 2 and 3. Notice 3
// recalls page 2 of exhibit 1, and exhibit 2, from all three recipients.
pub fn with_notices(scene: fn()) {
  with_inquiry(() => {
    write_file(
      "inquiry/exhibits/1-jane-citizen.txt",
      "My name is Jane Citizen.\n\u{c}I told Tom Nguyen about the alarm.\n"
        + "\u{c}I have been treated for insomnia.\n",
    )
    write_file("inquiry/exhibits/2.txt", "3 May: Jane Citizen reports the alarm to Tom Nguyen.\n")
    write_file("inquiry/recipients.txt", counsel_and_website + newspaper)
    write_file("inquiry/installments.txt", "installment 1\nto: lawyers, public\nexhibits: 1-2")
    write_file("inquiry/orders.txt", name_order + page_order + engineer_order)
    write_file("inquiry/register.json", register_without_due_dates)
    scene()
  })
}

const register_without_due_dates: [u8] = embed "testdata/register-without-due-dates.json"

// Each has its recipient, its notice, and its date followed by any other lines.
pub fn write_returns(all: [(Int, Int, Str)]) {
  var text = ""
  for index, (recipient, notice, rest) in all {
    text.add("return {index + 1}\n  recipient: {recipient}\n  notice: {notice}\n  date: {rest}\n")
  }

  write_file("inquiry/returns.txt", text)
}

pub fn write_overlapping_returns() {
  write_returns([
    (1, 3, "2027-03-03"),
    (2, 2, "2027-02-01"),
    (2, 2, "2027-02-05\nonly: exhibit 2"),
    (3, 2, "2027-02-10\nonly: exhibit 1 page 3\nonly: exhibit 2"),
    (3, 3, "2027-03-02\nonly: exhibit 1"),
  ])
}

// Order 1 has ended, recipient 3 is off the list, and only notice 2 has copies that aren't back.
pub fn end_order_and_remove_newspaper() {
  write_file("inquiry/recipients.txt", counsel_and_website)
  write_file("inquiry/orders.txt", "{name_order}last day: 2027-02-28\n{page_order}{engineer_order}")
  write_returns([
    (1, 3, "2027-02-22"),
    (2, 3, "2027-02-23"),
    (3, 2, "2027-02-03\nonly: exhibit 1 page 3"),
    (3, 3, "2027-02-24"),
  ])
}

pub fn overdue_warnings(notices: [(Int, Int)]) -> Text {
  notices
    .map(((recipient, notice)) => {
      "exhibits: warning: recipient {recipient} is overdue on notice {notice}\n"
    })
    .join("")
}
