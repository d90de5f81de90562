// What the tests in end_to_end/ share. They run the real main on a simulated machine.
import server/scenarios { CommandResult, read_file, run_command, write_file }

pub const recipients = """
  recipient 1
    name: Mei Chen
    audience: lawyers
  recipient 2
    name: Website
    audience: public
  """

pub const counsel_and_website: Text = recipients.replace("Website", "Inquiry website")

pub const statement = "My name is Jane Citizen. Tom Nguyen was the engineer.\n"
  + "\u{c}The bilge alarm had failed.\n\u{c}I was treated for insomnia in 2025.\n"

pub const four_pages = "My name is Jane Citizen.\n\u{c}Ms Citizen rang the engineer.\n"
  + "\u{c}I was treated for insomnia.\n\u{c}The alarm had failed.\n"

pub const name_order = "order 1\nhide from: public\nphrase: Jane Citizen\n"
pub const medical_order = "{name_order}withhold: exhibit 1 page 3\n"
pub const engineer_order = "order 3\nhide from: everyone\nphrase: Tom Nguyen\n"

pub const only_a_plan = "This is only a plan. Nothing was written."

pub fn set_clock(to: Str) {
  moment = time.parse(to) else panic("that's a time")
  scenarios.move_clock(moment - scenarios.main_host().run_function(() => Clock.now()))
}

pub fn with_inquiry(scene: fn()) {
  scenarios.run(
    main,
    autostart: false,
    files: [
      ("inquiry/recipients.txt", recipients),
      ("inquiry/installments.txt", "installment 1\nto: lawyers, public\nexhibits: 1"),
      ("inquiry/orders.txt", ""),
      ("inquiry/exhibits/1-jane-citizen.txt", "Statement\n\u{c}I am Jane\nCitizen.\n"),
    ],
    () => {
      set_clock("2027-03-01T00:00:00Z")
      scene()
    },
  )
}

pub fn saved_register() -> Text {
  read_file("inquiry/register.json") else panic("there's no register")
}

pub fn refusal(message: Str) -> CommandResult {
  CommandResult { exit_code: 1, stderr: "exhibits: {message}\n" }
}

pub fn run_release(options: Str = "") -> Text {
  outcome = run_command("release inquiry {options}")
  expect outcome.exit_code == 0
  outcome.stdout
}

// Releases the exhibit in full, and then makes an order against the public.
pub fn restrict_after_release(exhibit: Str, restriction: Str) {
  write_file("inquiry/exhibits/1-jane-citizen.txt", exhibit)
  _ = run_release()
  write_file("inquiry/orders.txt", "order 1\nhide from: public\n{restriction}\n")
}

// The public's replacement pages in bundle 2, without their stamps, and with # for a redaction.
pub fn replacement_pages() -> List<Text> {
  text = read_file("inquiry/bundles/0002/recipient-2/exhibit-1-replacement-pages.txt")
    else panic("no pages were replaced")
  text.split('\u{c}').map(page => page.lines()[2..].join("\n").replace("█████", "#"))
}

pub fn names_in(folder: Path) -> List<Text> {
  scenarios.main_host().run_function(() => io.list_names(folder) catch e { panic("{e}") })
}

// Each file in the bundle, by its path from there.
pub fn files_in_bundle(name: Str) -> Map<Text, Text> {
  var found = Map<Text, Text>()
  for parcel in names_in("inquiry/bundles/{name}") {
    for file in names_in("inquiry/bundles/{name}/{parcel}") {
      found["{parcel}/{file}"] =
        read_file("inquiry/bundles/{name}/{parcel}/{file}") else panic("it was listed")
    }
  }

  found
}

// Does to the inquiry's files what staff might.
pub fn by_hand(change: fn() fails io.Error) {
  scenarios.main_host().run_function(() => change() catch e { panic("{e}") })
}

// The public gets the statement without the name on page 1, and without page 3.
pub fn release_statement(orders: Str = medical_order) {
  write_file("inquiry/exhibits/1-jane-citizen.txt", statement)
  write_file("inquiry/orders.txt", orders)
  _ = run_release()
}
