// What the commands print for staff.
import time { Date }
import ./exhibits { Number }
import ./outstanding { Outstanding, Status }
import ./register { Addressee, Bundle, Delivery, Register, Update, Version }
import ./titles { Titles }
import ./wording { numbered, recalled_pages }

pub fn nothing_new(register: Register, date: Date) -> Text {
  last = register.bundles.last() else return "Nothing to release on {date}.\n"
  "Nothing new on {date}. The last bundle is {last.number}, of {last.date}.\n"
}

pub fn describe_bundle(bundle: Bundle, all_titles: Titles) -> Text {
  var text = "Bundle {bundle.number}, {bundle.date}\n"
  for delivery in bundle.deliveries {
    text.add("  {describe_addressee(delivery.to)}\n")
    for update in delivery.updates {
      title = all_titles.get(delivery.to, update.exhibit)
      for action in actions(update, title) { text.add("    exhibit {update.exhibit}: {action}\n") }
    }
  }

  text
}

fn describe_addressee(to: Addressee) -> Text {
  audience: Text = if to.audience is some(name) { name } else { "no longer listed" }
  "recipient {to.number}: {to.name} ({audience})"
}

fn actions(update: Update, title: Str?) -> List<Text> {
  var lines = List<Text>()
  if title is some(text) { lines.push("titled {text}") }
  lines += recalled_pages(update.recalls).map(recalled => "recall {recalled.text()}")
  overdue = update.reminders.flat_map(reminder => reminder.copies)
  lines += recalled_pages(overdue).map(recalled => "remind of {recalled.text()}")
  if update.sent is some(sent) {
    verb = if sent.is_replacement { "replace" } else { "release" }
    lines.push("{verb} {numbered("page", sent.pages)} (version {sent.version})")
  }

  lines
}

// Lists the bundles, and then says what's hidden in each version that they mention.
pub fn history(register: Register, exhibit: Number?, recipient: Number?) -> Text {
  bundles = register.bundles.filter_map(bundle => narrow(bundle, exhibit, recipient))
  if bundles.is_empty() { return "The register has no such release.\n" }

  described = bundles.map(bundle => describe_bundle(bundle, Titles.empty())).join("")
  "{described}Versions\n{describe_versions(bundles, register)}"
}

fn narrow(bundle: Bundle, exhibit: Number?, recipient: Number?) -> Bundle? {
  var deliveries = List<Delivery>()
  for delivery in bundle.deliveries {
    if recipient is some(number) and number != delivery.to.number { continue }
    updates = delivery.updates.filter(update => exhibit is none or exhibit == update.exhibit)
    if not updates.is_empty() { deliveries.push(Delivery { ..delivery, updates }) }
  }

  if deliveries.is_empty() { none } else { Bundle { ..bundle, deliveries } }
}

fn describe_versions(bundles: [Bundle], register: Register) -> Text {
  updates = bundles.flat_map(bundle => bundle.deliveries.flat_map(delivery => delivery.updates))
  sent = Set.of(updates.filter_map(update => (update.exhibit, (try update.sent).version)))
  catalog = register.catalog()
  var text = ""
  for (exhibit, version) in sent.keys().sorted() {
    hidden = describe_version(catalog.version(exhibit, version))
    text.add("  exhibit {exhibit}, version {version}: {hidden}\n")
  }

  text
}

fn describe_version(version: Version) -> Text {
  var withheld = List<Number>(), redacted = List<Number>()
  for index, view in version.views {
    match view {
      :withheld => withheld.push(index + 1)
      :shown(hidden) => if not hidden.is_empty() { redacted.push(index + 1) }
    }
  }

  var parts = List<Text>()
  if not redacted.is_empty() { parts.push("{numbered("page", redacted)} redacted") }
  if not withheld.is_empty() { parts.push("{numbered("page", withheld)} withheld") }
  if parts.is_empty() { "in full" } else { parts.join("; ") }
}

pub fn describe_outstanding(all: [Outstanding], chosen: [Addressee], date: Date) -> Text {
  by_recipient = all.group_by(each => each.recalled.recipient)
  var text = ""
  for to in chosen.sorted_by(each => each.number) {
    held = by_recipient.get(to.number) else continue
    text.add("  {describe_addressee(to)}\n")
    for (notice, due), copies in held.group_by(each => (each.recalled.notice, each.recalled.due)) {
      text.add("    notice {notice}, due {due}\n")
      for line in outstanding_lines(copies) { text.add("      {line}\n") }
    }
  }

  if text.is_empty() { return "Nothing is outstanding on {date}.\n" }
  "Outstanding on {date}\n{text}"
}

fn outstanding_lines(copies: [Outstanding]) -> List<Text> {
  copies.sorted_by(line_of).group_by(line_of).map(((exhibit, bundle, _), alike) => {
    pages = numbered("page", alike.map(each => each.recalled.recall.page))
    "exhibit {exhibit}: {pages} from bundle {bundle}{mark(alike[0].status)}"
  })
}

// On one notice, all the copies that are still restricted have the same status.
fn line_of(each: Outstanding) -> (Number, Number, Bool) {
  (each.recalled.exhibit, each.recalled.recall.bundle, each.status is :no_longer_restricted)
}

table mark(status: Status) -> Str {
  :awaited              => ""
  :overdue              => " (overdue)"
  :no_longer_restricted => " (no longer restricted)"
}
