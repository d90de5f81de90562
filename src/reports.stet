// What the commands print for staff.
import time { Date }
import ./register { Addressee, Bundle, Register, Update }
import ./wording { numbered, recalled_pages }

// Names the last bundle, in case the run that wrote it was cut off before it could say so.
pub fn nothing_new(register: Register, date: Date) -> Text {
  last = register.bundles.last() else return "Nothing to release on {date}.\n"
  "Nothing new on {date}. The last bundle is {last.number}, of {last.date}.\n"
}

pub fn describe_bundle(bundle: Bundle) -> Text {
  var text = "Bundle {bundle.number}, {bundle.date}\n"
  for delivery in bundle.deliveries {
    text.add("  {describe_addressee(delivery.to)}\n")
    for update in delivery.updates {
      for action in actions(update) { text.add("    exhibit {update.exhibit}: {action}\n") }
    }
  }

  text
}

fn describe_addressee(to: Addressee) -> Text {
  audience: Text = if to.audience is some(name) { name } else { "no longer listed" }
  "recipient {to.number}: {to.name} ({audience})"
}

fn actions(update: Update) -> List<Text> {
  var lines = recalled_pages(update.recalls).map(recalled => "recall {recalled}")
  if update.sent is some(sent) {
    verb = if sent.is_replacement { "replace" } else { "release" }
    lines.push("{verb} {numbered("page", sent.pages)} (version {sent.version})")
  }

  lines
}
