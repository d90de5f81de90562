// A file in a recipient's folder, and the heading of those that are addressed to them.
import ../inquiry { Inquiry }
import ../redaction
import ../register { Addressee, Bundle }

pub data Document { name: Text, text: Text }

pub fn heading_for(to: Addressee, bundle: Bundle, inquiry: Inquiry) -> Text {
  claim result
    == "Bundle {bundle.number}, {bundle.date}\nTo recipient {to.number}: "
      + redaction.redact_name(to.name, inquiry.orders, bundle.date)
      + "\n"

  name = redaction.redact_name(to.name, inquiry.orders, bundle.date)
  "Bundle {bundle.number}, {bundle.date}\nTo recipient {to.number}: {name}\n"
}
