// The cover, which lists the rest of a recipient's folder and gives its exhibits' titles.
import ../inquiry { Inquiry }
import ../register { Bundle, Delivery, Update }
import ../titles { Title, Titles }
import ../wording { numbered }
import ./document { Document, heading_for }
import ./pages
import ./recall_notice
import ./reminder

pub fn for_delivery(delivery: Delivery, heading: Str, all_titles: Titles) -> Document {
  enclosed = enclosures(delivery.updates, delivery.has_recalls(), delivery.has_reminders())
  listed = titles.on_cover(delivery, all_titles)
  Document { name: "cover.txt", text: "{heading}{enclosed}{title_list(listed)}" }
}

// This isn't given the delivery, which has the recipient's name in full. An update has no text.
fn enclosures(updates: [Update], has_notice: Bool, has_reminder: Bool) -> Text {
  var text = "\nEnclosed:\n"
  if has_notice { text.add("  {recall_notice.file_name}: read this first\n") }
  if has_reminder {
    text.add("  {reminder.file_name}: recalled copies that are overdue\n")
  }

  for update in updates {
    sent = update.sent else continue
    text.add("  {pages.file_name(update.exhibit, sent)}: {numbered("page", sent.pages)}\n")
  }

  text
}

fn title_list(listed: [Title]) -> Text {
  claim result.bytes
    == if listed.is_empty() { [] } else { "\nTitles:\n".bytes + listed.map(title_line).join("") }

  if listed.is_empty() { return "" }
  "\nTitles:\n" + listed.map(title => "  Exhibit {title.exhibit}: {title.text}\n").join("")
}

pub spec fn is_cover(
  document: Document,
  delivery: Delivery,
  bundle: Bundle,
  inquiry: Inquiry,
) -> Bool {
  heading = heading_for(delivery.to, bundle, inquiry)
  enclosed = enclosures(delivery.updates, delivery.has_recalls(), delivery.has_reminders())
  document.name == "cover.txt" and any listed: List<Title> {
    titles.are_listed(listed, delivery, inquiry, bundle.date)
      and document.text.bytes == heading.bytes + enclosed.bytes + title_list(listed).bytes
  }
}

spec fn title_line(title: Title) -> [u8] {
  "  Exhibit ".bytes + signed_decimal(title.exhibit) + ": ".bytes + title.text.bytes + "\n".bytes
}
