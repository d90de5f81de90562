// The files that go to a recipient.
//
// They hold only fixed wording, numbers, and text that has been redacted. File names, audiences'
// names and the like are kept out, since any of them could contain a restricted phrase.
import ./exhibits { Exhibit, Number }
import ./inquiry { Inquiry }
import ./redaction
import ./register { Bundle, Catalog, Delivery, Sent }
import ./views { View }
import ./wording { numbered, recalled_pages }

pub data Document { name: Text, text: Text }

const notice_name = "recall-notice.txt"

// The catalog has to include the bundle's new versions.
pub fn for_delivery(
  delivery: Delivery,
  bundle: Bundle,
  inquiry: Inquiry,
  catalog: Catalog,
) -> List<Document> {
  claim if delivery.has_recalls() {
    any document in result { document.name == notice_name }
  }

  name = redaction.redact_name(delivery.to.name, inquiry.orders, bundle.date)
  heading = "Bundle {bundle.number}, {bundle.date}\nTo recipient {delivery.to.number}: {name}\n"
  var documents = delivery.updates.filter_map(update => {
    sent = try update.sent
    exhibit = inquiry.exhibits.first_where(exhibit => exhibit.number == update.exhibit)
      else panic("only the inquiry's exhibits are sent")
    versions = catalog.get(update.exhibit) else panic("a sent exhibit has a version")
    Document {
      name: file_name(update.exhibit, sent),
      text: pages(exhibit, versions[sent.version - 1].views, sent, bundle.number),
    }
  })

  documents.push(Document { name: "cover.txt", text: cover(heading, delivery) })
  if delivery.has_recalls() {
    documents.push(Document { name: notice_name, text: recall_notice(heading, delivery) })
  }

  documents
}

fn file_name(exhibit: Number, sent: Sent) -> Text {
  if sent.is_replacement {
    "exhibit-{exhibit}-replacement-pages.txt"
  } else {
    "exhibit-{exhibit}.txt"
  }
}

// Each page is stamped with its bundle, which is how a recall notice identifies a copy.
fn pages(exhibit: Exhibit, views: [View], sent: Sent, bundle: Number) -> Text {
  kind = if sent.is_replacement { ", replacement" } else { "" }
  stamped = sent.pages.map(page => {
    stamp = "Exhibit {exhibit.number}, page {page} of {exhibit.pages.size} (bundle {bundle}{kind})"
    "{stamp}\n\n{views[page - 1].render(exhibit.pages[page - 1].text)}"
  })

  stamped.join("\u{c}")
}

fn cover(heading: Str, delivery: Delivery) -> Text {
  var text = "{heading}\nEnclosed:\n"
  if delivery.has_recalls() { text.add("  {notice_name}: read this first\n") }
  for update in delivery.updates {
    sent = update.sent else continue
    text.add("  {file_name(update.exhibit, sent)}: {numbered("page", sent.pages)}\n")
  }

  text
}

fn recall_notice(heading: Str, delivery: Delivery) -> Text {
  var text = """
    RECALL NOTICE
    {heading}
    You may no longer hold the copies listed below. Stop using and publishing them,
    and return or destroy them, along with any copies that were made from them.
    The top of each page says which bundle it came in.
    """
  text.add("\n\n")
  for update in delivery.updates {
    for recalled in recalled_pages(update.recalls) {
      replacement = if update.sent is none { "not replaced" } else { "replaced in this bundle" }
      text.add("  Exhibit {update.exhibit}, {recalled} ({replacement})\n")
    }
  }

  text
}
