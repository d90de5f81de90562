// The files that go to a recipient.
//
// They hold only fixed wording, numbers, and text that has been redacted. File names, audiences'
// names and the like are kept out, since any of them could contain a restricted phrase.
import ./exhibits { Exhibit, Number }
import ./inquiry { Inquiry }
import ./redaction
import ./register { Addressee, Bundle, Catalog, Delivery, Sent }
import ./views { View }
import ./wording { RecalledPages, numbered, recalled_pages }

pub data Document { name: Text, text: Text }

const notice_name = "recall-notice.txt"

// The catalog has to include the bundle's new versions.
pub fn for_delivery(
  delivery: Delivery,
  bundle: Bundle,
  inquiry: Inquiry,
  catalog: Catalog,
) -> List<Document> {
  claim if delivery.has_recalls() {
    any document in result {
      document.name == notice_name
        and is_notice(document.text, heading_for(delivery.to, bundle, inquiry), delivery)
    }
  }

  heading = heading_for(delivery.to, bundle, inquiry)
  var documents = delivery.updates.filter_map(update => {
    sent = try update.sent
    exhibit = inquiry.exhibits.first_where(exhibit => exhibit.number == update.exhibit)
      else panic("only the inquiry's exhibits are sent")
    versions = catalog.get(update.exhibit) else panic("a sent exhibit has a version")
    Document {
      name: file_name(update.exhibit, sent),
      text: pages(exhibit, versions[sent.version - 1].views, sent, bundle.number),
    }
  })

  documents.push(Document { name: "cover.txt", text: cover(heading, delivery) })
  if delivery.has_recalls() {
    documents.push(Document { name: notice_name, text: recall_notice(heading, delivery) })
  }

  documents
}

fn heading_for(to: Addressee, bundle: Bundle, inquiry: Inquiry) -> Text {
  claim result
    == "Bundle {bundle.number}, {bundle.date}\nTo recipient {to.number}: "
      + redaction.redact_name(to.name, inquiry.orders, bundle.date)
      + "\n"

  name = redaction.redact_name(to.name, inquiry.orders, bundle.date)
  "Bundle {bundle.number}, {bundle.date}\nTo recipient {to.number}: {name}\n"
}

fn file_name(exhibit: Number, sent: Sent) -> Text {
  if sent.is_replacement {
    "exhibit-{exhibit}-replacement-pages.txt"
  } else {
    "exhibit-{exhibit}.txt"
  }
}

// Each page is stamped with its bundle, which is how a recall notice identifies a copy.
fn pages(exhibit: Exhibit, views: [View], sent: Sent, bundle: Number) -> Text {
  kind = if sent.is_replacement { ", replacement" } else { "" }
  stamped = sent.pages.map(page => {
    stamp = "Exhibit {exhibit.number}, page {page} of {exhibit.pages.size} (bundle {bundle}{kind})"
    "{stamp}\n\n{views[page - 1].render(exhibit.pages[page - 1].text)}"
  })

  stamped.join("\u{c}")
}

fn cover(heading: Str, delivery: Delivery) -> Text {
  var text = "{heading}\nEnclosed:\n"
  if delivery.has_recalls() { text.add("  {notice_name}: read this first\n") }
  for update in delivery.updates {
    sent = update.sent else continue
    text.add("  {file_name(update.exhibit, sent)}: {numbered("page", sent.pages)}\n")
  }

  text
}

const instructions = """
  You may no longer hold the copies listed below. Stop using and publishing them,
  and return or destroy them, along with any copies that were made from them.
  The top of each page says which bundle it came in.
  """

data NoticeLine { exhibit: Number, recalled: RecalledPages, is_replaced: Bool }

spec fn NoticeLine.spelling(self) -> [u8] {
  "  Exhibit ".bytes
    + signed_decimal(@exhibit)
    + ", ".bytes
    + @recalled.spelling()
    + (if @is_replaced { " (replaced in this bundle)\n" } else { " (not replaced)\n" }).bytes
}

fn NoticeLine.text(self) -> Text {
  claim result.bytes == @spelling()

  replacement = if @is_replaced { "replaced in this bundle" } else { "not replaced" }
  "  Exhibit {@exhibit}, {@recalled.text()} ({replacement})\n"
}

// Whether the lines name each recalled page, with its exhibit and its bundle, and no other page.
spec fn list_recalls(lines: [NoticeLine], delivery: Delivery) -> Bool {
  every exhibit: Int {
    every page: Int {
      every bundle: Int {
        delivery.recalls(exhibit, page, bundle)
          == any line in lines { line.exhibit == exhibit and line.recalled.has(page, bundle) }
      }
    }
  }
}

fn notice_lines(delivery: Delivery) -> List<NoticeLine> {
  claim list_recalls(result, delivery)

  delivery.updates.flat_map(update => {
    recalled_pages(update.recalls).map(recalled => {
      NoticeLine { exhibit: update.exhibit, recalled, is_replaced: update.sent is not none }
    })
  })
}

spec fn is_notice(text: [u8], heading: [u8], delivery: Delivery) -> Bool {
  opaque

  any lines: List<NoticeLine> {
    list_recalls(lines, delivery)
      and text
        == "RECALL NOTICE\n".bytes
          + heading
          + "\n{instructions}\n\n".bytes
          + lines.flat_map(line => line.spelling())
  }
}

fn recall_notice(heading: Str, delivery: Delivery) -> Text {
  claim is_notice(result, heading, delivery)

  lines = notice_lines(delivery)
  var text = "RECALL NOTICE\n{heading}\n{instructions}\n\n"
  spec top = text
  for at, line in lines {
    invariant text.bytes == top.bytes + lines[..at].flat_map(each => each.spelling())

    text.add(line.text())
  }

  text
}
