// The file with the pages that a recipient is sent of one exhibit.
import ../exhibits { Exhibit, Number }
import ../inquiry { Inquiry, is_due }
import ../obligations { sends_right_version }
import ../redaction { are_allowed }
import ../register { Bundle, Catalog, Sent, Update }
import ../views { View, rendering }
import ./document { Document }

pub fn for_update(update: Update, bundle: Bundle, inquiry: Inquiry, catalog: Catalog) -> Document? {
  claim (result is none) == (update.sent is none)
  claim every to: Number {
    if result is some(document)
        and sends_right_version(
          update,
          catalog.versions(update.exhibit),
          to,
          inquiry,
          bundle.date,
        ) {
      has_pages(document, update, to, bundle, inquiry, catalog)
    }
  }

  sent = try update.sent
  exhibit = inquiry.exhibits.first_where(exhibit => exhibit.number == update.exhibit)
    else panic("only the inquiry's exhibits are sent")
  version = catalog.version(update.exhibit, sent.version)
  Document {
    name: file_name(update.exhibit, sent),
    text: stamp_all(exhibit, version.views, sent, bundle.number),
  }
}

pub fn file_name(exhibit: Number, sent: Sent) -> Text {
  if sent.is_replacement {
    "exhibit-{exhibit}-replacement-pages.txt"
  } else {
    "exhibit-{exhibit}.txt"
  }
}

fn stamp_all(exhibit: Exhibit, views: [View], sent: Sent, bundle: Number) -> Text {
  claim result.bytes
    == sent.pages.map(page => stamped(exhibit, views, page, sent, bundle)).join("\u{c}")

  sent.pages.map(page => stamp(exhibit, views, page, sent, bundle)).join("\u{c}")
}

fn stamp(exhibit: Exhibit, views: [View], page: Number, sent: Sent, bundle: Number) -> Text {
  claim result.bytes == stamped(exhibit, views, page, sent, bundle)

  kind = if sent.is_replacement { ", replacement" } else { "" }
  top = "Exhibit {exhibit.number}, page {page} of {exhibit.pages.size} (bundle {bundle}{kind})"
  "{top}\n\n{views[page - 1].render(exhibit.pages[page - 1].text)}"
}

// Whether the document has the update's pages in the version that's recorded, and that version is
// just what the recipient may see.
pub spec fn has_pages(
  document: Document,
  update: Update,
  to: Number,
  bundle: Bundle,
  inquiry: Inquiry,
  catalog: Catalog,
) -> Bool {
  opaque

  sent = update.sent else return false
  version = catalog.versions(update.exhibit).get(sent.version - 1) else return false
  document.name == file_name(update.exhibit, sent) and any exhibit in inquiry.exhibits {
    exhibit.number == update.exhibit
      and document.text.bytes
        == sent.pages
          .map(page => stamped(exhibit, version.views, page, sent, bundle.number))
          .join("\u{c}")
      and any recipient in inquiry.recipients {
        recipient.number == to
          and is_due(inquiry, recipient.audience, exhibit.number, bundle.date)
          and are_allowed(version.views, exhibit, inquiry.orders, recipient.audience, bundle.date)
      }
  }
}

// Each page is stamped with its own number, and with its bundle, which is how a recall notice
// identifies a copy.
spec fn stamped(exhibit: Exhibit, views: [View], page: Int, sent: Sent, bundle: Int) -> [u8] {
  view = views.get(page - 1) else return []
  original = exhibit.pages.get(page - 1) else return []
  "Exhibit {exhibit.number}, page {page} of {exhibit.pages.size} (bundle {bundle}".bytes
    + (if sent.is_replacement { ", replacement)\n\n" } else { ")\n\n" }).bytes
    + rendering(view, original.text)
}
