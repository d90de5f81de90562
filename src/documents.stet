// The files that go to a recipient. Each kind has a module in documents/.
//
// They hold only fixed wording, numbers, and text that has been redacted. File names, audiences'
// names and the like are kept out, since any of them could contain a restricted phrase.
import ./documents/cover { is_cover }
import ./documents/document { Document, heading_for }
import ./documents/pages { has_pages }
import ./documents/recall_notice { is_notice }
import ./documents/reminder { is_reminder }
import ./inquiry { Inquiry }
import ./obligations { sends_right_version }
import ./register { Bundle, Catalog, Delivery }
import ./titles { Titles }

// The catalog has to include the bundle's new versions.
pub fn for_delivery(
  delivery: Delivery,
  bundle: Bundle,
  inquiry: Inquiry,
  catalog: Catalog,
  all_titles: Titles,
) -> List<Document> {
  proved require every update in delivery.updates {
    sends_right_version(
      update,
      catalog.versions(update.exhibit),
      delivery.to.number,
      inquiry,
      bundle.date,
    )
  }

  proved require titles.are_for(all_titles, delivery, inquiry, bundle.date)
  claim are_for(result, delivery, bundle, inquiry, catalog)

  heading = heading_for(delivery.to, bundle, inquiry)
  var documents =
    delivery.updates.filter_map(update => pages.for_update(update, bundle, inquiry, catalog))
  documents.push(cover.for_delivery(delivery, heading, all_titles))
  if delivery.has_recalls() {
    documents.push(recall_notice.for_delivery(delivery, heading, bundle.date))
  }

  if delivery.has_reminders() { documents.push(reminder.for_delivery(delivery, heading)) }

  documents
}

// Whether these are all of the delivery's documents, and nothing else.
pub spec fn are_for(
  documents: [Document],
  delivery: Delivery,
  bundle: Bundle,
  inquiry: Inquiry,
  catalog: Catalog,
) -> Bool {
  opaque

  to = delivery.to.number
  has_all_pages = every update in delivery.updates {
    update.sent is none
      or any document in documents { has_pages(document, update, to, bundle, inquiry, catalog) }
  }

  has_cover = any document in documents { is_cover(document, delivery, bundle, inquiry) }
  has_notice = any document in documents { is_notice(document, delivery, bundle, inquiry) }
  has_reminder = any document in documents { is_reminder(document, delivery, bundle, inquiry) }
  has_nothing_else = every document in documents {
    is_cover(document, delivery, bundle, inquiry)
      or (delivery.has_recalls() and is_notice(document, delivery, bundle, inquiry))
      or (delivery.has_reminders() and is_reminder(document, delivery, bundle, inquiry))
      or any update in delivery.updates {
        has_pages(document, update, to, bundle, inquiry, catalog)
      }
  }

  has_all_pages
    and has_cover
    and (has_notice or not delivery.has_recalls())
    and (has_reminder or not delivery.has_reminders())
    and has_nothing_else
}
