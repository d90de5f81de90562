// The files that go to a recipient.
//
// They hold only fixed wording, numbers, and text that has been redacted. File names, audiences'
// names and the like are kept out, since any of them could contain a restricted phrase.
import time { Date }
import ./documents/copy_lines { CopyLine, Remark, list_copy }
import ./exhibits { Exhibit, Number }
import ./holdings { Recall, recalls_copy }
import ./inquiry { Inquiry, is_due }
import ./notices { RecalledCopy }
import ./obligations { sends_right_version }
import ./redaction { are_allowed }
import ./register { Addressee, Bundle, Catalog, Delivery, Sent, Update }
import ./titles { Title, Titles }
import ./views { View, rendering }
import ./wording { numbered }

pub data Document { name: Text, text: Text }

const notice_name = "recall-notice.txt"
const reminder_name = "reminder.txt"

// Each page is stamped with its own number, and with its bundle, which is how a recall notice
// identifies a copy.
spec fn stamped(exhibit: Exhibit, views: [View], page: Int, sent: Sent, bundle: Int) -> [u8] {
  view = views.get(page - 1) else return []
  original = exhibit.pages.get(page - 1) else return []
  "Exhibit {exhibit.number}, page {page} of {exhibit.pages.size} (bundle {bundle}".bytes
    + (if sent.is_replacement { ", replacement)\n\n" } else { ")\n\n" }).bytes
    + rendering(view, original.text)
}

// Whether the document has the update's pages in the version that's recorded, and that version is
// just what the recipient may see.
spec fn has_pages(
  document: Document,
  update: Update,
  to: Number,
  bundle: Bundle,
  inquiry: Inquiry,
  catalog: Catalog,
) -> Bool {
  opaque

  sent = update.sent else return false
  version = (catalog.get(update.exhibit) else []).get(sent.version - 1) else return false
  document.name == file_name(update.exhibit, sent) and any exhibit in inquiry.exhibits {
    exhibit.number == update.exhibit
      and document.text.bytes
        == sent.pages
          .map(page => stamped(exhibit, version.views, page, sent, bundle.number))
          .join("\u{c}")
      and any recipient in inquiry.recipients {
        recipient.number == to
          and is_due(inquiry, recipient.audience, exhibit.number, bundle.date)
          and are_allowed(version.views, exhibit, inquiry.orders, recipient.audience, bundle.date)
      }
  }
}

spec fn is_notice(
  document: Document,
  delivery: Delivery,
  bundle: Bundle,
  inquiry: Inquiry,
) -> Bool {
  heading = heading_for(delivery.to, bundle, inquiry)
  document.name == notice_name
    and words_recalls(document.text, heading, delivery, delivery.due_date(bundle.date))
}

spec fn is_reminder(
  document: Document,
  delivery: Delivery,
  bundle: Bundle,
  inquiry: Inquiry,
) -> Bool {
  document.name == reminder_name
    and words_reminders(document.text, heading_for(delivery.to, bundle, inquiry), delivery)
}

spec fn is_cover(document: Document, delivery: Delivery, bundle: Bundle, inquiry: Inquiry) -> Bool {
  heading = heading_for(delivery.to, bundle, inquiry)
  top = cover(heading, delivery.updates, delivery.has_recalls(), delivery.has_reminders())
  document.name == "cover.txt" and any listed: List<Title> {
    titles.are_listed(listed, delivery, inquiry, bundle.date)
      and document.text.bytes == top.bytes + title_list(listed).bytes
  }
}

// Whether these are all of the delivery's documents, and nothing else.
pub spec fn are_for(
  documents: [Document],
  delivery: Delivery,
  bundle: Bundle,
  inquiry: Inquiry,
  catalog: Catalog,
) -> Bool {
  opaque

  to = delivery.to.number
  has_all_pages = every update in delivery.updates {
    update.sent is none
      or any document in documents { has_pages(document, update, to, bundle, inquiry, catalog) }
  }

  has_cover = any document in documents { is_cover(document, delivery, bundle, inquiry) }
  has_notice = any document in documents { is_notice(document, delivery, bundle, inquiry) }
  has_reminder = any document in documents { is_reminder(document, delivery, bundle, inquiry) }
  has_nothing_else = every document in documents {
    is_cover(document, delivery, bundle, inquiry)
      or (delivery.has_recalls() and is_notice(document, delivery, bundle, inquiry))
      or (delivery.has_reminders() and is_reminder(document, delivery, bundle, inquiry))
      or any update in delivery.updates {
        has_pages(document, update, to, bundle, inquiry, catalog)
      }
  }

  has_all_pages
    and has_cover
    and (has_notice or not delivery.has_recalls())
    and (has_reminder or not delivery.has_reminders())
    and has_nothing_else
}

// The catalog has to include the bundle's new versions.
pub fn for_delivery(
  delivery: Delivery,
  bundle: Bundle,
  inquiry: Inquiry,
  catalog: Catalog,
  all_titles: Titles,
) -> List<Document> {
  proved require every update in delivery.updates {
    sends_right_version(
      update,
      catalog.get(update.exhibit) else [],
      delivery.to.number,
      inquiry,
      bundle.date,
    )
  }

  proved require titles.are_for(all_titles, delivery, inquiry, bundle.date)
  claim are_for(result, delivery, bundle, inquiry, catalog)

  heading = heading_for(delivery.to, bundle, inquiry)
  var documents = delivery.updates.filter_map(update => pages_for(update, bundle, inquiry, catalog))
  documents.push(Document {
    name: "cover.txt",
    text: cover(heading, delivery.updates, delivery.has_recalls(), delivery.has_reminders())
      + title_list(titles.on_cover(delivery, all_titles)),
  })

  if delivery.has_recalls() {
    text = recall_notice(heading, delivery, delivery.due_date(bundle.date))
    documents.push(Document { name: notice_name, text })
  }

  if delivery.has_reminders() {
    documents.push(Document { name: reminder_name, text: reminder_text(heading, delivery) })
  }

  documents
}

fn pages_for(update: Update, bundle: Bundle, inquiry: Inquiry, catalog: Catalog) -> Document? {
  claim (result is none) == (update.sent is none)
  claim every to: Number {
    if result is some(document)
        and sends_right_version(
          update,
          catalog.get(update.exhibit) else [],
          to,
          inquiry,
          bundle.date,
        ) {
      has_pages(document, update, to, bundle, inquiry, catalog)
    }
  }

  sent = try update.sent
  exhibit = inquiry.exhibits.first_where(exhibit => exhibit.number == update.exhibit)
    else panic("only the inquiry's exhibits are sent")
  versions = catalog.get(update.exhibit) else panic("a sent exhibit has a version")
  Document {
    name: file_name(update.exhibit, sent),
    text: pages(exhibit, versions[sent.version - 1].views, sent, bundle.number),
  }
}

fn heading_for(to: Addressee, bundle: Bundle, inquiry: Inquiry) -> Text {
  claim result
    == "Bundle {bundle.number}, {bundle.date}\nTo recipient {to.number}: "
      + redaction.redact_name(to.name, inquiry.orders, bundle.date)
      + "\n"

  name = redaction.redact_name(to.name, inquiry.orders, bundle.date)
  "Bundle {bundle.number}, {bundle.date}\nTo recipient {to.number}: {name}\n"
}

fn file_name(exhibit: Number, sent: Sent) -> Text {
  if sent.is_replacement {
    "exhibit-{exhibit}-replacement-pages.txt"
  } else {
    "exhibit-{exhibit}.txt"
  }
}

fn pages(exhibit: Exhibit, views: [View], sent: Sent, bundle: Number) -> Text {
  claim result.bytes
    == sent.pages.map(page => stamped(exhibit, views, page, sent, bundle)).join("\u{c}")

  sent.pages.map(page => stamp(exhibit, views, page, sent, bundle)).join("\u{c}")
}

fn stamp(exhibit: Exhibit, views: [View], page: Number, sent: Sent, bundle: Number) -> Text {
  claim result.bytes == stamped(exhibit, views, page, sent, bundle)

  kind = if sent.is_replacement { ", replacement" } else { "" }
  top = "Exhibit {exhibit.number}, page {page} of {exhibit.pages.size} (bundle {bundle}{kind})"
  "{top}\n\n{views[page - 1].render(exhibit.pages[page - 1].text)}"
}

// This isn't given the delivery, which has the recipient's name in full. An update has no text.
fn cover(heading: Str, updates: [Update], has_notice: Bool, has_reminder: Bool) -> Text {
  var text = "{heading}\nEnclosed:\n"
  if has_notice { text.add("  {notice_name}: read this first\n") }
  if has_reminder {
    text.add("  {reminder_name}: recalled copies that are overdue\n")
  }

  for update in updates {
    sent = update.sent else continue
    text.add("  {file_name(update.exhibit, sent)}: {numbered("page", sent.pages)}\n")
  }

  text
}

spec fn title_line(title: Title) -> [u8] {
  "  Exhibit ".bytes + signed_decimal(title.exhibit) + ": ".bytes + title.text.bytes + "\n".bytes
}

fn title_list(listed: [Title]) -> Text {
  claim result.bytes
    == if listed.is_empty() { [] } else { "\nTitles:\n".bytes + listed.map(title_line).join("") }

  if listed.is_empty() { return "" }
  "\nTitles:\n" + listed.map(title => "  Exhibit {title.exhibit}: {title.text}\n").join("")
}

fn instructions(due: Date) -> Text {
  """
    You may no longer hold the copies listed below. Stop using and publishing them,
    and return or destroy them, along with any copies that were made from them.
    Confirm by {due} that you have done so.
    The top of each page says which bundle it came in.
    """
}

// Whether the lines name each recalled page, with its exhibit and its bundle, and no other page.
spec fn list_recalls(lines: [CopyLine], delivery: Delivery) -> Bool {
  (every line in lines { line.remark is :replaced | :not_replaced }) and every exhibit: Int {
    every page: Int {
      every bundle: Int {
        delivery.recalls(exhibit, page, bundle) == list_copy(lines, exhibit, page, bundle)
      }
    }
  }
}

fn notice_lines(delivery: Delivery) -> List<CopyLine> {
  claim list_recalls(result, delivery)

  delivery.updates.flat_map(update => {
    remark: Remark = if update.sent is none { :not_replaced } else { :replaced }
    copy_lines.for_exhibit(update.exhibit, update.recalls, remark)
  })
}

spec fn words_recalls(text: [u8], heading: [u8], delivery: Delivery, due: Date) -> Bool {
  opaque

  any lines: List<CopyLine> {
    list_recalls(lines, delivery)
      and text
        == "RECALL NOTICE\n".bytes
          + heading
          + "\n{instructions(due)}\n\n".bytes
          + copy_lines.spelling(lines)
  }
}

fn recall_notice(heading: Str, delivery: Delivery, due: Date) -> Text {
  claim words_recalls(result, heading, delivery, due)

  "RECALL NOTICE\n{heading}\n{instructions(due)}\n\n" + copy_lines.join(notice_lines(delivery))
}

const reminder_instructions = """
  The copies listed below were recalled, and are now overdue. Return or destroy them,
  along with any copies that were made from them, and confirm that you have done so.
  The top of each page says which bundle it came in.
  """

data ReminderSection { notice: Number, due: Date, lines: List<CopyLine> }

fn ReminderSection.title(self) -> Text { "\nNotice {@notice}, due {@due}\n" }

spec fn ReminderSection.spelling(self) -> [u8] { @title().bytes + copy_lines.spelling(@lines) }

fn ReminderSection.text(self) -> Text {
  claim result.bytes == @spelling()

  @title() + copy_lines.join(@lines)
}

// Whether the sections name each overdue copy, under its notice and due date, and no other copy.
spec fn list_reminders(sections: [ReminderSection], delivery: Delivery) -> Bool {
  has_no_remarks = every section in sections {
    every line in section.lines { line.remark is :nothing }
  }

  has_no_remarks and every recalled: RecalledCopy {
    delivery.reminds(recalled.notice, recalled.due, recalled.exhibit, recalled.recall)
      == any section in sections {
        section.notice == recalled.notice
          and section.due == recalled.due
          and list_copy(
            section.lines, recalled.exhibit, recalled.recall.page, recalled.recall.bundle,
          )
      }
  }
}

fn reminder_lines(delivery: Delivery, notice: Number, due: Date) -> List<CopyLine> {
  claim every line in result { line.remark is :nothing }
  claim every exhibit: Number {
    every recall: Recall {
      list_copy(result, exhibit, recall.page, recall.bundle)
        == delivery.reminds(notice, due, exhibit, recall)
    }
  }

  delivery.updates.flat_map(update => {
    copy_lines.for_exhibit(update.exhibit, overdue_copies(update, notice, due), :nothing)
  })
}

fn overdue_copies(update: Update, notice: Number, due: Date) -> List<Recall> {
  claim every recall: Recall {
    recalls_copy(result, recall.page, recall.bundle)
      == any reminder in update.reminders { reminder.has(notice, due, recall) }
  }

  update.reminders
    .filter(reminder => reminder.notice == notice and reminder.due == due)
    .flat_map(reminder => reminder.copies)
}

fn overdue_notices(delivery: Delivery) -> List<(Number, Date)> {
  claim every update in delivery.updates {
    every reminder in update.reminders { result.has((reminder.notice, reminder.due)) }
  }

  reminders = delivery.updates.flat_map(update => update.reminders)
  Set.of(reminders.map(reminder => (reminder.notice, reminder.due))).keys().sorted()
}

fn reminder_sections(delivery: Delivery) -> List<ReminderSection> {
  claim list_reminders(result, delivery)

  overdue_notices(delivery).map(((notice, due)) => {
    ReminderSection { notice, due, lines: reminder_lines(delivery, notice, due) }
  })
}

spec fn words_reminders(text: [u8], heading: [u8], delivery: Delivery) -> Bool {
  opaque

  any sections: List<ReminderSection> {
    list_reminders(sections, delivery)
      and text
        == "REMINDER\n".bytes
          + heading
          + "\n{reminder_instructions}\n".bytes
          + sections.map(section => section.spelling()).join("")
  }
}

fn reminder_text(heading: Str, delivery: Delivery) -> Text {
  claim words_reminders(result, heading, delivery)

  sections = reminder_sections(delivery)
  "REMINDER\n{heading}\n{reminder_instructions}\n"
    + sections.map(section => section.text()).join("")
}
