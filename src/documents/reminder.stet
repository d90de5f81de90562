// The reminder that lists a recipient's overdue copies, under the notices that recalled them.
import time { Date }
import ../exhibits { Number }
import ../holdings { Recall, recalls_copy }
import ../inquiry { Inquiry }
import ../notices { RecalledCopy }
import ../register { Bundle, Delivery, Update }
import ./copy_lines { CopyLine, list_copy }
import ./document { Document, heading_for }

pub const file_name = "reminder.txt"

const instructions = """
  The copies listed below were recalled, and are now overdue. Return or destroy them,
  along with any copies that were made from them, and confirm that you have done so.
  The top of each page says which bundle it came in.
  """

pub fn for_delivery(delivery: Delivery, heading: Str) -> Document {
  claim result.name == file_name and words_reminders(result.text, heading, delivery)

  listed = sections_of(delivery).map(section => section.text()).join("")
  Document { name: file_name, text: "REMINDER\n{heading}\n{instructions}\n" + listed }
}

data Section { notice: Number, due: Date, lines: List<CopyLine> }

fn Section.title(self) -> Text { "\nNotice {@notice}, due {@due}\n" }

fn Section.text(self) -> Text {
  claim result.bytes == @spelling()

  @title() + copy_lines.join(@lines)
}

fn sections_of(delivery: Delivery) -> List<Section> {
  claim list_reminders(result, delivery)

  notices_reminded_of(delivery).map(((notice, due)) => {
    Section { notice, due, lines: lines_of(delivery, notice, due) }
  })
}

fn notices_reminded_of(delivery: Delivery) -> List<(Number, Date)> {
  claim every update in delivery.updates {
    every reminder in update.reminders { result.has((reminder.notice, reminder.due)) }
  }

  reminders = delivery.updates.flat_map(update => update.reminders)
  Set.of(reminders.map(reminder => (reminder.notice, reminder.due))).keys().sorted()
}

fn lines_of(delivery: Delivery, notice: Number, due: Date) -> List<CopyLine> {
  claim every line in result { line.remark is :nothing }
  claim every exhibit: Number {
    every recall: Recall {
      list_copy(result, exhibit, recall.page, recall.bundle)
        == delivery.reminds(notice, due, exhibit, recall)
    }
  }

  delivery.updates.flat_map(update => {
    copy_lines.for_exhibit(update.exhibit, overdue_copies(update, notice, due), :nothing)
  })
}

fn overdue_copies(update: Update, notice: Number, due: Date) -> List<Recall> {
  claim every recall: Recall {
    recalls_copy(result, recall.page, recall.bundle)
      == any reminder in update.reminders { reminder.has(notice, due, recall) }
  }

  update.reminders
    .filter(reminder => reminder.notice == notice and reminder.due == due)
    .flat_map(reminder => reminder.copies)
}

pub spec fn is_reminder(
  document: Document,
  delivery: Delivery,
  bundle: Bundle,
  inquiry: Inquiry,
) -> Bool {
  document.name == file_name
    and words_reminders(document.text, heading_for(delivery.to, bundle, inquiry), delivery)
}

spec fn words_reminders(text: [u8], heading: [u8], delivery: Delivery) -> Bool {
  opaque

  any sections: List<Section> {
    list_reminders(sections, delivery)
      and text
        == "REMINDER\n".bytes
          + heading
          + "\n{instructions}\n".bytes
          + sections.map(section => section.spelling()).join("")
  }
}

spec fn Section.spelling(self) -> [u8] { @title().bytes + copy_lines.spelling(@lines) }

// Whether the sections name each overdue copy, under its notice and due date, and no other copy.
spec fn list_reminders(sections: [Section], delivery: Delivery) -> Bool {
  has_no_remarks = every section in sections {
    every line in section.lines { line.remark is :nothing }
  }

  has_no_remarks and every recalled: RecalledCopy {
    delivery.reminds(recalled.notice, recalled.due, recalled.exhibit, recalled.recall)
      == any section in sections {
        section.notice == recalled.notice
          and section.due == recalled.due
          and list_copy(
            section.lines, recalled.exhibit, recalled.recall.page, recalled.recall.bundle,
          )
      }
  }
}
