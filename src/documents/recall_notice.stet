// The notice that asks a recipient to return or destroy the copies that they may no longer hold.
import time { Date }
import ../inquiry { Inquiry }
import ../register { Bundle, Delivery }
import ./copy_lines { CopyLine, Remark, list_copy }
import ./document { Document, heading_for }

pub const file_name = "recall-notice.txt"

fn instructions(due: Date) -> Text {
  """
    You may no longer hold the copies listed below. Stop using and publishing them,
    and return or destroy them, along with any copies that were made from them.
    Confirm by {due} that you have done so.
    The top of each page says which bundle it came in.
    """
}

pub fn for_delivery(delivery: Delivery, heading: Str, sent: Date) -> Document {
  claim result.name == file_name
  claim words_recalls(result.text, heading, delivery, delivery.due_date(sent))

  top = "RECALL NOTICE\n{heading}\n{instructions(delivery.due_date(sent))}\n\n"
  Document { name: file_name, text: top + copy_lines.join(lines_of(delivery)) }
}

fn lines_of(delivery: Delivery) -> List<CopyLine> {
  claim list_recalls(result, delivery)

  delivery.updates.flat_map(update => {
    remark: Remark = if update.sent is none { :not_replaced } else { :replaced }
    copy_lines.for_exhibit(update.exhibit, update.recalls, remark)
  })
}

pub spec fn is_notice(
  document: Document,
  delivery: Delivery,
  bundle: Bundle,
  inquiry: Inquiry,
) -> Bool {
  heading = heading_for(delivery.to, bundle, inquiry)
  document.name == file_name
    and words_recalls(document.text, heading, delivery, delivery.due_date(bundle.date))
}

spec fn words_recalls(text: [u8], heading: [u8], delivery: Delivery, due: Date) -> Bool {
  opaque

  any lines: List<CopyLine> {
    list_recalls(lines, delivery)
      and text
        == "RECALL NOTICE\n".bytes
          + heading
          + "\n{instructions(due)}\n\n".bytes
          + copy_lines.spelling(lines)
  }
}

// Whether the lines name each recalled page, with its exhibit and its bundle, and no other page.
spec fn list_recalls(lines: [CopyLine], delivery: Delivery) -> Bool {
  (every line in lines { line.remark is :replaced | :not_replaced }) and every exhibit: Int {
    every page: Int {
      every bundle: Int {
        delivery.recalls(exhibit, page, bundle) == list_copy(lines, exhibit, page, bundle)
      }
    }
  }
}
