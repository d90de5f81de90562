// The lines in which a recall notice or a reminder lists copies.
import ../exhibits { Number }
import ../holdings { Recall, recalls_copy }
import ../wording { RecalledPages, recalled_pages }

pub table Remark | text: Str {
  nothing        | ""
  replaced       | " (replaced in this bundle)"
  not_replaced   | " (not replaced)"
}

pub data CopyLine { exhibit: Number, recalled: RecalledPages, remark: Remark }

// Returns a line for each bundle that the copies came in.
pub fn for_exhibit(exhibit: Number, copies: [Recall], remark: Remark) -> List<CopyLine> {
  claim every line in result { line.exhibit == exhibit and line.remark == remark }
  claim every page: Int {
    every bundle: Int {
      list_copy(result, exhibit, page, bundle) == recalls_copy(copies, page, bundle)
    }
  }

  recalled_pages(copies).map(recalled => CopyLine { exhibit, recalled, remark })
}

pub fn join(lines: [CopyLine]) -> Text {
  claim result.bytes == spelling(lines)

  lines.map(line => line.text()).join("")
}

fn CopyLine.text(self) -> Text {
  claim result.bytes == @spelling()

  "  Exhibit {@exhibit}, {@recalled.text()}{@remark.text}\n"
}

pub spec fn list_copy(lines: [CopyLine], exhibit: Int, page: Int, bundle: Int) -> Bool {
  any line in lines { line.exhibit == exhibit and line.recalled.has(page, bundle) }
}

pub spec fn spelling(lines: [CopyLine]) -> [u8] { lines.map(line => line.spelling()).join("") }

spec fn CopyLine.spelling(self) -> [u8] {
  ending = match @remark {
    :nothing => "\n"
    :replaced => " (replaced in this bundle)\n"
    :not_replaced => " (not replaced)\n"
  }

  "  Exhibit ".bytes + signed_decimal(@exhibit) + ", ".bytes + @recalled.spelling() + ending.bytes
}
