// An exhibit or some of its pages, as an order's `withhold` or a return's `only` names them.
import ./entries { Field, NumberRange }
import ./exhibits { Number, parse_number }

// If `pages` is none, it has every page.
pub data Selection { exhibit: Number, pages: List<NumberRange>? }

pub fn Selection.has_page(self, page: Int) -> Bool {
  ranges = @pages else return true
  ranges.any(range => range.has(page))
}

pub fn Selection.parse(field: Field) -> Selection {
  read_selection(field.value)
    else fail field.mistake("expected the likes of 'exhibit 3' or 'exhibit 3 pages 2, 5-7'")
}

pub fn read_selection(text: Str) -> Selection? {
  lower = text.lower_ascii()
  words = lower.words().list()
  match words {
    ["exhibit", number] => Selection { exhibit: try parse_number(number), pages: none }
    ["exhibit", number, "page" | "pages", ..] => {
      pages = try entries.parse_ranges(words[3..].join(" "))
      Selection { exhibit: try parse_number(number), pages }
    }
    else => none
  }
}
