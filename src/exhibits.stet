// An exhibit is a text whose pages are separated by form feeds.
import codec
import sha256
import ./spans { Span, covers }

// Exhibits, pages, orders, recipients, versions and bundles are all numbered from 1.
pub type Number = Int where it >= 1

pub spec fn are_distinct(numbers: [Number]) -> Bool {
  every later, number in numbers {
    every earlier in 0..later { numbers[earlier] != number }
  }
}

pub fn parse_number(digits: Str) -> Number? { Number.of(try digits.parse_digits(10)) }

pub data PageId { exhibit: Number, page: Number }

// `start` is the page's offset in the exhibit's text.
pub data Page { start: Size, text: Text }

pub type Exhibit {
  pub readonly number: Number,
  pub readonly sha256: Text,
  pub readonly pages: List<Page>,
}
  claim are_consecutive(@pages)

// Each page starts just after the form feed that ends the one before.
spec fn are_consecutive(pages: [Page]) -> Bool {
  every index, page in pages {
    page.start
      == if index == 0 { 0 } else { pages[index - 1].start + pages[index - 1].text.size + 1 }
  }
}

pub fn Exhibit.new(number: Number, text: Str) -> Exhibit {
  claim result.number == number and result.sha256 == codec.hex(sha256.sha256(text))

  // A page's number is its place in the file, even if pages before it are blank.
  spec parts = text.bytes.parts('\u{c}')
  spec ends_blank = parts.size > 1 and utf8_chars(parts[parts.size - 1]).all(is_blank_char)
  claim result.pages.size == if ends_blank { parts.size - 1 } else { parts.size }
  claim every index, page in result.pages { parts.get(index) == page.text.bytes }

  var pages = List<Page>(), start = 0
  for page in text.split('\u{c}') {
    invariant pages.map(each => each.text.bytes) + _rest.remaining() == parts

    pages.push(Page { start, text: page })
    start += page.size + 1
  }

  // PDF converters put a form feed after the last page too.
  if pages.size > 1 and pages[pages.size - 1].text.is_blank() { pages.truncate(pages.size - 1) }

  Exhibit { number, sha256: codec.hex(sha256.sha256(text)), pages }
}

pub spec fn joined(pages: [Page]) -> [u8] { pages.map(page => page.text.bytes).join("\u{c}") }

proof fn pages_are_at_their_starts(pages: [Page]) {
  require are_consecutive(pages)
  claim if pages.last() is some(last) { joined(pages).size == last.start + last.text.size }
  claim every page in pages { appears_at(joined(pages), page.text, page.start) }

  if pages.size > 1 { pages_are_at_their_starts(pages[..pages.size - 1]) }
}

pub fn Exhibit.text(self) -> Text {
  claim result.bytes == joined(@pages)

  // So what's found in this text is hidden at the right place on its page.
  claim every page in @pages { appears_at(result, page.text, page.start) }

  proof pages_are_at_their_starts(@pages)
  @pages.map(page => page.text[..]).join("\u{c}")
}

// Reads the number from a name such as 12.txt or 12-statement.txt.
pub fn number_in_name(file_name: Str) -> Number? {
  stem = try file_name.strip_suffix(".txt")
  parse_number(stem.cut('-').0)
}

// Takes a mask of the whole exhibit, and returns a span for each of its bytes on this page.
// White space is left out, or hiding just the gap between two hidden words would recall the page.
pub fn Page.clip(self, is_found: [Bool]) -> List<Span> {
  require @start + @text.size <= is_found.size
  claim every at in 0..@text.size {
    covers(result, at) == (is_found[@start + at] and not @text[at].is_space())
  }

  var clipped = List<Span>()
  for at, byte in @text.bytes {
    if is_found[@start + at] and not byte.is_space() {
      clipped.push(Span { start: at, end: at + 1 })
    }
  }

  clipped
}
