// An exhibit is a text whose pages are separated by form feeds.
import codec
import sha256
import ./spans { Span, covers }

// Exhibits, pages, orders, recipients, versions and bundles are all numbered from 1.
pub type Number = Int where it >= 1

pub fn parse_number(digits: Str) -> Number? { Number.of(try digits.parse_digits(10)) }

// `start` is the page's offset in the exhibit's text.
pub data Page { start: Size, text: Text }

pub data Exhibit { number: Number, sha256: Text, pages: List<Page> }

pub fn Exhibit.new(number: Number, text: Str) -> Exhibit {
  var pages = List<Page>(), start = 0
  for page in text.split('\u{c}') {
    pages.push(Page { start, text: page })
    start += page.size + 1
  }

  // PDF converters put a form feed after the last page too.
  if pages.size > 1 and pages[pages.size - 1].text.is_blank() { pages.truncate(pages.size - 1) }

  Exhibit { number, sha256: codec.hex(sha256.sha256(text)), pages }
}

pub fn Exhibit.text(self) -> Text { @pages.map(page => page.text[..]).join("\u{c}") }

// Reads the number from a name such as 12.txt or 12-statement.txt.
pub fn number_in_name(file_name: Str) -> Number? {
  stem = try file_name.strip_suffix(".txt")
  parse_number(stem.cut('-').0)
}

// Takes spans of the whole exhibit, and returns one for each of their bytes on this page.
// White space is left out, or hiding just the gap between two hidden words would recall the page.
pub fn Page.clip(self, found: [Span]) -> List<Span> {
  claim every at in 0..@text.size {
    covers(result, at) == (covers(found, @start + at) and not @text[at].is_space())
  }

  var clipped = List<Span>()
  for span in found {
    start = max(span.start - @start, 0)
    end = min(span.end - @start, @text.size)
    for at in start..end {
      if not @text[at].is_space() { clipped.push(Span { start: at, end: at + 1 }) }
    }
  }

  clipped
}
