// How much of a page a reader is shown. A view holds positions, and none of the page's text.
import ./spans { Span, covers }

pub type View = withheld | shown(hidden: List<Span>)

// Every redaction has the same width, so that it doesn't give away the length of a name.
const redaction = "█████"

// Stands for a hidden byte. No UTF-8 text has this one.
const erased: u8 = 0xff

pub spec fn hides(view: View, at: Int) -> Bool {
  match view {
    :withheld => true
    :shown(hidden) => covers(hidden, at)
  }
}

pub fn View.reveals_more_than(self, allowed: View) -> Bool {
  claim result == any at: Int { hides(allowed, at) and not hides(self, at) }

  if self == allowed { return false }
  :shown(hidden) = self else return false
  prove not hides(self, -1)
  :shown(required) = allowed else return true
  size = required.map(span => span.end).max() else return false

  // Either view may come from the register, whose positions nothing limits.
  if not hidden.any(span => span.end >= size) {
    prove hides(allowed, size - 1) and not hides(self, size - 1)
    return true
  }

  is_hidden = spans.mask(hidden, size)
  required.any(span => is_hidden[span.start..span.end].has(false))
}

// Line breaks stay, so that a line can still be cited by its position.
spec fn erasure(page: [u8], hidden: [Span]) -> [u8] {
  range_list(0, page.size).map(at => {
    if covers(hidden, at) and page[at] is not '\n' | '\r' { erased } else { page[at] }
  })
}

fn erase(page: [u8], hidden: [Span]) -> List<u8> {
  require hidden.all(span => span.end <= page.size)
  claim result == erasure(page, hidden)

  var bytes = copy page
  for span in hidden {
    for at in span.start..span.end {
      if page[at] is not '\n' | '\r' { bytes[at] = erased }
    }
  }

  bytes
}

// Where the last erased byte ends, if only spaces and tabs are between it and `end`.
spec fn open_redaction(bytes: [u8], end: Int) -> Int? {
  claim if result is some(at) { 0 < at <= end }

  if not (0 < end <= bytes.size) { return none }
  if bytes[end - 1] == erased { return end }
  if bytes[end - 1] is ' ' | '\t' { open_redaction(bytes, end - 1) } else { none }
}

// How bytes[..end] is drawn. Hidden words that stand together on a line share one redaction.
spec fn drawing(bytes: [u8], end: Int) -> [u8] {
  decreases max(end, 0)

  if not (0 < end <= bytes.size) { return [] }
  if bytes[end - 1] != erased { return drawing(bytes, end - 1) + [bytes[end - 1]] }
  if open_redaction(bytes, end - 1) is some(at) { return drawing(bytes, at) }
  drawing(bytes, end - 1) + "█████".bytes
}

fn draw_redactions(bytes: [u8]) -> Text {
  claim result.bytes == drawing(bytes, bytes.size)

  var drawn = List<u8>(), redaction_end: Size? = none
  for at, byte in bytes {
    invariant drawn == drawing(bytes, at)
    invariant (redaction_end is none) == (open_redaction(bytes, at) is none)
    invariant if redaction_end is some(end) and open_redaction(bytes, at) is some(open) {
      end <= drawn.size and drawn[..end] == drawing(bytes, open)
    }

    if byte != erased {
      drawn.push(byte)
      if byte is not ' ' | '\t' { redaction_end = none }
    } else if redaction_end is some(end) {
      drawn.truncate(end)
    } else {
      drawn.extend(redaction)
      redaction_end = drawn.size
    }
  }

  drawn.into_text() else panic("a span never splits a character")
}

pub spec fn rendering(view: View, page: [u8]) -> [u8] {
  match view {
    :withheld => "[This page is withheld.]\n".bytes
    :shown(hidden) => drawing(erasure(page, hidden), page.size)
  }
}

pub fn View.render(self, page: Str) -> Text {
  claim result.bytes == rendering(self, page)

  match self {
    :withheld => "[This page is withheld.]\n"
    :shown(hidden) => draw_redactions(erase(page, hidden))
  }
}

// A reader can't tell two pages apart if they differ only in what's hidden, line breaks aside.
pub proof fn hidden_text_leaves_no_trace(view: View, page: Str, other: Str) {
  require page.size == other.size
  require every at in 0..page.size {
    page[at] == other[at]
      or (hides(view, at) and page[at] is not '\n' | '\r' and other[at] is not '\n' | '\r')
  }

  claim rendering(view, page) == rendering(view, other)
}

pub proof fn an_unrestricted_page_is_unchanged(page: Str) {
  claim rendering(:shown([]), page) == page.bytes

  prove every at in 0..page.size { page[at] != erased } by {
    if page[at] == erased {
      utf8_chars_cut(page, at)
      utf8_rest(page.bytes[at..])
    }
  }

  prove erasure(page, []) == page.bytes
  prove every end in 0..=page.size { drawing(page, end) == page.bytes[..end] }
}
