// How much of a page a reader is shown. A view holds positions, and none of the page's text.
import ./spans { Span, covers }

pub type View = withheld | shown(hidden: List<Span>)

// Every redaction has the same width, so that it doesn't give away the length of a name.
const redaction = "█████"

// Stands for a hidden byte. No UTF-8 text has this one.
const erased: u8 = 0xff

pub spec fn hides(view: View, at: Int) -> Bool {
  match view {
    :withheld => true
    :shown(hidden) => covers(hidden, at)
  }
}

pub fn View.reveals_more_than(self, allowed: View) -> Bool {
  claim every at: Int {
    if hides(allowed, at) and not hides(self, at) { result }
  }

  claim if self == allowed { not result }

  if self == allowed { return false }
  :shown(hidden) = self else return false
  :shown(required) = allowed else return true
  not required.all(span => hidden.any(outer => outer.start <= span.start and span.end <= outer.end))
}

// Overwrites the hidden bytes. Line breaks stay, so that a line can still be cited by its position.
fn erase(page: [u8], hidden: [Span]) -> List<u8> {
  require hidden.all(span => span.end <= page.size)
  claim result.size == page.size
  claim every at in 0..page.size {
    result[at] == if covers(hidden, at) and page[at] is not '\n' | '\r' { erased } else { page[at] }
  }

  var bytes = copy page
  for span in hidden {
    for at in span.start..span.end {
      if page[at] is not '\n' | '\r' { bytes[at] = erased }
    }
  }

  bytes
}

// Hidden words that stand together on a line share one redaction.
fn draw_redactions(bytes: [u8]) -> Text {
  var drawn = List<u8>(), redaction_end: Size? = none
  for byte in bytes {
    if byte != erased {
      drawn.push(byte)
      if byte is not ' ' | '\t' { redaction_end = none }
    } else if redaction_end is some(end) {
      drawn.truncate(end)
    } else {
      drawn.extend(redaction)
      redaction_end = drawn.size
    }
  }

  drawn.into_text() else panic("a span never splits a character")
}

pub fn View.render(self, page: Str) -> Text {
  claim if self is :withheld { result == "[This page is withheld.]\n" }

  match self {
    :withheld => "[This page is withheld.]\n"
    :shown(hidden) => draw_redactions(erase(page, hidden))
  }
}
