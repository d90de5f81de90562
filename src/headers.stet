// Running headers and footers, which stand between the halves of a phrase at a page break.
import unicode
import ./characters { is_letter_or_digit, is_line_break, is_sign_char }
import ./spans { Span }

// How many lines at the top of a page, and at the bottom, may be part of one.
pub const edge_lines = 3

// A page with no line feed has some other line ending, such as a bare carriage return.
fn line_ending(page: Str) -> Text {
  if page.has('\n') { return "\n" }
  "{page.chars.first_where(is_line_break) else '\n'}"
}

fn is_wording(char: Char) -> Bool { is_letter_or_digit(char) and not is_sign_char(char) }

// A line with nothing but punctuation, signs and its number counts as blank.
fn has_wording(line: Str) -> Bool {
  (_, rest) = unicode.split_prefix_where(line, char => not is_wording(char))
  (_, wording) = unicode.split_prefix_where(rest, unicode.is_digit)
  wording.chars.any(is_wording)
}

fn lines_at_edges(page: Str) -> List<Span> {
  ending = line_ending(page)
  var lines = List<Span>(), start = 0
  for line in page.split_text(ending) {
    if not line.is_blank() { lines.push(Span { start, end: start + line.size }) }
    start += line.size + ending.size
  }

  worded = lines.filter(line => has_wording(page[line.start..line.end]))
  if worded.size <= 2 * edge_lines { return lines }
  (top, foot) = (worded[edge_lines - 1], worded[worded.size - edge_lines])
  lines.filter(line => line.start <= top.start or line.start >= foot.start)
}

fn is_unseen(char: Char) -> Bool { char.is_space() or unicode.is_default_ignorable(char) }

// Leaves out digits and what can't be seen, so that "Page 9 of 12" is the same as "Page 10 of 12".
fn wording_of(page: Str, line: Span) -> List<Char> {
  page[line.start..line.end].chars.filter(
    char => not unicode.is_digit(char) and not is_unseen(char)
  )
}

// Returns each line at the edge of a page that recurs at the edge of another.
pub fn find(text: Str) -> List<Span> {
  pages = text.split('\u{c}').list()
  var page_counts = Map<List<Char>, Int>()
  for page in pages {
    wordings = Set.of(lines_at_edges(page).map(line => wording_of(page, line)))
    for wording in wordings { page_counts.increment(wording) }
  }

  var found = List<Span>(), page_start = 0
  for page in pages {
    for line in lines_at_edges(page) {
      if page_counts.get(wording_of(page, line)) == 1 { continue }
      found.push(Span { start: page_start + line.start, end: page_start + line.end })
    }

    page_start += page.size + 1
  }

  found
}

expect find("a\np. 9\n\u{c}b\np. 10\n") == [Span { start: 2, end: 6 }, Span { start: 10, end: 15 }]
expect find("a\na\n\u{c}b").is_empty()
