// What may stand between two letters of a phrase: line numbers, and the lines around a page break.
//
// The text can't settle what is a line number or a header, so nothing here chooses. Each place
// where the phrase could go on counts.
import ./letters { Letter }

// True of the first letter on a line, its number aside.
fn begins_wording(text: [Letter], at: Size) -> Bool {
  not text[at].is_in_margin and (text[at].begins_line() or (at > 0 and text[at - 1].is_in_margin))
}

// A line with no letter or digit, or with only its number, counts as blank.
spec fn lines_before(text: [Letter], at: Int) -> Int {
  claim every earlier in 0..at { lines_before(text, earlier) <= result }

  if at <= 0 { return 0 }
  lines_before(text, at - 1) + if at <= text.size and begins_wording(text, at - 1) { 1 } else { 0 }
}

spec fn count_lines(text: [Letter], from: Int, to: Int) -> Int {
  lines_before(text, to) - lines_before(text, from)
}

// Whether a phrase may pass over text[from..to], with up to `edge_lines` lines on each side of a
// page break.
pub spec fn may_interrupt(text: [Letter], from: Int, to: Int, edge_lines: Int) -> Bool {
  if not (0 <= from <= to < text.size) or not text[from].begins_line() { return false }
  if not text[to].begins_line() and not begins_wording(text, to) { return false }

  count_lines(text, from, to) == 0 or any top in from..=to {
    text[top].gap is :page_break
      and count_lines(text, from, top) <= edge_lines
      and count_lines(text, top, to) <= edge_lines
  }
}

// Returns where a phrase may go on, once it has reached the line that begins at `from`.
pub fn resumptions(text: [Letter], from: Size, edge_lines: Size) -> List<Size> {
  require from < text.size and text[from].begins_line()
  claim every to in from..text.size { result.has(to) == may_interrupt(text, from, to, edge_lines) }
  claim every to in result { from <= to < text.size }

  var found = List<Size>(), lines = 0, allowed_lines = 0
  for at in from..text.size {
    invariant lines == count_lines(text, from, at)
    invariant every to in from..text.size {
      found.has(to) == (to < at and may_interrupt(text, from, to, edge_lines))
    }

    invariant allowed_lines == 0 or any top in from..at {
      foot = count_lines(text, from, top)
      text[top].gap is :page_break and foot <= edge_lines and allowed_lines == foot + edge_lines
    }

    invariant every top in from..at {
      foot = count_lines(text, from, top)
      if text[top].gap is :page_break and foot <= edge_lines { allowed_lines >= foot + edge_lines }
    }

    if text[at].gap is :page_break and lines <= edge_lines { allowed_lines = lines + edge_lines }
    if lines > max(allowed_lines, edge_lines) { break }

    is_wording = begins_wording(text, at)
    if lines <= allowed_lines and (is_wording or text[at].begins_line()) { found.push(at) }
    if is_wording { lines += 1 }
  }

  found
}

// Wherever a phrase may go on from a line, it may from the bare line numbers above that line.
pub proof fn numbers_add_no_lines(text: [Letter], above: Size, from: Size, edge_lines: Size) {
  require above <= from < text.size and text[above].begins_line()
  require every at in above..from { text[at].is_in_margin }
  claim count_lines(text, above, from) == 0
  claim every to: Int {
    if may_interrupt(text, from, to, edge_lines) { may_interrupt(text, above, to, edge_lines) }
  }

  if from > above { numbers_add_no_lines(text, above, from - 1, edge_lines) }
}
