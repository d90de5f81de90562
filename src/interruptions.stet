// What may stand between two letters of a phrase: signs, line numbers, running headers, and the
// lines around a page break.
//
// The text can't settle what is a line number or a header, so nothing here chooses. Each place
// where the phrase could go on counts.
//
// A phrase passes over signs in two ways, and needs both:
// - `sign_ends` passes a run of them wherever the phrase meets one, as in "Acme™ Holdings". It
//   passes nothing else, so it stops at a line's number.
// - `resumptions` passes those that begin a line as part of its margin. There they may be on either
//   side of the line's number, or below a header, and a line with nothing more counts as blank. It
//   only starts from a line break, so it can't help inside a line.
import ./headers
import ./letters { Letter, is_word_edge }

// True of the first letter that's spelled out from a sign, such as the "t" of ™.
pub fn begins_sign(text: [Letter], at: Size) -> Bool {
  0 < at < text.size and text[at].is_sign() and text[at].source.start != text[at - 1].source.start
}

// Whether text[from..to] is just signs, and a word may begin after them.
pub spec fn may_pass_signs(text: [Letter], from: Size, to: Size) -> Bool {
  begins_sign(text, from)
    and from < to <= text.size
    and is_word_edge(text, to)
    and every at in from..to { text[at].is_sign() }
}

// Returns where a phrase may go on, once it has reached the sign at `from`.
pub fn sign_ends(text: [Letter], from: Size) -> List<Size> {
  require begins_sign(text, from)
  claim every to: Size { result.has(to) == may_pass_signs(text, from, to) }

  var found = List<Size>()
  for at in from..text.size {
    invariant every to: Size {
      found.has(to) == (to <= at and may_pass_signs(text, from, to))
    }

    if not text[at].is_sign() { break }
    if is_word_edge(text, at + 1) { found.push(at + 1) }
  }

  found
}

// The lines that a phrase may pass over. Either way it passes margins too, and running headers
// count towards a page's edges.
pub type Crossing = running_headers | page_edges

// Whether any number of such letters may be passed over.
pub fn Crossing.ignores(self, letter: Letter) -> Bool {
  letter.is_in_margin() or (self is :running_headers and letter.is_in_header)
}

// True of the first letter on a line, its margin aside.
fn begins_wording(text: [Letter], at: Size) -> Bool {
  not text[at].is_in_margin()
    and (text[at].begins_line() or (at > 0 and text[at - 1].is_in_margin()))
}

// Whether a phrase may go on here: at the start of a line, or after its number or a sign there.
fn may_resume(text: [Letter], at: Size) -> Bool {
  text[at].begins_line() or (at > 0 and text[at - 1].is_in_margin() and is_word_edge(text, at))
}

// A line with nothing beyond its margin counts as blank.
spec fn lines_before(text: [Letter], at: Int, crossing: Crossing) -> Int {
  claim every earlier in 0..at { lines_before(text, earlier, crossing) <= result }

  if at <= 0 { return 0 }
  counts = at <= text.size and begins_wording(text, at - 1) and not crossing.ignores(text[at - 1])
  lines_before(text, at - 1, crossing) + if counts { 1 } else { 0 }
}

spec fn count_lines(text: [Letter], from: Int, to: Int, crossing: Crossing) -> Int {
  lines_before(text, to, crossing) - lines_before(text, from, crossing)
}

// Whether a phrase may pass over text[from..to].
pub spec fn may_interrupt(text: [Letter], from: Int, to: Int, crossing: Crossing) -> Bool {
  if not (0 <= from <= to < text.size) or not text[from].begins_line() { return false }
  if not may_resume(text, to) { return false }
  if count_lines(text, from, to, crossing) == 0 { return true }

  crossing is :page_edges and any top in from..=to {
    text[top].gap is :page_break
      and count_lines(text, from, top, crossing) <= 3
      and count_lines(text, top, to, crossing) <= 3
  }
}

// Returns where a phrase may go on, once it has reached the line that begins at `from`.
pub fn resumptions(text: [Letter], from: Size, crossing: Crossing) -> List<Size> {
  require from < text.size and text[from].begins_line()
  claim every to in from..text.size { result.has(to) == may_interrupt(text, from, to, crossing) }
  claim every to in result { from <= to < text.size }

  edge_lines = if crossing is :page_edges { headers.edge_lines } else { 0 }
  var found = List<Size>(), lines = 0, allowed_lines = 0
  for at in from..text.size {
    invariant lines == count_lines(text, from, at, crossing)
    invariant every to in from..text.size {
      found.has(to) == (to < at and may_interrupt(text, from, to, crossing))
    }

    invariant allowed_lines == 0 or any top in from..at {
      foot = count_lines(text, from, top, crossing)
      text[top].gap is :page_break and foot <= edge_lines and allowed_lines == foot + edge_lines
    }

    invariant every top in from..at {
      foot = count_lines(text, from, top, crossing)
      if text[top].gap is :page_break and foot <= edge_lines { allowed_lines >= foot + edge_lines }
    }

    if text[at].gap is :page_break and lines <= edge_lines { allowed_lines = lines + edge_lines }
    if lines > max(allowed_lines, edge_lines) { break }

    // Most letters are in the middle of a line's wording.
    if not text[at].begins_line() and not text[at - 1].is_in_margin() { continue }

    if lines <= allowed_lines and may_resume(text, at) { found.push(at) }
    if begins_wording(text, at) and not crossing.ignores(text[at]) { lines += 1 }
  }

  found
}

// Wherever a phrase may go on from a line, it may from the ignored lines above that one.
pub proof fn ignored_lines_add_nothing(
  text: [Letter],
  above: Size,
  from: Size,
  crossing: Crossing,
) {
  require above <= from < text.size and text[above].begins_line()
  require every at in above..from { crossing.ignores(text[at]) }
  claim count_lines(text, above, from, crossing) == 0
  claim every to: Int {
    if may_interrupt(text, from, to, crossing) { may_interrupt(text, above, to, crossing) }
  }

  if from > above { ignored_lines_add_nothing(text, above, from - 1, crossing) }
}
