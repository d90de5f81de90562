// Carries partial matches of a phrase from the end of a line to wherever they may go on.
import ./interruptions { may_interrupt, resumptions }
import ./letters { Letter }

// A match of a phrase, or of its beginning. `start` is a byte offset, and `next` is the position of
// the letter after it.
pub data Match { start: Size, next: Size }

pub spec fn reaches(matches: [Match], start: Int, next: Int) -> Bool {
  any found in matches { found.start <= start and found.next == next }
}

// Whether `leader` starts no later than `other`, and has only line numbers to pass to catch up.
spec fn overtakes(text: [Letter], leader: Match, other: Match) -> Bool {
  leader.start <= other.start
    and leader.next <= other.next
    and every at in leader.next..other.next { at < text.size and text[at].is_in_margin }
}

// An overtaken match can hide nothing more, and a column of figures would have vast numbers of
// them.
fn without_overtaken(text: [Letter], matches: [Match]) -> List<Match> {
  claim every leader in result { matches.has(leader) }
  claim every other in matches {
    any leader in result { overtakes(text, leader, other) }
  }

  sorted = matches.sorted_by(partial => (partial.next, partial.start))
  var kept = List<Match>(), numbers_end = 0
  for partial in sorted {
    invariant if kept.last() is some(last) {
      every at in last.next..numbers_end { at < text.size and text[at].is_in_margin }
    }

    if kept.last() is some(last)
        and last.start <= partial.start
        and last.next <= partial.next <= numbers_end {
      continue
    }

    kept.push(partial)
    numbers_end = partial.next
    while numbers_end < text.size and text[numbers_end].is_in_margin { numbers_end += 1 }
  }

  kept
}

pub spec fn is_resumed(
  resumed: [Match],
  text: [Letter],
  partial: Match,
  wanted: Char,
  edge_lines: Int,
) -> Bool {
  every at, letter in text {
    if letter.char == wanted and may_interrupt(text, partial.next, at, edge_lines) {
      reaches(resumed, partial.start, at + 1)
    }
  }
}

spec fn resumes(
  longer: Match,
  text: [Letter],
  partial: Match,
  wanted: Char,
  edge_lines: Int,
) -> Bool {
  longer.start == partial.start
    and may_interrupt(text, partial.next, longer.next - 1, edge_lines)
    and text[longer.next - 1].char == wanted
}

// Extends a match that has reached the end of a line.
fn resume(text: [Letter], partial: Match, wanted: Char, edge_lines: Size) -> List<Match> {
  claim is_resumed(result, text, partial, wanted, edge_lines)
  claim every longer in result { resumes(longer, text, partial, wanted, edge_lines) }

  resumptions(text, partial.next, edge_lines)
    .filter(at => text[at].char == wanted)
    .map(at => Match { ..partial, next: at + 1 })
}

pub fn resume_all(text: [Letter], matches: [Match], wanted: Char, edge_lines: Size) -> List<Match> {
  proved require every partial in matches {
    partial.next < text.size and text[partial.next].begins_line()
  }

  claim every partial in matches { is_resumed(result, text, partial, wanted, edge_lines) }
  claim every longer in result {
    any partial in matches { resumes(longer, text, partial, wanted, edge_lines) }
  }

  leaders = without_overtaken(text, matches)
  resumed = leaders.flat_map(leader => resume(text, leader, wanted, edge_lines))
  prove every leader in leaders { is_resumed(resumed, text, leader, wanted, edge_lines) }
  prove every leader in leaders {
    every other in matches {
      if overtakes(text, leader, other) { is_resumed(resumed, text, other, wanted, edge_lines) }
    }
  } by {
    interruptions.numbers_add_no_lines(text, leader.next, other.next, edge_lines)
  }

  resumed
}
