// Carries partial matches of a phrase from a sign, or the end of a line, to wherever they may go
// on.
import ./interruptions {
  Crossing, begins_sign, may_interrupt, may_pass_signs, resumptions, sign_ends,
}
import ./letters { Letter }

// A match of a phrase, or of its beginning. `start` is a byte offset, and `next` is the position of
// the letter after it.
pub data Match { start: Size, next: Size }

pub spec fn reaches(matches: [Match], start: Int, next: Int) -> Bool {
  any found in matches { found.start <= start and found.next == next }
}

// Whether `leader` starts no later than `other`, and has only ignored letters to pass to catch up.
spec fn overtakes(
  text: [Letter],
  leader: Match,
  other: Match,
  is_ignored: pure fn(Letter) -> Bool,
) -> Bool {
  leader.start <= other.start
    and leader.next <= other.next
    and every at in leader.next..other.next { at < text.size and is_ignored(text[at]) }
}

// An overtaken match can hide nothing more, and a column of figures would have vast numbers of
// them.
fn without_overtaken(
  text: [Letter],
  matches: [Match],
  is_ignored: pure fn(Letter) -> Bool,
) -> List<Match> {
  claim every leader in result { matches.has(leader) }
  claim every other in matches {
    any leader in result { overtakes(text, leader, other, is_ignored) }
  }

  sorted = matches.sorted_by(partial => (partial.next, partial.start))
  var kept = List<Match>(), ignored_end = 0
  for partial in sorted {
    invariant if kept.last() is some(last) {
      every at in last.next..ignored_end { at < text.size and is_ignored(text[at]) }
    }

    if kept.last() is some(last)
        and last.start <= partial.start
        and last.next <= partial.next <= ignored_end {
      continue
    }

    kept.push(partial)
    ignored_end = partial.next
    while ignored_end < text.size and is_ignored(text[ignored_end]) { ignored_end += 1 }
  }

  kept
}

fn move_past_signs(text: [Letter], partial: Match) -> List<Match> {
  claim every to: Size {
    if may_pass_signs(text, partial.next, to) { reaches(result, partial.start, to) }
  }

  claim every moved in result {
    moved.start == partial.start and may_pass_signs(text, partial.next, moved.next)
  }

  sign_ends(text, partial.next).map(next => Match { ..partial, next })
}

// Moves each match that has reached a sign to wherever it may go on after that.
pub fn pass_signs(text: [Letter], matches: [Match]) -> List<Match> {
  claim every partial in matches {
    every to: Size {
      if may_pass_signs(text, partial.next, to) { reaches(result, partial.start, to) }
    }
  }

  claim every moved in result {
    any partial in matches {
      moved.start == partial.start and may_pass_signs(text, partial.next, moved.next)
    }
  }

  at_signs = matches.filter(partial => begins_sign(text, partial.next))
  if at_signs.is_empty() { return [] }
  leaders = without_overtaken(text, at_signs, letter => letter.is_sign())
  passed = leaders.flat_map(leader => move_past_signs(text, leader))
  prove every leader in leaders {
    every to: Size {
      if may_pass_signs(text, leader.next, to) { reaches(passed, leader.start, to) }
    }
  }

  passed
}

pub spec fn is_resumed(
  resumed: [Match],
  text: [Letter],
  partial: Match,
  wanted: Char,
  crossing: Crossing,
) -> Bool {
  every at, letter in text {
    if letter.char == wanted and may_interrupt(text, partial.next, at, crossing) {
      reaches(resumed, partial.start, at + 1)
    }
  }
}

spec fn resumes(
  longer: Match,
  text: [Letter],
  partial: Match,
  wanted: Char,
  crossing: Crossing,
) -> Bool {
  longer.start == partial.start
    and may_interrupt(text, partial.next, longer.next - 1, crossing)
    and text[longer.next - 1].char == wanted
}

// Extends a match that has reached the end of a line.
fn resume(text: [Letter], partial: Match, wanted: Char, crossing: Crossing) -> List<Match> {
  claim is_resumed(result, text, partial, wanted, crossing)
  claim every longer in result { resumes(longer, text, partial, wanted, crossing) }

  resumptions(text, partial.next, crossing)
    .filter(at => text[at].char == wanted)
    .map(at => Match { ..partial, next: at + 1 })
}

pub fn resume_all(
  text: [Letter],
  matches: [Match],
  wanted: Char,
  crossing: Crossing,
) -> List<Match> {
  proved require every partial in matches {
    partial.next < text.size and text[partial.next].begins_line()
  }

  claim every partial in matches { is_resumed(result, text, partial, wanted, crossing) }
  claim every longer in result {
    any partial in matches { resumes(longer, text, partial, wanted, crossing) }
  }

  leaders = without_overtaken(text, matches, letter => crossing.ignores(letter))
  resumed = leaders.flat_map(leader => resume(text, leader, wanted, crossing))
  prove every leader in leaders { is_resumed(resumed, text, leader, wanted, crossing) }
  prove every leader in leaders {
    every other in matches {
      if overtakes(text, leader, other, letter => crossing.ignores(letter)) {
        is_resumed(resumed, text, other, wanted, crossing)
      }
    }
  } by {
    interruptions.ignored_lines_add_nothing(text, leader.next, other.next, crossing)
  }

  resumed
}
