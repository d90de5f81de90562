// Finds restricted phrases in a text.
part proofs/phrases

import ./interruptions { may_interrupt, may_pass_signs }
import ./letters {
  Letter, come_from, include_plain, is_plain, is_separator, is_word_edge, letters_of,
}
import ./partial_matches { Match, pass_signs, reaches, resume_all }
import ./spans { Span, covers }

pub type Reach = anywhere | whole_words

pub type Phrase { letters: List<Letter>, reach: Reach } where letters.size > 0

// Returns none if the text has no letter or digit to look for.
pub fn Phrase.parse(text: Str, reach: Reach) -> Phrase? {
  claim if result is some(phrase) { phrase.letters == letters_of(text) and phrase.reach == reach }

  wanted = letters_of(text)
  if wanted.is_empty() { none } else { Phrase { letters: wanted, reach } }
}

// Inside longer words the spaces have to agree, or "Ann" would be found in "can not".
fn is_match(found: Letter, wanted: Letter, reach: Reach) -> Bool {
  found.char == wanted.char
    and (reach is :whole_words or found.gap is not :space or wanted.gap is not :nothing)
}

type Reading { letters: List<Letter> }

// Whether the phrase's letter at `index` can be the text's at `to`, for a match that got to `from`.
// It's either the very next letter, or one where the phrase may go on after a line break.
spec fn Reading.may_extend(
  self,
  phrase: Phrase,
  index: Size,
  reach: Reach,
  from: Int,
  to: Int,
) -> Bool {
  wanted = phrase.letters.get(index) else return false
  found = @letters.get(to) else return false
  adds_space = reach is :anywhere and found.gap is :space and wanted.gap is :nothing
  found.char == wanted.char
    and ((to == from and not adds_space)
      or may_interrupt(@letters, from, to, :running_headers)
      or (is_word_edge(phrase.letters, index) and may_interrupt(@letters, from, to, :page_edges)))
}

// The same, for a match that may first pass over any signs at `from`. It needn't, since they may be
// part of the phrase.
spec fn Reading.may_pass_signs_and_extend(
  self,
  phrase: Phrase,
  index: Size,
  reach: Reach,
  from: Int,
  to: Int,
) -> Bool {
  next = Size.of(from) else return false
  @may_extend(phrase, index, reach, next, to) or any past: Size {
    may_pass_signs(@letters, next, past) and @may_extend(phrase, index, reach, past, to)
  }
}

// Whether the phrase's first letters are at these places, with only what may interrupt it between
// them.
spec fn Reading.begins(self, phrase: Phrase, places: [Size], reach: Reach) -> Bool {
  places.size > 0
    and places[0] < @letters.size
    and @letters[places[0]].char == phrase.letters[0].char
    and every i in 1..places.size {
      @may_pass_signs_and_extend(phrase, i, reach, places[i - 1] + 1, places[i])
    }
}

spec fn Reading.spells(self, phrase: Phrase, places: [Size], reach: Reach) -> Bool {
  places.size == phrase.letters.size and @begins(phrase, places, reach)
}

spec fn Reading.has_occurrence(self, phrase: Phrase, places: [Size]) -> Bool {
  if phrase.reach is :anywhere and @spells(phrase, places, :anywhere) { return true }

  @spells(phrase, places, :whole_words)
    and is_word_edge(@letters, places[0])
    and is_word_edge(@letters, places[places.size - 1] + 1)
}

// Whether the byte is between the first letter of an occurrence and its last.
spec fn Reading.is_in_occurrence(self, phrase: Phrase, at: Int) -> Bool {
  any places: List<Size> {
    @has_occurrence(phrase, places)
      and @letters[places[0]].source.start <= at < @letters[places[places.size - 1]].source.end
  }
}

// Extends each match by the phrase's letter at `index`, in every way that `may_extend` allows.
fn Reading.extend(
  self,
  matches: [Match],
  phrase: Phrase,
  index: Size,
  reach: Reach,
) -> List<Match> {
  require index < phrase.letters.size
  claim every partial in matches {
    every at in 0..@letters.size {
      if @may_extend(phrase, index, reach, partial.next, at) {
        reaches(result, partial.start, at + 1)
      }
    }
  }

  claim every longer in result {
    any partial in matches {
      longer.start == partial.start
        and @may_extend(phrase, index, reach, partial.next, longer.next - 1)
    }
  }

  wanted = phrase.letters[index]
  unbroken = matches.filter(partial => {
    @letters.get(partial.next) is some(letter)
      and not letter.begins_line()
      and is_match(letter, wanted, reach)
  })

  at_line_ends =
    matches.filter(partial => @letters.get(partial.next) is some(letter) and letter.begins_line())
  extended = unbroken.map(partial => Match { ..partial, next: partial.next + 1 })
    + resume_all(@letters, at_line_ends, wanted.char, :running_headers)
  if not is_word_edge(phrase.letters, index) { return extended }
  extended + resume_all(@letters, at_line_ends, wanted.char, :page_edges)
}

// Extends each match both from where it is, and from past any signs that it has reached.
fn Reading.pass_signs_and_extend(
  self,
  matches: [Match],
  phrase: Phrase,
  index: Size,
  reach: Reach,
) -> List<Match> {
  require index < phrase.letters.size
  claim every partial in matches {
    every at in 0..@letters.size {
      if @may_pass_signs_and_extend(phrase, index, reach, partial.next, at) {
        reaches(result, partial.start, at + 1)
      }
    }
  }

  claim every longer in result {
    any partial in matches {
      longer.start == partial.start
        and @may_pass_signs_and_extend(phrase, index, reach, partial.next, longer.next - 1)
    }
  }

  past_signs = pass_signs(@letters, matches)
  extended = @extend(matches, phrase, index, reach) + @extend(past_signs, phrase, index, reach)

  // Both ways can lead to the same match, and its copies would multiply with each letter.
  if past_signs.is_empty() { extended } else { without_repeats(extended) }
}

fn without_repeats(matches: [Match]) -> List<Match> {
  claim every start: Int {
    every next: Int {
      reaches(result, start, next) == reaches(matches, start, next)
    }
  }

  claim every each in result { matches.has(each) }

  Set.of(matches).keys()
}

// Whether `partial` is a match of the phrase's first `count` letters, from one of `starts`.
spec fn Reading.is_partial(
  self,
  partial: Match,
  phrase: Phrase,
  count: Int,
  starts: [Size],
  reach: Reach,
) -> Bool {
  any places: List<Size> {
    places.size == count
      and @begins(phrase, places, reach)
      and starts.has(places[0])
      and partial.start == @letters[places[0]].source.start
      and partial.next == places[count - 1] + 1
  }
}

fn Reading.matches(self, phrase: Phrase, starts: [Size], reach: Reach) -> List<Match> {
  proved require every at in starts {
    at < @letters.size and @letters[at].char == phrase.letters[0].char
  }

  claim every whole in result {
    @is_partial(whole, phrase, phrase.letters.size, starts, reach)
  }

  claim every places: List<Size> {
    if @spells(phrase, places, reach) and starts.has(places[0]) {
      reaches(result, @letters[places[0]].source.start, places[places.size - 1] + 1)
    }
  }

  var found = starts.map(at => Match { start: @letters[at].source.start, next: at + 1 })
  prove every i, partial in found { @is_partial(partial, phrase, 1, starts, reach) } by {
    places_make_a_partial(self, partial, phrase, [starts[i]], starts, reach)
  }

  for index in 1..phrase.letters.size {
    invariant every partial in found { @is_partial(partial, phrase, index, starts, reach) }
    invariant every places: List<Size> {
      if @spells(phrase, places, reach) and starts.has(places[0]) {
        reaches(found, @letters[places[0]].source.start, places[index - 1] + 1)
      }
    }

    spec shorter = found
    found = @pass_signs_and_extend(found, phrase, index, reach)
    prove every longer in found {
      every partial in shorter {
        if longer.start == partial.start
            and @may_pass_signs_and_extend(phrase, index, reach, partial.next, longer.next - 1) {
          @is_partial(longer, phrase, index + 1, starts, reach)
        }
      }
    } by {
      a_partial_grows(self, partial, longer, phrase, index, starts, reach)
    }
  }

  found
}

// Rules out most places quickly, by comparing letters until the phrase could be interrupted.
fn Reading.may_start(self, phrase: Phrase, at: Size) -> Bool {
  claim every places: List<Size> {
    every reach: Reach {
      if @spells(phrase, places, reach) and places[0] == at { result }
    }
  }

  for i in 1..phrase.letters.size {
    invariant every places: List<Size> {
      every reach: Reach {
        if @spells(phrase, places, reach) and places[0] == at { places[i - 1] == at + i - 1 }
      }
    }

    letter = @letters.get(at + i) else return false
    if letter.is_sign() { return true }
    if letter.begins_line()
        and (letter.is_in_margin() or letter.is_in_header or is_word_edge(phrase.letters, i)) {
      return true
    }

    if letter.char != phrase.letters[i].char { return false }
  }

  true
}

// `initials` has the positions of the phrase's first letter.
fn Reading.find(self, phrase: Phrase, initials: [Size]) -> List<Span> {
  proved require every at, letter in @letters {
    if letter.char == phrase.letters[0].char { initials.has(at) }
  }

  proved require every at in initials {
    at < @letters.size and @letters[at].char == phrase.letters[0].char
  }

  claim every at: Int { covers(result, at) == @is_in_occurrence(phrase, at) }

  starts = initials.filter(at => @may_start(phrase, at))
  word_starts = starts.filter(at => is_word_edge(@letters, at))
  var found =
    @matches(phrase, word_starts, :whole_words).filter(whole => is_word_edge(@letters, whole.next))
  if phrase.reach is :anywhere { found += @matches(phrase, starts, :anywhere) }

  prove every places: List<Size> {
    if @has_occurrence(phrase, places) {
      reaches(found, @letters[places[0]].source.start, places[places.size - 1] + 1)
    }
  }

  found.map(each => Span { start: each.start, end: @letters[each.next - 1].source.end })
}

// Whether the text's byte is part of the phrase, or of something that interrupts it.
pub spec fn is_in_phrase(text: Str, phrase: Phrase, at: Int) -> Bool {
  opaque

  Reading { letters: letters_of(text) }.is_in_occurrence(phrase, at)
}

// A text's reading, with the positions of each letter so that a search needn't try them all.
pub type Search {
  pub readonly text: ProofOnly<Text>,
  reading: Reading,
  positions: Map<Char, List<Size>>,
}
  claim @reading.letters == letters_of(@text)
  claim every at, letter in @reading.letters {
    @positions.get(letter.char) is some(found) and found.has(at)
  }
  claim every char, found in @positions {
    every at in found {
      at < @reading.letters.size and @reading.letters[at].char == char
    }
  }

pub fn Search.new(text: Str) -> Search {
  claim result.text == text

  letters = letters_of(text)
  var positions = Map<Char, List<Size>>()
  for at, letter in letters { positions.get_or_insert(letter.char, []).push(at) }

  Search { text: proof_only(text), reading: Reading { letters }, positions }
}

pub fn Search.find(self, phrase: Phrase) -> List<Span> {
  claim every at: Int { covers(result, at) == is_in_phrase(@text, phrase, at) }

  initials = @positions.get(phrase.letters[0].char) else return []
  spans.merge(@reading.find(phrase, initials))
}

// Whether the text has the phrase's letters at these byte offsets, in either case, as whole words
// with only separators among them.
spec fn is_written_at(text: [u8], phrase: Phrase, offsets: [Size]) -> Bool {
  if offsets.size != phrase.letters.size { return false }
  end = offsets[offsets.size - 1] + 1
  (every i, at in offsets {
    at < text.size
      and is_plain(text[at])
      and Int(phrase.letters[i].char) == text[at].lower_ascii()
      and (i == 0
        or (offsets[i - 1] < at
          and every gap in offsets[i - 1] + 1..at { is_separator(text[gap]) }))
  })
    and is_separator(text.get(offsets[0] - 1) else ' ')
    and is_separator(text.get(end) else ' ')
}

// No line break, page break, spacing or punctuation can disguise a phrase. This is about the text's
// own bytes, so it holds even if there's a slip in how letters and matches are defined above.
pub proof fn layout_never_disguises_a_phrase(
  text: Str,
  phrase: Phrase,
  offsets: List<Size>,
  at: Int,
) {
  require is_written_at(text, phrase, offsets) and offsets[0] <= at <= offsets[offsets.size - 1]
  require letters_of(text) returns _
  claim is_in_phrase(text, phrase, at)

  a_written_phrase_occurs(Reading { letters: letters_of(text) }, text, phrase, offsets, at)
}
