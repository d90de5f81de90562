// Finds restricted phrases in a text.
import ./letters { Letter, letters_of, without_line_numbers }
import ./spans { Span }

pub type Reach = anywhere | whole_words

pub type Phrase { letters: List<Letter>, reach: Reach } where letters.size > 0

// Returns none if the text has no letter or digit to look for.
pub fn Phrase.parse(text: Str, reach: Reach) -> Phrase? {
  wanted = letters_of(text)
  if wanted.is_empty() { none } else { Phrase { letters: wanted, reach } }
}

fn is_word_edge(text: [Letter], at: Size) -> Bool {
  at == 0 or at >= text.size or text[at].gap is not :nothing
}

fn Phrase.occurs_at(self, text: [Letter], at: Size) -> Bool {
  size = @letters.size
  if at + size > text.size { return false }
  if any i in 0..size { text[at + i].char != @letters[i].char } { return false }
  if is_word_edge(text, at) and is_word_edge(text, at + size) { return true }

  // Inside longer words the spaces have to agree, or "Ann" would be found in "can not".
  @reach is :anywhere and every i in 1..size {
    text[at + i].gap is not :space or @letters[i].gap is not :nothing
  }
}

fn Phrase.span_at(self, text: [Letter], at: Size) -> Span {
  Span { start: text[at].source.start, end: text[at + @letters.size - 1].source.end }
}

// A text's letters, with the positions of each one so that a search needn't try them all.
type Reading { letters: List<Letter>, positions: Map<Char, List<Size>> }
  claim every at, letter in @letters {
    @positions.get(letter.char) is some(found) and found.has(at)
  }

fn Reading.new(take letters: List<Letter>) -> Reading {
  var positions = Map<Char, List<Size>>()
  for at, letter in letters { positions.get_or_insert(letter.char, []).push(at) }

  Reading { letters, positions }
}

spec fn has_every_occurrence(found: [Span], phrase: Phrase, text: [Letter]) -> Bool {
  every at in 0..text.size {
    if phrase.occurs_at(text, at) {
      any span in found {
        span.start == text[at].source.start
          and span.end == text[at + phrase.letters.size - 1].source.end
      }
    }
  }
}

fn Reading.find(self, phrase: Phrase) -> List<Span> {
  claim has_every_occurrence(result, phrase, @letters)

  starts = @positions.get(phrase.letters[0].char) else return []
  starts.filter(at => phrase.occurs_at(@letters, at)).map(at => phrase.span_at(@letters, at))
}

// A number that begins a line may be a line number or part of a phrase, so both readings are kept.
pub type Search { as_written: Reading, unnumbered: Reading }

pub fn Search.new(text: Str) -> Search {
  Search {
    as_written: Reading(letters_of(text)),
    unnumbered: Reading(letters_of(without_line_numbers(text))),
  }
}

// The spans may overlap or repeat.
pub fn Search.find(self, phrase: Phrase) -> List<Span> {
  claim has_every_occurrence(result, phrase, @as_written.letters)
  claim has_every_occurrence(result, phrase, @unnumbered.letters)

  @as_written.find(phrase) + @unnumbered.find(phrase)
}
