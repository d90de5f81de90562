// Finds restricted phrases in a text.
import ./headers { without_headers }
import ./letters { Letter, letters_of, without_line_numbers }
import ./spans { Span }

pub type Reach = anywhere | whole_words

pub type Phrase { letters: List<Letter>, reach: Reach } where letters.size > 0

// Returns none if the text has no letter or digit to look for.
pub fn Phrase.parse(text: Str, reach: Reach) -> Phrase? {
  wanted = letters_of(text)
  if wanted.is_empty() { none } else { Phrase { letters: wanted, reach } }
}

// A word also ends where digits begin, since a footnote's mark is often run on to a name.
fn is_word_edge(text: [Letter], at: Size) -> Bool {
  if at == 0 or at >= text.size { return true }
  text[at].gap is not :nothing or text[at].char.is_digit() != text[at - 1].char.is_digit()
}

fn Phrase.occurs_at(self, text: [Letter], at: Size) -> Bool {
  size = @letters.size
  if at + size > text.size { return false }
  if any i in 0..size { text[at + i].char != @letters[i].char } { return false }
  if is_word_edge(text, at) and is_word_edge(text, at + size) { return true }

  // Inside longer words the spaces have to agree, or "Ann" would be found in "can not".
  @reach is :anywhere and every i in 1..size {
    text[at + i].gap is not :space or @letters[i].gap is not :nothing
  }
}

fn Phrase.span_at(self, text: [Letter], at: Size) -> Span {
  Span { start: text[at].source.start, end: text[at + @letters.size - 1].source.end }
}

// A text's letters, with the positions of each one so that a search needn't try them all.
type Reading { letters: List<Letter>, positions: Map<Char, List<Size>> }
  claim every at, letter in @letters {
    @positions.get(letter.char) is some(found) and found.has(at)
  }

fn Reading.new(take letters: List<Letter>) -> Reading {
  var positions = Map<Char, List<Size>>()
  for at, letter in letters { positions.get_or_insert(letter.char, []).push(at) }

  Reading { letters, positions }
}

spec fn has_every_occurrence(found: [Span], phrase: Phrase, text: [Letter]) -> Bool {
  every at in 0..text.size {
    if phrase.occurs_at(text, at) {
      any span in found {
        span.start == text[at].source.start
          and span.end == text[at + phrase.letters.size - 1].source.end
      }
    }
  }
}

fn Reading.find(self, phrase: Phrase) -> List<Span> {
  claim has_every_occurrence(result, phrase, @letters)

  starts = @positions.get(phrase.letters[0].char) else return []
  starts.filter(at => phrase.occurs_at(@letters, at)).map(at => phrase.span_at(@letters, at))
}

// What looks like a line number or a running header may be part of a phrase, or may interrupt one.
// So the text is read both with and without them.
pub type Search { readings: List<Reading> }

pub fn Search.new(text: Str) -> Search {
  var texts: List<Text> = [text]
  texts.push_unique(without_line_numbers(text))
  texts.push_unique(without_line_numbers(without_headers(text)))
  Search { readings: texts.map(variant => Reading(letters_of(variant))) }
}

// The spans may overlap or repeat.
pub fn Search.find(self, phrase: Phrase) -> List<Span> {
  claim every reading in @readings { has_every_occurrence(result, phrase, reading.letters) }

  @readings.flat_map(reading => reading.find(phrase))
}
