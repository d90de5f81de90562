// Reduces text to its letters and digits, so that case, accents, punctuation and layout can't
// disguise a phrase.
import text_search
import unicode
import ./characters { Sign, is_accent, is_letter_or_digit, is_line_break, sign_of }
import ./headers
import ./spans { Span }

// What stands before a letter. Any of these but a space may be inside a word.
pub type Gap = nothing | punctuation | space | line_break | page_break

// What may come before a line's wording, punctuation aside: its number, and signs on either side of
// that. In "5１２", the number may be just the 5. interruptions.stet says why signs are here too.
pub type Margin = outside | ascii_digit | other_digit | sign

// `is_in_header` marks the lines that may be running headers or footers.
// `sign` marks what is spelled out from the likes of ™ or a raised ¹.
pub data Letter {
  char: Char,
  gap: Gap,
  margin: Margin = :outside,
  is_in_header: Bool = false,
  sign: Sign,
  source: Span,
}

pub fn Letter.begins_line(self) -> Bool { @gap is :line_break | :page_break }

pub fn Letter.is_sign(self) -> Bool { @sign is not :no_sign }

pub fn Letter.is_in_margin(self) -> Bool { @margin is not :outside }

// In these scripts, a word may end at any letter.
fn has_no_spaces(script: unicode.Script) -> Bool {
  script is :han | :hiragana | :katakana | :thai | :lao | :khmer | :myanmar
}

// A word also ends where digits or a sign begin, since a footnote's mark is often run on to a name.
pub fn is_word_edge(text: [Letter], at: Size) -> Bool {
  if at == 0 or at >= text.size { return true }
  text[at].gap is not :nothing
    or unicode.is_digit(text[at].char) != unicode.is_digit(text[at - 1].char)
    or text[at].margin != text[at - 1].margin
    or text[at].sign != text[at - 1].sign
    or unicode.script(text[at].char) != unicode.script(text[at - 1].char)
    or has_no_spaces(unicode.script(text[at].char))
}

fn gap_of(between: Str) -> Gap {
  claim (result is :nothing) == between.is_empty()

  var gap = if between.is_empty() { Gap.nothing } else { Gap.punctuation }
  for char in between.chars {
    if is_line_break(char) {
      return if between.has('\u{c}') { :page_break } else { :line_break }
    }

    if char.is_space() { gap = :space }
  }

  gap
}

pub spec fn is_plain(byte: u8) -> Bool { byte is 'a'..='z' | 'A'..='Z' | '0'..='9' }

// A space, a line or page break, or punctuation, in ASCII.
pub spec fn is_separator(byte: u8) -> Bool { byte < 128 and not is_plain(byte) }

spec fn stands_at(text: [u8], char: Char, source: Span) -> Bool {
  source.end <= text.size
    and not is_separator(text[source.start])
    and (text[source.start] >= 128 or Int(char) == text[source.start].lower_ascii())
    and every at in source.start + 1..source.end { text[at] >= 128 }
}

// Whether the letters come from the text, in order. This says little of those outside ASCII.
pub spec fn come_from(letters: [Letter], text: [u8]) -> Bool {
  every index, letter in letters {
    start = letter.source.start
    stands_at(text, letter.char, letter.source)
      and (index == 0 or (letter.gap is :nothing) == (letters[index - 1].source.end >= start))
      and every earlier in 0..index {
        letters[earlier].source.start < start
          or (letters[earlier].source.start == start and text[start] >= 128)
      }
  }
}

pub spec fn include_plain(letters: [Letter], text: [u8], end: Int) -> Bool {
  every at, byte in text {
    if at < end and is_plain(byte) {
      any letter in letters { letter.source.start == at }
    }
  }
}

fn add_letter(
  edit letters: List<Letter>,
  text: Str,
  char: Char,
  source: Span,
  sign: Sign = :no_sign,
) {
  proved require come_from(letters, text) and stands_at(text, char, source)
  proved require every letter in letters {
    letter.source.start < source.start
      or (letter.source.start == source.start and text[source.start] >= 128)
  }

  claim come_from(letters, text)
  claim letters.last() is some(last) and last.source == source and letters == old letters + [last]

  // The letters of a ligature share one source.
  gap_start = min(letters.last()?.source.end else 0, source.start)
  letters.push(Letter { char, gap: gap_of(text[gap_start..source.start]), sign, source })
}

pub fn letters_of(text: Str) -> List<Letter> {
  claim come_from(result, text) and include_plain(result, text, text.size)

  var letters = List<Letter>(), start = 0
  for char in text.chars {
    invariant 0 <= start <= text.size and _rest.bytes == text.bytes[start..]
    invariant come_from(letters, text)
    invariant include_plain(letters, text, start)

    source = Span { start, end: start + char.utf8_size() }
    prove source.end <= text.size and char.utf8_size() == utf8_width(text[start])
    prove if char.utf8_size() == 1 {
      Int(char) == text[start]
    } else {
      every at in start..source.end { text[at] >= 128 }
    }

    if char.utf8_size() == 1 {
      lower = char.lower_ascii()
      if lower is 'a'..='z' | '0'..='9' { add_letter(edit letters, text, lower, source) }
    } else if is_accent(char) {
      if letters.last()?.source.end == start { letters[letters.size - 1].source.end = source.end }
    } else {
      // The fold would keep the breve of й, which is dropped when it's a character of its own.
      decomposed = unicode.nfkd("{char}").replace("\u{306}", "")
      for plain in text_search.fold(unicode.fold_full(decomposed)).chars {
        if is_letter_or_digit(plain) {
          add_letter(edit letters, text, plain, source, sign: sign_of(char))
        }
      }
    }

    start = source.end
  }

  mark_layout(edit letters, text)
  letters
}

fn mark_layout(edit letters: List<Letter>, text: Str) {
  claim letters.size == old letters.size
  claim every index, letter in old letters {
    marked = letters[index]
    marked == Letter { ..letter, margin: marked.margin, is_in_header: marked.is_in_header }
  }

  is_in_header = spans.mask(headers.find(text), text.size)
  var is_in_margin = true, number_end: Size? = none
  for edit letter in letters {
    if letter.begins_line() {
      is_in_margin = true
      number_end = none
    }

    at = letter.source.start
    if is_in_margin {
      (char, size) = text.decode_char(at) else panic("a letter comes from a character")
      if letter.is_sign() {
        letter.margin = :sign
      } else if unicode.is_digit(char) and (number_end is none or number_end == at) {
        letter.margin = if size == 1 { :ascii_digit } else { :other_digit }
        number_end = at + size
      } else {
        is_in_margin = false
      }
    }

    letter.is_in_header = is_in_header[at]
  }
}

expect letters_of(" 9 12 High St\n[10]. at 4")
    .filter(letter => letter.is_in_margin())
    .map(letter => letter.char)
  == ['9', '1', '0']

expect letters_of("A-b ç\n9").map(letter => (letter.char, letter.gap))
  == [('a', :nothing), ('b', :punctuation), ('c', :space), ('9', :line_break)]
