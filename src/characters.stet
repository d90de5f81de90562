// The kinds of character that the search tells apart.
import unicode

// A symbol is the likes of ™. Any other sign but a subscript counts as a raised mark, even ①.
pub type Sign = no_sign | symbol | subscript | raised_mark

pub fn is_letter_or_digit(char: Char) -> Bool {
  // Modifier letters serve as apostrophes, as in OʼBrien.
  if unicode.category(char) is :modifier_letter or unicode.is_default_ignorable(char) {
    return false
  }

  unicode.is_letter(char) or unicode.is_digit(char)
}

pub fn sign_of(char: Char) -> Sign {
  match unicode.category(char) {
    :other_symbol => :symbol
    :modifier_letter | :other_number => {
      if char is '₀'..='ₜ' | 'ᵢ'..='ᵪ' | 'ⱼ' { :subscript } else { :raised_mark }
    }
    else => if char is 'ª' | 'º' { :raised_mark } else { :no_sign }
  }
}

pub fn is_sign_char(char: Char) -> Bool { sign_of(char) is not :no_sign }

pub fn without_signs(text: Str) -> Text {
  var kept = ""
  for char in text.chars {
    if not is_sign_char(char) { kept.push_char(char) }
  }

  kept
}

pub fn is_accent(char: Char) -> Bool {
  unicode.category(char) is :nonspacing_mark | :spacing_mark | :enclosing_mark
}

pub fn is_line_break(char: Char) -> Bool {
  char is '\n' | '\r' | '\u{b}' | '\u{c}' | '\u{85}' | '\u{2028}' | '\u{2029}'
}
