import random
import unicode
import ./views { View }

// Shows each redaction as #.
fn redact(text: Str, wording: Str, reach: Reach = :anywhere) -> Text {
  phrase = Phrase.parse(wording, reach) else panic("the phrase has letters")
  View.shown(spans.merge(Search(text).find(phrase))).render(text).replace("█████", "#")
}

fn letters_left(text: Str, wording: Str) -> List<Char> {
  letters_of(redact(text, wording)).map(letter => letter.char)
}

expect Phrase.parse(" -- ", :anywhere) is none

test "a phrase is found across line breaks" {
  expect redact("Ms Jane\nCitizen said", "Jane Citizen") == "Ms #\n# said"
  expect redact("Ms Jane Citi-\r\n   zen said", "Jane Citizen") == "Ms #\r\n# said"
  expect redact("> Jane\n> Citizen's car", "Jane Citizen") == "> #\n#'s car"
}

test "a number that begins a line may be a line number or part of the phrase" {
  expect redact(" 9  Ms Jane\n10  Citizen said", "Jane Citizen") == " 9  Ms #\n# said"
  expect redact("at Unit\n12 High St", "Unit 12") == "at #\n# High St"
  expect redact("8 at Unit\n9 12 High St", "Unit 12") == "8 at #\n# High St"
}

test "case, accents, ligatures, punctuation and invisible characters don't hide a phrase" {
  expect redact("JANE.CITIZEN@example.org", "Jane Citizen") == "#@example.org"
  expect redact("Nguyễn, Zoe\u{308}!", "nguyen zoë") == "#!"
  expect redact("Андреи\u{306}!", "Андрей") == "#!"
  expect redact("Griﬃn", "Griffin") == "#"
  expect redact("Søren Łoś STRAUSS", "Soren Los Strauß") == "#"
  expect redact("O’Brien, OʼBrien, OBrien", "O'Brien") == "#, #, #"
  expect redact("Ja\u{ad}ne\u{a0}Ci\u{200b}tizen", "Jane Citizen") == "#"
}

test "a vowel sign or an invisible filler is hidden with its name" {
  expect redact("Ms गीता said", "गीता") == "Ms # said"
  expect redact("Jane\u{3164}Citizen", "Jane Citizen") == "#"
}

test "whole words are found however they're spaced" {
  expect redact("ring 0491 570 156.", "0491570156") == "ring #."
  expect redact("J A N E", "Jane") == "#"
}

test "a phrase is found inside longer words, unless it's for whole words" {
  expect redact("Ann can not plan, Joanne", "Ann") == "# can not plan, Jo#e"
  expect redact("can\tnot", "Ann") == "can\tnot"
  expect redact("Dr Ng's hearing, Ngaire", "Ng", :whole_words) == "Dr #'s hearing, Ngaire"
}

test "a footnote's mark doesn't hide a whole word" {
  expect redact("Ng4 and Ng¹", "Ng", :whole_words) == "#4 and #¹"
  expect redact("Ngᵃ and ᵇNg", "Ng", :whole_words) == "#ᵃ and ᵇ#"
  expect redact("Ngª and ºNg", "Ng", :whole_words) == "#ª and º#"
  expect redact("1988¹², ³1988, 19881", "1988", :whole_words) == "#¹², ³#, 19881"
}

test "a trade mark's sign doesn't hide a whole word" {
  expect redact("Acme™, Acme® and Acmetm", "Acme", :whole_words) == "#™, #® and Acmetm"
}

test "a sign or a raised mark after one of a phrase's words doesn't hide it" {
  expect redact("Acme® Holdings, Acme™ Holdings", "Acme Holdings") == "#, #"
  expect redact("Ms Jane¹²\nCitizen", "Jane Citizen") == "Ms #\n#"
}

test "a whole word is found in writing that has no spaces" {
  expect redact("我见到Ng先生", "Ng", :whole_words) == "我见到#先生"
  expect redact("我见到王小明了", "王小明", :whole_words) == "我见到#了"
  expect redact("我见到王小\nfoot\n\u{c}head\n明了", "王小明") == "我见到#\n#\n#\n#了"
}

test "occurrences that overlap are all found" { expect redact("Lee Lee Lee", "Lee Lee") == "#" }

test "running headers are crossed inside a word, inside a page, and on a page of their own" {
  expect redact("Ms Citi-\nPage 1\n\u{c}2 zen said\nPage 2", "Citizen") == "Ms #\n#\n# said\nPage 2"
  expect redact("Ms Jane\nDraft\nCitizen\u{c}Draft", "Jane Citizen") == "Ms #\n#\n#\u{c}Draft"

  footer = "a\nb\nc\n"
  expect redact("Jane\n{footer}\u{c}{footer}\u{c}{footer}\u{c}Citizen", "Jane Citizen")
    == "#\n".repeat(10) + "#"
}

test "a word that's split by a running header is found in a letter that's in the exhibit twice" {
  rest = "a\nb\nc\nd\nPage 2\n\u{c}"
  letter = "INQUIRY\nI spoke to Ms Citi-\nPage 1\n\u{c}INQUIRY\n5 zen that day.\n{rest}"
  redacted = "INQUIRY\nI spoke to Ms #\n#\n#\n# that day.\n{rest}"
  copies = each(1, 2)
  expect redact(letter.repeat(copies), "Citizen") == redacted.repeat(copies)
}

test "where every line recurs, a match runs from the first copy of a letter to the last" {
  letter = "INQUIRY\nI spoke to Ms Citi-\nPage 1\n\u{c}INQUIRY\n5 zen that day.\nPage 2\n\u{c}"
  expect redact(letter.repeat(2), "Citizen")
    == "INQUIRY\nI spoke to Ms {"#\n".repeat(9)}# that day.\nPage 2\n\u{c}"
}

test "running headers and line numbers are crossed, whatever ends the lines" {
  end = each("\n", "\r\n", "\r", "\u{b}", "\u{85}", "\u{2028}", "\u{2029}")
  text = each("Ms Citi-\nPage 1\n\u{c}zen said\nPage 2", "Ms Citi-\n7 zen said")
  redacted = redact(text.replace("\n", end), "Citizen")
  expect redacted.starts_with("Ms #") and redacted.contains("# said")
}

test "lines of white space don't push a running footer away from its page's edge" {
  padding = each(" \n", "\r\n").repeat(4)
  text = "a\nb\nMs Citi-\nPage 1\n{padding}\u{c}zen said\nc\nd\nPage 2\n{padding}"
  expect redact(text, "Citizen").contains("Ms #\n#\n")
}

test "a header recurs even if a byte-order mark or a ruled line comes before it" {
  text = each(
    "\u{feff}INQUIRY\nMs Citi-\n\u{c}INQUIRY\nzen said\n",
    "INQUIRY\nMs Citi-\n\u{c}=====\n2\n=====\nINQUIRY\nzen said\na\nb\nc\n",
  )
  expect redact(text, "Citizen").contains("# said")
}

test "a line's number may follow characters that can't be seen" {
  unseen = each("\u{a0}", "\u{200b}", "\u{200e}", "\u{feff}")
  expect redact("Jane\n{unseen}5 Citizen", "Jane Citizen") == "#\n#"
}

test "a line's number may follow punctuation" {
  expect redact("·4· ·Ms Jane\n·5· ·Citizen said", "Jane Citizen") == "·4· ·Ms #\n# said"
  expect redact("Ms Citi-\n\u{c}- 2 -\nzen said", "Citizen") == "Ms #\n#\n# said"
}

test "blank pages, punctuation and bare line numbers are crossed, however many there are" {
  between = each("\u{c}", "* * *", " 7")
  expect redact("Jane\n{"{between}\n".repeat(9)}Citizen", "Jane Citizen") == "#\n".repeat(10) + "#"
}

test "a whole word may follow straight on from its line's number" {
  expect redact("5Ng", "Ng", :whole_words) == "5#"
  expect redact("5\u{20e3}12", "12", :whole_words) == "5\u{20e3}#"
  expect redact("5１２", "12", :whole_words) == "5#"
}

test "three lines on each side of a page break are crossed, and a fourth isn't" {
  (foot, top, reach) = (each(0..=4), each(0..=4), each(Reach.all))
  text = "Jane\n{"note\n\n".repeat(foot)}\u{c}{"title\n\n".repeat(top)}Citizen"
  expect (redact(text, "Jane Citizen", reach) == text) == (foot == 4 or top == 4)
}

test "other lines are crossed only whole, at a page break, and between a phrase's words" {
  text = each(
    "Jane said\n\u{c}Citizen",
    "Jane\n\u{c}The Citizen",
    "Jane\nsaid\nCitizen\n\u{c}Next",
    "Last\n\u{c}Jane\nsaid\nCitizen",
    "Jane Citi\nnote\n\u{c}zen",
    "Jane\n5 6 Citizen",
  )
  expect redact(text, "Jane Citizen") == text
}

test "a phrase's words also part at punctuation, and where letters meet digits" {
  expect redact("Smith-\nnote\n\u{c}Jones", "Smith-Jones") == "#\n#\n#"
  expect redact("ABC\nnote\n\u{c}123", "ABC123") == "#\n#\n#"
}

table Break | text: Str {
  unbroken  | ""
  line      | "\n"
  windows   | " \r\n  "
  hyphen    | "-\n"
  page      | "\n\u{c}"
  numbered  | "\n 14  "
}

test "no letter of a name survives, wherever it's broken and whatever surrounds it" (
  before: Text,
  breaks: [Break; 4],
  after: Text,
) {
  var text = "{before}x"
  for at, piece in ["Q", "ui", "n ", "Vo"] { text.add("{piece}{breaks[at].text}") }

  text.add("ss")
  phrase = Phrase.parse("Quin Voss", :anywhere) else panic("the phrase has letters")
  found = Search(text + after).find(phrase)
  expect found.any(span => span.start <= before.size + 1 and span.end >= text.size)
}

// Phrases, headers and footers are all made of these, so that each is often mistaken for another.
table Piece | text: Str {
  name      | "Jane"
  surname   | "Citizen"
  number    | "12"
  mixed     | "4B"
}

table Margin                | text: Str {
  bare                      | ""
  indented                  | "\t  "
  numbered                  | " 5   "
  lookalike                 | "12 "
  after_blank_line          | " \r\n"
  after_numbered_blank_line | "9\n10 "
}

type Edge = List<(Margin, Piece)> where it.size <= 3
type Split = space | line(Margin) | page(foot: Edge, top: Edge, Margin)

fn lines_of(edge: Edge) -> Text {
  edge.map(((margin, piece)) => "{margin.text}{piece.text}\n").join("")
}

fn Split.text(self) -> Text {
  match self {
    :space => " "
    :line(margin) => "\n{margin.text}"
    :page(foot, top, margin) => "\n{lines_of(foot)}\u{c}{lines_of(top)}{margin.text}"
  }
}

test "nothing of a phrase survives, whatever numbers, footers and headers are between its words" (
  before: Text,
  first: Piece,
  rest: [(Split, Piece); 3],
  after: Text,
  reach: Reach,
) {
  var wording: Text = first.text, text = "{before} {first.text}"
  for (split, piece) in rest {
    wording.add(" {piece.text}")
    text.add("{split.text()}{piece.text}")
    phrase = Phrase.parse(wording, reach) else panic("the phrase has letters")
    found = spans.merge(Search("{text} {after}").find(phrase))
    expect found.any(span => span.start <= before.size + 1 and span.end >= text.size)
  }
}

// Parts of a name, and what may come between them. In a few pages of these, many lines recur.
const sample_lines: List<Text> = [
  "Ms Ci-",
  "ti-",
  "Citi-",
  "zen",
  "5 zen said",
  "Page 1",
  "INQUIRY",
  "7",
  "* * *",
  "\u{c}",
  "\u{c}",
]

fn draw_pages(edit rng: random.Rng) -> Text {
  List.filled_by(20, _ => "{sample_lines[rng.below(sample_lines.size)]}\n").join("")
}

test "more pages never uncover what's hidden without them" (seed: u64, reach: Reach) {
  var rng = random.new(seed)
  phrase = Phrase.parse("Citizen", reach) else panic("the phrase has letters")
  text = draw_pages(edit rng)
  hidden = View.shown(Search(text).find(phrase))
  for more in [text, draw_pages(edit rng)] {
    expect not View.shown(Search("{text}\u{c}{more}").find(phrase)).reveals_more_than(hidden)
  }
}

test "punctuation at either end of a line makes no difference to what's found" (seed: u64) {
  var rng = random.new(seed)
  marks: List<Text> = ["", "[", "]", "> ", "- ", "·", "|", "(", "\u{a0}"]
  for _ in 0..10 {
    lines =
      List.filled_by(4, _ => ["Jane", "Citizen", "5 Citizen", "7", "\u{c}", "said"][rng.below(6)])
    plain = lines.map(line => "{line}\n").join("")
    marked = lines
      .map(line => "{marks[rng.below(marks.size)]}{line}{marks[rng.below(marks.size)]}\n")
      .join("")
    expect letters_left(marked, "Jane Citizen") == letters_left(plain, "Jane Citizen")
  }
}

table Blank | text: Str {
  spaces    | " \u{a0}"
  ruled     | "-----"
  number    | "12"
  page      | "- 2 -"
}

table Unseen    | text: Str {
  nothing       | ""
  space         | " "
  no_break      | "\u{a0}"
  order_mark    | "\u{feff}"
  left_to_right | "\u{200e}"
}

// Three lines that recur, among any number that count as blank.
fn running_lines(layout: [(List<Blank>, Unseen); 3], name: Str) -> Text {
  var text = ""
  for at, (blanks, unseen) in layout {
    text.add("{unseen.text}{name}{"s".repeat(at)}\n")
    for blank in blanks { text.add("{blank.text}\n") }
  }

  text
}

test "headers and footers are crossed, whatever is blank or unseen among them" (
  edges: [[(List<Blank>, Unseen); 3]; 4],
) {
  first = "{running_lines(edges[0], "Head")}Ms Citi-\n{running_lines(edges[1], "Foot")}"
  second = "{running_lines(edges[2], "Head")}zen said\n{running_lines(edges[3], "Foot")}"
  expect redact("{first}\u{c}{second}", "Citizen").contains("# said")
}

table Mark  | text: Str {
  unmarked  | ""
  trade     | "™"
  service   | " ℠"
  footnote  | "¹"
  footnotes | "¹², ³"
  lettered  | "ᵃ"
  circled   | "①"
  ordinal   | "º"
}

test "nothing of a phrase survives, whatever marks its words have and however it's split" (
  first: Piece,
  rest: [(Mark, Split, Piece); 3],
  reach: Reach,
) {
  var wording: Text = first.text, text: Text = first.text
  for (mark, split, piece) in rest {
    wording.add(" {piece.text}")
    text.add("{mark.text}{split.text()}{piece.text}")
    phrase = Phrase.parse(wording, reach) else panic("the phrase has letters")
    expect Search(text).find(phrase) == [Span { start: 0, end: text.size }]
  }
}

// Puts a mark at random beside any space or line break, and on lines of its own.
fn with_marks(text: Str, edit rng: random.Rng) -> Text {
  var marked = ""
  for char in text.chars {
    if char.is_space() {
      (before, after) = (Mark.all[rng.below(Mark.all.size)], Mark.all[rng.below(Mark.all.size)])
      marked.add("{before.text}{char}{after.text}")
      if char == '\n' and rng.below(2) == 0 { marked.add("\n") }
    } else {
      marked.push_char(char)
    }
  }

  marked
}

test "nothing of a phrase survives, whichever lines have marks between its words" (
  first: Piece,
  rest: [(Split, Piece); 3],
  seed: u64,
  reach: Reach,
) {
  var rng = random.new(seed), wording: Text = first.text, text: Text = first.text
  for (split, piece) in rest {
    wording.add(" {piece.text}")
    text.add("{with_marks(split.text(), edit rng)}{piece.text}")
    phrase = Phrase.parse(wording, reach) else panic("the phrase has letters")
    expect Search(text).find(phrase) == [Span { start: 0, end: text.size }]
  }
}

test "a line with only a mark counts as blank, in finding headers too" {
  marks = "{each(Mark.all).text}\n".repeat(4)
  text = "a\nb\nc\nMs Citi-\nPage 1\n{marks}\u{c}zen said\nd\ne\nf\nPage 2\n"
  expect redact(text, "Citizen").contains("# said")
}

test "a mark lets a phrase pass no other words" {
  mark = each(Mark.all).text
  text = each("Jane\n{mark} said\nCitizen", "Jane\n5 {mark} 6 Citizen", "Jane {mark} 5 Citizen")
  expect redact(text, "Jane Citizen") == text
}

// Words that an exhibit writes partly in signs, and an order doesn't.
table Styled | plain: Str | text: Str {
  unstyled   | "Acme"     | "Acme"
  subscript  | "CO2"      | "CO₂"
  raised     | "m2"       | "m²"
  ordinal    | "1st"      | "1ˢᵗ"
  isotope    | "14C"      | "¹⁴C"
  numero     | "No"       | "№"
}

test "nothing of a phrase survives, whatever marks are beside its words' own signs" (
  first: Styled,
  rest: [(Mark, Split, Mark, Styled); 3],
  reach: Reach,
) {
  var wording: Text = first.plain, text: Text = first.text
  for (after, split, before, word) in rest {
    wording.add(" {word.plain}")
    text.add("{after.text}{split.text()}{before.text} {word.text}")
    phrase = Phrase.parse(wording, reach) else panic("the phrase has letters")
    expect Search(text).find(phrase) == [Span { start: 0, end: text.size }]
  }
}

test "a whole word ends where one kind of sign meets another" {
  mark = each(Mark.all).text
  expect redact("CO₂{mark}", "CO2", :whole_words) == "#{mark}"
  expect redact("m²™", "m2", :whole_words) == "#™"
  expect redact("CO₂₃", "CO2", :whole_words) == "CO₂₃"
}

test "a phrase doesn't take part of a sign, or go on from the middle of a raised number" {
  (text, wording) = each(("Unit ½ High", "Unit 1 High"), ("Unit ½", "Unit 2"), ("Unit¹²", "Unit 2"))
  expect redact(text, wording) == text
}

table Writing | name_in_it: Str | sentence: Str | has_spaces: Bool {
  latin       | "Ng"            | "said"        | true
  greek       | "Ελένη"         | "είπε"        | true
  korean      | "철수"          | "말했다"      | true
  chinese     | "王小明"        | "我见到"      | false
  hiragana    | "さくら"        | "です"        | false
  katakana    | "マリア"        | "ホテル"      | false
  thai        | "สมชาย"         | "ไปตลาด"      | false
  lao         | "ສົມພອນ"         | "ໄປຕະຫລາດ"    | false
  khmer       | "សុខ"            | "និយាយ"        | false
  burmese     | "အောင်"          | "ပြောသည်"      | false
}

test "a whole word needs spaces only from letters of its own script, and only if that has them" {
  (name, around) = (each(Writing.all), each(Writing.all))
  text = "{around.sentence}{name.name_in_it}{around.sentence}"
  is_one_word = name == around and name.has_spaces
  expect redact(text, name.name_in_it, :whole_words)
    == if is_one_word { text } else { "{around.sentence}#{around.sentence}" }
}

test "signs that could each be part of a phrase don't multiply its matches" {
  text = "1¹ ".repeat(100)
  expect redact(text, "1111 ".repeat(15)) == "# "
}

test "a running header recurs whatever script its page number is in" {
  expect redact("Ms Citi-\nPage ١\n\u{c}zen said\nPage ٢", "Citizen") == "Ms #\n#\n# said\nPage ٢"
}

fn find_zeros() -> List<Char> {
  var found = List<Char>()
  for code in 0..0x20000 {
    if Char.of(u32(code)) is some(char) and unicode.digit_value(char) == 0 { found.push(char) }
  }

  found
}

// Each script's digits follow its zero.
const zeros = find_zeros()

fn with_digits(text: Str, zero: fn() -> Char) -> Text {
  var written = ""
  for char in text.chars {
    value = unicode.digit_value(char)
    written.push_char(
      if value is some(digit) { Char.of(u32(Int(zero()) + digit)) else char } else { char }
    )
  }

  written
}

test "the script of a page's digits makes no difference to what's found" (seed: u64, reach: Reach) {
  var rng = random.new(seed)
  for zero in zeros {
    text = draw_pages(edit rng).replace("5", "[15]").replace("1\n", "{rng.below(200)}\n")
    expected = redact(text, "Citizen", reach)
    alike = with_digits(text, () => zero)
    mixed = with_digits(text, () => ['0', zero][rng.below(2)])
    for other in [alike, mixed] {
      expect with_digits(redact(other, "Citizen", reach), () => '0') == expected
    }
  }
}

test "a word ends where letters meet digits, in any script" {
  name = each("Ng", "محمد", "राम", "ꯇꯣꯝꯕ")
  for zero in zeros {
    expect redact("a {zero}{name}{zero}", name, :whole_words) == "a {zero}#{zero}"
  }
}

test "digits in another script may follow a line's number, as part of a phrase" {
  expect redact("Unit\n5１２ High", "Unit 12 High", each(Reach.all)) == "#\n#"
}
