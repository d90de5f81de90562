fn parse_notes(text: Str) -> List<Entry> { parse(text, "note", ["text", "date"]) }

test "comments, blank lines, case and line endings don't matter" {
  newline = each("\n", "\r\n", "\r", "\u{b}", "\u{c}", "\u{85}", "\u{2028}", "\u{2029}")
  text = "\u{feff}# A comment\n\nNote 7\n  Text: at 10:30 \n".replace("\n", newline)
  field = Field { line: 4, name: "text", value: "at 10:30" }
  expect parse_notes(text) == [Entry { line: 3, number: 7, fields: [field] }]
}

test "a # starts a comment only at the start of a line" {
  expect parse_notes("note 1\ntext: #4 High St")[0].required("text").value == "#4 High St"
}

test "a line that isn't understood is refused" {
  expect parse_notes("text: a") fails Mistake { line: 1, .. }
  line = each("txet: a", "text a", "text:", "note 0", "note 1", "note 99999999999999999999")
  expect parse_notes("note 1\n{line}") fails Mistake { line: 2, .. }
}

test "a single field can't be missing, repeated or malformed" {
  entry = parse_notes("note 1\ntext: a\ntext: b\ndate: 2027-02-30")[0]
  expect entry.required("text") fails Mistake { line: 3, message: "'text' is given twice" }
  expect entry.required("title") fails Mistake { line: 1, message: "'title' is missing" }
  expect entry.optional_date("date") fails Mistake { line: 4, .. }
}

test "ranges" {
  expect parse_ranges("2, 5 - 7")
    == [NumberRange { first: 2, last: 2 }, NumberRange { first: 5, last: 7 }]
  expect parse_ranges(each("", "0", "3-2", "1,", "1-", "1 2", "1-2-3")) is none
}
