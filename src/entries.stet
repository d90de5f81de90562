// The format of the files that staff write: numbered entries, each followed by its fields.
//
//     order 1
//       hide from: public
import time
import unicode
import ./characters { is_line_break }
import ./exhibits { Number, are_distinct, parse_number }

pub data Mistake { line: Int, message: Text }

pub data Field { line: Int, name: Text, value: Text }
pub data Entry { line: Int, number: Number, fields: List<Field> = [] }

pub data NumberRange { first: Number, last: Number } where first <= last

pub fn NumberRange.has(self, number: Int) -> Bool { @first <= number <= @last }

// Nothing but a comment is skipped, since a misspelled field could be a lost restriction.
pub fn parse(text: Str, kind: Str, field_names: [Str]) -> List<Entry> {
  claim if succeeds { are_distinct(result.map(entry => entry.number)) }

  var entries = List<Entry>(), numbers = Set<Int>()
  unix_text = text.trim_prefix("\u{feff}").replace("\r\n", "\n")
  for index, written in unicode.split_where(unix_text, is_line_break) {
    invariant every entry in entries { numbers.has(entry.number) }

    line = index + 1
    content = unicode.trim(written)
    if content.is_empty() or content.starts_with("#") { continue }

    if content.cut(':') is (name, some(value)) and not entries.is_empty() {
      field = Field { line, name: name.trim().lower_ascii(), value: unicode.trim(value) }
      if not field_names.has(field.name) {
        fail field.mistake("expected one of these fields: {field_names.join(", ")}")
      }

      if field.value.is_empty() { fail field.mistake("'{field.name}' has no value") }
      entries[entries.size - 1].fields.push(field)
    } else {
      number = parse_heading(content, kind)
        else fail Mistake { line, message: "expected '{kind} NUMBER', or a field below one" }
      if numbers.has(number) {
        fail Mistake { line, message: "{kind} {number} is listed twice" }
      }

      numbers.add(number)
      entries.push(Entry { line, number })
    }
  }

  entries
}

fn parse_heading(content: Str, kind: Str) -> Number? {
  lower = content.lower_ascii()
  parse_number((try lower.strip_prefix(kind)).trim())
}

pub fn Entry.mistake(self, message: Str) -> Mistake { Mistake { line: @line, message } }

pub fn Entry.all(self, name: Str) -> List<Field> { @fields.filter(field => field.name == name) }

pub fn Entry.optional(self, name: Str) -> Field? {
  fields = @all(name)
  if fields.size > 1 { fail fields[1].mistake("'{name}' is given twice") }
  fields.first()
}

pub fn Entry.required(self, name: Str) -> Field {
  @optional(name) else fail @mistake("'{name}' is missing")
}

pub fn Entry.optional_date(self, name: Str) -> time.Date? { (try @optional(name)).date() }

pub fn Field.date(self) -> time.Date {
  time.Date.parse(@value) else fail @mistake("expected a date such as 2027-03-31")
}

pub fn Field.mistake(self, message: Str) -> Mistake { Mistake { line: @line, message } }

// Reads a list such as "2, 5-7".
pub fn parse_ranges(text: Str) -> List<NumberRange>? {
  var ranges = List<NumberRange>()
  for part in text.split(',') {
    (from, to) = part.cut('-')
    first = try parse_number(from.trim())
    last = try parse_number((to else from).trim())
    if first > last { return none }
    ranges.push(NumberRange { first, last })
  }

  ranges
}
