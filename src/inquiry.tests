const sample = Sources {
  recipients: "recipient 1\nname: Mei Chen\nformerly: M Chen\naudience: Lawyers\n",
  installments: "installment 1\nto: lawyers, media\nfirst day: 2027-03-02\nexhibits: 1-2\n",
  orders: "order 1\nhide from: media\nphrase: Jane\nwithhold: exhibit 1 pages 1-2\n",
  titles: "# From the tender list\nexhibit 3\ntitle: Log: May #2\n\nExhibit 1\n  Title:  Map \n",
}

fn parse_with_exhibits(sources: Sources) -> Inquiry {
  Inquiry.parse(sources, [Exhibit(1, "a\u{c}b"), Exhibit(2, "c"), Exhibit(3, "d")])
}

test "an installment releases its exhibits to its audiences from its first day" {
  inquiry = parse_with_exhibits(sample)
  first_day = Date { year: 2027, month: 3, day: 2 }
  expect inquiry.is_released_to("lawyers", 2, first_day)
  expect not inquiry.is_released_to("lawyers", 2, Date { year: 2027, month: 3, day: 1 })
  expect not inquiry.is_released_to("lawyers", 3, first_day)
  expect not inquiry.is_released_to("public", 2, first_day)
}

test "an installment can't name an exhibit that isn't there" {
  installments = "installment 1\nto: media\nexhibits: 1-9223372036854775807"
  expect parse_with_exhibits(Sources { ..sample, installments }) fails InvalidFile {
    name: "installments.txt",
    mistake: entries.Mistake { line: 3, message: "there's no exhibit 4" },
  }
}

test "a recipient has exactly one audience" {
  recipients = "recipient 1\nname: Mei\n" + each("", "audience: a, b", "audience: everyone")
  expect parse_with_exhibits(Sources { ..sample, recipients }) fails InvalidFile {
    name: "recipients.txt",
    ..,
  }
}

test "a recipient has from 0 to 365 days to return" {
  recipients = "{sample.recipients}days to return: {each("-1", "366", "1.5", "a week")}"
  expect parse_with_exhibits(Sources { ..sample, recipients }) fails InvalidFile {
    name: "recipients.txt",
    mistake: entries.Mistake { line: 5, message: "expected a number of days from 0 to 365" },
  }
}

test "a title is the rest of its line, and an exhibit needn't have one" {
  expect parse_with_exhibits(sample).titles == Map.of_pairs([(1, "Map"), (3, "Log: May #2")])
}

fn damage(text: Str, position: u8, inserted: Str) -> Text {
  at = Int(position) % text.size
  "{text[..at]}{inserted}{text[at + 1..]}"
}

test "a damaged file never crashes the program" (position: u8, inserted: Text) {
  sources = each(
    Sources { ..sample, recipients: damage(sample.recipients, position, inserted) },
    Sources { ..sample, installments: damage(sample.installments, position, inserted) },
    Sources { ..sample, orders: damage(sample.orders, position, inserted) },
    Sources { ..sample, titles: damage(sample.titles, position, inserted) },
  )
  _ = parse_with_exhibits(sources) catch invalid { expect invalid.mistake.line >= 1 }
}
