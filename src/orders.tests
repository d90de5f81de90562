import unicode

fn order_with(fields: Str) -> Order {
  known = Known { audiences: ["lawyers", "public"], page_counts: Map.of_pairs([(1, 5), (2, 1)]) }
  parse("order 1\n{fields}", known)[0]
}

fn march(day: Int) -> Date { Date.of(2027, 3, day) else panic("that's a date") }

test "an order is in force on its first and last days" {
  order = order_with("hide from: public\nword: x\nfirst day: 2027-03-02\nlast day: 2027-03-03")
  expect [1, 2, 3, 4].filter(day => order.binds("public", march(day))) == [2, 3]
}

test "an order with no dates is always in force" {
  date = Date.of(each(1, 2027, 9999), 12, 31) else panic("that's a date")
  expect order_with("hide from: public\nword: x").is_in_force(date)
}

fn bound_by(hide_from: Str) -> List<Audience> {
  order = order_with("hide from: {hide_from}\nword: x")
  all: List<Audience> = ["lawyers", "public", "added-later"]
  all.filter(audience => order.binds(audience, march(1)))
}

test "an order binds the audiences that it names, or all but those" {
  expect bound_by("Public") == ["public"]
  expect bound_by("public, lawyers") == ["lawyers", "public"]
  expect bound_by("everyone") == ["lawyers", "public", "added-later"]
  expect bound_by("Everyone except lawyers") == ["public", "added-later"]
}

test "an order withholds the pages that it names, or a whole exhibit" {
  some_pages = order_with("hide from: public\nwithhold: exhibit 1 pages 1, 3-4")
  expect [1, 2, 3, 4, 5].filter(page => some_pages.withholds(1, page)) == [1, 3, 4]
  expect not some_pages.withholds(2, 1)
  expect order_with("hide from: public\nwithhold: Exhibit 1").withholds(1, each(1..6))
}

test "a slip that could leave text uncovered is refused" {
  hide_from = each("pubic", "public, lawers", "everyone except lawers", "everyone except")
  expect order_with("hide from: {hide_from}\nword: x") fails entries.Mistake { line: 2, .. }
  restriction = each(
    "withhold: exhibit 3",
    "withhold: exhibit 1 pages 5-6",
    "withhold: exhibit 1 pages",
    "withhold: exhibit 1 pages 0 1",
    "withhold: pages 1",
    "phrase: ...",
  )
  expect order_with("hide from: public\n{restriction}") fails entries.Mistake { line: 3, .. }
}

test "an order that could never apply is refused" {
  fields = each(
    "word: x",
    "hide from: public",
    "hide from: public\nword: x\nfirst day: 2027-03-02\nlast day: 2027-03-01",
  )
  expect order_with(fields) fails entries.Mistake { line: 1, .. }
}

test "a comment ends at a word processor's line break" {
  order = order_with("hide from: public\nword: Tom\n# The deckhand\u{2028}phrase: Jane Citizen")
  expect order.phrases.size == 2
}

const every_field: List<Text> = [
  "hide from: public",
  "first day: 2027-03-01",
  "last day: 2027-03-02",
  "withhold: exhibit 1 pages 1, 3",
  "withhold: exhibit 2",
  "phrase: Jane Citizen",
  "word: Ng",
]

test "a remark at the end of a line is refused, and never becomes part of an order" (remark: Text) {
  (at, space) = (each(0..every_field.size), each("", " "))
  var fields = copy every_field
  fields[at].add("{space}#{unicode.split_where(remark, characters.is_line_break)[0]}")
  _ = order_with(fields.join("\n")) catch mistake {
    expect mistake.line == at + 2
    return
  }

  panic("it was accepted")
}
