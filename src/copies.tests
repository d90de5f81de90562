fn is_withheld_with(named: Str, other: Str) -> Bool {
  known = orders.Known { audiences: [], page_counts: Map.of_pairs([(1, 1)]) }
  parsed = orders.parse("order 1\nhide from: everyone\nwithhold: exhibit 1", known)
  with_copies(parsed, [Exhibit(1, named), Exhibit(2, other)])[0].withholds(2, 1)
}

test "case, accents, punctuation and spacing don't disguise a copy" {
  other = each("ZOE GRIFFIN, 12", "> Zoe\u{308}\r\n> Griﬃn\n12", "\u{feff}zoë grif-\nfin (1 2)")
  expect is_withheld_with("Zoë Griffin 12", other)
}

test "a page that differs in a letter, a digit or their order isn't a copy" {
  other = each("Zoe Griffin 13", "Zoe Griffin", "Zoe Griffin 12\nPage 2", "Griffin Zoe 12")
  expect not is_withheld_with("Zoe Griffin 12", other)
}

test "a page with no letter or digit has no copies" {
  page = each("", " \n", "* * *")
  expect not is_withheld_with(page, page)
}
