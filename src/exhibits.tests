fn pages_of(text: Str) -> List<Text> { Exhibit(1, text).pages.map(page => page.text) }

test "blank pages keep their numbers, and a last form feed starts no page" {
  expect pages_of("a\u{c}\u{c}c") == ["a", "", "c"]
  expect pages_of("a\u{c}b\u{c}\n") == ["a", "b"]
  expect pages_of("a\u{c}\u{c}") == ["a", ""]
  expect pages_of("") == [""]
}

test "an exhibit's number comes from its file name" {
  expect number_in_name(each("12.txt", "012.txt", "12-statement-of-jane.txt")) == 12
  expect number_in_name(each("0.txt", "12.pdf", "12a.txt", "-12.txt", ".txt")) is none
}

test "a span that crosses a page break is shared between the pages" {
  found = spans.mask([Span { start: 2, end: 5 }], 11)
  expect Exhibit(1, "abc\u{c}def\u{c}ghi").pages.map(page => page.clip(found))
    == [[Span { start: 2, end: 3 }], [Span { start: 0, end: 1 }], []]
}
