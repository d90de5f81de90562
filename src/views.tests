import ./spans

fn hiding(ranges: [(Int, Int)]) -> View {
  :shown(spans.merge(ranges.map(((start, end)) => Span { start, end })))
}

test "a redaction has one width, and keeps line breaks" {
  expect hiding([]).render("Jo met Alexandra") == "Jo met Alexandra"
  expect hiding([(0, 2), (7, 16)]).render("Jo met Alexandra") == "█████ met █████"
  expect hiding([(0, 2), (4, 6)]).render("Jo  Ng left") == "█████ left"
  expect hiding([(3, 16)]).render("Ms Jane\r\nCitizen.") == "Ms █████\r\n█████."
}

test "a withheld page reveals nothing, and any other reveals more than it" {
  expect not View.withheld.reveals_more_than(hiding([(0, 2)]))
  expect hiding([(0, 2)]).reveals_more_than(:withheld)
}

test "a position far past a page's end, in a damaged register, takes no memory" {
  damaged = hiding([(0, 1 << 50)])
  expect hiding([(0, 2)]).reveals_more_than(damaged)
  expect not damaged.reveals_more_than(hiding([(0, 2)]))
}

fn hiding_bits(bits: Int) -> View {
  hiding([0, 1, 2, 3, 4].filter(at => ((bits >> at) & 1) == 1).map(at => (at, at + 1)))
}

test "a view reveals more exactly when it shows a byte that the other hides" {
  for held in 0..32 {
    for allowed in 0..32 {
      expect hiding_bits(held).reveals_more_than(hiding_bits(allowed)) == ((allowed & ~held) != 0)
    }
  }
}
