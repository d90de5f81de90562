import ./spans { Span }

const in_full = View.shown([])
const without_name = View.shown([Span { start: 0, end: 4 }])
const without_address = View.shown([Span { start: 8, end: 20 }])

// Page 2 went out redacted in bundle 1, and in full in bundle 2.
fn sample() -> Holding {
  var holding = Holding(2)
  holding.receive(1, PageCopy { bundle: 1, view: in_full })
  holding.receive(2, PageCopy { bundle: 1, view: without_name })
  holding.receive(2, PageCopy { bundle: 2, view: in_full })
  holding
}

test "someone who holds nothing needs every page, even a withheld one" {
  expect Holding(2).outdated_pages([in_full, :withheld]) == [1, 2]
}

test "someone who is up to date needs nothing" {
  expect sample().outdated_pages([in_full, in_full]).is_empty()
  expect sample().revealing_copies([in_full, in_full]).is_empty()
}

test "only the copies that reveal too much are recalled" {
  expect sample().revealing_copies([in_full, without_name]) == [Recall { page: 2, bundle: 2 }]
  expect sample().outdated_pages([in_full, without_name]) == [2]
}

test "a copy that was replaced can still be recalled" {
  expect sample().revealing_copies([in_full, without_address])
    == [Recall { page: 2, bundle: 1 }, Recall { page: 2, bundle: 2 }]
}

test "a recalled copy is no longer held" {
  var holding = sample()
  holding.give_back(Recall { page: 2, bundle: 1 })
  expect holding.all_copies() == [Recall { page: 1, bundle: 1 }, Recall { page: 2, bundle: 2 }]
}
