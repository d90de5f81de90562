import ./spans { Span }

const redacted = View.shown([Span { start: 0, end: 4 }])

fn bundle_for_mei(number: Number, take pages: List<View>, take update: Update) -> Bundle {
  to = Addressee { number: 7, name: "Mei", audience: "lawyers" }
  Bundle {
    number,
    date: Date { year: 2027, month: 3, day: 1 },
    new_versions: [Version { exhibit: 1, sha256: "ab", views: pages }],
    deliveries: [Delivery { to, updates: [update] }],
  }
}

// Two pages go out, and then the second is recalled and withheld.
fn sample() -> Register {
  whole = Sent { version: 1, pages: [1, 2], is_replacement: false }
  replacement = Sent { version: 2, pages: [2], is_replacement: true }
  first = Update { exhibit: 1, recalls: [], sent: whole }
  second = Update { exhibit: 1, recalls: [Recall { page: 2, bundle: 1 }], sent: replacement }
  var register = Register()
  register.add(bundle_for_mei(1, [redacted, redacted], first))
  register.add(bundle_for_mei(2, [redacted, :withheld], second))
  register
}

test "a recipient holds what was sent and not recalled" {
  register = sample()
  pages: List<List<PageCopy>> = [
    [PageCopy { bundle: 1, view: redacted }],
    [PageCopy { bundle: 2, view: :withheld }],
  ]
  expect register.holdings_of(7, register.catalog()).get(1) == Holding { pages }
  expect register.holdings_of(8, register.catalog()).is_empty()
}

test "a register reads back as it was saved" {
  expect Register.decode(sample().encode()) == sample()
}

test "a damaged register is refused" {
  (from, to) = each(
    (`{"bundles"`, `"bundles"`),
    (`"number":2`, `"number":3`),
    (`"version":2`, `"version":3`),
    (`"pages":[2]`, `"pages":[3]`),
    (`"page":2`, `"page":3`),
    (`"exhibit":1,"recalls"`, `"exhibit":2,"recalls"`),
    (`,"withheld"`, ""),
    (`"end":4`, `"end":0`),
  )
  expect Register.decode(sample().encode().replace(from, to)) fails Damaged { .. }
}

test "an emptied file isn't taken for a new register" {
  expect Register.decode(each("", `{}`)) fails Damaged { .. }
}
