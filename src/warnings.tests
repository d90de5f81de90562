import ./exhibits { Exhibit }
import ./inquiry { Sources }

fn warnings_for(audience: Str, restriction: Str) -> List<Text> {
  sources = Sources {
    recipients: "recipient 1\nname: Website\naudience: {audience}",
    installments: "installment 1\nto: public\nexhibits: 1",
    orders: "order 1\nhide from: public\n{restriction}",
  }

  parsed = Inquiry.parse(sources, [Exhibit(1, "Nobody"), Exhibit(2, "Jane")])
  find(parsed, Date { year: 2027, month: 3, day: 1 })
}

test "an inquiry that's in order has no warnings" {
  expect warnings_for("public", "phrase: Jane\nfirst day: 2027-03-01").is_empty()
}

test "likely slips are pointed out" {
  expect warnings_for("pubic", "phrase: Jnae\nfirst day: 2027-03-02") == [
    "orders.txt line 3 matches nothing in any exhibit",
    "order 1 hides nothing until 2027-03-02, so release again on that day",
    "the audience 'pubic' has no installments",
    "the audience 'public' has no recipients",
  ]
}

test "a phrase with a sign matches nothing only if it's found neither with nor without it" {
  expect warnings_for("public", each("phrase: Jane™", "word: ¹Jane", "word: Janᵉ")).is_empty()
  expect warnings_for("public", "phrase: Jnae™")
    == ["orders.txt line 3 matches nothing in any exhibit"]
}

test "each order in force has a line for each exhibit with copies that it doesn't name" {
  orders = """
    order 7
      hide from: public
      withhold: exhibit 1 page 1
      withhold: exhibit 2 page 2
    order 3
      hide from: public
      withhold: exhibit 1 page 2
    order 4
      hide from: public
      last day: 2027-02-28
      withhold: exhibit 1
    """
  sources = Sources {
    recipients: "recipient 1\nname: Website\naudience: public",
    installments: "installment 1\nto: public\nexhibits: 1",
    orders,
  }

  tendered = [(1, "a b"), (10, "b a a"), (2, "a a c a")]
  parsed = Inquiry.parse(
    sources,
    tendered.map(((number, pages)) => Exhibit(number, pages.replace(" ", "\u{c}"))),
  )
  expect find(parsed, Date { year: 2027, month: 3, day: 1 }) == [
    "order 3 also withholds exhibit 10, page 1",
    "order 7 also withholds exhibit 2, pages 1, 4",
    "order 7 also withholds exhibit 10, pages 2-3",
  ]
}

type Place = due_exhibit | other_exhibit | given_title | other_title

test "each restriction's warning says where it matches, if that's in no exhibit" (
  places: [List<Place>; 3],
  is_in_force: Bool,
) {
  // Each name is written in its own places. "Jane" ends one title, and "Citizen" begins the next.
  var texts: List<Text> = ["", "", "", ""]
  var orders = "order 1\nhide from: public\n", expected = List<Text>()
  for at, (field, name) in [
    ("phrase", "Jane Citizen"),
    ("phrase", "Acme™ Ltd"),
    ("word", "Tom Ng"),
  ] {
    orders.add("{field}: {name}\n")
    for place in places[at] { texts[Int(place)].add(" {name.replace("™", "")},") }

    if places[at].is_empty() {
      expected.push("orders.txt line {at + 3} matches nothing in any exhibit")
    } else if places[at].all(place => place is :given_title | :other_title) {
      expected.push(
        "orders.txt line {at + 3} matches only in titles, and covers are never recalled"
      )
    }
  }

  sources = Sources {
    recipients: "recipient 1\nname: Website\naudience: public",
    installments: "installment 1\nto: public\nexhibits: 1",
    orders: if is_in_force { orders } else { "{orders}last day: 2027-02-28" },
    titles: "exhibit 1\ntitle: {texts[2]} Jane\nexhibit 2\ntitle: Citizen {texts[3]}",
  }

  parsed = Inquiry.parse(sources, [Exhibit(1, texts[0]), Exhibit(2, texts[1])])
  expect find(parsed, Date { year: 2027, month: 3, day: 1 }) == expected
}
