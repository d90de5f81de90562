import ./exhibits { Exhibit }
import ./inquiry { Sources }

fn warnings_for(audience: Str, restriction: Str) -> List<Text> {
  sources = Sources {
    recipients: "recipient 1\nname: Website\naudience: {audience}",
    installments: "installment 1\nto: public\nexhibits: 1",
    orders: "order 1\nhide from: public\n{restriction}",
  }

  parsed = Inquiry.parse(sources, [Exhibit(1, "Nobody"), Exhibit(2, "Jane")])
  find(parsed, Date { year: 2027, month: 3, day: 1 })
}

test "an inquiry that's in order has no warnings" {
  expect warnings_for("public", "phrase: Jane\nfirst day: 2027-03-01").is_empty()
}

test "likely slips are pointed out" {
  expect warnings_for("pubic", "phrase: Jnae\nfirst day: 2027-03-02") == [
    "orders.txt line 3 matches nothing in any exhibit",
    "order 1 hides nothing until 2027-03-02, so release again on that day",
    "the audience 'pubic' has no installments",
    "the audience 'public' has no recipients",
  ]
}
