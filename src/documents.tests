import time { Date }
import ./exhibits { Exhibit }
import ./inquiry { Sources }
import ./planning
import ./register { Register }

fn release(edit register: Register, orders: Str) -> Map<Text, Text> {
  sources = Sources {
    recipients: "recipient 4\nname: Counsel for Jane\naudience: lawyers",
    installments: "installment 1\nto: lawyers\nexhibits: 9",
    orders,
  }

  inquiry = Inquiry.parse(sources, [Exhibit(9, "Mr Page\n\u{c}Jane was there\n")])
  bundle = planning.make_plan(inquiry, register, Date { year: 2027, month: 3, day: 1 }).bundle
  register.add(bundle)
  all_titles = titles.for_bundle(bundle, inquiry)
  documents = for_delivery(bundle.deliveries[0], bundle, inquiry, register.catalog(), all_titles)
  Map.of(documents, document => (document.name, document.text))
}

test "a withheld page keeps its place and its number" {
  var register = Register()
  files = release(edit register, "order 1\nhide from: everyone\nwithhold: exhibit 9 page 1")
  expect files.keys() == ["exhibit-9.txt", "cover.txt"]
  expect files.get("exhibit-9.txt")
    == "Exhibit 9, page 1 of 2 (bundle 1)\n\n[This page is withheld.]\n"
      + "\u{c}Exhibit 9, page 2 of 2 (bundle 1)\n\nJane was there\n"
}

test "a recall comes with replacement pages, and repeats nothing that's restricted" {
  var register = Register()
  _ = release(edit register, "")
  files = release(edit register, "order 1\nhide from: everyone\nphrase: Jane")
  expect files.get("exhibit-9-replacement-pages.txt")
    == "Exhibit 9, page 2 of 2 (bundle 2, replacement)\n\n█████ was there\n"
  expect files.get("cover.txt") == """
    Bundle 2, 2027-03-01
    To recipient 4: Counsel for █████

    Enclosed:
      recall-notice.txt: read this first
      exhibit-9-replacement-pages.txt: page 2

    """
  notice = files.get("recall-notice.txt") else panic("expected a notice")
  expect notice.ends_with("\n\n  Exhibit 9, page 2 from bundle 1 (replaced in this bundle)\n")
  expect not notice.contains("Jane")
}

test "the stamp is left alone, since redacting it would give a name away" {
  var register = Register()
  files = release(edit register, "order 1\nhide from: everyone\nword: Page")
  expect files.values()[0].starts_with("Exhibit 9, page 1 of 2 (bundle 1)\n\nMr █████\n")
}
