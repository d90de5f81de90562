import ./inquiry { Sources }

const today = Date { year: 2027, month: 3, day: 1 }
const mei = "recipient 1\nname: Mei\naudience: lawyers\n"
const website = "recipient 2\nname: Website\naudience: public\n"

const unrestricted = Sources {
  recipients: mei + website,
  installments: "installment 1\nto: lawyers, public\nexhibits: 1\n",
  orders: "",
}

const statement = "Nothing here\u{c}Jane was there"

fn plan(register: Register, sources: Sources, text: Str = statement, date: Date = today) -> Bundle {
  make_plan(Inquiry.parse(sources, [exhibits.Exhibit(1, text)]), register, date).bundle
}

fn after_first_release() -> Register {
  var register = Register()
  register.add(plan(register, unrestricted))
  register
}

test "audiences who may see the same text share a version, and get it once" {
  register = after_first_release()
  expect register.bundles[0].new_versions.size == 1
  expect register.bundles[0].deliveries.map(delivery => delivery.to.number) == [1, 2]
  expect plan(register, unrestricted).deliveries.is_empty()
}

test "a new order recalls and replaces the page that it affects" {
  sources = Sources { ..unrestricted, orders: "order 1\nhide from: public\nphrase: Jane" }
  [delivery] = plan(after_first_release(), sources).deliveries else panic("expected one delivery")
  sent = Sent { version: 2, pages: [2], is_replacement: true }
  expect delivery.to.number == 2
  expect delivery.updates == [Update { exhibit: 1, recalls: [Recall { page: 2, bundle: 1 }], sent }]
}

test "everything is recalled from someone who is taken off the list" {
  bundle = plan(after_first_release(), Sources { ..unrestricted, recipients: website })
  recalls: List<Recall> = [Recall { page: 1, bundle: 1 }, Recall { page: 2, bundle: 1 }]
  to = Addressee { number: 1, name: "Mei", audience: none }
  due = Date { year: 2027, month: 3, day: 8 }
  expect bundle.deliveries
    == [Delivery { to, updates: [Update { exhibit: 1, recalls, sent: none }], due }]
}

test "an exhibit that's withdrawn is recalled even if its file is gone" {
  emptied = Inquiry.parse(Sources { ..unrestricted, installments: "" }, [])
  deliveries = make_plan(emptied, after_first_release(), today).bundle.deliveries
  expect deliveries.map(delivery => delivery.updates[0].recalls.size) == [2, 2]
}

test "a released exhibit can't be edited or repaged" {
  text = each(statement.replace("Jane", "June"), "Cover\u{c}{statement}")
  expect plan(after_first_release(), unrestricted, text) fails :changed_exhibit(1)
}

test "a recipient's name changes only if the old one is given" {
  register = after_first_release()
  renamed = website + mei.replace("Mei", "Tom")
  expect plan(register, Sources { ..unrestricted, recipients: renamed }) fails :changed_recipient(
    1,
    "Mei",
  )
  explained = Sources { ..unrestricted, recipients: "{renamed}formerly: Mei" }
  expect plan(register, explained).deliveries.is_empty()
}

test "someone who is taken off the list is written to under their latest name" {
  var register = after_first_release()
  recipients = "{website}{mei.replace("Mei", "May")}formerly: Mei"
  orders = "order 1\nhide from: lawyers\nphrase: Jane"
  register.add(plan(register, Sources { ..unrestricted, recipients, orders }))
  bundle = plan(register, Sources { ..unrestricted, recipients: website })
  expect bundle.deliveries.map(delivery => delivery.to.name) == ["May"]
}

test "the date can't go back" {
  yesterday = Date { year: 2027, month: 2, day: 28 }
  expect plan(after_first_release(), unrestricted, date: yesterday) fails :before_last_bundle(_)
}

test "an order that hides no more words changes nothing" {
  text = "Jane" + each(" ", "\n", "\n\u{c}") + "Citizen"
  orders = "order 1\nhide from: public\nword: Jane\nword: Citizen\n"
  var register = Register()
  register.add(plan(register, Sources { ..unrestricted, orders }, text))
  widened = Sources { ..unrestricted, orders: "{orders}phrase: Jane Citizen" }
  expect plan(register, widened, text).deliveries.is_empty()
}
