// Compares what everyone holds with what they may now see, and makes up the next bundle.
import time { Date }
import ./entitlements { Entitlement, Entitlements }
import ./exhibits { Exhibit, Number }
import ./holdings { Holding, Recall, lists_outdated, recalls_every_leak, recalls_everything }
import ./inquiry { Inquiry }
import ./register { Addressee, Bundle, Catalog, Delivery, Register, Sent, Update }

// Ways in which the inquiry's files, or the date, contradict the register.
pub type Conflict =
  | changed_exhibit(Number)
  | changed_recipient(number: Number, was: Text)
  | before_last_bundle(Date)

// The bundle has no deliveries if everyone is up to date.
pub fn next_bundle(inquiry: Inquiry, register: Register, date: Date) -> Bundle {
  claim if succeeds { result.number == register.bundles.size + 1 }
  claim if succeeds {
    every exhibit in inquiry.exhibits { is_unchanged(exhibit, register.catalog()) }
  }

  catalog = register.catalog()
  if find_conflict(inquiry, register, catalog, date) is some(conflict) { fail conflict }

  entitlements = Entitlements(inquiry, catalog, date)
  Bundle {
    number: register.next_number(),
    date,
    new_versions: entitlements.new_versions,
    deliveries: plan_deliveries(inquiry, register, catalog, entitlements),
  }
}

fn is_unchanged(exhibit: Exhibit, catalog: Catalog) -> Bool {
  versions = catalog.get(exhibit.number) else return true
  versions.all(sent => sent.sha256 == exhibit.sha256 and sent.views.size == exhibit.pages.size)
}

fn find_conflict(inquiry: Inquiry, register: Register, catalog: Catalog, date: Date) -> Conflict? {
  if inquiry.exhibits.first_where(exhibit => not is_unchanged(exhibit, catalog)) is some(changed) {
    return :changed_exhibit(changed.number)
  }

  // If a number passed to someone else, recall notices would go to the wrong person.
  names = register.recipient_names()
  for recipient in inquiry.recipients {
    was = names.get(recipient.number) else continue
    if was != recipient.name and not recipient.former_names.has(was) {
      return :changed_recipient(recipient.number, was)
    }
  }

  // A clock that has gone back would lift the orders that began since.
  if register.bundles.last() is some(last) and date < last.date {
    return :before_last_bundle(last.date)
  }

  none
}

// Everyone on the list, and everyone who has been taken off it.
fn addressees(inquiry: Inquiry, register: Register) -> List<Addressee> {
  claim every bundle in register.bundles {
    every delivery in bundle.deliveries {
      any to in result { to.number == delivery.to.number }
    }
  }

  var all = inquiry.recipients.map(recipient => {
    Addressee { number: recipient.number, name: recipient.name, audience: recipient.audience }
  })

  for number, name in register.recipient_names() {
    if not all.any(to => to.number == number) {
      all.push(Addressee { number, name, audience: none })
    }
  }

  all
}

// True if these recalls and pages leave the holder with what they may see, and nothing more.
spec fn settles(
  recalls: [Recall],
  pages: [Number],
  holding: Holding,
  entitlement: Entitlement?,
) -> Bool {
  allowed = entitlement else return recalls_everything(recalls, holding) and pages.is_empty()
  allowed.views.size == holding.pages.size
    and recalls_every_leak(recalls, holding, allowed.views)
    and lists_outdated(pages, holding, allowed.views)
}

spec fn has_settlement(
  delivery: Delivery,
  exhibit: Int,
  holding: Holding,
  entitlement: Entitlement?,
) -> Bool {
  any update in delivery.updates {
    update.exhibit == exhibit
      and settles(update.recalls, update.sent?.pages else [], holding, entitlement)
  }
}

fn plan_deliveries(
  inquiry: Inquiry,
  register: Register,
  catalog: Catalog,
  entitlements: Entitlements,
) -> List<Delivery> {
  proved require register.has_catalog(catalog)

  // Nobody who holds an exhibit is passed over.
  claim every to in addressees(inquiry, register) {
    every exhibit, holding in register.holdings_of(to.number, catalog) {
      entitlement = entitlements.get(to.audience, exhibit)
      settles([], [], holding, entitlement) or any delivery in result {
        delivery.to == to and has_settlement(delivery, exhibit, holding, entitlement)
      }
    }
  }

  numbers = inquiry.exhibits.map(exhibit => exhibit.number)
  addressees(inquiry, register)
    .map(to => plan_delivery(to, register.holdings_of(to.number, catalog), numbers, entitlements))
    .filter(delivery => not delivery.updates.is_empty())
}

fn plan_delivery(
  to: Addressee,
  held: Map<Number, Holding>,
  exhibit_numbers: [Number],
  entitlements: Entitlements,
) -> Delivery {
  claim result.to == to
  claim every exhibit, holding in held {
    entitlement = entitlements.get(to.audience, exhibit)
    settles([], [], holding, entitlement) or has_settlement(result, exhibit, holding, entitlement)
  }

  var updates = List<Update>()
  for exhibit, holding in held {
    updates.push(plan_update(exhibit, holding, entitlements.get(to.audience, exhibit)))
  }

  for exhibit in exhibit_numbers {
    if not held.has(exhibit) and entitlements.get(to.audience, exhibit) is some(entitlement) {
      updates.push(plan_update(exhibit, Holding(entitlement.views.size), entitlement))
    }
  }

  needed = updates.filter(update => not update.is_empty())
  Delivery { to, updates: needed.sorted_by(update => update.exhibit) }
}

fn plan_update(exhibit: Number, holding: Holding, entitlement: Entitlement?) -> Update {
  require if entitlement is some(allowed) { allowed.views.size == holding.pages.size }
  claim result.exhibit == exhibit
  claim settles(result.recalls, result.sent?.pages else [], holding, entitlement)

  allowed = entitlement else return Update { exhibit, recalls: holding.all_copies(), sent: none }
  pages = holding.outdated_pages(allowed.views)
  sent = Sent { version: allowed.version, pages, is_replacement: not holding.is_empty() }
  Update {
    exhibit,
    recalls: holding.revealing_copies(allowed.views),
    sent: if pages.is_empty() { none } else { sent },
  }
}
