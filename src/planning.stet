// Compares what everyone holds with what they may now see, and makes up the next bundle.
part proofs/planning

import time { Date }
import ./deadlines { due_after }
import ./entitlements { Entitlement, Entitlements, is_covered }
import ./exhibits { Exhibit, Number, are_distinct }
import ./holdings {
  Holding, Recall, is_of_changed_copy, lists_outdated, recalls_every_leak, recalls_everything,
}
import ./inquiry { Inquiry, differ_only_in_titles }
import ./notices { RecalledCopy }
import ./obligations
import ./outstanding { Outstanding }
import ./register { Addressee, Bundle, Catalog, Delivery, Register, Sent, Update, copies_in }
import ./reminders { are_alike, reminds_of }
import ./returns { Return }
import ./views { View, hides }

// Ways in which the inquiry's files, or the date, contradict the register.
pub type Conflict =
  | changed_exhibit(Number)
  | changed_recipient(number: Number, was: Text)
  | before_last_bundle(Date)

// The bundle has no deliveries if everyone is up to date.
pub data Plan { bundle: Bundle, outstanding: List<Outstanding> }

pub fn make_plan(
  inquiry: Inquiry,
  register: Register,
  date: Date,
  all_returns: [Return] = [],
  remind: Bool = false,
) -> Plan {
  claim if succeeds {
    result.bundle.date == date and obligations.are_met(result.bundle, inquiry, register)
  }

  claim if succeeds {
    every exhibit in inquiry.exhibits { is_unchanged(exhibit, register.catalog()) }
  }

  claim if succeeds {
    every delivery in result.bundle.deliveries { has_due_date(delivery, inquiry, date) }
  }

  // A cover gives the title of each update's exhibit, redacted for the delivery's audience.
  claim if succeeds {
    every delivery in result.bundle.deliveries {
      is_addressee(delivery.to, inquiry) and delivery.has_no_idle_update()
    }
  }

  claim if succeeds {
    outstanding.are_the_unsettled(result.outstanding, register, all_returns, date)
      and every each in result.outstanding { each.has_fair_status(inquiry, register, date) }
  }

  // With `remind`, each recipient is reminded of just their overdue copies, and otherwise of none.
  claim if succeeds {
    every recalled: RecalledCopy {
      (any delivery in result.bundle.deliveries { reminds_of(delivery, recalled) })
        == (remind and result.outstanding.has(Outstanding { recalled, status: :overdue }))
    }
  }

  claim if succeeds {
    have_planned_pages(
      result.bundle.deliveries,
      addressees(inquiry, register),
      inquiry,
      register,
      register.catalog(),
      Entitlements(inquiry, register.catalog(), date),
    )
  }

  catalog = register.catalog()
  if find_conflict(inquiry, register, catalog, date) is some(conflict) { fail conflict }

  entitlements = Entitlements(inquiry, catalog, date)
  spec granted = entitlements
  unsettled = outstanding.find(inquiry, register, catalog, entitlements, all_returns, date)
  overdue: List<RecalledCopy> = if remind { outstanding.overdue(unsettled) } else { [] }
  all = addressees(inquiry, register)
  bundle = Bundle {
    number: register.next_number(),
    date,
    new_versions: entitlements.new_versions,
    deliveries: plan_deliveries(all, inquiry, register, catalog, entitlements, overdue, date),
  }

  proof only_allowed_pages_are_sent(bundle, inquiry, register, catalog, granted, all)
  proof revealing_copies_are_recalled(bundle, inquiry, register, catalog, granted, all)
  proof everyone_is_brought_up_to_date(bundle, inquiry, register, catalog, granted, all)
  Plan { bundle, outstanding: unsettled }
}

// Neither a return nor a reminder changes which pages are sent or recalled.
pub proof fn returns_change_no_page(
  inquiry: Inquiry,
  register: Register,
  date: Date,
  all_returns: [Return],
  remind: Bool,
) {
  claim if make_plan(inquiry, register, date, all_returns, remind) returns chased
      and make_plan(inquiry, register, date) returns plain {
    have_same_pages(chased.bundle, plain.bundle)
  }

  if make_plan(inquiry, register, date, all_returns, remind) returns chased
      and make_plan(inquiry, register, date) returns plain {
    catalog = register.catalog()
    all = addressees(inquiry, register)
    entitlements = Entitlements(inquiry, catalog, date)
    planned_pages_agree(chased.bundle, plain.bundle, all, inquiry, register, catalog, entitlements)
  }
}

// No title causes a bundle, or changes which pages are sent, recalled or reminded of.
pub proof fn titles_change_no_plan(
  inquiry: Inquiry,
  retitled: Inquiry,
  register: Register,
  date: Date,
  all_returns: [Return],
  remind: Bool,
) {
  require differ_only_in_titles(inquiry, retitled)
  claim if make_plan(inquiry, register, date, all_returns, remind) returns before
      and make_plan(retitled, register, date, all_returns, remind) returns after {
    before == after
  }
}

spec fn have_same_pages(bundle: Bundle, other: Bundle) -> Bool {
  every to: Int {
    every exhibit: Int {
      every page: Int {
        bundle.sends(to, exhibit, page) == other.sends(to, exhibit, page) and every from: Int {
          bundle.recalls(to, exhibit, page, from) == other.recalls(to, exhibit, page, from)
        }
      }
    }
  }
}

fn is_unchanged(exhibit: Exhibit, catalog: Catalog) -> Bool {
  catalog.versions(exhibit.number)
    .all(sent => sent.sha256 == exhibit.sha256 and sent.views.size == exhibit.pages.size)
}

fn find_conflict(inquiry: Inquiry, register: Register, catalog: Catalog, date: Date) -> Conflict? {
  if inquiry.exhibits.first_where(exhibit => not is_unchanged(exhibit, catalog)) is some(changed) {
    return :changed_exhibit(changed.number)
  }

  // If a number passed to someone else, recall notices would go to the wrong person.
  names = register.recipient_names()
  for recipient in inquiry.recipients {
    was = names.get(recipient.number) else continue
    if was != recipient.name and not recipient.former_names.has(was) {
      return :changed_recipient(recipient.number, was)
    }
  }

  // A clock that has gone back would lift the orders that began since.
  if register.bundles.last() is some(last) and date < last.date {
    return :before_last_bundle(last.date)
  }

  none
}

spec fn is_addressee(to: Addressee, inquiry: Inquiry) -> Bool {
  to.audience is none or any recipient in inquiry.recipients {
    recipient.number == to.number and to.audience == recipient.audience
  }
}

// Everyone on the list, and everyone who has been taken off it.
spec fn are_addressees(all: [Addressee], inquiry: Inquiry, register: Register) -> Bool {
  (every to in all { is_addressee(to, inquiry) })
    and (every recipient in inquiry.recipients {
      any to in all {
        to.number == recipient.number and to.audience == recipient.audience
      }
    })
    and every bundle in register.bundles {
      every delivery in bundle.deliveries {
        any to in all { to.number == delivery.to.number }
      }
    }
}

pub fn addressees(inquiry: Inquiry, register: Register) -> List<Addressee> {
  claim are_addressees(result, inquiry, register)
  claim are_distinct(result.map(to => to.number))

  var all = inquiry.recipients.map(recipient => {
    Addressee { number: recipient.number, name: recipient.name, audience: recipient.audience }
  })

  for number, name in register.recipient_names() {
    if not all.any(to => to.number == number) {
      all.push(Addressee { number, name, audience: none })
    }
  }

  all
}

// True if these recalls and pages leave the holder with what they may see, and nothing more.
spec fn settles(
  recalls: [Recall],
  pages: [Number],
  holding: Holding,
  entitlement: Entitlement?,
) -> Bool {
  allowed = entitlement else return recalls_everything(recalls, holding) and pages.is_empty()
  allowed.views.size == holding.pages.size
    and recalls_every_leak(recalls, holding, allowed.views)
    and lists_outdated(pages, holding, allowed.views)
}

spec fn has_settlement(
  delivery: Delivery,
  exhibit: Int,
  holding: Holding,
  entitlement: Entitlement?,
) -> Bool {
  any update in delivery.updates {
    update.exhibit == exhibit
      and settles(update.recalls, update.sent?.pages else [], holding, entitlement)
  }
}

spec fn recalls_enough(delivery: Delivery, register: Register, entitlements: Entitlements) -> Bool {
  every exhibit: Number {
    every page: Number {
      every held in register.copies_held(delivery.to.number, exhibit, page) {
        is_covered(held.view, page, entitlements.get(delivery.to.audience, exhibit))
          or delivery.recalls(exhibit, page, held.bundle)
      }
    }
  }
}

spec fn sends_enough(
  delivery: Delivery,
  inquiry: Inquiry,
  register: Register,
  entitlements: Entitlements,
) -> Bool {
  every exhibit in inquiry.exhibits {
    if entitlements.get(delivery.to.audience, exhibit.number) is some(allowed) {
      every index, view in allowed.views {
        register.copies_held(delivery.to.number, exhibit.number, index + 1).last()?.view == view
          or delivery.sends(exhibit.number, index + 1)
      }
    }
  }
}

spec fn is_enough(
  delivery: Delivery,
  inquiry: Inquiry,
  register: Register,
  entitlements: Entitlements,
) -> Bool {
  recalls_enough(delivery, register, entitlements)
    and sends_enough(delivery, inquiry, register, entitlements)
}

spec fn is_served(
  to: Addressee,
  deliveries: [Delivery],
  inquiry: Inquiry,
  register: Register,
  entitlements: Entitlements,
) -> Bool {
  any delivery: Delivery {
    delivery.to == to
      and is_enough(delivery, inquiry, register, entitlements)
      and (delivery.updates.is_empty() or deliveries.has(delivery))
  }
}

// Whether the update recalls and sends only what differs from the entitlement.
spec fn is_warranted(update: Update, holding: Holding, entitlement: Entitlement?) -> Bool {
  views = entitlement?.views else []
  (every recall in update.recalls { is_of_changed_copy(recall, holding, views) })
    and (update.sent is none or update.sent?.version == entitlement?.version)
    and every page in update.pages() {
      views.get(page - 1) is some(view) and holding.copies(page).last()?.view != view
    }
}

spec fn is_needed(delivery: Delivery, register: Register, entitlements: Entitlements) -> Bool {
  every update in delivery.updates {
    entitlement = entitlements.get(delivery.to.audience, update.exhibit)
    views = entitlement?.views else []
    (every recall in update.recalls {
      any held in register.copies_held(delivery.to.number, update.exhibit, recall.page) {
        held.bundle == recall.bundle and views.get(recall.page - 1) != held.view
      }
    })
      and (update.sent is none or update.sent?.version == entitlement?.version)
      and every page in update.pages() {
        views.get(page - 1) is some(view)
          and register.copies_held(delivery.to.number, update.exhibit, page).last()?.view != view
      }
  }
}

// Whether the deliveries send and recall just what `bring_up_to_date` does, which sees no returns.
spec fn have_planned_pages(
  deliveries: [Delivery],
  all: [Addressee],
  inquiry: Inquiry,
  register: Register,
  catalog: Catalog,
  entitlements: Entitlements,
) -> Bool {
  opaque

  register.has_catalog(catalog)
    and (every delivery in deliveries {
      all.has(delivery.to)
        and are_alike(
          delivery,
          bring_up_to_date(delivery.to, inquiry, register, catalog, entitlements),
        )
    })
    and every to in all {
      planned = bring_up_to_date(to, inquiry, register, catalog, entitlements)
      are_alike(Delivery { to, updates: [] }, planned)
        or any delivery in deliveries { delivery.to == to }
    }
}

fn plan_deliveries(
  all: [Addressee],
  inquiry: Inquiry,
  register: Register,
  catalog: Catalog,
  entitlements: Entitlements,
  overdue: [RecalledCopy],
  date: Date,
) -> List<Delivery> {
  proved require register.has_catalog(catalog) and are_distinct(all.map(to => to.number))
  claim every to in all { is_served(to, result, inquiry, register, entitlements) }
  claim every delivery in result {
    all.has(delivery.to) and is_needed(delivery, register, entitlements)
  }

  claim are_distinct(result.map(delivery => delivery.to.number))
  claim every delivery in result { has_due_date(delivery, inquiry, date) }
  claim every delivery in result { delivery.has_no_idle_update() }
  claim every recalled: RecalledCopy {
    (any delivery in result { reminds_of(delivery, recalled) })
      == (overdue.has(recalled) and any to in all { to.number == recalled.recipient })
  }

  claim have_planned_pages(result, all, inquiry, register, catalog, entitlements)

  all
    .map(to => serve(to, inquiry, register, catalog, entitlements, overdue, date))
    .filter(delivery => not delivery.updates.is_empty())
}

spec fn has_due_date(delivery: Delivery, inquiry: Inquiry, date: Date) -> Bool {
  opaque

  not delivery.has_recalls()
    or delivery.due == due_after(date, inquiry.days_to_return(delivery.to.number))
}

fn with_due_date(take delivery: Delivery, inquiry: Inquiry, date: Date) -> Delivery {
  if not delivery.has_recalls() { return delivery }
  due = due_after(date, inquiry.days_to_return(delivery.to.number))
  Delivery { ..delivery, due }
}

fn serve(
  to: Addressee,
  inquiry: Inquiry,
  register: Register,
  catalog: Catalog,
  entitlements: Entitlements,
  overdue: [RecalledCopy],
  date: Date,
) -> Delivery {
  proved require register.has_catalog(catalog)
  claim result.to == to and has_due_date(result, inquiry, date)
  claim result.has_no_idle_update()
  claim is_enough(result, inquiry, register, entitlements)
  claim is_needed(result, register, entitlements)
  claim are_alike(result, bring_up_to_date(to, inquiry, register, catalog, entitlements))
  claim every recalled: RecalledCopy {
    reminds_of(result, recalled) == (overdue.has(recalled) and recalled.recipient == to.number)
  }

  planned = bring_up_to_date(to, inquiry, register, catalog, entitlements)
  spec before = planned
  delivery = reminders.add_to(with_due_date(planned, inquiry, date), overdue)
  proof alike_deliveries_serve_alike(delivery, before, inquiry, register, entitlements)
  delivery
}

fn bring_up_to_date(
  to: Addressee,
  inquiry: Inquiry,
  register: Register,
  catalog: Catalog,
  entitlements: Entitlements,
) -> Delivery {
  proved require register.has_catalog(catalog)
  claim result.to == to and not result.has_reminders() and result.has_no_idle_update()
  claim recalls_enough(result, register, entitlements)
  claim sends_enough(result, inquiry, register, entitlements)
  claim is_needed(result, register, entitlements)

  numbers = inquiry.exhibits.map(exhibit => exhibit.number)
  plan_delivery(to, register.holdings_of(to.number, catalog), numbers, entitlements)
}

fn plan_delivery(
  to: Addressee,
  held: Map<Number, Holding>,
  exhibit_numbers: [Number],
  entitlements: Entitlements,
) -> Delivery {
  claim result.to == to and not result.has_reminders()
  claim result.has_no_idle_update()
  claim every exhibit, holding in held {
    entitlement = entitlements.get(to.audience, exhibit)
    settles([], [], holding, entitlement) or has_settlement(result, exhibit, holding, entitlement)
  }

  claim every exhibit in exhibit_numbers {
    if not held.has(exhibit) and entitlements.get(to.audience, exhibit) is some(allowed) {
      every index in 0..allowed.views.size { result.sends(exhibit, index + 1) }
    }
  }

  claim every update in result.updates {
    is_warranted(
      update,
      held.get(update.exhibit) else Holding { pages: [] },
      entitlements.get(to.audience, update.exhibit),
    )
  }

  var updates = List<Update>()
  for exhibit, holding in held {
    updates.push(plan_update(exhibit, holding, entitlements.get(to.audience, exhibit)))
  }

  for exhibit in exhibit_numbers {
    if not held.has(exhibit) and entitlements.get(to.audience, exhibit) is some(entitlement) {
      updates.push(plan_update(exhibit, Holding(entitlement.views.size), entitlement))
    }
  }

  // Without this step, the proof needs a long search.
  prove every exhibit in exhibit_numbers {
    if not held.has(exhibit) and entitlements.get(to.audience, exhibit) is some(allowed) {
      every index in 0..allowed.views.size { Delivery { to, updates }.sends(exhibit, index + 1) }
    }
  }

  needed = updates.filter(update => not update.is_empty())
  Delivery { to, updates: needed.sorted_by(update => update.exhibit) }
}

fn plan_update(exhibit: Number, holding: Holding, entitlement: Entitlement?) -> Update {
  require if entitlement is some(allowed) { allowed.views.size == holding.pages.size }
  claim result.exhibit == exhibit and is_warranted(result, holding, entitlement)
  claim settles(result.recalls, result.sent?.pages else [], holding, entitlement)

  allowed = entitlement else return Update { exhibit, recalls: holding.all_copies(), sent: none }
  pages = holding.outdated_pages(allowed.views)
  sent = Sent { version: allowed.version, pages, is_replacement: not holding.is_empty() }
  Update {
    exhibit,
    recalls: holding.revealing_copies(allowed.views),
    sent: if pages.is_empty() { none } else { sent },
  }
}
