// Compares what everyone holds with what they may now see, and makes up the next bundle.
part proofs/planning

import time { Date }
import ./conflicts { is_unchanged }
import ./deadlines { due_after }
import ./entitlements { Entitlement, Entitlements, is_covered }
import ./exhibits { Number, are_distinct }
import ./holdings {
  Holding, Recall, is_of_changed_copy, lists_outdated, recalls_every_leak, recalls_everything,
}
import ./inquiry { Inquiry, differ_only_in_titles }
import ./notices { RecalledCopy }
import ./obligations
import ./outstanding { Outstanding }
import ./register { Addressee, Bundle, Catalog, Delivery, Register, Sent, Update }
import ./reminders { are_alike, reminds_of }
import ./returns { Return }

// The bundle has no deliveries if everyone is up to date.
pub data Plan { bundle: Bundle, outstanding: List<Outstanding> }

pub fn make_plan(
  inquiry: Inquiry,
  register: Register,
  date: Date,
  all_returns: [Return] = [],
  remind: Bool = false,
) -> Plan {
  claim if succeeds {
    result.bundle.date == date and obligations.are_met(result.bundle, inquiry, register)
  }

  claim if succeeds {
    every exhibit in inquiry.exhibits { is_unchanged(exhibit, register.catalog()) }
  }

  claim if succeeds {
    every delivery in result.bundle.deliveries { has_due_date(delivery, inquiry, date) }
  }

  // A cover's titles are chosen by its delivery's audience and updates. So the audience has to be
  // the recipient's own, and each update has to send, recall or remind of something.
  claim if succeeds {
    every delivery in result.bundle.deliveries {
      is_addressee(delivery.to, inquiry) and delivery.has_no_idle_update()
    }
  }

  claim if succeeds {
    outstanding.are_the_unsettled(result.outstanding, register, all_returns, date)
      and every each in result.outstanding { each.has_fair_status(inquiry, register, date) }
  }

  // With `remind`, each recipient is reminded of just their overdue copies, and otherwise of none.
  claim if succeeds {
    every recalled: RecalledCopy {
      (any delivery in result.bundle.deliveries { reminds_of(delivery, recalled) })
        == (remind and result.outstanding.has(Outstanding { recalled, status: :overdue }))
    }
  }

  claim if succeeds {
    catalog = register.catalog()
    entitlements = Entitlements(inquiry, catalog, date)
    planner = Planner { inquiry, register, catalog, entitlements, date }
    have_planned_pages(result.bundle.deliveries, addressees(inquiry, register), planner)
  }

  catalog = register.catalog()
  if conflicts.find(inquiry, register, catalog, date) is some(conflict) { fail conflict }

  entitlements = Entitlements(inquiry, catalog, date)
  spec granted = entitlements
  unsettled = outstanding.find(inquiry, register, catalog, entitlements, all_returns, date)
  overdue: List<RecalledCopy> = if remind { outstanding.overdue(unsettled) } else { [] }
  all = addressees(inquiry, register)
  deliveries = Planner { inquiry, register, catalog, entitlements, date }.deliveries(all, overdue)
  bundle = Bundle {
    number: register.next_number(),
    date,
    new_versions: entitlements.new_versions,
    deliveries,
  }

  proof only_allowed_pages_are_sent(bundle, inquiry, register, catalog, granted, all)
  proof revealing_copies_are_recalled(bundle, inquiry, register, catalog, granted, all)
  proof everyone_is_brought_up_to_date(bundle, inquiry, register, catalog, granted, all)
  Plan { bundle, outstanding: unsettled }
}

// Everyone on the list, and everyone who has been taken off it.
pub fn addressees(inquiry: Inquiry, register: Register) -> List<Addressee> {
  claim are_addressees(result, inquiry, register)
  claim are_distinct(result.map(to => to.number))

  var all = inquiry.recipients.map(recipient => {
    Addressee { number: recipient.number, name: recipient.name, audience: recipient.audience }
  })

  for number, name in register.recipient_names() {
    if not all.any(to => to.number == number) {
      all.push(Addressee { number, name, audience: none })
    }
  }

  all
}

// What all of a bundle's deliveries are planned from. It has no returns, so they can't change which
// pages are sent or recalled.
data Planner {
  inquiry: read Inquiry,
  register: read Register,
  catalog: read Catalog,
  entitlements: read Entitlements,
  date: Date,
}

// Leaves out everyone who has nothing to receive.
fn Planner.deliveries(self, all: [Addressee], overdue: [RecalledCopy]) -> List<Delivery> {
  proved require @register.has_catalog(@catalog) and are_distinct(all.map(to => to.number))
  claim every to in all { is_served(to, result, @inquiry, @register, @entitlements) }
  claim every delivery in result {
    all.has(delivery.to) and is_needed(delivery, @register, @entitlements)
  }

  claim are_distinct(result.map(delivery => delivery.to.number))
  claim every delivery in result { has_due_date(delivery, @inquiry, @date) }
  claim every delivery in result { delivery.has_no_idle_update() }
  claim every recalled: RecalledCopy {
    (any delivery in result { reminds_of(delivery, recalled) })
      == (overdue.has(recalled) and any to in all { to.number == recalled.recipient })
  }

  claim have_planned_pages(result, all, self)

  all.map(to => @whole_delivery(to, overdue)).filter(delivery => not delivery.updates.is_empty())
}

// Adds a due date and reminders to the recipient's pages and recalls.
fn Planner.whole_delivery(self, to: Addressee, overdue: [RecalledCopy]) -> Delivery {
  proved require @register.has_catalog(@catalog)
  claim result.to == to and has_due_date(result, @inquiry, @date)
  claim result.has_no_idle_update()
  claim is_enough(result, @inquiry, @register, @entitlements)
  claim is_needed(result, @register, @entitlements)
  claim are_alike(result, @pages_and_recalls(to))
  claim every recalled: RecalledCopy {
    reminds_of(result, recalled) == (overdue.has(recalled) and recalled.recipient == to.number)
  }

  planned = @pages_and_recalls(to)
  spec before = planned
  delivery = reminders.add_to(@with_due_date(planned), overdue)
  proof alike_deliveries_serve_alike(delivery, before, @inquiry, @register, @entitlements)
  delivery
}

fn Planner.with_due_date(self, take delivery: Delivery) -> Delivery {
  if not delivery.has_recalls() { return delivery }
  due = due_after(@date, @inquiry.days_to_return(delivery.to.number))
  Delivery { ..delivery, due }
}

// Finds what the recipient holds, and what to send and recall to bring that up to date.
fn Planner.pages_and_recalls(self, to: Addressee) -> Delivery {
  proved require @register.has_catalog(@catalog)
  claim result.to == to and not result.has_reminders() and result.has_no_idle_update()
  claim recalls_enough(result, @register, @entitlements)
  claim sends_enough(result, @inquiry, @register, @entitlements)
  claim is_needed(result, @register, @entitlements)

  numbers = @inquiry.exhibits.map(exhibit => exhibit.number)
  compare_all_exhibits(to, @register.holdings_of(to.number, @catalog), numbers, @entitlements)
}

// Has an update for each exhibit whose holding differs from the entitlement.
fn compare_all_exhibits(
  to: Addressee,
  held: Map<Number, Holding>,
  exhibit_numbers: [Number],
  entitlements: Entitlements,
) -> Delivery {
  claim result.to == to and not result.has_reminders()
  claim result.has_no_idle_update()
  claim every exhibit, holding in held {
    entitlement = entitlements.get(to.audience, exhibit)
    settles([], [], holding, entitlement) or has_settlement(result, exhibit, holding, entitlement)
  }

  claim every exhibit in exhibit_numbers {
    if not held.has(exhibit) and entitlements.get(to.audience, exhibit) is some(allowed) {
      every index in 0..allowed.views.size { result.sends(exhibit, index + 1) }
    }
  }

  claim every update in result.updates {
    is_warranted(
      update,
      held.get(update.exhibit) else Holding { pages: [] },
      entitlements.get(to.audience, update.exhibit),
    )
  }

  var updates = List<Update>()
  for exhibit, holding in held {
    updates.push(compare_exhibit(exhibit, holding, entitlements.get(to.audience, exhibit)))
  }

  for exhibit in exhibit_numbers {
    if not held.has(exhibit) and entitlements.get(to.audience, exhibit) is some(entitlement) {
      updates.push(compare_exhibit(exhibit, Holding(entitlement.views.size), entitlement))
    }
  }

  // Without this step, the proof needs a long search.
  prove every exhibit in exhibit_numbers {
    if not held.has(exhibit) and entitlements.get(to.audience, exhibit) is some(allowed) {
      every index in 0..allowed.views.size { Delivery { to, updates }.sends(exhibit, index + 1) }
    }
  }

  needed = updates.filter(update => not update.is_empty())
  Delivery { to, updates: needed.sorted_by(update => update.exhibit) }
}

fn compare_exhibit(exhibit: Number, holding: Holding, entitlement: Entitlement?) -> Update {
  require if entitlement is some(allowed) { allowed.views.size == holding.pages.size }
  claim result.exhibit == exhibit and is_warranted(result, holding, entitlement)
  claim settles(result.recalls, result.sent?.pages else [], holding, entitlement)

  allowed = entitlement else return Update { exhibit, recalls: holding.all_copies(), sent: none }
  pages = holding.outdated_pages(allowed.views)
  sent = Sent { version: allowed.version, pages, is_replacement: not holding.is_empty() }
  Update {
    exhibit,
    recalls: holding.revealing_copies(allowed.views),
    sent: if pages.is_empty() { none } else { sent },
  }
}

// Neither a return nor a reminder changes which pages are sent or recalled.
pub proof fn returns_change_no_page(
  inquiry: Inquiry,
  register: Register,
  date: Date,
  all_returns: [Return],
  remind: Bool,
) {
  claim if make_plan(inquiry, register, date, all_returns, remind) returns chased
      and make_plan(inquiry, register, date) returns plain {
    have_same_pages(chased.bundle, plain.bundle)
  }

  if make_plan(inquiry, register, date, all_returns, remind) returns chased
      and make_plan(inquiry, register, date) returns plain {
    catalog = register.catalog()
    all = addressees(inquiry, register)
    entitlements = Entitlements(inquiry, catalog, date)
    planner = Planner { inquiry, register, catalog, entitlements, date }
    planned_pages_agree(chased.bundle, plain.bundle, all, planner)
  }
}

// No title causes a bundle, or changes which pages are sent, recalled or reminded of.
pub proof fn titles_change_no_plan(
  inquiry: Inquiry,
  retitled: Inquiry,
  register: Register,
  date: Date,
  all_returns: [Return],
  remind: Bool,
) {
  require differ_only_in_titles(inquiry, retitled)
  claim if make_plan(inquiry, register, date, all_returns, remind) returns before
      and make_plan(retitled, register, date, all_returns, remind) returns after {
    before == after
  }
}

spec fn have_same_pages(bundle: Bundle, other: Bundle) -> Bool {
  every to: Int {
    every exhibit: Int {
      every page: Int {
        bundle.sends(to, exhibit, page) == other.sends(to, exhibit, page) and every from: Int {
          bundle.recalls(to, exhibit, page, from) == other.recalls(to, exhibit, page, from)
        }
      }
    }
  }
}

spec fn is_addressee(to: Addressee, inquiry: Inquiry) -> Bool {
  to.audience is none or any recipient in inquiry.recipients {
    recipient.number == to.number and to.audience == recipient.audience
  }
}

spec fn has_due_date(delivery: Delivery, inquiry: Inquiry, date: Date) -> Bool {
  opaque

  not delivery.has_recalls()
    or delivery.due == due_after(date, inquiry.days_to_return(delivery.to.number))
}
