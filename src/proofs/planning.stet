// What each step of planning has to achieve, and why a bundle that's planned so meets its
// obligations.
part of planning

// Everyone on the list, and everyone who has been taken off it.
spec fn are_addressees(all: [Addressee], inquiry: Inquiry, register: Register) -> Bool {
  (every to in all { is_addressee(to, inquiry) })
    and (every recipient in inquiry.recipients {
      any to in all {
        to.number == recipient.number and to.audience == recipient.audience
      }
    })
    and every bundle in register.bundles {
      every delivery in bundle.deliveries {
        any to in all { to.number == delivery.to.number }
      }
    }
}

// True if these recalls and pages leave the holder with what they may see, and nothing more.
spec fn settles(
  recalls: [Recall],
  pages: [Number],
  holding: Holding,
  entitlement: Entitlement?,
) -> Bool {
  allowed = entitlement else return recalls_everything(recalls, holding) and pages.is_empty()
  allowed.views.size == holding.pages.size
    and recalls_every_leak(recalls, holding, allowed.views)
    and lists_outdated(pages, holding, allowed.views)
}

spec fn has_settlement(
  delivery: Delivery,
  exhibit: Int,
  holding: Holding,
  entitlement: Entitlement?,
) -> Bool {
  any update in delivery.updates {
    update.exhibit == exhibit
      and settles(update.recalls, update.sent?.pages else [], holding, entitlement)
  }
}

spec fn recalls_enough(delivery: Delivery, register: Register, entitlements: Entitlements) -> Bool {
  every exhibit: Number {
    every page: Number {
      every held in register.copies_held(delivery.to.number, exhibit, page) {
        is_covered(held.view, page, entitlements.get(delivery.to.audience, exhibit))
          or delivery.recalls(exhibit, page, held.bundle)
      }
    }
  }
}

spec fn sends_enough(
  delivery: Delivery,
  inquiry: Inquiry,
  register: Register,
  entitlements: Entitlements,
) -> Bool {
  every exhibit in inquiry.exhibits {
    if entitlements.get(delivery.to.audience, exhibit.number) is some(allowed) {
      every index, view in allowed.views {
        register.copies_held(delivery.to.number, exhibit.number, index + 1).last()?.view == view
          or delivery.sends(exhibit.number, index + 1)
      }
    }
  }
}

spec fn is_enough(
  delivery: Delivery,
  inquiry: Inquiry,
  register: Register,
  entitlements: Entitlements,
) -> Bool {
  recalls_enough(delivery, register, entitlements)
    and sends_enough(delivery, inquiry, register, entitlements)
}

spec fn is_served(
  to: Addressee,
  deliveries: [Delivery],
  inquiry: Inquiry,
  register: Register,
  entitlements: Entitlements,
) -> Bool {
  any delivery: Delivery {
    delivery.to == to
      and is_enough(delivery, inquiry, register, entitlements)
      and (delivery.updates.is_empty() or deliveries.has(delivery))
  }
}

// Whether the update recalls and sends only what differs from the entitlement.
spec fn is_warranted(update: Update, holding: Holding, entitlement: Entitlement?) -> Bool {
  views = entitlement?.views else []
  (every recall in update.recalls { is_of_changed_copy(recall, holding, views) })
    and (update.sent is none or update.sent?.version == entitlement?.version)
    and every page in update.pages() {
      views.get(page - 1) is some(view) and holding.copies(page).last()?.view != view
    }
}

spec fn is_needed(delivery: Delivery, register: Register, entitlements: Entitlements) -> Bool {
  every update in delivery.updates {
    entitlement = entitlements.get(delivery.to.audience, update.exhibit)
    views = entitlement?.views else []
    (every recall in update.recalls {
      any held in register.copies_held(delivery.to.number, update.exhibit, recall.page) {
        held.bundle == recall.bundle and views.get(recall.page - 1) != held.view
      }
    })
      and (update.sent is none or update.sent?.version == entitlement?.version)
      and every page in update.pages() {
        views.get(page - 1) is some(view)
          and register.copies_held(delivery.to.number, update.exhibit, page).last()?.view != view
      }
  }
}

// Whether the deliveries send and recall just what `pages_and_recalls` does, which sees no returns.
spec fn have_planned_pages(deliveries: [Delivery], all: [Addressee], planner: Planner) -> Bool {
  opaque

  planner.register.has_catalog(planner.catalog)
    and (every delivery in deliveries {
      all.has(delivery.to) and are_alike(delivery, planner.pages_and_recalls(delivery.to))
    })
    and every to in all {
      are_alike(Delivery { to, updates: [] }, planner.pages_and_recalls(to))
        or any delivery in deliveries { delivery.to == to }
    }
}

proof fn only_allowed_pages_are_sent(
  bundle: Bundle,
  inquiry: Inquiry,
  register: Register,
  catalog: Catalog,
  entitlements: Entitlements,
  all: [Addressee],
) {
  require register.has_catalog(catalog) and entitlements.are_right(inquiry, catalog, bundle.date)
  require bundle.new_versions == entitlements.new_versions
  require are_addressees(all, inquiry, register)
  require every delivery in bundle.deliveries {
    all.has(delivery.to) and is_needed(delivery, register, entitlements)
  }

  claim obligations.sends_only_what_is_allowed(bundle, inquiry, register)
  claim obligations.recalls_only_held_copies(bundle, register)
}

proof fn revealing_copies_are_recalled(
  bundle: Bundle,
  inquiry: Inquiry,
  register: Register,
  catalog: Catalog,
  entitlements: Entitlements,
  all: [Addressee],
) {
  require entitlements.are_right(inquiry, catalog, bundle.date)
  require are_addressees(all, inquiry, register)
  require every to in all {
    is_served(to, bundle.deliveries, inquiry, register, entitlements)
  }

  claim obligations.recalls_every_revealing_copy(bundle, inquiry, register)

  prove every holder: Number {
    every exhibit: Number {
      every page: Number {
        every held in register.copies_held(holder, exhibit, page) {
          obligations.may_keep(held.view, holder, exhibit, page, inquiry, bundle.date)
            or bundle.recalls(holder, exhibit, page, held.bundle)
        }
      }
    }
  } by {
    if all.first_where(each => each.number == holder) is some(to) {
      if is_covered(held.view, page, entitlements.get(to.audience, exhibit)) {
        obligations.a_covered_copy_may_be_kept(
          held.view, holder, to.audience, exhibit, page, inquiry, catalog, entitlements,
          bundle.date,
        )
      }
    }
  }
}

proof fn everyone_is_brought_up_to_date(
  bundle: Bundle,
  inquiry: Inquiry,
  register: Register,
  catalog: Catalog,
  entitlements: Entitlements,
  all: [Addressee],
) {
  require entitlements.are_right(inquiry, catalog, bundle.date)
  require every exhibit in inquiry.exhibits {
    entitlements.cover(exhibit.number, inquiry, bundle.date)
  }

  require are_addressees(all, inquiry, register)
  require every to in all {
    is_served(to, bundle.deliveries, inquiry, register, entitlements)
  }

  require are_distinct(all.map(to => to.number))
  require every delivery in bundle.deliveries {
    all.has(delivery.to) and is_needed(delivery, register, entitlements)
  }

  claim obligations.brings_everyone_up_to_date(bundle, inquiry, register)

  prove every to in all {
    every delivery in bundle.deliveries {
      if delivery.to.number == to.number { delivery.to == to }
    }
  }
}

proof fn alike_deliveries_serve_alike(
  delivery: Delivery,
  planned: Delivery,
  inquiry: Inquiry,
  register: Register,
  entitlements: Entitlements,
) {
  require delivery.to == planned.to and are_alike(delivery, planned)
  require is_enough(planned, inquiry, register, entitlements)
  require is_needed(planned, register, entitlements)
  claim is_enough(delivery, inquiry, register, entitlements)
  claim is_needed(delivery, register, entitlements)
}

proof fn planned_pages_agree(bundle: Bundle, other: Bundle, all: [Addressee], planner: Planner) {
  require have_planned_pages(bundle.deliveries, all, planner)
  require have_planned_pages(other.deliveries, all, planner)
  claim have_same_pages(bundle, other)
}
