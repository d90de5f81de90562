// Why a bundle that follows the entitlements meets its obligations.
part of planning

proof fn only_allowed_pages_are_sent(
  bundle: Bundle,
  inquiry: Inquiry,
  register: Register,
  catalog: Catalog,
  entitlements: Entitlements,
  all: [Addressee],
) {
  require register.has_catalog(catalog) and entitlements.are_right(inquiry, catalog, bundle.date)
  require bundle.new_versions == entitlements.new_versions
  require are_addressees(all, inquiry, register)
  require every delivery in bundle.deliveries {
    all.has(delivery.to) and is_needed(delivery, register, entitlements)
  }

  claim obligations.sends_only_what_is_allowed(bundle, inquiry, register)
  claim obligations.recalls_only_held_copies(bundle, register)
}

proof fn revealing_copies_are_recalled(
  bundle: Bundle,
  inquiry: Inquiry,
  register: Register,
  catalog: Catalog,
  entitlements: Entitlements,
  all: [Addressee],
) {
  require entitlements.are_right(inquiry, catalog, bundle.date)
  require are_addressees(all, inquiry, register)
  require every to in all {
    is_served(to, bundle.deliveries, inquiry, register, entitlements)
  }

  claim obligations.recalls_every_revealing_copy(bundle, inquiry, register)

  prove every holder: Number {
    every exhibit: Number {
      every page: Number {
        every held in register.copies_held(holder, exhibit, page) {
          obligations.may_keep(held.view, holder, exhibit, page, inquiry, bundle.date)
            or bundle.recalls(holder, exhibit, page, held.bundle)
        }
      }
    }
  } by {
    if all.first_where(each => each.number == holder) is some(to) {
      if is_covered(held.view, page, entitlements.get(to.audience, exhibit)) {
        a_covered_copy_may_be_kept(
          held.view, to, exhibit, page, inquiry, catalog, entitlements, bundle.date,
        )
      }
    }
  }
}

proof fn a_covered_copy_may_be_kept(
  view: View,
  to: Addressee,
  exhibit: Number,
  page: Number,
  inquiry: Inquiry,
  catalog: Catalog,
  entitlements: Entitlements,
  date: Date,
) {
  require entitlements.are_right(inquiry, catalog, date) and is_addressee(to, inquiry)
  require is_covered(view, page, entitlements.get(to.audience, exhibit))
  claim obligations.may_keep(view, to.number, exhibit, page, inquiry, date)
}

proof fn everyone_is_brought_up_to_date(
  bundle: Bundle,
  inquiry: Inquiry,
  register: Register,
  catalog: Catalog,
  entitlements: Entitlements,
  all: [Addressee],
) {
  require entitlements.are_right(inquiry, catalog, bundle.date)
  require every exhibit in inquiry.exhibits {
    entitlements.cover(exhibit.number, inquiry, bundle.date)
  }

  require are_addressees(all, inquiry, register)
  require every to in all {
    is_served(to, bundle.deliveries, inquiry, register, entitlements)
  }

  require are_distinct(all.map(to => to.number))
  require every delivery in bundle.deliveries {
    all.has(delivery.to) and is_needed(delivery, register, entitlements)
  }

  claim obligations.brings_everyone_up_to_date(bundle, inquiry, register)

  prove every to in all {
    every delivery in bundle.deliveries {
      if delivery.to.number == to.number { delivery.to == to }
    }
  }
}

proof fn alike_deliveries_serve_alike(
  delivery: Delivery,
  planned: Delivery,
  inquiry: Inquiry,
  register: Register,
  entitlements: Entitlements,
) {
  require delivery.to == planned.to and are_alike(delivery, planned)
  require is_enough(planned, inquiry, register, entitlements)
  require is_needed(planned, register, entitlements)
  claim is_enough(delivery, inquiry, register, entitlements)
  claim is_needed(delivery, register, entitlements)
}

proof fn planned_pages_agree(
  bundle: Bundle,
  other: Bundle,
  all: [Addressee],
  inquiry: Inquiry,
  register: Register,
  catalog: Catalog,
  entitlements: Entitlements,
) {
  require have_planned_pages(bundle.deliveries, all, inquiry, register, catalog, entitlements)
  require have_planned_pages(other.deliveries, all, inquiry, register, catalog, entitlements)
  claim have_same_pages(bundle, other)
}
