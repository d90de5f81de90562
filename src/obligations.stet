// What a bundle has to do. These rules are in terms of the inquiry and the register alone, so none
// of the steps that plan a bundle can bend them.
import time { Date }
import ./audiences { Audience }
import ./copies { is_copy }
import ./entitlements { Entitlements, is_covered, is_right_version }
import ./exhibits { Exhibit, Number, are_distinct }
import ./inquiry { Inquiry, Recipient, is_due }
import ./orders { Order, applies_on, applies_to }
import ./redaction { are_allowed, is_allowed, restricts }
import ./register { Bundle, Catalog, Register, Update, Version, versions_of }
import ./views { View, hides }

pub spec fn are_met(bundle: Bundle, inquiry: Inquiry, earlier: Register) -> Bool {
  opaque

  bundle.number == earlier.bundles.size + 1
    and are_distinct(bundle.deliveries.map(delivery => delivery.to.number))
    and sends_only_what_is_allowed(bundle, inquiry, earlier)
    and recalls_every_revealing_copy(bundle, inquiry, earlier)
    and recalls_only_held_copies(bundle, earlier)
    and brings_everyone_up_to_date(bundle, inquiry, earlier)
}

// Whether the update's version is the one that this recipient may see.
pub spec fn sends_right_version(
  update: Update,
  versions: [Version],
  to: Number,
  inquiry: Inquiry,
  date: Date,
) -> Bool {
  sent = update.sent else return true
  version = versions.get(sent.version - 1) else return false
  any recipient in inquiry.recipients {
    recipient.number == to
      and is_right_version(version, update.exhibit, inquiry, recipient.audience, date)
  }
}

// No copy of a withheld page is shown to an audience that the page is withheld from.
pub proof fn no_copy_is_shown(
  view: View,
  exhibit: Exhibit,
  index: Size,
  inquiry: Inquiry,
  order: Order,
  audience: Audience,
  date: Date,
) {
  require inquiry.exhibits.has(exhibit) and index < exhibit.pages.size
  require inquiry.orders.has(order) and applies_to(order, audience) and applies_on(order, date)
  require is_copy(exhibit.pages[index], order, inquiry.exhibits)
  claim if is_allowed(view, exhibit, index, inquiry.orders, audience, date) { view is :withheld }
}

// No cover gives the title of an exhibit whose pages are all kept from its recipient.
pub proof fn a_title_needs_a_shown_page(
  inquiry: Inquiry,
  audience: Audience,
  exhibit: Exhibit,
  allowed: [View],
  date: Date,
) {
  require inquiry.exhibits.has(exhibit)
  claim if inquiry.title_for(audience, exhibit.number, date) is not none {
    is_due(inquiry, audience, exhibit.number, date)
      and if are_allowed(allowed, exhibit, inquiry.orders, audience, date) {
        any view in allowed { view is not :withheld }
      }
  }
}

// Whether each page that's sent differs from the recipient's latest copy.
pub spec fn sends_only_changes(
  update: Update,
  versions: [Version],
  to: Number,
  earlier: Register,
) -> Bool {
  sent = update.sent else return true
  version = versions.get(sent.version - 1) else return false
  every page in sent.pages {
    version.views.get(page - 1) is some(view)
      and earlier.copies_held(to, update.exhibit, page).last()?.view != view
  }
}

pub spec fn sends_only_what_is_allowed(
  bundle: Bundle,
  inquiry: Inquiry,
  earlier: Register,
) -> Bool {
  every delivery in bundle.deliveries {
    every update in delivery.updates {
      versions = earlier.versions(update.exhibit) + versions_of(bundle.new_versions, update.exhibit)
      sends_right_version(update, versions, delivery.to.number, inquiry, bundle.date)
        and sends_only_changes(update, versions, delivery.to.number, earlier)
    }
  }
}

// The holder has to be on the list, the exhibit has to be due to them, and the copy has to hide all
// that any order keeps from them.
pub spec fn may_keep(
  view: View,
  holder: Number,
  number: Number,
  page: Number,
  inquiry: Inquiry,
  date: Date,
) -> Bool {
  opaque

  any recipient in inquiry.recipients {
    recipient.number == holder
      and is_due(inquiry, recipient.audience, number, date)
      and any exhibit in inquiry.exhibits {
        exhibit.number == number and page <= exhibit.pages.size and every order in inquiry.orders {
          if applies_to(order, recipient.audience) and applies_on(order, date) {
            every at in 0..exhibit.pages[page - 1].text.size {
              if restricts(order, exhibit, page - 1, at) { hides(view, at) }
            }
          }
        }
      }
  }
}

pub proof fn a_covered_copy_may_be_kept(
  view: View,
  holder: Number,
  audience: Audience?,
  exhibit: Number,
  page: Number,
  inquiry: Inquiry,
  catalog: Catalog,
  entitlements: Entitlements,
  date: Date,
) {
  require entitlements.are_right(inquiry, catalog, date)
  require audience is none or any recipient in inquiry.recipients {
    recipient.number == holder and audience == recipient.audience
  }

  require is_covered(view, page, entitlements.get(audience, exhibit))
  claim may_keep(view, holder, exhibit, page, inquiry, date)
}

pub spec fn recalls_every_revealing_copy(
  bundle: Bundle,
  inquiry: Inquiry,
  earlier: Register,
) -> Bool {
  every holder: Number {
    every exhibit: Number {
      every page: Number {
        every held in earlier.copies_held(holder, exhibit, page) {
          may_keep(held.view, holder, exhibit, page, inquiry, bundle.date)
            or bundle.recalls(holder, exhibit, page, held.bundle)
        }
      }
    }
  }
}

pub spec fn recalls_only_held_copies(bundle: Bundle, earlier: Register) -> Bool {
  every delivery in bundle.deliveries {
    every update in delivery.updates {
      every recall in update.recalls {
        copies = earlier.copies_held(delivery.to.number, update.exhibit, recall.page)
        any held in copies { held.bundle == recall.bundle }
      }
    }
  }
}

// Whether the recipient's latest copy is just what they may see, and the bundle leaves it with
// them.
pub spec fn keeps_current_copy(
  recipient: Recipient,
  exhibit: Exhibit,
  index: Int,
  bundle: Bundle,
  inquiry: Inquiry,
  earlier: Register,
) -> Bool {
  copies = earlier.copies_held(recipient.number, exhibit.number, index + 1)
  latest = copies.last() else return false

  // A recall can't tell apart two copies from one bundle, which a register edited by hand may have.
  is_ambiguous = any other in copies { other.bundle == latest.bundle and other.view != latest.view }
  is_allowed(latest.view, exhibit, index, inquiry.orders, recipient.audience, bundle.date)
    and (is_ambiguous
      or not bundle.recalls(recipient.number, exhibit.number, index + 1, latest.bundle))
}

pub spec fn brings_everyone_up_to_date(
  bundle: Bundle,
  inquiry: Inquiry,
  earlier: Register,
) -> Bool {
  every recipient in inquiry.recipients {
    every exhibit in inquiry.exhibits {
      if is_due(inquiry, recipient.audience, exhibit.number, bundle.date) {
        every index in 0..exhibit.pages.size {
          bundle.sends(recipient.number, exhibit.number, index + 1)
            or keeps_current_copy(recipient, exhibit, index, bundle, inquiry, earlier)
        }
      }
    }
  }
}

// Whether the update sends the page, and shows anything that the recipient's last copy of it hid.
pub spec fn uncovers(
  update: Update,
  page: Number,
  to: Number,
  bundle: Bundle,
  earlier: Register,
) -> Bool {
  versions = earlier.versions(update.exhibit) + versions_of(bundle.new_versions, update.exhibit)
  sent = update.sent else return false
  last = earlier.last_version_sent(to, update.exhibit, page) else return false
  sent.pages.has(page)
    and versions.get(last - 1)?.views.get(page - 1) is some(before)
    and versions.get(sent.version - 1)?.views.get(page - 1) is some(now)
    and any at: Int { hides(before, at) and not hides(now, at) }
}

// This is the one rule that staff can waive.
pub spec fn uncovers_nothing(bundle: Bundle, earlier: Register) -> Bool {
  every delivery in bundle.deliveries {
    every update in delivery.updates {
      every page: Number {
        not uncovers(update, page, delivery.to.number, bundle, earlier)
      }
    }
  }
}
