// The recalled copies that haven't come back, and which of them are overdue.
import time { Date }
import ./entitlements { Entitlements }
import ./exhibits { Number }
import ./inquiry { Inquiry }
import ./notices { RecalledCopy, was_recalled }
import ./obligations { may_keep }
import ./register { Catalog, Register, VersionsSent }
import ./returns { Return, is_settled }
import ./views { View }

pub type Status = awaited | overdue | no_longer_restricted

pub data Outstanding { recalled: RecalledCopy, status: Status }

// The inquiry has no say in this, so no order, installment or recipient can settle a copy.
pub spec fn are_the_unsettled(
  all: [Outstanding],
  register: Register,
  all_returns: [Return],
  date: Date,
) -> Bool {
  opaque

  every recalled: RecalledCopy {
    (any each in all { each.recalled == recalled })
      == (was_recalled(recalled, register) and not is_settled(recalled, all_returns, date))
  }
}

spec fn is_harmless(
  recalled: RecalledCopy,
  inquiry: Inquiry,
  register: Register,
  date: Date,
) -> Bool {
  page = recalled.recall.page
  any version: Number {
    register.sent(recalled.recipient, recalled.exhibit, recalled.recall.bundle, version)
      and register.versions(recalled.exhibit).get(version - 1)?.views.get(page - 1) is some(view)
      and may_keep(view, recalled.recipient, recalled.exhibit, page, inquiry, date)
  }
}

pub spec fn Outstanding.has_fair_status(
  self,
  inquiry: Inquiry,
  register: Register,
  date: Date,
) -> Bool {
  opaque

  match @status {
    :awaited => date <= @recalled.due
    :overdue => date > @recalled.due
    :no_longer_restricted => is_harmless(@recalled, inquiry, register, date)
  }
}

// Lists the earliest notices first.
pub fn find(
  inquiry: Inquiry,
  register: Register,
  catalog: Catalog,
  entitlements: Entitlements,
  all_returns: [Return],
  date: Date,
) -> List<Outstanding> {
  proved require register.has_catalog(catalog) and entitlements.are_right(inquiry, catalog, date)
  claim are_the_unsettled(result, register, all_returns, date)
  claim every each in result { each.has_fair_status(inquiry, register, date) }

  audiences = Map.of(inquiry.recipients, recipient => (recipient.number, recipient.audience))
  sent = register.versions_sent()
  returns.unsettled(notices.recalled_copies(register), all_returns, date).map(recalled => {
    audience = audiences.get(recalled.recipient)
    (exhibit, page) = (recalled.exhibit, recalled.recall.page)
    may_be_held = view_of(recalled, sent, catalog) is some(view)
      and entitlements.allow(view, audience, exhibit, page)

    // Without this step, the proof needs a long search.
    prove if may_be_held { is_harmless(recalled, inquiry, register, date) } by {
      if view_of(recalled, sent, catalog) is some(shown) {
        obligations.a_covered_copy_may_be_kept(
          shown, recalled.recipient, audience, exhibit, page, inquiry, catalog, entitlements, date,
        )
      }
    }

    Outstanding { recalled, status: status_on(date, recalled.due, may_be_held) }
  })
}

// Only a register that was edited by hand recalls a copy that it never sent.
fn view_of(recalled: RecalledCopy, sent: VersionsSent, catalog: Catalog) -> read View? {
  version = try sent.get((recalled.recipient, recalled.exhibit, recalled.recall.bundle))
  catalog.version(recalled.exhibit, version).view(recalled.recall.page)
}

fn status_on(date: Date, due: Date, may_be_held: Bool) -> Status {
  if may_be_held { :no_longer_restricted } else if due < date { :overdue } else { :awaited }
}

pub fn overdue(all: [Outstanding]) -> List<RecalledCopy> {
  all.filter(each => each.status is :overdue).map(each => each.recalled)
}
