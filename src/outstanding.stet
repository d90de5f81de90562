// The recalled copies that haven't come back, and which of them are overdue.
import time { Date }
import ./entitlements { Entitlements }
import ./inquiry { Inquiry }
import ./notices { RecalledCopy }
import ./register { Catalog, Register, VersionsSent }
import ./returns { Return }
import ./views { View }

pub type Status = awaited | overdue | no_longer_restricted

pub data Outstanding { recalled: RecalledCopy, status: Status }

// Lists the earliest notices first.
pub fn find(
  inquiry: Inquiry,
  register: Register,
  catalog: Catalog,
  entitlements: Entitlements,
  all_returns: [Return],
  date: Date,
) -> List<Outstanding> {
  audiences = Map.of(inquiry.recipients, recipient => (recipient.number, recipient.audience))
  sent = register.versions_sent()
  returns.unsettled(notices.recalled_copies(register), all_returns, date).map(recalled => {
    audience = audiences.get(recalled.recipient)
    may_be_held = view_of(recalled, sent, catalog) is some(view)
      and entitlements.allow(view, audience, recalled.exhibit, recalled.recall.page)
    Outstanding { recalled, status: status_on(date, recalled.due, may_be_held) }
  })
}

// Only a register that was edited by hand recalls a copy that it never sent.
fn view_of(recalled: RecalledCopy, sent: VersionsSent, catalog: Catalog) -> read View? {
  version = try sent.get((recalled.recipient, recalled.exhibit, recalled.recall.bundle))
  versions = catalog.get(recalled.exhibit) else panic("a sent exhibit has a version")
  versions[version - 1].views[recalled.recall.page - 1]
}

fn status_on(date: Date, due: Date, may_be_held: Bool) -> Status {
  if may_be_held { :no_longer_restricted } else if due < date { :overdue } else { :awaited }
}

pub fn overdue(all: [Outstanding]) -> List<RecalledCopy> {
  all.filter(each => each.status is :overdue).map(each => each.recalled)
}
