// The saved record of every bundle. It holds none of an exhibit's text, and no order's phrases.
//
// This file has the types that are saved. Its parts look things up in them, and check them.
part register/catalog, register/checks, register/replay, proofs/register

import json { Json }
import time { Date }
import ./audiences { Audience }
import ./deadlines { due_after, usual_days }
import ./exhibits { Number }
import ./holdings { Holding, PageCopy, Recall, recalls_copy }
import ./views { View }

// One way in which an exhibit has been shown. Each exhibit's versions are numbered in the order of
// their first use.
pub data Version { exhibit: Number, sha256: Text, views: List<View> }

pub data Sent { version: Number, pages: List<Number>, is_replacement: Bool }

// An exhibit's overdue copies on one earlier notice.
pub data Reminder { notice: Number, due: Date, copies: List<Recall> }

pub spec fn Reminder.has(self, notice: Int, due: Date, recall: Recall) -> Bool {
  @notice == notice and @due == due and recalls_copy(@copies, recall.page, recall.bundle)
}

// What one bundle did about one exhibit for one recipient.
pub data Update {
  exhibit: Number,
  recalls: List<Recall>,
  sent: Sent?,
  reminders: List<Reminder> = [],
}

pub spec fn Update.pages(self) -> [Number] { @sent?.pages else [] }

pub fn Update.is_empty(self) -> Bool {
  @recalls.is_empty() and @sent is none and @reminders.is_empty()
}

// Someone who has been taken off the list has no audience.
pub data Addressee { number: Number, name: Text, audience: Audience? }

// `due` is the date on the recall notice. Notices didn't always give one.
pub data Delivery { to: Addressee, updates: List<Update>, due: Date? = none }

pub fn Delivery.due_date(self, sent: Date) -> Date { @due else due_after(sent, usual_days) }

pub fn Delivery.has_recalls(self) -> Bool {
  claim result == any update in @updates { update.recalls.size > 0 }

  @updates.any(update => not update.recalls.is_empty())
}

pub fn Delivery.has_reminders(self) -> Bool {
  claim result == any update in @updates { update.reminders.size > 0 }

  @updates.any(update => not update.reminders.is_empty())
}

// Whether each update sends, recalls or reminds of some page.
pub spec fn Delivery.has_no_idle_update(self) -> Bool {
  opaque

  every update in @updates {
    update.pages().size > 0
      or update.recalls.size > 0
      or any reminder in update.reminders { reminder.copies.size > 0 }
  }
}

pub spec fn Delivery.recalls(self, exhibit: Int, page: Int, from: Int) -> Bool {
  any update in @updates {
    update.exhibit == exhibit and recalls_copy(update.recalls, page, from)
  }
}

pub spec fn Delivery.reminds(self, notice: Int, due: Date, exhibit: Int, recall: Recall) -> Bool {
  any update in @updates {
    update.exhibit == exhibit
      and any reminder in update.reminders { reminder.has(notice, due, recall) }
  }
}

pub spec fn Delivery.sends(self, exhibit: Int, page: Int) -> Bool {
  any update in @updates {
    update.exhibit == exhibit and any each in update.pages() { each == page }
  }
}

pub data Bundle {
  number: Number,
  date: Date,
  new_versions: List<Version>,
  deliveries: List<Delivery>,
}

pub spec fn Bundle.recalls(self, recipient: Int, exhibit: Int, page: Int, from: Int) -> Bool {
  any delivery in @deliveries {
    delivery.to.number == recipient and delivery.recalls(exhibit, page, from)
  }
}

pub spec fn Bundle.sends(self, recipient: Int, exhibit: Int, page: Int) -> Bool {
  any delivery in @deliveries {
    delivery.to.number == recipient and delivery.sends(exhibit, page)
  }
}

pub type Register { pub readonly bundles: List<Bundle> }

Register is Json { is_saved = true }

pub fn Register.new() -> Register { Register { bundles: [] } }

pub fn Register.next_number(self) -> Number { @bundles.size + 1 }

pub fn Register.add(edit self, take bundle: Bundle) {
  require bundle.number == @next_number()
  claim @bundles == old @bundles + [old bundle]

  // So every version keeps its number.
  claim every exhibit: Number {
    @versions(exhibit)
      == (old self).versions(exhibit) + versions_of((old bundle).new_versions, exhibit)
  }

  @bundles.push(bundle)
}
