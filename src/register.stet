// The saved record of every bundle. It holds none of an exhibit's text, and no order's phrases.
part register/catalog, proofs/register

import json { Json }
import time { Date }
import ./audiences { Audience }
import ./deadlines { due_after, usual_days }
import ./exhibits { Number }
import ./holdings { Holding, PageCopy, Recall, recalls_copy }
import ./views { View }

// One way in which an exhibit has been shown. Each exhibit's versions are numbered in the order of
// their first use.
pub data Version { exhibit: Number, sha256: Text, views: List<View> }

pub data Sent { version: Number, pages: List<Number>, is_replacement: Bool }

// An exhibit's overdue copies on one earlier notice.
pub data Reminder { notice: Number, due: Date, copies: List<Recall> }

pub spec fn Reminder.has(self, notice: Int, due: Date, recall: Recall) -> Bool {
  @notice == notice and @due == due and recalls_copy(@copies, recall.page, recall.bundle)
}

// What one bundle did about one exhibit for one recipient.
pub data Update {
  exhibit: Number,
  recalls: List<Recall>,
  sent: Sent?,
  reminders: List<Reminder> = [],
}

pub spec fn Update.pages(self) -> [Number] { @sent?.pages else [] }

pub fn Update.is_empty(self) -> Bool {
  @recalls.is_empty() and @sent is none and @reminders.is_empty()
}

// Someone who has been taken off the list has no audience.
pub data Addressee { number: Number, name: Text, audience: Audience? }

// `due` is the date on the recall notice. Notices didn't always give one.
pub data Delivery { to: Addressee, updates: List<Update>, due: Date? = none }

pub fn Delivery.due_date(self, sent: Date) -> Date { @due else due_after(sent, usual_days) }

pub fn Delivery.has_recalls(self) -> Bool {
  claim result == any update in @updates { update.recalls.size > 0 }

  @updates.any(update => not update.recalls.is_empty())
}

pub fn Delivery.has_reminders(self) -> Bool {
  claim result == any update in @updates { update.reminders.size > 0 }

  @updates.any(update => not update.reminders.is_empty())
}

// Whether each update sends, recalls or reminds of some page.
pub spec fn Delivery.has_no_idle_update(self) -> Bool {
  opaque

  every update in @updates {
    update.pages().size > 0
      or update.recalls.size > 0
      or any reminder in update.reminders { reminder.copies.size > 0 }
  }
}

pub spec fn Delivery.recalls(self, exhibit: Int, page: Int, from: Int) -> Bool {
  any update in @updates {
    update.exhibit == exhibit and recalls_copy(update.recalls, page, from)
  }
}

pub spec fn Delivery.reminds(self, notice: Int, due: Date, exhibit: Int, recall: Recall) -> Bool {
  any update in @updates {
    update.exhibit == exhibit
      and any reminder in update.reminders { reminder.has(notice, due, recall) }
  }
}

pub spec fn Delivery.sends(self, exhibit: Int, page: Int) -> Bool {
  any update in @updates {
    update.exhibit == exhibit and any each in update.pages() { each == page }
  }
}

pub data Bundle {
  number: Number,
  date: Date,
  new_versions: List<Version>,
  deliveries: List<Delivery>,
}

pub spec fn Bundle.recalls(self, recipient: Int, exhibit: Int, page: Int, from: Int) -> Bool {
  any delivery in @deliveries {
    delivery.to.number == recipient and delivery.recalls(exhibit, page, from)
  }
}

pub spec fn Bundle.sends(self, recipient: Int, exhibit: Int, page: Int) -> Bool {
  any delivery in @deliveries {
    delivery.to.number == recipient and delivery.sends(exhibit, page)
  }
}

pub type Register { pub readonly bundles: List<Bundle> }

Register is Json { is_saved = true }

pub data Damaged { reason: Text }

pub fn Register.new() -> Register { Register { bundles: [] } }

pub fn Register.next_number(self) -> Number { @bundles.size + 1 }

pub fn Register.add(edit self, take bundle: Bundle) {
  require bundle.number == @next_number()
  claim @bundles == old @bundles + [old bundle]

  // So every version keeps its number.
  claim every exhibit: Number {
    @versions(exhibit)
      == (old self).versions(exhibit) + versions_of((old bundle).new_versions, exhibit)
  }

  @bundles.push(bundle)
}

// Everyone who has been sent anything, with the name that they were last sent it under.
pub fn Register.recipient_names(self) -> Map<Number, Text> {
  claim every bundle in @bundles {
    every delivery in bundle.deliveries { result.has(delivery.to.number) }
  }

  var names = Map<Number, Text>()
  for bundle in @bundles {
    for delivery in bundle.deliveries { names[delivery.to.number] = delivery.to.name }
  }

  names
}

// The version that went out, by recipient, exhibit and bundle.
pub type VersionsSent = Map<(Number, Number, Number), Number>

pub spec fn Register.sent(
  self,
  recipient: Int,
  exhibit: Int,
  in_bundle: Int,
  version: Number,
) -> Bool {
  any bundle in @bundles {
    bundle.number == in_bundle and any delivery in bundle.deliveries {
      delivery.to.number == recipient and any update in delivery.updates {
        update.exhibit == exhibit and update.sent?.version == version
      }
    }
  }
}

pub fn Register.versions_sent(self) -> VersionsSent {
  claim every key, version in result { @sent(key.0, key.1, key.2, version) }

  var versions: VersionsSent = Map()
  for bundle in @bundles {
    for delivery in bundle.deliveries {
      for update in delivery.updates {
        sent = update.sent else continue
        versions[(delivery.to.number, update.exhibit, bundle.number)] = sent.version
      }
    }
  }

  versions
}

// An update, with the number of the bundle that it was in.
data Issued { bundle: Number, update: Update }

spec fn issued_in(deliveries: [Delivery], bundle: Number, recipient: Int) -> [Issued] {
  deliveries.flat_map(delivery => {
    if delivery.to.number == recipient {
      delivery.updates.map(update => Issued { bundle, update })
    } else {
      []
    }
  })
}

spec fn history_of(bundles: [Bundle], recipient: Int) -> [Issued] {
  bundles.flat_map(bundle => issued_in(bundle.deliveries, bundle.number, recipient))
}

fn Register.issued_to(self, recipient: Number) -> List<Issued> {
  claim result == history_of(@bundles, recipient)

  @bundles.flat_map(bundle => bundle.issued_to(recipient))
}

fn Bundle.issued_to(self, recipient: Number) -> List<Issued> {
  claim result == issued_in(@deliveries, @number, recipient)

  var issued = List<Issued>()
  for delivery in @deliveries {
    if delivery.to.number != recipient { continue }
    issued += delivery.updates.map(update => Issued { bundle: @number, update })
  }

  issued
}

// The copy of a page that an update sends, if that's one of its pages.
spec fn copy_of(issued: Issued, versions: [Version], page: Int) -> PageCopy? {
  version = try versions.get((try issued.update.sent).version - 1)
  PageCopy { bundle: issued.bundle, view: try version.views.get(page - 1) }
}

spec fn copies_sent(pages: [Number], page: Int, sent: PageCopy?) -> [PageCopy] {
  pages.filter_map(each => if each == page { sent } else { none })
}

spec fn copies_kept(copies: [PageCopy], recalls: [Recall], page: Int) -> [PageCopy] {
  copies.filter(held => not recalls_copy(recalls, page, held.bundle))
}

spec fn copies_after(
  history: [Issued],
  versions: [Version],
  exhibit: Int,
  page: Int,
) -> [PageCopy] {
  last = history.last() else return []
  earlier = copies_after(history[..history.size - 1], versions, exhibit, page)
  if last.update.exhibit != exhibit { return earlier }
  copies_kept(earlier, last.update.recalls, page)
    + copies_sent(last.update.pages(), page, copy_of(last, versions, page))
}

// The copies of a page that the recipient was sent and that weren't recalled since, oldest first.
pub spec fn Register.copies_held(self, recipient: Int, exhibit: Int, page: Int) -> [PageCopy] {
  opaque

  copies_after(history_of(@bundles, recipient), @versions(exhibit), exhibit, page)
}

// A copy that went out counts as held until some bundle recalls it from that recipient, even if it
// has been replaced.
pub proof fn no_copy_is_forgotten(
  register: Register,
  bundle: Bundle,
  delivery: Delivery,
  update: Update,
  page: Number,
  view: View,
) {
  require register.bundles.has(bundle)
    and bundle.deliveries.has(delivery)
    and delivery.updates.has(update)
  require update.sent is some(sent)
    and sent.pages.has(page)
    and register.versions(update.exhibit).get(sent.version - 1) is some(version)
    and version.views.get(page - 1) == view
  require every other in register.bundles {
    not other.recalls(delivery.to.number, update.exhibit, page, bundle.number)
  }

  claim register.copies_held(delivery.to.number, update.exhibit, page)
    .has(PageCopy { bundle: bundle.number, view })

  issued = Issued { bundle: bundle.number, update }
  history = history_of(register.bundles, delivery.to.number)
  history_has_each_update(register.bundles, delivery.to.number)
  a_copy_stays(history, register.versions(update.exhibit), issued, page, PageCopy {
    bundle: bundle.number,
    view,
  })
}

spec fn last_version_in(history: [Issued], exhibit: Int, page: Int) -> Number? {
  last = history.last() else return none
  if last.update.exhibit == exhibit and any each in last.update.pages() { each == page } {
    return last.update.sent?.version
  }

  last_version_in(history[..history.size - 1], exhibit, page)
}

// The version in which the recipient was last sent a page, whether or not that copy was recalled.
pub spec fn Register.last_version_sent(self, recipient: Int, exhibit: Int, page: Int) -> Number? {
  opaque

  last_version_in(history_of(@bundles, recipient), exhibit, page)
}

// Has each exhibit and page that the recipient has ever been sent.
pub fn Register.last_versions_sent(self, recipient: Number) -> Map<(Number, Number), Number> {
  claim every exhibit: Number {
    every page: Number {
      result.get((exhibit, page)) == @last_version_sent(recipient, exhibit, page)
    }
  }

  history = @issued_to(recipient)
  var versions = Map<(Number, Number), Number>()
  for at, issued in history {
    invariant every exhibit: Number {
      every page: Number {
        versions.get((exhibit, page)) == last_version_in(history[..at], exhibit, page)
      }
    }

    sent = issued.update.sent else continue
    spec before = versions
    for done, page in sent.pages {
      invariant every key: (Number, Number) {
        is_sent = key.0 == issued.update.exhibit and sent.pages[..done].has(key.1)
        versions.get(key) == if is_sent { sent.version } else { before.get(key) }
      }

      versions[(issued.update.exhibit, page)] = sent.version
    }
  }

  versions
}

pub spec fn copies_in(held: Map<Number, Holding>, exhibit: Number, page: Int) -> [PageCopy] {
  holding = held.get(exhibit) else return []
  holding.copies(page)
}

// What the recipient holds of each exhibit that they've ever been sent.
pub fn Register.holdings_of(self, recipient: Number, catalog: Catalog) -> Map<Number, Holding> {
  proved require @has_catalog(catalog)
  claim every exhibit: Number {
    every page: Number {
      copies_in(result, exhibit, page) == @copies_held(recipient, exhibit, page)
    }
  }

  history = @issued_to(recipient)
  var held = Map<Number, Holding>()
  for at, issued in history {
    invariant every exhibit: Number {
      every page: Number {
        copies_in(held, exhibit, page)
          == copies_after(history[..at], @versions(exhibit), exhibit, page)
      }
    }

    exhibit = issued.update.exhibit
    edit holding = held.get_or_insert_by(exhibit, () => Holding(catalog.page_count(exhibit)))
    apply(edit holding, issued, catalog)
  }

  held
}

fn apply(edit holding: Holding, issued: Issued, catalog: Catalog) {
  spec versions = catalog.versions(issued.update.exhibit)
  claim every page: Number {
    holding.copies(page)
      == copies_kept((old holding).copies(page), issued.update.recalls, page)
        + copies_sent(issued.update.pages(), page, copy_of(issued, versions, page))
  }

  recalls = issued.update.recalls
  for at, recall in recalls {
    invariant holding.pages.size == old holding.pages.size
    invariant every index, copies in old holding.pages {
      holding.pages[index] == copies_kept(copies, recalls[..at], index + 1)
    }

    holding.give_back(recall)
    prove every index, copies in old holding.pages {
      holding.pages[index] == copies_kept(copies, recalls[..at + 1], index + 1)
    } by {
      recalls_add_up(copies, recalls, at, index + 1)
    }
  }

  sent = issued.update.sent else return
  spec kept = holding
  for at, page in sent.pages {
    invariant every each: Number {
      holding.copies(each)
        == kept.copies(each) + copies_sent(sent.pages[..at], each, copy_of(issued, versions, each))
    }

    view = catalog.view(issued.update.exhibit, sent.version, page)
    holding.receive(page, PageCopy { bundle: issued.bundle, view })
  }
}

pub fn Register.encode(self) -> Text {
  claim json.spells(result, self)

  json.encode(self)
}

pub fn Register.decode(saved: [u8]) -> Register {
  claim every original: Register {
    if succeeds and json.spells(saved, original) { result == original }
  }

  claim if succeeds {
    every index, bundle in result.bundles { bundle.number == index + 1 }
  }

  register = json.decode_saved<Register>(saved) catch e { fail Damaged { reason: "{e}" } }
  catalog = register.catalog()
  for index, bundle in register.bundles {
    if bundle.number != index + 1 { fail Damaged { reason: "bundle {index + 1} is missing" } }
    if not bundle.agrees_with(catalog) {
      fail Damaged { reason: "bundle {bundle.number} names an unknown version or page" }
    }
  }

  register
}

fn Bundle.agrees_with(self, catalog: Catalog) -> Bool {
  @new_versions.all(version => version.views.size == catalog.page_count(version.exhibit))
    and @deliveries.all(delivery => delivery.updates.all(update => update.agrees_with(catalog)))
}

fn Update.agrees_with(self, catalog: Catalog) -> Bool {
  versions = catalog.versions(@exhibit)
  if versions.is_empty() { return false }
  last_page = catalog.page_count(@exhibit)
  if @recalls.any(recall => recall.page > last_page) { return false }
  sent = @sent else return true
  sent.version <= versions.size and sent.pages.all(page => page <= last_page)
}
