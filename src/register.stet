// The saved record of every bundle. It holds none of an exhibit's text, and no order's phrases.
import json { Json }
import time { Date }
import ./audiences { Audience }
import ./exhibits { Number }
import ./holdings { Holding, PageCopy, Recall }
import ./views { View }

// One way in which an exhibit has been shown. Each exhibit's versions are numbered in the order of
// their first use.
pub data Version { exhibit: Number, sha256: Text, views: List<View> }

pub data Sent { version: Number, pages: List<Number>, is_replacement: Bool }

// What one bundle did about one exhibit for one recipient.
pub data Update { exhibit: Number, recalls: List<Recall>, sent: Sent? }

pub fn Update.is_empty(self) -> Bool { @recalls.is_empty() and @sent is none }

// Someone who has been taken off the list has no audience.
pub data Addressee { number: Number, name: Text, audience: Audience? }

pub data Delivery { to: Addressee, updates: List<Update> }

pub fn Delivery.has_recalls(self) -> Bool { @updates.any(update => not update.recalls.is_empty()) }

pub data Bundle {
  number: Number,
  date: Date,
  new_versions: List<Version>,
  deliveries: List<Delivery>,
}

pub type Register { pub readonly bundles: List<Bundle> }

Register is Json { is_saved = true }

pub data Damaged { reason: Text }

// Each released exhibit's versions, in order.
pub type Catalog = Map<Number, List<Version>>

pub fn Register.new() -> Register { Register { bundles: [] } }

pub fn Register.next_number(self) -> Number { @bundles.size + 1 }

pub fn Register.add(edit self, take bundle: Bundle) {
  require bundle.number == @next_number()
  claim @bundles == old @bundles + [old bundle]

  @bundles.push(bundle)
}

pub fn Register.catalog(self) -> Catalog {
  var catalog: Catalog = Map()
  for bundle in @bundles {
    for version in bundle.new_versions { catalog.get_or_insert(version.exhibit, []).push(version) }
  }

  catalog
}

// Everyone who has been sent anything, with the name that they were last sent it under.
pub fn Register.recipient_names(self) -> Map<Number, Text> {
  claim every bundle in @bundles {
    every delivery in bundle.deliveries { result.has(delivery.to.number) }
  }

  var names = Map<Number, Text>()
  for bundle in @bundles {
    for delivery in bundle.deliveries { names[delivery.to.number] = delivery.to.name }
  }

  names
}

// What the recipient holds of each exhibit that they've ever been sent.
pub fn Register.holdings_of(self, recipient: Number, catalog: Catalog) -> Map<Number, Holding> {
  var held = Map<Number, Holding>()
  for bundle in @bundles {
    for delivery in bundle.deliveries {
      if delivery.to.number != recipient { continue }
      for update in delivery.updates {
        versions = catalog.get(update.exhibit) else panic("a sent exhibit has a version")
        edit holding = held.get_or_insert_by(update.exhibit, () => Holding(versions[0].views.size))
        apply(edit holding, update, bundle.number, versions)
      }
    }
  }

  held
}

fn apply(edit holding: Holding, update: Update, bundle: Number, versions: [Version]) {
  for recall in update.recalls { holding.give_back(recall) }

  sent = update.sent else return
  for page in sent.pages {
    holding.receive(page, PageCopy { bundle, view: versions[sent.version - 1].views[page - 1] })
  }
}

pub fn Register.encode(self) -> Text { json.encode(self) }

pub fn Register.decode(saved: [u8]) -> Register {
  register = json.decode_saved<Register>(saved) catch e { fail Damaged { reason: "{e}" } }
  catalog = register.catalog()
  for index, bundle in register.bundles {
    if bundle.number != index + 1 { fail Damaged { reason: "bundle {index + 1} is missing" } }
    if not bundle.agrees_with(catalog) {
      fail Damaged { reason: "bundle {bundle.number} names an unknown version or page" }
    }
  }

  register
}

fn Bundle.agrees_with(self, catalog: Catalog) -> Bool {
  @new_versions.all(version => version.views.size == page_count(catalog, version.exhibit))
    and @deliveries.all(delivery => delivery.updates.all(update => update.agrees_with(catalog)))
}

fn Update.agrees_with(self, catalog: Catalog) -> Bool {
  versions = catalog.get(@exhibit) else return false
  last_page = versions[0].views.size
  if @recalls.any(recall => recall.page > last_page) { return false }
  sent = @sent else return true
  sent.version <= versions.size and sent.pages.all(page => page <= last_page)
}

fn page_count(catalog: Catalog, exhibit: Number) -> Int? {
  (try catalog.get(exhibit))[0].views.size
}
