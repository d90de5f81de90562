// Goes through the register's bundles, to work out what each recipient was sent and still holds.
part of register

// Everyone who has been sent anything, with the name that they were last sent it under.
pub fn Register.recipient_names(self) -> Map<Number, Text> {
  claim every bundle in @bundles {
    every delivery in bundle.deliveries { result.has(delivery.to.number) }
  }

  var names = Map<Number, Text>()
  for bundle in @bundles {
    for delivery in bundle.deliveries { names[delivery.to.number] = delivery.to.name }
  }

  names
}

// The version that went out, by recipient, exhibit and bundle.
pub type VersionsSent = Map<(Number, Number, Number), Number>

pub spec fn Register.sent(
  self,
  recipient: Int,
  exhibit: Int,
  in_bundle: Int,
  version: Number,
) -> Bool {
  any bundle in @bundles {
    bundle.number == in_bundle and any delivery in bundle.deliveries {
      delivery.to.number == recipient and any update in delivery.updates {
        update.exhibit == exhibit and update.sent?.version == version
      }
    }
  }
}

pub fn Register.versions_sent(self) -> VersionsSent {
  claim every key, version in result { @sent(key.0, key.1, key.2, version) }

  var versions: VersionsSent = Map()
  for bundle in @bundles {
    for delivery in bundle.deliveries {
      for update in delivery.updates {
        sent = update.sent else continue
        versions[(delivery.to.number, update.exhibit, bundle.number)] = sent.version
      }
    }
  }

  versions
}

// An update, with the number of the bundle that it was in.
data Issued { bundle: Number, update: Update }

spec fn issued_in(deliveries: [Delivery], bundle: Number, recipient: Int) -> [Issued] {
  deliveries.flat_map(delivery => {
    if delivery.to.number == recipient {
      delivery.updates.map(update => Issued { bundle, update })
    } else {
      []
    }
  })
}

spec fn history_of(bundles: [Bundle], recipient: Int) -> [Issued] {
  bundles.flat_map(bundle => issued_in(bundle.deliveries, bundle.number, recipient))
}

fn Register.issued_to(self, recipient: Number) -> List<Issued> {
  claim result == history_of(@bundles, recipient)

  @bundles.flat_map(bundle => bundle.issued_to(recipient))
}

fn Bundle.issued_to(self, recipient: Number) -> List<Issued> {
  claim result == issued_in(@deliveries, @number, recipient)

  var issued = List<Issued>()
  for delivery in @deliveries {
    if delivery.to.number != recipient { continue }
    issued += delivery.updates.map(update => Issued { bundle: @number, update })
  }

  issued
}

// The copy of a page that an update sends, if that's one of its pages.
spec fn copy_of(issued: Issued, versions: [Version], page: Int) -> PageCopy? {
  version = try versions.get((try issued.update.sent).version - 1)
  PageCopy { bundle: issued.bundle, view: try version.views.get(page - 1) }
}

spec fn copies_sent(pages: [Number], page: Int, sent: PageCopy?) -> [PageCopy] {
  pages.filter_map(each => if each == page { sent } else { none })
}

spec fn copies_kept(copies: [PageCopy], recalls: [Recall], page: Int) -> [PageCopy] {
  copies.filter(held => not recalls_copy(recalls, page, held.bundle))
}

spec fn copies_after(
  history: [Issued],
  versions: [Version],
  exhibit: Int,
  page: Int,
) -> [PageCopy] {
  last = history.last() else return []
  earlier = copies_after(history[..history.size - 1], versions, exhibit, page)
  if last.update.exhibit != exhibit { return earlier }
  copies_kept(earlier, last.update.recalls, page)
    + copies_sent(last.update.pages(), page, copy_of(last, versions, page))
}

// The copies of a page that the recipient was sent and that weren't recalled since, oldest first.
pub spec fn Register.copies_held(self, recipient: Int, exhibit: Int, page: Int) -> [PageCopy] {
  opaque

  copies_after(history_of(@bundles, recipient), @versions(exhibit), exhibit, page)
}

// A copy that went out counts as held until some bundle recalls it from that recipient, even if it
// has been replaced.
pub proof fn no_copy_is_forgotten(
  register: Register,
  bundle: Bundle,
  delivery: Delivery,
  update: Update,
  page: Number,
  view: View,
) {
  require register.bundles.has(bundle)
    and bundle.deliveries.has(delivery)
    and delivery.updates.has(update)
  require update.sent is some(sent)
    and sent.pages.has(page)
    and register.versions(update.exhibit).get(sent.version - 1) is some(version)
    and version.views.get(page - 1) == view
  require every other in register.bundles {
    not other.recalls(delivery.to.number, update.exhibit, page, bundle.number)
  }

  claim register.copies_held(delivery.to.number, update.exhibit, page)
    .has(PageCopy { bundle: bundle.number, view })

  issued = Issued { bundle: bundle.number, update }
  history = history_of(register.bundles, delivery.to.number)
  history_has_each_update(register.bundles, delivery.to.number)
  a_copy_stays(history, register.versions(update.exhibit), issued, page, PageCopy {
    bundle: bundle.number,
    view,
  })
}

spec fn last_version_in(history: [Issued], exhibit: Int, page: Int) -> Number? {
  last = history.last() else return none
  if last.update.exhibit == exhibit and any each in last.update.pages() { each == page } {
    return last.update.sent?.version
  }

  last_version_in(history[..history.size - 1], exhibit, page)
}

// The version in which the recipient was last sent a page, whether or not that copy was recalled.
pub spec fn Register.last_version_sent(self, recipient: Int, exhibit: Int, page: Int) -> Number? {
  opaque

  last_version_in(history_of(@bundles, recipient), exhibit, page)
}

// Has each exhibit and page that the recipient has ever been sent.
pub fn Register.last_versions_sent(self, recipient: Number) -> Map<(Number, Number), Number> {
  claim every exhibit: Number {
    every page: Number {
      result.get((exhibit, page)) == @last_version_sent(recipient, exhibit, page)
    }
  }

  history = @issued_to(recipient)
  var versions = Map<(Number, Number), Number>()
  for at, issued in history {
    invariant every exhibit: Number {
      every page: Number {
        versions.get((exhibit, page)) == last_version_in(history[..at], exhibit, page)
      }
    }

    sent = issued.update.sent else continue
    spec before = versions
    for done, page in sent.pages {
      invariant every key: (Number, Number) {
        is_sent = key.0 == issued.update.exhibit and sent.pages[..done].has(key.1)
        versions.get(key) == if is_sent { sent.version } else { before.get(key) }
      }

      versions[(issued.update.exhibit, page)] = sent.version
    }
  }

  versions
}

pub spec fn copies_in(held: Map<Number, Holding>, exhibit: Number, page: Int) -> [PageCopy] {
  holding = held.get(exhibit) else return []
  holding.copies(page)
}

// What the recipient holds of each exhibit that they've ever been sent.
pub fn Register.holdings_of(self, recipient: Number, catalog: Catalog) -> Map<Number, Holding> {
  proved require @has_catalog(catalog)
  claim every exhibit: Number {
    every page: Number {
      copies_in(result, exhibit, page) == @copies_held(recipient, exhibit, page)
    }
  }

  history = @issued_to(recipient)
  var held = Map<Number, Holding>()
  for at, issued in history {
    invariant every exhibit: Number {
      every page: Number {
        copies_in(held, exhibit, page)
          == copies_after(history[..at], @versions(exhibit), exhibit, page)
      }
    }

    exhibit = issued.update.exhibit
    edit holding = held.get_or_insert_by(exhibit, () => Holding(catalog.page_count(exhibit)))
    apply(edit holding, issued, catalog)
  }

  held
}

fn apply(edit holding: Holding, issued: Issued, catalog: Catalog) {
  spec versions = catalog.versions(issued.update.exhibit)
  claim every page: Number {
    holding.copies(page)
      == copies_kept((old holding).copies(page), issued.update.recalls, page)
        + copies_sent(issued.update.pages(), page, copy_of(issued, versions, page))
  }

  recalls = issued.update.recalls
  for at, recall in recalls {
    invariant holding.pages.size == old holding.pages.size
    invariant every index, copies in old holding.pages {
      holding.pages[index] == copies_kept(copies, recalls[..at], index + 1)
    }

    holding.give_back(recall)
    prove every index, copies in old holding.pages {
      holding.pages[index] == copies_kept(copies, recalls[..at + 1], index + 1)
    } by {
      recalls_add_up(copies, recalls, at, index + 1)
    }
  }

  sent = issued.update.sent else return
  version = catalog.version(issued.update.exhibit, sent.version)
  spec kept = holding
  for at, page in sent.pages {
    invariant every each: Number {
      holding.copies(each)
        == kept.copies(each) + copies_sent(sent.pages[..at], each, copy_of(issued, versions, each))
    }

    holding.receive(page, PageCopy { bundle: issued.bundle, view: version.view(page) })
  }
}
