// Finds the pages of a bundle that show someone what their last copy hid. A slip in orders.txt
// looks just like an order that was lifted, so staff have to confirm these.
import ./exhibits { Number }
import ./obligations { uncovers, uncovers_nothing }
import ./register { Bundle, Catalog, Delivery, Register, versions_of }
import ./wording { numbered }

pub data Uncovered { recipient: Number, exhibit: Number, pages: List<Number> }

pub fn Uncovered.text(self) -> Text {
  "recipient {@recipient}, exhibit {@exhibit}: uncovers {numbered("page", @pages)}"
}

pub fn find(bundle: Bundle, earlier: Register) -> List<Uncovered> {
  claim result.is_empty() == uncovers_nothing(bundle, earlier)

  var updated = copy earlier
  updated.add(bundle)
  catalog = updated.catalog()
  bundle.deliveries
    .flat_map(delivery => find_in_delivery(delivery, bundle, earlier, catalog))
    .sorted_by(uncovered => (uncovered.recipient, uncovered.exhibit))
}

fn find_in_delivery(
  delivery: Delivery,
  bundle: Bundle,
  earlier: Register,
  catalog: Catalog,
) -> List<Uncovered> {
  proved require every exhibit: Number {
    catalog.versions(exhibit)
      == earlier.versions(exhibit) + versions_of(bundle.new_versions, exhibit)
  }

  claim result.is_empty() == every update in delivery.updates {
    every page: Number {
      not uncovers(update, page, delivery.to.number, bundle, earlier)
    }
  }

  last_versions = earlier.last_versions_sent(delivery.to.number)
  var found = List<Uncovered>()
  for update in delivery.updates {
    sent = update.sent else continue
    version = catalog.version(update.exhibit, sent.version)
    pages = sent.pages.filter(page => {
      last = last_versions.get((update.exhibit, page)) else return false
      version.view(page).reveals_more_than(catalog.version(update.exhibit, last).view(page))
    })

    if not pages.is_empty() {
      found.push(Uncovered { recipient: delivery.to.number, exhibit: update.exhibit, pages })
    }
  }

  found
}
