// Writes the register as JSON, and checks it as it's read back.
part of register

pub data Damaged { reason: Text }

pub fn Register.encode(self) -> Text {
  claim json.spells(result, self)

  json.encode(self)
}

pub fn Register.decode(saved: [u8]) -> Register {
  claim every original: Register {
    if succeeds and json.spells(saved, original) { result == original }
  }

  claim if succeeds {
    every index, bundle in result.bundles { bundle.number == index + 1 }
  }

  register = json.decode_saved<Register>(saved) catch e { fail Damaged { reason: "{e}" } }
  catalog = register.catalog()
  for index, bundle in register.bundles {
    if bundle.number != index + 1 { fail Damaged { reason: "bundle {index + 1} is missing" } }
    if not bundle.agrees_with(catalog) {
      fail Damaged { reason: "bundle {bundle.number} names an unknown version or page" }
    }
  }

  register
}

fn Bundle.agrees_with(self, catalog: Catalog) -> Bool {
  @new_versions.all(version => version.views.size == catalog.page_count(version.exhibit))
    and @deliveries.all(delivery => delivery.updates.all(update => update.agrees_with(catalog)))
}

fn Update.agrees_with(self, catalog: Catalog) -> Bool {
  versions = catalog.versions(@exhibit)
  if versions.is_empty() { return false }
  last_page = catalog.page_count(@exhibit)
  if @recalls.any(recall => recall.page > last_page) { return false }
  sent = @sent else return true
  sent.version <= versions.size and sent.pages.all(page => page <= last_page)
}
