// Looks up the versions that the register's bundles have recorded.
part of register

// Each released exhibit's versions, in order.
pub type Catalog { by_exhibit: Map<Number, List<Version>> }

pub fn Register.catalog(self) -> Catalog {
  claim @has_catalog(result)

  var by_exhibit = Map<Number, List<Version>>()
  for index, bundle in @bundles {
    spec earlier = @bundles[..index].flat_map(each => each.new_versions)

    invariant every exhibit: Number {
      (by_exhibit.get(exhibit) else []) == versions_of(earlier, exhibit)
    }

    for at, version in bundle.new_versions {
      invariant every exhibit: Number {
        (by_exhibit.get(exhibit) else [])
          == versions_of(earlier + bundle.new_versions[..at], exhibit)
      }

      by_exhibit.get_or_insert(version.exhibit, []).push(version)
    }
  }

  Catalog { by_exhibit }
}

// An exhibit that has never been released has none.
pub fn Catalog.versions(self, exhibit: Number) -> [Version] { @by_exhibit.get(exhibit) else [] }

// `Register.decode` refuses a register that names a version or a page that it doesn't have.
pub fn Catalog.version(self, exhibit: Number, number: Number) -> read Version {
  @versions(exhibit).get(number - 1) else panic("a version that was sent is recorded")
}

pub fn Version.view(self, page: Number) -> read View { @views[page - 1] }

// All of an exhibit's versions have the same number of pages.
fn Catalog.page_count(self, exhibit: Number) -> Size { @version(exhibit, 1).views.size }

pub spec fn versions_of(versions: [Version], exhibit: Int) -> [Version] {
  versions.filter(version => version.exhibit == exhibit)
}

pub spec fn Register.versions(self, exhibit: Int) -> [Version] {
  versions_of(@bundles.flat_map(bundle => bundle.new_versions), exhibit)
}

pub spec fn Register.has_catalog(self, catalog: Catalog) -> Bool {
  every exhibit: Number { catalog.versions(exhibit) == @versions(exhibit) }
}
