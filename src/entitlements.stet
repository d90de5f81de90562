// Which version of each exhibit each audience may have on a date.
import time { Date }
import ./audiences { Audience }
import ./exhibits { Number }
import ./inquiry { Inquiry, is_due }
import ./redaction { are_allowed }
import ./register { Catalog, Version, versions_of }
import ./views { View, hides }

pub data Entitlement { version: Number, views: List<View> }

pub type Entitlements {
  granted: Map<(Audience, Number), Entitlement> = Map(),
  // The versions that nobody has been sent before.
  pub readonly new_versions: List<Version> = [],
}

// Whether the exhibit is due to the audience, and this version shows just what they may see of it.
pub spec fn is_right_version(
  version: Version,
  number: Number,
  inquiry: Inquiry,
  audience: Audience,
  date: Date,
) -> Bool {
  opaque

  is_due(inquiry, audience, number, date) and any exhibit in inquiry.exhibits {
    exhibit.number == number
      and exhibit.sha256 == version.sha256
      and are_allowed(version.views, exhibit, inquiry.orders, audience, date)
  }
}

// Each entitlement has the right views, under the number that the register will know them by.
pub spec fn Entitlements.are_right(self, inquiry: Inquiry, catalog: Catalog, date: Date) -> Bool {
  every audience: Audience {
    every number: Number {
      if @granted.get((audience, number)) is some(entitlement) {
        versions = catalog.versions(number) + versions_of(@new_versions, number)
        versions.get(entitlement.version - 1) is some(version)
          and version.views == entitlement.views
          and is_right_version(version, number, inquiry, audience, date)
      }
    }
  }
}

pub spec fn Entitlements.cover(self, number: Number, inquiry: Inquiry, date: Date) -> Bool {
  every recipient in inquiry.recipients {
    if is_due(inquiry, recipient.audience, number, date) {
      @granted.has((recipient.audience, number))
    }
  }
}

pub fn Entitlements.new(inquiry: Inquiry, catalog: Catalog, date: Date) -> Entitlements {
  claim result.are_right(inquiry, catalog, date)
  claim every exhibit in inquiry.exhibits { result.cover(exhibit.number, inquiry, date) }

  audiences = Set.of(inquiry.recipients.map(recipient => recipient.audience))
  var entitlements = Entitlements {}
  for at, exhibit in inquiry.exhibits {
    invariant entitlements.are_right(inquiry, catalog, date)
    invariant every done in inquiry.exhibits[..at] {
      entitlements.cover(done.number, inquiry, date)
    }

    invariant every i in at..inquiry.exhibits.size {
      versions_of(entitlements.new_versions, inquiry.exhibits[i].number).is_empty()
    }

    prove every i in at + 1..inquiry.exhibits.size { inquiry.exhibits[i].number != exhibit.number }
    findings = redaction.find_all(exhibit, inquiry.orders)
    var versions: List<Version> = copy catalog.versions(exhibit.number)
    for audience in audiences {
      invariant entitlements.are_right(inquiry, catalog, date)
      invariant every done in inquiry.exhibits[..at] {
        entitlements.cover(done.number, inquiry, date)
      }

      invariant every i in at + 1..inquiry.exhibits.size {
        versions_of(entitlements.new_versions, inquiry.exhibits[i].number).is_empty()
      }

      invariant versions
        == catalog.versions(exhibit.number) + versions_of(entitlements.new_versions, exhibit.number)
      invariant every each in audiences {
        if not _rest.has(each) and is_due(inquiry, each, exhibit.number, date) {
          entitlements.granted.has((each, exhibit.number))
        }
      }

      if not inquiry.is_released_to(audience, exhibit.number, date) { continue }
      views = redaction.allowed_views(exhibit, findings, audience, date)
      version = Version { exhibit: exhibit.number, sha256: exhibit.sha256, views }
      prove is_right_version(version, exhibit.number, inquiry, audience, date)
      entitlements.grant(audience, version, edit versions)
    }
  }

  entitlements
}

// `versions` has the exhibit's versions so far, and gets this one if it's new.
fn Entitlements.grant(
  edit self,
  audience: Audience,
  version: Version,
  edit versions: List<Version>,
) {
  claim if (old versions).has(version) {
    versions == old versions and @new_versions == old @new_versions
  } else {
    versions == old versions + [version] and @new_versions == old @new_versions + [version]
  }

  claim @granted.get((audience, version.exhibit)) is some(entitlement)
    and entitlement.views == version.views
    and versions.get(entitlement.version - 1) == version
  claim every key: (Audience, Number) {
    key == (audience, version.exhibit) or @granted.get(key) == (old @granted).get(key)
  }

  index = versions.find(version) else versions.size
  if index == versions.size {
    versions.push(version)
    @new_versions.push(version)
  }

  @granted[(audience, version.exhibit)] = Entitlement { version: index + 1, views: version.views }
}

// Someone with no audience is entitled to nothing.
pub fn Entitlements.get(self, audience: Audience?, exhibit: Number) -> read Entitlement? {
  @granted.get((try audience, exhibit))
}

// Whether a copy of the page hides all that the entitlement does.
pub spec fn is_covered(view: View, page: Int, entitlement: Entitlement?) -> Bool {
  allowed = entitlement else return false
  required = allowed.views.get(page - 1) else return false
  every at: Int {
    if hides(required, at) { hides(view, at) }
  }
}

// Whether the audience may hold a copy that has this view of the page.
pub fn Entitlements.allow(
  self,
  view: View,
  audience: Audience?,
  exhibit: Number,
  page: Number,
) -> Bool {
  claim result == is_covered(view, page, @get(audience, exhibit))

  entitlement = @get(audience, exhibit) else return false
  not view.reveals_more_than(entitlement.views[page - 1])
}
