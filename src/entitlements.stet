// Which version of each exhibit each audience may have on a date.
import time { Date }
import ./audiences { Audience }
import ./exhibits { Number }
import ./inquiry { Inquiry }
import ./redaction
import ./register { Catalog, Version }
import ./views { View }

pub data Entitlement { version: Number, views: List<View> }

pub type Entitlements {
  granted: Map<(Audience, Number), Entitlement> = Map(),
  // The versions that nobody has been sent before.
  pub readonly new_versions: List<Version> = [],
}

pub fn Entitlements.new(inquiry: Inquiry, catalog: Catalog, date: Date) -> Entitlements {
  audiences = Set.of(inquiry.recipients.map(recipient => recipient.audience))
  var entitlements = Entitlements {}
  for exhibit in inquiry.exhibits {
    findings = redaction.find_all(exhibit, inquiry.orders)
    var versions: List<Version> = copy (catalog.get(exhibit.number) else [])
    for audience in audiences {
      if not inquiry.is_released_to(audience, exhibit.number, date) { continue }
      views = redaction.allowed_views(exhibit, findings, audience, date)
      version = Version { exhibit: exhibit.number, sha256: exhibit.sha256, views }
      index = versions.find(version) else versions.size
      if index == versions.size {
        versions.push(version)
        entitlements.new_versions.push(version)
      }

      entitlements.granted[(audience, exhibit.number)] = Entitlement { version: index + 1, views }
    }
  }

  entitlements
}

// Someone with no audience is entitled to nothing.
pub fn Entitlements.get(self, audience: Audience?, exhibit: Number) -> Entitlement? {
  @granted.get((try audience, exhibit))
}
