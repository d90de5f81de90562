// The titles that a bundle's covers give. They're kept out of the Bundle, since that's recorded.
import time { Date }
import ./audiences { Audience }
import ./exhibits { Number }
import ./inquiry { Inquiry }
import ./register { Addressee, Bundle, Delivery }

// Each title is redacted once for a whole audience.
pub type Titles { redacted: Map<(Audience, Number), Text> }

pub fn Titles.empty() -> Titles { Titles { redacted: Map() } }

// Covers and reports both ask this, so they agree. Someone who is off the list gets no title.
pub fn Titles.get(self, to: Addressee, exhibit: Number) -> read Text? {
  @redacted.get((try to.audience, exhibit))
}

// Whether these have the title of each of the delivery's exhibits, as its audience may see it.
pub spec fn are_for(titles: Titles, delivery: Delivery, inquiry: Inquiry, date: Date) -> Bool {
  opaque

  audience = delivery.to.audience else return true
  every update in delivery.updates {
    titles.redacted.get((audience, update.exhibit))
      == inquiry.title_for(audience, update.exhibit, date)
  }
}

pub fn for_bundle(bundle: Bundle, inquiry: Inquiry) -> Titles {
  claim every delivery in bundle.deliveries { are_for(result, delivery, inquiry, bundle.date) }

  var redacted = Map<(Audience, Number), Text>()
  for (audience, exhibit) in wanted_by(bundle) {
    title = inquiry.title_for(audience, exhibit, bundle.date) else continue
    redacted[(audience, exhibit)] = title
  }

  Titles { redacted }
}

fn wanted_by(bundle: Bundle) -> Set<(Audience, Number)> {
  claim every delivery in bundle.deliveries {
    if delivery.to.audience is some(audience) {
      every update in delivery.updates { result.has((audience, update.exhibit)) }
    }
  }

  var wanted = Set<(Audience, Number)>()
  for delivery in bundle.deliveries {
    audience = delivery.to.audience else continue
    for update in delivery.updates { wanted.add((audience, update.exhibit)) }
  }

  wanted
}

pub data Title { exhibit: Number, text: Text }

// Whether these are the titles of the delivery's own exhibits, as its audience may see them, and no
// others.
pub spec fn are_listed(listed: [Title], delivery: Delivery, inquiry: Inquiry, date: Date) -> Bool {
  opaque

  audience = delivery.to.audience else return listed.is_empty()
  every title: Title {
    listed.has(title) == any update in delivery.updates {
      update.exhibit == title.exhibit
        and inquiry.title_for(audience, update.exhibit, date) == title.text
    }
  }
}

pub fn on_cover(delivery: Delivery, titles: Titles) -> List<Title> {
  claim every inquiry: Inquiry {
    every date: Date {
      if are_for(titles, delivery, inquiry, date) { are_listed(result, delivery, inquiry, date) }
    }
  }

  delivery.updates.filter_map(update => {
    Title { exhibit: update.exhibit, text: try titles.get(delivery.to, update.exhibit) }
  })
}
