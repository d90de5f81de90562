// The titles that a bundle's covers give. They're kept out of the Bundle, since that's recorded.
import time { Date }
import ./audiences { Audience }
import ./exhibits { Number }
import ./inquiry { Inquiry }
import ./register { Bundle, Delivery }

// Redacted titles, by audience and exhibit. Each is worked out once for a whole audience.
pub type Titles = Map<(Audience?, Number), Text>

pub spec fn are_for(titles: Titles, delivery: Delivery, inquiry: Inquiry, date: Date) -> Bool {
  opaque

  audience = delivery.to.audience
  every update in delivery.updates {
    titles.get((audience, update.exhibit)) == inquiry.title_for(audience, update.exhibit, date)
  }
}

spec fn are_right(
  titles: Titles,
  tried: Set<(Audience?, Number)>,
  inquiry: Inquiry,
  date: Date,
) -> Bool {
  (every key, _ in titles { tried.has(key) })
    and every key in tried { titles.get(key) == inquiry.title_for(key.0, key.1, date) }
}

pub fn for_bundle(bundle: Bundle, inquiry: Inquiry) -> Titles {
  claim every delivery in bundle.deliveries { are_for(result, delivery, inquiry, bundle.date) }

  var titles: Titles = Map(), tried = Set<(Audience?, Number)>()
  for at, delivery in bundle.deliveries {
    invariant are_right(titles, tried, inquiry, bundle.date)

    audience = delivery.to.audience
    for index, update in delivery.updates {
      invariant are_right(titles, tried, inquiry, bundle.date)
      invariant every done in bundle.deliveries[..at] {
        are_for(titles, done, inquiry, bundle.date)
      }

      invariant every done in delivery.updates[..index] {
        titles.get((audience, done.exhibit))
          == inquiry.title_for(audience, done.exhibit, bundle.date)
      }

      if tried.has((audience, update.exhibit)) { continue }
      tried.add((audience, update.exhibit))
      title = inquiry.title_for(audience, update.exhibit, bundle.date) else continue
      titles[(audience, update.exhibit)] = title
    }
  }

  titles
}

pub data Title { exhibit: Number, text: Text }

// Whether these are the titles of the delivery's own exhibits, as its audience may see them, and no
// others.
pub spec fn are_listed(listed: [Title], delivery: Delivery, inquiry: Inquiry, date: Date) -> Bool {
  opaque

  every title: Title {
    listed.has(title) == any update in delivery.updates {
      update.exhibit == title.exhibit
        and inquiry.title_for(delivery.to.audience, update.exhibit, date) == title.text
    }
  }
}

pub fn on_cover(delivery: Delivery, titles: Titles) -> List<Title> {
  claim every inquiry: Inquiry {
    every date: Date {
      if are_for(titles, delivery, inquiry, date) { are_listed(result, delivery, inquiry, date) }
    }
  }

  delivery.updates.filter_map(update => {
    Title { exhibit: update.exhibit, text: try titles.get((delivery.to.audience, update.exhibit)) }
  })
}
