// The titles that a bundle's covers give. They're kept out of the Bundle, since that's recorded.
import ./audiences { Audience }
import ./exhibits { Number }
import ./inquiry { Inquiry }
import ./register { Bundle, Delivery }

// Redacted titles, by audience and exhibit. Each is searched once for a whole audience.
pub type Titles = Map<(Audience?, Number), Text>

pub fn for_bundle(bundle: Bundle, inquiry: Inquiry) -> Titles {
  var titles: Titles = Map()
  for delivery in bundle.deliveries {
    audience = delivery.to.audience
    for update in delivery.updates {
      if titles.has((audience, update.exhibit)) { continue }
      title = inquiry.title_for(audience, update.exhibit, bundle.date) else continue
      titles[(audience, update.exhibit)] = title
    }
  }

  titles
}

pub data Title { exhibit: Number, text: Text }

pub fn on_cover(delivery: Delivery, titles: Titles) -> List<Title> {
  delivery.updates.filter_map(update => {
    Title { exhibit: update.exhibit, text: try titles.get((delivery.to.audience, update.exhibit)) }
  })
}
