// Works out what an audience may see of each page.
//
// Each order is applied to the original text, and never to text that another has redacted. That's
// why lifting one can't uncover what another protects.
import time { Date }
import ./audiences { Audience }
import ./exhibits { Exhibit }
import ./orders { Order }
import ./phrases { Search }
import ./spans { Span, covers }
import ./views { View, hides }

// Where an order's phrases occur in one exhibit.
pub data Finding { order: Order, found: List<Span> }

pub fn find_phrases(search: Search, order: Order) -> Finding {
  claim result.order == order
  claim every restricted in order.phrases {
    every span in search.find(restricted.phrase) { result.found.has(span) }
  }

  Finding { order, found: order.phrases.flat_map(restricted => search.find(restricted.phrase)) }
}

spec fn protects(finding: Finding, exhibit: Exhibit, index: Int, at: Int) -> Bool {
  page = exhibit.pages[index]
  finding.order.withholds(exhibit.number, index + 1)
    or (covers(finding.found, page.start + at) and not page.text[at].is_space())
}

// Returns a view of each page.
pub fn allowed_views(
  exhibit: Exhibit,
  findings: [Finding],
  audience: Audience,
  date: Date,
) -> List<View> {
  claim result.size == exhibit.pages.size

  // A byte is hidden exactly when some order that binds the audience protects it.
  claim every index, page in exhibit.pages {
    every at in 0..page.text.size {
      hides(result[index], at) == any finding in findings {
        finding.order.binds(audience, date) and protects(finding, exhibit, index, at)
      }
    }
  }

  binding = findings.filter(finding => finding.order.binds(audience, date))
  List.filled_by(exhibit.pages.size, index => view_of_page(exhibit, index, binding))
}

fn view_of_page(exhibit: Exhibit, index: Size, binding: [Finding]) -> View {
  require index < exhibit.pages.size
  claim every at in 0..exhibit.pages[index].text.size {
    hides(result, at) == any finding in binding { protects(finding, exhibit, index, at) }
  }

  if binding.any(finding => finding.order.withholds(exhibit.number, index + 1)) { return :withheld }
  :shown(spans.merge(binding.flat_map(finding => exhibit.pages[index].clip(finding.found))))
}

// Whichever other orders are made or lifted, all that one order would hide by itself stays hidden.
pub proof fn an_order_stands_alone(
  exhibit: Exhibit,
  remaining: [Finding],
  kept: Finding,
  audience: Audience,
  date: Date,
  index: Size,
  at: Size,
) {
  require remaining.has(kept)
  require index < exhibit.pages.size and at < exhibit.pages[index].text.size

  claim if hides(allowed_views(exhibit, [kept], audience, date)[index], at) {
    hides(allowed_views(exhibit, remaining, audience, date)[index], at)
  }
}

// Applies every order in force, whatever its audience, since a former recipient has none.
pub fn redact_name(name: Str, all_orders: [Order], date: Date) -> Text {
  search = Search(name)
  in_force = all_orders.filter(order => order.is_in_force(date))
  found = in_force.flat_map(order => find_phrases(search, order).found)
  View.shown(spans.merge(found)).render(name)
}
