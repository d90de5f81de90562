// Works out what an audience may see of each page.
//
// Each order is applied to the original text, and never to text that another has redacted. That's
// why lifting one can't uncover what another protects.
import time { Date }
import ./audiences { Audience }
import ./exhibits { Exhibit }
import ./orders { Order, applies_on, applies_to, withholds_page }
import ./phrases { Search, is_in_phrase }
import ./spans { Span, covers }
import ./views { View, hides, rendering }

spec fn restricts_text(order: Order, text: Str, at: Int) -> Bool {
  any restricted in order.phrases {
    any form in restricted.forms { is_in_phrase(text, form, at) }
  }
}

// Whether the order restricts this byte of the exhibit's page at `index`.
pub spec fn restricts(order: Order, exhibit: Exhibit, index: Int, at: Int) -> Bool {
  page = exhibit.pages[index]
  withholds_page(order, exhibit.number, index + 1)
    or (restricts_text(order, exhibit.text(), page.start + at) and not page.text[at].is_space())
}

// Whether the view is what the audience may see of the page at `index`, no more and no less.
pub spec fn is_allowed(
  view: View,
  exhibit: Exhibit,
  index: Int,
  all_orders: [Order],
  audience: Audience,
  date: Date,
) -> Bool {
  opaque

  page = exhibit.pages.get(index) else return false
  binding = all_orders.filter(order => applies_to(order, audience) and applies_on(order, date))
  (view is :withheld) == (any order in binding { withholds_page(order, exhibit.number, index + 1) })
    and every at in 0..page.text.size {
      hides(view, at) == any order in binding { restricts(order, exhibit, index, at) }
    }
}

pub spec fn are_allowed(
  allowed: [View],
  exhibit: Exhibit,
  all_orders: [Order],
  audience: Audience,
  date: Date,
) -> Bool {
  allowed.size == exhibit.pages.size and every index, view in allowed {
    is_allowed(view, exhibit, index, all_orders, audience, date)
  }
}

// Where an order's phrases occur in one exhibit.
pub data Finding { order: Order, found: List<Span> }

pub fn find_phrases(search: Search, order: Order) -> Finding {
  claim identical(result.order, order)
  claim every at: Int {
    covers(result.found, at) == restricts_text(order, search.text, at)
  }

  Finding { order, found: occurrences(search, order) }
}

fn occurrences(search: Search, order: Order) -> List<Span> {
  claim every at: Int { covers(result, at) == restricts_text(order, search.text, at) }

  forms = order.phrases.flat_map(restricted => restricted.forms)
  forms.flat_map(form => search.find(form))
}

pub spec fn are_findings(findings: [Finding], exhibit: Exhibit, all_orders: [Order]) -> Bool {
  findings.size == all_orders.size and every index, finding in findings {
    identical(finding.order, all_orders[index]) and every at: Int {
      covers(finding.found, at) == restricts_text(finding.order, exhibit.text(), at)
    }
  }
}

pub fn find_all(exhibit: Exhibit, all_orders: [Order]) -> List<Finding> {
  claim are_findings(result, exhibit, all_orders)

  search = Search(exhibit.text())
  all_orders.map(order => find_phrases(search, order))
}

spec fn protects(finding: Finding, exhibit: Exhibit, index: Int, at: Int) -> Bool {
  page = exhibit.pages[index]
  finding.order.withholds(exhibit.number, index + 1)
    or (covers(finding.found, page.start + at) and not page.text[at].is_space())
}

// Returns a view of each page.
pub fn allowed_views(
  exhibit: Exhibit,
  findings: [Finding],
  audience: Audience,
  date: Date,
) -> List<View> {
  claim result.size == exhibit.pages.size

  // A byte is hidden exactly when some order that binds the audience protects it.
  claim every index, page in exhibit.pages {
    every at in 0..page.text.size {
      hides(result[index], at) == any finding in findings {
        finding.order.binds(audience, date) and protects(finding, exhibit, index, at)
      }
    }
  }

  claim every all_orders: List<Order> {
    if are_findings(findings, exhibit, all_orders) {
      are_allowed(result, exhibit, all_orders, audience, date)
    }
  }

  binding = findings.filter(finding => finding.order.binds(audience, date))
  views_under(exhibit, binding)
}

fn views_under(exhibit: Exhibit, binding: [Finding]) -> List<View> {
  claim result.size == exhibit.pages.size
  claim every index, view in result {
    (view is :withheld)
      == any finding in binding { withholds_page(finding.order, exhibit.number, index + 1) }
  }

  claim every index, page in exhibit.pages {
    every at in 0..page.text.size {
      hides(result[index], at) == any finding in binding { protects(finding, exhibit, index, at) }
    }
  }

  is_found = spans.mask(binding.flat_map(finding => finding.found), exhibit.text().size)
  List.filled_by(exhibit.pages.size, index => {
    if binding.any(finding => finding.order.withholds(exhibit.number, index + 1)) {
      View.withheld
    } else {
      View.shown(spans.merge(exhibit.pages[index].clip(is_found)))
    }
  })
}

// Whichever other orders are made or lifted, all that one order would hide by itself stays hidden.
pub proof fn an_order_stands_alone(
  exhibit: Exhibit,
  remaining: [Finding],
  kept: Finding,
  audience: Audience,
  date: Date,
  index: Size,
  at: Size,
) {
  require remaining.has(kept)
  require index < exhibit.pages.size and at < exhibit.pages[index].text.size

  claim if hides(allowed_views(exhibit, [kept], audience, date)[index], at) {
    hides(allowed_views(exhibit, remaining, audience, date)[index], at)
  }
}

// Every order in force applies to someone who has no audience.
fn view_of_line(line: Str, all_orders: [Order], audience: Audience?, date: Date) -> View {
  claim every at: Int {
    hides(result, at) == any order in all_orders {
      is_exempt = audience is some(known) and not applies_to(order, known)
      applies_on(order, date) and not is_exempt and restricts_text(order, line, at)
    }
  }

  search = Search(line)
  found = all_orders.flat_map(order => {
    binds = if audience is some(known) { order.binds(known, date) } else { order.is_in_force(date) }
    if binds { occurrences(search, order) } else { [] }
  })

  :shown(spans.merge(found))
}

pub fn redact_line(line: Str, all_orders: [Order], audience: Audience?, date: Date) -> Text {
  claim result.bytes == rendering(view_of_line(line, all_orders, audience, date), line)

  view_of_line(line, all_orders, audience, date).render(line)
}

// Applies every order in force, whatever its audience, since a former recipient has none.
pub fn redact_name(name: Str, all_orders: [Order], date: Date) -> Text {
  claim result.bytes == rendering(view_of_line(name, all_orders, none, date), name)

  redact_line(name, all_orders, none, date)
}
