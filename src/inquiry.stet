// All that staff have set down: who receives what from when, the exhibits, their titles and the
// orders.
import time { Date }
import ./audiences { Audience, parse_audience, parse_audiences }
import ./copies { lists_copies, with_copies }
import ./deadlines { Days, usual_days }
import ./entries { Field }
import ./exhibits { Exhibit, Number, are_distinct }
import ./orders { Order, RestrictedPhrase }
import ./redaction

pub data Recipient {
  number: Number,
  name: Text,
  former_names: List<Text>,
  audience: Audience,
  days_to_return: Days,
}

pub data Installment { audiences: List<Audience>, first_day: Date?, exhibits: Set<Number> }

pub type Inquiry {
  pub readonly recipients: List<Recipient>,
  pub readonly installments: List<Installment>,
  pub readonly orders: List<Order>,
  pub readonly exhibits: List<Exhibit>,
  // These are private, so that a title can only be had with its redactions.
  titles: Map<Number, Text>,
}
  claim are_distinct(@recipients.map(recipient => recipient.number))
  claim are_distinct(@exhibits.map(exhibit => exhibit.number))
  claim every order in @orders { lists_copies(order, @exhibits) }

// The contents of the files that set it down.
pub data Sources { recipients: Text, installments: Text, orders: Text, titles: Text = "" }

pub data InvalidFile { name: Text, mistake: entries.Mistake }

pub fn Inquiry.parse(sources: Sources, take all_exhibits: List<Exhibit>) -> Inquiry {
  proved require are_distinct(all_exhibits.map(exhibit => exhibit.number))
  claim if succeeds { result.exhibits == old all_exhibits }
  claim if succeeds {
    last orders.parse(sources.orders, _) returned parsed
      and parsed.size == result.orders.size
      and every index, order in result.orders {
        order == Order { ..parsed[index], copies: order.copies }
      }
  }

  page_counts = Map.of(all_exhibits, exhibit => (exhibit.number, exhibit.pages.size))
  numbers = Set.of(page_counts.keys())
  recipients = parse_recipients(sources.recipients) catch mistake {
    fail InvalidFile { name: "recipients.txt", mistake }
  }

  installments = parse_installments(sources.installments, numbers) catch mistake {
    fail InvalidFile { name: "installments.txt", mistake }
  }

  known = orders.Known {
    audiences: recipients.map(recipient => recipient.audience)
      + installments.flat_map(installment => installment.audiences),
    page_counts,
  }

  all_orders = orders.parse(sources.orders, known) catch mistake {
    fail InvalidFile { name: "orders.txt", mistake }
  }

  titles = parse_titles(sources.titles, numbers) catch mistake {
    fail InvalidFile { name: "titles.txt", mistake }
  }

  Inquiry {
    recipients,
    installments,
    orders: with_copies(all_orders, all_exhibits),
    exhibits: all_exhibits,
    titles,
  }
}

pub spec fn is_due(inquiry: Inquiry, audience: Audience, exhibit: Number, date: Date) -> Bool {
  any installment in inquiry.installments {
    is_early = installment.first_day is some(first) and date < first
    not is_early and installment.audiences.has(audience) and installment.exhibits.has(exhibit)
  }
}

pub fn Inquiry.is_released_to(self, audience: Audience, exhibit: Number, date: Date) -> Bool {
  claim result == is_due(self, audience, exhibit, date)

  @installments.any(installment => {
    installment.audiences.has(audience)
      and installment.exhibits.has(exhibit)
      and (installment.first_day else date) <= date
  })
}

pub fn Inquiry.days_to_return(self, recipient: Number) -> Days {
  claim every listed in @recipients {
    if listed.number == recipient { result == listed.days_to_return }
  }

  claim result == 7 or any listed in @recipients { listed.number == recipient }

  @recipients.first_where(listed => listed.number == recipient)?.days_to_return else usual_days
}

pub spec fn differ_only_in_titles(inquiry: Inquiry, other: Inquiry) -> Bool {
  identical(other, Inquiry { ..inquiry, titles: other.titles })
}

// Whether the exhibit is due to the audience, and has a page that no order withholds from them.
spec fn is_shown(inquiry: Inquiry, audience: Audience, number: Number, date: Date) -> Bool {
  is_due(inquiry, audience, number, date) and any exhibit in inquiry.exhibits {
    exhibit.number == number and any index in 0..exhibit.pages.size {
      every order in inquiry.orders {
        not (order.binds(audience, date) and order.withholds(number, index + 1))
      }
    }
  }
}

fn Inquiry.shows(self, audience: Audience, number: Number, date: Date) -> Bool {
  claim result == is_shown(self, audience, number, date)

  if not @is_released_to(audience, number, date) { return false }
  exhibit = @exhibits.first_where(each => each.number == number) else return false
  for page in 1..=exhibit.pages.size {
    if not @orders.any(order => order.withholds(number, page) and order.binds(audience, date)) {
      return true
    }
  }

  false
}

pub fn Inquiry.title_for(self, audience: Audience, exhibit: Number, date: Date) -> Text? {
  claim (result is not none) == (@titles.has(exhibit) and is_shown(self, audience, exhibit, date))
  claim if result is some(title) and @titles.get(exhibit) is some(written) {
    title == redaction.redact_line(written, @orders, audience, date)
  }

  written = try @titles.get(exhibit)
  if not @shows(audience, exhibit, date) { return none }
  redaction.redact_line(written, @orders, audience, date)
}

// The phrases that are in no title, whether or not any cover gives it.
pub fn Inquiry.missing_from_titles(self, phrases: [RestrictedPhrase]) -> List<RestrictedPhrase> {
  var missing = copy phrases
  for _, title in @titles { orders.remove_found(edit missing, title) }

  missing
}

fn parse_recipients(text: Str) -> List<Recipient> {
  claim if succeeds { are_distinct(result.map(recipient => recipient.number)) }

  entries.parse(text, "recipient", ["name", "formerly", "audience", "days to return"])
    .map(entry => {
      audience = entry.required("audience")
      Recipient {
        number: entry.number,
        name: entry.required("name").value,
        former_names: entry.all("formerly").map(field => field.value),
        audience: parse_audience(audience, audience.value),
        days_to_return: deadlines.parse_days(entry),
      }
    })
}

fn parse_installments(text: Str, existing: Set<Number>) -> List<Installment> {
  entries.parse(text, "installment", ["to", "first day", "exhibits"]).map(entry => {
    to = entry.required("to")
    Installment {
      audiences: parse_audiences(to, to.value),
      first_day: entry.optional_date("first day"),
      exhibits: parse_exhibit_numbers(entry.required("exhibits"), existing),
    }
  })
}

fn parse_exhibit_numbers(field: Field, existing: Set<Number>) -> Set<Number> {
  ranges = entries.parse_ranges(field.value)
    else fail field.mistake("expected exhibit numbers such as '2, 5-7'")
  var numbers = Set<Number>()
  for range in ranges {
    for number in range.first..=range.last {
      if not existing.has(number) { fail field.mistake("there's no exhibit {number}") }
      numbers.add(number)
    }
  }

  numbers
}

fn parse_titles(text: Str, existing: Set<Number>) -> Map<Number, Text> {
  var titles = Map<Number, Text>()
  for entry in entries.parse(text, "exhibit", ["title"]) {
    if not existing.has(entry.number) { fail entry.mistake("there's no exhibit {entry.number}") }
    titles[entry.number] = entry.required("title").value
  }

  titles
}
