// Confidentiality orders: what each restricts, for whom and when.
import time { Date }
import ./audiences { Audience, parse_audiences }
import ./characters { without_signs }
import ./entries { Entry, Field }
import ./exhibits { Number, PageId }
import ./phrases { Phrase, Reach, Search }
import ./selections { Selection, read_selection }

pub type HiddenFrom = only(List<Audience>) | everyone_except(List<Audience>)

// Reports name a phrase by its line, so that they needn't repeat it. Each of its forms is hidden.
pub data RestrictedPhrase { line: Int, forms: List<Phrase> }

// Leaves just the phrases that the text doesn't have in any form.
pub fn remove_found(edit unmatched: List<RestrictedPhrase>, text: Str) {
  if unmatched.is_empty() { return }
  search = Search(text)
  unmatched.retain(restricted => restricted.forms.all(form => search.find(form).is_empty()))
}

pub data Order {
  number: Number,
  hidden_from: HiddenFrom,
  first_day: Date?,
  last_day: Date?,
  withholdings: List<Selection>,
  phrases: List<RestrictedPhrase>,
  // The copies of its withheld pages that it doesn't itself name. Inquiry.parse fills these in.
  copies: Set<PageId> = Set(),
}

pub spec fn applies_on(order: Order, date: Date) -> Bool {
  is_early = order.first_day is some(first) and date < first
  is_late = order.last_day is some(last) and last < date
  not is_early and not is_late
}

pub spec fn applies_to(order: Order, audience: Audience) -> Bool {
  match order.hidden_from {
    :only(named) => any each in named { each == audience }
    :everyone_except(named) => every each in named { each != audience }
  }
}

pub spec fn names_page(order: Order, exhibit: Int, page: Int) -> Bool {
  any withholding in order.withholdings {
    withholding.exhibit == exhibit
      and if withholding.pages is some(ranges) {
        any range in ranges { range.first <= page <= range.last }
      } else {
        true
      }
  }
}

pub spec fn withholds_page(order: Order, exhibit: Number, page: Number) -> Bool {
  names_page(order, exhibit, page) or order.copies.has(PageId { exhibit, page })
}

pub fn Order.is_in_force(self, date: Date) -> Bool {
  claim result == applies_on(self, date)

  (@first_day else date) <= date <= (@last_day else date)
}

// An order never lapses for a while, and one with no last day never ends.
pub proof fn an_order_stays_in_force(order: Order, earlier: Date, date: Date, later: Date) {
  require earlier <= date <= later
  claim if order.is_in_force(earlier) and (order.last_day is none or order.is_in_force(later)) {
    order.is_in_force(date)
  }
}

pub fn Order.binds(self, audience: Audience, date: Date) -> Bool {
  claim result == (applies_to(self, audience) and applies_on(self, date))

  is_named = match @hidden_from {
    :only(audiences) => audiences.has(audience)
    :everyone_except(audiences) => not audiences.has(audience)
  }

  is_named and @is_in_force(date)
}

pub fn Order.withholds(self, exhibit: Number, page: Number) -> Bool {
  claim result == withholds_page(self, exhibit, page)

  @names(exhibit, page) or @copies.has(PageId { exhibit, page })
}

pub fn Order.names(self, exhibit: Number, page: Number) -> Bool {
  claim result == names_page(self, exhibit, page)

  @withholdings.any(withholding => withholding.exhibit == exhibit and withholding.has_page(page))
}

// What an order may refer to. Anything else is probably a slip that would leave text uncovered.
pub data Known { audiences: List<Audience>, page_counts: Map<Number, Int> }

fn parse_entries(text: Str) -> List<Entry> {
  field_names = ["hide from", "first day", "last day", "withhold", "phrase", "word"]
  entries.parse(text, "order", field_names)
}

pub fn parse(text: Str, known: Known) -> List<Order> {
  // No order is left out.
  claim if succeeds {
    parse_entries(text).size == result.size
      and every index, entry in parse_entries(text) { parse_order(entry, known) == result[index] }
  }

  parse_entries(text).map(entry => parse_order(entry, known))
}

spec fn is_day_of(entry: Entry, name: Str, day: Date?) -> Bool {
  (day is none) == (every field in entry.fields { field.name != name })
    and every field in entry.fields {
      if field.name == name { Date.parse(field.value) == day }
    }
}

// The phrase as it's written, and without its signs if that leaves any letter or digit.
spec fn are_forms(forms: [Phrase], written: Str, reach: Reach) -> Bool {
  Phrase.parse(written, reach) is not none and every form: Phrase {
    forms.has(form)
      == (Phrase.parse(written, reach) == form
        or Phrase.parse(without_signs(written), reach) == form)
  }
}

fn parse_order(entry: Entry, known: Known) -> Order {
  // Each of the entry's days and restrictions is in the order, and it has no other days.
  claim if succeeds {
    is_day_of(entry, "first day", result.first_day)
      and is_day_of(entry, "last day", result.last_day)
  }

  claim if succeeds {
    every field in entry.fields {
      if field.name == "withhold" {
        any each in result.withholdings { read_selection(field.value) == each }
      }
    }
  }

  claim if succeeds {
    every field in entry.fields {
      if field.name == "phrase" {
        any each in result.phrases { are_forms(each.forms, field.value, :anywhere) }
      }
    }
  }

  claim if succeeds {
    every field in entry.fields {
      if field.name == "word" {
        any each in result.phrases { are_forms(each.forms, field.value, :whole_words) }
      }
    }
  }

  order = Order {
    number: entry.number,
    hidden_from: parse_hidden_from(entry.required("hide from"), known),
    first_day: entry.optional_date("first day"),
    last_day: entry.optional_date("last day"),
    withholdings: entry.all("withhold").map(field => parse_withholding(field, known)),
    phrases: entry.all("phrase").map(field => parse_phrase(field, :anywhere))
      + entry.all("word").map(field => parse_phrase(field, :whole_words)),
  }

  if order.withholdings.is_empty() and order.phrases.is_empty() {
    fail entry.mistake("the order restricts nothing: give it 'withhold', 'phrase' or 'word'")
  }

  if order.first_day is some(first) and order.last_day is some(last) and last < first {
    fail entry.mistake("the order's last day is before its first")
  }

  order
}

fn parse_hidden_from(field: Field, known: Known) -> HiddenFrom {
  value = field.value.lower_ascii()
  if value == "everyone" { return :everyone_except([]) }

  exceptions = value.strip_prefix("everyone except ")
  named = parse_audiences(field, exceptions else value)
  if named.first_where(audience => not known.audiences.has(audience)) is some(unknown) {
    fail field.mistake("no recipient or installment has the audience '{unknown}'")
  }

  if exceptions is none { :only(named) } else { :everyone_except(named) }
}

fn parse_withholding(field: Field, known: Known) -> Selection {
  claim if succeeds { read_selection(field.value) == result }

  withholding = Selection.parse(field)
  page_count = known.page_counts.get(withholding.exhibit)
    else fail field.mistake("there's no exhibit {withholding.exhibit}")
  if withholding.pages is some(ranges) and ranges.any(range => range.last > page_count) {
    fail field.mistake("exhibit {withholding.exhibit} ends at page {page_count}")
  }

  withholding
}

fn parse_phrase(field: Field, reach: Reach) -> RestrictedPhrase {
  claim if succeeds { are_forms(result.forms, field.value, reach) }

  // A comment would become part of the phrase, which then wouldn't be found.
  if field.value.has('#') {
    fail field.mistake("put a comment on its own line, and otherwise write a space for the '#'")
  }

  phrase = Phrase.parse(field.value, reach)
    else fail field.mistake("a {field.name} needs a letter or a digit")
  var forms: List<Phrase> = [phrase]
  if Phrase.parse(without_signs(field.value), reach) is some(plain) { forms.push_unique(plain) }
  RestrictedPhrase { line: field.line, forms }
}
