// Staff's record of the recalled copies that were returned or destroyed.
import time { Date }
import ./entries { Entry, Field }
import ./exhibits { Number, parse_number }
import ./inquiry { InvalidFile }
import ./notices { RecalledCopy }
import ./register { Register }
import ./selections { Selection }

pub type Extent = everything | exhibit(Number) | page(exhibit: Number, page: Number)

// Some or all of the copies on one notice.
pub data Portion { recipient: Number, notice: Number, extent: Extent }

pub data Return { date: Date, portions: List<Portion> }

pub spec fn is_settled(recalled: RecalledCopy, all_returns: [Return], date: Date) -> Bool {
  any each in all_returns {
    each.date <= date and any portion in each.portions { portion.includes(recalled) }
  }
}

spec fn Portion.includes(self, recalled: RecalledCopy) -> Bool {
  @recipient == recalled.recipient and @notice == recalled.notice and match @extent {
    :everything => true
    :exhibit(exhibit) => exhibit == recalled.exhibit
    :page(exhibit, page) => exhibit == recalled.exhibit and page == recalled.recall.page
  }
}

// The three ways in which a return can name this copy.
fn portions_with(recalled: RecalledCopy) -> [Portion; 3] {
  whole = Portion { recipient: recalled.recipient, notice: recalled.notice, extent: :everything }
  [
    whole,
    Portion { ..whole, extent: :exhibit(recalled.exhibit) },
    Portion { ..whole, extent: :page(recalled.exhibit, recalled.recall.page) },
  ]
}

pub fn unsettled(copies: [RecalledCopy], all_returns: [Return], date: Date) -> List<RecalledCopy> {
  claim every recalled: RecalledCopy {
    result.has(recalled) == (copies.has(recalled) and not is_settled(recalled, all_returns, date))
  }

  var settled = Set<Portion>()
  for each in all_returns {
    if each.date <= date { settled.extend(each.portions) }
  }

  copies.filter(recalled => not portions_with(recalled).any(portion => settled.has(portion)))
}

pub fn parse(text: Str, register: Register) -> List<Return> {
  parse_returns(text, register) catch mistake { fail InvalidFile { name: "returns.txt", mistake } }
}

fn parse_returns(text: Str, register: Register) -> List<Return> {
  written = entries.parse(text, "return", ["recipient", "notice", "date", "only"])
  if written.is_empty() { return [] }

  var sent = Set<Portion>()
  for recalled in notices.recalled_copies(register) { sent.extend(portions_with(recalled)) }
  written.map(entry => parse_return(entry, register, sent))
}

fn parse_return(entry: Entry, register: Register, sent: Set<Portion>) -> Return {
  recipient = number_in(entry.required("recipient"))
  notice_field = entry.required("notice")
  notice = number_in(notice_field)
  whole = Portion { recipient, notice, extent: :everything }
  if not sent.has(whole) {
    fail notice_field.mistake("recipient {recipient} wasn't sent a notice in bundle {notice}")
  }

  date_field = entry.required("date")
  date = date_field.date()
  notice_date = register.bundles[notice - 1].date
  if date < notice_date {
    fail date_field.mistake("the date is before that of notice {notice}, {notice_date}")
  }

  only = entry.all("only")
  if only.is_empty() { return Return { date, portions: [whole] } }
  Return { date, portions: only.flat_map(field => parse_only(field, whole, sent)) }
}

fn number_in(field: Field) -> Number {
  parse_number(field.value) else fail field.mistake("expected the {field.name}'s number")
}

fn parse_only(field: Field, whole: Portion, sent: Set<Portion>) -> List<Portion> {
  named = Selection.parse(field)
  exhibit = Portion { ..whole, extent: :exhibit(named.exhibit) }
  if not sent.has(exhibit) {
    fail field.mistake("exhibit {named.exhibit} isn't on notice {whole.notice}")
  }

  ranges = named.pages else return [exhibit]
  var portions = List<Portion>()
  for range in ranges {
    for page in range.first..=range.last {
      portion = Portion { ..whole, extent: :page(named.exhibit, page) }
      if not sent.has(portion) {
        fail field.mistake("exhibit {named.exhibit}, page {page} isn't on notice {whole.notice}")
      }

      portions.push(portion)
    }
  }

  portions
}
