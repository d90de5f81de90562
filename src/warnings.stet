// Things that are allowed, but that staff should look at before they send a bundle.
import time { Date }
import ./inquiry { Inquiry }
import ./orders { remove_found }
import ./outstanding { Outstanding }
import ./wording { numbered }

pub fn find(inquiry: Inquiry, date: Date) -> List<Text> {
  unmatched_phrases(inquiry)
    + future_orders(inquiry, date)
    + withheld_copies(inquiry, date)
    + unmatched_audiences(inquiry)
}

// A phrase that's found nowhere may be misspelled.
fn unmatched_phrases(inquiry: Inquiry) -> List<Text> {
  var unmatched = inquiry.orders.flat_map(order => order.phrases)
  for exhibit in inquiry.exhibits { remove_found(edit unmatched, exhibit.text()) }

  nowhere = Set.of(inquiry.missing_from_titles(unmatched).map(restricted => restricted.line))
  unmatched.map(restricted => {
    if nowhere.has(restricted.line) {
      "orders.txt line {restricted.line} matches nothing in any exhibit"
    } else {
      "orders.txt line {restricted.line} matches only in titles, and covers are never recalled"
    }
  })
}

fn future_orders(inquiry: Inquiry, date: Date) -> List<Text> {
  inquiry.orders.filter_map(order => {
    first_day = try order.first_day
    if first_day <= date { return none }
    "order {order.number} hides nothing until {first_day}, so release again on that day"
  })
}

fn withheld_copies(inquiry: Inquiry, date: Date) -> List<Text> {
  in_force = inquiry.orders.filter(order => order.is_in_force(date))
  in_force.sorted_by(order => order.number).flat_map(order => {
    by_exhibit = order.copies.keys().sorted_by(id => id.exhibit).group_by(id => id.exhibit)
    by_exhibit.map((exhibit, ids) => {
      pages = numbered("page", ids.map(id => id.page))
      "order {order.number} also withholds exhibit {exhibit}, {pages}"
    })
  })
}

fn unmatched_audiences(inquiry: Inquiry) -> List<Text> {
  listed = Set.of(inquiry.recipients.map(recipient => recipient.audience))
  scheduled = Set.of(inquiry.installments.flat_map(installment => installment.audiences))
  listed.difference(scheduled).map(audience => "the audience '{audience}' has no installments")
    + scheduled.difference(listed).map(audience => "the audience '{audience}' has no recipients")
}

pub fn about_overdue_notices(all: [Outstanding]) -> List<Text> {
  late = Set.of(outstanding.overdue(all).map(recalled => (recalled.recipient, recalled.notice)))
  late.keys()
    .sorted()
    .map(((recipient, notice)) => { "recipient {recipient} is overdue on notice {notice}" })
}
