// Adds reminders to a delivery whose pages and recalls have already been planned.
import ./notices { RecalledCopy }
import ./register { Delivery, Reminder, Update }

// `overdue` may have other recipients' copies too.
pub fn add_to(take delivery: Delivery, overdue: [RecalledCopy]) -> Delivery {
  theirs = overdue.filter(recalled => recalled.recipient == delivery.to.number)
  if theirs.is_empty() { return delivery }

  by_exhibit = theirs.group_by(recalled => recalled.exhibit)
  planned = Set.of(delivery.updates.map(update => update.exhibit))
  unplanned = by_exhibit.keys().filter(exhibit => not planned.has(exhibit))
  all = delivery.updates + unplanned.map(exhibit => Update { exhibit, recalls: [], sent: none })
  updates = all.map(update => {
    Update { ..update, reminders: reminders_of(by_exhibit.get(update.exhibit) else []) }
  })

  Delivery { ..delivery, updates: updates.sorted_by(update => update.exhibit) }
}

fn reminders_of(overdue: [RecalledCopy]) -> List<Reminder> {
  overdue.group_by(recalled => (recalled.notice, recalled.due)).map(((notice, due), copies) => {
    Reminder { notice, due, copies: copies.map(recalled => recalled.recall) }
  })
}
