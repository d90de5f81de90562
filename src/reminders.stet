// Adds reminders to a delivery whose pages and recalls have already been planned.
import ./exhibits { Number }
import ./notices { RecalledCopy }
import ./register { Delivery, Reminder, Update }

pub spec fn reminds_of(delivery: Delivery, recalled: RecalledCopy) -> Bool {
  opaque

  delivery.to.number == recalled.recipient
    and delivery.reminds(recalled.notice, recalled.due, recalled.exhibit, recalled.recall)
}

// Whether the two send and recall the same.
pub spec fn are_alike(delivery: Delivery, other: Delivery) -> Bool {
  opaque

  is_within(delivery, other) and is_within(other, delivery)
}

spec fn is_within(delivery: Delivery, other: Delivery) -> Bool {
  every update in delivery.updates {
    (update.recalls.is_empty() and update.sent is none) or any each in other.updates {
      each.exhibit == update.exhibit and each.recalls == update.recalls and each.sent == update.sent
    }
  }
}

// `overdue` may have other recipients' copies too.
pub fn add_to(take delivery: Delivery, overdue: [RecalledCopy]) -> Delivery {
  proved require every update in delivery.updates { update.reminders.is_empty() }
  claim result.to == (old delivery).to and result.due == (old delivery).due
  claim are_alike(result, old delivery)
  claim if (old delivery).has_no_idle_update() { result.has_no_idle_update() }
  claim every recalled: RecalledCopy {
    reminds_of(result, recalled)
      == (overdue.has(recalled) and recalled.recipient == result.to.number)
  }

  theirs = overdue.filter(recalled => recalled.recipient == delivery.to.number)
  if theirs.is_empty() { return delivery }

  by_exhibit = theirs.group_by(recalled => recalled.exhibit)
  prove every exhibit: Number {
    every recalled: RecalledCopy {
      (by_exhibit.get(exhibit) else []).has(recalled)
        == (theirs.has(recalled) and recalled.exhibit == exhibit)
    }
  }

  updates = with_one_for_each(delivery.updates, by_exhibit.keys()).map(update => {
    Update { ..update, reminders: reminders_of(by_exhibit.get(update.exhibit) else []) }
  })

  prove every recalled in theirs { by_exhibit.keys().has(recalled.exhibit) }
  prove every recalled in theirs {
    any update in updates {
      update.exhibit == recalled.exhibit and lists(update.reminders, recalled)
    }
  }

  prove every update in updates {
    every recalled: RecalledCopy {
      if recalled.recipient == delivery.to.number
          and recalled.exhibit == update.exhibit
          and lists(update.reminders, recalled) {
        theirs.has(recalled)
      }
    }
  }

  Delivery { ..delivery, updates }
}

// Adds an empty update for each of the exhibits that has none.
fn with_one_for_each(updates: [Update], exhibits: [Number]) -> List<Update> {
  claim every update in updates { result.has(update) }
  claim every update in result {
    updates.has(update) or (update.is_empty() and exhibits.has(update.exhibit))
  }

  claim every exhibit in exhibits {
    any update in result { update.exhibit == exhibit }
  }

  planned = Set.of(updates.map(update => update.exhibit))
  var all = copy updates
  for exhibit in exhibits {
    if not planned.has(exhibit) { all.push(Update { exhibit, recalls: [], sent: none }) }
  }

  all.sorted_by(update => update.exhibit)
}

spec fn lists(all: [Reminder], recalled: RecalledCopy) -> Bool {
  opaque

  any reminder in all { reminder.has(recalled.notice, recalled.due, recalled.recall) }
}

fn reminders_of(overdue: [RecalledCopy]) -> List<Reminder> {
  claim overdue.is_empty() or any reminder in result { reminder.copies.size > 0 }
  claim every recalled: RecalledCopy {
    lists(result, recalled) == any each in overdue {
      each.notice == recalled.notice and each.due == recalled.due and each.recall == recalled.recall
    }
  }

  overdue.group_by(recalled => (recalled.notice, recalled.due)).map(((notice, due), copies) => {
    Reminder { notice, due, copies: copies.map(recalled => recalled.recall) }
  })
}
