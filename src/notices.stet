// The copies that the register's recall notices asked for. A notice has its bundle's number.
import time { Date }
import ./exhibits { Number }
import ./holdings { Recall }
import ./register { Bundle, Delivery, Register }

pub data RecalledCopy {
  recipient: Number,
  notice: Number,
  due: Date,
  exhibit: Number,
  recall: Recall,
}

spec fn is_on_notice(recalled: RecalledCopy, bundle: Bundle, delivery: Delivery) -> Bool {
  recalled.recipient == delivery.to.number
    and recalled.notice == bundle.number
    and recalled.due == delivery.due_date(bundle.date)
    and delivery.recalls(recalled.exhibit, recalled.recall.page, recalled.recall.bundle)
}

pub spec fn was_recalled(recalled: RecalledCopy, register: Register) -> Bool {
  any bundle in register.bundles {
    any delivery in bundle.deliveries { is_on_notice(recalled, bundle, delivery) }
  }
}

pub fn recalled_copies(register: Register) -> List<RecalledCopy> {
  claim every recalled: RecalledCopy { result.has(recalled) == was_recalled(recalled, register) }

  register.bundles.flat_map(bundle => {
    bundle.deliveries.flat_map(delivery => on_notice(bundle, delivery))
  })
}

fn on_notice(bundle: Bundle, delivery: Delivery) -> List<RecalledCopy> {
  claim every recalled: RecalledCopy {
    result.has(recalled) == is_on_notice(recalled, bundle, delivery)
  }

  recipient = delivery.to.number
  due = delivery.due_date(bundle.date)
  delivery.updates.flat_map(update => {
    update.recalls.map(recall => {
      RecalledCopy { recipient, notice: bundle.number, due, exhibit: update.exhibit, recall }
    })
  })
}
