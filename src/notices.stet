// The copies that the register's recall notices asked for. A notice has its bundle's number.
import time { Date }
import ./exhibits { Number }
import ./holdings { Recall }
import ./register { Bundle, Delivery, Register }

pub data RecalledCopy {
  recipient: Number,
  notice: Number,
  due: Date,
  exhibit: Number,
  recall: Recall,
}

pub fn recalled_copies(register: Register) -> List<RecalledCopy> {
  register.bundles.flat_map(bundle => {
    bundle.deliveries.flat_map(delivery => on_notice(bundle, delivery))
  })
}

fn on_notice(bundle: Bundle, delivery: Delivery) -> List<RecalledCopy> {
  recipient = delivery.to.number
  due = delivery.due_date(bundle.date)
  delivery.updates.flat_map(update => {
    update.recalls.map(recall => {
      RecalledCopy { recipient, notice: bundle.number, due, exhibit: update.exhibit, recall }
    })
  })
}
