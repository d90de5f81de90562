// Ways in which the inquiry's files, or the date, contradict the register.
import time { Date }
import ./exhibits { Exhibit, Number }
import ./inquiry { Inquiry }
import ./register { Catalog, Register }

pub type Conflict =
  | changed_exhibit(Number)
  | changed_recipient(number: Number, was: Text)
  | before_last_bundle(Date)

pub fn Conflict.text(self) -> Text {
  match self {
    :changed_exhibit(number) => "exhibit {number} has changed since it was released: "
      + "restore it, and give the new text a number of its own"
    :changed_recipient(number, was) => "recipient {number} was '{was}': "
      + "give a new recipient a new number, or add 'formerly: {was}' if only the name has changed"
    :before_last_bundle(date) => "the date is before that of the last bundle, {date}"
  }
}

pub fn find(inquiry: Inquiry, register: Register, catalog: Catalog, date: Date) -> Conflict? {
  if inquiry.exhibits.first_where(exhibit => not is_unchanged(exhibit, catalog)) is some(changed) {
    return :changed_exhibit(changed.number)
  }

  // If a number passed to someone else, recall notices would go to the wrong person.
  names = register.recipient_names()
  for recipient in inquiry.recipients {
    was = names.get(recipient.number) else continue
    if was != recipient.name and not recipient.former_names.has(was) {
      return :changed_recipient(recipient.number, was)
    }
  }

  // A clock that has gone back would lift the orders that began since.
  if register.bundles.last() is some(last) and date < last.date {
    return :before_last_bundle(last.date)
  }

  none
}

pub fn is_unchanged(exhibit: Exhibit, catalog: Catalog) -> Bool {
  catalog.versions(exhibit.number)
    .all(sent => sent.sha256 == exhibit.sha256 and sent.views.size == exhibit.pages.size)
}
