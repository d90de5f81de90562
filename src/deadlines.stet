// How long a recipient has to answer a recall notice.
import time { Date }
import ./entries { Entry }

pub type Days = Int where 0 <= it <= 365

// Notices from before due dates were recorded have this long too, so changing it would move them.
pub const usual_days: Days = 7

const last_date = Date { year: 9999, month: 12, day: 31 }

// `plan` can look ahead to the calendar's last day, by which such a notice still isn't overdue.
pub fn due_after(sent: Date, days: Days) -> Date {
  claim result.day_number() == min(sent.day_number() + days, last_date.day_number())

  sent.plus_days(days) else last_date
}

pub fn parse_days(recipient: Entry) -> Days {
  field = recipient.optional("days to return") else return usual_days
  read_days(field.value) else fail field.mistake("expected a number of days from 0 to 365")
}

fn read_days(digits: Str) -> Days? { Days.of(try digits.parse_digits(10)) }

expect due_after(Date { year: 2028, month: 2, day: 23 }, 7) == Date { year: 2028, month: 3, day: 1 }
expect due_after(Date { year: 9999, month: 12, day: 30 }, 7) == last_date
