// An inquiry that has already sent two recall notices, for the tests of what follows a recall.
import server/scenarios { write_file }
import ../main { counsel_and_website, engineer_order, name_order, with_inquiry }

pub const newspaper = "\nrecipient 3\nname: Harbour Times\naudience: public\n"
pub const page_order = "order 2\nhide from: public\nwithhold: exhibit 1 page 3\n"

// Notice 2 recalls pages 1 and 3 of exhibit 1, and exhibit 2, from recipients 2 and 3. Notice 3
// recalls page 2 of exhibit 1, and exhibit 2, from all three recipients.
pub fn with_notices(scene: fn()) {
  with_inquiry(() => {
    write_file(
      "inquiry/exhibits/1-jane-citizen.txt",
      "My name is Jane Citizen.\n\u{c}I told Tom Nguyen about the alarm.\n"
        + "\u{c}I have been treated for insomnia.\n",
    )
    write_file("inquiry/exhibits/2.txt", "3 May: Jane Citizen reports the alarm to Tom Nguyen.\n")
    write_file("inquiry/recipients.txt", counsel_and_website + newspaper)
    write_file("inquiry/installments.txt", "installment 1\nto: lawyers, public\nexhibits: 1-2")
    write_file("inquiry/orders.txt", name_order + page_order + engineer_order)
    write_file("inquiry/register.json", register_without_due_dates)
    scene()
  })
}

const register_without_due_dates: [u8] = embed "../testdata/register-without-due-dates.json"

// Each has its recipient, its notice, and its date followed by any other lines.
pub fn write_returns(all: [(Int, Int, Str)]) {
  var text = ""
  for index, (recipient, notice, rest) in all {
    text.add("return {index + 1}\n  recipient: {recipient}\n  notice: {notice}\n  date: {rest}\n")
  }

  write_file("inquiry/returns.txt", text)
}

pub fn write_overlapping_returns() {
  write_returns([
    (1, 3, "2027-03-03"),
    (2, 2, "2027-02-01"),
    (2, 2, "2027-02-05\nonly: exhibit 2"),
    (3, 2, "2027-02-10\nonly: exhibit 1 page 3\nonly: exhibit 2"),
    (3, 3, "2027-03-02\nonly: exhibit 1"),
  ])
}

// Order 1 has ended, recipient 3 is off the list, and only notice 2 has copies that aren't back.
pub fn end_order_and_remove_newspaper() {
  write_file("inquiry/recipients.txt", counsel_and_website)
  write_file("inquiry/orders.txt", "{name_order}last day: 2027-02-28\n{page_order}{engineer_order}")
  write_returns([
    (1, 3, "2027-02-22"),
    (2, 3, "2027-02-23"),
    (3, 2, "2027-02-03\nonly: exhibit 1 page 3"),
    (3, 3, "2027-02-24"),
  ])
}

pub fn overdue_warnings(notices: [(Int, Int)]) -> Text {
  notices
    .map(((recipient, notice)) => {
      "exhibits: warning: recipient {recipient} is overdue on notice {notice}\n"
    })
    .join("")
}
