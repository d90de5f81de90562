// Pages that would show what their last copy hid, and `--uncover`.
import server/scenarios { CommandResult, run_command, write_file }
import ../main {
  four_pages, medical_order, name_order, names_in, only_a_plan, recipients, release_statement,
  replacement_pages, run_release, saved_register, set_clock, with_inquiry,
}

fn expect_refusal_to_uncover(lines: [Str]) {
  saved = saved_register()
  bundles = names_in("inquiry/bundles")
  stderr = lines.map(line => "exhibits: {line}\n").join("")
    + "exhibits: nothing was released: check orders.txt, and use --uncover if this is meant\n"
  expect run_command("release inquiry") == CommandResult { exit_code: 1, stderr }
  expect saved_register() == saved and names_in("inquiry/bundles") == bundles
}

test "a slip in orders.txt doesn't publish what it protected" with scenarios {
  (orders, pages) = each(
    ("", "pages 1, 3"),
    (name_order, "page 3"),
    (medical_order.replace("Jane Citizen", "Tom Nguyen"), "page 1"),
    (medical_order.replace("Jane Citizen", "Jane"), "page 1"),
  )
  with_inquiry(() => {
    release_statement()
    write_file("inquiry/orders.txt", orders)
    expect_refusal_to_uncover(["recipient 2, exhibit 1: uncovers {pages}"])
  })
}

test "plan warns of the pages that an order's end will uncover" with scenarios {
  with_inquiry(() => {
    release_statement("{medical_order}last day: 2027-03-01")
    stdout = """
      Bundle 2, 2027-03-02
        recipient 2: Website (public)
          exhibit 1: replace pages 1, 3 (version 1)
      {only_a_plan}

      """
    stderr = "exhibits: warning: recipient 2, exhibit 1: uncovers pages 1, 3\n"
    expect run_command("plan inquiry --date 2027-03-02") == CommandResult { stdout, stderr }
    set_clock("2027-03-02T00:00:00Z")
    expect_refusal_to_uncover(["recipient 2, exhibit 1: uncovers pages 1, 3"])
  })
}

test "a copy that was recalled still counts, when its holder comes back" with scenarios {
  with_inquiry(() => {
    release_statement()
    write_file("inquiry/recipients.txt", recipients.replace("recipient 2", "recipient 3"))
    _ = run_release()
    write_file("inquiry/recipients.txt", recipients.replace("public", "lawyers"))
    write_file("inquiry/installments.txt", "installment 1\nto: lawyers\nexhibits: 1")
    write_file("inquiry/orders.txt", medical_order.replace("public", "everyone except lawyers"))
    expect_refusal_to_uncover(["recipient 2, exhibit 1: uncovers pages 1, 3"])
  })
}

test "a refusal lists recipients and exhibits in numerical order" with scenarios {
  with_inquiry(() => {
    write_file("inquiry/recipients.txt", "recipient 10\nname: Tom\naudience: public\n{recipients}")
    write_file("inquiry/installments.txt", "installment 1\nto: lawyers, public\nexhibits: 2, 10")
    for exhibit in [2, 10] { write_file("inquiry/exhibits/{exhibit}.txt", "Jane Citizen") }
    release_statement()
    write_file("inquiry/orders.txt", "")
    expect_refusal_to_uncover([
      "recipient 2, exhibit 2: uncovers page 1",
      "recipient 2, exhibit 10: uncovers page 1",
      "recipient 10, exhibit 2: uncovers page 1",
      "recipient 10, exhibit 10: uncovers page 1",
    ])
  })
}

test "--uncover confirms one release, whether or not it uncovers anything" with scenarios {
  with_inquiry(() => {
    release_statement()
    write_file("inquiry/orders.txt", name_order)
    stdout = """
      Bundle 2, 2027-03-01
        recipient 2: Website (public)
          exhibit 1: replace page 3 (version 3)
      Send each recipient their own folder from bundles/0002.

      """
    expect run_command("release inquiry --uncover") == CommandResult { stdout }
    expect replacement_pages() == ["I was treated for insomnia in 2025."]

    write_file("inquiry/orders.txt", "{name_order}word: bilge")
    expect run_release("--uncover").contains("recall page 2 from bundle 1")
    write_file("inquiry/orders.txt", name_order)
    expect_refusal_to_uncover(["recipient 2, exhibit 1: uncovers page 2"])
  })
}

test "an order's end uncovers only what no other order protects" with scenarios {
  with_inquiry(() => {
    write_file("inquiry/exhibits/1-jane-citizen.txt", four_pages)
    write_file("inquiry/recipients.txt", "recipient 1\nname: Inquiry website\naudience: public")
    write_file("inquiry/installments.txt", "installment 1\nto: public\nexhibits: 1")
    write_file(
      "inquiry/orders.txt",
      "{name_order}phrase: Citizen\nwithhold: exhibit 1 pages 3-4\nlast day: 2027-03-01\n"
        + "order 2\nhide from: everyone\nword: Citizen\nwithhold: exhibit 1 page 3",
    )
    _ = run_release()
    stdout = """
      Bundle 2, 2027-03-02
        recipient 1: Inquiry website (public)
          exhibit 1: replace pages 1, 4 (version 2)
      {only_a_plan}

      """
    stderr = "exhibits: warning: recipient 1, exhibit 1: uncovers pages 1, 4\n"
    expect run_command("plan inquiry --date 2027-03-02") == CommandResult { stdout, stderr }
  })
}
