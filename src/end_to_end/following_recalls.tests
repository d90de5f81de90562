// Due dates, returns and `outstanding`.
import file_details
import server/scenarios { CommandResult, read_file, remove_file, run_command, write_file }
import ../main {
  by_hand, counsel_and_website, name_order, recipients, refusal, restrict_after_release,
  run_release, saved_register, set_clock, with_inquiry,
}
import ./two_notices {
  end_order_and_remove_newspaper, newspaper, overdue_warnings, with_notices,
  write_overlapping_returns, write_returns,
}

test "a notice gives its own recipient's due date, which never moves" with scenarios {
  (days, due) = each((0, "2027-03-01"), (1, "2027-03-02"), (365, "2028-02-29"))
  with_inquiry(() => {
    _ = run_release()
    write_file("inquiry/recipients.txt", "{recipients}\ndays to return: {days}")
    write_file("inquiry/orders.txt", name_order.replace("public", "everyone"))
    expect run_command("plan inquiry --date 9999-12-31").stdout.contains("recall page 2")
    _ = run_release()
    for (recipient, date) in [(1, "2027-03-08"), (2, due)] {
      expect read_file("inquiry/bundles/0002/recipient-{recipient}/recall-notice.txt") is some(text)
        and text.contains("\nConfirm by {date} that you have done so.\n")
    }

    write_file("inquiry/recipients.txt", "{recipients}\ndays to return: 30")
    expect run_command("outstanding inquiry --recipient 2").stdout.contains("notice 2, due {due}")
  })
}

test "correcting a bundle's date doesn't move the date that its notices gave" with scenarios {
  with_inquiry(() => {
    restrict_after_release("Jane", "word: Jane")
    _ = run_release()
    saved = saved_register()
    write_file("inquiry/register.json", saved.replace("2027-03-01", "2027-02-01"))
    expect run_command("outstanding inquiry").stdout.contains("notice 2, due 2027-03-08")
  })
}

test "earlier notices have 7 days, and a copy is overdue only after its due date" with scenarios {
  with_notices(() => {
    write_file("inquiry/recipients.txt", "{counsel_and_website}\ndays to return: 60{newspaper}")
    stdout = """
      Outstanding on 2027-03-01
        recipient 2: Inquiry website (public)
          notice 2, due 2027-02-08
            exhibit 1: pages 1, 3 from bundle 1 (overdue)
            exhibit 2: page 1 from bundle 1 (overdue)
          notice 3, due 2027-03-01
            exhibit 1: page 2 from bundle 1
            exhibit 2: page 1 from bundle 2

      """
    expect run_command("outstanding inquiry --recipient 2") == CommandResult { stdout }
    expect run_command("outstanding inquiry --recipient 4")
      == CommandResult { stdout: "Nothing is outstanding on 2027-03-01.\n" }
  })
}

test "a mistake in returns.txt stops the command, and is given with its line" with scenarios {
  (recipient, notice, rest, message) = each(
    (1, 2, "2027-02-03", "3: recipient 1 wasn't sent a notice in bundle 2"),
    (2, 1, "2027-02-03", "3: recipient 2 wasn't sent a notice in bundle 1"),
    (2, 4, "2027-03-03", "3: recipient 2 wasn't sent a notice in bundle 4"),
    (0, 2, "2027-02-03", "2: expected the recipient's number"),
    (2, 2, "2027-01-31", "4: the date is before that of notice 2, 2027-02-01"),
    (2, 2, "Monday", "4: expected a date such as 2027-03-31"),
    (2, 2, "2027-02-03\nnotice: 3", "5: 'notice' is given twice"),
    (2, 2, "2037-01-01\nonly: exhibit 3", "5: exhibit 3 isn't on notice 2"),
    (2, 2, "2027-02-25\nonly: exhibit 1 pages 1-3", "5: exhibit 1, page 2 isn't on notice 2"),
    (
      2,
      3,
      "2027-02-25\nonly: exhibit 1 pages 2-9223372036854775807",
      "5: exhibit 1, page 3 isn't on notice 3",
    ),
    (
      2,
      2,
      "2027-02-25\nonly: page 1",
      "5: expected the likes of 'exhibit 3' or 'exhibit 3 pages 2, 5-7'",
    ),
  )
  with_notices(() => {
    write_returns([(recipient, notice, rest)])
    for command in ["plan", "release", "outstanding"] {
      expect run_command("{command} inquiry") == refusal("returns.txt line {message}")
    }

    expect run_command("history inquiry").exit_code == 0
  })
}

test "returns that are out of reach aren't taken for none" with scenarios {
  with_notices(() => {
    by_hand(() => file_details.make_symlink("unmounted/returns.txt", "inquiry/returns.txt"))
    expect run_command("plan inquiry") == refusal("inquiry/returns.txt: no such file or folder")
  })
}

test "a return settles just what it names, from its date" with scenarios {
  with_notices(() => {
    write_overlapping_returns()
    stdout = """
      Outstanding on 2027-03-02
        recipient 1: Mei Chen (lawyers)
          notice 3, due 2027-03-01
            exhibit 1: page 2 from bundle 1 (overdue)
            exhibit 2: page 1 from bundle 1 (overdue)
        recipient 2: Inquiry website (public)
          notice 3, due 2027-03-01
            exhibit 1: page 2 from bundle 1 (overdue)
            exhibit 2: page 1 from bundle 2 (overdue)
        recipient 3: Harbour Times (public)
          notice 2, due 2027-02-08
            exhibit 1: page 1 from bundle 1 (overdue)
          notice 3, due 2027-03-01
            exhibit 2: page 1 from bundle 2 (overdue)

      """
    expect run_command("outstanding inquiry --date 2027-03-02") == CommandResult { stdout }
  })
}

test "a copy stays outstanding when its order ends or its holder is removed" with scenarios {
  with_notices(() => {
    end_order_and_remove_newspaper()
    stdout = """
      Outstanding on 2027-03-01
        recipient 2: Inquiry website (public)
          notice 2, due 2027-02-08
            exhibit 1: page 3 from bundle 1 (overdue)
            exhibit 1: page 1 from bundle 1 (no longer restricted)
            exhibit 2: page 1 from bundle 1 (overdue)
        recipient 3: Harbour Times (no longer listed)
          notice 2, due 2027-02-08
            exhibit 1: page 1 from bundle 1 (overdue)
            exhibit 2: page 1 from bundle 1 (overdue)

      """
    expect run_command("outstanding inquiry") == CommandResult { stdout }
  })
}

test "a copy of a withdrawn exhibit stays restricted, though no order is left" with scenarios {
  with_notices(() => {
    write_file("inquiry/orders.txt", "")
    write_file("inquiry/installments.txt", "installment 1\nto: lawyers, public\nexhibits: 1")
    remove_file("inquiry/exhibits/2.txt")
    expect run_command("outstanding inquiry --recipient 1 --date 2027-03-02").stdout == """
      Outstanding on 2027-03-02
        recipient 1: Mei Chen (lawyers)
          notice 3, due 2027-03-01
            exhibit 1: page 2 from bundle 1 (no longer restricted)
            exhibit 2: page 1 from bundle 1 (overdue)

      """
  })
}

test "a recalled copy that the register never sent is taken to be restricted" with scenarios {
  with_notices(() => {
    saved = saved_register()
    write_file("inquiry/register.json", saved.replace(`3,"bundle":1`, `3,"bundle":9`))
    write_file("inquiry/orders.txt", "")
    expect run_command("outstanding inquiry").stdout.contains("page 3 from bundle 9 (overdue)")
  })
}

test "outstanding checks the folder and the date as plan does" with scenarios {
  with_notices(() => {
    expect run_command("outstanding inquiry --date 2027-02-21")
      == refusal("the date is before that of the last bundle, 2027-02-22")
    for file in ["exhibits/2.txt", "orders.txt"] {
      write_file("inquiry/{file}", "Changed")
      outcome = run_command("outstanding inquiry")
      expect outcome.exit_code == 1 and outcome == run_command("plan inquiry")
    }
  })
}

test "there's one warning for each notice with overdue copies" with scenarios {
  command = each("plan", "release")
  with_notices(() => {
    expect run_command("{command} inquiry").stderr == overdue_warnings([(2, 2), (3, 2)])
    write_overlapping_returns()
    expect run_command("{command} inquiry") == CommandResult {
      stdout: "Nothing new on 2027-03-01. The last bundle is 3, of 2027-02-22.\n",
      stderr: overdue_warnings([(3, 2)]),
    }

    set_clock("2027-03-02T00:00:00Z")
    expect run_command("{command} inquiry").stderr
      == overdue_warnings([(1, 3), (2, 3), (3, 2), (3, 3)])
    write_file("inquiry/orders.txt", "")
    expect not run_command("{command} inquiry").stderr.contains("overdue")
  })
}
