// Reminders of overdue copies, and `--remind`.
import server/scenarios { CommandResult, run_command, write_file }
import ../main {
  counsel_and_website, engineer_order, files_in_bundle, name_order, names_in, only_a_plan, refusal,
  run_release, saved_register, set_clock,
}
import ./two_notices {
  end_order_and_remove_newspaper, overdue_warnings, page_order, with_notices,
  write_overlapping_returns, write_returns,
}

const only_reminders = """
  Bundle 4, 2027-03-03
    recipient 2: Inquiry website (public)
      exhibit 1: remind of page 2 from bundle 1
      exhibit 2: remind of page 1 from bundle 2
    recipient 3: Harbour Times (public)
      exhibit 1: remind of page 1 from bundle 1
      exhibit 2: remind of page 1 from bundle 2

  """

test "--remind plans a bundle, though nothing else has changed" with scenarios {
  with_notices(() => {
    write_overlapping_returns()
    expect run_command("plan inquiry --date 2027-03-03 --remind") == CommandResult {
      stdout: "{only_reminders}{only_a_plan}\n",
      stderr: overdue_warnings([(2, 3), (3, 2), (3, 3)]),
    }
  })
}

test "an exhibit's reminders are reported between its recalls and its pages" with scenarios {
  with_notices(() => {
    end_order_and_remove_newspaper()
    stdout = """
      Bundle 4, 2027-03-01
        recipient 2: Inquiry website (public)
          exhibit 1: remind of page 3 from bundle 1
          exhibit 1: replace page 1 (version 5)
          exhibit 2: remind of page 1 from bundle 1
          exhibit 2: replace page 1 (version 3)
        recipient 3: Harbour Times (no longer listed)
          exhibit 1: recall pages 1, 3 from bundle 2
          exhibit 1: recall page 2 from bundle 3
          exhibit 1: remind of page 1 from bundle 1
          exhibit 2: recall page 1 from bundle 3
          exhibit 2: remind of page 1 from bundle 1
      {only_a_plan}

      """
    stderr = overdue_warnings([(2, 2), (3, 2)])
      + "exhibits: warning: recipient 2, exhibit 1: uncovers page 1\n"
      + "exhibits: warning: recipient 2, exhibit 2: uncovers page 1\n"
    expect run_command("plan inquiry --remind") == CommandResult { stdout, stderr }
  })
}

test "a report has a line for each bundle, whichever notices recalled its copies" with scenarios {
  with_notices(() => {
    lines = """
      recipient 2: Inquiry website (public)
          exhibit 1: remind of pages 1-3 from bundle 1
          exhibit 2: remind of page 1 from bundle 1
          exhibit 2: remind of page 1 from bundle 2
        recipient 3
      """
    expect run_command("plan inquiry --date 2027-03-02 --remind").stdout.contains(lines)
  })
}

test "a bundle of only reminders is recorded, and isn't a new notice" with scenarios {
  with_notices(() => {
    write_overlapping_returns()
    set_clock("2027-03-03T00:00:00Z")
    before = run_command("outstanding inquiry")
    expect run_release("--remind")
      == "{only_reminders}Send each recipient their own folder from bundles/0004.\n"
    expect run_command("history inquiry").stdout.contains("{only_reminders}Versions\n")
    expect run_command("history inquiry --recipient 3 --exhibit 2").stdout
      .contains("(public)\n    exhibit 2: remind of page 1 from bundle 2\nVersions\n")
    expect run_command("outstanding inquiry") == before
    expect run_release() == "Nothing new on 2027-03-03. The last bundle is 4, of 2027-03-03.\n"

    write_returns([(2, 4, "2027-03-03")])
    expect run_command("outstanding inquiry")
      == refusal("returns.txt line 3: recipient 2 wasn't sent a notice in bundle 4")

    notices = [(1, 3), (2, 2), (2, 3), (3, 2), (3, 3)]
    write_returns(notices.map(((recipient, notice)) => (recipient, notice, "2027-03-03")))
    expect run_release("--remind").starts_with("Nothing new")
    expect run_command("outstanding inquiry").stdout == "Nothing is outstanding on 2027-03-03.\n"
  })
}

test "someone who is off the list is reminded, without their restricted name" with scenarios {
  with_notices(() => {
    write_file("inquiry/recipients.txt", counsel_and_website)
    write_file("inquiry/orders.txt", "{name_order}word: Harbour\n{page_order}{engineer_order}")
    _ = run_release()
    write_returns([
      (1, 3, "2027-03-01"),
      (2, 2, "2027-03-01"),
      (2, 3, "2027-03-01"),
      (3, 2, "2027-03-01\nonly: exhibit 2"),
    ])

    // Notice 4 isn't yet due.
    set_clock("2027-03-08T00:00:00Z")
    _ = run_release("--remind")
    heading = "Bundle 5, 2027-03-08\nTo recipient 3: █████ Times\n"
    cover = "{heading}\nEnclosed:\n  reminder.txt: recalled copies that are overdue\n"
    text = """
      REMINDER
      {heading}
      The copies listed below were recalled, and are now overdue. Return or destroy them,
      along with any copies that were made from them, and confirm that you have done so.
      The top of each page says which bundle it came in.

      Notice 2, due 2027-02-08
        Exhibit 1, pages 1, 3 from bundle 1

      Notice 3, due 2027-03-01
        Exhibit 1, page 2 from bundle 1
        Exhibit 2, page 1 from bundle 2

      """
    expect files_in_bundle("0005")
      == Map.of_pairs([("recipient-3/cover.txt", cover), ("recipient-3/reminder.txt", text)])
  })
}

test "a refusal to uncover holds up reminders too" with scenarios {
  with_notices(() => {
    end_order_and_remove_newspaper()
    saved = saved_register()
    outcome = run_command("release inquiry --remind")
    expect outcome.exit_code == 1 and outcome.stderr.contains("nothing was released")
    expect saved_register() == saved and not names_in("inquiry").has("bundles")

    _ = run_release("--remind --uncover")
    expect names_in("inquiry/bundles/0004/recipient-3")
      == ["cover.txt", "recall-notice.txt", "reminder.txt"]

    // The copies on that reminder aren't on the notice that came with it.
    write_returns([(3, 4, "2027-03-01")])
    expect run_command("plan inquiry").stderr == overdue_warnings([(2, 2), (3, 2)])
  })
}
