// What `plan`, `release` and `history` print and write, as orders come and go.
import server/scenarios { CommandResult, read_file, run_command, write_file }
import ../main {
  files_in_bundle, four_pages, name_order, only_a_plan, recipients, run_release, set_clock,
  with_inquiry,
}

test "plan shows the next bundle" with scenarios {
  with_inquiry(() => {
    stdout = """
      Bundle 1, 2027-03-01
        recipient 1: Mei Chen (lawyers)
          exhibit 1: release pages 1-2 (version 1)
        recipient 2: Website (public)
          exhibit 1: release pages 1-2 (version 1)
      {only_a_plan}

      """
    expect run_command("plan inquiry --date 2027-03-01") == CommandResult { stdout }
    expect read_file("inquiry/register.json") is none
    expect run_command("plan inquiry --date tomorrow").exit_code == 2
  })
}

test "plan looks ahead to the day that an order begins" with scenarios {
  with_inquiry(() => {
    write_file("inquiry/orders.txt", "{name_order}first day: 2027-04-01")
    _ = run_release()
    expect run_command("plan inquiry --date 2027-03-31").stdout.starts_with("Nothing new")
    expect run_command("plan inquiry --date 2027-04-01").stdout.contains("recall page 2")
  })
}

test "an exhibit is released, restricted, and restored when the order ends" with scenarios {
  with_inquiry(() => {
    expect run_release().ends_with("Send each recipient their own folder from bundles/0001.\n")
    expect run_release() == "Nothing new on 2027-03-01. The last bundle is 1, of 2027-03-01.\n"

    write_file("inquiry/orders.txt", "{name_order}last day: 2027-03-01")
    expect run_release() == """
      Bundle 2, 2027-03-01
        recipient 2: Website (public)
          exhibit 1: recall page 2 from bundle 1
          exhibit 1: replace page 2 (version 2)
      Send each recipient their own folder from bundles/0002.

      """
    expect read_file("inquiry/bundles/0002/recipient-2/recall-notice.txt") is not none
    expect read_file("inquiry/bundles/0002/recipient-2/exhibit-1-replacement-pages.txt")
      == "Exhibit 1, page 2 of 2 (bundle 2, replacement)\n\nI am █████\n█████.\n"

    set_clock("2027-03-02T00:00:00Z")
    expect run_release("--uncover").contains("exhibit 1: replace page 2 (version 1)")
    expect read_file("inquiry/bundles/0003/recipient-2/recall-notice.txt") is none
  })
}

test "an order begins at midnight in the machine's time zone" with scenarios {
  with_inquiry(() => {
    write_file("inquiry/orders.txt", "{name_order}first day: 2027-03-02")
    set_clock("2027-03-01T13:59:00Z")
    expect run_command("TZ=AEST-10 release inquiry").stdout.starts_with("Bundle 1, 2027-03-01")
    set_clock("2027-03-01T14:00:00Z")
    expect run_command("TZ=AEST-10 release inquiry").stdout.contains("recall page 2")
  })
}

test "each exhibit has its own file, with what that recipient may see of it" with scenarios {
  with_inquiry(() => {
    write_file("inquiry/exhibits/2.txt", "Tom rang\u{c}the pilot")
    write_file("inquiry/exhibits/10.txt", "The pilot rang Tom")
    write_file("inquiry/exhibits/11.txt", "Not yet due")
    write_file("inquiry/exhibits/.2.txt", "An editor's backup")
    write_file(
      "inquiry/installments.txt",
      """
        installment 1
          to: lawyers, public
          exhibits: 2, 10
        installment 2
          to: lawyers
          exhibits: 11
          first day: 2027-03-02
        """,
    )
    write_file(
      "inquiry/orders.txt",
      """
        order 1
          hide from: everyone except lawyers
          word: Tom
          withhold: exhibit 2 page 2
        order 2
          hide from: everyone
          word: pilot
        """,
    )
    _ = run_release()

    first = "Exhibit 2, page 1 of 2 (bundle 1)\n\n"
    second = "\u{c}Exhibit 2, page 2 of 2 (bundle 1)\n\n"
    only = "Exhibit 10, page 1 of 1 (bundle 1)\n\n"
    enclosed = "\nEnclosed:\n  exhibit-2.txt: pages 1-2\n  exhibit-10.txt: page 1\n"
    expect files_in_bundle("0001") == Map.of_pairs([
      ("recipient-1/cover.txt", "Bundle 1, 2027-03-01\nTo recipient 1: Mei Chen\n{enclosed}"),
      ("recipient-1/exhibit-2.txt", "{first}Tom rang{second}the █████"),
      ("recipient-1/exhibit-10.txt", "{only}The █████ rang Tom"),
      ("recipient-2/cover.txt", "Bundle 1, 2027-03-01\nTo recipient 2: Website\n{enclosed}"),
      ("recipient-2/exhibit-2.txt", "{first}█████ rang{second}[This page is withheld.]\n"),
      ("recipient-2/exhibit-10.txt", "{only}The █████ rang █████"),
    ])
  })
}

test "someone who is taken off the list gets only a notice, and gets it once" with scenarios {
  with_inquiry(() => {
    write_file(
      "inquiry/recipients.txt",
      "{recipients}\nrecipient 3\nname: Jane Citizen\naudience: lawyers",
    )
    write_file("inquiry/orders.txt", name_order)
    _ = run_release()
    write_file("inquiry/recipients.txt", recipients)
    expect run_release().contains("recipient 3: Jane Citizen (no longer listed)")
    heading = "Bundle 2, 2027-03-01\nTo recipient 3: █████\n"
    notice = """
      RECALL NOTICE
      {heading}
      You may no longer hold the copies listed below. Stop using and publishing them,
      and return or destroy them, along with any copies that were made from them.
      Confirm by 2027-03-08 that you have done so.
      The top of each page says which bundle it came in.

        Exhibit 1, pages 1-2 from bundle 1 (not replaced)

      """
    expect files_in_bundle("0002") == Map.of_pairs([
      ("recipient-3/cover.txt", "{heading}\nEnclosed:\n  recall-notice.txt: read this first\n"),
      ("recipient-3/recall-notice.txt", notice),
    ])
    expect run_release().starts_with("Nothing new")
  })
}

test "history says which version went to whom" with scenarios {
  with_inquiry(() => {
    _ = run_release()
    write_file("inquiry/orders.txt", "{name_order}withhold: exhibit 1 page 1")
    _ = run_release()
    expect run_command("history inquiry --exhibit 1 --recipient 2").stdout == """
      Bundle 1, 2027-03-01
        recipient 2: Website (public)
          exhibit 1: release pages 1-2 (version 1)
      Bundle 2, 2027-03-01
        recipient 2: Website (public)
          exhibit 1: recall pages 1-2 from bundle 1
          exhibit 1: replace pages 1-2 (version 2)
      Versions
        exhibit 1, version 1: in full
        exhibit 1, version 2: page 2 redacted; page 1 withheld

      """
    expect run_command("history inquiry").stdout.contains("Mei Chen")
    expect run_command("history inquiry --exhibit 2").stdout
      == "The register has no such release.\n"
  })
}

test "a warning doesn't stop the command" with scenarios {
  command = each("plan", "release")
  with_inquiry(() => {
    write_file("inquiry/orders.txt", "{name_order}phrase: Jnae")
    outcome = run_command("{command} inquiry")
    expect outcome.exit_code == 0 and outcome.stdout.starts_with("Bundle 1")
    expect outcome.stderr == "exhibits: warning: orders.txt line 4 matches nothing in any exhibit\n"
  })
}

test "a recipient's history describes only the versions that they were sent" with scenarios {
  with_inquiry(() => {
    write_file("inquiry/exhibits/1-jane-citizen.txt", four_pages)
    write_file(
      "inquiry/orders.txt",
      "order 2\nhide from: public\nword: Citizen\nwithhold: exhibit 1 page 3",
    )
    _ = run_release()
    stdout = """
      Bundle 1, 2027-03-01
        recipient 2: Website (public)
          exhibit 1: release pages 1-4 (version 2)
      Versions
        exhibit 1, version 2: pages 1-2 redacted; page 3 withheld

      """
    expect run_command("history inquiry --recipient 2") == CommandResult { stdout }
  })
}

test "today's installment goes out, and tomorrow's order only gets a warning" with scenarios {
  with_inquiry(() => {
    write_file("inquiry/exhibits/1-jane-citizen.txt", "Jane Citizen spoke.\n")
    write_file("inquiry/exhibits/2.txt", "The log.\n")
    write_file("inquiry/recipients.txt", "recipient 1\nname: Inquiry website\naudience: public")
    write_file(
      "inquiry/installments.txt",
      "installment 1\nto: public\nfirst day: 2027-03-01\nexhibits: 1\n"
        + "installment 2\nto: public\nfirst day: 2027-03-02\nexhibits: 2",
    )
    write_file("inquiry/orders.txt", "{name_order}first day: 2027-03-02")
    stdout = """
      Bundle 1, 2027-03-01
        recipient 1: Inquiry website (public)
          exhibit 1: release page 1 (version 1)
      {only_a_plan}

      """
    stderr =
      "exhibits: warning: order 1 hides nothing until 2027-03-02, so release again on that day\n"
    expect run_command("plan inquiry --date 2027-03-01") == CommandResult { stdout, stderr }
  })
}

test "a phrase that's only in a recipient's new name is said to match nothing" with scenarios {
  with_inquiry(() => {
    _ = run_release()
    write_file("inquiry/recipients.txt", recipients.replace("Website", "Tom Ng\nformerly: Website"))
    write_file("inquiry/orders.txt", "order 1\nhide from: public\nword: Ng")
    expect run_command("plan inquiry --date 2027-03-01") == CommandResult {
      stdout: "Nothing new on 2027-03-01. The last bundle is 1, of 2027-03-01.\n",
      stderr: "exhibits: warning: orders.txt line 3 matches nothing in any exhibit\n",
    }
  })
}
