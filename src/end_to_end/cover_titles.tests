// Exhibits' titles, on covers and in reports.
import file_details
import io
import server/scenarios { CommandResult, read_file, remove_file, run_command, write_file }
import ../main {
  by_hand, counsel_and_website, engineer_order, files_in_bundle, name_order, only_a_plan, refusal,
  run_release, saved_register, set_clock, with_inquiry,
}
import ./two_notices { with_notices, write_returns }

const ferry_titles = """
  exhibit 10
    title: Winter timetable
  exhibit 1
    title: Deckhand's statement
  exhibit 2
    title: Maintenance log, May 2024
  """

const only_counsel = "recipient 1\nname: Mei Chen\naudience: lawyers\n"

// Exhibits 1 and 2 name Tom Nguyen. Exhibit 2 isn't due to the public.
fn with_titles(scene: fn()) {
  with_inquiry(() => {
    write_file(
      "inquiry/exhibits/1-jane-citizen.txt",
      "Statement of Jane Citizen.\n\u{c}I told Tom Nguyen about the alarm.\n",
    )
    write_file("inquiry/exhibits/2.txt", "3 May: bilge alarm reported to Tom Nguyen.\n")
    write_file("inquiry/exhibits/10-timetable.txt", "The ferry leaves at noon.\n")
    write_file("inquiry/recipients.txt", counsel_and_website)
    write_file(
      "inquiry/installments.txt",
      "installment 1\nto: lawyers\nexhibits: 1-2, 10\ninstallment 2\nto: public\nexhibits: 1, 10",
    )
    write_file("inquiry/titles.txt", ferry_titles)
    scene()
  })
}

fn cover_of(bundle: Int, recipient: Int) -> Text {
  read_file("inquiry/bundles/000{bundle}/recipient-{recipient}/cover.txt") else panic("no cover")
}

fn titles_on(bundle: Int, recipient: Int) -> List<Text> {
  cover = cover_of(bundle, recipient)
  list = cover.cut_text("\n\nTitles:\n").1 else return []
  list.lines().map(line => "{line.trim_prefix("  Exhibit ")}")
}

test "a mistake in titles.txt stops the command, and is given with its line" with scenarios {
  (rest, message) = each(
    ("exhibit 3\ntitle: Weather report", "3: there's no exhibit 3"),
    ("exhibit 02\ntitle: Log", "3: exhibit 2 is listed twice"),
    ("title: May 2024", "3: 'title' is given twice"),
    ("May 2024", "3: expected 'exhibit NUMBER', or a field below one"),
    ("date: May 2024", "3: expected one of these fields: title"),
    ("exhibit 1", "3: 'title' is missing"),
    ("exhibit 1\ntitle: \u{a0}", "4: 'title' has no value"),
  )
  with_notices(() => {
    before = run_command("history inquiry")
    write_file("inquiry/titles.txt", "exhibit 2\n  title: Maintenance log\n{rest}\n")
    for command in ["plan inquiry", "release inquiry --remind", "outstanding inquiry"] {
      expect run_command(command) == refusal("titles.txt line {message}")
    }

    expect before.exit_code == 0 and run_command("history inquiry") == before
  })
}

test "titles that are out of reach aren't taken for none" with scenarios {
  with_inquiry(() => {
    by_hand(() => file_details.make_symlink("unmounted/titles.txt", "inquiry/titles.txt"))
    expect run_command("plan inquiry") == refusal("inquiry/titles.txt: no such file or folder")
  })
}

test "a cover ends with its own exhibits' titles, in order of number" with scenarios {
  with_titles(() => {
    write_file("inquiry/titles.txt", "exhibit 10\ntitle: Timetable\nexhibit 2\ntitle: Log")
    _ = run_release()
    expect cover_of(1, 1) == """
      Bundle 1, 2027-03-01
      To recipient 1: Mei Chen

      Enclosed:
        exhibit-1.txt: pages 1-2
        exhibit-2.txt: page 1
        exhibit-10.txt: page 1

      Titles:
        Exhibit 2: Log
        Exhibit 10: Timetable

      """
    expect titles_on(1, 2) == ["10: Timetable"]
  })
}

test "a title changes only the covers that give it, and isn't recorded" with scenarios {
  with_titles(() => {
    remove_file("inquiry/titles.txt")
    _ = run_release()
    saved = saved_register()
    var expected = files_in_bundle("0001")
    expected["recipient-1/cover.txt"] = "{cover_of(1, 1)}\nTitles:\n  Exhibit 2: Log\n"

    remove_file("inquiry/register.json")
    by_hand(() => io.remove_tree("inquiry/bundles"))
    write_file("inquiry/titles.txt", "exhibit 2\ntitle: Log")
    _ = run_release()
    expect files_in_bundle("0001") == expected and saved_register() == saved
  })
}

test "an edited title causes no bundle, and is used in the next" with scenarios {
  with_titles(() => {
    remove_file("inquiry/titles.txt")
    _ = run_release()
    for edited in [ferry_titles, "", "exhibit 2\ntitle: Engineer's log"] {
      write_file("inquiry/titles.txt", edited)
      stdout = "Nothing new on 2027-03-01. The last bundle is 1, of 2027-03-01.\n"
      expect run_command("plan inquiry") == CommandResult { stdout } and run_release() == stdout
    }

    write_file("inquiry/orders.txt", engineer_order)
    _ = run_release()
    expect titles_on(2, 1) == ["2: Engineer's log"] and titles_on(2, 2).is_empty()
  })
}

test "a title's phrase is hidden from just those whom an order keeps it from" with scenarios {
  (title, redacted) = each(
    ("Statement of Jane Citizen", "Statement of █████"),
    ("JANE-CITIZEN's diary", "█████'s diary"),
    ("Jané™ Citizen", "█████"),
  )
  with_titles(() => {
    write_file("inquiry/titles.txt", "exhibit 10\ntitle: {title}")
    write_file("inquiry/orders.txt", name_order)
    report = run_release()
    expect titles_on(1, 1) == ["10: {title}"] and titles_on(1, 2) == ["10: {redacted}"]
    expect report.lines().filter_map(line => line.strip_prefix("    exhibit 10: titled "))
      == [title, redacted]
  })
}

test "a subscript and a sign together don't hide a title's phrase" with scenarios {
  (field, mark) = (each("phrase", "word"), each("™", "¹"))
  with_titles(() => {
    write_file("inquiry/titles.txt", "exhibit 10\ntitle: Accounts of CO₂{mark} Holdings")
    write_file("inquiry/orders.txt", "order 1\nhide from: public\n{field}: CO2 Holdings")
    _ = run_release()
    expect titles_on(1, 2) == ["10: Accounts of █████"]
  })
}

test "a phrase that's only in a title isn't said to match nothing" with scenarios {
  command = each("plan", "release")
  with_titles(() => {
    _ = run_release()
    write_file("inquiry/orders.txt", "order 1\nhide from: public\nphrase: Deckhand")
    expect run_command("{command} inquiry") == CommandResult {
      stdout: "Nothing new on 2027-03-01. The last bundle is 1, of 2027-03-01.\n",
      stderr: "exhibits: warning: orders.txt line 3 matches only in titles, "
        + "and covers are never recalled\n",
    }
  })
}

test "someone who is off the list gets no titles, with a recall or a reminder" with scenarios {
  with_titles(() => {
    _ = run_release()
    write_file("inquiry/recipients.txt", only_counsel)
    _ = run_release()
    expect cover_of(2, 2).ends_with("\n\nEnclosed:\n  recall-notice.txt: read this first\n")
    set_clock("2027-03-09T00:00:00Z")
    _ = run_release("--remind")
    expect cover_of(3, 2).ends_with("Enclosed:\n  reminder.txt: recalled copies that are overdue\n")
  })
}

test "an exhibit that's withheld in full has no title until the order ends" with scenarios {
  with_titles(() => {
    write_file("inquiry/titles.txt", "exhibit 1\ntitle: Statement of Jane Citizen")
    write_file(
      "inquiry/orders.txt",
      "{name_order}order 2\nhide from: public\nwithhold: exhibit 1\nlast day: 2027-03-01",
    )
    _ = run_release()
    expect not cover_of(1, 2).contains("Titles")
    set_clock("2027-03-02T00:00:00Z")
    _ = run_release("--uncover")
    expect titles_on(2, 2) == ["1: Statement of █████"]
  })
}

test "an exhibit has no title if each of its pages is withheld, by any order or as a copy"
    with scenarios {
  with_inquiry(() => {
    write_file("inquiry/exhibits/1-jane-citizen.txt", "The master has depression.\n")
    write_file("inquiry/exhibits/2.txt", "The master has depression.\n\u{c}He takes tablets.\n")
    write_file("inquiry/exhibits/3.txt", "I was a deckhand.\n\u{c}I have insomnia.\n")
    write_file("inquiry/installments.txt", "installment 1\nto: public, lawyers\nexhibits: 1-3")
    write_file(
      "inquiry/orders.txt",
      "{name_order}withhold: exhibit 2 page 2\nwithhold: exhibit 3 page 2\n"
        + "order 2\nhide from: public\nwithhold: exhibit 1",
    )
    write_file(
      "inquiry/titles.txt",
      "exhibit 1\ntitle: Psychiatric report\nexhibit 2\ntitle: Psychiatrist's letter\n"
        + "exhibit 3\ntitle: Statement of Jane Citizen",
    )
    report = """
      Bundle 1, 2027-03-01
        recipient 1: Mei Chen (lawyers)
          exhibit 1: titled Psychiatric report
          exhibit 1: release page 1 (version 1)
          exhibit 2: titled Psychiatrist's letter
          exhibit 2: release pages 1-2 (version 1)
          exhibit 3: titled Statement of Jane Citizen
          exhibit 3: release pages 1-2 (version 1)
        recipient 2: Website (public)
          exhibit 1: release page 1 (version 2)
          exhibit 2: release pages 1-2 (version 2)
          exhibit 3: titled Statement of █████
          exhibit 3: release pages 1-2 (version 2)

      """
    expect run_command("plan inquiry").stdout.starts_with(report)
    expect run_release().starts_with(report)
    expect titles_on(1, 1).size == 3 and titles_on(1, 2) == ["3: Statement of █████"]
  })
}

test "an exhibit that's no longer due is recalled without its title" with scenarios {
  with_titles(() => {
    write_file("inquiry/titles.txt", ferry_titles.replace("Deckhand", "Jane Citizen"))
    write_file("inquiry/orders.txt", name_order)
    _ = run_release()
    write_file("inquiry/recipients.txt", counsel_and_website.replace("public", "suspended"))
    write_file(
      "inquiry/installments.txt",
      "installment 1\nto: lawyers, public\nexhibits: 1-2\n"
        + "installment 2\nto: lawyers\nexhibits: 10\nfirst day: 2027-03-02",
    )
    expect not run_release().contains("titled")
    expect titles_on(2, 1).is_empty()
    expect cover_of(2, 2).ends_with("\n\nEnclosed:\n  recall-notice.txt: read this first\n")
  })
}

test "plan and release report each title that a cover gives" with scenarios {
  with_titles(() => {
    write_file(
      "inquiry/titles.txt",
      "# From the tender list\nexhibit 10\n  title: Timetable: winter 2024 (café copy)\n\n"
        + "exhibit 2\n  title: Maintenance log, May 2024\n",
    )
    report = """
      Bundle 1, 2027-03-01
        recipient 1: Mei Chen (lawyers)
          exhibit 1: release pages 1-2 (version 1)
          exhibit 2: titled Maintenance log, May 2024
          exhibit 2: release page 1 (version 1)
          exhibit 10: titled Timetable: winter 2024 (café copy)
          exhibit 10: release page 1 (version 1)
        recipient 2: Inquiry website (public)
          exhibit 1: release pages 1-2 (version 1)
          exhibit 10: titled Timetable: winter 2024 (café copy)
          exhibit 10: release page 1 (version 1)

      """
    expect run_command("plan inquiry") == CommandResult { stdout: "{report}{only_a_plan}\n" }
    expect run_release() == "{report}Send each recipient their own folder from bundles/0001.\n"
  })
}

test "a title is reported ahead of a recall, and not for an exhibit that's left alone"
    with scenarios {
  with_titles(() => {
    _ = run_release()
    write_file("inquiry/orders.txt", engineer_order)
    stdout = """
      Bundle 2, 2027-03-01
        recipient 1: Mei Chen (lawyers)
          exhibit 1: titled Deckhand's statement
          exhibit 1: recall page 2 from bundle 1
          exhibit 1: replace page 2 (version 2)
          exhibit 2: titled Maintenance log, May 2024
          exhibit 2: recall page 1 from bundle 1
          exhibit 2: replace page 1 (version 2)
        recipient 2: Inquiry website (public)
          exhibit 1: titled Deckhand's statement
          exhibit 1: recall page 2 from bundle 1
          exhibit 1: replace page 2 (version 2)
      {only_a_plan}

      """
    expect run_command("plan inquiry") == CommandResult { stdout }
  })
}

test "reminders get titles, but former recipients, history and outstanding get none"
    with scenarios {
  with_titles(() => {
    _ = run_release()
    write_file("inquiry/orders.txt", engineer_order)
    _ = run_release()
    write_file("inquiry/recipients.txt", only_counsel)
    write_returns([(1, 2, "2027-03-03\nonly: exhibit 1")])
    set_clock("2027-03-09T00:00:00Z")
    expect run_command("plan inquiry --remind").stdout == """
      Bundle 3, 2027-03-09
        recipient 1: Mei Chen (lawyers)
          exhibit 2: titled Maintenance log, May 2024
          exhibit 2: remind of page 1 from bundle 1
        recipient 2: Inquiry website (no longer listed)
          exhibit 1: recall page 1 from bundle 1
          exhibit 1: recall page 2 from bundle 2
          exhibit 1: remind of page 2 from bundle 1
          exhibit 10: recall page 1 from bundle 1
      {only_a_plan}

      """

    commands = ["history inquiry", "outstanding inquiry"]
    titled = commands.map(command => run_command(command))
    expect titled.all(outcome => outcome.stdout.contains("exhibit 2: "))
    remove_file("inquiry/titles.txt")
    expect commands.map(command => run_command(command)) == titled
  })
}

test "a blank page keeps its exhibit's title, and a # in that goes out" with scenarios {
  with_inquiry(() => {
    report = "The master has depression.\n\u{c}\n\u{c}He takes tablets.\n"
    write_file("inquiry/exhibits/1-jane-citizen.txt", report)
    write_file("inquiry/exhibits/2.txt", report)
    write_file("inquiry/recipients.txt", "recipient 1\nname: Inquiry website\naudience: public")
    write_file("inquiry/installments.txt", "installment 1\nto: public\nexhibits: 1-2")
    write_file("inquiry/orders.txt", "order 1\nhide from: public\nwithhold: exhibit 1")
    write_file("inquiry/titles.txt", "exhibit 1\ntitle: Report #1\nexhibit 2\ntitle: Report #2")
    stdout = """
      Bundle 1, 2027-03-01
        recipient 1: Inquiry website (public)
          exhibit 1: release pages 1-3 (version 1)
          exhibit 2: titled Report #2
          exhibit 2: release pages 1-3 (version 1)
      {only_a_plan}

      """
    stderr = "exhibits: warning: order 1 also withholds exhibit 2, pages 1, 3\n"
    expect run_command("plan inquiry --date 2027-03-01") == CommandResult { stdout, stderr }
  })
}
