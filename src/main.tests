// These tests run the real main on a simulated machine.
import server/scenarios {
  CommandResult, check_all_or_nothing, check_concurrent, read_file, remove_file, run_command,
  write_file,
}

const recipients = """
  recipient 1
    name: Mei Chen
    audience: lawyers
  recipient 2
    name: Website
    audience: public
  """

const name_order = "order 1\nhide from: public\nphrase: Jane Citizen\n"

fn set_clock(to: Str) {
  moment = time.parse(to) else panic("that's a time")
  scenarios.move_clock(moment - scenarios.main_host().run_function(() => Clock.now()))
}

fn with_inquiry(scene: fn()) {
  scenarios.run(
    main,
    autostart: false,
    files: [
      ("inquiry/recipients.txt", recipients),
      ("inquiry/installments.txt", "installment 1\nto: lawyers, public\nexhibits: 1"),
      ("inquiry/orders.txt", ""),
      ("inquiry/exhibits/1-jane-citizen.txt", "Statement\n\u{c}I am Jane\nCitizen.\n"),
    ],
    () => {
      set_clock("2027-03-01T00:00:00Z")
      scene()
    },
  )
}

fn refusal(message: Str) -> CommandResult {
  CommandResult { exit_code: 1, stderr: "exhibits: {message}\n" }
}

test "plan shows the next bundle" with scenarios {
  with_inquiry(() => {
    stdout = """
      Bundle 1, 2027-03-01
        recipient 1: Mei Chen (lawyers)
          exhibit 1: release pages 1-2 (version 1)
        recipient 2: Website (public)
          exhibit 1: release pages 1-2 (version 1)
      This is only a plan. Nothing was written.

      """
    expect run_command("plan inquiry --date 2027-03-01") == CommandResult { stdout }
    expect read_file("inquiry/register.json") is none
    expect run_command("plan inquiry --date tomorrow").exit_code == 2
  })
}

test "orders that are wrong or missing stop the command" with scenarios {
  with_inquiry(() => {
    write_file("inquiry/orders.txt", "order 1\nhide from: pubic\nphrase: Jane")
    expect run_command("plan inquiry")
      == refusal("orders.txt line 2: no recipient or installment has the audience 'pubic'")
    remove_file("inquiry/orders.txt")
    expect run_command("plan inquiry") == refusal("inquiry/orders.txt: no such file or folder")
  })
}

test "every exhibit needs a number of its own" with scenarios {
  with_inquiry(() => {
    write_file("inquiry/exhibits/notes.txt", "")
    expect run_command("plan inquiry")
      == refusal("exhibits/notes.txt: expected a name such as 12.txt or 12-title.txt")
    write_file("inquiry/exhibits/01.txt", "")
    expect run_command("plan inquiry") == refusal("two files in exhibits have the number 1")
  })
}

test "a damaged register stops the command" with scenarios {
  with_inquiry(() => {
    write_file("inquiry/register.json", "")
    outcome = run_command("plan inquiry")
    expect outcome.exit_code == 1 and outcome.stderr.contains("the register is damaged")
  })
}

fn run_release() -> Text {
  outcome = run_command("release inquiry")
  expect outcome.exit_code == 0
  outcome.stdout
}

test "an exhibit is released, restricted, and restored when the order ends" with scenarios {
  with_inquiry(() => {
    expect run_release().ends_with("Send each recipient their own folder from bundles/0001.\n")
    expect run_release() == "Nothing new on 2027-03-01. The last bundle is 1, of 2027-03-01.\n"

    write_file("inquiry/orders.txt", "{name_order}last day: 2027-03-01")
    expect run_release() == """
      Bundle 2, 2027-03-01
        recipient 2: Website (public)
          exhibit 1: recall page 2 from bundle 1
          exhibit 1: replace page 2 (version 2)
      Send each recipient their own folder from bundles/0002.

      """
    expect read_file("inquiry/bundles/0002/recipient-2/recall-notice.txt") is not none
    expect read_file("inquiry/bundles/0002/recipient-2/exhibit-1-replacement-pages.txt")
      == "Exhibit 1, page 2 of 2 (bundle 2, replacement)\n\nI am █████\n█████.\n"

    set_clock("2027-03-02T00:00:00Z")
    expect run_release().contains("exhibit 1: replace page 2 (version 1)")
    expect read_file("inquiry/bundles/0003/recipient-2/recall-notice.txt") is none
  })
}

test "an order begins at midnight in the machine's time zone" with scenarios {
  with_inquiry(() => {
    write_file("inquiry/orders.txt", "{name_order}first day: 2027-03-02")
    set_clock("2027-03-01T13:59:00Z")
    expect run_command("TZ=AEST-10 release inquiry").stdout.starts_with("Bundle 1, 2027-03-01")
    set_clock("2027-03-01T14:00:00Z")
    expect run_command("TZ=AEST-10 release inquiry").stdout.contains("recall page 2")
  })
}

test "the register outlasts bundles that are taken away" with scenarios {
  with_inquiry(() => {
    _ = run_release()
    scenarios.main_host()
      .run_function(() => io.remove_tree("inquiry/bundles") catch e { panic("{e}") })
    write_file("inquiry/orders.txt", name_order)
    expect run_release().contains("recall page 2 from bundle 1")
  })
}

test "a lost register stops the command" with scenarios {
  with_inquiry(() => {
    _ = run_release()
    remove_file("inquiry/register.json")
    expect run_command("release inquiry")
      == refusal("the register has no bundle 1: restore register.json")
  })
}

test "whatever fails, a release happens whole or not at all" with scenarios {
  set_time_limit(300s)
  is_first = each(true, false)
  with_inquiry(() => {
    if not is_first { _ = run_release() }
    write_file("inquiry/orders.txt", name_order)
    check_all_or_nothing("release inquiry", reads: ["history inquiry", "plan inquiry"])
  })
}

test "two commands at once act as if one ran after the other" with scenarios {
  set_time_limit(120s)
  (first, second) = each(("release", "release"), ("release", "plan"), ("plan", "release"))
  with_inquiry(() => check_concurrent("{first} inquiry", "{second} inquiry"))
}

test "history says which version went to whom" with scenarios {
  with_inquiry(() => {
    _ = run_release()
    write_file("inquiry/orders.txt", "{name_order}withhold: exhibit 1 page 1")
    _ = run_release()
    expect run_command("history inquiry --exhibit 1 --recipient 2").stdout == """
      Bundle 1, 2027-03-01
        recipient 2: Website (public)
          exhibit 1: release pages 1-2 (version 1)
      Bundle 2, 2027-03-01
        recipient 2: Website (public)
          exhibit 1: recall pages 1-2 from bundle 1
          exhibit 1: replace pages 1-2 (version 2)
      Versions
        exhibit 1, version 1: in full
        exhibit 1, version 2: page 2 redacted; page 1 withheld

      """
    expect run_command("history inquiry").stdout.contains("Mei Chen")
    expect run_command("history inquiry --exhibit 2").stdout
      == "The register has no such release.\n"
  })
}

test "a warning doesn't stop the command" with scenarios {
  command = each("plan", "release")
  with_inquiry(() => {
    write_file("inquiry/orders.txt", "{name_order}phrase: Jnae")
    outcome = run_command("{command} inquiry")
    expect outcome.exit_code == 0 and outcome.stdout.starts_with("Bundle 1")
    expect outcome.stderr == "exhibits: warning: orders.txt line 4 matches nothing in any exhibit\n"
  })
}
