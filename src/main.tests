// These tests run the real main on a simulated machine.
import server/scenarios { CommandResult, read_file, remove_file, run_command, write_file }

const recipients = """
  recipient 1
    name: Mei Chen
    audience: lawyers
  recipient 2
    name: Website
    audience: public
  """

fn with_inquiry(scene: fn()) {
  scenarios.run(
    main,
    autostart: false,
    files: [
      ("inquiry/recipients.txt", recipients),
      ("inquiry/installments.txt", "installment 1\nto: lawyers, public\nexhibits: 1"),
      ("inquiry/orders.txt", ""),
      ("inquiry/exhibits/1-jane-citizen.txt", "Statement\n\u{c}I am Jane\nCitizen.\n"),
    ],
    scene,
  )
}

fn refusal(message: Str) -> CommandResult {
  CommandResult { exit_code: 1, stderr: "exhibits: {message}\n" }
}

test "plan shows the next bundle" with scenarios {
  with_inquiry(() => {
    stdout = """
      Bundle 1, 2027-03-01
        recipient 1: Mei Chen (lawyers)
          exhibit 1: release pages 1-2 (version 1)
        recipient 2: Website (public)
          exhibit 1: release pages 1-2 (version 1)
      This is only a plan. Nothing was written.

      """
    expect run_command("plan inquiry --date 2027-03-01") == CommandResult { stdout }
    expect read_file("inquiry/register.json") is none
    expect run_command("plan inquiry --date tomorrow").exit_code == 2
  })
}

test "orders that are wrong or missing stop the command" with scenarios {
  with_inquiry(() => {
    write_file("inquiry/orders.txt", "order 1\nhide from: pubic\nphrase: Jane")
    expect run_command("plan inquiry")
      == refusal("orders.txt line 2: no recipient or installment has the audience 'pubic'")
    remove_file("inquiry/orders.txt")
    expect run_command("plan inquiry") == refusal("inquiry/orders.txt: no such file or folder")
  })
}

test "every exhibit needs a number of its own" with scenarios {
  with_inquiry(() => {
    write_file("inquiry/exhibits/notes.txt", "")
    expect run_command("plan inquiry")
      == refusal("exhibits/notes.txt: expected a name such as 12.txt or 12-title.txt")
    write_file("inquiry/exhibits/01.txt", "")
    expect run_command("plan inquiry") == refusal("two files in exhibits have the number 1")
  })
}

test "a damaged register stops the command" with scenarios {
  with_inquiry(() => {
    write_file("inquiry/register.json", "")
    outcome = run_command("plan inquiry")
    expect outcome.exit_code == 1 and outcome.stderr.contains("the register is damaged")
  })
}
