// register.json, and what happens when it's damaged, lost, restored or moved.
import file_details
import io
import server/scenarios { read_file, remove_file, run_command, write_file }
import ../main { by_hand, name_order, refusal, run_release, saved_register, with_inquiry }
import ../register

test "a damaged register stops the command" with scenarios {
  with_inquiry(() => {
    write_file("inquiry/register.json", "")
    outcome = run_command("plan inquiry")
    expect outcome.exit_code == 1 and outcome.stderr.contains("the register is damaged")
  })
}

test "a register that can't be read isn't taken for a new one" with scenarios {
  with_inquiry(() => {
    write_file("inquiry/register.json/stray", "")
    outcome = run_command("plan inquiry")
    expect outcome.exit_code == 1
      and outcome.stderr.starts_with("exhibits: inquiry/register.json: ")
  })
}

test "a lost register stops the command" with scenarios {
  with_inquiry(() => {
    _ = run_release()
    remove_file("inquiry/register.json")
    expect run_command("release inquiry")
      == refusal("the register has no bundle 1: restore register.json")
  })
}

test "a register from an old backup stops the command" with scenarios {
  with_inquiry(() => {
    _ = run_release()
    backup = saved_register()
    write_file("inquiry/orders.txt", name_order)
    _ = run_release()
    write_file("inquiry/register.json", backup)
    expect run_command("release inquiry")
      == refusal("the register has no bundle 2: restore register.json")
  })
}

test "an old backup in the last bundle's folder doesn't replace the register" with scenarios {
  with_inquiry(() => {
    _ = run_release()
    backup = saved_register()
    write_file("inquiry/orders.txt", name_order)
    _ = run_release()
    history = run_command("history inquiry")
    write_file("inquiry/bundles/0002/register.json", backup)
    expect run_release().starts_with("Nothing new")
    expect run_command("history inquiry") == history
  })
}

test "the register outlasts bundles that are taken away" with scenarios {
  with_inquiry(() => {
    _ = run_release()
    by_hand(() => io.remove_tree("inquiry/bundles"))
    write_file("inquiry/orders.txt", name_order)
    expect run_release().contains("recall page 2 from bundle 1")
  })
}

test "a register that's kept to staff stays that way" with scenarios {
  with_inquiry(() => {
    _ = run_release()
    by_hand(() => file_details.chmod("inquiry/register.json", 0o640))
    write_file("inquiry/orders.txt", name_order)
    _ = run_release()
    by_hand(() => {
      expect file_details.metadata("inquiry/register.json", follow: true)?.mode == 0o640
    })
  })
}

test "a register that's reached through a link is kept up to date" with scenarios {
  with_inquiry(() => {
    _ = run_release()
    by_hand(() => {
      io.make_folders("inquiry/backed-up")
      io.rename("inquiry/register.json", "inquiry/backed-up/register.json")
      file_details.make_symlink("backed-up/register.json", "inquiry/register.json")
    })

    write_file("inquiry/orders.txt", name_order)
    _ = run_release()
    expect read_file("inquiry/backed-up/register.json") is some(saved)
      and register.Register.decode(saved).bundles.size == 2
  })
}

test "a link to a register that's out of reach isn't taken for a new inquiry" with scenarios {
  with_inquiry(() => {
    by_hand(() => file_details.make_symlink("unmounted/register.json", "inquiry/register.json"))
    expect run_command("release inquiry")
      == refusal("inquiry/register.json: no such file or folder")
    expect read_file("inquiry/bundles/0001/recipient-1/cover.txt") is none
  })
}

test "after a clock that was ahead, correcting the bundle's date lets releases go on"
    with scenarios {
  with_inquiry(() => {
    _ = run_release()
    saved = saved_register()
    write_file("inquiry/register.json", saved.replace("2027-03-01", "2037-03-01"))
    write_file("inquiry/orders.txt", name_order)
    expect run_command("release inquiry")
      == refusal("the date is before that of the last bundle, 2037-03-01")
    write_file("inquiry/register.json", saved)
    expect run_release().contains("recall page 2 from bundle 1")
  })
}
