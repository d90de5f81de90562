// Mistakes in the exhibits, the orders and the recipients, which stop the command.
import server/scenarios { read_file, remove_file, run_command, write_file }
import ../main { four_pages, name_order, names_in, recipients, refusal, run_release, with_inquiry }

test "orders that are wrong or missing stop the command" with scenarios {
  with_inquiry(() => {
    write_file("inquiry/orders.txt", "order 1\nhide from: pubic\nphrase: Jane")
    expect run_command("plan inquiry")
      == refusal("orders.txt line 2: no recipient or installment has the audience 'pubic'")
    remove_file("inquiry/orders.txt")
    expect run_command("plan inquiry") == refusal("inquiry/orders.txt: no such file or folder")
  })
}

test "a # in a phrase or a word stops the command, even if its order has ended" with scenarios {
  (fields, line) =
    each(("phrase: Jane Citizen # the deckhand", 4), ("last day: 2026-06-30\nword: Unit #4", 5))
  with_inquiry(() => {
    write_file(
      "inquiry/orders.txt",
      "# As in #12 of the list\norder 1\nhide from: public\n{fields}",
    )
    for command in ["plan", "release", "outstanding"] {
      expect run_command("{command} inquiry") == refusal(
        "orders.txt line {line}: put a comment on its own line, "
          + "and otherwise write a space for the '#'"
      )
    }

    expect not names_in("inquiry").has("bundles")
  })
}

// Guessing at the encoding could leave a name such as José unmatched.
test "a file that isn't UTF-8 stops the command" with scenarios {
  path = each("inquiry/orders.txt", "inquiry/titles.txt", "inquiry/exhibits/2.txt")
  with_inquiry(() => {
    write_file(path, concat(["{name_order}word: Jos", [0xe9]]))
    outcome = run_command("release inquiry")
    expect outcome.exit_code == 1 and outcome.stderr.starts_with("exhibits: {path}: ")
  })
}

test "every exhibit needs a number of its own" with scenarios {
  with_inquiry(() => {
    write_file("inquiry/exhibits/notes.txt", "")
    expect run_command("plan inquiry")
      == refusal("exhibits/notes.txt: expected a name such as 12.txt or 12-title.txt")
    write_file("inquiry/exhibits/01.txt", "")
    expect run_command("plan inquiry") == refusal("two files in exhibits have the number 1")
  })
}

test "an exhibit's file may be renamed, and its text may not change" with scenarios {
  with_inquiry(() => {
    _ = run_release()
    text = read_file("inquiry/exhibits/1-jane-citizen.txt") else panic("it was written")
    remove_file("inquiry/exhibits/1-jane-citizen.txt")
    write_file("inquiry/exhibits/001-statement.txt", text)
    expect run_release().starts_with("Nothing new")
    write_file("inquiry/exhibits/001-statement.txt", text.replace("\u{c}I am ", "I am \u{c}"))
    expect run_command("release inquiry") == refusal(
      "exhibit 1 has changed since it was released: "
        + "restore it, and give the new text a number of its own"
    )
  })
}

test "a reused recipient's number, or a clock that went back, stops a release" with scenarios {
  with_inquiry(() => {
    _ = run_release()
    write_file("inquiry/recipients.txt", recipients.replace("Website", "Tom"))
    expect run_command("release inquiry") == refusal(
      "recipient 2 was 'Website': give a new recipient a new number, "
        + "or add 'formerly: Website' if only the name has changed"
    )
    write_file("inquiry/recipients.txt", recipients)
    expect run_command("TZ=HST10 release inquiry")
      == refusal("the date is before that of the last bundle, 2027-03-01")
  })
}

test "plan refuses an exhibit that has gained a page, and a reused recipient's number"
    with scenarios {
  with_inquiry(() => {
    write_file("inquiry/exhibits/1-jane-citizen.txt", four_pages)
    _ = run_release()
    write_file("inquiry/exhibits/1-jane-citizen.txt", "Cover\n\u{c}{four_pages}")
    expect run_command("plan inquiry --date 2027-03-01") == refusal(
      "exhibit 1 has changed since it was released: "
        + "restore it, and give the new text a number of its own"
    )
    write_file("inquiry/exhibits/1-jane-citizen.txt", four_pages)
    write_file("inquiry/recipients.txt", recipients.replace("Website", "Harbour Times"))
    expect run_command("plan inquiry --date 2027-03-01") == refusal(
      "recipient 2 was 'Website': give a new recipient a new number, "
        + "or add 'formerly: Website' if only the name has changed"
    )
  })
}
