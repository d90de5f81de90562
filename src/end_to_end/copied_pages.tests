// Copies of a withheld page.
import server/scenarios { CommandResult, read_file, remove_file, run_command, write_file }
import ../main { only_a_plan, release_statement, run_release, statement, with_inquiry }

// The public has been sent the exhibits that are `due`, before the order is made.
data CopiedPage {
  exhibits: List<Text>,
  due: Text,
  withhold: Text,
  exhibit: Int,
  recalled: Text,
  copies: Text,
}

const copied_pages: List<CopiedPage> = [
  CopiedPage {
    exhibits: [statement, "Annexure A\n\u{c}I WAS TREATED for\n  insomnia, in 2025\n"],
    due: "2",
    withhold: "exhibit 1 page 3",
    exhibit: 2,
    recalled: "page 2",
    copies: "page 2",
  },
  CopiedPage {
    exhibits: [
      "I was treated for insomnia in 2025.\n\u{c}* * *\n",
      "I was treated for insomnia in 2024.\n\u{c}* * *\n\u{c}I was treated for insomnia in 2025.\n",
    ],
    due: "2",
    withhold: "exhibit 1",
    exhibit: 2,
    recalled: "page 3",
    copies: "page 3",
  },
  CopiedPage {
    exhibits: [
      "I was treated for insomnia.\n\u{c}See the attachment.\n"
        + "\u{c}> I was treated\n> for insomnia.\n",
    ],
    due: "1",
    withhold: "exhibit 1 page 1",
    exhibit: 1,
    recalled: "pages 1, 3",
    copies: "page 3",
  },
]

test "a withheld page doesn't go out when its exhibit is tendered again" with scenarios {
  with_inquiry(() => {
    release_statement()
    write_file("inquiry/exhibits/3.txt", statement.replace("bilge", "fire"))
    write_file("inquiry/installments.txt", "installment 1\nto: lawyers, public\nexhibits: 1, 3")
    outcome = run_command("release inquiry")
    expect read_file("inquiry/bundles/0002/recipient-2/exhibit-3.txt") is some(public)
      and public.ends_with("page 3 of 3 (bundle 2)\n\n[This page is withheld.]\n")
    expect read_file("inquiry/bundles/0002/recipient-1/exhibit-3.txt") is some(lawyers)
      and lawyers.contains("insomnia")
    expect outcome.stderr == "exhibits: warning: order 1 also withholds exhibit 3, page 3\n"
  })
}

test "the copies of a withheld page are recalled and replaced, with a warning" with scenarios {
  copied = each(copied_pages)
  with_inquiry(() => {
    remove_file("inquiry/exhibits/1-jane-citizen.txt")
    for index, text in copied.exhibits { write_file("inquiry/exhibits/{index + 1}.txt", text) }
    write_file(
      "inquiry/installments.txt",
      "installment 1\nto: lawyers, public\nexhibits: {copied.due}",
    )
    _ = run_release()
    write_file("inquiry/orders.txt", "order 1\nhide from: public\nwithhold: {copied.withhold}")
    stdout = """
      Bundle 2, 2027-03-01
        recipient 2: Website (public)
          exhibit {copied.exhibit}: recall {copied.recalled} from bundle 1
          exhibit {copied.exhibit}: replace {copied.recalled} (version 2)
      {only_a_plan}

      """
    stderr = "exhibits: warning: order 1 also withholds exhibit {copied.exhibit}, {copied.copies}\n"
    expect run_command("plan inquiry") == CommandResult { stdout, stderr }
  })
}
