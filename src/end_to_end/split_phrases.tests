// Phrases that are split by lines, pages or signs, and the recalls that they cause.
import server/scenarios { CommandResult, read_file, run_command, write_file }
import ../main {
  name_order, only_a_plan, replacement_pages, restrict_after_release, run_release, with_inquiry,
}

data SplitPhrase { restriction: Text, exhibit: Text, recalled: Text, replacements: List<Text> }

const split_phrases: List<SplitPhrase> = [
  SplitPhrase {
    restriction: "phrase: 0491 570 156",
    exhibit: "FERRY INQUIRY\nMy number is 0491\nPage 1\n"
      + "\u{c}FERRY INQUIRY\n570 156 after hours.\nPage 2\n",
    recalled: "pages 1-2",
    replacements: ["FERRY INQUIRY\nMy number is #\n#", "#\n# after hours.\nPage 2"],
  },
  SplitPhrase {
    restriction: "phrase: 12 High Street",
    exhibit: "     she lives at\n     12 High\n5    Street, Manly\n",
    recalled: "page 1",
    replacements: ["     she lives at\n     #\n#, Manly"],
  },
  SplitPhrase {
    restriction: "phrase: Jane Citizen",
    exhibit: "Dear Sir\nI spoke to Jane\n\u{c}- 2 -\n\nCitizen that day.\n",
    recalled: "pages 1-2",
    replacements: ["Dear Sir\nI spoke to #", "#\n\n# that day."],
  },
  SplitPhrase {
    restriction: "phrase: Jane Citizen",
    exhibit: "FERRY INQUIRY\nI saw Jane\nPage 1\n"
      + "\u{c}FERRY INQUIRY\nCitizen.\nThen I rang Jane\nPage 2\n"
      + "\u{c}FERRY INQUIRY\nCitizen.\nPage 3\n",
    recalled: "pages 1-3",
    replacements: ["FERRY INQUIRY\nI saw #\n#", "#\n#.\nThen I rang #\n#", "#\n#.\nPage 3"],
  },
  SplitPhrase {
    restriction: "word: 14 March 1988",
    exhibit: "     The hearing resumed.\n\n.FERRY INQUIRY P-100\n"
      + "\u{c}45   She was born on 14 March\n\n.FERRY INQUIRY P-101 XN\n(COUNSEL ASSISTING)\n"
      + "\u{c}     1988 in Manly.\n\n.FERRY INQUIRY P-102 XXN\n(COUNSEL FOR THE OPERATOR)\n\u{c}",
    recalled: "pages 2-3",
    replacements: [
      "45   She was born on #\n\n#\n#",
      "     # in Manly.\n\n.FERRY INQUIRY P-102 XXN\n(COUNSEL FOR THE OPERATOR)",
    ],
  },
  SplitPhrase {
    restriction: "word: Jane Citizen",
    exhibit: "Dear Sir\nThe alarm was reported by Jane\n\n"
      + "Harbour Ferries\n\nWharf Road\nLiability is limited.\n"
      + "\u{c}Our reference HF/7\n\nPrivate and confidential\nSecond sheet\n\n"
      + "Citizen on the third.\nYours faithfully\n\u{c}Enclosure: the log.\n",
    recalled: "pages 1-2",
    replacements: [
      "Dear Sir\nThe alarm was reported by #\n\n#\n\n#\n#",
      "#\n\n#\n#\n\n# on the third.\nYours faithfully",
    ],
  },
  SplitPhrase {
    restriction: "phrase: 0491 570 156",
    exhibit: "FERRY INQUIRY\nThe office is on 0491\nPage 1\n"
      + "\u{c}FERRY INQUIRY\n570 157 in the day.\nPage 2\n"
      + "\u{c}FERRY INQUIRY\nHer own number is 0491 570 156.\nPage 3\n",
    recalled: "page 3",
    replacements: ["FERRY INQUIRY\nHer own number is #.\nPage 3"],
  },
  SplitPhrase {
    restriction: "word: Jane Citizen",
    exhibit: "１１ I saw Jane\n１２ Citizen leave.\n\u{c}We met Jane １２ Citizen Street.\n",
    recalled: "page 1",
    replacements: ["１１ I saw #\n# leave."],
  },
  SplitPhrase {
    restriction: "phrase: Jane Citizen",
    exhibit: "١١ We rang Jane\n١٢ Citizen twice.\n",
    recalled: "page 1",
    replacements: ["١١ We rang #\n# twice."],
  },
  SplitPhrase {
    restriction: "phrase: Acme Holdings",
    exhibit: "It was sold by Acme\n™\nHoldings in May.\n",
    recalled: "page 1",
    replacements: ["It was sold by #\n#\n# in May."],
  },
  SplitPhrase {
    restriction: "word: Acme Holdings",
    exhibit: "We wrote to Acme\n¹ Holdings twice.\nAcme\n™ and others have large\nholdings.\n",
    recalled: "page 1",
    replacements: ["We wrote to #\n# twice.\nAcme\n™ and others have large\nholdings."],
  },
  SplitPhrase {
    restriction: "phrase: CO2 Holdings",
    exhibit: "CO₂™ Holdings paid.\n\u{c}We wrote to CO₂¹ Holdings.\n\u{c}CO₃™ Holdings refused.\n",
    recalled: "pages 1-2",
    replacements: ["# paid.", "We wrote to #."],
  },
]

// An earlier version of the program wrote this under name_order, and found only the first mention.
const earlier_register = `{"bundles":[{"number":1,"date":"2027-01-08","new_versions":[{"exhibit":1,`
  + `"sha256":"8c9694c25df065ab644bc27d216b9d51f2e9354e9b3c9626c388766e80dbc9b3","views":[`
  + `{"shown":[{"start":5,"end":9},{"start":10,"end":17}]},{"shown":[]},{"shown":[]}]}],`
  + `"deliveries":[{"to":{"number":2,"name":"Website","audience":"public"},"updates":[`
  + `{"exhibit":1,"recalls":[],"sent":{"version":1,"pages":[1,2,3],"is_replacement":false}}]}]}]}`

test "just the pages with part of a split phrase are recalled and replaced" with scenarios {
  split = each(split_phrases)
  with_inquiry(() => {
    restrict_after_release(split.exhibit, split.restriction)
    stdout = """
      Bundle 2, 2027-03-01
        recipient 2: Website (public)
          exhibit 1: recall {split.recalled} from bundle 1
          exhibit 1: replace {split.recalled} (version 2)
      {only_a_plan}

      """
    expect run_command("plan inquiry") == CommandResult { stdout }
    _ = run_release()
    expect replacement_pages() == split.replacements
  })
}

test "inside a page, a line of other words ends a match" with scenarios {
  with_inquiry(() => {
    exhibit =
      "The vessel is the Lady Jane\nand her master won the award for\nCitizen of the Year.\n"
    restrict_after_release(exhibit, "phrase: Jane Citizen")
    expect run_command("plan inquiry") == CommandResult {
      stdout: "Nothing new on 2027-03-01. The last bundle is 1, of 2027-03-01.\n",
      stderr: "exhibits: warning: orders.txt line 3 matches nothing in any exhibit\n",
    }
  })
}

test "a copy that shows a phrase is recalled, though no order has changed" with scenarios {
  with_inquiry(() => {
    exhibit = "Dear Jane Citizen\nI spoke to Jane\n\u{c}- 2 -\nCitizen that day.\n\u{c}Enclosure\n"
    write_file("inquiry/exhibits/1-jane-citizen.txt", exhibit)
    write_file("inquiry/orders.txt", name_order)
    write_file("inquiry/register.json", earlier_register)
    _ = run_release()
    notice = read_file("inquiry/bundles/0002/recipient-2/recall-notice.txt")
    expect notice is some(text) and text.contains("Exhibit 1, pages 1-2 from bundle 1 (replaced")
    expect replacement_pages() == ["Dear #\nI spoke to #", "#\n# that day."]
  })
}

test "a name that's pasted with its sign is hidden without it too" with scenarios {
  with_inquiry(() => {
    exhibit = "Acme™ Holdings owns the ferry.\n\u{c}Acme Marine built it.\n\u{c}Acme Holdings denies that.\n"
    restrict_after_release(exhibit, "phrase: Acme™ Holdings")
    stdout = """
      Bundle 2, 2027-03-01
        recipient 2: Website (public)
          exhibit 1: recall pages 1, 3 from bundle 1
          exhibit 1: replace pages 1, 3 (version 2)
      {only_a_plan}

      """
    expect run_command("plan inquiry") == CommandResult { stdout }
    _ = run_release()
    expect replacement_pages() == ["# owns the ferry.", "# denies that."]
  })
}
