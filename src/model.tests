// Follows an inquiry through generated changes, and compares the documents that each recipient gets
// with a slow model. The model works on whole words, and shares no code with the program.
import time { Date }
import ./documents { Document }
import ./exhibits { Exhibit }
import ./inquiry { Inquiry, Sources }
import ./planning
import ./register { Register }

type Word = jane | citizen | smith

table Separator | text: Str {
  space         | " "
  line          | "\n"
  page          | "\n\u{c}"
}

data Token { word: Word, separator: Separator }

type Group = lawyers | public
type Small = Int where 0 <= it <= 2
type Restriction = one(Word) | two(Word, Word) | first_page

data ModelOrder { group: Group, restriction: Restriction, first_day: Int, last_day: Int }

type Step =
  | make_order(Group, Restriction, delay: Small, length: Small)
  | lift_order(Small)
  | move_recipient(Small, Group?)
  | toggle_installment(Group)
  | next_day

// A page as someone holds it. `visible` has the positions of the words that can be read.
data Sheet { page: Int, bundle: Int, text: Text = "", visible: List<Int> = [] }

data Model {
  tokens: List<Token>,
  day: Int = 0,
  bundle: Int = 1,
  orders: List<ModelOrder> = [],
  released_to: List<Group> = [:lawyers, :public],
  groups: List<Group?> = [:lawyers, :public, none],
  held: List<List<Sheet>> = [[], [], []],
}

fn Model.take_step(edit self, step: Step) {
  match step {
    :make_order(group, restriction, delay, length) => {
      first_day = @day + delay / 2
      @orders.push(ModelOrder { group, restriction, first_day, last_day: first_day + length })
    }
    :lift_order(index) => if index < @orders.size { _ = @orders.remove(index) }
    :move_recipient(index, group) => @groups[index] = group
    :toggle_installment(group) => if @released_to.has(group) {
      @released_to.retain(other => other != group)
    } else {
      @released_to.push(group)
    }
    :next_day => @day += 1
  }
}

fn date_of(day: Int) -> Date {
  Date { year: 2027, month: 3, day: 1 }.plus_days(day) else panic("that's a date")
}

fn Model.as_inquiry(self) -> Inquiry {
  var sources = Sources { recipients: "", installments: "", orders: "" }
  for index, listed in @groups {
    group = listed else continue
    sources.recipients.add("recipient {index + 1}\nname: Someone\naudience: {group.name}\n")
  }

  for index, group in Group.all {
    year = if @released_to.has(group) { 2000 } else { 9999 }
    sources.installments.add("installment {index + 1}\nto: {group.name}\nexhibits: 1\n")
    sources.installments.add("first day: {year}-01-01\n")
  }

  for index, order in @orders {
    sources.orders.add("order {index + 1}\nhide from: {order.group.name}\n")
    sources.orders.add(
      "first day: {date_of(order.first_day)}\nlast day: {date_of(order.last_day)}\n"
    )
    sources.orders.add(match order.restriction {
      :one(word) => "word: {word.name}\n"
      :two(first, second) => "phrase: {first.name} {second.name}\n"
      :first_page => "withhold: exhibit 1 page 1\n"
    })
  }

  text = @tokens.map(token => "{token.word.name}{token.separator.text}").join("")
  Inquiry.parse(sources, [Exhibit(1, "{text}end")])
}

data Line { page: Int, text: Text = "", positions: List<Int> = [] }

// The positions of the words on lines that could be running headers or footers.
fn Model.words_in_headers(self) -> List<Int> {
  var lines: List<Line> = [Line { page: 1 }]
  for at, token in @tokens {
    edit line = lines[lines.size - 1]
    line.text.add(token.word.name)
    line.positions.push(at)
    page = if token.separator is :page { line.page + 1 } else { line.page }
    if token.separator is not :space { lines.push(Line { page }) }
  }

  lines[lines.size - 1].text.add("end")
  pages = lines.group_by(line => line.page).values()
  edges = pages.flat_map(page => page.first_items(3) + page.last_items(3))
  edges
    .filter(line => edges.any(other => other.page != line.page and other.text == line.text))
    .flat_map(line => line.positions)
}

fn Model.words_in_phrase(self, first: Word, second: Word, skipped: [Int]) -> List<Int> {
  kept = List.filled_by(@tokens.size, at => at).filter(at => not skipped.has(at))
  var found = List<Int>()
  for i in 1..kept.size {
    if @tokens[kept[i - 1]].word == first and @tokens[kept[i]].word == second {
      for at in kept[i - 1]..=kept[i] { found.push(at) }
    }
  }

  found
}

fn Model.hides_word(self, restriction: Restriction, at: Int) -> Bool {
  match restriction {
    :one(word) => @tokens[at].word == word
    :two(first, second) => @words_in_phrase(first, second, []).has(at)
      or @words_in_phrase(first, second, @words_in_headers()).has(at)
    :first_page => false
  }
}

fn Model.allowed_sheets(self, listed: Group?) -> List<Sheet> {
  group = listed else return []
  if not @released_to.has(group) { return [] }

  binding =
    @orders.filter(order => order.group == group and order.first_day <= @day <= order.last_day)
  var sheets: List<Sheet> = [Sheet { page: 1, bundle: @bundle }]
  for at, token in @tokens {
    edit sheet = sheets[sheets.size - 1]
    if binding.any(order => @hides_word(order.restriction, at)) {
      sheet.text = "{sheet.text.trim_suffix("█████ ")}█████"
    } else {
      sheet.text.add(token.word.name)
      sheet.visible.push(at)
    }

    sheet.text.add(if token.separator is :space { " " } else { "\n" })
    if token.separator is :page {
      sheets.push(Sheet { page: sheets.size + 1, bundle: @bundle })
    }
  }

  sheets[sheets.size - 1].text.add("end")

  // Even a page whose words are all hidden shows its layout.
  for edit sheet in sheets { sheet.visible.push(-1) }

  if binding.any(order => order.restriction is :first_page) {
    sheets[0] = Sheet { page: 1, bundle: @bundle, text: "[This page is withheld.]\n" }
  }

  sheets
}

// The lines of a recall notice, and the pages that come with it.
data Parcel { recalled: List<Text> = [], pages: List<Text> = [] }

fn Model.deliver(edit self, recipient: Int) -> Parcel {
  allowed = @allowed_sheets(@groups[recipient])
  before = copy @held[recipient]
  var parcel = Parcel {}, kept = List<Sheet>()
  for sheet in before {
    if allowed.get(sheet.page - 1) is some(now) and sheet.visible.all(at => now.visible.has(at)) {
      kept.push(sheet)
    } else {
      parcel.recalled.push("page {sheet.page} from bundle {sheet.bundle}")
    }
  }

  kind = if before.is_empty() { "" } else { ", replacement" }
  for sheet in allowed {
    if before.last_where(held => held.page == sheet.page)?.visible == sheet.visible { continue }
    stamp = "Exhibit 1, page {sheet.page} of {allowed.size} (bundle {@bundle}{kind})"
    parcel.pages.push("{stamp}\n\n{sheet.text}")
    kept.push(sheet)
  }

  @held[recipient] = kept
  parcel.recalled.sort()
  parcel
}

// Spells out a line such as "Exhibit 1, pages 2-3 from bundle 1 (not replaced)" a page at a time.
fn read_recalls(line: Str) -> List<Text> {
  rest = line.strip_prefix("  Exhibit 1, page") else return []
  (ranges, some(source)) = rest.trim_prefix("s").cut_text(" from bundle ") else panic("no bundle")
  var recalled = List<Text>()
  for range in ranges.split(',') {
    ends = range.trim().split('-').map(digits => digits.to_int() else panic("not a page"))
    for page in ends[0]..=ends[ends.size - 1] {
      recalled.push("page {page} from bundle {source.cut(' ').0}")
    }
  }

  recalled
}

fn read_parcel(files: [Document]) -> Parcel {
  var parcel = Parcel {}
  for file in files {
    if file.name == "recall-notice.txt" {
      parcel.recalled = file.text.lines().flat_map(read_recalls).sorted()
    } else if file.name != "cover.txt" {
      for page in file.text.split('\u{c}') { parcel.pages.push(page) }
    }
  }

  parcel
}

fn release(edit register: Register, current: Inquiry, date: Date) -> List<Parcel> {
  bundle = planning.next_bundle(current, register, date)
  if not bundle.deliveries.is_empty() { register.add(bundle) }
  register = Register.decode(register.encode())
  var parcels = List.filled(3, Parcel {})
  for delivery in bundle.deliveries {
    files = documents.for_delivery(delivery, bundle, current, register.catalog())
    parcels[delivery.to.number - 1] = read_parcel(files)
  }

  parcels
}

test "everyone gets exactly the pages and recalls that the model gives them" (
  tokens: [Token; 10],
  rounds: [[Step; 2]; 8],
) {
  var model = Model { tokens: copy tokens[..] }, register = Register()
  for steps in rounds {
    for step in steps { model.take_step(step) }

    expected = [0, 1, 2].map(recipient => model.deliver(recipient))
    expect release(edit register, model.as_inquiry(), date_of(model.day)) == expected
    if expected.any(parcel => parcel != Parcel {}) { model.bundle += 1 }
  }
}
