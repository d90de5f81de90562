// Follows an inquiry through generated changes, and compares the documents that each recipient gets
// with a slow model. The model works on whole words, and shares no code with the program.
import random
import time { Date }
import ./documents
import ./documents/document { Document }
import ./exhibits { Exhibit }
import ./inquiry { Inquiry, Sources }
import ./outstanding { Status }
import ./planning
import ./register { Register }
import ./returns
import ./titles
import ./uncovering

table Word | text: Str {
  jane     | "jane"
  citizen  | "citizen"
  smith    | "smith"
  number   | "12"
}

table Separator | text: Str {
  space         | " "
  line          | "\n"
  page          | "\n\u{c}"
  blank_line    | "\n\n"
}

data Token { word: Word, separator: Separator }

type Group = lawyers | public
type Small = Int where 0 <= it <= 2
type Restriction = one(Word) | two(Word, Word) | three(Word, Word, Word) | first_page

data ModelOrder { group: Group, restriction: Restriction, first_day: Int, last_day: Int }

type Step =
  | make_order(Group, Restriction, delay: Small, length: Small)
  | lift_order(Small)
  | move_recipient(Small, Group?)
  | toggle_installment(Group)
  | next_day

type Extent = notice | exhibit | page

// What staff do about recalls. A return is made by picking one of the copies recalled so far.
type FollowUp =
  | record_return(pick: u8, Extent, delay: Small)
  | allow_days(recipient: Small, Small?)
  | wait(Small)

// A page as someone holds it. `visible` has the positions of the words that can be read.
data Sheet { page: Int, bundle: Int, text: Text = "", visible: List<Int> = [] }

data Recalled { recipient: Int, notice: Int, due: Int, sheet: Sheet, returned_on: List<Int> = [] }

data Model {
  tokens: List<Token>,
  day: Int = 0,
  bundle: Int = 1,
  orders: List<ModelOrder> = [],
  released_to: List<Group> = [:lawyers, :public],
  groups: List<Group?> = [:lawyers, :public, none],
  held: List<List<Sheet>> = [[], [], []],
  ever_sent: List<List<Sheet>> = [[], [], []],
  days_to_return: List<Small?> = [none, 0, 1],
  recalled: List<Recalled> = [],
  returns: List<Text> = [],
  reminds: Bool = false,
  title: [Word; 4]? = none,
}

fn Model.take_step(edit self, step: Step) {
  match step {
    :make_order(group, restriction, delay, length) => {
      first_day = @day + delay / 2
      @orders.push(ModelOrder { group, restriction, first_day, last_day: first_day + length })
    }
    :lift_order(index) => if index < @orders.size { _ = @orders.remove(index) }
    :move_recipient(index, group) => @groups[index] = group
    :toggle_installment(group) => if @released_to.has(group) {
      @released_to.retain(other => other != group)
    } else {
      @released_to.push(group)
    }
    :next_day => @day += 1
  }
}

fn Model.follow_up(edit self, follow_up: FollowUp) {
  match follow_up {
    :record_return(pick, extent, delay) => if not @recalled.is_empty() {
      @record_return(@recalled[Int(pick) % @recalled.size], extent, @day + delay)
    }
    :allow_days(recipient, days) => @days_to_return[recipient] = days
    :wait(length) => @day += [1, 1, 7][length]
  }
}

fn Model.record_return(edit self, picked: Recalled, extent: Extent, day: Int) {
  only: Text = match extent {
    :notice => ""
    :exhibit => "only: exhibit 1\n"
    :page => "only: exhibit 1 page {picked.sheet.page}\n"
  }

  @returns.push(
    "return {@returns.size + 1}\nrecipient: {picked.recipient + 1}\nnotice: {picked.notice}\n"
      + "date: {date_of(day)}\n{only}"
  )
  for edit each in @recalled {
    if each.recipient != picked.recipient or each.notice != picked.notice { continue }
    if extent is not :page or each.sheet.page == picked.sheet.page { each.returned_on.push(day) }
  }
}

fn date_of(day: Int) -> Date {
  Date { year: 2027, month: 3, day: 1 }.plus_days(day) else panic("that's a date")
}

fn Model.as_inquiry(self) -> Inquiry {
  var sources = Sources { recipients: "", installments: "", orders: "" }
  for index, listed in @groups {
    group = listed else continue
    sources.recipients.add("recipient {index + 1}\nname: Someone\naudience: {group.name}\n")
    if @days_to_return[index] is some(days) { sources.recipients.add("days to return: {days}\n") }
  }

  for index, group in Group.all {
    year = if @released_to.has(group) { 2000 } else { 9999 }
    sources.installments.add("installment {index + 1}\nto: {group.name}\nexhibits: 1\n")
    sources.installments.add("first day: {year}-01-01\n")
  }

  for index, order in @orders {
    sources.orders.add("order {index + 1}\nhide from: {order.group.name}\n")
    sources.orders.add(
      "first day: {date_of(order.first_day)}\nlast day: {date_of(order.last_day)}\n"
    )
    sources.orders.add(match order.restriction {
      :one(word) => "word: {word.text}\n"
      :two(first, second) => "phrase: {first.text} {second.text}\n"
      :three(first, second, third) => "word: {first.text} {second.text} {third.text}\n"
      :first_page => "withhold: exhibit 1 page 1\n"
    })
  }

  // Exhibit 2 is never due to anyone.
  if @title is some(words) {
    title = words.map(word => word.text).join(" ")
    sources.titles = "exhibit 2\ntitle: Unreleased\nexhibit 1\ntitle: {title}\n"
  }

  text = @tokens.map(token => "{token.word.text}{token.separator.text}").join("")
  Inquiry.parse(sources, [Exhibit(1, "{text}end"), Exhibit(2, "unreleased")])
}

data Line { number: Int, page: Int, text: Text = "", positions: List<Int> = [] }

fn Line.is_blank(self) -> Bool { @text.is_empty() and @positions.size <= 1 }

// The positions of the words on lines that could be running headers or footers.
fn Model.words_in_headers(self) -> List<Int> {
  var lines: List<Line> = [Line { number: 0, page: 1 }]
  for at, token in @tokens {
    edit line = lines[lines.size - 1]
    if token.word is not :number { line.text.add(token.word.text) }
    line.positions.push(at)
    page = if token.separator is :page { line.page + 1 } else { line.page }
    if token.separator is not :space { lines.push(Line { number: lines.size, page }) }
  }

  lines[lines.size - 1].text.add("end")
  edges = lines.filter(line => {
    others = lines.filter(other => other.page == line.page and not other.is_blank())
    others.count(other => other.number < line.number) < 3
      or others.count(other => other.number > line.number) < 3
  })

  edges
    .filter(line => edges.any(other => other.page != line.page and other.text == line.text))
    .flat_map(line => line.positions)
}

fn positions(from: Int, to: Int) -> List<Int> { List.filled_by(to - from, index => from + index) }

fn Model.begins_line(self, at: Int) -> Bool { at == 0 or @tokens[at - 1].separator is not :space }

fn Model.may_number_line(self, at: Int) -> Bool { @tokens[at].word is :number and @begins_line(at) }

// How many lines these words are on. A line that has only its number is blank.
fn Model.count_lines(self, words: [Int]) -> Int {
  worded = words.filter(at => not @may_number_line(at))
  Set.of(worded.map(at => @tokens[..at].count(token => token.separator is not :space))).size
}

// Whether the two words are apart by just the foot of one page and the top of the next.
fn Model.straddle_pages(self, before: Int, after: Int) -> Bool {
  @begins_line(before + 1)
    and (@begins_line(after) or @may_number_line(after - 1))
    and positions(before + 1, after + 1).any(top => {
      @tokens[top - 1].separator is :page
        and @count_lines(positions(before + 1, top)) <= 3
        and @count_lines(positions(top, after)) <= 3
    })
}

fn Model.are_joined(self, before: Int, after: Int, headers: [Int]) -> Bool {
  if after == before + 1 or @straddle_pages(before, after) { return true }

  @begins_line(before + 1)
    and (@begins_line(after) or @may_number_line(after - 1))
    and positions(before + 1, after).all(at => @may_number_line(at) or headers.has(at))
}

// The positions of the phrase's words, and of all that interrupts them.
fn Model.words_in_phrase(self, phrase: [Word], headers: [Int]) -> List<Int> {
  var found = List<Int>()
  for start, token in @tokens {
    if token.word != phrase[0] { continue }
    var ends: List<Int> = [start]
    for word in phrase[1..] {
      ends = positions(start, @tokens.size).filter(at => {
        @tokens[at].word == word and ends.any(end => end < at and @are_joined(end, at, headers))
      })
    }

    for end in ends { found.extend(positions(start, end + 1)) }
  }

  found
}

fn Restriction.words(self) -> List<Word> {
  match self {
    :one(word) => [word]
    :two(first, second) => [first, second]
    :three(first, second, third) => [first, second, third]
    :first_page => []
  }
}

fn Model.hidden_words(self, restriction: Restriction) -> List<Int> {
  if restriction is :first_page { return [] }
  @words_in_phrase(restriction.words(), @words_in_headers())
}

fn Model.title_list(self, listed: Group?) -> Text? {
  words = try @title
  if @allowed_sheets(listed).all(sheet => sheet.visible.is_empty()) { return none }

  var hidden = List<Int>()
  for order in @orders {
    if listed != order.group or not (order.first_day <= @day <= order.last_day) { continue }
    phrase = order.restriction.words()
    for at in 0..=words.size - phrase.size {
      if words[at..at + phrase.size] == phrase { hidden += positions(at, at + phrase.size) }
    }
  }

  var line = "  Exhibit 1:"
  for at, word in words {
    if not hidden.has(at) {
      line.add(" {word.text}")
    } else if not hidden.has(at - 1) {
      line.add(" █████")
    }
  }

  "{line}\n"
}

// Each page's words, run together.
fn Model.page_wordings(self) -> List<Text> {
  var wordings: List<Text> = [""]
  for token in @tokens {
    wordings[wordings.size - 1].add(token.word.text)
    if token.separator is :page { wordings.push("") }
  }

  wordings[wordings.size - 1].add("end")
  wordings
}

fn Model.allowed_sheets(self, listed: Group?) -> List<Sheet> {
  group = listed else return []
  if not @released_to.has(group) { return [] }

  binding =
    @orders.filter(order => order.group == group and order.first_day <= @day <= order.last_day)
  hidden = binding.flat_map(order => @hidden_words(order.restriction))
  var sheets: List<Sheet> = [Sheet { page: 1, bundle: @bundle }]
  for at, token in @tokens {
    edit sheet = sheets[sheets.size - 1]
    if hidden.has(at) {
      sheet.text = "{sheet.text.trim_suffix("█████ ")}█████"
    } else {
      sheet.text.add(token.word.text)
      sheet.visible.push(at)
    }

    sheet.text.add(token.separator.text.trim_suffix("\u{c}"))
    if token.separator is :page {
      sheets.push(Sheet { page: sheets.size + 1, bundle: @bundle })
    }
  }

  sheets[sheets.size - 1].text.add("end")

  // Even a page whose words are all hidden shows its layout.
  for edit sheet in sheets { sheet.visible.push(-1) }

  if binding.any(order => order.restriction is :first_page) {
    wordings = @page_wordings()
    for index, wording in wordings {
      if wording != wordings[0] { continue }
      sheets[index] = Sheet { page: index + 1, bundle: @bundle, text: "[This page is withheld.]\n" }
    }
  }

  sheets
}

// The lines of a recall notice, the pages that come with it, and those that staff have to confirm.
data Parcel {
  recalled: List<Text> = [],
  pages: List<Text> = [],
  uncovered: List<Int> = [],
  confirmation: Text? = none,
  reminded: List<Text> = [],
  title_list: Text? = none,
  // This is from before the parcel, and is only for staff.
  outstanding: Map<Text, Status> = Map(),
}

fn Parcel.is_sent(self) -> Bool { @recalled.size + @pages.size + @reminded.size > 0 }

fn Sheet.is_within(self, allowed: [Sheet]) -> Bool {
  allowed.get(@page - 1) is some(now) and @visible.all(at => now.visible.has(at))
}

fn Model.chase(self, recipient: Int, allowed: [Sheet]) -> Parcel {
  var parcel = Parcel {}
  for each in @recalled {
    if each.recipient != recipient or each.returned_on.any(day => day <= @day) { continue }
    name = "Notice {each.notice}, due {date_of(each.due)}: "
      + "page {each.sheet.page} from bundle {each.sheet.bundle}"
    if each.sheet.is_within(allowed) {
      parcel.outstanding[name] = :no_longer_restricted
    } else if @day <= each.due {
      parcel.outstanding[name] = :awaited
    } else {
      parcel.outstanding[name] = :overdue
      if @reminds { parcel.reminded.push(name) }
    }
  }

  parcel.reminded.sort()
  parcel
}

fn Model.deliver(edit self, recipient: Int) -> Parcel {
  allowed = @allowed_sheets(@groups[recipient])
  before = copy @held[recipient]
  due = @day + if @groups[recipient] is none { 7 } else { @days_to_return[recipient] else 7 }
  var parcel = @chase(recipient, allowed), kept = List<Sheet>()
  for sheet in before {
    if sheet.is_within(allowed) {
      kept.push(sheet)
    } else {
      parcel.recalled.push("page {sheet.page} from bundle {sheet.bundle}")
      parcel.confirmation = "Confirm by {date_of(due)} that you have done so."
      @recalled.push(Recalled { recipient, notice: @bundle, due, sheet })
    }
  }

  kind = if before.is_empty() { "" } else { ", replacement" }
  for sheet in allowed {
    if before.last_where(held => held.page == sheet.page)?.visible == sheet.visible { continue }
    stamp = "Exhibit 1, page {sheet.page} of {allowed.size} (bundle {@bundle}{kind})"
    parcel.pages.push("{stamp}\n\n{sheet.text}")
    kept.push(sheet)

    last = @ever_sent[recipient].last_where(sent => sent.page == sheet.page)
    if last is some(sent) and sheet.visible.any(at => not sent.visible.has(at)) {
      parcel.uncovered.push(sheet.page)
    }

    @ever_sent[recipient].push(sheet)
  }

  @held[recipient] = kept
  parcel.recalled.sort()
  if parcel.is_sent() { parcel.title_list = @title_list(@groups[recipient]) }
  parcel
}

// Spells out a line such as "Exhibit 1, pages 2-3 from bundle 1 (not replaced)" a page at a time.
fn read_recalls(line: Str) -> List<Text> {
  rest = line.strip_prefix("  Exhibit 1, page") else return []
  (ranges, some(source)) = rest.trim_prefix("s").cut_text(" from bundle ") else panic("no bundle")
  var recalled = List<Text>()
  for range in ranges.split(',') {
    ends = range.trim().split('-').map(digits => digits.to_int() else panic("not a page"))
    for page in ends[0]..=ends[ends.size - 1] {
      recalled.push("page {page} from bundle {source.cut(' ').0}")
    }
  }

  recalled
}

fn read_reminder(text: Str) -> List<Text> {
  var notice = "", reminded = List<Text>()
  for line in text.lines() {
    if line.starts_with("Notice ") { notice = line }
    for recalled in read_recalls(line) { reminded.push("{notice}: {recalled}") }
  }

  reminded.sorted()
}

fn read_parcel(files: [Document]) -> Parcel {
  var parcel = Parcel {}
  for file in files {
    if file.name == "recall-notice.txt" {
      parcel.recalled = file.text.lines().flat_map(read_recalls).sorted()
      parcel.confirmation = file.text.lines().first_where(line => line.starts_with("Confirm"))
    } else if file.name == "reminder.txt" {
      parcel.reminded = read_reminder(file.text)
    } else if file.name == "cover.txt" {
      parcel.title_list = file.text.cut_text("\n\nTitles:\n").1
    } else {
      for page in file.text.split('\u{c}') { parcel.pages.push(page) }
    }
  }

  parcel
}

fn release(edit register: Register, model: Model) -> List<Parcel> {
  current = model.as_inquiry()
  all_returns = returns.parse(model.returns.join(""), register)
  plan = planning.make_plan(current, register, date_of(model.day), all_returns, model.reminds)
  bundle = plan.bundle
  found = uncovering.find(bundle, register)
  if not bundle.deliveries.is_empty() { register.add(bundle) }
  register = Register.decode(register.encode())
  all_titles = titles.for_bundle(bundle, current)
  var parcels = List.filled(3, Parcel {})
  for delivery in bundle.deliveries {
    files = documents.for_delivery(delivery, bundle, current, register.catalog(), all_titles)
    parcels[delivery.to.number - 1] = read_parcel(files)
  }

  for uncovered in found {
    parcels[uncovered.recipient - 1].uncovered.extend(uncovered.pages)
  }

  for each in plan.outstanding {
    recalled = each.recalled
    name = "Notice {recalled.notice}, due {recalled.due}: "
      + "page {recalled.recall.page} from bundle {recalled.recall.bundle}"
    parcels[recalled.recipient - 1].outstanding[name] = each.status
  }

  parcels
}

fn expect_release_as_modeled(edit register: Register, edit model: Model) {
  expected = [0, 1, 2].map(recipient => model.deliver(recipient))
  expect release(edit register, model) == expected
  if expected.any(parcel => parcel.is_sent()) { model.bundle += 1 }
}

fn expect_as_modeled(tokens: [Token], rounds: [[Step; 2]]) {
  var model = Model { tokens: copy tokens }, register = Register()
  for steps in rounds {
    for step in steps { model.take_step(step) }
    expect_release_as_modeled(edit register, edit model)
  }
}

test "everyone gets exactly the pages and recalls that the model gives them" (
  tokens: [Token; 10],
  rounds: [[Step; 2]; 8],
) {
  expect_as_modeled(tokens, rounds)
}

test "due dates, outstanding copies and reminders are the model's, whatever is returned" (
  tokens: [Token; 10],
  rounds: [(Step, [FollowUp; 2], Bool); 12],
) {
  var model = Model { tokens: copy tokens }, register = Register()
  for (step, follow_ups, reminds) in rounds {
    model.take_step(step)
    for follow_up in follow_ups { model.follow_up(follow_up) }
    model.reminds = reminds
    expect_release_as_modeled(edit register, edit model)
  }
}

test "covers have the model's titles, and no edit of a title changes anything else" (
  tokens: [Token; 6],
  rounds: [(Step, FollowUp, [Word; 4]?); 10],
) {
  var model = Model { tokens: copy tokens, reminds: true }, register = Register()
  for (step, follow_up, title) in rounds {
    model.take_step(step)
    model.follow_up(follow_up)
    model.title = title
    expect_release_as_modeled(edit register, edit model)
  }
}

test "the model is also followed where a withheld page recurs, laid out anew" (
  words: [Word; 2],
  layouts: [Separator; 3],
  between: [Token; 3],
  rounds: [[Step; 2]; 4],
) {
  pages = layouts.map(separator => {
    [Token { word: words[0], separator }, Token { word: words[1], separator: :page }]
  })

  order = Step.make_order(:public, :first_page, 2, 2)
  expect_as_modeled(
    pages[0][..] + pages[1][..] + between[..] + pages[2][..],
    [[order, :toggle_installment(:lawyers)]][..] + rounds[..],
  )
}

// The pages are often long enough to have more than three lines on either side of a word.
fn draw_tokens(edit rng: random.Rng) -> List<Token> {
  List.filled_by(30, _ => {
    separator = rng.weighted([5.0, 6.0, 2.0, 1.0]) else panic("there are weights")
    Token { word: Word.all[rng.below(Word.all.size)], separator: Separator.all[separator] }
  })
}

test "an order recalls and hides exactly what the model does, however the exhibit is laid out" (
  seed: u64,
  words: [Word; 3],
) {
  var rng = random.new(seed)
  for restriction in [Restriction.two(words[0], words[1]), :three(words[0], words[1], words[2])] {
    var model = Model { tokens: draw_tokens(edit rng) }, register = Register()
    for step in [Step.next_day, :make_order(:public, restriction, 0, 0)] {
      model.take_step(step)
      expect_release_as_modeled(edit register, edit model)
    }
  }
}
