const today = Date { year: 2027, month: 3, day: 1 }

// Each item is the fields of one order against the public.
fn orders_of(restrictions: [Str]) -> List<Order> {
  var text = ""
  for index, fields in restrictions { text.add("order {index + 1}\nhide from: public\n{fields}\n") }
  orders.parse(text, orders.Known { audiences: ["public"], page_counts: Map.of_pairs([(1, 2)]) })
}

fn pages_seen(text: Str, restrictions: [Str], audience: Audience = "public") -> List<Text> {
  exhibit = Exhibit(1, text)
  findings = orders_of(restrictions).map(order => find_phrases(Search(exhibit.text()), order))
  allowed = allowed_views(exhibit, findings, audience, today)
  List.filled_by(
    allowed.size,
    at => allowed[at].render(exhibit.pages[at].text).replace("█████", "#"),
  )
}

test "lifting either of two overlapping orders leaves the other's phrase hidden" {
  text = "Dr Jane Citizen Smith"
  expect pages_seen(text, ["phrase: Jane Citizen", "phrase: Citizen Smith"]) == ["Dr #"]
  expect pages_seen(text, ["phrase: Jane Citizen"]) == ["Dr # Smith"]
  expect pages_seen(text, ["phrase: Citizen Smith"]) == ["Dr Jane #"]
}

test "a phrase that runs off a withheld page is hidden on the next" {
  text = "Ms Jane\n\u{c}Citizen said"
  expect pages_seen(text, ["phrase: Jane Citizen", "withhold: exhibit 1 page 1"])
    == ["[This page is withheld.]\n", "# said"]
  expect pages_seen(text, ["phrase: Jane Citizen"]) == ["Ms #\n", "# said"]
}

test "a phrase is found across a running footer and header, which are hidden with it" {
  text = "WIT.01\nMs Jane\nPage 1 of 2\n\u{c}WIT.02\nCitizen said\nPage 2 of 2\n"
  expect pages_seen(text, ["phrase: Jane Citizen"])
    == ["WIT.01\nMs #\n#\n", "#\n# said\nPage 2 of 2\n"]
}

test "a phrase is found in a running header" {
  expect pages_seen("By Jane\na\u{c}By Jane\nb", ["word: Jane"]) == ["By #\na", "By #\nb"]
}

test "an order hides nothing from other audiences, or on other dates" {
  expect pages_seen("Jane", ["word: Jane"], "lawyers") == ["Jane"]
  dates = each("first day: 2027-03-02", "last day: 2027-02-28")
  expect pages_seen("Jane", ["word: Jane\n{dates}"]) == ["Jane"]
}

test "a recipient's name is redacted too" {
  expect redact_name("Counsel for Jane", orders_of(["word: Jane"]), today) == "Counsel for █████"
}

table Word | text: Str {
  name     | "Acme"
  accented | "Zoë"
  number   | "12"
}

table Mark  | text: Str {
  unmarked  | ""
  trade     | "™"
  emoji     | "™\u{fe0f}"
  service   | " ℠ "
  footnotes | "¹²"
  lettered  | "ᵃ"
  ordinal   | "º"
  circled   | "①"
}

test "a restriction is hidden with and without its signs, wherever they are" (
  words: [(Mark, Word, Mark); 3],
) {
  field = each("phrase", "word")
  marked =
    words.map(((before, word, after)) => "{before.text}{word.text}{after.text}")[..].join(" ")
  plain = words.map(((_, word, _)) => word.text)[..].join(" ")
  seen = pages_seen("Of {marked} we\u{c}say {plain} did", ["{field}: {marked}"])
  expect seen.map(page => page.words().list().join(" ")) == ["Of # we", "say # did"]
}

test "a restriction that's all signs is hidden as written" {
  expect pages_seen("Acme™ said", ["phrase: ™"]) == ["Acme# said"]
}

test "without its sign, a word is still hidden only as a whole word" {
  expect pages_seen("Ng¹ and Ng, hearing", ["word: Ng¹"]) == ["# and #, hearing"]
}

test "a space in a restriction stands for a #" {
  field = each("phrase", "word")
  expect pages_seen("At Unit #4 or Unit#4.", ["{field}: Unit 4"]) == ["At # or #."]
}
