// Phrases that the recipients' documents and the staff's reports share.
import ./entries { NumberRange }
import ./exhibits { Number }
import ./holdings { Recall, recalls_copy }

spec fn include(ranges: [NumberRange], number: Int) -> Bool {
  any range in ranges { range.first <= number <= range.last }
}

fn ranges_of(numbers: [Number]) -> List<NumberRange> {
  claim every number: Int {
    include(result, number) == any each in numbers { each == number }
  }

  sorted = numbers.sorted()
  var ranges = List<NumberRange>()
  for at, number in sorted {
    invariant every other: Int {
      include(ranges, other) == any each in sorted[..at] { each == other }
    }

    if ranges.last() is some(range) and range.last == number - 1 {
      ranges[ranges.size - 1] = NumberRange { first: range.first, last: number }
    } else {
      ranges.push(NumberRange { first: number, last: number })
    }
  }

  ranges
}

spec fn range_spelling(range: NumberRange) -> [u8] {
  signed_decimal(range.first)
    + if range.first < range.last { "-".bytes + signed_decimal(range.last) } else { [] }
}

spec fn spelling(noun: [u8], ranges: [NumberRange]) -> [u8] {
  is_singular = ranges.size == 1 and ranges[0].first == ranges[0].last
  noun + (if is_singular { " " } else { "s " }).bytes + ranges.map(range_spelling).join(", ")
}

fn spell(noun: Str, ranges: [NumberRange]) -> Text {
  claim result.bytes == spelling(noun, ranges)

  parts = ranges.map(range => {
    if range.first == range.last { "{range.first}" } else { "{range.first}-{range.last}" }
  })

  ending = if ranges is [only] and only.first == only.last { "" } else { "s" }
  "{noun}{ending} {parts.join(", ")}"
}

// Returns the likes of "page 2" or "pages 2, 5-7".
pub fn numbered(noun: Str, numbers: [Number]) -> Text { spell(noun, ranges_of(numbers)) }

// The recalled pages that came in one bundle.
pub data RecalledPages { pages: List<NumberRange>, bundle: Number }

pub spec fn RecalledPages.has(self, page: Int, bundle: Int) -> Bool {
  @bundle == bundle and include(@pages, page)
}

pub spec fn RecalledPages.spelling(self) -> [u8] {
  spelling("page", @pages) + " from bundle ".bytes + signed_decimal(@bundle)
}

// Returns the likes of "pages 2-3 from bundle 1".
pub fn RecalledPages.text(self) -> Text {
  claim result.bytes == @spelling()

  "{spell("page", @pages)} from bundle {@bundle}"
}

pub fn recalled_pages(recalls: [Recall]) -> List<RecalledPages> {
  claim every page: Int {
    every bundle: Int {
      recalls_copy(recalls, page, bundle) == any recalled in result { recalled.has(page, bundle) }
    }
  }

  bundles = Set.of(recalls.map(recall => recall.bundle)).keys().sorted()
  bundles.map(bundle => recalled_from(bundle, recalls))
}

fn recalled_from(bundle: Number, recalls: [Recall]) -> RecalledPages {
  claim result.bundle == bundle
  claim every page: Int {
    include(result.pages, page) == recalls_copy(recalls, page, bundle)
  }

  pages = recalls.filter(recall => recall.bundle == bundle).map(recall => recall.page)
  RecalledPages { pages: ranges_of(pages), bundle }
}

expect numbered("page", [2]) == "page 2"
expect numbered("page", [7, 2, 5, 6]) == "pages 2, 5-7"

test "recalls are grouped by bundle" {
  recalls = [(1, 4), (2, 1), (2, 4)].map(((page, bundle)) => Recall { page, bundle })
  expect recalled_pages(recalls).map(recalled => recalled.text())
    == ["page 2 from bundle 1", "pages 1-2 from bundle 4"]
}
