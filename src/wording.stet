// Phrases that the recipients' documents and the staff's reports share.
import ./entries { NumberRange }
import ./exhibits { Number }
import ./holdings { Recall }

// Returns the likes of "page 2" or "pages 2, 5-7".
pub fn numbered(noun: Str, numbers: [Number]) -> Text {
  var ranges = List<NumberRange>()
  for number in numbers.sorted() {
    if ranges.last() is some(range) and range.last == number - 1 {
      ranges[ranges.size - 1] = NumberRange { first: range.first, last: number }
    } else {
      ranges.push(NumberRange { first: number, last: number })
    }
  }

  parts = ranges.map(range => {
    if range.first == range.last { "{range.first}" } else { "{range.first}-{range.last}" }
  })

  ending = if numbers.size == 1 { "" } else { "s" }
  "{noun}{ending} {parts.join(", ")}"
}

// Returns the likes of "pages 2-3 from bundle 1", for each bundle.
pub fn recalled_pages(recalls: [Recall]) -> List<Text> {
  by_bundle = recalls.sorted_by(recall => recall.bundle).group_by(recall => recall.bundle)
  by_bundle.map((bundle, group) => {
    "{numbered("page", group.map(recall => recall.page))} from bundle {bundle}"
  })
}

expect numbered("page", [2]) == "page 2"
expect numbered("page", [7, 2, 5, 6]) == "pages 2, 5-7"

test "recalls are grouped by bundle" {
  recalls = [(1, 4), (2, 1), (2, 4)].map(((page, bundle)) => Recall { page, bundle })
  expect recalled_pages(recalls) == ["page 2 from bundle 1", "pages 1-2 from bundle 4"]
}
