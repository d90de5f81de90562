// Stretches of a text, as byte offsets.

// The bytes from `start` up to, but not including, `end`.
pub data Span { start: Size, end: Size } where start < end

pub spec fn covers(spans: [Span], at: Int) -> Bool {
  any span in spans { span.start <= at < span.end }
}

// Says of each of a text's first `size` bytes whether a span covers it.
pub fn mask(spans: [Span], size: Size) -> List<Bool> {
  claim result.size == size
  claim every at in 0..size { result[at] == covers(spans, at) }

  var is_covered = List.filled(size, false)
  for span in spans {
    for at in span.start..min(span.end, size) { is_covered[at] = true }
  }

  is_covered
}

// Sorts the spans and joins those that overlap or touch, so that two lists that cover the same
// bytes come out equal.
pub fn merge(spans: [Span]) -> List<Span> {
  claim every at: Int { covers(result, at) == covers(spans, at) }

  sorted = spans.sorted_by(span => span.start)
  var merged = List<Span>()
  for index, span in sorted {
    invariant every at: Int { covers(merged, at) == covers(sorted[..index], at) }

    if merged.last() is some(last) and last.start <= span.start <= last.end {
      merged[merged.size - 1] = Span { start: last.start, end: max(last.end, span.end) }
    } else {
      merged.push(span)
    }
  }

  merged
}

test "spans that overlap or touch are joined" {
  spans = [(7, 8), (2, 4), (0, 2), (1, 3)].map(((start, end)) => Span { start, end })
  expect merge(spans) == [Span { start: 0, end: 4 }, Span { start: 7, end: 8 }]
}
