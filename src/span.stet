// Keeps a text's stretches in order. Those that overlap make one, but not those that only touch.

pub data Span { start: Size, end: Size }

// The new span mustn't end before the last one does.
pub fn add_span(edit spans: List<Span>, added: Span) {
  claim not spans.is_empty()
  claim every size: Size {
    if are_within(old spans, size) and added.start < added.end <= size { are_within(spans, size) }
  }

  var start = added.start
  while spans.last() is some(last) and last.end > start {
    start = min(start, last.start)
    _ = spans.pop()
  }

  spans.push(Span { start, end: added.end })
}

pub fn merged(first: [Span], second: [Span]) -> List<Span> {
  claim result.is_empty() == (first.is_empty() and second.is_empty())
  claim every size: Size {
    if are_within(first, size) and are_within(second, size) { are_within(result, size) }
  }

  var spans = List<Span>(), done = 0
  for next in first {
    while second.get(done) is some(earlier) and earlier.end < next.end {
      add_span(edit spans, earlier)
      done += 1
    }

    add_span(edit spans, next)
  }

  for next in second[done..] { add_span(edit spans, next) }
  spans
}

// Each span covers some bytes of a text of this size.
pub spec fn are_within(spans: [Span], size: Int) -> Bool {
  every span in spans { span.start < span.end <= size }
}
