import ./search { Search }

test "a span is traced back to the escapes that spell it" {
  text = "%41%C3%ABb+%43"
  needles = Search(["A", "ëb", "C"])
  spans = spans_in(text, reading => if reading.escaping == :form {
    needles.spans(reading.text)
  } else {
    []
  })

  expect spans.map(span => text[span.start..span.end]) == ["%41", "%C3%ABb", "%43"]
}
