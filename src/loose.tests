fn found(text: [u8]) -> List<[u8]> {
  from text

  needles = Needles(["ⱥnn kim", "12", "3"], [], 1)
  search = LooseSearch.of(needles) else panic("it has needles")
  search.spans(text).map(span => text[span.start..span.end])
}

test "a span is traced back from its first letter or digit to its last" {
  expect found("« Ⱥnn — \u{212a}im » 1-2,3") == ["Ⱥnn — \u{212a}im", "1-2", "3"]
}
