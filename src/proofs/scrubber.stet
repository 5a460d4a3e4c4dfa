// Why the readings that the scrubber skips hold no other echo.
part of scrubber

proof fn readings_need_escapes(text: [u8]) {
  claim if not text.has('\\') { read_as(:json, text) == text }
  claim if not text.has('%') { read_as(:url, text) == text }
  claim if not text.has('+') { read_as(:form, text) == read_as(:url, text) }
  decreases text.size

  if not text.is_empty() { readings_need_escapes(text[1..]) }
  if first_escape(:url, text) is some(escape) { readings_need_escapes(text[escape.size..]) }
}

proof fn each_reading_is_searched(scrubber: Scrubber, text: [u8]) {
  claim scrubber.allows(text)
    == (scrubber.finder.allows(text)
      and scrubber.finder.allows(read_as(:json, text))
      and scrubber.finder.allows(read_as(:url, text))
      and scrubber.finder.allows(read_as(:form, text)))
}
