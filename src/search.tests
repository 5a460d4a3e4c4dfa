fn found(needles: [Str], text: Str) -> List<Str> {
  from text

  Search(needles).spans(text).map(span => text[span.start..span.end])
}

test found {
  ["ann"], "hannah and ann"    => ["ann", "ann"]
  ["ann"], "annann"            => ["ann", "ann"]
  ["abcd", "cdef"], "xabcdefx" => ["abcdef"]
  ["abcde", "bc"], "abcdx"     => ["bc"]
  ["b", "d", "abcde"], "abcde" => ["abcde"]
  ["é", "é"], "aèé"            => ["é"]
  [""], "abc"                  => []
  [], "abc"                    => []
}

// With so few letters, needles often overlap and nest.
type Letter = a | b | c
type Word = List<Letter> where it.size <= 5

fn spelled(letters: [Letter]) -> Text { letters.map(letter => letter.name).join("") }

// Tries each needle at each position.
fn plain_spans(needles: [Text], text: Str) -> List<Span> {
  var spans = List<Span>()
  for start in 0..text.size {
    for needle in needles {
      if needle.is_empty() or not text.bytes[start..].starts_with(needle) { continue }

      end = start + needle.size
      if edit spans.last() is some(last) and start < last.end {
        last.end = max(last.end, end)
      } else {
        spans.push(Span { start, end })
      }
    }
  }

  spans
}

test "it finds what a plain search does" (words: List<Word>, letters: List<Letter>) {
  needles = words.map(word => spelled(word))

  // Every needle is in the text, between letters that may run on into another.
  text = spelled(letters) + needles.join(spelled(letters.first_items(1)))
  expect Search(needles.map(needle => needle[..])).spans(text) == plain_spans(needles, text)
}

test "a needle that almost matches everywhere isn't slow" {
  run = "a".repeat(200_000)
  needle = run + "b"
  expect Search([needle]).spans(run + run + "b") == [Span { start: 200_000, end: 400_001 }]
}
