// Finds hidden text whatever its letter case and gaps, by searching one outline for others.
import ./search { Search }
import ./span { Span }
import ./words

// What a LooseSearch looks for.
pub type Needles { outlines: List<Text> }

pub fn Needles.new(whole: [Str], min_length: Size) -> Needles {
  var outlines = List<Text>()
  for text in whole {
    outline = words.outline(text)
    if outline.length >= max(min_length, 1) { outlines.push(outline.text) }
  }

  Needles { outlines }
}

pub type LooseSearch { search: Search }

// Returns none if there's nothing to look for.
pub fn LooseSearch.of(needles: Needles) -> LooseSearch? {
  if needles.outlines.is_empty() { return none }

  LooseSearch { search: Search(needles.outlines.map(outline => outline[..])) }
}

// Returns the stretches of the text that are echoes, in order. Those that overlap make one.
pub fn LooseSearch.spans(self, text: [u8]) -> List<Span> {
  words.text_spans(text, @search.spans(words.outline(text).text))
}
