// Finds hidden text and its pieces, whatever their letter case and gaps, by searching outlines.
import ./search { Search }
import ./span { Span, add_span, merged }
import ./words

const min_run_size = 7

// What a LooseSearch looks for, and borrows from.
pub type Needles {
  outlines: List<Text>,
  // Each run of `run_size` digits in one of these outlines is a needle too.
  with_runs: List<Text>,
  run_size: Size,
}

pub fn Needles.new(whole: [Str], by_pieces: [Str], min_length: Size) -> Needles {
  var outlines = List<Text>(), with_runs = List<Text>()
  for text in whole {
    outline = words.outline(text)
    if outline.length >= max(min_length, 1) { outlines.push(outline.text) }
  }

  run_size = max(min_length, min_run_size)
  for text in by_pieces {
    words.add_long_words(edit outlines, text, min_length)
    outline = words.outline(text).text
    if not run_starts(outline, run_size).is_empty() { with_runs.push(outline) }
  }

  Needles { outlines, with_runs, run_size }
}

// Runs of digits overlap, so in a Search they'd take `run_size` nodes for each hidden digit.
pub type LooseSearch { search: Search, runs: Set<[u8]>, run_size: Size }

// Returns none if there's nothing to look for.
pub fn LooseSearch.of(needles: Needles) -> LooseSearch? {
  from needles

  if needles.outlines.is_empty() and needles.with_runs.is_empty() { return none }

  var runs = Set<[u8]>()
  for outline in needles.with_runs {
    for start in run_starts(outline, needles.run_size) {
      runs.add(outline.bytes[start..start + needles.run_size])
    }
  }

  search = Search(needles.outlines.map(outline => outline[..]))
  LooseSearch { search, runs, run_size: needles.run_size }
}

// Returns the stretches of the text that are echoes, in order. Those that overlap make one.
pub fn LooseSearch.spans(self, text: [u8]) -> List<Span> {
  outline = words.outline(text).text
  words.text_spans(text, merged(@search.spans(outline), @run_spans(outline)))
}

fn LooseSearch.run_spans(self, outline: [u8]) -> List<Span> {
  var spans = List<Span>()
  if @runs.is_empty() { return spans }

  for start in run_starts(outline, @run_size) {
    end = start + @run_size
    if @runs.has(outline[start..end]) { add_span(edit spans, Span { start, end }) }
  }

  spans
}

// Returns each position that has `size` digits in a row.
fn run_starts(outline: [u8], size: Size) -> List<Size> {
  var starts = List<Size>(), digits = 0
  for at, byte in outline {
    digits = if byte is '0'..='9' { digits + 1 } else { 0 }
    if digits >= size { starts.push(at + 1 - size) }
  }

  starts
}
