// Takes the echoes of hidden text out of other text.
import ./search { Search, Span }

// This stands for an echo where the usual marker would spell some hidden text.
const spare_marker = "█"

pub type Scrubber { search: Search, marker: Text }

// It looks for each hidden text that has at least `min_length` characters.
pub fn Scrubber.new(hidden: [Str], min_length: Size, take marker: Text) -> Scrubber {
  Scrubber { search: Search(hidden.filter(text => text.char_count() >= min_length)), marker }
}

pub fn Scrubber.is_clean(self, text: Str) -> Bool { @search.spans(text).is_empty() }

// Returns the text with a marker in place of each echo, or none if it has no echo.
pub fn Scrubber.scrub(self, text: Str) -> Text? {
  echoes = @search.spans(text)
  if echoes.is_empty() { return none }

  // A marker can spell hidden text, by itself or with what's beside it.
  for marker in [@marker[..], spare_marker] {
    scrubbed = with_markers(text, echoes, marker)
    if @is_clean(scrubbed) { return scrubbed }
  }

  ""
}

fn with_markers(text: Str, echoes: [Span], marker: Str) -> Text {
  var out = "", done = 0
  for echo in echoes {
    out.add(text[done..echo.start])
    out.add(marker)
    done = echo.end
  }

  out + text[done..]
}
