// Takes a search through each reading of a text, and traces what it finds back to the written text.
import ./escapes { Escaping }
import ./span { Span, merged }

// A text as it's written, or with one kind of escape undone.
pub data Reading { written: [u8], escaping: Escaping?, text: [u8] }

// Returns where the escape or the byte that's written at `position` starts in this reading.
pub fn Reading.position_of(self, position: Size) -> Size {
  require position < @written.size

  escaping = @escaping else return position
  escapes.unescaped_position(@written, escaping, position)
}

// Returns the stretches of the written text that spell what `find` finds in any reading, in order.
// Those that overlap make one.
pub inline fn spans_in(written: [u8], find: fn(Reading) -> List<Span>) -> List<Span> {
  var spans = find(Reading { written, escaping: none, text: written })
  if not escapes.may_have_escapes(written) { return spans }

  for escaping in Escaping.all {
    if not escapes.is_worth_reading(written, escaping) { continue }

    found = escapes.traced_back(written, escaping, find(Reading {
      written,
      escaping,
      text: escapes.unescaped(written, escaping),
    }))

    if not found.is_empty() { spans = merged(spans, found) }
  }

  spans
}
