// Runs the exact and the loose search on one reading of a text.
import ./loose { LooseSearch, Needles }
import ./search { Search }
import ./span { Span, merged }

pub type Finder { exact: Search, loose: LooseSearch? }

pub fn Finder.new(exact: [Str], loose: Needles) -> Finder {
  from loose

  Finder { exact: Search(exact), loose: LooseSearch.of(loose) }
}

// Returns the stretches of the text that are echoes, in order. Those that overlap make one.
pub fn Finder.spans(self, text: [u8]) -> List<Span> {
  spans = @exact.spans(text)
  if @loose is some(loose) { merged(spans, loose.spans(text)) } else { spans }
}

pub spec fn Finder.is_ready(self) -> Bool { @exact.is_ready() }
pub spec fn Finder.looks_for(self, needle: Str) -> Bool { @exact.looks_for(needle) }
pub spec fn Finder.allows(self, text: [u8]) -> Bool { @exact.allows(text) }
