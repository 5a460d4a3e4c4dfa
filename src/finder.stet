// Runs the exact and the loose search on one reading of a text.
import ./loose { LooseSearch, Needles }
import ./search { Search }
import ./span { Span, merged }
import ./spec/secrets { Secret }

pub type Finder { pub readonly exact: Search, loose: LooseSearch? }
  claim @exact.is_ready()

pub fn Finder.new(exact: [Str], loose: Needles) -> Finder {
  from loose
  claim every secret: Secret {
    result.looks_for(secret) == match secret {
      :exact(text) => exact.has(text) and not text.is_empty()
      :loose(_) => loose.looks_for(secret)
    }
  }

  Finder { exact: Search(exact), loose: LooseSearch.of(loose) }
}

// Returns the stretches of the text that are echoes, in order. Those that overlap make one.
pub fn Finder.spans(self, text: [u8]) -> List<Span> {
  claim result.is_empty() == @allows(text)

  prove every needle: Text { @exact.looks_for(needle) == @looks_for(:exact(needle)) }
  spans = @exact.spans(text)
  if @loose is some(loose) { merged(spans, loose.spans(text)) } else { spans }
}

pub spec fn Finder.looks_for(self, secret: Secret) -> Bool {
  claim if result { not secret.is_empty() }

  match secret {
    :exact(text) => @exact.looks_for(text)
    :loose(_) => @loose is some(loose) and loose.needles.looks_for(secret)
  }
}

// The text holds nothing that the finder looks for.
pub spec fn Finder.allows(self, text: [u8]) -> Bool {
  every secret: Secret {
    if @looks_for(secret) { not secret.is_in(text) }
  }
}
