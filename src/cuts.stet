// Finds the echoes that a mask cuts through, since a search of the masked text can't see them.
import ./escapes
import ./search { Search, Subset }
import ./span { Span }
import ./spelling { Escaping, is_cut }

// Returns the stretch of the text that's covered by copies of the subset's needles with a part on
// each side of `cut`, in any reading. A copy that's the whole text doesn't count.
pub fn span_across(search: Search, subset: Subset, text: Str, cut: Size) -> Span? {
  proved require search.is_ready() and search.owns(subset)
  spec has_cut_echo = any needle in subset.needles {
    not needle.is_empty() and is_cut(text, cut, needle)
  }

  claim if result is not none { has_cut_echo }

  if not (0 < cut < text.size) { return none }

  var across = search.span_over(subset, text, cut - 1, cut)
  if not escapes.may_have_escapes(text) { return across }

  for escaping in Escaping.all {
    if not escapes.is_worth_reading(text, escaping) { continue }

    if escapes.written_span_across(search, subset, text, escaping, cut) is some(span) {
      across = span.joined(across)
    }
  }

  across
}
