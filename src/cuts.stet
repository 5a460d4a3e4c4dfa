// Finds the echoes that a mask cuts through, since a search of the masked text can't see them.
import ./readings
import ./search { Search, Subset }
import ./span { Span }
import ./spelling { is_cut }

// Returns the stretch of the text that's covered by copies of the subset's needles with a part on
// each side of `cut`, in any reading. A copy that's the whole text doesn't count.
pub fn span_across(search: Search, subset: Subset, text: Str, cut: Size) -> Span? {
  proved require search.is_ready() and search.owns(subset)
  spec has_cut_echo = any needle in subset.needles {
    not needle.is_empty() and is_cut(text, cut, needle)
  }

  claim if result is not none { has_cut_echo }

  if not (0 < cut < text.size) { return none }

  readings
    .spans_in(text, reading => {
      (first, last) = (reading.position_of(cut - 1), reading.position_of(cut))
      if search.span_over(subset, reading.text, first, last) is some(span) { [span] } else { [] }
    })
    .first()
}
