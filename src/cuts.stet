// Finds the echoes that a mask cuts through, since a search of the masked text can't see them.
import ./masks { Masked, stars }
import ./readings { Reading }
import ./search { Search, Subset }
import ./span { Span }
import ./spec/spelling { is_cut }

// It borrows the exact search's automaton for each call, and looks for just some of its needles.
pub type CutSearch { subset: Subset }

// Returns none if no mask could cut through an echo of these needles, which is often so, since an
// echo that's cut is shorter than the masked text.
pub fn CutSearch.of(exact: Search, take needles: List<Str>, longest_masked: Size) -> CutSearch? {
  proved require exact.is_ready()
  claim if result is some(cuts) {
    cuts.is_for(exact) and every needle: Text {
      if cuts.looks_for(needle) { (old needles).has(needle) }
    }
  }

  needles.retain(needle => needle.size < longest_masked)
  if needles.is_empty() { none } else { CutSearch { subset: exact.subset(needles) } }
}

// Returns the stretch of the masked text that shows part of an echo which its edge cuts through, in
// any reading. An echo that's the whole original doesn't count.
pub fn CutSearch.shown_part(self, exact: Search, masked: Masked) -> Span? {
  proved require exact.is_ready() and @is_for(exact)
  claim if result is not none {
    any needle: Text {
      @looks_for(needle) and is_cut(masked.original, masked.cut, needle)
    }
  }

  cut = masked.cut
  if not (0 < cut < masked.original.size) { return none }

  // These echoes all overlap at the edge, so they make one span.
  echoes = readings.spans_in(masked.original, reading => @echoes_across(exact, reading, cut))
  echo = try echoes.first()
  match masked.shows {
    :start => Span { start: echo.start, end: cut }
    :end => Span { start: stars.size, end: stars.size + echo.end - cut }
  }
}

// Finds the echoes in one reading that are written with a byte on each side of `cut`.
fn CutSearch.echoes_across(self, exact: Search, reading: Reading, cut: Size) -> List<Span> {
  proved require exact.is_ready() and @is_for(exact)

  (first, last) = (reading.position_of(cut - 1), reading.position_of(cut))
  exact.spans_over(@subset, reading.text, first, last)
}

pub spec fn CutSearch.is_for(self, exact: Search) -> Bool { exact.owns(@subset) }

pub spec fn CutSearch.looks_for(self, needle: Str) -> Bool {
  @subset.needles.has(needle) and not needle.is_empty()
}
