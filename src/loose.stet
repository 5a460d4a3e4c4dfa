// Finds hidden text and its pieces, whatever their letter case and gaps, by searching outlines.

part proofs/loose

import ./search { Search }
import ./span { Span, add_span, are_within, merged }
import ./words {
  has_long_words, is_long_word, is_sound, outline_holds_phrase, outline_of, token_bytes,
}
import ./spec/phrases { Token, has_phrase, is_piece, is_whole, length, tokens }
import ./spec/secrets { Secret }

const min_run_size = 7

// What a LooseSearch looks for, and borrows from.
pub type Needles {
  outlines: List<Text>,
  // Each run of `run_size` digits in one of these outlines is a needle too.
  with_runs: List<Text>,
  run_size: Size,
  whole: ProofOnly<List<Text>>,
  by_pieces: ProofOnly<List<Text>>,
  min_length: ProofOnly<Size>,
}
  claim @run_size == max(@min_length, 7) and are_outlines(@with_runs, @by_pieces)
  claim has_wholes(@outlines, @whole, @min_length) and has_words(@outlines, @by_pieces, @min_length)
  claim has_no_others(@outlines, @whole, @by_pieces, @min_length)

pub fn Needles.new(whole: [Str], by_pieces: [Str], min_length: Size) -> Needles {
  claim every secret: Secret {
    result.looks_for(secret)
      == (secret is :loose(phrase) and is_sought(phrase, whole, by_pieces, min_length))
  }

  var outlines = List<Text>(), with_runs = List<Text>()
  for text in whole {
    outline = words.outline(text)
    if outline.length >= max(min_length, 1) { outlines.push(outline.text) }
  }

  for text in by_pieces {
    words.add_long_words(edit outlines, text, min_length)
    with_runs.push(words.outline(text).text)
  }

  Needles {
    outlines,
    with_runs,
    run_size: max(min_length, min_run_size),
    whole: proof_only(whole),
    by_pieces: proof_only(by_pieces),
    min_length: proof_only(min_length),
  }
}

// Runs of digits overlap, so in a Search they'd take `run_size` nodes for each hidden digit.
pub type LooseSearch { pub readonly needles: read Needles, search: Search, runs: Set<[u8]> }
  claim @search.is_ready()
  claim every text: Text {
    @search.looks_for(text) == (@needles.outlines.has(text) and not text.is_empty())
  }
  claim every run: List<u8> {
    @runs.has(run) == any outline in @needles.with_runs { has_run(outline, run, @needles.run_size) }
  }

// Returns none if there's nothing to look for.
pub fn LooseSearch.of(needles: Needles) -> LooseSearch? {
  from needles
  claim match result {
    some(search) => identical(search.needles, needles)
    none => every secret: Secret { not needles.looks_for(secret) }
  }

  if needles.outlines.is_empty() and needles.with_runs.is_empty() { return none }

  var runs = Set<[u8]>()
  for outline in needles.with_runs { add_runs(edit runs, outline, needles.run_size) }
  LooseSearch { needles, search: Search(needles.outlines.map(outline => outline[..])), runs }
}

fn add_runs(edit runs: Set<[u8]>, outline: [u8], size: Size) {
  from outline
  proved require size > 0
  claim every run: List<u8> {
    runs.has(run) == ((old runs).has(run) or has_run(outline, run, size))
  }

  for start in run_starts(outline, size) { runs.add(outline[start..start + size]) }
}

// Returns the stretches of the text that are echoes, in order. Those that overlap make one.
pub fn LooseSearch.spans(self, text: [u8]) -> List<Span> {
  claim result.is_empty() == @needles.allows(text)

  outline = words.outline(text).text
  proof what_is_found_is_a_phrase(self, text, outline)
  proof every_phrase_is_found(self, text, outline)
  words.text_spans(text, merged(@search.spans(outline), @run_spans(outline)))
}

fn LooseSearch.run_spans(self, outline: [u8]) -> List<Span> {
  claim result.is_empty() == not @finds_run(outline)
  claim are_within(result, outline.size)

  var spans = List<Span>()
  if @runs.is_empty() { return spans }

  size = @needles.run_size
  starts = run_starts(outline, size)
  for at, start in starts {
    invariant spans.is_empty()
      == every done in starts[..at] { not @runs.has(outline[done..done + size]) }

    end = start + size
    if @runs.has(outline[start..end]) { add_span(edit spans, Span { start, end }) }
  }

  spans
}

// Returns each position that has `size` digits in a row.
fn run_starts(outline: [u8], size: Size) -> List<Size> {
  proved require size > 0
  claim every start in result { is_run(outline, start, size) }
  claim every start in 0..outline.size {
    if is_run(outline, start, size) { result.has(start) }
  }

  var starts = List<Size>(), digits = 0
  for at, byte in outline {
    invariant is_run(outline, at - digits, digits)
      and (digits == at or outline[at - digits - 1] is not '0'..='9')

    digits = if byte is '0'..='9' { digits + 1 } else { 0 }
    if digits >= size { starts.push(at + 1 - size) }
  }

  starts
}
