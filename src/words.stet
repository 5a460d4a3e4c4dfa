// Reduces a text to its words and digits, so that it can be searched whatever its case and gaps.
//
// A text's outline has its digits, and each of its words folded and in brackets, so that a word is
// only found whole. The outline of "Flat 2-B" is "(flat)2(b)".

part proofs/words

import unicode
import ./span { Span, are_within }
import ./spec/phrases { Token, first_word, has_phrase, length, tokens }

// An outline relies on no letter folding to a bracket or a digit.
type Folded = Char where it >= 'A'

// The length counts letters and digits.
pub data Outline { text: Text = "", length: Size = 0 }

pub fn outline(text: [u8]) -> Outline {
  claim result.text.bytes == outline_of(tokens(text)) and result.length == length(tokens(text))
  claim is_sound(tokens(text))

  var out = Outline {}, at = 0
  while at < text.size {
    invariant 0 <= at <= text.size
      and out.text.bytes + outline_of(tokens(text[at..])) == outline_of(tokens(text))
      and out.length + length(tokens(text[at..])) == length(tokens(text))
    invariant if is_sound(tokens(text[at..])) { is_sound(tokens(text)) }

    at += read_first(text[at..], edit out)
  }

  out
}

// Adds the outline of each of the text's words that has at least `min_length` letters.
pub fn add_long_words(edit outlines: List<Text>, text: [u8], min_length: Size) {
  claim (old outlines).is_prefix_of(outlines) and has_long_words(outlines, tokens(text), min_length)
  claim every added in outlines[(old outlines).size..] {
    is_long_word(added, tokens(text), min_length)
  }

  spec var done: [Token] = []
  var at = 0
  while at < text.size {
    invariant 0 <= at <= text.size and done + tokens(text[at..]) == tokens(text)
    invariant (old outlines).is_prefix_of(outlines) and has_long_words(outlines, done, min_length)

    spec done += first_token(text[at..])
    var first = Outline {}
    at += read_first(text[at..], edit first)
    if first.text.starts_with("(") and first.length >= min_length { outlines.push(first.text) }
  }
}

// Takes spans of the text's outline, and returns where each is in the text, from its first letter
// or digit to its last.
pub fn text_spans(text: [u8], spans: [Span]) -> List<Span> {
  proved require are_within(spans, outline_of(tokens(text)).size)
  claim result.size == spans.size

  var found = List<Span>(), out = Outline {}, at = 0
  for span in spans {
    var start = at
    while out.text.size <= span.start {
      start = at
      at += read_first(text[at..], edit out)
    }

    while out.text.size < span.end { at += read_first(text[at..], edit out) }
    found.push(Span { start, end: at })
  }

  found
}

// Reads a word, a digit or one byte of a gap into the outline, and returns its size in the text.
fn read_first(text: [u8], edit out: Outline) -> Size {
  require not text.is_empty()
  spec first = first_token(text)
  claim 1 <= result <= text.size and tokens(text) == first + tokens(text[result..])
  claim out.text.bytes == old out.text.bytes + outline_of(first)
  claim out.length == old out.length + length(first) and is_sound(first)

  if first_letter(text, in_word: false) is none {
    if text[0] is '0'..='9' {
      out.text.push(text[0])
      out.length += 1
    }

    return 1
  }

  spec word = first_word(text, in_word: false)
  var at = 0
  out.text.push('(')
  while first_letter(text[at..], in_word: at > 0) is some((letter, size)) {
    invariant 0 <= at <= text.size
      and at + first_word(text[at..], at > 0).size == word.size
      and out.length + first_word(text[at..], at > 0).letters.size
        == old out.length + word.letters.size
      and out.text.bytes + letter_bytes(first_word(text[at..], at > 0).letters)
        == old out.text.bytes + ['('] + letter_bytes(word.letters)
    invariant if every next in first_word(text[at..], at > 0).letters { next >= 'A' } {
      every next in word.letters { next >= 'A' }
    }

    folded: Folded = unicode.fold_char(letter)
    out.text.push_char(folded)
    out.length += 1
    at += size
  }

  out.text.push(')')
  at
}

// A combining mark that continues a word counts as a letter.
fn first_letter(text: [u8], in_word: Bool) -> (Char, Size)? {
  claim match phrases.first_letter(text, in_word) {
    some(letter) => result is some((char, size)) and char == letter and size == utf8_width(text[0])
    none => result is none
  }

  (char, size) = try text.decode_char(0)
  prove Int(char) == utf8_point(text, 0)
  prove char == Char(utf8_point(text, 0))
  if unicode.is_letter(char) or (in_word and is_mark(char)) { (char, size) } else { none }
}

fn is_mark(char: Char) -> Bool {
  unicode.category(char) is :nonspacing_mark | :spacing_mark | :enclosing_mark
}
