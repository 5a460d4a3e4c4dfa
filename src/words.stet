// Reduces a text to its words and digits, so that it can be searched whatever its case and gaps.
//
// A text's outline has its digits, and each of its words folded and in brackets, so that a word is
// only found whole. The outline of "Flat 2-B" is "(flat)2(b)".
import unicode
import ./span { Span }

// The length counts letters and digits.
pub data Outline { text: Text = "", length: Size = 0 }

pub fn outline(text: [u8]) -> Outline {
  var out = Outline {}, at = 0
  while at < text.size { at += read_first(text[at..], edit out) }
  out
}

// Adds the outline of each of the text's words that has at least `min_length` letters.
pub fn add_long_words(edit outlines: List<Text>, text: [u8], min_length: Size) {
  var at = 0
  while at < text.size {
    var first = Outline {}
    at += read_first(text[at..], edit first)
    if first.text.starts_with("(") and first.length >= min_length { outlines.push(first.text) }
  }
}

// Takes spans of the text's outline, and returns where each is in the text, from its first letter
// or digit to its last.
pub fn text_spans(text: [u8], spans: [Span]) -> List<Span> {
  var found = List<Span>(), out = Outline {}, at = 0
  for span in spans {
    var start = at
    while out.text.size <= span.start {
      start = at
      at += read_first(text[at..], edit out)
    }

    while out.text.size < span.end { at += read_first(text[at..], edit out) }
    found.push(Span { start, end: at })
  }

  found
}

// Reads a word, a digit or one byte of a gap into the outline, and returns its size in the text.
fn read_first(text: [u8], edit out: Outline) -> Size {
  require not text.is_empty()

  if first_letter(text) is none {
    if text[0] is '0'..='9' {
      out.text.push(text[0])
      out.length += 1
    }

    return 1
  }

  var at = 0
  out.text.push('(')
  while first_letter(text[at..]) is some((letter, size)) {
    out.text.push_char(unicode.fold_char(letter))
    out.length += 1
    at += size
  }

  out.text.push(')')
  at
}

fn first_letter(text: [u8]) -> (Char, Size)? {
  (char, size) = try text.decode_char(0)
  if unicode.is_letter(char) { (char, size) } else { none }
}
