// Undoes a text's escapes, so that it can be searched. Whatever isn't a whole escape reads as
// itself, where std's decoders would fail or give bytes that aren't UTF-8.
import ./span { Span }
import ./spec/spelling { first_escape, read_as, read_position }

// The ways in which a text may be escaped.
pub type Escaping = json | url | form

const escape_starts = ascii_set("\\%+")

// Without one of these bytes, every reading of a text is the same.
pub fn may_have_escapes(text: [u8]) -> Bool { text.find_in(escape_starts) is not none }

// If this is false, the text reads as it's written, or for a form, as it does in a URL.
pub fn is_worth_reading(text: [u8], escaping: Escaping) -> Bool {
  match escaping {
    :json => text.has('\\')
    :url => text.has('%')
    :form => text.has('+')
  }
}

pub fn unescaped(text: [u8], escaping: Escaping) -> List<u8> {
  claim result == read_as(escaping, text)

  var out = List<u8>(), at = 0
  out.reserve(text.size)
  while at < text.size {
    invariant 0 <= at <= text.size
      and out + read_as(escaping, text[at..]) == read_as(escaping, text)

    at += read_first(text[at..], escaping, edit out)
  }

  out
}

// Takes spans of the unescaped text, and returns where each is written.
pub fn traced_back(text: [u8], escaping: Escaping, spans: [Span]) -> List<Span> {
  claim result.size == spans.size

  // The text is read again, so that one without echoes doesn't pay for a table of positions.
  var written = List<Span>(), out = List<u8>(), at = 0
  for span in spans {
    while out.size < span.start { at += read_first(text[at..], escaping, edit out) }
    start = at
    while out.size < span.end { at += read_first(text[at..], escaping, edit out) }
    written.push(Span { start, end: at })
  }

  written
}

// Returns where the escape or the byte that's written at `position` starts in the unescaped text.
pub fn unescaped_position(text: [u8], escaping: Escaping, position: Size) -> Size {
  require position < text.size
  claim result == read_position(escaping, text, position)

  var out = List<u8>(), at = 0
  out.reserve(position + 1)
  loop {
    invariant 0 <= at <= position
      and out.size + read_position(escaping, text[at..], position - at)
        == read_position(escaping, text, position)

    start = out.size
    at += read_first(text[at..], escaping, edit out)
    if at > position { return start }
  }
}

// Adds what the text's first escape or byte reads as, and returns the size that it's written with.
fn read_first(text: [u8], escaping: Escaping, edit out: List<u8>) -> Size {
  require not text.is_empty()
  claim match first_escape(escaping, text) {
    some(escape) => result == escape.size and out == old out + escape.meaning
    none => result == 1 and out == old out + text[..1]
  }

  match (escaping, text[0]) {
    (:json, '\\') if json_escape(text) is some((char, size)) => {
      out.extend("{char}")
      size
    }
    (:url | :form, '%') if url_escape(text) is some((bytes, count)) => {
      out.extend(bytes[..count])
      3 * count
    }
    (:form, '+') => {
      out.push(' ')
      1
    }
    (_, byte) => {
      out.push(byte)
      1
    }
  }
}

// Returns the character and the size of the escape that the text starts with.
fn json_escape(text: [u8]) -> (Char, Size)? {
  claim match spelling.json_escape(text) {
    some(escape) =>
      result is some((char, size)) and size == escape.size and utf8_of(Int(char)) == escape.meaning
    none => result is none
  }

  ['\\', letter, ..] = text else return none
  match letter {
    '"' | '\\' | '/' => (Char(letter), 2)
    'b' => ('\u{8}', 2)
    'f' => ('\u{c}', 2)
    'n' => ('\n', 2)
    'r' => ('\r', 2)
    't' => ('\t', 2)
    else => unicode_escape(text)
  }
}

fn unicode_escape(text: [u8]) -> (Char, Size)? {
  unit = try code_unit(text)
  if unit is 0xd800..=0xdbff and code_unit(text[6..]) is some(low) and low is 0xdc00..=0xdfff {
    (Char(0x10000 + (unit - 0xd800) * 0x400 + (low - 0xdc00)), 12)
  } else {
    (Char.of(unit) else '\u{fffd}', 6)
  }
}

fn code_unit(text: [u8]) -> u32? {
  claim result == spelling.code_unit(text, 0)

  ['\\', 'u', a, b, c, d, ..] = text else return none
  256 * u32(try hex_byte(a, b)) + u32(try hex_byte(c, d))
}

// Returns the bytes of the character whose `%XX` the text starts with, and how many it has.
fn url_escape(text: [u8]) -> ([u8; 4], Size)? {
  claim match spelling.url_escape(text) {
    some(escape) => result is some((bytes, count))
      and count <= 4
      and 3 * count == escape.size
      and bytes[..count] == escape.meaning
    none => result is none
  }

  var bytes: [u8; 4] = [0; 4]
  for done in 0..4 {
    ['%', high, low, ..] = text[3 * done..] else return none
    bytes[done] = try hex_byte(high, low)
    if bytes[..done + 1].decode_char(0) is not none { return (bytes, done + 1) }
  }

  none
}

fn hex_byte(high: u8, low: u8) -> u8? { u8(16 * (try high.to_digit(16)) + (try low.to_digit(16))) }
