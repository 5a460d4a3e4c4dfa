// Defines, for the claims, how a text reads with its escapes undone, and what a mask's edge cuts
// through. None of this runs, and it's written apart from the code that it judges.
import ../escapes { Escaping }

// Reads the text from left to right, once. What doesn't start an escape reads as itself.
pub spec fn read_as(escaping: Escaping, text: [u8]) -> [u8] {
  opaque

  claim result.size <= text.size
  decreases text.size

  if text.is_empty() { return [] }
  match first_escape(escaping, text) {
    some(escape) => escape.meaning + read_as(escaping, text[escape.size..])
    none => text[..1] + read_as(escaping, text[1..])
  }
}

// Where the escape or the byte that's written at this position starts in the reading.
pub spec fn read_position(escaping: Escaping, text: [u8], at: Int) -> Int {
  decreases text.size

  if text.is_empty() { return 0 }
  first = first_escape(escaping, text) else Escape { size: 1, meaning: [text[0]] }
  if at < first.size { return 0 }
  first.meaning.size + read_position(escaping, text[first.size..], at - first.size)
}

// Whether some reading has a copy of the needle that's written on both sides of `cut`, and isn't
// the whole text.
pub spec fn is_cut(text: [u8], cut: Int, needle: [u8]) -> Bool {
  0 < cut < text.size
    and (lies_over(text, needle, cut - 1, cut) or any escaping: Escaping {
      (first, last) = (read_position(escaping, text, cut - 1), read_position(escaping, text, cut))
      lies_over(read_as(escaping, text), needle, first, last)
    })
}

// Whether a copy of the needle covers both positions, but not the whole text.
pub spec fn lies_over(text: [u8], needle: [u8], first: Int, last: Int) -> Bool {
  needle.size < text.size
    and any at in 0..=first { appears_at(text, needle, at) and last < at + needle.size }
}

// An escape is written with `size` bytes, and means one character's UTF-8.
pub spec data Escape { size: Int, meaning: List<u8> }

// The escape that the text starts with.
pub spec fn first_escape(escaping: Escaping, text: [u8]) -> Escape? {
  opaque

  claim if result is some(escape) { 1 <= escape.meaning.size <= escape.size <= text.size }

  match escaping {
    :json => json_escape(text)
    :url => url_escape(text)
    :form => if text.first() == '+' { Escape { size: 1, meaning: [' '] } } else { url_escape(text) }
  }
}

pub spec fn json_escape(text: [u8]) -> Escape? {
  if text.size >= 2 and text[0] == '\\' and short_escape(text[1]) is some(byte) {
    return Escape { size: 2, meaning: [byte] }
  }

  first = try code_unit(text, 0)
  if 0xd800 <= first <= 0xdbff
      and code_unit(text, 6) is some(second)
      and 0xdc00 <= second <= 0xdfff {
    return Escape {
      size: 12,
      meaning: utf8_of(0x10000 + (first - 0xd800) * 0x400 + second - 0xdc00),
    }
  }

  Escape { size: 6, meaning: utf8_of(if 0xd800 <= first <= 0xdfff { 0xfffd } else { first }) }
}

spec fn short_escape(letter: u8) -> u8? {
  match letter {
    '"' | '\\' | '/' => letter
    'b' => 8
    'f' => 12
    'n' => 10
    'r' => 13
    't' => 9
    else => none
  }
}

// The value of a `\uXXXX` that starts there.
pub spec fn code_unit(text: [u8], at: Int) -> Int? {
  claim if result is some(unit) { 0 <= unit <= 0xffff }

  if not (0 <= at <= text.size - 6 and text[at] == '\\' and text[at + 1] == 'u') { return none }
  256 * Int(try hex_byte(text, at + 2)) + Int(try hex_byte(text, at + 4))
}

// One to four `%XX` that are one character's valid UTF-8.
pub spec fn url_escape(text: [u8]) -> Escape? {
  bytes = percent_bytes(text, 4)
  if bytes.is_empty() or not utf8_whole(bytes, 0) { return none }

  count = utf8_width(bytes[0])
  Escape { size: 3 * count, meaning: bytes[..count] }
}

// The values of the `%XX` that the text starts with, up to `limit` of them.
pub spec fn percent_bytes(text: [u8], limit: Int) -> [u8] {
  claim 3 * result.size <= text.size

  if limit <= 0 or text.size < 3 or text[0] != '%' { return [] }
  byte = hex_byte(text, 1) else return []
  [byte] + percent_bytes(text[3..], limit - 1)
}

// The value of two hex digits, in either letter case.
pub spec fn hex_byte(text: [u8], at: Int) -> u8? {
  if not (0 <= at <= text.size - 2) { return none }
  (high, low) = (digit_of(text[at]), digit_of(text[at + 1]))
  if high < 16 and low < 16 { u8(16 * high + low) } else { none }
}
