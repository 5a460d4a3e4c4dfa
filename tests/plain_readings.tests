// A slow, plain way to make the four readings of a text. It leaves it to std's decoders to say
// what's an escape, so it shares no belief about that with the package or its claims.
import json

pub type Reading = written | json | url | form

// One character of a reading, and where it's written.
pub data Letter { char: Char, start: Size, end: Size }

pub fn readings(text: Str) -> List<Text> {
  Reading.all.map(reading => {
    var read = ""
    for letter in letters(text, reading) { read.push_char(letter.char) }
    read
  })
}

pub fn letters(text: Str, reading: Reading) -> List<Letter> {
  var found = List<Letter>(), start = 0
  while start < text.size {
    (char, size) = first_letter(text[start..], reading)
    found.push(Letter { char, start, end: start + size })
    start += size
  }

  found
}

fn first_letter(text: Str, reading: Reading) -> (Char, Size) {
  if reading is :form and text.starts_with("+") { return (' ', 1) }

  // The longest comes first, or a surrogate pair would be read as two halves.
  for size in [12, 9, 6, 3, 2] {
    if text.slice(0, size) is some(piece)
        and decoded(piece, reading) is some(meaning)
        and meaning.char_list() is [char] {
      return (char, size)
    }
  }

  text.bytes.decode_char(0) else panic("the text isn't empty")
}

fn decoded(piece: Str, reading: Reading) -> Text? {
  match reading {
    :json if piece.starts_with("\\") => json.try_decode<Text>("\"{piece}\"")
    :url | :form if piece.starts_with("%") => piece.percent_decode()
    else => none
  }
}
