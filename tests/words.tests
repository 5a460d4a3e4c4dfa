// What counts as a word, and as the same word, under a listed label.
import unicode
import ./helpers { note_beside }

test "words are compared letter by letter, and an invisible mark makes another word" {
  names: [Str] = ["Jan Strauß", "Ann Leeson"]
  expect note_beside(names, "STRAU\u{1e9e}", :by_pieces) == "[redacted]"
  expect note_beside(names, "STRAUSS", :by_pieces) == "STRAUSS"
  expect note_beside(names, "LEESON\u{fe0f}", :by_pieces) == "LEESON\u{fe0f}"
}

fn by_pieces(note: Str) -> Text { note_beside(["राहुल शर्मा", "Ann Leeson"], note, :by_pieces) }

test by_pieces {
  "श्री शर्मा ने"             => "श्री [redacted] ने"
  "राहुल, शर्म"              => "[redacted], शर्म"
  "\u{2764}\u{fe0f}LEESON" => "\u{2764}\u{fe0f}[redacted]"
  "1\u{20e3}LEESON"        => "1\u{20e3}[redacted]"
}

fn loosely(note: Str) -> Text { note_beside(["Zoe\u{308} Lee"], note, :loosely) }

test loosely {
  "ZOE\u{308} LEE" => "[redacted]"
  "ZOE LEE"        => "ZOE LEE"
  "ZO\u{cb} LEE"   => "ZO\u{cb} LEE"
}

test "every mark belongs to the word that it continues, and is a gap elsewhere" {
  for code in 0..0x11_0000 {
    if Char.of(u32(code)) is some(mark) and unicode.category(mark).label.starts_with("M") {
      note = "BO{mark}{mark}, {mark}BO{mark}{mark}, 1{mark}BO{mark}{mark}, BO{mark}, BO"
      expect note_beside(["Ann Bo{mark}{mark}"], note, :by_pieces)
        == "[redacted], {mark}[redacted], 1{mark}[redacted], BO{mark}, BO"
    }
  }
}
