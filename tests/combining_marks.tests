// Words that are written with combining marks.
import redaction { Audience }
import unicode
import ./helpers { scrubbed_note }

fn by_pieces(note: Str) -> Text {
  scrubbed_note(["राहुल शर्मा", "Ann Leeson"], note, Audience([], by_pieces: ["listed"]))
}

test by_pieces {
  "श्री शर्मा ने"             => "श्री [redacted] ने"
  "राहुल, शर्म"              => "[redacted], शर्म"
  "\u{2764}\u{fe0f}LEESON" => "\u{2764}\u{fe0f}[redacted]"
  "1\u{20e3}LEESON"        => "1\u{20e3}[redacted]"
}

fn loosely(note: Str) -> Text {
  scrubbed_note(["Zoe\u{308} Lee"], note, Audience([], loosely: ["listed"]))
}

test loosely {
  "ZOE\u{308} LEE" => "[redacted]"
  "ZOE LEE"        => "ZOE LEE"
  "ZO\u{cb} LEE"   => "ZO\u{cb} LEE"
}

test "every mark belongs to the word that it continues, and is a gap elsewhere" {
  audience = Audience([], by_pieces: ["listed"])
  for code in 0..0x11_0000 {
    if Char.of(u32(code)) is some(mark) and unicode.category(mark).label.starts_with("M") {
      note = "BO{mark}{mark}, {mark}BO{mark}{mark}, 1{mark}BO{mark}{mark}, BO{mark}, BO"
      expect scrubbed_note(["Ann Bo{mark}{mark}"], note, audience)
        == "[redacted], {mark}[redacted], 1{mark}[redacted], BO{mark}, BO"
    }
  }
}
