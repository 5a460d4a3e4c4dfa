fn outlined(text: Str) -> Text { outline(text).text }

test outlined {
  "Flat 2-B"          => "(flat)2(b)"
  "SW1A 1AA"          => "(sw)1(a)1(aa)"
  "+1 (415) 555"      => "1415555"
  "ZOË\n\t_Lee"       => "(zoë)(lee)"
  "ΟΔΟΣ οδος"         => "(οδοσ)(οδοσ)"
  "ẞß SS \u{212a}ſ İ" => "(ßß)(ss)(ks)(İ)"
  "李明 𐐀"            => "(李明)(𐐨)"
  "e\u{301}e\u{345}e" => "(e)(e)(e)"
  "٣３²₀ⅧⒶ😀█"        => ""
  ""                  => ""
}

test "an outline's length counts its letters and digits" {
  expect outline("« Ⱥnn — \u{212a}im » 1-2,3") == Outline { text: "(ⱥnn)(kim)123", length: 9 }
}

test "every letter folds to a letter" {
  for code in 0..0x11_0000 {
    if Char.of(u32(code)) is some(char) and unicode.is_letter(char) {
      folded = unicode.fold_char(char)
      expect unicode.is_letter(folded) and Folded.of(folded) is not none
    }
  }
}
