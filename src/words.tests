fn outlined(text: Str) -> Text { outline(text).text }

test outlined {
  "Flat 2-B"           => "(flat)2(b)"
  "SW1A 1AA"           => "(sw)1(a)1(aa)"
  "+1 (415) 555"       => "1415555"
  "ZOË\n\t_Lee"        => "(zoë)(lee)"
  "ΟΔΟΣ οδος"          => "(οδοσ)(οδοσ)"
  "ẞß SS \u{212a}ſ İ"  => "(ßß)(ss)(ks)(İ)"
  "李明 𐐀"             => "(李明)(𐐨)"
  "e\u{301}e\u{345}e"  => "(e\u{301}eιe)"
  "\u{301}e 1\u{345}e" => "(e)1(e)"
  "٣３²₀ⅧⒶ😀█"         => ""
  ""                   => ""
}

test "an outline's length counts its letters and digits" {
  expect outline("« Ⱥnn — \u{212a}im » 1-2,3") == Outline { text: "(ⱥnn)(kim)123", length: 9 }
}

test "every letter folds to a letter, and no mark folds to a bracket or a digit" {
  for code in 0..0x11_0000 {
    char = Char.of(u32(code)) else continue
    folded = unicode.fold_char(char)
    if unicode.is_letter(char) { expect unicode.is_letter(folded) }
    if unicode.is_letter(char) or is_mark(char) { expect Folded.of(folded) is not none }
  }
}
