fn reading(escaping: Escaping, text: Str) -> Text? { unescaped(text, escaping).into_text() }

test reading {
  :json, `\"\\\/\b\f\n\r\t`     => "\"\\/\u{8}\u{c}\n\r\t"
  :json, `\u0041\u00eB\u20AC`   => "Aë€"
  :json, `\uD83D\ude00`         => "😀"
  :json, `\ude00\ud83d`         => "��"
  :json, `\ud83d\ud83d\ude00`   => "�😀"
  :json, `\ud83d\u0041`         => "�A"
  :json, `\ud83d\ude0`          => `�\ude0`
  :json, `\u12\u0041`           => `\u12A`
  :json, `\\u0041 \u005cn`      => `\u0041 \n`
  :url, "%41%c3%AB%E2%82%ac%00" => "Aë€\u{0}"
  :url, "%%41%C3%41%C3%C3%AB"   => "%A%C3A%C3ë"
  :url, "%F0%9F%98%80%80"       => "😀%80"
  :url, "%2541+"                => "%41+"
  :form, "a+b%2Bc%+1"           => "a b+c% 1"
}

test "what isn't a whole JSON escape reads as itself" {
  text = each("", `\`, `\q`, `\é`, `\u`, `\u004`, `\u004g`, `\u+041`, `\U0041`, `\u00é`, "%41+")
  expect reading(:json, text) == text
}

test "`%XX` that aren't a character's valid UTF-8 read as themselves" {
  cut_off = ["%", "%4", "%4g", "%-1", "%é", "%C3", "%C3«", "%F0%9F%98", "%AB"]
  out_of_range = ["%C0%80", "%E0%9F%BF", "%F0%8F%BF%BF", "%ED%A0%80", "%F4%90%80%80", "%FF"]
  escaping = each(Escaping.url, Escaping.form)
  for text in cut_off { expect reading(escaping, text) == text }
  for text in out_of_range { expect reading(escaping, text) == text }
}
