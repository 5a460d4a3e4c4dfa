// Defines, for the claims, a text's words and digits, and the phrases that stand for a hidden text.
// None of this runs, and it's written apart from the code that it judges.
import unicode

// A word's letters are folded. A phrase is a list of tokens.
pub spec type Token = word(List<Char>) | digit(u8)

// The text's words and digits, in order. Each other byte is part of a gap.
pub spec fn tokens(text: [u8]) -> [Token] {
  opaque

  decreases text.size

  if text.is_empty() { return [] }
  word = first_word(text, in_word: false)
  if word.size > 0 {
    return [Token.word(word.letters)] + tokens(text[word.size..])
  }

  if '0' <= text[0] <= '9' { [Token.digit(text[0])] + tokens(text[1..]) } else { tokens(text[1..]) }
}

// A word is written with `size` bytes.
pub spec data Word { letters: List<Char>, size: Int }

// The whole run of letters that the text starts with, which may be empty. `in_word` says that the
// text comes right after a letter.
pub spec fn first_word(text: [u8], in_word: Bool) -> Word {
  opaque

  claim 0 <= result.size <= text.size
  decreases text.size

  letter = first_letter(text, in_word) else return Word { letters: [], size: 0 }
  size = utf8_width(text[0])
  rest = first_word(text[size..], in_word: true)
  Word { letters: [unicode.fold_char(letter)] + rest.letters, size: size + rest.size }
}

// A combining mark that continues a word counts as a letter.
pub spec fn first_letter(text: [u8], in_word: Bool) -> Char? {
  claim if result is not none { 1 <= text.size and utf8_width(text[0]) <= text.size }

  if text.is_empty() or not utf8_whole(text, 0) { return none }
  char = Char(utf8_point(text, 0))
  is_mark = unicode.category(char) is :nonspacing_mark | :spacing_mark | :enclosing_mark
  if unicode.is_letter(char) or (in_word and is_mark) { char } else { none }
}

// How many letters and digits there are.
pub spec fn length(phrase: [Token]) -> Int {
  phrase.sum(token => if token is :word(letters) { letters.size } else { 1 })
}

// The phrase is a stretch of these tokens.
pub spec fn has_phrase(all: [Token], phrase: [Token]) -> Bool {
  opaque
  any at in 0..=all.size - phrase.size { all[at..at + phrase.size] == phrase }
}

// The phrase is all of the hidden text, and is long enough to be searched for.
pub spec fn is_whole(phrase: [Token], hidden: [u8], min_length: Int) -> Bool {
  phrase == tokens(hidden) and length(phrase) >= max(min_length, 1)
}

// The phrase is one of the hidden text's long words, or one of its runs of digits.
pub spec fn is_piece(phrase: [Token], hidden: [u8], min_length: Int) -> Bool {
  has_phrase(tokens(hidden), phrase)
    and ((phrase is [:word(letters)] and letters.size >= min_length)
      or (phrase.size == max(min_length, 7) and every token in phrase { token is :digit(_) }))
}
