// Why one outline holds another just when its text has the other's words and digits.
part of words

pub spec fn outline_of(phrase: [Token]) -> [u8] { phrase.flat_map(token => token_bytes(token)) }

pub spec fn token_bytes(token: Token) -> [u8] {
  match token {
    :word(letters) => ['('] + letter_bytes(letters) + [')']
    :digit(digit) => [digit]
  }
}

spec fn letter_bytes(letters: [Char]) -> [u8] { letters.flat_map(letter => utf8_of(Int(letter))) }

// No word has a bracket or a digit in it.
pub spec fn is_sound(phrase: [Token]) -> Bool {
  every token in phrase {
    match token {
      :word(letters) => every letter in letters { letter >= 'A' }
      :digit(digit) => '0' <= digit <= '9'
    }
  }
}

// The token that the text starts with, if there is one.
spec fn first_token(text: [u8]) -> [Token] {
  word = first_word(text, in_word: false)
  if word.size > 0 { return [Token.word(word.letters)] }
  if text.first() is some(byte) and '0' <= byte <= '9' { [Token.digit(byte)] } else { [] }
}

// Each of the long words has its outline in the list.
pub spec fn has_long_words(outlines: [Text], all: [Token], min_length: Int) -> Bool {
  every token in all {
    if token is :word(letters) and letters.size >= min_length {
      any outline in outlines { outline.bytes == token_bytes(token) }
    }
  }
}

pub spec fn is_long_word(outline: [u8], all: [Token], min_length: Int) -> Bool {
  any token in all {
    token is :word(letters) and letters.size >= min_length and outline == token_bytes(token)
  }
}

pub proof fn outline_holds_phrase(all: [Token], phrase: [Token]) {
  require is_sound(all), is_sound(phrase), not phrase.is_empty()
  claim outline_of(all).contains(outline_of(phrase)) == has_phrase(all, phrase)

  prove every at in 0..=outline_of(all).size {
    if appears_at(outline_of(all), outline_of(phrase), at) { has_phrase(all, phrase) }
  } by {
    match_is_a_phrase(all, phrase, at)
  }
}

// A match can't start inside a word, since it starts with a bracket or a digit.
proof fn match_is_a_phrase(all: [Token], phrase: [Token], at: Int) {
  require is_sound(all), is_sound(phrase), not phrase.is_empty()
  require appears_at(outline_of(all), outline_of(phrase), at)
  claim has_phrase(all, phrase)
  decreases all.size

  prove outline_of(phrase) == token_bytes(phrase[0]) + outline_of(phrase[1..])
  prove outline_of(all)[at] == '(' or '0' <= outline_of(all)[at] <= '9'
  prove not all.is_empty()
  prove outline_of(all) == token_bytes(all[0]) + outline_of(all[1..])

  if at == 0 {
    same_start(all, phrase)
    prove all[0..phrase.size] == phrase
  } else {
    if all[0] is :word(letters) { letters_are_not_brackets_or_digits(letters) }
    prove at >= token_bytes(all[0]).size
    match_is_a_phrase(all[1..], phrase, at - token_bytes(all[0]).size)
    phrase_is_in_longer(all, phrase)
  }
}

proof fn phrase_is_in_longer(all: [Token], phrase: [Token]) {
  require not all.is_empty(), has_phrase(all[1..], phrase)
  claim has_phrase(all, phrase)
}

proof fn letters_are_not_brackets_or_digits(letters: [Char]) {
  require every letter in letters { letter >= 'A' }
  claim every byte in letter_bytes(letters) { byte >= 'A' }
}

proof fn same_start(all: [Token], phrase: [Token]) {
  require is_sound(all), is_sound(phrase), appears_at(outline_of(all), outline_of(phrase), 0)
  claim phrase.size <= all.size and all[..phrase.size] == phrase
  decreases phrase.size

  if not phrase.is_empty() {
    prove outline_of(phrase) == token_bytes(phrase[0]) + outline_of(phrase[1..])
    prove not all.is_empty()
    prove outline_of(all) == token_bytes(all[0]) + outline_of(all[1..])
    prove outline_of(all)[0] == outline_of(phrase)[0]
    if all[0] is :word(ours) and phrase[0] is :word(theirs) {
      same_word(ours, theirs, outline_of(all[1..]))
    }

    prove all[0] == phrase[0]
    same_start(all[1..], phrase[1..])
  }
}

proof fn same_word(ours: [Char], theirs: [Char], rest: [u8]) {
  require every letter in ours { letter >= 'A' }, every letter in theirs { letter >= 'A' }
  require appears_at(letter_bytes(ours) + [')'] + rest, letter_bytes(theirs) + [')'], 0)
  claim ours == theirs
  decreases ours.size

  prove (letter_bytes(ours) + [')'] + rest)[0] == (letter_bytes(theirs) + [')'])[0]

  if not ours.is_empty() {
    prove letter_bytes(ours) == utf8_of(Int(ours[0])) + letter_bytes(ours[1..])
  }

  if not theirs.is_empty() {
    prove letter_bytes(theirs) == utf8_of(Int(theirs[0])) + letter_bytes(theirs[1..])
  }

  if not ours.is_empty() and not theirs.is_empty() {
    same_letter(ours[0], theirs[0], letter_bytes(ours[1..]) + [')'] + rest)
    same_word(ours[1..], theirs[1..], rest)
  }
}

proof fn same_letter(ours: Char, theirs: Char, rest: [u8]) {
  require appears_at(utf8_of(Int(ours)) + rest, utf8_of(Int(theirs)), 0)
  claim ours == theirs
}
