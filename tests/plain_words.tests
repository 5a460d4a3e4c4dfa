// A slow, plain way to find loose echoes and pieces, by comparing lists of words and digits.
import unicode
import ./plain_readings { Letter, letters }

// A folded word or a digit, and where it's written.
pub data Token { text: Text, is_word: Bool, start: Size, end: Size }

pub fn tokens(read: [Letter]) -> List<Token> {
  var found = List<Token>(), is_word = false
  for letter in read {
    text = unicode.fold_simple("{letter.char}")
    was_word = is_word
    kind = unicode.category(letter.char).label
    is_word = kind.starts_with("L") or (was_word and kind.starts_with("M"))
    if is_word and was_word {
      edit word = found[found.size - 1]
      word.text.add(text)
      word.end = letter.end
    } else if is_word or "0123456789".contains(text) {
      found.push(Token { text, is_word, start: letter.start, end: letter.end })
    }
  }

  found
}

// The series of words and digits that a hidden text is searched for as.
pub fn phrases(hidden: Str, with_pieces: Bool, min_length: Size) -> List<List<Text>> {
  all = tokens(letters(hidden, :written))
  whole = all.map(token => token.text)
  var found = List<List<Text>>()
  if not all.is_empty() and whole.join("").char_count() >= min_length { found.push(whole) }
  if not with_pieces { return found }

  digits = if min_length > 7 { min_length } else { 7 }
  for at, token in all {
    if token.is_word and token.text.char_count() >= min_length { found.push([token.text]) }
    if all[at..].first_items(digits).count(next => not next.is_word) == digits {
      found.push(copy whole[at..at + digits])
    }
  }

  found
}

// Where each copy of one of the phrases starts and ends.
pub fn loose_echoes(read: [Letter], sought: [List<Text>]) -> List<(Size, Size)> {
  all = tokens(read)
  texts = all.map(token => token.text)
  var found = List<(Size, Size)>()
  for at, first in all {
    for phrase in sought {
      if texts[at..].first_items(phrase.size) == phrase {
        found.push((first.start, all[at + phrase.size - 1].end))
      }
    }
  }

  found
}
