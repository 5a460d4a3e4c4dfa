// What each kind of mask covers, and what it shows.

// Every mask has the same stars, so that it doesn't tell how long the value was.
pub const stars = "****"

// A text with a mask on it. The mask's edge is at `cut` in the original.
pub data Masked { text: Text, original: Str, cut: Size, shows: Side }
pub type Side = start | end

pub fn mask(original: Str, last: Size) -> Masked {
  (covered, shown) = split_for_mask(original, last)
  Masked { text: stars + shown, original, cut: covered.size, shows: :end }
}

pub fn front_mask(original: Str, first: Size) -> Masked {
  shown = split_for_front_mask(original, first).0
  Masked { text: shown + stars, original, cut: shown.size, shows: :start }
}

// Splits a text into the part that a mask covers and the part that it shows. At least half is
// covered, or a mask that suits a card number would show the whole of a PIN.
pub fn split_for_mask(text: Str, last: Size) -> (Str, Str) {
  claim result.0 + result.1 == text
  claim result.1.char_count() == min(last, text.char_count() / 2)

  length = text.char_count()
  covered = text.first_chars(length - min(last, length / 2))
  (covered, text[covered.size..])
}

// Splits a text into the part that a front mask shows and the part that it covers.
pub fn split_for_front_mask(text: Str, first: Size) -> (Str, Str) {
  claim result.0 + result.1 == text
  claim result.0.char_count() == min(first, text.char_count() / 2)

  shown = text.first_chars(min(first, text.char_count() / 2))
  (shown, text[shown.size..])
}
