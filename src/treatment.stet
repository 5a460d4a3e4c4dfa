// What can be done to a labeled value, and which of two treatments is the stricter.

// The cases go from the least strict to the most.
pub type Treatment =
  | keep
  // Shows stars, and then at most this many of the value's last characters.
  | mask(Size)
  // Shows this text in place of the whole value.
  | replace(Text)
  | drop

// Every mask has the same stars, so that it doesn't tell how long the value was.
pub const stars = "****"

// Two replacements are equally strict. The one that sorts first wins, so that the order of the
// labels never matters.
pub fn stricter(a: Treatment, b: Treatment) -> Treatment {
  claim result == a or result == b
  claim is_as_strict(result, a) and is_as_strict(result, b)

  match (a, b) {
    (:drop, _) | (_, :drop) => :drop
    (:replace(x), :replace(y)) => if x <= y { a } else { b }
    (:replace(_), _) => a
    (_, :replace(_)) => b
    (:mask(x), :mask(y)) => :mask(min(x, y))
    (:mask(_), :keep) => a
    (:keep, _) => b
  }
}

// Splits a text into the part that a mask covers and the part that it shows. At least half is
// covered, or a mask that suits a card number would show the whole of a PIN.
pub fn split_for_mask(text: Str, last: Size) -> (Str, Str) {
  claim result.0 + result.1 == text
  claim result.1.char_count() == min(last, text.char_count() / 2)

  length = text.char_count()
  covered = text.first_chars(length - min(last, length / 2))
  (covered, text[covered.size..])
}

// Whether a gives away no more than b does.
pub spec fn is_as_strict(a: Treatment, b: Treatment) -> Bool {
  match b {
    :keep => true
    :mask(limit) => a is :drop | :replace(_) or (a is :mask(last) and last <= limit)
    :replace(_) => a is :drop | :replace(_)
    :drop => a is :drop
  }
}
