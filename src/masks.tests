test split_for_mask {
  "4111222233334444", 4 => ("411122223333", "4444")
  "1234", 4             => ("12", "34")
  "x", 4                => ("x", "")
  "", 4                 => ("", "")
  "secret", 0           => ("secret", "")
  "Zoë Ångström", 2     => ("Zoë Ångstr", "öm")
}

test "a mask shows no more than was asked for, and no more than half" (text: Text, last: Size) {
  (covered, shown) = split_for_mask(text, last)
  expect covered + shown == text
  expect shown.char_count() <= last and shown.char_count() <= covered.char_count()
}

test "nor does a front mask" (text: Text, first: Size) {
  (shown, covered) = split_for_front_mask(text, first)
  expect shown + covered == text
  expect shown.char_count() <= first and shown.char_count() <= covered.char_count()
}
