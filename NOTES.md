# Notes

## Rules that must always hold
1. A field that the schema doesn't describe never reaches the copy, and nor does a value whose label the audience has no rule for.
2. No hidden text of the minimum length or more can be read in the copy, with or without the Unicode white space at its ends, in any of the four readings. Under a listed label, and only there, nor can it be read in another letter case or with other gaps, and nor can its pieces where they're asked for. The schema's field names are exempt.
3. When two labels apply, the stricter treatment wins, so no character is shown that either one covers.
4. A mask of n, of either kind, never shows more than n characters of a value, or more than half of it. No marker makes it show a character that it covers.
5. A mask that cuts through an exact echo of dropped, replaced or withheld text shows no part of it, unless that echo is the whole masked value.
6. What the audience may see arrives exactly as it was written, apart from its echoes. A text loses only those, old or new, unless four rounds of markers leave one.
7. The report never quotes a hidden value, and nor does an error.
8. No key's number is missing or different in a way that tells which number is hidden. The exception is an audience that lists no label, where a map's turn to subscripts can tell that one of its positions is a hidden number.

## Other rules
These are the ones that neither SPEC.md nor README.md gives. "A mask" means either kind.

### Labels and treatments
- A label that has two rules gets the stricter. Of two replacements, the one that sorts first wins, so the order of labels never matters.
- A masked number becomes text. A masked Bool, null or variant is just `****`, and what's inside that variant counts as dropped, so no other mask may cut through its echo.
- A case's labels, listed or not, reach its name only if it has no value. Otherwise they cover the value, so a dropped `{"cancer": {…}}` becomes `{"cancer": null}`.
- A map's entry is left out along with its key or its value, and then both are hidden text. Even then, they don't share listed labels.
- A tuple of the wrong length, and a tagged case with no tag, are of the wrong kind. The labels inside their schema only widen the search for what's in them, and not for a key that's dropped along with them.
- What's inside a value that's dropped, replaced or withheld isn't reported.

### Hidden text
- An undescribed field's name is hidden text, and so is a hidden case's name. True, false, null and empty text never are.
- The part that a mask covers has pieces of its own, apart from those of the whole value.
- Lengths count Unicode code points, and a number counts as it was written. The minimum length counts the hidden text, and not an escaped copy.
- A reading is made first, and then split into words and digits. A combining mark that counts as a letter is folded like one. A mark after a digit is a gap, and so are another script's digits.
- `redact_json` reads half of a surrogate pair, such as `\ud83d`, as U+FFFD.
- A position in one of the report's paths may spell hidden text.

### Markers
- A number that holds an echo becomes text, as in `"1[redacted]5"`.
- Echoes that overlap in the written text get one marker, whichever readings and searches found them. Those that only touch get one each. What a mask would show of a cut echo counts as an echo here, and for the rounds of markers.
- Whether a cut echo is the whole masked value is asked of each echo alone. So if `hunter22` with a line break after it is both dropped and masked, the trimmed echo counts, and the mask gets a marker.
- An echo as written may start or end inside an escape, and then the marker cuts it. If 2019 is hidden, `it\u2019s` becomes `it\u[redacted]s`.
- Whether a marker or a key's position would spell hidden text is asked of the whole new text, in every reading and by every search. `█` is a gap there, so it doesn't keep the words around it from joining into a loose echo.

### Keys
- The name of a case that has a value is a key at position 0, so it ends with `#0` if it's changed. It only turns to `₍₀₎` if the audience lists a label, and it has no position if its ending would spell hidden text. A case that has no value isn't a key, and gets no position.
- If a changed key is the same as an unchanged key or an earlier one, its entry is dropped and reported. Only a document that has subscripts of its own can cause that, or leave a map's key without its position.
