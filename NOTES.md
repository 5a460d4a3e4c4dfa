# Notes

## Open questions
None.

## Rules that must always hold
1. A field that the schema doesn't describe never reaches the copy.
2. No hidden text of the minimum length or more can be read in the copy, in any of the four readings: as written, as JSON text, as a URL or as a form. Hidden text without the Unicode white space at its ends counts as hidden too. The schema's field names are exempt.
3. When two labels apply, the stricter treatment wins, so no character is shown that either one covers.
4. The report never quotes a hidden value, and nor does an error.
5. A label that the audience has no rule for is never shown.
6. What the audience may see, and holds no echo of any kind in any reading, arrives exactly as it was written.
7. No key's number is missing or different in a way that tells which number is hidden. The exception is an audience that lists no label, where a map's turn to subscripts can tell that one of its positions is a hidden number.
8. Hidden text under a listed label can't be read in the copy in another letter case or with other gaps, in any reading, and nor can its pieces where they're asked for. The schema's field names are exempt.
9. An audience that lists no label gets the exact search alone.
10. A front mask of n never shows more than n characters of a value, or more than half of it.
11. A text loses only its echoes, old or new, unless four rounds of markers leave one.
12. A mask that cuts through an exact echo of dropped, replaced or withheld text shows no part of it, unless that echo is the whole masked value. No marker makes a mask show a character that it covers.

## Other rules
- A front mask shows a value's start and then `****`, so the part that it covers is the end. What these notes say of a mask holds for it too.
- Of two front masks, the smaller wins. A mask and a front mask together are a mask of 0, so the part that they cover is the whole value.
- What's inside a masked variant counts as dropped, so no other mask may cut through its echo.
- Whether a cut echo is the whole masked value is asked of each echo alone. So if `hunter22` with a line break after it is both dropped and masked, the trimmed echo counts, and the mask gets a marker.
- What a mask would show of a cut echo is an echo of the masked text, for the rules on markers.
- Text of exactly the minimum length is searched for.
- A piece of a hidden value, or another letter case, is an echo only under a label that the audience lists. The part that a mask covers is hidden text of its own, with its own pieces.
- A combining mark that counts as a letter is folded like one, and counts toward the minimum length. A mark after a digit is a gap, and so is another script's digit.
- A loose echo has all of the hidden text's words and digits, in order, with only gaps between them. The hidden text needs the minimum length in letters and digits, and at least one.
- A piece is a word of the minimum length, or seven digits with no word between them, or the minimum length in digits if that's more. A search by pieces is a loose one too.
- A listed label reaches all the hidden text at or inside its value, described or not, whichever label hid it. It hides nothing by itself, and isn't a rule for that label.
- A tuple of the wrong length, and a tagged case with no tag, are of the wrong kind. The labels inside their schema only widen the search for what's in them, and not for a key that's dropped along with them.
- A map's key and its value don't share listed labels, even when one is dropped along with the other. A case's labels reach its name only if it has no value.
- Where several searches apply to a text, the widest wins, and the exact search always applies.
- A reading is made first, and then split into words and digits. The marker for a loose echo or a piece runs from its first letter or digit to its last.
- A marker may confirm a guess. README.md has to warn of that.
- A label on a case that has a value covers that value, so a dropped `{"cancer": {…}}` becomes `{"cancer": null}`. To hide the case, label the variant.
- An undescribed field's name is hidden text.
- The schema's field names stay, in the copy and in the report, even if a hidden value is spelled so.
- The copy's own JSON syntax, and a position in a path, may spell hidden text.
- Of two replacements, the one that sorts first wins, so the order of labels never matters.
- A label that an audience lists twice gets the stricter of its rules.
- A masked Bool, null or variant is just `****`. A masked number becomes text.
- A map's entry is left out along with its key or its value, and then both are hidden text.
- If an audience lists any label, even one that no field has, every changed key has its position in subscripts. That includes a case's name.
- If a changed key would spell hidden text even with its position in subscripts, it has no position, whatever the audience lists, since rule 2 comes first. If it's the same as an unchanged key or an earlier one, its entry is dropped and reported. Only a document that has subscripts of its own can cause either.
- A case's name that's scrubbed ends with `#0`, or with `₍₀₎` if the audience lists a label, unless that would spell hidden text. A case that has no value isn't a key, and gets no position.
- A hidden case's name is hidden text. True, false, null and empty text never are.
- `redact_json` reads half of a surrogate pair, such as `\ud83d`, as U+FFFD.
- Lengths count Unicode code points, and a number counts as it was written. The minimum length counts the hidden text, and not an escaped copy.
- A number that holds an echo becomes text, as in `"1[redacted]5"`.
- Echoes that overlap in the written text get one marker, whichever readings and searches found them. Those that only touch get one each.
- An echo as written may start or end inside an escape, and then the marker cuts it. If 2019 is hidden, `it\u2019s` becomes `it\u[redacted]s`.
- Whether a marker or a key's position would spell hidden text is asked of the whole new text, in every reading and by every search.
- `█` is a gap, so it doesn't keep the words around it from joining into a loose echo.
- What's inside a value that's dropped, replaced or withheld isn't reported.
