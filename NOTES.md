# Notes

## Open questions
None.

## Rules that must always hold
1. A field that the schema doesn't describe never reaches the copy.
2. No hidden text of the minimum length or more can be read in the copy, in any of the four readings: as written, as JSON text, as a URL or as a form. The schema's field names are exempt.
3. When two labels apply, the stricter treatment wins.
4. The report never quotes a hidden value, and nor does an error.
5. A label that the audience has no rule for is never shown.
6. What the audience may see, and holds no echo in any reading, arrives exactly as it was written.
7. No key's number is missing or different in a way that tells which number is hidden.

## Other rules
- Text of exactly the minimum length is searched for.
- A piece of a hidden value, or another letter case, isn't an echo. The part that a mask covers is hidden text of its own.
- A marker may confirm a guess. README.md has to warn of that.
- A label on a case that has a value covers that value, so a dropped `{"cancer": {…}}` becomes `{"cancer": null}`. To hide the case, label the variant.
- An undescribed field's name is hidden text.
- The schema's field names stay, in the copy and in the report, even if a hidden value is spelled so.
- The copy's own JSON syntax, and a position in a path, may spell hidden text.
- Of two replacements, the one that sorts first wins, so the order of labels never matters.
- A label that an audience lists twice gets the stricter of its rules.
- A masked Bool, null or variant is just `****`. A masked number becomes text.
- A map's entry is left out along with its key or its value, and then both are hidden text.
- If a changed key would spell hidden text even with its position in subscripts, it has no position. If it's the same as an unchanged key or an earlier one, its entry is dropped and reported. Only a document that has subscripts of its own can cause either.
- A case's name that's scrubbed ends with `#0`, unless that would spell hidden text.
- A hidden case's name is hidden text. True, false, null and empty text never are.
- `redact_json` reads half of a surrogate pair, such as `\ud83d`, as U+FFFD.
- Lengths count Unicode code points, and a number counts as it was written. The minimum length counts the hidden text, and not an escaped copy.
- A number that holds an echo becomes text, as in `"1[redacted]5"`.
- Echoes that overlap in the written text get one marker, whichever readings found them. Those that only touch get one each.
- An echo as written may start or end inside an escape, and then the marker cuts it. If 2019 is hidden, `it\u2019s` becomes `it\u[redacted]s`.
- Whether a marker or a key's position would spell hidden text is asked of the whole new text, in every reading.
- If the marker would spell hidden text, `█` is used in that text. If that would too, the text is emptied.
- What's inside a value that's dropped, replaced or withheld isn't reported.
