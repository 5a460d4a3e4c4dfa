# Reviews

## 2027-01-07, of commit 314388d
I found one bug, which loses text. I found no hidden text left where the rules forbid it.

### Bug: a whole note is emptied when an echo is joined to a hidden word
The texts `first` and `last` are labeled `name`, and the text `note` has no label. The audience is `Audience([("name", :replace("[name]"))], by_pieces: ["name"])`. `loosely` gives the same result.

- **Input:** `{"first":"John","last":"Smith","note":"Parcel 77 came late. Reply to Johnsmith@example.com by Friday."}`
- **Right answer:** the note loses only the name, as in `Parcel 77 came late. Reply to [redacted][redacted]@example.com by Friday.`, which is what `JohnSmith@…` gets today. README.md says that "the rest of the text stays as it was written", and so did the ticket on escapes.
- **What it did:** `{"first":"[name]","last":"[name]","note":""}`. The report has `$.note` under `echoes`, as for any note that got a marker, so nothing says that all of it was lost.

These were emptied too, by pieces:
- The note in `{"first":"Mary","last":"Hill","note":"Deliver to the Maryhill depot before noon."}`.
- The note in `{"name":"Jimmy Page","note":"The homepage is down since Monday.","home":true}`, where `home` is undescribed.
- The kept key `Johnsmith`, beside the first input's names, which became just `₍₀₎`.

NOTES.md does allow a text to be emptied, as a last resort when both markers would spell hidden text. I count this as a bug all the same: it takes only ordinary names and the default settings of the search that README.md advises for them, and no ticket asks for it.

### For the owner to decide
Each of these follows the rules as they're written, but could hurt a user. I saw each one.

1. **A value that's in two fields, one with each kind of mask, can be put together.** With both masks at 4, the PIN `4821` shows as `48****` and `****21`. The nine digits `123456789` show as `1234****` and `****6789`, so one is left to guess.
2. **A stricter label can leave more in free text.** If `4111222233334444` has a mask of 4, `411122223333` is taken out of a note. If it's also labeled to be dropped, or has a front mask too, those digits stay, since only the whole value is then hidden text.
3. **A marker gives the hidden value away where the text around it is predictable,** even to a reader who can't write. With a PIN of 1234 dropped, the kept ids `[1233,1234,1235]` become `[1233,"[redacted]",1235]`. With `cancer` dropped elsewhere, a tagged case becomes `{"type":"[redacted]","stage":4}`.
4. **The search by pieces misses some common spellings of names.** `Jan Strauß` leaves `JAN STRAUSS`, and `İpek Yıldız` leaves `IPEK YILDIZ`. `राहुल शर्मा` leaves `शर्मा`, since vowel signs are gaps and its words are then too short. `Zoë Lee` stays if its accent is a separate character, and `Ann Leeson` leaves `AnnLeeson`. A three-character name such as `王小明` is below the default minimum length, and stays whole.
5. **A value of the wrong kind doesn't get the labels that the schema has inside it.** If a list of names is searched by pieces, and the document has the one text `"Ann Leeson"` there, that's withheld, but `ANN LEESON` stays in a note. A label that's misspelled in `by_pieces` also leaves only the exact search, without warning.
6. **Some other spellings stay:** `Ann%2520Leeson`, `Zo&euml; Lee`, `ann@x.org` when the hidden text is `ann%40x.org`, and `85000` when the hidden number is `85000.0`.
7. **A label on a case that has a value leaves the case's name,** as in `{"cancer":null}`.
8. **A map can lose an entry if the document has subscripts,** as a copy that's redacted again does. Under a listed label, with `gold` hidden, `{"gold":1,"[redacted]₍₀₎":2}` becomes `{"[redacted]₍₀₎":2}`. That is reported.
9. **Memory can be well above README.md's 70 bytes for each byte.** A list of 8 million zeros (16 MB) peaked at 1.3 GB when it was kept, and at 2.9 GB with a front mask, counting the report and the printed copy. That's linear, but far smaller documents than the 1 GiB limit can use up a machine.

### What I tried
- The ticket's cases, which all came out right.
- 210,000 random documents, against a redactor that I wrote in Python after reading the rules and the code. Every copy and report agreed. They had every kind of schema and treatment, listed labels, escapes, minimum lengths from 0 to 8, and odd markers. That redactor empties a text as NOTES.md says, so I found the bug by hand.
- Bad JSON, a byte-order mark, repeated names, half surrogates, documents and schemas 10,000 levels deep, and text that was already redacted. Nothing panicked.
- Documents of up to 80 MB, a million changed keys, schemas of 5,000 fields and an audience of 500 rules. The slowest took 8 s. I didn't try 1 GiB.

### What's called proved
README.md said that changed keys are proved to end with their position in subscripts. The claim and the code share the function that writes that ending, and all 144 claims were still proved in a scratch copy where it gave every key `#₀`. A test does cover that function. README.md now says which part is proved. It also says that a text with an echo may be emptied, and what "another letter case or other gaps" leaves out.
