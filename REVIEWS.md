# Reviews

## 2027-01-07, a second review, of commit 34111d5
The code is the same as in the review below, and its bug is still there. I found one more way to lose a whole note. I found no hidden text left where the rules forbid it.

### Bug: a whole note is emptied when an echo stands between the words of a hidden name
The loss is the same as in the bug below, but no words are run together here, so mending that input may not mend this one.

The texts `name` and `middle` are labeled `name`, and the text `note` has no label. The audience is `Audience([("name", :replace("[name]"))], marker: "***", by_pieces: ["name"])`. `loosely` gives the same result.

- **Input:** `{"name":"Ann Lee","middle":"Marie","note":"Parcel 77 came late. Refund Ann Marie Lee by Friday."}`
- **Right answer:** the note loses no more than the name, as in `Parcel 77 came late. Refund *** by Friday.`, which holds no echo. README.md lets the user choose the marker, and says that "the rest of the text stays as it was written".
- **What it did:** `{"name":"[name]","middle":"[name]","note":""}`. The report has only the usual `$.note` under `echoes`.

The markers `█████`, `…` and the empty text empty it too. So does the default marker, if the document also has an undescribed `"token":"[redacted]"` from an earlier redaction, or an undescribed `"redacted":false`.

NOTES.md allows for this, in its line on `█`. I count it as a bug, since a middle name and a marker of stars are both ordinary, and the user gets no warning.

### For the owner to decide
I saw each of these. None is in the review below.

1. **A mask can show most of another field's dropped value.** If `[REDACTED]` is dropped, the unlabeled text `pg://ann:[REDACTED]@db.internal.example.com/orders` gets a marker there. With a front mask of 16 it becomes `pg://ann:hunter2****`, and no echo is reported. If `48213` is dropped, `my PIN is 48213` with a mask of 4 becomes `****8213`. So labeling free text, as README.md advises, can show more of a secret than leaving it unlabeled.
2. **Rule 7 in NOTES.md doesn't always hold for an audience that lists no label.** A kept map has 2,000 keys, and only the one at position 1234 has an echo. It becomes `/u/[redacted]#1234` if the dropped PIN is 4321, and `/u/[redacted]₍₁₂₃₄₎` if it's 1234, which tells the PIN. A three-digit code does the same in a map of 200 keys, with a minimum length of 3. That takes a coincidence, and the ticket asks for this numbering, so I don't count it as a bug. But the rule and the ticket disagree.
3. **In a list of many records, each one's short secrets damage the others.** I gave each customer a dropped four-digit PIN, a kept eight-digit order number and a masked card. With 1,000 customers, 402 order numbers became text with a marker, and 113 cards lost their last four digits. With 10,000, that was 9,929 and 6,147. An undescribed `"year":2027` likewise takes the year out of a kept timestamp. README.md doesn't advise redacting such records one at a time.
4. **A stray space or line break in a hidden value defeats the exact search.** A dropped `"hunter2\n"` leaves `pw is hunter2.`, and `"Ann Lee "` leaves `Ann Lee, called`. That follows from "only a whole value is found", but it's easy to miss for a password, where README.md advises the exact search.

### What I tried
- A separate project that adds the package by `stet add`. README.md's example prints what it says. I also tried `json.encode` of a type with variants, sets and Int keys, a tree that was edited and sorted by hand, and 2,000 tasks that shared a schema and an audience.
- 40,000 notes built from a known answer, with names in five scripts and awkward passwords, escaped by Python's JSON, URL and form encoders. All came out exactly right. Of 100,000 random notes with escapes, the default marker and spaces after their words, none was emptied.
- All 2,805 pairs of a letter and its one-letter other case. Only `ı` and `I` didn't match, which README.md says.
- The size limit. 1 GiB is refused. One byte less, nearly all of it one kept text, took 7 s and 4 GB, or 88 s and 5 GB with escapes and a listed label. I didn't try that much hidden text. 40 MB of base64 with a front mask, by pieces, took 12 s and 3.9 GB, which is also above README.md's figures.
- Lists, records, maps and both kinds of variant 10,000 levels deep, also inside tasks, large values 99 levels down, large documents that are cut short or repeat a name at the end, and names that are the same only once half surrogates are read. Nothing panicked or was slow.

## 2027-01-07, of commit 314388d
I found one bug, which loses text. I found no hidden text left where the rules forbid it.

### Bug: a whole note is emptied when an echo is joined to a hidden word
The texts `first` and `last` are labeled `name`, and the text `note` has no label. The audience is `Audience([("name", :replace("[name]"))], by_pieces: ["name"])`. `loosely` gives the same result.

- **Input:** `{"first":"John","last":"Smith","note":"Parcel 77 came late. Reply to Johnsmith@example.com by Friday."}`
- **Right answer:** the note loses only the name, as in `Parcel 77 came late. Reply to [redacted][redacted]@example.com by Friday.`, which is what `JohnSmith@…` gets today. README.md says that "the rest of the text stays as it was written", and so did the ticket on escapes.
- **What it did:** `{"first":"[name]","last":"[name]","note":""}`. The report has `$.note` under `echoes`, as for any note that got a marker, so nothing says that all of it was lost.

These were emptied too, by pieces:
- The note in `{"first":"Mary","last":"Hill","note":"Deliver to the Maryhill depot before noon."}`.
- The note in `{"name":"Jimmy Page","note":"The homepage is down since Monday.","home":true}`, where `home` is undescribed.
- The kept key `Johnsmith`, beside the first input's names, which became just `₍₀₎`.

NOTES.md does allow a text to be emptied, as a last resort when both markers would spell hidden text. I count this as a bug all the same: it takes only ordinary names and the default settings of the search that README.md advises for them, and no ticket asks for it.

### For the owner to decide
Each of these follows the rules as they're written, but could hurt a user. I saw each one.

1. **A value that's in two fields, one with each kind of mask, can be put together.** With both masks at 4, the PIN `4821` shows as `48****` and `****21`. The nine digits `123456789` show as `1234****` and `****6789`, so one is left to guess.
2. **A stricter label can leave more in free text.** If `4111222233334444` has a mask of 4, `411122223333` is taken out of a note. If it's also labeled to be dropped, or has a front mask too, those digits stay, since only the whole value is then hidden text.
3. **A marker gives the hidden value away where the text around it is predictable,** even to a reader who can't write. With a PIN of 1234 dropped, the kept ids `[1233,1234,1235]` become `[1233,"[redacted]",1235]`. With `cancer` dropped elsewhere, a tagged case becomes `{"type":"[redacted]","stage":4}`.
4. **The search by pieces misses some common spellings of names.** `Jan Strauß` leaves `JAN STRAUSS`, and `İpek Yıldız` leaves `IPEK YILDIZ`. `राहुल शर्मा` leaves `शर्मा`, since vowel signs are gaps and its words are then too short. `Zoë Lee` stays if its accent is a separate character, and `Ann Leeson` leaves `AnnLeeson`. A three-character name such as `王小明` is below the default minimum length, and stays whole.
5. **A value of the wrong kind doesn't get the labels that the schema has inside it.** If a list of names is searched by pieces, and the document has the one text `"Ann Leeson"` there, that's withheld, but `ANN LEESON` stays in a note. A label that's misspelled in `by_pieces` also leaves only the exact search, without warning.
6. **Some other spellings stay:** `Ann%2520Leeson`, `Zo&euml; Lee`, `ann@x.org` when the hidden text is `ann%40x.org`, and `85000` when the hidden number is `85000.0`.
7. **A label on a case that has a value leaves the case's name,** as in `{"cancer":null}`.
8. **A map can lose an entry if the document has subscripts,** as a copy that's redacted again does. Under a listed label, with `gold` hidden, `{"gold":1,"[redacted]₍₀₎":2}` becomes `{"[redacted]₍₀₎":2}`. That is reported.
9. **Memory can be well above README.md's 70 bytes for each byte.** A list of 8 million zeros (16 MB) peaked at 1.3 GB when it was kept, and at 2.9 GB with a front mask, counting the report and the printed copy. That's linear, but far smaller documents than the 1 GiB limit can use up a machine.

### What I tried
- The ticket's cases, which all came out right.
- 210,000 random documents, against a redactor that I wrote in Python after reading the rules and the code. Every copy and report agreed. They had every kind of schema and treatment, listed labels, escapes, minimum lengths from 0 to 8, and odd markers. That redactor empties a text as NOTES.md says, so I found the bug by hand.
- Bad JSON, a byte-order mark, repeated names, half surrogates, documents and schemas 10,000 levels deep, and text that was already redacted. Nothing panicked.
- Documents of up to 80 MB, a million changed keys, schemas of 5,000 fields and an audience of 500 rules. The slowest took 8 s. I didn't try 1 GiB.

### What's called proved
README.md said that changed keys are proved to end with their position in subscripts. The claim and the code share the function that writes that ending, and all 144 claims were still proved in a scratch copy where it gave every key `#₀`. A test does cover that function. README.md now says which part is proved. It also says that a text with an echo may be emptied, and what "another letter case or other gaps" leaves out.
