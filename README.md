# redaction
This Stet package makes a copy of a JSON document that's safe for a log or a support ticket. You label the fields of a schema, and say how each audience may see each label. The package drops, masks or replaces those fields, and withholds any that the schema doesn't describe. It then looks for the hidden values in the text that's left, and takes those *echoes* out too. You get the safe copy, and a report of the paths that were changed.

## Getting started
Make a project and add the package to it. DIR is this folder, and `acme` is a scope of your choice.

```sh
stet new tickets tool empty
cd tickets
stet add DIR acme/redaction
```

Put this in src/main.stet:

```stet
import acme/redaction { Audience, Schema }
import json

fn main() {
  schema = Schema.record([
    ("name", Schema.text().labeled("personal")),
    ("card", Schema.text().labeled("financial")),
    ("note", Schema.text()),
  ])

  support = Audience([("personal", :replace("[name]")), ("financial", :mask(4))])
  ticket = `{"name":"Ann Lee","card":"4111222233334444","note":"Ann Lee forgot 9090","pin":9090}`
  safe = redaction.redact_json(ticket, schema, support)
  Console.print(safe.document.json())
  Console.print(json.encode(safe.report))
}
```

`stet run src/main.stet` then prints the copy and its report:

```
{"name":"[name]","card":"****4444","note":"[redacted] forgot [redacted]"}
{"dropped":[],"masked":["$.card"],"replaced":["$.name"],"undescribed":["${3}"],"echoes":["$.note"]}
```

The name is replaced and the card is masked. The schema has no `pin`, so that field is withheld. The name and the PIN are both taken out of the note. For a larger example, run `stet run demo/main.stet` in this folder, which shows one order to two audiences.

`redact_json` takes text, such as `json.encode(value)` for a type of your own. It fails with `Unreadable` if that isn't JSON, repeats a name in one object, has 1 GiB or more, or is nested deeper than its `max_depth` argument. That limit is 100 by default, and 10,000 at most. `redact` takes a `json.Tree` in place of text, and can't fail.

## Schemas
A schema says what a document may hold.

| Schema | What it describes |
|-|-|
| `Schema.text()`, `Schema.number()`, `Schema.bool()` | One value of that kind |
| `Schema.record([(name, schema), …])` | An object with these fields, any of which may be missing |
| `Schema.list(items)` | An array |
| `Schema.tuple([schema, …])` | An array of exactly these items |
| `Schema.map(values, key_labels: […])` | An object whose names are data, and may have labels |
| `Schema.variant([(case, schema), …])` | `{"case": value}` or `"case"`, as `json.encode` writes a variant |
| `Schema.tagged(tag, [(case, fields), …])` | An object whose member `tag` names its case |

`schema.labeled("x")` adds a label, which applies to everything inside the value too. To hide which case a variant is, label the variant and not the case.

An unknown field, an unknown case and a value of the wrong kind are all *undescribed*. They're *withheld*, which means that the copy leaves them out. Null fits every schema.

## Treatments
An `Audience` has a rule for each label, which gives it a treatment. **A label that has no rule is dropped,** and a value that has no label is kept.

| Treatment | What it does |
|-|-|
| `:keep` | It shows the value. |
| `:mask(n)` | It shows `****` and then the last n characters, but never more than half of them. |
| `:front_mask(n)` | It shows the first n characters, but never more than half of them, and then `****`. With 4, `1990-04-17` becomes `1990****`. |
| `:replace(text)` | It shows that text in place of the whole value. |
| `:drop` | It leaves the value out. A tuple's item, a case's value or the whole document becomes null. |

Where several labels apply, the treatment that's lowest in this table wins. Of two masks of one kind, the one with the smaller n wins. A mask and a front mask each cover what the other shows, so a value that has both is wholly covered, and is just `****`.

A front mask is a mask in every other way, and is reported as one. A mask on a record, a list or a map covers each value and key inside it. A map's key that's changed ends with its position, as in `[email]#2`, so that the keys stay distinct. The schema's own field names are never changed.

## Echoes
Every text and number that was dropped, masked, replaced or withheld is *hidden text*, and so is the part that a mask covers. If it has at least 4 characters, it's searched for in the whole copy, and each echo becomes the *marker* `[redacted]`. To choose the minimum length and the marker, write `Audience(rules, min_length: 6, marker: "…")`.

The search also finds hidden text without the Unicode white space at its ends, if that leaves enough. And it finds a copy that's escaped for JSON, a URL or a form, since a log's text often holds a request. So `Zo%C3%AB%20Lee` is an echo of "Zoë Lee".

In other ways the search is exact, so if "Ann Leeson" is hidden, `ANN LEESON` and `Ms Leeson` stay. To find those too, *list* the label under `loosely` or `by_pieces`:

```stet
support = Audience(
  [("name", :replace("[name]")), ("card", :mask(4)), ("password", :drop)],
  loosely: ["card"],
  by_pieces: ["name"],
)
```

| Search | What it suits | If this is hidden | It also takes out |
|-|-|-|-|
| Exact, for a label that isn't listed | A password, whose case and punctuation matter, and whose words may be ordinary ones | `Hunter Two` | Nothing, so `hunter two` stays |
| `loosely` | A card or an email address, which people write whole, in their own way | `4111222233334444` | `4111 2222-3333 4444` |
| `by_pieces` | A name or a phone number, which people shorten | `Ann Leeson`, `+1 (415) 555-0134` | `ann-leeson`, `LEESON`, `555.0134` |

Listing a label hides nothing, so a value that's kept isn't searched for. Nor is it a rule, so a label that's only listed is still dropped.

## The report
The report lists the paths that were `dropped`, `masked`, `replaced` or `undescribed`, and those that held `echoes`, each in the document's order. A path is made of the schema's field names and of positions in the original document, which count from 0. A map's key or an unknown field's name may be private, so `$.scores{2}` stands for that object's third member, and `$.scores{key 2}` for the member's key.

## Warnings
### The search can take out too much
- **Redact a long list's records one at a time,** since each one's short secrets are searched for in all the others. In one trial, 1,000 dropped PINs of four digits put markers in 381 of 1,000 order numbers.
- A piece that's an ordinary word is taken out wherever it stands. "Mary Hill" by pieces takes `hill` out of `up the hill`, and out of its own mask, which becomes `****[redacted]`.

### The search can miss an echo
Label free text too if one of these matters.

- Unless its label is listed, only a whole value is found, in its own letter case.
- **A label that's misspelled in `loosely` or `by_pieces` leaves only the exact search,** without warning.
- Dropping a card leaves its first twelve digits in a note, unless it's listed by pieces. A mask of 4 takes them out, since they're the part that it covers.
- Accents count, so `Zoe Lee` isn't an echo of "Zoë Lee". Nothing is normalized, so nor is a `Zoë` whose accent is a separate character.
- Any combining mark right after a word makes it another word, even an invisible one such as U+FE0F.
- Words are compared letter by letter, so `STRAUSS` isn't an echo of "Strauß", nor `YILDIZ` of "Yıldız".
- Words that are run together aren't found, as in `annleeson`. That includes a name inside text that has no spaces, such as Chinese, unless it's an exact copy.
- A copy isn't found if it's escaped twice, as in `Ann%2520Lee`, or for both JSON and a URL at once, as in `\u0041nn%20Lee`.
- A mask can still show part of a loose echo or a piece that it cuts through, or of an echo of text that's only masked.

### The copy can give a value away
- A marker gives a value away where what's around it is predictable, as in `[1233,"[redacted]",1235]`.
- A marker confirms a guess, to someone who can write the text and read its copy.
- If one field has a mask and another has a front mask, and they hold the same value, the copy shows both of its ends. `123456` can be read whole from `123****` and `****456`, since what each covers is below the minimum length.
- If the audience lists no label, a map's turn to [subscripts](#the-positions-of-changed-keys) can tell that one of its positions is a hidden number. If the only changed key ends with `₍₁₂₃₄₎`, a reader can guess that the dropped PIN is 1234. Listing a label avoids that, even one that no field has.

## The finer rules
You can skip these until a copy surprises you. NOTES.md has the few that are left.

### Escapes
Each text, number and key is searched in four *readings*.

| Reading | What's undone | An echo of "Zoë Lee" |
|-|-|-|
| As written | Nothing | `Zoë Lee` |
| As JSON text | `\"`, `\\`, `\/`, `\b`, `\f`, `\n`, `\r`, `\t` and `\uXXXX`. A surrogate pair is one character, and half of one is U+FFFD | `Zo\u00eb Lee` |
| As a URL | One to four `%XX` that are one character's valid UTF-8 | `Zo%C3%AB%20Lee` |
| As a form | The same, and a written `+` is a space | `Zo%c3%ab+Lee` |

Anything else reads as itself, so a broken escape doesn't stop the search. The marker takes the place of the characters that spell the echo, and the rest of the text stays as it was written. Hidden text's own escapes aren't undone.

### Words and pieces
For a listed label, each reading is a series of words and digits. A word is a whole run of Unicode letters, compared by simple case folding. A combining mark (Unicode category M) that continues a word belongs to it and counts as a letter, so `शर्मा` is one word of five. Each digit, 0 to 9, stands alone. Anything else is a gap, which ends a word and is otherwise ignored.

- **Loosely,** an echo has all of the hidden text's words and digits, in order. The hidden text needs the minimum length in letters and digits, and at least one.
- **By pieces,** the hidden text is searched for loosely, and so is each of its words that has the minimum length, and each seven of its digits with no word between them. If the minimum length is over seven, it takes that many digits.

The marker runs from the echo's first letter or digit to its last, and the exact search still applies.

### What a listed label reaches
A listed label reaches all the hidden text at or inside its value, even what's undescribed there, whichever label hid it. A value of the wrong kind, or an unknown case, is also reached by every label inside the schema that it fails to fit, including key labels. An unknown field only has the labels around it. A map's key doesn't share labels with its value. Where several searches apply, the widest wins.

### A mask that cuts through an echo
If either kind of mask cuts through an exact echo of text that's dropped, replaced or withheld, the marker takes the place of the part that would show, and the path is under both `masked` and `echoes`. With the PIN `48213` dropped, `my PIN is 48213` with a mask of 4 becomes `****[redacted]`. An echo that's the whole masked value doesn't count, so a card still shows its last digits if another field that holds it is dropped.

### The positions of changed keys
If a key's usual ending, as in `[email]#2`, would spell hidden text or another key anywhere in the map, the whole map uses subscripts, as in `[email]₍₂₎`. If the audience lists any label, even one that no field has, every changed key has subscripts, in every map and in a case's name, so that the choice says nothing about a hidden number. For any audience, a key has no position if even its subscripts would spell hidden text.

### Rounds of markers
A marker can leave a new echo, by spelling hidden text or by changing what's beside it. The package then tries these in order, and uses the first that leaves none:

1. It writes the spare marker `█` in place of the audience's.
2. It puts the audience's marker on the new echoes in their turn, for up to four rounds in all. With "John" and "Smith" hidden by pieces, `Johnsmith@example.com` becomes `[redacted][redacted]@example.com`.
3. It does the same afresh, with `█`.
4. It writes just `█`, in place of the whole text.
5. It empties the text, if `█` is hidden too.

## What's proved
These hold for every call of `redact` that returns, whatever the document, the schema and the audience.

- **A schema has just the fields, cases and labels that it was given.**
- **What's undescribed or dropped is left out,** or is null where it has to keep its place.
- **A label reaches everything inside its value, and the strictest treatment wins.** A label that has no rule is dropped.
- **A front mask shows only a value's start.** That's at most n characters, and at most half of them, whatever other labels apply. Another field that holds the same value may still show its end.
- **No hidden text of the minimum length or more can be read** in any text, number or key of the copy, at any depth, in any of the four readings. That includes masks, replacements and markers. Hidden text is every text and number that's dropped, masked, replaced or withheld, and the keys, unknown names and case names that are hidden. So is the part that a mask or a front mask covers, unless a stricter treatment overrides that mask. Each of those counts without the white space at its ends too, as std trims it.
- **Hidden text under a listed label can't be read in another letter case, or with other gaps between its words and digits,** if it has the minimum length in letters and digits. Nor can its pieces, where they're asked for. That holds in all the same places and readings, and for a value that doesn't fit a schema which has such a label inside it.
- **An audience that lists no label gets only the exact search.**
- **If an audience lists a label, every changed key gets an ending that depends only on its position,** unless that would spell hidden text.
- **Everything else is there, in order,** apart from some map entries (see below). A kept value is unchanged, and a mask or a replacement is just what the table of treatments says, unless it holds an echo of some kind in some reading, or the mask cuts through one that counts. A document that has nothing to hide arrives unchanged.
- **`redact_json` gives the same result** for the tree that std's parser reads, and fails on bad JSON, a repeated name or more levels than `max_depth`.

The proofs have these limits:

- They're about the copy's values and keys, one at a time, and not about its JSON text. So a hidden text `"true"` can still be spelled by a Bool, and other text by JSON's quotes and escapes.
- A key that's one of the schema's field names is exempt from the rules about hidden text.
- Under a listed label, they compare whole words, letter by letter, as the warnings above say. They take std's word for what's a letter or a mark, and how it's folded.
- Of a text, number or key that holds an echo, they say only that its copy holds none, and that taking echoes out never empties it unless the marker is empty or `█` is hidden. Of a mask that cuts through an echo, they likewise say only that its copy holds no whole one.
- A map's entry isn't proved to stay if its key has an echo, or if its masked or replaced key could be the same as another. If the document has subscripts of its own, two keys can be the same, and then the changed one's entry is dropped and reported.
- It isn't proved that a call never panics. `redact` recurses as deep as the schema does.

Two things are checked at run time. A schema that gives a field or a case twice panics when it's built. The loose search panics if a letter or a mark folds to a character below `A`, and a test shows that none does.

## What's only tested
- It's only tested where the markers go, that the rest of a text stays if four rounds are enough, and that a mask with a marker shows nothing more.
- It's only tested that each echo which a mask cuts through is found, and that none of it shows.
- It's only tested that changed keys are numbered apart, and that under a listed label their ending is the position in subscripts.
- The report, the errors' messages, the default limits and speed are only tested. The report's paths are written by a type that takes only positions and the schema's field names, and an error has only a cause and an offset, so neither has a place for a document's text.

The tests compare the copy and the report with a plain redactor's on random documents, which have whole and broken escapes, both kinds of mask, listed labels, and words in either case or with combining marks. They also have examples with long texts, wide and deep values, and odd numbers. test/large.stet runs large and hostile documents through a build.

## Size and speed
Time and memory are linear in the size of the document and its report, even for a hostile one, or text that's all escapes. In bench/main.stet, a small ticket takes 2 to 3 µs, and 36 MB of them take about a second. With those tickets' labels listed by pieces, they take about three times as long. An audience that lists no label pays almost nothing for the loose search, and a text that has no `\`, `%` or `+` is only searched as it's written.

Large input has these limits:

- Most hostile documents have taken up to 200 ns and 70 bytes of memory for each byte, but **memory can be well above that.** A list of 8 million zeros with a front mask took about 120 bytes for each byte. A note that was built to grow in each of the four rounds, with escapes and a listed label, took 3 µs and 100 bytes.
- The search needs 16 bytes for each byte of hidden text, or 20 if a mask could cut through an echo, and panics beyond 4 GiB of it. Text that has white space at its start counts twice.
- Each run of digits is hashed whole, so a minimum length in the hundreds slows the search for them. A length of 400 takes twice as long as 4, in the same memory.
- Each part of a schema keeps a set of the labels inside it. So a schema that's thousands of levels deep, with a different label at each level, takes memory in proportion to the square of its depth.

## Working on the package
`stet prove` proves the claims, and `stet test --scripts` runs all the tests. Start reading at redaction.stet, which has the public names and the main claims.

| Where | What's there |
|-|-|
| src/parts.stet | It matches a document against its schema, and decides how each part is handled. |
| src/hidden.stet | It gathers the hidden text. The code calls text *removed* if it's dropped, replaced or withheld. |
| src/copier.stet | It writes the copy and the report, with src/rewrites.stet for each text and src/numbering.stet for keys. |
| src/scrubber.stet | It takes echoes out of a text, with src/finder.stet to find them and src/cuts.stet for those that a mask cuts. |
| src/spec/ | These modules define the terms that the claims use, and never run. src/spec/proofs/harms.stet proves that the rules prevent each harm. |
| src/proofs/ | These files have the proof steps for the modules of the same names, and never run. |
| tests/ | There's a file of examples for each subject. rules.tests tries the rules on random documents, and model.tests has the plain redactor. |
