// Tries the rules in NOTES.md on random documents, without saying how the copy should be made.
import json { Tree }
import random
import redaction { Audience, Report, Schema, Treatment, redact }
import unicode
import ./plain_readings { Reading, readings }
import ./samples { Label, audience, draw_document, draw_plan, draw_scraps, draw_spelling }

// Every text, number and name in the tree, apart from the schemas' names.
fn texts_in(tree: Tree) -> List<Text> {
  match tree {
    :null | :bool(_) => []
    :number(number) => [number.source]
    :text(text) => [text]
    :list(items) => items.flat_map(item => texts_in(item))
    :object(object) => object.names.filter(name => name is not "F" | "FF" | "FFF" | "TAG")
      + object.values.flat_map(value => texts_in(value))
  }
}

test "nothing that's hidden can be read in the copy or the report" (seed: u32) {
  var rng = random.new(seed)
  for _ in 0..20 {
    (private_plan, public_plan) = (draw_plan(edit rng, 2), draw_plan(edit rng, 3))
    private = draw_document(edit rng, private_plan)
    public = draw_document(edit rng, public_plan)
    min_length = 1 + rng.below(4)
    for hiding in [
      private_plan.schema().labeled("last_three"),
      private_plan.schema().labeled("first_four"),
      private_plan.schema().labeled("swapped"),
      private_plan.schema().labeled("secret"),
      Schema.bool(),
    ] {
      schema = Schema.tuple([public_plan.schema(), hiding])
      safe = redact(:list([public, private]), schema, audience(min_length))
      shown = texts_in(safe.document).flat_map(text => readings(text))
      for text in texts_in(private) {
        expect text.char_count() < min_length or not shown.any(other => other.contains(text))
      }

      report = safe.report
      paths = report.dropped + report.masked + report.replaced + report.undescribed + report.echoes
      for path in paths {
        expect path.replace("key ", "").chars.all(c => `$.[]{}0123456789FTAG`.contains("{c}"))
      }
    }
  }
}

test "a front mask shows only a value's start, whatever its other labels and its echoes" (
  seed: u32,
) {
  var rng = random.new(seed)

  // No character repeats, so each one in the copy tells where in the value it came from.
  chars = "aB 1é-2😀%c3\\李+4dE".char_list()
  others: List<Treatment> = [:keep, :mask(0), :mask(3), :mask(99), :front_mask(2), :front_mask(99)]
  for _ in 0..30 {
    (length, first, cut) = (rng.below(chars.size + 1), rng.below(10), rng.below(chars.size))
    value = chars[..length].map(char => "{char}").join("")
    echoed = chars[cut..].first_items(rng.below(4)).map(char => "{char}").join("")
    (inner, outer) = [("front", "other"), ("other", "front")][rng.below(2)]
    schema = Schema.tuple([Schema.text().labeled(inner), Schema.bool()]).labeled(outer)
    rules: List<(Text, Treatment)> = [
      ("front", :front_mask(first)),
      ("other", others[rng.below(others.size)]),
    ]
    listed: List<Text> = if rng.below(2) == 0 { [] } else { ["front"] }
    masking = Audience(rules, rng.below(5), "█", by_pieces: listed)
    safe = redact(:list([:text(value), :text(echoed)]), schema, masking)
    for char in safe.document.root().item(0).text().chars {
      expect char is '*' | '█' or (chars.find(char) is some(at) and at < first and at < length / 2)
    }
  }
}

test "a mask shows no part of a removed value inside its text, and nothing that it covers" (
  seed: u32,
) {
  var rng = random.new(seed)

  // The secret and its escapes have none of the characters that are around it.
  (secret, before, after) = ("p@ss wörd😀", "GHIJKLMNOP", "QRSTVWXYZ!")
  for _ in 0..30 {
    reading = Reading.all[rng.below(4)]
    (start, end) = (before[..rng.below(11)], after[..rng.below(11)])
    if start.is_empty() and end.is_empty() { continue }

    value = start + draw_spelling(edit rng, secret, reading) + end
    asked = rng.below(20)
    count = min(asked, value.char_count() / 2)

    // The secret is as long as either of its neighbors, so no mask shows what's beyond it.
    (mask, expected) = if rng.below(2) == 0 {
      marker = if count > start.size { "█" } else { "" }
      (Treatment.front_mask(asked), "{start.first_bytes(count)}{marker}****")
    } else {
      marker = if count > end.size { "█" } else { "" }
      (Treatment.mask(asked), "****{marker}{end.last_bytes(count)}")
    }

    hiding = [Schema.text().labeled("drop"), Schema.text().labeled("swap"), Schema.bool()]
    schema = Schema.tuple([Schema.text().labeled("mask"), hiding[rng.below(3)]])
    masking = Audience([("mask", mask), ("swap", :replace("-"))], marker: "█")
    padded = secret + ["", "\n"][rng.below(2)]
    safe = redact(:list([:text(value), :text(padded)]), schema, masking)
    expect safe.document.root().item(0).text() == expected
    expect safe.report.echoes.has("$[0]") == expected.contains("█")
  }
}

test "a hidden value is taken out however it's escaped, and what's around it stays" (seed: u32) {
  var rng = random.new(seed)

  // These have a short escape, start an escape, or are at the edge of a size in UTF-8 or UTF-16.
  chars = "\"\\/\u{8}\u{c}\n\r\t%+ u0\u{0}\u{7f}\u{80}\u{7ff}\u{800}\u{d7ff}\u{e000}\u{ffff}\u{10000}\u{10ffff}".char_list()
  schema = Schema.tuple([Schema.text().labeled("secret"), Schema.text()])
  for reading in Reading.all {
    secret = "pw" + List.filled_by(2 + rng.below(6), _ => "{chars[rng.below(chars.size)]}").join("")
    (before, after) = (draw_scraps(edit rng), draw_scraps(edit rng))
    note = "{before}={draw_spelling(edit rng, secret, reading)}&{after}"
    safe = redact(:list([:text(secret), :text(note)]), schema, Audience([]))
    expect safe.document == :list([:null, :text("{before}=[redacted]&{after}")])
    expect safe.report.echoes == ["$[1]"]
  }
}

test "a value is taken out whatever white space it's hidden with, and however it's hidden" (
  seed: u32,
) {
  var rng = random.new(seed)

  // These are all that Unicode lists as White_Space.
  spaces = (
    "\t\n\u{b}\u{c}\r \u{85}\u{a0}\u{1680}\u{2028}\u{2029}\u{202f}\u{205f}\u{3000}"
      + List.filled_by(11, n => "{Char(0x2000 + u32(n))}").join("")
  ).char_list()
  for space in spaces {
    other = "{spaces[rng.below(spaces.size)]}".repeat(rng.below(3))
    (before, after) = if rng.below(2) == 0 { ("{space}", other) } else { (other, "{space}") }
    padded = json.quote("{before}pw{space}é{after}")
    (value, hiding) = [
      (padded, Schema.text().labeled(["secret", "swapped", "last_one", "first_two"][rng.below(4)])),
      (padded, Schema.bool()),
      ("\{{padded}:1}", Schema.record([])),
      ("\{{padded}:1}", Schema.map(Schema.number(), key_labels: ["secret"])),
    ][rng.below(4)]

    reading = Reading.all[rng.below(4)]
    note = json.quote("({draw_spelling(edit rng, "pw{space}é", reading)})")
    schema = Schema.tuple([Schema.text(), hiding])
    safe = redaction.redact_json("[{note},{value}]", schema, audience(4))
    expect safe.document.root().item(0).text() == "({samples.marker})"
  }
}

test "a listed value is taken out in any letter case, with any gaps and escapes" (seed: u32) {
  var rng = random.new(seed)

  // Each row is one letter, and in some of them its cases have different sizes in UTF-8.
  letters =
    ["aA", "kK\u{212a}", "sSſ", "ëË", "σςΣ", "ßẞ", "ⱥȺ", "𐐨𐐀", "李"].map(row => row.char_list())
  gaps = [" ", "\n", "_", ")(", "\\", "%", "+", "\u{0}", " \u{301}", "٣", "😀"]
  schema = Schema.tuple([Schema.text().labeled("secret"), Schema.text()])
  for reading in Reading.all {
    var secret = "pass", echo = "PASS"
    for _ in 0..rng.below(5) {
      if rng.below(2) == 0 {
        digit = rng.below(10)
        secret.add("{["", "-"][rng.below(2)]}{digit}")
        echo.add("{["", " "][rng.below(2)]}{digit}")
      } else {
        cases = letters[rng.below(letters.size)]
        secret.add("{gaps[rng.below(gaps.size)]}{cases[rng.below(cases.size)]}")
        echo.add("{gaps[rng.below(gaps.size)]}{cases[rng.below(cases.size)]}")
      }
    }

    note = "to={draw_spelling(edit rng, echo, reading)}&x"
    listing = Audience([], loosely: ["secret"])
    safe = redact(:list([:text(secret), :text(note)]), schema, listing)
    expect safe.document == :list([:null, :text("to=[redacted]&x")])
  }
}

test "a note loses only its echoes, old or new, if four rounds are enough" (seed: u32) {
  var rng = random.new(seed)
  schema = Schema.tuple([Schema.text(), Schema.list(Schema.text().labeled("secret"))])
  hidden = ["Marie", "Ann Lee", "Smith", "12-34", "redacted"].map(text => Tree.text(text))
  for marker in ["[redacted]", "***", "…", "<gone>"] {
    var note = "", others = ""
    for _ in 0..=rng.below(4) {
      // Each layer only becomes an echo once what's inside it has a marker.
      var name = "Marie"
      for _ in 0..rng.below(4) {
        // Two words that are run together are no echo, unless one is an exact copy.
        can_join = name == "Marie" or name.ends_with("4")
        layers = ["ANN {name} LEE", "1 2{name}3 4", "{name}smith"]
        name = layers[rng.below(if can_join { 3 } else { 2 })]
      }

      other = [", parcel 77: ", " or ", ". Tschüß, ", "/%41/"][rng.below(4)]
      note.add(other + name + other)
      others.add(other + other)
    }

    listing = Audience([], marker: marker, loosely: ["secret"])
    copied =
      redact(:list([:text(note), :list(hidden)]), schema, listing).document.root().item(0).text()

    // A marker that has a word keeps the layers around it apart, so those may stay.
    var rest = copied
    for part in [marker, "█", "ANN ", " LEE", "1 2", "3 4"] { rest = rest.replace(part, "") }
    expect rest == others
  }
}

test "no word of what's hidden by pieces can be read in the copy" (seed: u32) {
  var rng = random.new(seed)
  for _ in 0..20 {
    (private_plan, public_plan) = (draw_plan(edit rng, 2), draw_plan(edit rng, 3))
    private = draw_document(edit rng, private_plan)
    public = draw_document(edit rng, public_plan)
    listing = audience(1 + rng.below(4), samples.Listed { by_pieces: [:open] })
    for hiding in [
      private_plan.schema().labeled("last_three"),
      private_plan.schema().labeled("first_four"),
      Schema.bool(),
    ] {
      schema = Schema.tuple([public_plan.schema(), hiding.labeled("open")])
      safe = redact(:list([public, private]), schema, listing)
      shown = words_in(texts_in(safe.document).flat_map(text => readings(text)))
      for word in words_in(texts_in(private)) {
        expect word.char_count() < listing.min_length or not shown.has(word)
      }
    }
  }
}

fn words_in(texts: [Text]) -> Set<Text> {
  var spaced = " "
  for char in texts.join(" ").chars {
    continues = unicode.category(char).label.starts_with("M") and not spaced.ends_with(" ")
    spaced.push_char(if unicode.is_letter(char) or continues { char } else { ' ' })
  }

  Set.of(spaced.words().map(word => unicode.fold_simple(word)))
}

test "an audience that may see everything gets all that's described, unchanged" (seed: u32) {
  listed = each(List<Text>(), Label.all.map(label => "{label.name}"))
  var rng = random.new(seed)
  rules = Label.all.map(label => ("{label.name}", Treatment.keep))
  everything = Audience(rules, by_pieces: listed)
  for _ in 0..20 {
    plan = draw_plan(edit rng, 2)
    document = draw_document(edit rng, plan)
    safe = redact(document, plan.schema(), everything)
    if safe.report.undescribed.is_empty() {
      expect safe.document == document and safe.report == Report {}
    }
  }
}

test "an audience that drops no label loses nothing that's described" (seed: u32) {
  listed = each(List<Text>(), Label.all.map(label => "{label.name}"))
  var rng = random.new(seed)
  treatments: List<Treatment> = [
    :keep,
    :mask(3),
    :mask(0),
    :front_mask(3),
    :replace(samples.replacement),
  ]
  for _ in 0..20 {
    plan = draw_plan(edit rng, 3)
    document = draw_document(edit rng, plan)
    rules: List<(Text, Treatment)> =
      Label.all.map(label => ("{label.name}", treatments[rng.below(treatments.size)]))
    lenient = Audience(rules, 1 + rng.below(4), samples.marker, by_pieces: listed)
    dropped = redact(document, plan.schema(), lenient).report.dropped

    // Only a document that has subscripts itself can leave a changed key no spelling. The
    // samples have them in keys, and as a lone digit, which counts if the minimum length is 1.
    source = document.json()
    expect dropped.is_empty()
      or source.contains("₍")
      or (lenient.min_length == 1 and source.contains("₁"))
  }
}

test "a map's copy has every entry, and doesn't tell which number is hidden beside it" (seed: u32) {
  var rng = random.new(seed)
  digits = 1 + rng.below(4)
  (lowest, count) = (10.pow(digits - 1), 10.pow(digits - 1) + 9)
  prefix = ["", "#"][rng.below(2)]

  // The keys have no digits, and each has an echo of the hidden "visitor".
  var map = json.from_members([]), flags = List<Tree>()
  for at in 0..count {
    flags.push(:bool(rng.below(2) == 0))
    _ = map.put("visitor " + "{at}".bytes.map(digit => digit - '0' + 'Q').utf8_lossy(), flags[at])
  }

  label = ["open", "last_three", "first_four", "swapped"][rng.below(4)]
  schema = Schema.tuple([Schema.bool(), Schema.map(Schema.bool(), key_labels: [label])])
  copies = List.filled_by(2, _ => {
    undescribed: Tree = :list([:text("visitor"), :text("{prefix}{lowest + rng.below(9)}")])
    redact(:list([undescribed, map]), schema, audience(digits))
  })

  expect copies[0] == copies[1]
  expect copies[0].document is :list([_, :object(shown)]) and shown.values == flags
}

// Follows a path through the document, and returns numbers that sort as the places do in its text.
fn place_of(path: Str, document: Tree) -> List<Int>? {
  var place = List<Int>(), value: read Tree = document
  for step in path.replace("[", ".").replace("\{", ".").split('.').list()[1..] {
    position = step.trim_prefix("key ").trim_suffix("]").trim_suffix("}").to_int()
    match value {
      :list(items) => {
        place.push(try position)
        value = try items.get(try position)
      }
      :object(object) => {
        at = try (position else object.names.find_where(name => name == step))
        place.extend([at, if step.starts_with("key ") { 0 } else { 1 }])
        value = try object.values.get(at)
      }
      else => return none
    }
  }

  place
}

test "each of the report's lists has places in the document, once each and in order" (seed: u32) {
  listed = each(samples.Listed {}, samples.Listed { by_pieces: copy Label.all })
  var rng = random.new(seed)
  for _ in 0..20 {
    plan = draw_plan(edit rng, 3)
    document = draw_document(edit rng, plan)
    report = redact(document, plan.schema(), audience(1 + rng.below(4), listed)).report
    for paths in [
      report.dropped,
      report.masked,
      report.replaced,
      report.undescribed,
      report.echoes,
    ] {
      places = paths.filter_map(path => place_of(path, document))
      expect places.size == paths.size
      for at in 1..places.size { expect places[at - 1] < places[at] }
    }
  }
}
