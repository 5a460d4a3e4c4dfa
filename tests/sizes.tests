// Tries the rules on values that are longer, wider, deeper or odder than the examples elsewhere.
import json
import redaction { Report, Schema }
import ./helpers { redacted, text }

// No part of it repeats, so a search for only its start or its end would leave the rest behind.
fn token(size: Size) -> Text { List.filled_by(size, n => "t{n}").join("").first_bytes(size) }

fn repeated(count: Size, item: fn(Int) -> Text) -> Text {
  List.filled_by(count, at => item(at)).join(",")
}

test "a long text's echo is taken out, however it was hidden" {
  secret = json.quote(token(each(64, 65, 256, 257, 70_000)))
  (value, hiding) = each(
    (secret, text("drop")),
    (secret, text("replace")),
    (secret, text("mask")),
    (secret, Schema.bool()),
    ("\{{secret}:1}", Schema.record([])),
    ("\{{secret}:1}", Schema.bool()),
    ("\{{secret}:1}", Schema.map(Schema.number(), key_labels: ["drop"])),
  )

  safe = redacted("[{secret},{value}]", Schema.tuple([Schema.text(), hiding]))
  expect safe.document.root().item(0).text() == "[redacted]"
}

test "an echo is found at the end of a long text" {
  filler = token(70_000)
  safe = redacted("[\"hunter2\",\"{filler}hunter2\"]", Schema.tuple([text("drop"), Schema.text()]))
  expect safe.document.json() == "[null,\"{filler}[redacted]\"]"
}

test "each of many echoes gets a marker, and the text around them stays" {
  filler = token(70_000)
  (note, scrubbed) = ("hunter2, ".repeat(5000), "[redacted], ".repeat(5000))
  safe = redacted("[\"hunter2\",\"{note}{filler}\"]", Schema.tuple([text("drop"), Schema.text()]))
  expect safe.document.json() == "[null,\"{scrubbed}{filler}\"]"
}

test "a long report has every path" {
  count = 5000
  row = Schema.tuple([text("drop"), text("mask"), text("replace"), Schema.bool(), Schema.text()])
  safe = redacted("[{repeated(count, _ => `["hunter2","a","b","c","hunter2"]`)}]", Schema.list(row))
  columns: List<List<Text>> =
    List.filled_by(5, column => List.filled_by(count, at => "$[{at}][{column}]"))
  expect safe.report == Report {
    dropped: columns[0],
    masked: columns[1],
    replaced: columns[2],
    undescribed: columns[3],
    echoes: columns[4],
  }
}

test "a hidden number's echo is taken out, however it was written" {
  number = each("51.5072", "-1200", "-0.0", "1e999", "6.02E+23", "123456789012345678901234567890")
  (value, hiding) = each(
    (number, Schema.number().labeled("drop")),
    (number, Schema.number().labeled("replace")),
    (number, Schema.number().labeled("mask")),
    (number, Schema.bool()),
    ("[{number}]", Schema.bool()),
    ("\{\"n\":{number}}", Schema.record([])),
  )

  schema = Schema.tuple([Schema.text(), Schema.number(), hiding])
  safe = redacted("[\"at {number}\",{number},{value}]", schema)
  expect safe.document.json().starts_with(`["at [redacted]","[redacted]",`)
}

test "a label reaches every item of a long list or tuple" {
  count = each(50, 51, 1100)
  schema = each(Schema.list(Schema.text()), Schema.tuple(List.filled(count, Schema.text())))
  safe = redacted("[{repeated(count, at => "\"secret {at} of many\"")}]", schema.labeled("mask"))
  expect safe.document.json() == "[{repeated(count, _ => `"****many"`)}]"
  expect safe.report == Report { masked: List.filled_by(count, at => "$[{at}]") }
}

test "all that's in a wide value is hidden along with it" {
  count = 1100
  members = "\{{repeated(count, at => "\"name{at}.\":\"value{at}.\"")}}"
  items = "[{repeated(count, at => "\"name{at}.\",\"value{at}.\"")}]"
  (value, hiding) = each(
    (items, Schema.list(Schema.text()).labeled("drop")),
    (items, Schema.list(Schema.text()).labeled("replace")),
    (items, Schema.bool()),
    (members, Schema.map(Schema.text()).labeled("drop")),
    (members, Schema.record([])),
    (members, Schema.bool()),
  )

  safe = redacted("[{items},{value}]", Schema.tuple([Schema.list(Schema.text()), hiding]))
  expect safe.document.root().item(0).json() == "[{repeated(2 * count, _ => `"[redacted]"`)}]"
}

test "only the described fields of a wide record are shown" {
  schema = Schema.record(List.filled_by(550, at => ("f{2 * at}.", Schema.bool())))
  safe = redacted("\{{repeated(1100, at => "\"f{at}.\":true")}}", schema)
  expect safe.document.json() == "\{{repeated(550, at => "\"f{2 * at}.\":true")}}"
  expect safe.report == Report { undescribed: List.filled_by(550, at => "$\{{2 * at + 1}}") }
}

test "a label reaches the bottom of a deep value" {
  var schema = Schema.text()
  for _ in 0..49 { schema = Schema.record([("in", Schema.list(schema))]) }
  (opening, closing) = (`{"in":[`.repeat(49), "]}".repeat(49))
  safe = redacted("[\"is 4111222233334444\",{opening}\"4111222233334444\"{closing}]", Schema.tuple([
    Schema.text(),
    schema.labeled("mask"),
  ]))

  expect safe.document.json() == "[\"is [redacted]\",{opening}\"****4444\"{closing}]"
  expect safe.report == Report { masked: ["$[1]" + ".in[0]".repeat(49)], echoes: ["$[0]"] }
}
