// How widely a value is searched for when it doesn't fit its schema.
import redaction { Audience, Report, Schema }
import ./helpers { redacted, text }

fn copy_of(source: Str) -> Text {
  schema = Schema.record([
    ("names", Schema.list(text("name"))),
    ("who", Schema.record([("name", text("name"))])),
    ("note", Schema.text()),
  ])

  safe = redacted(source, schema, Audience([("name", :replace("[name]"))], by_pieces: ["name"]))
  copied = safe.document.json()
  expect safe.report.echoes.join(" ") == if copied.contains("[redacted]") { "$.note" } else { "" }
  copied
}

test copy_of {
  `{"names":"Ann Leeson","note":"ANN LEESON called"}`  => `{"note":"[redacted] called"}`
  `{"who":[{"name":"Ann Leeson"}],"note":"Ms Leeson"}` => `{"note":"Ms [redacted]"}`
  `{"who":{"alias":"Ann Leeson"},"note":"Ms Leeson"}`  => `{"who":{},"note":"Ms Leeson"}`
}

test "a key label counts, and so does any case's label if the case is unknown" {
  (value, inner) = each(
    (`"Ann Leeson"`, Schema.map(Schema.bool(), key_labels: ["name"])),
    (`["Ann Leeson"]`, Schema.tuple([Schema.bool(), text("name")])),
    (`"Ann Leeson"`, Schema.variant([("a", Schema.bool()), ("b", text("name"))])),
    (`{"c":"Ann Leeson"}`, Schema.variant([("a", Schema.bool()), ("b", text("name"))])),
    (
      `{"tag":"c","x":"Ann Leeson"}`,
      Schema.tagged("tag", [("a", []), ("b", [("n", text("name"))])]),
    ),
  )

  source = "[{value},\"ann leeson, Ms Leeson\"]"
  schema = Schema.tuple([inner, Schema.text()])
  loose = redacted(source, schema, Audience([], loosely: ["name"]))
  expect loose.document.json() == `[null,"[redacted], Ms Leeson"]`

  safe = redacted(source, schema, Audience([], loosely: ["name"], by_pieces: ["name"]))
  expect safe.document.json() == `[null,"[redacted], Ms [redacted]"]`
  expect safe.report == Report { undescribed: ["$[0]"], echoes: ["$[1]"] }
}

fn names_by_pieces() -> Audience {
  Audience([("name", :replace("[name]"))], by_pieces: ["name"])
}

test "a key that's dropped along with a value of the wrong kind doesn't get its labels" {
  teams = Schema.map(Schema.list(text("name")))
  schema = Schema.record([("teams", teams), ("note", Schema.text())])
  source = `{"teams":{"Mary Hill":"Ann Leeson"},"note":"Ms Leeson, Ms Hill, Mary Hill"}`
  safe = redacted(source, schema, names_by_pieces())
  expect safe.document.json() == `{"teams":{},"note":"Ms [redacted], Ms Hill, [redacted]"}`
  expect safe.report == Report { undescribed: [`$.teams{0}`], echoes: ["$.note"] }
}

test "a tagged case with no tag is of the wrong kind" {
  who = Schema.tagged("type", [("person", [("name", text("name"))])])
  schema = Schema.record([("who", who), ("note", Schema.text())])
  safe = redacted(`{"who":{"name":"Ann Leeson"},"note":"Ms Leeson"}`, schema, names_by_pieces())
  expect safe.document.json() == `{"note":"Ms [redacted]"}`
  expect safe.report == Report { undescribed: ["$.who"], echoes: ["$.note"] }
}
