// Which hidden text a listed label reaches.
import redaction { Audience, Report, Schema }
import ./helpers { redacted, text }

test "only the text under a listed label is searched for loosely" {
  schema = Schema.tuple([text("secret"), text("name"), text("kept"), Schema.text()])
  audience = Audience([("kept", :keep)], loosely: ["name", "kept"])
  safe = redacted(
    `["Hunter Two","Ann Lee","New York","hunter two, ann lee, new york"]`,
    schema,
    audience,
  )
  expect safe.document.json() == `[null,null,"New York","hunter two, [redacted], new york"]`
  expect safe.report == Report { dropped: ["$[0]", "$[1]"], echoes: ["$[3]"] }
}

test "a misspelled label leaves only the exact search" {
  schema = Schema.tuple([text("name"), text("name"), Schema.text()])
  source = `["Jan Strauß","Ann Leeson","Ann Leeson, Ms LEESON"]`
  safe = redacted(source, schema, Audience([], by_pieces: ["nmae"]))
  expect safe.document.json() == `[null,null,"[redacted], Ms LEESON"]`
  expect safe.report == Report { dropped: ["$[0]", "$[1]"], echoes: ["$[2]"] }
}

test "the widest search wins if the same text is hidden in several places" {
  schema = Schema.tuple([text("a"), text("b"), text("c"), Schema.text()])
  audience = Audience([], loosely: [each("a", "b", "c")], by_pieces: [each("a", "b", "c")])
  safe = redacted(`["Ann Leeson","Ann Leeson","Ann Leeson","leeson"]`, schema, audience)
  expect safe.document.json() == `[null,null,null,"[redacted]"]`
}

test "a listed label that's kept reaches what's hidden inside it" {
  person =
    Schema.record([("name", Schema.text()), ("city", text("place")), ("phone", Schema.text())])
  schema = Schema.record([
    ("p", person.labeled("person")),
    ("pw", text("secret")),
    ("note", Schema.text()),
  ])
  audience = Audience(
    [("person", :keep), ("place", :drop), ("secret", :drop)],
    loosely: ["place"],
    by_pieces: ["person"],
  )

  source = `{"p":{"name":"Ann Leeson","city":"New York","phone":4155550134},"pw":"Hunter Two","note":"ANN LEESON, york, 555-0134, hunter two"}`
  safe = redacted(source, schema, audience)
  expect safe.document.json()
    == `{"p":{"name":"Ann Leeson"},"note":"ANN LEESON, [redacted], [redacted], hunter two"}`
  expect safe.report
    == Report { dropped: ["$.p.city", "$.pw"], undescribed: ["$.p.phone"], echoes: ["$.note"] }
}

fn names_by_pieces() -> Audience {
  Audience([("name", :replace("[name]"))], by_pieces: ["name"])
}

// A value that doesn't fit its schema is reached by the labels inside that schema.
fn with_a_misfit(source: Str) -> Text {
  schema = Schema.record([
    ("names", Schema.list(text("name"))),
    ("who", Schema.record([("name", text("name"))])),
    ("note", Schema.text()),
  ])

  safe = redacted(source, schema, names_by_pieces())
  copied = safe.document.json()
  expect safe.report.echoes.join(" ") == if copied.contains("[redacted]") { "$.note" } else { "" }
  copied
}

test with_a_misfit {
  `{"names":"Ann Leeson","note":"ANN LEESON called"}`  => `{"note":"[redacted] called"}`
  `{"who":[{"name":"Ann Leeson"}],"note":"Ms Leeson"}` => `{"note":"Ms [redacted]"}`
  `{"who":{"alias":"Ann Leeson"},"note":"Ms Leeson"}`  => `{"who":{},"note":"Ms Leeson"}`
}

test "a key label counts, and so does any case's label if the case is unknown" {
  (value, inner) = each(
    (`"Ann Leeson"`, Schema.map(Schema.bool(), key_labels: ["name"])),
    (`["Ann Leeson"]`, Schema.tuple([Schema.bool(), text("name")])),
    (`"Ann Leeson"`, Schema.variant([("a", Schema.bool()), ("b", text("name"))])),
    (`{"c":"Ann Leeson"}`, Schema.variant([("a", Schema.bool()), ("b", text("name"))])),
    (
      `{"tag":"c","x":"Ann Leeson"}`,
      Schema.tagged("tag", [("a", []), ("b", [("n", text("name"))])]),
    ),
  )

  source = "[{value},\"ann leeson, Ms Leeson\"]"
  schema = Schema.tuple([inner, Schema.text()])
  loose = redacted(source, schema, Audience([], loosely: ["name"]))
  expect loose.document.json() == `[null,"[redacted], Ms Leeson"]`

  safe = redacted(source, schema, Audience([], loosely: ["name"], by_pieces: ["name"]))
  expect safe.document.json() == `[null,"[redacted], Ms [redacted]"]`
  expect safe.report == Report { undescribed: ["$[0]"], echoes: ["$[1]"] }
}

test "a key that's dropped along with a value of the wrong kind doesn't get its labels" {
  teams = Schema.map(Schema.list(text("name")))
  schema = Schema.record([("teams", teams), ("note", Schema.text())])
  source = `{"teams":{"Mary Hill":"Ann Leeson"},"note":"Ms Leeson, Ms Hill, Mary Hill"}`
  safe = redacted(source, schema, names_by_pieces())
  expect safe.document.json() == `{"teams":{},"note":"Ms [redacted], Ms Hill, [redacted]"}`
  expect safe.report == Report { undescribed: [`$.teams{0}`], echoes: ["$.note"] }
}

test "a tagged case with no tag is of the wrong kind" {
  who = Schema.tagged("type", [("person", [("name", text("name"))])])
  schema = Schema.record([("who", who), ("note", Schema.text())])
  safe = redacted(`{"who":{"name":"Ann Leeson"},"note":"Ms Leeson"}`, schema, names_by_pieces())
  expect safe.document.json() == `{"note":"Ms [redacted]"}`
  expect safe.report == Report { undescribed: ["$.who"], echoes: ["$.note"] }
}
