// Each treatment, on a record and its fields.
import redaction { Report, Schema }
import ./helpers { redacted, text }

test "each treatment is applied, and reported by its path" {
  schema = Schema.record([
    ("id", Schema.number()),
    ("plan", text("keep")),
    ("card", text("mask")),
    ("name", text("replace")),
    ("pin", text("drop")),
  ])

  safe =
    redacted(`{"pin":"9090","id":1.50,"plan":"pro","card":"4111222233334444","name":"Ann"}`, schema)
  expect safe.document.json() == `{"id":1.50,"plan":"pro","card":"****4444","name":"[gone]"}`
  expect safe.report == Report { dropped: ["$.pin"], masked: ["$.card"], replaced: ["$.name"] }
}

test "an undescribed field is withheld, and reported without its name" {
  safe = redacted(`{"id":1,"ann@example.com":true}`, Schema.record([("id", Schema.number())]))
  expect safe.document.json() == `{"id":1}`
  expect safe.report == Report { undescribed: [`${1}`] }
}

test "a value of the wrong kind is withheld" {
  value = each(`{"a":"b"}`, `["a"]`, `7`, `true`)
  safe = redacted(`{"note":` + value + "}", Schema.record([("note", Schema.text())]))
  expect safe.document.json() == "\{}" and safe.report == Report { undescribed: ["$.note"] }
}

test "a document that's withheld as a whole becomes null" {
  expect redacted(`"a"`, each(text("drop"), text("no rule"), Schema.bool())).document == :null
}

test "null fits any schema" {
  safe = redacted("null", each(Schema.text(), Schema.record([])))
  expect safe.document == :null and safe.report == Report {}
}

test "a mask covers each field of a record, unless the field's own label is stricter" {
  schema = Schema.record([
    ("a", text("keep")),
    ("b", text("mask more")),
    ("c", text("drop")),
    ("d", Schema.number()),
    ("e", Schema.bool()),
    ("f", Schema.text()),
  ])

  source = `{"a":"abcdefghij","b":"klmnopqrst","c":"u","d":1234567890,"e":false,"f":null}`
  expect redacted(source, schema.labeled("mask")).document.json()
    == `{"a":"****ghij","b":"****t","d":"****7890","e":"****","f":"****"}`
}

test "a replacement stands for a whole record" {
  safe = redacted(`{"a":"b","c":"d"}`, Schema.record([("a", text("keep"))]).labeled("replace"))
  expect safe.document == :text("[gone]") and safe.report == Report { replaced: ["$"] }
}

test "a name that could be taken for a path is quoted" {
  schema = Schema.record([("a.b", Schema.record([("", text("drop"))]))])
  expect redacted(`{"a.b":{"":"x"}}`, schema).report.dropped == [`$["a.b"][""]`]
}
