// Masks that show a value's start.
import json
import redaction { Audience, Report, Schema }
import ./helpers { redacted, text }

fn analyst(first: Size, by_pieces: [Text] = []) -> Audience {
  Audience(
    [("front", :front_mask(first)), ("initial", :front_mask(1)), ("end", :mask(4))],
    by_pieces: by_pieces,
  )
}

fn front_masked(value: Str, first: Size) -> Text {
  safe = redacted(json.quote(value), text("front"), analyst(first))
  expect safe.report == Report { masked: ["$"] }
  safe.document.root().text()
}

test front_masked {
  "1990-04-17", 4                 => "1990****"
  "SW1A 1AA", 4                   => "SW1A****"
  "90210", 4                      => "90****"
  "Zoë😀 Leeson", 4               => "Zoë😀****"
  "x", 4                          => "****"
  "", 4                           => "****"
  "1990-04-17", 0                 => "****"
  "Zoe\u{308} Lee", 3             => "Zoe****"
  "1990-04-17", 1_000_000_000_000 => "1990-****"
}

test "a number becomes text, and a Bool, null or a variant is just stars" {
  variant = Schema.variant([("visa", Schema.text())])
  schema = Schema.tuple([Schema.number(), Schema.bool(), Schema.text(), variant]).labeled("front")
  safe = redacted(`[4111222233334444,true,null,{"visa":"debit"}]`, schema, analyst(6))
  expect safe.document.json() == `["411122****","****","****","****"]`
  expect safe.report == Report { masked: ["$[0]", "$[1]", "$[2]", "$[3]"] }
}

test "all that's in a variant is hidden, as if it were dropped" {
  variant = Schema.variant([("visa", Schema.text())]).labeled("front")
  source = `[{"visa":"debit card"},"visa","visa debit card, a card"]`
  safe = redacted(source, Schema.tuple([variant, variant, Schema.text()]), analyst(6))
  expect safe.document.json() == `["****","****","[redacted] [redacted], a card"]`
}

test "the value is hidden text, and so is its covered end" {
  schema = Schema.record([("born", text("front")), ("note", Schema.text())])
  source = `{"born":"1990-04-17","note":"born 1990-04-17, in 1990, party on 2027-04-17"}`
  safe = redacted(source, schema, analyst(4))
  expect safe.document.json()
    == `{"born":"1990****","note":"born [redacted], in 1990, party on 2027[redacted]"}`
  expect safe.report == Report { masked: ["$.born"], echoes: ["$.note"] }
}

test "a front mask covers each value inside a record and a list" {
  schema = Schema.record([("zip", Schema.text()), ("lines", Schema.list(Schema.text()))])
  source = `{"zip":"941105","lines":["Elm Road","Flat 2"],"door":7}`
  safe = redacted(source, schema.labeled("front"), analyst(3))
  expect safe.document.json() == `{"zip":"941****","lines":["Elm****","Fla****"]}`
  expect safe.report
    == Report { masked: ["$.zip", "$.lines[0]", "$.lines[1]"], undescribed: [`${2}`] }
}

test "a piece is taken out of a front mask" {
  schema = Schema.record([("name", text("front")), ("note", Schema.text())])
  safe = redacted(`{"name":"Mary Hill","note":"Ms HILL"}`, schema, analyst(4, by_pieces: ["front"]))
  expect safe.document.json() == `{"name":"[redacted]****","note":"Ms [redacted]"}`
  expect safe.report == Report { masked: ["$.name"], echoes: ["$.name", "$.note"] }
}

test "of two front masks the smaller wins" {
  schema = each(text("front").labeled("initial"), text("initial").labeled("front"))
  expect redacted(`"1990-04-17"`, schema, analyst(4)).document == :text("1****")
}

test "a mask and a front mask together show neither end, however they meet" {
  (a, b) = each(("front", "end"), ("end", "front"))
  schema = each(Schema.list(text(a).labeled(b)), Schema.list(text(a)).labeled(b))
  safe = redacted(`["1990-04-17"]`, schema, analyst(4))
  expect safe.document.json() == `["****"]` and safe.report == Report { masked: ["$[0]"] }

  keyed = Schema.map(Schema.bool(), key_labels: [a]).labeled(b)
  expect redacted(`{"1990-04-17":true}`, keyed, analyst(4)).document.json() == `{"****#0":"****"}`

  both = Audience([("born", :front_mask(4)), ("born", :mask(4))])
  expect redacted(`"1990-04-17"`, text("born"), both).document == :text("****")
}

fn in_two_fields(value: Str) -> Text {
  schema = Schema.tuple([text("front"), text("end")])
  redacted("[\"{value}\",\"{value}\"]", schema, analyst(4)).document.json()
}

// Each field has its own treatment, and only a covered part of the minimum length is searched for.
test in_two_fields {
  "1990-04-17" => `["1990****","****4-17"]`
  "12345678"   => `["[redacted]****","****[redacted]"]`
  "123456"     => `["123****","****456"]`
}
