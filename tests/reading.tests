import redaction { Schema, Unreadable, redact_json }
import ./helpers { reader }

fn message_for(source: [u8]) -> Text {
  _ = redact_json(source, Schema.text(), reader()) catch e { return "{e}" }
  "no error"
}

test "an error doesn't quote the text" {
  expect message_for(`{"ann@example.com":hunter2}`) == "the document isn't JSON, at byte 19"
  expect message_for(`{"ann":1,"ann":2}`) == "the document repeats a name in one object"
  expect message_for("") == "the document isn't JSON, at byte 0"
}

test "deep nesting is refused unless the caller allows it" {
  source = "[".repeat(9999) + `"hunter2"` + "]".repeat(9999)
  expect redact_json(source, Schema.text(), reader()) fails Unreadable { cause: :too_deep, .. }

  pair = Schema.tuple([Schema.text(), Schema.text()])
  safe = redact_json("[{source},\"hunter2\"]", pair, reader(), max_depth: 10_000)
  expect safe.document.json() == `[null,"[redacted]"]`
}
