// JSON text that can't be read, or only just can.
import redaction { Schema, Unreadable, redact_json }
import ./helpers { usual_audience }

fn message_for(source: [u8]) -> Text {
  _ = redact_json(source, Schema.text(), usual_audience()) catch e { return "{e}" }
  "no error"
}

test "an error doesn't quote the text" {
  expect message_for(`{"ann@example.com":hunter2}`) == "the document isn't JSON, at byte 19"
  expect message_for(`{"ann":1,"ann":2}`) == "the document repeats a name in one object"
  expect message_for("") == "the document isn't JSON, at byte 0"
  expect message_for(`{"ann":1,"\u0061nn":2}`) == "the document repeats a name in one object"
  expect message_for(concat([`"ann`, [u8(255)], `"`])) == "the document isn't JSON"
}

fn nested(depth: Size) -> Text { "[".repeat(depth) + "]".repeat(depth) }

test "100 levels are read by default, and no more" {
  expect message_for(nested(100)) == "no error"
  expect message_for(nested(101)) == "the document is nested deeper than max_depth"
}

test "the caller's limit on nesting is exact" {
  max_depth = each(1, 101, 10_000)
  expect redact_json(nested(max_depth), Schema.text(), usual_audience(), max_depth) succeeds
  expect redact_json(
    nested(max_depth + 1),
    Schema.text(),
    usual_audience(),
    max_depth,
  ) fails Unreadable { cause: :too_deep, .. }
}

test "deep nesting is refused unless the caller allows it" {
  source = "[".repeat(9999) + `"hunter2"` + "]".repeat(9999)
  expect redact_json(source, Schema.text(), usual_audience()) fails Unreadable {
    cause: :too_deep,
    ..,
  }

  pair = Schema.tuple([Schema.text(), Schema.text()])
  safe = redact_json("[{source},\"hunter2\"]", pair, usual_audience(), max_depth: 10_000)
  expect safe.document.json() == `[null,"[redacted]"]`
}

test "half of a surrogate pair is read as U+FFFD, and its echo is still found" {
  schema = Schema.tuple([Schema.text().labeled("drop"), Schema.text(), Schema.text()])
  safe = redact_json(`["ab\ud800cd","is ab\ud800cd","\ud83d"]`, schema, usual_audience())
  expect safe.document.json() == `[null,"is [redacted]","�"]`
}
