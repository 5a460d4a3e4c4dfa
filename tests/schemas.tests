// Building a schema.
import redaction { Schema }
import sim
import tasks
import ./helpers { redacted, text }

fn described_twice(how: Int) -> Schema {
  twice: List<(Text, Schema)> = [("pin", text("drop")), ("pin", Schema.text())]
  match how {
    0 => Schema.record(twice)
    1 => Schema.variant(twice)
    2 => Schema.tagged("type", [("card", twice)])
    3 => Schema.tagged("type", [("card", [("pin", text("drop"))]), ("card", [])])
    else => Schema.tagged("type", [("card", [("type", text("drop"))])])
  }
}

test "a schema that describes a name twice can't be built" {
  sim.allow_panics(1)
  how = each(0..5)
  expect tasks.isolated(() => described_twice(how)) fails tasks.StopReport { .. }
}

test "a value keeps every one of many labels" {
  strict = each(0, 1, 50, 99)
  labels: List<Text> = List.filled_by(100, at => if at == strict { "drop" } else { "keep" })
  var schema = Schema.text()
  for label in labels { schema = schema.labeled(label) }
  expect redacted(`"a"`, schema).document == :null
  expect redacted(`{"a":"b"}`, Schema.map(Schema.text(), labels)).document.json() == `{}`
}
