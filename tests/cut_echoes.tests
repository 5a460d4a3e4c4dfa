// Masks that cut through an echo of another field's value.
import json
import redaction { Audience, Report, Schema, Treatment }
import ./helpers { redacted, text }

// Returns the copy of a masked text, and checks that it's reported as an echo just if it has a
// marker. The other values have the label "other".
fn masked_beside(others: [Str], treatment: Treatment, mask: Treatment, value: Str) -> Text {
  source = "[{json.quote(value)},[{others.map(other => json.quote(other)).join(",")}]]"
  schema = Schema.tuple([text("mask"), Schema.list(text("other"))])
  safe = redacted(source, schema, Audience([("mask", mask), ("other", treatment)]))
  shown: Text = safe.document.root().item(0).text()
  expect safe.report.masked.first() == "$[0]"
  expect safe.report.echoes.count(path => path == "$[0]")
    == if shown.contains("[redacted]") { 1 } else { 0 }
  shown
}

fn beside_secrets(mask: Treatment, value: Str) -> Text {
  masked_beside(["[REDACTED]", "48213", "p@ssword"], :drop, mask, value)
}

test beside_secrets {
  :front_mask(16), "pg://ann:[REDACTED]@db.internal.example.com/orders" => "pg://ann:[redacted]****"
  :mask(4), "my PIN is 48213"                                         => "****[redacted]"
  :mask(4), "48213 is my PIN"                                         => "**** PIN"
  :mask(8), "u=ann&pw=p%40ssword&x=1"                                 => "****[redacted]&x=1"
}

test "an echo that's the whole value doesn't count" {
  card = "4111222233334444"
  expect masked_beside([card], :drop, :mask(4), card) == "****4444"
  expect beside_secrets(:front_mask(4), "p%40ssword") == "p%40****"
}

test "nor does an echo of text that's only masked" {
  card = "4111222233334444"
  expect masked_beside([card], :mask(4), :mask(4), "paid by {card}") == "****4444"
  expect masked_beside([], :drop, :mask(4), "4242424242424242") == "****4242"
}

test "another echo still counts beside one that's the whole value" {
  card = "4111222233334444"
  expect masked_beside([card, "33334444"], :drop, :mask(4), card) == "****[redacted]"
  expect masked_beside([card, "411122"], :drop, :front_mask(4), card) == "[redacted]****"
}

test "a cut echo and one that it overlaps get one marker, and one that it touches gets its own" {
  expect masked_beside(["48213", "3-77"], :drop, :mask(7), "my PIN is 48213-77") == "****[redacted]"
  expect masked_beside(["48213", "-777"], :drop, :mask(7), "my PIN is 48213-777")
    == "****[redacted][redacted]"
}

test "a mask may cut an echo in a number or a key" {
  schema = Schema.tuple([text("replace"), Schema.map(Schema.number()).labeled("mask")])
  safe = redacted(`["48213",{"my PIN is 48213":1000048213}]`, schema)
  expect safe.document.json() == `["[gone]",{"****[redacted]#0":"****[redacted]"}]`
  expect safe.report.echoes == [`$[1]{key 0}`, `$[1]{0}`]
}

test "what's inside a masked variant counts as dropped" {
  pay = Schema.variant([("pin", Schema.text())]).labeled("mask")
  schema = Schema.record([("pay", pay), ("note", text("mask"))])
  safe = redacted(`{"pay":{"pin":"48213"},"note":"my PIN is 48213"}`, schema)
  expect safe.document.json() == `{"pay":"****","note":"****[redacted]"}`
  expect safe.report == Report { masked: ["$.pay", "$.note"], echoes: ["$.note"] }
}

test "a trimmed echo counts, even if the untrimmed one is the whole value" {
  expect masked_beside(["[REDACTED]"], :drop, :mask(4), "[REDACTED]") == "****er22"
  expect masked_beside(["[REDACTED]\n"], :drop, :mask(4), "[REDACTED]\n") == "****[redacted]\n"
}

test "a cut echo gets the spare marker if the audience's is hidden" {
  schema = Schema.tuple([text("mask"), Schema.list(text("drop"))])
  safe = redacted(`["my PIN is 48213",["48213","redacted"]]`, schema)
  expect safe.document.json() == `["****█",[]]` and safe.report.echoes == ["$[0]"]
}

test "a mask may cut through a loose echo" {
  schema = Schema.tuple([text("mask"), text("pin")])
  audience = Audience([("mask", :mask(4))], loosely: ["pin"])
  safe = redacted(`["my PIN is 48 213","48213"]`, schema, audience)
  expect safe.document.json() == `["**** 213",null]` and safe.report.echoes.is_empty()
}
