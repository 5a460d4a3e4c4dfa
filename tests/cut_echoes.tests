// Masks that cut through an echo of another field's value.
import redaction { Report, Schema, Treatment }
import ./helpers { note_beside, redacted, text }

fn beside_secrets(mask: Treatment, value: Str) -> Text {
  note_beside(["[REDACTED]", "48213", "p@ssword"], value, mask: mask)
}

test beside_secrets {
  :front_mask(16), "pg://ann:[REDACTED]@db.internal.example.com/orders" => "pg://ann:[redacted]****"
  :mask(4), "my PIN is 48213"                                         => "****[redacted]"
  :mask(4), "48213 is my PIN"                                         => "**** PIN"
  :mask(8), "u=ann&pw=p%40ssword&x=1"                                 => "****[redacted]&x=1"
}

test "an echo that's the whole value doesn't count" {
  card = "4111222233334444"
  expect note_beside([card], card, mask: :mask(4)) == "****4444"
  expect beside_secrets(:front_mask(4), "p%40ssword") == "p%40****"
}

test "nor does an echo of text that's only masked" {
  card = "4111222233334444"
  safe = redacted("[\"paid by {card}\",\"{card}\"]", Schema.list(text("mask")))
  expect safe.document.json() == `["****4444","****4444"]`
  expect safe.report == Report { masked: ["$[0]", "$[1]"] }
  expect note_beside([], "4242424242424242", mask: :mask(4)) == "****4242"
}

test "another echo still counts beside one that's the whole value" {
  card = "4111222233334444"
  expect note_beside([card, "33334444"], card, mask: :mask(4)) == "****[redacted]"
  expect note_beside([card, "411122"], card, mask: :front_mask(4)) == "[redacted]****"
}

test "a cut echo and one that it overlaps get one marker, and one that it touches gets its own" {
  expect note_beside(["48213", "3-77"], "my PIN is 48213-77", mask: :mask(7)) == "****[redacted]"
  expect note_beside(["48213", "-777"], "my PIN is 48213-777", mask: :mask(7))
    == "****[redacted][redacted]"
}

test "a mask may cut an echo in a number or a key" {
  schema = Schema.tuple([text("replace"), Schema.map(Schema.number()).labeled("mask")])
  safe = redacted(`["48213",{"my PIN is 48213":1000048213}]`, schema)
  expect safe.document.json() == `["[gone]",{"****[redacted]#0":"****[redacted]"}]`
  expect safe.report.echoes == [`$[1]{key 0}`, `$[1]{0}`]
}

test "what's inside a masked variant counts as dropped" {
  pay = Schema.variant([("pin", Schema.text())]).labeled("mask")
  schema = Schema.record([("pay", pay), ("note", text("mask"))])
  safe = redacted(`{"pay":{"pin":"48213"},"note":"my PIN is 48213"}`, schema)
  expect safe.document.json() == `{"pay":"****","note":"****[redacted]"}`
  expect safe.report == Report { masked: ["$.pay", "$.note"], echoes: ["$.note"] }
}

test "a trimmed echo counts, even if the untrimmed one is the whole value" {
  expect note_beside(["[REDACTED]"], "[REDACTED]", mask: :mask(4)) == "****er22"
  expect note_beside(["[REDACTED]\n"], "[REDACTED]\n", mask: :mask(4)) == "****[redacted]\n"
}

test "a cut echo gets the spare marker if the audience's is hidden" {
  expect note_beside(["48213", "redacted"], "my PIN is 48213", mask: :mask(4)) == "****█"
}

test "a mask may cut through a loose echo" {
  expect note_beside(["48213"], "my PIN is 48 213", :loosely, mask: :mask(4)) == "**** 213"
}
