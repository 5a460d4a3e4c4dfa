// Variants, and records with a tag.
import json { Json }
import redaction { Report, Schema }
import ./helpers { redacted, text }

type Contact is Json = nobody | email(Text) | phone(Int, Text)

fn contact() -> Schema {
  Schema.variant([
    ("nobody", Schema.record([])),
    ("email", text("drop")),
    ("phone", Schema.tuple([Schema.number(), text("mask")])),
  ])
}

test "each case of a Stet variant gets its own treatment" {
  contacts: List<Contact> = [:nobody, :email("ann@example.com"), :phone(44, "7700900123")]
  safe = redacted(json.encode(contacts), Schema.list(contact()))
  expect safe.document.json() == `["nobody",{"email":null},{"phone":[44,"****0123"]}]`
  expect safe.report == Report { dropped: [`$[1]{0}`], masked: [`$[2]{0}[1]`] }
}

test "what isn't exactly one known case is withheld" {
  safe = redacted(each(`"fax"`, `{"fax":"1"}`, `{}`, `{"nobody":{},"email":"a"}`, "7"), contact())
  expect safe.document == :null and safe.report == Report { undescribed: ["$"] }
}

fn payment() -> Schema {
  Schema.tagged("type", [
    ("card", [("number", text("mask"))]),
    ("voucher", [("number", Schema.text()), ("code", text("drop"))]),
  ])
}

test "the tag says which labels a field has, wherever the tag comes" {
  source = `[{"type":"card","number":"4111222233334444"},{"number":"V-12","type":"voucher"}]`
  safe = redacted(source, Schema.list(payment()))
  expect safe.document.json()
    == `[{"type":"card","number":"****4444"},{"number":"V-12","type":"voucher"}]`
  expect safe.report == Report { masked: ["$[0].number"] }
}

test "a field of another case is undescribed" {
  safe = redacted(`{"type":"card","code":"open sesame"}`, payment())
  expect safe.document.json() == `{"type":"card"}`
  expect safe.report == Report { undescribed: [`${1}`] }
}

test "an object whose tag is missing or unknown is withheld" {
  safe = redacted(each(`{"number":"1"}`, `{"type":"cash"}`, `{"type":1}`, `"card"`), payment())
  expect safe.document == :null and safe.report == Report { undescribed: ["$"] }
}

test "a masked variant doesn't show its case" {
  expect redacted(`{"type":"voucher","code":"x"}`, payment().labeled("mask")).document
    == :text("****")
  expect redacted(`"nobody"`, contact().labeled("mask")).document == :text("****")
}

test "a label on a case that has no value hides its name" {
  schema = Schema.variant([
    ("well", Schema.record([])),
    ("asthma", Schema.record([]).labeled("mask")),
    ("cancer", Schema.record([]).labeled("drop")),
  ])

  safe = redacted(`["well","asthma","cancer"]`, Schema.list(schema))
  expect safe.document.json() == `["well","****"]`
}
