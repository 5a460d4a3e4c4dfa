// What counts as hidden text, and where its exact echoes are found.
import redaction { Audience, Report, Schema }
import ./helpers { note_beside, redacted, text }

// Describes a value and then a note, as in `["hunter2","I typed hunter2."]`.
fn with_note(value: Schema) -> Schema { Schema.tuple([value, Schema.text()]) }

test "a hidden value's echo is taken out, whatever its treatment" {
  schema = with_note(text(each("mask", "replace", "drop", "no rule")))
  safe = redacted(`["hunter2","I typed hunter2."]`, schema)
  expect safe.document.root().item(1).text() == "I typed [redacted]."
}

test "a value that's shown has no echoes" {
  source = `["hunter2","hunter2"]`
  expect redacted(source, with_note(text("keep"))).document.json() == source
}

test "the part that a mask covers is hidden text too" {
  safe = redacted(`["4111222233334444","411122223333, 4444"]`, with_note(text("mask")))
  expect safe.document.json() == `["****4444","[redacted], 4444"]`
}

test "everything in an undescribed value is hidden text" {
  source = `[[{"ann@x.org":["hunter2",90210,true]}],"ann@x.org hunter2 90210 true"]`
  expect redacted(source, with_note(Schema.text())).document.json()
    == `[null,"[redacted] [redacted] [redacted] true"]`
  expect redacted(`[{"ann@x.org":1},"ann@x.org"]`, with_note(Schema.record([]))).document.json()
    == `[{},"[redacted]"]`
}

test "a dropped value's keys and cases are hidden text, but not its field names" {
  illness = Schema.variant([("asthma", Schema.record([("since", Schema.number())]))])
  schema = Schema.map(illness).labeled(each("drop", "replace", "mask"))
  source = `[{"Ann Lee":{"asthma":{"since":2019}}},"Ann Lee: asthma since 2019"]`
  expect redacted(source, with_note(schema)).document.root().item(1).text()
    == "[redacted]: [redacted] since [redacted]"
}

fn beside_padded_text(note: Str) -> Text { note_beside(["hunter2\n", " Ann Lee ", " ab  "], note) }

test beside_padded_text {
  "pw is hunter2."    => "pw is [redacted]."
  "Ann%20Lee, called" => "[redacted], called"
  "to Ann Lee now"    => "to[redacted]now"
  "cab"               => "cab"
}

test "the part that a mask covers is trimmed too" {
  safe = redacted(`["Mary Hill","ask Mary."]`, with_note(text("mask")))
  expect safe.document.json() == `["****Hill","ask [redacted]."]`
  expect safe.report == Report { masked: ["$[0]"], echoes: ["$[1]"] }
}

test "so is the part that a front mask covers, and an echo that has the space loses it" {
  schema = with_note(text("name"))
  audience = Audience([("name", :front_mask(3))])
  safe = redacted(`["Ann Leeson","Ms.Leeson, Ms Leeson"]`, schema, audience)
  expect safe.document.json() == `["Ann****","Ms.[redacted], Ms[redacted]"]`
  expect safe.report == Report { masked: ["$[0]"], echoes: ["$[1]"] }
}

test "the minimum length is 4 by default" {
  safe = redacted(`[["Ann","Anna"],"Ann, Anna"]`, with_note(Schema.list(text("drop"))))
  expect safe.document.json() == `[[],"Ann, [redacted]"]`
}

test "the audience chooses the minimum length and the marker" {
  expect note_beside(["Bo"], "Bo") == "Bo"
  expect note_beside(["Bo"], "Bo", min_length: 2, marker: "…") == "…"
}

test "an echo is found however the JSON spelled it" {
  safe = redacted(`["Zo\u00eb \"Z\"","hi Zoë \"Z\""]`, with_note(text("drop")))
  expect safe.document.json() == `[null,"hi [redacted]"]`
}

test "an echo is found in a number, a key, a case, a mask and a replacement" {
  schema = Schema.tuple([
    Schema.list(text("drop")),
    Schema.number(),
    Schema.map(Schema.bool()),
    Schema.variant([("asthma", Schema.bool())]),
    text("mask"),
    text("replace"),
  ])

  source = `[["4444","asthma","gone"],144445,{"a":true,"has asthma":true},{"asthma":true},"4111222233334444","x"]`
  safe = redacted(source, schema)
  expect safe.document.json()
    == `[[],"1[redacted]5",{"a":true,"has [redacted]#1":true},{"[redacted]#0":true},"****[redacted]","[[redacted]]"]`
  expect safe.report.echoes == ["$[1]", `$[2]{key 1}`, `$[3]{key 0}`, "$[4]", "$[5]"]
}

test "a piece of a value, or another letter case, isn't an echo" {
  (value, note) = each((`"Ann Lee"`, "Ann, or ANN LEE"), ("-1200.50", "owes 1200.50"))
  safe = redacted("[{value},\"{note}\"]", with_note(Schema.bool()))
  expect safe.document.root().item(1).text() == note
}

test "an echo is found in a case that has no value, and in a tag, and neither gets a position" {
  schema = Schema.record([
    ("pw", text("drop")),
    ("tier", Schema.variant([("gold", Schema.record([]))])),
    ("plan", Schema.tagged("type", [("gold", [])])),
  ])

  safe = redacted(`{"pw":"gold","tier":"gold","plan":{"type":"gold"}}`, schema)
  expect safe.document.json() == `{"tier":"[redacted]","plan":{"type":"[redacted]"}}`
  expect safe.report == Report { dropped: ["$.pw"], echoes: ["$.tier", "$.plan.type"] }
}

test "a field's name and a Bool stay, even if they spell hidden text" {
  passwords = Schema.list(Schema.text()).labeled("drop")
  schema = Schema.record([("pw", passwords), ("ok", Schema.bool()), ("note", Schema.text())])
  safe = redacted(`{"pw":["note","true"],"ok":true,"note":"a true note"}`, schema)
  expect safe.document.json() == `{"ok":true,"note":"a [redacted] [redacted]"}`
  expect safe.report == Report { dropped: ["$.pw"], echoes: ["$.note"] }
}

test "a number that's an echo gets a marker, even where its neighbors give it away" {
  schema =
    Schema.record([("pin", Schema.number().labeled("drop")), ("ids", Schema.list(Schema.number()))])

  safe = redacted(`{"pin":1234,"ids":[1233,1234,1235]}`, schema)
  expect safe.document.json() == `{"ids":[1233,"[redacted]",1235]}`
  expect safe.report == Report { dropped: ["$.pin"], echoes: ["$.ids[1]"] }
}
