// Lists, tuples and maps.
import redaction { Report, Schema }
import ./helpers { redacted, text }

test "a label reaches every item of a list" {
  schema = Schema.list(Schema.record([("id", Schema.number()), ("pin", text("drop"))]))
  safe = redacted(`[{"id":1,"pin":"a"},{"id":2},{"pin":"b"}]`, schema)
  expect safe.document.json() == `[{"id":1},{"id":2},{}]`
  expect safe.report == Report { dropped: ["$[0].pin", "$[2].pin"] }
}

test "a mask on a list covers each item" {
  safe = redacted(`["abcdefgh","ijklmnop"]`, Schema.list(text("keep")).labeled("mask"))
  expect safe.document.json() == `["****efgh","****mnop"]`
}

test "a list closes up around what's withheld, and paths count the original's items" {
  safe = redacted(`[{"x":1},"a",[],"b"]`, Schema.list(text("replace")))
  expect safe.document.json() == `["[gone]","[gone]"]`
  expect safe.report == Report { replaced: ["$[1]", "$[3]"], undescribed: ["$[0]", "$[2]"] }
}

test "a tuple's items stay in their places" {
  schema = Schema.tuple([text("drop"), Schema.number()])
  expect redacted(`["ann",7]`, schema).document.json() == "[null,7]"
  expect redacted(each(`["ann"]`, `["ann",7,8]`), schema).report == Report { undescribed: ["$"] }
}

test "a map's values are treated, and its keys stay out of the report" {
  safe = redacted(`{"visa":"4111222233334444","amex":7}`, Schema.map(text("mask")))
  expect safe.document.json() == `{"visa":"****4444"}`
  expect safe.report == Report { masked: [`${0}`], undescribed: [`${1}`] }
}

const scores = `{"ann@example.com":1,"bo@example.com":2}`

test "an entry is dropped along with its key or its value" {
  schema = each(
    Schema.map(Schema.number(), key_labels: ["drop"]),
    Schema.map(Schema.number().labeled("drop")),
  )

  safe = redacted(scores, schema)
  expect safe.document.json() == `{}` and safe.report == Report { dropped: [`${0}`, `${1}`] }
}

test "a mask on a map covers its keys too" {
  safe = redacted(scores, Schema.map(Schema.number(), key_labels: ["keep"]).labeled("mask"))
  expect safe.document.json() == `{"****.com#0":"****","****.com#1":"****"}`
}

test "a map's key is reported before its value, as it comes in the document" {
  safe = redacted(scores, Schema.map(Schema.number()).labeled("mask"))
  expect safe.report.masked == [`${key 0}`, `${0}`, `${key 1}`, `${1}`]
}
