// How changed keys are numbered for an audience that lists a label.
import redaction { Audience, Report, Schema }
import ./helpers { redacted, text }

fn listing(loosely: [Text] = [], by_pieces: [Text] = []) -> Audience {
  Audience([("email", :replace("[email]")), ("pw", :drop)], loosely: loosely, by_pieces: by_pieces)
}

test "any listed label puts every position in subscripts, even a case's" {
  schema = Schema.record([
    ("m", Schema.map(Schema.number(), key_labels: ["email"])),
    ("tier", Schema.variant([("gold", Schema.number())])),
    ("pw", text("pw")),
  ])

  source = `{"m":{"a@example.com":1,"b@example.com":2},"tier":{"gold":3},"pw":"gold"}`
  usual = redacted(source, schema, listing())
  expect usual.document.json() == `{"m":{"[email]#0":1,"[email]#1":2},"tier":{"[redacted]#0":3}}`

  safe = redacted(source, schema, each(listing(loosely: ["phone"]), listing(by_pieces: ["phone"])))
  expect safe.document.json() == `{"m":{"[email]₍₀₎":1,"[email]₍₁₎":2},"tier":{"[redacted]₍₀₎":3}}`
  expect safe.report == usual.report
}

test "a key's position doesn't hint at a number that's searched for loosely" {
  schema = Schema.tuple([
    Schema.list(text("pw")),
    Schema.map(Schema.number()),
    Schema.variant([("leeson 909", Schema.number())]),
  ])

  hidden = each(`[["leeson","9090"]`, `[["leeson","1234"]`)
  source = hidden + `,{"/u/leeson/909":1,"/home":2},{"leeson 909":3}]`
  expect redacted(source, schema, listing(loosely: ["pw"])).document.json()
    == `[[],{"/u/[redacted]/909₍₀₎":1,"/home":2},{"[redacted] 909₍₀₎":3}]`
}

test "a position is left off if its subscripts would spell hidden text" {
  schema = Schema.tuple([
    Schema.list(text("pw")),
    Schema.map(Schema.number(), key_labels: ["email"]),
    Schema.variant([("gold", Schema.number())]),
  ])

  source = `[["gold","]₍₀₎"],{"a":1,"b":2},{"gold":3}]`
  expect redacted(source, schema, listing(loosely: ["phone"])).document.json()
    == `[[],{"[email]":1,"[email]₍₁₎":2},{"[redacted]":3}]`
}

test "a changed key gives way to a kept one that has the same subscripts" {
  schema = Schema.tuple([text("pw"), Schema.map(Schema.number())])
  safe = redacted(`["gold",{"gold":1,"[redacted]₍₀₎":2}]`, schema, listing(loosely: ["phone"]))
  expect safe.document.json() == `[null,{"[redacted]₍₀₎":2}]`
  expect safe.report == Report { dropped: ["$[0]", `$[1]{0}`], echoes: [`$[1]{key 0}`] }
}
