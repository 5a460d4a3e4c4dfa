// How the keys that change are numbered, so that they stay distinct.
import redaction { Audience, Report, Schema }
import ./helpers { redacted, text }

test "keys that are masked or replaced stay distinct" {
  scores = `{"ann@example.com":1,"bo@example.com":2}`
  masked = redacted(scores, Schema.map(Schema.number(), key_labels: ["mask"]))
  expect masked.document.json() == `{"****.com#0":1,"****.com#1":2}`
  expect masked.report == Report { masked: [`${key 0}`, `${key 1}`] }

  replaced = redacted(scores, Schema.map(Schema.number(), key_labels: ["mask", "replace"]))
  expect replaced.document.json() == `{"[gone]#0":1,"[gone]#1":2}`
}

test "keys that have a front mask stay distinct" {
  schema = Schema.map(Schema.number(), key_labels: ["front"])
  audience = Audience([("front", :front_mask(6))])
  safe = redacted(`{"203.0.113.57":3,"203.0.113.99":1}`, schema, audience)
  expect safe.document.json() == `{"203.0.****#0":3,"203.0.****#1":1}`
  expect safe.report == Report { masked: [`${key 0}`, `${key 1}`] }
}

test "a whole map gets subscripts if one position would spell hidden text" {
  schema =
    Schema.tuple([text("drop"), Schema.list(Schema.map(Schema.number(), key_labels: ["replace"]))])

  expect redacted(`["e]#1",[{"a":1,"b":2},{"c":3}]]`, schema).document.json()
    == `[null,[{"[gone]₍₀₎":1,"[gone]₍₁₎":2},{"[gone]#0":3}]]`
}

test "a map gets subscripts if a changed key would be the same as one that's kept" {
  schema = Schema.tuple([text("drop"), Schema.map(Schema.number())])
  expect redacted(`["hunter2",{"[redacted]#1":1,"hunter2":2}]`, schema).document.json()
    == `[null,{"[redacted]#1":1,"[redacted]₍₁₎":2}]`
  expect redacted(`["hunter2",{"hunter2":1,"[redacted]#0":2}]`, schema).document.json()
    == `[null,{"[redacted]₍₀₎":1,"[redacted]#0":2}]`
}

test "a key's position spells no hidden text in any reading" {
  schema = Schema.tuple([Schema.list(text("drop")), Schema.map(Schema.number())])
  expect redacted(`[["9090","a b#1"],{"9090":1,"9090a+b":2}]`, schema).document.json()
    == `[[],{"[redacted]₍₀₎":1,"[redacted]a+b₍₁₎":2}]`
}

fn flags(count: Size, key: fn(Int) -> Text) -> Text {
  "\{{List.filled_by(count, at => "\"{key(at)}\":true").join(",")}}"
}

test "a map keeps every entry when its hidden keys are numbers, as its positions are" {
  schema = Schema.map(Schema.bool(), key_labels: ["replace"])
  safe = redacted(flags(5000, at => "{at + 1}"), schema)
  expect safe.document.json().count("true") == 5000 and safe.report.dropped.is_empty()
}

test "hidden PINs can't be read off the positions of a map's entries" {
  schema =
    Schema.tuple([Schema.list(text("drop")), Schema.map(Schema.bool(), key_labels: ["replace"])])

  visitors = flags(5000, at => "c{at}@example.com")
  safe = redacted("[[\"1234\",\"4821\"],{visitors}]", schema)
  expect safe.report.dropped == ["$[0][0]", "$[0][1]"]
  expect safe.document == redacted("[[\"2580\",\"1111\"],{visitors}]", schema).document
}

fn listing(loosely: [Text] = [], by_pieces: [Text] = []) -> Audience {
  Audience([("email", :replace("[email]")), ("pw", :drop)], loosely: loosely, by_pieces: by_pieces)
}

test "any listed label puts every position in subscripts, even a case's" {
  schema = Schema.record([
    ("m", Schema.map(Schema.number(), key_labels: ["email"])),
    ("tier", Schema.variant([("gold", Schema.number())])),
    ("pw", text("pw")),
  ])

  source = `{"m":{"a@example.com":1,"b@example.com":2},"tier":{"gold":3},"pw":"gold"}`
  usual = redacted(source, schema, listing())
  expect usual.document.json() == `{"m":{"[email]#0":1,"[email]#1":2},"tier":{"[redacted]#0":3}}`

  safe = redacted(source, schema, each(listing(loosely: ["phone"]), listing(by_pieces: ["phone"])))
  expect safe.document.json() == `{"m":{"[email]₍₀₎":1,"[email]₍₁₎":2},"tier":{"[redacted]₍₀₎":3}}`
  expect safe.report == usual.report
}

test "a position never completes a loose echo" {
  schema = Schema.tuple([text("name"), text("pin"), Schema.map(Schema.number())])
  audience = Audience([], loosely: ["pin"], by_pieces: ["name"])
  safe = redacted(`["Ann Leeson","9090",{"/u/leeson/909":1,"/home":2}]`, schema, audience)
  expect safe.document.json() == `[null,null,{"/u/[redacted]/909₍₀₎":1,"/home":2}]`
  expect safe.report.echoes == [`$[2]{key 0}`]
}

test "a key's position doesn't hint at a number that's searched for loosely" {
  schema = Schema.tuple([
    Schema.list(text("pw")),
    Schema.map(Schema.number()),
    Schema.variant([("leeson 909", Schema.number())]),
  ])

  hidden = each(`[["leeson","9090"]`, `[["leeson","1234"]`)
  source = hidden + `,{"/u/leeson/909":1,"/home":2},{"leeson 909":3}]`
  expect redacted(source, schema, listing(loosely: ["pw"])).document.json()
    == `[[],{"/u/[redacted]/909₍₀₎":1,"/home":2},{"[redacted] 909₍₀₎":3}]`
}

test "a key's position is left off if subscripts would spell hidden text too" {
  schema =
    Schema.tuple([Schema.list(text("drop")), Schema.map(Schema.number(), key_labels: ["replace"])])

  expect redacted(`[["e]#1","e]₍₁"],{"a":1,"b":2}]`, schema).document.json()
    == `[[],{"[gone]₍₀₎":1,"[gone]":2}]`
}

test "a position is left off if its subscripts would spell hidden text" {
  schema = Schema.tuple([
    Schema.list(text("pw")),
    Schema.map(Schema.number(), key_labels: ["email"]),
    Schema.variant([("gold", Schema.number())]),
  ])

  source = `[["gold","]₍₀₎"],{"a":1,"b":2},{"gold":3}]`
  expect redacted(source, schema, listing(loosely: ["phone"])).document.json()
    == `[[],{"[email]":1,"[email]₍₁₎":2},{"[redacted]":3}]`
}

test "an entry is dropped, and reported, if its key would overwrite another" {
  schema = Schema.tuple([text("drop"), Schema.map(Schema.number())])
  safe = redacted(`["hunter2",{"[redacted]₍₁₎":1,"hunter2":2,"[redacted]#1":3}]`, schema)
  expect safe.document.json() == `[null,{"[redacted]₍₁₎":1,"[redacted]#1":3}]`
  expect safe.report == Report { dropped: ["$[0]", `$[1]{1}`], echoes: [`$[1]{key 1}`] }
}

test "a changed key never takes the place of an entry that comes after it" {
  schema = Schema.tuple([text("drop"), Schema.map(Schema.number())])
  safe = redacted(`["hunter2",{"hunter2":1,"[redacted]#0":2,"[redacted]₍₀₎":3}]`, schema)
  expect safe.document.json() == `[null,{"[redacted]#0":2,"[redacted]₍₀₎":3}]`
  expect safe.report == Report { dropped: ["$[0]", `$[1]{0}`], echoes: [`$[1]{key 0}`] }
}

test "of two changed keys that are the same, the first stays" {
  schema =
    Schema.tuple([Schema.list(text("drop")), Schema.map(Schema.number(), key_labels: ["replace"])])

  safe = redacted(`[["e]#0","ne]₍"],{"a":1,"b":2}]`, schema)
  expect safe.document.json() == `[[],{"[gone]":1}]`
  expect safe.report.dropped == ["$[0][0]", "$[0][1]", `$[1]{1}`]
}

test "a changed key gives way to a kept one that has the same subscripts" {
  schema = Schema.tuple([text("pw"), Schema.map(Schema.number())])
  safe = redacted(`["gold",{"gold":1,"[redacted]₍₀₎":2}]`, schema, listing(loosely: ["phone"]))
  expect safe.document.json() == `[null,{"[redacted]₍₀₎":2}]`
  expect safe.report == Report { dropped: ["$[0]", `$[1]{0}`], echoes: [`$[1]{key 0}`] }
}
