// Echoes that are written with JSON's, a URL's or a form's escapes.
import redaction { Audience, Schema }
import ./helpers { note_beside, redacted, text }

test "a logged request shows neither an escaped address nor an escaped name" {
  request = `GET /u?e=ann%40example.com body={"who":"Zo\u00eb Lee"}`
  expect note_beside(["Zoë Lee", "ann@example.com"], request)
    == `GET /u?e=[redacted] body={"who":"[redacted]"}`
}

test "an echo is found in JSON text, and the other escapes stay" {
  body = `body={"who":"Zo\u00eb Lee","pw":"p\"a\\ss\/w\u0026rd","at":"caf\u00e9"}`
  expect note_beside(["Zoë Lee", `p"a\ss/w&rd`], body)
    == `body={"who":"[redacted]","pw":"[redacted]","at":"caf\u00e9"}`
}

test "an echo is found in a URL and in a form" {
  hidden: [Str] = ["ann+x@example.com", "Zoë Lee"]
  expect note_beside(hidden, "/u?e=ann%2Bx%40example.com&q=a%20b") == "/u?e=[redacted]&q=a%20b"
  expect note_beside(hidden, "/u/ann+x%40example.com") == "/u/[redacted]"
  expect note_beside(hidden, "n=Zo%c3%AB+Lee&q=a+b") == "n=[redacted]&q=a+b"
}

test "one character may take several escapes" {
  expect note_beside(["😀 Ann", "a@b"], `hi \uD83D\ude00 Ann!`) == "hi [redacted]!"
  expect note_beside(["😀 Ann", "a@b"], "%F0%9F%98%80%20Ann") == "[redacted]"
}

test "the minimum length counts the hidden text's own characters" {
  expect note_beside(["😀 Ann", "a@b"], "a%40b") == "a%40b"
  expect note_beside(["a%40b"], "a%40b") == "[redacted]"
}

test "a hidden text's own escapes aren't undone" {
  expect note_beside(["Ann%20Lee"], "Ann Lee, Ann+Lee, Ann%2520Lee")
    == "Ann Lee, Ann+Lee, [redacted]"
}

test "a broken escape doesn't stop the search" {
  expect note_beside(["Ann Lee"], "100% %C3 Ann%20Lee %4") == "100% %C3 [redacted] %4"
  expect note_beside(["Ann Lee"], `C:\q \u12 \u0041nn Lee`) == `C:\q \u12 [redacted]`
}

test "a copy that's escaped twice, or in two ways at once, isn't found" {
  note = each("Ann%2520Lee", `\\u0041nn Lee`, `\u0041nn%20Lee`)
  expect note_beside(["Ann Lee"], note) == note
}

test "echoes that overlap get one marker, whichever readings found them" {
  hidden: [Str] = ["Ann Lee", "Lee Road"]
  expect note_beside(hidden, "Ann Lee%20Road") == "[redacted]"
  expect note_beside(hidden, `\u0041nn Lee+Road`) == "[redacted]"
  expect note_beside(hidden, "Ann+LeeAnn%20Lee") == "[redacted][redacted]"
}

test "an echo as written is still found inside an escape" {
  expect note_beside(["2019"], `it\u2019s 5%2019`) == `it\u[redacted]s 5%[redacted]`
}

test "an escaped echo is found in a key" {
  schema = Schema.record([("email", text("drop")), ("hits", Schema.map(Schema.number()))])
  safe = redacted(`{"email":"ann@example.com","hits":{"/home":1,"/u/ann%40example.com":2}}`, schema)
  expect safe.document.json() == `{"hits":{"/home":1,"/u/[redacted]#1":2}}`
  expect safe.report.echoes == [`$.hits{key 1}`]
}

test "an escaped echo is found in a number, a case, a mask and a replacement" {
  schema = Schema.tuple([
    Schema.list(text("drop")),
    Schema.number(),
    Schema.variant([("A+Lee", Schema.bool())]),
    text("mask"),
    text("replace"),
  ])

  audience = Audience([("mask", :mask(7)), ("replace", :replace(`<\u0041 Lee>`))])
  safe =
    redacted(`[["2e 30","A Lee"],12e+30,{"A+Lee":true},"written by A%20Lee","x"]`, schema, audience)
  expect safe.document.json()
    == `[[],"1[redacted]",{"[redacted]#0":true},"****[redacted]","<[redacted]>"]`
  expect safe.report.echoes == ["$[1]", `$[2]{key 0}`, "$[3]", "$[4]"]
}
