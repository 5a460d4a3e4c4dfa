import redaction { Audience, Report, Schema }
import ./helpers { note_beside, redacted, text }

fn beside_a_customer(min_length: Size, note: Str) -> Text {
  note_beside(["Ann Leeson", "+1 (415) 555-0134"], note, :by_pieces, min_length)
}

test beside_a_customer {
  4, "Dear Ms LEESON,"             => "Dear Ms [redacted],"
  4, "Leeson, Ann"                 => "[redacted], Ann"
  4, "ann leeson"                  => "[redacted]"
  4, "call 415.555.0134 now"       => "call [redacted] now"
  4, "call +14155550134"           => "call +[redacted]"
  4, "Leesons"                     => "Leesons"
  4, "ext 55-0134"                 => "ext 55-0134"
  4, "555 x 0134"                  => "555 x 0134"
  4, "55501345550134"              => "[redacted][redacted]"
  4, "?to=%4Ceeson&tel=555%2D0134" => "?to=[redacted]&tel=[redacted]"
  6, "leeson"                      => "[redacted]"
  7, "leeson 555-0134"             => "leeson [redacted]"
  8, "leeson"                      => "leeson"
  8, "555-0134"                    => "555-0134"
  8, "ann-leeson"                  => "[redacted]"
  8, "5 555-0134"                  => "[redacted]"
  0, "ANN, 1, 55-0134"             => "[redacted], 1, 55-0134"
}

test "a piece's digits have no word between them" {
  expect note_beside(["1234 ab 5678901"], "1234567, 2345678", :by_pieces) == "1234567, 2345678"
  expect note_beside(["1234 ab 5678901"], "1234 567-8901", :by_pieces) == "1234 [redacted]"
}

test "a hidden text that has no pieces is still searched for loosely" {
  expect note_beside(["Bo Li", "90-90"], "BO LI, li, 9 090", :by_pieces)
    == "[redacted], li, [redacted]"
}

test "a marker never holds a piece" {
  expect note_beside(["Gone Fishing"], "out fishing", :by_pieces, marker: "[gone]") == "out █"
}

test "the widest search wins if the same text is hidden in several places" {
  schema = Schema.tuple([text("a"), text("b"), text("c"), Schema.text()])
  audience = Audience([], loosely: [each("a", "b", "c")], by_pieces: [each("a", "b", "c")])
  safe = redacted(`["Ann Leeson","Ann Leeson","Ann Leeson","leeson"]`, schema, audience)
  expect safe.document.json() == `[null,null,null,"[redacted]"]`
}

test "a listed label that's kept reaches what's hidden inside it" {
  person =
    Schema.record([("name", Schema.text()), ("city", text("place")), ("phone", Schema.text())])
  schema = Schema.record([
    ("p", person.labeled("person")),
    ("pw", text("secret")),
    ("note", Schema.text()),
  ])
  audience = Audience(
    [("person", :keep), ("place", :drop), ("secret", :drop)],
    loosely: ["place"],
    by_pieces: ["person"],
  )

  source = `{"p":{"name":"Ann Leeson","city":"New York","phone":4155550134},"pw":"Hunter Two","note":"ANN LEESON, york, 555-0134, hunter two"}`
  safe = redacted(source, schema, audience)
  expect safe.document.json()
    == `{"p":{"name":"Ann Leeson"},"note":"ANN LEESON, [redacted], [redacted], hunter two"}`
  expect safe.report
    == Report { dropped: ["$.p.city", "$.pw"], undescribed: ["$.p.phone"], echoes: ["$.note"] }
}

test "a piece is taken out of a mask and a number" {
  schema = Schema.record([
    ("name", text("name")),
    ("card", text("card")),
    ("ref", Schema.number()),
    ("note", Schema.text()),
  ])

  audience = Audience([("name", :mask(4)), ("card", :mask(4))], by_pieces: ["name", "card"])
  source = `{"name":"Mary Hill","card":"4111 2222 3333 4444","ref":922223333,"note":"ends in 4444"}`
  safe = redacted(source, schema, audience)
  expect safe.document.json()
    == `{"name":"****[redacted]","card":"****4444","ref":"9[redacted]","note":"ends in 4444"}`
  expect safe.report == Report { masked: ["$.name", "$.card"], echoes: ["$.name", "$.ref"] }
}

test "a position never completes a loose echo" {
  schema = Schema.tuple([text("name"), text("pin"), Schema.map(Schema.number())])
  audience = Audience([], loosely: ["pin"], by_pieces: ["name"])
  safe = redacted(`["Ann Leeson","9090",{"/u/leeson/909":1,"/home":2}]`, schema, audience)
  expect safe.document.json() == `[null,null,{"/u/[redacted]/909₍₀₎":1,"/home":2}]`
  expect safe.report.echoes == [`$[2]{key 0}`]
}

fn for_support(note: Str) -> Text {
  support = Audience(
    [("name", :replace("[name]")), ("card", :mask(4)), ("password", :drop)],
    loosely: ["card"],
    by_pieces: ["name"],
  )

  schema = Schema.tuple([Schema.text(), text("name"), text("card"), text("password")])
  source = "[\"{note}\",\"Ann Leeson\",\"4111222233334444\",\"Hunter Two\"]"
  redacted(source, schema, support).document.root().item(0).text()
}

// These are README.md's audience and its limits.
test for_support {
  "Hunter Two, hunter two"         => "[redacted], hunter two"
  "4111 2222-3333 4444, 2222 3333" => "[redacted], 2222 3333"
  "ann-leeson, Ms LEESON"          => "[redacted], Ms [redacted]"
  "annleeson, Léeson, 我是leeson"  => "annleeson, Léeson, 我是leeson"
}

test "words are compared letter by letter, and an invisible mark makes another word" {
  names: [Str] = ["Jan Strauß", "Ann Leeson"]
  expect note_beside(names, "STRAU\u{1e9e}", :by_pieces) == "[redacted]"
  expect note_beside(names, "STRAUSS", :by_pieces) == "STRAUSS"
  expect note_beside(names, "LEESON\u{fe0f}", :by_pieces) == "LEESON\u{fe0f}"
}

test "a misspelled label leaves only the exact search" {
  schema = Schema.tuple([text("name"), text("name"), Schema.text()])
  source = `["Jan Strauß","Ann Leeson","Ann Leeson, Ms LEESON"]`
  safe = redacted(source, schema, Audience([], by_pieces: ["nmae"]))
  expect safe.document.json() == `[null,null,"[redacted], Ms LEESON"]`
  expect safe.report == Report { dropped: ["$[0]", "$[1]"], echoes: ["$[2]"] }
}
