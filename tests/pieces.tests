// Echoes of a hidden text's long words and runs of digits.
import redaction { Audience, Report, Schema }
import ./helpers { note_beside, redacted, text }

fn beside_a_customer(min_length: Size, note: Str) -> Text {
  note_beside(["Ann Leeson", "+1 (415) 555-0134"], note, :by_pieces, min_length)
}

test beside_a_customer {
  4, "Dear Ms LEESON,"             => "Dear Ms [redacted],"
  4, "Leeson, Ann"                 => "[redacted], Ann"
  4, "ann leeson"                  => "[redacted]"
  4, "call 415.555.0134 now"       => "call [redacted] now"
  4, "call +14155550134"           => "call +[redacted]"
  4, "Leesons"                     => "Leesons"
  4, "ext 55-0134"                 => "ext 55-0134"
  4, "555 x 0134"                  => "555 x 0134"
  4, "55501345550134"              => "[redacted][redacted]"
  4, "?to=%4Ceeson&tel=555%2D0134" => "?to=[redacted]&tel=[redacted]"
  6, "leeson"                      => "[redacted]"
  7, "leeson 555-0134"             => "leeson [redacted]"
  8, "leeson"                      => "leeson"
  8, "555-0134"                    => "555-0134"
  8, "ann-leeson"                  => "[redacted]"
  8, "5 555-0134"                  => "[redacted]"
  0, "ANN, 1, 55-0134"             => "[redacted], 1, 55-0134"
}

test "a piece's digits have no word between them" {
  expect note_beside(["1234 ab 5678901"], "1234567, 2345678", :by_pieces) == "1234567, 2345678"
  expect note_beside(["1234 ab 5678901"], "1234 567-8901", :by_pieces) == "1234 [redacted]"
}

test "a hidden text that has no pieces is still searched for loosely" {
  expect note_beside(["Bo Li", "90-90"], "BO LI, li, 9 090", :by_pieces)
    == "[redacted], li, [redacted]"
}

test "a piece is taken out of a mask and a number" {
  schema = Schema.record([
    ("name", text("name")),
    ("card", text("card")),
    ("ref", Schema.number()),
    ("note", Schema.text()),
  ])

  audience = Audience([("name", :mask(4)), ("card", :mask(4))], by_pieces: ["name", "card"])
  source = `{"name":"Mary Hill","card":"4111 2222 3333 4444","ref":922223333,"note":"ends in 4444"}`
  safe = redacted(source, schema, audience)
  expect safe.document.json()
    == `{"name":"****[redacted]","card":"****4444","ref":"9[redacted]","note":"ends in 4444"}`
  expect safe.report == Report { masked: ["$.name", "$.card"], echoes: ["$.name", "$.ref"] }
}

fn for_support(note: Str) -> Text {
  support = Audience(
    [("name", :replace("[name]")), ("card", :mask(4)), ("password", :drop)],
    loosely: ["card"],
    by_pieces: ["name"],
  )

  schema = Schema.tuple([Schema.text(), text("name"), text("card"), text("password")])
  source = "[\"{note}\",\"Ann Leeson\",\"4111222233334444\",\"Hunter Two\"]"
  redacted(source, schema, support).document.root().item(0).text()
}

// These are README.md's audience and its limits.
test for_support {
  "Hunter Two, hunter two"         => "[redacted], hunter two"
  "4111 2222-3333 4444, 2222 3333" => "[redacted], 2222 3333"
  "ann-leeson, Ms LEESON"          => "[redacted], Ms [redacted]"
  "annleeson, Léeson, 我是leeson"  => "annleeson, Léeson, 我是leeson"
}

test "a dropped card's first twelve digits stay in a note, unless it's listed by pieces" {
  expect note_beside(["4111222233334444"], "411122223333", each(:unlisted, :loosely))
    == "411122223333"
  expect note_beside(["4111222233334444"], "411122223333", :by_pieces) == "[redacted]"
}
