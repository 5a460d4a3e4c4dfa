// Echoes in another letter case, or with other gaps.
import redaction { Audience, Report, Schema }
import ./helpers { note_beside, redacted, text }

fn beside_a_name(note: Str) -> Text {
  note_beside(["Zoë Lee", "Ann.Lee@example.com"], note, :loosely)
}

test beside_a_name {
  "ZOË  LEE called"       => "[redacted] called"
  "zoë_lee.pdf"           => "[redacted].pdf"
  "<ann.lee@EXAMPLE.com>" => "<[redacted]>"
  "Zoë\nLee"              => "[redacted]"
  "zoë leeds"             => "zoë leeds"
  "ZoëLee"                => "ZoëLee"
  "Zoe Lee"               => "Zoe Lee"
  "Lee, Zoë"              => "Lee, Zoë"
  "Zoë Leeds"             => "[redacted]ds"
  "ézoë lee"              => "ézoë lee"
  "zoë 1 lee"             => "zoë 1 lee"
  "1zoë 😀 lee2"          => "1[redacted]2"
}

fn beside_digits(note: Str) -> Text {
  note_beside(["4111222233334444", "SW1A 1AA", "1-2-3"], note, :loosely)
}

test beside_digits {
  "card 4111 2222-3333 4444 12/27" => "card [redacted] 12/27"
  "to sw1a1aa."                    => "to [redacted]."
  "1 2 3"                          => "1 2 3"
  "x1-2-3"                         => "x[redacted]"
  "94111 2222 3333 44449"          => "9[redacted]9"
  "4111 2222 x 3333 4444"          => "4111 2222 x 3333 4444"
  "4111 2222 3333"                 => "4111 2222 3333"
}

fn with_escapes(note: Str) -> Text { note_beside(["Zoë Lee", "4111222233334444"], note, :loosely) }

test with_escapes {
  `{"who":"ZO\u00cb\nLEE"}`                     => `{"who":"[redacted]"}`
  "?n=zo%C3%AB+lee&c=4111%202222%203333%204444" => "?n=[redacted]&c=[redacted]"
  `\t\u005aOË\tle\u0045\t`                      => `\t[redacted]\t`
  `zoë lee\u0064s`                              => `[redacted]\u0064s`
  `zo\u00eb lee\u0064s`                         => `zo\u00eb lee\u0064s`
}

test "the minimum length counts letters and digits, and one is needed" {
  expect note_beside(["Zoë."], "ZOË", :loosely) == "ZOË"
  expect note_beside(["Zoë 1"], "ZOË1", :loosely) == "[redacted]"
  expect note_beside(["--", ""], "a - b", :loosely, min_length: 0) == "a - b"
  expect note_beside(["-a-"], "A b", :loosely, min_length: 0) == "[redacted] b"
}

test "a gap may be of any length" {
  note = "(ann{" —".repeat(50_000)}lee)"
  expect note_beside(["Ann Lee"], note, :loosely) == "([redacted])"
}

test "echoes that overlap get one marker, and those that touch get one each" {
  expect note_beside(["Ann Lee", "Lee Road"], "ann lee road", :loosely) == "[redacted]"
  expect note_beside(["Ann Lee", "ee!?"], "ann lee!?", :loosely) == "[redacted]"
  expect note_beside(["Ann Lee", "9090"], "ann lee9-090", :loosely) == "[redacted][redacted]"
  expect note_beside(["Ann Lee"], "ann lee, ann lee", :loosely) == "[redacted], [redacted]"

  // The exact search finds the gaps around the hidden text too.
  expect note_beside(["<Ann Lee>"], "<Ann Lee> <ANN LEE>", :loosely) == "[redacted] <[redacted]>"
}

test "a loose echo is found in a number, a key, a case, a mask and a replacement" {
  schema = Schema.tuple([
    Schema.list(text("listed")),
    Schema.number(),
    Schema.map(Schema.bool()),
    Schema.variant([("asthma", Schema.bool())]),
    text("mask"),
    text("replace"),
  ])

  audience = Audience([("mask", :mask(4)), ("replace", :replace("[gone]"))], loosely: ["listed"])
  source = `[["44-44","Asthma","GONE"],-144.445,{"a":true,"has asthma":true},{"asthma":true},"4111222233334444","x"]`
  safe = redacted(source, schema, audience)
  expect safe.document.json()
    == `[[],"-1[redacted]5",{"a":true,"has [redacted]₍₁₎":true},{"[redacted]₍₀₎":true},"****[redacted]","[[redacted]]"]`
  expect safe.report.echoes == ["$[1]", `$[2]{key 1}`, `$[3]{key 0}`, "$[4]", "$[5]"]
}
