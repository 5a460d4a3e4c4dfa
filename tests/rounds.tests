// What becomes of a text when its markers leave a new echo.
import redaction { Audience, Report, Schema }
import ./helpers { redacted, scrubbed_note, text }

fn by_pieces() -> Audience { Audience([], by_pieces: ["listed"]) }

test "a hidden word that was joined to an echo gets a marker of its own" {
  note = "Parcel 77 came late. Reply to Johnsmith@example.com by Friday."
  expect scrubbed_note(["John", "Smith"], note, by_pieces())
    == "Parcel 77 came late. Reply to [redacted][redacted]@example.com by Friday."
}

test "so does one in a key" {
  schema = Schema.tuple([Schema.list(text("listed")), Schema.map(Schema.number())])
  safe = redacted(`[["John","Smith"],{"Johnsmith":1}]`, schema, by_pieces())
  expect safe.document.json() == `[[],{"[redacted][redacted]₍₀₎":1}]`
  expect safe.report == Report { dropped: ["$[0][0]", "$[0][1]"], echoes: [`$[1]{key 0}`] }
}

fn beside_a_name(also_hidden: Str, marker: Str, note: Str) -> Text {
  audience = Audience([], marker: marker, loosely: ["listed"])
  scrubbed_note(["Ann Lee", "Marie", also_hidden], note, audience)
}

test beside_a_name {
  "", "[redacted]", "Refund Ann Marie Lee by Friday."         => "Refund Ann [redacted] Lee by Friday."
  "redacted", "[redacted]", "Refund Ann Marie Lee by Friday." => "Refund █ by Friday."
  "", "***", "Refund Ann Marie Lee by Friday."                => "Refund *** by Friday."
  "", "***", "To Ann Ann Ann Marie Lee Lee Lee."              => "To ***."
  "", "***", "To Ann Ann Ann Ann Marie Lee Lee Lee Lee."      => "█"
}

test "one round of the spare marker comes before a second round of the audience's" {
  expect beside_a_name("***!", "***", "Hi Marie!") == "Hi █!"
}

test "a marker that's a hidden word still gets more rounds, since it may be joined to letters" {
  audience = Audience([], marker: "GONE", loosely: ["listed"])
  expect scrubbed_note(["gone", "John", "Smith", "NEsm"], "Johnsmith", audience) == "GOGONEith"
}

test "a text is only emptied if the spare marker is hidden too" {
  audience = Audience([], min_length: 1, marker: "x")
  expect scrubbed_note(["x", "a█"], "ax", audience) == "█"
  expect scrubbed_note(["x", "█"], "ax", audience) == ""
}
