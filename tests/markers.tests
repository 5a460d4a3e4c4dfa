// What becomes of a text when its markers leave a new echo.
import redaction { Audience, Report, Schema }
import ./helpers { note_beside, redacted, text }

test "a marker spells no hidden text in any reading" {
  expect note_beside(["9090", "X now"], "pin 9090%20now", marker: "X") == "pin █%20now"
  expect note_beside(["9090", "X now", "█ now"], "pin 9090%20now", marker: "X") == "pin X"
}

test "a marker doesn't complete an escape that spells hidden text" {
  expect note_beside(["9090", "Ann Lee"], "Ann%290900Lee", marker: "") == "Ann%2█0Lee"
}

test "a marker never makes a loose echo" {
  expect note_beside(["Ann Lee", "REDACTED"], "ann lee", :loosely) == "█"
  expect note_beside(["Ann Lee", "9090"], "ann 9090 lee", :loosely) == "ann [redacted] lee"
  expect note_beside(["Ann Lee", "9090"], "ann 9090 lee", :loosely, marker: "***") == "***"
}

test "a marker never holds a piece" {
  expect note_beside(["Gone Fishing"], "out fishing", :by_pieces, marker: "[gone]") == "out █"
}

test "a second marker follows if taking out an echo turns what comes after it into one" {
  expect note_beside([`new\`, "Ann Lee"], `\new\\u0041nn Lee`) == `\[redacted][redacted]`

  // Here the JSON reading's echo takes both backslashes with it.
  expect note_beside([`dir\`, "Ann Lee"], `dir\\u0041nn Lee`) == "[redacted]u0041nn Lee"
}

test "a hidden word that was joined to an echo gets a marker of its own" {
  note = "Parcel 77 came late. Reply to Johnsmith@example.com by Friday."
  expect note_beside(["John", "Smith"], note, :by_pieces)
    == "Parcel 77 came late. Reply to [redacted][redacted]@example.com by Friday."
}

test "so does one in a key" {
  schema = Schema.tuple([Schema.list(text("listed")), Schema.map(Schema.number())])
  safe = redacted(`[["John","Smith"],{"Johnsmith":1}]`, schema, Audience([], by_pieces: ["listed"]))
  expect safe.document.json() == `[[],{"[redacted][redacted]₍₀₎":1}]`
  expect safe.report == Report { dropped: ["$[0][0]", "$[0][1]"], echoes: [`$[1]{key 0}`] }
}

fn beside_a_name(also_hidden: Str, marker: Str, note: Str) -> Text {
  note_beside(["Ann Lee", "Marie", also_hidden], note, :loosely, marker: marker)
}

test beside_a_name {
  "", "[redacted]", "Refund Ann Marie Lee by Friday."         => "Refund Ann [redacted] Lee by Friday."
  "redacted", "[redacted]", "Refund Ann Marie Lee by Friday." => "Refund █ by Friday."
  "", "***", "Refund Ann Marie Lee by Friday."                => "Refund *** by Friday."
  "", "***", "To Ann Ann Ann Marie Lee Lee Lee."              => "To ***."
  "", "***", "To Ann Ann Ann Ann Marie Lee Lee Lee Lee."      => "█"
}

test "one round of the spare marker comes before a second round of the audience's" {
  expect beside_a_name("***!", "***", "Hi Marie!") == "Hi █!"
}

test "a marker that's a hidden word still gets more rounds, since it may be joined to letters" {
  expect note_beside(["gone", "John", "Smith", "NEsm"], "Johnsmith", :loosely, marker: "GONE")
    == "GOGONEith"
}

test "a text is only emptied if the spare marker is hidden too" {
  expect note_beside(["x", "a█"], "ax", min_length: 1, marker: "x") == "█"
  expect note_beside(["x", "█"], "ax", min_length: 1, marker: "x") == ""
}
