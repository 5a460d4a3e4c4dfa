// Hidden text that has white space at its ends.
import redaction { Audience, Report, Schema }
import ./helpers { note_beside, redacted, text }

fn beside_padded_text(note: Str) -> Text { note_beside(["hunter2\n", " Ann Lee ", " ab  "], note) }

test beside_padded_text {
  "pw is hunter2."    => "pw is [redacted]."
  "Ann%20Lee, called" => "[redacted], called"
  "to Ann Lee now"    => "to[redacted]now"
  "cab"               => "cab"
}

test "the part that a mask covers is trimmed too" {
  safe = redacted(`["Mary Hill","ask Mary."]`, Schema.tuple([text("mask"), Schema.text()]))
  expect safe.document.json() == `["****Hill","ask [redacted]."]`
  expect safe.report == Report { masked: ["$[0]"], echoes: ["$[1]"] }
}

test "so is the part that a front mask covers, and an echo that has the space loses it" {
  schema = Schema.tuple([text("name"), Schema.text()])
  audience = Audience([("name", :front_mask(3))])
  safe = redacted(`["Ann Leeson","Ms.Leeson, Ms Leeson"]`, schema, audience)
  expect safe.document.json() == `["Ann****","Ms.[redacted], Ms[redacted]"]`
  expect safe.report == Report { masked: ["$[0]"], echoes: ["$[1]"] }
}
