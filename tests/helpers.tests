import json { Tree }
import redaction { Audience, Redacted, Schema }

// Each label is named after its treatment.
pub fn reader() -> Audience {
  Audience([
    ("keep", :keep),
    ("mask", :mask(4)),
    ("mask more", :mask(1)),
    ("replace", :replace("[gone]")),
    ("drop", :drop),
  ])
}

pub fn text(label: Str) -> Schema { Schema.text().labeled(label) }

pub fn redacted(source: Str, schema: Schema, audience: Audience = reader()) -> Redacted {
  redaction.redact_json(source, schema, audience)
}

// Returns the note after it's been redacted beside these values, whose label is "listed". It has to
// be reported just if it changed.
pub fn scrubbed_note(hidden: [Str], note: Str, audience: Audience) -> Text {
  schema = Schema.tuple([Schema.list(text("listed")), Schema.text()])
  document: Tree = :list([:list(hidden.map(value => Tree.text(value))), :text(note)])
  safe = redaction.redact(document, schema, audience)
  copied = safe.document.root().item(1).text()
  expect safe.report.echoes.join(" ") == if copied == note { "" } else { "$[1]" }
  copied
}
