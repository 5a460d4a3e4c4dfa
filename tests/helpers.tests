import redaction { Audience, Redacted, Schema }

// Each label is named after its treatment.
pub fn reader() -> Audience {
  Audience([
    ("keep", :keep),
    ("mask", :mask(4)),
    ("mask more", :mask(1)),
    ("replace", :replace("[gone]")),
    ("drop", :drop),
  ])
}

pub fn text(label: Str) -> Schema { Schema.text().labeled(label) }

pub fn redacted(source: Str, schema: Schema, audience: Audience = reader()) -> Redacted {
  redaction.redact_json(source, schema, audience)
}
