// What the examples share.
import json
import redaction { Audience, Redacted, Report, Schema, Treatment }

// Each label is named after its treatment.
pub fn usual_audience() -> Audience {
  Audience([
    ("keep", :keep),
    ("mask", :mask(4)),
    ("mask more", :mask(1)),
    ("replace", :replace("[gone]")),
    ("drop", :drop),
  ])
}

pub fn text(label: Str) -> Schema { Schema.text().labeled(label) }

pub fn redacted(source: Str, schema: Schema, audience: Audience = usual_audience()) -> Redacted {
  redaction.redact_json(source, schema, audience)
}

// How the audience lists the label of the dropped values.
pub type Listing = unlisted | loosely | by_pieces

// Returns the copy of a note that's redacted beside these dropped values. It checks the whole
// report, where the note has to be under `echoes` just if it got a marker.
pub fn note_beside(
  dropped: [Str],
  note: Str,
  listing: Listing = :unlisted,
  min_length: Size = 4,
  marker: Str = "[redacted]",
  mask: Treatment? = none,
) -> Text {
  audience = Audience(
    [("note", mask else :keep), ("secret", :drop)],
    min_length,
    marker,
    loosely: if listing is :loosely { ["secret"] } else { [] },
    by_pieces: if listing is :by_pieces { ["secret"] } else { [] },
  )

  source = "[{json.quote(note)},[{dropped.map(value => json.quote(value)).join(",")}]]"
  safe = redacted(source, Schema.tuple([text("note"), Schema.list(text("secret"))]), audience)
  copied: Text = safe.document.root().item(0).text()
  has_marker = if mask is none {
    copied != note
  } else {
    copied.contains(marker) or copied.contains("█")
  }

  expect safe.report == Report {
    dropped: List.filled_by(dropped.size, at => "$[1][{at}]"),
    masked: if mask is none { [] } else { ["$[0]"] },
    echoes: if has_marker { ["$[0]"] } else { [] },
  }

  copied
}
