// Makes a copy of a document that's safe for a given audience to read.

pub module

import json { Tree }
import ./src/audience
import ./src/copier
import ./src/hidden
import ./src/parts
import ./src/report
import ./src/schema
import ./src/scrubber { Scrubber }
import ./src/treatment

pub type Audience = audience.Audience
pub type Redacted = copier.Redacted
pub type Report = report.Report
pub type Schema = schema.Schema
pub type Treatment = treatment.Treatment

// Returns what the audience may see of the document, and the paths of what was changed.
pub fn redact(document: Tree, schema: Schema, audience: Audience) -> Redacted {
  root = parts.match_schema(document, schema, audience, :keep)
  copier.safe_copy(root, Scrubber(hidden.hidden_texts(root), audience.min_length, audience.marker))
}
