// Makes a copy of a document that's safe for a given audience to read.

pub module

import json { Tree }
import unicode
import ./src/audience
import ./src/copier
import ./src/hidden
import ./src/parts
import ./src/report
import ./src/schema
import ./src/treatment
import ./src/spec/copy_rules
import ./src/spec/harms
import ./src/spec/phrases
import ./src/spec/secrets { HiddenText, Job, Secret }

pub type Audience = audience.Audience
pub type Redacted = copier.Redacted
pub type Report = report.Report
pub type Schema = schema.Schema
pub type Treatment = treatment.Treatment

// Returns what the audience may see of the document, and the paths of what was changed.
pub fn redact(document: Tree, schema: Schema, audience: Audience) -> Redacted {
  spec job = Job { document, schema, audience }

  // What's undescribed or dropped is left out, and the rest is shown in order, as its labels say.
  // - If the audience lists a label, each key that's changed has its position in subscripts.
  // - Otherwise, what a text with an echo becomes is only tested, apart from having no echo.
  // - So is exactly when a map's entry is dropped because its changed key is taken.
  // - The report is only tested.
  claim copy_rules.is_copy_or_null(result.document, document, job.top(), job)

  // No hidden text of the minimum length or more can be read in a text, a number or a key: as it's
  // written, as JSON text, as a URL or as a form. Under a listed label, nor can its words and
  // digits, or its pieces where they're asked for. The schema's field names are exempt.
  claim every secret: Secret {
    if job.forbids(secret) { not harms.shows(result.document, secret, schema) }
  } by {
    harms.copy_shows_nothing_hidden(result.document, document, job.top(), job, secret)
  }

  // That covers each text and number that's under a label which isn't kept, or in a field that the
  // schema doesn't have. This says so apart from the rules that the claims above rest on.
  claim every text: Text {
    if harms.is_private(text, document, schema, audience)
        and text.char_count() >= max(audience.min_length, 1) {
      not harms.shows(result.document, :exact(text), schema)
    }
  } by {
    harms.private_text_is_hidden(text, document, job.top(), :exact)
  }

  // Nor can such a text be read without the white space at its ends.
  claim every text: Text {
    if harms.is_private(text, document, schema, audience)
        and unicode.trim(text).char_count() >= max(audience.min_length, 1) {
      not harms.shows(result.document, :exact(unicode.trim(text)), schema)
    }
  } by {
    // The whole text is hidden, and what's hidden is forbidden once it's trimmed too.
    harms.private_text_is_hidden(text, document, job.top(), :exact)
  }

  // Under a listed label, such a text can't be read in another letter case or with other gaps. Nor
  // can one in a value that doesn't fit its schema, if that schema has a listed label anywhere.
  claim every text: Text {
    if harms.is_listed(text, document, schema, audience, audience.loosely + audience.by_pieces)
        and phrases.length(phrases.tokens(text)) >= max(audience.min_length, 1) {
      not harms.shows(result.document, :loose(phrases.tokens(text)), schema)
    }
  } by {
    harms.listed_text_is_hidden(
      text,
      document,
      job.top(),
      audience.loosely + audience.by_pieces,
      :loose,
    )
  }

  // Nor can its pieces, if the label is listed for them.
  claim every text: Text {
    every secret: Secret {
      if harms.is_listed(text, document, schema, audience, audience.by_pieces)
          and secret is :loose(phrase)
          and phrases.is_piece(phrase, text, audience.min_length) {
        not harms.shows(result.document, secret, schema)
      }
    }
  } by {
    harms.listed_text_is_hidden(text, document, job.top(), audience.by_pieces, :pieces)
  }

  // A document that has nothing to hide arrives unchanged.
  claim if copy_rules.is_open(document, job.top()) { harms.is_same(result.document, document) } by {
    harms.open_document_is_unchanged(result.document, job)
  }

  root = parts.match_document(document, schema, audience)
  prove every one: HiddenText { hidden.part_hides(root, one) == job.hides(one) } by {
    hidden.parts_hide_the_same(root, document, job.top(), one)
  }

  copier.safe_copy(root, hidden.hidden_texts(root), audience)
}

// Says why a text couldn't be read. A json.Error isn't passed on, since its path quotes the text.
pub data Unreadable { cause: json.Cause, offset: Size? }

pub Unreadable is Shown {
  fn text(self) -> Text {
    problem = match @cause {
      :too_large => "is too large"
      :too_deep => "is nested deeper than max_depth"
      :duplicate_name => "repeats a name in one object"
      :not_json | :missing | :invalid => "isn't JSON"
    }

    if @offset is some(at) {
      "the document {problem}, at byte {at}"
    } else {
      "the document {problem}"
    }
  }
}

// Reads JSON text and redacts it. It may be nested `max_depth` levels deep, up to 10,000.
pub fn redact_json(
  source: [u8],
  schema: Schema,
  audience: Audience,
  max_depth: Size = 100,
) -> Redacted fails Unreadable {
  spec options = json.Options { max_depth }

  // Whatever can be read is redacted, so all that's claimed of `redact` holds here too.
  claim if json.parse_with(source, options) returns parsed and parsed.tree() returns document {
    succeeds and identical(result, redact(document, schema, audience))
  }

  // There's no copy of bad JSON, or of a text with a repeated name or too many levels.
  claim if succeeds { json.is_valid_json_for_options(source, options) }

  document = json.parse_with(source, json.Options { max_depth }).tree() catch e {
    fail Unreadable { cause: e.cause, offset: e.offset }
  }

  redact(document, schema, audience)
}
