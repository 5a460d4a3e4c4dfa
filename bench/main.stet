// Times the package on many small documents, and on large and hostile ones.
import json
import random
import redaction { Audience, Schema }

fn ticket(n: Int) -> Text {
  email = "customer{n * 7919}@example.com"
  json.object()
    .put("email", email)
    .put("card", "{4_111_000_000_000_000 + n * 104_729}")
    .put(
      "note",
      "Wrote to {email} about the late parcel, and offered to send another one tomorrow.",
    )
    .finish()
}

fn time(title: Str, source: Str, schema: Schema, repeats: Int = 1, by_pieces: [Text] = []) {
  audience =
    Audience([("contact", :replace("[email]")), ("financial", :mask(4))], by_pieces: by_pieces)
  start = Clock.monotonic()
  var echoes = 0
  for _ in 0..repeats {
    echoes += redaction.redact_json(source, schema, audience).report.echoes.size
  }

  Console.print("{title}: {source.size} bytes, {echoes} echoes, {Clock.monotonic() - start}")
}

fn main() {
  schema = Schema.record([
    ("email", Schema.text().labeled("contact")),
    ("card", Schema.text().labeled("financial")),
    ("note", Schema.text()),
  ])

  time("one ticket, 100,000 times", ticket(1), schema, repeats: 100_000)
  tickets = "[{List.filled_by(200_000, n => ticket(n)).join(",")}]"
  time("200,000 tickets", tickets, Schema.list(schema))

  masked_notes = Schema.record([
    ("email", Schema.text().labeled("contact")),
    ("card", Schema.text().labeled("no rule")),
    ("note", Schema.text().labeled("financial")),
  ])

  time("one ticket with a masked note, 100,000 times", ticket(1), masked_notes, repeats: 100_000)
  time("200,000 tickets with masked notes", tickets, Schema.list(masked_notes))

  entries = List.filled_by(500_000, n => "\"customer{n}@example.com\":{n}").join(",")
  time("500,000 hidden keys", "\{{entries}}", Schema.map(Schema.number(), key_labels: ["contact"]))

  run = "a".repeat(10_000_000)
  time(
    "a near miss at every byte",
    json.object().put("email", run + "b").put("note", run).finish(),
    schema,
  )

  nested = List.filled_by(4000, n => json.quote("a".repeat(n))).join(",")
  time("4,000 echoes at every byte", "\{\"extra\":[{nested}],\"note\":\"{run}\"}", schema)

  escaped = `\u0061\u0061 \u0061%61%61+%61`.repeat(350_000)
  time(
    "escaped echoes from end to end",
    json.object().put("email", "aa a").put("note", escaped).finish(),
    schema,
  )

  by_pieces: List<Text> = ["contact", "financial"]
  time("one ticket by pieces, 100,000 times", ticket(1), schema, 100_000, by_pieces)
  time("200,000 tickets by pieces", tickets, Schema.list(schema), by_pieces: by_pieces)

  var rng = random.new(1)
  digits = List.filled_by(5_000_000, _ => "{rng.below(10)}")
  time(
    "a piece at every digit",
    json.object().put("email", digits.join("")).put("note", digits.join(" ")).finish(),
    schema,
    by_pieces: by_pieces,
  )
}
