// Prints one order as the support team may see it, and then as it may go into a log.
import json
import redaction { Audience, Schema }

const order = `
  {
    "id": 1042,
    "customer": {"name": "Ann Lee", "emails": ["ann@example.com"]},
    "payment": {"type": "card", "number": "4111222233334444"},
    "gift_notes": {"bo@example.com": "Happy birthday, from Ann Lee"},
    "comment": "Ann Lee says 4111222233334444 was charged twice, in session s-77f3a9.",
    "session_token": "s-77f3a9"
  }
  `

fn order_schema() -> Schema {
  Schema.record([
    ("id", Schema.number()),
    (
      "customer",
      Schema.record([
        ("name", Schema.text().labeled("name")),
        ("emails", Schema.list(Schema.text().labeled("contact"))),
      ]),
    ),
    (
      "payment",
      Schema.tagged("type", [
        ("card", [("number", Schema.text().labeled("financial"))]),
        ("cash", []),
      ]),
    ),
    ("gift_notes", Schema.map(Schema.text(), key_labels: ["contact"])),
    ("comment", Schema.text()),
  ])
}

fn main() {
  schema = order_schema()
  support = Audience([("name", :keep), ("contact", :replace("[email]")), ("financial", :mask(4))])
  logs = Audience([("name", :replace("[name]")), ("contact", :drop), ("financial", :drop)])
  for (title, audience) in [("Support", support), ("Logs", logs)] {
    safe = redaction.redact_json(order, schema, audience)
    Console.print("{title}:\n{safe.document.json()}\n{json.encode(safe.report)}")
  }
}
