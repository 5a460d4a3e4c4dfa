// Runs large and hostile documents through a build of the package. Each takes a second or so if the
// work is linear, and hours if it's quadratic, so the limit on CPU time is loose.
import json
import random
import redaction { Audience, Schema }
import tasks

data WrongCopy { title: Text }

fn support(by_pieces: [Text] = [], min_length: Size = 4) -> Audience {
  Audience(
    [("contact", :replace("[email]")), ("financial", :mask(4))],
    min_length,
    by_pieces: by_pieces,
  )
}

fn front_masks(loosely: [Text] = []) -> Audience {
  Audience(
    [("contact", :front_mask(3)), ("financial", :front_mask(1_000_000_000))],
    loosely: loosely,
  )
}

fn check(title: Str, source: Str, schema: Schema, expected: Str, audience: Audience = support()) {
  is_right = tasks.isolated(
    limits: tasks.Limits { cpu: :total(60s) },
    () => redaction.redact_json(source, schema, audience).document.json() == expected,
  )

  if not is_right { fail WrongCopy { title } }
}

fn many(item: fn(Int) -> Text) -> Text { List.filled_by(200_000, n => item(n)).join(",") }

fn subscript(n: Int) -> Text {
  var text = "{n}"
  for digit, small in "₀₁₂₃₄₅₆₇₈₉".char_list() { text = text.replace("{digit}", "{small}") }
  text
}

fn ticket(email: Str, card: Str, note: Str) -> Text {
  json.object().put("email", email).put("card", card).put("note", note).finish()
}

fn ticket_schema() -> Schema {
  Schema.record([
    ("email", Schema.text().labeled("contact")),
    ("card", Schema.text().labeled("financial")),
    ("note", Schema.text()),
  ])
}

fn main() {
  check_exact_echoes()
  check_escapes()
  check_loose_echoes()
  check_wrong_kinds()
  check_front_masks()
  check_cut_echoes()
  check_keys()
  check_rounds()
}

fn check_exact_echoes() {
  check(
    "tickets that each quote the one before",
    "[{many(n => ticket("c{n}@x.org", "{4_111_000_000 + n}0042", "see c{max(n - 1, 0)}@x.org"))}]",
    Schema.list(ticket_schema()),
    "[{many(_ => ticket("[email]", "****0042", "see [redacted]"))}]",
  )

  run = "a".repeat(5_000_000)
  check(
    "a near miss at every byte",
    ticket(run + "b", "", run),
    ticket_schema(),
    ticket("[email]", "****", run),
  )

  nested = List.filled_by(3000, n => json.quote("a".repeat(n))).join(",")
  check(
    "thousands of echoes at every byte",
    "\{\"extra\":[{nested}],\"note\":\"{run}\"}",
    ticket_schema(),
    `{"note":"[redacted]"}`,
  )
}

fn check_escapes() {
  escapes = `\u0061`.repeat(1_000_000) + "%61".repeat(1_000_000) + "+".repeat(1_000_000)
  check(
    "a near miss at every escape",
    ticket("a".repeat(1_000_000) + "b", "", escapes),
    ticket_schema(),
    ticket("[email]", "****", escapes),
  )

  broken = `\ud83d\u12%F0%9F%98%`.repeat(500_000)
  check(
    "an echo after millions of broken escapes",
    ticket("ann@x.org", "", broken + "ann%40x.org"),
    ticket_schema(),
    ticket("[email]", "****", broken + "[redacted]"),
  )

  check(
    "echoes that each reading finds in turn",
    ticket("A Lee", "", `A Lee\u0041 LeeA%20LeeA+Lee`.repeat(500_000)),
    ticket_schema(),
    ticket("[email]", "****", "[redacted]".repeat(2_000_000)),
  )
}

fn check_loose_echoes() {
  listing = support(by_pieces: ["contact", "financial"])
  check(
    "tickets that each quote the one before in capitals",
    "[{many(n => ticket("c{n}@x.org", "{4_111_000_000 + n}0042", "see C {max(n - 1, 0)} X ORG"))}]",
    Schema.list(ticket_schema()),
    "[{many(_ => ticket("[email]", "****0042", "see [redacted]"))}]",
    listing,
  )

  (words, gap) = ("a ".repeat(2_000_000), "-".repeat(2_000_000))
  check(
    "a near miss at every word",
    ticket(words + "b", "", words.upper_ascii()),
    ticket_schema(),
    ticket("[email]", "****", words.upper_ascii()),
    listing,
  )

  check(
    "overlapping echoes on both sides of a long gap",
    ticket("a ".repeat(500_000), "", "({words}{gap}{"%41+".repeat(1_000_000)})"),
    ticket_schema(),
    ticket("[email]", "****", "([redacted]+)"),
    listing,
  )

  var rng = random.new(1)
  digits = List.filled_by(1_000_000, _ => "{rng.below(10)}")
  for min_length in [4, 40, 400] {
    check(
      "a million pieces of one number, with a minimum length of {min_length}",
      ticket(digits.join(""), "", "({digits[1..].join(" ")})"),
      ticket_schema(),
      ticket("[email]", "****", "([redacted])"),
      support(by_pieces: ["contact"], min_length: min_length),
    )
  }
}

fn check_wrong_kinds() {
  wide = Schema.record(List.filled_by(100_000, n => ("f{n}", Schema.text().labeled("label {n}"))))
  check(
    "values that each fail to fit a huge schema",
    "[[{many(_ => `"Ann Leeson"`)}],\"Ms Leeson\"]",
    Schema.tuple([Schema.list(wide), Schema.text()]),
    `[[],"Ms [redacted]"]`,
    support(by_pieces: ["contact", "label 99999"]),
  )
}

fn check_front_masks() {
  (start, end) = ("é".repeat(2_000_000), "é".repeat(2_000_000) + "b")
  check(
    "a long start that's a near miss for its own covered end",
    ticket("", start + end, "({end})"),
    ticket_schema(),
    ticket("****", start + "****", "([redacted])"),
    front_masks(),
  )
}

fn check_cut_echoes() {
  nested = List.filled_by(3000, n => json.quote("a".repeat(n))).join(",")
  (run, escaped) = ("a".repeat(2_000_000), "%61".repeat(1_000_000))
  check(
    "a mask that cuts through millions of echoes, in two readings",
    "\{\"extra\":[{nested},\"{run}\"],\"card\":\"({escaped}{run}{escaped})\"}",
    ticket_schema(),
    `{"card":"([redacted]****"}`,
    front_masks(),
  )
}

fn check_keys() {
  check(
    "keys that all have an echo",
    "[\"hunter2\",\{{many(n => "\"hunter2 {n}\":{n}")}}]",
    Schema.tuple([Schema.bool(), Schema.map(Schema.number())]),
    "[null,\{{many(n => "\"[redacted] {n}#{n}\":{n}")}}]",
  )

  check(
    "keys that are their own positions",
    "\{{many(n => "\"{n}\":true")}}",
    Schema.map(Schema.bool(), key_labels: ["contact"]),
    "\{{many(n => "\"[email]₍{subscript(n)}₎\":true")}}",
  )

  check(
    "keys that all start alike, under a listed label",
    "\{{many(n => "\"10.0.0.{n}\":true")}}",
    Schema.map(Schema.bool(), key_labels: ["contact"]),
    "\{{many(n => "\"10.****₍{subscript(n)}₎\":true")}}",
    front_masks(loosely: ["contact"]),
  )
}

fn check_rounds() {
  stars = Audience([], marker: "***", loosely: ["contact", "financial"])
  check(
    "echoes that each take four rounds",
    ticket("Ann Lee", "Marie", "To Ann Ann Ann Marie Lee Lee Lee. ".repeat(200_000)),
    ticket_schema(),
    json.object().put("note", "To ***. ".repeat(200_000)).finish(),
    stars,
  )

  check(
    "an echo that would take half a million rounds",
    ticket("Ann Lee", "Marie", "Ann ".repeat(500_000) + "Marie" + " Lee".repeat(500_000)),
    ticket_schema(),
    `{"note":"█"}`,
    stars,
  )

  // Four rounds of this marker would make the note 10,000 times as long.
  letters = "[redacted]".char_list().map(char => "\"{char}\"").join(",")
  check(
    "a marker whose every character is hidden",
    "\{\"extra\":[{letters},\"██\"],\"note\":\"{"a".repeat(1 << 22)}\"}",
    ticket_schema(),
    `{"note":"█"}`,
    support(min_length: 1),
  )
}
