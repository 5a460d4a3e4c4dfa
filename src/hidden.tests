import json
import ./audience { Audience }
import ./parts
import ./schema { Schema }

// Returns the texts to search for loosely, and then those to search for by pieces.
fn listed(source: Str, schema: Schema) -> (Text, Text) {
  audience = Audience(
    [("loose", :keep), ("pieces", :keep), ("mask", :mask(2))],
    loosely: ["loose"],
    by_pieces: ["pieces"],
  )

  document = json.parse(source).tree()
  root = parts.match_document(document, schema, audience)
  found = hidden_texts(root)
  (found.loose.sorted().join(" "), found.pieces.sorted().join(" "))
}

fn text(labels: [Str]) -> Schema {
  var schema = Schema.text()
  for label in labels { schema = schema.labeled(label) }
  schema
}

test "a listed label reaches what any label hides, and hides nothing itself" {
  inside = Schema.tuple([text([]), text(["drop"]), text(["drop", "pieces"]), text(["mask"])])
  expect listed(`["a","b","c","defg"]`, inside.labeled("loose")) == ("b c de defg", "c")
  expect listed(`["a","b"]`, Schema.tuple([text([]), text(["loose"])]).labeled("drop")) == ("b", "")
}

test "a listed label reaches what's undescribed, with its names" {
  record = Schema.record([("known", text(["pieces"]))])
  expect listed(`{"known":[1,{"a":"b"}],"c":{"d":2}}`, record.labeled("loose"))
    == ("1 2 a b c d", "1 a b")

  // The field's label reaches a value that isn't a record, but not another field.
  expect listed(`["a"]`, record) == ("a", "a")
  expect listed(`{"b":"a"}`, record) == ("", "")
}

test "a key and its value don't share listed labels, though one is dropped with the other" {
  expect listed(`{"a":"b"}`, Schema.map(text([]), key_labels: ["loose", "drop"])) == ("a", "")
  expect listed(`{"a":"b"}`, Schema.map(text(["loose", "drop"]))) == ("b", "")
  expect listed(`{"a":"b"}`, Schema.map(text(["drop"]), key_labels: ["loose"])) == ("a", "")
  expect listed(`{"a":"b"}`, Schema.map(text(["drop"])).labeled("pieces")) == ("a b", "a b")
}

test "a case's listed label reaches its value, or its name if it has none" {
  variant = Schema.variant([("a", text(["pieces"]))]).labeled(each("drop", "mask"))
  expect listed(`{"a":"b"}`, variant) == ("b", "b")
  expect listed(`"a"`, variant) == ("a", "a")
  expect listed(`{"a":"b"}`, variant.labeled("loose")) == ("a b", "b")

  tagged = Schema.tagged("tag", [("a", [("field", text([]))])]).labeled("drop").labeled("loose")
  expect listed(`{"tag":"a","field":"b"}`, tagged) == ("a b", "")
}
