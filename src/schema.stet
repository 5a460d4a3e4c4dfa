// Describes what a document may hold, and labels its private parts. Null fits every schema.

pub type Schema { internal shape: Shape, internal labels: List<Text> = [] }

internal type Shape =
  | text
  | number
  | bool
  | record(Map<Text, Field>)
  | list(Box<Schema>)
  | tuple(List<Schema>)
  | map(key_labels: List<Text>, values: Box<Schema>)

internal type Field { internal name: Name, internal schema: Schema }

// A field's name as the schema gives it. Only this module can make one, so a path that's built from
// Names can't quote a document.
internal type Name { internal readonly text: Text }

pub fn Schema.text() -> Schema { Schema { shape: :text } }
pub fn Schema.number() -> Schema { Schema { shape: :number } }
pub fn Schema.bool() -> Schema { Schema { shape: :bool } }

// An object with these fields, any of which may be missing.
pub fn Schema.record(take fields: List<(Text, Schema)>) -> Schema {
  require has_distinct_names(fields)

  Schema { shape: :record(by_name(fields)) }
}

pub fn Schema.list(take items: Schema) -> Schema { Schema { shape: :list(Box.of(items)) } }

// An array of exactly these items, each with its own schema.
pub fn Schema.tuple(take items: List<Schema>) -> Schema { Schema { shape: :tuple(items) } }

// An object whose names are data. They're treated as text that has the labels in `key_labels`.
pub fn Schema.map(take values: Schema, take key_labels: List<Text> = []) -> Schema {
  Schema { shape: :map(key_labels, Box.of(values)) }
}

// Adds a label, which applies to the value and to everything inside it.
pub fn Schema.labeled(take self, take label: Text) -> Schema {
  Schema { shape: @shape, labels: @labels + [label] }
}

// If a name could be described twice, one description would silently lose its labels.
pub fn has_distinct_names<T>(pairs: [(Text, T)]) -> Bool {
  Set.of(pairs.map(pair => pair.0)).size == pairs.size
}

fn by_name(take fields: List<(Text, Schema)>) -> Map<Text, Field> {
  var found = Map<Text, Field>()
  for (text, schema) in take fields { found[text] = Field { name: Name { text }, schema } }
  found
}
