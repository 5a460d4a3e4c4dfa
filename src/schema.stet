// Describes what a document may hold, and labels its private parts. Null fits every schema.

pub type Schema {
  internal readonly shape: Shape,
  internal readonly labels: List<Text> = [],
  // These are gathered once, or each value that doesn't fit would cost a walk through the schema.
  internal readonly inner_labels: Set<Text> = Set(),
}
  claim every label: Text { @inner_labels.has(label) == has_label_inside(@shape, label) }
  claim if @shape is :record(fields) { is_filed_by_name(fields) }
  claim if @shape is :tagged(_, cases) {
    every _, fields in cases { is_filed_by_name(fields) }
  }

internal type Shape =
  | text
  | number
  | bool
  | record(Map<Text, Field>)
  | list(Box<Schema>)
  | tuple(List<Schema>)
  | map(key_labels: List<Text>, values: Box<Schema>)
  | variant(Map<Text, Schema>)
  // Each case is a record, whose fields include the tag.
  | tagged(tag: Text, cases: Map<Text, Map<Text, Field>>)

internal type Field { internal name: Name, internal schema: Schema }

// A field's name as the schema gives it. Only this module can make one, so a path that's built from
// Names can't quote a document.
internal type Name { internal readonly text: Text }

pub fn Schema.text() -> Schema {
  claim result.shape is :text and result.labels.is_empty()

  Schema { shape: :text }
}

pub fn Schema.number() -> Schema {
  claim result.shape is :number and result.labels.is_empty()

  Schema { shape: :number }
}

pub fn Schema.bool() -> Schema {
  claim result.shape is :bool and result.labels.is_empty()

  Schema { shape: :bool }
}

// An object with these fields, any of which may be missing. No name may be given twice.
pub fn Schema.record(take fields: List<(Text, Schema)>) -> Schema {
  claim result.shape is :record(found)
    and are_fields(found, old fields)
    and result.labels.is_empty()

  of_shape(:record(by_name(fields)))
}

pub fn Schema.list(take items: Schema) -> Schema {
  claim identical(result.shape, Shape.list(Box.of(old items))) and result.labels.is_empty()

  of_shape(:list(Box.of(items)))
}

// An array of exactly these items, each with its own schema.
pub fn Schema.tuple(take items: List<Schema>) -> Schema {
  claim identical(result.shape, Shape.tuple(old items)) and result.labels.is_empty()

  of_shape(:tuple(items))
}

// An object whose names are data. They're treated as text that has the labels in `key_labels`.
pub fn Schema.map(take values: Schema, take key_labels: List<Text> = []) -> Schema {
  claim identical(result.shape, Shape.map(old key_labels, Box.of(old values)))
    and result.labels.is_empty()

  of_shape(:map(key_labels, Box.of(values)))
}

// One of these cases, written as `{"card": value}`, or as `"cash"` if it has no value. That's how
// `json.encode` writes a variant by default. A case's labels apply to its value, or to its name if
// it has none.
pub fn Schema.variant(take cases: List<(Text, Schema)>) -> Schema {
  require has_distinct_names(cases)
  claim result.shape is :variant(found)
    and result.labels.is_empty()
    and (every (name, _) in old cases { found.has(name) })
    and every name, schema in found {
      any case in old cases { case.0 == name and identical(case.1, schema) }
    }

  of_shape(:variant(Map.of_pairs(cases)))
}

// An object whose member `tag` names one of these cases, as in `{"type": "card", "number": "…"}`.
// Each case lists its other fields.
pub fn Schema.tagged(take tag: Text, take cases: List<(Text, List<(Text, Schema)>)>) -> Schema {
  require has_distinct_names(cases)
  claim result.shape is :tagged(found_tag, found)
    and found_tag == old tag
    and result.labels.is_empty()
    and (every (name, _) in old cases { found.has(name) })
    and every name, fields in found {
      any case in old cases {
        case.0 == name and are_fields(fields, case.1 + [(old tag, Schema { shape: :text })])
      }
    }

  var records = Map<Text, Map<Text, Field>>()
  for (name, fields) in take cases { records[name] = by_name(fields + [(tag, Schema.text())]) }
  of_shape(:tagged(tag, records))
}

// Adds a label, which applies to the value and to everything inside it.
pub fn Schema.labeled(take self, take label: Text) -> Schema {
  claim identical(result.shape, old @shape) and result.labels == old @labels + [old label]

  Schema { shape: @shape, labels: @labels + [label], inner_labels: @inner_labels }
}

fn of_shape(take shape: Shape) -> Schema {
  proved require if shape is :record(fields) { is_filed_by_name(fields) }
  proved require if shape is :tagged(_, cases) {
    every _, fields in cases { is_filed_by_name(fields) }
  }

  inner_labels = labels_inside(shape)
  Schema { shape, inner_labels }
}

fn labels_inside(shape: Shape) -> Set<Text> {
  claim every label: Text { result.has(label) == has_label_inside(shape, label) }

  var labels = Set<Text>()
  match shape {
    :text | :number | :bool => {}
    :list(items) => add_labels(edit labels, items)
    :map(key_labels, values) => {
      labels.extend(key_labels)
      add_labels(edit labels, values)
    }
    :tuple(items) => for item in items { add_labels(edit labels, item) }
    :variant(cases) => for _, case in cases { add_labels(edit labels, case) }
    :record(fields) => add_field_labels(edit labels, fields)
    :tagged(_, cases) => for _, fields in cases { add_field_labels(edit labels, fields) }
  }

  labels
}

fn add_field_labels(edit labels: Set<Text>, fields: Map<Text, Field>) {
  claim every label: Text {
    labels.has(label)
      == ((old labels).has(label) or any _, field in fields { has_label(field.schema, label) })
  }

  for _, field in fields { add_labels(edit labels, field.schema) }
}

fn add_labels(edit labels: Set<Text>, schema: Schema) {
  claim every label: Text {
    labels.has(label) == ((old labels).has(label) or has_label(schema, label))
  }

  labels.extend(schema.labels)
  labels.add_all(schema.inner_labels)
}

// If a name could be described twice, one description would silently lose its labels.
fn has_distinct_names<T>(pairs: [(Text, T)]) -> Bool {
  Set.of(pairs.map(pair => pair.0)).size == pairs.size
}

fn by_name(take fields: List<(Text, Schema)>) -> Map<Text, Field> {
  require has_distinct_names(fields)
  claim is_filed_by_name(result) and are_fields(result, old fields)

  var found = Map<Text, Field>()
  for (text, schema) in take fields { found[text] = Field { name: Name { text }, schema } }
  found
}

internal spec fn is_filed_by_name(fields: Map<Text, Field>) -> Bool {
  every name, field in fields { field.name.text == name }
}

// The map describes just the names that were given, and each by a schema that was given for it.
spec fn are_fields(found: Map<Text, Field>, given: [(Text, Schema)]) -> Bool {
  (every (name, _) in given { found.has(name) }) and every name, field in found {
    any pair in given { pair.0 == name and identical(pair.1, field.schema) }
  }
}

// Whether the label is on some value or key inside a value of this shape, at any depth.
internal spec fn has_label_inside(shape: Shape, label: Str) -> Bool {
  match shape {
    :text | :number | :bool => false
    :list(items) => has_label(items, label)
    :map(key_labels, values) => key_labels.has(label) or has_label(values, label)
    :tuple(items) => any item in items { has_label(item, label) }
    :variant(cases) => any _, case in cases { has_label(case, label) }
    :record(fields) => any _, field in fields { has_label(field.schema, label) }
    :tagged(_, cases) => any _, fields in cases {
      any _, field in fields { has_label(field.schema, label) }
    }
  }
}

internal spec fn has_label(schema: Schema, label: Str) -> Bool {
  schema.labels.has(label) or has_label_inside(schema.shape, label)
}
