// The first pass: matches a document against its schema, and decides on each part's treatment.
import json { Tree }
import ./audience { Audience }
import ./schema { Field, Name, Schema }
import ./treatment { Treatment }

// A part's treatment is never less strict than that of the part around it.
internal data Part { treatment: Treatment, content: Content }

internal type Content =
  | null
  | bool(Bool)
  | number(json.Number)
  | text(Str)
  | record(List<Member>)
  | list(List<Part>)
  | tuple(List<Part>)
  | map(List<Entry>)
  // The schema has another kind of value here.
  | undescribed

internal type Member = field(read Name, Part) | undescribed

// The key is text. It's dropped if the value is left out, and the value is dropped if the key is.
internal data Entry { key: Part, value: Part }

pub fn match_schema(value: Tree, schema: Schema, audience: Audience, outer: Treatment) -> Part {
  from value, schema

  treatment = audience.treatment_of(schema.labels, outer)
  content: Content = match (schema.shape, value) {
    (_, :null) => :null
    (:bool, :bool(flag)) => :bool(flag)
    (:number, :number(number)) => :number(number)
    (:text, :text(text)) => :text(text)
    (:record(fields), :object(members)) => match_record(members, fields, audience, treatment)
    (:list(item_schema), :list(items)) =>
      :list(items.map(item => match_schema(item, item_schema, audience, treatment)))
    (:tuple(schemas), :list(items)) if items.size == schemas.size => :tuple(
      List.filled_by(items.size, at => match_schema(items[at], schemas[at], audience, treatment))
    )
    (:map(key_labels, values), :object(entries)) =>
      match_map(entries, key_labels, values, audience, treatment)
    else => :undescribed
  }

  Part { treatment, content }
}

fn match_record(
  object: json.Fields,
  fields: Map<Text, Field>,
  audience: Audience,
  outer: Treatment,
) -> Content {
  from object, fields

  var members = List<Member>()
  for at, name in object.names {
    members.push(match fields.get(name) {
      some(field) =>
        :field(field.name, match_schema(object.values[at], field.schema, audience, outer))
      none => :undescribed
    })
  }

  :record(members)
}

fn match_map(
  object: json.Fields,
  key_labels: [Text],
  values: Schema,
  audience: Audience,
  outer: Treatment,
) -> Content {
  from object, values

  for_keys = audience.treatment_of(key_labels, outer)
  for_values: Treatment = if for_keys is :drop { :drop } else { outer }
  var entries = List<Entry>()
  for at, name in object.names {
    value = match_schema(object.values[at], values, audience, for_values)
    is_left_out = value.treatment is :drop or value.content is :undescribed
    key = Part { treatment: if is_left_out { :drop } else { for_keys }, content: :text(name) }
    entries.push(Entry { key, value })
  }

  :map(entries)
}
