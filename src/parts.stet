// The first pass: matches a document against its schema, and decides on each part's treatment.
import json { Tree }
import ./audience { Audience }
import ./schema { Field, Name, Schema }
import ./treatment { Treatment }

// A part's treatment is never less strict than that of the part around it.
internal data Part { treatment: Treatment, content: Content }

internal type Content =
  | null
  | bool(Bool)
  | number(json.Number)
  | text(Str)
  | record(List<Member>)
  // The schema has another kind of value here.
  | undescribed

internal type Member = field(read Name, Part) | undescribed

pub fn match_schema(value: Tree, schema: Schema, audience: Audience, outer: Treatment) -> Part {
  from value, schema

  treatment = audience.treatment_of(schema.labels, outer)
  content: Content = match (schema.shape, value) {
    (_, :null) => :null
    (:bool, :bool(flag)) => :bool(flag)
    (:number, :number(number)) => :number(number)
    (:text, :text(text)) => :text(text)
    (:record(fields), :object(members)) => match_record(members, fields, audience, treatment)
    else => :undescribed
  }

  Part { treatment, content }
}

fn match_record(
  object: json.Fields,
  fields: Map<Text, Field>,
  audience: Audience,
  outer: Treatment,
) -> Content {
  from object, fields

  var members = List<Member>()
  for at, name in object.names {
    members.push(match fields.get(name) {
      some(field) =>
        :field(field.name, match_schema(object.values[at], field.schema, audience, outer))
      none => :undescribed
    })
  }

  :record(members)
}
