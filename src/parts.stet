// The first pass: matches a document against its schema, and decides on each part's treatment.

part proofs/parts

import json { Tree }
import ./audience { Audience }
import ./breadth { Breadth }
import ./places { Place }
import ./schema { Field, Name, Schema, is_filed_by_name }
import ./treatment { Treatment }

// A part's treatment is never less strict than that of the part around it, nor its search narrower.
internal data Part { treatment: Treatment, breadth: Breadth, content: Content }

internal type Content =
  | null
  | bool(Bool)
  | number(read json.Number)
  | text(Str)
  | record(List<Member>)
  | list(List<Part>)
  | tuple(List<Part>)
  | map(List<Entry>)
  // A case with a value. Its name comes from the document, so it's text like any other.
  | case(Box<Entry>)
  // Holds a case, the name of one, or a record with a tag.
  | variant(Box<Part>)
  // The schema has another kind of value here, or doesn't list this case.
  | undescribed(read Tree)

internal type Member = field(read Name, Part) | undescribed(Str, read Tree)

// The key is text. It's dropped if the value is left out, and the value is dropped if the key is.
internal data Entry { key: Part, item: Part }

pub fn match_schema(
  value: Tree,
  schema: Schema,
  audience: Audience,
  outer: Treatment,
  outer_breadth: Breadth,
) -> Part {
  from value, schema
  claim stands_for(result, value, Place { schema, audience, outer, outer_breadth })

  treatment = audience.treatment_of(schema.labels, outer)
  breadth = audience.breadth_of(schema.labels, outer_breadth)
  content: Content = match (schema.shape, value) {
    (_, :null) => :null
    (:bool, :bool(flag)) => :bool(flag)
    (:number, :number(number)) => :number(number)
    (:text, :text(text)) => :text(text)
    (:record(fields), :object(members)) =>
      match_record(members, fields, audience, treatment, breadth)
    (:list(item_schema), :list(items)) =>
      :list(items.map(item => match_schema(item, item_schema, audience, treatment, breadth)))
    (:tuple(schemas), :list(items)) if items.size == schemas.size => :tuple(
      List.filled_by(
        items.size,
        at => match_schema(items[at], schemas[at], audience, treatment, breadth),
      )
    )
    (:map(key_labels, values), :object(entries)) =>
      match_map(entries, key_labels, values, audience, treatment, breadth)
    (:variant(_) | :tagged(_, _), _) =>
      return match_variant(value, schema, audience, treatment, breadth)
    else => return misfit(value, schema, audience, treatment, breadth)
  }

  Part { treatment, breadth, content }
}

// A value that doesn't fit may hold what any part of its schema was meant for.
fn misfit(
  value: Tree,
  schema: Schema,
  audience: Audience,
  treatment: Treatment,
  breadth: Breadth,
) -> Part {
  from value

  widest = audience.breadth_among(schema.inner_labels, breadth)
  Part { treatment, breadth: widest, content: :undescribed(value) }
}

fn match_record(
  object: json.Fields,
  fields: Map<Text, Field>,
  audience: Audience,
  outer: Treatment,
  breadth: Breadth,
) -> Content {
  from object, fields
  proved require is_filed_by_name(fields)
  claim result is :record(members)
    and members.size == object.names.size
    and every at in 0..members.size {
      is_member(members[at], object.names[at], object.values[at], fields, audience, outer, breadth)
    }

  var members = List<Member>()
  for at, name in object.names {
    members.push(match fields.get(name) {
      some(field) =>
        :field(field.name, match_schema(object.values[at], field.schema, audience, outer, breadth))
      none => :undescribed(name, object.values[at])
    })
  }

  :record(members)
}

fn match_map(
  object: json.Fields,
  key_labels: [Text],
  values: Schema,
  audience: Audience,
  outer: Treatment,
  breadth: Breadth,
) -> Content {
  from object, values
  claim result is :map(entries)
    and entries.size == object.names.size
    and every at in 0..entries.size {
      is_entry(
        entries[at],
        object.names[at],
        object.values[at],
        Place { schema: values, audience, outer, outer_breadth: breadth },
        audience.treatment_of(key_labels, outer),
        audience.breadth_of(key_labels, breadth),
      )
    }

  for_keys = audience.treatment_of(key_labels, outer)
  for_values: Treatment = if for_keys is :drop { :drop } else { outer }
  key_breadth = audience.breadth_of(key_labels, breadth)
  var entries = List<Entry>()
  for at, name in object.names {
    item = match_schema(object.values[at], values, audience, for_values, breadth)
    is_left_out = item.treatment is :drop or item.content is :undescribed(_)
    key = Part {
      treatment: if is_left_out { :drop } else { for_keys },
      breadth: key_breadth,
      content: :text(name),
    }

    entries.push(Entry { key, item })
  }

  :map(entries)
}

fn match_variant(
  value: Tree,
  schema: Schema,
  audience: Audience,
  outer: Treatment,
  outer_breadth: Breadth,
) -> Part {
  from value, schema
  proved require schema.shape is :variant(_) | :tagged(_, _) and value is not :null

  // Both outer values already have the variant's own labels, on top of whatever is around it.
  claim every around: Treatment {
    every wide: Breadth {
      if audience.treatment_of(schema.labels, around) == outer
          and audience.breadth_of(schema.labels, wide) == outer_breadth {
        stands_for(result, value, Place { schema, audience, outer: around, outer_breadth: wide })
      }
    }
  }

  // A case that has no value has only its name for its labels to hide.
  (treatment, breadth) = if schema.shape is :variant(cases)
      and value is :text(name)
      and cases.get(name) is some(case) {
    (audience.treatment_of(case.labels, outer), audience.breadth_of(case.labels, outer_breadth))
  } else {
    (outer, outer_breadth)
  }

  // A mask shows nothing of a variant, since its fields' names would tell which case it is.
  inner: Treatment = if treatment is :mask(_) | :front_mask(_) { :drop } else { treatment }
  case = match_case(value, schema, audience, inner, breadth)
    else return misfit(value, schema, audience, treatment, breadth)

  Part {
    treatment,
    breadth,
    content: :variant(Box.of(Part { treatment: inner, breadth, content: case })),
  }
}

// Returns none if the value isn't one of the schema's cases.
fn match_case(
  value: Tree,
  schema: Schema,
  audience: Audience,
  treatment: Treatment,
  breadth: Breadth,
) -> Content? {
  from value, schema
  proved require schema.shape is :variant(_) | :tagged(_, _) and value is not :null
  claim every around: Treatment {
    every wide: Breadth {
      place = Place { schema, audience, outer: around, outer_breadth: wide }
      match result {
        some(content) => place.fits(value)
          and if place.inner(value) == treatment and place.breadth(value) == breadth {
            is_content_of(content, value, place)
          }
        none => not place.fits(value)
      }
    }
  }

  match (schema.shape, value) {
    (:variant(cases), :text(name)) if cases.has(name) => :text(name)
    (:variant(cases), :object(object)) if object.names.size == 1 => {
      name = object.names[0]
      inside = match_schema(object.values[0], try cases.get(name), audience, treatment, breadth)
      :case(Box.of(Entry { key: Part { treatment, breadth, content: :text(name) }, item: inside }))
    }
    (:tagged(tag, cases), :object(object)) => {
      fields = try cases.get(try value.get(tag)?.as_text())
      match_record(object, fields, audience, treatment, breadth)
    }
    else => none
  }
}
