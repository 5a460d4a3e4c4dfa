// The first pass: matches a document against its schema, and decides on each part's handling.
//
// In each function, `own` is the handling of the value that it's given, with that value's labels.
// `outer` is the handling of what's around the value, without them.

part proofs/parts

import json { Tree }
import ./audience { Audience }
import ./breadth { Breadth }
import ./handling { Handling }
import ./schema { Field, Name, Schema, is_filed_by_name }
import ./treatment { Treatment }
import ./spec/places { Place }

// A part's treatment is never less strict than that of the part around it, nor its search narrower.
internal data Part { handling: Handling, content: Content }

internal type Content =
  | null
  | bool(Bool)
  | number(read json.Number)
  | text(Str)
  | record(List<Member>)
  | list(List<Part>)
  | tuple(List<Part>)
  | map(List<Entry>)
  // A case with a value. Its name comes from the document, so it's text like any other.
  | case(Box<Entry>)
  // Holds a case, the name of one, or a record with a tag.
  | variant(Box<Part>)
  // The schema has another kind of value here, or doesn't list this case.
  | undescribed(read Tree)

internal type Member = field(read Name, Part) | undescribed(Str, read Tree)

// The key is text. It's dropped if the value is left out, and the value is dropped if the key is.
internal data Entry { key: Part, item: Part }

pub fn match_document(document: Tree, schema: Schema, audience: Audience) -> Part {
  from document, schema

  match_schema(document, schema, audience, Handling { treatment: :keep, breadth: :exact })
}

fn match_schema(value: Tree, schema: Schema, audience: Audience, outer: Handling) -> Part {
  from value, schema
  claim stands_for(result, value, place_in(outer, schema, audience))

  if schema.shape is :variant(_) | :tagged(_, _) and value is not :null {
    return match_variant(value, schema, audience, outer)
  }

  own = outer.with_labels(schema.labels, audience)
  content: Content = match (schema.shape, value) {
    (_, :null) => :null
    (:bool, :bool(flag)) => :bool(flag)
    (:number, :number(number)) => :number(number)
    (:text, :text(text)) => :text(text)
    (:record(fields), :object(members)) => match_record(members, fields, audience, own)
    (:list(item_schema), :list(items)) =>
      :list(items.map(item => match_schema(item, item_schema, audience, own)))
    (:tuple(schemas), :list(items)) if items.size == schemas.size =>
      :tuple(List.filled_by(items.size, at => match_schema(items[at], schemas[at], audience, own)))
    (:map(key_labels, values), :object(entries)) =>
      match_map(entries, key_labels, values, audience, own)
    else => return misfit(value, schema, audience, own)
  }

  Part { handling: own, content }
}

// A value that doesn't fit may hold what any part of its schema was meant for.
fn misfit(value: Tree, schema: Schema, audience: Audience, take own: Handling) -> Part {
  from value

  widest = audience.breadth_among(schema.inner_labels, own.breadth)
  Part { handling: Handling { ..own, breadth: widest }, content: :undescribed(value) }
}

fn match_record(
  object: json.Fields,
  fields: Map<Text, Field>,
  audience: Audience,
  own: Handling,
) -> Content {
  from object, fields
  proved require is_filed_by_name(fields)
  claim result is :record(members)
    and members.size == object.names.size
    and every at in 0..members.size {
      is_member(members[at], object.names[at], object.values[at], fields, audience, own)
    }

  var members = List<Member>()
  for at, name in object.names {
    members.push(match fields.get(name) {
      some(field) =>
        :field(field.name, match_schema(object.values[at], field.schema, audience, own))
      none => :undescribed(name, object.values[at])
    })
  }

  :record(members)
}

fn match_map(
  object: json.Fields,
  key_labels: [Text],
  values: Schema,
  audience: Audience,
  own: Handling,
) -> Content {
  from object, values
  claim result is :map(entries)
    and entries.size == object.names.size
    and every at in 0..entries.size {
      is_entry(
        entries[at],
        object.names[at],
        object.values[at],
        place_in(own, values, audience),
        audience.treatment_of(key_labels, own.treatment),
        audience.breadth_of(key_labels, own.breadth),
      )
    }

  for_keys = own.with_labels(key_labels, audience)
  for_values = if for_keys.treatment is :drop { own.dropped() } else { own }
  var entries = List<Entry>()
  for at, name in object.names {
    item = match_schema(object.values[at], values, audience, for_values)
    is_left_out = item.handling.treatment is :drop or item.content is :undescribed(_)
    handling = if is_left_out { for_keys.dropped() } else { for_keys }
    entries.push(Entry { key: Part { handling, content: :text(name) }, item })
  }

  :map(entries)
}

fn match_variant(value: Tree, schema: Schema, audience: Audience, outer: Handling) -> Part {
  from value, schema
  proved require schema.shape is :variant(_) | :tagged(_, _) and value is not :null
  claim stands_for(result, value, place_in(outer, schema, audience))

  // A case that has no value has only its name for its labels to hide.
  var own = outer.with_labels(schema.labels, audience)
  if schema.shape is :variant(cases) and value is :text(name) and cases.get(name) is some(case) {
    own = own.with_labels(case.labels, audience)
  }

  // A mask shows nothing of a variant, since its fields' names would tell which case it is.
  for_case = if own.treatment is :mask(_) | :front_mask(_) { own.dropped() } else { own }
  content =
    match_case(value, schema, audience, for_case) else return misfit(value, schema, audience, own)

  Part { handling: own, content: :variant(Box.of(Part { handling: for_case, content })) }
}

// Returns none if the value isn't one of the schema's cases. `own` is the handling of the case.
fn match_case(value: Tree, schema: Schema, audience: Audience, own: Handling) -> Content? {
  from value, schema
  proved require schema.shape is :variant(_) | :tagged(_, _) and value is not :null
  claim every outer: Handling {
    place = place_in(outer, schema, audience)
    match result {
      some(content) => place.fits(value)
        and if own.treatment == place.inner(value) and own.breadth == place.breadth(value) {
          is_content_of(content, value, place)
        }
      none => not place.fits(value)
    }
  }

  match (schema.shape, value) {
    (:variant(cases), :text(name)) if cases.has(name) => :text(name)
    (:variant(cases), :object(object)) if object.names.size == 1 => {
      name = object.names[0]
      item = match_schema(object.values[0], try cases.get(name), audience, own)
      :case(Box.of(Entry { key: Part { handling: own, content: :text(name) }, item }))
    }
    (:tagged(tag, cases), :object(object)) => {
      fields = try cases.get(try value.get(tag)?.as_text())
      match_record(object, fields, audience, own)
    }
    else => none
  }
}
