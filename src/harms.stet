// What must never happen to a user, said without the rules in places.stet and copies.stet, and why
// those rules prevent it. If one of them is loosened by mistake, a proof here should fail.
import json { Tree }
import ./copies { are_items, are_members, is_copy_or_null }
import ./places { Place }
import ./schema { Schema }
import ./secrets { Job }

// Whether the text can be read in a text, a number or a key of the tree, at any depth. The names
// that the schema gives to fields are exempt.
pub spec fn shows(tree: Tree, text: Str, schema: Schema) -> Bool {
  match tree {
    :null | :bool(_) => false
    :number(number) => number.source.contains(text)
    :text(shown) => shown.contains(text)
    :list(items) => any item in items { shows(item, text, schema) }
    :object(object) => (any value in object.values { shows(value, text, schema) })
      or any name in object.names { name.contains(text) and not has_field(schema, name) }
  }
}

// Whether some record in the schema has a field of this name.
pub spec fn has_field(schema: Schema, name: Str) -> Bool {
  match schema.shape {
    :text | :number | :bool => false
    :list(inner) | :map(_, inner) => has_field(inner, name)
    :tuple(items) => any item in items { has_field(item, name) }
    :variant(cases) => any _, case in cases { has_field(case, name) }
    :record(fields) => fields.has(name) or any _, field in fields { has_field(field.schema, name) }
    :tagged(_, cases) => any _, fields in cases {
      fields.has(name) or any _, field in fields { has_field(field.schema, name) }
    }
  }
}

pub spec fn is_within(place: Place, job: Job) -> Bool {
  every name: Text {
    if has_field(place.schema, name) { has_field(job.schema, name) }
  }
}

pub proof fn copy_shows_nothing_hidden(
  copied: Tree,
  value: Tree,
  place: Place,
  job: Job,
  text: Str,
) {
  require is_copy_or_null(copied, value, place, job), is_within(place, job), job.forbids(text)
  claim not shows(copied, text, job.schema)
  decreases (value.weight(), 1, 0)

  if copied is :list(copies) and value is :list(items) {
    items_show_nothing_hidden(copies, value, items.size, place, job, text)
  }

  if copied is :object(copies) and value is :object(members) {
    members_show_nothing_hidden(
      copies.names, copies.values, value, members.names.size, place, job, text,
    )
  }
}

proof fn items_show_nothing_hidden(
  copies: [Tree],
  list: Tree,
  count: Int,
  place: Place,
  job: Job,
  text: Str,
) {
  require are_items(copies, list, count, place, job), is_within(place, job), job.forbids(text)
  claim every copied in copies { not shows(copied, text, job.schema) }
  decreases (list.weight(), 0, max(count, 0))

  (at, last) = (count - 1, copies.size - 1)
  if list is :list(items) and 0 <= at < items.size {
    if are_items(copies, list, at, place, job) {
      items_show_nothing_hidden(copies, list, at, place, job, text)
    } else {
      copy_shows_nothing_hidden(copies[last], items[at], place.item(list, at), job, text)
      items_show_nothing_hidden(copies[..last], list, at, place, job, text)
    }
  }
}

proof fn members_show_nothing_hidden(
  names: [Text],
  copies: [Tree],
  object: Tree,
  count: Int,
  place: Place,
  job: Job,
  text: Str,
) {
  require are_members(names, copies, object, count, place, job),
    is_within(place, job),
    job.forbids(text)
  claim every copied in copies { not shows(copied, text, job.schema) }
  claim every name in names { job.allows(name) or has_field(job.schema, name) }
  decreases (object.weight(), 0, max(count, 0))

  (at, last) = (count - 1, names.size - 1)
  if object is :object(members) and 0 <= at < members.names.size {
    if are_members(names, copies, object, at, place, job) {
      members_show_nothing_hidden(names, copies, object, at, place, job, text)
    } else if place.member(object, members.names[at]) is some(inner) {
      copy_shows_nothing_hidden(copies[last], members.values[at], inner, job, text)
      members_show_nothing_hidden(names[..last], copies[..last], object, at, place, job, text)
    }
  }
}
