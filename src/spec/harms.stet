// Defines the harms that the claims rule out, without the rules in places.stet, secrets.stet and
// copy_rules.stet. If one of those is loosened by mistake, a proof about these should fail.

part proofs/harms

import json { Tree }
import ../audience { Audience }
import ../breadth { Breadth }
import ../schema { Field, Schema, has_label }
import ../treatment { Treatment, is_as_strict }
import ./copy_rules { are_items, are_members, is_copy_or_null, is_open, treated }
import ./places { Place }
import ./secrets { HiddenText, Job, Secret, hides, holds, is_searched_for, is_withheld, spells }

// Whether the secret can be read in a text, a number or a key of the tree, at any depth and in any
// reading. The names that the schema gives to fields are exempt.
pub spec fn shows(tree: Tree, secret: Secret, schema: Schema) -> Bool {
  match tree {
    :null | :bool(_) => false
    :number(number) => spells(number.source, secret)
    :text(shown) => spells(shown, secret)
    :list(items) => any item in items { shows(item, secret, schema) }
    :object(object) => (any value in object.values { shows(value, secret, schema) })
      or any name in object.names { spells(name, secret) and not has_field(schema, name) }
  }
}

// Whether some record in the schema has a field of this name.
pub spec fn has_field(schema: Schema, name: Str) -> Bool {
  match schema.shape {
    :text | :number | :bool => false
    :list(inner) | :map(_, inner) => has_field(inner, name)
    :tuple(items) => any item in items { has_field(item, name) }
    :variant(cases) => any _, case in cases { has_field(case, name) }
    :record(fields) => fields.has(name) or any _, field in fields { has_field(field.schema, name) }
    :tagged(_, cases) => any _, fields in cases {
      fields.has(name) or any _, field in fields { has_field(field.schema, name) }
    }
  }
}

// Whether the text is a text or a number somewhere inside a value that has a label which the
// audience may not see in full, or inside a field that its record doesn't have.
pub spec fn is_private(text: Str, value: Tree, schema: Schema, audience: Audience) -> Bool {
  decreases (value.weight(), 1)

  if audience.treatment_of(schema.labels) is not :keep { return has_value(value, text) }

  match (schema.shape, value) {
    (:list(inner), :list(items)) => any item in items { is_private(text, item, inner, audience) }
    (:tuple(schemas), :list(items)) => any at in 0..min(items.size, schemas.size) {
      is_private(text, items[at], schemas[at], audience)
    }
    (:map(_, inner), :object(object)) => any item in object.values {
      is_private(text, item, inner, audience)
    }
    (:variant(cases), :object(object)) => any at, name in object.names {
      cases.get(name) is some(case) and is_private(text, object.values[at], case, audience)
    }
    (:record(fields), _) => is_in_private_field(text, value, fields, audience)
    (:tagged(tag, cases), _) => value.member_named(tag) is some(:text(name))
      and cases.get(name) is some(fields)
      and is_in_private_field(text, value, fields, audience)
    else => false
  }
}

// Whether the text is private, and is inside a value that has one of the listed labels, or is
// inside one that doesn't fit a schema which has such a label anywhere. This only looks for those
// through lists, tuples, maps and records.
pub spec fn is_listed(
  text: Str,
  value: Tree,
  schema: Schema,
  audience: Audience,
  listed: [Text],
) -> Bool {
  if is_wrong_kind(value, schema) {
    return has_value(value, text) and any label in listed { has_label(schema, label) }
  }

  if any label in schema.labels { listed.has(label) } {
    return is_private(text, value, schema, audience)
  }

  match (schema.shape, value) {
    (:list(inner), :list(items)) => any item in items {
      is_listed(text, item, inner, audience, listed)
    }
    (:tuple(schemas), :list(items)) => items.size == schemas.size
      and any at in 0..items.size { is_listed(text, items[at], schemas[at], audience, listed) }
    (:map(_, inner), :object(object)) => any item in object.values {
      is_listed(text, item, inner, audience, listed)
    }
    (:record(fields), :object(object)) => any at, name in object.names {
      fields.get(name) is some(field)
        and is_listed(text, object.values[at], field.schema, audience, listed)
    }
    else => false
  }
}

// An unknown case counts too.
spec fn is_wrong_kind(value: Tree, schema: Schema) -> Bool {
  value is not :null and match schema.shape {
    :text => value is not :text(_)
    :number => value is not :number(_)
    :bool => value is not :bool(_)
    :list(_) => value is not :list(_)
    :record(_) | :map(_, _) => value is not :object(_)
    :tuple(schemas) => not (value is :list(items) and items.size == schemas.size)
    :variant(cases) => match value {
      :text(name) => not cases.has(name)
      :object(object) => not (object.names is [name] and cases.has(name))
      else => true
    }
    :tagged(tag, cases) => not (value.member_named(tag) is some(:text(name)) and cases.has(name))
  }
}

spec fn is_in_private_field(
  text: Str,
  record: Tree,
  fields: Map<Text, Field>,
  audience: Audience,
) -> Bool {
  decreases (record.weight(), 0)

  record is :object(object) and any at, name in object.names {
    match fields.get(name) {
      some(field) => is_private(text, object.values[at], field.schema, audience)
      none => has_value(object.values[at], text)
    }
  }
}

spec fn has_value(tree: Tree, text: Str) -> Bool {
  match tree {
    :null | :bool(_) => false
    :number(number) => text == number.source
    :text(own) => text == own
    :list(items) => any item in items { has_value(item, text) }
    :object(object) => any value in object.values { has_value(value, text) }
  }
}

// The masked text is stars, after a start of the text that has at most `first` characters and at
// most half of them.
pub spec fn shows_only_the_start(masked: [u8], text: Str, first: Size) -> Bool {
  any start: Text {
    masked == start.bytes + "****".bytes
      and text.starts_with(start)
      and start.char_count() <= first
      and 2 * start.char_count() <= text.char_count()
  }
}

// The trees have the same values and names, in the same order.
pub spec fn is_same(a: Tree, b: Tree) -> Bool {
  match (a, b) {
    (:list(xs), :list(ys)) => xs.size == ys.size
      and every at in 0..xs.size { is_same(xs[at], ys[at]) }
    (:object(x), :object(y)) => x.names == y.names
      and every at in 0..x.names.size { is_same(x.values[at], y.values[at]) }
    else => a == b
  }
}
