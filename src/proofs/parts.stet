// What it means for a Part to be the right account of a value.
part of parts

// The place of a value that's inside one with this handling.
spec fn place_in(outer: Handling, schema: Schema, audience: Audience) -> Place {
  Place { schema, audience, outer: outer.treatment, outer_breadth: outer.breadth }
}

internal spec fn stands_for(part: Part, value: Tree, place: Place) -> Bool {
  decreases (value.weight(), 2)

  part.handling.treatment == place.treatment(value)
    and part.handling.breadth == place.breadth(value)
    and if not place.fits(value) {
      part.content is :undescribed(whole) and identical(whole, value)
    } else if place.holds_variant(value) {
      part.content is :variant(case)
        and case.handling.treatment == place.inner(value)
        and case.handling.breadth == part.handling.breadth
        and is_content_of(case.content, value, place)
    } else {
      is_content_of(part.content, value, place)
    }
}

internal spec fn is_content_of(content: Content, value: Tree, place: Place) -> Bool {
  decreases (value.weight(), 1)

  match (content, value) {
    (:null, :null) => true
    (:bool(a), :bool(b)) => a == b
    (:number(a), :number(b)) => a == b
    (:text(a), :text(b)) => a == b
    (:list(parts) | :tuple(parts), :list(items)) => (content is :tuple(_))
        == (place.schema.shape is :tuple(_))
      and parts.size == items.size
      and every at in 0..items.size { stands_for(parts[at], items[at], place.item(value, at)) }
    (:record(members), :object(object)) => place.fields(value) is not none
      and members.size == object.names.size
      and every at in 0..members.size {
        match (members[at], place.member(value, object.names[at])) {
          (:field(name, part), some(inner)) =>
            name.text == object.names[at] and stands_for(part, object.values[at], inner)
          (:undescribed(name, whole), none) =>
            name == object.names[at] and identical(whole, object.values[at])
          else => false
        }
      }
    (:map(entries), :object(object)) => place.schema.shape is :map(_, _)
      and entries.size == object.names.size
      and every at in 0..entries.size {
        is_key(
          entries[at].key,
          object.names[at],
          place.for_key(value, object.names[at], object.values[at]),
          place.key_breadth(value),
        )
          and place.member(value, object.names[at]) is some(inner)
          and stands_for(entries[at].item, object.values[at], inner)
      }
    (:case(entry), :object(object)) => place.schema.shape is :variant(_)
      and object.names.size == 1
      and is_key(entry.key, object.names[0], place.inner(value), place.key_breadth(value))
      and place.member(value, object.names[0]) is some(inner)
      and stands_for(entry.item, object.values[0], inner)
    else => false
  }
}

internal spec fn is_key(key: Part, name: Str, treatment: Treatment, breadth: Breadth) -> Bool {
  key.handling.treatment == treatment
    and key.handling.breadth == breadth
    and key.content is :text(text)
    and text == name
}

spec fn is_member(
  member: Member,
  name: Str,
  value: Tree,
  fields: Map<Text, Field>,
  audience: Audience,
  outer: Handling,
) -> Bool {
  match (member, fields.get(name)) {
    (:field(known, part), some(field)) =>
      known.text == name and stands_for(part, value, place_in(outer, field.schema, audience))
    (:undescribed(unknown, whole), none) => unknown == name and identical(whole, value)
    else => false
  }
}

spec fn is_entry(
  entry: Entry,
  name: Str,
  value: Tree,
  values: Place,
  for_keys: Treatment,
  key_breadth: Breadth,
) -> Bool {
  place = if for_keys is :drop { Place { ..values, outer: :drop } } else { values }
  stands_for(entry.item, value, place)
    and is_key(entry.key, name, if place.leaves_out(value) { :drop } else { for_keys }, key_breadth)
}

// The part for the value of an object's member, unless its name is undescribed.
internal spec fn member_part(content: Content, at: Int) -> Part? {
  match content {
    :record(members) => if members.get(at) is some(:field(_, part)) { part } else { none }
    :map(entries) => (try entries.get(at)).item
    :case(entry) => entry.item
    else => none
  }
}
