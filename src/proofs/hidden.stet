// Why the parts hide just what the document's labels do.
part of hidden

pub spec fn part_hides(part: Part, text: Str) -> Bool {
  match part.content {
    :null | :bool(_) => false
    :number(number) => is_hidden_by(part.treatment, number.source, text)
    :text(own) => is_hidden_by(part.treatment, own, text)
    :list(items) | :tuple(items) => any item in items { part_hides(item, text) }
    :map(entries) => any entry in entries {
      part_hides(entry.key, text) or part_hides(entry.item, text)
    }
    :case(entry) => part_hides(entry.key, text) or part_hides(entry.item, text)
    :variant(case) => part_hides(case, text)
    :record(members) => any member in members {
      match member {
        :field(_, value) => part_hides(value, text)
        :undescribed(name, value) => text == name or holds(value, text)
      }
    }
    :undescribed(value) => holds(value, text)
  }
}

pub proof fn parts_hide_the_same(part: Part, value: Tree, place: Place, text: Str) {
  require stands_for(part, value, place)
  claim part_hides(part, text) == hides(place, value, text)
  decreases (value.weight(), 1)

  if place.fits(value) {
    if place.holds_variant(value) and part.content is :variant(case) {
      contents_hide_the_same(case, value, place, text)
    } else {
      // Only a variant has its contents in a part of their own.
      contents_hide_the_same(part, value, place, text)
    }
  }
}

proof fn contents_hide_the_same(part: Part, value: Tree, place: Place, text: Str) {
  require place.fits(value),
    part.treatment == place.inner(value),
    is_content_of(part.content, value, place)
  claim part_hides(part, text) == hides(place, value, text)
  decreases (value.weight(), 0)

  if part.content is :list(parts) | :tuple(parts) and value is :list(items) {
    prove every at in 0..items.size {
      part_hides(parts[at], text) == hides(place.item(value, at), items[at], text)
    } by {
      parts_hide_the_same(parts[at], items[at], place.item(value, at), text)
    }
  }

  if value is :object(object) {
    prove every at in 0..object.names.size {
      if member_part(part.content, at) is some(member)
          and place.member(value, object.names[at]) is some(inner) {
        part_hides(member, text) == hides(inner, object.values[at], text)
      }
    } by {
      if member_part(part.content, at) is some(member)
          and place.member(value, object.names[at]) is some(inner) {
        parts_hide_the_same(member, object.values[at], inner, text)
      }
    }
  }
}
