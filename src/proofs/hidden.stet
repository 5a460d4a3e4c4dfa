// Why the parts hide just what the document's labels do.
part of hidden

pub spec fn Hidden.has(self, text: Str, search: SearchKind) -> Bool {
  match search {
    :exact => @exact.has(text)
    :cut => @withheld.has(text)
    :loose => @loose.has(text)
    :pieces => @pieces.has(text)
  }
}

pub spec fn Hidden.is_all_for(self, job: Job) -> Bool {
  every text: Text {
    every search: SearchKind { @has(text, search) == job.hides(text, search) }
  }
}

pub spec fn part_hides(part: Part, text: Str, search: SearchKind) -> Bool {
  is_reached = part.breadth.includes(search)
  match part.content {
    :null | :bool(_) => false
    :number(number) => is_reached and is_hidden_by(part.treatment, number.source, text, search)
    :text(own) => is_reached and is_hidden_by(part.treatment, own, text, search)
    :list(items) | :tuple(items) => any item in items { part_hides(item, text, search) }
    :map(entries) => any entry in entries {
      part_hides(entry.key, text, search) or part_hides(entry.item, text, search)
    }
    :case(entry) => part_hides(entry.key, text, search) or part_hides(entry.item, text, search)
    :variant(case) => part_hides(case, text, search)
    :record(members) => any member in members { member_hides(member, part.breadth, text, search) }
    :undescribed(value) => is_reached and holds(value, text)
  }
}

spec fn member_hides(member: Member, breadth: Breadth, text: Str, search: SearchKind) -> Bool {
  match member {
    :field(_, value) => part_hides(value, text, search)
    :undescribed(name, value) => breadth.includes(search) and (text == name or holds(value, text))
  }
}

pub proof fn parts_hide_the_same(
  part: Part,
  value: Tree,
  place: Place,
  text: Str,
  search: SearchKind,
) {
  require stands_for(part, value, place)
  claim part_hides(part, text, search) == hides(place, value, text, search)
  decreases (value.weight(), 1)

  if place.fits(value) {
    if place.holds_variant(value) and part.content is :variant(case) {
      contents_hide_the_same(case, value, place, text, search)
    } else {
      // Only a variant has its contents in a part of their own.
      contents_hide_the_same(part, value, place, text, search)
    }
  }
}

proof fn contents_hide_the_same(
  part: Part,
  value: Tree,
  place: Place,
  text: Str,
  search: SearchKind,
) {
  require place.fits(value),
    part.treatment == place.inner(value),
    part.breadth == place.breadth(value),
    is_content_of(part.content, value, place)
  claim part_hides(part, text, search) == hides(place, value, text, search)
  decreases (value.weight(), 0)

  if part.content is :list(parts) | :tuple(parts) and value is :list(items) {
    prove every at in 0..items.size {
      part_hides(parts[at], text, search) == hides(place.item(value, at), items[at], text, search)
    } by {
      parts_hide_the_same(parts[at], items[at], place.item(value, at), text, search)
    }
  }

  if value is :object(object) {
    prove every at in 0..object.names.size {
      if member_part(part.content, at) is some(member)
          and place.member(value, object.names[at]) is some(inner) {
        part_hides(member, text, search) == hides(inner, object.values[at], text, search)
      }
    } by {
      if member_part(part.content, at) is some(member)
          and place.member(value, object.names[at]) is some(inner) {
        parts_hide_the_same(member, object.values[at], inner, text, search)
      }
    }
  }
}
