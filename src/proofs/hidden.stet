// Why the parts hide just what the document's labels do.
part of hidden

pub spec fn Hidden.has(self, one: HiddenText) -> Bool { @all.has(one) }

pub spec fn Hidden.is_all_for(self, job: Job) -> Bool {
  every one: HiddenText { @has(one) == job.hides(one) }
}

spec fn are_searched_for(texts: [Str], search: Breadth, all: [HiddenText]) -> Bool {
  every text: Text {
    texts.has(text) == any one in all { one.text == text and one.breadth.includes(search) }
  }
}

spec fn are_removed(texts: [Str], all: [HiddenText]) -> Bool {
  every text: Text {
    texts.has(text) == any one in all { one.text == text and one.hiding is :removed }
  }
}

pub proof fn texts_are_filed_by_search(hidden: Hidden, job: Job) {
  require hidden.is_all_for(job)
  claim every text: Text {
    hidden.exact.has(text) == job.searches_for(text, :exact)
      and hidden.loose.has(text) == job.searches_for(text, :loose)
      and hidden.pieces.has(text) == job.searches_for(text, :pieces)
  }
}

pub spec fn part_hides(part: Part, one: HiddenText) -> Bool {
  match part.content {
    :null | :bool(_) => false
    :number(number) =>
      is_hidden_by(part.handling.treatment, part.handling.breadth, number.source, one)
    :text(own) => is_hidden_by(part.handling.treatment, part.handling.breadth, own, one)
    :list(items) | :tuple(items) => any item in items { part_hides(item, one) }
    :map(entries) => any entry in entries {
      part_hides(entry.key, one) or part_hides(entry.item, one)
    }
    :case(entry) => part_hides(entry.key, one) or part_hides(entry.item, one)
    :variant(case) => part_hides(case, one)
    :record(members) => any member in members { member_hides(member, part.handling.breadth, one) }
    :undescribed(value) => is_withheld(value, part.handling.breadth, one)
  }
}

spec fn member_hides(member: Member, breadth: Breadth, one: HiddenText) -> Bool {
  match member {
    :field(_, value) => part_hides(value, one)
    :undescribed(name, value) =>
      is_hidden_by(:drop, breadth, name, one) or is_withheld(value, breadth, one)
  }
}

pub proof fn parts_hide_the_same(part: Part, value: Tree, place: Place, one: HiddenText) {
  require stands_for(part, value, place)
  claim part_hides(part, one) == hides(place, value, one)
  decreases (value.weight(), 1)

  if place.fits(value) {
    if place.holds_variant(value) and part.content is :variant(case) {
      contents_hide_the_same(case, value, place, one)
    } else {
      // Only a variant has its contents in a part of their own.
      contents_hide_the_same(part, value, place, one)
    }
  }
}

proof fn contents_hide_the_same(part: Part, value: Tree, place: Place, one: HiddenText) {
  require place.fits(value),
    part.handling.treatment == place.inner(value),
    part.handling.breadth == place.breadth(value),
    is_content_of(part.content, value, place)
  claim part_hides(part, one) == hides(place, value, one)
  decreases (value.weight(), 0)

  if part.content is :list(parts) | :tuple(parts) and value is :list(items) {
    prove every at in 0..items.size {
      part_hides(parts[at], one) == hides(place.item(value, at), items[at], one)
    } by {
      parts_hide_the_same(parts[at], items[at], place.item(value, at), one)
    }
  }

  if value is :object(object) {
    prove every at in 0..object.names.size {
      if member_part(part.content, at) is some(member)
          and place.member(value, object.names[at]) is some(inner) {
        part_hides(member, one) == hides(inner, object.values[at], one)
      }
    } by {
      if member_part(part.content, at) is some(member)
          and place.member(value, object.names[at]) is some(inner) {
        parts_hide_the_same(member, object.values[at], inner, one)
      }
    }
  }
}
