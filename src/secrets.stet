// Defines, for the claims, which text is hidden. Like places.stet, it speaks only of documents,
// schemas and audiences, and none of it runs.
import json { Tree }
import ./audience { Audience }
import ./places { Place }
import ./schema { Schema }
import ./spelling { spells }
import ./treatment { Treatment, split_for_mask }

// What one call of `redact` is given.
pub spec data Job { document: Tree, schema: Schema, audience: Audience }

pub spec fn Job.top(self) -> Place { Place { schema: @schema, audience: @audience, outer: :keep } }

// Whether the text is hidden, and is long enough that no copy of it may be left.
pub spec fn Job.forbids(self, text: Str) -> Bool {
  hides(@top(), @document, text)
    and not text.is_empty()
    and text.char_count() >= @audience.min_length
}

// The text has no echo, in any reading.
pub spec fn Job.allows(self, text: [u8]) -> Bool {
  every hidden: Text {
    if @forbids(hidden) { not spells(text, hidden) }
  }
}

// Whether the text is hidden somewhere in the value, whatever its length.
pub spec fn hides(place: Place, value: Tree, text: Str) -> Bool {
  if not place.fits(value) { return holds(value, text) }

  match value {
    :null | :bool(_) => false
    :number(number) => is_hidden_by(place.inner(value), number.source, text)
    :text(own) => is_hidden_by(place.inner(value), own, text)
    :list(items) => any at in 0..items.size { hides(place.item(value, at), items[at], text) }
    :object(object) => any at in 0..object.names.size {
      (name, member) = (object.names[at], object.values[at])
      match place.member(value, name) {
        none => text == name or holds(member, text)
        some(inner) => hides(inner, member, text)
          or (place.fields(value) is none
            and is_hidden_by(place.for_key(value, name, member), name, text))
      }
    }
  }
}

// Whether treating `own` hides the text. A mask hides the part that it covers too.
pub spec fn is_hidden_by(treatment: Treatment, own: Str, text: Str) -> Bool {
  match treatment {
    :keep => false
    :mask(last) => text == own or text == split_for_mask(own, last).0
    :replace(_) | :drop => text == own
  }
}

// Whether the text is one of the tree's texts, numbers or names.
pub spec fn holds(tree: Tree, text: Str) -> Bool {
  match tree {
    :null | :bool(_) => false
    :number(number) => text == number.source
    :text(own) => text == own
    :list(items) => any item in items { holds(item, text) }
    :object(object) => object.names.has(text) or any value in object.values { holds(value, text) }
  }
}
