// Defines, for the claims, which text is hidden. Like places.stet, it speaks only of documents,
// schemas and audiences, and none of it runs.
import json { Tree }
import ./audience { Audience }
import ./breadth { SearchKind }
import ./places { Place }
import ./schema { Schema }
import ./spelling { Secret, is_cut, spells }
import ./treatment { Treatment, split_for_front_mask, split_for_mask }
import ./wording { is_exact, is_piece, is_whole }

// What one call of `redact` is given.
pub spec data Job { document: Tree, schema: Schema, audience: Audience }

pub spec fn Job.top(self) -> Place {
  Place { schema: @schema, audience: @audience, outer: :keep, outer_breadth: :exact }
}

// Whether no copy of the secret may be left. It's a hidden text that's long enough, trimmed or not,
// or the words and digits of one that's under a listed label, or a piece that was asked for.
pub spec fn Job.forbids(self, secret: Secret) -> Bool {
  min_length = @audience.min_length
  any text: Text {
    match secret {
      :exact(exact) => @hides(text, :exact) and is_exact(exact, text, min_length)
      :loose(phrase) => (@hides(text, :loose) and is_whole(phrase, text, min_length))
        or (@hides(text, :pieces) and is_piece(phrase, text, min_length))
    }
  }
}

// Whether the needle stands for a text that's dropped, replaced or withheld.
pub spec fn Job.withholds(self, needle: Str) -> Bool {
  any text: Text {
    @hides(text, :cut) and is_exact(needle, text, @audience.min_length)
  }
}

// Whether the treatment is a mask that cuts through an echo of such a text.
pub spec fn Job.cuts_an_echo(self, text: Str, treatment: Treatment) -> Bool {
  cut = match treatment {
    :mask(last) => split_for_mask(text, last).0.size
    :front_mask(first) => split_for_front_mask(text, first).0.size
    else => return false
  }

  any needle: Text { @withholds(needle) and is_cut(text, cut, needle) }
}

pub spec fn Job.hides(self, text: Str, search: SearchKind) -> Bool {
  hides(@top(), @document, text, search)
}

// The text has no echo, in any reading.
pub spec fn Job.allows(self, text: [u8]) -> Bool {
  every secret: Secret {
    if @forbids(secret) { not spells(text, secret) }
  }
}

// Whether the text is hidden somewhere in the value, whatever its length, at a place whose search
// is at least this wide.
pub spec fn hides(place: Place, value: Tree, text: Str, search: SearchKind) -> Bool {
  is_reached = place.breadth(value).includes(search)
  if not place.fits(value) { return is_reached and holds(value, text) }

  match value {
    :null | :bool(_) => false
    :number(number) => is_reached and is_hidden_by(place.inner(value), number.source, text, search)
    :text(own) => is_reached and is_hidden_by(place.inner(value), own, text, search)
    :list(items) => any at in 0..items.size {
      hides(place.item(value, at), items[at], text, search)
    }
    :object(object) => any at in 0..object.names.size {
      (name, member) = (object.names[at], object.values[at])
      match place.member(value, name) {
        none => is_reached and (text == name or holds(member, text))
        some(inner) => hides(inner, member, text, search)
          or (place.fields(value) is none
            and place.key_breadth(value).includes(search)
            and is_hidden_by(place.for_key(value, name, member), name, text, search))
      }
    }
  }
}

// Whether treating `own` hides the text. A mask hides the part that it covers too, but a mask
// may cut through an echo of either.
pub spec fn is_hidden_by(treatment: Treatment, own: Str, text: Str, search: SearchKind) -> Bool {
  match treatment {
    :keep => false
    :mask(_) | :front_mask(_) if search is :cut => false
    :mask(last) => text == own or text == split_for_mask(own, last).0
    :front_mask(first) => text == own or text == split_for_front_mask(own, first).1
    :replace(_) | :drop => text == own
  }
}

// Whether the text is one of the tree's texts, numbers or names.
pub spec fn holds(tree: Tree, text: Str) -> Bool {
  match tree {
    :null | :bool(_) => false
    :number(number) => text == number.source
    :text(own) => text == own
    :list(items) => any item in items { holds(item, text) }
    :object(object) => object.names.has(text) or any value in object.values { holds(value, text) }
  }
}
