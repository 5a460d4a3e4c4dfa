// Defines, for the claims, which text is hidden, and which secrets that forbids. Like places.stet,
// it speaks only of documents, schemas and audiences, and none of it runs.
import json { Tree }
import unicode
import ../audience { Audience }
import ../breadth { Breadth }
import ../escapes { Escaping }
import ../hidden { Hiding }
import ../masks { split_for_front_mask, split_for_mask }
import ../schema { Schema }
import ../treatment { Treatment }
import ./phrases { Token, has_phrase, is_piece, is_whole, tokens }
import ./places { Place }
import ./spelling { is_cut, read_as }

// Something to look for: a text, or some words and digits in any letter case and with any gaps.
pub spec type Secret = exact(Text) | loose(List<Token>)

pub spec fn Secret.is_in(self, reading: [u8]) -> Bool {
  match self {
    :exact(text) => reading.contains(text)
    :loose(phrase) => has_phrase(tokens(reading), phrase)
  }
}

pub spec fn Secret.is_empty(self) -> Bool {
  match self {
    :exact(text) => text.is_empty()
    :loose(phrase) => phrase.is_empty()
  }
}

// Whether the secret can be read in the text, as it's written or with one kind of escape undone.
pub spec fn spells(text: [u8], secret: Secret) -> Bool {
  opaque

  claim if result and text.is_empty() { secret.is_empty() }

  secret.is_in(text) or any escaping: Escaping { secret.is_in(read_as(escaping, text)) }
}

// The needle is the hidden text, with or without the white space at its ends, and is long enough to
// be searched for.
pub spec fn is_exact(needle: Str, hidden: Str, min_length: Int) -> Bool {
  (needle == hidden or needle == unicode.trim(hidden))
    and not needle.is_empty()
    and needle.char_count() >= min_length
}

// A text that's hidden in one place. The same text may be hidden elsewhere too, in another way.
pub spec data HiddenText { text: Text, hiding: Hiding, breadth: Breadth }

// What one call of `redact` is given.
pub spec data Job { document: Tree, schema: Schema, audience: Audience }

pub spec fn Job.top(self) -> Place {
  Place { schema: @schema, audience: @audience, outer: :keep, outer_breadth: :exact }
}

// Whether no copy of the secret may be left. It's a hidden text that's long enough, trimmed or not,
// or the words and digits of one that's under a listed label, or a piece that was asked for.
pub spec fn Job.forbids(self, secret: Secret) -> Bool {
  min_length = @audience.min_length
  any text: Text {
    match secret {
      :exact(exact) => @searches_for(text, :exact) and is_exact(exact, text, min_length)
      :loose(phrase) => (@searches_for(text, :loose) and is_whole(phrase, text, min_length))
        or (@searches_for(text, :pieces) and is_piece(phrase, text, min_length))
    }
  }
}

// Whether the needle stands for a text that's dropped, replaced or withheld.
pub spec fn Job.removes(self, needle: Str) -> Bool {
  any text: Text {
    is_exact(needle, text, @audience.min_length) and any hidden: HiddenText {
      @hides(hidden) and hidden.text == text and hidden.hiding is :removed
    }
  }
}

// Whether the treatment is a mask that cuts through an echo of such a text.
pub spec fn Job.cuts_an_echo(self, text: Str, treatment: Treatment) -> Bool {
  cut = match treatment {
    :mask(last) => split_for_mask(text, last).0.size
    :front_mask(first) => split_for_front_mask(text, first).0.size
    else => return false
  }

  any needle: Text { @removes(needle) and is_cut(text, cut, needle) }
}

pub spec fn Job.hides(self, hidden: HiddenText) -> Bool { hides(@top(), @document, hidden) }

pub spec fn Job.searches_for(self, text: Str, search: Breadth) -> Bool {
  is_searched_for(@top(), @document, text, search)
}

// The text has no echo, in any reading.
pub spec fn Job.allows(self, text: [u8]) -> Bool {
  every secret: Secret {
    if @forbids(secret) { not spells(text, secret) }
  }
}

// Whether the text is hidden somewhere in the value, at a place whose search is at least this wide.
pub spec fn is_searched_for(place: Place, value: Tree, text: Str, search: Breadth) -> Bool {
  opaque
  any hidden: HiddenText {
    hides(place, value, hidden) and hidden.text == text and hidden.breadth.includes(search)
  }
}

// Whether the text is hidden in that way, and with that search, somewhere in the value. Its length
// doesn't matter.
pub spec fn hides(place: Place, value: Tree, hidden: HiddenText) -> Bool {
  breadth = place.breadth(value)
  if not place.fits(value) { return is_withheld(value, breadth, hidden) }

  match value {
    :null | :bool(_) => false
    :number(number) => is_hidden_by(place.inner(value), breadth, number.source, hidden)
    :text(own) => is_hidden_by(place.inner(value), breadth, own, hidden)
    :list(items) => any at in 0..items.size { hides(place.item(value, at), items[at], hidden) }
    :object(object) => any at in 0..object.names.size {
      (name, member) = (object.names[at], object.values[at])
      match place.member(value, name) {
        none => is_hidden_by(:drop, breadth, name, hidden) or is_withheld(member, breadth, hidden)
        some(inner) => hides(inner, member, hidden)
          or (place.fields(value) is none
            and is_hidden_by(
              place.for_key(value, name, member),
              place.key_breadth(value),
              name,
              hidden,
            ))
      }
    }
  }
}

// Whether treating `own` hides the text. A mask hides the part that it covers too.
pub spec fn is_hidden_by(
  treatment: Treatment,
  breadth: Breadth,
  own: Str,
  hidden: HiddenText,
) -> Bool {
  (text, hiding) = (hidden.text, hidden.hiding)
  hidden.breadth == breadth and match treatment {
    :keep => false
    :mask(last) => hiding is :masked and (text == own or text == split_for_mask(own, last).0)
    :front_mask(first) =>
      hiding is :masked and (text == own or text == split_for_front_mask(own, first).1)
    :replace(_) | :drop => hiding is :removed and text == own
  }
}

// Whether withholding an undescribed value hides the text.
pub spec fn is_withheld(value: Tree, breadth: Breadth, hidden: HiddenText) -> Bool {
  hidden.breadth == breadth and hidden.hiding is :removed and holds(value, hidden.text)
}

// Whether the text is one of the tree's texts, numbers or names.
pub spec fn holds(tree: Tree, text: Str) -> Bool {
  match tree {
    :null | :bool(_) => false
    :number(number) => text == number.source
    :text(own) => text == own
    :list(items) => any item in items { holds(item, text) }
    :object(object) => object.names.has(text) or any value in object.values { holds(value, text) }
  }
}
