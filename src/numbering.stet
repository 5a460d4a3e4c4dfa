// Keeps a copy's keys distinct. A key that's changed ends with its position, as in `[email]#2`.

part proofs/numbering

import json { Tree }
import ./audience { Audience }
import ./parts { Entry, Part }
import ./rewrites { Rewrite, rewrite }
import ./scrubber { Scrubber }
import ./treatment { Treatment }
import ./spec/copy_rules { is_key_copy, is_treated }
import ./spec/secrets { Job }

// Ordinary hidden text, such as an id or a PIN, can't spell subscripts.
pub type Digits = usual | subscripts

// The usual digits can complete a loose echo. So an audience that lists a label always gets
// subscripts, since a choice by map would hint at a hidden number.
pub fn digits_for(audience: Audience) -> Digits {
  if audience.lists_a_label() { :subscripts } else { :usual }
}

// What becomes of a map's key or a case's name, before it gets its position.
internal type Key = dropped | kept(Str) | changed(Rewrite)

internal fn key_of(part: Part, scrubber: Scrubber) -> Key {
  from part
  claim is_key_for(result, part, scrubber)

  if part.handling.treatment is :drop { return :dropped }
  :text(name) = part.content else panic("a key is text")
  if rewrite(name, part.handling.treatment, scrubber) is some(new) {
    :changed(new)
  } else {
    :kept(name)
  }
}

// Returns a changed key with its position, or without it if that would spell hidden text.
internal fn numbered(new: Rewrite, position: Size, digits: Digits, scrubber: Scrubber) -> Text {
  claim is_name_for(result, new, position, digits, scrubber)

  // This copies the text once, where `+` would copy it and then grow it.
  var name = suffix(position, digits)
  name.insert(0, new.text)
  if scrubber.is_clean(name) { name } else { new.text }
}

// The keys of one map, and the digits that all of its changed ones get.
internal type MapKeys {
  internal readonly keys: List<Key>,
  internal readonly digits: Digits,
  // This is left empty if no key is changed, as in most maps.
  kept: Set<Str>,
}
  claim if any key in @keys { key is :changed(_) } { are_kept(@kept, @keys) }

// `digits` are the audience's. If the usual ones won't do for one key, the whole map gets
// subscripts, since a key that stood out would tell that its position is a hidden number.
internal fn MapKeys.new(entries: [Entry], digits: Digits, scrubber: Scrubber) -> MapKeys {
  from entries
  claim result.keys.size == entries.size
    and every at, entry in entries { is_key_for(result.keys[at], entry.key, scrubber) }
  claim if digits is :subscripts { result.digits is :subscripts }

  keys = entries.map(entry => key_of(entry.key, scrubber))
  var kept = Set<Str>()
  if keys.any(key => key is :changed(_)) {
    for key in keys {
      if key is :kept(name) { kept.add(name) }
    }
  }

  is_usual = digits is :usual and usual_digits_suit(keys, kept, scrubber)
  MapKeys { keys, digits: if is_usual { :usual } else { :subscripts }, kept }
}

// If the document has subscripts of its own, a changed key can still be the same as another. It
// gives way to one that's in the copy so far, and to any that's kept, even a later one.
internal fn MapKeys.is_taken(self, name: Str, so_far: Tree) -> Bool {
  so_far.get(name) is not none or @kept.has(name)
}

fn usual_digits_suit(keys: [Key], kept: Set<Str>, scrubber: Scrubber) -> Bool {
  for position, key in keys {
    :changed(new) = key else continue
    name = new.text + suffix(position, :usual)
    if kept.has(name) or not scrubber.is_clean(name) { return false }
  }

  true
}

pub fn suffix(position: Size, digits: Digits) -> Text {
  claim never panics
  claim if digits is :usual { result.bytes == "#".bytes + signed_decimal(position) }

  match digits {
    :usual => "#{position}"
    :subscripts => "₍{subscript(position)}₎"
  }
}

const subscript_digits: [Str; 10] = ["₀", "₁", "₂", "₃", "₄", "₅", "₆", "₇", "₈", "₉"]

fn subscript(number: Size) -> Text {
  var text = "", rest = number
  loop {
    decreases rest

    text.insert(0, subscript_digits[rest % 10])
    if rest < 10 { return text }
    rest /= 10
  }
}
