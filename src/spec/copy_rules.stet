// Defines, for the claims, what the copy of a document has to be. Like places.stet, it speaks only
// of documents, schemas and audiences, and none of it runs.
import json { Tree }
import ../masks { split_for_front_mask, split_for_mask }
import ../numbering { suffix }
import ../treatment { Treatment }
import ./places { Place }
import ./secrets { Job }

// The copy of a value that can't just be missing: a whole document, a tuple's item or a case's
// value.
pub spec fn is_copy_or_null(copied: Tree, value: Tree, place: Place, job: Job) -> Bool {
  decreases (value.weight(), 2, 0)

  if place.leaves_out(value) { copied is :null } else { is_copy(copied, value, place, job) }
}

// The copy of a value that isn't left out.
pub spec fn is_copy(copied: Tree, value: Tree, place: Place, job: Job) -> Bool {
  decreases (value.weight(), 1, 0)

  treatment = place.treatment(value)
  if treatment is :replace(text) { return is_text(copied, text, job) }
  if treatment is :mask(_) | :front_mask(_)
      and (value is :null | :bool(_) or place.holds_variant(value)) {
    return is_text(copied, "****", job)
  }

  match value {
    :null | :bool(_) => copied == value
    :number(number) => if treatment is :keep and job.allows(number.source) {
      copied == value
    } else {
      is_treated(copied, number.source, treatment, job)
    }
    :text(text) => is_treated(copied, text, treatment, job)
    :list(items) => copied is :list(copies) and are_items(copies, value, items.size, place, job)
    :object(object) => copied is :object(copies)
      and are_members(copies.names, copies.values, value, object.names.size, place, job)
  }
}

// These are the copies of the list's first `count` items, in order, and nothing else.
pub spec fn are_items(copies: [Tree], list: Tree, count: Int, place: Place, job: Job) -> Bool {
  decreases (list.weight(), 0, max(count, 0))

  :list(items) = list else return false
  at = count - 1
  if not (0 <= at < items.size) { return copies.is_empty() }

  inner = place.item(list, at)
  if inner.leaves_out(items[at]) and place.schema.shape is not :tuple(_) {
    return are_items(copies, list, at, place, job)
  }

  last = copies.size - 1
  last >= 0
    and is_copy_or_null(copies[last], items[at], inner, job)
    and are_items(copies[..last], list, at, place, job)
}

// These are the copies of the object's first `count` members, in order, and nothing else.
pub spec fn are_members(
  names: [Text],
  copies: [Tree],
  object: Tree,
  count: Int,
  place: Place,
  job: Job,
) -> Bool {
  decreases (object.weight(), 0, max(count, 0))

  :object(members) = object else return false
  at = count - 1
  if not (0 <= at < members.names.size) { return names.is_empty() and copies.is_empty() }

  (name, value) = (members.names[at], members.values[at])
  is_missing = are_members(names, copies, object, at, place, job)
  inner = place.member(object, name) else return is_missing
  if inner.leaves_out(value) and place.schema.shape is not :variant(_) { return is_missing }

  // An entry may be missing if its key has to change, and could become one that's taken.
  for_key = place.for_keys(object)
  if is_missing
      and place.schema.shape is :map(_, _)
      and not (for_key is :keep and job.allows(name))
      and any other in names + members.names { is_key_copy(other, name, at, for_key, job) } {
    return true
  }

  last = names.size - 1
  last >= 0
    and copies.size == names.size
    and (if place.fields(object) is none {
      is_key_copy(names[last], name, at, for_key, job)
    } else {
      names[last] == name
    })
    and is_copy_or_null(copies[last], value, inner, job)
    and are_members(names[..last], copies[..last], object, at, place, job)
}

// What a text would be shown as if there were no echoes.
pub spec fn treated(text: Str, treatment: Treatment) -> [u8] {
  match treatment {
    :keep => text.bytes
    :mask(last) => "****".bytes + split_for_mask(text, last).1.bytes
    :front_mask(first) => split_for_front_mask(text, first).0.bytes + "****".bytes
    :replace(replacement) => replacement.bytes
    :drop => []
  }
}

// The copy has no echo, and is just as it was meant to be unless that has one.
pub spec fn is_text(copied: Tree, meant: [u8], job: Job) -> Bool {
  copied is :text(shown) and job.allows(shown) and (shown.bytes == meant or not job.allows(meant))
}

// The same for a text that gets this treatment. A mask may change too if it cuts through an echo.
pub spec fn is_treated(copied: Tree, text: Str, treatment: Treatment, job: Job) -> Bool {
  is_text(copied, treated(text, treatment), job)
    or (copied is :text(shown) and job.allows(shown) and job.cuts_an_echo(text, treatment))
}

// The same for a key, which may end with its position if it was masked or replaced. If the
// audience lists a label, a key that's changed in any way has subscripts.
pub spec fn is_key_copy(key: Str, name: Str, at: Size, treatment: Treatment, job: Job) -> Bool {
  meant = treated(name, treatment)
  job.allows(key)
    and (key.bytes == meant
      or (treatment is not :keep and key.bytes == meant + suffix(at, :usual).bytes)
      or (treatment is not :keep and key.bytes == meant + suffix(at, :subscripts).bytes)
      or not job.allows(meant)
      or job.cuts_an_echo(name, treatment))
    and (if job.audience.lists_a_label() and not (treatment is :keep and job.allows(name)) {
      has_subscripts(key, at, job)
    })
}

// The key ends with its position in subscripts, unless adding that would spell hidden text.
spec fn has_subscripts(key: Str, at: Size, job: Job) -> Bool {
  position = suffix(at, :subscripts).bytes
  key.bytes.ends_with(position) or not job.allows(key.bytes + position)
}

// All of the value is described, and the audience may see every part of it in full.
pub spec fn is_open(value: Tree, place: Place) -> Bool {
  place.fits(value) and place.treatment(value) is :keep and match value {
    :list(items) => every at in 0..items.size { is_open(items[at], place.item(value, at)) }
    :object(object) => place.for_keys(value) is :keep and every at in 0..object.names.size {
      place.member(value, object.names[at]) is some(inner) and is_open(object.values[at], inner)
    }
    else => true
  }
}
