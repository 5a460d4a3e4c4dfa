// Gathers the text that the copy mustn't show, so that its echoes can be found.

part proofs/hidden

import json { Tree }
import ./parts { Entry, Part, is_content_of, member_part, stands_for }
import ./places { Place }
import ./secrets { hides, holds, is_hidden_by }
import ./treatment { Treatment, split_for_mask }

// A number counts as the text that it was written with. True, false, null and the schema's field
// names aren't hidden text.
pub fn hidden_texts(root: Part) -> List<Str> {
  claim every text: Text { result.has(text) == part_hides(root, text) }

  var hidden = List<Str>()
  add_part(edit hidden, root)
  hidden
}

fn add_part(edit hidden: List<Str>, part: Part) {
  from part
  claim every text: Text {
    hidden.has(text) == ((old hidden).has(text) or part_hides(part, text))
  }

  match part.content {
    :null | :bool(_) => {}
    :number(number) => add_text(edit hidden, number.source, part.treatment)
    :text(text) => add_text(edit hidden, text, part.treatment)
    :list(items) | :tuple(items) => for item in items { add_part(edit hidden, item) }
    :map(entries) => for entry in entries {
      add_part(edit hidden, entry.key)
      add_part(edit hidden, entry.item)
    }
    :case(entry) => {
      add_part(edit hidden, entry.key)
      add_part(edit hidden, entry.item)
    }
    :variant(case) => add_part(edit hidden, case)
    :record(members) => for member in members {
      match member {
        :field(_, value) => add_part(edit hidden, value)
        :undescribed(name, value) => {
          hidden.push(name)
          add_undescribed(edit hidden, value)
        }
      }
    }
    :undescribed(value) => add_undescribed(edit hidden, value)
  }
}

fn add_text(edit hidden: List<Str>, text: Str, treatment: Treatment) {
  from text
  claim every other: Text {
    hidden.has(other) == ((old hidden).has(other) or is_hidden_by(treatment, text, other))
  }

  match treatment {
    :keep => {}
    // A copy of just the covered part would complete what the mask shows.
    :mask(last) => hidden.extend([text, split_for_mask(text, last).0])
    :replace(_) | :drop => hidden.push(text)
  }
}

// Names count too, since nothing says that they aren't data. No schema limits the depth here, so
// this doesn't recurse.
fn add_undescribed(edit hidden: List<Str>, value: Tree) {
  from value
  claim every text: Text {
    hidden.has(text) == ((old hidden).has(text) or holds(value, text))
  }

  var pending: List<read Tree> = [value]
  while pending.pop() is some(next) {
    invariant every text: Text {
      (hidden.has(text) or any tree in pending { holds(tree, text) })
        == ((old hidden).has(text) or holds(value, text))
    }

    match next {
      :null | :bool(_) => {}
      :number(number) => hidden.push(number.source)
      :text(text) => hidden.push(text)
      :list(items) => for item in items { pending.push(item) }
      :object(object) => {
        for name in object.names { hidden.push(name) }
        for item in object.values { pending.push(item) }
      }
    }
  }
}
