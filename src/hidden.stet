// Gathers the text that the copy mustn't show, so that its echoes can be found.

part proofs/hidden

import json { Tree }
import ./breadth { Breadth, SearchKind }
import ./parts { Entry, Member, Part, is_content_of, member_part, stands_for }
import ./places { Place }
import ./secrets { Job, hides, holds, is_hidden_by }
import ./treatment { Treatment, split_for_front_mask, split_for_mask }

pub data Hidden {
  // The texts for each search. One that's in a list is in those before it too.
  exact: List<Str> = [],
  loose: List<Str> = [],
  pieces: List<Str> = [],
  // Those that are dropped, replaced or withheld, and not just masked.
  withheld: List<Str> = [],
  // The size of the longest text that's masked.
  longest_masked: Size = 0,
}

fn Hidden.add(edit self, text: Str, breadth: Breadth, is_masked: Bool = false) {
  from text
  claim every other: Text {
    every search: SearchKind {
      @has(other, search)
        == ((old self).has(other, search)
          or (breadth.includes(search) and other == text and not (is_masked and search is :cut)))
    }
  }

  @exact.push(text)
  if breadth.includes(:loose) { @loose.push(text) }
  if breadth.includes(:pieces) { @pieces.push(text) }
  if is_masked { @longest_masked = max(@longest_masked, text.size) } else { @withheld.push(text) }
}

// A number counts as the text that it was written with. True, false, null and the schema's field
// names aren't hidden text.
pub fn hidden_texts(root: Part) -> Hidden {
  claim every text: Text {
    every search: SearchKind { result.has(text, search) == part_hides(root, text, search) }
  }

  var hidden = Hidden {}
  add_part(edit hidden, root)
  hidden
}

fn add_part(edit hidden: Hidden, part: Part) {
  from part
  claim every text: Text {
    every search: SearchKind {
      hidden.has(text, search) == ((old hidden).has(text, search) or part_hides(part, text, search))
    }
  }

  match part.content {
    :null | :bool(_) => {}
    :number(number) => add_text(edit hidden, number.source, part.treatment, part.breadth)
    :text(text) => add_text(edit hidden, text, part.treatment, part.breadth)
    :list(items) | :tuple(items) => for at, item in items {
      invariant every text: Text {
        every search: SearchKind {
          hidden.has(text, search)
            == ((old hidden).has(text, search)
              or any done in items[..at] { part_hides(done, text, search) })
        }
      }

      add_part(edit hidden, item)
    }
    :map(entries) => for at, entry in entries {
      invariant every text: Text {
        every search: SearchKind {
          hidden.has(text, search)
            == ((old hidden).has(text, search) or any done in entries[..at] {
              part_hides(done.key, text, search) or part_hides(done.item, text, search)
            })
        }
      }

      add_part(edit hidden, entry.key)
      add_part(edit hidden, entry.item)
    }
    :case(entry) => {
      add_part(edit hidden, entry.key)
      add_part(edit hidden, entry.item)
    }
    :variant(case) => add_part(edit hidden, case)
    :record(members) => for at, member in members {
      invariant every text: Text {
        every search: SearchKind {
          hidden.has(text, search)
            == ((old hidden).has(text, search)
              or any done in members[..at] { member_hides(done, part.breadth, text, search) })
        }
      }

      match member {
        :field(_, value) => add_part(edit hidden, value)
        :undescribed(name, value) => {
          hidden.add(name, part.breadth)
          add_undescribed(edit hidden, value, part.breadth)
        }
      }
    }
    :undescribed(value) => add_undescribed(edit hidden, value, part.breadth)
  }
}

fn add_text(edit hidden: Hidden, text: Str, treatment: Treatment, breadth: Breadth) {
  from text
  claim every other: Text {
    every search: SearchKind {
      hidden.has(other, search)
        == ((old hidden).has(other, search)
          or (breadth.includes(search) and is_hidden_by(treatment, text, other, search)))
    }
  }

  match treatment {
    :keep => {}
    // A copy of just the covered part would complete what the mask shows.
    :mask(last) => {
      hidden.add(text, breadth, is_masked: true)
      hidden.add(split_for_mask(text, last).0, breadth, is_masked: true)
    }
    :front_mask(first) => {
      hidden.add(text, breadth, is_masked: true)
      hidden.add(split_for_front_mask(text, first).1, breadth, is_masked: true)
    }
    :replace(_) | :drop => hidden.add(text, breadth)
  }
}

// Names count too, since nothing says that they aren't data. No schema limits the depth here, so
// this doesn't recurse.
fn add_undescribed(edit hidden: Hidden, value: Tree, breadth: Breadth) {
  from value
  claim every text: Text {
    every search: SearchKind {
      hidden.has(text, search)
        == ((old hidden).has(text, search) or (breadth.includes(search) and holds(value, text)))
    }
  }

  var pending: List<read Tree> = [value]
  while pending.pop() is some(next) {
    invariant every text: Text {
      every search: SearchKind {
        (hidden.has(text, search)
            or (breadth.includes(search) and any tree in pending { holds(tree, text) }))
          == ((old hidden).has(text, search) or (breadth.includes(search) and holds(value, text)))
      }
    }

    match next {
      :null | :bool(_) => {}
      :number(number) => hidden.add(number.source, breadth)
      :text(text) => hidden.add(text, breadth)
      :list(items) => for item in items { pending.push(item) }
      :object(object) => {
        spec before = hidden
        for at, name in object.names {
          invariant every text: Text {
            every search: SearchKind {
              hidden.has(text, search)
                == (before.has(text, search)
                  or (breadth.includes(search) and object.names[..at].has(text)))
            }
          }

          hidden.add(name, breadth)
        }

        for item in object.values { pending.push(item) }
      }
    }
  }
}
