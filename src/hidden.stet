// Gathers the text that the copy mustn't show, so that its echoes can be found.

part proofs/hidden

import json { Tree }
import ./breadth { Breadth }
import ./handling { Handling }
import ./masks { split_for_front_mask, split_for_mask }
import ./parts { Member, Part, is_content_of, member_part, stands_for }
import ./spec/places { Place }
import ./spec/secrets { HiddenText, Job, hides, is_hidden_by, is_withheld }

// Text is removed if it's dropped, replaced or withheld.
pub type Hiding = masked | removed

// The hidden texts, filed under each search that's made for them.
pub type Hidden {
  pub readonly exact: List<Str> = [],
  pub readonly loose: List<Str> = [],
  pub readonly pieces: List<Str> = [],
  // These are also looked for across a mask's edge, if they're shorter than some masked text.
  pub readonly removed: List<Str> = [],
  pub readonly longest_masked: Size = 0,
  // The claims say how the lists follow from this, which isn't built.
  all: ProofOnly<List<HiddenText>> = proof_only([]),
}
  claim are_searched_for(@exact, :exact, @all) and are_searched_for(@loose, :loose, @all)
  claim are_searched_for(@pieces, :pieces, @all) and are_removed(@removed, @all)

fn Hidden.add(edit self, text: Str, hiding: Hiding, breadth: Breadth) {
  from text
  claim every one: HiddenText {
    @has(one) == ((old self).has(one) or one == HiddenText { text, hiding, breadth })
  }

  @all = proof_only(@all + [HiddenText { text, hiding, breadth }])
  @exact.push(text)
  if breadth.includes(:loose) { @loose.push(text) }
  if breadth.includes(:pieces) { @pieces.push(text) }
  match hiding {
    :masked => @longest_masked = max(@longest_masked, text.size)
    :removed => @removed.push(text)
  }
}

// A number counts as the text that it was written with. True, false, null and the schema's field
// names aren't hidden text.
pub fn hidden_texts(root: Part) -> Hidden {
  claim every one: HiddenText { result.has(one) == part_hides(root, one) }

  var hidden = Hidden {}
  add_part(edit hidden, root)
  hidden
}

fn add_part(edit hidden: Hidden, part: Part) {
  from part
  claim every one: HiddenText {
    hidden.has(one) == ((old hidden).has(one) or part_hides(part, one))
  }

  match part.content {
    :null | :bool(_) => {}
    :number(number) => add_text(edit hidden, number.source, part.handling)
    :text(text) => add_text(edit hidden, text, part.handling)
    :list(items) | :tuple(items) => for at, item in items {
      invariant every one: HiddenText {
        hidden.has(one)
          == ((old hidden).has(one) or any done in items[..at] { part_hides(done, one) })
      }

      add_part(edit hidden, item)
    }
    :map(entries) => for entry in entries {
      add_part(edit hidden, entry.key)
      add_part(edit hidden, entry.item)
    }
    :case(entry) => {
      add_part(edit hidden, entry.key)
      add_part(edit hidden, entry.item)
    }
    :variant(case) => add_part(edit hidden, case)
    :record(members) => for at, member in members {
      invariant every one: HiddenText {
        hidden.has(one)
          == ((old hidden).has(one)
            or any done in members[..at] { member_hides(done, part.handling.breadth, one) })
      }

      match member {
        :field(_, value) => add_part(edit hidden, value)
        :undescribed(name, value) => {
          hidden.add(name, :removed, part.handling.breadth)
          add_undescribed(edit hidden, value, part.handling.breadth)
        }
      }
    }
    :undescribed(value) => add_undescribed(edit hidden, value, part.handling.breadth)
  }
}

fn add_text(edit hidden: Hidden, text: Str, handling: Handling) {
  from text
  claim every one: HiddenText {
    hidden.has(one)
      == ((old hidden).has(one) or is_hidden_by(handling.treatment, handling.breadth, text, one))
  }

  breadth = handling.breadth
  match handling.treatment {
    :keep => {}
    // A copy of just the covered part would complete what the mask shows.
    :mask(last) => {
      hidden.add(text, :masked, breadth)
      hidden.add(split_for_mask(text, last).0, :masked, breadth)
    }
    :front_mask(first) => {
      hidden.add(text, :masked, breadth)
      hidden.add(split_for_front_mask(text, first).1, :masked, breadth)
    }
    :replace(_) | :drop => hidden.add(text, :removed, breadth)
  }
}

// Names count too, since nothing says that they aren't data. No schema limits the depth here, so
// this doesn't recurse.
fn add_undescribed(edit hidden: Hidden, value: Tree, breadth: Breadth) {
  from value
  claim every one: HiddenText {
    hidden.has(one) == ((old hidden).has(one) or is_withheld(value, breadth, one))
  }

  var pending: List<read Tree> = [value]
  while pending.pop() is some(next) {
    invariant every one: HiddenText {
      (hidden.has(one) or any tree in pending { is_withheld(tree, breadth, one) })
        == ((old hidden).has(one) or is_withheld(value, breadth, one))
    }

    match next {
      :null | :bool(_) => {}
      :number(number) => hidden.add(number.source, :removed, breadth)
      :text(text) => hidden.add(text, :removed, breadth)
      :list(items) => for item in items { pending.push(item) }
      :object(object) => {
        spec before = hidden
        for at, name in object.names {
          invariant every one: HiddenText {
            hidden.has(one)
              == (before.has(one)
                or (one.hiding is :removed
                  and one.breadth == breadth
                  and object.names[..at].has(one.text)))
          }

          hidden.add(name, :removed, breadth)
        }

        for item in object.values { pending.push(item) }
      }
    }
  }
}
