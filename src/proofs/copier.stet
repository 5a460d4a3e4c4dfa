// What each of the copier's steps owes, for any value that its part could have come from.
part of copier

// The part stands for the value, or is the case inside a variant that's kept.
spec fn comes_from(part: Part, value: Tree, place: Place) -> Bool {
  stands_for(part, value, place)
    or (place.fits(value)
      and place.treatment(value) is :keep
      and part.handling.treatment is :keep
      and is_content_of(part.content, value, place))
}

spec fn is_right(copied: Tree?, part: Part, scrubber: Scrubber, digits: Digits) -> Bool {
  every value: Tree {
    every place: Place {
      every job: Job {
        if comes_from(part, value, place) and scrubber.serves(job) and digits.suit(job) {
          match copied {
            some(tree) => not place.leaves_out(value) and is_copy(tree, value, place, job)
            none => place.leaves_out(value)
          }
        }
      }
    }
  }
}

// The copy is right for the first `count` items or members of the contents.
spec fn is_right_up_to(
  count: Int,
  copied: Tree,
  content: Content,
  scrubber: Scrubber,
  digits: Digits,
) -> Bool {
  every value: Tree {
    every place: Place {
      every job: Job {
        if is_content_of(content, value, place)
            and place.fits(value)
            and place.inner(value) is not :drop
            and scrubber.serves(job)
            and digits.suit(job) {
          match value {
            :list(_) => copied is :list(copies) and are_items(copies, value, count, place, job)
            else => copied is :object(copies)
              and are_members(copies.names, copies.values, value, count, place, job)
          }
        }
      }
    }
  }
}
