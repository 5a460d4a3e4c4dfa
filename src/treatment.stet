// What can be done to a labeled value, and which of two treatments is the stricter.

// The cases go from the least strict to the most, though neither kind of mask is above the other.
pub type Treatment =
  | keep
  // Shows stars, and then at most this many of the value's last characters.
  | mask(Size)
  // Shows at most this many of the value's first characters, and then stars.
  | front_mask(Size)
  // Shows this text in place of the whole value.
  | replace(Text)
  | drop

// Two replacements are equally strict. The one that sorts first wins, so that the order of the
// labels never matters. A mask and a front mask each cover what the other shows, so together they
// show nothing.
pub fn stricter(a: Treatment, b: Treatment) -> Treatment {
  claim result == a or result == b or (result == :mask(0) and are_opposite_masks(a, b))
  claim is_as_strict(result, a) and is_as_strict(result, b)

  match (a, b) {
    (:drop, _) | (_, :drop) => :drop
    (:replace(x), :replace(y)) => if x <= y { a } else { b }
    (:replace(_), _) => a
    (_, :replace(_)) => b
    (:mask(x), :mask(y)) => :mask(min(x, y))
    (:front_mask(x), :front_mask(y)) => :front_mask(min(x, y))
    (:mask(_), :front_mask(_)) | (:front_mask(_), :mask(_)) => :mask(0)
    (:mask(_) | :front_mask(_), :keep) => a
    (:keep, _) => b
  }
}

pub spec fn are_opposite_masks(a: Treatment, b: Treatment) -> Bool {
  (a, b) is (:mask(_), :front_mask(_)) | (:front_mask(_), :mask(_))
}

// Whether a gives away no more than b does.
pub spec fn is_as_strict(a: Treatment, b: Treatment) -> Bool {
  match b {
    :keep => true
    :mask(limit) => a is :drop | :replace(_) or (a is :mask(last) and last <= limit)
    :front_mask(limit) =>
      a is :drop | :replace(_) | :mask(0) or (a is :front_mask(first) and first <= limit)
    :replace(_) => a is :drop | :replace(_)
    :drop => a is :drop
  }
}
