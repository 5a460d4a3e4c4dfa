// How one kind of reader may see each label.
import ./breadth { Breadth }
import ./treatment { Treatment, are_opposite_masks, is_as_strict, stricter }

pub type Audience {
  rules: List<(Text, Treatment)>,
  pub readonly min_length: Size,
  pub readonly marker: Text,
  pub readonly loosely: List<Text>,
  pub readonly by_pieces: List<Text>,
}

// Each rule is a label and its treatment. A label with several rules gets the strictest.
//
// Hidden text of `min_length` characters or more is searched for in the rest of the document, and
// `marker` takes the place of each echo.
//
// Hidden text under a label in `loosely` is also found in another letter case or with other gaps.
// Under one in `by_pieces`, so are its long words and runs of digits. Neither list hides anything.
// If either has a label, the positions of changed keys are written in subscripts.
pub fn Audience.new(
  take rules: List<(Text, Treatment)>,
  min_length: Size = 4,
  take marker: Text = "[redacted]",
  take loosely: List<Text> = [],
  take by_pieces: List<Text> = [],
) -> Audience {
  claim result.rules == old rules
    and result.min_length == min_length
    and result.marker == old marker
    and result.loosely == old loosely
    and result.by_pieces == old by_pieces

  Audience { rules, min_length, marker, loosely, by_pieces }
}

// Returns the treatment of a value that has these labels, and is inside one that gets `outer`.
pub fn Audience.treatment_of(self, labels: [Text], outer: Treatment = :keep) -> Treatment {
  claim is_as_strict(result, outer)
  claim every (label, rule) in @rules {
    if labels.has(label) { is_as_strict(result, rule) }
  }

  // A label that was forgotten or misspelled shows nothing.
  claim if labels.any(label => not @has_rule_for(label)) { result is :drop }

  // Nothing is hidden without a reason.
  claim result == outer
    or (result is :drop and labels.any(label => not @has_rule_for(label)))
    or (any (label, rule) in @rules { labels.has(label) and result == rule })
    or (result == :mask(0) and any (label, rule) in @rules {
      labels.has(label)
        and (are_opposite_masks(rule, outer) or any (other_label, other) in @rules {
          labels.has(other_label) and are_opposite_masks(rule, other)
        })
    })

  if labels.any(label => not @has_rule_for(label)) { return :drop }

  var strictest = outer
  for (label, rule) in @rules {
    if labels.has(label) { strictest = stricter(strictest, rule) }
  }

  strictest
}

// Returns the search for a value that has these labels, and is inside one that gets `outer`.
internal fn Audience.breadth_of(self, labels: [Text], outer: Breadth = :exact) -> Breadth {
  claim (result is :pieces) == (outer is :pieces or any label in labels { @by_pieces.has(label) })
  claim (result is :exact)
    == (outer is :exact
      and every label in labels { not @loosely.has(label) and not @by_pieces.has(label) })

  if outer is :pieces or labels.any(label => @by_pieces.has(label)) { return :pieces }
  if labels.any(label => @loosely.has(label)) { :loose } else { outer }
}

// The same for a set of labels, which may be as large as a schema's.
internal fn Audience.breadth_among(self, labels: Set<Text>, outer: Breadth) -> Breadth {
  if outer is :pieces or @by_pieces.any(label => labels.has(label)) { return :pieces }
  if @loosely.any(label => labels.has(label)) { :loose } else { outer }
}

internal fn Audience.lists_a_label(self) -> Bool {
  claim result == (@loosely.size + @by_pieces.size > 0)

  not @loosely.is_empty() or not @by_pieces.is_empty()
}

fn Audience.has_rule_for(self, label: Str) -> Bool {
  claim result == any rule in @rules { rule.0 == label }

  @rules.any(rule => rule.0 == label)
}
