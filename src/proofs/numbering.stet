// What it means for a key to be made and numbered as a job needs.
part of numbering

pub spec fn Digits.suit(self, job: Job) -> Bool {
  self is :subscripts or not job.audience.lists_a_label()
}

internal spec fn is_key_for(key: Key, part: Part, scrubber: Scrubber) -> Bool {
  if part.handling.treatment is :drop { return key is :dropped }

  :text(name) = part.content else return false
  match key {
    :dropped => false
    :kept(same) => same == name and part.handling.treatment is :keep and scrubber.allows(name)
    :changed(new) => every job: Job {
      if scrubber.serves(job) { is_changed_to(new.text, name, part.handling.treatment, job) }
    }
  }
}

internal spec fn is_changed_to(shown: Str, key: Str, treatment: Treatment, job: Job) -> Bool {
  is_treated(:text(shown), key, treatment, job) and not (treatment is :keep and job.allows(key))
}

// The name is right for any key that the rewrite could have come from.
internal spec fn is_name_for(
  name: Str,
  new: Rewrite,
  position: Size,
  digits: Digits,
  scrubber: Scrubber,
) -> Bool {
  every job: Job {
    every key: Text {
      every treatment: Treatment {
        if scrubber.serves(job)
            and digits.suit(job)
            and is_changed_to(new.text, key, treatment, job) {
          is_key_copy(name, key, position, treatment, job)
        }
      }
    }
  }
}

internal spec fn Key.is_kept_as(self, name: Str) -> Bool { self is :kept(same) and same == name }

spec fn are_kept(kept: Set<Str>, keys: [Key]) -> Bool {
  every name: Text {
    kept.has(name) == any key in keys { key.is_kept_as(name) }
  }
}
