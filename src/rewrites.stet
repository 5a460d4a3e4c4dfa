// Makes the new text for a text, a number or a key, apart from reporting it. All the text in the
// copy goes through here, since even a mask or a replacement can have an echo.
import ./masks { Masked }
import ./report { Change }
import ./scrubber { Scrubber }
import ./treatment { Treatment }
import ./spec/copy_rules { is_text, is_treated }
import ./spec/secrets { Job }

// `change` is none for a text that's kept, and only loses its echoes.
internal data Rewrite { text: Text, change: Change?, had_echo: Bool }

// Returns none if the text stays as it is.
internal fn rewrite(text: Str, treatment: Treatment, scrubber: Scrubber) -> Rewrite? {
  require treatment is not :drop
  claim (result is none) == (treatment is :keep and scrubber.allows(text))
  claim every job: Job {
    if scrubber.serves(job) {
      match result {
        some(new) => is_treated(:text(new.text), text, treatment, job)
          and not (treatment is :keep and job.allows(text))
        none => treatment is :keep and job.allows(text)
      }
    }
  }

  match treatment {
    :keep => Rewrite { text: try scrubber.scrub(text), change: none, had_echo: true }
    :mask(last) => of_masked(masks.mask(text, last), scrubber)
    :front_mask(first) => of_masked(masks.front_mask(text, first), scrubber)
    :replace(replacement) => stand_in(replacement, :replaced, scrubber)
    :drop => never
  }
}

// The rewrite of a value that shows nothing of itself, but only this text.
internal fn stand_in(text: Str, change: Change, scrubber: Scrubber) -> Rewrite {
  claim every job: Job {
    if scrubber.serves(job) { is_text(:text(result.text), text, job) }
  }

  match scrubber.scrub(text) {
    some(scrubbed) => Rewrite { text: scrubbed, change, had_echo: true }
    none => Rewrite { text, change, had_echo: false }
  }
}

fn of_masked(take masked: Masked, scrubber: Scrubber) -> Rewrite {
  match scrubber.scrub_masked(masked) {
    some(scrubbed) => Rewrite { text: scrubbed, change: :masked, had_echo: true }
    none => Rewrite { text: masked.text, change: :masked, had_echo: false }
  }
}
