// The second pass: writes the safe copy and its report.

part proofs/copier

import json { Tree }
import ./audience { Audience }
import ./hidden { Hidden, texts_are_filed_by_search }
import ./loose { Needles }
import ./masks { stars }
import ./numbering { Digits, MapKeys }
import ./parts { Content, Entry, Member, Part, is_content_of, stands_for }
import ./report { Report, Reporter, Step }
import ./rewrites { Rewrite, rewrite, stand_in }
import ./scrubber { Scrubber }
import ./treatment { Treatment }
import ./spec/copy_rules { are_items, are_members, is_copy, is_copy_or_null }
import ./spec/places { Place }
import ./spec/secrets { Job, Secret }

pub data Redacted { document: Tree, report: Report }

pub fn safe_copy(root: Part, hidden: Hidden, audience: Audience) -> Redacted {
  claim every job: Job {
    if stands_for(root, job.document, job.top())
        and job.audience.min_length == audience.min_length
        and job.audience.lists_a_label() == audience.lists_a_label()
        and hidden.is_all_for(job) {
      is_copy_or_null(result.document, job.document, job.top(), job)
    }
  }

  needles = Needles(hidden.loose, hidden.pieces, audience.min_length)
  scrubber = Scrubber(hidden, needles, audience)
  prove every job: Job {
    if job.audience.min_length == audience.min_length and hidden.is_all_for(job) {
      scrubber.serves(job)
    }
  } by {
    texts_are_filed_by_search(hidden, job)
    prove every secret: Secret {
      needles.looks_for(secret) == (secret is :loose(_) and job.forbids(secret))
    }
  }

  var copier = Copier { scrubber, digits: numbering.digits_for(audience) }
  document = copier.copy_part(root) else :null
  Redacted { document, report: copier.reporter.finish() }
}

// Changed keys are numbered with `digits`, except in a map that needs subscripts.
type Copier { scrubber: read Scrubber, digits: Digits, reporter: Reporter = Reporter() }

// Returns none if the part is left out.
fn Copier.copy_part(edit self, part: Part) -> Tree? {
  from part
  claim identical(@scrubber, old @scrubber) and @digits == old @digits
  claim is_right(result, part, @scrubber, @digits)

  match (part.handling.treatment, part.content) {
    (_, :undescribed(_)) => {
      @reporter.note(:undescribed)
      none
    }
    (:drop, _) => {
      @reporter.note(:dropped)
      none
    }
    (:replace(text), _) => :text(@reported(stand_in(text, :replaced, @scrubber)))
    (_, :record(members)) => @copy_record(members)
    (_, :list(items)) => @copy_items(items, keeps_places: false)
    (_, :tuple(items)) => @copy_items(items, keeps_places: true)
    (_, :map(entries)) => @copy_map(entries)
    (_, :case(entry)) => @copy_case(entry)
    (:keep, :variant(case)) => @copy_part(case)
    (_, :text(text)) => :text(@rewritten(text, part.handling.treatment) else text)
    (_, :number(number)) => match @rewritten(number.source, part.handling.treatment) {
      some(text) => :text(text)
      none => :number(number)
    }
    (:keep, :bool(flag)) => :bool(flag)
    (:keep, :null) => :null
    // Even one letter would tell true from false, or one case from another.
    (:mask(_) | :front_mask(_), :null | :bool(_) | :variant(_)) =>
      :text(@reported(stand_in(stars, :masked, @scrubber)))
  }
}

fn Copier.copy_child(edit self, take step: Step, part: Part) -> Tree? {
  from part
  claim identical(@scrubber, old @scrubber) and @digits == old @digits
  claim is_right(result, part, @scrubber, @digits)

  @reporter.enter(step)
  copied = @copy_part(part)
  @reporter.leave()
  copied
}

fn Copier.copy_record(edit self, members: [Member]) -> Tree {
  from members
  claim identical(@scrubber, old @scrubber) and @digits == old @digits
  claim is_right_up_to(members.size, result, :record(members), @scrubber, @digits)

  var object = json.from_members([])
  for position, member in members {
    invariant is_right_up_to(position, object, :record(members), @scrubber, @digits)
    invariant object is :object(fields) and every name in fields.names {
      any done in 0..position { members[done] is :field(known, _) and known.text == name }
    }

    match member {
      :field(name, part) => if @copy_child(:field(name), part) is some(value) {
        _ = object.put(name.text, value)
      }
      :undescribed(_, _) => @reporter.note_member(position, :undescribed)
    }
  }

  object
}

fn Copier.copy_items(edit self, items: [Part], keeps_places: Bool) -> Tree {
  from items
  claim identical(@scrubber, old @scrubber) and @digits == old @digits
  spec content = if keeps_places { Content.tuple(items) } else { Content.list(items) }
  claim is_right_up_to(items.size, result, content, @scrubber, @digits)

  var copied = List<Tree>()
  for position, item in items {
    invariant is_right_up_to(position, :list(copied), content, @scrubber, @digits)

    match @copy_child(:item(position), item) {
      some(value) => copied.push(value)
      none => if keeps_places { copied.push(:null) }
    }
  }

  :list(copied)
}

fn Copier.copy_map(edit self, entries: [Entry]) -> Tree {
  from entries
  claim identical(@scrubber, old @scrubber) and @digits == old @digits
  claim is_right_up_to(entries.size, result, :map(entries), @scrubber, @digits)

  map = MapKeys(entries, @digits, @scrubber)
  var object = json.from_members([])
  for position, entry in entries {
    invariant is_right_up_to(position, object, :map(entries), @scrubber, @digits)

    // No key that's still to be kept has been taken.
    invariant object is :object(fields) and every name in fields.names {
      (any done in 0..position { map.keys[done].is_kept_as(name) })
        or every key in map.keys { not key.is_kept_as(name) }
    }

    name: Text = match map.keys[position] {
      // An entry that's left out is reported just once, by its value.
      :dropped => {
        _ = @copy_child(:member(position), entry.item)
        continue
      }
      :kept(same) => same
      :changed(new) => {
        changed = @changed_key(new, position, map.digits)
        if map.is_taken(changed, object) {
          @reporter.note_member(position, :dropped)
          continue
        }

        changed
      }
    }

    value = @copy_child(:member(position), entry.item) else panic("a value goes with its key")
    _ = object.put(name, value)
  }

  object
}

// A case stays even if its value is left out, since the case itself wasn't labeled.
fn Copier.copy_case(edit self, case: Entry) -> Tree {
  from case
  claim identical(@scrubber, old @scrubber) and @digits == old @digits
  claim is_right_up_to(1, result, :case(Box.of(case)), @scrubber, @digits)

  var object = json.from_members([])
  name: Text = match numbering.key_of(case.key, @scrubber) {
    :dropped => panic("a case's name is only dropped along with its variant")
    :kept(same) => same
    :changed(new) => @changed_key(new, 0, @digits)
  }

  _ = object.put(name, @copy_child(:member(0), case.item) else :null)
  object
}

// Reports a changed key, and returns its name in the copy.
fn Copier.changed_key(edit self, new: Rewrite, position: Size, digits: Digits) -> Text {
  @reporter.enter(:key(position))
  @note_rewrite(new)
  @reporter.leave()
  numbering.numbered(new, position, digits, @scrubber)
}

// Returns none if the text stays as it is.
fn Copier.rewritten(edit self, text: Str, treatment: Treatment) -> Text? {
  @reported(try rewrite(text, treatment, @scrubber))
}

fn Copier.reported(edit self, take new: Rewrite) -> Text {
  @note_rewrite(new)
  new.text
}

fn Copier.note_rewrite(edit self, new: Rewrite) {
  if new.change is some(change) { @reporter.note(change) }
  if new.had_echo { @reporter.note(:echo) }
}
