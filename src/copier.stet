// The second pass: writes the safe copy and its report.

part proofs/copier

import json { Tree }
import ./audience { Audience }
import ./copies { are_items, are_members, is_copy, is_copy_or_null, is_key_copy, is_treated }
import ./hidden { Hidden, texts_are_filed_by_search }
import ./loose { Needles }
import ./masks { stars }
import ./numbering { Digits, suffix }
import ./parts { Content, Entry, Member, Part, is_content_of, stands_for }
import ./places { Place }
import ./report { Report, Reporter, Step }
import ./rewrites { Rewrite, rewrite, stand_in }
import ./scrubber { Scrubber }
import ./secrets { Job }
import ./spelling { Secret }
import ./treatment { Treatment }

pub data Redacted { document: Tree, report: Report }

pub fn safe_copy(root: Part, hidden: Hidden, audience: Audience) -> Redacted {
  claim every job: Job {
    if stands_for(root, job.document, job.top())
        and job.audience.min_length == audience.min_length
        and job.audience.lists_a_label() == audience.lists_a_label()
        and hidden.is_all_for(job) {
      is_copy_or_null(result.document, job.document, job.top(), job)
    }
  }

  needles = Needles(hidden.loose, hidden.pieces, audience.min_length)
  scrubber = Scrubber(hidden, needles, audience)
  prove every job: Job {
    if job.audience.min_length == audience.min_length and hidden.is_all_for(job) {
      scrubber.serves(job)
    }
  } by {
    texts_are_filed_by_search(hidden, job)
    prove every secret: Secret {
      needles.looks_for(secret) == (secret is :loose(_) and job.forbids(secret))
    }
  }

  // The usual digits can complete a loose echo, so a choice by map would hint at a hidden number.
  var copier = Copier { scrubber, digits: if audience.lists_a_label() { :spare } else { :usual } }
  document = copier.copy_part(root) else :null
  Redacted { document, report: copier.reporter.finish() }
}

// Changed keys are numbered with `digits`, except in a map that needs the spare ones.
type Copier { scrubber: read Scrubber, digits: Digits, reporter: Reporter = Reporter() }

// Returns none if the part is left out.
fn Copier.copy_part(edit self, part: Part) -> Tree? {
  from part
  claim identical(@scrubber, old @scrubber) and @digits == old @digits
  claim is_right(result, part, @scrubber, @digits) and is_right_text(result, part, @scrubber)

  match (part.treatment, part.content) {
    (_, :undescribed(_)) => {
      @reporter.note(:undescribed)
      none
    }
    (:drop, _) => {
      @reporter.note(:dropped)
      none
    }
    (:replace(text), _) => :text(@reported(stand_in(text, :replaced, @scrubber)))
    (_, :record(members)) => @copy_record(members)
    (_, :list(items)) => @copy_items(items, keeps_places: false)
    (_, :tuple(items)) => @copy_items(items, keeps_places: true)
    (_, :map(entries)) => @copy_map(entries)
    (_, :case(entry)) => @copy_case(entry)
    (:keep, :variant(case)) => @copy_part(case)
    (_, :text(text)) => :text(@rewritten(text, part.treatment) else text)
    (_, :number(number)) => match @rewritten(number.source, part.treatment) {
      some(text) => :text(text)
      none => :number(number)
    }
    (:keep, :bool(flag)) => :bool(flag)
    (:keep, :null) => :null
    // Even one letter would tell true from false, or one case from another.
    (:mask(_) | :front_mask(_), :null | :bool(_) | :variant(_)) =>
      :text(@reported(stand_in(stars, :masked, @scrubber)))
  }
}

fn Copier.copy_child(edit self, take step: Step, part: Part) -> Tree? {
  from part
  claim identical(@scrubber, old @scrubber) and @digits == old @digits
  claim is_right(result, part, @scrubber, @digits) and is_right_text(result, part, @scrubber)

  @reporter.enter(step)
  copied = @copy_part(part)
  @reporter.leave()
  copied
}

fn Copier.copy_record(edit self, members: [Member]) -> Tree {
  from members
  claim identical(@scrubber, old @scrubber) and @digits == old @digits
  claim is_right_up_to(members.size, result, :record(members), @scrubber, @digits)

  var object = json.from_members([])
  for position, member in members {
    invariant is_right_up_to(position, object, :record(members), @scrubber, @digits)
    invariant object is :object(fields) and every name in fields.names {
      any done in 0..position { members[done] is :field(known, _) and known.text == name }
    }

    match member {
      :field(name, part) => if @copy_child(:field(name), part) is some(value) {
        _ = object.put(name.text, value)
      }
      :undescribed(_, _) => @reporter.note_member(position, :undescribed)
    }
  }

  object
}

fn Copier.copy_items(edit self, items: [Part], keeps_places: Bool) -> Tree {
  from items
  claim identical(@scrubber, old @scrubber) and @digits == old @digits
  spec content = if keeps_places { Content.tuple(items) } else { Content.list(items) }
  claim is_right_up_to(items.size, result, content, @scrubber, @digits)

  var copied = List<Tree>()
  for position, item in items {
    invariant is_right_up_to(position, :list(copied), content, @scrubber, @digits)

    match @copy_child(:item(position), item) {
      some(value) => copied.push(value)
      none => if keeps_places { copied.push(:null) }
    }
  }

  :list(copied)
}

fn Copier.copy_map(edit self, entries: [Entry]) -> Tree {
  from entries
  claim identical(@scrubber, old @scrubber) and @digits == old @digits
  claim is_right_up_to(entries.size, result, :map(entries), @scrubber, @digits)

  digits = @digits_for(entries)
  var object = json.from_members([]), kept_keys: Set<Str>? = none
  for position, entry in entries {
    invariant is_right_up_to(position, object, :map(entries), @scrubber, @digits)
    invariant if kept_keys is some(kept) {
      every name: Text {
        kept.has(name) == any other in entries { kept_text(other.key) == name }
      }
    }

    // No key that's still to be kept has been taken.
    invariant object is :object(fields) and every name in fields.names {
      (any done in 0..position { kept_text(entries[done].key) == name })
        or every other in entries { kept_text(other.key) != name }
    }

    // An entry that's left out is reported just once, by its value.
    if entry.key.treatment is :drop {
      _ = @copy_child(:member(position), entry.item)
      continue
    }

    key = @copy_key(entry.key, position, digits) else panic("only a dropped key is left out")

    // If the document has the spare digits too, a changed key can still be the same as another. It
    // gives way to any that's kept, even a later one. Most maps have no changed key, so those are
    // only gathered once there is one.
    if kept_text(entry.key) != key {
      if kept_keys is none { kept_keys = kept_keys_of(entries) }
      if object.get(key) is not none or (kept_keys is some(kept) and kept.has(key)) {
        @reporter.note_member(position, :dropped)
        continue
      }
    }

    value = @copy_child(:member(position), entry.item) else panic("a value goes with its key")
    _ = object.put(key, value)
  }

  object
}

// If the usual digits won't do for one key, the whole map gets the spare ones. A key that stood out
// from the rest would tell that its position is a hidden number.
fn Copier.digits_for(self, entries: [Entry]) -> Digits {
  from entries
  claim if @digits is :spare { result is :spare }

  if @digits is :spare { return :spare }

  // Most maps have no changed key.
  if entries.all(entry => kept_text(entry.key) is some(name) and @scrubber.is_clean(name)) {
    return :usual
  }

  kept = kept_keys_of(entries)
  var trial = Copier { scrubber: @scrubber, digits: :usual }  // Its report is thrown away.
  for position, entry in entries {
    if trial.copy_part(entry.key) is some(:text(shown)) and kept_text(entry.key) != shown {
      numbered = shown + suffix(position, :usual)
      if kept.has(numbered) or not @scrubber.is_clean(numbered) { return :spare }
    }
  }

  :usual
}

fn kept_text(key: Part) -> Str? {
  from key

  if key.treatment is :keep and key.content is :text(name) { name } else { none }
}

fn kept_keys_of(entries: [Entry]) -> Set<Str> {
  from entries
  claim every name: Text {
    result.has(name) == any entry in entries { kept_text(entry.key) == name }
  }

  var kept = Set<Str>()
  for entry in entries {
    if kept_text(entry.key) is some(name) { kept.add(name) }
  }

  kept
}

// A case stays even if its value is left out, since the case itself wasn't labeled.
fn Copier.copy_case(edit self, case: Entry) -> Tree {
  from case
  claim identical(@scrubber, old @scrubber) and @digits == old @digits
  claim is_right_up_to(1, result, :case(Box.of(case)), @scrubber, @digits)

  var object = json.from_members([])
  if @copy_key(case.key, 0, @digits) is some(name) {
    _ = object.put(name, @copy_child(:member(0), case.item) else :null)
  }

  object
}

// A key that's changed ends with its position, so that two keys don't become the same, unless that
// would spell hidden text.
fn Copier.copy_key(edit self, key: Part, position: Size, digits: Digits) -> Text? {
  from key
  claim identical(@scrubber, old @scrubber) and @digits == old @digits
  claim is_right_key(result, key, position, @scrubber, digits)

  :text(shown) = try @copy_child(:key(position), key) else panic("a copy of text is text")
  if kept_text(key) == shown { return shown }

  numbered = shown + suffix(position, digits)
  if @scrubber.is_clean(numbered) { numbered } else { shown }
}

// Returns none if the text stays as it is.
fn Copier.rewritten(edit self, text: Str, treatment: Treatment) -> Text? {
  @reported(try rewrite(text, treatment, @scrubber))
}

fn Copier.reported(edit self, take new: Rewrite) -> Text {
  @note_rewrite(new)
  new.text
}

fn Copier.note_rewrite(edit self, new: Rewrite) {
  if new.change is some(change) { @reporter.note(change) }
  if new.had_echo { @reporter.note(:echo) }
}
