// A slow, plain redactor to compare with. It walks the document once to learn what's hidden, and
// again to write the copy.
import json { Tree }
import random
import redaction { Redacted, Report, redact }
import ./plain_readings { Reading, letters, readings }
import ./plain_words { loose_echoes, phrases }
import ./samples { Label, Listed, Plan, case_names, field_name, tag_name }

// These are a Label's columns. A strictness of 1 is a mask.
data Level { strictness: Int, first: Int = 0, last: Int = 0 }

const shown = Level { strictness: 0 }
const replaced = Level { strictness: 2 }
const dropped = Level { strictness: 3 }

type Model {
  min_length: Size,
  listed: Listed,
  // Each text that's dropped, replaced or withheld, with all the labels that reach it.
  hidden: List<(Text, List<Label>)> = [],
  // The same for the texts that are masked, and the parts that their masks cover.
  masked: List<(Text, List<Label>)> = [],
  // What the first walk found to search for: exactly, across a mask's edge, and loosely.
  needles: List<Text> = [],
  removed: List<Text> = [],
  sought: List<List<Text>> = [],
  report: Report = Report {},
}

// Several masks show only what each of them does.
fn strictest(labels: [Label], outer: Level) -> Level {
  var level = outer
  for label in labels {
    if label.strictness > level.strictness {
      level = Level { strictness: label.strictness, first: label.first, last: label.last }
    } else if label.strictness == level.strictness {
      level.first = min(level.first, label.first)
      level.last = min(level.last, label.last)
    }
  }

  level
}

// Which of a variant's cases the value is.
fn case_of(plan: Plan, value: Tree) -> Int? {
  name: Text = match (plan.kind, value) {
    (:variant, :text(name)) => name
    (:variant, :object(object)) if object.names.size == 1 => object.names[0]
    (:tagged, :object(_)) => try value.at(tag_name).as_text()
    else => return none
  }

  case_names.find(name)
}

fn fits(plan: Plan, value: Tree) -> Bool {
  match (plan.kind, value) {
    (_, :null) | (:text, :text(_)) | (:number, :number(_)) | (:bool, :bool(_)) => true
    (:list, :list(_)) | (:record | :map(_), :object(_)) => true
    (:tuple, :list(items)) => items.size == plan.children.size
    else => case_of(plan, value) is not none
  }
}

// A plan may have children that its schema doesn't use.
fn labels_in(plan: Plan) -> List<Label> {
  plan.labels + match plan.kind {
    :list => labels_in(plan.children[0])
    :map(key_labels) => key_labels + labels_in(plan.children[0])
    else => plan.children.flat_map(child => labels_in(child))
  }
}

fn Model.hide_all(edit self, value: Tree, labels: [Label]) {
  match value {
    :null | :bool(_) => {}
    :number(number) => @hidden.push((number.source, labels))
    :text(text) => @hidden.push((text, labels))
    :list(items) => for item in items { @hide_all(item, labels) }
    :object(object) => for at, name in object.names {
      @hidden.push((name, labels))
      @hide_all(object.values[at], labels)
    }
  }
}

fn trimmed(text: Str) -> Text {
  chars = text.char_list()
  first = chars.find_where(char => not char.is_space()) else return ""
  last = chars.find_last_where(char => not char.is_space()) else first
  chars[first..last + 1].map(char => "{char}").join("")
}

// Returns the model for the second walk.
fn Model.searching(self) -> Model {
  var next = Model { min_length: @min_length, listed: @listed }
  for at, (text, labels) in @hidden + @masked {
    for needle in [text, trimmed(text)] {
      if needle.char_count() < @min_length { continue }

      next.needles.push_unique(needle)
      if at < @hidden.size { next.removed.push_unique(needle) }
    }

    with_pieces = labels.any(label => @listed.by_pieces.has(label))
    if with_pieces or labels.any(label => @listed.loosely.has(label)) {
      next.sought.append(phrases(text, with_pieces, @min_length))
    }
  }

  next
}

fn Model.has_echo(self, text: Str) -> Bool {
  readings(text).any(read => @needles.any(needle => read.contains(needle)))
    or Reading.all.any(reading => not loose_echoes(letters(text, reading), @sought).is_empty())
}

// Where each copy of one of the needles starts and ends, in any reading.
fn exact_echoes(text: Str, needles: [Text]) -> List<(Size, Size)> {
  sought = needles.map(needle => needle.char_list())
  var found = List<(Size, Size)>()
  for reading in Reading.all {
    read = letters(text, reading)
    chars = read.map(letter => letter.char)
    for at, first in read {
      for needle in sought {
        if chars[at..].first_items(needle.size) == needle {
          found.push((first.start, read[at + needle.size - 1].end))
        }
      }
    }
  }

  found
}

// For each byte of the text, where the longest echo that starts there ends, or 0.
fn Model.echo_ends(self, text: Str, cut_parts: [(Size, Size)] = []) -> List<Int> {
  loose = Reading.all.flat_map(reading => loose_echoes(letters(text, reading), @sought))
  var ends = List.filled(text.size, 0)
  for (start, end) in exact_echoes(text, @needles) + loose + cut_parts {
    ends[start] = max(ends[start], end)
  }

  ends
}

fn marked(text: Str, ends: [Int], marker: Str) -> Text {
  var out = List<u8>(), covered_to = 0
  for at, byte in text.bytes {
    if at >= covered_to {
      out.extend(if ends[at] == 0 { [byte] } else { marker.bytes })
    }

    covered_to = max(covered_to, ends[at])
  }

  out.utf8_lossy()
}

fn Model.scrub(edit self, text: Str, path: Str, cut_parts: [(Size, Size)] = []) -> Text {
  if cut_parts.is_empty() and not @has_echo(text) { return text }

  @report.echoes.push(path)
  ends = @echo_ends(text, cut_parts)
  for marker in [samples.marker, "█"] {
    once = marked(text, ends, marker)
    if not @has_echo(once) { return once }
  }

  for marker in [samples.marker, "█"] {
    var out = marked(text, ends, marker)
    for _ in 2..=4 { out = marked(out, @echo_ends(out), marker) }
    if not @has_echo(out) { return out }
  }

  if @has_echo("█") { "" } else { "█" }
}

fn Model.text(edit self, text: Str, level: Level, labels: [Label], path: Str) -> Text {
  if level == shown { return @scrub(text, path) }

  if level == replaced or level == dropped {
    @hidden.push((text, labels))
    @report.replaced.push(path)
    return @scrub(samples.replacement, path)
  }

  var covered: Text = text, head = "", tail = ""
  while head.char_count() < level.first and head.char_count() + 2 <= covered.char_count() {
    char = covered.char_list()[0]
    head.push_char(char)
    covered = covered[char.utf8_size()..]
  }

  while tail.char_count() < level.last and tail.char_count() + 2 <= covered.char_count() {
    tail = "{covered.pop() else panic("it has two characters")}{tail}"
  }

  @masked.push((text, labels))
  @masked.push((covered, labels))
  @report.masked.push(path)

  // These are the places in the masked text that would show part of an echo.
  var cut_parts = List<(Size, Size)>()
  tail_start = text.size - tail.size
  for (start, end) in exact_echoes(text, @removed) {
    if (start, end) == (0, text.size) { continue }
    if start < head.size < end { cut_parts.push((start, head.size)) }
    if start < tail_start < end { cut_parts.push((4, 4 + end - tail_start)) }
  }

  @scrub("{head}****{tail}", path, cut_parts)
}

fn Model.key(
  edit self,
  name: Str,
  level: Level,
  labels: [Label],
  path: Str,
  at: Int,
  in_subscripts: Bool,
) -> Text {
  key = @text(name, level, labels, "{path}\{key {at}}")
  var position = "{at}"
  for digit, small in "₀₁₂₃₄₅₆₇₈₉".char_list() { position = position.replace("{digit}", "{small}") }
  lists_a_label = @listed != Listed {}
  numbered = if in_subscripts or lists_a_label { "{key}₍{position}₎" } else { "{key}#{at}" }
  if (level == shown and key == name) or @has_echo(numbered) { key } else { numbered }
}

fn Model.walk(
  edit self,
  plan: Plan,
  value: Tree,
  outer: Level,
  around: [Label],
  path: Str,
) -> Tree? {
  var labels = around + plan.labels
  if not fits(plan, value) {
    @hide_all(value, labels + labels_in(plan))
    @report.undescribed.push(path)
    return none
  }

  var level = strictest(plan.labels, outer)
  if value is :text(_) and case_of(plan, value) is some(case) {
    level = strictest(plan.children[case].labels, level)
    labels.extend(plan.children[case].labels)
  }

  if level == shown
      or (level.strictness < replaced.strictness and plan.kind is not :variant | :tagged) {
    return @contents(plan, value, level, labels, path)
  }

  // All that's inside is hidden, and none of it is reported.
  report = copy @report
  _ = @contents(plan, value, dropped, labels, path)
  @report = report
  if level != dropped { return :text(@text("", level, labels, path)) }

  @report.dropped.push(path)
  none
}

fn Model.contents(
  edit self,
  plan: Plan,
  value: Tree,
  level: Level,
  labels: [Label],
  path: Str,
) -> Tree {
  match value {
    :null | :bool(_) => if level == shown { value } else { :text(@text("", level, labels, path)) }
    :text(text) => :text(@text(text, level, labels, path))
    :number(number) => {
      text = @text(number.source, level, labels, path)
      if text == number.source { value } else { :text(text) }
    }
    :list(items) => {
      var copied = List<Tree>()
      for at, item in items {
        child = plan.children[if plan.kind is :tuple { at } else { 0 }]
        found = @walk(child, item, level, labels, "{path}[{at}]")
        if found is not none or plan.kind is :tuple { copied.push(found else :null) }
      }

      :list(copied)
    }
    :object(object) => {
      if plan.kind is :map(key_labels) {
        return @map(plan.children[0], object, key_labels, level, labels, path)
      }

      var copied = json.from_members([])
      case = case_of(plan, value) else 0
      for at, name in object.names {
        if @member(plan, case, name, object.values[at], level, labels, path, at)
            is some((key, item)) {
          _ = copied.put(key, item)
        }
      }

      copied
    }
  }
}

fn Model.map(
  edit self,
  values: Plan,
  object: json.Fields,
  key_labels: [Label],
  outer: Level,
  labels: [Label],
  path: Str,
) -> Tree {
  (key_level, of_keys) = (strictest(key_labels, outer), labels + key_labels)
  level = if key_level == dropped { dropped } else { outer }

  // A trial finds the entries that are shown, and which of their keys change.
  var trial = copy self, staying = List<Int>(), kept = List<Text>(), changed = List<Text>()
  for at, name in object.names {
    if trial.walk(values, object.values[at], level, labels, "") is none { continue }

    staying.push(at)
    key = trial.text(name, key_level, of_keys, "")
    if key_level == shown and key == name { kept.push(key) } else { changed.push("{key}#{at}") }
  }

  in_subscripts = changed.any(key => @has_echo(key) or kept.has(key))
  var copied = json.from_members([])
  for at, name in object.names {
    by_position = "{path}\{{at}}"
    if not staying.has(at) {
      _ = @walk(values, object.values[at], level, labels, by_position)
      @hidden.push((name, of_keys))
      continue
    }

    key = @key(name, key_level, of_keys, path, at, in_subscripts)
    if copied.get(key) is none and (key == name or not kept.has(key)) {
      _ = copied.put(key, @walk(values, object.values[at], level, labels, by_position) else :null)
    } else {
      // What's inside is still hidden as its labels say, but isn't reported.
      report = copy @report
      _ = @walk(values, object.values[at], level, labels, by_position)
      @report = report
      @report.dropped.push(by_position)
    }
  }

  copied
}

fn Model.member(
  edit self,
  plan: Plan,
  case: Int,
  name: Str,
  value: Tree,
  level: Level,
  labels: [Label],
  path: Str,
  at: Int,
) -> (Text, Tree)? {
  by_position = "{path}\{{at}}"
  if plan.kind is :variant {
    key = @key(name, level, labels, path, at, in_subscripts: false)
    return (key, @walk(plan.children[case], value, level, labels, by_position) else :null)
  }

  if plan.kind is :tagged and name == tag_name {
    return (name, :text(@text(case_names[case], level, labels, "{path}.{name}")))
  }

  for position, child in plan.children[case..] {
    if name == field_name(position) {
      return (name, try @walk(child, value, level, labels, "{path}.{name}"))
    }
  }

  @hidden.push((name, labels))
  @hide_all(value, labels)
  @report.undescribed.push(by_position)
  none
}

fn plain_redact(
  document: Tree,
  plan: Plan,
  min_length: Size,
  listed: Listed = Listed {},
) -> Redacted {
  var first = Model { min_length, listed }
  _ = first.walk(plan, document, shown, [], "$")

  var second = first.searching()
  copied = second.walk(plan, document, shown, [], "$") else :null
  Redacted { document: copied, report: second.report }
}

test "the copy and the report are the same as a plain redactor's" (seed: u32) {
  var rng = random.new(seed)
  for _ in 0..30 {
    plan = samples.draw_plan(edit rng, 4)
    document = samples.draw_document(edit rng, plan)
    min_length = 1 + rng.below(4)
    expect redact(document, plan.schema(), samples.audience(min_length))
      == plain_redact(document, plan, min_length)
  }
}

test "they're the same for an audience that lists labels too" (seed: u32) {
  var rng = random.new(seed)
  for _ in 0..30 {
    plan = samples.draw_plan(edit rng, 4)
    document = samples.draw_document(edit rng, plan)
    min_length = [1, 2, 3, 4, 4, 7, 8, 9][rng.below(8)]
    listed = samples.draw_listed(edit rng)
    expect redact(document, plan.schema(), samples.audience(min_length, listed))
      == plain_redact(document, plan, min_length, listed)
  }
}

test "they're the same for a long note of words and digits, beside some that are hidden" (
  seed: u32,
) {
  set_time_limit(120s)
  var rng = random.new(seed)
  note = Plan { labels: [], kind: :text, children: [] }
  mask: Label = each(:last_three, :first_four)
  plan = Plan {
    labels: [],
    kind: :tuple,
    children: [Plan { ..note, labels: [:secret] }, Plan { ..note, labels: [mask] }, note],
  }

  for _ in 0..30 {
    (first, second) = (samples.draw_phrase(edit rng), samples.draw_phrase(edit rng))
    reading = Reading.all[rng.below(4)]
    text = List.filled_by(8, _ => samples.draw_phrase(edit rng)).join("")
    written = samples.draw_spelling(edit rng, text, reading)
    document: Tree = :list([:text(first), :text(second), :text(written)])
    (min_length, listed) = (1 + rng.below(9), samples.draw_listed(edit rng))
    expect redact(document, plan.schema(), samples.audience(min_length, listed))
      == plain_redact(document, plan, min_length, listed)
  }
}

test "they're the same for masked notes whose echoes overlap" (seed: u32) {
  var rng = random.new(seed)
  text = Plan { labels: [], kind: :text, children: [] }
  mask: Label = each(:last_three, :first_four)
  plan = Plan {
    labels: [],
    kind: :tuple,
    children: [
      Plan { labels: [:secret], kind: :list, children: [text] },
      Plan { labels: [mask], kind: :list, children: [text] },
    ],
  }

  // With so few characters, most notes have an echo, and some are one.
  chars = ["x", "x", "x", "é", " "]
  for _ in 0..30 {
    texts = List.filled_by(6, _ => List.filled_by(rng.below(9), _ => chars[rng.below(5)]).join(""))
    notes = texts[2..].map(note => {
      reading = Reading.all[rng.below(4)]
      Tree.text(samples.draw_spelling(edit rng, note, reading))
    })

    document: Tree = :list([:list(texts[..3].map(secret => Tree.text(secret))), :list(notes)])
    min_length = 2 + rng.below(3)
    expect redact(document, plan.schema(), samples.audience(min_length))
      == plain_redact(document, plan, min_length)
  }
}
