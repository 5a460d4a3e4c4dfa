// Draws a random schema, and a document that mostly fits it.
import json { Tree }
import random { Rng }
import redaction { Audience, Schema }
import ./plain_readings { Reading }

// The labels go from the least strict to the most, and the last has no rule. The masks may show
// this many of a value's first and last characters.
pub table Label | strictness: Int | first: Int | last: Int {
  open          | 0               | 0          | 0
  last_three    | 1               | 0          | 3
  last_one      | 1               | 0          | 1
  first_four    | 1               | 4          | 0
  first_two     | 1               | 2          | 0
  swapped       | 2               | 0          | 0
  secret        | 3               | 0          | 0
  forgotten     | 3               | 0          | 0
}

// The marker and the replacement use the documents' own letters, so that they can spell echoes.
pub const marker = "<x"
pub const replacement = "yxé"

// The labels that an audience lists.
pub data Listed { loosely: List<Label> = [], by_pieces: List<Label> = [] }

pub fn draw_listed(edit rng: Rng) -> Listed {
  Listed {
    loosely: Label.all.filter(_ => rng.below(2) == 0),
    by_pieces: Label.all.filter(_ => rng.below(3) == 0),
  }
}

fn names(labels: [Label]) -> List<Text> { labels.map(label => "{label.name}") }

pub fn audience(min_length: Size, listed: Listed = Listed {}) -> Audience {
  rules: List<(Text, redaction.Treatment)> = [
    ("open", :keep),
    ("last_three", :mask(3)),
    ("last_one", :mask(1)),
    ("first_four", :front_mask(4)),
    ("first_two", :front_mask(2)),
    ("swapped", :replace(replacement)),
    ("secret", :drop),
  ]

  Audience(rules, min_length, marker, names(listed.loosely), names(listed.by_pieces))
}

// A schema that a test can look inside. A record's fields are named by `field_name`, and a variant
// has a case for each child. Case n of a tagged variant has the children from n on as its fields,
// so a field's name means something else in each case.
pub data Plan { labels: List<Label>, kind: Kind, children: List<Plan> }
pub type Kind = text | number | bool | record | tuple | list | map(List<Label>) | variant | tagged

pub const case_names: List<Text> = ["xyx", "yé1y", "x"]
pub const tag_name = "TAG"

pub fn field_name(position: Int) -> Text { "F".repeat(position + 1) }

fn named(fields: [Schema]) -> List<(Text, Schema)> {
  List.filled_by(fields.size, at => (field_name(at), fields[at]))
}

pub fn Plan.schema(self) -> Schema {
  children = @children.map(child => child.schema())
  var schema = match @kind {
    :text => Schema.text()
    :number => Schema.number()
    :bool => Schema.bool()
    :record => Schema.record(named(children))
    :tuple => Schema.tuple(children)
    :list => Schema.list(children[0])
    :map(key_labels) => Schema.map(children[0], names(key_labels))
    :variant => Schema.variant(List.filled_by(3, case => (case_names[case], children[case])))
    :tagged => Schema.tagged(
      tag_name,
      List.filled_by(3, case => (case_names[case], named(children[case..]))),
    )
  }

  for label in @labels { schema = schema.labeled(label.name) }
  schema
}

pub fn draw_plan(edit rng: Rng, depth: Int) -> Plan {
  if depth == 0 {
    kinds: List<Kind> = [:text, :text, :text, :number, :bool]
    return Plan { labels: draw_labels(edit rng), kind: kinds[rng.below(5)], children: [] }
  }

  kinds: List<Kind> = [:record, :tuple, :list, :map(draw_labels(edit rng)), :variant, :tagged]
  var children = List<Plan>()
  for _ in 0..3 {
    below = rng.below(depth)
    children.push(draw_plan(edit rng, below))
  }

  Plan { labels: draw_labels(edit rng), kind: kinds[rng.below(6)], children }
}

fn draw_labels(edit rng: Rng) -> List<Label> {
  var labels = List<Label>()
  while rng.below(4) == 0 { labels.push(Label.all[rng.below(Label.all.size)]) }
  labels
}

// Writes the text so that it reads as itself in that reading, with a random choice of escapes.
pub fn draw_spelling(edit rng: Rng, text: Str, reading: Reading) -> Text {
  var spelling = ""
  for char in text.chars {
    is_special = (reading, char) is (:json, '\\') | (:url | :form, '%') | (:form, '+')
    if reading is :written or (not is_special and rng.below(2) == 0) {
      spelling.push_char(char)
    } else if reading is :json and rng.below(2) == 0 {
      quoted = json.quote("{char}").replace("/", `\/`)
      spelling.add(quoted[1..quoted.size - 1])
    } else if reading is :json {
      for unit in "{char}".to_utf16() { spelling.add(`\u` + draw_hex(edit rng, unit, 4)) }
    } else if reading is :form and char == ' ' and rng.below(2) == 0 {
      spelling.add("+")
    } else {
      for byte in "{char}".bytes { spelling.add("%" + draw_hex(edit rng, byte, 2)) }
    }
  }

  spelling
}

fn draw_hex(edit rng: Rng, number: Int, width: Size) -> Text {
  if rng.below(2) == 0 { number.hex(width) } else { number.hex(width).upper_ascii() }
}

// These are escapes and pieces of them, which may join up with what's beside them.
const scraps = `\ \\ \u \u00 \ud83d \uDE00 \n % %2 %25 %2B %C3 %a9 %ED%A0 %F0%9F %80 + 78 5c 0 x`

pub fn draw_scraps(edit rng: Rng) -> Text {
  choices = scraps.words().list()
  List.filled_by(rng.below(4), _ => choices[rng.below(choices.size)]).join("")
}

fn draw_word(edit rng: Rng) -> Text {
  word = if rng.below(3) == 0 { draw_phrase(edit rng) } else { draw_plain_word(edit rng) }
  if rng.below(3) > 0 { return word }

  reading = Reading.all[rng.below(4)]
  odd = word + ["", "", " ", "+", "\\", "😀", "�"][rng.below(7)]
  draw_scraps(edit rng) + draw_spelling(edit rng, odd, reading) + draw_scraps(edit rng)
}

fn draw_plain_word(edit rng: Rng) -> Text {
  letters = ["x", "x", "x", "y", "y", "y", "é", "1", "<", "*", "#"]
  var word = ""
  for _ in 0..rng.below(9) { word.add(letters[rng.below(letters.size)]) }

  // There are only two long tokens, so that they have echoes too.
  if rng.below(12) > 0 { return word }
  token = ["k" + "e".repeat(64), "t" + "ö".repeat(130)][rng.below(2)]
  if rng.below(2) == 0 { token } else { word + token }
}

// A few words in either letter case, and some digits, with all sorts of gaps.
pub fn draw_phrase(edit rng: Rng) -> Text {
  choices = "x X xyx XYX yxé YXÉ Yé k \u{212a} शर्मा 0 1 21 11211 11211 1112111".words().list()
  gaps = ["", "", " ", " ", "-", ")(", "\n", "—", "\u{301}", "\u{345}\u{20dd}", "₁"]
  var phrase = ""
  for _ in 0..=rng.below(4) {
    phrase.add(gaps[rng.below(gaps.size)])
    phrase.add(choices[rng.below(choices.size)])
  }

  phrase
}

// A key that's spelled like one that's been scrubbed, now and then with subscripts.
fn draw_scrubbed_key(edit rng: Rng) -> Text {
  marker + ["#0", "#0", "#1", "#1", "₍₀₎", "₍₁₎"][rng.below(6)]
}

fn draw_number(edit rng: Rng) -> Tree {
  spellings = ["1", "11", "111", "1121", "21112", "-11", "1.11", "-11.10", "1e11", "1.11E-11"]
  :number(json.Number.of(spellings[rng.below(spellings.size)]) else panic("each is a number"))
}

// Only a collection of plain values is ever long, or the documents would be huge.
fn draw_count(edit rng: Rng, items: Plan) -> Int {
  if items.children.is_empty() and rng.below(20) == 0 { 50 + rng.below(20) } else { rng.below(4) }
}

// Now and then it isn't the name of a case.
fn draw_case_name(edit rng: Rng, case: Int) -> Text {
  if rng.below(10) == 0 { draw_word(edit rng) } else { case_names[case] }
}

pub fn draw_document(edit rng: Rng, plan: Plan) -> Tree {
  if rng.below(20) == 0 { return :null }
  if rng.below(20) == 0 {
    depth = rng.below(2)
    other = draw_plan(edit rng, depth)
    return draw_document(edit rng, other)
  }

  var object = json.from_members([]), items = List<Tree>()
  case = if plan.kind is :variant | :tagged { rng.below(3) } else { 0 }
  match plan.kind {
    :text => return :text(draw_word(edit rng))
    :number => return draw_number(edit rng)
    :bool => return :bool(rng.below(2) == 0)
    :tuple => for child in plan.children { items.push(draw_document(edit rng, child)) }
    :list => for _ in 0..draw_count(edit rng, plan.children[0]) {
      items.push(draw_document(edit rng, plan.children[0]))
    }
    :map(_) => for _ in 0..draw_count(edit rng, plan.children[0]) {
      key = if rng.below(6) == 0 { draw_scrubbed_key(edit rng) } else { draw_word(edit rng) }
      _ = object.put(key, draw_document(edit rng, plan.children[0]))
    }
    :variant => {
      name = draw_case_name(edit rng, case)
      if rng.below(3) == 0 { return :text(name) }
      _ = object.put(name, draw_document(edit rng, plan.children[case]))
    }
    :record | :tagged => for at, child in plan.children[case..] {
      if at == case % 2 and plan.kind is :tagged {
        _ = object.put(tag_name, :text(draw_case_name(edit rng, case)))
      }

      name = if rng.below(8) == 0 { draw_word(edit rng) } else { field_name(at) }
      _ = object.put(name, draw_document(edit rng, child))
    }
  }

  if plan.kind is :tuple | :list { :list(items) } else { object }
}
