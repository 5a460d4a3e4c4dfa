// Draws a random schema, and a document that mostly fits it.
import json { Tree }
import random { Rng }
import redaction { Audience, Schema }

// The labels go from the least strict to the most, and the last has no rule.
pub table Label | strictness: Int {
  open          | 0
  last_three    | 1
  last_one      | 2
  swapped       | 3
  secret        | 4
  forgotten     | 4
}

// The marker and the replacement use the documents' own letters, so that they can spell echoes.
pub const marker = "<x"
pub const replacement = "yxé"

pub fn audience(min_length: Size) -> Audience {
  rules: List<(Text, redaction.Treatment)> = [
    ("open", :keep),
    ("last_three", :mask(3)),
    ("last_one", :mask(1)),
    ("swapped", :replace(replacement)),
    ("secret", :drop),
  ]

  Audience(rules, min_length, marker)
}

// A schema that a test can look inside. A record's fields are named by `field_name`, and a variant
// has one case.
pub data Plan { labels: List<Label>, kind: Kind, children: List<Plan> }
pub type Kind = text | number | bool | record | tuple | list | map(List<Label>) | variant | tagged

pub const case_name = "xyx"
pub const tag_name = "TAG"

pub fn field_name(position: Int) -> Text { "F".repeat(position + 1) }

pub fn Plan.schema(self) -> Schema {
  children = @children.map(child => child.schema())
  fields = List.filled_by(children.size, at => (field_name(at), children[at]))
  var schema = match @kind {
    :text => Schema.text()
    :number => Schema.number()
    :bool => Schema.bool()
    :record => Schema.record(fields)
    :tuple => Schema.tuple(children)
    :list => Schema.list(children[0])
    :map(key_labels) => Schema.map(children[0], key_labels.map(label => "{label.name}"))
    :variant => Schema.variant([(case_name, children[0])])
    :tagged => Schema.tagged(tag_name, [(case_name, fields)])
  }

  for label in @labels { schema = schema.labeled(label.name) }
  schema
}

pub fn draw_plan(edit rng: Rng, depth: Int) -> Plan {
  if depth == 0 {
    kinds: List<Kind> = [:text, :text, :text, :number, :bool]
    return Plan { labels: draw_labels(edit rng), kind: kinds[rng.below(5)], children: [] }
  }

  kinds: List<Kind> = [:record, :tuple, :list, :map(draw_labels(edit rng)), :variant, :tagged]
  var children = List<Plan>()
  for _ in 0..3 {
    below = rng.below(depth)
    children.push(draw_plan(edit rng, below))
  }

  Plan { labels: draw_labels(edit rng), kind: kinds[rng.below(6)], children }
}

fn draw_labels(edit rng: Rng) -> List<Label> {
  var labels = List<Label>()
  while rng.below(4) == 0 { labels.push(Label.all[rng.below(6)]) }
  labels
}

fn draw_word(edit rng: Rng) -> Text {
  letters = ["x", "x", "x", "y", "y", "y", "é", "1", "<", "*", "#"]
  var word = ""
  for _ in 0..rng.below(9) { word.add(letters[rng.below(letters.size)]) }
  word
}

pub fn draw_document(edit rng: Rng, plan: Plan) -> Tree {
  if rng.below(20) == 0 { return :null }
  if rng.below(20) == 0 {
    depth = rng.below(2)
    other = draw_plan(edit rng, depth)
    return draw_document(edit rng, other)
  }

  var object = json.from_members([]), items = List<Tree>()
  match plan.kind {
    :text => return :text(draw_word(edit rng))
    :number => return json.from_int([1, 11, 111, 1121, 21112][rng.below(5)])
    :bool => return :bool(rng.below(2) == 0)
    :tuple => for child in plan.children { items.push(draw_document(edit rng, child)) }
    :list => for _ in 0..rng.below(4) { items.push(draw_document(edit rng, plan.children[0])) }
    :map(_) => for _ in 0..rng.below(4) {
      _ = object.put(draw_word(edit rng), draw_document(edit rng, plan.children[0]))
    }
    :variant => {
      if rng.below(3) == 0 { return :text(case_name) }
      _ = object.put(case_name, draw_document(edit rng, plan.children[0]))
    }
    :record | :tagged => for at, child in plan.children {
      if at == 1 and plan.kind is :tagged { _ = object.put(tag_name, :text(case_name)) }
      name = if rng.below(8) == 0 { draw_word(edit rng) } else { field_name(at) }
      _ = object.put(name, draw_document(edit rng, child))
    }
  }

  if plan.kind is :tuple | :list { :list(items) } else { object }
}
