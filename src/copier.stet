// The second pass: writes the safe copy and its report.
import json { Tree }
import ./parts { Entry, Member, Part }
import ./report { Report, Step, path_text }
import ./treatment { Treatment, split_for_mask, stars }

pub data Redacted { document: Tree, report: Report }

pub fn safe_copy(root: Part) -> Redacted {
  var copier = Copier {}
  document = copier.copy_part(root) else :null
  Redacted { document, report: copier.report }
}

type Copier { path: List<Step> = [], report: Report = Report {} }

// Returns none if the part is left out.
fn Copier.copy_part(edit self, part: Part) -> Tree? {
  from part

  match (part.treatment, part.content) {
    (_, :undescribed) => {
      @report.undescribed.push(path_text(@path))
      none
    }
    (:drop, _) => {
      @report.dropped.push(path_text(@path))
      none
    }
    (:replace(text), _) => {
      @report.replaced.push(path_text(@path))
      :text(text)
    }
    (_, :record(members)) => @copy_record(members)
    (_, :list(items)) => @copy_items(items, keeps_places: false)
    (_, :tuple(items)) => @copy_items(items, keeps_places: true)
    (_, :map(entries)) => @copy_map(entries)
    (_, :case(entry)) => @copy_case(entry)
    // Its fields' names would tell which case it is.
    (:mask(_), :variant(_)) => :text(@mask("", 0))
    (:keep, :variant(case)) => @copy_part(case)
    (:mask(last), :text(text)) => :text(@mask(text, last))
    (:mask(last), :number(number)) => :text(@mask(number.source, last))
    // Even one letter would tell true from false.
    (:mask(_), :null | :bool(_)) => :text(@mask("", 0))
    (:keep, :text(text)) => :text(text)
    (:keep, :number(number)) => :number(number)
    (:keep, :bool(flag)) => :bool(flag)
    (:keep, :null) => :null
  }
}

fn Copier.copy_child(edit self, take step: Step, part: Part) -> Tree? {
  from part

  @path.push(step)
  copied = @copy_part(part)
  _ = @path.pop()
  copied
}

fn Copier.copy_record(edit self, members: [Member]) -> Tree {
  from members

  var object = json.from_members([])
  for position, member in members {
    match member {
      :field(name, part) => if @copy_child(:field(name), part) is some(value) {
        _ = object.put(name.text, value)
      }
      :undescribed => @report.undescribed.push(path_text(@path + [:member(position)]))
    }
  }

  object
}

fn Copier.copy_items(edit self, items: [Part], keeps_places: Bool) -> Tree {
  from items

  var copied = List<Tree>()
  for position, item in items {
    match @copy_child(:item(position), item) {
      some(value) => copied.push(value)
      none => if keeps_places { copied.push(:null) }
    }
  }

  :list(copied)
}

fn Copier.copy_map(edit self, entries: [Entry]) -> Tree {
  from entries

  var object = json.from_members([])
  for position, entry in entries {
    value = @copy_child(:member(position), entry.value) else continue
    key = @copy_key(entry.key, position) else continue
    if object.get(key) is none {
      _ = object.put(key, value)
    } else {
      // A document can have a key that's spelled just like one that was made up for another entry.
      @report.dropped.push(path_text(@path + [:member(position)]))
    }
  }

  object
}

// A case stays even if its value is left out, since the case itself wasn't labeled.
fn Copier.copy_case(edit self, case: Entry) -> Tree {
  from case

  var object = json.from_members([])
  if @copy_key(case.key, 0) is some(name) {
    _ = object.put(name, @copy_child(:member(0), case.value) else :null)
  }

  object
}

// A key that's changed ends with its position, so that two keys don't become the same.
fn Copier.copy_key(edit self, key: Part, position: Size) -> Text? {
  from key

  :text(shown) = try @copy_child(:key(position), key) else panic("a copy of text is text")
  if key.treatment is :keep { shown } else { "{shown}#{position}" }
}

fn Copier.mask(edit self, text: Str, last: Size) -> Text {
  @report.masked.push(path_text(@path))
  stars + split_for_mask(text, last).1
}
