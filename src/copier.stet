// The second pass: writes the safe copy and its report.
import json { Tree }
import ./parts { Member, Part }
import ./report { Report, Step, path_text }
import ./treatment { Treatment, split_for_mask, stars }

pub data Redacted { document: Tree, report: Report }

pub fn safe_copy(root: Part) -> Redacted {
  var copier = Copier {}
  document = copier.copy_part(root) else :null
  Redacted { document, report: copier.report }
}

type Copier { path: List<Step> = [], report: Report = Report {} }

// Returns none if the part is left out.
fn Copier.copy_part(edit self, part: Part) -> Tree? {
  from part

  match (part.treatment, part.content) {
    (_, :undescribed) => {
      @report.undescribed.push(path_text(@path))
      none
    }
    (:drop, _) => {
      @report.dropped.push(path_text(@path))
      none
    }
    (:replace(text), _) => {
      @report.replaced.push(path_text(@path))
      :text(text)
    }
    (_, :record(members)) => @copy_record(members)
    (:mask(last), :text(text)) => :text(@mask(text, last))
    (:mask(last), :number(number)) => :text(@mask(number.source, last))
    // Even one letter would tell true from false.
    (:mask(_), :null | :bool(_)) => :text(@mask("", 0))
    (:keep, :text(text)) => :text(text)
    (:keep, :number(number)) => :number(number)
    (:keep, :bool(flag)) => :bool(flag)
    (:keep, :null) => :null
  }
}

fn Copier.copy_child(edit self, take step: Step, part: Part) -> Tree? {
  from part

  @path.push(step)
  copied = @copy_part(part)
  _ = @path.pop()
  copied
}

fn Copier.copy_record(edit self, members: [Member]) -> Tree {
  from members

  var object = json.from_members([])
  for position, member in members {
    match member {
      :field(name, part) => if @copy_child(:field(name), part) is some(value) {
        _ = object.put(name.text, value)
      }
      :undescribed => @report.undescribed.push(path_text(@path + [:member(position)]))
    }
  }

  object
}

fn Copier.mask(edit self, text: Str, last: Size) -> Text {
  @report.masked.push(path_text(@path))
  stars + split_for_mask(text, last).1
}
