// Says where a document was changed, without quoting any of it.
import json { Json }
import ./schema { Name }

// Each list has paths into the original document, in its order, such as `$.orders[0].email`. A name
// that only the document gives may be private, so it's written as its position: `$.scores{2}` is
// that object's third member, and `$.scores{key 2}` is that member's key.
pub data Report {
  dropped: List<Text> = [],
  masked: List<Text> = [],
  replaced: List<Text> = [],
  // These were left out because the schema doesn't describe them.
  undescribed: List<Text> = [],
  // These held a copy of some hidden text, which was taken out.
  echoes: List<Text> = [],
}

pub Report is Json

// No step can hold text from a document.
internal type Step = field(read Name) | item(Size) | member(Size) | key(Size)

internal type Change = dropped | masked | replaced | undescribed | echo

// Follows a walk through a document, and writes its report. It's only ever given Steps, so the code
// that walks has no way to put a document's text in a path.
internal type Reporter { path: List<Step>, report: Report }

internal fn Reporter.new() -> Reporter { Reporter { path: [], report: Report {} } }
internal fn Reporter.enter(edit self, take step: Step) { @path.push(step) }
internal fn Reporter.leave(edit self) { _ = @path.pop() }
internal fn Reporter.finish(take self) -> Report { take @report }

// Reports a change to the value that was last entered.
internal fn Reporter.note(edit self, change: Change) {
  path = path_text(@path)
  match change {
    :dropped => @report.dropped.push(path)
    :masked => @report.masked.push(path)
    :replaced => @report.replaced.push(path)
    :undescribed => @report.undescribed.push(path)
    :echo => @report.echoes.push(path)
  }
}

internal fn Reporter.note_member(edit self, position: Size, change: Change) {
  @enter(:member(position))
  @note(change)
  @leave()
}

const plain = ascii_set_where(c => c is 'a'..='z' | 'A'..='Z' | '0'..='9' | '_' | '-')

fn path_text(steps: [Step]) -> Text {
  var path = "$"
  for step in steps {
    path.add(match step {
      :field(name) if is_plain(name.text) => ".{name.text}"
      :field(name) => "[{json.quote(name.text)}]"
      :item(position) => "[{position}]"
      :key(position) => "\{key {position}}"
      :member(position) => "\{{position}}"
    })
  }

  path
}

fn is_plain(name: Str) -> Bool {
  not name.is_empty() and name.bytes.all(byte => plain.has(byte))
}
