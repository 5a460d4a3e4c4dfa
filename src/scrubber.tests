import ./handling { Handling }
import ./parts { Part }

fn scrubbed(dropped: [Str], text: Str, min_length: Size = 4, marker: Str = "[redacted]") -> Text? {
  handling = Handling { treatment: :drop, breadth: :exact }
  items = dropped.map(value => Part { handling, content: :text(value) })
  root = Part { handling, content: :list(items) }
  audience = Audience([], min_length, marker)
  Scrubber(hidden.hidden_texts(root), Needles([], [], min_length), audience).scrub(text)
}

test scrubbed {
  ["Ann Lee"], "Ann Lee rang. Ask Ann Lee"   => "[redacted] rang. Ask [redacted]"
  ["Ann Lee", "Lee Road"], "at Ann Lee Road" => "at [redacted]"
  ["Ann Lee"], "Ann rang"                    => none
}

test "the minimum length counts characters, and includes itself" {
  expect scrubbed(["Ann", "Zoë"], "Ann and Zoë") is none
  expect scrubbed(["Anna"], "Anna") == "[redacted]"
}

test "empty text is never an echo" { expect scrubbed([""], "abc", 0, "?") is none }

test "a marker never spells hidden text" {
  expect scrubbed(["hunter2", "acted"], "it's hunter2") == "it's █"
  expect scrubbed(["hunter2", "ed]!"], "hunter2!") == "█!"
  expect scrubbed(["hunter2", "acted", "'s █"], "it's hunter2") == "it█"
}

test "an empty marker doesn't join two halves of a hidden text" {
  expect scrubbed(["abcd"], "ababcdcd", 4, "") == "ab█cd"
}
