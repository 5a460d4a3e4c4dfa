fn scrubbed(hidden: [Str], text: Str) -> Text? { Scrubber(hidden, 4, "[redacted]").scrub(text) }

test scrubbed {
  ["Ann Lee"], "Ann Lee rang. Ask Ann Lee"   => "[redacted] rang. Ask [redacted]"
  ["Ann Lee", "Lee Road"], "at Ann Lee Road" => "at [redacted]"
  ["Ann Lee"], "Ann rang"                    => none
}

test "the minimum length counts characters, and includes itself" {
  expect scrubbed(["Ann", "Zoë"], "Ann and Zoë") is none
  expect scrubbed(["Anna"], "Anna") == "[redacted]"
}

test "empty text is never an echo" { expect Scrubber([""], 0, "?").scrub("abc") is none }

test "a marker never spells hidden text" {
  expect scrubbed(["hunter2", "acted"], "it's hunter2") == "it's █"
  expect scrubbed(["hunter2", "ed]!"], "hunter2!") == "█!"
  expect scrubbed(["hunter2", "acted", "'s █"], "it's hunter2") == ""
}

test "an empty marker doesn't join two halves of a hidden text" {
  expect Scrubber(["abcd"], 4, "").scrub("ababcdcd") == "ab█cd"
}
