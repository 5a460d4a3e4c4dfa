import system { FakeLog, FakeStdout }

test "each audience gets its own copy of the order" {
  var stdout = FakeStdout.new()
  code = with Console = edit stdout, Log = FakeLog.new() { main() }
  expect code == 0

  printed = stdout.out.utf8_lossy()
  (support, logs) = printed.cut_text("Logs:")
  expect support.contains("Ann Lee says [redacted] was charged") and support.contains("****4444")
  expect (try logs).contains("[redacted] says [redacted] was charged")
  expect not printed.contains(each("@example.com", "4111", "s-77f3a9", "session_token"))
}
