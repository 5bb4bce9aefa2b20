import system { FakeLog, FakeStdout }

test "the demo finds words, lines and sentences" {
  var stdout = FakeStdout.new()
  code = with Console = edit stdout, Log = FakeLog.new() { main() }
  expect code == 0
  expect stdout.out.utf8_lossy().lines() == [
    "Don't| |pay| |3.50| |for| |cafe\u{301}s|.",
    "A click at 2 selects 0 to 5.",
    "  Do is kept together: inside a word",
    "  on is kept together: inside a word",
    "  n' is kept together: before an apostrophe",
    "  't is kept together: after an apostrophe",
    "",
    "Forecast:",
    "A well-known",
    "cold front",
    "brings -5",
    "degrees",
    "tonight.",
    "",
    "[Add salt etc. ]",
    "[to taste. ]",
    "[ (Stir.) Se] full stop at 25, full stop at 33",
    "[rve.]",
  ]
}
