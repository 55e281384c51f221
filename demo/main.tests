import system { FakeStdout }

test "the audit names the sessions that were mishandled" {
  var stdout = FakeStdout.new()
  with Console = edit stdout { audit("0123456789abcdef", 5000) }
  expect stdout.out.utf8_lossy().lines()[2..] == [
    "All the survivors of 5,000 sessions:",
    "  session 77 was closed too often (net count -1)",
    "  session 4321 is still open (net count 1)",
  ]
}
