import system { FakeStdout }

fn printed(capacity: Int, extra_keys: Size) -> Text {
  var theirs = Sketch.new("0123456789abcdef", capacity)
  for key in 0..1000 { theirs.add(key) }
  var ours = copy theirs, stdout = FakeStdout.new()
  for key in 1000..1000 + extra_keys { ours.add(key) }
  with Console = edit stdout { exchange(ours, theirs) }
  stdout.out.utf8_lossy()
}

test "a hundred differences take two rounds" {
  output = printed(256, 100)
  lines = output.lines()
  expect lines[..3] == [
    "They sent capacity 16, in 5,566 bytes.",
    "About 88 keys differ (56 to 172).",
    "They sent capacity 108, in 44,006 bytes.",
  ]
  expect lines[3..].sorted().map(line => copy line)
    == List.filled_by(100, at => "{1000 + at} differs by 1")
}

test "one difference takes one round" {
  expect printed(256, 1).lines()[1..] == ["Exactly 1 keys differ.", "1000 differs by 1"]
}

test "the advice may be above the capacity that was kept" {
  expect printed(32, 100).lines()[2..]
    == ["They sent capacity 32, in 12,251 bytes.", "That's too small. Try 107."]
}

test "after a full repair, no upper end is shown or given as advice" {
  var ours = Sketch.new("0123456789abcdef"), theirs = copy ours, stdout = FakeStdout.new()
  for key in 0..1000 { ours.add(key) }
  for found in ours.differences(theirs).survivors() { theirs.add(found.key) }
  with Console = edit stdout { exchange(ours, theirs) }

  output = stdout.out.utf8_lossy()
  expect output.lines()[1] == "At least 139 keys differ."
  expect output.lines()[3..] == ["That lists no keys. Count again with a new seed."]
}
