import system { FakeLog, FakeStdout }

test "the demo draws six frames, with a marker for the castle" {
  var stdout = FakeStdout.new()
  code = with Console = edit stdout, Log = FakeLog.new() { main() }
  picture = stdout.out.utf8_lossy()
  expect code == 0 and picture.starts_with("<svg ") and picture.ends_with("</svg>\n")
  expect picture.count(">Toolbar<") == 6
  expect picture.contains("<title>Castle, 640 pixels away</title>")

  // It has a label, the castle's large marker, and one that had to shrink.
  expect picture.contains(`width="120" height="24"`) and picture.contains(`<circle r="27"/>`)
  expect picture.contains("(shrunk)</title>")
}
