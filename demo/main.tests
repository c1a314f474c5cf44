import system { FakeLog, FakeStdout }

test "the undone step is left out, and the locked valve leaves nothing behind" {
  var stdout = FakeStdout.new()
  code = with Console = edit stdout, Log = FakeLog.new() { main() }
  expect code == 0

  printed = stdout.out.utf8_lossy()
  expect not printed.contains("red")

  // There are 45 objects before the replay, and each finished valve adds three.
  expect printed.lines().last_items(5) == [
    "valve 13 was rolled back: step 1 of warning: step 8 of labeled box: it's locked",
    "39 valves are done. The last has:",
    "  #159 box around #41, padded by 8, cream, radius 4",
    `  #160 label "valve 40", bold, on top of #159, amber`,
    "  #161 group of #41 #159 #160, in #0",
  ]
}
