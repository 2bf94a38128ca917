import system { FakeLog, FakeStdout }

test "the demo shows each fault, the recovery, the retirement and the refusal" {
  var stdout = FakeStdout.new()
  with Console = edit stdout, Log = FakeLog.new() { main() }

  text = stdout.out.utf8_lossy()
  expect text.contains("source 0: resting, last fault: stuck at one value")
  expect text.contains("source 1: resting, last fault: repeated a pattern")
  expect text.contains("source 2: resting, last fault: correlated with source 3")
  expect text.contains("source 3: healthy, last fault: correlated with source 2")
  expect text.contains("retires source 3, and flushes 1024 bytes")
  expect text.contains(
    "source 2: healthy, last fault: correlated with source 3\n"
      + "  source 3: retired, last fault: correlated with source 2"
  )

  expect text.contains("Ann got 8000 bytes")
  expect text.ends_with("Cy asked for 32 bytes: not enough random bytes were ready in time\n")
}
